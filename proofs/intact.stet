// What the plain receiver makes of a frame that wasn't harmed.

part of proved

spec fn has_frame(
  line: [u8],
  at: Int,
  sent: [Symbol],
  first: Int,
  payload: [u8],
  max_size: Int,
) -> Bool {
  words = wire.frame_for(payload)
  payload.size <= min(max_size, 0xffff_ffff)
    and has_words(line, at, sent, first, words.size)
    and sent[first..first + words.size] == words
}

spec fn is_sane(now: Assembly) -> Bool {
  0 <= now.aligns <= 2 and (now.aligns == 0 or (now.body is none and not now.is_discarding))
}

proof fn word_keeps_it_sane(before: Assembly, word: Reading) {
  require is_sane(before)

  spec after = before.after(word)
  claim is_sane(after),
    after.max_size == before.max_size,
    before.arrivals.is_prefix_of(after.arrivals)
}

proof fn assembly_stays_sane(max_size: Int, readings: [Reading], from: Int, to: Int) {
  require 0 <= from <= to <= readings.size

  spec start = Assembly { max_size }
  spec after = start.after_first(readings, to)
  claim is_sane(after), after.max_size == max_size
  claim start.after_first(readings, from).arrivals.is_prefix_of(after.arrivals)

  decreases to

  if to > 0 {
    assembly_stays_sane(max_size, readings, min(from, to - 1), to - 1)
    word_keeps_it_sane(start.after_first(readings, to - 1), readings[to - 1])
  }
}

// The readings from this one on are a frame's words. Only the first may come with a fault.
spec fn reads_as_frame(readings: [Reading], at: Int, payload: [u8]) -> Bool {
  words = wire.frame_for(payload)
  0 <= at
    and at + words.size <= readings.size
    and (every n in 0..words.size { readings[at + n].symbol == words[n] })
    and (every n in 1..words.size { readings[at + n].fault is none })
}

proof fn frame_is_assembled(max_size: Int, readings: [Reading], at: Int, payload: [u8]) {
  require payload.size <= min(max_size, 0xffff_ffff), reads_as_frame(readings, at, payload)

  spec start = Assembly { max_size }
  spec before = start.after_first(readings, at)
  spec after = start.after_first(readings, at + payload.size + 12)
  claim after == Assembly {
    max_size,
    arrivals: start.after_first(readings, at + payload.size + 11).arrivals
      + [Arrival.frame(payload)],
  }

  claim if before.body is none and readings[at].fault is none {
    after.arrivals == before.arrivals + [Arrival.frame(payload)]
  }

  spec body = frame.body_for(payload)
  assembly_stays_sane(max_size, readings, at, at)
  opening_is_assembled(before, readings[at], readings[at + 1], readings[at + 2])

  assembly.good_body_arrives(start, readings, at + 3, body)
  frame.good_body_by_parts(body)
  assembly.run_of_bytes(start, readings, at + 3, body)
}

proof fn opening_is_assembled(before: Assembly, first: Reading, second: Reading, third: Reading) {
  require is_sane(before), first.symbol == :control(:align)
  require second.symbol == :control(:align),
    second.fault is none,
    third.symbol == :control(:start),
    third.fault is none

  spec after = before.after(first).after(second).after(third)
  claim after == after.opened(), after.max_size == before.max_size
  claim if before.body is none and first.fault is none { after.arrivals == before.arrivals }
}

proof fn readings_only_grow(line: [u8], from: Int, to: Int) {
  require from <= to
  claim progress(line, from).readings.is_prefix_of(progress(line, to).readings)
  decreases to - from

  if from < to { readings_only_grow(line, from, to - 1) }
}

// What has arrived once the words that begin before this bit have been read.
spec fn assembly_at(line: [u8], at: Int, max_size: Int) -> Assembly {
  assembly.assembled(progress(line, at).readings, max_size)
}

proof fn assembly_on_the_way(line: [u8], from: Int, to: Int, max_size: Int) {
  require from <= to

  spec (early, late) = (progress(line, from).readings, progress(line, to).readings)
  claim early.size <= late.size
    and assembly_at(line, from, max_size) == Assembly { max_size }.after_first(late, early.size)
  claim assembly_at(line, from, max_size).arrivals
    .is_prefix_of(assembly_at(line, to, max_size).arrivals)

  readings_only_grow(line, from, to)
  assembly_stays_sane(max_size, late, early.size, late.size)
}

// The frame arrives with its last bit.
proof fn frame_arrives_at_its_end(
  line: [u8],
  at: Int,
  sent: [Symbol],
  first: Int,
  payload: [u8],
  max_size: Int,
) {
  require has_frame(line, at, sent, first, payload, max_size)

  spec last = at + 10 * (payload.size + 11)
  claim assembly_at(line, last + 1, max_size).arrivals
    == assembly_at(line, last, max_size).arrivals + [Arrival.frame(payload)]

  spec words = wire.frame_for(payload)
  spec readings = progress(line, last + 1).readings
  spec start = progress(line, at).readings.size
  clean_words_are_read(line, at, sent, first, words.size)
  frame_is_assembled(max_size, readings, start, payload)
  assembly_on_the_way(line, last, last + 1, max_size)
  readings_are_true(line, last)
}

proof fn frame_is_among_arrivals(
  heard: [u8],
  chunk: [u8],
  at: Int,
  sent: [Symbol],
  first: Int,
  payload: [u8],
  max_size: Int,
) {
  require has_frame(heard + chunk, at, sent, first, payload, max_size),
    at + 10 * (payload.size + 12) > 8 * heard.size

  spec all = assembly.arrivals_on(heard + chunk, max_size)
  spec n = assembly_at(heard + chunk, at + 10 * (payload.size + 11), max_size).arrivals.size
  claim assembly.arrivals_on(heard, max_size).size <= n < all.size and all[n] == :frame(payload)

  spec line = heard + chunk
  spec last = at + 10 * (payload.size + 11)
  frame_arrives_at_its_end(line, at, sent, first, payload, max_size)
  reading.progress_ignores_later(heard, chunk, 8 * heard.size - 9)
  assembly_on_the_way(line, 8 * heard.size - 9, last, max_size)
  assembly_on_the_way(line, last + 1, 8 * line.size - 9, max_size)
}

proof fn traffic_is_assembled(readings: [Reading], frames: [SpacedFrame], max_size: Int) {
  require reading.has_symbols(readings, 0, traffic(frames))
  require every spaced in frames { spaced.payload.size <= min(max_size, 0xffff_ffff) }

  spec start = Assembly { max_size }
  spec after = start.after_first(readings, traffic(frames).size)
  claim after.body is none, after.arrivals.size == frames.size
  claim after.arrivals.size == frames.size and every n, spaced in frames {
    after.arrivals[n] is :frame(payload) and payload == spaced.payload
  }

  if frames.last() is some(last) {
    spec earlier = frames[..frames.size - 1]
    spec at = traffic(earlier).size
    spec end = at + last.payload.size + 12
    traffic_is_assembled(readings, earlier, max_size)

    frame_is_assembled(max_size, readings, at, last.payload)

    assembly.ignored_words(start, readings, end, traffic(frames).size)
  }
}
