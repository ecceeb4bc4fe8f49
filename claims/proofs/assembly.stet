part of assembly

pub proof fn one_after_another(start: Assembly, readings: [Reading], more: [Reading], count: Int) {
  require 0 <= count <= more.size
  claim start.after_first(readings + more, readings.size + count)
    == start.after_first(readings, readings.size).after_first(more, count)

  if count > 0 { one_after_another(start, readings, more, count - 1) }
}

pub spec fn Assembly.following(self, earlier: [Arrival]) -> Assembly {
  Assembly { ..self, arrivals: earlier + @arrivals }
}

proof fn word_ignores_earlier(start: Assembly, earlier: [Arrival], word: Reading) {
  claim start.following(earlier).after(word) == start.after(word).following(earlier)
}

pub proof fn earlier_arrivals_stay(
  start: Assembly,
  earlier: [Arrival],
  readings: [Reading],
  count: Int,
) {
  require count <= readings.size
  claim start.following(earlier).after_first(readings, count)
    == start.after_first(readings, count).following(earlier)

  if count > 0 {
    earlier_arrivals_stay(start, earlier, readings, count - 1)
    word_ignores_earlier(start.after_first(readings, count - 1), earlier, readings[count - 1])
  }
}

// Says whether a word is one of those that change nothing here.
pub spec fn Assembly.ignores(self, word: Reading) -> Bool {
  @body is none
    and @aligns == 0
    and word.fault is none
    and (word.symbol == :control(:idle)
      or (@is_discarding and word.symbol is some(:byte(_) | :control(:start))))
}

pub proof fn ignored_words(start: Assembly, readings: [Reading], from: Int, to: Int) {
  require 0 <= from <= to <= readings.size
  require every n in from..to { start.after_first(readings, from).ignores(readings[n]) }
  claim start.after_first(readings, to) == start.after_first(readings, from)
  decreases to - from

  if from < to { ignored_words(start, readings, from, to - 1) }
}

// Is like after_byte, for a run of them.
pub spec fn Assembly.after_bytes(self, bytes: [u8]) -> Assembly {
  body = @body else return @dropping(:outside_frame)
  if excess(body + bytes, @max_size) is some(damage) {
    @dropping(damage)
  } else {
    Assembly { ..self, body: body + bytes }
  }
}

pub proof fn run_of_bytes(start: Assembly, readings: [Reading], from: Int, bytes: [u8]) {
  require bytes.size > 0, reading.has_symbols(readings, from, wire.as_symbols(bytes))
  claim start.after_first(readings, from + bytes.size)
    == start.after_first(readings, from).after_bytes(bytes)

  spec last = bytes.size - 1
  if last > 0 { run_of_bytes(start, readings, from, bytes[..last]) }
}

pub spec fn Assembly.opened(self) -> Assembly {
  Assembly { max_size: @max_size, arrivals: @arrivals, body: some([]) }
}

pub proof fn frame_opens(start: Assembly, readings: [Reading], at: Int) {
  spec before = start.after_first(readings, at)

  require 0 <= at, at + 3 <= readings.size, before.body is none, 0 <= before.aligns <= 2
  require every n in at..at + 3 {
    readings[n].fault is none
      and readings[n].symbol == :control(if n < at + 2 { :align } else { :start })
  }

  claim start.after_first(readings, at + 3) == before.opened()
}

pub proof fn good_body_arrives(start: Assembly, readings: [Reading], at: Int, body: [u8]) {
  spec before = start.after_first(readings, at)

  require reading.has_symbols(readings, at, wire.as_symbols(body)), at + body.size < readings.size
  require readings[at + body.size].fault is none, readings[at + body.size].symbol == :control(:end)
  require before == before.opened(), frame.is_good_body(body), body.size - 8 <= before.max_size

  claim start.after_first(readings, at + body.size + 1) == Assembly {
    max_size: before.max_size,
    arrivals: before.arrivals + [Arrival.frame(body[4..body.size - 4])],
  }

  frame.good_body_by_parts(body)
  run_of_bytes(start, readings, at, body)
}
