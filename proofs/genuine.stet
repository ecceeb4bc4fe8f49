// Why the plain receiver only returns a frame that's on the line.

part of proved

// The words of the frame that may be on its way.
spec fn pending(now: Assembly) -> [Symbol] {
  align = Symbol.control(:align)
  if now.body is some(body) {
    return [align, align, Symbol.control(:start)] + wire.as_symbols(body)
  }

  if now.aligns == 2 { [align, align] } else if now.aligns == 1 { [align] } else { [] }
}

spec fn is_suffix(end: [Symbol], whole: [Symbol]) -> Bool {
  end.size <= whole.size and whole[whole.size - end.size..] == end
}

spec fn is_within_limit(now: Assembly) -> Bool {
  now.body is none or assembly.excess(now.body else [], now.max_size) is none
}

proof fn word_joins_pending(before: Assembly, word: Reading) {
  require is_sane(before),
    is_within_limit(before),
    word.fault is not none or word.symbol is not none

  spec after = before.after(word)
  claim is_within_limit(after)
  claim if word.symbol is some(symbol) {
    is_suffix(
      pending(after),
      if word.fault is none { pending(before) + [symbol] } else { [symbol] },
    )
  } else {
    pending(after) == []
  }
}

proof fn only_an_end_gives_a_frame(before: Assembly, word: Reading, n: Int, payload: [u8]) {
  spec after = before.after(word)

  require is_within_limit(before), before.arrivals.size <= n < after.arrivals.size
  require after.arrivals[n] is :frame(given) and given == payload

  claim word.fault is none, word.symbol == :control(:end), payload.size <= before.max_size
  claim pending(before) + [Symbol.control(:end)] == wire.frame_for(payload)
}

proof fn shown_word_follows(line: [u8], at: Int, symbols: [Symbol], symbol: Symbol, end: [Symbol]) {
  require 0 <= at,
    symbols == [] or shows(line, at, symbols),
    symbol_for(ten_bits(line, at)) == symbol
  require is_suffix(end, symbols + [symbol])
  claim shows(line, at + 10, end)
}

// Looking at one more bit reads no word, or one that begins there.
proof fn one_more_reading(line: [u8], at: Int, max_size: Int) {
  require 0 <= at

  spec (before, after) = (progress(line, at), progress(line, at + 1))
  claim after == before
    or (after.readings.last() is some(word)
      and assembly_at(line, at + 1, max_size) == assembly_at(line, at, max_size).after(word)
      and after.is_aligned
      and after.next_word == at + 10
      and (word.fault is not none or word.symbol is not none)
      and (word.symbol is none or word.symbol == symbol_for(ten_bits(line, at)))
      and (word.fault is not none or not before.is_aligned or before.next_word == at))

  assembly_on_the_way(line, at, at + 1, max_size)
}

proof fn pending_is_on_the_line(line: [u8], at: Int, max_size: Int) {
  spec now = assembly_at(line, at, max_size)
  claim is_sane(now), is_within_limit(now), now.max_size == max_size
  claim pending(now) == []
    or (progress(line, at).is_aligned and shows(line, progress(line, at).next_word, pending(now)))

  assembly_stays_sane(max_size, progress(line, at).readings, 0, progress(line, at).readings.size)
  if at > 0 {
    spec before = assembly_at(line, at - 1, max_size)
    pending_is_on_the_line(line, at - 1, max_size)
    one_more_reading(line, at - 1, max_size)
    if progress(line, at) != progress(line, at - 1)
        and progress(line, at).readings.last() is some(word) {
      word_joins_pending(before, word)
    }
  }
}

proof fn frame_is_on_the_line(
  line: [u8],
  from: Int,
  to: Int,
  max_size: Int,
  n: Int,
  payload: [u8],
) {
  spec arrivals = assembly_at(line, to - 9, max_size).arrivals

  require from <= to, assembly_at(line, from - 9, max_size).arrivals.size <= n < arrivals.size
  require arrivals[n] is :frame(given) and given == payload

  claim payload.size <= max_size, has_frame_ending(line, from, to, payload)

  decreases to - from

  spec at = to - 10
  spec before = assembly_at(line, at, max_size)
  if n < before.arrivals.size {
    assembly_on_the_way(line, at, at + 1, max_size)
    frame_is_on_the_line(line, from, to - 1, max_size, n, payload)
  } else if progress(line, at + 1).readings.last() is some(word) {
    pending_is_on_the_line(line, at, max_size)
    one_more_reading(line, at, max_size)
    only_an_end_gives_a_frame(before, word, n, payload)
    shown_word_follows(line, at, pending(before), :control(:end), wire.frame_for(payload))
  }
}

proof fn new_frames_are_on_the_line(line: [u8], from: Int, to: Int, max_size: Int) {
  require from <= to

  spec arrivals = assembly_at(line, to - 9, max_size).arrivals
  claim every n in assembly_at(line, from - 9, max_size).arrivals.size..arrivals.size {
    if arrivals[n] is :frame(payload) {
      payload.size <= max_size and has_frame_ending(line, from, to, payload)
    }
  } by {
    if arrivals[n] is :frame(payload) { frame_is_on_the_line(line, from, to, max_size, n, payload) }
  }
}
