part of assembly

pub proof fn only_the_first_count(
  start: Assembly,
  readings: [Reading],
  more: [Reading],
  count: Int,
) {
  require count <= readings.size
  claim start.after_first(readings + more, count) == start.after_first(readings, count)
}

pub proof fn one_after_another(start: Assembly, readings: [Reading], more: [Reading], count: Int) {
  require 0 <= count <= more.size
  claim start.after_first(readings + more, readings.size + count)
    == start.after_first(readings, readings.size).after_first(more, count)

  if count == 0 {
    only_the_first_count(start, readings, more, readings.size)
  } else {
    one_after_another(start, readings, more, count - 1)
  }
}

pub spec fn Assembly.following(self, earlier: [Arrival]) -> Assembly {
  Assembly { ..self, arrivals: earlier + @arrivals }
}

proof fn word_ignores_earlier(start: Assembly, earlier: [Arrival], word: Reading) {
  claim start.following(earlier).after(word) == start.after(word).following(earlier)

  unfold start.following(earlier).after(word)
  unfold start.after(word)
  spec next = if word.fault is some(kind) { start.after_fault(kind, word.at_bit) } else { start }
  prove if word.fault is some(kind) {
    start.following(earlier).after_fault(kind, word.at_bit) == next.following(earlier)
  }

  prove if word.symbol is some(:byte(byte)) {
    next.following(earlier).after_byte(byte) == next.after_byte(byte).following(earlier)
  }

  prove if word.symbol is some(:control(control)) {
    next.following(earlier).after_control(control) == next.after_control(control).following(earlier)
  }
}

pub proof fn earlier_arrivals_stay(
  start: Assembly,
  earlier: [Arrival],
  readings: [Reading],
  count: Int,
) {
  require count <= readings.size
  claim start.following(earlier).after_first(readings, count)
    == start.after_first(readings, count).following(earlier)

  if count > 0 {
    earlier_arrivals_stay(start, earlier, readings, count - 1)
    word_ignores_earlier(start.after_first(readings, count - 1), earlier, readings[count - 1])
  }
}

// Says whether a word is one of those that change nothing here.
pub spec fn Assembly.ignores(self, word: Reading) -> Bool {
  @body is none
    and @aligns == 0
    and word.fault is none
    and (word.symbol == :control(:idle)
      or (@is_discarding and word.symbol is some(:byte(_) | :control(:start))))
}

pub proof fn ignored_words(start: Assembly, readings: [Reading], from: Int, to: Int) {
  require 0 <= from <= to <= readings.size
  require every n in from..to { start.after_first(readings, from).ignores(readings[n]) }
  claim start.after_first(readings, to) == start.after_first(readings, from)
  decreases to - from

  if from < to {
    ignored_words(start, readings, from, to - 1)
    unfold start.after_first(readings, from).after(readings[to - 1])
  }
}

// Is like after_byte, for a run of them.
pub spec fn Assembly.after_bytes(self, bytes: [u8]) -> Assembly {
  body = @body else return @dropping(:outside_frame)
  if excess(body + bytes, @max_size) is some(damage) {
    @dropping(damage)
  } else {
    Assembly { ..self, body: body + bytes }
  }
}

pub proof fn run_of_bytes(start: Assembly, readings: [Reading], from: Int, bytes: [u8]) {
  require bytes.size > 0, reading.has_symbols(readings, from, wire.as_symbols(bytes))
  claim start.after_first(readings, from + bytes.size)
    == start.after_first(readings, from).after_bytes(bytes)

  spec last = bytes.size - 1
  spec before = start.after_first(readings, from)
  unfold start.after_first(readings, from + last).after(readings[from + last])
  prove bytes == bytes[..last] + [bytes[last]]
  if last > 0 {
    run_of_bytes(start, readings, from, bytes[..last])
    one_more_byte(before, bytes[..last], bytes[last])
  }
}

proof fn one_more_byte(start: Assembly, bytes: [u8], byte: u8) {
  claim start.after_bytes(bytes).after_byte(byte) == start.after_bytes(bytes + [byte])

  if start.body is some(body) { prove body + (bytes + [byte]) == body + bytes + [byte] }
}

pub spec fn Assembly.opened(self) -> Assembly {
  Assembly { max_size: @max_size, arrivals: @arrivals, body: some([]) }
}

pub proof fn frame_opens(start: Assembly, readings: [Reading], at: Int) {
  spec before = start.after_first(readings, at)

  require 0 <= at, at + 3 <= readings.size, before.body is none, 0 <= before.aligns <= 2
  require every n in at..at + 3 {
    readings[n].fault is none
      and readings[n].symbol == :control(if n < at + 2 { :align } else { :start })
  }

  claim start.after_first(readings, at + 3) == before.opened()

  unfold before.after(readings[at])
  unfold start.after_first(readings, at + 1).after(readings[at + 1])
  unfold start.after_first(readings, at + 2).after(readings[at + 2])
}

pub proof fn good_body_arrives(start: Assembly, readings: [Reading], at: Int, body: [u8]) {
  spec before = start.after_first(readings, at)

  require reading.has_symbols(readings, at, wire.as_symbols(body)), at + body.size < readings.size
  require readings[at + body.size].fault is none, readings[at + body.size].symbol == :control(:end)
  require before == before.opened(), frame.is_good_body(body), body.size - 8 <= before.max_size

  claim start.after_first(readings, at + body.size + 1) == Assembly {
    max_size: before.max_size,
    arrivals: before.arrivals + [Arrival.frame(body[4..body.size - 4])],
  }

  frame.good_body_by_parts(body)
  run_of_bytes(start, readings, at, body)
  prove [] + body == body
  unfold start.after_first(readings, at + body.size).after(readings[at + body.size])
}
