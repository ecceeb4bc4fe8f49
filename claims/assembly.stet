// What a receiver has to return for any line, as claims describe it. It takes a word at a time, and
// has no fast path. None of this is built into a program.

part proofs/assembly

import ../code { Control }
import ../decoder { Fault, FaultKind }
import ../frame { Damage }
import ../receiver { Arrival }
import ./reading { Reading }
import ./wire

pub spec fn arrivals_on(line: [u8], max_size: Int) -> [Arrival] {
  assembled(reading.readings(line), max_size).arrivals
}

pub spec fn assembled(readings: [Reading], max_size: Int) -> Assembly {
  Assembly { max_size }.after_first(readings, readings.size)
}

pub spec data Assembly {
  max_size: Int,
  arrivals: List<Arrival> = [],

  // How many alignment words have just come in a row, up to two.
  aligns: Int = 0,

  // This is none between frames.
  body: List<u8>? = none,

  // Damage has been reported since the last :end or :align.
  is_discarding: Bool = false,
}

pub spec fn Assembly.after_first(self, readings: [Reading], count: Int) -> Assembly {
  require count <= readings.size

  if count <= 0 { self } else { @after_first(readings, count - 1).after(readings[count - 1]) }
}

pub spec fn Assembly.after(self, word: Reading) -> Assembly {
  opaque
  next = if word.fault is some(kind) { @after_fault(kind, word.at_bit) } else { self }
  match word.symbol {
    none => next
    some(:byte(byte)) => next.after_byte(byte)
    some(:control(control)) => next.after_control(control)
  }
}

pub spec fn Assembly.after_fault(self, kind: FaultKind, at_bit: Int) -> Assembly {
  // No line that a receiver takes is long enough for these limits to matter.
  fault = Fault { kind, at_bit: min(max(at_bit, Int.min_value()), Int.max_value()) }
  next = Assembly { ..self, arrivals: @arrivals + [Arrival.fault(fault)], aligns: 0 }
  if @body is none { next } else { next.dropping(:line_fault) }
}

pub spec fn Assembly.after_byte(self, byte: u8) -> Assembly {
  body = @body else return @dropping(:outside_frame)
  if excess(body + [byte], @max_size) is some(damage) {
    @dropping(damage)
  } else {
    Assembly { ..self, body: body + [byte] }
  }
}

// Says what's wrong with the first part of a body, if its header already rules it out.
pub spec fn excess(part: [u8], max_size: Int) -> Damage? {
  if part.size < 4 { return none }
  size = frame.number_at(part, 0)
  if size > max_size { :too_large } else if part.size > size + 8 { :wrong_size } else { none }
}

pub spec fn Assembly.after_control(self, control: Control) -> Assembly {
  next = if @body is some(body) {
    if control == :end { @ending(body) } else { @dropping(:cut_short) }
  } else if control == :start and @aligns == 2 {
    Assembly { ..self, body: some([]) }
  } else if control is :start | :end {
    @dropping(:outside_frame)
  } else {
    self
  }

  Assembly {
    ..next,
    aligns: if control == :align { min(@aligns + 1, 2) } else { 0 },
    is_discarding: next.is_discarding and control is :idle | :start,
  }
}

pub spec fn Assembly.ending(self, body: [u8]) -> Assembly {
  if frame.is_good_body(body) {
    return Assembly {
      ..self,
      arrivals: @arrivals + [Arrival.frame(body[4..body.size - 4])],
      body: none,
    }
  }

  @dropping(
    if body.size >= 4 and body.size == frame.number_at(body, 0) + 8 {
      :wrong_checksum
    } else {
      :wrong_size
    }
  )
}

pub spec fn Assembly.dropping(self, damage: Damage) -> Assembly {
  arrivals = if @is_discarding { @arrivals } else { @arrivals + [Arrival.dropped(damage)] }
  Assembly { max_size: @max_size, arrivals, is_discarding: true }
}
