part of receiver

// The plain receiver that's in the same state.
spec fn Assembler.plain(self, arrivals: [Arrival]) -> assembly.Assembly {
  assembly.Assembly {
    max_size: @max_size,
    arrivals,
    aligns: match @state {
      :after_one_align => 1
      :after_two_aligns => 2
      else => 0
    },
    body: if @state == :collecting { some(@body) } else { none },
    is_discarding: @state == :discarding,
  }
}

spec fn Assembler.is_valid(self) -> Bool {
  if @state == :collecting { assembly.excess(@body, @max_size) is none } else { @body.is_empty() }
}

spec fn Assembler.is_after(self, readings: [reading.Reading], arrivals: [Arrival]) -> Bool {
  @is_valid() and @plain(arrivals) == assembly.assembled(readings, @max_size)
}

proof fn opening_is_three_marks(word_marks: [u8], at: Size) {
  require at + 4 <= word_marks.size, word_marks.load_le32(at) == marks.opening
  claim word_marks[at] == marks.align,
    word_marks[at + 1] == marks.align,
    word_marks[at + 2] == marks.start
}

spec fn is_bare_fault(mark: u8) -> Bool { mark == marks.illegal or mark == marks.wrong_lean }

spec fn is_discarding_at(
  batch: Batch,
  first: assembly.Assembly,
  at: Int,
  arrivals: [Arrival],
) -> Bool {
  batch.start <= at <= batch.end
    and first.after_first(batch.readings(), at - batch.start)
      == assembly.Assembly { max_size: first.max_size, arrivals, is_discarding: true }
}

proof fn quiet_words_pass(
  batch: Batch,
  first: assembly.Assembly,
  from: Int,
  to: Int,
  arrivals: [Arrival],
) {
  require is_discarding_at(batch, first, from, arrivals), from <= to <= batch.end
  require every at in from..to { batch.marks[at] < marks.end }
  claim is_discarding_at(batch, first, to, arrivals)
}

proof fn bare_fault_passes(batch: Batch, first: assembly.Assembly, at: Size, arrivals: [Arrival]) {
  require is_discarding_at(batch, first, at, arrivals),
    at < batch.end,
    is_bare_fault(batch.marks[at])
  claim batch.fault_at(at) is some(fault)
    and is_discarding_at(batch, first, at + 1, arrivals + [Arrival.fault(fault)])
}
