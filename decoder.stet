// Turns a stream of bits back into bytes and controls.

import ./batch { Batch }
import ./claims/reading { Seen, seen_in }
import ./claims/wire
import ./code { Control }
import ./marks
import ./reader { Reader }
import ./rows { block_size }

// A run of bytes may be split over several events, and is only lent for the call.
pub type Event = bytes([u8]) | control(Control) | fault(Fault)

// at_bit is where the word began, counting from the first bit that the decoder was given.
pub data Fault { kind: FaultKind, at_bit: Int }

pub type FaultKind =
  // The word isn't in the code.
  | illegal_word
  // The word leans the same way as the last one that leaned, so it or an earlier one was damaged.
  | wrong_disparity
  // An alignment word came between two boundaries, so recent words may have been misread.
  | slip

Fault is Shown {
  fn text(self) -> Text {
    match @kind {
      :illegal_word => "an illegal word at bit {@at_bit}"
      :wrong_disparity => "a word that leans the wrong way at bit {@at_bit}"
      :slip => "an alignment word out of step at bit {@at_bit}"
    }
  }
}

// The receiving end of one line. It can start at any bit.
pub type Decoder {
  // Until this is true, the decoder is looking for its first alignment word, and skips what it
  // reads.
  pub readonly is_aligned: Bool = false,

  reader: Reader,

  // All that it has told its caller.
  told: ProofOnly<List<Seen>> = proof_only([]),
}
  claim @reader.is_in_step(0), @is_aligned == @reader.is_aligned

  // However the line was cut into parts, it has reported just what a plain decoder would.
  claim @told == seen_in(reading.readings(@reader.heard))

// All of the line so far, and all that has been reported of it.
internal spec fn Decoder.heard(self) -> [u8] { @reader.heard }
internal spec fn Decoder.reported(self) -> [Seen] { @told }

// The most words in a batch, and so the most bytes in one event.
const run_capacity = 2048

pub fn Decoder.new() -> Decoder {
  claim result.heard() == []

  Decoder { reader: Reader.new() }
}

// Reads the next part of the line, and reports each word as soon as its last bit has come.
pub fn Decoder.push(edit self, line: [u8], visit: fn(Event)) {
  claim @heard() == (old self).heard() + line
  claim @reported() == seen_in(reading.readings(@heard()))

  // Clearing the larger room would take longer than reading a short line.
  if line.size <= block_size {
    var room = [u8(0); 4 * block_size]
    @read(line, edit room[..2 * block_size], edit room[2 * block_size..], visit)
  } else {
    var word_marks = [u8(0); run_capacity + block_size], values = [u8(0); run_capacity + block_size]
    @read(line, edit word_marks, edit values, visit)
  }
}

fn Decoder.read(edit self, line: [u8], edit word_marks: [u8], edit values: [u8], visit: fn(Event)) {
  require word_marks.size == values.size > block_size
  claim @heard() == (old self).heard() + line

  @reader.take_in(line)
  var at: Size = 0
  while at < line.size * 8 {
    invariant @reader.is_reading(line, at), @reader.heard == old @reader.heard + line
    invariant @told == seen_in(@reader.readings())

    spec earlier = @reader.readings()
    extent = @reader.next_batch(line, edit at, edit word_marks, edit values, 0)
    report(Batch.of(word_marks, values, extent), visit, edit @told)
    proof reading.seen_in_both(earlier, batch.readings_in(word_marks, values, extent))
  }

  @is_aligned = @reader.is_aligned
}

fn report(batch: Batch, visit: fn(Event), edit told: ProofOnly<List<Seen>>) {
  spec readings = batch.readings()
  claim told == old told + seen_in(readings)

  var at = batch.start
  while at < batch.end {
    invariant told == old told + seen_in(readings[..at - batch.start])

    spec done = at - batch.start
    if batch.marks[at] == marks.byte {
      end = end_of_bytes(batch, at)
      tell(:bytes(batch.values[at..end]), visit, edit told)
      proof reading.seen_in_symbols(readings, done, wire.as_symbols(batch.values[at..end]))
      at = end
    } else {
      if batch.fault_at(at) is some(fault) { tell(:fault(fault), visit, edit told) }
      if batch.control_at(at) is some(control) { tell(:control(control), visit, edit told) }
      at += 1
    }
  }
}

// Only this may call visit. The claims are about what it notes, as they can't see such a call.
inline fn tell(event: Event, visit: fn(Event), edit told: ProofOnly<List<Seen>>) {
  visit(event)
  told = proof_only(told + seen_in_event(event))
}

spec fn seen_in_event(event: Event) -> [Seen] {
  match event {
    :bytes(bytes) => reading.seen_as(wire.as_symbols(bytes))
    :control(control) => [Seen.symbol(:control(control))]
    :fault(fault) => [Seen.fault(fault.kind, fault.at_bit)]
  }
}

simd fn end_of_bytes(batch: Batch, start: Size) -> Size {
  require start < batch.end, batch.marks[start] == marks.byte
  claim start < result <= batch.end
  claim every at in start..result { batch.marks[at] == marks.byte }

  batch.skip(start, marks.byte)
}
