// Turns a stream of bits back into bytes and controls.

import ./batch { Batch }
import ./code { Control }
import ./marks
import ./reader { Reader }
import ./rows { block_size }

// A run of bytes may be split over several events, and is only lent for the call.
pub type Event = bytes([u8]) | control(Control) | fault(Fault)

// at_bit is where the word began, counting from the first bit that the decoder was given.
pub data Fault { kind: FaultKind, at_bit: Int }

pub type FaultKind =
  // The word isn't in the code.
  | illegal_word
  // The word leans the same way as the last one that leaned, so it or an earlier one was damaged.
  | wrong_disparity
  // An alignment word came between two boundaries, so recent words may have been misread.
  | slip

Fault is Shown {
  fn text(self) -> Text {
    match @kind {
      :illegal_word => "an illegal word at bit {@at_bit}"
      :wrong_disparity => "a word that leans the wrong way at bit {@at_bit}"
      :slip => "an alignment word out of step at bit {@at_bit}"
    }
  }
}

// The receiving end of one line. It can start at any bit.
pub type Decoder {
  // Until this is true, the decoder is looking for its first alignment word, and skips what it
  // reads.
  pub readonly is_aligned: Bool = false,

  reader: Reader,
}
  claim @reader.is_in_step(0)

// The most words in a batch, and so the most bytes in one event.
const run_capacity = 2048

pub fn Decoder.new() -> Decoder { Decoder { reader: Reader.new() } }

// Reads the next part of the line, and reports each word as soon as its last bit has come.
pub fn Decoder.push(edit self, line: [u8], visit: fn(Event)) {
  // Clearing the larger room would take longer than reading a short line.
  if line.size <= block_size {
    var room = [u8(0); 4 * block_size]
    @read(line, edit room[..2 * block_size], edit room[2 * block_size..], visit)
  } else {
    var word_marks = [u8(0); run_capacity + block_size], values = [u8(0); run_capacity + block_size]
    @read(line, edit word_marks, edit values, visit)
  }
}

fn Decoder.read(edit self, line: [u8], edit word_marks: [u8], edit values: [u8], visit: fn(Event)) {
  require word_marks.size == values.size > block_size

  @reader.take_in(line)
  var at: Size = 0
  while at < line.size * 8 {
    invariant @reader.is_reading(line, at)

    extent = @reader.next_batch(line, edit at, edit word_marks, edit values, 0)
    report(Batch.of(word_marks, values, extent), visit)
  }

  @is_aligned = @reader.is_aligned
}

fn report(batch: Batch, visit: fn(Event)) {
  var at = batch.start
  while at < batch.end {
    if batch.marks[at] == marks.byte {
      end = end_of_bytes(batch, at)
      visit(:bytes(batch.values[at..end]))
      at = end
    } else {
      if batch.fault_at(at) is some(fault) { visit(:fault(fault)) }
      if batch.control_at(at) is some(control) { visit(:control(control)) }
      at += 1
    }
  }
}

simd fn end_of_bytes(batch: Batch, start: Size) -> Size {
  require start < batch.end, batch.marks[start] == marks.byte
  claim start < result <= batch.end

  batch.skip(start, marks.byte)
}
