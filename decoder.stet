// Finds the words in a stream of bits, and turns them back into bytes and controls.
//
// An alignment word sets the word boundary wherever it appears. Damage can forge one, but then the
// next real one puts the boundary back, so the decoder never needs more than that to recover.

import masks
import ./alignment
import ./code { Control, Disparity, Word, word_mask, word_size }
import ./marks
import ./rows { block_size, row_at }
import ./scanner

// A run of bytes may be split over several events, and is only lent for the call.
pub type Event = bytes([u8]) | control(Control) | fault(Fault)

// at_bit is where the word began, counting from the first bit that the decoder was given.
pub data Fault { kind: FaultKind, at_bit: Int }

pub type FaultKind =
  // The word isn't in the code.
  | illegal_word
  // The word leans the same way as the last one that leaned, so it or an earlier one was damaged.
  | wrong_disparity
  // An alignment word came between two boundaries, so recent words may have been misread.
  | slip

Fault is Shown {
  fn text(self) -> Text {
    match @kind {
      :illegal_word => "an illegal word at bit {@at_bit}"
      :wrong_disparity => "a word that leans the wrong way at bit {@at_bit}"
      :slip => "an alignment word out of step at bit {@at_bit}"
    }
  }
}

type Phase = Int where 0 <= it < word_size

// The receiving end of one line. It can start at any bit.
pub type Decoder {
  // Until this is true, the decoder is looking for its first alignment word, and skips what it
  // reads.
  pub readonly is_aligned: Bool = false,

  bits_read: Int = 0,

  // At least the last ten bits, with the latest lowest.
  recent_bits: u64 = 0,
  bits_past_boundary: Phase = 0,

  // This is none after an illegal word, until a word that leans shows what it is.
  disparity: Disparity? = none,
}

// Some words that follow one another on the line. They're the items of marks and values from start
// to end, and each of those has at least a block more, for vector code to read.
internal data Batch { marks: [u8], values: [u8], start: Size, end: Size, first_bit: Int }
  where start <= end, end + block_size <= marks.size, values.size == marks.size

// The most words in a batch, and so the most bytes in one event.
const run_capacity = 2048

// Fewer words than this are read one at a time.
const min_scan_size = 8

pub fn Decoder.new() -> Decoder { Decoder {} }

// Reads the next part of the line, and reports each word as soon as its last bit has come.
pub fn Decoder.push(edit self, line: [u8], visit: fn(Event)) {
  // Clearing the larger room would take longer than reading a short line.
  if line.size <= block_size {
    var room = [u8(0); 4 * block_size]
    @read(
      line,
      edit room[..2 * block_size],
      edit room[2 * block_size..],
      0,
      batch => batch.report(visit),
    )
  } else {
    var word_marks = [u8(0); run_capacity + block_size], values = [u8(0); run_capacity + block_size]
    @read(line, edit word_marks, edit values, 0, batch => batch.report(visit))
  }
}

// Is like push, but gives the words in batches, which it makes in word_marks and values from
// start on.
internal fn Decoder.read(
  edit self,
  line: [u8],
  edit word_marks: [u8],
  edit values: [u8],
  start: Size,
  visit: fn(Batch),
) {
  require word_marks.size == values.size > start + block_size

  limit = word_marks.size - block_size
  var at: Size = 0, end = start, first_bit = 0
  while at < line.size * 8 {
    count = min((line.size * 8 - at) / word_size, limit - end)
    if count >= min_scan_size and end > start and @is_after_legal_word() {
      taken =
        scanner.scan(line, at, count, edit @disparity, edit word_marks[end..], edit values[end..])
      if taken > 0 {
        at += taken * word_size
        end += taken
        @bits_read += taken * word_size
        @recent_bits = bits_at(line, at - word_size, word_size)
      }
    }

    // This takes the words that the scanner can't: at a chunk's ends, and where the boundary moves.
    before = @bits_read
    word = @read_word(line, at)
    at += @bits_read - before
    if word is some((mark, value)) {
      if end == limit or (end > start and mark == marks.slipped_align) {
        visit(Batch { marks: word_marks, values, start, end, first_bit })
        end = start
      }

      if end == start { first_bit = @bits_read - word_size }
      word_marks[end] = mark
      values[end] = value
      end += 1
    }
  }

  if end > start {
    visit(Batch { marks: word_marks, values, start, end, first_bit })
  }
}

fn Decoder.is_after_legal_word(self) -> Bool {
  @is_aligned and @bits_past_boundary == 0 and code.symbol_for(@last_word()) is not none
}

fn Decoder.last_word(self) -> Word { Word(@recent_bits & word_mask) }

// Reads from this bit to the next word boundary, to the end of an alignment word or to the end of
// the line, whichever is first. If that completes a word, it returns its mark and its value.
fn Decoder.read_word(edit self, line: [u8], at: Size) -> (u8, u8)? {
  to_boundary = word_size - @bits_past_boundary
  count = min(to_boundary, line.size * 8 - at)
  bits = (@recent_bits <<% count) | bits_at(line, at, count)

  // An alignment word can't begin before the line does.
  new_count = (@bits_read + count - (word_size - 1)).clamp(0, count)
  endings = alignment.endings(bits) & ((u64(1) << new_count) - 1)
  taken = if endings == 0 { count } else { count + 1 - endings.bit_width() }
  @recent_bits = bits >> (count - taken)
  @bits_read += taken

  if @is_aligned and taken == to_boundary {
    @bits_past_boundary = 0
    return @read_last_word()
  }

  if endings == 0 {
    @bits_past_boundary = (@bits_past_boundary + taken) % word_size
    return none
  }

  mark = if @is_aligned { marks.slipped_align } else { marks.align }
  @is_aligned = true
  @bits_past_boundary = 0
  @disparity = if code.leans_up(@last_word()) { :positive } else { :negative }
  (mark, 0)
}

// Returns the mark and the value of the word that has just ended.
fn Decoder.read_last_word(edit self) -> (u8, u8) {
  word = @last_word()
  symbol = code.symbol_for(word) else {
    @disparity = none
    return (marks.illegal, 0)
  }

  if not code.is_balanced(word) {
    after: Disparity = if code.leans_up(word) { :positive } else { :negative }
    is_wrong = @disparity == after
    @disparity = after

    // An alignment word starts afresh, so earlier damage mustn't hide it.
    if is_wrong {
      return (if symbol is :control(:align) { marks.wrong_align } else { marks.wrong_lean }, 0)
    }
  }

  match symbol {
    :byte(byte) => (marks.byte, byte)
    :control(control) => (marks.of(control), 0)
  }
}

// Returns up to ten bits of the line as a number.
fn bits_at(line: [u8], at: Size, count: Int) -> u64 {
  require 0 <= count <= word_size, at + count <= line.size * 8

  var bytes = u64(0)
  end = (at + count + 7) / 8
  for byte in line[at / 8..end] { bytes = (bytes <<% 8) | u64(byte) }
  (bytes >> (end * 8 - at - count)) & ((u64(1) << count) - 1)
}

fn Batch.report(self, visit: fn(Event)) {
  var at = @start
  while at < @end {
    if @marks[at] == marks.byte {
      end = @end_of_bytes(at)
      visit(:bytes(@values[at..end]))
      at = end
    } else {
      if @fault_at(at) is some(fault) { visit(:fault(fault)) }
      if @control_at(at) is some(control) { visit(:control(control)) }
      at += 1
    }
  }
}

simd fn Batch.end_of_bytes(self, start: Size) -> Size { @skip(start, marks.byte) }

// Returns where a run of words with this mark ends.
internal inline fn Batch.skip(self, start: Size, mark: u8) -> Size {
  var at = start
  while at < @end {
    row = row_at(@marks, at)
    others = masks.bitmask_x64(k => row[k] != mark)
    if others != 0 { return min(at + masks.first_set_bit(others), @end) }
    at += block_size
  }

  @end
}

internal fn Batch.fault_at(self, at: Size) -> Fault? {
  mark = @marks[at]
  if mark < marks.illegal { return none }
  kind: FaultKind = if mark == marks.illegal {
    :illegal_word
  } else if mark == marks.slipped_align {
    :slip
  } else {
    :wrong_disparity
  }

  Fault { kind, at_bit: @first_bit + (at - @start) * word_size }
}

internal fn Batch.control_at(self, at: Size) -> Control? {
  mark = @marks[at]
  if marks.idle <= mark <= marks.align { return marks.control_for(mark) }
  if mark >= marks.wrong_align { :align } else { none }
}
