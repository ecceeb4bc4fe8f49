// The words that a Reader hands on at one time.

import masks
import ./claims/reading { Reading }
import ./code { Control, word_size }
import ./decoder { Fault, FaultKind }
import ./marks
import ./rows { block_size, row_at }

// The words are the items of marks and values from start to end, and each of those has at least a
// block more, for vector code to read.
pub data Batch { marks: [u8], values: [u8], start: Size, end: Size, first_bit: Int, slip_bit: Int }
  where start <= end,
    end + block_size <= marks.size,
    values.size == marks.size,
    first_bit + (end - start - 1) * word_size <= Int.max_value()

// Where a batch is. Its words follow one another on the line from first_bit, except that the last
// may be an alignment word that's out of step, at slip_bit.
pub data Extent { start: Size, end: Size, first_bit: Int, slip_bit: Int }
  where start <= end, first_bit + (end - start - 1) * word_size <= Int.max_value()

pub inline fn Batch.of(word_marks: [u8], values: [u8], extent: Extent) -> Batch {
  require extent.end + block_size <= word_marks.size, values.size == word_marks.size

  Extent { start, end, first_bit, slip_bit } = extent
  Batch { marks: word_marks, values, start, end, first_bit, slip_bit }
}

// Returns where a run of words with this mark ends.
pub inline fn Batch.skip(self, start: Size, mark: u8) -> Size {
  require start <= @end
  claim start <= result <= @end
  claim every at in start..result { @marks[at] == mark }
  claim result == @end or @marks[result] != mark

  var at = start
  while at < @end {
    row = row_at(@marks, at)
    others = masks.bitmask_x64(k => row[k] != mark)
    if others != 0 { return min(at + masks.first_set_bit(others), @end) }
    at += block_size
  }

  @end
}

pub fn Batch.fault_at(self, at: Size) -> Fault? {
  require @start <= at < @end

  mark = @marks[at]
  if not marks.is_fault(mark) { return none }
  if mark == marks.slipped_align { return Fault { kind: :slip, at_bit: @slip_bit } }
  kind: FaultKind = if mark == marks.illegal { :illegal_word } else { :wrong_disparity }
  Fault { kind, at_bit: @first_bit + (at - @start) * word_size }
}

pub fn Batch.control_at(self, at: Size) -> Control? {
  require at < @end

  mark = @marks[at]
  if marks.is_control(mark) { return marks.control_for(mark) }
  if marks.is_faulty_align(mark) { :align } else { none }
}

pub spec fn Batch.readings(self) -> [Reading] {
  readings_in(@marks, @values, Extent {
    start: @start,
    end: @end,
    first_bit: @first_bit,
    slip_bit: @slip_bit,
  })
}

// What a decoder has to report for a batch's words.
pub spec fn readings_in(word_marks: [u8], values: [u8], extent: Extent) -> [Reading] {
  opaque

  require extent.start <= extent.end <= word_marks.size, extent.end <= values.size
  claim result.size == extent.end - extent.start
  claim every n in 0..result.size {
    result[n] == extent.reading(n, word_marks[extent.start + n], values[extent.start + n])
  }

  range_list(0, extent.end - extent.start)
    .map(n => extent.reading(n, word_marks[extent.start + n], values[extent.start + n]))
}

pub spec fn Extent.reading(self, n: Int, mark: u8, value: u8) -> Reading {
  marks.reading_for(
    mark,
    value,
    if mark == marks.slipped_align { @slip_bit } else { @first_bit + n * word_size },
  )
}
