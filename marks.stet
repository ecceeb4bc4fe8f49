// Vector code holds a stretch of the line as two lists of bytes, with an item in each for each
// word. The word's mark says what kind it is, and if it's a byte then its value says which.
//
// The order of the marks matters, since one comparison picks out a whole group of them:
// - A byte's mark is 0, so a run of bytes is a run of zeros.
// - The controls follow, in the order of Control. Those after `idle` lean, and a dropped frame goes
//   on until `end` or `align`, which are the last two.
// - The faults come last, and end with the two that are alignment words as well.

import ./claims/reading { Reading }
import ./code { Control, Symbol }

pub const byte: u8 = 0
pub const idle = of(:idle)
pub const start = of(:start)
pub const end = of(:end)
pub const align = of(:align)

// These are for words that a decoder reports as faults.
pub const illegal: u8 = 5
pub const wrong_lean: u8 = 6
pub const wrong_align: u8 = 7
pub const slipped_align: u8 = 8

claim 0 == byte < idle < start < end < align < illegal < wrong_lean < wrong_align < slipped_align

// The marks of a frame's first four words, as load_le32 reads them.
pub const opening: u32 = [align, align, start, byte].load_le32(0)

pub fn of(control: Control) -> u8 { u8(1 + Int(control)) }

pub inline fn is_control(mark: u8) -> Bool { idle <= mark <= align }
pub inline fn is_fault(mark: u8) -> Bool { mark >= illegal }
pub inline fn is_faulty_align(mark: u8) -> Bool { mark >= wrong_align }

pub fn control_for(mark: u8) -> Control {
  require idle <= mark <= align

  Control.all[mark - 1]
}

pub fn symbol_for(mark: u8, value: u8) -> Symbol {
  require mark <= align

  if mark == byte { :byte(value) } else { :control(control_for(mark)) }
}

// The symbols that the first count marks and values stand for.
pub spec fn symbols_for(word_marks: [u8], values: [u8], count: Int) -> [Symbol] {
  opaque

  require 0 <= count <= word_marks.size, count <= values.size
  claim result.size == count
  claim every at in 0..count {
    result[at] == symbol_for(min(word_marks[at], align), values[at])
  }

  range_list(0, count).map(at => symbol_for(min(word_marks[at], align), values[at]))
}

// What a decoder reports for a mark and a value.
pub spec fn reading_for(mark: u8, value: u8, at_bit: Int) -> Reading {
  if mark <= align {
    return Reading { at_bit, fault: none, symbol: symbol_for(mark, value) }
  }

  Reading {
    at_bit,
    fault: if mark == illegal {
      :illegal_word
    } else if mark == slipped_align {
      :slip
    } else {
      :wrong_disparity
    },
    symbol: if mark >= wrong_align { :control(:align) } else { none },
  }
}
