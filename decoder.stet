// Finds the words in a stream of bits, and turns them back into bytes and controls.
//
// An alignment word sets the word boundary wherever it appears. Damage can forge one, but then the
// next real one puts the boundary back, so the decoder never needs more than that to recover.

import ./code { Control, Disparity, Symbol, Word, word_mask, word_size }

// A run of bytes may be split over several events, and is only lent for the call.
pub type Event = bytes([u8]) | control(Control) | fault(Fault)

// at_bit is where the word began, counting from the first bit that the decoder was given.
pub data Fault { kind: FaultKind, at_bit: Int }

pub type FaultKind =
  // The word isn't in the code.
  | illegal_word
  // The word leans the same way as the last one that leaned, so it or an earlier one was damaged.
  | wrong_disparity
  // An alignment word came between two boundaries, so recent words may have been misread.
  | slip

Fault is Shown {
  fn text(self) -> Text {
    match @kind {
      :illegal_word => "an illegal word at bit {@at_bit}"
      :wrong_disparity => "a word that leans the wrong way at bit {@at_bit}"
      :slip => "an alignment word out of step at bit {@at_bit}"
    }
  }
}

type Phase = Int where 0 <= it < word_size

// The receiving end of one line. It can start at any bit.
pub type Decoder {
  // Until this is true, the decoder is looking for its first alignment word, and skips what it
  // reads.
  pub readonly is_aligned: Bool = false,

  bits_read: Int = 0,
  last_ten_bits: Word = 0,
  bits_past_boundary: Phase = 0,

  // This is none after an illegal word, until a word that leans shows what it is.
  disparity: Disparity? = none,
}

pub fn Decoder.new() -> Decoder { Decoder {} }

// Reads the next part of the line, and reports each word as soon as its last bit has come.
pub fn Decoder.push(edit self, line: [u8], visit: fn(Event)) {
  for at in 0..line.size * 8 { @read_bit(bit_at(line, at), visit) }
}

fn Decoder.read_bit(edit self, bit: u16, visit: fn(Event)) {
  @last_ten_bits = ((@last_ten_bits <<% 1) | bit) & word_mask
  @bits_read += 1
  @bits_past_boundary = if @bits_past_boundary == word_size - 1 {
    0
  } else {
    @bits_past_boundary + 1
  }

  is_in_step = @is_aligned and @bits_past_boundary == 0
  if is_in_step {
    @read_word(visit)
  } else if @bits_read >= word_size and is_alignment(@last_ten_bits) {
    if @is_aligned { visit(@fault(:slip)) }
    @is_aligned = true
    @bits_past_boundary = 0
    @disparity = none
    @read_word(visit)
  }
}

// Reports the word in last_ten_bits.
fn Decoder.read_word(edit self, visit: fn(Event)) {
  word = @last_ten_bits
  symbol = code.symbol_for(word) else {
    @disparity = none
    visit(@fault(:illegal_word))
    return
  }

  if not code.is_balanced(word) {
    after: Disparity = if code.leans_up(word) { :positive } else { :negative }
    is_wrong = @disparity == after
    @disparity = after
    if is_wrong {
      visit(@fault(:wrong_disparity))

      // An alignment word starts afresh, so earlier damage mustn't hide it.
      if not is_alignment(word) { return }
    }
  }

  match symbol {
    :byte(byte) => visit(:bytes([byte]))
    :control(control) => visit(:control(control))
  }
}

fn Decoder.fault(self, kind: FaultKind) -> Event {
  :fault(Fault { kind, at_bit: @bits_read - word_size })
}

fn is_alignment(word: Word) -> Bool { code.symbol_for(word) is some(:control(:align)) }

fn bit_at(line: [u8], at: Int) -> u16 { u16((line[at / 8] >> (7 - at % 8)) & 1) }
