// Finds the words in a stream of bits, and turns them back into bytes and controls.
//
// An alignment word sets the word boundary wherever it appears. Damage can forge one, but then the
// next real one puts the boundary back, so the decoder never needs more than that to recover.

import ./code {
  Control, Disparity, Word, group_size, packed_group_size, word_count, word_mask, word_size,
}

// A run of bytes may be split over several events, and is only lent for the call.
pub type Event = bytes([u8]) | control(Control) | fault(Fault)

// at_bit is where the word began, counting from the first bit that the decoder was given.
pub data Fault { kind: FaultKind, at_bit: Int }

pub type FaultKind =
  // The word isn't in the code.
  | illegal_word
  // The word leans the same way as the last one that leaned, so it or an earlier one was damaged.
  | wrong_disparity
  // An alignment word came between two boundaries, so recent words may have been misread.
  | slip

Fault is Shown {
  fn text(self) -> Text {
    match @kind {
      :illegal_word => "an illegal word at bit {@at_bit}"
      :wrong_disparity => "a word that leans the wrong way at bit {@at_bit}"
      :slip => "an alignment word out of step at bit {@at_bit}"
    }
  }
}

type Phase = Int where 0 <= it < word_size

// The receiving end of one line. It can start at any bit.
pub type Decoder {
  // Until this is true, the decoder is looking for its first alignment word, and skips what it
  // reads.
  pub readonly is_aligned: Bool = false,

  bits_read: Int = 0,
  last_ten_bits: Word = 0,
  bits_past_boundary: Phase = 0,

  // This is none after an illegal word, until a word that leans shows what it is.
  disparity: Disparity? = none,
}

// The most bytes in one event.
const run_capacity = 512

// What the fast path knows of a word. It stops at one that has a flag in its set of refused flags.
// A word that leans replaces the lean in that set with its own, and a balanced word keeps it.
data Entry { byte: u8, flags: u8, kept: u8 }

const not_a_byte: u8 = 1
const leans_up: u8 = 2
const leans_down: u8 = 4
const entries: [Entry; word_count] = make_entries()

pub fn Decoder.new() -> Decoder { Decoder {} }

// Reads the next part of the line, and reports each word as soon as its last bit has come.
pub fn Decoder.push(edit self, line: [u8], visit: fn(Event)) {
  var at = 0, run = [u8(0); run_capacity]
  while at < line.size * 8 {
    if @is_after_legal_word() { at = @read_legal_words(line, at, edit run, visit) }
    @read_bit(bit_at(line, at), visit)
    at += 1
  }
}

fn Decoder.is_after_legal_word(self) -> Bool {
  @is_aligned and @bits_past_boundary == 0 and code.symbol_for(@last_ten_bits) is not none
}

// Reads whole words until one is illegal or the line is nearly used up, and returns the bit where
// it stopped. No alignment word can hide across two legal words, so there's no need to look for
// one.
fn Decoder.read_legal_words(
  edit self,
  line: [u8],
  start: Int,
  edit run: [u8; run_capacity],
  visit: fn(Event),
) -> Int {
  var at = start
  while at / 8 + 8 <= line.size {
    count = read_bytes(line, at, edit @disparity, edit run)
    if count > 0 {
      at += count * word_size
      @bits_read += count * word_size
      @last_ten_bits = word_at(line, at - word_size)
      visit(:bytes(run[..count]))
    } else {
      word = word_at(line, at)
      if code.symbol_for(word) is none { break }
      at += word_size
      @bits_read += word_size
      @last_ten_bits = word
      @read_word(visit)
    }
  }

  at
}

// The fast path. Decodes words into run for as long as each is a byte that leans as it should, and
// returns how many it took.
fn read_bytes(
  line: [u8],
  start: Int,
  edit disparity: Disparity?,
  edit run: [u8; run_capacity],
) -> Size {
  var refused = not_a_byte | match disparity {
    some(:positive) => leans_up
    some(:negative) => leans_down
    none => 0
  }

  count = read_groups(line, start, edit refused, edit run)
  if refused & leans_up != 0 { disparity = :positive }
  if refused & leans_down != 0 { disparity = :negative }
  count
}

inline fn read_groups(
  line: [u8],
  start: Int,
  edit refused: u8,
  edit run: [u8; run_capacity],
) -> Size {
  // Every group begins at the same bit of a byte, and is loaded as a u64.
  packed = line[start / 8..]
  shift = start % 8
  group_count = min((packed.size - 8) / packed_group_size + 1, run_capacity / group_size)
  for group in 0..group_count {
    words = packed.load_be64(group * packed_group_size) <<% shift
    for i in 0..group_size {
      entry = entries[(words >> (64 - (i + 1) * word_size)) & word_mask]
      if entry.flags & refused != 0 { return group * group_size + i }
      refused = (refused & entry.kept) | entry.flags
      run[group * group_size + i] = entry.byte
    }
  }

  group_count * group_size
}

fn Decoder.read_bit(edit self, bit: u16, visit: fn(Event)) {
  @last_ten_bits = ((@last_ten_bits <<% 1) | bit) & word_mask
  @bits_read += 1
  @bits_past_boundary = if @bits_past_boundary == word_size - 1 {
    0
  } else {
    @bits_past_boundary + 1
  }

  is_in_step = @is_aligned and @bits_past_boundary == 0
  if is_in_step {
    @read_word(visit)
  } else if @bits_read >= word_size and is_alignment(@last_ten_bits) {
    if @is_aligned { visit(@fault(:slip)) }
    @is_aligned = true
    @bits_past_boundary = 0
    @disparity = none
    @read_word(visit)
  }
}

// Reports the word in last_ten_bits.
fn Decoder.read_word(edit self, visit: fn(Event)) {
  word = @last_ten_bits
  symbol = code.symbol_for(word) else {
    @disparity = none
    visit(@fault(:illegal_word))
    return
  }

  if not code.is_balanced(word) {
    after: Disparity = if code.leans_up(word) { :positive } else { :negative }
    is_wrong = @disparity == after
    @disparity = after
    if is_wrong {
      visit(@fault(:wrong_disparity))

      // An alignment word starts afresh, so earlier damage mustn't hide it.
      if not is_alignment(word) { return }
    }
  }

  match symbol {
    :byte(byte) => visit(:bytes([byte]))
    :control(control) => visit(:control(control))
  }
}

fn Decoder.fault(self, kind: FaultKind) -> Event {
  :fault(Fault { kind, at_bit: @bits_read - word_size })
}

fn is_alignment(word: Word) -> Bool { code.symbol_for(word) is some(:control(:align)) }

fn bit_at(line: [u8], at: Int) -> u16 { u16((line[at / 8] >> (7 - at % 8)) & 1) }

fn word_at(line: [u8], at: Int) -> Word {
  three_bytes = (u32(line.load_be16(at / 8)) << 8) | u32(line[at / 8 + 2])
  Word((three_bytes >> (24 - word_size - at % 8)) & word_mask)
}

fn make_entries() -> [Entry; word_count] {
  var made = [Entry { byte: 0, flags: not_a_byte, kept: 0 }; word_count]
  for n in 0..word_count {
    word = Word(n)
    some(:byte(byte)) = code.symbol_for(word) else continue
    made[word] = if code.is_balanced(word) {
      Entry { byte, flags: 0, kept: not_a_byte | leans_up | leans_down }
    } else {
      Entry {
        byte,
        flags: if code.leans_up(word) { leans_up } else { leans_down },
        kept: not_a_byte,
      }
    }
  }

  made
}
