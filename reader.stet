// Finds the words in a stream of bits, and gives them to a Decoder or a Receiver in batches.
//
// An alignment word sets the word boundary wherever it appears. Damage can forge one, but then the
// next real one puts the boundary back, so the reader never needs more than that to recover.

import ./alignment
import ./batch { Extent }
import ./code { Disparity, Word, word_mask, word_size }
import ./marks
import ./rows { block_size }
import ./scanner

// Fewer words than this are read one at a time.
const min_scan_size = 8

type Phase = Int where 0 <= it < word_size

pub type Reader {
  // Until this is true, it's looking for its first alignment word, and skips what it reads.
  pub readonly is_aligned: Bool = false,

  bits_read: Int where it >= 0 = 0,

  // At least the last ten bits, with the latest lowest.
  recent_bits: u64 = 0,
  bits_past_boundary: Phase = 0,

  // This is none after an illegal word, until a word that leans shows what it is.
  disparity: Disparity? = none,
}

pub fn Reader.new() -> Reader { Reader {} }

// Call this with each part of the line, before its first batch.
pub inline fn Reader.take_in(self, line: [u8]) {
  claim @can_count(line.size * 8)

  if @bits_read > Int.max_value() - line.size * 8 { line_is_too_long() }
}

pub spec fn Reader.can_count(self, more_bits: Int) -> Bool {
  @bits_read + more_bits <= Int.max_value()
}

// A fault's position has to fit in an Int. At a gigabit a second, that lasts for 290 years.
pub fn line_is_too_long() -> never { panic("the line has reached 2^63 bits") }

// Reads on from bit at, until the line ends, the batch is full or the boundary slips. It makes the
// batch in word_marks and values, from start on.
pub inline fn Reader.next_batch(
  edit self,
  line: [u8],
  edit at: Size,
  edit word_marks: [u8],
  edit values: [u8],
  start: Size,
) -> Extent {
  require word_marks.size == values.size > start + block_size, at < line.size * 8
  proved require @can_count(line.size * 8 - at)
  claim old at < at <= line.size * 8, @can_count(line.size * 8 - at)
  claim result.start == start <= result.end <= word_marks.size - block_size
  claim result.first_bit + (result.end - start - 1) * word_size <= Int.max_value()

  limit = word_marks.size - block_size
  var end = start, first_bit = 0
  while at < line.size * 8 {
    invariant start <= end <= limit, old at <= at <= line.size * 8, at > old at or end == start
    invariant @bits_read - at == old @bits_read - old at
    invariant if end == start {
      first_bit == 0
    } else {
      @is_aligned and first_bit + (end - start) * word_size == @bits_read - @bits_past_boundary
    }

    decreases line.size * 8 - at

    count = min((line.size * 8 - at) / word_size, limit - end)
    if count >= min_scan_size and end > start and @is_after_legal_word() {
      end += @scan(line, edit at, count, edit word_marks[end..], edit values[end..])
    }

    if end == limit { break }

    // This takes the words that the scanner can't: at a chunk's ends, and where the boundary moves.
    (mark, value) = @read_word(line, edit at) else continue
    if end == start { first_bit = @bits_read - word_size }
    word_marks[end] = mark
    values[end] = value
    end += 1
    if mark == marks.slipped_align { break }
  }

  Extent { start, end, first_bit, slip_bit: @bits_read - word_size }
}

// Takes up to count words by the vector code, and returns how many that was.
inline fn Reader.scan(
  edit self,
  line: [u8],
  edit at: Size,
  count: Size,
  edit word_marks: [u8],
  edit values: [u8],
) -> Size {
  require at + count * word_size <= line.size * 8
  require word_marks.size >= count + block_size, values.size >= count + block_size

  taken = scanner.scan(line, at, count, edit @disparity, edit word_marks, edit values)
  if taken > 0 {
    at += taken * word_size
    @bits_read += taken * word_size
    @recent_bits = bits_at(line, at - word_size, word_size)
  }

  taken
}

fn Reader.is_after_legal_word(self) -> Bool {
  @is_aligned and @bits_past_boundary == 0 and code.symbol_for(@last_word()) is not none
}

fn Reader.last_word(self) -> Word { Word(@recent_bits & word_mask) }

// Reads from this bit to the next word boundary, to the end of an alignment word or to the end of
// the line, whichever is first. If that completes a word, it returns its mark and its value.
fn Reader.read_word(edit self, line: [u8], edit at: Size) -> (u8, u8)? {
  require at <= line.size * 8
  proved require @can_count(line.size * 8 - at)
  claim at <= line.size * 8, at > old at or at == line.size * 8, at >= old at
  claim @bits_read - at == old @bits_read - old at
  claim if result is some((mark, _)) {
    @is_aligned
      and @bits_past_boundary == 0
      and (mark == marks.slipped_align
        or not old @is_aligned
        or at - old at + old @bits_past_boundary == word_size)
  } else {
    @is_aligned == old @is_aligned
      and (not @is_aligned or @bits_past_boundary == old @bits_past_boundary + at - old at)
  }

  to_boundary = word_size - @bits_past_boundary
  count = min(to_boundary, line.size * 8 - at)
  bits = (@recent_bits <<% count) | bits_at(line, at, count)

  // An alignment word can't begin before the line does.
  new_count = (@bits_read + count - (word_size - 1)).clamp(0, count)
  endings = alignment.endings(bits) & ((u64(1) << new_count) - 1)
  taken = if endings == 0 { count } else { count + 1 - endings.bit_width() }
  @recent_bits = bits >> (count - taken)
  @bits_read += taken
  at += taken

  if @is_aligned and taken == to_boundary {
    @bits_past_boundary = 0
    return @read_last_word()
  }

  if endings == 0 {
    @bits_past_boundary = (@bits_past_boundary + taken) % word_size
    return none
  }

  mark = if @is_aligned { marks.slipped_align } else { marks.align }
  @is_aligned = true
  @bits_past_boundary = 0
  @disparity = if code.leans_up(@last_word()) { :positive } else { :negative }
  (mark, 0)
}

// Returns the mark and the value of the word that has just ended.
fn Reader.read_last_word(edit self) -> (u8, u8) {
  word = @last_word()
  symbol = code.symbol_for(word) else {
    @disparity = none
    return (marks.illegal, 0)
  }

  if not code.is_balanced(word) {
    after: Disparity = if code.leans_up(word) { :positive } else { :negative }
    is_wrong = @disparity == after
    @disparity = after

    // An alignment word starts afresh, so earlier damage mustn't hide it.
    if is_wrong {
      return (if symbol is :control(:align) { marks.wrong_align } else { marks.wrong_lean }, 0)
    }
  }

  match symbol {
    :byte(byte) => (marks.byte, byte)
    :control(control) => (marks.of(control), 0)
  }
}

// Returns up to ten bits of the line as a number.
fn bits_at(line: [u8], at: Size, count: Int) -> u64 {
  require 0 <= count <= word_size, at + count <= line.size * 8

  var bytes = u64(0)
  end = (at + count + 7) / 8
  for byte in line[at / 8..end] { bytes = (bytes <<% 8) | u64(byte) }
  (bytes >> (end * 8 - at - count)) & ((u64(1) << count) - 1)
}
