// Finds the words in a stream of bits, and gives them to a Decoder or a Receiver in batches.
//
// An alignment word sets the word boundary wherever it appears. Damage can forge one, but then the
// next real one puts the boundary back, so the reader never needs more than that to recover.

part proofs/reader

import ./alignment
import ./batch { Extent }
import ./claims/reading
import ./claims/wire { ten_bits }
import ./code { Disparity, Word, word_mask, word_size }
import ./marks
import ./rows { block_size }
import ./scanner

// Fewer words than this are read one at a time.
const min_scan_size = 8

type Phase = Int where 0 <= it < word_size

pub type Reader {
  // Until this is true, it's looking for its first alignment word, and skips what it reads.
  pub readonly is_aligned: Bool = false,

  bits_read: Int where it >= 0 = 0,

  // At least the last ten bits, with the latest lowest.
  recent_bits: u64 = 0,
  bits_past_boundary: Phase = 0,

  // This is none after an illegal word, until a word that leans shows what it is.
  disparity: Disparity? = none,

  // The line so far, to the end of the part that's being read.
  pub readonly heard: ProofOnly<List<u8>> = proof_only([]),
}

// The reader has this many bits still to read, and has got as far as a plain decoder would have.
pub spec fn Reader.is_in_step(self, bits_left: Int) -> Bool {
  plain = @progress()
  bits_left >= 0
    and @bits_read + bits_left == 8 * @heard.size <= Int.max_value()
    and @recent_bits & word_mask == ten_bits(@heard, @bits_read - word_size)
    and @is_aligned == plain.is_aligned
    and @disparity == plain.disparity
    and (not @is_aligned or plain.next_word == @bits_read - @bits_past_boundary >= word_size)
}

pub spec fn Reader.is_reading(self, line: [u8], at: Int) -> Bool {
  0 <= at and @is_in_step(8 * line.size - at) and ends_with(@heard, line)
}

pub spec fn Reader.progress(self) -> reading.Progress { reading.progress(@heard, @bits_read - 9) }
pub spec fn Reader.readings(self) -> [reading.Reading] { @progress().readings }

pub fn Reader.new() -> Reader {
  claim result.heard == [], result.is_in_step(0)

  Reader {}
}

// Call this with each part of the line, before its first batch.
pub inline fn Reader.take_in(edit self, line: [u8]) {
  proved require @is_in_step(0)
  claim @heard == old @heard + line, @is_reading(line, 0), @progress() == (old self).progress()

  if @bits_read > Int.max_value() - line.size * 8 { line_is_too_long() }
  proof reading.progress_ignores_later(@heard, line, @bits_read - 9)
  @heard = proof_only(@heard + line)
}

// A fault's position has to fit in an Int. At a gigabit a second, that lasts for 290 years.
pub fn line_is_too_long() -> never { panic("the line has reached 2^63 bits") }

// Reads on from bit at, until the line ends, the batch is full or the boundary slips. It makes the
// batch in word_marks and values, from start on.
pub inline fn Reader.next_batch(
  edit self,
  line: [u8],
  edit at: Size,
  edit word_marks: [u8],
  edit values: [u8],
  start: Size,
) -> Extent {
  require word_marks.size == values.size > start + block_size, at < line.size * 8
  proved require @is_reading(line, at)
  claim old at < at, @is_reading(line, at), @heard == old @heard
  claim result.start == start <= result.end <= word_marks.size - block_size
  claim @readings() == (old self).readings() + batch.readings_in(word_marks, values, result)

  spec earlier = @readings()
  limit = word_marks.size - block_size
  var end = start, first_bit = 0
  while at < line.size * 8 {
    invariant start <= end <= limit, old at <= at, at > old at or end == start
    invariant @is_reading(line, at), @heard == old @heard
    invariant if end == start {
      first_bit == 0
    } else {
      @is_aligned and first_bit + (end - start) * word_size == @bits_read - @bits_past_boundary
    }

    invariant adds_words(@readings(), earlier, word_marks, values, start, end, first_bit)
    decreases line.size * 8 - at

    count = min((line.size * 8 - at) / word_size, limit - end)
    if count >= min_scan_size and end > start and @is_after_legal_word() {
      spec before = self
      spec (old_marks, old_values, old_end) = (word_marks, values, end)
      end += @scan(line, edit at, count, edit word_marks[end..], edit values[end..])
      proof words_add_up(
        @readings(),
        before.readings(),
        earlier,
        word_marks,
        values,
        old_marks,
        old_values,
        start,
        old_end,
        end,
        first_bit,
      )
    }

    if end == limit { break }

    // This takes the words that the scanner can't: at a chunk's ends, and where the boundary moves.
    spec so_far = @readings()
    (mark, value) = @read_word(line, edit at) else continue
    if end == start { first_bit = @bits_read - word_size }
    word_marks[end] = mark
    values[end] = value
    end += 1
    prove adds_words(so_far, earlier, word_marks, values, start, end - 1, first_bit)

    proof one_more_word(
      so_far,
      earlier,
      word_marks,
      values,
      start,
      end - 1,
      first_bit,
      @bits_read - word_size,
    )
    if mark == marks.slipped_align { break }
  }

  extent = Extent { start, end, first_bit, slip_bit: @bits_read - word_size }
  proof if adds_words(@readings(), earlier, word_marks, values, start, end, first_bit) {
    batch_is_whole(@readings(), earlier, word_marks, values, extent)
  }

  extent
}

// Takes up to count words by the vector code, and returns how many that was.
inline fn Reader.scan(
  edit self,
  line: [u8],
  edit at: Size,
  count: Size,
  edit word_marks: [u8],
  edit values: [u8],
) -> Size {
  require at + count * word_size <= line.size * 8
  require word_marks.size >= count + block_size, values.size >= count + block_size
  proved require @is_reading(line, at), @is_after_legal_word()
  claim result <= count,
    at == old at + result * word_size,
    @is_reading(line, at),
    @heard == old @heard
  claim @is_aligned, @bits_past_boundary == 0
  claim adds_words(
    @readings(),
    (old self).readings(),
    word_marks,
    values,
    0,
    result,
    old @bits_read,
  )

  taken = scanner.scan(line, at, count, edit @disparity, edit word_marks, edit values)
  proof scanned_words_follow(@heard, line, at, @bits_read, word_marks, values, taken)
  if taken > 0 {
    at += taken * word_size
    @bits_read += taken * word_size
    @recent_bits = bits_at(line, at - word_size, word_size)
    proof bits_of_part(@heard, line, at - word_size)
  }

  taken
}

fn Reader.is_after_legal_word(self) -> Bool {
  @is_aligned and @bits_past_boundary == 0 and code.symbol_for(@last_word()) is not none
}

fn Reader.last_word(self) -> Word { Word(@recent_bits & word_mask) }

// Reads from this bit to the next word boundary, to the end of an alignment word or to the end of
// the line, whichever is first. If that completes a word, it returns its mark and its value.
fn Reader.read_word(edit self, line: [u8], edit at: Size) -> (u8, u8)? {
  require at <= line.size * 8
  proved require @is_reading(line, at)
  claim @is_reading(line, at),
    @heard == old @heard,
    at > old at or at == line.size * 8,
    at >= old at
  claim if result is some((mark, value)) {
    @readings() == (old self).readings() + [marks.reading_for(mark, value, @bits_read - word_size)]
      and @is_aligned
      and @bits_past_boundary == 0
      and (mark == marks.slipped_align
        or not old @is_aligned
        or at - old at + old @bits_past_boundary == word_size)
  } else {
    @readings() == (old self).readings()
      and @is_aligned == old @is_aligned
      and (not @is_aligned or @bits_past_boundary == old @bits_past_boundary + at - old at)
  }

  to_boundary = word_size - @bits_past_boundary
  count = min(to_boundary, line.size * 8 - at)
  bits = (@recent_bits <<% count) | bits_at(line, at, count)

  // An alignment word can't begin before the line does.
  new_count = (@bits_read + count - (word_size - 1)).clamp(0, count)
  endings = alignment.endings(bits) & ((u64(1) << new_count) - 1)
  taken = if endings == 0 { count } else { count + 1 - endings.bit_width() }
  proof bits_of_part(@heard, line, at)
  proof next_word_ends(@heard, @bits_read, @recent_bits, count, bits, new_count, taken)
  proof if taken > 0 {
    reading.nothing_between(@heard, @bits_read - 9, @bits_read - 10 + taken)
  }

  proof reading.alignment_words(ten_bits(@heard, @bits_read - 10 + taken))
  proof reading.unknown_until_aligned(@heard, @bits_read - 9)
  @recent_bits = bits >> (count - taken)
  @bits_read += taken
  at += taken

  if @is_aligned and taken == to_boundary {
    @bits_past_boundary = 0
    return @read_last_word()
  }

  if endings == 0 {
    @bits_past_boundary = (@bits_past_boundary + taken) % word_size
    return none
  }

  mark = if @is_aligned { marks.slipped_align } else { marks.align }
  @is_aligned = true
  @bits_past_boundary = 0
  @disparity = if code.leans_up(@last_word()) { :positive } else { :negative }
  (mark, 0)
}

// Returns the mark and the value of the word that has just ended.
fn Reader.read_last_word(edit self) -> (u8, u8) {
  claim every at_bit: Int {
    marks.reading_for(result.0, result.1, at_bit)
      == reading.reading_of(@last_word(), old @disparity, at_bit)
  }

  claim identical(self, Reader {
    ..old self,
    disparity: reading.disparity_after(@last_word(), old @disparity),
  })

  word = @last_word()
  symbol = code.symbol_for(word) else {
    @disparity = none
    return (marks.illegal, 0)
  }

  if not code.is_balanced(word) {
    after: Disparity = if code.leans_up(word) { :positive } else { :negative }
    is_wrong = @disparity == after
    @disparity = after

    // An alignment word starts afresh, so earlier damage mustn't hide it.
    if is_wrong {
      return (if symbol is :control(:align) { marks.wrong_align } else { marks.wrong_lean }, 0)
    }
  }

  match symbol {
    :byte(byte) => (marks.byte, byte)
    :control(control) => (marks.of(control), 0)
  }
}

// Returns up to ten bits of the line as a number.
fn bits_at(line: [u8], at: Size, count: Int) -> u64 {
  require 0 <= count <= word_size, at + count <= line.size * 8
  claim result == u64(ten_bits(line, at)) >> (word_size - count)

  var bytes = u64(0)
  end = (at + count + 7) / 8
  for done, byte in line[at / 8..end] {
    invariant bytes == first_bytes(line, at / 8, done)

    bytes = (bytes <<% 8) | u64(byte)
  }

  proof bits_of_first_bytes(line, at, count)
  (bytes >> (end * 8 - at - count)) & ((u64(1) << count) - 1)
}
