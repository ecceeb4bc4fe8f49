part of reader

pub spec fn ends_with(heard: [u8], line: [u8]) -> Bool {
  opaque
  line.size <= heard.size and heard[heard.size - line.size..] == line
}

proof fn bits_of_part(heard: [u8], line: [u8], at: Int) {
  require ends_with(heard, line), 0 <= at
  claim line.size <= heard.size,
    ten_bits(line, at) == ten_bits(heard, 8 * (heard.size - line.size) + at)
}

spec fn first_bytes(line: [u8], first: Int, count: Int) -> u64 {
  leading(
    wire.byte_at(line, first),
    wire.byte_at(line, first + 1),
    wire.byte_at(line, first + 2),
    count,
  )
}

spec fn leading(a: u8, b: u8, c: u8, count: Int) -> u64 {
  match count {
    0 => 0
    1 => u64(a)
    2 => (u64(a) <<% 8) | u64(b)
    else => (((u64(a) <<% 8) | u64(b)) <<% 8) | u64(c)
  }
}

proof fn bits_of_first_bytes(line: [u8], at: Size, count: Int) {
  require 0 <= count <= 10

  spec size = (at % 8 + count + 7) / 8
  claim (at + count + 7) / 8 == at / 8 + size
  claim (first_bytes(line, at / 8, size) >> (size * 8 - at % 8 - count)) & ((u64(1) << count) - 1)
    == u64(ten_bits(line, at)) >> (10 - count)

  bits_of_leading(
    wire.byte_at(line, at / 8),
    wire.byte_at(line, at / 8 + 1),
    wire.byte_at(line, at / 8 + 2),
    at % 8,
    count,
  )
}

proof fn bits_of_leading(a: u8, b: u8, c: u8, offset: Int, count: Int) {
  require 0 <= offset < 8, 0 <= count <= 10

  spec size = (offset + count + 7) / 8
  claim (leading(a, b, c, size) >> (size * 8 - offset - count)) & ((u64(1) << count) - 1)
    == u64(wire.bits_in(a, b, c, offset)) >> (10 - count) by bits
}

proof fn bits_shift_in(recent: u64, next: Word, count: Int, n: Int) {
  require 0 <= n <= count <= 10

  spec bits = (recent <<% count) | (u64(next) >> (10 - count))
  claim (bits >> (count - n)) & 1023
    == if n == 10 { next } else { wire.bits_across(Word(recent & 1023), next, n) } by bits
}

proof fn highest_ending(all: u64, new_count: Int, k: Int) {
  require 0 <= new_count <= 10, 0 <= k <= 10

  spec endings = all & ((u64(1) << new_count) - 1)
  claim endings.bit_width() <= new_count by bits
  claim if endings.bit_width() <= k < new_count { not has_bit(all, k) } by bits
  claim if k == endings.bit_width() - 1 { has_bit(all, k) } by bits
}

// read_word stops at the first alignment word that ends in the next count bits, or after them all.
proof fn next_word_ends(
  heard: [u8],
  read: Int,
  recent: u64,
  count: Int,
  bits: u64,
  new_count: Int,
  taken: Int,
) {
  require 0 <= read, 0 <= count <= 10, recent & 1023 == ten_bits(heard, read - 10)
  require bits == (recent <<% count) | (u64(ten_bits(heard, read)) >> (10 - count))
  require new_count == min(max(read + count - 9, 0), count)

  spec endings = alignment.endings(bits) & ((u64(1) << new_count) - 1)

  require taken == if endings == 0 { count } else { count + 1 - endings.bit_width() }

  spec last = read - 10 + taken
  claim 0 <= taken <= count, taken > 0 or count == 0
  claim (bits >> (count - taken)) & 1023 == ten_bits(heard, last)
  claim every at in max(read - 9, 0)..last { not wire.is_alignment(ten_bits(heard, at)) }
  claim (endings != 0) == (taken > 0 and last >= 0 and wire.is_alignment(ten_bits(heard, last)))

  highest_ending(alignment.endings(bits), new_count, count - min(max(taken, 0), count))
  word_in_bits(heard, read, recent, count, bits, taken)
  prove every at in max(read - 9, 0)..last { not wire.is_alignment(ten_bits(heard, at)) } by {
    word_in_bits(heard, read, recent, count, bits, at - read + 10)
    highest_ending(alignment.endings(bits), new_count, count - (at - read + 10))
  }
}

proof fn word_in_bits(heard: [u8], read: Int, recent: u64, count: Int, bits: u64, n: Int) {
  require 0 <= n <= count <= 10, recent & 1023 == ten_bits(heard, read - 10)
  require bits == (recent <<% count) | (u64(ten_bits(heard, read)) >> (10 - count))
  claim (bits >> (count - n)) & 1023 == ten_bits(heard, read - 10 + n)
  claim has_bit(alignment.endings(bits), count - n)
    == wire.is_alignment(ten_bits(heard, read - 10 + n))

  bits_shift_in(recent, ten_bits(heard, read), count, n)
  if n < 10 { wire.bits_straddle(heard, read - 10, n) }
}

// The readings are the earlier ones, and then those of some words that follow one another.
spec fn adds_words(
  readings: [reading.Reading],
  earlier: [reading.Reading],
  word_marks: [u8],
  values: [u8],
  start: Int,
  end: Int,
  first_bit: Int,
) -> Bool {
  opaque
  0 <= start <= end <= min(word_marks.size, values.size)
    and readings.size == earlier.size + end - start
    and earlier.is_prefix_of(readings)
    and every at in start..end {
      word_marks[at] != marks.slipped_align
        and readings[earlier.size + at - start]
          == marks.reading_for(word_marks[at], values[at], first_bit + word_size * (at - start))
    }
}

proof fn words_add_up(
  readings: [reading.Reading],
  so_far: [reading.Reading],
  earlier: [reading.Reading],
  word_marks: [u8],
  values: [u8],
  old_marks: [u8],
  old_values: [u8],
  start: Int,
  middle: Int,
  end: Int,
  first_bit: Int,
) {
  require 0
    <= middle
    <= min(min(word_marks.size, values.size), min(old_marks.size, old_values.size))
  require word_marks[..middle] == old_marks[..middle], values[..middle] == old_values[..middle]
  require adds_words(so_far, earlier, old_marks, old_values, start, middle, first_bit)
  require adds_words(
    readings,
    so_far,
    word_marks[middle..],
    values[middle..],
    0,
    end - middle,
    first_bit + word_size * (middle - start),
  )
  claim adds_words(readings, earlier, word_marks, values, start, end, first_bit)
}

proof fn one_more_word(
  so_far: [reading.Reading],
  earlier: [reading.Reading],
  word_marks: [u8],
  values: [u8],
  start: Size,
  at: Size,
  first_bit: Int,
  at_bit: Int,
) {
  require adds_words(so_far, earlier, word_marks, values, start, at, first_bit),
    at < min(word_marks.size, values.size),
    at < 1 << 50

  spec readings = so_far + [marks.reading_for(word_marks[at], values[at], at_bit)]

  require first_bit + word_size * (at - start) <= Int.max_value()
  require word_marks[at] == marks.slipped_align or at_bit == first_bit + word_size * (at - start)

  claim start <= at
  claim word_marks[at] == marks.slipped_align
    or adds_words(readings, earlier, word_marks, values, start, at + 1, first_bit)
  claim readings
    == earlier + batch.readings_in(word_marks, values, Extent {
      start,
      end: at + 1,
      first_bit,
      slip_bit: at_bit,
    })
}

proof fn batch_is_whole(
  readings: [reading.Reading],
  earlier: [reading.Reading],
  word_marks: [u8],
  values: [u8],
  extent: Extent,
) {
  require extent.start <= extent.end <= min(word_marks.size, values.size)
  require adds_words(
    readings, earlier, word_marks, values, extent.start, extent.end, extent.first_bit,
  )
  claim readings == earlier + batch.readings_in(word_marks, values, extent)
}

// No alignment word ends inside word n of a scan.
proof fn scanned_word_is_next(
  heard: [u8],
  line: [u8],
  at: Int,
  read: Int,
  before: Disparity?,
  word_marks: [u8],
  values: [u8],
  n: Int,
) {
  require ends_with(heard, line), 0 <= at, read == 8 * (heard.size - line.size) + at
  require code.symbol_for(ten_bits(heard, read - 10)) is not none,
    0 <= n < min(word_marks.size, values.size)
  require every k in 0..n + 1 {
    scanner.is_scanned(line, at, before, k, word_marks[k], values[k])
  }

  claim every other in read + 10 * n - 9..read + 10 * n {
    not wire.is_alignment(ten_bits(heard, other))
  }

  spec start = at + 10 * n
  if n > 0 {
    unfold scanner.is_scanned(line, at, before, n - 1, word_marks[n - 1], values[n - 1])
  }

  if code.symbol_for(ten_bits(line, start)) is none {
    clear_in_part(heard, line, start)
  } else if code.symbol_for(ten_bits(heard, read + 10 * n - 10)) is none {
    clear_in_part(heard, line, start - 10)
  } else {
    reading.nothing_across_legal_words(heard, read + 10 * n)
  }
}

proof fn clear_in_part(heard: [u8], line: [u8], at: Int) {
  require ends_with(heard, line), scanner.is_clear(line, at)

  spec base = 8 * (heard.size - line.size)
  claim every other in base + at - 9..base + at + 10 {
    other == base + at or not wire.is_alignment(ten_bits(heard, other))
  } by {
    bits_of_part(heard, line, other - base)
  }
}

proof fn scanned_words_follow(
  heard: [u8],
  line: [u8],
  at: Int,
  read: Int,
  word_marks: [u8],
  values: [u8],
  n: Int,
) {
  spec before = reading.progress(heard, read - 9)
  spec after = reading.progress(heard, read + 10 * n - 9)

  require ends_with(heard, line), 0 <= at, read == 8 * (heard.size - line.size) + at, read >= 10
  require before.is_aligned,
    before.next_word == read,
    code.symbol_for(ten_bits(heard, read - 10)) is not none
  require 0 <= n <= min(word_marks.size, values.size)
  require every k in 0..n {
    scanner.is_scanned(line, at, before.disparity, k, word_marks[k], values[k])
  }

  claim after.is_aligned,
    after.next_word == read + 10 * n,
    after.disparity == scanner.disparity_at(line, at, before.disparity, n)
  claim adds_words(after.readings, before.readings, word_marks, values, 0, n, read)

  if n > 0 {
    spec start = read + 10 * (n - 1)
    spec so_far = reading.progress(heard, start - 9)
    scanned_words_follow(heard, line, at, read, word_marks, values, n - 1)
    scanned_word_is_next(heard, line, at, read, before.disparity, word_marks, values, n - 1)
    reading.nothing_between(heard, start - 9, start)
    bits_of_part(heard, line, at + 10 * (n - 1))
    unfold scanner.is_scanned(line, at, before.disparity, n - 1, word_marks[n - 1], values[n - 1])
    prove after == so_far.after(ten_bits(heard, start), start)
    prove word_marks[n - 1] != marks.slipped_align
    prove after.readings
      == so_far.readings + [marks.reading_for(word_marks[n - 1], values[n - 1], start)]
    unfold adds_words(so_far.readings, before.readings, word_marks, values, 0, n - 1, read)
  }
}
