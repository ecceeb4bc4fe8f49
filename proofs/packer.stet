part of packer

spec fn is_split(word: Word, low: u8, top: u8) -> Bool { word == 256 * Int(top) + low }

// Lane k has the word that the code gives this symbol.
spec fn Block.holds(self, k: Int, symbol: Symbol) -> Bool {
  word = code.word_for(symbol, :negative)
  0 <= k < block_size
    and is_split(word, @lows[k], @tops[k])
    and has_bit(@leaning, k) == not code.is_balanced(word)
}

proof fn leaning_bytes_come_last(byte: u8) {
  claim (byte >= first_leaning_byte) == not code.is_balanced(code.word_for(:byte(byte), :negative))
}

// The block has the symbols from first on, as far as they go.
spec fn Block.is_at(self, sent: [Symbol], first: Int) -> Bool {
  first >= 0 and every k in 0..block_size {
    @tops[k] <= 3 and (first + k >= sent.size or @holds(k, sent[first + k]))
  }
}

spec fn joined(lows: Row, tops: Row, k: Int) -> Word {
  if 0 <= k < block_size and tops[k] <= 3 { Word(256 * Int(tops[k]) + lows[k]) } else { 0 }
}

spec fn byte_of_words(lows: Row, tops: Row, n: Int, at: Int) -> u8 {
  wire.group_byte(
    joined(lows, tops, n),
    joined(lows, tops, n + 1),
    joined(lows, tops, n + 2),
    joined(lows, tops, n + 3),
    at,
  )
}

spec fn Block.word(self, flips: u64, k: Int) -> Word {
  word = joined(@lows, @tops, k)
  if has_bit(flips, k) { 1023 - word } else { word }
}

spec fn Block.packed_byte(self, flips: u64, at: Int) -> u8 {
  n = at / 5 * 4
  wire.group_byte(
    @word(flips, n),
    @word(flips, n + 1),
    @word(flips, n + 2),
    @word(flips, n + 3),
    at % 5,
  )
}

proof fn group_splits(a: Word, b: Word, c: Word, d: Word, group: u64, at: Int) {
  require 0 <= at < 5, group == ((1024 * Int(a) + b) << 20) + 1024 * Int(c) + d
  claim u8.wrap(group >> (32 - at * 8)) == wire.group_byte(a, b, c, d, at)
}

// Bit k is the disparity after symbol first + k.
spec fn tracks(positive_after: u64, sent: [Symbol], first: Int) -> Bool {
  opaque
  every k in 0..min(block_size, sent.size - first) {
    has_bit(positive_after, k) == (wire.disparity_before(sent, first + k + 1) == :positive)
  }
}

proof fn leaning_word_turns_disparity(symbol: Symbol, before: Disparity) {
  spec word = code.word_for(symbol, :negative)
  claim (code.disparity_after(code.word_for(symbol, before), before) == before)
    == code.is_balanced(word)
  claim code.word_for(symbol, before)
    == if before == :positive and not code.is_balanced(word) { 1023 - word } else { word }
}

proof fn parity_step(leaning: u64, start: u64, k: Int) {
  require 0 <= k < 64, start == 0 or start == u64.max_value()

  spec parity = running_parity(leaning) ^ start
  claim has_bit(parity, k)
    == (has_bit(leaning, k) != if k == 0 { start != 0 } else { has_bit(parity, k - 1) }) by bits
}

proof fn parity_is_disparity(block: Block, sent: [Symbol], first: Int, start: u64) {
  require block.is_at(sent, first), start == spread(wire.disparity_before(sent, first))
  claim tracks(running_parity(block.leaning) ^ start, sent, first)

  spec parity = running_parity(block.leaning) ^ start
  prove every k in 0..min(block_size, sent.size - first) {
    has_bit(parity, k) == (wire.disparity_before(sent, first + k + 1) == :positive)
  } by {
    parity_step(block.leaning, start, k)
    leaning_word_turns_disparity(sent[first + k], wire.disparity_before(sent, first + k))
  }
}

proof fn last_disparity(positive_after: u64, sent: [Symbol], first: Int, k: Int) {
  require tracks(positive_after, sent, first), 0 <= k < block_size, first + k < sent.size
  claim ((positive_after >> k) & 1 == 1)
    == (wire.disparity_before(sent, first + k + 1) == :positive)
}

proof fn last_bit_carries_on(positive_after: u64, sent: [Symbol], first: Int) {
  require tracks(positive_after, sent, first), first + block_size <= sent.size
  claim 0 -% (positive_after >> 63) == spread(wire.disparity_before(sent, first + block_size))
}

spec fn Block.sends(self, flips: u64, sent: [Symbol], first: Int) -> Bool {
  opaque
  every k in 0..min(block_size, sent.size - first) {
    @word(flips, k) == wire.sent_word(sent, first + k)
  }
}

proof fn flips_give_sent_words(block: Block, positive_after: u64, sent: [Symbol], first: Int) {
  require block.is_at(sent, first), tracks(positive_after, sent, first)

  spec flips = block.leaning & ~positive_after
  claim block.sends(flips, sent, first)

  prove every k in 0..min(block_size, sent.size - first) {
    block.word(flips, k) == wire.sent_word(sent, first + k)
  } by {
    last_disparity(positive_after, sent, first, k)
    leaning_word_turns_disparity(sent[first + k], wire.disparity_before(sent, first + k))
  }
}

// After what it had before, out has the line from symbol first on, as far as either goes.
spec fn has_line(out: [u8], earlier: [u8], sent: [Symbol], first: Int) -> Bool {
  earlier.is_prefix_of(out)
    and every at in earlier.size..min(out.size, earlier.size + (sent.size - first) / 4 * 5) {
      out[at] == wire.line_byte(sent, first / 4 * 5 + at - earlier.size)
    }
}

proof fn block_has_line(block: Block, flips: u64, sent: [Symbol], first: Int, at: Int) {
  require block.sends(flips, sent, first), first >= 0, first % 4 == 0
  require 0 <= at < packed_block_size, at < (sent.size - first) / 4 * 5
  claim block.packed_byte(flips, at) == wire.line_byte(sent, first / 4 * 5 + at)

  wire.line_goes_by_groups(sent, first / 4 * 5 + at)
}

proof fn block_extends_line(
  block: Block,
  flips: u64,
  so_far: [u8],
  out: [u8],
  earlier: [u8],
  sent: [Symbol],
  first: Int,
  n: Int,
) {
  require n >= 0, first >= 0, first % 4 == 0, block.sends(flips, sent, first + n * block_size)
  require has_line(so_far, earlier, sent, first),
    so_far.size == earlier.size + n * packed_block_size
  require out.size == so_far.size + packed_block_size, so_far.is_prefix_of(out)
  require every at in 0..packed_block_size { out[so_far.size + at] == block.packed_byte(flips, at) }
  claim has_line(out, earlier, sent, first)

  prove every at in so_far.size..min(out.size, earlier.size + (sent.size - first) / 4 * 5) {
    out[at] == wire.line_byte(sent, first / 4 * 5 + at - earlier.size)
  } by {
    block_has_line(block, flips, sent, first + n * block_size, at - so_far.size)
  }
}
