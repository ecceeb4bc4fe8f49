// What an Encoder has encoded: the line's bits, packed eight to a byte with the first bit highest.

part proofs/line

import ./claims/wire { as_symbols, line_for }
import ./code { Disparity, Symbol, group_size, word_size }
import ./marks
import ./packer
import ./rows { block_size }

type SpareSize = Int where 0 <= it < 8

pub type Line {
  disparity: Disparity = :negative,
  output: List<u8> = [],

  // The lowest spare_size bits of recent_bits don't fill a byte yet, so they aren't in output.
  recent_bits: u64 = 0,
  spare_size: SpareSize = 0,

  // All that has been put, and all that has been taken.
  pub readonly symbols: ProofOnly<List<Symbol>> = proof_only([]),
  pub readonly taken: ProofOnly<List<u8>> = proof_only([]),
}
  claim @taken + @output == line_for(@symbols)
  claim @disparity == wire.disparity_before(@symbols, @symbols.size)
  claim @spare_size == @symbols.size * word_size % 8
  claim @spare_size == 0 or @recent_bits & 1023 == wire.sent_word(@symbols, @symbols.size - 1)

pub fn Line.new() -> Line {
  claim result.symbols == [], result.taken == []

  Line {}
}

// Each word leaves two more bits spare.
pub fn Line.words_to_whole_byte(self) -> Int {
  claim 0 <= result < group_size, (@symbols.size + result) % group_size == 0

  (8 - @spare_size) % 8 / 2
}

pub inline fn Line.reserve(edit self, size: Int) {
  claim @symbols == old @symbols, @taken == old @taken

  @output.reserve(size)
}

pub inline fn Line.take_output(edit self) -> List<u8> {
  claim @symbols == old @symbols, @taken == old @taken + result, @taken == line_for(@symbols)

  @taken = proof_only(@taken + @output)
  @output.take()
}

pub fn Line.put_symbol(edit self, symbol: Symbol) {
  claim @symbols == old @symbols + [symbol], @taken == old @taken

  proof one_more_word(@symbols, symbol, @recent_bits)
  @symbols = proof_only(@symbols + [symbol])
  word = code.word_for(symbol, @disparity)
  @disparity = code.disparity_after(word, @disparity)
  @recent_bits = (@recent_bits <<% word_size) | u64(word)

  // The word fills one byte, and every fourth word fills another.
  size = @spare_size + word_size - 8
  @output.push(u8.wrap(@recent_bits >> size))
  if size == 8 { @output.push(u8.wrap(@recent_bits)) }
  @spare_size = size % 8
}

pub inline fn Line.put_blocks(edit self, bytes: [u8]) {
  require bytes.size > 0, bytes.size % block_size == 0
  proved require @symbols.size % group_size == 0
  claim @symbols == old @symbols + as_symbols(bytes), @taken == old @taken

  proof whole_groups_follow(@symbols, as_symbols(bytes))
  @symbols = proof_only(@symbols + as_symbols(bytes))
  @disparity = packer.pack_bytes(bytes, @disparity, edit @output, @symbols)
}

pub inline fn Line.put_groups(edit self, word_marks: [u8], values: [u8], count: Size) {
  require count > 0, count % group_size == 0
  require word_marks.size >= count + block_size, values.size >= count + block_size
  proved require @symbols.size % group_size == 0
  proved require every at in 0..count { word_marks[at] <= marks.align }
  spec added = marks.symbols_for(word_marks, values, count)
  claim @symbols == old @symbols + added, @taken == old @taken

  proof whole_groups_follow(@symbols, added)
  @symbols = proof_only(@symbols + added)
  @disparity = packer.pack_words(word_marks, values, count, @disparity, edit @output, @symbols)
}
