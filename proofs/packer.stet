part of packer

spec fn is_split(word: Word, low: u8, top: u8) -> Bool { word == 256 * Int(top) + low }

// Lane k has the word that the code gives this symbol.
spec fn Block.holds(self, k: Int, symbol: Symbol) -> Bool {
  word = code.word_for(symbol, :negative)
  0 <= k < block_size
    and is_split(word, @lows[k], @tops[k])
    and has_bit(@leaning, k) == not code.is_balanced(word)
}

proof fn leaning_bytes_come_last(byte: u8) {
  claim (byte >= first_leaning_byte) == not code.is_balanced(code.word_for(:byte(byte), :negative))
}
