part of line

proof fn whole_groups_follow(symbols: [Symbol], more: [Symbol]) {
  require symbols.size % 4 == 0
  claim line_for(symbols + more)
    == line_for(symbols) + line_for(symbols + more)[symbols.size / 4 * 5..]
  claim wire.disparity_before(symbols + more, symbols.size)
    == wire.disparity_before(symbols, symbols.size)

  wire.line_only_grows(symbols, more)
}

proof fn word_fills_bytes(bits: u64, word: code.Word) {
  spec last = bits & 1023
  spec next = (bits <<% 10) | u64(word)
  claim next & 1023 == word by bits
  claim u8.wrap(next >> 2) == word / 4 by bits
  claim u8.wrap(next >> 4) == last % 4 * 64 + word / 16 by bits
  claim u8.wrap(next >> 6) == last % 16 * 16 + word / 64 by bits
  claim u8.wrap(next >> 8) == last % 64 * 4 + word / 256 by bits
  claim u8.wrap(next) == word % 256 by bits
}

proof fn one_more_word(symbols: [Symbol], symbol: Symbol, bits: u64) {
  spec n = symbols.size

  require n % 4 == 0 or bits & 1023 == wire.sent_word(symbols, n - 1)

  spec all = symbols + [symbol]
  spec before = wire.disparity_before(symbols, n)
  spec word = code.word_for(symbol, before)
  spec next = (bits <<% 10) | u64(word)
  claim wire.sent_word(all, n) == word, next & 1023 == word
  claim wire.disparity_before(all, n + 1) == code.disparity_after(word, before)
  claim if n % 4 < 3 {
    line_for(all) == line_for(symbols) + [u8.wrap(next >> (2 + n % 4 * 2))]
  }

  claim if n % 4 == 3 {
    line_for(all) == line_for(symbols) + [u8.wrap(next >> 8), u8.wrap(next)]
  }

  wire.line_only_grows(symbols, [symbol])
  wire.disparity_ignores_later(symbols, [symbol], n)
  word_fills_bytes(bits, word)
  prove wire.sent_word(all, n) == word
  prove n == 0 or wire.sent_word(all, n - 1) == wire.sent_word(symbols, n - 1)
  wire.line_goes_by_groups(all, n * 10 / 8)
  wire.line_goes_by_groups(all, n * 10 / 8 + 1)
  prove wire.line_byte(all, n * 10 / 8) == u8.wrap(next >> (2 + n % 4 * 2))
}
