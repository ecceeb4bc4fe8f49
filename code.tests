import crc

// These were worked out from the rules by a separate program. If they change, so has the format.
test "the tables are the ones on the wire" {
  expect control_words == [0b0101010101, 0b0010111011, 0b0011111001, 0b0010111110]
  expect byte_words[0] == 0b0010101011 and byte_words[159] == 0b1101010100
  expect byte_words[160] == 0b0010111101 and byte_words[255] == 0b1100011110
  expect crc.crc32(0, byte_words.flat_map(word => copy word.be_bytes()[..])) == 0x55c0ca31
}

test "the rules leave more words than the code needs" {
  expect balanced_words.size == 162 and leaning_words.size == 124
}

test "each symbol has one balanced word, or a pair that lean opposite ways" {
  for symbol in all_symbols() {
    up = word_for(symbol, :negative)
    down = word_for(symbol, :positive)
    if up == down {
      expect up.count_ones() == 5
      expect Disparity.all.all(before => disparity_after(up, before) == before)
    } else {
      expect up.count_ones() == 6 and down.count_ones() == 4
      expect disparity_after(up, :negative) == :positive
      expect disparity_after(down, :positive) == :negative
    }
  }
}

test "a word stands for the symbol that it's sent for, and any other word for none" {
  var sent = Map<Word, Symbol>()
  for symbol in all_symbols() {
    for before in Disparity.all {
      word = word_for(symbol, before)
      expect symbol_for(word) == symbol
      sent[word] = symbol
    }
  }

  expect sent.size == 161 + 2 * 99
  for n in 0..word_count {
    expect (symbol_for(Word(n)) is not none) == sent.has(Word(n))
  }
}
