// What the plain decoder makes of words that weren't harmed.

part of proved

proof fn sent_word_is_read(symbol: Symbol, before: Disparity) {
  spec word = code.word_for(symbol, before)
  claim code.symbol_for(word) == symbol, not reading.leans_wrong(word, before)
  claim reading.disparity_after(word, before) == code.disparity_after(word, before)

  sent_word_leans_back(symbol, before)
}

proof fn sent_word_leans_back(symbol: Symbol, before: Disparity) {
  claim if before == :negative { word_for(symbol, before).count_ones() >= 5 }
  claim if before == :positive { word_for(symbol, before).count_ones() <= 5 }
}

// An alignment word is found whatever came before it, and the words after it are read as sent.
proof fn clean_words_are_read(line: [u8], at: Int, sent: [Symbol], first: Int, count: Int) {
  require count > 0, has_words(line, at, sent, first, count), sent[first] == :control(:align)

  spec before = progress(line, at)
  spec after = progress(line, at + 10 * count - 9)
  spec start = before.readings.size
  claim after.is_aligned,
    after.next_word == at + 10 * count,
    after.disparity == wire.disparity_before(sent, first + count)
  claim after.readings.size == start + count
    and before.readings.is_prefix_of(after.readings)
    and (before.is_aligned or after.readings[start].fault is none)
    and (every n in 0..count { after.readings[start + n].symbol == sent[first + n] })
    and (every n in 1..count { after.readings[start + n].fault is none })

  spec last = at + 10 * (count - 1)
  spec n = first + count - 1
  sent_word_is_read(sent[n], wire.disparity_before(sent, n))
  prove ten_bits(line, last) == code.word_for(sent[n], wire.disparity_before(sent, n))
  prove after == progress(line, last).after(ten_bits(line, last), last)
  if count == 1 {
    reading.alignment_words(ten_bits(line, at))
  } else {
    clean_words_are_read(line, at, sent, first, count - 1)
    prove ten_bits(line, at + 10 * (count - 2)) == wire.sent_word(sent, n - 1)
    reading.nothing_across_legal_words(line, last)
    reading.nothing_between(line, last - 9, last)
    prove after.readings
      == progress(line, last - 9).readings
        + [Reading { at_bit: last, fault: none, symbol: sent[n] }]
  }
}

proof fn clean_line_has_bits(sent: [Symbol], line: [u8], at: Int) {
  require line.is_prefix_of(wire.line_for(sent)), 0 <= at <= 8 * line.size - 10
  claim ten_bits(line, at) == wire.ten_bits_at(sent, at)
  claim at % 10 != 0 or ten_bits(line, at) == wire.sent_word(sent, at / 10)

  spec whole = wire.line_for(sent)
  wire.bits_ignore_later(line, whole[line.size..], at)
  wire.line_has_ten_bits(sent, at)
}

proof fn clean_line_is_read(sent: [Symbol], line: [u8]) {
  require sent.first() == Symbol.control(:align), line.is_prefix_of(wire.line_for(sent))

  spec count = 8 * line.size / 10
  claim count <= sent.size
    and reading.readings(line).size == count
    and reading.has_symbols(reading.readings(line), 0, sent[..count])

  if count > 0 {
    prove every n in 0..count { ten_bits(line, 10 * n) == wire.sent_word(sent, n) } by {
      clean_line_has_bits(sent, line, 10 * n)
    }

    clean_words_are_read(line, 0, sent, 0, count)
    prove every at in 10 * count - 9..8 * line.size - 9 {
      not wire.is_alignment(ten_bits(line, at))
    } by {
      clean_line_has_bits(sent, line, at)
      alignment_is_never_imitated(sent, at)
    }

    reading.nothing_between(line, 10 * count - 9, 8 * line.size - 9)
  }
}

proof fn readings_are_true(line: [u8], at: Int) {
  require at <= 8 * line.size - 9

  spec now = progress(line, at)
  claim every word in now.readings { is_true_to(line, word) }
  claim every n in 1..now.readings.size { follows(now.readings[n - 1], now.readings[n]) }
  claim now.is_aligned == (now.readings.size > 0)
  claim if now.readings.last() is some(last) {
    last.at_bit < at <= now.next_word and now.next_word == last.at_bit + 10
  }

  if at > 0 {
    readings_are_true(line, at - 1)
    spec before = progress(line, at - 1)
    prove now == before
      or (now.readings.size > 0
        and now.readings == before.readings + [now.readings[now.readings.size - 1]]
        and is_true_to(line, now.readings[now.readings.size - 1]))
  }
}

proof fn reading_starts_at_alignment(line: [u8], end: Int) {
  require end <= 8 * line.size - 9

  spec words = progress(line, end).readings
  claim if words.size > 0 { words[0].at_bit < end }
  claim every at in 0..end {
    if wire.is_alignment(ten_bits(line, at)) { words.size > 0 and words[0].at_bit <= at }
  }

  if end > 0 { reading_starts_at_alignment(line, end - 1) }
}
