part of wire

// One of the five bytes that four words fill.
pub spec fn group_byte(a: Word, b: Word, c: Word, d: Word, at: Int) -> u8 {
  match at {
    0 => u8(a / 4)
    1 => u8(a % 4 * 64 + b / 16)
    2 => u8(b % 16 * 16 + c / 64)
    3 => u8(c % 64 * 4 + d / 256)
    else => u8(d % 256)
  }
}

pub proof fn line_goes_by_groups(symbols: [Symbol], at: Int) {
  require 0 <= at

  spec n = at / 5 * 4
  claim line_byte(symbols, at) == group_byte(
    sent_word(symbols, n),
    sent_word(symbols, n + 1),
    sent_word(symbols, n + 2),
    sent_word(symbols, n + 3),
    at % 5,
  ) by {
    unfold line_byte(symbols, at)
    cases at % 5
  }
}

pub proof fn disparity_ignores_later(symbols: [Symbol], more: [Symbol], n: Int) {
  require n <= symbols.size
  claim disparity_before(symbols + more, n) == disparity_before(symbols, n)
}

pub proof fn line_only_grows(symbols: [Symbol], more: [Symbol]) {
  claim line_for(symbols).is_prefix_of(line_for(symbols + more))

  prove every n in 0..symbols.size { sent_word(symbols + more, n) == sent_word(symbols, n) } by {
    disparity_ignores_later(symbols, more, n)
  }

  prove every at in 0..symbols.size * 10 / 8 {
    line_byte(symbols + more, at) == line_byte(symbols, at)
  } by {
    line_goes_by_groups(symbols, at)
    line_goes_by_groups(symbols + more, at)
    cases at % 5
  }
}
