import ./bits { line_of }

// A test can't expect a panic, so this stops at the last byte that's allowed.
test "a line is read up to its limit of 2^63 bits, and a fault there has the right position" {
  line = line_of("0010111110" + "0101010101".repeat(each(2, 98)) + "1111111111")
  last_bit = Int.max_value() / 8 * 8
  var reader = Reader { bits_read: last_bit - 8 * line.size }
  var word_marks = [u8(0); 4 * block_size], values = [u8(0); 4 * block_size], at: Size = 0
  reader.take_in(line)
  extent = reader.next_batch(line, edit at, edit word_marks, edit values, 0)
  fault = try batch.Batch.of(word_marks, values, extent).fault_at(extent.end - 1)
  expect fault.kind == :illegal_word and fault.at_bit == last_bit - 10
}
