// Turns bytes and controls into the line's bits, packed eight to a byte with the first bit highest.

import ./code {
  Control, Disparity, Symbol, Word, group_size, packed_group_size, word_mask, word_size,
}
import ./frame
import ./packer
import ./rows { block_size, packed_block_size }

type SpareSize = Int where 0 <= it < 8

// The sending end of one line. Use the same one for as long as the line is up, since it carries the
// running disparity from each word to the next.
pub type Encoder {
  disparity: Disparity = :negative,
  output: List<u8> = [],

  // The lowest spare_size bits of recent_bits don't fill a byte yet, so they aren't in output.
  recent_bits: u64 = 0,
  spare_size: SpareSize = 0,
}

// A byte's word from :negative, and the bits to invert from :positive, which are all or none.
data Entry { word: Word, flip: Word }

const entries: [Entry; 256] = make_entries()

// Opens a line with an alignment word, as a decoder can read nothing until it has seen one.
pub fn Encoder.new() -> Encoder {
  var encoder = Encoder {}
  encoder.put_control(:align)
  encoder
}

pub fn Encoder.put_control(edit self, control: Control) { @put_symbol(:control(control)) }

pub fn Encoder.put_bytes(edit self, bytes: [u8]) {
  // Blocks have to begin on a whole byte of the line.
  var at = 0
  while at < bytes.size and @spare_size != 0 {
    @put_symbol(:byte(bytes[at]))
    at += 1
  }

  end = at + (bytes.size - at).round_down(block_size)
  if at < end { @put_blocks(bytes[at..end]) }
  grouped = end + (bytes.size - end).round_down(group_size)
  @put_groups(bytes[end..grouped])
  for byte in bytes[grouped..] { @put_symbol(:byte(byte)) }
}

// Sends a payload for a Receiver, with alignment words before it and a checksum after it.
pub fn Encoder.put_frame(edit self, payload: [u8]) {
  require payload.size <= frame.max_payload_size

  @put_control(:align)
  @put_control(:align)
  @put_control(:start)
  @put_bytes(frame.header(payload))
  @put_bytes(payload)
  @put_bytes(frame.checksum(payload))
  @put_control(:end)
}

// Returns the line since the last call, with up to three idle words added so that it ends on a
// whole byte. Everything that was put is then on its way.
pub fn Encoder.flush(edit self) -> List<u8> {
  while @spare_size != 0 { @put_control(:idle) }
  @take_whole_bytes()
}

// Is like flush, but adds no idle words. The end of the last word may stay behind until more is
// put.
pub fn Encoder.take_whole_bytes(edit self) -> List<u8> { @output.take() }

fn Encoder.put_symbol(edit self, symbol: Symbol) {
  word = code.word_for(symbol, @disparity)
  @disparity = code.disparity_after(word, @disparity)
  @recent_bits = (@recent_bits <<% word_size) | u64(word)
  var size = @spare_size + word_size
  while size >= 8 {
    size -= 8
    @output.push(u8.wrap(@recent_bits >> size))
  }

  @spare_size = size
}

fn Encoder.put_blocks(edit self, bytes: [u8]) {
  start = @output.size
  end = start + bytes.size / block_size * packed_block_size
  @output.grow_to(end + packer.overshoot, 0)
  @disparity = packer.pack_bytes(bytes, @disparity, edit @output[start..])
  @output.truncate(end)
}

// The fast path. It has no branches, and no lookup waits for the disparity after the word before.
fn Encoder.put_groups(edit self, bytes: [u8]) {
  require bytes.size % group_size == 0

  group_count = bytes.size / group_size
  start = @output.size
  end = start + group_count * packed_group_size

  // Each group is stored as a u64, so the last one needs room for three more bytes.
  @output.grow_to(end + 8 - packed_group_size, 0)
  edit packed = @output[start..]
  shift = 64 - group_size * word_size - @spare_size
  var bits = @recent_bits, inverted: u16 = if @disparity == :positive { word_mask } else { 0 }
  for group in 0..group_count {
    var words = u64(0)
    for i in 0..group_size {
      entry = entries[bytes[group * group_size + i]]
      words = (words <<% word_size) | u64(entry.word ^ (entry.flip & inverted))
      inverted ^= entry.flip
    }

    bits = (bits <<% (group_size * word_size)) | words
    packed.store_be64(group * packed_group_size, bits <<% shift)
  }

  @output.truncate(end)
  @recent_bits = bits
  @disparity = if inverted == 0 { :negative } else { :positive }
}

fn make_entries() -> [Entry; 256] {
  var made = [Entry { word: 0, flip: 0 }; 256]
  for byte in 0..256 {
    symbol = Symbol.byte(u8(byte))
    word = code.word_for(symbol, :negative)
    made[byte] = Entry { word, flip: word ^ code.word_for(symbol, :positive) }
  }

  made
}
