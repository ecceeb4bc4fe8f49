// Turns bytes and controls into the line's bits.
//
// Vector code is only fast on a long stretch, so short frames and controls wait in a backlog, and
// are encoded together when it's full or the caller takes the line.

import crc
import ./claims/wire { as_symbols, idling }
import ./code { Control, Symbol, group_size, packed_group_size }
import ./frame { checksum_size, header_size, opening_size }
import ./line { Line }
import ./marks
import ./packer
import ./rows { block_size, packed_block_size }
import ./span

// The most words that wait. The backlog and the line that it becomes fit in the first-level cache.
const max_backlog_size = 8192

// A run of bytes this long is encoded where it is.
const min_direct_size = 1024

// The sending end of one line. Use the same one for as long as the line is up, since it carries the
// running disparity from each word to the next.
pub type Encoder {
  line: Line = Line.new(),

  // The backlog is the first backlog_size words of these, and the marks after it are marks.byte.
  // They have at least a block to spare, as vector code reads past the last word.
  values: List<u8> = [],
  marks: List<u8> = [],
  backlog_size: Size = 0,

  // These come after the backlog. Callers put them one at a time, so they're only counted.
  idle_count: Int where 0 <= it <= block_size = 0,
}
  where values.size == marks.size <= max_backlog_size + 2 * block_size,
    backlog_size == 0 or backlog_size + block_size <= marks.size
  claim every at, mark in @marks {
    mark <= marks.align and (at < @backlog_size or mark == marks.byte)
  }

// All that has been put so far, and all of the line that has been taken.
internal spec fn Encoder.sent(self) -> [Symbol] {
  @sent_before(@backlog_size) + idling(@idle_count)
}

internal spec fn Encoder.taken(self) -> [u8] { @line.taken }

internal proof fn encoder_gave_its_line(encoder: Encoder) {
  claim encoder.taken().is_prefix_of(wire.line_for(encoder.sent()))

  wire.line_only_grows(
    encoder.line.symbols,
    encoder.backlog(encoder.backlog_size) + idling(encoder.idle_count),
  )
}

// Opens a line with an alignment word, as a decoder can read nothing until it has seen one.
pub fn Encoder.new() -> Encoder {
  claim result.sent() == [Symbol.control(:align)], result.taken() == []

  var encoder = Encoder {}
  encoder.put_control(:align)
  encoder
}

pub inline fn Encoder.put_control(edit self, control: Control) {
  claim never panics
  claim terminates
  claim @sent() == (old self).sent() + [Symbol.control(control)], @taken() == (old self).taken()

  if control == :idle and @idle_count < block_size {
    @idle_count += 1
  } else {
    @mark_control(control)
  }
}

pub fn Encoder.put_bytes(edit self, bytes: [u8]) {
  claim never panics
  claim terminates
  claim @sent() == (old self).sent() + as_symbols(bytes), @taken() == (old self).taken()

  rest = if bytes.size >= min_direct_size { bytes[@put_directly(bytes)..] } else { bytes }
  at = @claim_room(rest.size)
  @values[at..at + rest.size].copy_from(rest)
}

// Sends a payload for a Receiver, with alignment words before it and a checksum after it.
pub simd fn Encoder.put_frame(edit self, payload: [u8]) {
  require payload.size <= frame.max_payload_size
  claim never panics
  claim terminates
  claim @sent() == (old self).sent() + wire.frame_for(payload), @taken() == (old self).taken()

  if payload.size >= min_direct_size {
    @put_long_frame(payload)
    return
  }

  at = @claim_room(payload.size + frame.overhead)
  spec with_room = self
  payload_start = at + opening_size + header_size
  payload_end = payload_start + payload.size
  @marks.store_le32(at, marks.opening)
  @values.store_le32(payload_start - header_size, u32(payload.size))
  @values[payload_start..payload_end].copy_from(payload)
  @marks[payload_end + checksum_size] = marks.end
  @values.store_le32(payload_end, span.crc32(@values, payload_start - header_size, payload_end))
  prove @backlog(at) == with_room.backlog(at)
}

// Returns the line since the last call, with up to three idle words added so that it ends on a
// whole byte. Everything that was put is then on its way.
pub fn Encoder.flush(edit self) -> List<u8> {
  claim never panics
  claim terminates
  claim @sent() == (old self).sent() + idling((-(old self).sent().size).floor_mod(4))
  claim @taken() == (old self).taken() + result, @taken() == wire.line_for(@sent())

  for done in 0..(@line.words_to_whole_byte() - @backlog_size - @idle_count).floor_mod(group_size) {
    invariant @sent() == (old self).sent() + idling(done), @taken() == (old self).taken()

    @put_control(:idle)
  }

  @take_whole_bytes()
}

// Is like flush, but adds no idle words. The end of the last word may stay behind until more is
// put.
pub fn Encoder.take_whole_bytes(edit self) -> List<u8> {
  claim never panics
  claim terminates
  claim @sent() == (old self).sent()
  claim @taken() == (old self).taken() + result, @taken() == wire.line_for(@sent())

  @encode_all()
  @line.take_output()
}

fn Encoder.mark_control(edit self, control: Control) {
  claim @sent() == (old self).sent() + [Symbol.control(control)], @taken() == (old self).taken()

  if @idle_count == 0 and @backlog_size + block_size < @marks.size {
    @backlog_size += 1
  } else {
    _ = @claim_room(1)
  }

  @marks[@backlog_size - 1] = marks.of(control)
}

fn Encoder.put_long_frame(edit self, payload: [u8]) {
  require payload.size <= frame.max_payload_size
  claim @sent() == (old self).sent() + wire.frame_for(payload), @taken() == (old self).taken()

  @put_control(:align)
  @put_control(:align)
  @put_control(:start)
  @put_bytes(frame.header(payload))
  @put_bytes(payload)
  @put_bytes(frame.checksum(payload))
  @put_control(:end)
}

// Encodes all but the last few bytes, and returns how many that was.
fn Encoder.put_directly(edit self, bytes: [u8]) -> Size {
  require bytes.size >= min_direct_size
  claim bytes.size - block_size < result <= bytes.size
  claim @sent() == (old self).sent() + as_symbols(bytes[..result]), @taken() == (old self).taken()

  // Room for the rest too saves moving the output when that follows.
  @line.reserve(
    (@backlog_size + @idle_count + bytes.size) / group_size * packed_group_size
      + 2 * packed_block_size
  )
  @encode_all()
  start = @line.words_to_whole_byte()
  spec encoded = @line.symbols
  for at, byte in bytes[..start] {
    invariant @line.symbols == encoded + as_symbols(bytes)[..at], @taken() == (old self).taken()

    @line.put_symbol(:byte(byte))
  }

  size = (bytes.size - start).round_down(block_size)
  @line.put_blocks(bytes[start..start + size])
  prove as_symbols(bytes[..start + size])
    == as_symbols(bytes)[..start] + as_symbols(bytes[start..start + size])
  start + size
}

// Adds some words to the backlog, and returns where they begin. They're marked as bytes.
inline fn Encoder.claim_room(edit self, size: Size) -> Size {
  require size < min_direct_size + frame.overhead
  claim @idle_count == 0, @backlog_size == result + size, @backlog_size + block_size <= @marks.size
  claim every at in result..@marks.size { @marks[at] == marks.byte }
  claim @sent_before(result) == (old self).sent(), @taken() == (old self).taken()

  if @backlog_size + size + 2 * block_size > @marks.size { @make_room(size) }

  // Two stores of a fixed size mark the idle words, without a branch on how many there are.
  at = @backlog_size + @idle_count
  @marks[@backlog_size..@backlog_size + block_size].fill(marks.idle)
  @marks[at..at + block_size].fill(marks.byte)
  @backlog_size = at + size
  @idle_count = 0
  at
}

fn Encoder.make_room(edit self, size: Size) {
  require size < min_direct_size + frame.overhead
  claim @backlog_size + size + 2 * block_size <= @marks.size
  claim @sent() == (old self).sent(), @taken() == (old self).taken()

  if @backlog_size + size > max_backlog_size { @encode_backlog() }
  needed = @backlog_size + size + 2 * block_size
  if needed <= @marks.size { return }
  capacity = min(max(needed, 2 * @marks.size), max_backlog_size + 2 * block_size)
  @values.grow_to(capacity, 0)
  @marks.grow_to(capacity, marks.byte)
}

fn Encoder.encode_all(edit self) {
  claim @backlog_size == 0, @idle_count == 0
  claim @line.symbols == (old self).sent(), @taken() == (old self).taken()

  _ = @claim_room(0)
  @encode_backlog()
}

fn Encoder.encode_backlog(edit self) {
  claim @backlog_size == 0, @idle_count == old @idle_count
  claim @line.symbols == old @line.symbols + (old self).backlog(old @backlog_size),
    @line.taken == old @line.taken

  if @backlog_size == 0 { return }
  @line.reserve(packer.room_for(@backlog_size) + packed_group_size)
  start = min(@line.words_to_whole_byte(), @backlog_size)
  spec backlog = @backlog(@backlog_size)
  for at in 0..start {
    invariant @line.symbols == old @line.symbols + backlog[..at], @line.taken == old @line.taken

    @line.put_symbol(marks.symbol_for(@marks[at], @values[at]))
  }

  size = (@backlog_size - start).round_down(group_size)
  if size > 0 { @line.put_groups(@marks[start..], @values[start..], size) }
  for at in start + size..@backlog_size {
    invariant @line.symbols == old @line.symbols + backlog[..at], @line.taken == old @line.taken

    @line.put_symbol(marks.symbol_for(@marks[at], @values[at]))
  }

  @marks[..@backlog_size].fill(marks.byte)
  @backlog_size = 0
}

spec fn Encoder.backlog(self, count: Int) -> [Symbol] {
  require 0 <= count <= @marks.size

  marks.symbols_for(@marks, @values, count)
}

spec fn Encoder.sent_before(self, count: Int) -> [Symbol] {
  require 0 <= count <= @marks.size

  @line.symbols + @backlog(count)
}
