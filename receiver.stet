// Collects the frames on a line, and passes on only those that came through intact.

part proofs/receiver

import crc
import masks
import ./batch { Batch }
import ./claims/assembly { arrivals_on }
import ./claims/reading
import ./claims/wire
import ./code { Control, word_size }
import ./decoder { Fault }
import ./frame { Damage, checksum_size, closing_size, header_size, opening_size }
import ./marks
import ./reader { Reader }
import ./rows { block_size, row_at }
import ./span { span_size }

// The most words that are decoded at a time. They stay in the first-level cache.
const max_batch_size = 4096

// A body up to this size is copied, so that its list can be used again.
const max_reused_size = 4096

// Damage that breaks a frame into pieces may be reported as more than one :dropped.
pub type Arrival = frame(List<u8>) | dropped(Damage) | fault(Fault)

// The receiving end of a line that carries frames.
pub type Receiver {
  reader: Reader,
  assembler: Assembler,

  // Room for the reader's batches, which grows to suit the chunks.
  marks: List<u8> = [],
  values: List<u8> = [],

  // The next chunk is likely to have about as many arrivals as the last.
  last_count: Size = 0,
} where marks.size == values.size
  claim @reader.is_in_step(0)
  claim @assembler.is_after(@reader.readings(), arrivals_on(@reader.heard, @assembler.max_size))

// All of the line so far, and what a plain receiver would have returned for it.
internal spec fn Receiver.heard(self) -> [u8] { @reader.heard }
internal spec fn Receiver.max_size(self) -> Int { @assembler.max_size }
internal spec fn Receiver.due(self) -> [Arrival] { arrivals_on(@heard(), @max_size()) }

type State =
  | between_frames
  | after_one_align
  // Only now can a frame start.
  | after_two_aligns
  | collecting
  // It's passing over the rest of a frame that it has reported as dropped.
  | discarding

type Assembler { max_size: Size, state: State = :between_frames, body: List<u8> = [] }

// A frame whose payload is over max_size is dropped, which limits the memory that a peer can fill.
pub fn Receiver.new(max_size: Size = frame.max_payload_size) -> Receiver {
  claim result.heard() == [], result.max_size() == max_size, result.due() == []

  Receiver { reader: Reader.new(), assembler: Assembler { max_size } }
}

// Reads the next part of the line, and returns what it completed, in order.
pub fn Receiver.push(edit self, line: [u8]) -> List<Arrival> {
  claim @heard() == (old self).heard() + line, @max_size() == (old self).max_size()
  claim (old self).due() + result == @due()
  claim never panics except [reader.line_is_too_long]
  claim terminates

  var arrivals = List<Arrival>()
  arrivals.reserve(min(@last_count + @last_count / 2, line.size))

  // The words begin a span in, so that the first frames can be checked in one too.
  room = span_size + min(line.size * 8 / word_size + 1, max_batch_size) + block_size
  @marks.grow_to(room, 0)
  @values.grow_to(room, 0)
  @reader.take_in(line)
  var at: Size = 0
  while at < line.size * 8 {
    invariant @reader.is_reading(line, at), @reader.heard == old @reader.heard + line
    invariant @assembler.is_after(@reader.readings(), (old self).due() + arrivals)
    invariant @assembler.max_size == old @assembler.max_size

    spec (earlier, before) = (@reader.readings(), @assembler.plain(arrivals))
    extent = @reader.next_batch(line, edit at, edit @marks, edit @values, span_size)
    @assembler.add(Batch.of(@marks, @values, extent), edit arrivals)
    spec added = Batch.of(@marks, @values, extent).readings()
    proof assembly.one_after_another(
      assembly.Assembly { max_size: @assembler.max_size },
      earlier,
      added,
      added.size,
    )
    proof assembly.earlier_arrivals_stay(before, (old self).due(), added, added.size)
  }

  @last_count = arrivals.size
  arrivals
}

// Ends the line. Returns :cut_short if that loses a frame which had begun.
pub fn Receiver.finish(take self) -> Damage? {
  spec plain = assembly.assembled(reading.readings((old self).heard()), (old self).max_size())
  claim result == if plain.body is none { none } else { some(Damage.cut_short) }

  if @assembler.state == :collecting { :cut_short } else { none }
}

simd fn Assembler.add(edit self, batch: Batch, edit arrivals: List<Arrival>) {
  proved require @is_valid()
  spec readings = batch.readings()
  spec first = (old self).plain(old arrivals)
  claim @is_valid(),
    @max_size == old @max_size,
    @plain(arrivals) == first.after_first(readings, readings.size)
  claim terminates

  var at = batch.start
  while at < batch.end {
    invariant batch.start <= at <= batch.end
    invariant @is_valid(), @max_size == old @max_size
    invariant @plain(arrivals) == first.after_first(readings, at - batch.start)
    decreases batch.end - at

    if @state != :collecting
        and at + opening_size < batch.end
        and batch.marks.load_le32(at) == marks.opening {
      proof opening_is_three_marks(batch.marks, at)
      proof assembly.frame_opens(first, readings, at - batch.start)
      at += opening_size
      if good_payload_size(batch, at, @max_size) is some(size) {
        start = at + header_size
        body_end = start + size + checksum_size
        spec body = batch.values[at..body_end]
        proof assembly.good_body_arrives(first, readings, at - batch.start, body)
        prove body[header_size..header_size + size] == batch.values[start..start + size]
        arrivals.push(:frame(copy batch.values[start..start + size]))
        @state = :between_frames

        next = body_end + closing_size
        at = batch.skip(next, marks.idle)
        proof assembly.ignored_words(first, readings, next - batch.start, at - batch.start)
      } else {
        @state = :collecting
      }
    } else {
      at = @add_next(batch, at, edit arrivals, proof_only(first))
      if @state == :discarding { at = pass_over(batch, at, edit arrivals, proof_only(first)) }
    }
  }
}

// The fast path. Returns the payload's size if the words from here are a good body and then :end.
inline fn good_payload_size(batch: Batch, start: Size, max_size: Size) -> Size? {
  require start <= batch.end
  claim if result is some(size) { size <= max_size and has_good_body(batch, start, size) }
  claim every size in 0..=max_size {
    if has_good_body(batch, start, size) { result == size }
  }

  size = Size(batch.values.load_le32(start))
  end = start + header_size + size + checksum_size

  // No body from here is good unless it ends where its header says.
  prove every other_end in start + header_size + checksum_size..batch.end {
    frame.is_good_body(batch.values[start..other_end])
      == (other_end == end
        and crc.crc32_of(0, batch.values[start..other_end]) == frame.good_body_crc)
  } by {
    frame.good_body_by_its_crc(batch.values[start..other_end])
  }

  is_good = end < batch.end
    and size <= max_size
    and batch.marks[end] == marks.end
    and span.is_zero(batch.marks, start, end)
    and span.crc32(batch.values, start, end) == frame.good_body_crc
  if is_good { size } else { none }
}

// This states the format in its own numbers, so that a slip in frame.stet's sizes would show. A
// body is its payload and 8 bytes more, four for the size and four for the checksum.
spec fn has_good_body(batch: Batch, start: Size, size: Int) -> Bool {
  end = start + size + 8
  0 <= size
    and end < batch.end
    and (every at in start..end { batch.marks[at] == marks.byte })
    and batch.marks[end] == marks.end
    and frame.is_good_body(batch.values[start..end])
}

// Passes over the rest of a dropped frame, where only faults are reported. Returns where the next
// :end or :align is.
inline fn pass_over(
  batch: Batch,
  start: Size,
  edit arrivals: List<Arrival>,
  first: ProofOnly<assembly.Assembly>,
) -> Size {
  require batch.start <= start <= batch.end
  proved require is_discarding_at(batch, first, start, arrivals)
  claim is_discarding_at(batch, first, result, arrivals)
  claim start <= result <= batch.end

  var at = start
  while at < batch.end {
    // A plain receiver is still discarding here, and has reported the same faults.
    invariant is_discarding_at(batch, first, at, arrivals)
    decreases batch.end - at

    row = row_at(batch.marks, at)
    var faults = masks.bitmask_x64(k => row[k] == marks.illegal)
      | masks.bitmask_x64(k => row[k] == marks.wrong_lean)

    // By the order in marks.stet, the marks from marks.end up are :end, the kinds of :align, and
    // those two faults.
    stops = masks.bitmask_x64(k => row[k] >= marks.end) & ~faults
    count = min(masks.first_set_bit(stops), batch.end - at)
    prove every k in 0..block_size {
      has_bit(stops, k) == (row[k] >= marks.end and not is_bare_fault(row[k]))
    }

    spec var from = 0
    while masks.first_set_bit(faults) < count {
      invariant 0 <= from <= count, is_discarding_at(batch, first, at + from, arrivals)
      invariant every k in 0..block_size {
        has_bit(faults, k) == (k >= from and is_bare_fault(row[k]))
      }

      decreases faults

      proof quiet_words_pass(batch, first, at + from, at + masks.first_set_bit(faults), arrivals)
      proof bare_fault_passes(batch, first, at + masks.first_set_bit(faults), arrivals)
      spec from = masks.first_set_bit(faults) + 1
      arrivals.push(:fault(batch.fault_at(at + masks.first_set_bit(faults)) else never))
      faults = masks.clear_first_set_bit(faults)
    }

    proof quiet_words_pass(batch, first, at + from, at + count, arrivals)
    at += count
    if stops != 0 { break }
  }

  at
}

// Takes a run of bytes or of idle words, or else one word. Returns where the next word is.
inline fn Assembler.add_next(
  edit self,
  batch: Batch,
  at: Size,
  edit arrivals: List<Arrival>,
  first: ProofOnly<assembly.Assembly>,
) -> Size {
  require batch.start <= at < batch.end
  spec readings = batch.readings()
  proved require @is_valid(), @plain(arrivals) == first.after_first(readings, at - batch.start)
  claim at < result <= batch.end
  claim @is_valid(), @max_size == old @max_size
  claim @plain(arrivals) == first.after_first(readings, result - batch.start)

  mark = batch.marks[at]
  if mark == marks.byte {
    end = batch.skip(at, marks.byte)
    @add_bytes(batch.values[at..end], edit arrivals)
    proof assembly.run_of_bytes(first, readings, at - batch.start, batch.values[at..end])
    return end
  }

  if batch.fault_at(at) is some(fault) { @add_fault(fault, edit arrivals) }
  if batch.control_at(at) is some(control) { @add_control(control, edit arrivals) }

  proof unfold (old self).plain(old arrivals).after(readings[at - batch.start])
  if mark != marks.idle { return at + 1 }

  // Only the first idle word of a run changes anything.
  end = batch.skip(at, marks.idle)
  proof assembly.ignored_words(first, readings, at + 1 - batch.start, end - batch.start)
  end
}

fn Assembler.add_fault(edit self, fault: Fault, edit arrivals: List<Arrival>) {
  proved require @is_valid()
  claim @is_valid(),
    @plain(arrivals) == (old self).plain(old arrivals).after_fault(fault.kind, fault.at_bit)

  arrivals.push(:fault(fault))
  match @state {
    :collecting => arrivals.push(@drop_frame(:line_fault))
    :after_one_align | :after_two_aligns => @state = :between_frames
    :between_frames | :discarding => {}
  }
}

fn Assembler.add_bytes(edit self, bytes: [u8], edit arrivals: List<Arrival>) {
  proved require @is_valid()
  claim @is_valid(), @plain(arrivals) == (old self).plain(old arrivals).after_bytes(bytes)

  match @state {
    :between_frames | :after_one_align | :after_two_aligns =>
      arrivals.push(@drop_frame(:outside_frame))
    :collecting => {
      @body.extend(bytes)
      if frame.damage_in_part(@body, @max_size) is some(damage) {
        arrivals.push(@drop_frame(damage))
      }
    }
    :discarding => {}
  }
}

fn Assembler.add_control(edit self, control: Control, edit arrivals: List<Arrival>) {
  proved require @is_valid()
  claim @is_valid(), @plain(arrivals) == (old self).plain(old arrivals).after_control(control)

  match (@state, control) {
    (:collecting, :end) => arrivals.push(@end_frame())
    (:collecting, _) => arrivals.push(@drop_frame(:cut_short))
    (:after_two_aligns, :start) | (:discarding, _) | (_, :idle | :align) => {}
    (_, :start | :end) => arrivals.push(@drop_frame(:outside_frame))
  }

  @state = state_after(@state, control)
}

table state_after(state: State, control: Control) -> State {
  :after_one_align or :after_two_aligns | :align => :after_two_aligns
  _                                     | :align => :after_one_align
  :after_two_aligns                     | :start => :collecting
  _                                     | :end   => :between_frames
  :discarding                           | _      => :discarding
  _                                     | _      => :between_frames
}

fn Assembler.end_frame(edit self) -> Arrival {
  if frame.damage_in(@body) is some(damage) { return @drop_frame(damage) }
  if @body.size <= max_reused_size {
    payload = copy @body[header_size..@body.size - checksum_size]
    @body.clear()
    return :frame(payload)
  }

  var payload = @body.take()
  payload.truncate(payload.size - checksum_size)
  payload.remove_range(0, header_size)
  :frame(payload)
}

fn Assembler.drop_frame(edit self, damage: Damage) -> Arrival {
  @state = :discarding
  if @body.size <= max_reused_size { @body.clear() } else { @body = [] }
  :dropped(damage)
}
