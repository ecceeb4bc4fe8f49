// Collects the frames on a line, and passes on only those that came through intact.

import cpu/simd512
import ./code { Control, word_size }
import ./decoder { Batch, Decoder, Fault }
import ./frame { Damage, checksum_size, header_size, opening_size }
import ./marks
import ./rows { block_size }
import ./window

// The most words that are decoded at a time. They stay in the first-level cache.
const max_batch_size = 4096

// Damage that breaks a frame into pieces may be reported as more than one :dropped.
pub type Arrival = frame(List<u8>) | dropped(Damage) | fault(Fault)

// The receiving end of a line that carries frames.
pub type Receiver {
  decoder: Decoder,
  assembler: Assembler,

  // Room for the decoder's batches, which grows to suit the chunks.
  marks: List<u8> = [],
  values: List<u8> = [],
}

type State =
  | between_frames
  | after_one_align
  // Only now can a frame start.
  | after_two_aligns
  | collecting
  // It's passing over the rest of a frame that it has reported as dropped.
  | discarding

type Assembler { max_size: Size, state: State = :between_frames, body: List<u8> = [] }

// A frame whose payload is over max_size is dropped, which limits the memory that a peer can fill.
pub fn Receiver.new(max_size: Size = frame.max_payload_size) -> Receiver {
  Receiver { decoder: Decoder.new(), assembler: Assembler { max_size } }
}

// Reads the next part of the line, and returns what it completed, in order.
pub fn Receiver.push(edit self, line: [u8]) -> List<Arrival> {
  var arrivals = List<Arrival>()
  room = min(line.size * 8 / word_size + 1, max_batch_size) + block_size
  @marks.grow_to(room, 0)
  @values.grow_to(room, 0)
  @decoder.read(line, edit @marks, edit @values, batch => @assembler.add(batch, edit arrivals))
  arrivals
}

// Ends the line. Returns :cut_short if that loses a frame which had begun.
pub fn Receiver.finish(take self) -> Damage? {
  if @assembler.state == :collecting { :cut_short } else { none }
}

simd fn Assembler.add(edit self, batch: Batch, edit arrivals: List<Arrival>) {
  simd512.enable()
  var at: Size = 0
  while at < batch.size {
    if @state != :collecting and good_payload_size(batch, at, @max_size) is some(size) {
      start = at + opening_size + header_size
      arrivals.push(:frame(copy batch.values[start..start + size]))
      @state = :between_frames
      at = batch.skip(at + frame.overhead + size, marks.idle)
    } else {
      at = @add_next(batch, at, edit arrivals)
    }
  }
}

// The fast path. Returns the size of the payload if a whole, good frame begins at this word.
inline fn good_payload_size(batch: Batch, at: Size, max_size: Size) -> Size? {
  if batch.marks.load_le32(at) != marks.opening { return none }
  start = at + opening_size
  size = Size(batch.values.load_le32(start))
  checksum_start = start + header_size + size
  end = checksum_start + checksum_size
  is_good = end < batch.size
    and size <= max_size
    and batch.marks[end] == marks.end
    and window.is_zero(batch.marks, start, end)
    and window.crc32(batch.values, start, checksum_start) == batch.values.load_le32(checksum_start)
  if is_good { size } else { none }
}

// Takes a run of bytes or of idle words, or else one word. Returns where the next word is.
inline fn Assembler.add_next(
  edit self,
  batch: Batch,
  at: Size,
  edit arrivals: List<Arrival>,
) -> Size {
  mark = batch.marks[at]
  if mark == marks.byte {
    end = batch.skip(at, marks.byte)
    @add_bytes(batch.values[at..end], edit arrivals)
    return end
  }

  if batch.fault_at(at) is some(fault) { @add_fault(fault, edit arrivals) }
  if batch.control_at(at) is some(control) { @add_control(control, edit arrivals) }

  // Only the first idle word of a run changes anything.
  if mark == marks.idle { batch.skip(at, marks.idle) } else { at + 1 }
}

fn Assembler.add_fault(edit self, fault: Fault, edit arrivals: List<Arrival>) {
  arrivals.push(:fault(fault))
  match @state {
    :collecting => arrivals.push(@drop_frame(:line_fault))
    :after_one_align | :after_two_aligns => @state = :between_frames
    :between_frames | :discarding => {}
  }
}

fn Assembler.add_bytes(edit self, bytes: [u8], edit arrivals: List<Arrival>) {
  match @state {
    :between_frames | :after_one_align | :after_two_aligns =>
      arrivals.push(@drop_frame(:outside_frame))
    :collecting => {
      @body.extend(bytes)
      if frame.damage_in_part(@body, @max_size) is some(damage) {
        arrivals.push(@drop_frame(damage))
      }
    }
    :discarding => {}
  }
}

fn Assembler.add_control(edit self, control: Control, edit arrivals: List<Arrival>) {
  match (@state, control) {
    (:collecting, :end) => arrivals.push(@end_frame())
    (:collecting, _) => arrivals.push(@drop_frame(:cut_short))
    (:after_two_aligns, :start) | (:discarding, _) | (_, :idle | :align) => {}
    (_, :start | :end) => arrivals.push(@drop_frame(:outside_frame))
  }

  @state = state_after(@state, control)
}

table state_after(state: State, control: Control) -> State {
  :after_one_align or :after_two_aligns | :align => :after_two_aligns
  _                                     | :align => :after_one_align
  :after_two_aligns                     | :start => :collecting
  _                                     | :end   => :between_frames
  :discarding                           | _      => :discarding
  _                                     | _      => :between_frames
}

fn Assembler.end_frame(edit self) -> Arrival {
  if frame.damage_in(@body) is some(damage) { return @drop_frame(damage) }
  var payload = @body.take()
  payload.truncate(payload.size - frame.checksum_size)
  payload.remove_range(0, frame.header_size)
  :frame(payload)
}

fn Assembler.drop_frame(edit self, damage: Damage) -> Arrival {
  @state = :discarding
  @body = []
  :dropped(damage)
}
