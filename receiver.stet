// Collects the frames on a line, and passes on only those that came through intact.

import ./code { Control }
import ./decoder { Decoder, Event, Fault }
import ./frame { Damage }

// Damage that breaks a frame into pieces may be reported as more than one :dropped.
pub type Arrival = frame(List<u8>) | dropped(Damage) | fault(Fault)

// The receiving end of a line that carries frames.
pub type Receiver { decoder: Decoder, assembler: Assembler }

type State =
  | between_frames
  | after_one_align
  // Only now can a frame start.
  | after_two_aligns
  | collecting
  // It's passing over the rest of a frame that it has reported as dropped.
  | discarding

type Assembler { max_size: Size, state: State = :between_frames, body: List<u8> = [] }

// A frame whose payload is over max_size is dropped, which limits the memory that a peer can fill.
pub fn Receiver.new(max_size: Size = frame.max_payload_size) -> Receiver {
  Receiver { decoder: Decoder.new(), assembler: Assembler { max_size } }
}

// Reads the next part of the line, and returns what it completed, in order.
pub fn Receiver.push(edit self, line: [u8]) -> List<Arrival> {
  var arrivals = List<Arrival>()
  @decoder.push(line, event => @assembler.add(event, edit arrivals))
  arrivals
}

// Ends the line. Returns :cut_short if that loses a frame which had begun.
pub fn Receiver.finish(take self) -> Damage? {
  if @assembler.state == :collecting { :cut_short } else { none }
}

fn Assembler.add(edit self, event: Event, edit arrivals: List<Arrival>) {
  match event {
    :bytes(bytes) => @add_bytes(bytes, edit arrivals)
    :control(control) => @add_control(control, edit arrivals)
    :fault(fault) => {
      arrivals.push(:fault(fault))
      match @state {
        :collecting => arrivals.push(@drop_frame(:line_fault))
        :after_one_align | :after_two_aligns => @state = :between_frames
        :between_frames | :discarding => {}
      }
    }
  }
}

fn Assembler.add_bytes(edit self, bytes: [u8], edit arrivals: List<Arrival>) {
  match @state {
    :between_frames | :after_one_align | :after_two_aligns =>
      arrivals.push(@drop_frame(:outside_frame))
    :collecting => {
      @body.extend(bytes)
      if frame.damage_in_part(@body, @max_size) is some(damage) {
        arrivals.push(@drop_frame(damage))
      }
    }
    :discarding => {}
  }
}

fn Assembler.add_control(edit self, control: Control, edit arrivals: List<Arrival>) {
  match (@state, control) {
    (:collecting, :end) => arrivals.push(@end_frame())
    (:collecting, _) => arrivals.push(@drop_frame(:cut_short))
    (:after_two_aligns, :start) | (:discarding, _) | (_, :idle | :align) => {}
    (_, :start | :end) => arrivals.push(@drop_frame(:outside_frame))
  }

  @state = state_after(@state, control)
}

table state_after(state: State, control: Control) -> State {
  :after_one_align or :after_two_aligns | :align => :after_two_aligns
  _                                     | :align => :after_one_align
  :after_two_aligns                     | :start => :collecting
  _                                     | :end   => :between_frames
  :discarding                           | _      => :discarding
  _                                     | _      => :between_frames
}

fn Assembler.end_frame(edit self) -> Arrival {
  if frame.damage_in(@body) is some(damage) { return @drop_frame(damage) }
  var payload = @body.take()
  payload.truncate(payload.size - frame.checksum_size)
  payload.remove_range(0, frame.header_size)
  :frame(payload)
}

fn Assembler.drop_frame(edit self, damage: Damage) -> Arrival {
  @state = :discarding
  @body = []
  :dropped(damage)
}
