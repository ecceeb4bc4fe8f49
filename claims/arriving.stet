// Rules 1, 5, 6 and 7 of NOTES.md: what arrives at the far end of a line.
//
// A Decoder and a Receiver are proved to do what the plain ones in reading.stet and assembly.stet
// do. That would be no comfort if those were wrong, so these claims don't take them on trust.

part of proved

// Rule 1. A decoder that has heard the start of an encoder's line has reported just what was put,
// as far as the last whole word. Every encoder begins with :align, and its methods only add.
pub proof fn clean_line_arrives(encoder: Encoder, decoder: Decoder) {
  require encoder.sent().first() == Symbol.control(:align),
    decoder.heard().is_prefix_of(encoder.taken())

  spec count = 8 * decoder.heard().size / 10
  claim count <= encoder.sent().size
    and decoder.reported() == reading.seen_as(encoder.sent()[..count])

  encoder_gave_its_line(encoder)
  clean_line_is_read(encoder.sent(), decoder.heard())
  spec readings = reading.readings(decoder.heard())
  reading.seen_in_symbols(readings, 0, encoder.sent()[..count])
}

// Rule 5. On any line, an illegal word is reported as one, and a symbol only where its word is.
// From the first alignment word to the end of the line, no word is passed over, unless a slip is
// reported.
pub proof fn illegal_words_are_reported(line: [u8]) {
  spec words = reading.readings(line)
  claim every word in words { is_true_to(line, word) }
  claim every n in 1..words.size { follows(words[n - 1], words[n]) }
  claim if words.last() is some(last) { last.at_bit + 20 > 8 * line.size }
  claim every at in 0..8 * line.size - 9 {
    if wire.is_alignment(ten_bits(line, at)) { words.size > 0 and words[0].at_bit <= at }
  }

  readings_are_true(line, 8 * line.size - 9)
  reading_starts_at_alignment(line, 8 * line.size - 9)
}

spec fn is_true_to(line: [u8], word: Reading) -> Bool {
  symbol = code.symbol_for(ten_bits(line, word.at_bit))
  0 <= word.at_bit <= 8 * line.size - 10
    and (word.fault == :illegal_word) == (symbol is none)
    and (word.symbol is none or word.symbol == symbol)
}

spec fn follows(word: Reading, next: Reading) -> Bool {
  if next.fault == :slip {
    word.at_bit < next.at_bit < word.at_bit + 10
  } else {
    next.at_bit == word.at_bit + 10
  }
}

// Rule 6. Whatever is on the line, a payload is only returned if its whole frame is there, with the
// right size and checksum, and ends in this chunk.
pub fn only_whole_frames_arrive(edit receiver: Receiver, chunk: [u8]) -> List<Arrival> {
  spec heard = (old receiver).heard()
  claim every arrival in result {
    if arrival is :frame(payload) {
      payload.size <= receiver.max_size()
        and has_frame_ending(heard + chunk, 8 * heard.size, 8 * (heard.size + chunk.size), payload)
    }
  }

  proof reading.progress_ignores_later(heard, chunk, 8 * heard.size - 9)
  proof new_frames_are_on_the_line(
    heard + chunk,
    8 * heard.size,
    8 * (heard.size + chunk.size),
    receiver.max_size(),
  )
  receiver.push(chunk)
}

// The payload's frame is on the line, and its last bit is between these two.
spec fn has_frame_ending(line: [u8], from: Int, to: Int, payload: [u8]) -> Bool {
  opaque
  any end in from + 1..to + 1 { shows(line, end, wire.frame_for(payload)) }
}

// The words that end before this bit stand for these symbols.
spec fn shows(line: [u8], end: Int, symbols: [Symbol]) -> Bool {
  opaque
  start = end - 10 * symbols.size
  0 <= start
    and every n in 0..symbols.size { symbol_for(ten_bits(line, start + 10 * n)) == symbols[n] }
}

// Rule 7. If the words of a frame crossed unharmed, it's returned by the push that brings its last
// bit, whatever came before it and wherever in a byte it begins.
pub fn intact_frame_arrives(
  edit receiver: Receiver,
  chunk: [u8],
  payload: [u8],
  at: Int,
  sent: [Symbol],
  first: Int,
) -> List<Arrival> {
  spec frame_words = wire.frame_for(payload)
  claim if payload.size <= min((old receiver).max_size(), 0xffff_ffff)
      and has_words((old receiver).heard() + chunk, at, sent, first, frame_words.size)
      and sent[first..first + frame_words.size] == frame_words
      and at + 10 * frame_words.size > 8 * (old receiver).heard().size {
    result.has(:frame(payload))
  }

  proof if has_frame(receiver.heard() + chunk, at, sent, first, payload, receiver.max_size())
      and at + 10 * frame_words.size > 8 * receiver.heard().size {
    frame_is_among_arrivals(receiver.heard(), chunk, at, sent, first, payload, receiver.max_size())
  }

  receiver.push(chunk)
}

// The whole way, by the real calls: a payload that's sent is all that arrives.
pub fn sent_frame_arrives(payload: [u8]) -> List<Arrival> {
  require payload.size <= 0xffff_ffff
  claim result == [Arrival.frame(payload)]

  var encoder = Encoder.new(), receiver = Receiver.new()
  encoder.put_frame(payload)
  spec padding = (-encoder.sent().size).floor_mod(4)
  line = encoder.flush()
  prove encoder.sent() == traffic([SpacedFrame { payload, idle_count: padding }])

  proof clean_frames_arrive([SpacedFrame { payload, idle_count: padding }], receiver.max_size())
  receiver.push(line)
}

// Rule 1 for frames. On a clean line that has been flushed, every frame arrives, and nothing else.
pub proof fn clean_frames_arrive(frames: [SpacedFrame], max_size: Int) {
  require traffic(frames).size % 4 == 0
  require every spaced in frames { spaced.payload.size <= min(max_size, 0xffff_ffff) }

  spec arrivals = assembly.arrivals_on(wire.line_for(traffic(frames)), max_size)
  claim arrivals.size == frames.size
    and every n, spaced in frames { arrivals[n] is :frame(payload) and payload == spaced.payload }

  spec line = wire.line_for(traffic(frames))
  clean_line_is_read(traffic(frames), line)
  traffic_is_assembled(reading.readings(line), frames, max_size)
}

// A frame, and the idle words after it.
pub spec data SpacedFrame { payload: List<u8>, idle_count: Int }

spec fn traffic(frames: [SpacedFrame]) -> [Symbol] {
  claim result.first() == Symbol.control(:align)

  last = frames.last() else return [Symbol.control(:align)]
  traffic(frames[..frames.size - 1]) + wire.frame_for(last.payload) + wire.idling(last.idle_count)
}

// The line has count of the words that were sent, from word first on, unharmed from this bit.
spec fn has_words(line: [u8], at: Int, sent: [Symbol], first: Int, count: Int) -> Bool {
  0 <= at
    and at + 10 * count <= 8 * line.size
    and 0 <= first
    and first + count <= sent.size
    and every n in 0..count {
      ten_bits(line, at + 10 * n) == wire.sent_word(sent, first + n)
    }
}
