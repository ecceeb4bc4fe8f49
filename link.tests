import ./bits { bits_of, line_of }

type ChunkSize = Int where 1 <= it <= 10_000

fn heard(edit link: Link, line: [u8]) -> List<List<u8>> {
  var payloads = List<List<u8>>()
  link.receive(line, payload => payloads.push(copy payload))
  payloads
}

test "frames arrive through noise, in chunks of any size" (
  payloads: List<List<u8>>,
  noise: List<u8>,
  chunk_size: ChunkSize,
) {
  var near = Link.new(0), far = Link.new(1 << 20), arrived = List<List<u8>>()
  all = payloads + [List.filled(part_size, 7)] + payloads
  for chunk in concat([noise, near.send(all), noise]).chunks(chunk_size) {
    arrived.append(heard(edit far, chunk))
  }

  expect arrived == all
}

test "the last frame arrives though a coupling that has slipped keeps up to seven bits" {
  payload = List.filled(each(0..4), u8(7))
  var near = Link.new(0), far = Link.new(3)
  slipped = "0".repeat(each(0..8)) + bits_of(near.send([payload]))
  expect heard(edit far, line_of(slipped)) == [payload]
}

test "there's no line when there's nothing to send, and a frame that's too large isn't heard" {
  var near = Link.new(0), far = Link.new(1)
  expect near.send([]) == []
  expect heard(edit far, near.send([[1, 2], [3]])) == [[3]]
}
