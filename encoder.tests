import random
import ./bits { bits_of, plain_encode }

type Step = bytes(List<u8>) | frame(List<u8>) | control(Control) | flush | take_whole_bytes

test "a short line, worked by hand" {
  var encoder = Encoder.new()
  encoder.put_bytes([0, 255, 255])
  encoder.put_control(:end)
  align = "0010111110"
  idle = "0101010101"

  // The alignment word leaves the disparity at +1, so the first 255 leans down and the next up.
  words = [align, "0010101011", "0011100001", "1100011110", "1100000110", idle, idle, idle]
  expect bits_of(encoder.flush()) == words.join("")
  expect encoder.flush() == []
}

fn plain_frame(payload: [u8]) -> List<Symbol> {
  front = concat([u32(payload.size).le_bytes(), payload])
  body = concat([front, crc.crc32(0, front).le_bytes()])
  opening: List<Symbol> = [:control(:align), :control(:align), :control(:start)]
  opening + body.map(byte => Symbol.byte(byte)) + [:control(:end)]
}

fn expect_plain_line(steps: [Step]) {
  var encoder = Encoder.new(), line = List<u8>(), sent: List<Symbol> = [:control(:align)]
  for step in steps + [:flush] {
    match step {
      :bytes(bytes) => {
        encoder.put_bytes(bytes)
        for byte in bytes { sent.push(:byte(byte)) }
      }
      :frame(payload) => {
        encoder.put_frame(payload)
        sent.append(plain_frame(payload))
      }
      :control(control) => {
        encoder.put_control(control)
        sent.push(:control(control))
      }
      :flush => {
        line.append(encoder.flush())
        while sent.size % 4 != 0 { sent.push(:control(:idle)) }
      }
      :take_whole_bytes => {
        line.append(encoder.take_whole_bytes())
        expect line.size == sent.size * 10 / 8
      }
    }
  }

  expect bits_of(line) == plain_encode(sent)
}

test "the encoder agrees with a plain one" (steps: List<Step>) { expect_plain_line(steps) }

// Generated lists seldom fill a block.
test "runs of bytes around the size of a block agree with the plain encoder" {
  var rng = random.new(4)
  expect_plain_line([
    :bytes(rng.bytes(each(0..4))),
    :bytes(rng.bytes(each(63, 64, 67, 128, 1000))),
    :bytes(List.filled_by(256, n => u8(n)).repeat(5)),
  ])
}

test "a backlog that fills, or is passed by a long run, agrees with the plain encoder" {
  var rng = random.new(each(0..12)), steps = List<Step>()
  for _ in 0..60 {
    size = if rng.chance(0.1) { min_direct_size + rng.between(-2, 70) } else { rng.below(700) }
    steps.push(if rng.chance(0.5) { :bytes(rng.bytes(size)) } else { :frame(rng.bytes(size)) })
    for _ in 0..rng.below(5) { steps.push(:control(Control.all[rng.below(4)])) }
    if rng.chance(0.04) {
      steps.push(if rng.chance(0.5) { :flush } else { :take_whole_bytes })
    }
  }

  expect_plain_line(steps)
}

test "controls alone can fill the backlog" {
  count = max_backlog_size + each(-2..=1)
  expect_plain_line(List.filled_by(count, n => Step.control(Control.all[n % 7 % 4])))
}

// This looks only at the bits that come out, and knows nothing of the tables.
test "long and monotonous input stays within the bounds" {
  var rng = random.new(1), encoder = Encoder.new()
  for _ in 0..each(0..4) { encoder.put_control(:idle) }
  for byte in 0..256 { encoder.put_bytes([u8(byte); 9]) }
  encoder.put_bytes(rng.bytes(20_000))
  bits = bits_of(encoder.flush())

  var disparity = -1
  for bit in bits.bytes {
    disparity += if bit == '1' { 1 } else { -1 }
    expect -3 <= disparity <= 3
  }

  expect not bits[10..].contains("00000") and not bits[10..].contains("11111")
}
