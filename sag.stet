// Follows the transformer's average drive along a line, in vectors, with exact answers.
//
// Each bit's average depends on the one before, but it forgets where it began. So each lane takes a
// part of the line, and starts early with a guess. By its own part the guess has usually faded to
// the last bit, which is checked against the lane before.

pub const segment_size = 128

const lane_count = 32

// A guess fades to 2^-53 in 37 times sag_bits. The rest is for rounding to settle.
const warm_up_factor = 64.0

// A margin is how far a bit's drive is from the average, and so its level before the gain.
pub data Segment { least_margin: F64, average_after: F64 }

// Returns each whole segment of a line. Returns none if the line is too short to be worth it, or if
// a guess didn't fade.
pub fn survey(line: [u8], average: F64, sag_per_bit: F64) -> List<Segment>? {
  claim if result is some(segments) { segments.size == line.size / segment_size }

  count = line.size / segment_size
  warm_up = try (warm_up_factor / sag_per_bit / F64(8 * segment_size)).ceil().to_int()
  if warm_up < 1 or warm_up >= count.ceil_div(2) { return none }
  share = (count - warm_up).ceil_div(lane_count)

  // The last lanes may overlap. The first has no need to warm up, so its part is longer.
  var starts = [0; lane_count]
  for k in 0..lane_count { starts[k] = min(k * share, count - warm_up - share) }

  var segments = List.filled(count, Segment { least_margin: 0.0, average_after: 0.0 })
  var averages = [average; lane_count], warmed_up = averages
  for step in 0..warm_up + share {
    if step == warm_up { warmed_up = averages }
    margins = follow(line, starts, step, sag_per_bit, edit averages)
    for k in 0..if step < warm_up { 1 } else { lane_count } {
      segments[starts[k] + step] = Segment { least_margin: margins[k], average_after: averages[k] }
    }
  }

  for k in 1..lane_count {
    if warmed_up[k].bits() != segments[starts[k] + warm_up - 1].average_after.bits() { return none }
  }

  segments
}

// Takes each lane through one segment, and returns its least margin there.
simd fn follow(
  line: [u8],
  starts: [Int; lane_count],
  step: Int,
  sag_per_bit: F64,
  edit lanes: [F64; lane_count],
) -> [F64; lane_count] {
  require step >= 0,
    starts.all(start => 0 <= start and (start + step + 1) * segment_size <= line.size)

  var averages = lanes, margins = [F64.infinity(); lane_count], loaded = [u64(0); lane_count]
  for at in 0..segment_size by 8 {
    for k in 0..lane_count {
      loaded[k] = line.load_be64((starts[k] + step) * segment_size + at)
    }

    for place in reverse 0..64 {
      probe = u64(1) << place
      for k in 0..lane_count {
        drive = if loaded[k] & probe != 0 { 1.0 } else { -1.0 }
        averages[k] += (drive - averages[k]) * sag_per_bit
        margin = (drive - averages[k]) * drive
        margins[k] = if margin < margins[k] { margin } else { margins[k] }
      }
    }
  }

  lanes = averages
  margins
}
