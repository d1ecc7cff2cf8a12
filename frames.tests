// Ten samples a bit, so the frame time is 100 and a frame's stop sample is its start plus 95.
const ten_x = Settings { ..settings_of(1_000_000, 100_000), glitch_limit: 3 }

fn lows(pairs: [(Samples, Samples)]) -> List<Stretch> {
  pairs.map(((start, length)) => Stretch { start, length })
}

test "stretches that touch are joined, and the rest are left apart" {
  expect join(1, lows([(0, 10), (10, 0), (10, 5), (16, 4), (20, 1), (30, 0)]), 30)
    == lows([(0, 15), (16, 5), (30, 0)])
}

test "the first stretch that starts too early or runs past the end is refused" {
  (pairs, position): (List<(Samples, Samples)>, Size) = each(
    ([(0, 10), (9, 10)], 1),
    ([(0, 10), (995, 6)], 1),
    ([(50, 10), (0, 10), (995, 6)], 1),
    ([(0, 10), (10, 10), (19, 0)], 2),
    ([(1001, 0)], 0),
    ([(Int.max_value(), Int.max_value())], 0),
  )

  expect join(7, lows(pairs), 1000) fails Refused { port: 7, reason: :misplaced_stretch(position) }
}

fn reason_for(settings: Settings) -> Reason? {
  _ = Receiver.new(7, settings) catch refusal {
    expect refusal.port == 7
    return refusal.reason
  }

  none
}

fn with_data_bits(settings: Settings, data_bits: DataBits) -> Settings {
  Settings { ..settings, frame: FrameShape { ..settings.frame, data_bits } }
}

const too_slow = Settings { ..ten_x, sample_rate: 399_999, glitch_limit: 2 }

test "a port needs at most 9 data bits, four samples a bit and a glitch limit of half a bit" {
  expect reason_for(with_data_bits(ten_x, 9)) is none
  expect reason_for(with_data_bits(ten_x, 10)) == :too_many_data_bits
  expect reason_for(Settings { ..too_slow, sample_rate: 400_000 }) is none
  expect reason_for(too_slow) == :too_few_samples_a_bit
  expect reason_for(Settings { ..ten_x, glitch_limit: 5 }) is none
  expect reason_for(Settings { ..ten_x, glitch_limit: 6 }) == :glitch_limit_over_half_a_bit
}

test "a port with several faults is refused for the first, and classify's come before the rest" {
  expect reason_for(with_data_bits(settings_of(Int.max_value(), 9), 10)) == :frame_time_too_long
  expect reason_for(Settings { ..ten_x, glitch_limit: 100 })
    == :glitch_limit_too_high(Thresholds { glitch_limit: 100, frame_time: 100 })
  expect reason_for(with_data_bits(Settings { ..each(ten_x, too_slow), glitch_limit: 6 }, 10))
    == :too_many_data_bits
  expect reason_for(Settings { ..too_slow, glitch_limit: 6 }) == :too_few_samples_a_bit
}

test "classify still accepts what's only unfit for reading frames" {
  wide_limit = Settings { ..ten_x, glitch_limit: 6 }
  settings = each(too_slow, wide_limit, with_data_bits(wide_limit, 10))
  expect classify(1, lows([(0, 10), (9, 10), (995, 6)]), _ => settings) succeeds
}

test "each new refusal names the port and says what's wrong" {
  expect message_of(:too_many_data_bits) == "port 4 has more than 9 data bits"
  expect message_of(:too_few_samples_a_bit) == "port 4 has fewer than 4 samples a bit"
  expect message_of(:glitch_limit_over_half_a_bit)
    == "port 4 has a glitch limit of more than half a bit"
  expect message_of(:misplaced_stretch(300))
    == "port 4 has a stretch at position 300 that starts before the previous one ends or runs past the end"
}

fn frame_of(pairs: [(Samples, Samples)], settings: Settings = ten_x) -> EventKind {
  Receiver.new(1, settings).read_frame(lows(pairs))
}

test "a frame's data bits come lowest first, and low is 0" {
  expect frame_of([(100, 40), (150, 20), (180, 10), (200, 10)]) == :good(72)
  expect frame_of([(0, 10)], with_data_bits(ten_x, 9)) == :good(511)
  expect frame_of([(0, 10)], with_data_bits(ten_x, 1)) == :good(1)
}

test "a glitch counts as high line, even on a sample that's read" {
  expect frame_of([(0, 10), (14, 3)]) == :good(255)
  expect frame_of([(0, 10), (14, 4)]) == :good(254)
}

// Its frame time is 87, and a frame's stop sample is its start plus 82.
fn seven_bits(parity: Parity) -> Settings {
  Settings { ..console, frame: FrameShape { data_bits: 7, parity, stop_bits: :one } }
}

test "the parity bit is judged by the port's parity" {
  two_ones: List<(Samples, Samples)> = [(0, 9), (17, 44), (69, 9)]
  expect frame_of(two_ones, seven_bits(each(:even, :space))) == :good(65)
  expect frame_of(two_ones, seven_bits(each(:odd, :mark))) == :parity_error(65)
  expect frame_of([(0, 9)], seven_bits(each(:even, :mark))) == :good(127)
  expect frame_of([(0, 9)], seven_bits(each(:odd, :space))) == :parity_error(127)
}

test "the stop sample is rounded down, and a low one outranks a wrong parity bit" {
  expect frame_of([(0, 9), (17, 44), (69, 13)], seven_bits(:odd)) == :parity_error(65)
  expect frame_of([(0, 9), (17, 44), (69, 14)], seven_bits(:odd)) == :framing_error(65)
}
