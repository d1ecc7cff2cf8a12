// What a Receiver joins, refuses and decodes. The other tests of read_frames are in tests/.
import ./tests/support/ports { rack, settings_of, seven_bits, ten_x, undersampled, with_data_bits }
import ./tests/support/recordings { lows }

test "stretches that touch are joined, and the rest are left apart" {
  expect Receiver.new(1, ten_x)
      .join(1, lows([(0, 10), (10, 0), (10, 5), (16, 4), (20, 1), (30, 0)]), 30)
    == lows([(0, 15), (16, 5)])
}

test "the first stretch that starts too early or runs past the end is refused" {
  (pairs, position): (List<(Samples, Samples)>, Size) = each(
    ([(0, 10), (9, 10)], 1),
    ([(0, 10), (995, 6)], 1),
    ([(50, 10), (0, 10), (995, 6)], 1),
    ([(0, 10), (10, 10), (19, 0)], 2),
    ([(1001, 0)], 0),
    ([(Int.max_value(), Int.max_value())], 0),
  )

  expect Receiver.new(7, ten_x).join(7, lows(pairs), 1000) fails Refused {
    port: 7,
    reason: :misplaced_stretch(position),
  }
}

fn reason_for(settings: Settings) -> Reason? {
  _ = Receiver.new(7, settings) catch refusal {
    expect refusal.port == 7
    return refusal.reason
  }

  none
}

test "a port needs at most 9 data bits, four samples a bit and a glitch limit of half a bit" {
  expect reason_for(with_data_bits(ten_x, 9)) is none
  expect reason_for(with_data_bits(ten_x, 10)) == :too_many_data_bits
  expect reason_for(Settings { ..undersampled, sample_rate: 400_000 }) is none
  expect reason_for(undersampled) == :too_few_samples_a_bit
  expect reason_for(Settings { ..ten_x, glitch_limit: 5 }) is none
  expect reason_for(Settings { ..ten_x, glitch_limit: 6 }) == :glitch_limit_over_half_a_bit
}

test "a port with several faults is refused for the first, and classify's come before the rest" {
  expect reason_for(with_data_bits(settings_of(Int.max_value(), 9), 10)) == :frame_time_too_long
  expect reason_for(Settings { ..ten_x, glitch_limit: 100 })
    == :glitch_limit_too_high(Thresholds { glitch_limit: 100, frame_time: 100 })
  expect reason_for(with_data_bits(Settings { ..each(ten_x, undersampled), glitch_limit: 6 }, 10))
    == :too_many_data_bits
  expect reason_for(Settings { ..undersampled, glitch_limit: 6 }) == :too_few_samples_a_bit
}

test "a port is refused before its stretches are" {
  overlap = lows([(0, 10), (9, 10)])
  expect read_frames(4, overlap, 1000, rack) fails Refused { port: 4, reason: :unknown_port }
  expect read_frames(4, overlap, 1000, _ => undersampled) fails Refused {
    port: 4,
    reason: :too_few_samples_a_bit,
  }

  expect read_frames(1, overlap, 1000, rack) fails Refused {
    port: 1,
    reason: :misplaced_stretch(1),
  }
}

test "classify accepts ports and stretches that are only unfit for reading frames" {
  wide_limit = Settings { ..ten_x, glitch_limit: 6 }
  settings = each(undersampled, wide_limit, with_data_bits(wide_limit, 10))
  expect classify(1, lows([(0, 10), (9, 10), (995, 6)]), _ => settings) succeeds
}

fn frame_of(pairs: [(Samples, Samples)], settings: Settings = ten_x) -> EventKind {
  Receiver.new(1, settings).decode_frame(lows(pairs))
}

test "a frame's data bits come lowest first, and low is 0" {
  expect frame_of([(100, 40), (150, 20), (180, 10), (200, 10)]) == :good(72)
  expect frame_of([(0, 10)], with_data_bits(ten_x, 9)) == :good(511)
  expect frame_of([(0, 10)], with_data_bits(ten_x, 1)) == :good(1)
}

test "a glitch counts as high line, even on a sample that's read" {
  expect frame_of([(0, 10), (14, 3)]) == :good(255)
  expect frame_of([(0, 10), (14, 4)]) == :good(254)
}

test "the parity bit is judged by the port's parity" {
  two_ones: List<(Samples, Samples)> = [(0, 9), (17, 44), (69, 9)]
  expect frame_of(two_ones, seven_bits(each(:even, :space))) == :good(65)
  expect frame_of(two_ones, seven_bits(each(:odd, :mark))) == :parity_error(65)
  expect frame_of([(0, 9)], seven_bits(each(:even, :mark))) == :good(127)
  expect frame_of([(0, 9)], seven_bits(each(:odd, :space))) == :parity_error(127)
}

test "the stop sample is rounded down, and a low one outranks a wrong parity bit" {
  expect frame_of([(0, 9), (17, 44), (69, 13)], seven_bits(:odd)) == :parity_error(65)
  expect frame_of([(0, 9), (17, 44), (69, 14)], seven_bits(:odd)) == :framing_error(65)
}
