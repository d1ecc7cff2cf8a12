import ./tests/support/generators { Noise, SmallPort, Span, stretches_in }
import ./tests/support/model { model_joined, model_reading }
import ./tests/support/ports {
  Unreadable, broken_lookup, console, eight_n_one, rack, settings_of, seven_bits, ten_x,
  trying_lookup, undersampled, with_data_bits,
}
import ./tests/support/recordings {
  buffer_of, events_of, hi, is_all_held_back, lows, read_in_buffers, reading_of,
}
import ./tests/support/sender { Phase, recording_of }

test "stretches that touch are joined, and the rest are left apart" {
  expect Receiver.new(1, ten_x)
      .join(1, lows([(0, 10), (10, 0), (10, 5), (16, 4), (20, 1), (30, 0)]), 30)
    == lows([(0, 15), (16, 5)])
}

test "the first stretch that starts too early or runs past the end is refused" {
  (pairs, position): (List<(Samples, Samples)>, Size) = each(
    ([(0, 10), (9, 10)], 1),
    ([(0, 10), (995, 6)], 1),
    ([(50, 10), (0, 10), (995, 6)], 1),
    ([(0, 10), (10, 10), (19, 0)], 2),
    ([(1001, 0)], 0),
    ([(Int.max_value(), Int.max_value())], 0),
  )

  expect Receiver.new(7, ten_x).join(7, lows(pairs), 1000) fails Refused {
    port: 7,
    reason: :misplaced_stretch(position),
  }
}

fn reason_for(settings: Settings) -> Reason? {
  _ = Receiver.new(7, settings) catch refusal {
    expect refusal.port == 7
    return refusal.reason
  }

  none
}

test "a port needs at most 9 data bits, four samples a bit and a glitch limit of half a bit" {
  expect reason_for(with_data_bits(ten_x, 9)) is none
  expect reason_for(with_data_bits(ten_x, 10)) == :too_many_data_bits
  expect reason_for(Settings { ..undersampled, sample_rate: 400_000 }) is none
  expect reason_for(undersampled) == :too_few_samples_a_bit
  expect reason_for(Settings { ..ten_x, glitch_limit: 5 }) is none
  expect reason_for(Settings { ..ten_x, glitch_limit: 6 }) == :glitch_limit_over_half_a_bit
}

test "a port with several faults is refused for the first, and classify's come before the rest" {
  expect reason_for(with_data_bits(settings_of(Int.max_value(), 9), 10)) == :frame_time_too_long
  expect reason_for(Settings { ..ten_x, glitch_limit: 100 })
    == :glitch_limit_too_high(Thresholds { glitch_limit: 100, frame_time: 100 })
  expect reason_for(with_data_bits(Settings { ..each(ten_x, undersampled), glitch_limit: 6 }, 10))
    == :too_many_data_bits
  expect reason_for(Settings { ..undersampled, glitch_limit: 6 }) == :too_few_samples_a_bit
}

test "classify accepts ports and stretches that are only unfit for reading frames" {
  wide_limit = Settings { ..ten_x, glitch_limit: 6 }
  settings = each(undersampled, wide_limit, with_data_bits(wide_limit, 10))
  expect classify(1, lows([(0, 10), (9, 10), (995, 6)]), _ => settings) succeeds
}

test "each refusal that only read_frames gives names the port and says what's wrong" {
  expect message_of(:too_many_data_bits) == "port 4 has more than 9 data bits"
  expect message_of(:too_few_samples_a_bit) == "port 4 has fewer than 4 samples a bit"
  expect message_of(:glitch_limit_over_half_a_bit)
    == "port 4 has a glitch limit of more than half a bit"
  expect message_of(:misplaced_stretch(300))
    == "port 4 has a stretch at position 300 that starts before the previous one ends or runs past the end"
}

fn frame_of(pairs: [(Samples, Samples)], settings: Settings = ten_x) -> EventKind {
  Receiver.new(1, settings).decode_frame(lows(pairs))
}

test "a frame's data bits come lowest first, and low is 0" {
  expect frame_of([(100, 40), (150, 20), (180, 10), (200, 10)]) == :good(72)
  expect frame_of([(0, 10)], with_data_bits(ten_x, 9)) == :good(511)
  expect frame_of([(0, 10)], with_data_bits(ten_x, 1)) == :good(1)
}

test "a glitch counts as high line, even on a sample that's read" {
  expect frame_of([(0, 10), (14, 3)]) == :good(255)
  expect frame_of([(0, 10), (14, 4)]) == :good(254)
}

test "the parity bit is judged by the port's parity" {
  two_ones: List<(Samples, Samples)> = [(0, 9), (17, 44), (69, 9)]
  expect frame_of(two_ones, seven_bits(each(:even, :space))) == :good(65)
  expect frame_of(two_ones, seven_bits(each(:odd, :mark))) == :parity_error(65)
  expect frame_of([(0, 9)], seven_bits(each(:even, :mark))) == :good(127)
  expect frame_of([(0, 9)], seven_bits(each(:odd, :space))) == :parity_error(127)
}

test "the stop sample is rounded down, and a low one outranks a wrong parity bit" {
  expect frame_of([(0, 9), (17, 44), (69, 13)], seven_bits(:odd)) == :parity_error(65)
  expect frame_of([(0, 9), (17, 44), (69, 14)], seven_bits(:odd)) == :framing_error(65)
}

test "two bytes that are sent back to back are good, with or without a glitch" {
  expect events_of(each(hi, hi[..1] + [(144, 3)] + hi[1..]))
    == [(100, :good(72)), (200, :good(105))]
}

test "a growing stretch is a zero byte, then a framing error, then only a break" {
  expect events_of([(0, 95)]) == [(0, :good(0))]
  expect events_of([(0, each(96, 99))]) == [(0, :framing_error(0))]
  expect events_of([(0, 100)]) == [(0, :break(100))]
}

test "a break can begin inside a frame, and half a bit is a false start" {
  expect events_of([(0, 10), (50, 200), (300, 5), (320, 6)])
    == [(0, :framing_error(15)), (50, :break(200)), (300, :false_start), (320, :good(255))]
}

test "stretches are joined before they're judged" {
  expect events_of([(0, 3), (3, 3)]) == [(0, :good(255))]
  expect events_of([(0, 99), (99, 1)]) == [(0, :break(100))]
}

test "a stretch belongs to a frame up to its stop sample, and only the first stop bit is read" {
  stop_bits = each(StopBits.one, :two)
  settings = Settings { ..ten_x, frame: FrameShape { ..eight_n_one, stop_bits } }
  expect events_of([(0, 10), (95, 10)], 1000, settings) == [(0, :framing_error(255))]
  expect events_of([(0, 10), (96, 10)], 1000, settings) == [(0, :good(255)), (96, :good(255))]
  expect reading_of([], 1000, settings).frame_time == if stop_bits is :one { 100 } else { 110 }
}

test "a frame with parity gives one event" {
  expect reading_of([], 1000, seven_bits(:even)).frame_time == 87
  expect events_of([(0, 9), (17, 44), (69, 9)], 1000, seven_bits(:even)) == [(0, :good(65))]
  expect events_of([(0, 9), (17, 44), (69, 13)], 1000, seven_bits(:odd)) == [(0, :parity_error(65))]
}

test "the end can be the largest Int" {
  most = Int.max_value()
  expect is_all_held_back([(most - 20, 10)], most)
  expect reading_of([(most - 20, 21)], most) fails Refused {
    port: 1,
    reason: :misplaced_stretch(0),
  }

  expect events_of([(most - 96, 10)], most) == [(most - 96, :good(255))]
  expect is_all_held_back([(0, most - 1)], most, Stretch { start: 0, length: most - 1 })
  expect reading_of([(0, 100), (103, most - 103)], most).held_back == lows([(0, most)])
}

test "the largest rates are read exactly" {
  most = Int.max_value()
  stop_sample = 8_762_203_435_012_037_016  // 9.5 tenths of the sample rate, rounded down
  expect events_of([(0, stop_sample)], most, settings_of(most, 10)) == [(0, :good(0))]
  expect events_of([(0, stop_sample + 1)], most, settings_of(most, 10)) == [(0, :framing_error(0))]
}

test "with no stretches, the reading still has the frame time" {
  expect reading_of([], each(0, 1000), Settings { ..undersampled, sample_rate: 400_000 })
    == Reading { frame_time: 40, events: [], held_back: [] }
}

test "a port is refused before its stretches are" {
  overlap = lows([(0, 10), (9, 10)])
  expect read_frames(4, overlap, 1000, rack) fails Refused { port: 4, reason: :unknown_port }
  expect read_frames(4, overlap, 1000, _ => undersampled) fails Refused {
    port: 4,
    reason: :too_few_samples_a_bit,
  }

  expect read_frames(1, overlap, 1000, rack) fails Refused {
    port: 1,
    reason: :misplaced_stretch(1),
  }
}

test "the caller of read_frames can catch any failure of the lookup" {
  expect read_frames(4, [], 0, broken_lookup) fails Unreadable { port: 4 }

  var refused_ports = List<Int>()
  _ = read_frames(1, [], 0, trying_lookup) catch refusal { refused_ports.push(refusal.port) }
  expect refused_ports == [3]
}

test "noise is read as the model reads it, wherever the recording ends" (
  port: SmallPort,
  noise: Noise,
) {
  settings = port.settings()
  (stretches, last_end) = stretches_in(noise)
  ends = stretches.flat_map(low => [low.start, low.start + 1, low.start + low.length])
  for end in ends + List.filled_by(12, n => last_end + n * n) {
    buffer = buffer_of(stretches, 0, end)
    expect read_frames(1, buffer, end, _ => settings) == model_reading(buffer, end, settings)
  }
}

test "the break events are the joined stretches, not held back, that classify calls breaks" (
  port: SmallPort,
  noise: Noise,
  idle: Span,
) {
  settings = port.settings()
  (stretches, last_end) = stretches_in(noise)
  end = last_end + idle.samples()
  reading = read_frames(1, stretches, end, _ => settings)
  breaks = model_joined(stretches, end, settings)
    .filter(low => not reading.held_back.has(low))
    .filter(low => classify(1, [low], _ => settings).verdicts == [:break])
  expect reading.events.filter(event => event.kind is :break(_))
    == breaks.map(low => Event { start: low.start, kind: :break(low.length) })
}

test "noise that's read in buffers of any size gives what it does whole" (
  port: SmallPort,
  noise: Noise,
  idle: Span,
  sizes: List<Span>,
) {
  settings = port.settings()
  (stretches, last_end) = stretches_in(noise)
  end = last_end + idle.samples()
  whole = read_frames(1, stretches, end, _ => settings)
  cuts = List.filled_by(sizes.size, n => sizes[..=n].sum(size => size.samples()))
  expect read_in_buffers(stretches, cuts.filter(cut => cut <= end) + [end], settings) == whole
  expect read_in_buffers(stretches, List.filled_by(end + 1, cut => cut), settings) == whole
}

// Expects that frames which are sent back to back are all good, and have these values.
fn expect_read_as_sent(values: [Int], settings: Settings, percent: Int, phase: Phase) {
  reading = read_frames(1, recording_of(values, settings, percent, phase), 1_000_000, _ => settings)
  expect reading.events.map(event => event.kind) == values.map(value => EventKind.good(value))
  expect reading.held_back == []
}

test "960 clean bytes on a console are all good" {
  expect_read_as_sent(List.filled_by(960, n => n % 256), console, each(98, 100, 102), 0)
}

test "frames from a sender within 2% of the baud rate come back as they were sent" (
  port: SmallPort,
  first: u16,
  second: u16,
  phase: Phase,
) {
  values = [Int(first), 0, 0, Int(second), 511, 511].map(value => value % (1 << port.data_bits))
  for percent in 98..=102 { expect_read_as_sent(values, port.settings(), percent, phase) }
}

test "the longest frames come back as sent at the fewest samples a bit, wherever the samples fall" {
  frame = FrameShape { data_bits: 9, parity: each(:even, :space), stop_bits: :one }
  percent = each(98, 102)
  for sample_rate in 400..=440 {
    settings = Settings { sample_rate, baud_rate: 100, frame, glitch_limit: 2 }
    for phase in 0..=99 by 3 {
      expect_read_as_sent([0, 0, 341, 170, 511], settings, percent, phase)
    }
  }
}

test "a break has to cover all of one and a half stop bits" {
  frame = FrameShape { data_bits: 5, parity: :no_parity, stop_bits: :one_and_a_half }
  settings = Settings { ..ten_x, frame }
  expect reading_of([], 1000, settings).frame_time == 75
  expect events_of([(0, 65)], 1000, settings) == [(0, :good(0))]
  expect events_of([(0, each(66, 74))], 1000, settings) == [(0, :framing_error(0))]
  expect events_of([(0, 75)], 1000, settings) == [(0, :break(75))]
}
