import ./tests/support/generators { Noise, SmallPort, Span, stretches_in }
import ./tests/support/model { model_joined, model_reading }
import ./tests/support/ports {
  Unreadable, broken_lookup, console, eight_n_one, rack, settings_of, seven_bits, ten_x,
  trying_lookup, undersampled, with_data_bits,
}
import ./tests/support/recordings {
  buffer_of, events_of, events_of_h, hi, is_all_held_back, lows, read_in_buffers, reading_of,
}
import ./tests/support/sender { Phase, recording_of }

test "stretches that touch are joined, and the rest are left apart" {
  expect Receiver.new(1, ten_x)
      .join(1, lows([(0, 10), (10, 0), (10, 5), (16, 4), (20, 1), (30, 0)]), 30)
    == lows([(0, 15), (16, 5)])
}

test "the first stretch that starts too early or runs past the end is refused" {
  (pairs, position): (List<(Samples, Samples)>, Size) = each(
    ([(0, 10), (9, 10)], 1),
    ([(0, 10), (995, 6)], 1),
    ([(50, 10), (0, 10), (995, 6)], 1),
    ([(0, 10), (10, 10), (19, 0)], 2),
    ([(1001, 0)], 0),
    ([(Int.max_value(), Int.max_value())], 0),
  )

  expect Receiver.new(7, ten_x).join(7, lows(pairs), 1000) fails Refused {
    port: 7,
    reason: :misplaced_stretch(position),
  }
}

fn reason_for(settings: Settings) -> Reason? {
  _ = Receiver.new(7, settings) catch refusal {
    expect refusal.port == 7
    return refusal.reason
  }

  none
}

test "a port needs at most 9 data bits, four samples a bit and a glitch limit of half a bit" {
  expect reason_for(with_data_bits(ten_x, 9)) is none
  expect reason_for(with_data_bits(ten_x, 10)) == :too_many_data_bits
  expect reason_for(Settings { ..undersampled, sample_rate: 400_000 }) is none
  expect reason_for(undersampled) == :too_few_samples_a_bit
  expect reason_for(Settings { ..ten_x, glitch_limit: 5 }) is none
  expect reason_for(Settings { ..ten_x, glitch_limit: 6 }) == :glitch_limit_over_half_a_bit
}

test "a port with several faults is refused for the first, and classify's come before the rest" {
  expect reason_for(with_data_bits(settings_of(Int.max_value(), 9), 10)) == :frame_time_too_long
  expect reason_for(Settings { ..ten_x, glitch_limit: 100 })
    == :glitch_limit_too_high(Thresholds { glitch_limit: 100, frame_time: 100 })
  expect reason_for(with_data_bits(Settings { ..each(ten_x, undersampled), glitch_limit: 6 }, 10))
    == :too_many_data_bits
  expect reason_for(Settings { ..undersampled, glitch_limit: 6 }) == :too_few_samples_a_bit
}

test "classify accepts ports and stretches that are only unfit for reading frames" {
  wide_limit = Settings { ..ten_x, glitch_limit: 6 }
  settings = each(undersampled, wide_limit, with_data_bits(wide_limit, 10))
  expect classify(1, lows([(0, 10), (9, 10), (995, 6)]), _ => settings) succeeds
}

test "each refusal that only read_frames gives names the port and says what's wrong" {
  expect message_of(:too_many_data_bits) == "port 4 has more than 9 data bits"
  expect message_of(:too_few_samples_a_bit) == "port 4 has fewer than 4 samples a bit"
  expect message_of(:glitch_limit_over_half_a_bit)
    == "port 4 has a glitch limit of more than half a bit"
  expect message_of(:misplaced_stretch(300))
    == "port 4 has a stretch at position 300 that starts before the previous one ends or runs past the end"
}

fn frame_of(pairs: [(Samples, Samples)], settings: Settings = ten_x) -> EventKind {
  Receiver.new(1, settings).decode_frame(lows(pairs))
}

test "a frame's data bits come lowest first, and low is 0" {
  expect frame_of([(100, 40), (150, 20), (180, 10), (200, 10)]) == :good(72)
  expect frame_of([(0, 10)], with_data_bits(ten_x, 9)) == :good(511)
  expect frame_of([(0, 10)], with_data_bits(ten_x, 1)) == :good(1)
}

test "a glitch counts as high line, even on a sample that's read" {
  expect frame_of([(0, 10), (14, 3)]) == :good(255)
  expect frame_of([(0, 10), (14, 4)]) == :good(254)
}

test "the parity bit is judged by the port's parity" {
  two_ones: List<(Samples, Samples)> = [(0, 9), (17, 44), (69, 9)]
  expect frame_of(two_ones, seven_bits(each(:even, :space))) == :good(65)
  expect frame_of(two_ones, seven_bits(each(:odd, :mark))) == :parity_error(65)
  expect frame_of([(0, 9)], seven_bits(each(:even, :mark))) == :good(127)
  expect frame_of([(0, 9)], seven_bits(each(:odd, :space))) == :parity_error(127)
}

test "the stop sample is rounded down, and a low one outranks a wrong parity bit" {
  expect frame_of([(0, 9), (17, 44), (69, 13)], seven_bits(:odd)) == :parity_error(65)
  expect frame_of([(0, 9), (17, 44), (69, 14)], seven_bits(:odd)) == :framing_error(65)
}

test "two bytes that are sent back to back are good, with or without a glitch" {
  expect events_of(each(hi, hi[..1] + [(144, 3)] + hi[1..]))
    == [(100, :good(72)), (200, :good(105))]
}

test "a growing stretch is a zero byte, then a framing error, then only a break" {
  expect events_of([(0, 95)]) == [(0, :good(0))]
  expect events_of([(0, each(96, 99))]) == [(0, :framing_error(0))]
  expect events_of([(0, 100)]) == [(0, :break(100))]
}

test "a break can begin inside a frame, and half a bit is a false start" {
  expect events_of([(0, 10), (50, 200), (300, 5), (320, 6)])
    == [(0, :framing_error(15)), (50, :break(200)), (300, :false_start), (320, :good(255))]
}

test "stretches are joined before they're judged" {
  expect events_of([(0, 3), (3, 3)]) == [(0, :good(255))]
  expect events_of([(0, 99), (99, 1)]) == [(0, :break(100))]
}

test "a stretch belongs to a frame up to its stop sample, and only the first stop bit is read" {
  stop_bits = each(StopBits.one, :two)
  settings = Settings { ..ten_x, frame: FrameShape { ..eight_n_one, stop_bits } }
  expect events_of([(0, 10), (95, 10)], 1000, settings) == [(0, :framing_error(255))]
  expect events_of([(0, 10), (96, 10)], 1000, settings) == [(0, :good(255)), (96, :good(255))]
  expect reading_of([], 1000, settings).frame_time == if stop_bits is :one { 100 } else { 110 }
}

test "a frame with parity gives one event" {
  expect reading_of([], 1000, seven_bits(:even)).frame_time == 87
  expect events_of([(0, 9), (17, 44), (69, 9)], 1000, seven_bits(:even)) == [(0, :good(65))]
  expect events_of([(0, 9), (17, 44), (69, 13)], 1000, seven_bits(:odd)) == [(0, :parity_error(65))]
}

test "a frame that the end cuts is held back, and read with the next buffer" {
  expect reading_of([(100, 40), (150, 20), (180, 10), (200, 10), (220, 10)], 230) == Reading {
    frame_time: 100,
    events: [Event { start: 100, kind: :good(72) }],
    held_back: lows([(200, 10), (220, 10)]),
  }

  expect events_of([(200, 10), (220, 10), (230, 10), (250, 10), (280, 10)]) == [(200, :good(105))]
}

test "a frame whose last stretch is cut at the end is held back, and read with the next buffer" {
  expect is_all_held_back([(0, 10), (50, 50)], 100)
  expect events_of([(0, 10), (50, 50), (100, 10)]) == [(0, :framing_error(15))]
}

test "a break that the end cuts is held back, and read with the next buffer" {
  expect is_all_held_back([(0, 60)], 60)
  expect events_of([(0, 60), (60, 60)]) == [(0, :break(120))]
  expect is_all_held_back([(0, 500)], 500, Stretch { start: 0, length: 500 })
}

test "a break is held back and open until the line has been high for longer than the glitch limit" {
  expect is_all_held_back([(0, 99)], 99)  // It isn't open until it covers a frame.
  expect is_all_held_back([(0, 100)], each(100..=103), Stretch { start: 0, length: 100 })
  expect events_of([(0, 100)], 104) == [(0, :break(100))]
  expect events_of([(0, 100)], 101, Settings { ..ten_x, glitch_limit: 0 }) == [(0, :break(100))]
}

test "a break that's cut in a spike is logged once, and is held back as one stretch" {
  expect reading_of([(0, 100), (102, 2)], 107).held_back == lows([(0, 104)])
  expect events_of([(0, 104), (107, 100)]) == [(0, :break(207))]
}

test "a frame that a held-back break begins in waits with it, and an earlier frame doesn't" {
  expect is_all_held_back([(0, 10), (95, 100)], 198, Stretch { start: 95, length: 100 })
  expect events_of([(0, 10), (95, 100)], 199) == [(0, :framing_error(255)), (95, :break(100))]
  expect reading_of([(0, 10), (96, 100)], 199) == Reading {
    frame_time: 100,
    events: [Event { start: 0, kind: :good(255) }],
    held_back: lows([(96, 100)]),
    open_break: Stretch { start: 96, length: 100 },
  }
}

test "a line that stays low is an open break, and gives its one event once it's over" {
  stuck: List<(Samples, Samples)> = [(0, 10), (50, 999_950)]
  expect reading_of(stuck, 1_000_000) == Reading {
    frame_time: 100,
    events: [],
    held_back: lows(stuck),
    open_break: Stretch { start: 50, length: 999_950 },
  }

  expect events_of(stuck + [(1_000_000, 50)], 1_001_000)
    == [(0, :framing_error(15)), (50, :break(1_000_000))]
}

test "an open break has its joined length" {
  so_far = Stretch { start: 0, length: 150 }
  expect reading_of([(0, 100), (102, 48)], 150)
    == Reading { frame_time: 100, events: [], held_back: [so_far], open_break: so_far }
}

test "a framing error or a false start isn't held back for a spike, as a break is" {
  expect events_of([(0, 99)], 100) == [(0, :framing_error(0))]
  expect events_of([(0, 5)], 6) == [(0, :false_start)]
}

test "a frame is finished once the level at its stop sample is known" {
  expect is_all_held_back([(0, 10)], 95)
  expect events_of([(0, 10)], 96) == [(0, :good(255))]
  expect is_all_held_back([(0, 10), (94, 2)], 96)
  expect events_of([(0, 10), (94, 2)], 97) == [(0, :good(255))]
  expect is_all_held_back([(0, 10), (95, 2)], 97)
  expect reading_of([(0, 10), (96, 2)], 98).held_back == lows([(96, 2)])
}

test "what's held back is joined, and keeps its glitches" {
  expect reading_of([(0, 2), (10, 4), (14, 6), (30, 1), (40, 0)], 40).held_back
    == lows([(10, 10), (30, 1)])
}

test "a stretch of length 0 doesn't join two breaks, or lengthen one" {
  expect events_of([(0, 100), (103, 0), (106, 100)]) == [(0, :break(100)), (106, :break(100))]
  expect events_of([(0, 100), (103, 0)]) == [(0, :break(100))]
}

test "a stretch of length 0 isn't held back, or taken for a glitch next to a spike" {
  expect events_of([(1000, 0)]) == []
  expect events_of_h([(100, 15), (115, 0), (116, 24)]) == [(100, :good(72))]
  expect events_of_h([(100, 14), (115, 0), (117, 23)]) == [(100, :good(72))]
}

test "a stretch of length 0 can be misplaced, counts in a position, and is a glitch to classify" {
  expect reading_of([(0, 10), (5, 0)]) fails Refused { port: 1, reason: :misplaced_stretch(1) }
  expect reading_of([(0, 0), (0, 10), (9, 10)]) fails Refused {
    port: 1,
    reason: :misplaced_stretch(2),
  }

  expect reading_of([(10, 0), (5, 10)]) fails Refused { port: 1, reason: :misplaced_stretch(1) }
  expect classify(1, lows([(103, 0)]), _ => ten_x).verdicts == [:glitch]
}

test "the end can be the largest Int" {
  most = Int.max_value()
  expect is_all_held_back([(most - 20, 10)], most)
  expect reading_of([(most - 20, 21)], most) fails Refused {
    port: 1,
    reason: :misplaced_stretch(0),
  }

  expect events_of([(most - 96, 10)], most) == [(most - 96, :good(255))]
  expect is_all_held_back([(0, most - 1)], most, Stretch { start: 0, length: most - 1 })
  expect reading_of([(0, 100), (103, most - 103)], most).held_back == lows([(0, most)])
}

test "the largest rates are read exactly" {
  most = Int.max_value()
  stop_sample = 8_762_203_435_012_037_016  // 9.5 tenths of the sample rate, rounded down
  expect events_of([(0, stop_sample)], most, settings_of(most, 10)) == [(0, :good(0))]
  expect events_of([(0, stop_sample + 1)], most, settings_of(most, 10)) == [(0, :framing_error(0))]
}

test "with no stretches, the reading still has the frame time" {
  expect reading_of([], each(0, 1000), Settings { ..undersampled, sample_rate: 400_000 })
    == Reading { frame_time: 40, events: [], held_back: [] }
}

test "a port is refused before its stretches are" {
  overlap = lows([(0, 10), (9, 10)])
  expect read_frames(4, overlap, 1000, rack) fails Refused { port: 4, reason: :unknown_port }
  expect read_frames(4, overlap, 1000, _ => undersampled) fails Refused {
    port: 4,
    reason: :too_few_samples_a_bit,
  }

  expect read_frames(1, overlap, 1000, rack) fails Refused {
    port: 1,
    reason: :misplaced_stretch(1),
  }
}

test "the caller of read_frames can catch any failure of the lookup" {
  expect read_frames(4, [], 0, broken_lookup) fails Unreadable { port: 4 }

  var refused_ports = List<Int>()
  _ = read_frames(1, [], 0, trying_lookup) catch refusal { refused_ports.push(refusal.port) }
  expect refused_ports == [3]
}

test "noise is read as the model reads it, wherever the recording ends" (
  port: SmallPort,
  noise: Noise,
) {
  settings = port.settings()
  (stretches, last_end) = stretches_in(noise)
  ends = stretches.flat_map(low => [low.start, low.start + 1, low.start + low.length])
  for end in ends + List.filled_by(12, n => last_end + n * n) {
    buffer = buffer_of(stretches, 0, end)
    expect read_frames(1, buffer, end, _ => settings) == model_reading(buffer, end, settings)
  }
}

test "the break events are the joined stretches, not held back, that classify calls breaks" (
  port: SmallPort,
  noise: Noise,
  idle: Span,
) {
  settings = port.settings()
  (stretches, last_end) = stretches_in(noise)
  end = last_end + idle.samples()
  reading = read_frames(1, stretches, end, _ => settings)
  breaks = model_joined(stretches, end, settings)
    .filter(low => not reading.held_back.has(low))
    .filter(low => classify(1, [low], _ => settings).verdicts == [:break])
  expect reading.events.filter(event => event.kind is :break(_))
    == breaks.map(low => Event { start: low.start, kind: :break(low.length) })
}

test "noise that's read in buffers of any size gives what it does whole" (
  port: SmallPort,
  noise: Noise,
  idle: Span,
  sizes: List<Span>,
) {
  settings = port.settings()
  (stretches, last_end) = stretches_in(noise)
  end = last_end + idle.samples()
  whole = read_frames(1, stretches, end, _ => settings)
  cuts = List.filled_by(sizes.size, n => sizes[..=n].sum(size => size.samples()))
  expect read_in_buffers(stretches, cuts.filter(cut => cut <= end) + [end], settings) == whole
  expect read_in_buffers(stretches, List.filled_by(end + 1, cut => cut), settings) == whole
}

// Expects that frames which are sent back to back are all good, and have these values.
fn expect_read_as_sent(values: [Int], settings: Settings, percent: Int, phase: Phase) {
  reading = read_frames(1, recording_of(values, settings, percent, phase), 1_000_000, _ => settings)
  expect reading.events.map(event => event.kind) == values.map(value => EventKind.good(value))
  expect reading.held_back == []
}

test "960 clean bytes on a console are all good" {
  expect_read_as_sent(List.filled_by(960, n => n % 256), console, each(98, 100, 102), 0)
}

test "frames from a sender within 2% of the baud rate come back as they were sent" (
  port: SmallPort,
  first: u16,
  second: u16,
  phase: Phase,
) {
  values = [Int(first), 0, 0, Int(second), 511, 511].map(value => value % (1 << port.data_bits))
  for percent in 98..=102 { expect_read_as_sent(values, port.settings(), percent, phase) }
}

test "the longest frames come back as sent at the fewest samples a bit, wherever the samples fall" {
  frame = FrameShape { data_bits: 9, parity: each(:even, :space), stop_bits: :one }
  percent = each(98, 102)
  for sample_rate in 400..=440 {
    settings = Settings { sample_rate, baud_rate: 100, frame, glitch_limit: 2 }
    for phase in 0..=99 by 3 {
      expect_read_as_sent([0, 0, 341, 170, 511], settings, percent, phase)
    }
  }
}

// README.md warns of this.
test "a stretch that's handed over only once it has ended is misread, and isn't refused" {
  expect events_of([(0, 10), (50, 60)]) == [(0, :framing_error(15))]
  expect events_of([(0, 10)], 100) == [(0, :good(255))]
  expect events_of([(50, 60)]) == [(50, :good(224))]
}

// README.md warns of this.
test "a spike early in a start bit can spoil a byte" {
  expect events_of_h([(100, 4), (105, 35)]) == [(100, :false_start), (105, :good(164))]
}

// README.md warns of this.
test "a recording that begins in mid-frame can be misread until the line goes idle" {
  // The recording misses the first stretch of "Hi", which is then sent again after a pause.
  again: List<(Samples, Samples)> = hi.map(((start, length)) => (start + 400, length))
  expect events_of(hi[1..] + again)
    == [(150, :good(42)), (250, :good(251)), (500, :good(72)), (600, :good(105))]
}

// README.md warns of this.
test "a sender at a lower baud rate can give breaks and no errors" {
  enter_at_9600: List<(Samples, Samples)> = [(0, 105), (209, 104), (521, 417)]
  expect events_of(enter_at_9600, 1000, console)
    == [(0, :break(105)), (209, :break(104)), (521, :break(417))]
}

// README.md warns of this.
test "a byte that starts within the glitch limit of a break's end is misread" {
  expect events_of([(0, 100), (103, 40), (153, 20), (183, 10)])
    == [(0, :break(143)), (153, :good(250))]
  expect events_of([(0, 100), (104, 40), (154, 20), (184, 10)])
    == [(0, :break(100)), (104, :good(72))]
}

// README.md warns of this.
test "a glitch just after a break lengthens it, and can make it swallow a start bit" {
  expect events_of([(0, 130), (139, 40), (189, 20), (219, 10)])
    == [(0, :break(130)), (139, :good(72))]
  expect events_of([(0, 130), (133, 3), (139, 40), (189, 20), (219, 10)])
    == [(0, :break(179)), (189, :good(250))]
}

// README.md warns of this.
test "glitches that touch a zero byte count in its length, and can make it a break" {
  settings = Settings { ..ten_x, glitch_limit: 5 }
  expect events_of([(100, 90)], 1000, settings) == [(100, :good(0))]
  expect events_of([(95, 5), (100, 90), (190, 5)], 1000, settings) == [(95, :break(100))]
}

// README.md warns of this.
test "a held-back stretch that's kept after a lost buffer gives a good byte that nobody sent" {
  expect is_all_held_back([(100, 40)], 145)

  // The buffer from 145 to 400 is lost.
  next: List<(Samples, Samples)> = [(400, 40), (450, 20), (480, 10)]
  expect events_of(next) == [(400, :good(72))]
  expect events_of([(100, 40)] + next) == [(100, :good(248)), (400, :good(72))]
}

test "a break has to cover all of one and a half stop bits" {
  frame = FrameShape { data_bits: 5, parity: :no_parity, stop_bits: :one_and_a_half }
  settings = Settings { ..ten_x, frame }
  expect reading_of([], 1000, settings).frame_time == 75
  expect events_of([(0, 65)], 1000, settings) == [(0, :good(0))]
  expect events_of([(0, each(66, 74))], 1000, settings) == [(0, :framing_error(0))]
  expect events_of([(0, 75)], 1000, settings) == [(0, :break(75))]
}

test "one reading can have a finished break and an open one" {
  open = Stretch { start: 104, length: 100 }
  expect reading_of([(0, 100), (104, 100)], 204) == Reading {
    frame_time: 100,
    events: [Event { start: 0, kind: :break(100) }],
    held_back: [open],
    open_break: open,
  }
}

test "an open break grows with each buffer, and the frame that it began in waits for it" {
  // Each has its stretches, its end and the open break's length.
  buffers: List<(List<(Samples, Samples)>, Samples, Samples)> = [
    ([(0, 10), (50, 100)], 150, 100),
    ([(152, 48)], 200, 150),
    ([(203, 1)], 207, 154),
  ]

  var held_back = List<Stretch>()
  for (pairs, end, length) in buffers {
    reading = read_frames(1, held_back + lows(pairs), end, _ => ten_x)
    expect reading == Reading {
      frame_time: 100,
      events: [],
      held_back: lows([(0, 10), (50, length)]),
      open_break: Stretch { start: 50, length },
    }

    held_back = reading.held_back
  }

  expect read_frames(1, held_back, 208, _ => ten_x) == Reading {
    frame_time: 100,
    events: [Event { start: 0, kind: :framing_error(15) }, Event { start: 50, kind: :break(154) }],
    held_back: [],
  }
}
