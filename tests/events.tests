// The events that read_frames gives for a whole recording.
import ../lowline { FrameShape, Reading, Refused, Settings, StopBits, Stretch }
import ./support/ports { eight_n_one, settings_of, seven_bits, ten_x, undersampled }
import ./support/recordings { events_of, hi, is_all_held_back, lows, reading_of }

test "two bytes that are sent back to back are good, with or without a glitch" {
  expect events_of(each(hi, hi[..1] + [(144, 3)] + hi[1..]))
    == [(100, :good(72)), (200, :good(105))]
}

test "a growing stretch is a zero byte, then a framing error, then only a break" {
  expect events_of([(0, 95)]) == [(0, :good(0))]
  expect events_of([(0, each(96, 99))]) == [(0, :framing_error(0))]
  expect events_of([(0, 100)]) == [(0, :break(100))]
}

test "a break has to cover all of one and a half stop bits" {
  frame = FrameShape { data_bits: 5, parity: :no_parity, stop_bits: :one_and_a_half }
  settings = Settings { ..ten_x, frame }
  expect reading_of([], 1000, settings).frame_time == 75
  expect events_of([(0, 65)], 1000, settings) == [(0, :good(0))]
  expect events_of([(0, each(66, 74))], 1000, settings) == [(0, :framing_error(0))]
  expect events_of([(0, 75)], 1000, settings) == [(0, :break(75))]
}

test "a break can begin inside a frame, and half a bit is a false start" {
  expect events_of([(0, 10), (50, 200), (300, 5), (320, 6)])
    == [(0, :framing_error(15)), (50, :break(200)), (300, :false_start), (320, :good(255))]
}

test "stretches are joined before they're judged" {
  expect events_of([(0, 3), (3, 3)]) == [(0, :good(255))]
  expect events_of([(0, 99), (99, 1)]) == [(0, :break(100))]
}

test "a stretch belongs to a frame up to its stop sample, and only the first stop bit is read" {
  stop_bits = each(StopBits.one, :two)
  settings = Settings { ..ten_x, frame: FrameShape { ..eight_n_one, stop_bits } }
  expect events_of([(0, 10), (95, 10)], 1000, settings) == [(0, :framing_error(255))]
  expect events_of([(0, 10), (96, 10)], 1000, settings) == [(0, :good(255)), (96, :good(255))]
  expect reading_of([], 1000, settings).frame_time == if stop_bits is :one { 100 } else { 110 }
}

test "a frame with parity gives one event" {
  expect reading_of([], 1000, seven_bits(:even)).frame_time == 87
  expect events_of([(0, 9), (17, 44), (69, 9)], 1000, seven_bits(:even)) == [(0, :good(65))]
  expect events_of([(0, 9), (17, 44), (69, 13)], 1000, seven_bits(:odd)) == [(0, :parity_error(65))]
}

test "with no stretches, the reading still has the frame time" {
  expect reading_of([], each(0, 1000), Settings { ..undersampled, sample_rate: 400_000 })
    == Reading { frame_time: 40, events: [], held_back: [] }
}

test "the end can be the largest Int" {
  most = Int.max_value()
  expect is_all_held_back([(most - 20, 10)], most)
  expect reading_of([(most - 20, 21)], most) fails Refused {
    port: 1,
    reason: :misplaced_stretch(0),
  }

  expect events_of([(most - 96, 10)], most) == [(most - 96, :good(255))]
  expect is_all_held_back([(0, most - 1)], most, Stretch { start: 0, length: most - 1 })
  expect reading_of([(0, 100), (103, most - 103)], most).held_back == lows([(0, most)])
}

test "the largest rates are read exactly" {
  most = Int.max_value()
  stop_sample = 8_762_203_435_012_037_016  // 9.5 tenths of the sample rate, rounded down
  expect events_of([(0, stop_sample)], most, settings_of(most, 10)) == [(0, :good(0))]
  expect events_of([(0, stop_sample + 1)], most, settings_of(most, 10)) == [(0, :framing_error(0))]
}
