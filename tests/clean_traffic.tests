// Frames from a simulated sender come back from read_frames as they were sent.
import ../lowline { EventKind, FrameShape, Settings, read_frames }
import ./support/generators { SmallPort }
import ./support/ports { console }
import ./support/sender { Phase, recording_of }

// Expects that frames which are sent back to back are all good, and have these values.
fn expect_read_as_sent(values: [Int], settings: Settings, percent: Int, phase: Phase) {
  reading = read_frames(1, recording_of(values, settings, percent, phase), 1_000_000, _ => settings)
  expect reading.events.map(event => event.kind) == values.map(value => EventKind.good(value))
  expect reading.held_back == []
}

test "960 clean bytes on a console are all good" {
  expect_read_as_sent(List.filled_by(960, n => n % 256), console, each(98, 100, 102), 0)
}

test "frames from a sender within 2% of the baud rate come back as they were sent" (
  port: SmallPort,
  first: u16,
  second: u16,
  phase: Phase,
) {
  values = [Int(first), 0, 0, Int(second), 511, 511].map(value => value % (1 << port.data_bits))
  for percent in 98..=102 { expect_read_as_sent(values, port.settings(), percent, phase) }
}

test "the longest frames come back as sent at the fewest samples a bit, wherever the samples fall" {
  frame = FrameShape { data_bits: 9, parity: each(:even, :space), stop_bits: :one }
  percent = each(98, 102)
  for sample_rate in 400..=440 {
    settings = Settings { sample_rate, baud_rate: 100, frame, glitch_limit: 2 }
    for phase in 0..=99 by 3 {
      expect_read_as_sent([0, 0, 341, 170, 511], settings, percent, phase)
    }
  }
}
