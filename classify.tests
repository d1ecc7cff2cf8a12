// The verdicts and the refusals of classify.
import ./tests/support/generators { Small, UsualDataBits }
import ./tests/support/model { counted_frame_time }
import ./tests/support/ports { console, eight_n_one, settings_of }
import ./tests/support/recordings { stretches_of }
import ./tests/support/sender { Phase, recording_of }

fn verdicts_of(lengths: [Samples], settings: Settings) -> List<Verdict> {
  classify_with(1, stretches_of(lengths), settings).verdicts
}

test "a break takes a whole frame time, and one sample less is a framing error" {
  expect verdicts_of([86, 87, 88], console) == [:framing_error, :break, :break]
  expect verdicts_of([Int.max_value()], console) == [:break]
}

test "a zero byte with a good stop bit isn't a break" {
  expect verdicts_of([79], console) == [:framing_error]  // Nine bits are 78.125 samples.
}

test "a stretch up to the glitch limit is a glitch" {
  expect verdicts_of([0, 1, 3, 4], console) == [:glitch, :glitch, :glitch, :framing_error]
}

test "a glitch limit just below the frame time leaves no framing errors" {
  expect verdicts_of([86, 87], Settings { ..console, glitch_limit: 86 }) == [:glitch, :break]
}

test "stretches are judged one by one, even if they touch, overlap or are out of order" {
  stretches = [
    Stretch { start: Int.max_value(), length: 90 },
    Stretch { start: 0, length: 50 },
    Stretch { start: 50, length: 50 },
    Stretch { start: 60, length: 2 },
  ]

  expect classify_with(1, stretches, console).verdicts
    == [:break, :framing_error, :framing_error, :glitch]
}

test "with no stretches, the report still has the frame time" {
  expect classify_with(1, [], console) == Report { frame_time: 87, verdicts: [] }
}

test "a port whose glitch limit isn't below its frame time is refused" {
  glitch_limit = each(87, 88, Int.max_value())
  expect classify_with(4, [], Settings { ..console, glitch_limit }) fails Refused {
    port: 4,
    reason: :glitch_limit_too_high(Thresholds { glitch_limit, frame_time: 87 }),
  }
}

test "a port whose frame time an Int can't hold is refused" {
  expect classify_with(4, [], settings_of(Int.max_value(), 9)) fails Refused {
    port: 4,
    reason: :frame_time_too_long,
  }
}

// README.md warns of this.
test "at one sample a bit, a zero byte that touches ten samples is taken for a break" {
  expect verdicts_of([9, 10], settings_of(9600, 9600)) == [:framing_error, :break]
}

test "every length agrees with a frame that's counted out" (
  sample_rate: Small,
  baud_rate: Small,
  data_bits: Small,
  parity: Parity,
  stop_bits: StopBits,
  glitch_limit: Small,
) {
  frame = FrameShape { data_bits, parity, stop_bits }
  settings = Settings { sample_rate, baud_rate, frame, glitch_limit }
  frame_time = counted_frame_time(settings)
  stretches = stretches_of(List.filled_by(frame_time + 2, length => length))
  if glitch_limit >= frame_time {
    expect classify(1, stretches, _ => settings) fails Refused {
      port: 1,
      reason: :glitch_limit_too_high(Thresholds { glitch_limit, frame_time }),
    }

    return
  }

  verdicts = List.filled(glitch_limit + 1, Verdict.glitch)
    + List.filled(frame_time - glitch_limit - 1, Verdict.framing_error)
    + List.filled(2, Verdict.break)
  expect classify(1, stretches, _ => settings) == Report { frame_time, verdicts }
}

// The proofs about good bytes assume how long a recorded stretch can be. The tests below don't, but
// put bytes on a line and sample it.

fn is_taken_for_a_break(bytes: [Int], settings: Settings, percent: Int, phase: Phase) -> Bool {
  classify(1, recording_of(bytes, settings, percent, phase), _ => settings).verdicts.has(:break)
}

// README.md warns of this.
test "at 1.1 samples a bit, a zero byte that's sent 2% slow is taken for a break" {
  settings = settings_of(11_000, 10_000)
  expect recording_of([0], settings, 98, 0) == [Stretch { start: 0, length: 11 }]
  expect is_taken_for_a_break([0], settings, 98, 0)
  expect not is_taken_for_a_break([0], settings, 100, each(0..=99))
}

test "two samples a bit are too few for a sender that's 5% slow" {
  frame = FrameShape { data_bits: 8, parity: :even, stop_bits: :one }
  expect is_taken_for_a_break([0], settings_of(20_000, 10_000, frame), 95, 0)
}

test "at 1.01 samples a bit, two zero bytes that are sent 2% fast can run together as a break" {
  settings = settings_of(10_100, 10_000)
  expect recording_of([0, 0], settings, 102, 91) == [Stretch { start: 0, length: 18 }]
  expect is_taken_for_a_break([0, 0], settings, 102, 91)
  expect not is_taken_for_a_break([0, 0], settings, 100, each(0..=99))
}

test "a long frame that's sent 5% slow can be a break, at three samples a bit or at many more" {
  (sample_rate, data_bits) = each((30_000, 11), (1_000_000, 17))
  frame = FrameShape { data_bits, parity: :even, stop_bits: :one }
  expect is_taken_for_a_break([0], settings_of(sample_rate, 10_000, frame), 95, 0)
}

// README.md warns of this.
test "the low bits of five good bytes come back as 16 framing errors" {
  stretches = recording_of("Hello".bytes.map(Int), console, 100, 0)
  expect classify(1, stretches, _ => console).verdicts == List.filled(16, Verdict.framing_error)
}

// Returns the console's verdicts on a line that's held low for ten bits at this baud rate.
fn verdicts_of_ten_low_bits(baud_rate: Rate, phase: Phase) -> List<Verdict> {
  sender = settings_of(console.sample_rate, baud_rate, FrameShape { ..eight_n_one, data_bits: 9 })
  classify(1, recording_of([0], sender, 100, phase), _ => console).verdicts
}

// README.md warns of this.
test "within a sample of the frame time, the verdict depends on where the samples fall" {
  // A whole frame is 86.81 sample periods, and the second sender's ten bits are 86.21.
  expect verdicts_of_ten_low_bits(115_200, each(0..=80)) == [:break]
  expect verdicts_of_ten_low_bits(115_200, 81) == [:framing_error]
  expect verdicts_of_ten_low_bits(116_000, 20) == [:break]
  expect verdicts_of_ten_low_bits(116_000, 21) == [:framing_error]
}

test "a line that's held low for the whole frame time is a break, wherever the samples fall" {
  expect verdicts_of_ten_low_bits(114_942, each(0..=99)) == [:break]  // 87.0004 sample periods
}

// A zero byte holds the line low for longest, so these two try it beside each generated byte.
test "above one sample a bit, bytes that are on time aren't a break, nor is a lone fast one" (
  byte: u16,
  data_bits: UsualDataBits,
  parity: Parity,
  stop_bits: StopBits,
  baud_rate: Small,
  extra_rate: Small,
  phase: Phase,
) {
  frame = FrameShape { data_bits, parity, stop_bits }
  settings = settings_of(baud_rate + extra_rate, baud_rate, frame)
  expect not is_taken_for_a_break([0, 0, Int(byte), 0], settings, 100, phase)
  for percent in 100..=105 {
    expect not is_taken_for_a_break([0], settings, percent, phase)
    expect not is_taken_for_a_break([Int(byte)], settings, percent, phase)
  }
}

test "with three samples a bit, no bytes that are sent up to 5% slow or fast are a break" (
  byte: u16,
  data_bits: UsualDataBits,
  parity: Parity,
  stop_bits: StopBits,
  baud_rate: Small,
  extra_rate: Small,
  phase: Phase,
) {
  frame = FrameShape { data_bits, parity, stop_bits }
  settings = settings_of(3 * baud_rate + extra_rate - 1, baud_rate, frame)
  for percent in 95..=105 {
    expect not is_taken_for_a_break([0, 0, Int(byte), 0], settings, percent, phase)
  }
}
