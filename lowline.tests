import ./tests/support/generators { Small, UsualDataBits }
import ./tests/support/model { counted_frame_time }
import ./tests/support/ports {
  Unreadable, broken_lookup, console, eight_n_one, rack, refusing_lookup, settings_of,
  trying_lookup,
}
import ./tests/support/recordings { stretches_of }
import ./tests/support/sender { Phase, recording_of }

test "rates and data bits start at 1, and samples at 0" {
  expect Rate.of(each(Int.min_value(), -1, 0)) is none
  expect Rate.of(each(1, Int.max_value())) is not none
  expect DataBits.of(each(Int.min_value(), -1, 0)) is none
  expect DataBits.of(each(1, Int.max_value())) is not none
  expect Samples.of(each(Int.min_value(), -1)) is none
  expect Samples.of(each(0, Int.max_value())) is not none
}

// At 16 samples a bit, nothing is rounded.
fn time_at_16x(data_bits: DataBits, parity: Parity, stop_bits: StopBits) -> Samples? {
  settings_of(153_600, 9600, FrameShape { data_bits, parity, stop_bits }).frame_time()
}

test "the frame time counts the start, data, parity and stop bits" {
  expect time_at_16x(8, :no_parity, :one) == 160
  expect time_at_16x(7, :no_parity, :one) == 144
  expect time_at_16x(8, each(:even, :odd, :mark, :space), :one) == 176
  expect time_at_16x(5, :no_parity, :one_and_a_half) == 120
  expect time_at_16x(8, :no_parity, :two) == 176
  expect time_at_16x(9, :odd, :two) == 208
}

test "the frame time is rounded up, once for the whole frame" {
  expect settings_of(1_000_000, 9600).frame_time() == 1042    // 1041.67
  expect settings_of(1_000_000, 115_200).frame_time() == 87   // 86.81
  expect settings_of(1_000_001, 10_000).frame_time() == 1001  // 1000.001
  expect settings_of(1_000_000, 10_000).frame_time() == 1000
}

test "a frame that's shorter than one sample takes one sample" {
  expect settings_of(1, Int.max_value()).frame_time() == 1
}

test "the frame time is exact at the largest rates" {
  most = Int.max_value()
  expect settings_of(most, most).frame_time() == 10
  expect settings_of(most, most - 1).frame_time() == 11
  expect settings_of(most, 10).frame_time() == most
}

test "there's no frame time if an Int can't hold it" {
  most = Int.max_value()
  longest = FrameShape { data_bits: most, parity: :even, stop_bits: :two }
  expect settings_of(most, 9).frame_time() is none
  expect settings_of(most, most, longest).frame_time() is none
}

fn verdicts_of(lengths: [Samples], settings: Settings) -> List<Verdict> {
  classify_with(1, stretches_of(lengths), settings).verdicts
}

test "a break takes a whole frame time, and one sample less is a framing error" {
  expect verdicts_of([86, 87, 88], console) == [:framing_error, :break, :break]
  expect verdicts_of([Int.max_value()], console) == [:break]
}

test "a zero byte with a good stop bit isn't a break" {
  expect verdicts_of([79], console) == [:framing_error]  // Nine bits are 78.125 samples.
}

test "a stretch up to the glitch limit is a glitch" {
  expect verdicts_of([0, 1, 3, 4], console) == [:glitch, :glitch, :glitch, :framing_error]
}

test "a glitch limit just below the frame time leaves no framing errors" {
  expect verdicts_of([86, 87], Settings { ..console, glitch_limit: 86 }) == [:glitch, :break]
}

test "stretches are judged one by one, even if they touch, overlap or are out of order" {
  stretches = [
    Stretch { start: Int.max_value(), length: 90 },
    Stretch { start: 0, length: 50 },
    Stretch { start: 50, length: 50 },
    Stretch { start: 60, length: 2 },
  ]

  expect classify_with(1, stretches, console).verdicts
    == [:break, :framing_error, :framing_error, :glitch]
}

test "with no stretches, the report still has the frame time" {
  expect classify_with(1, [], console) == Report { frame_time: 87, verdicts: [] }
}

test "a port whose glitch limit isn't below its frame time is refused" {
  glitch_limit = each(87, 88, Int.max_value())
  expect classify_with(4, [], Settings { ..console, glitch_limit }) fails Refused {
    port: 4,
    reason: :glitch_limit_too_high(Thresholds { glitch_limit, frame_time: 87 }),
  }
}

test "a port whose frame time an Int can't hold is refused" {
  expect classify_with(4, [], settings_of(Int.max_value(), 9)) fails Refused {
    port: 4,
    reason: :frame_time_too_long,
  }
}

fn message_of(reason: Reason) -> Text { "{Refused { port: 4, reason }}" }

test "a refusal names the port and says what's wrong" {
  expect message_of(:glitch_limit_too_high(Thresholds { glitch_limit: 90, frame_time: 87 }))
    == "port 4 has a glitch limit of 90, which isn't below its frame time of 87"
  expect message_of(:frame_time_too_long)
    == "port 4 has a frame time of more samples than an Int can hold"
}

test "each refusal that only read_frames gives names the port and says what's wrong" {
  expect message_of(:too_many_data_bits) == "port 4 has more than 9 data bits"
  expect message_of(:too_few_samples_a_bit) == "port 4 has fewer than 4 samples a bit"
  expect message_of(:glitch_limit_over_half_a_bit)
    == "port 4 has a glitch limit of more than half a bit"
  expect message_of(:misplaced_stretch(300))
    == "port 4 has a stretch at position 300 that starts before the previous one ends or runs past the end"
}

test "a refusal's message has its numbers whole, however large" (
  port: Int,
  glitch_limit: Samples,
  frame_time: Samples,
) {
  reason = Reason.glitch_limit_too_high(Thresholds { glitch_limit, frame_time })
  words = "{Refused { port, reason }}".replace(",", "")
  expect words.words().filter_map(word => word.to_int()) == [port, glitch_limit, frame_time]
}

test "each port is judged by its own settings" {
  stretches = stretches_of([100, 1042])
  expect classify(1, stretches, rack) == Report { frame_time: 87, verdicts: [:break, :break] }
  expect classify(2, stretches, rack) == Report { frame_time: 1042, verdicts: [:glitch, :break] }
  expect classify(3, stretches, rack) fails Refused { port: 3, reason: :glitch_limit_too_high(_) }
}

test "a port that the lookup doesn't know is refused" {
  expect classify(4, [], rack) fails Refused { port: 4, reason: :unknown_port }
  expect message_of(:unknown_port) == "port 4 has no settings"
}

test "a port with no settings is refused even if every other port has some" (port: Int) {
  expect classify(port, [], asked => if asked == port { none } else { console }) fails Refused {
    port,
    reason: :unknown_port,
  }
}

test "the lookup's own failure reaches the caller" {
  expect classify(4, [], broken_lookup) fails Unreadable { port: 4 }
}

test "the caller can catch a refusal that comes from the lookup" {
  var refused_ports = List<Int>()
  _ = classify(1, [], refusing_lookup) catch refusal { refused_ports.push(refusal.port) }
  _ = classify(1, [], trying_lookup) catch refusal { refused_ports.push(refusal.port) }
  expect refused_ports == [1, 3]
}

test "the caller of read_frames can catch any failure of the lookup" {
  expect read_frames(4, [], 0, broken_lookup) fails Unreadable { port: 4 }

  var refused_ports = List<Int>()
  _ = read_frames(1, [], 0, trying_lookup) catch refusal { refused_ports.push(refusal.port) }
  expect refused_ports == [3]
}

test "a lookup that classifies another port doesn't change this port's answer" {
  report = classify(1, stretches_of([100]), port => {
    _ = classify(2, stretches_of([100]), rack)
    rack(port)
  })

  expect report == Report { frame_time: 87, verdicts: [:break] }
}

port Inventory {
  settings(port: Int) readonly -> Settings?
}

type FakeInventory {}

FakeInventory is Inventory {
  fn settings(self, port: Int) -> Settings? { rack(port) }
}

test "the lookup is asked once, however many stretches there are"
    with Inventory = FakeInventory {} {
  _ = classify(1, stretches_of(List.filled(each(0, 1, 5), 9)), port => Inventory.settings(port))
  expect Inventory.settings.calls.map(call => call.args.port) == [1]
}

// README.md warns of this.
test "at one sample a bit, a zero byte that touches ten samples is taken for a break" {
  expect verdicts_of([9, 10], settings_of(9600, 9600)) == [:framing_error, :break]
}

test "every length agrees with a frame that's counted out" (
  sample_rate: Small,
  baud_rate: Small,
  data_bits: Small,
  parity: Parity,
  stop_bits: StopBits,
  glitch_limit: Small,
) {
  frame = FrameShape { data_bits, parity, stop_bits }
  settings = Settings { sample_rate, baud_rate, frame, glitch_limit }
  frame_time = counted_frame_time(settings)
  stretches = stretches_of(List.filled_by(frame_time + 2, length => length))
  if glitch_limit >= frame_time {
    expect classify(1, stretches, _ => settings) fails Refused {
      port: 1,
      reason: :glitch_limit_too_high(Thresholds { glitch_limit, frame_time }),
    }

    return
  }

  verdicts = List.filled(glitch_limit + 1, Verdict.glitch)
    + List.filled(frame_time - glitch_limit - 1, Verdict.framing_error)
    + List.filled(2, Verdict.break)
  expect classify(1, stretches, _ => settings) == Report { frame_time, verdicts }
}

// The proofs about good bytes assume how long a recorded stretch can be. The tests below don't, but
// put bytes on a line and sample it.

fn is_taken_for_a_break(bytes: [Int], settings: Settings, percent: Int, phase: Phase) -> Bool {
  classify(1, recording_of(bytes, settings, percent, phase), _ => settings).verdicts.has(:break)
}

// README.md warns of this.
test "at 1.1 samples a bit, a zero byte that's sent 2% slow is taken for a break" {
  settings = settings_of(11_000, 10_000)
  expect recording_of([0], settings, 98, 0) == [Stretch { start: 0, length: 11 }]
  expect is_taken_for_a_break([0], settings, 98, 0)
  expect not is_taken_for_a_break([0], settings, 100, each(0..=99))
}

test "two samples a bit are too few for a sender that's 5% slow" {
  frame = FrameShape { data_bits: 8, parity: :even, stop_bits: :one }
  expect is_taken_for_a_break([0], settings_of(20_000, 10_000, frame), 95, 0)
}

test "at 1.01 samples a bit, two zero bytes that are sent 2% fast can run together as a break" {
  settings = settings_of(10_100, 10_000)
  expect recording_of([0, 0], settings, 102, 91) == [Stretch { start: 0, length: 18 }]
  expect is_taken_for_a_break([0, 0], settings, 102, 91)
  expect not is_taken_for_a_break([0, 0], settings, 100, each(0..=99))
}

test "a long frame that's sent 5% slow can be a break, at three samples a bit or at many more" {
  (sample_rate, data_bits) = each((30_000, 11), (1_000_000, 17))
  frame = FrameShape { data_bits, parity: :even, stop_bits: :one }
  expect is_taken_for_a_break([0], settings_of(sample_rate, 10_000, frame), 95, 0)
}

// README.md warns of this.
test "the low bits of five good bytes come back as 16 framing errors" {
  stretches = recording_of("Hello".bytes.map(Int), console, 100, 0)
  expect classify(1, stretches, _ => console).verdicts == List.filled(16, Verdict.framing_error)
}

// Returns the console's verdicts on a line that's held low for ten bits at this baud rate.
fn verdicts_of_ten_low_bits(baud_rate: Rate, phase: Phase) -> List<Verdict> {
  sender = settings_of(console.sample_rate, baud_rate, FrameShape { ..eight_n_one, data_bits: 9 })
  classify(1, recording_of([0], sender, 100, phase), _ => console).verdicts
}

// README.md warns of this.
test "within a sample of the frame time, the verdict depends on where the samples fall" {
  // A whole frame is 86.81 sample periods, and the second sender's ten bits are 86.21.
  expect verdicts_of_ten_low_bits(115_200, each(0..=80)) == [:break]
  expect verdicts_of_ten_low_bits(115_200, 81) == [:framing_error]
  expect verdicts_of_ten_low_bits(116_000, 20) == [:break]
  expect verdicts_of_ten_low_bits(116_000, 21) == [:framing_error]
}

test "a line that's held low for the whole frame time is a break, wherever the samples fall" {
  expect verdicts_of_ten_low_bits(114_942, each(0..=99)) == [:break]  // 87.0004 sample periods
}

// A zero byte holds the line low for longest, so these two try it beside each generated byte.
test "above one sample a bit, bytes that are on time aren't a break, nor is a lone fast one" (
  byte: u16,
  data_bits: UsualDataBits,
  parity: Parity,
  stop_bits: StopBits,
  baud_rate: Small,
  extra_rate: Small,
  phase: Phase,
) {
  frame = FrameShape { data_bits, parity, stop_bits }
  settings = settings_of(baud_rate + extra_rate, baud_rate, frame)
  expect not is_taken_for_a_break([0, 0, Int(byte), 0], settings, 100, phase)
  for percent in 100..=105 {
    expect not is_taken_for_a_break([0], settings, percent, phase)
    expect not is_taken_for_a_break([Int(byte)], settings, percent, phase)
  }
}

test "with three samples a bit, no bytes that are sent up to 5% slow or fast are a break" (
  byte: u16,
  data_bits: UsualDataBits,
  parity: Parity,
  stop_bits: StopBits,
  baud_rate: Small,
  extra_rate: Small,
  phase: Phase,
) {
  frame = FrameShape { data_bits, parity, stop_bits }
  settings = settings_of(3 * baud_rate + extra_rate - 1, baud_rate, frame)
  for percent in 95..=105 {
    expect not is_taken_for_a_break([0, 0, Int(byte), 0], settings, percent, phase)
  }
}
