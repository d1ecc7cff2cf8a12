// What both calls share: the ranges, the frame time, a refusal's message and the lookup.
import ./tests/support/ports {
  Unreadable, broken_lookup, console, rack, refusing_lookup, settings_of, trying_lookup,
}
import ./tests/support/recordings { stretches_of }

test "rates and data bits start at 1, and samples at 0" {
  expect Rate.of(each(Int.min_value(), -1, 0)) is none
  expect Rate.of(each(1, Int.max_value())) is not none
  expect DataBits.of(each(Int.min_value(), -1, 0)) is none
  expect DataBits.of(each(1, Int.max_value())) is not none
  expect Samples.of(each(Int.min_value(), -1)) is none
  expect Samples.of(each(0, Int.max_value())) is not none
}

// At 16 samples a bit, nothing is rounded.
fn time_at_16x(data_bits: DataBits, parity: Parity, stop_bits: StopBits) -> Samples? {
  settings_of(153_600, 9600, FrameShape { data_bits, parity, stop_bits }).frame_time()
}

test "the frame time counts the start, data, parity and stop bits" {
  expect time_at_16x(8, :no_parity, :one) == 160
  expect time_at_16x(7, :no_parity, :one) == 144
  expect time_at_16x(8, each(:even, :odd, :mark, :space), :one) == 176
  expect time_at_16x(5, :no_parity, :one_and_a_half) == 120
  expect time_at_16x(8, :no_parity, :two) == 176
  expect time_at_16x(9, :odd, :two) == 208
}

test "the frame time is rounded up, once for the whole frame" {
  expect settings_of(1_000_000, 9600).frame_time() == 1042    // 1041.67
  expect settings_of(1_000_000, 115_200).frame_time() == 87   // 86.81
  expect settings_of(1_000_001, 10_000).frame_time() == 1001  // 1000.001
  expect settings_of(1_000_000, 10_000).frame_time() == 1000
}

test "a frame that's shorter than one sample takes one sample" {
  expect settings_of(1, Int.max_value()).frame_time() == 1
}

test "the frame time is exact at the largest rates" {
  most = Int.max_value()
  expect settings_of(most, most).frame_time() == 10
  expect settings_of(most, most - 1).frame_time() == 11
  expect settings_of(most, 10).frame_time() == most
}

test "there's no frame time if an Int can't hold it" {
  most = Int.max_value()
  longest = FrameShape { data_bits: most, parity: :even, stop_bits: :two }
  expect settings_of(most, 9).frame_time() is none
  expect settings_of(most, most, longest).frame_time() is none
}

fn message_of(reason: Reason) -> Text { "{Refused { port: 4, reason }}" }

test "a refusal names the port and says what's wrong" {
  expect message_of(:glitch_limit_too_high(Thresholds { glitch_limit: 90, frame_time: 87 }))
    == "port 4 has a glitch limit of 90, which isn't below its frame time of 87"
  expect message_of(:frame_time_too_long)
    == "port 4 has a frame time of more samples than an Int can hold"
}

test "each refusal that only read_frames gives names the port and says what's wrong" {
  expect message_of(:too_many_data_bits) == "port 4 has more than 9 data bits"
  expect message_of(:too_few_samples_a_bit) == "port 4 has fewer than 4 samples a bit"
  expect message_of(:glitch_limit_over_half_a_bit)
    == "port 4 has a glitch limit of more than half a bit"
  expect message_of(:misplaced_stretch(300))
    == "port 4 has a stretch at position 300 that starts before the previous one ends or runs past the end"
}

test "a refusal's message has its numbers whole, however large" (
  port: Int,
  glitch_limit: Samples,
  frame_time: Samples,
) {
  reason = Reason.glitch_limit_too_high(Thresholds { glitch_limit, frame_time })
  words = "{Refused { port, reason }}".replace(",", "")
  expect words.words().filter_map(word => word.to_int()) == [port, glitch_limit, frame_time]
}

test "each port is judged by its own settings" {
  stretches = stretches_of([100, 1042])
  expect classify(1, stretches, rack) == Report { frame_time: 87, verdicts: [:break, :break] }
  expect classify(2, stretches, rack) == Report { frame_time: 1042, verdicts: [:glitch, :break] }
  expect classify(3, stretches, rack) fails Refused { port: 3, reason: :glitch_limit_too_high(_) }
}

test "a port that the lookup doesn't know is refused" {
  expect classify(4, [], rack) fails Refused { port: 4, reason: :unknown_port }
  expect message_of(:unknown_port) == "port 4 has no settings"
}

test "a port with no settings is refused even if every other port has some" (port: Int) {
  expect classify(port, [], asked => if asked == port { none } else { console }) fails Refused {
    port,
    reason: :unknown_port,
  }
}

test "the lookup's own failure reaches the caller" {
  expect classify(4, [], broken_lookup) fails Unreadable { port: 4 }
}

test "the caller can catch a refusal that comes from the lookup" {
  var refused_ports = List<Int>()
  _ = classify(1, [], refusing_lookup) catch refusal { refused_ports.push(refusal.port) }
  _ = classify(1, [], trying_lookup) catch refusal { refused_ports.push(refusal.port) }
  expect refused_ports == [1, 3]
}

test "the caller of read_frames can catch any failure of the lookup" {
  expect read_frames(4, [], 0, broken_lookup) fails Unreadable { port: 4 }

  var refused_ports = List<Int>()
  _ = read_frames(1, [], 0, trying_lookup) catch refusal { refused_ports.push(refusal.port) }
  expect refused_ports == [3]
}

test "a lookup that classifies another port doesn't change this port's answer" {
  report = classify(1, stretches_of([100]), port => {
    _ = classify(2, stretches_of([100]), rack)
    rack(port)
  })

  expect report == Report { frame_time: 87, verdicts: [:break] }
}

port Inventory {
  settings(port: Int) readonly -> Settings?
}

type FakeInventory {}

FakeInventory is Inventory {
  fn settings(self, port: Int) -> Settings? { rack(port) }
}

test "the lookup is asked once, however many stretches there are"
    with Inventory = FakeInventory {} {
  _ = classify(1, stretches_of(List.filled(each(0, 1, 5), 9)), port => Inventory.settings(port))
  expect Inventory.settings.calls.map(call => call.args.port) == [1]
}
