// A monitor for a small rack. It logs breaks, counts framing errors and ignores glitches.
import lowline { FrameShape, Settings, Stretch }

const eight_n_one = FrameShape { data_bits: 8, parity: :no_parity, stop_bits: :one }
const seven_e_two = FrameShape { data_bits: 7, parity: :even, stop_bits: :two }

const rack: Map<Int, Settings> = Map.of_pairs([
  (1, Settings { sample_rate: 1_000_000, baud_rate: 115_200, frame: eight_n_one, glitch_limit: 3 }),
  (2, Settings { sample_rate: 1_000_000, baud_rate: 9600, frame: seven_e_two, glitch_limit: 40 }),
  // This glitch limit is longer than a frame, so the port is refused.
  (
    3,
    Settings { sample_rate: 1_000_000, baud_rate: 921_600, frame: eight_n_one, glitch_limit: 40 },
  ),
])

fn monitor(port: Int, stretches: [Stretch]) {
  report = lowline.classify(port, stretches, number => rack.get(number)) catch refusal {
    Console.print("{refusal}")
    return
  }

  Console.print("port {port} has a frame time of {report.frame_time} samples")
  var framing_errors = 0
  for i, stretch in stretches {
    match report.verdicts[i] {
      :break => Console.print("  break at sample {stretch.start}, {stretch.length} samples long")
      :framing_error => framing_errors += 1
      :glitch => {}
    }
  }

  Console.print("  {framing_errors.with_noun("framing error", "framing errors")}")
}

fn main() {
  recording = [
    Stretch { start: 1000, length: 2 },
    Stretch { start: 5000, length: 86 },
    Stretch { start: 9000, length: 87 },
    Stretch { start: 20_000, length: 250_000 },
  ]

  for port in 1..=4 { monitor(port, recording) }
}
