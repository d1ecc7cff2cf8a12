// A monitor for a small rack. It logs breaks, and counts good frames and errors.
import lowline { FrameShape, Samples, Settings, Stretch }

const eight_n_one = FrameShape { data_bits: 8, parity: :no_parity, stop_bits: :one }
const seven_e_two = FrameShape { data_bits: 7, parity: :even, stop_bits: :two }

const rack: Map<Int, Settings> = Map.of_pairs([
  (1, Settings { sample_rate: 1_000_000, baud_rate: 115_200, frame: eight_n_one, glitch_limit: 3 }),
  (2, Settings { sample_rate: 1_000_000, baud_rate: 9600, frame: seven_e_two, glitch_limit: 40 }),
  // This glitch limit is longer than a frame, so the port is refused.
  (
    3,
    Settings { sample_rate: 1_000_000, baud_rate: 921_600, frame: eight_n_one, glitch_limit: 40 },
  ),
])

fn monitor(port: Int, stretches: [Stretch], end: Samples) {
  reading = lowline.read_frames(port, stretches, end, number => rack.get(number)) catch refusal {
    Console.print("{refusal}")
    return
  }

  Console.print("port {port} has a frame time of {reading.frame_time} samples")
  var good_frames = 0, framing_errors = 0, parity_errors = 0, false_starts = 0
  for event in reading.events {
    match event.kind {
      :break(length) => Console.print("  break at sample {event.start}, {length} samples long")
      :good(_) => good_frames += 1
      :framing_error(_) => framing_errors += 1
      :parity_error(_) => parity_errors += 1
      :false_start => false_starts += 1
    }
  }

  // A line that's stuck low never gives an event.
  if reading.open_break is some(open) {
    Console.print("  open break at sample {open.start}, {open.length} samples long so far")
  }

  Console.print("  {good_frames.with_noun("good frame", "good frames")}")
  Console.print("  {framing_errors.with_noun("framing error", "framing errors")}")
  Console.print("  {parity_errors.with_noun("parity error", "parity errors")}")
  Console.print("  {false_starts.with_noun("false start", "false starts")}")
}

fn main() {
  recording = [
    Stretch { start: 1000, length: 2 },
    Stretch { start: 2000, length: 4 },
    // On port 1, these three are a clean "H".
    Stretch { start: 3000, length: 35 },
    Stretch { start: 3044, length: 17 },
    Stretch { start: 3070, length: 9 },
    Stretch { start: 5000, length: 86 },
    Stretch { start: 9000, length: 87 },
    Stretch { start: 12_000, length: 208 },
    Stretch { start: 20_000, length: 250_000 },
    // The line is still low when the recording ends.
    Stretch { start: 280_000, length: 20_000 },
  ]

  for port in 1..=4 { monitor(port, recording, 300_000) }
}
