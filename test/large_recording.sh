#!/bin/sh
# The time that read_frames takes grows in step with the number of stretches. Each recording here
# takes well under a second, and would take hours if the time grew with the square of their number.
set -eu
. test/support/user_project.sh

cat > src/main.stet <<'STET'
import serial/lowline { FrameShape, Settings, Stretch }

fn main() {
  numbers = Env.args().map(arg => arg.to_int() else panic("each argument is a number"))
  [count, samples_a_bit, period, length] = numbers else panic("there are four arguments")

  frame = FrameShape { data_bits: 8, parity: :no_parity, stop_bits: :one }
  settings = Settings { sample_rate: samples_a_bit, baud_rate: 1, frame, glitch_limit: 3 }

  // One low bit comes first, and then the evenly spaced stretches.
  var stretches: List<Stretch> = [Stretch { start: 0, length: samples_a_bit }]
  for n in 1..count { stretches.push(Stretch { start: samples_a_bit + n * period, length }) }

  reading = lowline.read_frames(1, stretches, samples_a_bit + count * period, _ => settings)
  Console.print("{reading.events.size} events, {reading.held_back.size} held back")
}
STET
stet build src/main.stet --dev -o read

# The arguments after the first are the samples a bit, and the stretches' period and length.
gives() {
  expected=$1
  shift
  printed=$(timeout 60 ./read 2000000 "$@") || fail "this recording failed or took too long: $*"
  [ "$printed" = "$expected" ] || fail "this recording gave $printed: $*"
}

gives '400000 events, 0 held back'   10        20  10   # Frames of five stretches each
gives '2000000 events, 0 held back'  10        200 100  # Breaks
gives '2000000 events, 0 held back'  10        200 5    # False starts
gives '1 events, 0 held back'        10        200 2    # Glitches
gives '1 events, 1 held back'        10        200 200  # Stretches that all touch
gives '1 events, 1 held back'        10        200 199  # One break that's full of spikes
gives '1 events, 0 held back'        2000000   9   2    # One frame that's full of glitches
gives '0 events, 2000000 held back'  100000000 9   2    # The same, cut by the end
gives '1999999 events, 1 held back'  10        96  95   # Frames whose stop bits are spikes
gives '111112 events, 0 held back'   2000000   9   8    # A frame full of spikes, then false starts
