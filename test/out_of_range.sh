#!/bin/sh
# A program that skips the check of a number that it read panics where it builds the value, and
# never gets a verdict from it.
set -eu
. test/support/user_project.sh

cat > src/main.stet <<'STET'
import serial/lowline { FrameShape, Settings, Stretch }

fn main() {
  numbers = Env.args().map(arg => arg.to_int() else panic("each argument is a number"))
  [sample_rate, baud_rate, data_bits, glitch_limit, start, length] = numbers else {
    panic("there are six arguments")
  }

  frame = FrameShape { data_bits, parity: :no_parity, stop_bits: :one }
  settings = Settings { sample_rate, baud_rate, frame, glitch_limit }
  stretch = Stretch { start, length }
  Console.print(lowline.classify(1, [stretch], _ => settings).verdicts[0].name)
}
STET
stet build src/main.stet --dev -o classify

# The first argument is the type that the program should be building when it panics.
panics_building() {
  line=$(grep -n "= $1 {" src/main.stet | cut -d: -f1)
  shift
  if ./classify "$@" 2> errors; then fail "these numbers were accepted: $*"; fi
  grep -q "Where at src/main.stet:$line\$" errors || fail "these numbers ended in another way: $*
$(cat errors)"
}

[ "$(./classify 1 1 1 0 0 0)" = glitch ] || fail "the least numbers in range weren't accepted"

panics_building Settings    0 1 1  0  0  0
panics_building Settings    1 0 1  0  0  0
panics_building FrameShape  1 1 0  0  0  0
panics_building Settings    1 1 1 -1  0  0
panics_building Stretch     1 1 1  0 -1  0
panics_building Stretch     1 1 1  0  0 -1

# A recording's end isn't a field, so it's checked at the call.
cat > src/main.stet <<'STET'
import serial/lowline

fn main() {
  end = Env.args()[0].to_int() else panic("the argument is a number")
  _ = lowline.read_frames(1, [], end, _ => none) catch refusal { Console.print("{refusal}") }
}
STET
stet build src/main.stet --dev -o read_frames

[ "$(./read_frames 0)" = "port 1 has no settings" ] || fail "an end of 0 wasn't accepted"
if ./read_frames -1 2> errors; then fail "an end of -1 was accepted"; fi
grep -q 'Where at src/main.stet:5$' errors || fail "an end of -1 ended in another way: $(cat errors)"
