#!/bin/sh
# Looking up the settings can't change them. A lookup that breaks that rule doesn't compile, so no
# Stet test can hold one. Each one here has a twin that only reads, and that has to run.
set -eu
. test/support/user_project.sh

# Writes a program that passes the lookup in $1 to the call that's begun in $call.
write_program() {
  cat > src/main.stet <<STET
import io
import serial/lowline { FrameShape, Settings }

const frame = FrameShape { data_bits: 8, parity: :no_parity, stop_bits: :one }
const console = Settings { sample_rate: 1_000_000, baud_rate: 115_200, frame, glitch_limit: 3 }

port Inventory {
  get(port: Int) readonly -> Settings?
  remove(port: Int) -> Settings?
}

type Rack { ports: Map<Int, Settings> }

Rack is Inventory {
  fn get(self, port: Int) -> Settings? { @ports.get(port) }
  fn remove(edit self, port: Int) -> Settings? { @ports.swap_remove(port) }
}

fn read_file(_port: Int) -> Settings? {
  if io.read("rack.txt") == "console\n".bytes { console } else { none }
}

fn write_file(_port: Int) -> Settings? {
  io.save("rack.txt", "changed\n")
  console
}

fn main() {
  var ports = Map<Int, Settings>()
  ports[1] = console
  with Inventory = Rack { ports } {
    Console.print("{lowline.$call, $1).frame_time}")
  }
}
STET
}

runs() {
  write_program "$1"
  printed=$(stet run src/main.stet) || fail "this lookup only reads, but didn't run: $1"
  [ "$printed" = 87 ] || fail "this lookup gave a frame time of $printed: $1"
}

# The error's code is in $2, so that a program that's refused for another cause doesn't pass.
is_refused() {
  write_program "$1"
  if stet check src/main.stet 2> errors; then
    fail "this lookup changes the settings, but compiled: $1"
  fi

  grep -q "error: $2:" errors || fail "this lookup wasn't refused with $2: $1
$(cat errors)"
}

echo console > rack.txt

for call in 'classify(1, []' 'read_frames(1, [], 0'; do
  runs 'port => ports.get(port)'
  is_refused 'port => ports.swap_remove(port)' capture-edited

  runs 'port => Inventory.get(port)'
  is_refused 'port => Inventory.remove(port)' effect-not-allowed

  runs read_file
  is_refused write_file effect-not-allowed
done
