// Tells a deliberate break on a serial line from a corrupted byte or a noise spike, by how long the
// line sat low.

pub module

must be proved
must not panic
must terminate

// A count of samples, or a sample's position in a recording.
pub type Samples = Int where it >= 0

// Samples or bits per second.
pub type Rate = Int where it >= 1

pub type DataBits = Int where it >= 1
pub type Parity = no_parity | even | odd | mark | space
pub type StopBits = one | one_and_a_half | two

// Every frame also has one start bit.
pub data FrameShape { data_bits: DataBits, parity: Parity, stop_bits: StopBits }

pub data Settings {
  sample_rate: Rate,
  baud_rate: Rate,
  frame: FrameShape,
  glitch_limit: Samples,  // The longest stretch that's still a glitch.
}

// Returns the length of a frame in half bits, so that one and a half stop bits are exact.
fn FrameShape.half_bits(self) -> i128 {
  start = 2
  parity = if @parity is :no_parity { 0 } else { 2 }
  stop = match @stop_bits {
    :one => 2
    :one_and_a_half => 3
    :two => 4
  }

  start + 2 * i128(@data_bits) + parity + stop
}

// Returns the duration of a frame, rounded up to whole samples, or none if that's more than an Int
// can hold.
fn Settings.frame_time(self) -> Samples? {
  claim (result is not none) == covers_frame(self, Int.max_value())
  claim if result is some(time) {
    covers_frame(self, time) and not covers_frame(self, time - 1)
  }

  // If the product overflows, then no baud rate could divide it down to an Int.
  dividend = try @frame.half_bits().checked_mul(@sample_rate)
  divisor = 2 * i128(@baud_rate)
  Samples.of((dividend - 1) / divisor + 1)
}

// The claims are written in terms of the definitions below. They use exact arithmetic and call none
// of the code above, so that one slip can't change both.

// Whether this many samples last at least as long as all the bits of a frame. That's
// length / sample_rate >= bits / baud_rate, multiplied out so that nothing is rounded.
pub spec fn covers_frame(settings: Settings, length: Int) -> Bool {
  frame = settings.frame
  parity_bits = if frame.parity is :even | :odd | :mark | :space { 1 } else { 0 }
  stop_tenths = match frame.stop_bits {
    :one => 10
    :one_and_a_half => 15
    :two => 20
  }

  frame_tenths = 10 * (1 + frame.data_bits + parity_bits) + stop_tenths
  10 * length * settings.baud_rate >= frame_tenths * settings.sample_rate
}
