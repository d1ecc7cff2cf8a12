// The terms that the claims on both calls share. They use exact arithmetic and call none of the
// code, so that one slip can't change both.

part of lowline

// Whether this many samples last at least as long as all the bits of a frame. That's
// length / sample_rate >= bits / baud_rate, multiplied out so that nothing is rounded.
pub spec fn covers_frame(settings: Settings, length: Int) -> Bool {
  frame = settings.frame
  parity_bits = if frame.parity is :even | :odd | :mark | :space { 1 } else { 0 }
  stop_tenths = match frame.stop_bits {
    :one => 10
    :one_and_a_half => 15
    :two => 20
  }

  frame_tenths = 10 * (1 + frame.data_bits + parity_bits) + stop_tenths
  10 * length * settings.baud_rate >= frame_tenths * settings.sample_rate
}

// Whether a frame is longer than any glitch, and some stretch is long enough to cover it.
pub spec fn has_usable_thresholds(settings: Settings) -> Bool {
  not covers_frame(settings, settings.glitch_limit) and covers_frame(settings, Int.max_value())
}
