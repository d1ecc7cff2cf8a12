// What the package promises about the numbers that it accepts.
import ../lowline { DataBits, FrameShape, Rate, Samples, Settings, Stretch }

// The ranges that README.md promises. The numbers are written out here, since every other claim
// takes the types as it finds them, and would still hold if one were loosened or tightened.
pub proof fn ranges_are_as_promised(n: Int) {
  claim (Rate.of(n) is not none) == (1 <= n <= Int.max_value())
  claim (DataBits.of(n) is not none) == (1 <= n <= Int.max_value())
  claim (Samples.of(n) is not none) == (0 <= n <= Int.max_value())
}

// No field holds a number that's outside its range, whichever type it's declared with.
pub proof fn fields_are_in_range(settings: Settings, stretch: Stretch) {
  claim settings.sample_rate >= 1 and settings.baud_rate >= 1 and settings.frame.data_bits >= 1
  claim settings.glitch_limit >= 0 and stretch.start >= 0 and stretch.length >= 0
}

// Nor does a field refuse a number that passed the check that README.md asks for.
pub fn checked_numbers_never_panic(
  rate: Rate,
  data_bits: DataBits,
  samples: Samples,
) -> (Settings, Stretch) {
  claim never panics

  frame = FrameShape { data_bits, parity: :no_parity, stop_bits: :one }
  settings = Settings { sample_rate: rate, baud_rate: rate, frame, glitch_limit: samples }
  (settings, Stretch { start: samples, length: samples })
}
