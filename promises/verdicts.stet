// What classify promises about its verdicts on good bytes and on breaks.
import ../lowline { FrameShape, Settings, Stretch, classify }

// The longest that a good byte holds the line low is from its start bit to its stop bit. A
// recording that misses a stop bit joins two bytes, and the proofs below don't cover that stretch.
pub spec fn most_low_bits(frame: FrameShape) -> Int {
  1 + frame.data_bits + if frame.parity is :no_parity { 0 } else { 1 }
}

// Ordinary traffic never raises a false break, if its sender is no slower than the baud rate. A
// recording can add up to one sample to a stretch, so this needs more than one sample for each bit.
pub proof fn good_byte_is_never_a_break(settings: Settings, stretch: Stretch) {
  spec low_bits = most_low_bits(settings.frame)

  require settings.sample_rate > settings.baud_rate
  require (stretch.length - 1) * settings.baud_rate <= low_bits * settings.sample_rate

  claim if classify(0, [stretch], _ => settings) returns report { report.verdicts[0] is not :break }
}

// Nor does it if the sender is up to 5% slow, and so sends at 95% of the baud rate or more. The lag
// grows with each bit, and the stop bit has to make up for it as well as for the added sample. So
// this needs more samples for each bit, and a limit on the data bits.
pub proof fn slow_good_byte_is_never_a_break(settings: Settings, stretch: Stretch) {
  spec low_bits = most_low_bits(settings.frame)

  require settings.sample_rate >= 3 * settings.baud_rate, settings.frame.data_bits <= 9
  require (stretch.length - 1) * 95 * settings.baud_rate <= 100 * low_bits * settings.sample_rate

  claim if classify(0, [stretch], _ => settings) returns report { report.verdicts[0] is not :break }
}

// Holding the line low for longer never loses a break, wherever it comes in whichever recording.
pub proof fn longer_break_is_never_lost(settings: Settings, first: [Stretch], second: [Stretch]) {
  claim if classify(0, first, _ => settings) returns a
      and classify(0, second, _ => settings) returns b {
    every i, short in first {
      every j, long in second {
        if a.verdicts[i] is :break and long.length >= short.length { b.verdicts[j] is :break }
      }
    }
  }
}
