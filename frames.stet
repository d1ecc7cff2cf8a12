// Reads a recording as a receiver does, a frame at a time.

part of lowline

// Within these limits, each bit from a sender that's 2% fast or slow is read while it lasts.
const max_data_bits = 9
const min_samples_a_bit = 4

// A port's settings, once they're known to be fit for reading frames.
type Receiver { settings: Settings, thresholds: Thresholds }

fn Receiver.new(port: Int, settings: Settings) -> Receiver fails Refused {
  thresholds = thresholds_of(port, settings)
  if settings.frame.data_bits > max_data_bits { fail Refused { port, reason: :too_many_data_bits } }
  if settings.sample_rate / settings.baud_rate < min_samples_a_bit {
    fail Refused { port, reason: :too_few_samples_a_bit }
  }

  if settings.glitch_limit > settings.half_bit() {
    fail Refused { port, reason: :glitch_limit_over_half_a_bit }
  }

  Receiver { settings, thresholds }
}

// Returns the longest stretch that's no longer than half a bit.
fn Settings.half_bit(self) -> Samples { @sample_rate / @baud_rate / 2 }

// Returns the stretches with those that touch made one, or refuses the first that's out of place.
fn join(port: Int, stretches: [Stretch], end: Samples) -> List<Stretch> fails Refused {
  var line = List<Stretch>(), previous_end: Samples = 0
  for position, stretch in stretches {
    if stretch.start < previous_end or stretch.length > end - stretch.start {
      fail Refused { port, reason: :misplaced_stretch(position) }
    }

    if position > 0 and stretch.start == previous_end {
      line[line.size - 1].length += stretch.length
    } else {
      line.push(stretch)
    }

    previous_end = stretch.start + stretch.length
  }

  line
}
