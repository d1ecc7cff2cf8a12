// The types whose values are generated for tests, and the ports and recordings that they stand for.
import ../../lowline { FrameShape, Parity, Samples, Settings, StopBits, Stretch }

pub type Small = Int where 1 <= it <= 40

pub type UsualDataBits = Int where 1 <= it <= 9

// Any shape of frame, at 4 to 8 samples a bit, with any glitch limit that's accepted.
pub data SmallPort {
  data_bits: UsualDataBits,
  parity: Parity,
  stop_bits: StopBits,
  baud_rate: Small,
  extra_rate: u8,
  glitch_limit: u8,
}

pub fn SmallPort.settings(self) -> Settings {
  sample_rate = 4 * @baud_rate + Int(@extra_rate) % (4 * @baud_rate + 1)
  Settings {
    sample_rate,
    baud_rate: @baud_rate,
    frame: FrameShape { data_bits: @data_bits, parity: @parity, stop_bits: @stop_bits },
    glitch_limit: Int(@glitch_limit) % (sample_rate / (2 * @baud_rate) + 1),
  }
}

// A short span can be nothing or about a bit, and a long one can be a whole frame.
pub type ShortSpan = Int where 0 <= it <= 9
pub type LongSpan = Int where 0 <= it <= 110
pub type Span = short(ShortSpan) | long(LongSpan)

pub fn Span.samples(self) -> Samples {
  match self {
    :short(samples) => samples
    :long(samples) => samples
  }
}

// The time that the line is high and then low, for each stretch.
pub type Noise = List<(Span, Span)> where it.size <= 12

// Returns the stretches, and where the last one ends.
pub fn stretches_in(noise: Noise) -> (List<Stretch>, Samples) {
  var stretches = List<Stretch>(), sample = 0
  for (high, low) in noise {
    stretches.push(Stretch { start: sample + high.samples(), length: low.samples() })
    sample += high.samples() + low.samples()
  }

  (stretches, sample)
}
