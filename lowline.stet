// Tells a deliberate break on a serial line from a corrupted byte or a noise spike, by how long the
// line sat low, or by reading the line as frames.
//
// This file has what the two calls share. read_frames is in frames.stet, and classify is in
// classify.stet. The rules that their claims are written in are in the files named *_rules.stet.

pub module

must be proved
must not panic
must terminate

part threshold_rules, frames, frame_rules, classify, classify_rules

// frames.stet cites a lemma from each of these.
import ./proofs/joining
import ./proofs/readings

// A count of samples, or a sample's position in a recording.
pub type Samples = Int where it >= 0

// Samples or bits per second.
pub type Rate = Int where it >= 1

pub type DataBits = Int where it >= 1
pub type Parity = no_parity | even | odd | mark | space
pub type StopBits = one | one_and_a_half | two

// Every frame also has one start bit.
pub data FrameShape { data_bits: DataBits, parity: Parity, stop_bits: StopBits }

pub data Settings {
  sample_rate: Rate,
  baud_rate: Rate,
  frame: FrameShape,
  glitch_limit: Samples,  // The longest stretch that's still a glitch.
}

// A stretch in which the line sat low.
pub data Stretch { start: Samples, length: Samples }

// What a stretch is, by its length alone.
pub type Verdict = glitch | framing_error | break

pub data Refused { port: Int, reason: Reason }

pub type Reason =
  | unknown_port
  | frame_time_too_long
  | glitch_limit_too_high(Thresholds)
  // Only read_frames gives the rest.
  | too_many_data_bits
  | too_few_samples_a_bit
  | glitch_limit_over_half_a_bit
  | misplaced_stretch(Size)  // Its position in the list, from 0.

pub data Thresholds { glitch_limit: Samples, frame_time: Samples }

Refused is Shown {
  fn text(self) -> Text {
    problem = match @reason {
      :unknown_port => "no settings"
      :frame_time_too_long => "a frame time of more samples than an Int can hold"
      :glitch_limit_too_high(Thresholds { glitch_limit, frame_time }) => {
        "a glitch limit of {glitch_limit}, which isn't below its frame time of {frame_time}"
      }
      :too_many_data_bits => "more than {max_data_bits} data bits"
      :too_few_samples_a_bit => "fewer than {min_samples_a_bit} samples a bit"
      :glitch_limit_over_half_a_bit => "a glitch limit of more than half a bit"
      :misplaced_stretch(position) => {
        "a stretch at position {position} that starts before the previous one ends or runs past the end"
      }
    }

    "port {@port} has {problem}"
  }
}

// A claim can't name the calls of a function parameter, so the lookup is only called through this.
fn ask<E>(port: Int, lookup: readonly fn(Int) -> Settings? fails Refused | E) -> Settings?
    fails Refused | E {
  lookup(port)
}

fn thresholds_of(port: Int, settings: Settings) -> Thresholds fails Refused {
  glitch_limit = settings.glitch_limit
  frame_time = settings.frame_time() else fail Refused { port, reason: :frame_time_too_long }
  thresholds = Thresholds { glitch_limit, frame_time }
  if glitch_limit >= frame_time {
    fail Refused { port, reason: :glitch_limit_too_high(thresholds) }
  }

  thresholds
}

fn Thresholds.verdict(self, length: Samples) -> Verdict {
  proved require @glitch_limit < @frame_time

  if length <= @glitch_limit {
    :glitch
  } else if length < @frame_time {
    :framing_error
  } else {
    :break
  }
}

// Returns the length of a frame in half bits, so that one and a half stop bits are exact.
fn FrameShape.half_bits(self) -> i128 {
  start = 2
  parity = if @parity is :no_parity { 0 } else { 2 }
  stop = match @stop_bits {
    :one => 2
    :one_and_a_half => 3
    :two => 4
  }

  start + 2 * i128(@data_bits) + parity + stop
}

// Returns the duration of a frame, rounded up to whole samples, or none if that's more than an Int
// can hold.
fn Settings.frame_time(self) -> Samples? {
  claim (result is not none) == covers_frame(self, Int.max_value())
  claim if result is some(time) {
    covers_frame(self, time) and not covers_frame(self, time - 1)
  }

  // If the product overflows, then no baud rate could divide it down to an Int.
  dividend = try @frame.half_bits().checked_mul(@sample_rate)
  divisor = 2 * i128(@baud_rate)
  Samples.of((dividend - 1) / divisor + 1)
}
