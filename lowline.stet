// Tells a deliberate break on a serial line from a corrupted byte or a noise spike, by how long the
// line sat low, or by reading the line as frames.

pub module

must be proved
must not panic
must terminate

part frames, frame_rules

// frames.stet cites a lemma from each of these.
import ./proofs/joining
import ./proofs/readings

// A count of samples, or a sample's position in a recording.
pub type Samples = Int where it >= 0

// Samples or bits per second.
pub type Rate = Int where it >= 1

pub type DataBits = Int where it >= 1
pub type Parity = no_parity | even | odd | mark | space
pub type StopBits = one | one_and_a_half | two

// Every frame also has one start bit.
pub data FrameShape { data_bits: DataBits, parity: Parity, stop_bits: StopBits }

pub data Settings {
  sample_rate: Rate,
  baud_rate: Rate,
  frame: FrameShape,
  glitch_limit: Samples,  // The longest stretch that's still a glitch.
}

// A stretch in which the line sat low.
pub data Stretch { start: Samples, length: Samples }

pub type Verdict = glitch | framing_error | break

pub data Report {
  frame_time: Samples,      // The shortest stretch that's a break.
  verdicts: List<Verdict>,  // One for each stretch, in the order that they were given.
}

pub data Refused { port: Int, reason: Reason }

pub type Reason =
  | unknown_port
  | frame_time_too_long
  | glitch_limit_too_high(Thresholds)
  // Only read_frames gives the rest.
  | too_many_data_bits
  | too_few_samples_a_bit
  | glitch_limit_over_half_a_bit
  | misplaced_stretch(Size)  // Its position in the list, from 0.

pub data Thresholds { glitch_limit: Samples, frame_time: Samples }

Refused is Shown {
  fn text(self) -> Text {
    problem = match @reason {
      :unknown_port => "no settings"
      :frame_time_too_long => "a frame time of more samples than an Int can hold"
      :glitch_limit_too_high(Thresholds { glitch_limit, frame_time }) => {
        "a glitch limit of {glitch_limit}, which isn't below its frame time of {frame_time}"
      }
      :too_many_data_bits => "more than {max_data_bits} data bits"
      :too_few_samples_a_bit => "fewer than {min_samples_a_bit} samples a bit"
      :glitch_limit_over_half_a_bit => "a glitch limit of more than half a bit"
      :misplaced_stretch(position) => {
        "a stretch at position {position} that starts before the previous one ends or runs past the end"
      }
    }

    "port {@port} has {problem}"
  }
}

// Asks the lookup for the port's settings, once, and judges every stretch by them. The lookup
// returns none for a port that it doesn't know. If it fails, its failure is passed on.
// Its type names Refused, or a caller couldn't catch that when the lookup may fail with it too.
pub fn classify<E>(
  port: Int,
  stretches: [Stretch],
  lookup: readonly fn(Int) -> Settings? fails Refused | E,
) -> Report fails Refused | E {
  claim ask.calls.size == 1
  claim before ask(asked, _) { asked == port }
  claim succeeds == any ask(_, _) returned some(settings) { is_usable(settings) }
  claim if succeeds {
    any ask(_, _) returned some(settings) { is_right(result, stretches, settings) }
  }

  settings = ask(port, lookup) else fail Refused { port, reason: :unknown_port }
  classify_with(port, stretches, settings)
}

// A claim can't name the calls of a function parameter, so the lookup is only called through this.
fn ask<E>(port: Int, lookup: readonly fn(Int) -> Settings? fails Refused | E) -> Settings?
    fails Refused | E {
  lookup(port)
}

fn classify_with(port: Int, stretches: [Stretch], settings: Settings) -> Report fails Refused {
  claim succeeds == is_usable(settings)
  claim if succeeds { is_right(result, stretches, settings) }
  claim if fails Refused(refusal) {
    refusal.port == port and is_true_of(refusal.reason, settings)
  }

  thresholds = thresholds_of(port, settings)
  verdicts = stretches.map(stretch => thresholds.verdict(stretch.length))
  Report { frame_time: thresholds.frame_time, verdicts }
}

fn thresholds_of(port: Int, settings: Settings) -> Thresholds fails Refused {
  glitch_limit = settings.glitch_limit
  frame_time = settings.frame_time() else fail Refused { port, reason: :frame_time_too_long }
  thresholds = Thresholds { glitch_limit, frame_time }
  if glitch_limit >= frame_time {
    fail Refused { port, reason: :glitch_limit_too_high(thresholds) }
  }

  thresholds
}

fn Thresholds.verdict(self, length: Samples) -> Verdict {
  proved require @glitch_limit < @frame_time

  if length <= @glitch_limit {
    :glitch
  } else if length < @frame_time {
    :framing_error
  } else {
    :break
  }
}

// Returns the length of a frame in half bits, so that one and a half stop bits are exact.
fn FrameShape.half_bits(self) -> i128 {
  start = 2
  parity = if @parity is :no_parity { 0 } else { 2 }
  stop = match @stop_bits {
    :one => 2
    :one_and_a_half => 3
    :two => 4
  }

  start + 2 * i128(@data_bits) + parity + stop
}

// Returns the duration of a frame, rounded up to whole samples, or none if that's more than an Int
// can hold.
fn Settings.frame_time(self) -> Samples? {
  claim (result is not none) == covers_frame(self, Int.max_value())
  claim if result is some(time) {
    covers_frame(self, time) and not covers_frame(self, time - 1)
  }

  // If the product overflows, then no baud rate could divide it down to an Int.
  dividend = try @frame.half_bits().checked_mul(@sample_rate)
  divisor = 2 * i128(@baud_rate)
  Samples.of((dividend - 1) / divisor + 1)
}

// The claims are written in terms of the definitions below. They use exact arithmetic and call none
// of the code above, so that one slip can't change both.

// Whether this many samples last at least as long as all the bits of a frame. That's
// length / sample_rate >= bits / baud_rate, multiplied out so that nothing is rounded.
pub spec fn covers_frame(settings: Settings, length: Int) -> Bool {
  frame = settings.frame
  parity_bits = if frame.parity is :even | :odd | :mark | :space { 1 } else { 0 }
  stop_tenths = match frame.stop_bits {
    :one => 10
    :one_and_a_half => 15
    :two => 20
  }

  frame_tenths = 10 * (1 + frame.data_bits + parity_bits) + stop_tenths
  10 * length * settings.baud_rate >= frame_tenths * settings.sample_rate
}

// Whether a frame is longer than any glitch, and some stretch is long enough to cover it.
pub spec fn is_usable(settings: Settings) -> Bool {
  not covers_frame(settings, settings.glitch_limit) and covers_frame(settings, Int.max_value())
}

// Whether the report has the least frame time that covers a frame, and each stretch's due verdict.
pub spec fn is_right(report: Report, stretches: [Stretch], settings: Settings) -> Bool {
  covers_frame(settings, report.frame_time)
    and not covers_frame(settings, report.frame_time - 1)
    and report.verdicts.size == stretches.size
    and every i, stretch in stretches {
      (report.verdicts[i] is :break) == covers_frame(settings, stretch.length)
        and (report.verdicts[i] is :glitch) == (stretch.length <= settings.glitch_limit)
    }
}

// Whether the reason is what's wrong with these settings for classify, and any numbers in it are
// theirs.
pub spec fn is_true_of(reason: Reason, settings: Settings) -> Bool {
  match reason {
    :unknown_port => false
    :frame_time_too_long => not covers_frame(settings, Int.max_value())
    :glitch_limit_too_high(Thresholds { glitch_limit, frame_time }) => {
      glitch_limit == settings.glitch_limit
        and glitch_limit >= frame_time
        and covers_frame(settings, frame_time)
        and not covers_frame(settings, frame_time - 1)
    }
    :too_many_data_bits | :too_few_samples_a_bit | :glitch_limit_over_half_a_bit => false
    :misplaced_stretch(_) => false
  }
}
