// Why clean frames come back as they were sent.
import ../lowline {
  Event, Settings, Stretch, are_fully_joined, are_separate, bit_of, bits_of, covers_frame, due_from,
  end_of, is_covered, is_readable, is_unfinished, is_within_half_a_bit, offset_of, reaches,
  stop_bit_of, stop_sample_of,
}
import ./sender { Timing, edge, is_within_two_percent, sent_bits }

pub data Sent { time: Int, value: Int }

// Frames that were sent on a port, and what was recorded of them.
pub data Traffic {
  settings: Settings,
  timing: Timing,
  sent: List<Sent>,
  stretches: List<Stretch>,
  end: Int,
}

pub spec fn is_clean(traffic: Traffic) -> Bool {
  is_readable(traffic.settings)
    and is_within_two_percent(traffic.settings, traffic.timing)
    and is_sent_in_turn(traffic)
    and is_recorded(traffic)
}

// Whether the values fit their frames, and each frame, with one stop bit, is sent after the
// recording begins and is over before the next frame and the recording's end.
pub spec fn is_sent_in_turn(traffic: Traffic) -> Bool {
  Traffic { settings, timing, sent, end, .. } = traffic
  frame_ticks = (stop_bit_of(settings.frame) + 1) * timing.bit_ticks
  every n in 0..sent.size {
    0 <= sent[n].value < 1 << settings.frame.data_bits
      and 0 <= sent[n].time
      and sent[n].time + frame_ticks <= end * timing.sample_ticks
      and every earlier in 0..n { sent[earlier].time + frame_ticks <= sent[n].time }
  }
}

// Whether the stretches are just the runs of samples that were taken in low bits.
pub spec fn is_recorded(traffic: Traffic) -> Bool {
  are_separate(traffic.stretches, traffic.end) and every sample in 0..traffic.end {
    is_covered(traffic.stretches, sample) == is_sent_low(traffic, sample)
  }
}

pub spec fn is_sent_low(traffic: Traffic, sample: Int) -> Bool {
  opaque

  any n in 0..traffic.sent.size {
    any bit in 0..stop_bit(traffic) {
      is_in_bit(traffic, n, bit, sample) and is_low_bit(traffic, n, bit)
    }
  }
}

pub spec fn is_low_bit(traffic: Traffic, n: Int, bit: Int) -> Bool {
  require 0 <= n < traffic.sent.size, 0 <= bit <= stop_bit(traffic)

  bit == 0 or sent_bits(traffic.settings.frame, traffic.sent[n].value)[bit - 1] == 0
}

pub spec fn is_in_bit(traffic: Traffic, n: Int, bit: Int, sample: Int) -> Bool {
  require 0 <= n < traffic.sent.size

  first_sample(traffic, n, bit) <= sample < first_sample(traffic, n, bit + 1)
}

pub spec fn first_sample(traffic: Traffic, n: Int, bit: Int) -> Int {
  require 0 <= n < traffic.sent.size

  edge(traffic.timing, traffic.sent[n].time, bit)
}

pub spec fn stop_bit(traffic: Traffic) -> Int { stop_bit_of(traffic.settings.frame) }

// Whether the event is frame n, at its first sample, good and with the value that was sent.
pub spec fn is_as_sent(event: Event, traffic: Traffic, n: Int) -> Bool {
  require 0 <= n < traffic.sent.size

  event.start == first_sample(traffic, n, 0)
    and event.kind is :good(value)
    and value == traffic.sent[n].value
}

proof fn bits_are_in_order(traffic: Traffic, n: Int, bit: Int, later: Int, later_bit: Int) {
  require is_sent_in_turn(traffic), 0 <= n <= later < traffic.sent.size
  require 0 <= bit <= stop_bit(traffic) + 1, 0 <= later_bit <= stop_bit(traffic) + 1
  require n < later or bit <= later_bit
  claim 0 <= first_sample(traffic, n, bit) <= first_sample(traffic, later, later_bit) <= traffic.end
}

proof fn a_bit_is_recorded(traffic: Traffic, n: Int, bit: Int, sample: Int) {
  require is_clean(traffic), 0 <= n < traffic.sent.size, 0 <= bit <= stop_bit(traffic)
  require is_in_bit(traffic, n, bit, sample)
  claim is_covered(traffic.stretches, sample) == is_low_bit(traffic, n, bit)

  // No other bit has this sample.
  prove every other in 0..traffic.sent.size {
    every other_bit in 0..stop_bit(traffic) {
      if is_in_bit(traffic, other, other_bit, sample) { other == n and other_bit == bit }
    }
  }
}

// A high bit lasts longer than a spike, and no stretch has any of it.
proof fn a_high_bit_is_no_spike(traffic: Traffic, n: Int, bit: Int) {
  require is_clean(traffic), 0 <= n < traffic.sent.size, 0 <= bit <= stop_bit(traffic)
  require not is_low_bit(traffic, n, bit)

  spec from = first_sample(traffic, n, bit)
  spec to = first_sample(traffic, n, bit + 1)

  claim to - from > traffic.settings.glitch_limit and to <= traffic.end
  claim every at in 0..traffic.stretches.size {
    end_of(traffic.stretches[at]) <= from or to <= traffic.stretches[at].start
  }

  sender.a_bit_is_no_false_start(
    traffic.settings,
    traffic.timing,
    traffic.sent[n].time,
    bit,
    to - from,
  )
  prove every at in 0..traffic.stretches.size {
    end_of(traffic.stretches[at]) <= from or to <= traffic.stretches[at].start
  } by {
    spec sample = max(from, traffic.stretches[at].start)
    if sample < to { a_bit_is_recorded(traffic, n, bit, sample) }
  }
}

// Whether the stretch lies among frame n's bits before its stop bit, and is neither noise nor a
// break.
spec fn is_part_of(stretch: Stretch, traffic: Traffic, n: Int) -> Bool {
  require 0 <= n < traffic.sent.size

  first_sample(traffic, n, 0) <= stretch.start
    and end_of(stretch) <= first_sample(traffic, n, stop_bit(traffic))
    and stretch.length > traffic.settings.glitch_limit
    and not is_within_half_a_bit(traffic.settings, stretch.length)
    and not covers_frame(traffic.settings, stretch.length)
}

proof fn a_stretch_is_part_of_its_frame(traffic: Traffic, at: Int, n: Int, bit: Int) {
  require is_clean(traffic), 0 <= at < traffic.stretches.size, 0 <= n < traffic.sent.size
  require 0 <= bit < stop_bit(traffic), is_low_bit(traffic, n, bit)
  require is_in_bit(traffic, n, bit, traffic.stretches[at].start)
  claim is_part_of(traffic.stretches[at], traffic, n)

  spec stretch = traffic.stretches[at]
  spec time = traffic.sent[n].time
  spec stop = stop_bit(traffic)
  bits_are_in_order(traffic, n, 0, n, bit)
  bits_are_in_order(traffic, n, bit + 1, n, stop)

  // The samples on either side of it are high, so it has the whole of its first bit.
  prove not is_covered(traffic.stretches, stretch.start - 1)
    and not is_covered(traffic.stretches, end_of(stretch))
  if is_in_bit(traffic, n, bit, stretch.start - 1) {
    a_bit_is_recorded(traffic, n, bit, stretch.start - 1)
  }

  // The same goes for the sample after it.
  if is_in_bit(traffic, n, bit, end_of(stretch)) {
    a_bit_is_recorded(traffic, n, bit, end_of(stretch))
  }

  sender.a_bit_is_no_false_start(traffic.settings, traffic.timing, time, bit, stretch.length)

  // The stop bit is high, so it ends by then.
  sender.each_bit_is_read_while_it_lasts(traffic.settings, traffic.timing, time, stop)
  a_bit_is_recorded(traffic, n, stop, first_sample(traffic, n, stop))
  sender.low_bits_are_no_break(traffic.settings, traffic.timing, time, stretch.length)
}

proof fn every_stretch_has_a_frame(traffic: Traffic, at: Int) {
  require is_clean(traffic), 0 <= at < traffic.stretches.size
  claim any n in 0..traffic.sent.size { is_part_of(traffic.stretches[at], traffic, n) }
  claim end_of(traffic.stretches[at]) < traffic.end

  spec stretch = traffic.stretches[at]
  prove is_covered(traffic.stretches, stretch.start)
  prove every n in 0..traffic.sent.size {
    every bit in 0..stop_bit(traffic) {
      if is_in_bit(traffic, n, bit, stretch.start) and is_low_bit(traffic, n, bit) {
        is_part_of(stretch, traffic, n) and end_of(stretch) < traffic.end
      }
    }
  } by {
    the_stop_sample_is_in_the_stop_bit(traffic, n)
    a_stretch_is_part_of_its_frame(traffic, at, n, bit)
  }
}

// None of the stretches is a break, so none takes in another.
pub proof fn nothing_is_joined(traffic: Traffic) {
  require is_clean(traffic)
  claim are_fully_joined(traffic.settings, traffic.stretches)

  prove every at in 0..traffic.stretches.size {
    not covers_frame(traffic.settings, traffic.stretches[at].length)
  } by {
    every_stretch_has_a_frame(traffic, at)
  }
}

spec fn sent_stop_sample(traffic: Traffic, n: Int) -> Int {
  require 0 <= n < traffic.sent.size

  stop_sample_of(traffic.settings, first_sample(traffic, n, 0))
}

proof fn the_stop_sample_is_in_the_stop_bit(traffic: Traffic, n: Int) {
  require is_clean(traffic), 0 <= n < traffic.sent.size
  claim first_sample(traffic, n, stop_bit(traffic)) <= sent_stop_sample(traffic, n) < traffic.end
  claim n + 1 == traffic.sent.size or sent_stop_sample(traffic, n) < first_sample(traffic, n + 1, 0)

  spec stop = stop_bit(traffic)
  sender.each_bit_is_read_while_it_lasts(
    traffic.settings,
    traffic.timing,
    traffic.sent[n].time,
    stop,
  )
  bits_are_in_order(traffic, n, stop, n, stop + 1)
}

proof fn a_frame_is_read_as_sent(traffic: Traffic, n: Int) {
  require is_clean(traffic), 0 <= n < traffic.sent.size

  spec settings = traffic.settings
  spec start = first_sample(traffic, n, 0)

  claim bits_of(settings, traffic.stretches, start)
    == sent_bits(settings.frame, traffic.sent[n].value)
  claim not is_unfinished(settings, traffic.stretches, traffic.end, sent_stop_sample(traffic, n))

  // The stop bit is read while it lasts, and is too long for the frame to wait on a spike.
  the_stop_sample_is_in_the_stop_bit(traffic, n)
  a_high_bit_is_no_spike(traffic, n, stop_bit(traffic))
  prove every at in 0..traffic.stretches.size {
    traffic.stretches[at].length > settings.glitch_limit
      and not reaches(settings, traffic.stretches[at], traffic.end)
  } by {
    every_stretch_has_a_frame(traffic, at)
  }

  prove every i in 0..stop_bit(traffic) {
    bit_of(settings, traffic.stretches, start, i + 1)
      == sent_bits(settings.frame, traffic.sent[n].value)[i]
  } by {
    spec sample = start + offset_of(settings, i + 1)
    sender.each_bit_is_read_while_it_lasts(settings, traffic.timing, traffic.sent[n].time, i + 1)
    a_bit_is_recorded(traffic, n, i + 1, sample)
    if not is_low_bit(traffic, n, i + 1) { a_high_bit_is_no_spike(traffic, n, i + 1) }
  }
}

// Whether a reader that has got this far has read just the frames before frame n.
pub spec fn awaits(traffic: Traffic, n: Int, at: Int, stop_sample: Int) -> Bool {
  0 <= n <= traffic.sent.size
    and 0 <= at <= traffic.stretches.size
    and (n == 0 or first_sample(traffic, n - 1, stop_bit(traffic)) <= stop_sample)
    and if n < traffic.sent.size {
      stop_sample < first_sample(traffic, n, 0)
        and (at == 0 or end_of(traffic.stretches[at - 1]) <= first_sample(traffic, n, 0))
    }
}

// The next stretch is part of a frame that has been read, or else it opens the next frame.
proof fn the_next_stretch_is_in_turn(traffic: Traffic, n: Int, at: Int, stop_sample: Int) {
  require is_clean(traffic), awaits(traffic, n, at, stop_sample)
  claim if at == traffic.stretches.size {
    n == traffic.sent.size
  } else if traffic.stretches[at].start <= stop_sample {
    awaits(traffic, n, at + 1, stop_sample)
  } else {
    n < traffic.sent.size
      and traffic.stretches[at].start == first_sample(traffic, n, 0)
      and awaits(traffic, n + 1, at + 1, sent_stop_sample(traffic, n))
  }

  if n < traffic.sent.size {
    sender.each_bit_is_read_while_it_lasts(
      traffic.settings,
      traffic.timing,
      traffic.sent[n].time,
      0,
    )
    a_bit_is_recorded(traffic, n, 0, first_sample(traffic, n, 0))
    the_stop_sample_is_in_the_stop_bit(traffic, n)

    // Frame n's start bit was recorded, so a stretch that has it is still to come.
    prove at < traffic.stretches.size and traffic.stretches[at].start <= first_sample(traffic, n, 0)
  }

  if at < traffic.stretches.size { every_stretch_has_a_frame(traffic, at) }
}

pub proof fn the_rest_is_read_as_sent(traffic: Traffic, n: Int, at: Int, stop_sample: Int) {
  require is_clean(traffic), awaits(traffic, n, at, stop_sample)
  decreases traffic.stretches.size - at

  spec due = due_from(traffic.settings, traffic.stretches, traffic.end, at, stop_sample)

  claim due.held_back.size == 0 and due.events.size == traffic.sent.size - n
  claim every i in 0..due.events.size { is_as_sent(due.events[i], traffic, n + i) }

  the_next_stretch_is_in_turn(traffic, n, at, stop_sample)
  if at < traffic.stretches.size {
    every_stretch_has_a_frame(traffic, at)
    if traffic.stretches[at].start <= stop_sample {
      the_rest_is_read_as_sent(traffic, n, at + 1, stop_sample)
    } else {
      a_frame_is_read_as_sent(traffic, n)
      sender.sent_bits_are_good(traffic.settings.frame, traffic.sent[n].value)
      the_rest_is_read_as_sent(traffic, n + 1, at + 1, sent_stop_sample(traffic, n))
    }
  }
}
