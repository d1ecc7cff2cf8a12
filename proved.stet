// What the package promises, and the harms that must never happen, stated from the engineer's side.
// This file is only here for its proofs, so users can't import it.
import ./lowline {
  DataBits, FrameShape, Rate, Refused, Samples, Settings, Stretch, classify, covers_frame, end_of,
  is_covered, is_first_fault, is_read_right, is_readable, is_recording, is_right, is_true_of,
  is_usable, joined_stretches, no_frame_yet, read_frames, runs_of, stop_sample_of,
}
import ./proofs/breaks { break_of }
import ./proofs/buffers
import ./proofs/clean_frames { Sent, Traffic, is_as_sent, is_clean }
import ./proofs/joining { is_cut_into }
import ./proofs/no_breaks { frames_due_from, has_no_break }
import ./proofs/readings
import ./proofs/sender { Timing }
import ./proofs/spikes { is_noisy_break, logs_all_of, logs_any_of, spans }

must be proved

// The longest that a good byte holds the line low is from its start bit to its stop bit. A
// recording that misses a stop bit joins two bytes, and the proofs below don't cover that stretch.
pub spec fn most_low_bits(frame: FrameShape) -> Int {
  1 + frame.data_bits + if frame.parity is :no_parity { 0 } else { 1 }
}

// Ordinary traffic never raises a false break, if its sender is no slower than the baud rate. A
// recording can add up to one sample to a stretch, so this needs more than one sample for each bit.
pub proof fn good_byte_is_never_a_break(settings: Settings, stretch: Stretch) {
  spec low_bits = most_low_bits(settings.frame)

  require settings.sample_rate > settings.baud_rate
  require (stretch.length - 1) * settings.baud_rate <= low_bits * settings.sample_rate

  claim if classify(0, [stretch], _ => settings) returns report { report.verdicts[0] is not :break }
}

// Nor does it if the sender is up to 5% slow, and so sends at 95% of the baud rate or more. The lag
// grows with each bit, and the stop bit has to make up for it as well as for the added sample. So
// this needs more samples for each bit, and a limit on the data bits.
pub proof fn slow_good_byte_is_never_a_break(settings: Settings, stretch: Stretch) {
  spec low_bits = most_low_bits(settings.frame)

  require settings.sample_rate >= 3 * settings.baud_rate, settings.frame.data_bits <= 9
  require (stretch.length - 1) * 95 * settings.baud_rate <= 100 * low_bits * settings.sample_rate

  claim if classify(0, [stretch], _ => settings) returns report { report.verdicts[0] is not :break }
}

// Holding the line low for longer never loses a break, wherever it comes in whichever recording.
pub proof fn longer_break_is_never_lost(settings: Settings, first: [Stretch], second: [Stretch]) {
  claim if classify(0, first, _ => settings) returns a
      and classify(0, second, _ => settings) returns b {
    every i, short in first {
      every j, long in second {
        if a.verdicts[i] is :break and long.length >= short.length { b.verdicts[j] is :break }
      }
    }
  }
}

// The claims on classify can't see what the lookup itself is asked. So the next two proofs give it
// this one, which has one answer for the port and another for all the rest.
fn rack(asked: Int, port: Int, own: Settings?, others: Settings?) -> Settings? {
  if asked == port { own } else { others }
}

// A port is never judged, or refused, by another port's settings, even if it has none of its own.
pub proof fn other_ports_never_matter(
  port: Int,
  stretches: [Stretch],
  own: Settings?,
  others: Settings?,
) {
  claim if classify(port, stretches, n => rack(n, port, own, others)) returns report {
    own is some(settings) and is_usable(settings) and is_right(report, stretches, settings)
  } else {
    not (own is some(settings) and is_usable(settings))
  }
}

// A refusal never sends the engineer to the wrong port, or after a fault that isn't there.
pub proof fn refusal_names_the_fault(
  port: Int,
  stretches: [Stretch],
  own: Settings?,
  others: Settings?,
) {
  claim if classify(port, stretches, n => rack(n, port, own, others)) fails Refused(refusal) {
    refusal.port == port
      and if own is some(settings) {
        is_true_of(refusal.reason, settings)
      } else {
        refusal.reason is :unknown_port
      }
  } else {
    own is some(settings) and is_usable(settings)
  }
}

data LookupFailed { code: Int }

// A lookup can fail with a type of its own, or with the one that the package fails with.
pub type Failure = own(Int) | refused(Refused)

fn answer_of(_asked: Int, found: Settings?, failure: Failure?) -> Settings? {
  match failure {
    some(:own(code)) => fail LookupFailed { code }
    some(:refused(refusal)) => fail refusal
    none => found
  }
}

pub type Call = classify | read_frames(Samples)  // read_frames also takes the recording's end.

// Either call asks the lookup once, and only about the named port, whatever it answers or fails
// with. So its answer can't change partway through, and its failure can't be hidden by a second
// try. The caller gets any such failure unchanged, so a lookup that's broken is never taken for a
// port with no settings. A claim can't match a failure that's passed on, so this function makes the
// call, and returns what it catches.
pub fn lookup_is_asked_once_and_its_failure_passed_on(
  call: Call,
  port: Int,
  stretches: [Stretch],
  found: Settings?,
  failure: Failure?,
) -> Failure? {
  claim answer_of.calls.size == 1
  claim before answer_of(asked, _, _) { asked == port }
  claim if failure is none { result is not some(:own(_)) } else { result == failure }

  {
    match call {
      :classify => _ = classify(port, stretches, asked => answer_of(asked, found, failure))
      :read_frames(end) => {
        _ = read_frames(port, stretches, end, asked => answer_of(asked, found, failure))
      }
    }
  } catch caught {
    return match caught {
      LookupFailed { code } => :own(code)
      Refused(refusal) => :refused(refusal)
    }
  }

  none
}

// The ranges that README.md promises. The numbers are written out here, since every other claim
// takes the types as it finds them, and would still hold if one were loosened or tightened.
pub proof fn ranges_are_as_promised(n: Int) {
  claim (Rate.of(n) is not none) == (1 <= n <= Int.max_value())
  claim (DataBits.of(n) is not none) == (1 <= n <= Int.max_value())
  claim (Samples.of(n) is not none) == (0 <= n <= Int.max_value())
}

// No field holds a number that's outside its range, whichever type it's declared with.
pub proof fn fields_are_in_range(settings: Settings, stretch: Stretch) {
  claim settings.sample_rate >= 1 and settings.baud_rate >= 1 and settings.frame.data_bits >= 1
  claim settings.glitch_limit >= 0 and stretch.start >= 0 and stretch.length >= 0
}

// Nor does a field refuse a number that passed the check that README.md asks for.
pub fn checked_numbers_never_panic(
  rate: Rate,
  data_bits: DataBits,
  samples: Samples,
) -> (Settings, Stretch) {
  claim never panics

  frame = FrameShape { data_bits, parity: :no_parity, stop_bits: :one }
  settings = Settings { sample_rate: rate, baud_rate: rate, frame, glitch_limit: samples }
  (settings, Stretch { start: samples, length: samples })
}

// The rest are about read_frames.

// It never reads or refuses a recording by another port's settings, and a refusal names the fault.
pub proof fn other_ports_never_matter_to_a_reading(
  port: Int,
  stretches: [Stretch],
  end: Samples,
  own: Settings?,
  others: Settings?,
) {
  claim if read_frames(port, stretches, end, n => rack(n, port, own, others)) returns reading {
    own is some(settings)
      and is_recording(stretches, end)
      and is_read_right(reading, joined_stretches(settings, stretches), end, settings)
  } else {
    not (own is some(settings) and is_readable(settings) and is_recording(stretches, end))
  }

  claim if read_frames(port, stretches, end, n => rack(n, port, own, others)) fails Refused(
    refusal
  ) {
    refusal.port == port
      and if own is some(settings) {
        is_first_fault(refusal.reason, settings, stretches, end)
      } else {
        refusal.reason is :unknown_port
      }
  }
}

// No two events are out of order, or have the same start.
pub proof fn events_are_in_order(settings: Settings, stretches: [Stretch], end: Samples) {
  claim if read_frames(0, stretches, end, _ => settings) returns reading {
    every i in 1..reading.events.size { reading.events[i - 1].start < reading.events[i].start }
  } by {
    spec joined = joined_stretches(settings, stretches)
    readings.events_are_in_order(settings, joined, end, 0, no_frame_yet)
  }
}

// No break is lost or made up. The break events are exactly the joined stretches, before those that
// are held back, that classify says are breaks.
pub proof fn breaks_are_those_of_classify(
  settings: Settings,
  stretches: [Stretch],
  joined: [Stretch],
  end: Samples,
) {
  require joined == joined_stretches(settings, stretches)

  claim if read_frames(0, stretches, end, _ => settings) returns reading {
    classify(0, joined, _ => settings) returns report
      and reading.held_back.size <= joined.size
      and reading.held_back == joined[joined.size - reading.held_back.size..]
      and (every i in 0..joined.size - reading.held_back.size {
        if report.verdicts[i] is :break { reading.events.has(break_of(joined[i])) }
      })
      and every event in reading.events {
        if event.kind is :break(_) {
          any i in 0..joined.size - reading.held_back.size {
            event == break_of(joined[i]) and report.verdicts[i] is :break
          }
        }
      }
  } by {
    readings.held_back_is_a_tail(settings, joined, end, 0, no_frame_yet)
    breaks.breaks_are_due(settings, joined, end, 0, no_frame_yet)
  }
}

// Once the line has been low for a whole frame, spikes never make that break be logged twice, and
// its later pieces give no events. It isn't lost either: all of it is logged, or else held back.
pub proof fn noisy_break_is_logged_once(
  settings: Settings,
  stretches: [Stretch],
  end: Samples,
  first: Int,
  last: Int,
) {
  spec runs = runs_of(stretches)

  require is_noisy_break(settings, runs, first, last)

  spec from = runs[first].start
  spec to = end_of(runs[last])

  claim if read_frames(0, stretches, end, _ => settings) returns reading {
    (every i, a in reading.events {
      every j, b in reading.events {
        if logs_any_of(a, from, to) and logs_any_of(b, from, to) { i == j }
      }
    })
      and (every event in reading.events { not (from < event.start <= to) })
      and if any stretch in reading.held_back { spans(stretch, from, to) } {
        every event in reading.events { not logs_any_of(event, from, to) }
      } else {
        any event in reading.events { logs_all_of(event, from, to) }
      }
  } by {
    spec joined = joined_stretches(settings, stretches)
    joining.runs_are_separate(stretches, end)
    spikes.a_noisy_break_is_one_stretch(settings, runs, end, first, last)
    readings.events_begin_with_stretches(settings, joined, end, 0, no_frame_yet)
    breaks.breaks_never_overlap(settings, joined, end, 0, no_frame_yet)
    readings.held_back_is_a_tail(settings, joined, end, 0, no_frame_yet)
    breaks.breaks_are_due(settings, joined, end, 0, no_frame_yet)
  }
}

// A dead device is never missed. Once the line has been low for a whole frame, in however many
// stretches, the reading shows that break, as an event or as the open break but never as both.
pub proof fn whole_frame_of_low_line_is_shown(
  settings: Settings,
  stretches: [Stretch],
  end: Samples,
  from: Int,
  to: Int,
) {
  require covers_frame(settings, to - from)
  require every sample in from..to { is_covered(stretches, sample) }

  claim if read_frames(0, stretches, end, _ => settings) returns reading {
    if reading.open_break is some(open) and spans(open, from, to) {
      every event in reading.events { not logs_any_of(event, from, to) }
    } else {
      any event in reading.events { logs_all_of(event, from, to) }
    }
  } by {
    spec runs = runs_of(stretches)
    spec joined = joined_stretches(settings, stretches)
    joining.runs_are_separate(stretches, end)
    joining.joining_leaves_nothing_to_join(settings, stretches, end)
    joining.low_samples_make_one_run(stretches, end, from, to)
    prove every i in 0..runs.size {
      if spans(runs[i], from, to) {
        any at in 0..joined.size {
          spans(joined[at], from, to) and covers_frame(settings, joined[at].length)
        }
      }
    } by {
      spikes.a_noisy_break_is_one_stretch(settings, runs, end, i, i)
    }

    readings.held_back_is_a_tail(settings, joined, end, 0, no_frame_yet)
    breaks.breaks_are_due(settings, joined, end, 0, no_frame_yet)
    breaks.nothing_is_held_back_after_a_break(settings, joined, end, 0, no_frame_yet)
  }
}

// Nor is one made up. A stretch is the open break exactly when it's held back and covers a frame.
pub proof fn open_break_is_the_held_back_break(
  settings: Settings,
  stretches: [Stretch],
  end: Samples,
  stretch: Stretch,
) {
  claim if read_frames(0, stretches, end, _ => settings) returns reading {
    (reading.open_break == stretch)
      == (reading.held_back.has(stretch) and covers_frame(settings, stretch.length))
  } by {
    spec joined = joined_stretches(settings, stretches)
    readings.held_back_is_a_tail(settings, joined, end, 0, no_frame_yet)
    breaks.nothing_is_held_back_after_a_break(settings, joined, end, 0, no_frame_yet)
  }
}

// Spikes never make a break of shorter stretches. Each begins with a whole frame of low line.
pub proof fn break_begins_with_a_whole_frame(
  settings: Settings,
  stretches: [Stretch],
  end: Samples,
) {
  claim if read_frames(0, stretches, end, _ => settings) returns reading {
    every event in reading.events {
      if event.kind is :break(_) {
        any run in runs_of(stretches) {
          run.start == event.start and covers_frame(settings, run.length)
        }
      }
    }
  } by {
    spikes.a_break_begins_with_a_whole_frame(settings, runs_of(stretches))
    breaks.breaks_are_due(settings, joined_stretches(settings, stretches), end, 0, no_frame_yet)
  }
}

// No sender's stop bit is as short as a spike. So no frame is good, or a parity error, if its stop
// sample is in one between two runs of low samples that aren't glitches.
pub proof fn spike_is_never_a_stop_bit(
  settings: Settings,
  stretches: [Stretch],
  end: Samples,
  at: Int,
) {
  spec runs = runs_of(stretches)

  require 0 <= at < runs.size - 1, runs[at + 1].start - end_of(runs[at]) <= settings.glitch_limit
  require min(runs[at].length, runs[at + 1].length) > settings.glitch_limit

  claim if read_frames(0, stretches, end, _ => settings) returns reading {
    every event in reading.events {
      if end_of(runs[at]) <= stop_sample_of(settings, event.start) < runs[at + 1].start {
        event.kind is not :good(_) | :parity_error(_)
      }
    }
  } by {
    spec joined = joined_stretches(settings, stretches)
    joining.runs_are_separate(stretches, end)
    spikes.a_stop_bit_is_high(settings, joined, end, 0, no_frame_yet)
    spikes.a_spike_is_read_as_low(settings, runs, end, at)
  }
}

// In a recording with no break in it, spikes only change how a frame's bits are read, and how long
// it waits for its stop bit. The same stretches open frames or are false starts.
pub proof fn spikes_only_change_how_bits_are_read(
  settings: Settings,
  stretches: [Stretch],
  end: Samples,
) {
  spec runs = runs_of(stretches)

  require has_no_break(settings, runs)

  claim if read_frames(0, stretches, end, _ => settings) returns reading {
    reading.events == frames_due_from(settings, runs, end, 0, no_frame_yet).events
      and reading.held_back == frames_due_from(settings, runs, end, 0, no_frame_yet).held_back
  } by {
    joining.runs_are_separate(stretches, end)
    joining.bridging_again_changes_nothing(settings, runs)
    no_breaks.only_frames_are_due(settings, runs, end, 0, no_frame_yet)
  }
}

// A stretch of length 0 has no low sample, so it's never held back, and a recording that's accepted
// is read just as it is without any.
pub proof fn stretches_of_length_0_never_matter(
  settings: Settings,
  stretches: [Stretch],
  others: [Stretch],
  end: Samples,
) {
  require others == stretches.filter(stretch => stretch.length > 0)

  claim if read_frames(0, stretches, end, _ => settings) returns reading {
    read_frames(0, others, end, _ => settings) returns without
      and reading == without
      and every stretch in reading.held_back { stretch.length > 0 }
  } by {
    joining.joining_leaves_out_length_0(stretches, end)
    spec joined = joined_stretches(settings, stretches)
    readings.held_back_is_a_tail(settings, joined, end, 0, no_frame_yet)
  }
}

// Cutting a recording in two, anywhere, changes neither its events nor what's held back at its end.
// That covers any number of buffers, since two then give just what one that's as long would.
pub proof fn buffers_are_read_as_the_whole(
  settings: Settings,
  whole: [Stretch],
  first: [Stretch],
  second: [Stretch],
  carried: [Stretch],
  cut: Samples,
  end: Samples,
) {
  require is_cut_into(whole, first, second), cut <= end, is_recording(second, end)
  require every stretch in second { stretch.start >= cut }

  claim if read_frames(0, whole, end, _ => settings) returns all
      and read_frames(0, first, cut, _ => settings) returns a
      and carried == a.held_back + second {
    read_frames(0, carried, end, _ => settings) returns b
      and a.events + b.events == all.events
      and b.held_back == all.held_back
      and b.open_break == all.open_break
  } by {
    joining.joining_undoes_a_cut(whole, first, second)
    buffers.two_buffers_are_as_one(settings, first, cut, second, end)
  }
}

// On any port that's accepted, clean frames from a sender within 2% of the baud rate come back as
// good, with the values that were sent and nothing else, however close together they are.
pub proof fn clean_frames_come_back_as_sent(traffic: Traffic) {
  require is_clean(traffic), traffic.end >= 0

  claim read_frames(0, traffic.stretches, traffic.end, _ => traffic.settings) returns reading
    and reading.held_back.size == 0
    and reading.events.size == traffic.sent.size
    and every n, event in reading.events { is_as_sent(event, traffic, n) }

  joining.separate_stretches_are_runs(traffic.stretches, traffic.end)
  clean_frames.nothing_is_joined(traffic)
  joining.bridging_again_changes_nothing(traffic.settings, traffic.stretches)
  clean_frames.the_rest_is_read_as_sent(traffic, 0, 0, no_frame_yet)
}

// That isn't true merely because no traffic is clean. This is two zero bytes, back to back and 2%
// fast.
pub proof fn some_traffic_is_clean() {
  spec frame = FrameShape { data_bits: 8, parity: :no_parity, stop_bits: :one }

  claim is_clean(Traffic {
    settings: Settings { sample_rate: 4, baud_rate: 1, frame, glitch_limit: 2 },
    timing: Timing { sample_ticks: 51, bit_ticks: 200 },
    sent: [Sent { time: 0, value: 0 }, Sent { time: 2000, value: 0 }],
    stretches: [Stretch { start: 0, length: 36 }, Stretch { start: 40, length: 35 }],
    end: 100,
  })
}
