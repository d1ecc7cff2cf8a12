// What read_frames promises about frames, when they're clean and when they have spikes.
import ../lowline {
  FrameShape, Samples, Settings, Stretch, end_of, joined_stretches, no_frame_yet, read_frames,
  runs_of, stop_sample_of,
}
import ../proofs/clean_frames { Sent, Traffic, is_as_sent, is_clean }
import ../proofs/joining
import ../proofs/no_breaks { frames_due_from, has_no_break }
import ../proofs/sender { Timing }
import ../proofs/spikes

// On any port that's accepted, clean frames from a sender within 2% of the baud rate come back as
// good, with the values that were sent and nothing else, however close together they are.
pub proof fn clean_frames_come_back_as_sent(traffic: Traffic) {
  require is_clean(traffic), traffic.end >= 0

  claim read_frames(0, traffic.stretches, traffic.end, _ => traffic.settings) returns reading
    and reading.held_back.size == 0
    and reading.events.size == traffic.sent.size
    and every n, event in reading.events { is_as_sent(event, traffic, n) }

  joining.separate_stretches_are_runs(traffic.stretches, traffic.end)
  clean_frames.nothing_is_joined(traffic)
  joining.bridging_again_changes_nothing(traffic.settings, traffic.stretches)
  clean_frames.the_rest_is_read_as_sent(traffic, 0, 0, no_frame_yet)
}

// That isn't true merely because no traffic is clean. This is two zero bytes, back to back and 2%
// fast.
pub proof fn some_traffic_is_clean() {
  spec frame = FrameShape { data_bits: 8, parity: :no_parity, stop_bits: :one }

  claim is_clean(Traffic {
    settings: Settings { sample_rate: 4, baud_rate: 1, frame, glitch_limit: 2 },
    timing: Timing { sample_ticks: 51, bit_ticks: 200 },
    sent: [Sent { time: 0, value: 0 }, Sent { time: 2000, value: 0 }],
    stretches: [Stretch { start: 0, length: 36 }, Stretch { start: 40, length: 35 }],
    end: 100,
  })
}

// No sender's stop bit is as short as a spike. So no frame is good, or a parity error, if its stop
// sample is in one between two runs of low samples that aren't glitches.
pub proof fn spike_is_never_a_stop_bit(
  settings: Settings,
  stretches: [Stretch],
  end: Samples,
  at: Int,
) {
  spec runs = runs_of(stretches)

  require 0 <= at < runs.size - 1, runs[at + 1].start - end_of(runs[at]) <= settings.glitch_limit
  require min(runs[at].length, runs[at + 1].length) > settings.glitch_limit

  claim if read_frames(0, stretches, end, _ => settings) returns reading {
    every event in reading.events {
      if end_of(runs[at]) <= stop_sample_of(settings, event.start) < runs[at + 1].start {
        event.kind is not :good(_) | :parity_error(_)
      }
    }
  } by {
    spec joined = joined_stretches(settings, stretches)
    joining.runs_are_separate(stretches, end)
    spikes.a_stop_bit_is_high(settings, joined, end, 0, no_frame_yet)
    spikes.a_spike_is_read_as_low(settings, runs, end, at)
  }
}

// In a recording with no break in it, spikes only change how a frame's bits are read, and how long
// it waits for its stop bit. The same stretches open frames or are false starts.
pub proof fn spikes_only_change_how_bits_are_read(
  settings: Settings,
  stretches: [Stretch],
  end: Samples,
) {
  spec runs = runs_of(stretches)

  require has_no_break(settings, runs)

  claim if read_frames(0, stretches, end, _ => settings) returns reading {
    reading.events == frames_due_from(settings, runs, end, 0, no_frame_yet).events
      and reading.held_back == frames_due_from(settings, runs, end, 0, no_frame_yet).held_back
  } by {
    joining.runs_are_separate(stretches, end)
    joining.bridging_again_changes_nothing(settings, runs)
    no_breaks.only_frames_are_due(settings, runs, end, 0, no_frame_yet)
  }
}
