// What read_frames promises about any recording, however it's handed over.
import ../lowline {
  Samples, Settings, Stretch, is_recording, joined_stretches, no_frame_yet, read_frames,
}
import ../proofs/buffers
import ../proofs/joining { is_cut_into }
import ../proofs/readings

// No two events are out of order, or have the same start.
pub proof fn events_are_in_order(settings: Settings, stretches: [Stretch], end: Samples) {
  claim if read_frames(0, stretches, end, _ => settings) returns reading {
    every i in 1..reading.events.size { reading.events[i - 1].start < reading.events[i].start }
  } by {
    spec joined = joined_stretches(settings, stretches)
    readings.events_are_in_order(settings, joined, end, 0, no_frame_yet)
  }
}

// A stretch of length 0 has no low sample, so it's never held back, and a recording that's accepted
// is read just as it is without any.
pub proof fn stretches_of_length_0_never_matter(
  settings: Settings,
  stretches: [Stretch],
  others: [Stretch],
  end: Samples,
) {
  require others == stretches.filter(stretch => stretch.length > 0)

  claim if read_frames(0, stretches, end, _ => settings) returns reading {
    read_frames(0, others, end, _ => settings) returns without
      and reading == without
      and every stretch in reading.held_back { stretch.length > 0 }
  } by {
    joining.joining_leaves_out_length_0(stretches, end)
    spec joined = joined_stretches(settings, stretches)
    readings.held_back_is_a_tail(settings, joined, end, 0, no_frame_yet)
  }
}

// Cutting a recording in two, anywhere, changes neither its events nor what's held back at its end.
// That covers any number of buffers, since two then give just what one that's as long would.
pub proof fn buffers_are_read_as_the_whole(
  settings: Settings,
  whole: [Stretch],
  first: [Stretch],
  second: [Stretch],
  carried: [Stretch],
  cut: Samples,
  end: Samples,
) {
  require is_cut_into(whole, first, second), cut <= end, is_recording(second, end)
  require every stretch in second { stretch.start >= cut }

  claim if read_frames(0, whole, end, _ => settings) returns all
      and read_frames(0, first, cut, _ => settings) returns a
      and carried == a.held_back + second {
    read_frames(0, carried, end, _ => settings) returns b
      and a.events + b.events == all.events
      and b.held_back == all.held_back
      and b.open_break == all.open_break
  } by {
    joining.joining_undoes_a_cut(whole, first, second)
    buffers.two_buffers_are_as_one(settings, first, cut, second, end)
  }
}
