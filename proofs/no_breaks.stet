// Why, in a recording with no break in it, spikes only change how a frame's bits are read, and how
// long it waits for its stop bit.
import ../lowline {
  Due, Event, Settings, Stretch, awaits_spike_between_non_glitches, bits_of, covers_frame, due_from,
  end_of, is_readable, is_within_half_a_bit, kind_of, preceded, stop_sample_of,
}

pub spec fn has_no_break(settings: Settings, runs: [Stretch]) -> Bool {
  every run in runs { not covers_frame(settings, run.length) }
}

// What's due by the rules on frames alone, which know nothing of breaks, and only look at spikes to
// read a frame's bits or to wait for its stop bit. It repeats due_from on purpose, so that a change
// to how breaks are read can't change both.
pub spec fn frames_due_from(
  settings: Settings,
  runs: [Stretch],
  end: Int,
  at: Int,
  stop_sample: Int,
) -> Due {
  require settings.frame.data_bits <= 9, 0 <= at <= runs.size
  decreases runs.size - at

  unfinished = Due { events: [], held_back: runs[at..] }
  if at == runs.size or end_of(runs[at]) == end { return unfinished }

  Stretch { start, length } = runs[at]
  rest = frames_due_from(settings, runs, end, at + 1, stop_sample)
  if length <= settings.glitch_limit or start <= stop_sample { return rest }
  if is_within_half_a_bit(settings, length) {
    return preceded(rest, [Event { start, kind: :false_start }])
  }

  next_stop = stop_sample_of(settings, start)
  if next_stop >= end
      or awaits_spike_between_non_glitches(settings, runs, end, next_stop)
      or any run in runs { end_of(run) == end and run.start <= next_stop } {
    return unfinished
  }

  kind = kind_of(settings.frame, bits_of(settings, runs, start))
  preceded(frames_due_from(settings, runs, end, at + 1, next_stop), [Event { start, kind }])
}

pub proof fn only_frames_are_due(
  settings: Settings,
  runs: [Stretch],
  end: Int,
  at: Int,
  stop_sample: Int,
) {
  require is_readable(settings), has_no_break(settings, runs), 0 <= at <= runs.size
  decreases runs.size - at
  claim due_from(settings, runs, end, at, stop_sample)
    == frames_due_from(settings, runs, end, at, stop_sample)
}
