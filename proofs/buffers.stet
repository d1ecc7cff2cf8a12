// Why a recording that's read in two buffers gives what it does whole.
import ../lowline {
  Settings, Stretch, are_separate, awaits_spike_between_non_glitches, bits_of, covers_frame,
  due_from, end_of, is_readable, is_recording, is_unfinished, is_within_half_a_bit,
  joined_stretches, no_frame_yet, offset_of, preceded, reaches, stop_bit_of, stop_sample_of,
}
import ./joining
import ./readings

// The stretches that are done with make no difference to the rest, and nor does a finished frame.
proof fn the_past_is_forgotten(
  settings: Settings,
  done: [Stretch],
  rest: [Stretch],
  end: Int,
  at: Int,
  stop_sample: Int,
  other_stop: Int,
) {
  require is_readable(settings), are_separate(done + rest, end), 0 <= at <= rest.size
  require at == rest.size
    or stop_sample == other_stop
    or max(stop_sample, other_stop) < rest[at].start
  decreases rest.size - at
  claim due_from(settings, done + rest, end, done.size + at, stop_sample)
    == due_from(settings, rest, end, at, other_stop)

  if at < rest.size {
    spec joined = done + rest
    spec start = rest[at].start
    spec next_stop = stop_sample_of(settings, start)
    the_past_is_forgotten(settings, done, rest, end, at + 1, stop_sample, other_stop)
    the_past_is_forgotten(settings, done, rest, end, at + 1, next_stop, next_stop)
    prove bits_of(settings, joined, start) == bits_of(settings, rest, start)
  }
}

// Whether the first buffer's joined stretches, up to where they're held back, begin the whole
// recording's.
spec fn is_continued(joined: [Stretch], cut: Int, kept: Int, rest: [Stretch], end: Int) -> Bool {
  0 <= kept <= joined.size
    and cut <= end
    and are_separate(joined, cut)
    and are_separate(joined[..kept] + rest, end)
    and if kept < joined.size {
      rest.size > 0
        and rest[0].start == joined[kept].start
        and rest[0].length >= joined[kept].length
    } else {
      rest.size == 0 or rest[0].start >= cut
    }
}

spec fn held_from(joined: [Stretch], cut: Int, kept: Int) -> Int {
  if 0 <= kept < joined.size { joined[kept].start } else { cut }
}

// A stretch is only the first to be held back if the frame before it has stopped.
proof fn finished_frames_stop_first(
  settings: Settings,
  joined: [Stretch],
  cut: Int,
  at: Int,
  stop_sample: Int,
) {
  require is_readable(settings), are_separate(joined, cut), 0 <= at <= joined.size
  require not is_unfinished(settings, joined, cut, stop_sample)
  decreases joined.size - at

  spec kept = joined.size - due_from(settings, joined, cut, at, stop_sample).held_back.size

  claim at <= kept and stop_sample < held_from(joined, cut, kept)
  claim every i in at..kept { not reaches(settings, joined[i], cut) }
  claim kept == joined.size
    or joined[kept].length > settings.glitch_limit
    or end_of(joined[kept]) == cut

  if at < joined.size {
    spec next_stop = stop_sample_of(settings, joined[at].start)
    finished_frames_stop_first(settings, joined, cut, at + 1, stop_sample)
    if not is_unfinished(settings, joined, cut, next_stop) {
      finished_frames_stop_first(settings, joined, cut, at + 1, next_stop)
    }
  }
}

proof fn a_finished_frame_is_read_alike(
  settings: Settings,
  joined: [Stretch],
  cut: Int,
  kept: Int,
  rest: [Stretch],
  end: Int,
  start: Int,
) {
  spec whole = joined[..kept] + rest
  spec stop_sample = stop_sample_of(settings, start)

  require is_continued(joined, cut, kept, rest, end), stop_sample < held_from(joined, cut, kept)
  require every i in 0..kept { not reaches(settings, joined[i], cut) }
  require not awaits_spike_between_non_glitches(settings, joined, cut, stop_sample)
  require kept == joined.size
    or joined[kept].length > settings.glitch_limit
    or end_of(joined[kept]) == cut

  claim bits_of(settings, whole, start) == bits_of(settings, joined, start)
  claim not is_unfinished(settings, whole, end, stop_sample)

  prove every bit in 0..=stop_bit_of(settings.frame) {
    start + offset_of(settings, bit) <= stop_sample
  }
}

proof fn reading_resumes(
  settings: Settings,
  joined: [Stretch],
  cut: Int,
  kept: Int,
  rest: [Stretch],
  end: Int,
  at: Int,
  stop_sample: Int,
) {
  require is_readable(settings), is_continued(joined, cut, kept, rest, end), 0 <= at <= kept
  require not is_unfinished(settings, joined, cut, stop_sample)
  require due_from(settings, joined, cut, at, stop_sample).held_back.size == joined.size - kept
  require every i in 0..kept { not reaches(settings, joined[i], cut) }
  decreases kept - at
  claim due_from(settings, joined[..kept] + rest, end, at, stop_sample) == preceded(
    due_from(settings, rest, end, 0, no_frame_yet),
    due_from(settings, joined, cut, at, stop_sample).events,
  )

  finished_frames_stop_first(settings, joined, cut, at, stop_sample)
  if at == kept {
    the_past_is_forgotten(settings, joined[..kept], rest, end, 0, stop_sample, no_frame_yet)
    if at < joined.size {
      finished_frames_stop_first(settings, joined, cut, at + 1, stop_sample)
      spec next_stop = stop_sample_of(settings, joined[at].start)
      readings.held_back_is_a_tail(settings, joined, cut, at + 1, next_stop)
    }
  } else if opens_a_frame(settings, joined[at], stop_sample) {
    spec next_stop = stop_sample_of(settings, joined[at].start)
    finished_frames_stop_first(settings, joined, cut, at + 1, next_stop)
    a_finished_frame_is_read_alike(settings, joined, cut, kept, rest, end, joined[at].start)
    reading_resumes(settings, joined, cut, kept, rest, end, at + 1, next_stop)
  } else {
    reading_resumes(settings, joined, cut, kept, rest, end, at + 1, stop_sample)
  }
}

spec fn opens_a_frame(settings: Settings, stretch: Stretch, stop_sample: Int) -> Bool {
  stretch.length > settings.glitch_limit
    and not covers_frame(settings, stretch.length)
    and stretch.start > stop_sample
    and not is_within_half_a_bit(settings, stretch.length)
}

pub proof fn two_buffers_are_as_one(
  settings: Settings,
  first: [Stretch],
  cut: Int,
  second: [Stretch],
  end: Int,
) {
  require is_readable(settings), 0 <= cut <= end <= Int.max_value()
  require is_recording(first, cut), is_recording(second, end)
  require every stretch in second { stretch.start >= cut }

  spec due = due_from(settings, joined_stretches(settings, first), cut, 0, no_frame_yet)

  claim is_recording(due.held_back + second, end)
  claim due_from(settings, joined_stretches(settings, first + second), end, 0, no_frame_yet)
    == preceded(
      due_from(settings, joined_stretches(settings, due.held_back + second), end, 0, no_frame_yet),
      due.events,
    )

  spec joined = joined_stretches(settings, first)
  spec kept = joined.size - due.held_back.size
  joining.joining_leaves_nothing_to_join(settings, first, cut)
  readings.held_back_is_a_tail(settings, joined, cut, 0, no_frame_yet)
  finished_frames_stop_first(settings, joined, cut, 0, no_frame_yet)
  joining.joining_resumes(settings, first, cut, kept, second, end)
  joining.joining_leaves_nothing_to_join(settings, joined[kept..] + second, end)
  reading_resumes(
    settings,
    joined,
    cut,
    kept,
    joined_stretches(settings, joined[kept..] + second),
    end,
    0,
    no_frame_yet,
  )
}
