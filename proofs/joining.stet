// Facts about joining stretches.
import ../lowline {
  Settings, Stretch, are_fully_joined, are_separate, end_of, is_covered, is_recording,
  joined_stretches, merged_into_last, reaches, runs_of, with_breaks_bridged,
}

pub proof fn runs_are_separate(stretches: [Stretch], end: Int) {
  require is_recording(stretches, end), end <= Int.max_value()
  decreases stretches.size

  spec runs = runs_of(stretches)

  claim are_separate(runs, end)
  claim if runs.size > 0 {
    stretches.size > 0
      and stretches[0].start <= runs[0].start
      and end_of(runs[runs.size - 1]) <= end_of(stretches[stretches.size - 1])
  }

  claim if stretches.size > 0 and stretches[0].length > 0 {
    runs.size > 0 and runs[0].start == stretches[0].start and runs[0].length >= stretches[0].length
  }

  if stretches.size > 0 { runs_are_separate(stretches[..stretches.size - 1], end) }
}

pub proof fn bridging_leaves_nothing_to_join(settings: Settings, runs: [Stretch], end: Int) {
  require are_separate(runs, end), end <= Int.max_value()
  decreases runs.size

  spec joined = with_breaks_bridged(settings, runs)

  claim are_separate(joined, end)
    and are_fully_joined(settings, joined)
    and (joined.size == 0) == (runs.size == 0)
  claim if runs.size > 0 {
    joined[0].start == runs[0].start
      and joined[0].length >= runs[0].length
      and end_of(joined[joined.size - 1]) == end_of(runs[runs.size - 1])
      and joined[joined.size - 1].length >= runs[runs.size - 1].length
  }

  if runs.size > 0 {
    bridging_leaves_nothing_to_join(settings, runs[..runs.size - 1], end)
  }
}

pub proof fn separate_stretches_are_runs(stretches: [Stretch], end: Int) {
  require are_separate(stretches, end)
  decreases stretches.size
  claim runs_of(stretches) == stretches

  if stretches.size > 0 {
    separate_stretches_are_runs(stretches[..stretches.size - 1], end)
  }
}

pub proof fn bridging_again_changes_nothing(settings: Settings, joined: [Stretch]) {
  require are_fully_joined(settings, joined)
  decreases joined.size
  claim with_breaks_bridged(settings, joined) == joined

  if joined.size > 0 {
    bridging_again_changes_nothing(settings, joined[..joined.size - 1])
  }
}

pub proof fn joining_leaves_nothing_to_join(settings: Settings, stretches: [Stretch], end: Int) {
  require is_recording(stretches, end), end <= Int.max_value()

  spec joined = joined_stretches(settings, stretches)

  claim are_separate(joined, end) and are_fully_joined(settings, joined)
  claim if joined.size > 0 { stretches.size > 0 and stretches[0].start <= joined[0].start }
  claim if stretches.size > 0 and stretches[0].length > 0 {
    joined.size > 0
      and joined[0].start == stretches[0].start
      and joined[0].length >= stretches[0].length
  }

  runs_are_separate(stretches, end)
  bridging_leaves_nothing_to_join(settings, runs_of(stretches), end)
}

// The rules join in two passes, and the code does both in one.
pub proof fn one_pass_is_enough(settings: Settings, stretches: [Stretch], end: Int) {
  require is_recording(stretches, end), end <= Int.max_value(), stretches.size > 0

  spec joined = joined_stretches(settings, stretches[..stretches.size - 1])
  spec next = stretches[stretches.size - 1]

  claim joined_stretches(settings, stretches)
    == if next.length == 0 {
      joined
    } else if joined.last() is some(last) and reaches(settings, last, next.start) {
      merged_into_last(joined, next)
    } else {
      joined + [next]
    }

  spec fewer = stretches[..stretches.size - 1]
  spec runs = runs_of(fewer)
  runs_are_separate(fewer, end)
  bridging_leaves_nothing_to_join(settings, runs, end)
}

// Later stretches can only change the last joined one, and only if it reaches the cut.
pub proof fn joining_resumes(
  settings: Settings,
  first: [Stretch],
  cut: Int,
  kept: Int,
  second: [Stretch],
  end: Int,
) {
  spec joined = joined_stretches(settings, first)

  require is_recording(first, cut), is_recording(second, end), cut <= end <= Int.max_value()
  require 0 <= kept <= joined.size, every i in 0..kept { not reaches(settings, joined[i], cut) }
  require every stretch in second { stretch.start >= cut }
  decreases second.size

  claim joined_stretches(settings, first + second)
    == joined[..kept] + joined_stretches(settings, joined[kept..] + second)

  joining_leaves_nothing_to_join(settings, first, cut)
  if second.size == 0 {
    separate_stretches_are_runs(joined[kept..], cut)
    bridging_again_changes_nothing(settings, joined[kept..])
  } else {
    spec fewer = second[..second.size - 1]
    joining_resumes(settings, first, cut, kept, fewer, end)
    one_pass_is_enough(settings, first + second, end)
    one_pass_is_enough(settings, joined[kept..] + second, end)
  }
}

// Whether the two buffers have just the recording's stretches, of which one may be cut in two.
pub spec fn is_cut_into(whole: [Stretch], first: [Stretch], second: [Stretch]) -> Bool {
  if whole == first + second { return true }
  head = first.last() else return false
  tail = second.first() else return false
  end_of(head) == tail.start
    and end_of(tail) <= Int.max_value()
    and whole
      == first[..first.size - 1]
        + [Stretch { start: head.start, length: head.length + tail.length }]
        + second[1..]
}

pub proof fn joining_undoes_a_cut(whole: [Stretch], first: [Stretch], second: [Stretch]) {
  require is_cut_into(whole, first, second)
  decreases second.size
  claim runs_of(whole) == runs_of(first + second)

  if whole != first + second and second.size > 1 {
    joining_undoes_a_cut(whole[..whole.size - 1], first, second[..second.size - 1])
  }
}

proof fn joining_keeps_a_low_sample(stretches: [Stretch], end: Int, sample: Int) {
  require is_recording(stretches, end), end <= Int.max_value(), is_covered(stretches, sample)
  decreases stretches.size
  claim is_covered(runs_of(stretches), sample)

  spec fewer = stretches[..stretches.size - 1]
  if is_covered(fewer, sample) { joining_keeps_a_low_sample(fewer, end, sample) }
}

pub proof fn low_samples_make_one_run(stretches: [Stretch], end: Int, from: Int, to: Int) {
  require is_recording(stretches, end), end <= Int.max_value(), from < to
  require every sample in from..to { is_covered(stretches, sample) }
  claim any run in runs_of(stretches) { run.start <= from and to <= end_of(run) }

  spec runs = runs_of(stretches)
  runs_are_separate(stretches, end)
  prove every i in 0..runs.size {
    if runs[i].start <= from < end_of(runs[i]) { to <= end_of(runs[i]) }
  } by {
    if end_of(runs[i]) < to { joining_keeps_a_low_sample(stretches, end, end_of(runs[i])) }
  }
}

pub proof fn joining_leaves_out_length_0(stretches: [Stretch], end: Int) {
  require is_recording(stretches, end)
  decreases stretches.size

  spec others = stretches.filter(stretch => stretch.length > 0)

  claim runs_of(others) == runs_of(stretches) and is_recording(others, end)

  if stretches.last() is some(last) {
    joining_leaves_out_length_0(stretches[..stretches.size - 1], last.start)
  }
}
