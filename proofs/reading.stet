// Lemmas for the claims in frames.stet.

part of lowline

proof fn earlier_stretches_are_not_read(settings: Settings, joined: [Stretch], at: Int) {
  require are_separate(joined, Int.max_value()), 0 <= at < joined.size
  claim bits_of(settings, joined[at..], joined[at].start)
    == bits_of(settings, joined, joined[at].start)
}

// The rules join in two passes, and the code does both in one.
pub proof fn one_pass_is_enough(settings: Settings, stretches: [Stretch], end: Int) {
  require is_recording(stretches, end), end <= Int.max_value(), stretches.size > 0

  spec joined = joined_stretches(settings, stretches[..stretches.size - 1])
  spec next = stretches[stretches.size - 1]

  claim joined_stretches(settings, stretches)
    == if next.length == 0 {
      joined
    } else if joined.last() is some(last) and reaches(settings, last, next.start) {
      merged_into_last(joined, next)
    } else {
      joined + [next]
    }

  spec fewer = stretches[..stretches.size - 1]
  spec runs = runs_of(fewer)
  runs_are_separate(fewer, end)
  bridging_leaves_nothing_to_join(settings, runs, end)
}

pub proof fn bridging_leaves_nothing_to_join(settings: Settings, runs: [Stretch], end: Int) {
  require are_separate(runs, end), end <= Int.max_value()
  decreases runs.size

  spec joined = with_breaks_bridged(settings, runs)

  claim are_separate(joined, end)
    and are_fully_joined(settings, joined)
    and (joined.size == 0) == (runs.size == 0)
  claim if runs.size > 0 {
    joined[0].start == runs[0].start
      and joined[0].length >= runs[0].length
      and end_of(joined[joined.size - 1]) == end_of(runs[runs.size - 1])
      and joined[joined.size - 1].length >= runs[runs.size - 1].length
  }

  if runs.size > 0 {
    bridging_leaves_nothing_to_join(settings, runs[..runs.size - 1], end)
  }
}

pub proof fn runs_are_separate(stretches: [Stretch], end: Int) {
  require is_recording(stretches, end), end <= Int.max_value()
  decreases stretches.size

  spec runs = runs_of(stretches)

  claim are_separate(runs, end)
  claim if runs.size > 0 {
    stretches.size > 0
      and stretches[0].start <= runs[0].start
      and end_of(runs[runs.size - 1]) <= end_of(stretches[stretches.size - 1])
  }

  claim if stretches.size > 0 and stretches[0].length > 0 {
    runs.size > 0 and runs[0].start == stretches[0].start and runs[0].length >= stretches[0].length
  }

  if stretches.size > 0 { runs_are_separate(stretches[..stretches.size - 1], end) }
}
