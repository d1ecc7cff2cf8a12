// Lemmas for the claims in frames.stet.

part of lowline

proof fn earlier_stretches_are_not_read(settings: Settings, line: [Stretch], at: Int) {
  require is_line(line, Int.max_value()), 0 <= at < line.size
  claim bits_of(settings, line[at..], line[at].start) == bits_of(settings, line, line[at].start)
}

// The rules join in two passes, and the code does both in one.
pub proof fn one_pass_is_enough(settings: Settings, stretches: [Stretch], end: Int) {
  require is_recording(stretches, end), end <= Int.max_value(), stretches.size > 0

  spec line = joined_stretches(settings, stretches[..stretches.size - 1])
  spec next = stretches[stretches.size - 1]

  claim joined_stretches(settings, stretches)
    == if next.length == 0 {
      line
    } else if line.last() is some(last) and reaches(settings, last, next.start) {
      merged_into_last(line, next)
    } else {
      line + [next]
    }

  spec fewer = stretches[..stretches.size - 1]
  spec runs = runs_of(fewer)
  joins_into_a_line(fewer, end)
  bridges_into_a_line(settings, runs, end)
}

pub proof fn bridges_into_a_line(settings: Settings, runs: [Stretch], end: Int) {
  require is_line(runs, end), end <= Int.max_value()
  decreases runs.size

  spec line = with_breaks_bridged(settings, runs)

  claim is_line(line, end) and is_apart(settings, line) and (line.size == 0) == (runs.size == 0)
  claim if runs.size > 0 {
    line[0].start == runs[0].start
      and line[0].length >= runs[0].length
      and end_of(line[line.size - 1]) == end_of(runs[runs.size - 1])
      and line[line.size - 1].length >= runs[runs.size - 1].length
  }

  if runs.size > 0 { bridges_into_a_line(settings, runs[..runs.size - 1], end) }
}

pub proof fn joins_into_a_line(stretches: [Stretch], end: Int) {
  require is_recording(stretches, end), end <= Int.max_value()
  decreases stretches.size

  spec line = runs_of(stretches)

  claim is_line(line, end)
  claim if line.size > 0 {
    stretches.size > 0
      and stretches[0].start <= line[0].start
      and end_of(line[line.size - 1]) <= end_of(stretches[stretches.size - 1])
  }

  claim if stretches.size > 0 and stretches[0].length > 0 {
    line.size > 0 and line[0].start == stretches[0].start and line[0].length >= stretches[0].length
  }

  if stretches.size > 0 { joins_into_a_line(stretches[..stretches.size - 1], end) }
}
