// Facts about joining stretches.
import ../lowline { Stretch, end_of, extended, is_line, is_recording, joined }

pub proof fn joins_into_a_line(stretches: [Stretch], end: Int) {
  require is_recording(stretches, end), end <= Int.max_value()
  decreases stretches.size

  spec line = joined(stretches)

  claim is_line(line, end) and (line.size == 0) == (stretches.size == 0)
  claim if stretches.size > 0 {
    line[0].start == stretches[0].start
      and end_of(line[line.size - 1]) == end_of(stretches[stretches.size - 1])
  }

  if stretches.size > 0 { joins_into_a_line(stretches[..stretches.size - 1], end) }
}

pub proof fn a_line_is_joined_already(line: [Stretch], end: Int) {
  require is_line(line, end)
  decreases line.size
  claim joined(line) == line

  if line.size > 0 { a_line_is_joined_already(line[..line.size - 1], end) }
}

// Later stretches can only change the last of a line, and only if they may touch it.
pub proof fn joining_resumes(first: [Stretch], cut: Int, kept: Int, second: [Stretch]) {
  spec line = joined(first)

  require is_line(line, cut), 0 <= kept <= line.size
  require kept < line.size or is_line(line, cut - 1)
  require every stretch in second { stretch.start >= cut }
  decreases second.size

  claim joined(first + second) == line[..kept] + joined(line[kept..] + second)

  if second.size == 0 {
    a_line_is_joined_already(line[kept..], cut)
  } else {
    spec fewer = second[..second.size - 1]
    joining_resumes(first, cut, kept, fewer)
  }
}

// Whether the two buffers have just the recording's stretches, of which one may be cut in two.
pub spec fn is_cut_into(whole: [Stretch], first: [Stretch], second: [Stretch]) -> Bool {
  if whole == first + second { return true }
  head = first.last() else return false
  tail = second.first() else return false
  end_of(head) == tail.start
    and end_of(tail) <= Int.max_value()
    and whole
      == first[..first.size - 1]
        + [Stretch { start: head.start, length: head.length + tail.length }]
        + second[1..]
}

pub proof fn joining_undoes_a_cut(whole: [Stretch], first: [Stretch], second: [Stretch]) {
  require is_cut_into(whole, first, second)
  decreases second.size
  claim joined(whole) == joined(first + second)

  if whole != first + second and second.size > 1 {
    joining_undoes_a_cut(whole[..whole.size - 1], first, second[..second.size - 1])
  }
}
