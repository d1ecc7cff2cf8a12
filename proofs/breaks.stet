// Why the events are in order, and the break events are the line's breaks.
import ../lowline {
  Event, Settings, Stretch, covers_frame, due_from, is_apart, is_line, is_readable, offset_of,
  stop_bit_of,
}

pub proof fn events_are_in_order(
  settings: Settings,
  line: [Stretch],
  end: Int,
  at: Int,
  stop_sample: Int,
) {
  require is_readable(settings), is_line(line, end), 0 <= at <= line.size
  decreases line.size - at

  spec events = due_from(settings, line, end, at, stop_sample).events

  claim every event in events { at < line.size and event.start >= line[at].start }
  claim every i in 1..events.size { events[i - 1].start < events[i].start }
}

pub proof fn held_back_is_a_tail(
  settings: Settings,
  line: [Stretch],
  end: Int,
  at: Int,
  stop_sample: Int,
) {
  require is_readable(settings), 0 <= at <= line.size
  decreases line.size - at

  spec held_back = due_from(settings, line, end, at, stop_sample).held_back

  claim held_back.size <= line.size - at and held_back == line[line.size - held_back.size..]
}

pub proof fn breaks_are_due(
  settings: Settings,
  line: [Stretch],
  end: Int,
  at: Int,
  stop_sample: Int,
) {
  require is_readable(settings), 0 <= at <= line.size
  decreases line.size - at

  spec due = due_from(settings, line, end, at, stop_sample)
  spec held_from = line.size - due.held_back.size

  claim at <= held_from
  claim every i in at..held_from {
    if covers_frame(settings, line[i].length) { due.events.has(break_of(line[i])) }
  }

  claim every event in due.events {
    if event.kind is :break(_) {
      any i in at..held_from {
        event == break_of(line[i]) and covers_frame(settings, line[i].length)
      }
    }
  }
}

pub spec fn break_of(stretch: Stretch) -> Event {
  Event { start: stretch.start, kind: :break(stretch.length) }
}

// Of the stretches that are held back, only the last can be a break.
pub proof fn nothing_is_held_back_after_a_break(
  settings: Settings,
  line: [Stretch],
  end: Int,
  at: Int,
  stop_sample: Int,
) {
  require is_readable(settings), is_line(line, end), is_apart(settings, line), 0 <= at <= line.size
  decreases line.size - at

  spec held_from = line.size - due_from(settings, line, end, at, stop_sample).held_back.size

  claim at <= held_from
  claim every i in held_from..line.size - 1 { not covers_frame(settings, line[i].length) }

  if at < line.size {
    spec stop_offset = offset_of(settings, stop_bit_of(settings.frame))
    prove every stretch in line {
      if covers_frame(settings, stretch.length) { stop_offset < stretch.length }
    }

    nothing_is_held_back_after_a_break(settings, line, end, at + 1, stop_sample)
    nothing_is_held_back_after_a_break(settings, line, end, at + 1, line[at].start + stop_offset)
  }
}
