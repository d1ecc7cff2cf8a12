// Why the break events are the joined stretches that are breaks, and only one break can be open.
import ../lowline {
  Event, Settings, Stretch, are_fully_joined, are_separate, covers_frame, due_from, end_of,
  is_readable, stop_sample_of,
}
import ./readings

pub spec fn break_of(stretch: Stretch) -> Event {
  Event { start: stretch.start, kind: :break(stretch.length) }
}

pub proof fn breaks_are_due(
  settings: Settings,
  joined: [Stretch],
  end: Int,
  at: Int,
  stop_sample: Int,
) {
  require is_readable(settings), 0 <= at <= joined.size
  decreases joined.size - at

  spec due = due_from(settings, joined, end, at, stop_sample)
  spec held_from = joined.size - due.held_back.size

  claim at <= held_from
  claim every i in at..held_from {
    if covers_frame(settings, joined[i].length) { due.events.has(break_of(joined[i])) }
  }

  claim every event in due.events {
    if event.kind is :break(_) {
      any i in at..held_from {
        event == break_of(joined[i]) and covers_frame(settings, joined[i].length)
      }
    }
  }
}

pub proof fn breaks_never_overlap(
  settings: Settings,
  joined: [Stretch],
  end: Int,
  at: Int,
  stop_sample: Int,
) {
  require is_readable(settings), are_separate(joined, end), 0 <= at <= joined.size
  decreases joined.size - at

  spec events = due_from(settings, joined, end, at, stop_sample).events

  claim every j in 0..events.size {
    every i in 0..j {
      if events[i].kind is :break(length) { events[i].start + length < events[j].start }
    }
  }

  if at < joined.size {
    spec next_stop = stop_sample_of(settings, joined[at].start)
    readings.events_are_in_order(settings, joined, end, at + 1, stop_sample)
    breaks_never_overlap(settings, joined, end, at + 1, stop_sample)
    breaks_never_overlap(settings, joined, end, at + 1, next_stop)
  }
}

// Of the stretches that are held back, only the last can be a break.
pub proof fn nothing_is_held_back_after_a_break(
  settings: Settings,
  joined: [Stretch],
  end: Int,
  at: Int,
  stop_sample: Int,
) {
  require is_readable(settings),
    are_separate(joined, end),
    are_fully_joined(settings, joined),
    0 <= at <= joined.size
  decreases joined.size - at

  spec held_from = joined.size - due_from(settings, joined, end, at, stop_sample).held_back.size

  claim at <= held_from
  claim every i in held_from..joined.size - 1 { not covers_frame(settings, joined[i].length) }

  if at < joined.size {
    prove every stretch in joined {
      if covers_frame(settings, stretch.length) {
        stop_sample_of(settings, stretch.start) < end_of(stretch)
      }
    }

    nothing_is_held_back_after_a_break(settings, joined, end, at + 1, stop_sample)
    nothing_is_held_back_after_a_break(
      settings,
      joined,
      end,
      at + 1,
      stop_sample_of(settings, joined[at].start),
    )
  }
}
