// Why the events are in order, and the break events are the joined stretches that are breaks.
import ../lowline {
  Event, Settings, Stretch, are_fully_joined, are_separate, covers_frame, due_from, end_of,
  is_readable, stop_sample_of,
}

pub proof fn events_are_in_order(
  settings: Settings,
  joined: [Stretch],
  end: Int,
  at: Int,
  stop_sample: Int,
) {
  require is_readable(settings), are_separate(joined, end), 0 <= at <= joined.size
  decreases joined.size - at

  spec events = due_from(settings, joined, end, at, stop_sample).events

  claim every event in events { at < joined.size and event.start >= joined[at].start }
  claim every i in 1..events.size { events[i - 1].start < events[i].start }
}

pub proof fn held_back_is_a_tail(
  settings: Settings,
  joined: [Stretch],
  end: Int,
  at: Int,
  stop_sample: Int,
) {
  require is_readable(settings), 0 <= at <= joined.size
  decreases joined.size - at

  spec held_back = due_from(settings, joined, end, at, stop_sample).held_back

  claim held_back.size <= joined.size - at and held_back == joined[joined.size - held_back.size..]
}

pub proof fn breaks_are_due(
  settings: Settings,
  joined: [Stretch],
  end: Int,
  at: Int,
  stop_sample: Int,
) {
  require is_readable(settings), 0 <= at <= joined.size
  decreases joined.size - at

  spec due = due_from(settings, joined, end, at, stop_sample)
  spec held_from = joined.size - due.held_back.size

  claim at <= held_from
  claim every i in at..held_from {
    if covers_frame(settings, joined[i].length) { due.events.has(break_of(joined[i])) }
  }

  claim every event in due.events {
    if event.kind is :break(_) {
      any i in at..held_from {
        event == break_of(joined[i]) and covers_frame(settings, joined[i].length)
      }
    }
  }
}

pub spec fn break_of(stretch: Stretch) -> Event {
  Event { start: stretch.start, kind: :break(stretch.length) }
}

// Of the stretches that are held back, only the last can be a break.
pub proof fn nothing_is_held_back_after_a_break(
  settings: Settings,
  joined: [Stretch],
  end: Int,
  at: Int,
  stop_sample: Int,
) {
  require is_readable(settings),
    are_separate(joined, end),
    are_fully_joined(settings, joined),
    0 <= at <= joined.size
  decreases joined.size - at

  spec held_from = joined.size - due_from(settings, joined, end, at, stop_sample).held_back.size

  claim at <= held_from
  claim every i in held_from..joined.size - 1 { not covers_frame(settings, joined[i].length) }

  if at < joined.size {
    prove every stretch in joined {
      if covers_frame(settings, stretch.length) {
        stop_sample_of(settings, stretch.start) < end_of(stretch)
      }
    }

    nothing_is_held_back_after_a_break(settings, joined, end, at + 1, stop_sample)
    nothing_is_held_back_after_a_break(
      settings,
      joined,
      end,
      at + 1,
      stop_sample_of(settings, joined[at].start),
    )
  }
}
