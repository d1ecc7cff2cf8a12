// Facts about every reading, whatever its events are.
import ../lowline { Settings, Stretch, are_separate, bits_of, due_from, is_readable }

pub proof fn earlier_stretches_are_not_read(settings: Settings, joined: [Stretch], at: Int) {
  require are_separate(joined, Int.max_value()), 0 <= at < joined.size
  claim bits_of(settings, joined[at..], joined[at].start)
    == bits_of(settings, joined, joined[at].start)
}

pub proof fn events_are_in_order(
  settings: Settings,
  joined: [Stretch],
  end: Int,
  at: Int,
  stop_sample: Int,
) {
  require is_readable(settings), are_separate(joined, end), 0 <= at <= joined.size
  decreases joined.size - at

  spec events = due_from(settings, joined, end, at, stop_sample).events

  claim every event in events { at < joined.size and event.start >= joined[at].start }
  claim every i in 1..events.size { events[i - 1].start < events[i].start }
}

pub proof fn events_begin_with_stretches(
  settings: Settings,
  joined: [Stretch],
  end: Int,
  at: Int,
  stop_sample: Int,
) {
  require is_readable(settings), 0 <= at <= joined.size
  decreases joined.size - at
  claim every event in due_from(settings, joined, end, at, stop_sample).events {
    any i in at..joined.size { event.start == joined[i].start }
  }
}

pub proof fn held_back_is_a_tail(
  settings: Settings,
  joined: [Stretch],
  end: Int,
  at: Int,
  stop_sample: Int,
) {
  require is_readable(settings), 0 <= at <= joined.size
  decreases joined.size - at

  spec held_back = due_from(settings, joined, end, at, stop_sample).held_back

  claim held_back.size <= joined.size - at and held_back == joined[joined.size - held_back.size..]
}
