// What read_frames holds back for the next buffer, and the open break.
import ../lowline { Event, Reading, Samples, Settings, Stretch, read_frames }
import ./support/ports { ten_x }
import ./support/recordings { events_of, is_all_held_back, lows, reading_of }

test "a frame that the end cuts is held back, and read with the next buffer" {
  expect reading_of([(100, 40), (150, 20), (180, 10), (200, 10), (220, 10)], 230) == Reading {
    frame_time: 100,
    events: [Event { start: 100, kind: :good(72) }],
    held_back: lows([(200, 10), (220, 10)]),
  }

  expect events_of([(200, 10), (220, 10), (230, 10), (250, 10), (280, 10)]) == [(200, :good(105))]
}

test "a frame whose last stretch is cut at the end is held back, and read with the next buffer" {
  expect is_all_held_back([(0, 10), (50, 50)], 100)
  expect events_of([(0, 10), (50, 50), (100, 10)]) == [(0, :framing_error(15))]
}

test "a frame is finished once the level at its stop sample is known" {
  expect is_all_held_back([(0, 10)], 95)
  expect events_of([(0, 10)], 96) == [(0, :good(255))]
  expect is_all_held_back([(0, 10), (94, 2)], 96)
  expect events_of([(0, 10), (94, 2)], 97) == [(0, :good(255))]
  expect is_all_held_back([(0, 10), (95, 2)], 97)
  expect reading_of([(0, 10), (96, 2)], 98).held_back == lows([(96, 2)])
}

test "what's held back is joined, and keeps its glitches" {
  expect reading_of([(0, 2), (10, 4), (14, 6), (30, 1), (40, 0)], 40).held_back
    == lows([(10, 10), (30, 1)])
}

test "a break that the end cuts is held back, and read with the next buffer" {
  expect is_all_held_back([(0, 60)], 60)
  expect events_of([(0, 60), (60, 60)]) == [(0, :break(120))]
  expect is_all_held_back([(0, 500)], 500, Stretch { start: 0, length: 500 })
}

test "a break is held back and open until the line has been high for longer than the glitch limit" {
  expect is_all_held_back([(0, 99)], 99)  // It isn't open until it covers a frame.
  expect is_all_held_back([(0, 100)], each(100..=103), Stretch { start: 0, length: 100 })
  expect events_of([(0, 100)], 104) == [(0, :break(100))]
  expect events_of([(0, 100)], 101, Settings { ..ten_x, glitch_limit: 0 }) == [(0, :break(100))]
}

test "a framing error or a false start isn't held back for a spike, as a break is" {
  expect events_of([(0, 99)], 100) == [(0, :framing_error(0))]
  expect events_of([(0, 5)], 6) == [(0, :false_start)]
}

test "a break that's cut in a spike is logged once, and is held back as one stretch" {
  expect reading_of([(0, 100), (102, 2)], 107).held_back == lows([(0, 104)])
  expect events_of([(0, 104), (107, 100)]) == [(0, :break(207))]
}

test "a frame that a held-back break begins in waits with it, and an earlier frame doesn't" {
  expect is_all_held_back([(0, 10), (95, 100)], 198, Stretch { start: 95, length: 100 })
  expect events_of([(0, 10), (95, 100)], 199) == [(0, :framing_error(255)), (95, :break(100))]
  expect reading_of([(0, 10), (96, 100)], 199) == Reading {
    frame_time: 100,
    events: [Event { start: 0, kind: :good(255) }],
    held_back: lows([(96, 100)]),
    open_break: Stretch { start: 96, length: 100 },
  }
}

test "a line that stays low is an open break, and gives its one event once it's over" {
  stuck: List<(Samples, Samples)> = [(0, 10), (50, 999_950)]
  expect reading_of(stuck, 1_000_000) == Reading {
    frame_time: 100,
    events: [],
    held_back: lows(stuck),
    open_break: Stretch { start: 50, length: 999_950 },
  }

  expect events_of(stuck + [(1_000_000, 50)], 1_001_000)
    == [(0, :framing_error(15)), (50, :break(1_000_000))]
}

test "an open break has its joined length" {
  so_far = Stretch { start: 0, length: 150 }
  expect reading_of([(0, 100), (102, 48)], 150)
    == Reading { frame_time: 100, events: [], held_back: [so_far], open_break: so_far }
}

test "one reading can have a finished break and an open one" {
  open = Stretch { start: 104, length: 100 }
  expect reading_of([(0, 100), (104, 100)], 204) == Reading {
    frame_time: 100,
    events: [Event { start: 0, kind: :break(100) }],
    held_back: [open],
    open_break: open,
  }
}

test "an open break grows with each buffer, and the frame that it began in waits for it" {
  // Each has its stretches, its end and the open break's length.
  buffers: List<(List<(Samples, Samples)>, Samples, Samples)> = [
    ([(0, 10), (50, 100)], 150, 100),
    ([(152, 48)], 200, 150),
    ([(203, 1)], 207, 154),
  ]

  var held_back = List<Stretch>()
  for (pairs, end, length) in buffers {
    reading = read_frames(1, held_back + lows(pairs), end, _ => ten_x)
    expect reading == Reading {
      frame_time: 100,
      events: [],
      held_back: lows([(0, 10), (50, length)]),
      open_break: Stretch { start: 50, length },
    }

    held_back = reading.held_back
  }

  expect read_frames(1, held_back, 208, _ => ten_x) == Reading {
    frame_time: 100,
    events: [Event { start: 0, kind: :framing_error(15) }, Event { start: 50, kind: :break(154) }],
    held_back: [],
  }
}
