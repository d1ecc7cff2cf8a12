// Short ways to write a recording and to read it. A stretch is written as (start, length).
import ../../lowline { EventKind, Reading, Samples, Settings, Stretch, read_frames }
import ./ports { ten_x }

pub fn lows(pairs: [(Samples, Samples)]) -> List<Stretch> {
  pairs.map(((start, length)) => Stretch { start, length })
}

pub fn stretches_of(lengths: [Samples]) -> List<Stretch> {
  lengths.map(length => Stretch { start: 0, length })
}

// The text "Hi" on ten_x, starting at 100.
pub const hi: List<(Samples, Samples)> = [
  (100, 40),
  (150, 20),
  (180, 10),
  (200, 10),
  (220, 20),
  (250, 10),
  (280, 10),
]

pub fn reading_of(
  pairs: [(Samples, Samples)],
  end: Samples = 1000,
  settings: Settings = ten_x,
) -> Reading {
  read_frames(1, lows(pairs), end, _ => settings)
}

// Returns each event's start and kind, and expects that nothing is held back.
pub fn events_of(
  pairs: [(Samples, Samples)],
  end: Samples = 1000,
  settings: Settings = ten_x,
) -> List<(Samples, EventKind)> {
  reading = reading_of(pairs, end, settings)
  expect reading.held_back == [] and reading.open_break is none
  reading.events.map(event => (event.start, event.kind))
}

// Returns the events of an "H" at 100, whose first four low bits were recorded as these stretches.
pub fn events_of_h(
  pieces: [(Samples, Samples)],
  settings: Settings = ten_x,
) -> List<(Samples, EventKind)> {
  events_of(pieces + [(150, 20), (180, 10)], 1000, settings)
}

pub fn is_all_held_back(
  pairs: [(Samples, Samples)],
  end: Samples,
  open_break: Stretch? = none,
) -> Bool {
  reading_of(pairs, end)
    == Reading { frame_time: 100, events: [], held_back: lows(pairs), open_break }
}

// Returns the parts of the stretches that lie in a buffer, as a tool would record them.
pub fn buffer_of(stretches: [Stretch], from: Samples, end: Samples) -> List<Stretch> {
  var buffer = List<Stretch>()
  for stretch in stretches {
    start = max(stretch.start, from)
    length = min(stretch.start + stretch.length, end) - start
    if length > 0 or (stretch.length == 0 and length == 0) {
      buffer.push(Stretch { start, length })
    }
  }

  buffer
}

// Reads a recording in buffers with these ends, and returns all of their events as one reading.
pub fn read_in_buffers(stretches: [Stretch], ends: [Int], settings: Settings) -> Reading {
  var total = read_frames(1, [], 0, _ => settings), from: Samples = 0
  for end in ends {
    reading = read_frames(1, total.held_back + buffer_of(stretches, from, end), end, _ => settings)
    total = Reading { ..reading, events: total.events + reading.events }
    from = end
  }

  total
}
