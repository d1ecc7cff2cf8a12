// What read_frames makes of stretches of length 0.
import ../lowline { Refused, classify }
import ./support/ports { ten_x }
import ./support/recordings { events_of, events_of_h, lows, reading_of }

test "a stretch of length 0 doesn't join two breaks, or lengthen one" {
  expect events_of([(0, 100), (103, 0), (106, 100)]) == [(0, :break(100)), (106, :break(100))]
  expect events_of([(0, 100), (103, 0)]) == [(0, :break(100))]
}

test "a stretch of length 0 isn't held back, or taken for a glitch next to a spike" {
  expect events_of([(1000, 0)]) == []
  expect events_of_h([(100, 15), (115, 0), (116, 24)]) == [(100, :good(72))]
  expect events_of_h([(100, 14), (115, 0), (117, 23)]) == [(100, :good(72))]
}

test "a stretch of length 0 can be misplaced, counts in a position, and is a glitch to classify" {
  expect reading_of([(0, 10), (5, 0)]) fails Refused { port: 1, reason: :misplaced_stretch(1) }
  expect reading_of([(0, 0), (0, 10), (9, 10)]) fails Refused {
    port: 1,
    reason: :misplaced_stretch(2),
  }

  expect reading_of([(10, 0), (5, 10)]) fails Refused { port: 1, reason: :misplaced_stretch(1) }
  expect classify(1, lows([(103, 0)]), _ => ten_x).verdicts == [:glitch]
}
