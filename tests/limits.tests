// Recordings that read_frames misreads. README.md warns of each.
import ../lowline { Samples, Settings }
import ./support/ports { console, ten_x }
import ./support/recordings { events_of, events_of_h, hi, is_all_held_back }

test "a sender at a lower baud rate can give breaks and no errors" {
  enter_at_9600: List<(Samples, Samples)> = [(0, 105), (209, 104), (521, 417)]
  expect events_of(enter_at_9600, 1000, console)
    == [(0, :break(105)), (209, :break(104)), (521, :break(417))]
}

test "a recording that begins in mid-frame can be misread until the line goes idle" {
  // The recording misses the first stretch of "Hi", which is then sent again after a pause.
  again: List<(Samples, Samples)> = hi.map(((start, length)) => (start + 400, length))
  expect events_of(hi[1..] + again)
    == [(150, :good(42)), (250, :good(251)), (500, :good(72)), (600, :good(105))]
}

test "a stretch that's handed over only once it has ended is misread, and isn't refused" {
  expect events_of([(0, 10), (50, 60)]) == [(0, :framing_error(15))]
  expect events_of([(0, 10)], 100) == [(0, :good(255))]
  expect events_of([(50, 60)]) == [(50, :good(224))]
}

test "a held-back stretch that's kept after a lost buffer gives a good byte that nobody sent" {
  expect is_all_held_back([(100, 40)], 145)

  // The buffer from 145 to 400 is lost.
  next: List<(Samples, Samples)> = [(400, 40), (450, 20), (480, 10)]
  expect events_of(next) == [(400, :good(72))]
  expect events_of([(100, 40)] + next) == [(100, :good(248)), (400, :good(72))]
}

test "a spike early in a start bit can spoil a byte" {
  expect events_of_h([(100, 4), (105, 35)]) == [(100, :false_start), (105, :good(164))]
}

test "a byte that starts within the glitch limit of a break's end is misread" {
  expect events_of([(0, 100), (103, 40), (153, 20), (183, 10)])
    == [(0, :break(143)), (153, :good(250))]
  expect events_of([(0, 100), (104, 40), (154, 20), (184, 10)])
    == [(0, :break(100)), (104, :good(72))]
}

test "a glitch just after a break lengthens it, and can make it swallow a start bit" {
  expect events_of([(0, 130), (139, 40), (189, 20), (219, 10)])
    == [(0, :break(130)), (139, :good(72))]
  expect events_of([(0, 130), (133, 3), (139, 40), (189, 20), (219, 10)])
    == [(0, :break(179)), (189, :good(250))]
}

test "glitches that touch a zero byte count in its length, and can make it a break" {
  settings = Settings { ..ten_x, glitch_limit: 5 }
  expect events_of([(100, 90)], 1000, settings) == [(100, :good(0))]
  expect events_of([(95, 5), (100, 90), (190, 5)], 1000, settings) == [(95, :break(100))]
}
