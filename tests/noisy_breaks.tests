// How read_frames joins a break that has spikes in it.
import ../lowline { Event, Refused, Samples, Settings, Stretch, classify }
import ./support/generators { Noise, SmallPort, Span }
import ./support/model { counted_frame_time }
import ./support/ports { console, ten_x }
import ./support/recordings { events_of, lows, read_in_buffers, reading_of }

test "a 250 ms break with spikes in it is logged once" {
  expect events_of([(0, 100_000), (100_001, 50), (100_052, 149_948)], 300_000, console)
    == [(0, :break(250_000))]

  forty_spikes: List<(Samples, Samples)> = List.filled_by(40, n => (n * 6000, 5999))
  expect events_of(forty_spikes + [(240_000, 10_000)], 300_000, console) == [(0, :break(250_000))]
}

test "the longest spike is the glitch limit" {
  expect events_of([(0, 100), (103, 100)]) == [(0, :break(203))]
  expect events_of([(0, 100), (104, 100)]) == [(0, :break(100)), (104, :break(100))]
  expect events_of([(0, 100), (101, 100)], 1000, Settings { ..ten_x, glitch_limit: 0 })
    == [(0, :break(100)), (101, :break(100))]
}

test "a break takes in pieces of any length, and a glitch takes in none" {
  expect events_of([(0, 100), (102, 2), (107, 20), (130, 1)]) == [(0, :break(131))]
  expect events_of([(0, 100), (103, 1), (107, 9)]) == [(0, :break(116))]
  expect events_of([(0, 100), (103, 0), (106, 10)]) == [(0, :break(100)), (106, :good(255))]
  expect events_of([(0, 100), (104, 2), (107, 20)]) == [(0, :break(100)), (107, :good(254))]
}

test "stretches shorter than a frame don't add up to a break, or join one that follows" {
  expect events_of([(0, 99), (100, 99)]) == [(0, :framing_error(0)), (100, :framing_error(0))]
  expect events_of([(0, 50), (51, 200), (252, 30)]) == [(0, :framing_error(0)), (51, :break(231))]
}

test "stretches that touch can make a break that takes in the next" {
  expect events_of([(0, 60), (60, 40), (101, 9)]) == [(0, :break(110))]
}

test "a byte after a noisy break is good" {
  expect events_of([(0, 100), (102, 50), (162, 40), (212, 20), (242, 10)])
    == [(0, :break(152)), (162, :good(72))]
}

test "a refusal counts a noisy break's pieces, and classify judges each alone" {
  expect reading_of([(0, 100), (101, 10), (110, 5)]) fails Refused {
    port: 1,
    reason: :misplaced_stretch(2),
  }

  expect classify(1, lows([(0, 100), (103, 100), (205, 20)]), _ => ten_x).verdicts
    == [:break, :break, :framing_error]
}

test "a break with any spikes in it is logged once, whole or in buffers" (
  port: SmallPort,
  pieces: Noise,
  size: Span,
) {
  settings = port.settings()
  var last_end = counted_frame_time(settings)
  var stretches = lows([(0, last_end)]), spike = 0
  for (high, low) in pieces {
    // A spike goes on past a piece of length 0.
    spike += high.samples() % (settings.glitch_limit - spike + 1)
    stretches.push(Stretch { start: last_end + spike, length: low.samples() })
    if low.samples() == 0 { continue }
    last_end += spike + low.samples()
    spike = 0
  }

  end = last_end + settings.glitch_limit + 1
  step = each(end, 1, size.samples() + 1)
  ends = List.filled_by(end.ceil_div(step), n => min((n + 1) * step, end))
  reading = read_in_buffers(stretches, ends, settings)
  expect reading.events == [Event { start: 0, kind: :break(last_end) }]
  expect reading.held_back == []
}
