// How read_frames reads a frame that has spikes in it.
import ../lowline { Event, EventKind, Reading, Samples, Settings, Stretch, read_frames }
import ./support/generators { SmallPort }
import ./support/ports { seven_bits, ten_x }
import ./support/recordings { events_of, events_of_h, is_all_held_back, lows, reading_of }
import ./support/sender { Phase, recording_of }

test "a data bit that's read in a spike is low" {
  expect events_of_h([(100, 15), (116, 24)]) == [(100, :good(72))]
  expect events_of_h([(100, 14), (117, 23)]) == [(100, :good(72))]
  expect events_of_h([(100, 35), (136, 4)]) == [(100, :good(72))]
}

test "a data bit is high in high line that outlasts a spike, or in a spike next to a glitch" {
  expect events_of_h([(100, 15), (116, 24)], Settings { ..ten_x, glitch_limit: 0 })
    == [(100, :good(73))]
  expect events_of_h([(100, 14), (118, 22)]) == [(100, :good(73))]
  expect events_of_h([(100, 35), (137, 3)]) == [(100, :good(76))]
  expect events_of_h([(100, 10), (112, 3), (116, 24)]) == [(100, :good(73))]
  expect events_of_h([(100, 14), (115, 1), (117, 23)]) == [(100, :good(73))]
}

test "a parity bit that's read in a spike is low" {
  two_ones: List<(Samples, Samples)> = [(0, 9), (17, 44), (69, 4), (74, 4)]
  expect events_of(two_ones, 1000, seven_bits(:even)) == [(0, :good(65))]
  expect events_of(two_ones, 1000, seven_bits(:odd)) == [(0, :parity_error(65))]
}

test "a spike is no stop bit" {
  expect events_of([(0, 95), (96, 250_000)], 300_000)
    == [(0, :framing_error(0)), (96, :break(250_000))]
  expect events_of([(0, 95), (96, 95), (192, 95)])
    == [(0, :framing_error(0)), (96, :framing_error(0)), (192, :good(0))]
  expect events_of([(0, 95), (98, 95)]) == [(0, :framing_error(0)), (98, :good(0))]
  expect events_of([(0, 95), (99, 95)]) == [(0, :good(0)), (99, :good(0))]
}

test "of ten stretches that are one sample apart, only the last is a good zero" {
  expect events_of(List.filled_by(10, n => (96 * n, 95))).map(((_, kind)) => kind)
    == List.filled(9, EventKind.framing_error(0)) + [:good(0)]
}

test "a frame waits while its stop bit could still turn out to be a spike" {
  expect is_all_held_back([(0, 95)], 98)
  expect events_of([(0, 95)], 99) == [(0, :good(0))]
  expect is_all_held_back([(0, 95), (96, 3)], 99)
  expect events_of([(0, 95), (96, 3)], 100) == [(0, :good(0))]
  expect reading_of([(0, 95), (96, 4)], 100) == Reading {
    frame_time: 100,
    events: [Event { start: 0, kind: :framing_error(0) }],
    held_back: lows([(96, 4)]),
  }
}

// Returns the stretches with this spike cut out of one, unless it would leave a glitch, or cut a
// frame's first stretch down to a false start.
fn with_spike(
  stretches: [Stretch],
  spike: Stretch,
  frames: [Event],
  settings: Settings,
) -> List<Stretch> {
  stretches.flat_map(low => {
    before = spike.start - low.start
    after = low.length - before - spike.length
    is_early = frames.any(frame => frame.start == low.start)
      and 2 * before * settings.baud_rate <= settings.sample_rate
    if is_early or min(before, after) <= settings.glitch_limit { return [low] }
    lows([(low.start, before), (spike.start + spike.length, after)])
  })
}

test "spikes in a frame's low bits never change it, one at a time or all together" (
  port: SmallPort,
  first: u16,
  second: u16,
  phase: Phase,
  width: u8,
) {
  settings = port.settings()
  values = [Int(first), 0, Int(second)].map(value => value % (1 << port.data_bits))
  clean = recording_of(values, settings, each(98, 102), phase)
  sent = read_frames(1, clean, 1000, _ => settings)
  expect sent.events.map(event => event.kind) == values.map(value => EventKind.good(value))

  var noisy = copy clean
  for start in 0..4 * sent.frame_time {
    spike = Stretch {
      start,
      length: settings.glitch_limit - Int(width) % max(settings.glitch_limit, 1),
    }

    expect read_frames(1, with_spike(clean, spike, sent.events, settings), 1000, _ => settings)
      == sent
    noisy = with_spike(noisy, spike, sent.events, settings)
  }

  expect read_frames(1, noisy, 1000, _ => settings) == sent
}
