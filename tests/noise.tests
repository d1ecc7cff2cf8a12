// On generated noise, read_frames agrees with the model, with classify, and with itself in buffers.
import ../lowline { Event, classify, read_frames }
import ./support/generators { Noise, SmallPort, Span, stretches_in }
import ./support/model { model_joined, model_reading }
import ./support/recordings { buffer_of, read_in_buffers }

test "noise is read as the model reads it, wherever the recording ends" (
  port: SmallPort,
  noise: Noise,
) {
  settings = port.settings()
  (stretches, last_end) = stretches_in(noise)
  ends = stretches.flat_map(low => [low.start, low.start + 1, low.start + low.length])
  for end in ends + List.filled_by(12, n => last_end + n * n) {
    buffer = buffer_of(stretches, 0, end)
    expect read_frames(1, buffer, end, _ => settings) == model_reading(buffer, end, settings)
  }
}

test "the break events are the joined stretches, not held back, that classify calls breaks" (
  port: SmallPort,
  noise: Noise,
  idle: Span,
) {
  settings = port.settings()
  (stretches, last_end) = stretches_in(noise)
  end = last_end + idle.samples()
  reading = read_frames(1, stretches, end, _ => settings)
  breaks = model_joined(stretches, end, settings)
    .filter(low => not reading.held_back.has(low))
    .filter(low => classify(1, [low], _ => settings).verdicts == [:break])
  expect reading.events.filter(event => event.kind is :break(_))
    == breaks.map(low => Event { start: low.start, kind: :break(low.length) })
}

test "noise that's read in buffers of any size gives what it does whole" (
  port: SmallPort,
  noise: Noise,
  idle: Span,
  sizes: List<Span>,
) {
  settings = port.settings()
  (stretches, last_end) = stretches_in(noise)
  end = last_end + idle.samples()
  whole = read_frames(1, stretches, end, _ => settings)
  cuts = List.filled_by(sizes.size, n => sizes[..=n].sum(size => size.samples()))
  expect read_in_buffers(stretches, cuts.filter(cut => cut <= end) + [end], settings) == whole
  expect read_in_buffers(stretches, List.filled_by(end + 1, cut => cut), settings) == whole
}
