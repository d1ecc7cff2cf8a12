// A slow model of the frame time and of read_frames. It calls none of the package's code, so that
// one slip can't change both.
import ../../lowline { Event, EventKind, Reading, Samples, Settings, Stretch }
import ./sender { levels_of }

// Counts out the frame one sample at a time, in ticks that divide both a sample and half a bit.
pub fn counted_frame_time(settings: Settings) -> Int {
  bit = 2 * settings.sample_rate
  var ticks_left = bit + settings.frame.data_bits * bit, samples = 0
  if settings.frame.parity != :no_parity { ticks_left += bit }
  ticks_left += match settings.frame.stop_bits {
    :one => bit
    :one_and_a_half => bit + bit / 2
    :two => bit + bit
  }

  while ticks_left > 0 {
    ticks_left -= 2 * settings.baud_rate
    samples += 1
  }

  samples
}

// Marks each low sample, and returns the runs of marks.
fn model_runs(stretches: [Stretch], end: Samples) -> List<Stretch> {
  var is_marked = List.filled(end + 1, false), runs = List<Stretch>(), run = 0
  for Stretch { start, length } in stretches {
    for mark in start..start + length { is_marked[mark] = true }
  }

  for mark in 0..is_marked.size {
    if run > 0 and not is_marked[mark] { runs.push(Stretch { start: mark - run, length: run }) }
    run = if is_marked[mark] { run + 1 } else { 0 }
  }

  runs
}

// Fills in a spike that follows a break, and starts again, until there's none left.
pub fn model_joined(stretches: [Stretch], end: Samples, settings: Settings) -> List<Stretch> {
  runs = model_runs(stretches, end)
  for i in 1..runs.size {
    start = runs[i - 1].start + runs[i - 1].length
    high = Stretch { start, length: runs[i].start - start }
    if runs[i - 1].length >= counted_frame_time(settings) and high.length <= settings.glitch_limit {
      return model_joined(runs + [high], end, settings)
    }
  }

  runs
}

// Returns the samples of each spike that lies between two stretches that aren't glitches.
fn model_spikes(stretches: [Stretch], end: Samples, settings: Settings) -> List<Int> {
  joined = model_joined(stretches, end, settings)
  var samples = List<Int>()
  for i in 1..joined.size {
    from = joined[i - 1].start + joined[i - 1].length
    if joined[i].start - from
        <= settings.glitch_limit
        < min(joined[i - 1].length, joined[i].length) {
      for sample in from..joined[i].start { samples.push(sample) }
    }
  }

  samples
}

// Gives every event as if the line stayed high after the end, and then drops the unfinished ones.
pub fn model_reading(stretches: [Stretch], end: Samples, settings: Settings) -> Reading {
  Settings { sample_rate, baud_rate, frame, glitch_limit } = settings
  frame_time = counted_frame_time(settings)
  joined = model_joined(stretches, end, settings)
  kept = joined.filter(stretch => stretch.length > glitch_limit)
  cut = joined
    .filter(low => {
      high = end - (low.start + low.length)
      high == 0 or (low.length >= frame_time and high <= glitch_limit)
    })
    .map(low => low.start)

  // If any later samples would make another spike, then going low at once and staying low would.
  spikes = model_spikes(stretches, end, settings)
  later = Stretch { start: end, length: glitch_limit + 1 }
  undecided = model_spikes(stretches + [later], end + later.length, settings)
    .filter(sample => not spikes.has(sample))

  var events = List<Event>(), unfinished = copy cut, stop_samples = List<Int>()
  for Stretch { start, length } in kept {
    if length >= frame_time {
      events.push(Event { start, kind: :break(length) })
      continue
    }

    if stop_samples.last() is some(stop_sample) and start <= stop_sample { continue }
    if 2 * length * baud_rate <= sample_rate {
      events.push(Event { start, kind: :false_start })
      continue
    }

    samples = List.filled_by(
      levels_of(0, frame).size,
      bit => start + (2 * bit + 1) * sample_rate / (2 * baud_rate),
    )
    levels = samples.map(sample => {
      not (spikes.has(sample) or kept.any(low => low.start <= sample < low.start + low.length))
    })

    var value = 0
    for bit in reverse 1..=frame.data_bits {
      value = 2 * value + if levels[bit] { 1 } else { 0 }
    }

    kind: EventKind = if levels.last() == false {
      :framing_error(value)
    } else if levels != levels_of(value, frame) {
      :parity_error(value)
    } else {
      :good(value)
    }

    events.push(Event { start, kind })
    stop_sample = samples[samples.size - 1]
    stop_samples.push(stop_sample)
    if stop_sample >= end or cut.any(from => stop_sample >= from) or undecided.has(stop_sample) {
      unfinished.push(start)
    }
  }

  held_from = unfinished.min() else Int.max_value()
  held_back = joined.filter(stretch => stretch.start >= held_from)
  Reading {
    frame_time,
    events: events.filter(event => event.start < held_from),
    held_back,
    open_break: held_back.first_where(stretch => stretch.length >= frame_time),
  }
}
