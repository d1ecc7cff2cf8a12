// The terms that the claims on reading frames are written in. They use exact arithmetic and call
// none of the code, so that one slip can't change both.

part of lowline

// Whether frames can be read with these settings.
pub spec fn is_readable(settings: Settings) -> Bool {
  is_usable(settings)
    and settings.frame.data_bits <= 9
    and settings.sample_rate >= 4 * settings.baud_rate
    and is_within_half_a_bit(settings, settings.glitch_limit)
}

pub spec fn is_within_half_a_bit(settings: Settings, length: Int) -> Bool {
  2 * length * settings.baud_rate <= settings.sample_rate
}

pub spec fn end_of(stretch: Stretch) -> Int { stretch.start + stretch.length }

// Whether no stretch starts before the previous one ends, or runs past the end.
pub spec fn is_recording(stretches: [Stretch], end: Int) -> Bool {
  every i in 0..stretches.size {
    end_of(stretches[i]) <= end and (i == 0 or end_of(stretches[i - 1]) <= stretches[i].start)
  }
}

// Whether the reason is the first that applies, and any numbers in it are right.
pub spec fn is_first_fault(
  reason: Reason,
  settings: Settings,
  stretches: [Stretch],
  end: Int,
) -> Bool {
  if not is_usable(settings) { return is_true_of(reason, settings) }
  if settings.frame.data_bits > 9 { return reason is :too_many_data_bits }
  if settings.sample_rate < 4 * settings.baud_rate { return reason is :too_few_samples_a_bit }
  if not is_within_half_a_bit(settings, settings.glitch_limit) {
    return reason is :glitch_limit_over_half_a_bit
  }

  names_first_misplaced(reason, stretches, end)
}

pub spec fn names_first_misplaced(reason: Reason, stretches: [Stretch], end: Int) -> Bool {
  reason is :misplaced_stretch(position)
    and position < stretches.size
    and is_recording(stretches[..position], end)
    and not is_recording(stretches[..position + 1], end)
}

// Whether the stretches are in order, with none touching another or running past the end.
pub spec fn is_line(line: [Stretch], end: Int) -> Bool {
  every j in 0..line.size {
    end_of(line[j]) <= end and every i in 0..j { end_of(line[i]) < line[j].start }
  }
}

// The stretches, with those that touch made one.
pub spec fn joined(stretches: [Stretch]) -> [Stretch] {
  last = stretches.last() else return []
  extended(joined(stretches[..stretches.size - 1]), last)
}

pub spec fn extended(line: [Stretch], next: Stretch) -> [Stretch] {
  if line.last() is some(last) and end_of(last) == next.start and end_of(next) <= Int.max_value() {
    line[..line.size - 1] + [Stretch { start: last.start, length: end_of(next) - last.start }]
  } else {
    line + [next]
  }
}

// The number of the first stop bit, where the start bit is bit 0.
pub spec fn stop_bit_of(frame: FrameShape) -> Int {
  frame.data_bits + if frame.parity is :even | :odd | :mark | :space { 2 } else { 1 }
}

// How long after a frame's start this bit is read.
pub spec fn offset_of(settings: Settings, bit: Int) -> Int {
  (2 * bit + 1) * settings.sample_rate / (2 * settings.baud_rate)
}

// Whether an Int can hold every sample of the line, and of a frame that its first stretch opens.
spec fn has_room_for_a_frame(settings: Settings, line: [Stretch]) -> Bool {
  line.size > 0
    and is_line(line, Int.max_value())
    and line[0].start + offset_of(settings, stop_bit_of(settings.frame)) <= Int.max_value()
}
