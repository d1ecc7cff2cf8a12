// The terms that the claims on reading frames are written in. They use exact arithmetic and call
// none of the code, so that one slip can't change both.
//
// In the code, the rules and the proofs, the line is always the wire. A list that's named `joined`
// is a recording's stretches as joined_stretches gives them, and `runs` is as runs_of gives them.

part of lowline

// Whether frames can be read with these settings.
pub spec fn is_readable(settings: Settings) -> Bool {
  has_usable_thresholds(settings)
    and settings.frame.data_bits <= 9
    and settings.sample_rate >= 4 * settings.baud_rate
    and is_within_half_a_bit(settings, settings.glitch_limit)
}

pub spec fn is_within_half_a_bit(settings: Settings, length: Int) -> Bool {
  2 * length * settings.baud_rate <= settings.sample_rate
}

pub spec fn end_of(stretch: Stretch) -> Int { stretch.start + stretch.length }

// Whether no stretch starts before the previous one ends, or runs past the end.
pub spec fn is_recording(stretches: [Stretch], end: Int) -> Bool {
  every i in 0..stretches.size {
    end_of(stretches[i]) <= end and (i == 0 or end_of(stretches[i - 1]) <= stretches[i].start)
  }
}

// Whether any of the stretches, even a glitch, has this sample.
pub spec fn is_covered(stretches: [Stretch], sample: Int) -> Bool {
  opaque

  any i in 0..stretches.size { stretches[i].start <= sample < end_of(stretches[i]) }
}

// Whether the reason is the first that applies, and any numbers in it are right.
pub spec fn is_first_fault(
  reason: Reason,
  settings: Settings,
  stretches: [Stretch],
  end: Int,
) -> Bool {
  if not has_usable_thresholds(settings) { return is_why_classify_refuses(reason, settings) }
  if settings.frame.data_bits > 9 { return reason is :too_many_data_bits }
  if settings.sample_rate < 4 * settings.baud_rate { return reason is :too_few_samples_a_bit }
  if not is_within_half_a_bit(settings, settings.glitch_limit) {
    return reason is :glitch_limit_over_half_a_bit
  }

  names_first_misplaced(reason, stretches, end)
}

pub spec fn names_first_misplaced(reason: Reason, stretches: [Stretch], end: Int) -> Bool {
  reason is :misplaced_stretch(position)
    and position < stretches.size
    and is_recording(stretches[..position], end)
    and not is_recording(stretches[..position + 1], end)
}

// Whether the stretches are in order, and none is empty, touches another or runs past the end.
pub spec fn are_separate(stretches: [Stretch], end: Int) -> Bool {
  every j in 0..stretches.size {
    stretches[j].length > 0
      and end_of(stretches[j]) <= end
      and every i in 0..j { end_of(stretches[i]) < stretches[j].start }
  }
}

// The stretches as they're judged. They're joined in two passes: first those that touch, which
// gives the runs, and then the pieces of each noisy break.
pub spec fn joined_stretches(settings: Settings, stretches: [Stretch]) -> [Stretch] {
  with_breaks_bridged(settings, runs_of(stretches))
}

// The runs of low samples. They're the stretches, with those of length 0 left out, and those that
// touch made one.
pub spec fn runs_of(stretches: [Stretch]) -> [Stretch] {
  next = stretches.last() else return []
  runs = runs_of(stretches[..stretches.size - 1])
  if next.length == 0 { return runs }
  if runs.last() is some(last) and end_of(last) == next.start {
    merged_into_last(runs, next)
  } else {
    runs + [next]
  }
}

// The runs, with each break joined to those that follow it after a spike.
pub spec fn with_breaks_bridged(settings: Settings, runs: [Stretch]) -> [Stretch] {
  next = runs.last() else return []
  joined = with_breaks_bridged(settings, runs[..runs.size - 1])
  if joined.last() is some(last) and is_spike_after_break(settings, last, next.start) {
    merged_into_last(joined, next)
  } else {
    joined + [next]
  }
}

// The stretches, with the last made to end where the next does. A rule has to have a value for any
// list, so if there can be no such stretch, the next is only added. No recording has that case.
pub spec fn merged_into_last(stretches: [Stretch], next: Stretch) -> [Stretch] {
  if stretches.last() is some(last) and last.start <= end_of(next) <= Int.max_value() {
    merged = Stretch { start: last.start, length: end_of(next) - last.start }
    stretches[..stretches.size - 1] + [merged]
  } else {
    stretches + [next]
  }
}

// Whether the stretch is a break, and high line from its end up to this sample is only a spike.
pub spec fn is_spike_after_break(settings: Settings, stretch: Stretch, sample: Int) -> Bool {
  covers_frame(settings, stretch.length) and sample - end_of(stretch) <= settings.glitch_limit
}

// Whether a later stretch that starts at this sample would be joined to this one.
pub spec fn reaches(settings: Settings, stretch: Stretch, sample: Int) -> Bool {
  end_of(stretch) == sample or is_spike_after_break(settings, stretch, sample)
}

// Whether there's nothing left to join.
pub spec fn are_fully_joined(settings: Settings, stretches: [Stretch]) -> Bool {
  every j in 0..stretches.size {
    every i in 0..j { not reaches(settings, stretches[i], stretches[j].start) }
  }
}

// The number of the first stop bit, where the start bit is bit 0.
pub spec fn stop_bit_of(frame: FrameShape) -> Int {
  frame.data_bits + if frame.parity is :even | :odd | :mark | :space { 2 } else { 1 }
}

// How long after a frame's start this bit is read.
pub spec fn offset_of(settings: Settings, bit: Int) -> Int {
  (2 * bit + 1) * settings.sample_rate / (2 * settings.baud_rate)
}

// Where the first stop bit is read, in the frame that has this start.
pub spec fn stop_sample_of(settings: Settings, start: Int) -> Int {
  start + offset_of(settings, stop_bit_of(settings.frame))
}

// This stands for the latest frame's stop sample until there is a frame. It's before every start.
internal const no_frame_yet = -1

// Whether a stretch that isn't a glitch covers this sample.
pub spec fn is_low(settings: Settings, joined: [Stretch], sample: Int) -> Bool {
  any i in 0..joined.size {
    joined[i].length > settings.glitch_limit and joined[i].start <= sample < end_of(joined[i])
  }
}

// Whether this sample is in a spike between two stretches that aren't glitches.
pub spec fn is_in_spike_between_non_glitches(
  settings: Settings,
  joined: [Stretch],
  sample: Int,
) -> Bool {
  any i in 0..joined.size - 1 {
    end_of(joined[i]) <= sample < joined[i + 1].start
      and joined[i + 1].start - end_of(joined[i]) <= settings.glitch_limit
      and joined[i].length > settings.glitch_limit
      and joined[i + 1].length > settings.glitch_limit
  }
}

// Whether there's high line, starting at or before this sample, that later samples could still make
// a spike between two stretches that aren't glitches.
pub spec fn awaits_spike_between_non_glitches(
  settings: Settings,
  joined: [Stretch],
  end: Int,
  sample: Int,
) -> Bool {
  any i in 0..joined.size {
    end_of(joined[i]) <= sample
      and joined[i].length > settings.glitch_limit
      and if i == joined.size - 1 {
        end - end_of(joined[i]) <= settings.glitch_limit
      } else {
        joined[i + 1].start - end_of(joined[i]) <= settings.glitch_limit
          and joined[i + 1].length <= settings.glitch_limit
          and end_of(joined[i + 1]) == end
      }
  }
}

// This bit of the frame that has this start.
pub spec fn bit_of(settings: Settings, joined: [Stretch], start: Int, bit: Int) -> Int {
  sample = start + offset_of(settings, bit)
  if is_low(settings, joined, sample)
      or is_in_spike_between_non_glitches(settings, joined, sample) {
    0
  } else {
    1
  }
}

// The bits that follow a frame's start bit, up to and including its first stop bit.
pub spec fn bits_of(settings: Settings, joined: [Stretch], start: Int) -> [Int] {
  claim result.size == stop_bit_of(settings.frame)
  claim every i in 0..result.size { result[i] == bit_of(settings, joined, start, i + 1) }

  range_list(0, stop_bit_of(settings.frame)).map(i => bit_of(settings, joined, start, i + 1))
}

// The number that these bits make, lowest first.
pub spec fn value_of(bits: [Int]) -> Int {
  claim 0 <= result < 1 << bits.size

  last = bits.last() else return 0
  value_of(bits[..bits.size - 1]) + if last == 0 { 0 } else { 1 << (bits.size - 1) }
}

// Whether any parity bit is right. These are the data and parity bits together.
pub spec fn has_parity(bits: [Int], parity: Parity) -> Bool {
  match parity {
    :no_parity => true
    :even => bits.sum() % 2 == 0
    :odd => bits.sum() % 2 == 1
    :mark => bits.last() == 1
    :space => bits.last() == 0
  }
}

// The kind of a frame whose bits after the start bit are these.
pub spec fn kind_of(frame: FrameShape, bits: [Int]) -> EventKind {
  require frame.data_bits <= 9, bits.size == stop_bit_of(frame)

  value = value_of(bits[..frame.data_bits])
  if bits[bits.size - 1] == 0 { return :framing_error(value) }
  if has_parity(bits[..bits.size - 1], frame.parity) { :good(value) } else { :parity_error(value) }
}

// Whether a frame with this stop sample has to wait for the next buffer.
pub spec fn is_unfinished(
  settings: Settings,
  joined: [Stretch],
  end: Int,
  stop_sample: Int,
) -> Bool {
  stop_sample >= end
    or awaits_spike_between_non_glitches(settings, joined, end, stop_sample)
    or any i in 0..joined.size {
      reaches(settings, joined[i], end) and joined[i].start <= stop_sample
    }
}

pub spec data Due { events: List<Event>, held_back: List<Stretch> }

pub spec fn preceded(due: Due, events: [Event]) -> Due {
  Due { events: events + due.events, held_back: due.held_back }
}

// What's due for the joined stretches from this position on, given the latest frame's stop sample.
pub spec fn due_from(
  settings: Settings,
  joined: [Stretch],
  end: Int,
  at: Int,
  stop_sample: Int,
) -> Due {
  require settings.frame.data_bits <= 9, 0 <= at <= joined.size
  decreases joined.size - at

  unfinished = Due { events: [], held_back: joined[at..] }
  if at == joined.size or reaches(settings, joined[at], end) { return unfinished }

  Stretch { start, length } = joined[at]
  rest = due_from(settings, joined, end, at + 1, stop_sample)
  if length <= settings.glitch_limit { return rest }
  if covers_frame(settings, length) {
    return preceded(rest, [Event { start, kind: :break(length) }])
  }

  if start <= stop_sample { return rest }
  if is_within_half_a_bit(settings, length) {
    return preceded(rest, [Event { start, kind: :false_start }])
  }

  next_stop = stop_sample_of(settings, start)
  if is_unfinished(settings, joined, end, next_stop) { return unfinished }
  kind = kind_of(settings.frame, bits_of(settings, joined, start))
  preceded(due_from(settings, joined, end, at + 1, next_stop), [Event { start, kind }])
}

// The held-back stretch that's already a break. Only the last can be, as proved.stet shows.
pub spec fn open_break_of(settings: Settings, held_back: [Stretch]) -> Stretch? {
  if held_back.last() is some(last) and covers_frame(settings, last.length) { last } else { none }
}

// Whether the reading has the least frame time that covers a frame, and just what's due for the
// joined stretches.
pub spec fn is_read_right(
  reading: Reading,
  joined: [Stretch],
  end: Int,
  settings: Settings,
) -> Bool {
  is_readable(settings)
    and covers_frame(settings, reading.frame_time)
    and not covers_frame(settings, reading.frame_time - 1)
    and reading.events == due_from(settings, joined, end, 0, no_frame_yet).events
    and reading.held_back == due_from(settings, joined, end, 0, no_frame_yet).held_back
    and reading.open_break == open_break_of(settings, reading.held_back)
}

// Whether an Int can hold every sample of the stretches, and of a frame that the first one opens.
spec fn has_room_for_a_frame(settings: Settings, joined: [Stretch]) -> Bool {
  joined.size > 0
    and are_separate(joined, Int.max_value())
    and stop_sample_of(settings, joined[0].start) <= Int.max_value()
}
