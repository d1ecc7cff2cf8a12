// Why a noisy break is logged once, and spikes never make a stop bit, or a break of shorter
// stretches.
import ../lowline {
  Event, Settings, Stretch, are_separate, covers_frame, due_from, end_of,
  is_in_spike_between_non_glitches, is_low, is_readable, stop_sample_of, with_breaks_bridged,
}
import ./joining

// Whether the first of these runs of low samples lasts a whole frame, and only spikes part the
// rest.
pub spec fn is_noisy_break(settings: Settings, runs: [Stretch], first: Int, last: Int) -> Bool {
  0 <= first <= last < runs.size
    and covers_frame(settings, runs[first].length)
    and every i in first..last { runs[i + 1].start - end_of(runs[i]) <= settings.glitch_limit }
}

pub spec fn spans(stretch: Stretch, from: Int, to: Int) -> Bool {
  stretch.start <= from and to <= end_of(stretch)
}

pub spec fn logs_all_of(event: Event, from: Int, to: Int) -> Bool {
  event.kind is :break(length) and event.start <= from and to <= event.start + length
}

pub spec fn logs_any_of(event: Event, from: Int, to: Int) -> Bool {
  event.kind is :break(length) and event.start <= to and from <= event.start + length
}

pub proof fn a_noisy_break_is_one_stretch(
  settings: Settings,
  runs: [Stretch],
  end: Int,
  first: Int,
  last: Int,
) {
  require are_separate(runs, end),
    end <= Int.max_value(),
    is_noisy_break(settings, runs, first, last)
  decreases runs.size

  spec joined = with_breaks_bridged(settings, runs)

  claim any at in 0..joined.size {
    spans(joined[at], runs[first].start, end_of(runs[last]))
      and covers_frame(settings, joined[at].length)
  }

  spec fewer = runs[..runs.size - 1]
  joining.bridging_leaves_nothing_to_join(settings, fewer, end)
  if first < fewer.size {
    a_noisy_break_is_one_stretch(settings, fewer, end, first, min(last, fewer.size - 1))
  }
}

pub proof fn a_break_begins_with_a_whole_frame(settings: Settings, runs: [Stretch]) {
  decreases runs.size
  claim every stretch in with_breaks_bridged(settings, runs) {
    if covers_frame(settings, stretch.length) {
      any run in runs {
        run.start == stretch.start and covers_frame(settings, run.length)
      }
    }
  }

  if runs.size > 0 {
    a_break_begins_with_a_whole_frame(settings, runs[..runs.size - 1])
  }
}

pub proof fn a_stop_bit_is_high(
  settings: Settings,
  joined: [Stretch],
  end: Int,
  at: Int,
  stop_sample: Int,
) {
  require is_readable(settings), 0 <= at <= joined.size
  decreases joined.size - at

  claim every event in due_from(settings, joined, end, at, stop_sample).events {
    if event.kind is :good(_) | :parity_error(_) {
      sample = stop_sample_of(settings, event.start)
      not is_low(settings, joined, sample)
        and not is_in_spike_between_non_glitches(settings, joined, sample)
    }
  }

  if at < joined.size {
    a_stop_bit_is_high(settings, joined, end, at + 1, stop_sample)
    a_stop_bit_is_high(settings, joined, end, at + 1, stop_sample_of(settings, joined[at].start))
  }
}

// A spike between two runs that aren't glitches is part of a break, or else is still such a spike.
pub proof fn a_spike_is_read_as_low(settings: Settings, runs: [Stretch], end: Int, at: Int) {
  require are_separate(runs, end), end <= Int.max_value()
  require 0 <= at < runs.size - 1, runs[at + 1].start - end_of(runs[at]) <= settings.glitch_limit
  require min(runs[at].length, runs[at + 1].length) > settings.glitch_limit
  decreases runs.size

  spec joined = with_breaks_bridged(settings, runs)

  claim every sample in end_of(runs[at])..runs[at + 1].start {
    is_low(settings, joined, sample) or is_in_spike_between_non_glitches(settings, joined, sample)
  }

  spec fewer = runs[..runs.size - 1]
  if at < fewer.size - 1 { a_spike_is_read_as_low(settings, fewer, end, at) }
}
