// What read_frames promises about its break events and the open break.
import ../lowline {
  Samples, Settings, Stretch, classify, covers_frame, end_of, is_covered, joined_stretches,
  no_frame_yet, read_frames, runs_of,
}
import ../proofs/breaks { break_of }
import ../proofs/joining
import ../proofs/readings
import ../proofs/spikes { is_noisy_break, logs_all_of, logs_any_of, spans }

// No break is lost or made up. The break events are exactly the joined stretches, before those that
// are held back, that classify says are breaks.
pub proof fn breaks_are_those_of_classify(
  settings: Settings,
  stretches: [Stretch],
  joined: [Stretch],
  end: Samples,
) {
  require joined == joined_stretches(settings, stretches)

  claim if read_frames(0, stretches, end, _ => settings) returns reading {
    classify(0, joined, _ => settings) returns report
      and reading.held_back.size <= joined.size
      and reading.held_back == joined[joined.size - reading.held_back.size..]
      and (every i in 0..joined.size - reading.held_back.size {
        if report.verdicts[i] is :break { reading.events.has(break_of(joined[i])) }
      })
      and every event in reading.events {
        if event.kind is :break(_) {
          any i in 0..joined.size - reading.held_back.size {
            event == break_of(joined[i]) and report.verdicts[i] is :break
          }
        }
      }
  } by {
    readings.held_back_is_a_tail(settings, joined, end, 0, no_frame_yet)
    breaks.breaks_are_due(settings, joined, end, 0, no_frame_yet)
  }
}

// Once the line has been low for a whole frame, spikes never make that break be logged twice, and
// its later pieces give no events. It isn't lost either: all of it is logged, or else held back.
pub proof fn noisy_break_is_logged_once(
  settings: Settings,
  stretches: [Stretch],
  end: Samples,
  first: Int,
  last: Int,
) {
  spec runs = runs_of(stretches)

  require is_noisy_break(settings, runs, first, last)

  spec from = runs[first].start
  spec to = end_of(runs[last])

  claim if read_frames(0, stretches, end, _ => settings) returns reading {
    (every i, a in reading.events {
      every j, b in reading.events {
        if logs_any_of(a, from, to) and logs_any_of(b, from, to) { i == j }
      }
    })
      and (every event in reading.events { not (from < event.start <= to) })
      and if any stretch in reading.held_back { spans(stretch, from, to) } {
        every event in reading.events { not logs_any_of(event, from, to) }
      } else {
        any event in reading.events { logs_all_of(event, from, to) }
      }
  } by {
    spec joined = joined_stretches(settings, stretches)
    joining.runs_are_separate(stretches, end)
    spikes.a_noisy_break_is_one_stretch(settings, runs, end, first, last)
    readings.events_begin_with_stretches(settings, joined, end, 0, no_frame_yet)
    breaks.breaks_never_overlap(settings, joined, end, 0, no_frame_yet)
    readings.held_back_is_a_tail(settings, joined, end, 0, no_frame_yet)
    breaks.breaks_are_due(settings, joined, end, 0, no_frame_yet)
  }
}

// A dead device is never missed. Once the line has been low for a whole frame, in however many
// stretches, the reading shows that break, as an event or as the open break but never as both.
pub proof fn whole_frame_of_low_line_is_shown(
  settings: Settings,
  stretches: [Stretch],
  end: Samples,
  from: Int,
  to: Int,
) {
  require covers_frame(settings, to - from)
  require every sample in from..to { is_covered(stretches, sample) }

  claim if read_frames(0, stretches, end, _ => settings) returns reading {
    if reading.open_break is some(open) and spans(open, from, to) {
      every event in reading.events { not logs_any_of(event, from, to) }
    } else {
      any event in reading.events { logs_all_of(event, from, to) }
    }
  } by {
    spec runs = runs_of(stretches)
    spec joined = joined_stretches(settings, stretches)
    joining.runs_are_separate(stretches, end)
    joining.joining_leaves_nothing_to_join(settings, stretches, end)
    joining.low_samples_make_one_run(stretches, end, from, to)
    prove every i in 0..runs.size {
      if spans(runs[i], from, to) {
        any at in 0..joined.size {
          spans(joined[at], from, to) and covers_frame(settings, joined[at].length)
        }
      }
    } by {
      spikes.a_noisy_break_is_one_stretch(settings, runs, end, i, i)
    }

    readings.held_back_is_a_tail(settings, joined, end, 0, no_frame_yet)
    breaks.breaks_are_due(settings, joined, end, 0, no_frame_yet)
    breaks.nothing_is_held_back_after_a_break(settings, joined, end, 0, no_frame_yet)
  }
}

// Nor is one made up. A stretch is the open break exactly when it's held back and covers a frame.
pub proof fn open_break_is_the_held_back_break(
  settings: Settings,
  stretches: [Stretch],
  end: Samples,
  stretch: Stretch,
) {
  claim if read_frames(0, stretches, end, _ => settings) returns reading {
    (reading.open_break == stretch)
      == (reading.held_back.has(stretch) and covers_frame(settings, stretch.length))
  } by {
    spec joined = joined_stretches(settings, stretches)
    readings.held_back_is_a_tail(settings, joined, end, 0, no_frame_yet)
    breaks.nothing_is_held_back_after_a_break(settings, joined, end, 0, no_frame_yet)
  }
}

// Spikes never make a break of shorter stretches. Each begins with a whole frame of low line.
pub proof fn break_begins_with_a_whole_frame(
  settings: Settings,
  stretches: [Stretch],
  end: Samples,
) {
  claim if read_frames(0, stretches, end, _ => settings) returns reading {
    every event in reading.events {
      if event.kind is :break(_) {
        any run in runs_of(stretches) {
          run.start == event.start and covers_frame(settings, run.length)
        }
      }
    }
  } by {
    spikes.a_break_begins_with_a_whole_frame(settings, runs_of(stretches))
    breaks.breaks_are_due(settings, joined_stretches(settings, stretches), end, 0, no_frame_yet)
  }
}
