// Judges each stretch alone, by its length.

part of lowline

pub data Report {
  frame_time: Samples,      // The shortest stretch that's a break.
  verdicts: List<Verdict>,  // One for each stretch, in the order that they were given.
}

// Asks the lookup for the port's settings, once, and judges every stretch by them. The lookup
// returns none for a port that it doesn't know. If it fails, its failure is passed on.
// Its type names Refused, or a caller couldn't catch that when the lookup may fail with it too.
pub fn classify<E>(
  port: Int,
  stretches: [Stretch],
  lookup: readonly fn(Int) -> Settings? fails Refused | E,
) -> Report fails Refused | E {
  claim ask.calls.size == 1
  claim before ask(asked, _) { asked == port }
  claim succeeds == any ask(_, _) returned some(settings) { has_usable_thresholds(settings) }
  claim if succeeds {
    any ask(_, _) returned some(settings) { is_classified_right(result, stretches, settings) }
  }

  settings = ask(port, lookup) else fail Refused { port, reason: :unknown_port }
  classify_with(port, stretches, settings)
}

fn classify_with(port: Int, stretches: [Stretch], settings: Settings) -> Report fails Refused {
  claim succeeds == has_usable_thresholds(settings)
  claim if succeeds { is_classified_right(result, stretches, settings) }
  claim if fails Refused(refusal) {
    refusal.port == port and is_why_classify_refuses(refusal.reason, settings)
  }

  thresholds = thresholds_of(port, settings)
  verdicts = stretches.map(stretch => thresholds.verdict(stretch.length))
  Report { frame_time: thresholds.frame_time, verdicts }
}
