// What both calls promise about the lookup, and about the settings that it returns.
import ../lowline {
  Refused, Samples, Settings, Stretch, classify, has_usable_thresholds, is_classified_right,
  is_first_fault, is_read_right, is_readable, is_recording, is_why_classify_refuses,
  joined_stretches, read_frames,
}

// The claims on the two calls can't see what the lookup itself is asked. So the next three proofs
// give them this one, which has one answer for the port and another for all the rest.
fn rack(asked: Int, port: Int, own: Settings?, others: Settings?) -> Settings? {
  if asked == port { own } else { others }
}

// A port is never judged, or refused, by another port's settings, even if it has none of its own.
pub proof fn other_ports_never_matter(
  port: Int,
  stretches: [Stretch],
  own: Settings?,
  others: Settings?,
) {
  claim if classify(port, stretches, n => rack(n, port, own, others)) returns report {
    own is some(settings)
      and has_usable_thresholds(settings)
      and is_classified_right(report, stretches, settings)
  } else {
    not (own is some(settings) and has_usable_thresholds(settings))
  }
}

// A refusal never sends the engineer to the wrong port, or after a fault that isn't there.
pub proof fn refusal_names_the_fault(
  port: Int,
  stretches: [Stretch],
  own: Settings?,
  others: Settings?,
) {
  claim if classify(port, stretches, n => rack(n, port, own, others)) fails Refused(refusal) {
    refusal.port == port
      and if own is some(settings) {
        is_why_classify_refuses(refusal.reason, settings)
      } else {
        refusal.reason is :unknown_port
      }
  } else {
    own is some(settings) and has_usable_thresholds(settings)
  }
}

// Nor does read_frames go by another port's settings, and its refusals name the fault too.
pub proof fn other_ports_never_matter_to_a_reading(
  port: Int,
  stretches: [Stretch],
  end: Samples,
  own: Settings?,
  others: Settings?,
) {
  claim if read_frames(port, stretches, end, n => rack(n, port, own, others)) returns reading {
    own is some(settings)
      and is_recording(stretches, end)
      and is_read_right(reading, joined_stretches(settings, stretches), end, settings)
  } else {
    not (own is some(settings) and is_readable(settings) and is_recording(stretches, end))
  }

  claim if read_frames(port, stretches, end, n => rack(n, port, own, others)) fails Refused(
    refusal
  ) {
    refusal.port == port
      and if own is some(settings) {
        is_first_fault(refusal.reason, settings, stretches, end)
      } else {
        refusal.reason is :unknown_port
      }
  }
}

data LookupFailed { code: Int }

// A lookup can fail with a type of its own, or with the one that the package fails with.
pub type Failure = own(Int) | refused(Refused)

fn answer_of(_asked: Int, found: Settings?, failure: Failure?) -> Settings? {
  match failure {
    some(:own(code)) => fail LookupFailed { code }
    some(:refused(refusal)) => fail refusal
    none => found
  }
}

pub type Call = classify | read_frames(Samples)  // read_frames also takes the recording's end.

// Either call asks the lookup once, and only about the named port, whatever it answers or fails
// with. So its answer can't change partway through, and its failure can't be hidden by a second
// try. The caller gets any such failure unchanged, so a lookup that's broken is never taken for a
// port with no settings. A claim can't match a failure that's passed on, so this function makes the
// call, and returns what it catches.
pub fn lookup_is_asked_once_and_its_failure_passed_on(
  call: Call,
  port: Int,
  stretches: [Stretch],
  found: Settings?,
  failure: Failure?,
) -> Failure? {
  claim answer_of.calls.size == 1
  claim before answer_of(asked, _, _) { asked == port }
  claim if failure is none { result is not some(:own(_)) } else { result == failure }

  {
    match call {
      :classify => _ = classify(port, stretches, asked => answer_of(asked, found, failure))
      :read_frames(end) => {
        _ = read_frames(port, stretches, end, asked => answer_of(asked, found, failure))
      }
    }
  } catch caught {
    return match caught {
      LookupFailed { code } => :own(code)
      Refused(refusal) => :refused(refusal)
    }
  }

  none
}
