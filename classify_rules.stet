// The terms that the claims on classify are written in. They call none of the code, so that one
// slip can't change both.

part of lowline

// Whether the report has the least frame time that covers a frame, and each stretch's due verdict.
pub spec fn is_classified_right(report: Report, stretches: [Stretch], settings: Settings) -> Bool {
  covers_frame(settings, report.frame_time)
    and not covers_frame(settings, report.frame_time - 1)
    and report.verdicts.size == stretches.size
    and every i, stretch in stretches {
      (report.verdicts[i] is :break) == covers_frame(settings, stretch.length)
        and (report.verdicts[i] is :glitch) == (stretch.length <= settings.glitch_limit)
    }
}

// Whether the reason is what's wrong with these settings for classify, and any numbers in it are
// theirs. It's false of the reasons that only read_frames gives, which is_first_fault adds.
pub spec fn is_why_classify_refuses(reason: Reason, settings: Settings) -> Bool {
  match reason {
    :unknown_port => false
    :frame_time_too_long => not covers_frame(settings, Int.max_value())
    :glitch_limit_too_high(Thresholds { glitch_limit, frame_time }) => {
      glitch_limit == settings.glitch_limit
        and glitch_limit >= frame_time
        and covers_frame(settings, frame_time)
        and not covers_frame(settings, frame_time - 1)
    }
    :too_many_data_bits | :too_few_samples_a_bit | :glitch_limit_over_half_a_bit => false
    :misplaced_stretch(_) => false
  }
}
