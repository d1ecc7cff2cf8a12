// Lemmas for the claims in frames.stet.

part of lowline

proof fn earlier_stretches_are_not_read(settings: Settings, joined: [Stretch], at: Int) {
  require are_separate(joined, Int.max_value()), 0 <= at < joined.size
  claim bits_of(settings, joined[at..], joined[at].start)
    == bits_of(settings, joined, joined[at].start)
}
