// Lemmas for the claims in frames.stet.

part of lowline

proof fn earlier_stretches_are_not_read(settings: Settings, line: [Stretch], at: Int) {
  require is_line(line, Int.max_value()), 0 <= at < line.size
  claim bits_of(settings, line[at..], line[at].start) == bits_of(settings, line, line[at].start)
}
