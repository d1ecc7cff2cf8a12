// A sender of clean frames, and where a receiver's samples fall among its bits.
import ../lowline {
  FrameShape, Settings, covers_frame, is_readable, is_within_half_a_bit, kind_of, offset_of,
  stop_bit_of, value_of,
}

// Time is counted in ticks, which may be as short as you like, so an edge can fall anywhere between
// two samples. Sample 0 is taken at time 0.
pub data Timing { sample_ticks: Int, bit_ticks: Int } where sample_ticks >= 1 and bit_ticks >= 1

// The sender's rate is sample_rate * sample_ticks / bit_ticks.
pub spec fn is_within_two_percent(settings: Settings, timing: Timing) -> Bool {
  98 * settings.baud_rate * timing.bit_ticks
    <= 100 * settings.sample_rate * timing.sample_ticks
    <= 102 * settings.baud_rate * timing.bit_ticks
}

// The first sample that's taken in this bit of a frame that's sent at this time.
pub spec fn edge(timing: Timing, time: Int, bit: Int) -> Int {
  opaque

  claim (result - 1) * timing.sample_ticks
    < time + bit * timing.bit_ticks
    <= result * timing.sample_ticks

  (time + bit * timing.bit_ticks).ceil_div(timing.sample_ticks)
}

// The bits that follow the start bit, up to and including the first stop bit.
pub spec fn sent_bits(frame: FrameShape, value: Int) -> [Int] {
  claim result.size == stop_bit_of(frame) and result[result.size - 1] == 1
  claim every bit in result { 0 <= bit <= 1 }

  data = digits(value, frame.data_bits)
  match frame.parity {
    :no_parity => data + [1]
    :even => data + [data.sum().floor_mod(2), 1]
    :odd => data + [(data.sum() + 1).floor_mod(2), 1]
    :mark => data + [1, 1]
    :space => data + [0, 1]
  }
}

// A value's lowest binary digits, lowest first.
pub spec fn digits(value: Int, count: Int) -> [Int] {
  claim result.size == max(count, 0) and every digit in result { 0 <= digit <= 1 }

  if count <= 0 { return [] }
  digits(value, count - 1) + [(value >> (count - 1)).floor_mod(2)]
}

pub proof fn sent_bits_are_good(frame: FrameShape, value: Int) {
  require frame.data_bits <= 9, 0 <= value < 1 << frame.data_bits
  claim kind_of(frame, sent_bits(frame, value)) is :good(read) and read == value

  digits_make_the_value(value, frame.data_bits)
  prove sent_bits(frame, value)[..frame.data_bits] == digits(value, frame.data_bits)
}

proof fn digits_make_the_value(value: Int, count: Int) {
  require 0 <= count <= 9, value >= 0
  decreases count
  claim value_of(digits(value, count)) == value % (1 << count) by { cases count }

  if count > 0 { digits_make_the_value(value, count - 1) }
}

pub proof fn each_bit_is_read_while_it_lasts(
  settings: Settings,
  timing: Timing,
  time: Int,
  bit: Int,
) {
  require is_readable(settings), is_within_two_percent(settings, timing), 0 <= bit <= 11
  claim edge(timing, time, bit)
    <= edge(timing, time, 0) + offset_of(settings, bit)
    < edge(timing, time, bit + 1)

  // The first sample is up to one late, and rounding down reads up to one early. That's at most a
  // quarter of a bit either way, and 2% of twelve bits is less than the other quarter.
  spec offset = offset_of(settings, bit)
  spec baud = settings.baud_rate
  spec rate = settings.sample_rate
  spec ticks = timing.sample_ticks
  prove 2 * baud * offset <= (2 * bit + 1) * rate < 2 * baud * (offset + 1)
  prove 4 * baud * ticks <= rate * ticks
  prove baud * (offset + 1) * ticks <= baud * (bit + 1) * timing.bit_ticks
}

pub proof fn a_bit_is_no_false_start(
  settings: Settings,
  timing: Timing,
  time: Int,
  bit: Int,
  length: Int,
) {
  require is_readable(settings), is_within_two_percent(settings, timing)
  require length >= edge(timing, time, bit + 1) - edge(timing, time, bit)
  claim not is_within_half_a_bit(settings, length) and length > settings.glitch_limit

  spec baud = settings.baud_rate
  spec ticks = timing.sample_ticks
  prove baud * (length + 1) * ticks > baud * timing.bit_ticks
}

pub proof fn low_bits_are_no_break(settings: Settings, timing: Timing, time: Int, length: Int) {
  spec stop_bit = stop_bit_of(settings.frame)

  require is_readable(settings), is_within_two_percent(settings, timing)
  require length <= edge(timing, time, stop_bit) - edge(timing, time, 0)

  claim not covers_frame(settings, length)

  each_bit_is_read_while_it_lasts(settings, timing, time, stop_bit)
}
