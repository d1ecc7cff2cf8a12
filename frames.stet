// Reads a recording as a receiver does, a frame at a time.

part of lowline

// Within these limits, each bit from a sender that's 2% fast or slow is read while it lasts.
const max_data_bits = 9
const min_samples_a_bit = 4

pub data Reading {
  frame_time: Samples,
  events: List<Event>,          // In order of their starts.
  held_back: List<Stretch>,     // These go in front of the next buffer's stretches.
  open_break: Stretch? = none,  // A held-back stretch that's already a break, as it is so far.
}

pub data Event { start: Samples, kind: EventKind }

// The first three are frames, and hold the value of the data bits. A break holds its length.
pub type EventKind =
  | good(Int)
  | parity_error(Int)
  | framing_error(Int)
  | break(Samples)
  | false_start

// Reads the stretches as frames, breaks and false starts, and holds back what the end may have cut.
// The end is the first sample that's not yet recorded. The lookup is asked for the port's settings,
// once, and returns none for a port that it doesn't know. If it fails, its failure is passed on.
pub fn read_frames<E>(
  port: Int,
  stretches: [Stretch],
  end: Samples,
  lookup: readonly fn(Int) -> Settings? fails Refused | E,
) -> Reading fails Refused | E {
  claim ask.calls.size == 1
  claim before ask(asked, _) { asked == port }
  claim succeeds == any ask(_, _) returned some(settings) {
    is_readable(settings) and is_recording(stretches, end)
  }

  claim if succeeds {
    any ask(_, _) returned some(settings) {
      is_read_right(result, joined_stretches(settings, stretches), end, settings)
    }
  }

  settings = ask(port, lookup) else fail Refused { port, reason: :unknown_port }
  read_with(port, stretches, end, settings)
}

fn read_with(port: Int, stretches: [Stretch], end: Samples, settings: Settings) -> Reading
    fails Refused {
  claim succeeds == (is_readable(settings) and is_recording(stretches, end))
  claim if succeeds {
    is_read_right(result, joined_stretches(settings, stretches), end, settings)
  }

  claim if fails Refused(refusal) {
    refusal.port == port and is_first_fault(refusal.reason, settings, stretches, end)
  }

  receiver = Receiver.new(port, settings)
  joined = receiver.join(port, stretches, end)
  receiver.scan(joined, end)
}

// A port's settings, once they're known to be fit for reading frames.
type Receiver { settings: Settings, thresholds: Thresholds }
  claim is_readable(@settings) and @thresholds.glitch_limit == @settings.glitch_limit
  claim covers_frame(@settings, @thresholds.frame_time)
  claim not covers_frame(@settings, @thresholds.frame_time - 1)
  claim @thresholds.glitch_limit < @thresholds.frame_time

fn Receiver.new(port: Int, settings: Settings) -> Receiver fails Refused {
  thresholds = thresholds_of(port, settings)
  if settings.frame.data_bits > max_data_bits { fail Refused { port, reason: :too_many_data_bits } }
  if settings.sample_rate / settings.baud_rate < min_samples_a_bit {
    fail Refused { port, reason: :too_few_samples_a_bit }
  }

  if settings.glitch_limit > settings.half_bit() {
    fail Refused { port, reason: :glitch_limit_over_half_a_bit }
  }

  Receiver { settings, thresholds }
}

// Returns the longest stretch that's no longer than half a bit.
fn Settings.half_bit(self) -> Samples {
  claim is_within_half_a_bit(self, result) and not is_within_half_a_bit(self, result + 1)

  @sample_rate / @baud_rate / 2
}

// Returns the stretches with each joined to the one before if that reaches it, and without those of
// length 0, or refuses the first that's out of place.
fn Receiver.join(self, port: Int, stretches: [Stretch], end: Samples) -> List<Stretch>
    fails Refused {
  claim succeeds == is_recording(stretches, end)
  claim if succeeds {
    result == joined_stretches(@settings, stretches)
      and are_separate(result, end)
      and are_fully_joined(@settings, result)
  }

  claim if fails Refused(refusal) {
    refusal.port == port and names_first_misplaced(refusal.reason, stretches, end)
  }

  var joined = List<Stretch>(), previous_end: Samples = 0
  for position, stretch in stretches {
    // The stretches so far are joined as the rules join them.
    invariant joined == joined_stretches(@settings, stretches[..position])
    invariant are_separate(joined, previous_end)

    if stretch.start < previous_end or stretch.length > end - stretch.start {
      fail Refused { port, reason: :misplaced_stretch(position) }
    }

    previous_end = stretch.end()
    if stretch.length == 0 { continue }

    // The rules join touching stretches before they bridge spikes, which comes to the same.
    proof joining.one_pass_is_enough(@settings, stretches[..position + 1], end)
    if joined.last() is some(last) and @reaches(last, stretch.start) {
      joined[joined.size - 1].length = stretch.end() - last.start
    } else {
      joined.push(stretch)
    }
  }

  joined
}

// Goes through the joined stretches and gives their events, until it meets one that has to wait for
// the next buffer. That one and the rest are held back.
fn Receiver.scan(self, joined: [Stretch], end: Samples) -> Reading {
  proved require are_separate(joined, end) and are_fully_joined(@settings, joined)
  claim is_read_right(result, joined, end, @settings)

  stop_offset = @offset(@settings.frame.stop_bit())

  // Two things wait. One is a stretch that may go on in the next buffer, which only the last can.
  // The other is a frame whose stop sample can't be read yet.
  unfinished_from = @unfinished_start(joined, end) else end
  undecided_from = @first_undecided_sample(joined, end)

  // A stretch that starts before this belongs to the latest frame. It's one past that frame's stop
  // sample, and 0 until there is a frame.
  var next_frame_from: Samples = 0

  var events = List<Event>()
  for at, stretch in joined {
    invariant events.size <= at
    invariant due_from(@settings, joined, end, 0, no_frame_yet)
      == preceded(due_from(@settings, joined, end, at, next_frame_from - 1), events)

    start = stretch.start
    if start >= unfinished_from { return @finish(events, held_back: joined[at..]) }

    verdict = @thresholds.verdict(stretch.length)
    if verdict is :break {
      events.push(Event { start, kind: :break(stretch.length) })
    } else if verdict is :glitch or start < next_frame_from {
      continue
    } else if stretch.length <= @settings.half_bit() {
      events.push(Event { start, kind: :false_start })
    } else if stop_offset < undecided_from - start {
      proof readings.earlier_stretches_are_not_read(@settings, joined, at)
      events.push(Event { start, kind: @decode_frame(joined[at..]) })
      next_frame_from = start + stop_offset + 1
    } else {
      return @finish(events, held_back: joined[at..])
    }
  }

  @finish(events, held_back: [])
}

// Returns the reading, with any open break. A break outlasts any frame that it begins in, so only
// the last held-back stretch can be one.
fn Receiver.finish(self, take events: List<Event>, held_back: [Stretch]) -> Reading {
  open_break: Stretch? = if held_back.last() is some(last)
      and @thresholds.verdict(last.length) is :break {
    last
  } else {
    none
  }

  Reading { frame_time: @thresholds.frame_time, events, held_back, open_break }
}

// Whether the stretch may go on at this sample, because it ends there, or because it's a break and
// the high line in between is no more than a spike.
fn Receiver.reaches(self, stretch: Stretch, sample: Samples) -> Bool {
  proved require end_of(stretch) <= sample
  claim result == reaches(@settings, stretch, sample)

  is_break = @thresholds.verdict(stretch.length) is :break
  sample - stretch.end() <= if is_break { @thresholds.glitch_limit } else { 0 }
}

// Returns the start of the last stretch, if it may go on in the next buffer.
fn Receiver.unfinished_start(self, joined: [Stretch], end: Samples) -> Samples? {
  proved require are_separate(joined, end)

  last = try joined.last()
  if @reaches(last, end) { last.start } else { none }
}

// Returns the first sample at which no bit can be read until the next buffer has come. That's the
// earliest of the end, the start of a stretch that may go on, and the start of high line that may
// yet turn out to be a spike between two stretches that aren't glitches.
fn Receiver.first_undecided_sample(self, joined: [Stretch], end: Samples) -> Samples {
  proved require are_separate(joined, end) and are_fully_joined(@settings, joined)
  claim every stop_sample: Int {
    is_unfinished(@settings, joined, end, stop_sample) == (stop_sample >= result)
  }

  last = joined.last() else return end
  if not @reaches(last, end) {
    // The line is high at the end, but may go low again at once.
    return if not @is_glitch(last) and @is_spike(last.end(), end) { last.end() } else { end }
  }

  // The last stretch may go on. If it's a glitch so far, it may not stay one.
  before = joined.get(joined.size - 2) else return last.start
  if @is_glitch(last) and not @is_glitch(before) and @is_spike(before.end(), last.start) {
    before.end()
  } else {
    last.start
  }
}

// Whether high line from one sample up to another is short enough to be a spike.
fn Receiver.is_spike(self, from: Samples, to: Samples) -> Bool {
  to - from <= @thresholds.glitch_limit
}

fn Receiver.is_glitch(self, stretch: Stretch) -> Bool {
  @thresholds.verdict(stretch.length) is :glitch
}

// Reads the frame that the first stretch opens.
fn Receiver.decode_frame(self, joined: [Stretch]) -> EventKind {
  proved require has_room_for_a_frame(@settings, joined)
  claim result == kind_of(@settings.frame, bits_of(@settings, joined, joined[0].start))

  spec bits = bits_of(@settings, joined, joined[0].start)
  frame = @settings.frame
  var value = 0, ones = 0
  for place in 0..frame.data_bits {
    invariant value == value_of(bits[..place]) and ones == bits[..place].sum()

    bit = @decode_bit(joined, place + 1)
    value += bit << place
    ones += bit
  }

  if @decode_bit(joined, frame.stop_bit()) == 0 { return :framing_error(value) }
  due = parity_bit(frame.parity, ones) else return :good(value)
  if @decode_bit(joined, frame.data_bits + 1) == due { :good(value) } else { :parity_error(value) }
}

type Bit = Int where 0 <= it <= 1

// Reads a bit of the frame that the first stretch opens. It looks only one stretch past that bit,
// so a recording's frames together cost only a few steps for each stretch.
fn Receiver.decode_bit(self, joined: [Stretch], bit: Size) -> Bit {
  proved require has_room_for_a_frame(@settings, joined) and bit <= stop_bit_of(@settings.frame)
  claim result == bit_of(@settings, joined, joined[0].start, bit)

  sample = joined[0].start + @offset(bit)
  after = joined.find_where(stretch => stretch.start > sample) else joined.size
  latest = joined[after - 1]
  if sample < latest.end() {
    return if @is_glitch(latest) { 1 } else { 0 }
  }

  // The line is high here, but a spike between two stretches that aren't glitches is read as low.
  next = joined.get(after) else return 1
  if @is_glitch(latest) or @is_glitch(next) { return 1 }
  if @is_spike(latest.end(), next.start) { 0 } else { 1 }
}

// Returns how many samples after a frame's start this bit is read. The start bit is bit 0.
fn Receiver.offset(self, bit: Size) -> Samples {
  proved require bit <= stop_bit_of(@settings.frame)
  claim result == offset_of(@settings, bit)
  claim result <= stop_sample_of(@settings, 0)

  Int(i128(2 * bit + 1) * @settings.sample_rate / (2 * i128(@settings.baud_rate)))
}

// Returns the number of the first stop bit.
fn FrameShape.stop_bit(self) -> Size {
  proved require @data_bits <= max_data_bits

  1 + @data_bits + if @parity is :no_parity { 0 } else { 1 }
}

// Returns the parity bit that's due after data bits with this many ones.
fn parity_bit(parity: Parity, ones: Size) -> Bit? {
  match parity {
    :no_parity => none
    :even => ones % 2
    :odd => 1 - ones % 2
    :mark => 1
    :space => 0
  }
}

// Returns the first sample after the stretch.
fn Stretch.end(self) -> Samples {
  proved require end_of(self) <= Int.max_value()

  @start + @length
}
