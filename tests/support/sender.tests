// Puts bytes on a simulated line, and samples it.
import ../../lowline { FrameShape, Settings, Stretch }
import ./ports { settings_of }

// Returns the line's level for each bit of a frame up to its first stop bit, with true for high.
pub fn levels_of(byte: Int, frame: FrameShape) -> List<Bool> {
  data = List.filled_by(frame.data_bits, bit => ((byte >> bit) & 1) == 1)
  has_odd_ones = data.count(is_high => is_high) % 2 == 1
  parity: List<Bool> = match frame.parity {
    :no_parity => []
    :even => [has_odd_ones]
    :odd => [not has_odd_ones]
    :mark => [true]
    :space => [false]
  }

  [false] + data + parity + [true]
}

// How long after the first start bit's edge the first sample is taken, in hundredths of a sample.
pub type Phase = Int where 0 <= it <= 99

// Returns the low stretches of bytes whose sender runs at this percentage of the baud rate. They're
// sent as close together as any frame allows, with one stop bit between them.
pub fn recording_of(bytes: [Int], settings: Settings, percent: Int, phase: Phase) -> List<Stretch> {
  levels = bytes.flat_map(byte => levels_of(byte, settings.frame))
  var stretches = List<Stretch>(), sample = 0, length = 0
  loop {
    bit = (100 * sample + phase) * percent * settings.baud_rate / (10_000 * settings.sample_rate)
    is_high = levels.get(bit) else true  // The line stays high after the last frame.
    if is_high and length > 0 { stretches.push(Stretch { start: sample - length, length }) }
    if bit >= levels.size { return stretches }
    length = if is_high { 0 } else { length + 1 }
    sample += 1
  }
}

test "a byte is recorded as its runs of low bits" {
  expect recording_of([0b0001_1110], settings_of(30_000, 10_000), 100, 0)
    == [Stretch { start: 0, length: 6 }, Stretch { start: 18, length: 9 }]
}
