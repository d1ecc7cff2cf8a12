const eight_n_one = FrameShape { data_bits: 8, parity: :no_parity, stop_bits: :one }

fn settings_of(sample_rate: Rate, baud_rate: Rate, frame: FrameShape = eight_n_one) -> Settings {
  Settings { sample_rate, baud_rate, frame, glitch_limit: 0 }
}

// At 16 samples a bit, nothing is rounded.
fn time_at_16x(data_bits: DataBits, parity: Parity, stop_bits: StopBits) -> Samples? {
  settings_of(153_600, 9600, FrameShape { data_bits, parity, stop_bits }).frame_time()
}

test "the frame time counts the start, data, parity and stop bits" {
  expect time_at_16x(8, :no_parity, :one) == 160
  expect time_at_16x(7, :no_parity, :one) == 144
  expect time_at_16x(8, each(:even, :odd, :mark, :space), :one) == 176
  expect time_at_16x(5, :no_parity, :one_and_a_half) == 120
  expect time_at_16x(8, :no_parity, :two) == 176
  expect time_at_16x(9, :odd, :two) == 208
}

test "the frame time is rounded up, once for the whole frame" {
  expect settings_of(1_000_000, 9600).frame_time() == 1042    // 1041.67
  expect settings_of(1_000_000, 115_200).frame_time() == 87   // 86.81
  expect settings_of(1_000_001, 10_000).frame_time() == 1001  // 1000.001
  expect settings_of(1_000_000, 10_000).frame_time() == 1000
}

test "a frame that's shorter than one sample takes one sample" {
  expect settings_of(1, Int.max_value()).frame_time() == 1
}

test "the frame time is exact at the largest rates" {
  most = Int.max_value()
  expect settings_of(most, most).frame_time() == 10
  expect settings_of(most, most - 1).frame_time() == 11
  expect settings_of(most, 10).frame_time() == most
}

test "there's no frame time if an Int can't hold it" {
  most = Int.max_value()
  longest = FrameShape { data_bits: most, parity: :even, stop_bits: :two }
  expect settings_of(most, 9).frame_time() is none
  expect settings_of(most, most, longest).frame_time() is none
}
