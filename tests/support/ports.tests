// The settings and the lookups that tests share.
import ../../lowline { DataBits, FrameShape, Parity, Rate, Refused, Settings, classify }

pub const eight_n_one = FrameShape { data_bits: 8, parity: :no_parity, stop_bits: :one }

pub fn settings_of(
  sample_rate: Rate,
  baud_rate: Rate,
  frame: FrameShape = eight_n_one,
) -> Settings {
  Settings { sample_rate, baud_rate, frame, glitch_limit: 0 }
}

// Its frame time is 87 samples.
pub const console = Settings { ..settings_of(1_000_000, 115_200), glitch_limit: 3 }

// Ten samples a bit, so the frame time is 100 and a frame's stop sample is its start plus 95.
pub const ten_x = Settings { ..settings_of(1_000_000, 100_000), glitch_limit: 3 }

// It has just under four samples a bit.
pub const undersampled = Settings { ..ten_x, sample_rate: 399_999, glitch_limit: 2 }

// Its frame time is 87, and a frame's stop sample is its start plus 82.
pub fn seven_bits(parity: Parity) -> Settings {
  Settings { ..console, frame: FrameShape { data_bits: 7, parity, stop_bits: :one } }
}

pub fn with_data_bits(settings: Settings, data_bits: DataBits) -> Settings {
  Settings { ..settings, frame: FrameShape { ..settings.frame, data_bits } }
}

pub fn rack(port: Int) -> Settings? {
  match port {
    1 => console
    2 => Settings { ..settings_of(1_000_000, 9600), glitch_limit: 100 }
    3 => Settings { ..console, glitch_limit: 87 }
    else => none
  }
}

pub data Unreadable { port: Int }

pub fn broken_lookup(port: Int) -> Settings? { fail Unreadable { port } }

pub fn refusing_lookup(port: Int) -> Settings? { fail Refused { port, reason: :unknown_port } }

// A lookup that tries its settings on another port first, and so passes on that port's refusal.
pub fn trying_lookup(port: Int) -> Settings? {
  _ = classify(3, [], rack)
  rack(port)
}
