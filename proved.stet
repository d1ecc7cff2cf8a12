// What the package promises, and the harms that must never happen, stated from the engineer's side.
// The promises are in the files below, and the lemmas behind them are in proofs/. They're all only
// here to be proved, so users can't import them.

// Of both calls:
import ./promises/lookup
import ./promises/ranges

// Of classify:
import ./promises/verdicts

// Of read_frames:
import ./promises/break_events
import ./promises/frame_events
import ./promises/recordings

must be proved
