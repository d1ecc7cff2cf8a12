# Notes

## Rules that must always hold
A *spike* is high line that lasts no longer than the glitch limit. `classify` judges the stretches as they're given. `read_frames` judges them once they're *joined*: it leaves out those of length 0, joins those that touch, and then joins a break and each stretch that follows it after a spike.

1. A stretch is a break exactly when it covers a whole frame: the start bit, the data bits, any parity bit and the stop bits. One sample short is never a break. Both calls go by this, so the break events of `read_frames` are exactly those joined stretches, not held back, that `classify` says are breaks.
2. A stretch is a glitch exactly when it's no longer than the port's glitch limit. A port whose glitch limit isn't below its frame time is refused, so `classify` gives every stretch exactly one verdict, in the order given.
3. The frame time is the true duration rounded up to whole samples: never shorter, and less than one sample longer.
4. The verdicts, the events and the frame time come from the settings of the port that was asked for, and looking those up can't change them.
5. Rates and data bits are at least 1, and starts, lengths, glitch limits and a recording's end are at least 0. No other number reaches either call.
6. A good byte is never a break, within the limits on the sample rate and the sender's speed that README.md gives.
7. On any port that `read_frames` accepts, clean frames from a sender within 2% of the baud rate, recorded from an idle line, come back as good with exactly the values sent, even back to back.
8. Once the recording has a whole frame of low line, `read_frames` shows that break, either as an event or as the open break, and never as both. Spikes after that never make it log the break twice.
9. Shorter stretches never add up to a break across a spike. Apart from joining a break's pieces, spikes only change how a frame's bits are read, and how long it waits for its stop bit. No frame is good, or a parity error, if its stop bit was only a spike between two stretches that aren't glitches.
10. Reading a recording in buffers, cut anywhere, gives the same events as reading it whole.
11. The time that `read_frames` takes grows in step with the number of stretches.

## Other rules
- `classify` accepts stretches that touch, overlap or are out of order, and doesn't join or sort them.
- The stretches on the two sides of a spike are those right next to it. A glitch in high line makes two spikes of it, and neither is read as low, however short they are together.
- A port with bad settings is refused even when there are no stretches.
