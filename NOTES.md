# Notes

## Open questions about the spec
- Is the length in case 1 of the ticket on stuck lines a slip? For (50, 999950) and (1000000, 50), it asks for a break at 50 of length 1,000,050. That's the sample where the break ends. `read_frames` gives 1,000,000, which is how long the line was low, and is how the ticket's other cases count.
- Should (10, 0) (5, 10) be refused? It is, at position 1, since the two are out of order and a stretch of length 0 is still refused if it's out of place. But it's the second that's named, and if the first weren't there, it would be accepted.

## Rules that must always hold
`read_frames` leaves out stretches of length 0, and joins the rest before it judges them: first those that touch, and then a break and each stretch that follows it after a spike. A spike is high line that lasts no longer than the glitch limit. So for that call, rules 1, 2 and 10 are about the joined stretches.

1. A stretch is a break exactly when it covers a whole frame: the start bit, the data bits, any parity bit and the stop bits. One sample short is never a break.
2. A stretch no longer than the port's glitch limit is always a glitch, and a longer one never is.
3. The frame time is the true duration rounded up to whole samples: never shorter, and less than one sample longer.
4. A port whose glitch limit isn't below its frame time is refused.
5. `classify` gives every stretch exactly one verdict, in the order given.
6. The verdicts, the events and the frame time come from the settings of the port that was asked for, and looking those up can't change them.
7. Rates and data bits are at least 1, and starts, lengths, glitch limits and a recording's end are at least 0. No other number reaches either call.
8. A good byte is never a break, within the limits on the sample rate and the sender's speed that README.md gives.
9. On any port that `read_frames` accepts, clean frames from a sender within 2% of the baud rate, recorded from an idle line, come back as good with exactly the values sent, even back to back.
10. The break events of `read_frames` are exactly those joined stretches, not held back, that `classify` says are breaks.
11. Reading a recording in buffers, cut anywhere, gives the same events as reading it whole.
12. The time that `read_frames` takes grows in step with the number of stretches.
13. Once the line has been low for a whole frame, spikes never make `read_frames` log that break twice.
14. Shorter stretches never add up to a break across a spike. Apart from joining a break's pieces, spikes only change how a frame's bits are read, and how long it waits for its stop bit.
15. Once the recording has a whole frame of low line, `read_frames` shows that break, either as an event or as the open break, and never as both.
16. No frame is good, or a parity error, if its stop bit was only a spike between two stretches that aren't glitches.

## Other rules
- `classify` judges each stretch alone, by its length. It doesn't join, sort or refuse stretches that touch, overlap or are out of order.
- To `classify`, a stretch of length 0 is a glitch.
- The stretches on the two sides of a spike are those right next to it. A glitch in high line makes two spikes of it, and neither is read as low, however short they are together.
- A port is refused if its frame time is more samples than an Int can hold.
- A port with bad settings is refused even when there are no stretches.
- A port that the lookup doesn't know is refused, and a failure of the lookup reaches the caller as it is.
