# Notes

## Open questions about the spec
- **Does the tool hand over the low bits of good bytes too?** A good byte has low stretches of its own, such as its start bit, which are longer than a glitch and shorter than a frame. The spec has three verdicts and gives every stretch one, so these come back as framing errors: 16 of them for a clean "Hello" at 8N1. A tool that counts framing errors has to leave out the stretches that its receiver decoded. The alternative is to decode frames from the stretches' starts, and add a fourth verdict for good data.
- **Should a port with fewer than three samples a bit be refused?** There a good zero byte can be recorded as a whole frame time, and so come back as a break. At one sample a bit, nine low bits can touch ten samples. At 1.1 it takes a sender that's 2% slow, and at two, with a parity bit, one that's 5% slow. At 1.01, two bytes that are sent 2% fast can be recorded as one stretch. The spec gives no least sample rate and no tolerance for the sender's clock, so such a port is accepted, and README.md warns of it. The alternative is a new reason to refuse, which would also turn away low rates that work with an accurate sender, and wouldn't be enough for a slow one with 11 data bits or more.
- **Is a stretch of n samples n sample periods long?** The line may really have been low for up to one period more or less. The spec measures lengths in samples, so they're taken as exact, with no margin. At 1,000,000 samples a second and 115,200 baud, 8N1, a break of exactly one frame is then missed 19% of the time, and a line that's low for 0.6 of a sample less is taken for a break 21% of the time. The alternative is to ask for one more sample, which ends those false breaks but misses more real ones.

## Rules that must always hold
1. A stretch is a break exactly when it covers a whole frame: the start bit, the data bits, any parity bit and the stop bits. One sample short is never a break.
2. A stretch no longer than the port's glitch limit is always a glitch, and a longer one never is.
3. The frame time is the true duration rounded up to whole samples: never shorter, and less than one sample longer.
4. A port whose glitch limit isn't below its frame time is refused.
5. Every stretch gets exactly one verdict, in the order given.
6. The verdicts and the frame time come from the settings of the port that was asked for, and looking those up can't change them.
7. Rates and data bits are at least 1, and starts, lengths and glitch limits are at least 0. No other number reaches `classify`.
8. A good byte is never a break, within the limits on the sample rate and the sender's speed that README.md gives.

## Other rules
- Each stretch is judged alone, by its length. Stretches that touch, overlap or are out of order aren't joined, sorted or refused.
- A stretch of length 0 is a glitch.
- A port is refused if its frame time is more samples than an Int can hold.
- A port with bad settings is refused even when there are no stretches.
- A port that the lookup doesn't know is refused, and a failure of the lookup reaches the caller as it is.
