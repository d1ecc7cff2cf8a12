# Reviews

## 2027-01-07, at d807810
**No bug was found.**

### What was tried
All of it ran in a separate project that had added the package.
- Both calls agreed on 170,000 cases with a new model in exact fractions, written to the spec and the two tickets. Lengths and gaps sat on the edge of each rule. The cases had every frame shape, stretches of length 0, misplaced stretches, numbers up to the largest Int, and buffers cut at the edges of stretches or at every sample.
- 10,000 of those were built from a known answer: frames from a sender up to 2% fast or slow, mixed with noisy breaks. All came back as sent.
- A lookup's failure arrived unchanged, whether it was a variant, a file error or a `Refused`. Lookups that call the package gave the right frame time, and one that edits a shared provider didn't compile.
- Seven kinds of recording each took under 0.1 s with 2 million stretches, and under 0.7 s with 20 million. An unfinished frame is read again with each buffer, but that only showed with a million glitches in one frame, where it took 6 s.

### Gaps for the owner to decide
Each follows the rules as they're written, but could mislead an engineer. A stretch is (start, length). The port has 1,000,000 samples a second, 100,000 baud, 8N1 and a glitch limit of 3, so its frame time is 100.

1. **Early spikes can turn a break into good bytes.** (0, 95) (96, 250000) gives a good 0 that nobody sent, and then the break. If the spikes keep coming less than a frame apart, no break is logged at all. Ten stretches of 95, with one high sample between each two, give ten good zeros and no error. The ticket asks for this, but no real sender has a stop bit of one sample.
2. **A line that stays low is never reported.** (0, 10) (50, 999950), read in buffers up to 1,000,000, gives no event for the break or for the frame that it began in. Both stay in `held_back`, and there's no way to say that a recording is over. So a tool that only logs events misses a stuck line, and a break that ends its last buffer. That includes NOTES.md's open question: (0, 100) gives no event with the end at 103.
3. **A spike inside a byte can change its value, with no error.** "H" with one high sample at 115 is (100, 15) (116, 24) (150, 20) (180, 10), and gives good 73 for 72. With the high sample at 104, in the start bit, it gives a false start and good 164. A low glitch as short as that is ignored.
4. **A recording that begins in mid-frame gives good bytes that weren't sent,** as README.md warns. "Hi" without its first stretch gives good 42 and good 251.
5. **A byte that starts within the glitch limit of a break's end is misread.** (0, 100) and then "H", as (103, 40) (153, 20) (183, 10), gives a break of length 143 and good 250.
6. **A stretch of length 0 can join two breaks.** (0, 100) (106, 100) gives two breaks, but with (103, 0) between them it gives one, though the line was high for six samples either way.
7. **`classify` misses a break that a buffer cuts in two.** (0, 60) (60, 60) gives two framing errors. Its false breaks, at low sample rates and with long frames, are as README.md says. The owner has already chosen to leave this call as it is.

## 2027-01-07, at 606a633
**No bug was found.** This review looked where the one above didn't: at the caller's side, and at lines that are faulty in other ways than by spikes.

### What was tried
All of it ran in separate projects that had added the package.
- 20,000 recordings with a known answer, which mixed good bytes with wrong parity bits, low stop bits, false starts, glitches, and breaks that begin in mid-frame. They ran from 50 to 3,000,000 baud, with sample numbers across 2^31, 2^32 and 2^53, whole and in buffers. A development build, an optimized one and a release each gave all 161,653 events as due.
- Senders from 10% slow to 10% fast, and low stretches made longer or shorter, as by slow edges. At four and at ten samples a bit, every byte came back from 5% slow to 2% fast. At ten, text came back with its stretches up to 0.4 of a bit off.
- Other ways to get a number out of its range: JSON, assigning to a field, `..settings`, `for edit`, an `edit` argument and `swap`. Each was refused, panicked in the caller's code or didn't compile.
- Lookups that edit the stretches, or change the settings from a task. None compiled. 900 calls at once, whose lookups slept while other tasks changed the settings, each got their own port's answer.
- A monitor's loop over 50 million buffers, with a byte cut at every end and a refused call beside each. The counts were right, the time grew in step, and the memory didn't grow.
- README.md's figures for 134.5 baud, and for a slow sender's false breaks from `classify`. They're right.

### More gaps for the owner to decide
Each follows the rules as they're written, and README.md warns of none of them. The port is as above unless a gap says otherwise, and "H" at 100 is (100, 40) (150, 20) (180, 10).

8. **A sender at a lower baud rate gives breaks, and may give no errors.** On a port that's set to 115,200, one Enter key at 9600 is (0, 105) (209, 104) (521, 417), and gives three breaks. 23 bytes of text gave 68 breaks and nothing else at 9600, and 26 breaks, 42 good bytes and no error at 19,200. A real receiver sees breaks too, but the log makes a wrong setting look like deliberate signals.
9. **A stretch that's handed over only once it has ended is misread, and isn't refused.** (0, 10) (50, 60) is one framing error. If the tool gives (0, 10) with the end at 100, and (50, 60) in the next buffer, it gets good 255 and good 224. The tool has to cut the stretch at the end, which README.md's example shows but its text doesn't say. A call doesn't know the previous end, so a buffer that's given twice can also log its break twice.
10. **After a buffer is lost or refused, the held-back stretches are read as if the line had been high.** (100, 40) with the end at 145 is the start of "H". If the next buffer is refused, and the tool keeps `held_back` and goes on, it gets good 248. In the same way, the first 60 samples of a break give good 224. README.md doesn't say what to do with `held_back` after a refusal.
11. **Glitches aren't always ignored, and can make a break or lengthen one.**
    - With a glitch limit of 5, the zero byte (100, 90) with the touching glitches (95, 5) and (190, 5) gives a break.
    - With that limit, (0, 130) and then "H" at 140, a whole bit later, gives the break and good 72. Add the glitch (134, 1), and it gives a break of length 180 and good 250. So gap 5 reaches further than the glitch limit.
    - (0, 100) and then 200 one-sample glitches, one at every fourth sample from 103, gives a break of length 900, though the line was high for three quarters of the last 800.
