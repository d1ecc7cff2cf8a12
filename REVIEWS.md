# Reviews

## 2027-01-07, at d807810
**No bug was found.**

### What was tried
All of it ran in a separate project that had added the package.
- Both calls agreed on 170,000 cases with a new model in exact fractions, written to the spec and the two tickets. Lengths and gaps sat on the edge of each rule. The cases had every frame shape, stretches of length 0, misplaced stretches, numbers up to the largest Int, and buffers cut at the edges of stretches or at every sample.
- 10,000 of those were built from a known answer: frames from a sender up to 2% fast or slow, mixed with noisy breaks. All came back as sent.
- A lookup's failure arrived unchanged, whether it was a variant, a file error or a `Refused`. Lookups that call the package gave the right frame time, and one that edits a shared provider didn't compile.
- Seven kinds of recording each took under 0.1 s with 2 million stretches, and under 0.7 s with 20 million. An unfinished frame is read again with each buffer, but that only showed with a million glitches in one frame, where it took 6 s.

### Gaps for the owner to decide
Each follows the rules as they're written, but could mislead an engineer. A stretch is (start, length). The port has 1,000,000 samples a second, 100,000 baud, 8N1 and a glitch limit of 3, so its frame time is 100.

1. **Early spikes can turn a break into good bytes.** (0, 95) (96, 250000) gives a good 0 that nobody sent, and then the break. If the spikes keep coming less than a frame apart, no break is logged at all. Ten stretches of 95, with one high sample between each two, give ten good zeros and no error. The ticket asks for this, but no real sender has a stop bit of one sample.
2. **A line that stays low is never reported.** (0, 10) (50, 999950), read in buffers up to 1,000,000, gives no event for the break or for the frame that it began in. Both stay in `held_back`, and there's no way to say that a recording is over. So a tool that only logs events misses a stuck line, and a break that ends its last buffer. That includes NOTES.md's open question: (0, 100) gives no event with the end at 103.
3. **A spike inside a byte can change its value, with no error.** "H" with one high sample at 115 is (100, 15) (116, 24) (150, 20) (180, 10), and gives good 73 for 72. With the high sample at 104, in the start bit, it gives a false start and good 164. A low glitch as short as that is ignored.
4. **A recording that begins in mid-frame gives good bytes that weren't sent,** as README.md warns. "Hi" without its first stretch gives good 42 and good 251.
5. **A byte that starts within the glitch limit of a break's end is misread.** (0, 100) and then "H", as (103, 40) (153, 20) (183, 10), gives a break of length 143 and good 250.
6. **A stretch of length 0 can join two breaks.** (0, 100) (106, 100) gives two breaks, but with (103, 0) between them it gives one, though the line was high for six samples either way.
7. **`classify` misses a break that a buffer cuts in two.** (0, 60) (60, 60) gives two framing errors. Its false breaks, at low sample rates and with long frames, are as README.md says. The owner has already chosen to leave this call as it is.
