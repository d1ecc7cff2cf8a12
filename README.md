# lowline
A Stet package that tells a deliberate break on a serial line from a corrupted byte or a noise spike. Give it a port number, the stretches in which that line sat low, and a lookup for the port's settings. It has two calls, and each also returns the frame time that it used:
- `read_frames` reads the line as a receiver does, so use it to count errors on a line that carries data. See [Reading frames](#reading-frames).
- `classify` returns a verdict for each stretch, in order, by its length alone.

| A stretch's length in samples | Verdict |
|-|-|
| Up to and including the glitch limit | `:glitch` |
| Above the glitch limit, and below the frame time | `:framing_error` |
| The frame time or more | `:break` |

The frame time is (start bit + data bits + parity bit + stop bits) × sample rate ÷ baud rate, rounded up to whole samples.

## Using it
Add this folder to your project with `stet add DIR serial/lowline`. It needs no grants.

```stet
import serial/lowline { FrameShape, Settings, Stretch }

fn settings_of(port: Int) -> Settings? {
  if port != 1 { return none }
  frame = FrameShape { data_bits: 8, parity: :no_parity, stop_bits: :one }
  Settings { sample_rate: 1_000_000, baud_rate: 115_200, frame, glitch_limit: 3 }
}

fn main() {
  stretches = [
    Stretch { start: 1000, length: 2 },
    Stretch { start: 5000, length: 86 },
    Stretch { start: 9000, length: 87 },
  ]

  report = lowline.classify(1, stretches, settings_of)
  Console.print("{report.frame_time}")  // 87
  for verdict in report.verdicts { Console.print(verdict.name) }  // glitch, framing_error, break
}
```

- **The lookup** is a `readonly fn`, so it can read your settings, but one that changes them doesn't compile. It returns none for a port that it doesn't know. If it fails, with a type of your own or with `Refused`, `classify` fails in the same way.
- **Settings.** Parity is `:no_parity`, `:even`, `:odd`, `:mark` or `:space`, and stop bits are `:one`, `:one_and_a_half` or `:two`. For a baud rate such as 134.5, multiply both rates by the same number.
- **Ranges.** Rates and data bits are at least 1. Starts, lengths and glitch limits are at least 0. Building a `FrameShape`, a `Settings` or a `Stretch` from a number outside its range panics, so check one that you read with `Rate.of(n)`, `DataBits.of(n)` or `Samples.of(n)`.
- **Refusals.** `classify` fails with `Refused { port, reason }`. The reason is `:unknown_port`, `:glitch_limit_too_high` if the limit isn't below the frame time, or `:frame_time_too_long` if an Int can't hold it.

`classify` sees only lengths, so mind these things:
- A good byte's low bits come back as framing errors. To count real errors, use `read_frames`.
- Take at least three samples a bit. With fewer, a good zero byte from a slow sender can look like a break. At 11,000 samples a second and 10,000 baud, 8N1, one that's sent 2% slow can touch 11 samples, which is the frame time. At one sample a bit or fewer, so can one that's sent on time. Near that rate, a fast sender's stop bit can also fall between two samples, and join two bytes into one stretch.
- A longer frame leaves less room for a slow sender, and more samples don't always help. With parity and one stop bit, a zero byte that's sent 5% slow can look like a break with 11 data bits at three samples a bit, and with 17 even at a hundred.
- Hold a break for at least the frame time that's reported. In the example above, a frame lasts 86.81 sample periods, and a line that's low for between 86 and 87 is recorded as either, depending on where the samples fall. So a break of exactly one frame can be missed, and a slightly shorter stretch can be taken for one.

## Reading frames
`read_frames` also takes the recording's *end*, which is the first sample not yet recorded. It returns the events in order of their starts, and holds back the stretches that the end may have cut. Put those in front of the next buffer's stretches, and let the sample numbers run on.

**A buffer must have every low sample before its end.** So cut a stretch that's still going on at the end, and give the rest of it in the next buffer. `read_frames` can't know of a stretch that it wasn't given, so it doesn't refuse that buffer. It takes the line for high there, and can give good bytes that nobody sent. For example, with each stretch as (start, length) on the port below, (0, 10) (50, 60) is one framing error. If a buffer ends at 100, it must have (0, 10) (50, 50), and the next (100, 10). A tool that keeps (50, 60) for the next buffer gets good 255 and good 224.

```stet
import serial/lowline { FrameShape, Samples, Settings, Stretch }

const frame = FrameShape { data_bits: 8, parity: :no_parity, stop_bits: :one }
const console = Settings { sample_rate: 1_000_000, baud_rate: 100_000, frame, glitch_limit: 3 }

data Buffer { stretches: List<Stretch>, end: Samples }

fn low(start: Samples, length: Samples) -> Stretch { Stretch { start, length } }

fn main() {
  // This is "Hi", and the first buffer ends partway through the "i". Then the line sticks low.
  buffers = [
    Buffer {
      stretches: [low(100, 40), low(150, 20), low(180, 10), low(200, 10), low(220, 10)],
      end: 230,
    },
    Buffer { stretches: [low(230, 10), low(250, 10), low(280, 10), low(600, 400)], end: 1000 },
  ]

  var held_back = List<Stretch>()
  for buffer in buffers {
    reading = lowline.read_frames(1, held_back + buffer.stretches, buffer.end, _ => console)
    held_back = reading.held_back
    for event in reading.events {
      Console.print("{event.kind} at {event.start}")  // good(72) at 100, good(105) at 200
    }

    if reading.open_break is some(open) {
      Console.print("low for {open.length} since {open.start}")  // low for 400 since 600
    }
  }
}
```

demo/main.stet is a longer example, which logs breaks and open breaks, counts errors and handles refusals.

A stretch of length 0 is read as if it weren't there, and is never held back. It's still refused if it's out of place, and counts in a refusal's position.

Stretches that touch are joined first, and then so are the pieces of a noisy break. Any glitch that's left counts as high line, and gives no event. Each event has a start, and one of these kinds:

| Kind | What it is |
|-|-|
| `:break(length)` | A stretch of the frame time or more, even one that begins inside a frame |
| `:false_start` | A stretch outside any frame that's no longer than half a bit |
| `:framing_error(value)` | A frame whose stop bit is low |
| `:parity_error(value)` | Any other frame whose parity bit is wrong |
| `:good(value)` | Any other frame |

- **Noisy breaks.** A *spike* is high line that lasts no longer than the glitch limit. A stretch that follows a break after a spike is joined to that break, whatever its length, and so is the next such stretch, and so on. That gives one break event, with the first piece's start and a length that includes the spikes. Only a stretch that has already been low for a whole frame takes in others, so shorter ones never add up to a break across a spike. With a glitch limit of 0, there are no spikes.
- **Frames.** A stretch that isn't a glitch or a break belongs to the latest frame if it starts at or before that frame's *stop sample*, where its first stop bit is read. Otherwise it opens a frame, or is a false start. The start bit is bit 0, and bit k is read (k + ½) × sample rate ÷ baud rate samples after the frame's start, rounded down. Low is 0. The data bits come lowest first, then any parity bit. Even and odd count the ones in the data and parity bits together, mark is 1, and space is 0.
- **Spikes in a frame.** A data, parity or stop bit that's read in a spike is low, if the joined stretches on both sides of that spike are longer than the glitch limit. So a frame whose stop bit is only such a spike is a framing error. This only changes how bits are read, and not which stretches open frames or are false starts.
- **Held back.** A stretch that reaches the end is unfinished. So is a break that ends no more than the glitch limit before it, since the high line may be a spike. So is a frame whose stop sample isn't before the end, or is at or after an unfinished stretch's start, or is in high line that later samples could still make a spike between two stretches that aren't glitches. From the earliest unfinished start on, stretches give no event and are held back, joined, glitches included. So a break only gives its event once the line has been high again for longer than the glitch limit.
- **The open break.** If a held-back stretch is already a break, `open_break` has its start and its joined length so far. Otherwise it's none. Log it, or you'll miss a line that stays low, and a break that ends your last buffer. It isn't an event: it comes again with each buffer, with the same start, and gives its one break event once it's over.
- **Refusals.** The lookup, the ranges and the refusals above apply here too, and the end is at least 0. After those refusals, the first of these that applies is the reason:
  - `:too_many_data_bits`, for more than 9
  - `:too_few_samples_a_bit`, for fewer than four
  - `:glitch_limit_over_half_a_bit`
  - `:misplaced_stretch(position)`, for the first stretch, as given, that starts before the previous one ends or runs past the end. Positions count from 0, and include any held-back stretches that you put in front.

**A recording that begins in mid-frame can be misread until the line goes idle.** A data bit is then taken for a start bit, which can give errors, or good frames with values that were never sent.

**A spike early in a start bit, or next to a glitch, can still spoil a byte,** since it can't be told from other noise. On the port in the example, "H" with one high sample at 104 gives a false start and good 164. With high samples at 135 and 136, its next three low samples are a glitch, and it gives good 76 with no error.

## What's proved
Of `classify`, for all settings and stretches:
- A stretch is a break exactly when its recorded length covers a whole frame, stop bits included, and a glitch exactly when it's no longer than the glitch limit. Each stretch gets one verdict, in order.
- If a stretch is a break, so is any longer one with the same settings.
- A call succeeds exactly when the lookup returns settings whose glitch limit is below their frame time, and that time fits in an Int.
- A good byte is never a break in either of the two cases below. Both assume that the recording catches each stop bit, and makes a stretch at most one sample longer than it really was.
  - The sender is no slower than the baud rate, and there's more than one sample for each bit that it sends.
  - The sender is at most 5% slow, there are at least three samples a bit, and a frame has at most 9 data bits.

Of `read_frames`, for all settings, stretches and ends:
- The events and the held-back stretches follow the rules in frame_rules.stet, and the events are in order of their starts. That those rules match [Reading frames](#reading-frames) is only tested.
- On any port that it accepts, clean frames from a sender within 2% of the baud rate come back as good with exactly the values sent, even back to back, and there are no other events. This assumes that the sender's clock is steady, and that the recording begins on an idle line, has nothing but those frames in it, and lasts through the last frame's first stop bit. So it doesn't cover bytes in a recording that also has noise or a break.
- Once the stretches are joined, each that `classify` would call a break gives a break event, unless it's held back. Nothing else gives one.
- Once the recording has a whole frame of low line, that break is shown, either as an event or as the open break, and never as both. A stretch is the open break exactly when it's held back and is a break.
- Once the line has been low for a whole frame, spikes never make that break be logged twice, and its later pieces give no events. All of it is in one break event, or else all of it is held back.
- Every break event begins with a whole frame of low line, with no spike in it. So a break's pieces before that are read as frames, and can still come back as good bytes if a spike is next to a glitch. A break whose pieces are all shorter than a frame isn't logged as a break.
- No frame is good, or a parity error, if its stop sample is in a spike between two stretches that aren't glitches.
- In a recording with no break in it, spikes only change how a frame's bits are read, and how long it waits for its stop bit. The same stretches open frames or are false starts.
- A recording that's accepted is read just as it is without its stretches of length 0, and none of those is held back.
- Reading a recording in two buffers, cut anywhere, gives the same events as reading it whole, and the same held-back stretches and open break at its end. More buffers follow from that, one cut at a time, and are also tested.
- Unless the lookup fails, a call is refused exactly when one of the reasons above applies. It gives the first such reason, with the right position for a stretch.

Of both:
- The frame time is the least whole number of samples that isn't shorter than the true duration.
- The lookup is asked once, and only about the port that you named. The answer comes from the settings that it returned.
- A refusal by the package names your port, and its reason and numbers are true. A failure of the lookup reaches you as it is, even if it's a `Refused` that names another port.
- No settings or stretch holds a number outside the ranges above. The `of` checks accept exactly those ranges, and building a value from numbers that passed them never panics.
- The package's own code never overflows, panics or loops forever.

The proofs don't cover your lookup's own code, which may still panic, hang or return the wrong port's settings. They use sample lookups, which don't call the package, and either can't fail or fail with an Int, a record or a `Refused`. A lookup that calls `classify` is only tested.

## What's checked in other ways
- **By the compiler:** a lookup can't change the settings. test/readonly_lookup.sh expects it to refuse one that edits a Map, one that edits a provider and one that writes a file.
- **At run time:** a number's range, where your code builds the value. test/out_of_range.sh expects the panic for each field, and for a recording's end.
- **Only tested:**
  - That the time `read_frames` takes grows in step with the number of stretches. test/large_recording.sh gives it ten kinds of recording, of two million stretches each, and only rules out growth that's much steeper.
  - That frame_rules.stet matches the rules under Reading frames. `read_frames` is compared with a separate, slow model on generated noise, and reads frames from a simulated line.
  - That frames come back as sent with spikes anywhere in their low bits, other than early in a start bit or next to a glitch.
  - A refusal's message.
  - That sampling good bytes gives no break from `classify`, which tries what the two proofs about them assume. The simulated line has clean edges and a steady clock.
  - That a line held low for the reported frame time is recorded as a break, on that same line.
  - The demo, and the examples above, which test/readme_example.sh runs from a project that has added the package.

`stet prove --thorough` and `stet test --thorough --scripts` run all of these.
