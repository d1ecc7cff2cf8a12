# lowline
lowline is a Stet package for tools that monitor serial consoles. It tells a deliberate break on a serial line from a corrupted byte or a noise spike, so that a tool can log breaks, count errors and ignore glitches.

Your tool samples the line, and records each *stretch* in which it sat low, as a start and a length in samples. The package's main call, `read_frames`, reads those stretches as a serial receiver would, and reports each good byte, each error and each break. A second call, `classify`, only judges each stretch by its length.

It's proved that `read_frames` shows a whole frame of low line as a break, and that it gives back clean bytes as they were sent, if the sender is within 2% of the baud rate. That bytes survive spikes is only tested, and so is its speed. [What's proved](#whats-proved) has the details. Some recordings can mislead it, so read [Limits](#limits) before you rely on a log.

## Getting started
Add this folder to your project with `stet add DIR serial/lowline`. It needs no grants. Then save this example as src/main.stet, and run it with `stet run src/main.stet`. The comment beside each print shows what it prints.

```stet
import serial/lowline { FrameShape, Samples, Settings, Stretch }

const frame = FrameShape { data_bits: 8, parity: :no_parity, stop_bits: :one }
const console = Settings { sample_rate: 1_000_000, baud_rate: 100_000, frame, glitch_limit: 3 }

data Buffer { stretches: List<Stretch>, end: Samples }

fn low(start: Samples, length: Samples) -> Stretch { Stretch { start, length } }

fn main() {
  // This is "Hi", and the first buffer ends partway through the "i". Then the line sticks low.
  buffers = [
    Buffer {
      stretches: [low(100, 40), low(150, 20), low(180, 10), low(200, 10), low(220, 10)],
      end: 230,
    },
    Buffer { stretches: [low(230, 10), low(250, 10), low(280, 10), low(600, 400)], end: 1000 },
  ]

  var held_back = List<Stretch>()
  for buffer in buffers {
    reading = lowline.read_frames(1, held_back + buffer.stretches, buffer.end, _ => console)
    held_back = reading.held_back
    for event in reading.events {
      Console.print("{event.kind} at {event.start}")  // good(72) at 100, good(105) at 200
    }

    if reading.open_break is some(open) {
      Console.print("low for {open.length} since {open.start}")  // low for 400 since 600
    }
  }
}
```

`read_frames` takes a port number, a buffer's stretches, the buffer's *end*, and a lookup that returns that port's settings. The end is the first sample that's not yet recorded, and the sample numbers run on from one buffer to the next. A buffer must have every low sample before its end, so cut a stretch that's still going on there.

It returns a reading with four fields:
- `events` has the bytes, errors and breaks, in order of their starts.
- `held_back` has the stretches that the end may have cut. Put them in front of the next buffer's stretches.
- `open_break` has a break that may not be over yet. Log it, or you'll miss a line that stays low, and a break that ends your last buffer.
- `frame_time` is how many samples one whole frame lasts, which is the shortest that a break can be.

demo/main.stet is a longer example, which logs breaks and open breaks, counts errors and handles refusals. Run it from this folder with `stet run demo/main.stet`.

## Settings and refusals
Both calls use a port's settings in the same way.

- **The lookup** is a `readonly fn`, so it can read your settings, but one that changes them doesn't compile. It returns none for a port that it doesn't know. If it fails, with a type of your own or with `Refused`, the call fails in the same way.
- **Settings.** Parity is `:no_parity`, `:even`, `:odd`, `:mark` or `:space`, and stop bits are `:one`, `:one_and_a_half` or `:two`. For a baud rate such as 134.5, multiply both rates by the same number.
- **The frame time** is (start bit + data bits + parity bit + stop bits) × sample rate ÷ baud rate, rounded up to whole samples. A stretch that lasts that long is a *break*, and one that's no longer than the glitch limit is a *glitch*.
- **Ranges.** Rates and data bits are at least 1. Starts, lengths, glitch limits and ends are at least 0. Building a `FrameShape`, a `Settings` or a `Stretch` from a number outside its range panics, and so does passing such an end. So check a number that you read with `Rate.of(n)`, `DataBits.of(n)` or `Samples.of(n)`.

A call that's refused fails with `Refused { port, reason }`. The reason is the first of these that applies:

| Reason | Given by | When |
|-|-|-|
| `:unknown_port` | Both calls | The lookup returned none. |
| `:frame_time_too_long` | Both calls | An Int can't hold the frame time. |
| `:glitch_limit_too_high` | Both calls | The glitch limit isn't below the frame time. |
| `:too_many_data_bits` | `read_frames` | A frame has more than 9 data bits. |
| `:too_few_samples_a_bit` | `read_frames` | There are fewer than four samples a bit. |
| `:glitch_limit_over_half_a_bit` | `read_frames` | The glitch limit is more than half a bit. |
| `:misplaced_stretch(position)` | `read_frames` | A stretch starts before the previous one ends, or runs past the end. |

The position is that of the first such stretch, as given. Positions count from 0, and include any held-back stretches that you put in front.

## How `read_frames` reads a line
A stretch of length 0 is read as if it weren't there, and is never held back. It's still refused if it's out of place, and counts in a refusal's position. So (10, 0) (5, 10), with each stretch written as (start, length), is refused at position 1.

Stretches that touch are joined first, and then so are the pieces of a noisy break. Any glitch that's left counts as high line, and gives no event. Each event has a start, and one of these kinds:

| Kind | What it is |
|-|-|
| `:break(length)` | A stretch of the frame time or more, even one that begins inside a frame |
| `:false_start` | A stretch outside any frame that's no longer than half a bit |
| `:framing_error(value)` | A frame whose stop bit is low |
| `:parity_error(value)` | Any other frame whose parity bit is wrong |
| `:good(value)` | Any other frame |

- **Noisy breaks.** A *spike* is high line that lasts no longer than the glitch limit. A stretch that follows a break after a spike is joined to that break, whatever its length, and so is the next such stretch, and so on. That gives one break event, with the first piece's start and a length that includes the spikes. Only a stretch that has already been low for a whole frame takes in others, so shorter ones never add up to a break across a spike. With a glitch limit of 0, there are no spikes.
- **Frames.** A stretch that isn't a glitch or a break belongs to the latest frame if it starts at or before that frame's *stop sample*, where its first stop bit is read. Otherwise it opens a frame, or is a false start. The start bit is bit 0, and bit k is read (k + ½) × sample rate ÷ baud rate samples after the frame's start, rounded down. Low is 0. The data bits come lowest first, then any parity bit. Even and odd count the ones in the data and parity bits together, mark is 1, and space is 0.
- **Spikes in a frame.** A data, parity or stop bit that's read in a spike is low, if the joined stretches on both sides of that spike are longer than the glitch limit. So a frame whose stop bit is only such a spike is a framing error. This only changes how bits are read, and not which stretches open frames or are false starts.
- **Held back.** A stretch that reaches the end is unfinished. So is a break that ends no more than the glitch limit before it, since the high line may be a spike. So is a frame whose stop sample isn't before the end, or is at or after an unfinished stretch's start, or is in high line that later samples could still make a spike between two stretches that aren't glitches. From the earliest unfinished start on, stretches give no event and are held back, joined, glitches included. So a break only gives its event once the line has been high again for longer than the glitch limit.
- **The open break.** If a held-back stretch is already a break, `open_break` has its start and its joined length so far. Otherwise it's none. It isn't an event: it comes again with each buffer, with the same start, and gives its one break event once it's over.

## Judging stretches by length with `classify`
`classify` returns the frame time, and a verdict for each stretch, in order, by its length alone.

| A stretch's length in samples | Verdict |
|-|-|
| Up to and including the glitch limit | `:glitch` |
| Above the glitch limit, and below the frame time | `:framing_error` |
| The frame time or more | `:break` |

```stet
import serial/lowline { FrameShape, Settings, Stretch }

fn settings_of(port: Int) -> Settings? {
  if port != 1 { return none }
  frame = FrameShape { data_bits: 8, parity: :no_parity, stop_bits: :one }
  Settings { sample_rate: 1_000_000, baud_rate: 115_200, frame, glitch_limit: 3 }
}

fn main() {
  stretches = [
    Stretch { start: 1000, length: 2 },
    Stretch { start: 5000, length: 86 },
    Stretch { start: 9000, length: 87 },
  ]

  report = lowline.classify(1, stretches, settings_of)
  Console.print("{report.frame_time}")  // 87
  for verdict in report.verdicts { Console.print(verdict.name) }  // glitch, framing_error, break
}
```

## Limits
The examples here write a stretch as (start, length). Unless they say otherwise, they use the port in [Getting started](#getting-started), whose frame time is 100 and whose glitch limit is 3.

### Recording a line for `read_frames`
- **A buffer must have every low sample before its end.** So cut a stretch that's still going on at the end, and give the rest of it in the next buffer. `read_frames` can't know of a stretch that it wasn't given, so it doesn't refuse that buffer. It takes the line for high there, and can give good bytes that nobody sent. For example, (0, 10) (50, 60) is one framing error. If a buffer ends at 100, it must have (0, 10) (50, 50), and the next (100, 10). A tool that keeps (50, 60) for the next buffer gets good 255 and good 224.
- **After a buffer is lost or refused, drop the held-back stretches,** or you can get good bytes that nobody sent. If (100, 40) is held back at 145, and the samples from there to 400 are lost, keeping it gives good 248. The next buffer may then begin in mid-frame.
- **A recording that begins in mid-frame can be misread until the line goes idle.** A data bit is then taken for a start bit, which can give errors, or good frames with values that were never sent.
- **A break gives no event until it's over.** A line that stays low, or a break that ends your last buffer, only shows as the open break.
- **A sender at a lower baud rate gives breaks, and maybe no errors.** So a wrong setting can look like deliberate signals. On a port that's set to 115,200 baud, one Enter key at 9600 gives three breaks and nothing else.

### Noise and `read_frames`
- **A spike early in a start bit, or next to a glitch, can spoil a byte,** since it can't be told from other noise. An "H" at 100 with one high sample at 104 gives a false start and good 164. With high samples at 135 and 136, its next three low samples are a glitch, and it gives good 76 with no error.
- **A break has to begin with a whole frame of low line, with no spike in it.** Its pieces before that are read as frames, and can come back as good bytes if a spike is next to a glitch. A break whose pieces are all shorter than a frame isn't logged as a break.
- **A byte that starts within the glitch limit of a break's end is misread,** since its first stretch is joined to the break. After (0, 100), an "H" at 104 is good 72, but one at 103 gives a break of length 143 and good 250.
- **Glitches just after a break lengthen it, and so can swallow a later start bit.** After (0, 130), an "H" at 139 is good 72. With the glitch (133, 3) between them, it gives a break of length 179 and good 250.
- **Glitches that touch a stretch count in its length.** With a glitch limit of 5, (100, 90) is good 0, but (95, 5) (100, 90) (190, 5) is a break.

### `classify`
`classify` sees only lengths, so mind these things:
- A good byte's low bits come back as framing errors. To count real errors, use `read_frames`.
- Take at least three samples a bit. With fewer, a good zero byte from a slow sender can look like a break. At 11,000 samples a second and 10,000 baud, 8N1, one that's sent 2% slow can touch 11 samples, which is the frame time. At one sample a bit or fewer, so can one that's sent on time. Near that rate, a fast sender's stop bit can also fall between two samples, and join two bytes into one stretch.
- A longer frame leaves less room for a slow sender, and more samples don't always help. With parity and one stop bit, a zero byte that's sent 5% slow can look like a break with 11 data bits at three samples a bit, and with 17 even at a hundred.
- Hold a break for at least the frame time that's reported. In the example for `classify`, a frame lasts 86.81 sample periods, and a line that's low for between 86 and 87 is recorded as either, depending on where the samples fall. So a break of exactly one frame can be missed, and a slightly shorter stretch can be taken for one.

### Where the proofs stop
- The proof that clean frames come back as sent doesn't cover bytes in a recording that also has noise or a break.
- The proofs don't cover your lookup's own code, which may still panic, hang or return the wrong port's settings. They use sample lookups, which don't call the package, and either can't fail or fail with an Int, a record or a `Refused`.

## What's proved
These are proved of `read_frames`, for all settings, stretches and ends:
- The events and the held-back stretches follow the rules in frame_rules.stet, and the events are in order of their starts. That those rules match [How `read_frames` reads a line](#how-read_frames-reads-a-line) is only tested.
- On any port that it accepts, clean frames from a sender within 2% of the baud rate come back as good with exactly the values sent, even back to back, and there are no other events. This assumes that the sender's clock is steady, and that the recording begins on an idle line, has nothing but those frames in it, and lasts through the last frame's first stop bit.
- Once the stretches are joined, each that `classify` would call a break gives a break event, unless it's held back. Nothing else gives one.
- Once the recording has a whole frame of low line, that break is shown, either as an event or as the open break, and never as both. A stretch is the open break exactly when it's held back and is a break.
- Once the line has been low for a whole frame, spikes never make that break be logged twice, and its later pieces give no events. All of it is in one break event, or else all of it is held back.
- Every break event begins with a whole frame of low line, with no spike in it.
- No frame is good, or a parity error, if its stop sample is in a spike between two stretches that aren't glitches.
- In a recording with no break in it, spikes only change how a frame's bits are read, and how long it waits for its stop bit. The same stretches open frames or are false starts.
- A recording that's accepted is read just as it is without its stretches of length 0, and none of those is held back.
- Reading a recording in two buffers, cut anywhere, gives the same events as reading it whole, and the same held-back stretches and open break at its end. More buffers follow from that, one cut at a time, and are also tested.
- Unless the lookup fails, a call is refused exactly when one of the reasons above applies. It gives the first such reason, with the right position for a stretch.

These are proved of `classify`, for all settings and stretches:
- A stretch is a break exactly when its recorded length covers a whole frame, stop bits included, and a glitch exactly when it's no longer than the glitch limit. Each stretch gets one verdict, in order.
- If a stretch is a break, so is any longer one with the same settings.
- A call succeeds exactly when the lookup returns settings whose glitch limit is below their frame time, and that time fits in an Int.
- A good byte is never a break in either of the two cases below. Both assume that the recording catches each stop bit, and makes a stretch at most one sample longer than it really was.
  - The sender is no slower than the baud rate, and there's more than one sample for each bit that it sends.
  - The sender is at most 5% slow, there are at least three samples a bit, and a frame has at most 9 data bits.

These are proved of both calls:
- The frame time is the least whole number of samples that isn't shorter than the true duration.
- The lookup is asked once, and only about the port that you named. The answer comes from the settings that it returned.
- A refusal by the package names your port, and its reason and numbers are true. A failure of the lookup reaches you as it is, even if it's a `Refused` that names another port.
- No settings or stretch holds a number outside the ranges above. The `of` checks accept exactly those ranges, and building a value from numbers that passed them never panics.
- The package's own code never overflows, panics or loops forever.

## What's only tested
- The time that `read_frames` takes grows in step with the number of stretches. test/large_recording.sh gives it ten kinds of recording, of two million stretches each, and only rules out growth that's much steeper.
- frame_rules.stet matches the rules that this page gives. `read_frames` is compared with a separate, slow model on generated noise, and reads frames from a simulated line.
- Frames come back as sent with spikes anywhere in their low bits, other than early in a start bit or next to a glitch.
- Sampling good bytes gives no break from `classify`, which tries what the two proofs about them assume. The simulated line has clean edges and a steady clock.
- A line that's held low for the reported frame time is recorded as a break, on that same line.
- A refusal's message names the port and says what's wrong.
- A lookup can itself call `classify`.
- The demo and the two programs on this page print what they should. test/readme_example.sh runs those two from a project that has added the package.

Two more rules are checked in other ways:
- The compiler checks that a lookup can't change the settings. test/readonly_lookup.sh expects it to refuse one that edits a Map, one that edits a provider and one that writes a file.
- A number's range is checked at run time, where your code builds the value. test/out_of_range.sh expects the panic for each field, and for a recording's end.

## Working on the package
`stet prove --thorough` and `stet test --thorough --scripts` run all of the proofs and tests. NOTES.md lists the rules that a change has to keep.

| Where | What's there |
|-|-|
| lowline.stet | The types and the code that both calls share |
| frames.stet, classify.stet | The code of each call |
| frame_rules.stet, classify_rules.stet, threshold_rules.stet | The rules that the code is proved to follow, for each call and for both |
| proved.stet, promises/ | What the package promises its users, proved from those rules |
| proofs/ | The lemmas that the proofs need |
| lowline.tests, frames.tests, classify.tests | The tests of each file, which can see its private names |
| tests/ | The tests of `read_frames` as a user calls it, by subject |
| tests/support/ | The slow model, the simulated sender, the generators and other shared helpers |
| test/ | Scripts that try the package from a user's project |
