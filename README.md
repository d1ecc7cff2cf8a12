# lowline
A Stet package that tells a deliberate break on a serial line from a corrupted byte or a noise spike. Give it a port number, the stretches in which that line sat low, and a lookup for the port's settings. It returns a verdict for each stretch, in order, and the frame time that it used.

| A stretch's length in samples | Verdict |
|-|-|
| Up to and including the glitch limit | `:glitch` |
| Above the glitch limit, and below the frame time | `:framing_error` |
| The frame time or more | `:break` |

The frame time is (start bit + data bits + parity bit + stop bits) × sample rate ÷ baud rate, rounded up to whole samples.

## Using it
Add this folder to your project with `stet add DIR serial/lowline`. It needs no grants.

```stet
import serial/lowline { FrameShape, Settings, Stretch }

fn settings_of(port: Int) -> Settings? {
  if port != 1 { return none }
  frame = FrameShape { data_bits: 8, parity: :no_parity, stop_bits: :one }
  Settings { sample_rate: 1_000_000, baud_rate: 115_200, frame, glitch_limit: 3 }
}

fn main() {
  stretches = [
    Stretch { start: 1000, length: 2 },
    Stretch { start: 5000, length: 86 },
    Stretch { start: 9000, length: 87 },
  ]

  report = lowline.classify(1, stretches, settings_of)
  Console.print("{report.frame_time}")  // 87
  for verdict in report.verdicts { Console.print(verdict.name) }  // glitch, framing_error, break
}
```

demo/main.stet is a longer example, which logs breaks, counts framing errors and handles refusals.

- **The lookup** is a `readonly fn`, so it can read your settings, but one that changes them doesn't compile. It returns none for a port that it doesn't know. If it fails, with a type of your own or with `Refused`, `classify` fails in the same way.
- **Settings.** Parity is `:no_parity`, `:even`, `:odd`, `:mark` or `:space`, and stop bits are `:one`, `:one_and_a_half` or `:two`. For a baud rate such as 134.5, multiply both rates by the same number.
- **Ranges.** Rates and data bits are at least 1. Starts, lengths and glitch limits are at least 0. Building a `FrameShape`, a `Settings` or a `Stretch` from a number outside its range panics, so check one that you read with `Rate.of(n)`, `DataBits.of(n)` or `Samples.of(n)`.
- **Refusals.** `classify` fails with `Refused { port, reason }`. The reason is `:unknown_port`, `:glitch_limit_too_high` if the limit isn't below the frame time, or `:frame_time_too_long` if an Int can't hold it.

The package sees only lengths, so mind these things:
- A good byte's low bits come back as framing errors. Leave out the stretches that your receiver decoded.
- Take at least three samples a bit. With fewer, a good zero byte from a slow sender can look like a break. At 11,000 samples a second and 10,000 baud, 8N1, one that's sent 2% slow can touch 11 samples, which is the frame time. At one sample a bit or fewer, so can one that's sent on time. Near that rate, a fast sender's stop bit can also fall between two samples, and join two bytes into one stretch.
- A longer frame leaves less room for a slow sender, and more samples don't always help. With parity and one stop bit, a zero byte that's sent 5% slow can look like a break with 11 data bits at three samples a bit, and with 17 even at a hundred.
- Hold a break for at least the frame time that's reported. In the example above, a frame lasts 86.81 sample periods, and a line that's low for between 86 and 87 is recorded as either, depending on where the samples fall. So a break of exactly one frame can be missed, and a slightly shorter stretch can be taken for one.

## What's proved
For all settings and stretches:
- A stretch is a break exactly when its recorded length covers a whole frame, stop bits included, and a glitch exactly when it's no longer than the glitch limit. Each stretch gets one verdict, in order.
- The frame time is the least whole number of samples that isn't shorter than the true duration.
- The lookup is asked once, and only about the port that you named. The answer comes from the settings that it returned.
- A call succeeds exactly when the lookup returns settings whose glitch limit is below their frame time, and that time fits in an Int.
- A refusal by the package names the port that you asked for, and its reason and numbers are true of that port's settings. A failure of the lookup reaches you as it is, even if it's a `Refused` that names another port.
- If a stretch is a break, so is any longer one with the same settings.
- A good byte is never a break in these two cases. Both proofs assume that the recording catches each stop bit, so that a stretch comes from one byte, and that it adds at most one sample to a stretch.
  - The sender is no slower than the baud rate, and there's more than one sample for each bit that it sends.
  - The sender is at most 5% slow, there are at least three samples a bit, and a frame has at most 9 data bits.
- The ranges are exactly those above. No settings or stretch holds a number outside them, and a number that passed its `of` check never makes building one panic.
- The package's own code never overflows, panics or loops forever.

The proofs about `classify` use the lookups in this repository: ones that can't fail, and ones that fail with an Int, a record or a `Refused`. They don't cover your lookup's own code, which may still panic, hang or return the wrong port's settings. They also assume that the lookup doesn't call `classify` itself. One that does is only tested.

## What's checked in other ways
- **By the compiler:** a lookup can't change the settings. test/readonly_lookup.sh expects it to refuse one that edits a Map, one that edits a provider and one that writes a file.
- **At run time:** a number's range, where your code builds the value. test/out_of_range.sh expects the panic for each field.
- **Only tested:**
  - A refusal's message.
  - That sampling good bytes gives no break, which tries what the two proofs about them assume. The simulated line has clean edges and a steady clock.
  - That a line held low for the reported frame time is recorded as a break, on that same line.
  - The demo, and the example above, which test/readme_example.sh runs from a project that has added the package.

`stet prove --thorough` and `stet test --thorough --scripts` run all of these.
