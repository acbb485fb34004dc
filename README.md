# glassplate
An exact median filter for eight-bit greyscale scans. It clears dust and scratches from glass-plate negatives, at a cost for each pixel that has a fixed ceiling whatever the radius. In a built program on four cores, a negative of twenty million pixels takes about a hundredth of a second, and up to about a tenth at a radius of thousands.

It can also retouch a scan, which replaces only the pixels that look like blemishes and a margin around them, and records each pixel that it altered. Given a limit, it refuses a plate that would change too much.

## Using it
Add this folder to your project with `stet add DIR local/glassplate`. It needs no grants.

**To get the promised speed, build your program** with `stet build` or `stet release`, and run what that writes, as in `stet build && tmp/main`. The quick ways for development, `stet run` and `stet build --dev`, give the same pixels, but are about 50 to 250 times slower. Retouching twenty million pixels of noise at radius 1 takes 20 to 30 seconds that way, and about a tenth of a second once it's built.

```stet
import local/glassplate

fn main() {
  // Three rows of four pixels, with one speck of dust.
  scan: List<u8> = [
    90, 90, 200, 200,
    90, 0, 200, 200,
    90, 90, 200, 200,
  ]

  cleaned = glassplate.median(scan, width: 4, height: 3, radius: 1)
  Console.print("The speck is now {cleaned[5]}")  // The speck is now 90
}
```

| Call | What it does |
|-|-|
| `median(pixels, width, height, radius)` | Returns the filtered scan. |
| `median_into(pixels, width, height, radius, edit output)` | Writes it to a buffer of yours, of the same size. |
| `retouch(pixels, width, height, radius, dark_threshold, light_threshold, margin, mask, limit)` | Returns the retouched `pixels`, their `record` and its `count`. The mask and the limit may each be left out. |
| `retouch_into(pixels, width, height, radius, dark_threshold, light_threshold, margin, edit output, edit record, mask, limit)` | Writes to two buffers of yours, of the scan's size, and returns the count. |
| `sample.plate(width, height, seed)` | Makes up a clean negative. Import `local/glassplate/sample` for this and the next. |
| `sample.blemish(edit pixels, width, height, seed)` | Adds dust and scratches to one. |

- **A scan** is its rows from top to bottom, with one byte for each pixel and no padding.
- **The window** is a square of `2 * radius + 1` pixels a side. The radius is from 0 to 32,767, and may be larger than the scan.
- **A blemish is only sure to go where more than half of the window is the background that it lies on.** On an even background, start with a radius about as large as the blemish is wide. Beside a dark part of the picture, even small dust can stay, and the dark part can grow (see [What can go wrong](#what-can-go-wrong)).
- **At the border,** the nearest pixel is repeated. That gives the outermost pixels more weight, so a blemish that touches the edge can survive. A scratch along the whole of the outermost row or column survives at any radius. A dark border also [grows into the picture](#a-dark-border-or-a-masked-letter), even if it's masked.
- **Your scan is changed only if you pass it as the output or the record.** That overwrites it without a warning, and gives just what a separate buffer would. It saves no memory, since the call reads a temporary copy of the whole scan. Every other call leaves your scan and your mask alone, and the compiler refuses a mask as the output or the record, or one buffer as both.
- **A bad call** of the filter fails with a `Problem`, which is `bad_radius`, `bad_dimensions` or `bad_output_size`. Retouching adds `bad_dark_threshold`, `bad_light_threshold`, `bad_margin`, `bad_limit`, `bad_mask_size` and `bad_record_size`, and `too_many_changes` for a good call that's over its limit. A problem's message writes its numbers in plain digits, with no commas. The `sample` functions panic instead, if their sizes are wrong.

## Retouching
The plain filter changes nearly every pixel, and so wipes the grain. `retouch` leaves a pixel alone unless it looks like a blemish, or is near one that does.

```stet
import local/glassplate

fn main() {
  // One row, with a speck that has a soft rim, and then a stroke of an inscription.
  scan: List<u8> = [100, 101, 100, 90, 10, 92, 100, 100, 100, 30, 100, 99]
  mask: List<u8> = [0, 0, 0, 0, 0, 0, 0, 0, 0, 1, 0, 0]

  retouched = glassplate.retouch(
    scan,
    width: 12,
    height: 1,
    radius: 3,
    dark_threshold: 20,
    light_threshold: 20,
    margin: 1,
    mask: mask,
  )

  Console.print("The speck is now {retouched.pixels[4]}")     // The speck is now 100
  Console.print("The record has {retouched.record[4]} there") // The record has 255 there
  Console.print("The stroke is still {retouched.pixels[9]}")  // The stroke is still 30
  Console.print("{retouched.count} pixels changed")           // 3 pixels changed
}
```

- **A blemish** is an unprotected pixel that's darker than its median by more than the dark threshold, or lighter by more than the light one. Each is from 0 to 255, and 255 turns that side off.
- **The margin** is from 0 to 100. An unprotected pixel becomes its own median if a blemish is at most that far away, both across and down. Every other pixel keeps its grey.
- **The mask** has one byte for each pixel, and any byte but 0 protects it. A protected pixel never changes and starts no margin, and a margin reaches across it. It still counts in windows, so a dark border or letter can darken the pixels beside it, unless you [mask those too](#a-dark-border-or-a-masked-letter).
- **The record** is 255 where the grey now differs from the original, and 0 elsewhere. The count is how many differ.

**Fine lines and sharp corners look like blemishes, unless they're protected.** Rigging, a signature or the tip of a roof covers less than half of its window, just as a scratch does. A hard, curved edge can lose a few pixels too. So look at the record, mask whatever of the picture shows in it, and retouch the original again.

To choose the numbers:

1. Choose the radius as for the plain filter. A larger one than the blemishes need rounds more corners.
2. Set each threshold a little above the grain. The sample plate's grain reaches 12 greys either way. With no margin, thresholds of 20 change 99% of the demo's marred pixels and 0.15% of its sound ones, while thresholds of 8 change 9% of the sound ones. If the record is speckled all over, raise them, and if faint blemishes survive, lower them. On a negative, dust is dark and scratches are light, so turn off a side that you don't need.
3. Start with a margin of 1 or 2, and widen it until no ring is left where the dust was. It smooths the grain that it covers: on the demo's plate, margin 1 changes 1.7% of the sound pixels, and margin 2 changes 3.5%.

### Setting a limit
Numbers that suit one plate can change most of a grainier one. To have such a plate refused, give either form a `limit`, which is the most pixels that may change.

```stet
import local/glassplate

fn main() {
  // A plate with one speck, and a grainy one.
  plates: List<List<u8>> = [
    [100, 102, 10, 101, 99, 100, 100, 103],
    [100, 140, 60, 130, 70, 150, 90, 103],
  ]

  for number, scan in plates {
    retouched = glassplate.retouch(
      scan,
      width: 8,
      height: 1,
      radius: 1,
      dark_threshold: 20,
      light_threshold: 20,
      margin: 0,
      limit: scan.size / 4,
    ) catch :too_many_changes(count, limit) {
      Console.print("Set plate {number} aside: {count} is over {limit}")  // 5 is over 2
      continue
    }

    Console.print("Plate {number} is done: {retouched.count} changed")  // 1 changed
  }
}
```

- **Within the limit,** or exactly at it, a call gives just what it would without one. The limit may be larger than the scan.
- **Over the limit,** it fails with `too_many_changes`, which has the whole count and your limit. `retouch_into` leaves both buffers as they were.
- **Only pixels whose grey would change are counted,** as in the record. For a share of the plate, such as 10%, pass `scan.size / 10`.
- **A limit of 0 allows no change,** so leave it out to have no limit. A negative one fails with `bad_limit`, and any bad call is told before a refusal.
- **It takes about twice as long,** since the changes are counted before anything is written.

## What can go wrong
A median can't tell dust from picture. All of this happens with the plain filter too, which has no mask and no record.

### Dust beside a dark part
**It can stay, and make the dark part grow.** The dust and the dark part count together, and where they fill more than half of a window, its median is dark. The same goes for a light scratch beside a light part.

Take 500 by 500, whose left half is grey 10 and right half 200, with a speck of 0 that's 7 by 7 and touches the dark half. It covers only a sixth of a window of radius 8. But at thresholds 20 and margin 2, 21 of its 49 pixels stay dark, and 28 sound pixels go from 200 to 10.

**Dust that stays doesn't show in the record,** which says what changed, and not what's left. Of those 21 pixels, 3 keep their grey and have no mark. The other 18 only go from 0 to 10, and are marked just as if they'd been cleared. Nor does the count or a limit tell you of it, so look at the retouched plate itself, along the edges of its dark parts.

### A dark border or a masked letter
**A dark border grows into the picture, even when it's masked.** Protected pixels count in windows, and the outermost ones are repeated, so near a corner even a thin border fills more than half of a window. Take 500 by 500 of grey 200, whose outermost pixels are 0 and protected. At thresholds 20 and margin 0, 120 sound pixels in the corners go black at radius 8, and 2,532 at radius 40. Likewise, the hole of an "o" can be filled if you mask only its strokes. The record does show these changes.

To avoid it:

- **Mask the border, and every pixel within the radius of it.** At radius 8, a border that's 1 pixel wide needs a mask of the outermost 9. The corners alone aren't enough, since on a grainy plate the border also darkens pixels along the sides.
- **Mask the whole of an inscription,** with the holes in its letters and the gaps between them. To be sure, take in every pixel within the radius of a stroke, both across and down.

No unprotected pixel then has the border or a stroke in its window, so they have no effect on the rest. Any dust under the mask stays. For the plain filter, crop the border off first.

## The demo
This saves a marred plate as blemished.pgm, the filtered one as cleaned.pgm, the retouched one as retouched.pgm, and its record as record.pgm. It uses no mask, so the lighthouse's corners show in the record.

    stet build demo/main.stet -o tmp/demo
    cd tmp && ./demo

## What's proved
These hold for every scan, radius, threshold, margin, mask and limit, with or without AVX-512. The claims are in glassplate.stet.

The plain filter:

- **Every pixel is exactly the middle value of its sorted window,** at the edges and corners too, where the nearest pixel is repeated. The result has as many pixels as the scan.
- **No overflow can spoil a median,** even on a flat scan at the largest radius. Some counts wrap or stop at 255 on purpose, and the proof covers that.

Retouching:

- **It never changes a protected pixel, or one with no blemish within the margin. Every other pixel is exactly its median in the original scan.**
- **The record is 255 at exactly the pixels that changed,** and 0 elsewhere, and the count is their number. It doesn't matter what the buffers held.
- **It never changes more pixels than your limit.**
- **An otherwise good call is refused exactly when it would change more,** and you're told the limit and exactly how many. Within the limit, you get the same pixels, record and count as with no limit.

All four calls:

- A call is bad only if one of these is wrong: the radius, the dimensions, the dark threshold, the light threshold, the margin, the limit, or the size of the mask, the output or the record. It fails with the first of those, and your own numbers, even if it's over its limit too. Any other call succeeds, unless it's over its limit.
- A call that fails writes nothing to your buffers.
- A call always finishes, and never panics, short of running out of memory.

In these rules, a blemish is any unprotected pixel that's past a threshold. Nothing proves that it's really dust, or that all of the dust goes, so look at the result and the record.

The proofs say nothing about time or memory. They cover the source code, and trust the compiler, the standard library, and that sharing a loop among cores doesn't change its result.

## What's only tested
- **The machine code** is compared with a plain median and a plain retouching, both with and without AVX-512, and on one core. That's done on hundreds of generated scans and on scans of twenty million pixels, with and without a limit.
- **A scan that's its own output or record** is compared with a call that has separate buffers. The compiler makes the copy, so the proofs don't see it. A script checks the calls that the compiler has to refuse.
- **Time and work** are held to limits in a built program, which [DESIGN.md](DESIGN.md#the-limits-that-the-tests-set) lists. The largest scans and windows are only timed by slow/largest.sh, which you have to run by hand.
- **Memory** is measured, and a taller scan has to allocate exactly as much as a shorter one like it.
- **A problem's message** has to give exactly the problem's numbers, in plain digits.
- **What goes and what stays** is tested on small scans, along with the numbers and the advice on masks under "What can go wrong".
- **The sample plates** have to repeat with their seeds, and the filter has to clear most of their blemishes.

To check all of this, run `stet prove --thorough` and then `stet test --thorough --scripts`.
