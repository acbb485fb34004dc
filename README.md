# glassplate
This package clears dust and scratches from eight-bit greyscale scans of glass-plate negatives. It's built on an exact median filter, whose cost for each pixel has a fixed ceiling however wide the window is. In a built program on four cores, a negative of twenty million pixels typically takes a few hundredths of a second.

Its main job is *retouching*, which replaces only the pixels that look like blemishes, and records each pixel that it changed. You can also use the *plain filter*, which replaces every pixel with its median, and so wipes the grain too. A median can't tell dust from picture, so read [What can go wrong](#what-can-go-wrong) before you trust either with a plate.

## Retouching a scan
In your own Stet project, run `stet add DIR local/glassplate`, where DIR is this folder. It needs no grants. Then save this as src/main.stet.

```stet
import local/glassplate

fn main() {
  // One row, with a speck that has a soft rim, and then a stroke of an inscription.
  scan: List<u8> = [100, 101, 100, 90, 10, 92, 100, 100, 100, 30, 100, 99]
  mask: List<u8> = [0, 0, 0, 0, 0, 0, 0, 0, 0, 1, 0, 0]

  retouched = glassplate.retouch(
    scan,
    width: 12,
    height: 1,
    radius: 3,
    dark_threshold: 20,
    light_threshold: 20,
    margin: 1,
    mask: mask,
    limit: scan.size / 4,
  ) catch :too_many_changes(count, limit) {
    Console.print("Set this plate aside: {count} changes are more than {limit}")
    return
  }

  Console.print("The speck is now {retouched.pixels[4]}")
  Console.print("The stroke is still {retouched.pixels[9]}")
  Console.print("{retouched.count} pixels changed")
}
```

Run `stet build && tmp/main`, and it prints this:

    The speck is now 100
    The stroke is still 30
    3 pixels changed

**To get the promised speed, build your program** with `stet build` or `stet release`, and run what that writes. The quick ways for development, `stet run` and `stet build --dev`, give the same pixels, but are about 50 to 250 times slower.

To see a whole picture, run the demo from this folder. It saves a marred plate as blemished.pgm, the filtered one as cleaned.pgm, the retouched one as retouched.pgm, and its record as record.pgm.

    stet build demo/main.stet -o tmp/demo
    cd tmp && ./demo

### What the arguments mean
- **A scan** is its rows from top to bottom, with one byte for each pixel and no padding.
- **The radius** is from 0 to 32,767, and may be larger than the scan. A pixel's median is the middle grey of its *window*, which is the square of `2 * radius + 1` pixels a side around it. Past the border, the nearest pixel is repeated.
- **The thresholds** are from 0 to 255. A *blemish* is an unprotected pixel that's darker than its median by more than the dark threshold, or lighter by more than the light one. So 255 turns a side off.
- **The margin** is from 0 to 100. An unprotected pixel becomes its own median if a blemish is at most that far away, both across and down. Every other pixel keeps its grey.
- **The mask** may be left out. It has one byte for each pixel, and any byte but 0 protects that pixel. A protected pixel never changes and starts no margin, but a margin reaches across it, and it still counts in windows.
- **The limit** is the most pixels that may change. It's 0 or more, and may be larger than the scan. A limit of 0 allows no change, so leave it out to have no limit. A call that's within its limit gives just what it would without one, but takes about twice as long.

You get back the retouched `pixels`, a `record` that's 255 where the grey changed and 0 elsewhere, and the `count` of the pixels that changed.

### Choosing the numbers
1. **Start with a radius about as large as a blemish is wide.** A larger one than the blemishes need rounds more of the picture's corners.
2. **Set each threshold a little above the grain.** The demo's grain reaches 12 greys either way, and thresholds of 20 suit it. If the record is speckled all over, raise them, and if faint blemishes survive, lower them. On a negative, dust is dark and scratches are light, so turn off a side that you don't need.
3. **Start with a margin of 1 or 2,** and widen it until no ring is left where the dust was. It smooths the grain that it covers, so keep it as narrow as you can.
4. **Set a limit if you retouch many plates alike,** since numbers that suit one plate can change most of a grainier one. To allow a tenth of the plate, pass `scan.size / 10`.

## The calls
| Call | What it does |
|-|-|
| `retouch(pixels, width, height, radius, dark_threshold, light_threshold, margin, mask, limit)` | Returns the retouched `pixels`, their `record` and its `count`. |
| `retouch_into(pixels, width, height, radius, dark_threshold, light_threshold, margin, edit output, edit record, mask, limit)` | Writes to two buffers of yours, of the scan's size, and returns the count. |
| `median(pixels, width, height, radius)` | Returns the scan with the plain filter applied. |
| `median_into(pixels, width, height, radius, edit output)` | Writes that to a buffer of yours, of the scan's size. |
| `sample.plate(width, height, seed)` | Makes up a clean negative. Import `local/glassplate/sample` for this and the next. |
| `sample.blemish(edit pixels, width, height, seed)` | Adds dust and scratches to one. |

A bad call fails with a `Problem`. If it's wrong in several ways, it's told the first of `bad_radius`, `bad_dimensions`, `bad_dark_threshold`, `bad_light_threshold`, `bad_margin`, `bad_limit`, `bad_mask_size`, `bad_output_size` and `bad_record_size`. A good call that's over its limit fails with `too_many_changes`, which has the whole count and your limit. The `sample` functions panic instead, if their sizes are wrong.

[DESIGN.md](DESIGN.md) says how the filter works, and how much time and memory it takes.

## What can go wrong
The plain filter does the same harm to a picture as retouching does, and it has no mask to prevent it and no record to show it.

**Retouching a retouched plate changes it again, so always start from the original.** A first pass changes 26,827 pixels of the demo's plate, and a second pass changes 4,185 more. A limit that let the first pass through is unlikely to stop the second.

**A swapped width and height can't be noticed, and spoil the plate.** The number of pixels is the same, so the call is accepted. The demo's plate is 1,200 by 900, and as 900 by 1,200 it has 460,504 pixels changed.

**Passing your scan as the output or the record overwrites it without a warning.** The call gives just what a separate buffer would, and saves no memory, since it reads a temporary copy of the whole scan. Every other call leaves your scan and your mask alone. The compiler refuses a mask as the output or the record, or one buffer as both.

**Fine lines and sharp corners look like blemishes, unless they're protected.** Rigging, a signature or the tip of a roof covers less than half of its window, just as a scratch does, and a hard, curved edge can lose a few pixels too. That's usually too few pixels for a limit to notice. So look at the record, mask whatever of the picture shows in it, and retouch the original again. The demo uses no mask, and its lighthouse's corners show in its record.

**A blemish that touches the border can survive,** since repeating the outermost pixels gives them more weight. A scratch along the whole of the outermost row or column survives at any radius.

**Dust beside a dark part of the picture can stay, and make the dark part grow.** A blemish is only sure to go where more than half of the window is the background that it lies on. The same goes for a light scratch beside a light part. For example, take a black speck of 7 by 7 that touches the dark half of a scan. At radius 8, thresholds 20 and margin 2, 21 of its 49 pixels stay dark, and 28 sound pixels go dark too.

**The record doesn't tell you of dust that stays,** and nor does the count or a limit. Of those 21 pixels, 3 keep their grey and have no mark. The other 18 only become a little less dark, and are marked just as if they'd been cleared. So look at the retouched plate itself, along the edges of its dark parts.

**A dark border grows into the picture, even when it's masked.** Near a corner, even a thin border fills more than half of a window. On a light scan with a black border that's 1 pixel wide, 120 sound pixels go black at radius 8, and 2,532 at radius 40. The record does show these changes. To avoid them, mask the border and every pixel within the radius of it. The corners alone aren't enough, since on a grainy plate the border also darkens pixels along the sides. For the plain filter, crop the border off first.

**A masked letter can darken the pixels beside it.** The hole of an "o" can be filled if you mask only its strokes. So mask the whole inscription, with the holes in its letters and the gaps between them. To be sure, take in every pixel within the radius of a stroke, both across and down.

**Any dust under the mask stays.**

## What's proved
These hold for every scan, radius, threshold, margin, mask and limit, with or without AVX-512. The claims are in glassplate.stet, and the terms that they use are in definitions.stet.

This is proved of the plain filter:

- **Every pixel is exactly the middle value of its sorted window,** at the edges and corners too, where the nearest pixel is repeated. The result has as many pixels as the scan.
- **No overflow can spoil a median,** even on a flat scan at the largest radius. Some counts wrap or stop at 255 on purpose, and the proof covers that.

This is proved of retouching:

- **It never changes a protected pixel, or one with no blemish within the margin. Every other pixel is exactly its median in the original scan.**
- **The record is 255 at exactly the pixels that changed,** and 0 elsewhere, and the count is their number. It doesn't matter what the buffers held.
- **It never changes more pixels than your limit.**
- **An otherwise good call is refused exactly when it would change more,** and you're told the limit and exactly how many. Within the limit, you get the same pixels, record and count as with no limit.

This is proved of both:

- A call is bad only if one of these is wrong: the radius, the dimensions, the dark threshold, the light threshold, the margin, the limit, or the size of the mask, the output or the record. It fails with the first of those, and your own numbers, even if it's over its limit too. Any other call succeeds, unless it's over its limit.
- A call that fails writes nothing to your buffers.
- A call always finishes, and never panics, short of running out of memory.

In these rules, a blemish is any unprotected pixel that's past a threshold. Nothing proves that it's really dust, or that all of the dust goes, so look at the result and the record.

The proofs say nothing about time or memory. They cover the source code, and trust the compiler, the standard library, and that sharing a loop among cores doesn't change its result.

## What's only tested
- **The machine code** is compared with a plain median and a plain retouching, both with and without AVX-512, and on one core. That's done on hundreds of generated scans and on scans of twenty million pixels, with and without a limit.
- **A scan that's its own output or record** is compared with a call that has separate buffers. The compiler makes the copy, so the proofs don't see it. A script checks the calls that the compiler has to refuse.
- **Time and work** are held to limits in a built program, which [DESIGN.md](DESIGN.md#the-limits-that-the-tests-set) lists. The largest scans and windows are only timed by slow/largest.sh, which you have to run by hand.
- **Memory** is measured, and a taller scan has to allocate exactly as much as a shorter one like it.
- **A problem's message** has to give exactly the problem's numbers, in plain digits.
- **What goes and what stays** is tested on small scans, along with the numbers and the advice on masks under "What can go wrong".
- **The sample plates** have to repeat with their seeds, and the filter has to clear most of their blemishes.

To check all of this, run `stet prove --thorough` and then `stet test --thorough --scripts`.
