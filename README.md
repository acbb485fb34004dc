# glassplate
An exact median filter for eight-bit greyscale scans. It clears dust and scratches from glass-plate negatives, at a cost for each pixel that has a fixed ceiling whatever the radius. In a built program on four cores, a negative of twenty million pixels takes about a hundredth of a second, and up to about a tenth at a radius of thousands.

It can also retouch a scan, which replaces only the pixels that look like blemishes and a margin around them, and records each pixel that it altered. Given a limit, it refuses a plate that would change too much.

## Using it
Add this folder to your project with `stet add DIR local/glassplate`. It needs no grants.

**To get the promised speed, build your program** with `stet build` or `stet release`, and run what that writes, as in `stet build && tmp/main`. The quick ways for development, `stet run` and `stet build --dev`, give the same pixels, but are about 50 to 250 times slower. Retouching twenty million pixels of noise at radius 1 takes 20 to 30 seconds that way, and about a tenth of a second once it's built.

```stet
import local/glassplate

fn main() {
  // Three rows of four pixels, with one speck of dust.
  scan: List<u8> = [
    90, 90, 200, 200,
    90, 0, 200, 200,
    90, 90, 200, 200,
  ]

  cleaned = glassplate.median(scan, width: 4, height: 3, radius: 1)
  Console.print("The speck is now {cleaned[5]}")  // The speck is now 90
}
```

| Call | What it does |
|-|-|
| `median(pixels, width, height, radius)` | Returns the filtered scan. |
| `median_into(pixels, width, height, radius, edit output)` | Writes it to a buffer of yours, of the same size. |
| `retouch(pixels, width, height, radius, dark_threshold, light_threshold, margin, mask, limit)` | Returns the retouched `pixels`, their `record` and its `count`. The mask and the limit may each be left out. |
| `retouch_into(pixels, width, height, radius, dark_threshold, light_threshold, margin, edit output, edit record, mask, limit)` | Writes to two buffers of yours, of the scan's size, and returns the count. |
| `sample.plate(width, height, seed)` | Makes up a clean negative. Import `local/glassplate/sample` for this and the next. |
| `sample.blemish(edit pixels, width, height, seed)` | Adds dust and scratches to one. |

- **A scan** is its rows from top to bottom, with one byte for each pixel and no padding.
- **The window** is a square of `2 * radius + 1` pixels a side. The radius is from 0 to 32,767, and may be larger than the scan.
- **A blemish is only sure to go where more than half of the window is the background that it lies on.** On an even background, start with a radius about as large as the blemish is wide. Beside a dark part of the picture, even small dust can stay, and the dark part can grow (see [What can go wrong](#what-can-go-wrong)).
- **At the border,** the nearest pixel is repeated. That gives the outermost pixels more weight, so a blemish that touches the edge can survive. A scratch along the whole of the outermost row or column survives at any radius. A dark border also [grows into the picture](#a-dark-border-or-a-masked-letter), even if it's masked.
- **Your scan is changed only if you pass it as the output or the record.** That overwrites it without a warning, and gives just what a separate buffer would. It saves no memory, since the call reads a temporary copy of the whole scan. Every other call leaves your scan and your mask alone, and the compiler refuses a mask as the output or the record, or one buffer as both.
- **A bad call** of the filter fails with a `Problem`, which is `bad_radius`, `bad_dimensions` or `bad_output_size`. Retouching adds `bad_dark_threshold`, `bad_light_threshold`, `bad_margin`, `bad_limit`, `bad_mask_size` and `bad_record_size`, and `too_many_changes` for a good call that's over its limit. A problem's message writes its numbers in plain digits, with no commas. The `sample` functions panic instead, if their sizes are wrong.

## Retouching
The plain filter changes nearly every pixel, and so wipes the grain. `retouch` leaves a pixel alone unless it looks like a blemish, or is near one that does.

```stet
import local/glassplate

fn main() {
  // One row, with a speck that has a soft rim, and then a stroke of an inscription.
  scan: List<u8> = [100, 101, 100, 90, 10, 92, 100, 100, 100, 30, 100, 99]
  mask: List<u8> = [0, 0, 0, 0, 0, 0, 0, 0, 0, 1, 0, 0]

  retouched = glassplate.retouch(
    scan,
    width: 12,
    height: 1,
    radius: 3,
    dark_threshold: 20,
    light_threshold: 20,
    margin: 1,
    mask: mask,
  )

  Console.print("The speck is now {retouched.pixels[4]}")     // The speck is now 100
  Console.print("The record has {retouched.record[4]} there") // The record has 255 there
  Console.print("The stroke is still {retouched.pixels[9]}")  // The stroke is still 30
  Console.print("{retouched.count} pixels changed")           // 3 pixels changed
}
```

- **A blemish** is an unprotected pixel that's darker than its median by more than the dark threshold, or lighter by more than the light one. Each is from 0 to 255, and 255 turns that side off.
- **The margin** is from 0 to 100. An unprotected pixel becomes its own median if a blemish is at most that far away, both across and down. Every other pixel keeps its grey.
- **The mask** has one byte for each pixel, and any byte but 0 protects it. A protected pixel never changes and starts no margin, and a margin reaches across it. It still counts in windows, so a dark border or letter can darken the pixels beside it, unless you [mask those too](#a-dark-border-or-a-masked-letter).
- **The record** is 255 where the grey now differs from the original, and 0 elsewhere. The count is how many differ.

**Fine lines and sharp corners look like blemishes, unless they're protected.** Rigging, a signature or the tip of a roof covers less than half of its window, just as a scratch does. A hard, curved edge can lose a few pixels too. So look at the record, mask whatever of the picture shows in it, and retouch the original again.

To choose the numbers:

1. Choose the radius as for the plain filter. A larger one than the blemishes need rounds more corners.
2. Set each threshold a little above the grain. The sample plate's grain reaches 12 greys either way. With no margin, thresholds of 20 change 99% of the demo's marred pixels and 0.15% of its sound ones, while thresholds of 8 change 9% of the sound ones. If the record is speckled all over, raise them, and if faint blemishes survive, lower them. On a negative, dust is dark and scratches are light, so turn off a side that you don't need.
3. Start with a margin of 1 or 2, and widen it until no ring is left where the dust was. It smooths the grain that it covers: on the demo's plate, margin 1 changes 1.7% of the sound pixels, and margin 2 changes 3.5%.

### Setting a limit
Numbers that suit one plate can change most of a grainier one. To have such a plate refused, give either form a `limit`, which is the most pixels that may change.

```stet
import local/glassplate

fn main() {
  // A plate with one speck, and a grainy one.
  plates: List<List<u8>> = [
    [100, 102, 10, 101, 99, 100, 100, 103],
    [100, 140, 60, 130, 70, 150, 90, 103],
  ]

  for number, scan in plates {
    retouched = glassplate.retouch(
      scan,
      width: 8,
      height: 1,
      radius: 1,
      dark_threshold: 20,
      light_threshold: 20,
      margin: 0,
      limit: scan.size / 4,
    ) catch :too_many_changes(count, limit) {
      Console.print("Set plate {number} aside: {count} is over {limit}")  // 5 is over 2
      continue
    }

    Console.print("Plate {number} is done: {retouched.count} changed")  // 1 changed
  }
}
```

- **Within the limit,** or exactly at it, a call gives just what it would without one. The limit may be larger than the scan.
- **Over the limit,** it fails with `too_many_changes`, which has the whole count and your limit. `retouch_into` leaves both buffers as they were.
- **Only pixels whose grey would change are counted,** as in the record. For a share of the plate, such as 10%, pass `scan.size / 10`.
- **A limit of 0 allows no change,** so leave it out to have no limit. A negative one fails with `bad_limit`, and any bad call is told before a refusal.
- **It takes about twice as long,** since the changes are counted before anything is written.

## What can go wrong
A median can't tell dust from picture. All of this happens with the plain filter too, which has no mask and no record.

### Dust beside a dark part
**It can stay, and make the dark part grow.** The dust and the dark part count together, and where they fill more than half of a window, its median is dark. The same goes for a light scratch beside a light part.

Take 500 by 500, whose left half is grey 10 and right half 200, with a speck of 0 that's 7 by 7 and touches the dark half. It covers only a sixth of a window of radius 8. But at thresholds 20 and margin 2, 21 of its 49 pixels stay dark, and 28 sound pixels go from 200 to 10.

**Dust that stays doesn't show in the record,** which says what changed, and not what's left. Of those 21 pixels, 3 keep their grey and have no mark. The other 18 only go from 0 to 10, and are marked just as if they'd been cleared. Nor does the count or a limit tell you of it, so look at the retouched plate itself, along the edges of its dark parts.

### A dark border or a masked letter
**A dark border grows into the picture, even when it's masked.** Protected pixels count in windows, and the outermost ones are repeated, so near a corner even a thin border fills more than half of a window. Take 500 by 500 of grey 200, whose outermost pixels are 0 and protected. At thresholds 20 and margin 0, 120 sound pixels in the corners go black at radius 8, and 2,532 at radius 40. Likewise, the hole of an "o" can be filled if you mask only its strokes. The record does show these changes.

To avoid it:

- **Mask the border, and every pixel within the radius of it.** At radius 8, a border that's 1 pixel wide needs a mask of the outermost 9. The corners alone aren't enough, since on a grainy plate the border also darkens pixels along the sides.
- **Mask the whole of an inscription,** with the holes in its letters and the gaps between them. To be sure, take in every pixel within the radius of a stroke, both across and down.

No unprotected pixel then has the border or a stroke in its window, so they have no effect on the rest. Any dust under the mask stays. For the plain filter, crop the border off first.

## The demo
This saves a marred plate as blemished.pgm, the filtered one as cleaned.pgm, the retouched one as retouched.pgm, and its record as record.pgm. It uses no mask, so the lighthouse's corners show in the record.

    stet build demo/main.stet -o tmp/demo
    cd tmp && ./demo

## How it works
Each column has a histogram of the rows that the window covers, and the window slides along a row by adding the column that enters and subtracting the one that leaves. The histograms hold running totals: *level* g counts the pixels whose grey is at least g, and a median is at least g if that's more than half of its window. A vector holds one level of 64 columns, so one pass answers that question for a whole *tile*, which is 16 rows of about 60 pixels.

A tile only pays for the levels that it needs. It starts with the fine levels around its neighbor's median. Where those don't settle it, as at an edge, the coarse levels (every sixteenth) locate the other medians, and fine levels are brought up to date only there.

| In histogram/ | What it does |
|-|-|
| bands.stet | Shares bands of rows among the cores |
| search.stet | Chooses the coarse and fine levels that a tile needs |
| narrow.stet | Radii 1 to 10, where the columns' counts stay in a register and a window is added up directly |
| wide.stet | Larger radii. Keeps each level of the window where it was last used, and catches it up |
| descent.stet | Goes down a scan, and holds only its latest medians |
| slide.stet | Slides one level of the window across a tile |
| columns.stet, flags.stet | Keep the columns' histograms, and count eight levels of them at once |
| scan.stet, tile.stet | Read and write blocks of pixels, and work on vectors |
| model.stet, proofs/ | Say what each count stands for, and hold the lemmas. None of this runs |

Retouching first filters the scan into the output. Then retouch/marking.stet makes the record, by keeping how many rows ago each column last had a blemish, and retouch/restoring.stet puts back the pixels that aren't marked. With a limit, it first counts the marks without keeping them, from medians that it finds 128 rows at a time.

## Speed and memory
These times are for a built program, on a four-core Intel Xeon with AVX-512, and vary by a third or more when it's busy. With only AVX2 they're about twice as long. To measure your own machine, run `stet build bench/batch.stet -o tmp/bench && tmp/bench`, or the same with bench/main.stet or bench/retouch.stet.

bench/batch.stet filters an archive's forty scans, of 1,180 million pixels in all, in about 0.7 s. Its negatives have a town and a wood, for edges and fine detail. bench/main.stet times the sample plate, which is mostly smooth, and noise. The ramp goes from black at the left to white at the right. These are milliseconds for 5,000 by 4,000 pixels:

| Radius | 2 | 4 | 8 | 16 | 40 | 100 | 200 |
|-|-:|-:|-:|-:|-:|-:|-:|
| A busy negative, four cores | 11 | 9 | 8 | 12 | 11 | 12 | 13 |

| Radius | 1 | 8 | 32 | 127 | 512 | 2,048 | 32,767 |
|-|-:|-:|-:|-:|-:|-:|-:|
| A sample plate, one core | 25 | 14 | 25 | 31 | 53 | 58 | 52 |
| A sample plate, four cores | 6 | 3 | 6 | 8 | 13 | 24 | 20 |
| Pure noise, four cores | 56 | 25 | 9 | 6 | 10 | 19 | 20 |
| A ramp, four cores | 2 | 4 | 8 | 9 | 19 | 57 | 86 |

- **The picture sets the cost,** by how many different medians a tile has. The slowest ones tried, a steep sawtooth and a fine checkerboard at radius 11, took 125 to 180 ms on four cores.
- **A wide window costs more, up to a ceiling.** Each level that's needed is counted over all that the window covers. So at a radius of thousands, the sample plate takes 4 to 11 times as long as at radius 8, or up to 17 times at 12,000 by 9,600. A ramp needs every level, and takes about 25 times as long, or 40 at that larger size. The cost stops growing once the window covers the whole scan, both across and down. No wide window took more than about 10 ns a pixel on four cores, on scans of at least 500 pixels each way.
- **A tile is the least that's done.** A call on a few pixels takes 2 to 8 microseconds, and a scan that's one pixel wide or tall takes up to 500 ns a pixel. A scan of up to 64 rows uses only one core.
- **`median_into` saves about a tenth,** if you reuse its buffer.

Up to radius 10, the working memory is a few kilobytes of stack. Past that, each core works on a strip of about 1,536 columns, or four windows if that's more, along with the columns that its windows reach. It takes about 190 bytes for each column, and 16 more for each eight levels that are used there, up to 700. Past radius 243, add 130. For the batch, that's about 1 MB a core.

Retouching adds two bytes a column for each core, and about 12 ms to the filter's time for 5,000 by 4,000 pixels. These are milliseconds for `retouch_into` at radius 8:

| Margin | 0 | 2 | 20 | 100 |
|-|-:|-:|-:|-:|
| A sample plate, one core | 45 | 47 | 47 | 54 |
| A sample plate, four cores | 15 | 15 | 15 | 14 |
| Pure noise, which is mostly blemishes, four cores | 39 | 38 | 37 | 41 |

A call with a limit takes about twice as long, or up to three times at margin 100, and a refusal saves the time of a call without one. The slowest shape tried, 78,125 by 256 at margin 100, took five times as long. Counting takes 259 bytes a column for each core. Past radius 10 it also keeps the filter's working memory for the scan's whole width, and not just for a strip. For a plate that's 5,000 across, a limit typically adds 5 to 10 MB on four cores, however tall it is.

## What's proved
These hold for every scan, radius, threshold, margin, mask and limit, with or without AVX-512. The claims are in glassplate.stet.

The plain filter:

- **Every pixel is exactly the middle value of its sorted window,** at the edges and corners too, where the nearest pixel is repeated. The result has as many pixels as the scan.
- **No overflow can spoil a median,** even on a flat scan at the largest radius. Some counts wrap or stop at 255 on purpose, and the proof covers that.

Retouching:

- **It never changes a protected pixel, or one with no blemish within the margin. Every other pixel is exactly its median in the original scan.**
- **The record is 255 at exactly the pixels that changed,** and 0 elsewhere, and the count is their number. It doesn't matter what the buffers held.
- **It never changes more pixels than your limit.**
- **An otherwise good call is refused exactly when it would change more,** and you're told the limit and exactly how many. Within the limit, you get the same pixels, record and count as with no limit.

All four calls:

- A call is bad only if one of these is wrong: the radius, the dimensions, the dark threshold, the light threshold, the margin, the limit, or the size of the mask, the output or the record. It fails with the first of those, and your own numbers, even if it's over its limit too. Any other call succeeds, unless it's over its limit.
- A call that fails writes nothing to your buffers.
- A call always finishes, and never panics, short of running out of memory.

In these rules, a blemish is any unprotected pixel that's past a threshold. Nothing proves that it's really dust, or that all of the dust goes, so look at the result and the record.

The proofs say nothing about time or memory. They cover the source code, and trust the compiler, the standard library, and that sharing a loop among cores doesn't change its result.

## What's only tested
- **The machine code.** The optimized builds, with and without AVX-512, are compared with a plain median at every pixel of busy scans and of 400 generated ones, and at twenty million pixels along the edges and across the bands. The AVX-512 build is also run on one core.
- **Retouching's machine code.** The same builds are compared with a plain retouching, which is given the filter's medians, at every pixel of 400 generated scans and of two with twenty million pixels. Each is also retouched with its count as the limit, and refused at one less.
- **A scan as its own output or record.** The compiler makes the copy, so the proofs don't see it. Such calls are compared with ones that have separate buffers, on generated scans, and in the same builds at twenty million pixels. test/overlap.sh checks the calls that the compiler has to refuse.
- **How much more work a wider window is.** large/work.sh counts the work, which is the same on every run, at radii up to the largest. It may be at most twice radius 8's on sample plates of up to 2,000 by 1,600, 4 times on stripes, and 22.5 times on a long, thin ramp.
- **Time,** in a built program. A sample plate of twenty million pixels has to take under ten seconds. Radii 127 and 1,024 may take 6 and 13 times as long as radius 8, which leaves room for a busy machine. Retouching twenty million pixels of noise may take 0.75 s, and margin 100 twice as long as margin 0. A call with a limit may take 6 times as long as one without.
- **The largest scans and windows,** by slow/largest.sh, which you have to run by hand. On a sample plate of twenty million pixels it allows 2.3 times the work, and radius 32,767 may take 24 times as long as radius 8. On 12,000 by 9,600, radius 5,000 may take 32 times as long. On a ramp of 2,000 by 1,600 it allows 11 times the work.
- **Memory.** A taller scan or band has to allocate exactly as much as a shorter one that needs the same levels, and there are limits on the bytes for each column. That goes for retouching too, and for counting its changes.
- **The wording of each `Problem`.** On generated problems of every kind, the message has to give exactly the problem's numbers, in plain digits.
- **What goes and what stays.** A blemish has to go from generated windows that are just over half background. The numbers under "What can go wrong" are tested too, and so is its advice on masks, on generated scans.
- The sample plates.
