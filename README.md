# glassplate
An exact median filter for eight-bit greyscale scans. It clears dust and scratches from glass-plate negatives, at a cost for each pixel that has a fixed ceiling whatever the radius. Twenty million pixels take about a hundredth of a second on four cores.

## Using it
Add this folder to your project with `stet add DIR local/glassplate`. It needs no grants.

```stet
import local/glassplate

fn main() {
  // Three rows of four pixels, with one speck of dust.
  scan: List<u8> = [
    90, 90, 200, 200,
    90, 0, 200, 200,
    90, 90, 200, 200,
  ]

  cleaned = glassplate.median(scan, width: 4, height: 3, radius: 1)
  Console.print("The speck is now {cleaned[5]}")  // The speck is now 90
}
```

| Call | What it does |
|-|-|
| `median(pixels, width, height, radius)` | Returns the filtered scan. |
| `median_into(pixels, width, height, radius, edit output)` | Writes it to a buffer of yours, of the same size. |
| `sample.plate(width, height, seed)` | Makes up a clean negative. Import `local/glassplate/sample` for this and the next. |
| `sample.blemish(edit pixels, width, height, seed)` | Adds dust and scratches to one. |

- **A scan** is its rows from top to bottom, with one byte for each pixel and no padding.
- **The window** is a square of `2 * radius + 1` pixels a side. The radius is from 0 to 32,767, and may be larger than the scan. A blemish goes when it covers less than half of the window, so start with a radius about as large as the blemish is wide.
- **At the border,** the nearest pixel is repeated. That gives the outermost pixels more weight, so a scratch that runs right along the edge can survive.
- **A bad call** fails with a `Problem`, which is `bad_radius`, `bad_dimensions` or `bad_output_size`.

## The demo
This saves a marred plate as blemished.pgm, and the filtered one as cleaned.pgm:

    stet build demo/main.stet -o tmp/demo
    cd tmp && ./demo

## How it works
Each column has a histogram of the rows that the window covers, and the window slides along a row by adding the column that enters and subtracting the one that leaves. The histograms hold running totals: *level* g counts the pixels whose grey is at least g, and a median is at least g if that's more than half of its window. A vector holds one level of 64 columns, so one pass answers that question for a whole *tile*, which is 16 rows of about 60 pixels.

A tile only pays for the levels that it needs. It starts with the fine levels around its neighbor's median. Where those don't settle it, as at an edge, the coarse levels (every sixteenth) locate the other medians, and fine levels are brought up to date only there.

| In histogram/ | What it does |
|-|-|
| bands.stet | Shares bands of rows among the cores |
| search.stet | Chooses the coarse and fine levels that a tile needs |
| narrow.stet | Radii 1 to 10, where the columns' counts stay in a register and a window is added up directly |
| wide.stet | Larger radii. Keeps each level of the window where it was last used, and catches it up |
| slide.stet | Slides one level of the window across a tile |
| columns.stet, marks.stet | Keep the columns' histograms, and count eight levels of them at once |
| scan.stet, tile.stet | Read and write blocks of pixels, and work on vectors |

## Speed and memory
These times are from a four-core Intel Xeon with AVX-512, and vary by a third or more when it's busy. With only AVX2 they're about twice as long. To measure your own machine, run `stet build bench/batch.stet -o tmp/bench && tmp/bench`, or the same with bench/main.stet.

bench/batch.stet filters an archive's forty scans, of 1,180 million pixels in all, in about 0.7 s. Its negatives have a town and a wood, for edges and fine detail. bench/main.stet times the sample plate, which is mostly smooth, and noise. These are milliseconds for 5,000 by 4,000 pixels:

| Radius | 2 | 4 | 8 | 16 | 40 | 100 | 200 |
|-|-:|-:|-:|-:|-:|-:|-:|
| A busy negative, four cores | 11 | 9 | 8 | 12 | 11 | 12 | 13 |

| Radius | 1 | 8 | 32 | 127 | 512 | 2,048 | 32,767 |
|-|-:|-:|-:|-:|-:|-:|-:|
| A sample plate, one core | 25 | 14 | 25 | 31 | 53 | 58 | 52 |
| A sample plate, four cores | 6 | 3 | 6 | 8 | 13 | 24 | 20 |
| Pure noise, four cores | 56 | 25 | 9 | 6 | 10 | 19 | 20 |

- **The picture sets the cost,** by how many different medians a tile has. The slowest one tried, a steep sawtooth at radius 10, took about 100 ms on four cores.
- **The radius matters less, and only up to a point.** A smooth plate takes about four times as much work at a radius of thousands as at 8, because a level's first use counts a window's height of rows. It stops growing once the window is as tall as the scan.
- **A tile is the least that's done.** A call on a few pixels takes 2 to 8 microseconds, and a scan that's one pixel wide or tall takes 20 to 160 ns a pixel.
- **`median_into` saves about a tenth,** if you reuse its buffer.

Up to radius 10, the working memory is a few kilobytes of stack. Past that, each core works on a strip of about 1,536 columns, or four windows if that's more, along with the columns that its windows reach. It takes about 190 bytes for each column, and 16 more for each eight levels that are used there, up to 700. Past radius 243, add 130. For the batch, that's about 1 MB a core.

## What's proved
- `median` and `median_into` never panic, short of running out of memory, and the filter always finishes.
- They fail exactly when the radius is out of range, the dimensions don't fit the pixels, or the output is the wrong size. A call that fails writes nothing, and `median`'s result has as many pixels as the scan.
- At every accepted radius, a column's counter can hold the window's height, and a window's can hold half of its pixels, which is all that's kept. The counter for a slide across a tile can hold the bound that `slide.largest_gain` gives. That the counts stay within those bounds is only tested.
- The one step that has its own code for AVX-512, a table lookup in marks.stet, gives the same answer either way.

The original can't be changed, since it's only borrowed for reading. The compiler enforces that, and that the output isn't the same memory.

## What's only tested
- **That each pixel is its window's median.** The filter is compared with sorting each window, on generated scans and on every shape up to 5 by 5. Windows and scans that are too large to sort are compared with a plain count. The optimized builds, with and without AVX-512, are checked at every pixel of busy scans and of 400 generated ones, and at twenty million pixels along the edges and across the bands.
- **That no count overflows.** The vector arithmetic wraps, with no run-time check. Flat scans of all 256 greys, and uneven ones, are tried on each side of the radii where a count outgrows its bits, and at the largest. So is the steepest slide that there can be.
- **Speed and memory,** which `Problem` a bad call gets, and the sample plates.
