# glassplate
An exact median filter for eight-bit greyscale scans. It clears dust and scratches from glass-plate negatives, at a cost for each pixel that has a fixed ceiling whatever the radius. Twenty million pixels take about a tenth of a second on one core.

## Using it
Add this folder to your project with `stet add DIR local/glassplate`. It needs no grants.

```stet
import local/glassplate

fn main() {
  // Three rows of four pixels, with one speck of dust.
  scan: List<u8> = [
    90, 90, 200, 200,
    90, 0, 200, 200,
    90, 90, 200, 200,
  ]

  cleaned = glassplate.median(scan, width: 4, height: 3, radius: 1)
  Console.print("The speck is now {cleaned[5]}")  // The speck is now 90
}
```

| Call | What it does |
|-|-|
| `median(pixels, width, height, radius)` | Returns the filtered scan. |
| `median_into(pixels, width, height, radius, edit output)` | Writes it to a buffer of yours, of the same size. |
| `sample.plate(width, height, seed)` | Makes up a clean negative. Import `local/glassplate/sample` for this and the next. |
| `sample.blemish(edit pixels, width, height, seed)` | Adds dust and scratches to one. |

- **A scan** is its rows from top to bottom, with one byte for each pixel and no padding.
- **The window** is a square of `2 * radius + 1` pixels a side. The radius is from 0 to 32,767, and may be larger than the scan. A blemish goes when it covers less than half of the window, so start with a radius about as large as the blemish is wide.
- **At the border,** the nearest pixel is repeated. That gives the outermost pixels more weight, so a scratch that runs right along the edge can survive.
- **A bad call** fails with a `Problem`, which is `bad_radius`, `bad_dimensions` or `bad_output_size`.

## The demo
This saves a marred plate as blemished.pgm, and the filtered one as cleaned.pgm:

    stet build demo/main.stet -o tmp/demo
    cd tmp && ./demo

## How it works
Each column has a histogram of the rows that the window covers (histogram/columns.stet). The window slides along a row by adding the column that enters and subtracting the one that leaves (window.stet). Sixteen coarse bins locate the median, and only that bin's sixteen fine ones are brought up to date. Each set of sixteen is a vector of running totals, so finding the median in it takes one comparison (tally.stet). Bands of rows run on separate cores (bands.stet).

Working memory is 272 bytes for each column, or 544 past radius 127, on each core that's in use. For a scan 5,000 pixels wide, that's 1.4 or 2.7 MB a core.

These are milliseconds for 5,000 by 4,000 pixels on an AMD EPYC. To measure your own machine, run `stet build bench/main.stet -o tmp/bench && tmp/bench`.

| Radius | 1 | 8 | 32 | 127 | 512 | 2,048 | 32,767 |
|-|-:|-:|-:|-:|-:|-:|-:|
| A sample plate, one core | 96 | 70 | 87 | 98 | 107 | 144 | 181 |
| A sample plate, four cores | 26 | 18 | 18 | 22 | 26 | 42 | 42 |
| Pure noise, four cores | 72 | 41 | 35 | 30 | 33 | 51 | 52 |

The time grows two or three times over as the window nears the scan's own height, because each band begins by counting a window's height of rows, and then it stops growing. A pattern that's built to keep the median moving through all the coarse bins took about 150 ms on four cores, at each of the radii 40, 120 and 520.

## What's proved
- `median` and `median_into` never panic, short of running out of memory, and the filter always finishes.
- They fail exactly when the radius is out of range, the dimensions don't fit the pixels, or the output is the wrong size. A call that fails writes nothing, and `median`'s result has as many pixels as the scan.
- At every accepted radius, the counters that are chosen can hold the number of pixels in the window, and in one column of it. That the histograms count those pixels correctly is only tested.

The original can't be changed, since it's only borrowed for reading. The compiler enforces that, and that the output isn't the same memory.

## What's only tested
- **That each pixel is its window's median.** The filter is compared with sorting each window, on generated scans and on every shape up to 5 by 5. Windows that are too large to sort are compared with a plain count. The optimized build is checked at twenty million pixels, along the edges and across the bands.
- **That no count overflows.** The vector arithmetic has no run-time check. Flat scans of all 256 greys, and uneven ones, are tried on each side of the radii where a count outgrows its bits, and at the largest.
- **Speed and memory,** which `Problem` a bad call gets, and the sample plates.
