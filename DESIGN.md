# Design and timings
README.md says how to use the package, and what's proved. This page is for whoever changes it, or needs to know what it costs.

## How it works
Each column has a histogram of the rows that the window covers, and the window slides along a row by adding the column that enters and subtracting the one that leaves. The histograms hold running totals: *level* g counts the pixels whose grey is at least g, and a median is at least g if that's more than half of its window. A vector holds one level of 64 columns, so one pass answers that question for a whole *tile*, which is 16 rows of about 60 pixels.

A tile only pays for the levels that it needs. It starts with the fine levels around its neighbor's median. Where those don't settle it, as at an edge, the coarse levels (every sixteenth) locate the other medians, and fine levels are brought up to date only there.

| In histogram/ | What it does |
|-|-|
| bands.stet | Shares bands of rows among the cores, and chooses the filter for a radius |
| search.stet | Chooses the coarse and fine levels that a tile needs |
| narrow.stet | Radii 1 to 10, where the columns' counts stay in a register and a window is added up directly |
| wide.stet | Larger radii, in 16-bit lanes up to 243 and 32-bit ones past that. Keeps each level of the window where it was last used, and catches it up |
| descent.stet | Goes down a scan, and holds only its latest medians |
| slide.stet | Slides one level of the window across a tile |
| columns.stet, flags.stet | Keep the columns' histograms, and count eight levels of them at once |
| scan.stet, tile.stet | Read and write blocks of pixels, and work on vectors |
| model.stet, proofs/ | Say what each count stands for, and hold the lemmas. None of this runs |

Retouching first filters the scan into the output. Then retouch/marking.stet makes the record, by keeping how many rows ago each column last had a blemish, and retouch/restoring.stet puts back the pixels that aren't marked. With a limit, it first counts the marks without keeping them, from medians that it finds 128 rows at a time.

## Speed and memory
These times are for a built program, on a four-core Intel Xeon with AVX-512, and vary by a third or more when it's busy. With only AVX2 they're about twice as long. To measure your own machine, run `stet build bench/batch.stet -o tmp/bench && tmp/bench`, or the same with bench/main.stet or bench/retouch.stet.

Without a build, retouching twenty million pixels of noise at radius 1 takes 20 to 30 seconds, against about a tenth of a second with one.

bench/batch.stet filters an archive's forty scans, of 1,180 million pixels in all, in about 0.7 s. Its negatives have a town and a wood, for edges and fine detail. bench/main.stet times the sample plate, which is mostly smooth, and noise. The ramp goes from black at the left to white at the right. These are milliseconds for 5,000 by 4,000 pixels:

| Radius | 2 | 4 | 8 | 16 | 40 | 100 | 200 |
|-|-:|-:|-:|-:|-:|-:|-:|
| A busy negative, four cores | 11 | 9 | 8 | 12 | 11 | 12 | 13 |

| Radius | 1 | 8 | 32 | 127 | 512 | 2,048 | 32,767 |
|-|-:|-:|-:|-:|-:|-:|-:|
| A sample plate, one core | 25 | 14 | 25 | 31 | 53 | 58 | 52 |
| A sample plate, four cores | 6 | 3 | 6 | 8 | 13 | 24 | 20 |
| Pure noise, four cores | 56 | 25 | 9 | 6 | 10 | 19 | 20 |
| A ramp, four cores | 2 | 4 | 8 | 9 | 19 | 57 | 86 |

- **The picture sets the cost,** by how many different medians a tile has. The slowest ones tried, a steep sawtooth and a fine checkerboard at radius 11, took 125 to 180 ms on four cores.
- **A wide window costs more, up to a ceiling.** Each level that's needed is counted over all that the window covers. So at a radius of thousands, the sample plate takes 4 to 11 times as long as at radius 8, or up to 17 times at 12,000 by 9,600. A ramp needs every level, and takes about 25 times as long, or 40 at that larger size. The cost stops growing once the window covers the whole scan, both across and down. No wide window took more than about 10 ns a pixel on four cores, on scans of at least 500 pixels each way.
- **A tile is the least that's done.** A call on a few pixels takes 2 to 8 microseconds, and a scan that's one pixel wide or tall takes up to 500 ns a pixel. A scan of up to 64 rows uses only one core.
- **`median_into` saves about a tenth,** if you reuse its buffer.

Up to radius 10, the only working memory is on the stack. A call has been seen to use 4 to 56 KB of that, though a C program's thread needs about 192 KB to make one. Past that, each core works on a strip of about 1,536 columns, or four windows if that's more, along with the columns that its windows reach. It takes about 190 bytes for each column, and 16 more for each eight levels that are used there, up to 700. Past radius 243, add 130. For the batch, that's about 1 MB a core.

Retouching adds two bytes a column for each core, and about 12 ms to the filter's time for 5,000 by 4,000 pixels. These are milliseconds for `retouch_into` at radius 8:

| Margin | 0 | 2 | 20 | 100 |
|-|-:|-:|-:|-:|
| A sample plate, one core | 45 | 47 | 47 | 54 |
| A sample plate, four cores | 15 | 15 | 15 | 14 |
| Pure noise, which is mostly blemishes, four cores | 39 | 38 | 37 | 41 |

A call with a limit takes about twice as long, or up to three times at margin 100, and a refusal saves the time of a call without one. The slowest shape tried, 66,000 by 303 at radius 244 and margin 100, took six times as long. Counting takes 259 bytes a column for each core. Past radius 10 it also keeps the filter's working memory for the scan's whole width, and not just for a strip. For a plate that's 5,000 across, a limit typically adds 5 to 10 MB on four cores, however tall it is.

The thinnest plates come nearest to a second. A ramp of 100 by 200,000, at radius 2,048 and margin 100, took 0.43 s on four cores, 0.82 s without AVX-512, and 1.1 s on one core.

## How the numbers behave on the demo's plate
With no margin, thresholds of 20 change 99% of its marred pixels and 0.15% of its sound ones, while thresholds of 8 change 9% of the sound ones. At thresholds of 20, margin 1 changes 1.7% of the sound pixels, and margin 2 changes 3.5%.

## The limits that the tests set
| What's measured | Its limit | Where |
|-|-|-|
| A wider window's work, against radius 8's | Twice on sample plates of up to 2,000 by 1,600, 4 times on stripes, and 22.5 times on a long, thin ramp | test/full_size.sh |
| The filter's time on twenty million pixels | Ten seconds. Radii 127 and 1,024 may take 6 and 13 times as long as radius 8 | test/full_size.sh |
| Retouching's time on twenty million pixels of noise | 0.75 s. Margin 100 may take twice as long as margin 0 | test/full_size.sh |
| The time of a call with a limit | 6 times as long as one without | test/full_size.sh |
| A wider window's work on larger scans | 2.3 times on a sample plate of twenty million pixels, and 11 times on a ramp of 2,000 by 1,600 | slow/largest.sh |
| The largest windows' time, against radius 8's | 24 times at radius 32,767, and 32 times at radius 5,000 on 12,000 by 9,600 | slow/largest.sh |

The work is counted by large/work.sh, and is the same on every run. The times are in large/times.stet, and leave room for a busy machine.
