# Reviews

## 2027-01-07, at dceb98d
**No bug found.** Everything below was run from another project, through `stet add`.

### Tried
- 2,000 generated scans, with every pixel compared to a reference written in C: the medians, the retouched scan and its record. Each was also retouched with its count as the limit, and refused at one less. They had ties, flat greys, masks, radii up to 32,767 and margins up to 100, and ran with and without AVX-512, and with STET_CORES from 1 to 16.
- Stripes with a known answer, at 66,000 by 66,000, where the count passes 2^32. The count, the limit and the refusal were exact.
- Bad calls with the largest and smallest numbers, sizes whose product overflows, empty scans and masks, and several faults at once.
- 48 calls as tasks, the sample plates at every size below 40 by 40, and README.md's three examples and its percentages.
- Time, on ten pictures in six shapes of twenty million pixels, at seven radii. Memory was the same at 5,000 by 4,000 and 5,000 by 64,000, with a limit or without.
- Two slips planted in a copy: a panic in `retouch`, and a wrong lookup that only AVX2 uses. The prover refused both.

### For the owner to decide
None of these breaks a rule, but each could hurt a user.

1. **Passing the scan as its own output overwrites the original, with no warning.** `median_into(scan, 3, 1, 1, edit scan)` compiles, and turns `90 0 90` into `90 90 90`. So does `retouch_into`. The answer is right, since the compiler first copies the scan, which took 95 MB more for 100 million pixels. README.md read as if the compiler refused this. Should it stay allowed?
2. **A line along the border can grow into the picture.** Take 500 by 500 of grey 200, whose outermost pixels are 0, at thresholds 20 and margin 0. Retouching keeps the frame, and blackens 120 sound pixels in the corners at radius 8, or 2,532 at radius 40. Masking the frame doesn't help. The plain filter does the same. README.md only says that a blemish at the edge can survive. Is repeating the nearest pixel still the border rule that you want?
3. **A scratch on the outermost row mostly survives, and the record doesn't show what's left.** On 500 by 500 of grey 100, take a scratch of 255 that's 300 pixels long, at radius 8, thresholds 20 and margin 2. In row 1, 300 pixels change. In row 0, only 16 do. README.md warns of this.
4. **Masking an inscription's strokes doesn't save the gaps inside its letters.** On grey 200, take an "o" of grey 30, from 3 to 8 pixels from its center, and mask just those pixels. At radius 8, thresholds 20 and margin 0, all 25 pixels of its hole become 30. Protected pixels count in windows, as README.md says, so the mask has to cover the whole letter.
5. **Fine lines are erased unless they're masked, and a limit won't notice.** A line of 30 across 500 by 500 of grey 200 loses all 500 pixels at radius 8, well within a limit of 10%. README.md warns of this, and the record shows it.
6. **The thinnest plates that rule 9 covers come near its "well under a second".** Retouching a ramp of 100 by 200,000 at radius 2,048 and margin 100 took 0.43 s on four cores, 0.82 s without AVX-512, and 1.1 s on one core. The slowest on four cores was 0.55 s, or 1.2 s with a limit. At worst a limit took six times as long as none (66,000 by 303, radius 244, margin 100), where README.md's worst is five.

## 2027-01-07, second review, at d0ba1c3
**No bug found.** This one looked at other builds and callers, from a project that uses `stet add`. The code is the same, so the six points above are still open.

### Tried
- 600 generated scans, with sizes and radii at the seams of tiles, strips and bands. Every median, retouched pixel and record was compared with a new reference in C, at the limit and at one less. They ran as a release, as plain, `--dev` and `--min` builds, as JavaScript and Wasm, and from Python, before and after a fork. 200 smaller ones ran under `--debug` and `stet run`.
- The same 600 from C, on eight threads at once, with and without AVX-512. The scan and the mask were read-only, each buffer lay against an unreadable page, and a refused call couldn't touch its buffers at all. Valgrind found no bad access or leak on the 200.
- Calls stopped partway by a limit on memory or CPU time, 35 in all. The calls after them were exact.
- Buffers that overlap. The compiler refuses a mask that's also the output or the record, and overlapping parts of one list. Three separate parts of one list work.
- Calls with no limit, before the ticket (258896d) and after it. The counts were the same, and so were the times, within the noise.
- 1,262 made-up pictures of twenty million pixels, such as sawtooths and checkerboards, at widths that include powers of two. The slowest filter took 0.44 s on four cores, and the slowest retouching with a limit 1.4 s. Both were under 160 rows tall.
- Memory at up to 20,000 by 16,000, the demo's four pictures, and the sample plates at extreme seeds and shapes.
- Not tried: ARM, macOS and Windows, whose runtimes weren't installed.

### For the owner to decide
None of these breaks a rule, but each could hurt a user.

1. **Dust beside a dark part of the picture partly stays, and the dark part grows.** Take 500 by 500, whose left half is grey 10 and right half 200, with a speck of 0 that's 7 by 7 and starts at (250, 250). At radius 8, thresholds 20 and margin 2, 21 of its 49 pixels stay dark, and 28 sound pixels go from 200 to dark. At radius 40, that's 7 and 70. Those are the true medians. But README.md says that a blemish goes when it covers less than half of the window, and this one covers a sixth. It only warns of blemishes at the scan's border. Should it warn of this too?
2. **Retouching a plate again keeps changing it.** On the demo's plate and numbers, six passes change 26,827, 4,185, 3,930, 3,874, 3,842 and 3,840 pixels. That matters if a box is run twice, and a limit that let the first pass through won't stop the others. The same plate with no blemishes has 3,782 changed, so a limit has to allow for the picture's own edges.
3. **A caller that's started with `stet run` is 70 to 260 times slower.** Retouching twenty million pixels takes 1.0 s on the sample plate at radius 8, where a build takes 14 ms. On noise at radius 1 it takes 21 s, against 81 ms. As JavaScript, the filter takes about a second for each million pixels, while Wasm does twenty million in 0.07 to 0.7 s. README.md's benchmarks use `stet build`, but it doesn't tell callers that they need to.
4. **A width and height that are swapped can't be noticed, and spoil the plate.** The demo's plate as 900 by 1,200 is accepted, and has 460,504 pixels changed in place of 26,827. A limit of 10% would refuse it.
5. **A caller that matches every `Problem` by name stopped compiling with the last ticket,** until it adds `bad_limit` and `too_many_changes`, even if it passes no limit. The ticket asks for both of those, and also that old calls keep working.
6. **A C program that calls it on a thread with 128 KB of stack is aborted,** with `Depth`, even for 100 by 100 at radius 1. It took 144 to 192 KB to get through, although a call was only seen to use 4 to 56 KB. README.md says "a few kilobytes of stack" up to radius 10. This only affects someone who exports the package to another language.
