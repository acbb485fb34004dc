# Reviews

## 2027-01-07, at dceb98d
**No bug found.** Everything below was run from another project, through `stet add`.

### Tried
- 2,000 generated scans, with every pixel compared to a reference written in C: the medians, the retouched scan and its record. Each was also retouched with its count as the limit, and refused at one less. They had ties, flat greys, masks, radii up to 32,767 and margins up to 100, and ran with and without AVX-512, and with STET_CORES from 1 to 16.
- Stripes with a known answer, at 66,000 by 66,000, where the count passes 2^32. The count, the limit and the refusal were exact.
- Bad calls with the largest and smallest numbers, sizes whose product overflows, empty scans and masks, and several faults at once.
- 48 calls as tasks, the sample plates at every size below 40 by 40, and README.md's three examples and its percentages.
- Time, on ten pictures in six shapes of twenty million pixels, at seven radii. Memory was the same at 5,000 by 4,000 and 5,000 by 64,000, with a limit or without.
- Two slips planted in a copy: a panic in `retouch`, and a wrong lookup that only AVX2 uses. The prover refused both.

### For the owner to decide
None of these breaks a rule, but each could hurt a user.

1. **Passing the scan as its own output overwrites the original, with no warning.** `median_into(scan, 3, 1, 1, edit scan)` compiles, and turns `90 0 90` into `90 90 90`. So does `retouch_into`. The answer is right, since the compiler first copies the scan, which took 95 MB more for 100 million pixels. README.md read as if the compiler refused this. Should it stay allowed?
2. **A line along the border can grow into the picture.** Take 500 by 500 of grey 200, whose outermost pixels are 0, at thresholds 20 and margin 0. Retouching keeps the frame, and blackens 120 sound pixels in the corners at radius 8, or 2,532 at radius 40. Masking the frame doesn't help. The plain filter does the same. README.md only says that a blemish at the edge can survive. Is repeating the nearest pixel still the border rule that you want?
3. **A scratch on the outermost row mostly survives, and the record doesn't show what's left.** On 500 by 500 of grey 100, take a scratch of 255 that's 300 pixels long, at radius 8, thresholds 20 and margin 2. In row 1, 300 pixels change. In row 0, only 16 do. README.md warns of this.
4. **Masking an inscription's strokes doesn't save the gaps inside its letters.** On grey 200, take an "o" of grey 30, from 3 to 8 pixels from its center, and mask just those pixels. At radius 8, thresholds 20 and margin 0, all 25 pixels of its hole become 30. Protected pixels count in windows, as README.md says, so the mask has to cover the whole letter.
5. **Fine lines are erased unless they're masked, and a limit won't notice.** A line of 30 across 500 by 500 of grey 200 loses all 500 pixels at radius 8, well within a limit of 10%. README.md warns of this, and the record shows it.
6. **The thinnest plates that rule 9 covers come near its "well under a second".** Retouching a ramp of 100 by 200,000 at radius 2,048 and margin 100 took 0.43 s on four cores, 0.82 s without AVX-512, and 1.1 s on one core. The slowest on four cores was 0.55 s, or 1.2 s with a limit. At worst a limit took six times as long as none (66,000 by 303, radius 244, margin 100), where README.md's worst is five.
