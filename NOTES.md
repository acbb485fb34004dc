# Notes

## Open questions
- Does rule 5 cover a scan that's passed as its own output or record? The compiler then makes a temporary copy of the whole scan, which grows with its height. It's taken to stand for the separate buffer, since the call needs no more memory in all than it would with one.

## Rules that must always hold
1. Every pixel that I get back from the plain filter is exactly the median that sorting its window would give, at the edges and corners too. Retouching uses the same medians.
2. No count overflows at any radius that's accepted, even if my scan is one flat grey.
3. My scan is changed only if I pass it as the output or the record, and the call then gives just what it would with a separate buffer. Every other call leaves my scan alone, and no call changes my mask.
4. However wide the window is, the cost for each pixel has a ceiling, and in a built program on four cores, twenty million pixels take seconds at most.
5. Working memory, beyond the output and the record, is bounded by my scan's width, and doesn't grow with its height.
6. If my sizes, radius, thresholds, margin or limit are wrong, I'm told which, and nothing is written.
7. When I retouch, a protected pixel never changes, nor does one with no blemish within the margin. Every other pixel is exactly its median in my original scan.
8. The record marks exactly the pixels that changed, and the count is their number.
9. In a built program on four cores, retouching twenty million pixels takes well under a second, and a wider margin not much longer, even when most pixels are blemishes. That's for real plates, of at least 100 pixels each way, and thinner scans may be slower. A call with a limit may take a few times as long as one without.
10. A retouching never changes more pixels than my limit.
11. An otherwise good call is refused only if it would change more, and I'm told exactly how many. Nothing is written then.
12. Every number in a problem's message is in plain digits, with no commas, and is exactly the number that the problem holds.

## Other rules
- A scan with no pixels is checked like any other. It gives no pixels, and if it's retouched, an empty record and a count of 0.
- If a call is wrong in several ways, it's told the first of these: the radius, the dimensions, the dark threshold, the light threshold, the margin, the limit, the mask's size, the output's size and the record's size. Each of those is told before a refusal for changing too much.
- The result is the same on any number of cores, and on any processor.
- A blemish is an unprotected pixel that's darker than its median by more than the dark threshold, or lighter by more than the light one. Each is from 0 to 255.
- A margin is from 0 to 100, both across and down. It reaches across protected pixels and stops at the border, and only a blemish starts one.
- Any byte but 0 in a mask protects its pixel, which still counts in windows. An empty mask isn't taken for one that's left out.
- The record is 255 where a grey changed, and 0 elsewhere.
- A limit is 0 or more, and may be larger than the scan. A limit of 0 isn't taken for one that's left out. A call that's within its limit gives just what it would without one.
