# Notes

## Rules that must always hold
1. Every pixel that I get back from the plain filter is exactly the median that sorting its window would give, at the edges and corners too.
2. No count overflows at any radius that's accepted, even if my scan is one flat grey.
3. When I retouch, a protected pixel never changes, nor does one with no blemish within the margin. Every other pixel is exactly the median that the plain filter gives for my original scan. The record marks exactly the pixels that changed, and the count is their number.
4. A retouching never changes more pixels than my limit. An otherwise good call is refused only if it would change more, and then I'm told exactly how many.
5. If my sizes, radius, thresholds, margin or limit are wrong, I'm told which. Every number in a problem's message is in plain digits, with no commas, and is exactly the number that the problem holds.
6. A call that's wrong or refused writes nothing. Otherwise my scan is changed only if I pass it as the output or the record, and the call then gives just what it would with a separate buffer. No call changes my mask.
7. However wide the window is, the cost for each pixel has a ceiling, and in a built program on four cores, twenty million pixels take seconds at most. Retouching them takes well under a second, and a wider margin not much longer, even when most pixels are blemishes. That second is for real plates, of at least 100 pixels each way, and thinner scans may be slower. A call with a limit may take a few times as long as one without.
8. Working memory, beyond the output and the record, is bounded by my scan's width, and doesn't grow with its height. The copy of a scan that's its own output or record stands for the separate buffer, and isn't working memory.

## Other rules
- A scan with no pixels is checked like any other. It gives no pixels, and if it's retouched, an empty record and a count of 0.
- An empty mask isn't taken for one that's left out.
- The result is the same on any number of cores, and on any processor.
