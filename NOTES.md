# Notes

## Open questions
- SPEC.md leaves the accepted radii open. They are 0 to 32,767 here, which is as far as 32-bit counts go. That window is 65,535 pixels across. Is a wider one ever needed?
- SPEC.md says that the cost for each pixel should stay "about the same" as the radius grows. Is a ceiling enough? On busy scans the cost varies by about half from radius 2 to 200. But at a radius of thousands, a smooth plate takes up to 17 times as long as at radius 8, and a plain ramp 25 to 40 times. That's about 0.1 s for twenty million pixels on four cores, which is what the busiest pictures take at radius 11. Rule 4's first half only holds if that's close enough. The alternative is to keep every level up to date everywhere, which should be flat, but probably at least that slow at every radius.
- SPEC.md leaves the border rule open, and here the nearest pixel is repeated. So a scratch along the whole of the outermost row or column survives at any radius, and `sample.clearing_radius` leaves a trace at the border of about one small sample plate in sixty. Do the outermost pixels matter? Mirroring the scan at its border would clear such a scratch, but would change other pixels within a radius of the edge too.
- SPEC.md describes a coarse level that locates the median, and a window that slides. Both are used where they save work. A tile first tries the fine levels around its neighbor's median, and up to radius 10 a window's columns are added up directly. Is that close enough to the method?

## Rules that must always hold
1. Every pixel that I get back is exactly the median that sorting its window would give, at the edges and corners too.
2. No count overflows at any radius that's accepted, even if my scan is one flat grey.
3. My original scan is never changed.
4. A wider window doesn't take much longer, and twenty million pixels take seconds at most.
5. Working memory is bounded by my scan's width, and doesn't grow with its height.
6. If my sizes or my radius are wrong, I'm told which, and nothing is written.

## Other rules
- A scan with no pixels is accepted, and gives no pixels.
- If a call is wrong in several ways, the radius is reported first, then the dimensions, and then the output's size.
- The result is the same on any number of cores, and on any processor.
