# Notes

## Open questions about the spec
- **Where is a line's timestamp, and where does it end?** The spec doesn't say. It's taken to be at the start of the line, and its end is found from the look of the words, before any format is tried. README.md has the details.
- **What is the "closest fit"?** Here it's the format that breaks on the fewest lines, and not the one that lasts longest, so that an early clock reset doesn't favor a wrong format.
- **Can a clock fault leave only a wrong format standing?** Yes: if 01/04 is followed by 02/03, day-first runs backward and month-first doesn't. The spec says to eliminate the first, so the second is named. The report shows that line, so that she can judge it.

## Rules that must always hold
1. If two formats fit my log and give different dates, I'm told so, and neither is chosen.
2. A format that's said to fit has read all of every timestamp, as a real date, and time never runs backward under it.
3. No format is ruled out without a line that really breaks it, and I'm shown the first such line.
4. When nothing fits, I see the closest fit and where it broke, and it's never passed off as a fit.
5. My logs are never altered.
6. No log is passed over in silence, and one that can't be read doesn't stop the others.
