# Notes

## Open questions about the spec
- **Should a numbered line with no timestamp be skipped?** `door open` is skipped, but `2,door open` breaks every format, since it looks just like a damaged date such as `2 A?r 2019`. So rule 7 is taken to be about numbering the lines that have timestamps. `--skip 1` skips such a line.
- **Is the 21 in `13 Apr 21`, `13,Apr,21` or `Apr 13, 21` part of the date or a measurement?** It's taken for part of the date, since a logger with two-digit years writes just that. So if it's a measurement, the log may be settled on dates that are years out: `13 Apr 21` and then `14 Apr 18` are 21 April 2013 and 18 April 2014. The alternative is to call every such log ambiguous. The same goes for a measurement from 1900 to 2099 in `Apr 13,1950`. A clock after the day avoids it.
- **With no year, is a step back ever proof of anything?** One of more than 183 days is taken for New Year, and any other is backward. That errs both ways. A clock that resets from `13/07` to `01/01` goes unnoticed. And a healthy day-first logger that sleeps from `01/10` to `02/04` is ruled out, so that its log is settled as month-first. The alternative is to settle a log with no year only by dates that don't exist, such as month 13, and to report each step back as a warning.
- **Should a log be settled when a part of its timestamp isn't recognized?** Such a part counts as a measurement: the year in `Dec 13 12:00:00 2019`, the clock in `13/04/2019 - 12:00`, and the comma's fraction in `12:00:00,900`. The day and the month are right, but a reset that shows only in that part goes unnoticed. The other way round, a steady depth in `12:00,-1000` is read as an offset. The alternative is more candidates, or no fit for such logs.
- **Are `1:05PM`, `13APR2019` and `19040312` (with an hour) worth candidates of their own?** The first two have no fit, and the last is settled as 12 March 1904. Adding any changes the count of 459.
- **How strict is "real"?** A second of 60 is accepted in any minute, since a logger may round up to it, and a weekday isn't checked. With no year, February always has 29 days, so a change of offset from 1 March back to 28 February looks backward. The alternative is to refuse the first two, which would leave such logs with no fit, and to allow the third.

## Rules that must always hold
1. If two formats fit my log and give different dates, I'm told so, and neither is chosen.
2. A format that's said to fit has read all of every timestamp, as a real date, and time never runs backward under it.
3. No format is ruled out without a line that really breaks it, and I'm shown the first such line.
4. When nothing fits, I see the closest fit and where it broke, and it's never passed off as a fit.
5. My logs are never altered.
6. No log is passed over in silence, and one that can't be read doesn't stop the others.
7. Within README.md's two limits, numbering a log's records never changes its verdict, its formats or its dates.

## Other rules
- Subfolders are searched, in order of name. A name that starts with a dot is listed as hidden and isn't read. A link, a pipe or a device isn't read either, and makes the exit code 2.
- A file with no timestamps, such as an empty one or one in UTF-16, counts as not settled.
- Lines end with LF, CR LF or CR. Bytes that aren't UTF-8 do no harm outside a timestamp.
- Any line that starts with a digit is taken to have a timestamp, so a damaged one breaks formats and isn't skipped.
- A log has one format throughout. One that drops the clock at midnight, or writes 24:00, has no fit.
- Equal times aren't backward. A leap second is a real time.
- Where a format has a space, the timestamp has to have one too, so `1:05PM` and `13/Apr/2019:13:05` have no fit. A space before an offset doesn't make up for one that's missing.
- With no year, dates are ordered as in a leap year, so 29 February is real. A step back of more than 183 days is taken for New Year, and a step from January to December is always forward.
- Times with offsets are compared in UTC, and an offset of more than 14 hours isn't real. A separate word such as -1200 is an offset only if most of the log's timestamps have one, and never after a clock that has its own.
- A separate zone name such as NZDT, or a clock that's a bare number such as 1305, counts as a measurement. A weekday is read, but isn't checked against the date.
- A fraction of a second is a dot and one to nine digits after hh:mm:ss.
- A clock reset is one break, since later lines are compared with the new clock.
- The closest fit is the format that breaks on the fewest lines. Of those with equally few, it's the one that leaves the least text unread, where a date that isn't real counts as one more character. Ties are all shown. A format that matches no timestamp is never closest.
- The report gives a closest fit's first ten breaks, the numbers of the first ten skipped lines, and the first 120 bytes of a line.
