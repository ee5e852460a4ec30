# Notes

## Rules that must always hold
1. If two formats fit my log and give different dates, I'm told so, and neither is chosen.
2. A format that's said to fit has read all of every timestamp, as a real date, and time never runs backward under it.
3. No format is ruled out without a line that really breaks it, and I'm shown the first such line.
4. When nothing fits, I see the closest fit and where it broke, and it's never passed off as a fit.
5. My logs are never altered. Nothing is written outside the folder that `--copy-to` names, and nothing at all without it.
6. No log is passed over in silence, and one that can't be read doesn't stop the others.
7. Within README.md's two limits on record numbers, numbering a log's records changes nothing in its report but the lines that it quotes.
8. A clock reset is caught in `Dec 13 12:00:00 2019`, `13/04/2019 - 12:00` and `20190413 130500`, just as in `2019-04-13 13:05:00`. So is a clock that's put back a few seconds across New Year, with or without `--year`.
9. If my timestamps are all one length, cutting the last of several short gives the same verdict and dates as leaving its line out.
10. Taking the new column out of a copy gives back its log, byte for byte.
11. Each date in a copy is the one that every fitting format gives that line, in the year that the report goes by, and a log that isn't settled is never copied.
12. `--year` never changes a date's day, month or time, or a year that the log itself gives.
13. If I rewrite a log's midnights as hour 24, in one run of digits, its true format still fits and gives the same dates.
14. Padding never changes a report or a copy's new column.

## Other rules
### Files and lines
- Subfolders are searched, in order of name. A name that starts with a dot is listed as hidden and isn't read. A link, a pipe or a device is NOT READ.
- A file with no timestamps, such as an empty one or one in UTF-16, counts as not settled.
- Lines end with LF, CR LF or CR. A line of white space alone is blank. Bytes that aren't UTF-8 do no harm outside a timestamp.
- Padding is any run of the bytes 0x00 and 0xFF at the very end of a file. The padded file still has to fit in memory.
- A last line that's cut off counts among the lines with no timestamp, and not toward nine in ten or most offsets. It's also cut off if it has no ending, and no room for a timestamp like the one before, as the log would be read without it. After a numbered line, a number at its start is taken for its record number.
- A timestamp's length includes its fraction, and the space that pads a digit, as in `Jan  1 12:00`. Anything else between two of its words counts as one character.

### Where a timestamp ends
- A colon separates words as a semicolon does if it's just after a digit or a timestamp's AM, PM or Z, and no digit is just after it, as in `1: Apr 13 2019 1:05 PM: door open`. It doesn't part the words that `--skip` passes over, and is never a copy's separator.
- A dash with spaces alone on both sides counts as a space, between a date and a clock that has a colon.
- A whole number after `13 Apr` or `Apr 13` and spaces alone is always part of the date. One that's set apart by more, as in `13 Apr,21`, is the year only if it's from 1900 to 2099, if a clock follows it, or if it's written as in `Apr 13, 19`, with two or four digits.
- A year after the clock is a number from 1900 to 2099 after spaces alone, where the date is just a day and a month's name. After a weekday, as in `Wed Apr 3 13:05:09 2019`, any number that follows the clock is the year, however few lines have one.
- A packed clock is six digits that are a real time of day, just after a packed date of six or eight digits. A fraction, AM or PM, and a zone may be joined to it, in that order, and an offset there may be just hours, as in `130500.25+12`. A separate AM, PM or offset after it is part of the timestamp too.
- Where nine timestamps in ten have a year after the clock, or a packed clock, a line without one breaks the format.
- A separate word such as -1200 is an offset only if most of the log's timestamps have one, and never after a clock that has its own. It's never taken for a depth if it has a colon.
- A fraction of a second is a dot and one to nine digits after hh:mm:ss. A comma counts as the dot if spaces alone and then AM or PM follow the digits. A fraction that's longer, or follows `13.05.09` or `130509`, is left unread, and the reason quotes it with a dot.
- `p.m.`, `p.m` and `p. m.`, and the same with `a`, in either case, are part of the timestamp. Any other spelling but AM and PM is a measurement.

### What fits
- A log has one format throughout. One that drops the clock at midnight has no fit.
- Where a format has a space, the timestamp has to have one too. A space before an offset doesn't make up for one that's missing.
- A weekday is read, but isn't checked against the date.
- Equal times aren't backward. A second of 60 is real in any minute, in a packed clock too. An offset of more than 14 hours isn't real.
- Where the date and the clock are one run of digits, hour 24 is 00:00 of the next day, as in `2019041324`. Any minutes and seconds have to be zero, and both days real. So Unix time that ends in 24 or 2400 may be ambiguous. In `20190413 240000` it isn't a packed clock.
- Hour 24 can't cross the end of a range of years, despite rule 13. On 31 December 1899 or 2099 it isn't real, and on 31 December `68` it's in 2069, not 1969.
- The 183 and the 350 days that mark New Year are counted in UTC, without the seconds, and through a leap year, with or without `--year`. A step into the year before runs backward unless its offsets make up for it.
- With no year at all, 29 February is real, a step that's taken for New Year is never backward, and a change of offset from 1 March back to 28 February looks backward.
- With `--year`, the first timestamp that a format reads is in year N. One that it can't read whole isn't a step, but one that's unreal only in its year, such as 29 February 2019, still is. The dates are judged like a log's own, so a change of offset is backward just if it really is.

### The report
- A clock reset is one break, since later lines are compared with the new clock.
- The closest fit is the format that breaks on the fewest lines. Of those with equally few, it's the one that leaves the least text unread, where a date that isn't real counts as one more character. Ties are all shown. A format that matches no timestamp is never closest.
- The report gives a closest fit's first ten breaks, the numbers of the first ten skipped lines, and the first 120 bytes of a line.
- If N or OUT is refused, nothing is reported or written, and the exit code is 2. An OUT that both exists and is inside the folder of logs is refused with both words. A link exists even if it leads nowhere.

### The copies
- A copy has its log's name and subfolders. A byte order mark stays first, and padding stays last, with no column.
- A line that has a timestamp gets its date, even if it starts with `#`, as it can with `--skip`. Any other line gets `iso_time` before the first timestamp, and `NA` after it, even if it's cut off. But it gets no column if it's blank or its very first character is `#`.
- A date has a clock only if the format does, and the line's own offset only if the format has one. Z, `-0000` and Unix time get `+00:00`. If Unix time and a packed date both fit and give the same dates, the copy has no offset. All of a copy's dates have the same number of digits after the seconds.
- The summary's reasons are `ambiguous`, `no format fits`, `no timestamps`, `no year`, `not read` and `not written`. It counts every name that's NOT READ as a log, even a link or a subfolder.
- OUT is made even if no log can be copied, but isn't left behind if the folder can't be listed or has no logs.
- A copy that can't be written whole leaves no file, though it may leave an empty subfolder, and standard error says why. One that's too large for memory is `not written` too, and its log's report is as usual, so long as the log itself fits. With `--copy-to` that takes its size once more.
