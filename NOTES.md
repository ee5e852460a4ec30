# Notes

## Rules that must always hold
1. If two formats fit my log and give different dates, I'm told so, and neither is chosen.
2. A format that's said to fit has read all of every timestamp, as a real date, and time never runs backward under it.
3. No format is ruled out without a line that really breaks it, and I'm shown the first such line.
4. When nothing fits, I see the closest fit and where it broke, and it's never passed off as a fit.
5. My logs are never altered.
6. No log is passed over in silence, and one that can't be read doesn't stop the others.
7. Within README.md's two limits, numbering a log's records never changes its verdict, its formats or its dates.
8. A clock reset is caught in `Dec 13 12:00:00 2019`, `13/04/2019 - 12:00` and `20190413 130500`, just as in `2019-04-13 13:05:00`.
9. If my timestamps are all one length, cutting the last of several short gives the same verdict and dates as leaving its line out.
10. Taking the new column out of a copy gives back its log, byte for byte.
11. Each date in a copy is the one that every fitting format gives that line, and a log that isn't settled is never copied.
12. Nothing is written outside the folder that `--copy-to` names, and nothing at all without it.
13. `--year` never changes a date's day, month or time, or a year that the log itself gives.
14. A copy's years are the ones that the report goes by.
15. If I rewrite a log's midnights as hour 24, in one run of digits, its true format still fits and gives the same dates.
16. A clock that's put back a few seconds across New Year is caught, with or without `--year`.
17. Padding never changes a report or a copy's new column.

## Other rules
- Subfolders are searched, in order of name. A name that starts with a dot is listed as hidden and isn't read. A link, a pipe or a device isn't read either, and makes the exit code 2.
- A file with no timestamps, such as an empty one or one in UTF-16, counts as not settled.
- Lines end with LF, CR LF or CR. Bytes that aren't UTF-8 do no harm outside a timestamp.
- Any line that starts with a digit is taken to have a timestamp, so a damaged one breaks formats and isn't skipped, unless it's cut off.
- A timestamp's length includes its fraction, and the space that pads a digit, as in `Jan  1 12:00`. Anything else between two of its words counts as one character.
- A last line with no ending is also cut off if it has no room for a timestamp like the one before, as the log would be read without it. So it doesn't count toward nine in ten, or toward most offsets. After a numbered line, a number at its start is taken for its record number.
- A log has one format throughout. One that drops the clock at midnight has no fit.
- Hour 24 can't cross the end of a range of years, despite rule 15. On 31 December 1899 or 2099 it isn't real, and on 31 December `68` it's in 2069, not 1969.
- Equal times aren't backward. A second of 60 is real in any minute, in a packed clock too.
- Where a format has a space, the timestamp has to have one too, so `1:05PM` and `13/Apr/2019:13:05` have no fit, and nor has `13APR2019`. A space before an offset doesn't make up for one that's missing.
- With no year from the log or from `--year`, dates are ordered as in a leap year, so 29 February is real. A step back of more than 183 days is taken for New Year, and is never backward, whatever its offsets. A change of offset from 1 March back to 28 February looks backward.
- With `--year`, New Year is crossed at the same steps as without it, so the 183 and the 350 days are counted in UTC, without the seconds, and through a leap year, whatever N is. A timestamp that a format can't read whole isn't a step. One that's unreal only in its year, such as 29 February 2019, still is.
- The dates that `--year` gives are ordered like a log's own. So a change of offset at New Year or at the end of February is backward just if it really is.
- Times with offsets are compared in UTC, and an offset of more than 14 hours isn't real. A separate word such as -1200 is an offset only if most of the log's timestamps have one, and never after a clock that has its own.
- A separate zone name such as NZDT, or a clock of four bare digits such as 1305, counts as a measurement. A weekday is read, but isn't checked against the date.
- AM, PM or an offset after a packed clock is part of the timestamp, and no candidate reads it. Several things may be joined to one, in the order fraction, AM or PM, zone, and an offset there may be just hours, as in `130500.25+12`. After a weekday, as in `Wed Apr 3 13:05:09 2019`, any number that follows the clock is the year, however few lines have one.
- A fraction of a second is a dot and one to nine digits after hh:mm:ss. A comma's fraction before AM or PM that's longer, or follows `13.05.09` or `130509`, is left unread like a dot's, and the reason quotes it with a dot.
- A clock reset is one break, since later lines are compared with the new clock.
- The closest fit is the format that breaks on the fewest lines. Of those with equally few, it's the one that leaves the least text unread, where a date that isn't real counts as one more character. Ties are all shown. A format that matches no timestamp is never closest.
- The report gives a closest fit's first ten breaks, the numbers of the first ten skipped lines, and the first 120 bytes of a line.
- In a copy, a line that has a timestamp gets its date even if it starts with `#`, as it can with `--skip`. A `#` after a space doesn't start its line. A line of white space alone is blank.
- An offset of `-0000` is copied as `+00:00`. If Unix time and a packed date both fit and give the same dates, the copy has no offset.
- The summary counts every name that's NOT READ as a log, even a link or a subfolder.
- OUT is made even if no log can be copied, but isn't left behind if the folder can't be listed or has no logs. An OUT that both exists and is inside the folder of logs is refused with both words. A link exists even if it leads nowhere.
- A copy that's too large for memory is `not written`, and its log's report is as usual, so long as the log itself fits. With `--copy-to` that takes its size once more. A copy that isn't written may leave an empty subfolder.
