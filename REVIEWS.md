# Reviews

## 2027-01-06, of 46b3b11
I ran the built program on about 80 odd logs, on bad command lines, on its own copies, on links, deep folders and names that aren't UTF-8, and four times at once with one OUT. I also tried a million lines, 3,000 files and 100 MB of random bytes. Of 3,381 logs generated from known times, with `--year` and `--copy-to`, 3,065 were copied with the right dates and bytes, and the rest were ambiguous. Nothing crashed, and I found no bug in the counting of years or the handling of files.

### Bugs, worst first
All four are about where a timestamp ends.

**1. A year or a PM is dropped if a colon follows it.** With `--year 2015 --copy-to OUT`:

    Dec 13 12:00:00 2019: door open
    Jan 1 00:00:00 2000: door shut

- Right: NO FORMAT FITS. The log gives its own years, and its clock is reset (NOTES.md's rules 8 and 13). The colon alone is also enough to leave `13/04/2019 12:00: door` with no fit.
- Seen: settled, with exit code 0, and copied as `2015-12-13T12:00:00` and `2016-01-01T00:00:00`. It's settled without `--year` too.
- Likewise `Apr 13 2019 1:05 PM: door open` is settled and copied as `2019-04-13T01:05:00`, twelve hours early. It should be 13:05, or have no fit.

**2. A packed clock is dropped if an offset, AM, PM or a fraction is joined to it.**

    20190413 130500Z,5
    20190413 120500Z,5

- Right: NO FORMAT FITS. Time runs backward, and NOTES.md says that an offset after a packed clock is part of the timestamp and no candidate reads it. `130500 +1200`, with a space, does get that answer.
- Seen: settled on `%Y%m%d`, with exit code 0. Both lines are shown as midnight, and copied as `2019-04-13`. It's the same with `130500+1200`, `010500PM` and `130500.25`.

**3. PM is dropped after a comma's fraction.** The log is `04/13/2019 01:05:09,250 PM;5`.

- Right: 13:05:09, or no fit. NOTES.md lets the fraction be lost, but not the hour.
- Seen: settled, with exit code 0, and copied as `2019-04-13T01:05:09`. It's also twelve hours early with `1:05 p. m.` and `1:05 p.m`, though `1:05 p.m.` has no fit.

**4. A dotted date in the second column is taken for a clock, even in the program's own copies.** Copy the daily log `13.04.2019;5`, `14.04.2019;6`, and run the program on the copy:

    2019-04-13;13.04.2019;5
    2019-04-14;14.04.2019;6

- Right: settled on `%Y-%m-%d`. A timestamp is a date and then any clock, and `13.04.2019` can't be a clock.
- Seen: NO FORMAT FITS, and the closest is `%Y-%m-%d %H.%M.%S`. A log with a start and an end date, as in `13.04.2019;14.04.2019;5`, has no fit either, and nor has `13.04.2019;1.234.567`.
- With two digits, `2019-04-13;13.04.19;5` is settled and copied as `2019-04-13T13:04:19`. That one can't be told by its looks, but README.md gives no such limit.

### For the owner to decide
README.md or NOTES.md allows each of these, and some were decided before there were copies or `--year`. All but the last end with exit code 0.

- **`--year` overrides a year that's taken for a measurement or a record number.** With `--year 2015`, `Dec 13 12:00:00 NZDT 2019`, `13/04 06:00 2019`, `13/04 2019 06:00` and `2019,Apr 13 06:00` are all copied as 2015. So is every line of a short log like `Dec 13 12:00:00 2019` if one line lacks its year. These logs used to be passed over with `no year`. The ticket says that `--year` never changes a year that the log gives.
- **A step back over New Year costs a year.** With `--year 2019`, a clock that's put back seven seconds, in `01/01 00:00:05`, `31/12 23:59:58`, `01/01 00:10:00`, ends in 2020. So does a log where only the zone changes and time never runs backward: `01/01 00:30+1300`, `31/12 23:45+1200`, `01/01 00:45+1200`. A reset from `13/07` to `01/01` is copied as the next year too.
- **Day and month can be swapped in a copy.** A day-first logger that sleeps from `01/10 06:00` to `02/04 06:00` is copied as 10 January and 4 February. So is a clock fault from `01/04/2019` to `02/03/2019`, as 4 January and 3 February. The summary gives no warning. With `--year 2099`, the ambiguous `01/02`, `12/02`, `01/03` is settled.
- **A whole last record gets `NA`** if it has no line ending and is shorter than the one before, as `Jan 1 01:00:00;12.3` is after `Dec 31 23:00:00;12.4`, or `1:30 PM,2` after `12:30 PM,1`. And a real cut, `10/4/1` after `9/4/19`, is copied as 2009 and 2010.
- **A clock that isn't recognized is dropped, with any reset in it.** `2019/04/13 Sat 12:00`, `Apr 13, 2019 at 1:05 PM`, `13/04/2019,'12:00'`, `13/04/2019 130500` and `13/04/2019 12.30` are copied as bare dates. README.md says that quotes separate words, but only double ones do.
- **Other text can become part of a date.** `Apr 13 21` and `Apr 14 22` are copied as 2021 and 2022, even with `--year 2019`. The pressure in `20190413,101325` becomes 10:13:25, and the interval `08:00-09:00` gets the zone -09:00.
- **A copy's columns can be wrong.** `13.04.2019 -23,5` gets a comma, and `13/04/2019,"iced; cleared"` a semicolon. A quoted field that runs over two lines gets `NA,` in its middle.
- **A large table with no dates is slow.** 100,000 lines like `7,25.90,7` take 18 s. A million lines, half of them `2,door open`, take 95 s.

### What's called proved
In a scratch copy I made three slips at once: lines got another line's date, fractions were cut to one digit, and only half of each copy was saved. `stet prove` still passed, so README.md now lists those jobs as only tested. It also no longer calls it proved that `--year` leaves alone every year in a log, since that holds only for a year that the format reads.
