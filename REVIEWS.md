# Reviews
Of the bugs below, the first review's 1, 2 and 3 and the second's 1 and 2 have since been fixed, and so has the step back over New Year. The others are still open.

## 2027-01-06, of 46b3b11
I ran the built program on about 80 odd logs, on bad command lines, on its own copies, on links, deep folders and names that aren't UTF-8, and four times at once with one OUT. I also tried a million lines, 3,000 files and 100 MB of random bytes. Of 3,381 logs generated from known times, with `--year` and `--copy-to`, 3,065 were copied with the right dates and bytes, and the rest were ambiguous. Nothing crashed, and I found no bug in the counting of years or the handling of files.

### Bugs, worst first
All four are about where a timestamp ends.

**1. A year or a PM is dropped if a colon follows it.** With `--year 2015 --copy-to OUT`:

    Dec 13 12:00:00 2019: door open
    Jan 1 00:00:00 2000: door shut

- Right: NO FORMAT FITS. The log gives its own years, and its clock is reset (NOTES.md's rules 8 and 13). The colon alone is also enough to leave `13/04/2019 12:00: door` with no fit.
- Seen: settled, with exit code 0, and copied as `2015-12-13T12:00:00` and `2016-01-01T00:00:00`. It's settled without `--year` too.
- Likewise `Apr 13 2019 1:05 PM: door open` is settled and copied as `2019-04-13T01:05:00`, twelve hours early. It should be 13:05, or have no fit.

**2. A packed clock is dropped if an offset, AM, PM or a fraction is joined to it.**

    20190413 130500Z,5
    20190413 120500Z,5

- Right: NO FORMAT FITS. Time runs backward, and NOTES.md says that an offset after a packed clock is part of the timestamp and no candidate reads it. `130500 +1200`, with a space, does get that answer.
- Seen: settled on `%Y%m%d`, with exit code 0. Both lines are shown as midnight, and copied as `2019-04-13`. It's the same with `130500+1200`, `010500PM` and `130500.25`.

**3. PM is dropped after a comma's fraction.** The log is `04/13/2019 01:05:09,250 PM;5`.

- Right: 13:05:09, or no fit. NOTES.md lets the fraction be lost, but not the hour.
- Seen: settled, with exit code 0, and copied as `2019-04-13T01:05:09`. It's also twelve hours early with `1:05 p. m.` and `1:05 p.m`, though `1:05 p.m.` has no fit.

**4. A dotted date in the second column is taken for a clock, even in the program's own copies.** Copy the daily log `13.04.2019;5`, `14.04.2019;6`, and run the program on the copy:

    2019-04-13;13.04.2019;5
    2019-04-14;14.04.2019;6

- Right: settled on `%Y-%m-%d`. A timestamp is a date and then any clock, and `13.04.2019` can't be a clock.
- Seen: NO FORMAT FITS, and the closest is `%Y-%m-%d %H.%M.%S`. A log with a start and an end date, as in `13.04.2019;14.04.2019;5`, has no fit either, and nor has `13.04.2019;1.234.567`.
- With two digits, `2019-04-13;13.04.19;5` is settled and copied as `2019-04-13T13:04:19`. That one can't be told by its looks, but README.md gives no such limit.

### For the owner to decide
README.md or NOTES.md allows each of these, and some were decided before there were copies or `--year`. All but the last end with exit code 0.

- **`--year` overrides a year that's taken for a measurement or a record number.** With `--year 2015`, `Dec 13 12:00:00 NZDT 2019`, `13/04 06:00 2019`, `13/04 2019 06:00` and `2019,Apr 13 06:00` are all copied as 2015. So is every line of a short log like `Dec 13 12:00:00 2019` if one line lacks its year. These logs used to be passed over with `no year`. The ticket says that `--year` never changes a year that the log gives.
- **A step back over New Year costs a year.** With `--year 2019`, a clock that's put back seven seconds, in `01/01 00:00:05`, `31/12 23:59:58`, `01/01 00:10:00`, ends in 2020. So does a log where only the zone changes and time never runs backward: `01/01 00:30+1300`, `31/12 23:45+1200`, `01/01 00:45+1200`. A reset from `13/07` to `01/01` is copied as the next year too.
- **Day and month can be swapped in a copy.** A day-first logger that sleeps from `01/10 06:00` to `02/04 06:00` is copied as 10 January and 4 February. So is a clock fault from `01/04/2019` to `02/03/2019`, as 4 January and 3 February. The summary gives no warning. With `--year 2099`, the ambiguous `01/02`, `12/02`, `01/03` is settled.
- **A whole last record gets `NA`** if it has no line ending and is shorter than the one before, as `Jan 1 01:00:00;12.3` is after `Dec 31 23:00:00;12.4`, or `1:30 PM,2` after `12:30 PM,1`. And a real cut, `10/4/1` after `9/4/19`, is copied as 2009 and 2010.
- **A clock that isn't recognized is dropped, with any reset in it.** `2019/04/13 Sat 12:00`, `Apr 13, 2019 at 1:05 PM`, `13/04/2019,'12:00'`, `13/04/2019 130500` and `13/04/2019 12.30` are copied as bare dates. README.md says that quotes separate words, but only double ones do.
- **Other text can become part of a date.** `Apr 13 21` and `Apr 14 22` are copied as 2021 and 2022, even with `--year 2019`. The pressure in `20190413,101325` becomes 10:13:25, and the interval `08:00-09:00` gets the zone -09:00.
- **A copy's columns can be wrong.** `13.04.2019 -23,5` gets a comma, and `13/04/2019,"iced; cleared"` a semicolon. A quoted field that runs over two lines gets `NA,` in its middle.
- **A large table with no dates is slow.** 100,000 lines like `7,25.90,7` take 18 s. A million lines, half of them `2,door open`, take 95 s.

### What's called proved
In a scratch copy I made three slips at once: lines got another line's date, fractions were cut to one digit, and only half of each copy was saved. `stet prove` still passed, so README.md now lists those jobs as only tested. It also no longer calls it proved that `--year` leaves alone every year in a log, since that holds only for a year that the format reads.

## 2027-01-06, a second review, of 21ed7ec
The first review's bugs were in where a timestamp ends, so I looked at where one starts, at Unix time and packed dates, and at what a power cut leaves in a file. That was about 70 odd logs.

I also wrote three logs in each of the 466 candidates, and then numbered them, cut their last lines and, if they had a year, reset their clocks. That showed nothing beyond README.md's limits, and after each of 1,141 resets the true format was among the closest. Nor did I find a bug with odd or very long names, files replaced during a run, a killed run, few file handles, a full standard output, or another time zone.

### Bugs, worst first
Only the first ends with exit code 0. The others refuse a good log.

**1. A packed log that writes midnight as hour 24 is settled as Unix time, 14 years out.**

    2019041323,5
    2019041324,5
    2019041401,5

- Right: NO FORMAT FITS. NOTES.md says so of a log that writes 24:00, and `2019-04-13 24:00` does get that answer.
- Seen: settled on `%s`, and copied as `2033-12-24T12:48:43+00:00` and so on. A whole year of such hours is copied as 24 and 25 December 2033. Likewise `1904132300`, `1904132400`, `1904140100` is copied as 4 May 2030.
- README.md allows that a log in some other format may be settled on one that it happens to fit. But it tells the user to look out for "time runs backward", and that isn't what rules out the true format here.

**2. A last line that's cut off and then padded breaks the log, and can take minutes.** A logger that sizes its file beforehand leaves this when it loses power. Here the last line is followed by zero bytes, and has no line ending:

    13/04/2019 12:00,5
    13/04/2019 13:00,5
    13/04/2019 14:

- Right: settled on the first two lines (NOTES.md's rule 9), as it is without the padding. A cut at `13/04/2019 1` with 128 MB of zeros is settled in half a second.
- Seen: NO FORMAT FITS, and no copy, even if the file is only padded to 512 bytes. With 128 MB of zeros, these three lines take two minutes. `13/04/20` and then 32 MB of 0xFF, as in erased flash, takes 92 s.

**3. Unix time or a packed date is spoiled by an ordinary second column.**

    1555160700,12.5/18.3
    1555164300,12.1/18.0

- Right: settled on `%s`. The timestamp starts its line, and a minimum and maximum can't be a date. It's settled with `12.5,18.3`, and so is `2019-04-13 13:05:00,12.5/18.3`.
- Seen: NO FORMAT FITS, and "none matches any timestamp". It's the same with `20190413130500,12.5/18.3`. A sensor's name, in `1555160700,28-0316a2-ff,5`, makes `%d-%m` the closest fit.
- One word like a month's name does it too. `20190413,5` and then `20190414,may be iced` has no fit, with `leaves " may" unread`, though 20190414 can't be a day or a year. Nor has `1555160700,Ola,5` and then `1555164300,Jan,6`. `2019-04-14,may be iced` is fine.

**4. A heading or a remark with no digit in it is taken for a timestamp.**

    Jan-Mayen station
    13/04/2019 12:00,5

- Right: settled, with line 1 skipped. README.md says that a line that starts with other text is skipped.
- Seen: "2 timestamps", NO FORMAT FITS, and no copy. It's the same with `DEC/INC readings`, and with `Jan-Erik changed the battery` between two records.

### For the owner to decide
README.md or NOTES.md allows each of these. All end with exit code 0, and a copy.

- **A timestamp of digits alone is taken for a record number if something like a date follows it.** With a firmware version, every line like `1555160700,2.14.10,5` is copied as `2010-02-14`. With a calibration date, every line like `20190413130500,25/12/2018,5` is copied as `2018-12-25`. A reset in the first column goes unnoticed. Rule 7 asks for this, but a record number of ten or fourteen digits is the less likely reading.
- **A date that isn't real can leave only a wrong format standing.** A logger that has a 29 February every year writes `27/02/19`, `28/02/19`, `29/02/19`. That's copied as 19 February of 2027, 2028 and 2029. README.md's warning covers only time that runs backward.
- **A log is settled however many of its records are skipped.** A record gets `NA` or `iso_time` if it starts with `Sept 1 2019` or `Apr. 30, 2019`, or comes after zero bytes or a byte order mark, as where two files were joined. With a mark on every line, the log is settled on its first line alone, and a reset is missed. The report counts the skipped lines, but the summary doesn't.
- **A log that's saved twice in one file can gain a year.** With `--year 2019`, `30/12`, `31/12`, `01/01` twice over ends in 2021, and `15/01`, `25/04`, `03/08` twice over ends in 2020.
- **A month and a year are taken for a month and a day.** With `--year 2019`, the monthly log `04/19`, `05/19`, `06/19` is copied as the 19th of each month.
