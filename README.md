# Logger Date Detective
Does 03/04 mean March or April? Point this at a folder of logs, one for each logger. For each, it names the date formats that fit and shows the line that ruled out each rival. A format is ruled out if it leaves part of a timestamp unread, gives a date that doesn't exist, or sends time backward. The parsing is done by the GNU C library's `strptime`, in a sandbox.

    stet build           # needs Linux with glibc, and a C compiler
    tmp/main examples    # keep tmp/main.foreign beside the program

Part of what that prints:

    buoy.txt: NO FORMAT FITS
      4 timestamps
      closest: %d.%m.%Y %H:%M (day, month, year), which breaks on 1 line
        line 3: 01.01.2000 00:00;-40
          time runs backward, to 1 Jan 2000 00:00:00 from 13 Jul 2019 18:00:00 on line 2

    hut.csv: settled, 1 format fits
      3 timestamps, and 1 line with none (line 1)
      fits %d/%m/%Y %H:%M (day, month, year): 11 Apr 2019 12:00:00 to 13 Apr 2019 12:00:00
      ruled out by line 4: 13/04/2019 12:00,-23.5
        %m/%d/%Y %H:%M: doesn't match

    mast.log: AMBIGUOUS, 2 formats fit and give different dates, so none is chosen
      they first differ on line 1: 03/04/2019 06:00 4.1
        %d/%m/%Y %H:%M gives 3 Apr 2019 06:00:00
        %m/%d/%Y %H:%M gives 4 Mar 2019 06:00:00

- `--all` also names the hundreds of formats of other shapes that the first timestamp ruled out.
- `--skip N` passes over N words at the start of each line, such as a logger's name.
- `--year N` gives [the year](#logs-with-no-year) in which logs that have none begin.
- `--copy-to OUT` also makes [dated copies](#dated-copies) of the settled logs, in a new folder.

It exits with 0 if every log is settled, 1 if one isn't, and 2 if something can't be read or there are no logs.

**A clock fault can leave only a wrong format standing.** A format that sends time backward is always ruled out. So if a day-first logger's clock jumps back from `01/04/2019` to `02/03/2019`, its log is settled as month-first. Where a report says that "time runs backward" under a rival, look at that line before you trust the dates.

## Logs with no year
Some loggers write only `13/04 06:00` or `Dec 31 23:00:00`. With `--year N`, the first timestamp that such a format reads is in year N, and the year goes up by one at each New Year, which is a step back of more than 183 days. So with `--year 2018`, `Dec 31` and then `Jan 1` are in 2018 and 2019. The year goes down by one at a step forward of more than 350 days, as from `Jan 1` to `Dec 31`. The report and the copies have those years. A format that has a year of its own, even of two digits, takes no notice of N.

N is a whole number from 1900 to 2099. For anything else, nothing is reported or written, and the exit code is 2. There are two limits:

- **One N serves the whole folder.** Put logs that begin in different years in different folders.
- **A logger that sleeps for a whole year loses that year unnoticed.** All of its later dates are a year early.

The dates are then judged as if the log had written those years, so `--year` can change a verdict. A line breaks the format if it falls on 29 February of a common year, which may mean that N is wrong, or before 1900 or after 2099. But a reset from `13/07` to `01/01` is still taken for New Year, and a long step back from `01/01` to `16/12` for a step forward, so the dates after either are a year late.

## Dated copies
`--copy-to OUT` makes the folder OUT, and copies each settled log whose dates have a year, its own or from `--year`, into it, under the same name and subfolders. A copy has every byte of its log, and a new first column, after any byte order mark:

    iso_time,No,Date,Time,Temp
    2019-04-12T23:30:00,1,12/04/2019,11:30 PM,-21.0
    # iced
    2019-04-13T00:30:00,2,13/04/2019,12:30 AM,-23.5
    NA,battery low

- A line with a timestamp gets its date. That has a clock only if the format does, and the line's own offset, such as `-03:30`, only if the format has one. Z and Unix time get `+00:00`. All of a copy's dates have the same number of digits after the seconds, the fewest that lose nothing.
- Any other line gets `iso_time` before the first timestamp, and `NA` after it, even if it's cut off. But it gets no column if it's blank or starts with `#`.

**The separator is a guess,** from the first timestamp's line alone. It's a tab if that line has one anywhere, else a semicolon, else a bar, else a comma, and failing those a space. So it's wrong if that line has one of them in its data. Columns that are parted by spaces get a comma if the line is `13.04.2019 -23,5` or `Apr 13, 2019 12`, and a CSV gets a semicolon if it's `13/04/2019,"iced; cleared"`.

A copy's dates are the report's, so the warning above and the limits below hold for them too. A zone or a clock that's taken for a measurement isn't in the new column.

A summary follows the report:

    logs copied to dated: 2 of 4
      not copied: mast.log (ambiguous)
      not copied: tide.log (no year)

The other reasons are `no format fits`, `no timestamps`, `not read` and `not written`. A copy that can't be written whole leaves no file, and standard error says why. The exit code is 0 if every log is copied, 2 if one wasn't read or written, and otherwise 1.

OUT has to be new and outside the folder of logs, and its parent has to exist. Otherwise nothing is written or reported, and the exit code is 2. That check follows links, and needs /proc. It takes a folder that's mounted in two places for two folders.

## Timestamps
A timestamp starts its line, after a record number if there is one. It's a date, and then any clock, AM or PM, and offset from UTC. Spaces, tabs, commas, semicolons, bars, quotes and square brackets all separate words, so the date and the clock may be in different columns. A dash with spaces alone on both sides counts as a space too, between a date and a clock that has a colon, as in `13/04/2019 - 12:00`. A line that starts with other text is skipped, and the report says so. A number with no date after it, as in `2,door open`, counts as a damaged timestamp.

**A colon** separates words as a semicolon does, here and in the rules below, if it's just after a digit or a timestamp's AM, PM or Z, and no digit is just after it. So `1: Apr 13 2019 1:05 PM: door open` is at 13:05. It doesn't part the words that `--skip` passes over, and is never a copy's separator. That's a guess, with these limits:

- One or two digits and a colon, just after a date, start a clock. So `13/04/2019 12: 5` has no fit, and nor has `13 Apr 19: door open`, where 19 is really the year.
- A colon before a digit parts nothing, so the PM in `1:05 PM:5` and the year in `Dec 13 12:00:00 2019:5` are taken for measurements.
- A damaged `12:00:??` is read as `12:00`, and a remark such as `Jan 5: new battery` has a timestamp.

Numbering a log's records changes nothing in its report but the lines that it quotes. There are two limits, where a line can't be settled by its looks. If your record numbers are outside them, use `--skip 1`, on a folder of just those logs.

- **Before a month's name** that's a word by itself, a number may be a day or a year. It's a record number only if a comma, semicolon, tab or bar comes between it and the month, and spaces alone join the month to a day of one or two digits. So `1,Apr 13 2019` has a record number, while `13 Apr 99 2019` and `13,Apr,2019` begin with their dates.
- **A number of six or more digits** may be a packed date. Before a date that's digits alone, or one like `03/04` that has neither a year nor a month's name, only a number of five digits or fewer is a record number. So `20190413,123456` begins with its date. So does a line like `190304 12.00.00` or `100000,13.04.19`, where six or eight digits are followed by what could be a clock, and by no other clock.

A whole number that's set apart from `13 Apr` or `Apr 13` by more than spaces is a measurement, as in `13 Apr,21`. It's the year only if it's from 1900 to 2099, if a clock follows it, or if it's written as in `Apr 13, 19`, with a comma, a space, and two or four digits. After spaces alone it's always part of the date, and so it is in `13,Apr,21`. So if that 21 or the 1950 in `Apr 13,1950` is a measurement, the dates may be years out.

A measurement can also look like either of these parts. Each belongs to the timestamp only if **at least nine in ten** of the log's timestamps have one, and a line without one then breaks the format. Otherwise they're all measurements.

- **A year after the clock,** as in `Dec 13 12:00:00 2019`, is a number from 1900 to 2099 after spaces alone, where the date is just a day and a month's name. Only that very shape has a candidate, so `13 Dec 12:00 2019` has no fit. A year after a separate zone, as in `Dec 13 12:00:00 NZDT 2019` or `Dec 13 12:00:00 +1300 2019`, is a measurement. So that log has no year, and a reset that shows only there goes unnoticed.
- **A packed clock,** as in `20190413 130500` or `190413,130500`, is six digits that are a real time of day, just after a packed date of six or eight digits. It's still one if Z, an offset, AM, PM, or a dot and digits are joined to it. No candidate reads those, so `20190413 130500Z` has no fit. With anything else joined to it, as in `130500UTC`, it's a measurement.

That's a guess, which can be wrong both ways. A steady measurement, such as a pressure that stays near 101325, is read as a clock, and one near 101325.5 leaves its log with no fit. And where more than one line in ten is damaged there, as one line in a log of nine is, the year or the clock is dropped, and a reset in it goes unnoticed.

**A comma's fraction** counts as a dot's if it's just after the seconds, and spaces alone and then AM or PM follow it, as in `01:05:09,250 PM`. Otherwise it's a measurement. That's a guess too. `12:00:00,900` loses its fraction, `01:05:09,250,PM` and `1:05,5 PM` lose their PM as well, and the remark in `03:00:00,3 PM check` makes its line 15:00:00.3.

`p.m.`, `p.m` and `p. m.`, and the same with `a`, in either case, are part of the timestamp. No candidate reads them, so their log has no fit. Any other spelling, such as `p. m` or `PM.`, is a measurement, so its times may be twelve hours out. So is a separate AM, PM or offset where the date and the clock are one run of digits, as in `20190413010500 PM`.

After a comma, semicolon, tab or bar, a word from -1000 to -1400 with no colon is a measurement, such as a depth. So a logger that really writes its zone as `12:00,-1000` loses it, and its times are compared as written. After spaces alone, as in `12:00 -1000`, it's an offset if most of the timestamps have one, even if it's really a depth.

**A last line is cut off** if it has no line ending, and its timestamp is shorter than the one before. The log is judged without it, and the report counts it among the lines with no timestamp. That too is a guess, which is sure to catch a cut only if the timestamps are all one length. If they vary, `10/4/1` after `9/4/19` is tried as it stands, and a whole `1/1/00` after `13/4/19` is left out, with any reset that it shows. That's so even if a measurement follows it, as in `Jan 1 00:00:00 2000,6` after `Dec 13 12:00:00 2019,5`.

**Padding** is any run of the bytes 0x00 and 0xFF at the very end of a file, as a power cut may leave. The report is as it would be without it. A copy keeps it at its end, with no column for it. If any other byte follows the run, even a line ending, it's part of its line, and megabytes of it in a timestamp can take minutes. The padded file still has to fit in memory.

With no year in the log, a step back of more than 183 days is taken for New Year. So a reset from `13/07` to `01/01` goes unnoticed, and a day-first logger that sleeps from `01/10` to `02/04` seems to run backward. With no year at all, a step from December to January is never backward, even where offsets make it so, as in `31/12 23:30-0200` and then `01/01 00:30+0000`. Only `--year` catches that.

A step forward of more than 350 days is taken to go back into the year before, so it runs backward unless its offsets make up for it. That's a guess too. A logger that really sleeps for 351 days, from `01/01` to `17/12`, has its format ruled out, and a clock that's put back across New Year by 16 days or more goes unnoticed. The days are counted as in a leap year.

| | Candidates |
|-|-|
| Order | day, month, year; month, day, year; year, month, day. Never year, day, month |
| Date | `03/04/2019`, `03-04-2019`, `03.04.2019`, `03042019`, or an English month with `/`, `-` or spaces |
| Year | Four digits, from 1900 to 2099. Two digits, where **69 to 99 are 1969 to 1999, and 00 to 68 are 2000 to 2068**. Or none, as in `03/04` and `Mar 4` |
| Clock | None, `13:05`, `13:05:09`, `13.05.09`, `1:05 PM` or `1:05:09 PM`. `13:05` and `13:05:09` may have an offset, such as `Z` or `+1200` |
| Others | `2019-04-03T13:05:09`, `20190403130509`, `20190403 130509`, `2019040313` (only with a four-digit year), `Apr 3 13:05:09 2019`, `Wed Apr 3 13:05:09 2019`, `Wed, 3 Apr 2019 13:05:09`, and ten-digit Unix time |

Ten digits such as `2019040313` may be a date and an hour, or Unix time. If both fit, the log is ambiguous. Only these 466 candidates can be rivals, so a log in some other format may be settled on one that it happens to fit: `19040312` is read as 12 March 1904, and never as noon on 3 April 2019.

Where the date and the clock are one run of digits, **hour 24** is 00:00 of the next day, as in `2019041324` or `20190413240000`. Any minutes and seconds have to be zero, and both days real. So Unix time that happens to end in 24 or 2400 may be ambiguous too. Elsewhere, 24:00 has no fit, and in `20190413 240000` it doesn't count as a packed clock.

`strptime` can't read a fraction of a second or hour 24, so the program reads those itself. [NOTES.md](NOTES.md) has the finer rules.

Each log is held in memory. A million lines take about a second and 240 MB, or 300 MB with `--copy-to`, and a file that doesn't fit is reported as NOT READ. If every one of them breaks every format, the search for the closest takes two or three minutes.

## What's proved
The proofs start from the timestamps that were found and from strptime's answers. So they say nothing of a year, a clock or a PM that was taken for a measurement. They end where text is handed over to be printed or saved, and don't say that a run finishes, or never crashes. [src/rules.stet](src/rules.stet) has the rules for a log, written apart from the code.

**The verdict**
- Every candidate is tried, and ends up once as a fit, a closest fit or a rival. Each is tried on the log's own timestamps, in order, with the answer that strptime gave for that timestamp under that format. An hour 24 is put to strptime as 00, and its date is the day after the answer's. Both days have to be real. That each candidate's hour is looked for in the right place is only tested.
- A format fits exactly when every timestamp has the right shape, is read whole as a real date and time, and isn't earlier than the one before. Its dates are those answers, one for each timestamp, with any year that `--year` gives them.
- A log is settled only if all the formats that fit give the same date and time for every timestamp. It's ambiguous only if two of them differ, and the line that's named is the first where they do. It has no fit only if every candidate is ruled out.
- A rival is blamed on the first timestamp that breaks it, for the true reason.
- The closest fits are those that match some timestamp and break on the fewest lines, and then leave the least unread, where a date that isn't real counts as one more character. No tie is left out, and there's always a closest fit if any format matches any timestamp.
- "The right shape" is a space between letters or digits for each space in the format, and all of a packed date's digits. "Real" is the Gregorian calendar's rule, from 1900 to 2099, with a second of at most 60 and an offset of at most 14 hours. "Earlier" is in UTC, and with no year in the log, a step back of more than 183 days is New Year, and a step forward of more than 350 goes into the year before. So with no year at all, a step in one zone from the first week of January to the last of December is always backward.
- With `--year N`, a format that has no year puts the first timestamp that it reads in year N, goes up by one at each New Year, goes down by one at each step into the year before, and changes nowhere else. Those are the years that have to be real and in order, and the ones that a reason goes by.
- `--year` never changes a date's day, month, time or offset, or a year that the format reads. Without it, no year is filled in. But if the log's own year isn't found as part of the timestamp, as in `13/04 06:00 2019`, the one from `--year` is used instead.

**The report**
- The headline's verdict is the log's. The report has each fit with its first and last date, the line where fits differ with the date that each gives it, each closest fit with its first ten breaks, and each rival under the line that it's blamed on. Every rival is named, except that without `--all`, those that the first timestamp ruled out may just be counted.
- A quoted line has its own number, and no ASCII control character. If it's printable ASCII of up to 120 bytes, it's quoted exactly.
- Finding a log's timestamps never crashes by reading past the end of a word, or by splitting a character.
- The text that's examined comes from all of a file's bytes but its padding, and is the same however much padding is added.
- Once a log is split into lines, each one that isn't blank is either tried or recorded as skipped. A line where a timestamp was found is never skipped, unless it's the last and has no line ending.
- Every name in the folder and its subfolders gets a section, even if another can't be read. A subfolder is searched instead, unless it's hidden or can't be listed. The report and the exit code agree on which names are NOT READ.
- A command line that's understood is always carried out. Without `--copy-to`, the exit code is then 2 if something wasn't read or there are no logs, 1 if a log isn't settled, and otherwise 0.
- Without `--copy-to`, the program only reads files. The runtime also keeps it to reading the folder of logs and changing OUT, and the C code is granted no folder.

**The copies**
- A copy is all of its log's bytes, in order, with nothing added but the new column's cells. A byte order mark stays first, and padding stays last, with no cell.
- Each timestamp gets one cell, in order, in front of the text of its own line. That none is left over is checked on every call.
- The dates that are supplied for the copy are those that every fitting format gives, with the years that the report goes by. That each is written in its own line's cell is only tested.
- The number of digits that's chosen to follow the seconds is the fewest that lose nothing.
- All that's handed over to be saved is a settled log's own copy, under that log's name, with the folder that this run made. A settled log has no copy only if it has no year from the log or from `--year`, or making or saving the copy failed.
- Unless OUT is refused or can't be made, the exit code is 2 if a log wasn't read or written or there are no logs, 1 if one isn't settled or has no year, and otherwise 0. If OUT is refused, no log is reported on.

## What's only tested
- Splitting a log into lines, and finding the timestamps and record numbers. So it's only tested that numbering a log changes nothing, that a measurement stays out of the timestamp, that a fraction is read only after the seconds, and that AM, PM and a packed clock aren't dropped.
- Where a timestamp ends, and whether the last one is cut off. Logs with a year after the clock, a dash or a packed clock are compared with the same times written as `2019-04-13 13:05:00`, a colon in each gap of each candidate is compared with a semicolon, and a last line in each candidate is cut at every byte.
- The list of candidates. A log is written in each one and tried on all of them, and any format that fits has to be able to write that same log. It's also only tested that rewriting midnights as hour 24 gives the same dates.
- strptime and the C code that calls it, and that the shape check is enough to stop it from splitting one number into two fields.
- The rest of the report: how a date is written, the counts, the dates and text that a reason quotes, the order of its parts, and that it says nothing more.
- How the new column is written: which date goes in each cell, its text and its digits after the seconds, the separator, and which lines get `iso_time`, `NA` or nothing. So it's only tested, on generated logs, that taking the column out gives back the log, and that a padded log gets the very same report and column as a plain one.
- Which OUT is refused, and the words of the summary.
- That a copy reaches the disk whole, under its log's name, or else leaves no file, whichever change to the disk fails.
- Reading the command line, and so which N is refused, that a file which can be read is never reported as NOT READ, and that one which is too large for memory doesn't stop the rest.

The whole command is also compared with a plain model, on short logs of dates like `03/04/2019`, and with `--year` and `--copy-to` on dates like `Feb 29`. The size of each answer from the sandbox is checked on every call.
