# Logger Date Detective
Does 03/04 mean March or April? This program works out the date format of each log in a folder, for someone who has loggers that other people set up. It tries 466 formats on every timestamp, and rules one out if it leaves part of a timestamp unread, gives a date that doesn't exist, or sends time backward. If two formats survive and give different dates, it says so and chooses neither. It never alters a log.

## Running it
You need Stet, a C compiler and Linux with the GNU C library, whose `strptime` does the parsing in a sandbox. From the top of this project, build the program and give it a folder that has one file for each logger:

    stet build
    tmp/main examples

That prints:

    buoy.txt: NO FORMAT FITS
      4 timestamps
      closest: %d.%m.%Y %H:%M (day, month, year), which breaks on 1 line
        line 3: 01.01.2000 00:00;-40
          time runs backward, to 1 Jan 2000 00:00:00 from 13 Jul 2019 18:00:00 on line 2
      ruled out by line 2: 13.07.2019 18:00;-48
        %m.%d.%Y %H:%M: doesn't match
      ruled out by line 1: 12.07.2019 18:00;-41
        %Y.%m.%d %H:%M: doesn't match
        %d.%m.%y %H:%M: doesn't match
        %m.%d.%y %H:%M: doesn't match
        %y.%m.%d %H:%M: doesn't match
        460 formats of other shapes (--all lists them)

    hut.csv: settled, 1 format fits
      3 timestamps, and 1 line with none (line 1)
      fits %d/%m/%Y %H:%M (day, month, year): 11 Apr 2019 12:00:00 to 13 Apr 2019 12:00:00
      ruled out by line 4: 13/04/2019 12:00,-23.5
        %m/%d/%Y %H:%M: doesn't match
      ruled out by line 2: 11/04/2019 12:00,-21.0
        %Y/%m/%d %H:%M: doesn't match
        %d/%m/%y %H:%M: doesn't match
        %m/%d/%y %H:%M: doesn't match
        %y/%m/%d %H:%M: doesn't match
        460 formats of other shapes (--all lists them)

    mast.log: AMBIGUOUS, 2 formats fit and give different dates, so none is chosen
      2 timestamps
      fits %d/%m/%Y %H:%M (day, month, year): 3 Apr 2019 06:00:00 to 3 May 2019 06:00:00
      fits %m/%d/%Y %H:%M (month, day, year): 4 Mar 2019 06:00:00 to 5 Mar 2019 06:00:00
      they first differ on line 1: 03/04/2019 06:00 4.1
        %d/%m/%Y %H:%M gives 3 Apr 2019 06:00:00
        %m/%d/%Y %H:%M gives 4 Mar 2019 06:00:00
      ruled out by line 1: 03/04/2019 06:00 4.1
        %Y/%m/%d %H:%M: doesn't match
        %d/%m/%y %H:%M: doesn't match
        %m/%d/%y %H:%M: doesn't match
        %y/%m/%d %H:%M: doesn't match
        460 formats of other shapes (--all lists them)

Each log gets one of these verdicts, and then the line that ruled out each rival format.

- **settled** means that every format that fits gives the same dates. In `hut.csv`, there's no 13th month, so the day comes first.
- **AMBIGUOUS** means that the log alone can't tell you. `mast.log` may begin on 3 April or on 4 March.
- **NO FORMAT FITS** comes with the closest fit and the lines that break it. In `buoy.txt`, the clock was reset at line 3.
- **NO TIMESTAMPS** means that no line starts with one, and **NOT READ** that the file couldn't be read.

The exit code is 0 if every log is settled, 1 if one isn't, and 2 if something can't be read or there are no logs. If you move the program, keep `main.foreign` beside it.

A settled log can still have wrong dates. Before you trust them, check that the first and last dates make sense, and look at any line where "time runs backward" under a rival. [The limits](#limits) say what else to look for.

## Options
- `--all` also names the hundreds of formats of other shapes that the first timestamp ruled out.
- `--skip N` passes over N words at the start of each line, such as a logger's name.
- `--year N` dates logs that have no year, such as `Dec 31 23:00:00`. They begin in year N, from 1900 to 2099, and the year goes up at each New Year. A format that has its own year takes no notice of N.
- `--copy-to OUT` makes the folder OUT, and copies into it each settled log whose dates have a year, with those dates in a new first column. OUT has to be new and outside the folder of logs, and its parent has to exist.

So `tmp/main --copy-to tmp/dated examples` adds this to the report:

    logs copied to tmp/dated: 1 of 3
      not copied: buoy.txt (no format fits)
      not copied: mast.log (ambiguous)

It writes this to `tmp/dated/hut.csv`:

    iso_time,Date,Temp
    2019-04-11T12:00:00,11/04/2019 12:00,-21.0
    2019-04-12T12:00:00,12/04/2019 12:00,-22.4
    2019-04-13T12:00:00,13/04/2019 12:00,-23.5

A copy keeps every byte of its log. A later line that has no timestamp gets `NA`. With `--copy-to`, the exit code is 0 if every log is copied, 2 if one wasn't read or written, and otherwise 1.

## What it can read
A timestamp starts its line, after a record number if there is one. It's a date, and then any clock, AM or PM, and offset from UTC. Spaces, tabs, commas, semicolons, bars, double quotes and square brackets all separate words, so the date and the clock may be in different columns. A line is skipped, and counted in the report, unless it starts with a digit or with something like `Apr 13` or `Apr-`, after any weekday.

| Part | What's tried |
|-|-|
| Order | day, month, year; month, day, year; year, month, day. Never year, day, month |
| Date | `03/04/2019`, `03-04-2019`, `03.04.2019`, `03042019`, or an English month with `/`, `-` or spaces |
| Year | Four digits, from 1900 to 2099. Two digits, where **69 to 99 are 1969 to 1999, and 00 to 68 are 2000 to 2068**. Or none, as in `03/04` and `Mar 4` |
| Clock | None, `13:05`, `13:05:09`, `13.05.09`, `1:05 PM` or `1:05:09 PM`. `13:05` and `13:05:09` may have an offset, such as `Z` or `+1200`, and seconds after a colon may have a fraction |
| Others | `2019-04-03T13:05:09`, `20190403130509`, `20190403 130509`, `2019040313` (only with a four-digit year), `Apr 3 13:05:09 2019`, `Wed Apr 3 13:05:09 2019`, `Wed, 3 Apr 2019 13:05:09`, and ten-digit Unix time |

A date of digits alone, such as `20190403`, is called packed, and so is a clock such as `130509`. Whatever follows the timestamp is called a measurement. [NOTES.md](NOTES.md) has the finer rules.

## What's proved
The proofs start from the timestamps that were found and from strptime's answers, so they say nothing of a year, a clock or a PM that was taken for a measurement. They end where text is handed over to be printed or saved, and they don't say that a run finishes or never crashes. [src/rules.stet](src/rules.stet) has the rules for a log, written apart from the code.

- Every format is tried on the log's own timestamps. It fits exactly when each one has the format's spaces and digits, is read whole as a real date and time, and isn't earlier in UTC than the one before.
- A log is settled only if all the formats that fit give the same dates. It's ambiguous only if two of them differ, and has no fit only if every format is ruled out.
- A rival is blamed on the first timestamp that breaks it, for the true reason. If nothing fits but some format matches a timestamp, the closest fit is found, and no tie is left out.
- The years from `--year` begin at N and change only across New Year. They never change a day, a month, a time or a year that the format reads, and no year is filled in without that option.
- The report has each log's verdict, its fits, the first line where they differ, a closest fit's first ten breaks, and the line that each rival is blamed on. A quoted line has its own number, and no ASCII control character.
- Each line that isn't blank is tried or recorded as skipped, and only an unfinished last line can be skipped if it has a timestamp. Finding the timestamps never crashes by reading past the end of a word or by splitting a character.
- Zeros or erased flash at the end of a file don't change the text that's examined.
- Every name in the folder is reported on, or searched if it's a subfolder, even if another can't be read. The exit code agrees with the verdicts and with which copies were saved.
- Without `--copy-to`, the program only reads files. With it, all that's saved is each settled log's own copy, in the folder that this run made. The runtime also keeps the program to those two folders, and gives the C code none.
- A copy has all of its log's bytes in order, with nothing added but the new column. That column is made from the dates that every fitting format gives, with the fewest digits after the seconds that lose nothing.

It's checked on every call that no timestamp is left without a cell in the copy, and that the sandbox answers for every timestamp.

## What's only tested
- Splitting a log into lines, and finding its timestamps and record numbers, is only tested. So is deciding where a timestamp ends, and whether the last one is cut off.
- The list of formats is only tested, as is where each has its hour 24. A log is written in each format and tried on all of them.
- strptime and the C code that calls it are only tested, and so is the check that stops it from splitting one number into two fields.
- The rest of the report is only tested, including how its dates, counts and reasons are written, and the summary of the copies.
- It's only tested that each cell of the new column has its own line's date, how that's written, and that taking the column out gives back the log.
- It's only tested which OUT and which N are refused, and that a copy reaches the disk whole or leaves no file. The same goes for reading the command line, and for carrying on after a file that's too large for memory.

The whole command is also compared with two plain models, on short logs of dates like `03/04/2019` and `Feb 29`.

## Limits
### Limits that can give a wrong date
In these cases the log may be settled, with exit code 0, and its copy has the same wrong dates.

**A fault in the log can leave only a wrong format standing.**
- If a day-first clock jumps back from `01/04/2019` to `02/03/2019`, the log is settled as month-first.
- A logger that has a 29 February every year writes `27/02/19`, `28/02/19` and `29/02/19`. Those are read as 19 February of 2027, 2028 and 2029.
- A log in a format that isn't tried may happen to fit another. `19040312` is read as 12 March 1904, and never as noon on 3 April 2019. The months `04/19`, `05/19` and `06/19` are read as the 19th of each.

**With no year in the log, New Year is a guess.** A step back of more than 183 days is taken for New Year, and a step forward of more than 350 goes back into the year before.
- A reset from `13/07` to `01/01` goes unnoticed, and so does a clock that's put back across New Year by 16 days or more. With `--year`, the later dates are a year late. So are those of a log like `15/01`, `25/04`, `03/08` that's saved twice in one file.
- A day-first logger that sleeps from `01/10` to `02/04` seems to run backward, so it's read as 10 January and 4 February.
- Without `--year`, a step from December to January is never backward, even if its offsets make it so, as in `31/12 23:30-0200` and then `01/01 00:30+0000`.
- One `--year` serves the whole folder, so put logs that begin in different years in different folders. If a logger sleeps for a whole year, its later dates are a year early.
- `--year` can change a verdict, since its dates have to be real. With `--year 2099`, the ambiguous `01/02`, `12/02`, `01/03` is settled, as month-first would end in 2100.

**Part of a timestamp can be taken for a measurement.** It's then dropped, with any reset that shows in it.
- The clock is dropped from `2019/04/13 Sat 12:00`, `Apr 13, 2019 at 1:05 PM`, `13/04/2019,'12:00'`, `13/04/2019 12.30`, `13/04/2019 1305`, `13/04/2019 130500` and `20190413 130500UTC`.
- The year is dropped from `13/04 06:00 2019`, `13/04 2019 06:00`, `Dec 13 12:00:00 2019:5`, and `Dec 13 12:00:00 NZDT 2019` or the same with `+1300`. In `2019,Apr 13 06:00` it's taken for a record number. `--year` then replaces that year.
- The year in `Dec 13 12:00:00 2019` and the clock in `20190413 130500` count only if nine timestamps in ten have one. So one damaged line in a log of nine drops them all.
- PM is dropped from `1:05 p. m`, `1:05 PM.`, `1:05 PM:5`, `1:05,5 PM` and `01:05:09,250,PM`, which are then twelve hours out.
- A separate AM, PM or offset after one run of digits is dropped, so `20190413010500 PM` is read as 01:05.
- A zone's name, such as NZDT, is dropped. So is an offset from -1000 to -1400 in a column of its own, as in `12:00,-1000`, which is taken for a depth.
- The fraction is dropped from `12:00:00,900`, and a damaged `12:00:??` is read as `12:00`.

**A measurement can be taken for part of a timestamp.**
- The numbers in `Apr 13 21`, `13,Apr,21`, `Apr 13, 21` and `Apr 13,1950` are read as years, even with `--year`.
- A pressure that stays near the one in `20190413,101325` is read as a clock, and so is the second date in `2019-04-13;13.04.19`.
- The interval `08:00-09:00` is read as 08:00 with an offset. So is the depth in `12:00 -1000`, if most of the lines have one like it.
- The remark in `03:00:00,3 PM check` makes its line 15:00:00.3, and the remark `Jan 5: new battery` counts as a timestamp.

**A record number can't always be told from a date.** Numbering a log's records changes nothing, apart from the first two limits here. If yours are outside them, use `--skip 1`, on a folder of just those logs.
- Before a month's name that's a word by itself, a record number needs a comma, semicolon, tab, bar or colon after it, and spaces alone between the month and a day of one or two digits. So `1,Apr 13 2019` has one, while `13 Apr 99 2019` and `13,Apr,2019` begin with their dates.
- A number of six or more digits is taken for the date if a packed date or one like `03/04` follows it, as in `20190413,123456`. So is one of six or eight digits before what could be the line's only clock, as in `190304 12.00.00` or `100000,13.04.19`.
- A timestamp of digits alone is taken for a record number if something like a full date follows it. `1555160700,2.14.10` is read as 14 February 2010, and `20190413130500,25/12/2018` as 25 December 2018.

**Records can be left out.**
- A log is settled however many of its lines are skipped. The report counts them, but the summary doesn't, and a copy gives them no date. That happens to a record that starts with `Sept 1 2019` or `Apr. 30, 2019`, or that comes after zero bytes or a byte order mark, as where two files were joined.
- A last line with no line ending is left out if its timestamp is shorter than the one before. That's sure to catch a cut only if the timestamps are all one length. A cut `10/4/1` after `9/4/19` is tried as it stands, which gives 2009 and 2010. A whole `1/1/00` after `13/4/19` is left out with its reset, even if a measurement follows it.

### Limits that can leave a good log unsettled
- A heading or a remark that starts with a month's name and a dash or a slash, such as `Jan-Mayen station` or `DEC/INC readings`, isn't skipped. Nor is a line that starts with a number, such as `2,door open`. Each counts as a damaged timestamp, so the log has no fit.
- A second column with two dots is taken for a clock, so `13.04.2019;14.04.2019` and `13.04.2019;1.234.567` have no fit. Nor has this program's own copy of a daily log like `13.04.2019;5`.
- Unix time or a packed date may have no fit if the next column starts like a date, as in `1555160700,12.5/18.3`, `1555160700,28-0316a2-ff`, `1555160700,Jan,6` or `20190414,may be iced`.
- One or two digits and a colon, just after a date, start a clock. So `13/04/2019 12: 5` has no fit, and nor has `13 Apr 19: door open`, where 19 is really the year.
- No format reads `1:05PM`, `1:05 p.m.`, `13/Apr/2019:13:05`, `13APR2019`, `13 Dec 12:00 2019` or `24:00`. Nor does one read a fraction, AM, PM or a zone with a packed clock, as in `20190413 130500Z`, so a pressure that stays near `20190413,101325.5` has no fit either.
- Ten digits such as `2019040313` may be a date and an hour, or Unix time. If both fit, the log is ambiguous.
- With no year in the log, a logger that really sleeps for more than 350 days seems to run backward.
- A log that's sorted newest first runs backward. If it's day-first, its closest fit may be month-first, as it is for `01/05/2019`, `12/04/2019`, `11/04/2019`.

### Limits of the copies
- The new column's separator is a guess from the first timestamp's line. It's a tab if that line has one anywhere, or else a semicolon, a bar, a comma or a space, in that order. So `13.04.2019 -23,5` wrongly gets a comma, and `13/04/2019,"iced; cleared"` a semicolon.
- A quoted field that runs over two lines gets `NA` in its middle.
- The check that OUT is outside the folder of logs follows links, and needs /proc. It takes a folder that's mounted in two places for two folders.

### Limits of time and memory
- Each log is held in memory, and one that doesn't fit is NOT READ. A million lines take about a second and 240 MB, or 300 MB with `--copy-to`.
- The search for the closest fit is slow if most lines break every format. A million damaged lines take two or three minutes, and 100,000 lines of a table with no dates, such as `7,25.90,7`, take about 20 seconds.
- Zeros or erased flash are passed over only at the very end of a file. If any other byte follows them, even a line ending, megabytes of them in a timestamp can take minutes.
