// Which logs --copy-to copies, and what the copies hold.
import server/scenarios { read_file, read_file_bytes, run_command }
import ../main { list_copies, with_logs }
import ./saved_reports { check_report }

test "each settled log with a year is copied, and the summary lists the others" with scenarios {
  files: List<(Str, [u8])> = [
    ("logs/.notes", "seen in January\n"),
    ("logs/buoy.txt", "13.07.2019 18:00;-48\n01.01.2000 00:00;-40\n"),
    (
      "logs/hut.csv",
      "No,Date,Time,Temp\n1,12/04/2019,11:30 PM,-21.0\n# iced\n\n2,13/04/2019,12:30 AM,-23.5\nbattery low\n3,13/04/2",
    ),
    ("logs/mast.log", "03/04/2019 06:00 4.1\n03/05/2019 06:00 4.4\n"),
    ("logs/readme.txt", "Cards from the ridge\n"),
    ("logs/ridge/snow.txt", "31.12.99 23:00;-23,5\n01.01.00 01:00;-24,0\n"),
    ("logs/tide.log", "Dec 31 23:00:00 1.2\nJan 1 01:00:00 1.4\n"),
  ]

  expected = """
    .notes: hidden, so passed over

    buoy.txt: NO FORMAT FITS
      2 timestamps
      closest: %d.%m.%Y %H:%M (day, month, year), which breaks on 1 line
        line 2: 01.01.2000 00:00;-40
          time runs backward, to 1 Jan 2000 00:00:00 from 13 Jul 2019 18:00:00 on line 1

    hut.csv: settled, 1 format fits
      2 timestamps, and 4 lines with none (line 1, 3, 6, 7)
      fits %d/%m/%Y %I:%M %p (day, month, year): 12 Apr 2019 23:30:00 to 13 Apr 2019 00:30:00
      ruled out by line 5: 2,13/04/2019,12:30 AM,-23.5
        %m/%d/%Y %I:%M %p: doesn't match

    mast.log: AMBIGUOUS, 2 formats fit and give different dates, so none is chosen
      2 timestamps
      fits %d/%m/%Y %H:%M (day, month, year): 3 Apr 2019 06:00:00 to 3 May 2019 06:00:00
      fits %m/%d/%Y %H:%M (month, day, year): 4 Mar 2019 06:00:00 to 5 Mar 2019 06:00:00
      they first differ on line 1: 03/04/2019 06:00 4.1
        %d/%m/%Y %H:%M gives 3 Apr 2019 06:00:00
        %m/%d/%Y %H:%M gives 4 Mar 2019 06:00:00

    readme.txt: NO TIMESTAMPS, no line starts with one

    ridge/snow.txt: settled, 1 format fits
      2 timestamps
      fits %d.%m.%y %H:%M (day, month, year): 31 Dec 1999 23:00:00 to 1 Jan 2000 01:00:00

    tide.log: settled, 1 format fits
      2 timestamps
      fits %b %d %H:%M:%S (month, day): 31 Dec 23:00:00 to 1 Jan 01:00:00

    logs copied to dated: 2 of 6
      not copied: buoy.txt (no format fits)
      not copied: mast.log (ambiguous)
      not copied: readme.txt (no timestamps)
      not copied: tide.log (no year)
    """

  of_copies = """
    hut.csv: settled, 1 format fits
      2 timestamps, and 4 lines with none (line 1, 3, 6, 7)
      fits %Y-%m-%dT%H:%M:%S (year, month, day): 12 Apr 2019 23:30:00 to 13 Apr 2019 00:30:00

    ridge/snow.txt: settled, 1 format fits
      2 timestamps
      fits %Y-%m-%dT%H:%M:%S (year, month, day): 31 Dec 1999 23:00:00 to 1 Jan 2000 01:00:00
    """

  with_logs(files, () => {
    check_report("--copy-to dated logs", expected, saved_as: "copies", exit_code: 1)
    expect list_copies() == ["dated/hut.csv", "dated/ridge/snow.txt"]
    expect read_file("dated/hut.csv")
      == "iso_time,No,Date,Time,Temp\n2019-04-12T23:30:00,1,12/04/2019,11:30 PM,-21.0\n# iced\n\n"
        + "2019-04-13T00:30:00,2,13/04/2019,12:30 AM,-23.5\nNA,battery low\nNA,3,13/04/2"
    expect read_file("dated/ridge/snow.txt")
      == "1999-12-31T23:00:00;31.12.99 23:00;-23,5\n2000-01-01T01:00:00;01.01.00 01:00;-24,0\n"
    expect files.all(file => read_file_bytes(file.0) == file.1)
    check_report("dated", of_copies, saved_as: "copies_read_back")
    again = run_command("--copy-to dated logs")
    expect again.exit_code == 2 and again.stdout == "" and again.stderr.contains("exists")
  })
}

test "a copy has its log's own clock, fraction, offset and separator" with scenarios {
  files: List<(Str, [u8])> = [
    ("logs/daily.txt", "Apr 13, 2019\t12\nApr 14, 2019\t15\n"),
    (
      "logs/gps.csv",
      "13/04/2019 12:00:00.500-0330|7\n13/04/2019 15:30:01.250Z|8\n14/04/2019 03:30:02.000+1200|9\n",
    ),
    ("logs/unix.log", "1551700800 7\n1551704400 8\n"),
  ]

  expected = """
    daily.txt: settled, 1 format fits
      2 timestamps
      fits %b %d %Y (month, day, year): 13 Apr 2019 00:00:00 to 14 Apr 2019 00:00:00

    gps.csv: settled, 1 format fits
      3 timestamps
      fits %d/%m/%Y %H:%M:%S%z (day, month, year): 13 Apr 2019 12:00:00.5 -03:30 to 14 Apr 2019 03:30:02 +12:00

    unix.log: settled, 1 format fits
      2 timestamps
      fits %s (seconds since 1970): 4 Mar 2019 12:00:00 to 4 Mar 2019 13:00:00

    logs copied to dated: 3 of 3
    """

  of_copies = """
    daily.txt: settled, 1 format fits
      2 timestamps
      fits %Y-%m-%d (year, month, day): 13 Apr 2019 00:00:00 to 14 Apr 2019 00:00:00

    gps.csv: settled, 1 format fits
      3 timestamps
      fits %Y-%m-%dT%H:%M:%S%z (year, month, day): 13 Apr 2019 12:00:00.5 -03:30 to 14 Apr 2019 03:30:02 +12:00

    unix.log: settled, 1 format fits
      2 timestamps
      fits %Y-%m-%dT%H:%M:%S%z (year, month, day): 4 Mar 2019 12:00:00 to 4 Mar 2019 13:00:00
    """

  with_logs(files, () => {
    check_report("--copy-to dated logs", expected, saved_as: "new_column")
    expect list_copies() == ["dated/daily.txt", "dated/gps.csv", "dated/unix.log"]
    expect read_file("dated/daily.txt")
      == "2019-04-13\tApr 13, 2019\t12\n2019-04-14\tApr 14, 2019\t15\n"
    expect read_file("dated/gps.csv")
      == "2019-04-13T12:00:00.50-03:30|13/04/2019 12:00:00.500-0330|7\n"
        + "2019-04-13T15:30:01.25+00:00|13/04/2019 15:30:01.250Z|8\n"
        + "2019-04-14T03:30:02.00+12:00|14/04/2019 03:30:02.000+1200|9\n"
    expect read_file("dated/unix.log")
      == "2019-03-04T12:00:00+00:00 1551700800 7\n2019-03-04T13:00:00+00:00 1551704400 8\n"
    expect files.all(file => read_file_bytes(file.0) == file.1)
    check_report("dated", of_copies, saved_as: "new_column_read_back")
  })
}

test "the new column comes ahead of skipped words" with scenarios {
  files: List<(Str, [u8])> = [
    (
      "logs/aws.dat",
      "station,date,time,hPa\nAWS7,20191231,235960,987.1\nAWS7,20200101,001000,987.3\n",
    ),
  ]

  expected = """
    aws.dat: settled, 1 format fits
      2 timestamps, and 1 line with none (line 1)
      fits %Y%m%d %H%M%S (year, month, day): 31 Dec 2019 23:59:60 to 1 Jan 2020 00:10:00

    logs copied to dated: 1 of 1
    """

  of_copies = """
    aws.dat: settled, 1 format fits
      2 timestamps, and 1 line with none (line 1)
      fits %Y-%m-%dT%H:%M:%S (year, month, day): 31 Dec 2019 23:59:60 to 1 Jan 2020 00:10:00
    """

  with_logs(files, () => {
    check_report("--skip 1 --copy-to dated logs", expected, saved_as: "skipped_words")
    expect list_copies() == ["dated/aws.dat"]
    expect read_file("dated/aws.dat")
      == "iso_time,station,date,time,hPa\n2019-12-31T23:59:60,AWS7,20191231,235960,987.1\n"
        + "2020-01-01T00:10:00,AWS7,20200101,001000,987.3\n"
    expect files.all(file => read_file_bytes(file.0) == file.1)
    check_report("dated", of_copies, saved_as: "skipped_words_read_back")
  })
}

test "a copy keeps its log's brackets, quotes, line endings and byte order mark" with scenarios {
  files: List<(Str, [u8])> = [
    (
      "logs/mail.log",
      "[Sat, 13 Apr 2019 12:00:00 +1200] up\r\n[Sun, 14 Apr 2019 12:00:00 +1200] down\r\n",
    ),
    (
      "logs/old.csv",
      "\u{feff}\"Date\",\"Time\",\"Temp\"\r\"13.04.2019\",\"12.00.00\",5\r\"13.04.2019\",\"13.00.00\",6\r",
    ),
  ]

  expected = """
    mail.log: settled, 1 format fits
      2 timestamps
      fits %a %d %b %Y %H:%M:%S%z (day, month, year): 13 Apr 2019 12:00:00 +12:00 to 14 Apr 2019 12:00:00 +12:00

    old.csv: settled, 1 format fits
      2 timestamps, and 1 line with none (line 1)
      fits %d.%m.%Y %H.%M.%S (day, month, year): 13 Apr 2019 12:00:00 to 13 Apr 2019 13:00:00

    logs copied to dated: 2 of 2
    """

  with_logs(files, () => {
    check_report("--copy-to dated logs", expected, saved_as: "brackets_and_quotes")
    expect list_copies() == ["dated/mail.log", "dated/old.csv"]
    expect read_file("dated/mail.log")
      == "2019-04-13T12:00:00+12:00,[Sat, 13 Apr 2019 12:00:00 +1200] up\r\n"
        + "2019-04-14T12:00:00+12:00,[Sun, 14 Apr 2019 12:00:00 +1200] down\r\n"
    expect read_file("dated/old.csv")
      == "\u{feff}iso_time,\"Date\",\"Time\",\"Temp\"\r"
        + "2019-04-13T12:00:00,\"13.04.2019\",\"12.00.00\",5\r"
        + "2019-04-13T13:00:00,\"13.04.2019\",\"13.00.00\",6\r"
  })
}
