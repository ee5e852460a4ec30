// The zeros or erased flash that a power cut may leave at the end of a log.
import server/scenarios { CommandResult, read_file, read_file_bytes, run_command }
import ../main { list_copies, with_logs }
import ./saved_reports { check_report }

test "a log that's padded after a power cut is settled on its whole lines" with scenarios {
  padding = "\0".repeat(16)
  files: List<(Str, [u8])> = [
    ("logs/cut.csv", "13/04/2019 12:00,5\n13/04/2019 13:00,5\n13/04/2019 14:{padding}"),
    ("logs/ended.csv", "13/04/2019 12:00,5\n13/04/2019 13:00,5\n{padding}"),
    ("logs/whole.csv", "13/04/2019 12:00,5\n13/04/2019 13:00,5\n13/04/2019 14:00{padding}"),
    ("logs/year.csv", "13/04/2019 12:00,5\n13/04/2019 13:00,5\n13/04/20{padding}"),
  ]

  expected = """
    cut.csv: settled, 1 format fits
      2 timestamps, and 1 line with none (line 3)
      fits %d/%m/%Y %H:%M (day, month, year): 13 Apr 2019 12:00:00 to 13 Apr 2019 13:00:00

    ended.csv: settled, 1 format fits
      2 timestamps
      fits %d/%m/%Y %H:%M (day, month, year): 13 Apr 2019 12:00:00 to 13 Apr 2019 13:00:00

    whole.csv: settled, 1 format fits
      3 timestamps
      fits %d/%m/%Y %H:%M (day, month, year): 13 Apr 2019 12:00:00 to 13 Apr 2019 14:00:00

    year.csv: settled, 1 format fits
      2 timestamps, and 1 line with none (line 3)
      fits %d/%m/%Y %H:%M (day, month, year): 13 Apr 2019 12:00:00 to 13 Apr 2019 13:00:00

    logs copied to dated: 4 of 4
    """

  with_logs(files, () => {
    check_report("--copy-to dated logs", expected, saved_as: "padding")
    expect list_copies()
      == ["dated/cut.csv", "dated/ended.csv", "dated/whole.csv", "dated/year.csv"]
    expect read_file("dated/cut.csv")
      == "2019-04-13T12:00:00,13/04/2019 12:00,5\n2019-04-13T13:00:00,13/04/2019 13:00,5\n"
        + "NA,13/04/2019 14:{padding}"
    expect read_file("dated/ended.csv")
      == "2019-04-13T12:00:00,13/04/2019 12:00,5\n2019-04-13T13:00:00,13/04/2019 13:00,5\n"
        + "{padding}"
    expect read_file("dated/whole.csv")
      == "2019-04-13T12:00:00,13/04/2019 12:00,5\n2019-04-13T13:00:00,13/04/2019 13:00,5\n"
        + "2019-04-13T14:00:00,13/04/2019 14:00{padding}"
    expect read_file("dated/year.csv")
      == "2019-04-13T12:00:00,13/04/2019 12:00,5\n2019-04-13T13:00:00,13/04/2019 13:00,5\n"
        + "NA,13/04/20{padding}"
  })
}

const uncut = "\u{feff}°C\n1,13/04/2019 12:00,5\0\r\n# iced\n\n2,13/04/2019 13:00,5°\n\0\n"

// Padding has to change nothing in a log's report, and just be added to its copy.
fn check_padded(log: [u8], padding: [u8]) {
  padded = concat([log, padding])
  with_logs([("plain/a", log), ("padded/a", padded)], () => {
    expect run_command("padded") == run_command("plain")
    plain = run_command("--copy-to one plain")
    expect run_command("--copy-to two padded")
      == CommandResult { ..plain, stdout: plain.stdout.replace("copied to one", "copied to two") }
    expect read_file_bytes("two/a")
      == read_file_bytes("one/a").map(dated => concat([dated, padding]))
  })
}

test "wherever a log is cut, padding changes neither its report nor its new column" with scenarios {
  check_padded(uncut.bytes[..each(0..=uncut.size)], List.filled(16, u8(each(0, 0xff))))
}

test "no mix of zeros and erased flash changes a report or a new column" (
  position: u8,
  is_erased: List<Bool>,
) with scenarios {
  set_time_limit(120s)
  padding = is_erased.map(erased => u8(if erased { 0xff } else { 0 })) + [u8(each(0, 0xff))]
  check_padded(uncut.bytes[..Int(position) % (uncut.size + 1)], padding)
}
