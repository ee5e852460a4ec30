// These tests run the real main on a simulated machine, with the real strptime. They're about the
// folder of logs and the command line. The others, in command/, share the helpers here.
import server/scenarios { CommandResult, main_host, read_file, read_file_bytes, run_command }

pub fn with_logs(files: [(Str, [u8])], scene: fn()) {
  scenarios.run(main, autostart: false, files: files, scene)
}

// The files on the disk, and the empty folders with a slash, apart from the machine's own data/.
pub fn list_disk() -> List<Text> {
  names =
    main_host().edit_disk(disk => disk.files.keys() + disk.folders.keys().map(name => "{name}/"))
  names
    .filter(name => {
      is_filled = name.ends_with("/") and names.count(other => other.starts_with(name)) > 1
      not is_filled and name != "data/"
    })
    .sorted()
}

// All that a run has left outside the folder of logs.
pub fn list_copies() -> List<Text> { list_disk().filter(name => not name.starts_with("logs/")) }

pub const hut =
  "Date,Temp\n11/04/2019 12:00,-21.0\n12/04/2019 12:00,-22.4\n13/04/2019 12:00,-23.5\n"

pub const mast = "03/04/2019 4.1\n03/05/2019 3.8\n"

test "--skip passes over a logger's name" with scenarios {
  with_logs([("logs/a", "AWS-3,2019-03-04,5\n")], () => {
    expect run_command("logs")
      == CommandResult { exit_code: 1, stdout: "a: NO TIMESTAMPS, no line starts with one\n\n" }
    expect run_command("--skip 1 logs").stdout.starts_with("a: settled")
  })
}

fn headlines(stdout: Str) -> List<Text> {
  stdout.lines().filter(line => not line.is_empty() and line[0] != ' ').map(line => "{line}")
}

test "every file is accounted for, and one that can't be read doesn't stop the rest"
    with scenarios {
  files: List<(Str, [u8])> = [
    ("logs/.old/x", hut),
    ("logs/a", hut),
    ("logs/b", ""),
    ("logs/c/d", hut),
  ]

  with_logs(files, () => {
    main_host().edit_disk(disk => { disk.denied = ["logs/a"] })
    result = run_command("logs")
    expect result.exit_code == 2
    expect headlines(result.stdout) == [
      ".old: hidden, so passed over",
      "a: NOT READ, logs/a: access is denied",
      "b: NO TIMESTAMPS, no line starts with one",
      "c/d: settled, 1 format fits",
    ]
  })
}

test "a subfolder that can't be listed is reported, and doesn't stop the rest" with scenarios {
  with_logs([("logs/a/x", hut), ("logs/b/.y", hut), ("logs/b/z", hut)], () => {
    main_host().edit_disk(disk => { disk.denied = ["logs/a"] })
    result = run_command("logs")
    expect result.exit_code == 2
    expect headlines(result.stdout) == [
      "a: NOT READ, logs/a: access is denied",
      "b/.y: hidden, so passed over",
      "b/z: settled, 1 format fits",
    ]
  })
}

test "a file's name can't forge a headline" with scenarios {
  with_logs([("logs/a: settled\nb", "")], () => {
    expect headlines(run_command("logs").stdout)
      == ["a: settled\u{fffd}b: NO TIMESTAMPS, no line starts with one"]
  })
}

test "a folder that's missing or has no logs is an error" with scenarios {
  with_logs([("logs/.keep", "")], () => {
    expect run_command("x")
      == CommandResult { exit_code: 2, stderr: "date-detective: \"x\": no such file or folder\n" }
    expect run_command("logs") == CommandResult {
      exit_code: 2,
      stdout: ".keep: hidden, so passed over\n\n",
      stderr: "date-detective: there are no logs in logs\n",
    }
  })
}
