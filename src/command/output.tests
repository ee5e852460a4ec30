// The folder that --copy-to names, and a disk that fails.
import file_details
import system
import server/scenarios { CommandResult, main_host, read_file, run_command }
import ../main { hut, list_copies, list_disk, mast, with_logs }

fn make_links(links: [(Str, Str)]) {
  main_host().run_function(() => {
    for (name, target) in links {
      file_details.make_symlink(system.any_path(target), system.any_path(name)) catch e {
        panic("{e}")
      }
    }
  })
}

test "OUT is refused if it exists, is inside the logs or has no parent, however it's named"
    with scenarios {
  exists = "the folder for the copies already exists"
  inside = "the folder for the copies is inside the folder of logs"
  both = "{exists}, and is inside the folder of logs"
  (arguments, reason) = each(
    ("empty logs", exists),
    ("notes logs", exists),
    ("broken logs", exists),
    (". logs", exists),
    ("logs logs", both),
    ("to_ridge logs", both),
    ("logs/dated logs", inside),
    ("logs/ridge/../dated logs", inside),
    ("/here/logs/dated/ ./logs/", inside),
    ("logs/new/dated logs", inside),
    ("logs/dated to_logs", inside),
    ("to_ridge/dated logs", inside),
    ("to_ridge/../dated logs", inside),
    ("dated .", inside),
    ("dated /", inside),
    ("new/dated logs", "\"new/dated\": no such file or folder"),
  )

  with_logs([("logs/ridge/hut.csv", hut), ("notes", "")], () => {
    main_host().edit_disk(disk => { disk.folders["empty"] = true })
    make_links([("to_logs", "logs"), ("to_ridge", "logs/ridge"), ("broken", "nowhere")])
    before = list_disk()
    expect run_command("--copy-to {arguments}")
      == CommandResult { exit_code: 2, stderr: "date-detective: {reason}\n" }
    expect list_disk() == before
  })
}

test "OUT is made even if no log is settled, and its name may start like the logs'" with scenarios {
  (out, made) = each(("dated/", "dated"), ("logs2", "logs2"), ("logs/../dated", "dated"))
  with_logs([("logs/mast", mast)], () => {
    expect run_command("--copy-to {out} logs").exit_code == 1
    expect list_disk() == ["{made}/", "logs/mast"].sorted()
  })
}

test "a folder that's missing or has no logs is the same error with --copy-to, and leaves no OUT"
    with scenarios {
  folder = each("logs", "dated", "logs/.keep")
  with_logs([("logs/.keep", "")], () => {
    before = list_disk()
    expect run_command("--copy-to dated {folder}") == run_command(folder)
    expect list_disk() == before
  })
}

test "a log that isn't read or written is listed, and doesn't stop the others" with scenarios {
  (denied, reason, stderr) = each(
    ("logs/b\nc", "not read", ""),
    (
      "out/b\nc",
      "not written",
      "date-detective: can't copy b\u{fffd}c: ./out/b\\u\{a}c: access is denied\n",
    ),
  )

  with_logs([("logs/a", hut), ("logs/b\nc", hut), ("logs/d", mast), ("logs/e/f/g", hut)], () => {
    main_host().edit_disk(disk => { disk.denied = [denied] })
    result = run_command("--copy-to ./out/ logs")
    expect result.exit_code == 2 and result.stderr == stderr
    expect result.stdout.ends_with(
      "\n\nlogs copied to ./out/: 2 of 4\n  not copied: b\u{fffd}c ({reason})\n  not copied: d (ambiguous)\n"
    )
    expect list_copies() == ["out/a", "out/e/f/g"]
  })
}

test "a copy that fills the disk leaves no file, and a smaller one is still written"
    with scenarios {
  with_logs([("logs/a", "13/04/2019\n".repeat(100)), ("logs/b", "13/04/2019")], () => {
    main_host().edit_disk(disk => { disk.free_bytes = 1500 })
    result = run_command("--copy-to out logs")
    expect result.exit_code == 2 and result.stderr.contains("can't copy a: ")
    expect result.stdout.ends_with("logs copied to out: 1 of 2\n  not copied: a (not written)\n")
    expect list_disk() == ["logs/a", "logs/b", "out/b"]
  })
}

test "whichever change to the disk fails, the files in OUT are just those said to be copied"
    with scenarios {
  set_time_limit(120s)
  passing = each(0..24)
  with_logs([("logs/a", "13/04/2019"), ("logs/b/c", "13/04/2019")], () => {
    report = run_command("logs").stdout
    main_host().edit_disk(disk => { disk.failing_changes = [passing] })
    result = run_command("--copy-to out logs")
    files = list_copies().filter(name => not name.ends_with("/"))
    if result.stdout.is_empty() {
      expect result.exit_code == 2 and list_disk() == ["logs/a", "logs/b/c"]
      return
    }

    copied = ["a", "b/c"].filter(name => not result.stdout.contains("{name} (not written)"))
    expect result.stdout.starts_with("{report}logs copied to out: {copied.size} of 2\n")
    expect copied.size > 0 and result.exit_code == if copied.size == 2 { 0 } else { 2 }
    expect result.stderr.count("can't copy") == 2 - copied.size
    expect files == copied.map(name => "out/{name}")
    expect files.all(name => read_file(name) == "2019-04-13 13/04/2019")
  })
}

test "of two runs that make the same OUT at once, one is refused" with scenarios {
  with_logs([("hut/a", "13/04/2019"), ("mast/a", "14/04/2019")], () => {
    scenarios.check_concurrent("--copy-to out hut", "--copy-to out mast")
  })
}
