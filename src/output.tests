import system { FakeDisk }

with Fs, Disk, FileInfo, FileControl = FakeDisk.new()

test "on a disk that ignores case, one log's copy never replaces or removes another's" {
  Fs.ignores_case = true
  Fs.files["logs/hut"] = []
  out = create("out", io.Folder.open_to_read("logs"))
  save(out, "HUT", "first")
  expect save(out, "hut", "second") fails io.Error { reason: :exists, .. }
  expect io.read("out/HUT") == "first".bytes
}

test "on a disk that ignores case, LOGS is the folder of logs" {
  Fs.ignores_case = true
  Fs.files["logs/hut"] = []
  expect create("LOGS/out", io.Folder.open_to_read("logs")) fails Refusal.inside
}
