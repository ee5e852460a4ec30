// The folder that the copies go to. Nothing else in the program changes a file.
import file_details
import io
import system { Disk, OpenFile }
import unix { FileInfo }

pub table Refusal   | reason: LogLine {
  exists            | "already exists"
  inside            | "is inside the folder of logs"
  exists_and_inside | "already exists, and is inside the folder of logs"
}

Refusal is Shown {
  fn text(self) -> LogLine { "the folder for the copies {@reason}" }
}

// Where an open folder really is, with no links. A failure names `out`.
fn locate(folder: OpenFile, out: Path) -> Text {
  match FileInfo.real_path_of(folder) {
    :ok(path) => path
    :failed(reason) => fail io.error(out, reason)
  }
}

// Opens the folder that `out` would be in or, if that's missing, the nearest one above it.
fn open_above(out: Path) -> OpenFile {
  path = out.encoded()
  var end = path.size
  while path[..end].ends_with("/") { end -= 1 }
  loop {
    end = path[..end].find_last('/') else 0
    match Disk.open_above(:path(out), end) {
      :ok(folder) => return folder
      :failed(:missing | :not_folder) if end > 0 => {}
      :failed(reason) => fail io.error(out, reason)
    }
  }
}

// Compares two real paths. `io.is_within` isn't used, since the limits would then have to let the
// program edit the logs.
fn is_within(path: Str, folder: Str) -> Bool { "{path}/".starts_with("{folder.trim_suffix("/")}/") }

// Makes and opens `out`, which has to be new, outside `logs`, and in a folder that's already there.
pub fn create(out: Path, logs: io.Folder) -> io.Folder {
  logs_path = locate(logs.handle, out)
  if io.exists(out) {
    path = io.real_path(out) catch _ { fail Refusal.exists }  // A link may lead nowhere.
    fail if is_within(path, logs_path) { Refusal.exists_and_inside } else { Refusal.exists }
  }

  if is_within(locate(open_above(out), out), logs_path) { fail Refusal.inside }

  // Another run may have just taken the name. It isn't synced, since a sync that failed would leave
  // a folder that the next run refuses.
  file_details.make_folder(
    out,
    mode: 0o777,
    durable: false,
  ) catch io.Error { reason: :exists, .. } {
    fail Refusal.exists
  }

  io.Folder.open_to_edit(out)
}

// `name` is a log's path below its own folder. A failure leaves no file.
pub fn save(out: io.Folder, name: Str, contents: [u8]) {
  if name.cut_last('/') is (parent, some(_)) { out.make_folders(parent) }

  // A disk that ignores case may have another log's copy there, which mustn't be removed below.
  if out.exists(name) { fail out.error(name, :exists) }
  out.save_new(name, contents) catch e {
    out.remove(name, durable: false)  // If just its last sync failed, the file has its name.
    fail e
  }
}

// Takes back a folder that has turned out not to be needed.
pub fn discard(out: Path) {
  _ = io.remove_folder_if_empty(out) catch e {
    Log.line("date-detective: {e}")
    false
  }
}
