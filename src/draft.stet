// An output file that several cores write at once, each at its own offsets. It has a hidden name
// until it's whole and synced, and then replaces the earlier output in one step.
import file_changes { SaveOptions }
import file_details
import io
import system { FileId }
import ./proofs/tiling { in_range }

pub type Draft { file: FileId, path: Path }

// Saves what `fill` writes, as `io.save` would. If anything fails, the earlier output stays.
pub fn save<T: Owned, E>(path: Path, fill: fn(Draft) -> T fails E | io.Error) -> T {
  if file_name(path) is none { fail io.error(path, :invalid) }

  // Whoever runs the tool names this path in full, so a link there is theirs to follow.
  target = file_details.resolve_link(path)
  name = file_name(target) else fail io.error(path, :invalid)
  folder = match Disk.open_to_change(:path(target)) {
    :ok(handle) => file_details.folder_of(io.File.of(handle, "."))
    :failed(reason) => fail io.error(path, reason)
  }

  var is_filling = false
  file_changes.with_uncommitted_file_in(folder, name, SaveOptions { mode: 0o666 }, pending => {
    is_filling = true
    result = fill(Draft { file: pending.file, path })
    is_filling = false
    pending.commit()
    result
  }) catch io.Error(problem) {
    // The library only knows the output's last name, so say it as the user did.
    fail if is_filling { problem } else { io.error(path, problem.reason) }
  }
}

// Returns none for a path that can only be a folder's, such as "out/".
fn file_name(path: Path) -> Text? {
  if path.display().ends_with("/") or path.display().ends_with("/.") { return none }
  system.decode_file_name((try path.name()).bytes)
}

// Sets space aside for the whole file, so that it's in one piece however it's written.
pub fn Draft.reserve(self, size: Size) {
  require size > 0
  claim if succeeds { Disk.reserve(at: 0, count: size) called }

  match Disk.reserve(@file, 0, size) {
    :done | :failed(:unsupported | :invalid) => {}
    :failed(reason) => fail io.error(@path, reason)
  }
}

// How many of a function's writes so far have covered the byte at this offset.
pub spec fn times_written(offset: Int) -> Int {
  Disk.write_at.calls.count(call => call.args.at <= offset < call.args.at + call.args.data.size)
}

pub fn Draft.write_at(self, at: Size, bytes: [u8]) {
  claim every offset: Int {
    times_written(offset) == in_range(at, at + bytes.size, offset)
  }

  if Disk.write_at(@file, at, bytes) is :failed(reason) { fail io.error(@path, reason) }
}

// Waits until the disk has what's been written so far. Other cores can go on writing meanwhile.
pub fn Draft.sync(self) {
  if Disk.sync(@file, whole: false) is :failed(reason) { fail io.error(@path, reason) }
}
