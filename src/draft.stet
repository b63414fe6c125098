// An output file that several cores write at once, each at its own offsets. It has a hidden name
// until it's whole and synced, and then replaces the earlier output in one step.
import file_changes { PendingFile, SaveOptions }
import file_details
import io
import system { FileId }
import ./layout
import ./leftovers
import ./permissions
import ./proofs/tiling { in_range }
import ./reading

pub type Draft { file: FileId, path: Path }

pub data NotAPyramid { name: Text }
pub data TakenByLink { name: Text }

const options = SaveOptions { mode: 0o666 }

// Saves what `fill` writes, as `io.save` would, unless that would replace a file that's neither
// empty nor a pyramid. If anything fails, the earlier output stays.
pub fn save<T: Owned, E>(path: Path, fill: fn(Draft) -> T fails E | io.Error) -> T {
  claim never uses Disk.publish except [put_in_place]

  if file_name(path) is none { fail io.error(path, :invalid) }

  // Whoever runs the tool names this path in full, so a link there is theirs to follow.
  target = file_details.resolve_link(path)
  name = file_name(target) else fail io.error(path, :invalid)
  folder = match Disk.open_to_change(:path(target)) {
    :ok(handle) => file_details.folder_of(io.File.of(handle, "."))
    :failed(reason) => fail io.error(path, reason)
  }

  var is_filling = false
  {
    // A link that wasn't followed, such as /dev/stdout, is for the library to refuse.
    is_link = folder.stat(name)?.kind == :link
    _spared = leftovers.clear(folder, name, :quick)  // This build may need their space.
    if not is_link { check_replaceable(folder, name, path) }
    file_changes.with_uncommitted_file_in(folder, name, options, pending => {
      is_filling = true
      result = fill(Draft { file: pending.file, path })
      is_filling = false
      put_in_place(pending, folder, name, path)
      result
    })
  } catch io.Error(problem) {
    // The library only knows the output's last name, so say it as the user did.
    fail if is_filling { problem } else { io.error(path, problem.reason) }
  }
}

// The output may have changed during the build. A sync can take seconds, so it comes before the
// last look, and leaves the one in `commit` nothing to do.
fn put_in_place(pending: PendingFile, folder: io.Folder, name: Str, path: Path) {
  // The rename would replace anything, so the last look has to have found nothing of the user's.
  claim before PendingFile.commit(_) {
    last io.Folder.stat(folder, name) returned found
      and (found is none or (found?.kind == :file and last layout.is_replaceable returned true))
  }

  loop {
    match Disk.sync_yielding(pending.file, whole: true) {
      :done => {}
      :failed(reason) => fail io.error(path, reason)
      :canceled => fail io.error(path, :canceled)
      :timed_out | :malformed => fail io.error(path, :other)
    }

    _spared = leftovers.clear(folder, name, :thorough)
    check_replaceable(folder, name, path)
    if not update_permissions(pending, folder, name, path) { return pending.commit() }
  }
}

// Gives a draft the permissions of one that's begun now, and returns whether they had changed. That
// second draft stays empty. It's refused if a build that started now would be.
fn update_permissions(pending: PendingFile, folder: io.Folder, name: Str, path: Path) -> Bool {
  file_changes.with_uncommitted_file_in(folder, name, options, fresh => {
    permissions.adopt(from: fresh.file, to: pending.file) catch reason {
      fail io.error(path, reason)
    }
  })
}

fn check_replaceable(folder: io.Folder, name: Str, path: Path) {
  stat = folder.stat(name) else return
  match stat.kind {
    :file => {}
    :link => fail TakenByLink { name: path.display() }
    :folder => fail io.error(path, :is_folder)
    :pipe | :socket | :char_device | :block_device | :unknown => fail io.error(path, :not_file)
  }

  start = reading.start_of(folder.open(name))
  if not layout.is_replaceable(start.bytes) { fail NotAPyramid { name: path.display() } }
}

// Returns none for a path that can only be a folder's, such as "out/".
fn file_name(path: Path) -> Text? {
  if path.display().ends_with("/") or path.display().ends_with("/.") { return none }
  system.decode_file_name((try path.name()).bytes)
}

// Sets space aside for the whole file, so that it's in one piece however it's written.
pub fn Draft.reserve(self, size: Size) {
  require size > 0
  claim if succeeds { Disk.reserve(at: 0, count: size) called }

  match Disk.reserve(@file, 0, size) {
    :done | :failed(:unsupported | :invalid) => {}
    :failed(reason) => fail io.error(@path, reason)
  }
}

// How many of a function's writes so far have covered the byte at this offset.
pub spec fn times_written(offset: Int) -> Int {
  Disk.write_at.calls.count(call => call.args.at <= offset < call.args.at + call.args.data.size)
}

pub fn Draft.write_at(self, at: Size, bytes: [u8]) {
  claim every offset: Int {
    times_written(offset) == in_range(at, at + bytes.size, offset)
  }

  if Disk.write_at(@file, at, bytes) is :failed(reason) { fail io.error(@path, reason) }
}

// Waits until the disk has what's been written so far. Other cores can go on writing meanwhile.
pub fn Draft.sync(self) {
  if Disk.sync(@file, whole: false) is :failed(reason) { fail io.error(@path, reason) }
}
