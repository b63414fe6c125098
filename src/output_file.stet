// Replaces a build's output safely. The new file is a draft with a hidden name until it's whole and
// synced, and then takes the output's name in one step.
import file_changes { PendingFile, SaveOptions }
import file_details
import io
import system
import ./draft { Draft }
import ./layout
import ./leftovers
import ./permissions
import ./reading

pub data NotAPyramid { name: Text }
pub data TakenByLink { name: Text }

const options = SaveOptions { mode: 0o666 }

// `path` is what the user gave, and the other two are where it led.
type Output { folder: io.Folder, name: Text, path: Path }

// An error from `fill`, which keeps its own path, since that may be the raster's.
type FillError { problem: io.Error }

// Saves what `fill` writes, as `io.save` would, unless that would replace a file that's neither
// empty nor a pyramid. If anything fails, the earlier output stays.
pub fn save<T: Owned, E>(path: Path, fill: fn(Draft) -> T fails E | io.Error) -> T {
  claim never uses Disk.publish except [Output.put_in_place]

  output = locate(path)
  {
    output.replace(fill) catch io.Error(problem) {
      // The library only knows the output's last name, so say it as the user did.
      fail io.error(path, problem.reason)
    }
  } catch FillError(error) {
    fail error.problem
  }
}

fn locate(path: Path) -> Output {
  if file_name(path) is none { fail io.error(path, :invalid) }

  // Whoever runs the tool names this path in full, so a link there is theirs to follow.
  target = file_details.resolve_link(path)
  name = file_name(target) else fail io.error(path, :invalid)
  match Disk.open_to_change(:path(target)) {
    :ok(handle) => Output { folder: file_details.folder_of(io.File.of(handle, ".")), name, path }
    :failed(reason) => fail io.error(path, reason)
  }
}

// Returns none for a path that can only be a folder's, such as "out/".
fn file_name(path: Path) -> Text? {
  if path.display().ends_with("/") or path.display().ends_with("/.") { return none }
  system.decode_file_name((try path.name()).bytes)
}

fn Output.replace<T: Owned, E>(self, fill: fn(Draft) -> T fails E | io.Error) -> T {
  // A link that wasn't followed, such as /dev/stdout, is for the library to refuse.
  is_link = @folder.stat(@name)?.kind == :link

  // Leftovers go first, since this build may need their space.
  leftovers.while_cleared(@folder, @name, :quick, () => {
    if not is_link { @check_replaceable() }
    file_changes.with_uncommitted_file_in(@folder, @name, options, pending => {
      result = fill(Draft(pending.file, @path)) catch io.Error(problem) {
        fail FillError { problem }
      }

      @put_in_place(pending)
      result
    })
  })
}

// The output may have changed during the build. A sync can take seconds, so it comes before the
// last look, and leaves the one in `commit` nothing to do.
fn Output.put_in_place(self, pending: PendingFile) {
  // The rename would replace anything, so the last look has to have found nothing of the user's.
  claim before PendingFile.commit(_) {
    last io.Folder.stat(@folder, @name) returned found
      and (found is none or (found?.kind == :file and last layout.is_replaceable returned true))
  }

  loop {
    @sync(pending)
    is_in_place = leftovers.while_cleared(@folder, @name, :thorough, () => {
      @check_replaceable()
      if @update_permissions(pending) { return false }
      pending.commit()
      true
    })

    if is_in_place { return }
  }
}

fn Output.sync(self, pending: PendingFile) {
  match Disk.sync_yielding(pending.file, whole: true) {
    :done => {}
    :failed(reason) => fail io.error(@path, reason)
    :canceled => fail io.error(@path, :canceled)
    :timed_out | :malformed => fail io.error(@path, :other)
  }
}

// Gives a draft the permissions of one that's begun now, and returns whether they had changed. That
// second draft stays empty. It's refused if a build that started now would be.
fn Output.update_permissions(self, pending: PendingFile) -> Bool {
  file_changes.with_uncommitted_file_in(@folder, @name, options, fresh => {
    permissions.adopt(from: fresh.file, to: pending.file) catch reason {
      fail io.error(@path, reason)
    }
  })
}

fn Output.check_replaceable(self) {
  stat = @folder.stat(@name) else return
  match stat.kind {
    :file => {}
    :link => fail TakenByLink { name: @path.display() }
    :folder => fail io.error(@path, :is_folder)
    :pipe | :socket | :char_device | :block_device | :unknown => fail io.error(@path, :not_file)
  }

  start = reading.start_of(@folder.open(@name))
  if not layout.is_replaceable(start.bytes) { fail NotAPyramid { name: @path.display() } }
}
