import system { FakeDisk }

with Fs, Disk, FileInfo, FileControl = FakeDisk.new()

fn save_over(contents: Str, mode: Int) {
  io.make_folders("folder")
  io.save("folder/out", contents)
  file_details.chmod("folder/out", mode)
  save("folder/out", out => out.write_at(0, "new"))
}

test "a file that may be written but not read isn't replaced" {
  contents = each("mine", "NDP1")
  expect save_over(contents, 0o200) fails io.Error { path: "folder/out", reason: :denied, .. }
  expect Fs.files["folder/out"] == contents.bytes
}

test "a read-only file is refused for what it holds, before it's refused for its mode" {
  expect save_over("mine", 0o444) fails NotAPyramid { name: "folder/out" }
}

fn kind_of(path: Path) -> system.FileKind? { file_details.metadata(path, follow: false)?.kind }

fn is_saved(path: Path, meanwhile: fn() fails io.Error) -> Bool {
  save(path, out => {
    out.write_at(0, "NDP1, new")
    meanwhile()
  }) catch _ {
    return false
  }

  true
}

test "a link that's made during a build stays" {
  io.save("notes", "notes")
  expect not is_saved("out", () => file_details.make_symlink("notes", "out"))
  expect kind_of("out") == :link
}

type Thing = nothing | empty | pyramid | notes | link | pipe | folder

// A link leads to "beyond".
fn make(thing: Thing, path: Path) {
  match thing {
    :nothing => {}
    :empty => io.save(path, "")
    :pyramid => io.save(path, "NDP1, mine")
    :notes => io.save(path, "notes")
    :link => file_details.make_symlink("beyond", path)
    :pipe => file_details.make_pipe(path, 0o644)
    :folder => io.make_folders(path)
  }
}

test "nothing that takes the name during a build is replaced, but an empty file or a pyramid" {
  (earlier, later) = (each(Thing.nothing, :pyramid), each(Thing.all))
  make(earlier, "out")
  make(if later is :link { each(Thing.all) } else { :nothing }, "beyond")
  var before = List<io.Entry>()
  was_saved = is_saved("out", () => {
    io.remove("out")
    make(later, "out")
    before = io.list(".").filter(entry => not entry.name.starts_with("."))
  })

  expect was_saved == (later is :nothing | :empty | :pyramid)
  if was_saved {
    expect Fs.files["out"] == "NDP1, new".bytes
  } else {
    expect io.list(".") == before
  }
}

test "a pyramid that's made private during its rebuild stays private" {
  make(:pyramid, "out")
  expect is_saved("out", () => file_details.chmod("out", 0o600))
  expect file_details.metadata("out", follow: false)?.mode == 0o600
}

test "a pyramid that's made read-only during its rebuild is kept" {
  make(:pyramid, "out")
  expect save("out", _ => file_details.chmod("out", 0o444)) fails io.Error {
    path: "out",
    reason: :denied,
    ..,
  }

  expect Fs.files.keys() == ["out"] and Fs.files["out"] == "NDP1, mine".bytes
}

test "a pyramid is kept if its changed permissions can't be passed on" {
  make(:pyramid, "out")
  expect save("out", _ => {
    file_details.chmod("out", 0o600)
    FileControl.chmod_in.answer_next(each(:failed(:denied), :done))  // Some disks only pretend.
  }) fails io.Error { path: "out", reason: :denied, .. }

  expect Fs.files.keys() == ["out"] and Fs.files["out"] == "NDP1, mine".bytes
}

test "changed permissions are on the disk by the time that the new pyramid has its name" {
  make(:pyramid, "out")
  _ = is_saved("out", () => {
    file_details.chmod("out", 0o600)
    io.sync("out")
    Disk.power_loss_after = each(0..12)
  })

  Disk.restart(each(0..10))
  expect file_details.metadata("out", follow: false)?.mode == 0o600
}

type Person = Int where 0 <= it <= 2
type Mode = Int where 0 <= it <= 0o7777
type Change = mode(Mode) | owner(Person) | group(Person) | removed | remade(is_empty: Bool)

// Root makes the changes, whoever builds.
fn apply(changes: [Change], path: Path) {
  builder = replace(edit Fs.user, 0)
  for change in changes {
    if not io.exists(path) and change is not :remade(_) { continue }
    match change {
      :mode(mode) => file_details.chmod(path, mode)
      :owner(user) => file_details.chown(path, user, none)
      :group(group) => file_details.chown(path, none, group)
      :removed => io.remove(path)
      :remade(is_empty) => {
        io.remove(path)
        make(if is_empty { :empty } else { :pyramid }, path)
      }
    }
  }

  Fs.user = builder
}

fn state_of(path: Path) -> (Int, Int, Int, Int)? {
  found = try file_details.metadata(path, follow: false)
  (found.mode, found.user, found.group, found.size)
}

fn expect_same_outcome(builder: Person, earlier: [Change], changes: [Change]) {
  (Fs.user, Fs.group) = (builder, builder)
  make(:pyramid, "before")
  make(:pyramid, "during")
  apply(earlier + changes, "before")
  apply(earlier, "during")
  was_saved = is_saved("before", () => {})
  var has_begun = false
  is_saved_too = is_saved("during", () => {
    has_begun = true
    apply(changes, "during")
  })

  // The earlier pyramid itself may have been refused.
  if not has_begun { return }
  expect is_saved_too == was_saved and state_of("during") == state_of("before")
  expect io.list_names(".").all(name => not name.starts_with("."))
}

test "permissions that change during a build act as if they had changed just before it" (
  builder: Person,
  earlier: List<Change>,
  changes: List<Change>,
) {
  expect_same_outcome(builder, earlier, changes)
}

test "so does each single change, whoever builds" {
  earlier = each<List<Change>>([], [:mode(0o600)], [:mode(0o666), :owner(2)], [:removed])
  change = each(
    Change.mode(each(0o600, 0o664, 0o444, 0o4755)),
    :owner(2),
    :group(2),
    :removed,
    :remade(true),
  )
  expect_same_outcome(each(0, 1), earlier, [change])
}
