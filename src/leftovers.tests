import file_details
import system { FakeDisk }

with Fs, Disk, FileInfo, FileControl = FakeDisk.new()

// Leaves a draft of "o" that has this number.
fn leave(number: Int, contents: [u8] = "NDP1", mode: Int = 0o644) -> Path {
  path: Path = "./.o.af63e24c8601f6be-{number}.saving~"
  file = io.create_new(path, none)
  file.add(contents)
  file_details.set_metadata(file, mode: mode)
  path
}

fn clear_here() { _ = clear(io.Folder.open_to_edit("."), "o", :thorough) }

test "a draft is removed however far its build had got, even if it's read-only" {
  contents = each<List<u8>>([], List.filled(40, u8(0)), copy "NDP1 and more".bytes)
  _ = leave(2, contents, each(0o644, 0o444))
  clear_here()
  expect Fs.files.is_empty()
}

test "drafts are found past the names that 256 finished builds have freed" {
  _ = (leave(257), leave(514))
  clear_here()
  expect Fs.files.is_empty()
}

test "a leftover that may not be removed doesn't stop the rest" {
  can_open = each(true, false)
  (kept, _) = (leave(2, mode: if can_open { 0o644 } else { 0 }), leave(3))
  if can_open { FileControl.remove_in.answer_next(:failed(:denied)) }
  clear_here()
  expect Fs.files.size == 1 and io.exists(kept)
}

test "a failing disk isn't passed over" {
  _ = leave(2)
  FileControl.remove_in.answer_next(:failed(:other))
  expect clear_here() fails io.Error { reason: :other, .. }
}

test "a link that has a draft's name stays, and so does what it leads to" {
  io.save("pyramid", "NDP1")
  file_details.make_symlink("pyramid", ".o.af63e24c8601f6be.saving~")
  clear_here()
  expect io.list_names(".").size == 2
}
