// Removes the drafts that killed builds have left beside an output.
//
// The library gives a draft the first free name of a numbered series, and locks one byte of it for
// as long as its process lives. It only removes a leftover that's in the way of a new draft.
import fnv
import io
import system { in_use_byte }
import ./layout
import ./reading

// The program may reach the output's own drafts, but may not list their folder, so it tries their
// names in turn, at 2 microseconds each. A draft only lies beyond a gap in the numbers if that many
// other builds were running when it was begun.
pub table Search | longest_gap: Int {
  quick          | 16
  thorough       | 256
}

// The library keeps this much of the output's name, less any character that it would cut.
const max_kept_bytes = 222

// Removes the output's leftovers, and then does `work`, which may begin new drafts.
pub fn while_cleared<T: Owned, E>(
  folder: io.Folder,
  output: Str,
  search: Search,
  work: fn() -> T fails E,
) -> T {
  // The library would take an unlocked file with a draft's name for a leftover, whatever it holds.
  // So the user's own stay open, and locked, until the work is done.
  spared = clear(folder, output, search)
  result = work()
  drop(spared)
  result
}

// Returns the files that it spared.
fn clear(folder: io.Folder, output: Str, search: Search) -> List<io.File> {
  stem = stem_of(system.raw_name_bytes(output))
  var spared = List<io.File>(), number = 0, last_taken = 0
  while number - last_taken <= search.longest_gap {
    number += 1
    name = if number == 1 { "{stem}.saving~" } else { "{stem}-{number}.saving~" }
    {
      if folder.stat(name) is some(stat) {
        last_taken = number
        if stat.kind is :file and remove_or_spare(folder, name) is :spared(file) {
          spared.push(file)
        }
      }
    } catch problem {
      // It may have just changed or gone, or not be this user's to remove.
      if problem.reason is :other | :too_many { fail problem }
    }
  }

  spared
}

fn stem_of(output: [u8]) -> Text {
  var end = min(output.size, max_kept_bytes)
  while max_kept_bytes - 3 < end < output.size and output[end] & 0xc0 == 0x80 { end -= 1 }
  ".{system.decode_file_name(output[..end])}.{fnv.hash_64(output.lower_ascii()).hex(16)}"
}

// What became of a file that had a draft's name.
type Fate =
  | gone             // A killed build left it, and this build or another has removed it.
  | in_use           // Another build has it locked, or the disk has no locks to tell by.
  | spared(io.File)  // It's the user's own, and is now locked.

fn remove_or_spare(folder: io.Folder, name: Str) -> Fate {
  claim before io.Folder.remove(_, removed, _) {
    removed == name
      and last Disk.lock(at: in_use_byte, mode: :shared) returned :done
      and last could_be_draft returned true
  }

  // A leftover may be read-only or another user's, but NFS only flocks a file that's open to write.
  file = folder.open_to_write(name, create: false, durable: false) catch _ { folder.open(name) }
  if Disk.lock(file.handle, in_use_byte, 1, :shared) is not :done { return :in_use }
  if not could_be_draft(reading.start_of(file).bytes) { return :spared(file) }

  // If another build removed it first, its name might go to a running draft. So they take turns.
  if FileControl.flock(file.handle, :exclusive) is not :done { return :in_use }
  if folder.stat(name) is some(named) and named.is_same_file(file.stat()) {
    folder.remove(name, durable: false)
  }

  :gone
}

// A draft is empty, then zeros, and then has its header.
fn could_be_draft(start: [u8]) -> Bool {
  start.all(byte => byte == 0) or start.starts_with(layout.pyramid_magic)
}
