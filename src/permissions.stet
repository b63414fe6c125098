// Who may use a file: its mode, owner, group and access control list.
import file_details
import system { FileId, FsError }

data Permissions { mode: Int, user: Int, group: Int, access_list: List<u8> }

fn permissions_of(file: FileId) -> Permissions {
  found = match FileInfo.stat_of(file) {
    :ok(found) => found
    :failed(reason) => fail reason
  }

  access_list = match FileInfo.get_attribute(file, "system.posix_acl_access") {
    :ok(bytes) => bytes
    :failed(:missing | :unsupported) => []
    :failed(reason) => fail reason
  }

  Permissions { mode: found.mode, user: found.user, group: found.group, access_list }
}

// Gives `to` exactly the permissions of `from`, or fails. Returns whether that changed them.
pub fn adopt(from: FileId, to: FileId) -> Bool {
  wanted = permissions_of(from)
  if permissions_of(to) == wanted { return false }

  // The library takes owners, which would close the files if they were dropped.
  (source, target) = (from.into_owner(), to.into_owner())
  var failure: FsError? = none
  _ = file_details.copy_permissions(source, target) catch problem {
    failure = problem.reason
    false
  }

  _ = (source.into_id(), target.into_id())
  if failure is some(reason) { fail reason }
  if permissions_of(to) != wanted { fail FsError.denied }
  true
}
