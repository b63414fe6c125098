// Reads bytes that a file is known to have, so that if it ends before them, it has changed.
import io
import ./layout { header_size }

// `bytes` is as much of a header as the file has.
pub data Start { bytes: List<u8>, file_size: Size }

pub fn start_of(file: io.File) -> Start {
  file_size = file.size()
  bytes = file.read_exact(0, min(file_size, header_size)) else fail file.error(:changed)
  Start { bytes, file_size }
}

pub fn fill(file: io.File, at: Int, edit bytes: [u8]) {
  if file.read_at(at, edit bytes) < bytes.size { fail file.error(:changed) }
}
