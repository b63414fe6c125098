// A new file that several cores write at once, each at its own offsets.
import io
import system { FileId }
import ./proofs/tiling { in_range }

// `path` is the name that the file is to have, and is only for messages.
pub type Draft { file: FileId, path: Path }

pub fn Draft.new(file: FileId, path: Path) -> Draft { Draft { file, path } }

// Sets space aside for the whole file, so that it's in one piece however it's written.
pub fn Draft.reserve(self, size: Size) {
  require size > 0
  claim if succeeds { Disk.reserve(at: 0, count: size) called }

  match Disk.reserve(@file, 0, size) {
    :done | :failed(:unsupported | :invalid) => {}
    :failed(reason) => fail io.error(@path, reason)
  }
}

// How many of a function's writes so far have covered the byte at this offset.
pub spec fn times_written(offset: Int) -> Int {
  Disk.write_at.calls.count(call => call.args.at <= offset < call.args.at + call.args.data.size)
}

pub fn Draft.write_at(self, at: Size, bytes: [u8]) {
  claim every offset: Int {
    times_written(offset) == in_range(at, at + bytes.size, offset)
  }

  if Disk.write_at(@file, at, bytes) is :failed(reason) { fail io.error(@path, reason) }
}

// Waits until the disk has what's been written so far. Other cores can go on writing meanwhile.
pub fn Draft.sync(self) {
  if Disk.sync(@file, whole: false) is :failed(reason) { fail io.error(@path, reason) }
}
