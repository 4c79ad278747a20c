// A season's file. It holds the history, and then a checksum, so that damage is noticed even if
// what's left could have been played.
import bytes
import crc
import file_changes { Snapshot }
import io
import ./season { History }

// The longest season takes under 4 KB, so there's no need to read more to know that a file isn't
// one.
const max_bytes = 64 * 1024

const no_file = Snapshot { bytes: none }

pub type NotASeason {}

// Another window, or something else, has written to the file.
pub type Changed {}

fn encode(history: History) -> List<u8> {
  var contents = bytes.encode(history)
  contents.put_be32(crc.crc32(0, contents))
  contents
}

fn decode(contents: [u8]) -> History? {
  end = contents.size - 4
  checksum = try contents.be32(end)
  if checksum != crc.crc32(0, contents[..end]) { return none }
  bytes.try_decode<History>(contents[..end])
}

// A history, and the very bytes that it was read from or saved as.
data Saved { history: History, snapshot: Snapshot }

// `last` is the file as this window last read or saved it, or none if there was no file.
pub type SeasonFile { pub readonly path: Path, last: Saved? }

pub fn SeasonFile.history(self) -> History? { @last?.history }

spec fn SeasonFile.known_bytes(self) -> List<u8>? { @last?.snapshot.bytes }

pub fn open(path: Path) -> SeasonFile {
  claim if succeeds and result.known_bytes() is some(contents) {
    any io.read(from, _) returned found { from == path and found == contents }
  }

  contents = io.read(path, max_bytes) catch e {
    if e.reason is :missing { return SeasonFile { path, last: none } }
    if e.reason is :too_large { fail NotASeason {} }
    fail e
  }

  history = decode(contents) else fail NotASeason {}

  // The last save may have been stopped just after its rename. Its move is about to be shown, so a
  // power cut mustn't be able to take it back.
  io.sync_parent(path)
  SeasonFile { path, last: Saved { history, snapshot: Snapshot { bytes: contents } } }
}

// Returns false, and writes nothing, if what's at the path isn't as expected. Windows take turns at
// this, so no other can save between the comparison and the write.
fn save_over(expected: Snapshot, path: Path, contents: [u8]) -> Bool {
  expected.replace_if_unchanged(path, contents) catch e {
    if e.reason is :changed | :is_folder | :not_file { return false }
    fail e
  }

  true
}

// Returns false, and writes nothing, if anything has the name, even a file that another program has
// only just made.
fn create(path: Path, contents: [u8]) -> Bool {
  io.save_new(path, contents) catch io.Error { reason: :exists, .. } { return false }
  true
}

// Each case is tested by the call that writes in it, since the file could change after a look.
fn SeasonFile.write(self, contents: [u8]) {
  // The file is unchanged.
  if @last is some(last) and save_over(last.snapshot, @path, contents) { return }

  // It's missing. The name is free, or is a link to a missing file, which `create` refuses.
  if create(@path, contents) or save_over(no_file, @path, contents) { return }

  // It has changed.
  fail Changed {}
}

// Saves the history, unless this window has read or saved it already. A save that fails leaves a
// whole file.
pub fn SeasonFile.keep(edit self, history: History) {
  claim if succeeds { @history() == history } else { @history() == (old self).history() }
  claim if succeeds and (old self).history() != history {
    (any Snapshot.replace_if_unchanged(_, path, contents, _) returned _ {
      path == @path and contents == encode(history)
    })
      or any io.save_new(path, contents, _) returned _ {
        path == @path and contents == encode(history)
      }
  }

  claim @known_bytes()
    == if @history() == (old self).history() {
      (old self).known_bytes()
    } else {
      some(encode(history))
    }

  // It replaces only what this window last read or saved, or no file at all.
  claim never uses files except [io.save_new, Snapshot.replace_if_unchanged]
  claim before Snapshot.replace_if_unchanged(expected, _, _, _) {
    expected.bytes == (old self).known_bytes() or expected.bytes is none
  }

  if @last is some(last) and last.history == history { return }
  contents = encode(history)
  @write(contents)
  @last = Saved { history, snapshot: Snapshot { bytes: contents } }
}
