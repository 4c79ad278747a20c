// A season's file. It holds the history, and then a checksum, so that damage is noticed even if
// what's left could have been played.
import bytes
import crc
import file_changes { Snapshot }
import io
import ./season { History }

// The longest season takes under 4 KB, so there's no need to read more to know that a file isn't
// one.
const max_bytes = 64 * 1024

const no_file = Snapshot { bytes: none }

pub type NotASeason {}

// Another window, or something else, has written to the file.
pub type Changed {}

fn encode(history: History) -> List<u8> {
  var contents = bytes.encode(history)
  contents.put_be32(crc.crc32(0, contents))
  contents
}

fn decode(contents: [u8]) -> History? {
  end = contents.size - 4
  checksum = try contents.be32(end)
  if checksum != crc.crc32(0, contents[..end]) { return none }
  bytes.try_decode<History>(contents[..end])
}

// The file as this window last read or saved it. `held` is the history in it, or none if there was
// no file.
pub type SeasonFile { pub readonly path: Path, pub readonly held: History?, known: Snapshot }

pub fn open(path: Path) -> SeasonFile {
  claim if succeeds and result.known.bytes is some(contents) {
    any io.read(from, _) returned found { from == path and found == contents }
  }

  contents = io.read(path, max_bytes) catch e {
    if e.reason is :missing { return SeasonFile { path, held: none, known: no_file } }
    if e.reason is :too_large { fail NotASeason {} }
    fail e
  }

  history = decode(contents) else fail NotASeason {}

  // The last save may have been stopped just after its rename. Its move is about to be shown, so a
  // power cut mustn't be able to take it back.
  io.sync_parent(path)
  SeasonFile { path, held: history, known: Snapshot { bytes: contents } }
}

// Returns false, and writes nothing, if what's at the path isn't as expected. Windows take turns at
// this, so no other can save between the comparison and the write.
fn save_over(expected: Snapshot, path: Path, contents: [u8]) -> Bool {
  expected.replace_if_unchanged(path, contents) catch e {
    if e.reason is :changed | :is_folder | :not_file { return false }
    fail e
  }

  true
}

// Returns false, and writes nothing, if there's a file already, even one that another program has
// only just made. `save_new` also refuses a link to a missing file, which may be saved through.
fn create(path: Path, contents: [u8]) -> Bool {
  io.save_new(path, contents) catch io.Error { reason: :exists, .. } {
    return save_over(no_file, path, contents)
  }

  true
}

// Saves the history, unless this window has read or saved it already. A save that fails leaves a
// whole file.
pub fn SeasonFile.keep(edit self, history: History) {
  claim if succeeds { @held == history } else { @held == old @held }
  claim if succeeds and old @held != history {
    (any Snapshot.replace_if_unchanged(_, path, contents, _) returned _ {
      path == @path and contents == encode(history)
    })
      or any io.save_new(path, contents, _) returned _ {
        path == @path and contents == encode(history)
      }
  }

  claim @known.bytes == if @held == old @held { old @known.bytes } else { some(encode(history)) }

  // It replaces only what this window last read or saved, or no file at all.
  claim never uses files except [io.save_new, Snapshot.replace_if_unchanged]
  claim before Snapshot.replace_if_unchanged(expected, _, _, _) {
    expected.bytes == old @known.bytes or expected.bytes is none
  }

  if @held == history { return }
  contents = encode(history)
  is_saved = (@held is not none and save_over(@known, @path, contents)) or create(@path, contents)
  if not is_saved { fail Changed {} }
  @held = history
  @known = Snapshot { bytes: contents }
}
