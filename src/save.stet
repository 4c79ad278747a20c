// A season's file. It holds the history, and then a checksum, so that damage is noticed even if
// what's left could have been played.
import bytes
import crc
import io
import ./season { History }

// The longest season takes under 4 KB, so there's no need to read more to know that a file isn't
// one.
const max_bytes = 64 * 1024

pub type NotASeason {}

fn encode(history: History) -> List<u8> {
  var contents = bytes.encode(history)
  contents.put_be32(crc.crc32(0, contents))
  contents
}

fn decode(contents: [u8]) -> History? {
  end = contents.size - 4
  checksum = try contents.be32(end)
  if checksum != crc.crc32(0, contents[..end]) { return none }
  bytes.try_decode<History>(contents[..end])
}

// `held` is what the file holds, or none if there's no file yet.
pub type SeasonFile { pub readonly path: Path, pub readonly held: History? }

pub fn open(path: Path) -> SeasonFile {
  contents = io.read(path, max_bytes) catch e {
    if e.reason is :missing { return SeasonFile { path, held: none } }
    if e.reason is :too_large { fail NotASeason {} }
    fail e
  }

  history = decode(contents) else fail NotASeason {}

  // The last save may have been stopped just after its rename. Its move is about to be shown, so a
  // power cut mustn't be able to take it back.
  io.sync_parent(path)
  SeasonFile { path, held: history }
}

// Saves the history, unless the file holds it already. A save that fails leaves a whole file.
pub fn SeasonFile.keep(edit self, history: History) {
  claim if succeeds { @held == history } else { @held == old @held }
  claim if succeeds and old @held != history {
    any io.save(path, contents, durable) returned _ {
      path == @path and contents == encode(history) and durable
    }
  }

  if @held == history { return }
  io.save(@path, encode(history))
  @held = history
}
