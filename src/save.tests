import codec
import system { FakeDisk }
import ./helpers { at }
import ./season { Move }
import ./session

with Fs, Disk, FileInfo, FileControl = FakeDisk.new()

fn sample() -> History {
  History {
    seed: 27,
    role: :squid,
    moves: [
      :turn(:auto),
      :turn(:order(:act(:rest))),
      :turn(:order(:steps(-1, 2))),
      :turn(:order(:swim_toward(at("c4")))),
      :turn(:order(:dash_toward(at("r9")))),
      :give_up,
      :next_night,
    ],
  }
}

test "a history reads back as it was" (history: History) {
  expect decode(encode(history)) == history
}

test "a season that an early version saved resumes where it was left" {
  // That version wrote this for `jellyfish --seed 16`, after g, g and u.
  Fs.files["s"] = codec.from_hex(
    "833407e63de9ec63c13143c1bb63c1c168c0c040c13143c1bb63c1c168c0c040"
      + "c13143c1bb63c2019d0020c0f56910845ea971"
  ) else panic("it's hex")

  history = open("s").history() else panic("the file is there")
  var (played, shown) = session.resume(history) else panic("it doesn't resume")
  expect shown.lines()
    .has("Turn 4 of 40  |  you are at h5  |  energy 10/28  |  bites 0/5  |  trust 4/5")
  expect played.respond("")
    .lines()
    .has("Turn 5 of 40  |  you are at h4  |  energy 10/28  |  bites 0/5  |  trust 4/5")
}

test "a save that's cut short, added to or changed in any bit is refused" {
  good = encode(sample())
  expect decode(good + [0]) is none and decode(good + good) is none
  for index in 0..good.size {
    expect decode(good[..index]) is none
    for bit in 0..8 {
      var bad = copy good
      bad[index] ^= u8(1 << bit)
      expect decode(bad) is none
    }
  }
}

test "no season is too long to be read" {
  longest = each<Move>(
    :turn(:order(:dash_toward(at("r9")))),
    :turn(:order(:steps(-3, -3))),
    :turn(:order(:act(:graze))),
  )
  moves = List.filled(5 * 41, longest)
  expect encode(History { seed: Int.min_value(), role: :jellyfish, moves }).size < 4096
}

test "a missing file holds nothing until a history is kept in it" {
  var file = open("s")
  expect file.history() is none and not Fs.files.has("s")
  file.keep(sample())
  expect open("s").history() == sample()
}

test "a file that isn't a season is refused" {
  Fs.files["s"] = each<List<u8>>([], copy "hello".bytes, [0, 0, 0, 0], List.filled(70_000, 0))
  expect open("s") fails NotASeason {}
}

test "a full disk leaves the earlier save, and matters only if there's something new" {
  var file = open("s")
  file.keep(sample())
  Fs.free_bytes = 0
  file.keep(sample())
  expect file.keep(History { ..sample(), seed: 1 }) fails io.Error { reason: :full, .. }
  expect file.history() == sample() and open("s").history() == sample()
}
