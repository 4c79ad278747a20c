import crc
import ./helpers { acts, playing, say, staged, staged_mind, to }
import ./rival
import ./session { night_of }

// All that an instinct holds, in a form that tests can compare.
pub fn state(held: Instinct) -> ((u64, u64, u64, u64), F64) { (held.dice.stand_in(), held.nerve) }

// If this fails, see the warning at the top of instinct.stet before you change the checksum.
test "the computer plays as it did when seasons were saved, so that they resume the same" {
  set_time_limit(120s)
  var checksum: u32 = 0
  for seed in 0..40 {
    played = rival.night_in(seed, :jellyfish, 1)
    for turn in 1..=played.past.size {
      checksum = crc.crc32(checksum, "{played.frame(turn).actions}")
    }
  }

  expect checksum == 2516649232
}

test "the squid answers an alarm for six turns after the flash, and then stays in the abyss" {
  // The hunter comes into the light or stays out of it. The squid waits right below the flash.
  approach = each<List<Str>>([], ["b1", "c1", "d1", "e1", "f1", "g1", "h1", "i1", "j1"])
  turns_after_flash = each(1..=8)
  turns = ["m8", "j8", "j7"].map(name => acts(squid: to(name)))
    + approach.map(name => acts(hunter: to(name)))
    + [acts(:flash)]
    + List.filled(turns_after_flash - 1, acts())
  squid = staged_mind(:squid, staged("j4", "a1", "o9"), turns)
  expect squid.trust?.alarms[0].showed_hunter == not approach.is_empty()

  (action, _) = Instinct.new(random.new(each(0..3))).choice(squid)
  has_left_the_abyss = destination(squid, action).layer() != :abyss
  expect has_left_the_abyss == (turns_after_flash <= 6)
}

test "a squid that arrives in the sixth turn after a flash never finds out, and turns back" {
  var session = playing("jellyfish", 58)
  _ = say(edit session, ["f"] + List.filled(8, "w"))
  expect session.respond("reveal")
    .contains("The squid never found out.\nThe squid's trust stayed at 4 out of 5.")
  expect session.respond("log").contains("""
       6  waits at r4     swims to g3     swims to r6     0      4
       7  waits at r4     swims to h3     swims to r5     0      4
       8  waits at r4     waits at h3     swims to r6     0      4
    """)
}

test "a hunter can win by following a jellyfish that swims, from nearer if the squid is tired" {
  (seed, lines, last_turn, distance, energy) = each<(Int, List<Str>, Int, Int, Int)>(
    (930, List.filled(5, "auto") + ["i3", "w", "i4", "i5"], 9, 7, 8),
    (4945, List.filled(8, "auto") + ["d3", "w", "d4", "e4"], 12, 3, 0),
  )

  var session = playing("hunter", seed)
  expect say(edit session, lines).ends_with("You win!") and night_of(session).past.size == last_turn

  // The alarm came with the second bite, and the squid trusted it.
  alarm = night_of(session).frame(last_turn - 3)
  site = alarm.truth.flash else panic("there was a flash")
  squid = alarm.truth.bodies.squid
  expect squid.place.distance(site) == distance and squid.energy == energy
  expect alarm.truth.bites == 2 and alarm.trust().range() >= distance
}
