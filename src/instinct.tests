import ./helpers { acts, mind_after, staged, to }

// All that an instinct holds, in a form that tests can compare.
pub fn state(held: Instinct) -> ((u64, u64, u64, u64), F64) { (held.dice.stand_in(), held.nerve) }

test "the squid answers an alarm for six turns after the flash, and then stays in the abyss" {
  // The hunter comes into the light or stays out of it. The squid waits right below the flash.
  approach = each<List<Str>>([], ["b1", "c1", "d1", "e1", "f1", "g1", "h1", "i1", "j1"])
  turns_after_flash = each(1..=8)
  turns = ["m8", "j8", "j7"].map(name => acts(squid: to(name)))
    + approach.map(name => acts(hunter: to(name)))
    + [acts(:flash)]
    + List.filled(turns_after_flash - 1, acts())
  squid = mind_after(:squid, staged("j4", "a1", "o9"), turns)
  expect squid.trust?.alarms[0].showed_hunter == not approach.is_empty()

  (action, _) = Instinct.new(random.new(each(0..3))).choice(squid)
  has_left_the_abyss = destination(squid, action).layer() != :abyss
  expect has_left_the_abyss == (turns_after_flash <= 6)
}
