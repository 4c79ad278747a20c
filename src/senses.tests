import ./helpers { acts, at, staged, to }

test "a flash shows what's within three cells to everyone, however far off" {
  lit = staged("c2", "f2", "o9").after(acts(:flash))
  expect perceive(lit, each(Role.all)).contacts.hunter == :at(at("f2"))
  expect perceive(lit, each(Role.all)).contacts.jellyfish == :at(at("c2"))
  expect perceive(lit, :hunter).contacts.squid == :nothing

  just_outside = staged("c2", "g2", "o9").after(acts(:flash))
  expect perceive(just_outside, each(:jellyfish, :squid)).contacts.hunter == :nothing
}

test "a creature that keeps still can only be touched" {
  expect perceive(staged("c2", "e2", "o9").after(acts()), :hunter).contacts.jellyfish == :nothing
  expect perceive(staged("c2", "d2", "o9").after(acts()), :hunter).contacts.jellyfish
    == :at(at("c2"))
}

test "the hunter feels a swim from three cells off, or two across a boundary" {
  (hunter, expected) = each(
    ("f3", Contact.toward(:left)),
    ("g3", Contact.nothing),
    ("d4", Contact.toward(:above_left)),
    ("e4", Contact.nothing),
  )
  moved = staged("b3", hunter, "o9").after(acts(to("c3")))
  expect perceive(moved, :hunter).contacts.jellyfish == expected
}

test "a dash carries farther than a swim" {
  expect perceive(staged("a1", "j8", "o8").after(acts(hunter: to("k8"))), :squid).contacts.hunter
    == :nothing
  expect perceive(staged("a1", "i8", "o8").after(acts(hunter: to("k8"))), :squid).contacts.hunter
    == :toward(:left)
}

test "the jellyfish can't tell who made a ripple" {
  by_hunter = perceive(staged("h5", "d5", "o9").after(acts(hunter: to("e5"))), :jellyfish)
  by_squid = perceive(staged("h5", "a1", "l5").after(acts(squid: to("k5"))), :jellyfish)
  expect by_hunter.felt_ripple and by_hunter == by_squid
}

test "all plankton shows at dusk, and later only what's touched or lit" {
  dusk = staged("h5", "a1", "r9")
  expect perceive(dusk, :squid).plankton.size == sea.cell_count
  expect perceive(dusk.after(acts()), :squid).plankton.size == 3
  expect perceive(dusk.after(acts(:flash)), :squid).plankton.size == 3 + 25
}

test "the squid doesn't know of bites in the dark" {
  bitten = staged("h5", "g5", "o9").after(acts())
  expect perceive(bitten, each(:jellyfish, :hunter)).bites == 1
  expect perceive(bitten, :squid) == perceive(staged("h5", "a1", "o9").after(acts()), :squid)
}
