import ./helpers { acts, at, staged, to }

test "at dusk each creature is in its own layer, and there's enough to eat" (seed: u32) {
  var rng = random.new(seed)
  start = at_dusk(edit rng)
  for role in Role.all { expect start.place(role).layer() == role.home }
  expect start.place(:hunter).distance(start.place(:jellyfish)) >= 9
  expect start.ending() is none
  expect sea.cells.sum(cell => start.plankton[cell.index()] * cell.layer().nourishment) == 78
}

// The creatures' dice are drawn next, so anything else could carry the sea into them.
test "drawing a sea only moves the generator on" (seed: Int) {
  var rng = random.new(seed), plain = random.new(seed)
  _ = at_dusk(edit rng)
  states = List.filled_by(2000, _ => {
    _ = plain.next()
    plain.stand_in()
  })

  expect states.has(rng.stand_in())
}

test "swimming is free, dashing isn't, and resting restores a predator" {
  moved = staged("h5", "a1", "o9").after(acts(to("h4"), to("b2"), to("n9")))
  expect trio(role => moved.place(role).name())
    == Trio { jellyfish: "h4", hunter: "b2", squid: "n9" }
  expect moved.wakes == Trio { jellyfish: :gentle, hunter: :violent, squid: :gentle }
  expect trio(role => moved.bodies.of(role).energy) == Trio { jellyfish: 6, hunter: 4, squid: 8 }

  rested = moved.after(acts())
  expect trio(role => rested.bodies.of(role).energy) == Trio { jellyfish: 6, hunter: 5, squid: 8 }
}

test "actions that are refused" {
  var start = staged("h5", "a1", "o9")
  expect start.footing(:jellyfish).refusal(to("h3")) == :too_far
  expect start.footing(:hunter).refusal(to("c2")) == :too_far
  expect start.footing(:squid).refusal(to("o9")) == :going_nowhere
  expect start.footing(each(:hunter, :squid)).refusal(each(:flash, :graze)) == :not_a_jellyfish
  expect start.footing(:jellyfish).refusal(:graze) == :nothing_to_graze

  start.bodies.hunter.energy = 1
  expect start.footing(:hunter).refusal(to("c1")) == :too_tired
  expect start.footing(:hunter).refusal(to("b1")) is none
}

test "the jellyfish starts with the energy for two flashes" {
  spent = staged("h5", "a1", "o9").after(acts(:flash)).after(acts(:flash))
  expect spent.flash == at("h5")
  expect spent.footing(:jellyfish).refusal(:flash) == :too_tired
  expect spent.after(acts()).flash is none
}

test "plankton is richer near the surface, and runs out" {
  (name, gain) = each(("h2", 3), ("h5", 2), ("h8", 1))
  var start = staged(name, "a1", "o9")
  start.plankton[at(name).index()] = 2
  fed = start.after(acts(:graze)).after(acts(:graze))
  expect fed.bodies.jellyfish.energy == 6 + 2 * gain
  expect fed.footing(:jellyfish).refusal(:graze) == :nothing_to_graze
}

test "a full jellyfish wins" {
  var start = staged("h2", "a1", "o9")
  start.plankton[at("h2").index()] = 2
  start.bodies.jellyfish.energy = Role.jellyfish.full_energy - 1
  expect start.after(acts(:graze)).ending() == :jellyfish_full
}

test "a bitten jellyfish can't graze, and the fifth bite kills" {
  var now = staged("h5", "g5", "o9")
  now.plankton[at("h5").index()] = 2
  for _ in 0..4 { now = now.after(acts()) }
  expect now.ending() is none
  expect now.footing(:jellyfish).refusal(:graze) == :being_bitten
  expect now.after(acts()).ending() == :jellyfish_eaten
}

test "the squid takes the hunter before its last bite" {
  start = World { ..staged("h5", "g5", "g9"), bites: 4 }
  rescued = start.after(acts(squid: to("g6")))
  expect rescued.ending() == :hunter_eaten and rescued.bites == 4
}

test "the night ends at dawn" {
  var now = staged("h5", "a1", "o9")
  for _ in 0..dawn { now = now.after(acts()) }
  expect now.ending() == :dawn and not now.allows(acts())
}
