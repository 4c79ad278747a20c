import ./helpers { acts, at, staged, to }
import ./senses

test "a cell that's very unlikely isn't rounded down to impossible" {
  var held = at_dusk(:hunter, at("r9"))
  for _ in 0..3 { held = held.favoring(at("a1"), 2, 1e-200) }
  expect held.allows(at("a1")) and held.forecast([]).allows(at("a1"))
  expect held.chance(at("a1")) < 1e-200
}

test "a ripple with only a faint alibi doesn't rule out the far side of the sea" {
  rippled = senses.perceive(staged("h5", "a1", "l5").after(acts(squid: to("k5"))), :jellyfish)
  var held = at_dusk(:hunter, at("h5"))
  for _ in 0..3 { held = held.after(rippled, [], 1e-200) }
  expect held.allows(at("r1")) and held.chance(at("r1")) < 1e-100
}
