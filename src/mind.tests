import random
import ./creatures { trio }
import ./helpers { acts, at, mind_after, staged, to }
import ./senses
import ./world

test "a flash pins down whoever it shows, and clears the rest of its light" {
  squid = mind_after(:squid, staged("h5", "c1", "o9"), [acts(:flash)])
  expect squid.chart(:jellyfish).chance(at("h5")) == 1.0
  expect squid.chart(:hunter).chance_within(3, at("h5")) == 0.0
}

test "certainty fades as fast as the subject could swim" {
  squid = mind_after(:squid, staged("h5", "c1", "o9"), [acts(:flash), acts(), acts()])
  expect sea.cells.filter(cell => squid.chart(:jellyfish).chance(cell) > 0.0) == at("h5").within(2)
}

test "a wake leaves only the cells on its bearing" {
  turns = [acts(to("j4"), to("d3")), acts(to("i4"), to("e3")), acts(to("i3"), to("f3"))]
  hunter = mind_after(:hunter, staged("k4", "b3", "o9"), turns)
  for cell in sea.cells {
    if hunter.chart(:jellyfish).chance(cell) > 0.0 { expect at("f3").bearing(cell) == :right }
  }
}

test "a trusting squid looks for the hunter near a flash" {
  start = staged("c4", "o1", "o9")
  wary = mind_after(:squid, start, [acts(:flash)], 0).chart(:hunter)
  trusting = mind_after(:squid, start, [acts(:flash)], 5).chart(:hunter)
  expect trusting.chance_within(6, at("c4")) > 2.0 * wary.chance_within(6, at("c4"))
}

test "plankton that's eaten in the dark is still remembered" {
  var start = staged("h5", "a1", "o9")
  start.plankton[at("h5").index()] = 1
  expect mind_after(:hunter, start, [acts(:graze)]).blooms() == [at("h5")]
  expect mind_after(:hunter, start, [acts(:graze), acts(:flash)]).blooms().is_empty()
}

test "whatever the creatures do, no chart rules out the truth" {
  var rng = random.new(each(0..25))
  var now = world.at_dusk(edit rng)
  var minds = trio(role => at_dusk(senses.perceive(now, role), 3))
  while now.ending() is none {
    now = now.after(
      trio(role => rng.choice(minds.of(role).options()) else panic("resting is allowed"))
    )
    for role in Role.all {
      minds.of(role).learn(senses.perceive(now, role))
      for held in minds.of(role).charts {
        expect held.chance(now.place(held.subject)) > 0.0
        expect (sea.cells.sum(cell => held.chance(cell)) - 1.0).abs() < 1e-9
      }
    }
  }
}
