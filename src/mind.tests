import random
import ./creatures { Wake, trio }
import ./helpers { acts, at, staged, staged_mind, to }
import ./senses
import ./world { World }

test "a flash pins down whoever it shows, and clears the rest of its light" {
  squid = staged_mind(:squid, staged("h5", "c1", "o9"), [acts(:flash)])
  expect squid.chart(:jellyfish).chance(at("h5")) == 1.0
  expect squid.chart(:hunter).chance_within(3, at("h5")) == 0.0
}

test "certainty fades as fast as the subject could swim" {
  squid = staged_mind(:squid, staged("h5", "c1", "o9"), [acts(:flash), acts(), acts()])
  expect sea.cells.filter(cell => squid.chart(:jellyfish).chance(cell) > 0.0) == at("h5").within(2)
}

test "a wake leaves only the cells on its bearing" {
  turns = [acts(to("j4"), to("d3")), acts(to("i4"), to("e3")), acts(to("i3"), to("f3"))]
  hunter = staged_mind(:hunter, staged("k4", "b3", "o9"), turns)
  for cell in sea.cells {
    if hunter.chart(:jellyfish).chance(cell) > 0.0 { expect at("f3").bearing(cell) == :right }
  }
}

test "a trusting squid looks for the hunter near a flash" {
  start = staged("c4", "o1", "o9")
  wary = staged_mind(:squid, start, [acts(:flash)], 0).chart(:hunter)
  trusting = staged_mind(:squid, start, [acts(:flash)], 5).chart(:hunter)
  expect trusting.chance_within(6, at("c4")) > 2.0 * wary.chance_within(6, at("c4"))
}

test "plankton that's eaten in the dark is still remembered" {
  var start = staged("h5", "a1", "o9")
  start.plankton[at("h5").index()] = 1
  expect staged_mind(:hunter, start, [acts(:graze)]).blooms() == [at("h5")]
  expect staged_mind(:hunter, start, [acts(:graze), acts(:flash)]).blooms().is_empty()
}

test "whatever the creatures do, no chart rules out the truth" {
  var rng = random.new(each(0..25))
  var now = world.at_dusk(edit rng)
  var minds = trio(role => at_dusk(senses.perceive(now, role), 3))
  while now.ending() is none {
    now = now.after(
      trio(role => rng.choice(minds.of(role).options()) else panic("resting is allowed"))
    )
    for role in Role.all {
      minds.of(role).learn(senses.perceive(now, role))
      for held in minds.of(role).charts {
        expect held.chance(now.place(held.subject)) > 0.0
        expect (sea.cells.sum(cell => held.chance(cell)) - 1.0).abs() < 1e-9
      }
    }
  }
}

// A cell that a creature may have ended a turn in, and whether that would have made a ripple.
data Guess { cell: Cell, ripples: Bool }

// Tries every move from these cells in a sea of its own, and keeps those that would feel the same.
fn guesses(truth: World, role: Role, subject: Role, before: [Cell]) -> List<Guess> {
  felt = senses.perceive(truth, role).contacts.of(subject)
  var supposed = World { ..truth, wakes: trio(_ => Wake.still) }, found = List<Guess>()
  for cell in sea.cells {
    for wake in Wake.all {
      is_reachable = before.any(from => match wake {
        :still => from == cell
        :gentle => from.distance(cell) == 1 or (subject == :jellyfish and from == cell)
        :violent => 2 <= from.distance(cell) <= subject.speed
      })

      if not is_reachable { continue }
      supposed.bodies.of(subject).place = cell
      supposed.wakes.of(subject) = wake
      seen = senses.perceive(supposed, role)
      if seen.contacts.of(subject) == felt { found.push(Guess { cell, ripples: seen.felt_ripple }) }
    }
  }

  found
}

fn allowed(held: Chart) -> List<Cell> { sea.cells.filter(cell => held.allows(cell)) }

// The proofs only say that the truth is kept, which a chart that learned nothing would manage too.
test "a chart allows just the cells that fit what was sensed, and adds up to 1" (
  seed: u32,
  role: Role,
) {
  set_time_limit(120s)
  var rng = random.new(seed)
  var now = world.at_dusk(edit rng)
  var known = at_dusk(senses.perceive(now, role), rng.between(0, 5))
  while now.ending() is none {
    now = now.after(helpers.random_acts(now, edit rng))
    seen = senses.perceive(now, role)
    fitting = known.charts.map(held => guesses(now, role, held.subject, allowed(held)))
    known.learn(seen)
    for index, held in known.charts {
      has_alibi = fitting[1 - index].any(guess => guess.ripples)
      expected = fitting[index]
        .filter(guess => if seen.felt_ripple {
          guess.ripples or has_alibi
        } else {
          not guess.ripples
        })
        .map(guess => guess.cell)
      expect Set.of(allowed(held)) == Set.of(expected)
      expect (sea.cells.sum(cell => held.chance(cell)) - 1.0).abs() < 1e-9

      // The truth has a real chance, and not just the least that a chart can hold.
      expect held.chance(now.place(held.subject)) > 1e-100
    }
  }
}
