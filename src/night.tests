import ./helpers { acts, at, staged }
import ./orders { Order }

// Ways for the jellyfish to play. The other two are always played by the computer.
type Style = natural | silent | crying_wolf

fn played(seed: Int, style: Style, trust_level: trust.Level) -> Night {
  var rng = random.new(seed)
  var night = at_dusk(edit rng, trust_level)
  while night.ending() is none {
    chosen = night.choose(:jellyfish)
    action: Action = match style {
      :natural => chosen
      :silent => if chosen is :flash { :rest } else { chosen }
      :crying_wolf => if night.now.truth.turn < 2 { :flash } else { chosen }
    }

    night.play(:jellyfish, action)
  }

  night
}

// How many of 60 nights end this way.
fn tally(ending: Ending, style: Style, trust_level: trust.Level) -> Int {
  List
    .filled_by(60, seed => played(seed, style, trust_level).ending())
    .count(found => found == ending)
}

// A night that starts from this sea, with the same dice every time.
fn starting_from(truth: World, trust_level: trust.Level = 4) -> Night {
  minds = trio(role => mind.at_dusk(senses.perceive(truth, role), trust_level))
  Night {
    now: Frame { actions: trio(_ => Action.rest), truth, minds },
    instincts: trio(role => Instinct.new(random.new(Int(role)))),
  }
}

// Another night at dusk that feels the same to this creature, which keeps its own dice. The other
// two start somewhere else, with other dice.
pub fn twin_for(night: Night, role: Role, edit rng: random.Rng) -> Night {
  loop {
    var truth = world.at_dusk(edit rng)
    truth.plankton = night.now.truth.plankton
    truth.bodies.of(role) = night.now.truth.bodies.of(role)
    is_elsewhere = role.others().all(
      other => truth.place(other) != night.now.truth.place(other)
        and truth.place(other).distance(truth.place(role)) >= 9
    )
    if not is_elsewhere { continue }

    var twin = starting_from(truth, night.now.trust().level)
    twin.instincts.of(role) = night.instincts.of(role)
    return twin
  }
}

pub fn feel_alike(night: Night, other: Night, role: Role) -> Bool {
  senses.perceive(night.now.truth, role) == senses.perceive(other.now.truth, role)
}

test "two nights that start the hunter in the same cell give every creature different dice" {
  var first = random.new(0), second = random.new(12)
  (a, b) = (at_dusk(edit first, 4), at_dusk(edit second, 4))
  expect a.now.truth.place(:hunter) == at("r1") and b.now.truth.place(:hunter) == at("r1")
  role = each(Role.all)
  expect instinct.state(a.instincts.of(role)) != instinct.state(b.instincts.of(role))
}

test "every creature would have had the same dice in any other sea" (seed: Int, other_seed: Int) {
  var rng = random.new(seed), after_the_sea = random.new(seed), elsewhere = random.new(other_seed)
  _ = world.at_dusk(edit after_the_sea)
  swapped = at_dusk_in(world.at_dusk(edit elsewhere), edit after_the_sea, 4)
  real = at_dusk(edit rng, 4)
  for role in Role.all {
    expect instinct.state(real.instincts.of(role)) == instinct.state(swapped.instincts.of(role))
  }
}

test "wounds change neither the sea nor the dice" (seed: Int, wounds: Wounds) {
  var rng = random.new(seed), other = random.new(seed)
  (whole, wounded) = (at_dusk(edit rng, 4), at_dusk(edit other, 4, wounds))
  expect wounded.now.truth == World { ..whole.now.truth, bites: wounds }
  expect rng.next() == other.next()
  for role in Role.all {
    expect instinct.state(wounded.instincts.of(role)) == instinct.state(whole.instincts.of(role))
    expect wounded.now.minds.of(role).latest.bites == if role == :squid { none } else { wounds }
  }
}

test "half of the bites carry over, rounded down, or none if the jellyfish was eaten" {
  (bites, wounds) = each((0, 0), (1, 0), (2, 1), (3, 1), (4, 2), (5, 0))
  expect starting_from(World { ..staged("j4", "a1", "o9"), bites }).wounds() == wounds
}

test "five bites in all finish a wounded jellyfish" {
  var night = starting_from(World { ..staged("j5", "a3", "r9"), bites: 2 })
  set_the_table(edit night, at("r9"))
  night.advance(acts())
  expect night.ending() is none
  night.advance(acts())
  expect night.ending() == :jellyfish_eaten
}

test "every role wins its share of nights" {
  expect tally(each(:hunter_eaten, :jellyfish_eaten, :jellyfish_full), :natural, 4) >= 10
}

test "the alarm is the jellyfish's best defense, if it's kept honest and is trusted" {
  set_time_limit(120s)
  deaths = tally(:jellyfish_eaten, :natural, 4)
  expect tally(:jellyfish_eaten, :silent, 4) >= deaths + 10
  expect tally(:jellyfish_eaten, :crying_wolf, 4) >= deaths + 10
  expect tally(:jellyfish_eaten, :natural, 0) >= deaths + 10
}

test "the squid comes to two false alarms, and stays away from the third" {
  var night = starting_from(staged("j4", "a1", "o9"))
  var closest = List<Int>()
  for _ in 0..3 {
    night.now.truth.bodies.jellyfish.energy = 3
    var distances = List<Int>()
    for turn in 0..12 {
      // The hunter is kept out of it.
      night.advance(Trio {
        jellyfish: if turn == 0 { :flash } else { :rest },
        hunter: :rest,
        squid: night.choose(:squid),
      })

      distances.push(night.now.truth.place(:squid).distance(at("j4")))
    }

    closest.push(distances.min() else panic("turns were played"))
  }

  expect night.now.trust().alarms.map(alarm => alarm.verdict)
    == [:false_alarm, :false_alarm, :unobserved]
  expect closest[0] <= 1 and closest[1] <= 1 and closest[2] >= 3
}

fn swim(night: Night, role: Role, goal: Cell) -> Action {
  Order.swim_toward(goal).action(role, night.now.truth.place(role))
}

// The squid swims to this cell, and then the hunter swims to the jellyfish and bites it. The night
// may end on the way.
fn set_the_table(edit night: Night, squid: Cell) {
  while night.ending() is none and not night.now.truth.was_bitten {
    night.advance(
      if night.now.truth.place(:squid) != squid {
        acts(squid: swim(night, :squid, squid))
      } else {
        acts(hunter: swim(night, :hunter, night.now.truth.place(:jellyfish)))
      }
    )
  }
}

// The jellyfish flashes once, it and the hunter keep still, and the computer plays the squid.
fn cry_for_help(edit night: Night) {
  night.advance(acts(:flash))
  while night.ending() is none { night.advance(acts(squid: night.choose(:squid))) }
}

test "a squid that's close to an honest alarm goes for the hunter" {
  // From j8 it judges the alarm at once. From n5 its first dash ends beside the flash.
  var night = starting_from(staged("j5", "a3", "r9"))
  set_the_table(edit night, at(each("j8", "n5")))
  cry_for_help(edit night)
  expect night.ending() == :hunter_eaten
}

// The jellyfish is unwounded, and flashes straight after the first bite, with time left before
// dawn. This says nothing of a hunter that follows a jellyfish that swims, or of a tired squid.
test "a rested, trusting squid within seven cells catches a still hunter at a still jellyfish" {
  set_time_limit(120s)
  distance = each(1..=7)
  var alarms = 0
  for seed in 0..12 {
    var rng = random.new(100 * distance + seed)
    var night = at_dusk(edit rng, rng.between(distance.ceil_div(4), 5))
    site = night.now.truth.place(:jellyfish)
    ring = sea.cells.filter(cell => cell.distance(site) == distance)
    set_the_table(edit night, rng.choice(ring) else panic("the sea is wide enough"))
    if night.ending() is not none or night.past.size > sea.dawn - 4 { continue }

    expect night.now.truth.bodies.squid.energy == 8 and night.now.truth.bites == 1
    cry_for_help(edit night)
    expect night.ending() == :hunter_eaten
    alarms += 1
  }

  expect alarms >= 4
}

test "a creature acts the same in two different seas, for as long as they feel the same" {
  role = each(Role.all)
  var elsewhere = staged("r5", "c2", "d9")
  var original = staged("q4", "a1", "b8")
  elsewhere.bodies.of(role) = original.bodies.of(role)
  original.plankton[at("m3").index()] = 2
  elsewhere.plankton = original.plankton

  var a = starting_from(original), b = starting_from(elsewhere)
  while senses.perceive(a.now.truth, role) == senses.perceive(b.now.truth, role)
      and a.ending() is none
      and b.ending() is none {
    a.play(role, a.choose(role))
    b.play(role, b.choose(role))
    expect a.now.actions.of(role) == b.now.actions.of(role)
  }

  expect a.past.size >= 4
}

test "a computer creature acts the same in two random seas, whatever the player does unfelt" {
  role = each(Role.all)
  var compared = 0
  for seed in 0..20 {
    var rng = random.new(seed)
    var a = at_dusk(edit rng, seed % 6)
    var b = twin_for(a, role, edit rng)
    player = role.others()[seed % 2]
    while feel_alike(a, b, role) and a.ending() is none and b.ending() is none {
      a.play(player, helpers.random_act(a.now.truth, player, edit rng))
      b.play(player, helpers.random_act(b.now.truth, player, edit rng))
      expect a.now.actions.of(role) == b.now.actions.of(role)
      compared += 1
    }
  }

  expect compared >= 60
}

test "a squid with no trust stays in the abyss through every alarm, until it feels the hunter" {
  var alarms = 0
  for seed in 0..20 {
    var rng = random.new(seed)
    var night = at_dusk(edit rng, 0)
    while night.ending() is none and night.now.minds.squid.latest.contacts.hunter == :nothing {
      can_flash = night.now.truth.footing(:jellyfish).refusal(:flash) is none
      night.play(:jellyfish, if can_flash { :flash } else { night.choose(:jellyfish) })
      expect night.now.truth.place(:squid).layer() == :abyss
    }

    alarms += night.now.trust().alarms.size
  }

  expect alarms >= 40
}

test "each kept mind is what its percepts made it, and its charts allow the truth" {
  night = played(each(0..10), each(:natural, :crying_wolf), 4)
  for role in Role.all {
    var rebuilt = mind.at_dusk(senses.perceive(night.frame(0).truth, role), 4)
    for turn in 0..=night.past.size {
      frame = night.frame(turn)
      if turn > 0 { rebuilt.learn(senses.perceive(frame.truth, role)) }
      expect frame.minds.of(role) == rebuilt
      expect rebuilt.charts.all(held => held.chance(frame.truth.place(held.subject)) > 0.0)
    }
  }
}
