// The true state of the sea, and the rules that take it from one turn to the next.
import random
import ./creatures { Action, Bites, Body, Footing, Role, Trio, Wake, fatal_bites, reach, trio }
import ./sea { Cell, Layer, Turn, dawn }

const mouthfuls_per_bloom = 2

pub type Mouthfuls = Int where 0 <= it <= mouthfuls_per_bloom
pub type Plankton = [Mouthfuls; sea.cell_count]  // By `Cell.index`.

pub table Ending  | winners: List<Role> {
  hunter_eaten    | [:squid, :jellyfish]
  jellyfish_eaten | [:hunter]
  jellyfish_full  | [:jellyfish]
  dawn            | []
}

pub data World {
  turn: Turn = 0,  // The number of turns that have been played.
  bodies: Trio<Body>,
  plankton: Plankton,
  bites: Bites = 0,
  // What happened in the latest turn.
  wakes: Trio<Wake> = Trio { jellyfish: :still, hunter: :still, squid: :still },
  flash: Cell? = none,
  was_bitten: Bool = false,
}

pub spec fn are_starting_places(places: Trio<Cell>) -> Bool {
  places.jellyfish.layer() == :midnight
    and places.hunter.layer() == :twilight
    and places.squid.layer() == :abyss
    and places.jellyfish.distance(places.hunter) >= 9
    and places.jellyfish.distance(places.squid) >= 9
    and places.hunter.distance(places.squid) >= 9
}

// Puts each creature in its home layer, well away from the others.
fn starting_places(edit rng: random.Rng) -> Trio<Cell> {
  claim are_starting_places(result)

  loop {
    places = trio(role => rng.choice(role.home.cells()) else panic("every layer has cells"))
    is_spread_out = Role.all.all(
      role => role.others().all(
        other => places.of(role).distance(places.of(other)) >= creatures.least_starting_distance
      )
    )
    if is_spread_out { return places }
  }
}

pub fn at_dusk(edit rng: random.Rng) -> World {
  claim are_starting_places(result.places())
  claim result.turn == 0 and result.flash is none and result.ending() is none

  var plankton: Plankton = [0; sea.cell_count]
  for layer in Layer.all {
    for cell in rng.sample(layer.cells(), layer.blooms) {
      plankton[cell.index()] = mouthfuls_per_bloom
    }
  }

  places = starting_places(edit rng)
  World {
    bodies: trio(role => Body { place: places.of(role), energy: role.first_energy }),
    plankton,
  }
}

pub fn World.place(self, role: Role) -> Cell { @bodies.of(role).place }

pub fn World.places(self) -> Trio<Cell> { trio(role => @place(role)) }

fn World.are_touching(self, a: Role, b: Role) -> Bool { @place(a).distance(@place(b)) <= reach }

// The cases are in the order that settles a tie, so a rescue in the last moment counts.
pub fn World.ending(self) -> Ending? {
  claim (result == :hunter_eaten) == (@place(:squid).distance(@place(:hunter)) <= 1)
  claim if result == :jellyfish_eaten { @bites == 5 }

  if @are_touching(:squid, :hunter) { return :hunter_eaten }
  if @bites == fatal_bites { return :jellyfish_eaten }
  if @bodies.jellyfish.energy >= Role.jellyfish.full_energy { return :jellyfish_full }
  if @turn == dawn { :dawn } else { none }
}

pub fn World.footing(self, role: Role) -> Footing {
  Footing {
    role,
    body: @bodies.of(role),
    is_on_plankton: @plankton[@place(role).index()] > 0,
    is_being_bitten: role == :jellyfish and @was_bitten,
  }
}

pub fn World.allows(self, actions: Trio<Action>) -> Bool {
  @ending() is none
    and @footing(:jellyfish).refusal(actions.jellyfish) is none
    and @footing(:hunter).refusal(actions.hunter) is none
    and @footing(:squid).refusal(actions.squid) is none
}

fn body_after(role: Role, body: Body, action: Action) -> Body {
  gain = match action {
    :graze => body.place.layer().nourishment
    :rest => if role == :jellyfish { 0 } else { 1 }
    :move(_) | :flash => 0
  }

  Body {
    place: if action is :move(to) { to } else { body.place },
    energy: min(body.energy - body.cost(action) + gain, role.full_energy),
  }
}

// Plays one turn. All three act at once, and then the predators take what's in reach.
pub fn World.after(self, actions: Trio<Action>) -> World {
  require @allows(actions)
  proved require @allows(actions)

  claim result.turn == @turn + 1
  claim every role: Role { result.place(role).distance(@place(role)) <= role.speed }

  // There's light only when the jellyfish flashes. It's where the jellyfish is, and is paid for.
  claim result.flash == if actions.jellyfish is :flash { result.place(:jellyfish) } else { none }
  claim if result.flash is not none {
    result.bodies.jellyfish.energy == @bodies.jellyfish.energy - 3
  }

  // A dash is paid for too.
  claim every role: Role {
    if result.place(role).distance(@place(role)) > 1 {
      result.bodies.of(role).energy <= @bodies.of(role).energy - 2
    }
  }

  // Nobody spends energy that it doesn't have, and only food or a predator's rest brings any in.
  claim if result.flash is not none { @bodies.jellyfish.energy >= 3 }
  claim every role: Role {
    if result.place(role).distance(@place(role)) > 1 { @bodies.of(role).energy >= 2 }
  }

  claim every role: Role {
    if result.bodies.of(role).energy > @bodies.of(role).energy {
      if role == :jellyfish {
        result.plankton[@place(role).index()] == @plankton[@place(role).index()] - 1
      } else {
        actions.of(role) == :rest
      }
    }
  }

  // Nobody is hurt from out of reach.
  claim result.bites == @bites
    or (result.bites == @bites + 1
      and result.place(:hunter).distance(result.place(:jellyfish)) <= 1)

  var next = World {
    turn: @turn + 1,
    bodies: trio(role => body_after(role, @bodies.of(role), actions.of(role))),
    plankton: @plankton,
    bites: @bites,
    wakes: trio(role => @bodies.of(role).wake(actions.of(role))),
    flash: if actions.jellyfish is :flash { @place(:jellyfish) } else { none },
  }

  if actions.jellyfish is :graze { next.plankton[@place(:jellyfish).index()] -= 1 }
  if next.are_touching(:hunter, :jellyfish) and not next.are_touching(:squid, :hunter) {
    next.bites += 1
    next.was_bitten = true
  }

  next
}
