// The only way from the true world to a creature's mind.
import ./creatures { Role, Trio }
import ./percept { Contact, Percept }
import ./sea { Bearing, Cell }
import ./world { World }

fn contact_with(truth: World, role: Role, other: Role) -> Contact {
  percept.contact(role, truth.place(role), truth.flash, truth.place(other), truth.wakes.of(other))
}

fn is_rippled_by(truth: World, role: Role, other: Role) -> Bool {
  percept.is_ripple(role, truth.place(role), truth.flash, truth.place(other), truth.wakes.of(other))
}

// At dusk all the plankton glimmers. After that it has to be touched or lit.
fn visible_plankton(
  plankton: world.Plankton,
  is_dusk: Bool,
  place: Cell,
  flash: Cell?,
) -> List<(Cell, Int)> {
  claim every cell: Cell {
    if is_dusk or percept.is_plain_to(place, flash, cell) {
      any shown in result { shown.0 == cell }
    }
  } by {
    sea.cells_has(cell)
  }

  sea.cells
    .filter(cell => is_dusk or percept.is_plain_to(place, flash, cell))
    .map(cell => (cell, Int(plankton[cell.index()])))
}

pub fn perceive(truth: World, role: Role) -> Percept {
  // Whatever is seen is really there.
  claim every other: Role {
    if result.contacts.of(other) is :at(cell) { cell == truth.place(other) }
  }

  // Everyone sees a flash, and every creature within three cells of it.
  claim result.flash == truth.flash
  claim every other: Role {
    if truth.flash is some(site) and site.distance(truth.place(other)) <= 3 {
      result.contacts.of(other) == :at(truth.place(other))
    }
  }

  // A creature is seen just when it's touched or lit. In the dark, a predator feels the way to each
  // wake that's in range, and the jellyfish feels a ripple if there's any.
  claim every other: Role {
    match result.contacts.of(other) {
      :at(_) => not is_dark(truth, truth.place(other), role)
      :toward(way) =>
        role != :jellyfish and is_felt(truth, other, role) and way == way_to(truth, other, role)
      :nothing =>
        is_hidden(truth, other, role) or (role == :jellyfish and is_felt(truth, other, role))
    }
  }

  claim result.felt_ripple == (role == :jellyfish and feels_anyone(truth, role))

  // The plankton that's seen is really there, and none that's touched or lit is left out.
  claim every (cell, mouthfuls) in result.plankton { mouthfuls == truth.plankton[cell.index()] }
  claim every cell: Cell {
    if truth.turn == 0 or not is_dark(truth, cell, role) {
      any shown in result.plankton { shown.0 == cell }
    }
  }

  Percept {
    turn: truth.turn,
    footing: truth.footing(role),
    contacts: creatures.trio(other => contact_with(truth, role, other)),
    felt_ripple: is_rippled_by(truth, role, :hunter) or is_rippled_by(truth, role, :squid),
    flash: truth.flash,
    bites: if role == :squid { none } else { truth.bites },
    plankton: visible_plankton(truth.plankton, truth.turn == 0, truth.place(role), truth.flash),
  }
}

// Out of touch, and out of the light.
spec fn is_dark(truth: World, cell: Cell, role: Role) -> Bool {
  truth.place(role).distance(cell) > 1
    and not (truth.flash is some(site) and site.distance(cell) <= 3)
}

// Whether the other's wake carries as far as `role`. Each boundary between layers, which are three
// rows deep, counts as one more cell.
spec fn is_in_range(truth: World, other: Role, role: Role) -> Bool {
  here = truth.place(role)
  there = truth.place(other)
  distance = here.distance(there) + (here.row / 3 - there.row / 3).abs()
  hearing = match role {
    :jellyfish => 5
    :hunter => 3
    :squid => 2
  }

  match truth.wakes.of(other) {
    :still => false
    :gentle => distance <= hearing
    :violent => distance <= hearing + 3
  }
}

spec fn is_felt(truth: World, other: Role, role: Role) -> Bool {
  is_dark(truth, truth.place(other), role) and is_in_range(truth, other, role)
}

spec fn is_hidden(truth: World, other: Role, role: Role) -> Bool {
  is_dark(truth, truth.place(other), role) and not is_in_range(truth, other, role)
}

spec fn feels_anyone(truth: World, role: Role) -> Bool {
  any other: Role { is_felt(truth, other, role) }
}

spec fn way_to(truth: World, other: Role, role: Role) -> Bearing {
  truth.place(role).bearing(truth.place(other))
}

// Two seas agree on the hour, the light, the creature's own body and the plankton that it can see.
// They may differ in any plankton that's in the dark, and in all that concerns the other two.
spec fn are_alike_for(role: Role, a: World, b: World) -> Bool {
  a.turn == b.turn
    and a.flash == b.flash
    and a.bodies.of(role) == b.bodies.of(role)
    and (role == :squid or (a.bites == b.bites and a.was_bitten == b.was_bitten))
    and every cell: Cell {
      a.plankton[cell.index()] == b.plankton[cell.index()]
        or (a.turn > 0 and is_dark(a, cell, role))
    }
}

// A hidden creature could be anywhere else that's hidden, doing anything, with any energy, and the
// observer would sense exactly the same. So it would if plankton in the dark had been eaten.
pub proof fn the_hidden_leave_no_trace(a: World, b: World, role: Role) {
  require are_alike_for(role, a, b)
  require every other: Role {
    (a.place(other) == b.place(other) and a.wakes.of(other) == b.wakes.of(other))
      or (is_hidden(a, other, role) and is_hidden(b, other, role))
  }

  claim perceive(a, role) == perceive(b, role)
}

// A wake could come from any other distance on the same bearing, and from a swim or a dash. And
// seeing a creature tells only where it is.
pub proof fn a_wake_tells_only_who_and_which_way(a: World, b: World, role: Role) {
  require are_alike_for(role, a, b)
  require every other: Role {
    (a.place(other) == b.place(other) and not is_dark(a, a.place(other), role))
      or (is_hidden(a, other, role) and is_hidden(b, other, role))
      or (is_felt(a, other, role)
        and is_felt(b, other, role)
        and way_to(a, other, role) == way_to(b, other, role))
  }

  claim perceive(a, role) == perceive(b, role)
}

// A ripple could come from either predator or from both, anywhere in range.
pub proof fn a_ripple_tells_neither_who_nor_where(a: World, b: World) {
  require are_alike_for(:jellyfish, a, b)
  require feels_anyone(a, :jellyfish) == feels_anyone(b, :jellyfish)
  require every other: Role {
    a.place(other) == b.place(other)
      or (is_dark(a, a.place(other), :jellyfish) and is_dark(b, b.place(other), :jellyfish))
  }

  claim perceive(a, :jellyfish) == perceive(b, :jellyfish)
}
