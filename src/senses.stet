// The only way from the true world to a creature's mind.
import ./creatures { Role, Trio }
import ./percept { Contact, Percept }
import ./sea { Cell }
import ./world { World }

fn contact_with(truth: World, role: Role, other: Role) -> Contact {
  percept.contact(role, truth.place(role), truth.flash, truth.place(other), truth.wakes.of(other))
}

fn is_rippled_by(truth: World, role: Role, other: Role) -> Bool {
  percept.is_ripple(role, truth.place(role), truth.flash, truth.place(other), truth.wakes.of(other))
}

// At dusk all the plankton glimmers. After that it has to be touched or lit.
fn visible_plankton(
  plankton: world.Plankton,
  is_dusk: Bool,
  place: Cell,
  flash: Cell?,
) -> List<(Cell, Int)> {
  sea.cells
    .filter(cell => is_dusk or percept.is_plain_to(place, flash, cell))
    .map(cell => (cell, Int(plankton[cell.index()])))
}

pub fn perceive(truth: World, role: Role) -> Percept {
  // Whatever is seen is really there.
  claim every other: Role {
    if result.contacts.of(other) is :at(cell) { cell == truth.place(other) }
  }

  // Everyone sees a flash, and every creature within three cells of it.
  claim result.flash == truth.flash
  claim every other: Role {
    if truth.flash is some(site) and site.distance(truth.place(other)) <= 3 {
      result.contacts.of(other) == :at(truth.place(other))
    }
  }

  Percept {
    turn: truth.turn,
    footing: truth.footing(role),
    contacts: creatures.trio(other => contact_with(truth, role, other)),
    felt_ripple: is_rippled_by(truth, role, :hunter) or is_rippled_by(truth, role, :squid),
    flash: truth.flash,
    bites: if role == :squid { none } else { truth.bites },
    plankton: visible_plankton(truth.plankton, truth.turn == 0, truth.place(role), truth.flash),
  }
}

// Out of touch, and out of the light.
spec fn is_dark(truth: World, cell: Cell, role: Role) -> Bool {
  truth.place(role).distance(cell) > 1
    and not (truth.flash is some(site) and site.distance(cell) <= 3)
}

// In the dark, and either still or too far off for its wake to be felt.
spec fn is_hidden(truth: World, other: Role, role: Role) -> Bool {
  distance = truth.place(role).distance(truth.place(other))
  is_dark(truth, truth.place(other), role) and match truth.wakes.of(other) {
    :still => true
    :gentle => distance > role.hearing
    :violent => distance > role.hearing + 3
  }
}

// A hidden creature could be anywhere else that's hidden, doing anything, with any energy, and the
// observer would sense exactly the same. So it would if plankton in the dark had been eaten.
pub proof fn the_hidden_leave_no_trace(a: World, b: World, role: Role) {
  require a.turn == b.turn and a.flash == b.flash
  require every cell: Cell {
    a.plankton[cell.index()] == b.plankton[cell.index()] or (a.turn > 0 and is_dark(a, cell, role))
  }

  require a.bodies.of(role) == b.bodies.of(role)
  require role == :squid or (a.bites == b.bites and a.was_bitten == b.was_bitten)
  require every other: Role {
    (a.place(other) == b.place(other) and a.wakes.of(other) == b.wakes.of(other))
      or (is_hidden(a, other, role) and is_hidden(b, other, role))
  }

  claim perceive(a, role) == perceive(b, role)
}
