// What a creature can learn in a turn, and how far each sense reaches. This is common knowledge:
// the creatures use it to work out what a sensation, or the lack of one, means.
import ./creatures { Bites, Footing, Role, Trio, Wake }
import ./sea { Bearing, Cell, Turn }

pub const light_radius = 3
pub const touch_radius = 1
pub const violent_wake_bonus = 3

// What one creature can tell about another.
pub type Contact = nothing | toward(Bearing) | at(Cell)

// One creature's whole experience of one turn.
pub data Percept {
  turn: Turn,
  footing: Footing,
  contacts: Trio<Contact>,
  felt_ripple: Bool,  // Only the jellyfish feels ripples, which tell it neither who nor where.
  flash: Cell?,
  bites: Bites?,                // Known to the biter and the bitten.
  plankton: List<(Cell, Int)>,  // The mouthfuls in each cell that it can see.
}

pub fn Percept.role(self) -> Role { @footing.role }

pub fn Percept.place(self) -> Cell { @footing.body.place }

pub fn is_lit(flash: Cell?, cell: Cell) -> Bool {
  flash is some(site) and site.distance(cell) <= light_radius
}

// Whether a creature at `place` knows exactly what's in the cell.
pub fn is_plain_to(place: Cell, flash: Cell?, cell: Cell) -> Bool {
  is_lit(flash, cell) or place.distance(cell) <= touch_radius
}

pub fn feels(role: Role, place: Cell, source: Cell, wake: Wake) -> Bool {
  distance = place.muffled_distance(source)
  match wake {
    :still => false
    :gentle => distance <= role.hearing
    :violent => distance <= role.hearing + violent_wake_bonus
  }
}

// What `role`, at `place`, can tell about a creature that has just made this wake at `source`.
pub fn contact(role: Role, place: Cell, flash: Cell?, source: Cell, wake: Wake) -> Contact {
  if is_plain_to(place, flash, source) { return :at(source) }
  if role != :jellyfish and feels(role, place, source, wake) {
    return :toward(place.bearing(source))
  }

  :nothing
}

// Whether that same wake reaches `role` as a ripple.
pub fn is_ripple(role: Role, place: Cell, flash: Cell?, source: Cell, wake: Wake) -> Bool {
  role == :jellyfish and not is_plain_to(place, flash, source) and feels(role, place, source, wake)
}
