// The three creatures, and what each can do in a turn.
import ./sea { Cell, Layer }

pub const flash_cost = 3
pub const dash_cost = 2
pub const fatal_bites = 5
pub const least_starting_distance = 9
pub const reach = 1  // How far the hunter's teeth and the squid's arms reach.

pub type Energy = Int where 0 <= it <= 28
pub type Bites = Int where 0 <= it <= fatal_bites
pub type Wounds = Int where 0 <= it <= fatal_bites / 2  // The bites that a night starts with.

// `speed` is the most cells in one move, and `hearing` is how far off it feels a gentle wake.
pub table Role | letter: Str | home: Layer | speed: Int | hearing: Int | first_energy: Energy
    | full_energy: Energy {
  jellyfish | "J" | :midnight | 1 | 5 | 6 | 28
  hunter    | "H" | :twilight | 2 | 3 | 6 | 6
  squid     | "S" | :abyss    | 3 | 2 | 8 | 8
}

// The claims about speed would hold for any numbers in the table, so this pins them down.
claim Role.jellyfish.speed == 1 and Role.hunter.speed == 2 and Role.squid.speed == 3

pub fn Role.others(self) -> List<Role> { Role.all.filter(role => role != self) }

// One value for each creature.
pub data Trio<T> { jellyfish: T, hunter: T, squid: T }

pub fn trio<T>(make: fn(Role) -> T) -> Trio<T> {
  Trio { jellyfish: make(:jellyfish), hunter: make(:hunter), squid: make(:squid) }
}

pub fn Trio.of(self, role: Role) -> edit T {
  match role {
    :jellyfish => @jellyfish
    :hunter => @hunter
    :squid => @squid
  }
}

// A move of more than one cell is a dash.
pub type Action = rest | move(Cell) | graze | flash

// How much an action stirs the water.
pub type Wake = still | gentle | violent

pub table Refusal  | message: Str {
  too_far          | "You can't go that far in one turn."
  going_nowhere    | "That leaves you where you are. To stay, wait."
  too_tired        | "You don't have the energy for that."
  not_a_jellyfish  | "Only the jellyfish can do that."
  nothing_to_graze | "There's no plankton here."
  being_bitten     | "You can't graze with the hunter's teeth in you."
}

pub data Body { place: Cell, energy: Energy }

pub fn wake_of_move(distance: Int) -> Wake {
  if distance == 0 { :still } else if distance == 1 { :gentle } else { :violent }
}

pub fn Body.wake(self, action: Action) -> Wake {
  match action {
    :rest | :flash => :still
    :graze => :gentle
    :move(to) => wake_of_move(@place.distance(to))
  }
}

pub fn Body.cost(self, action: Action) -> Int {
  match action {
    :rest | :graze => 0
    :flash => flash_cost
    :move(to) => if @place.distance(to) > 1 { dash_cost } else { 0 }
  }
}

// All that decides which actions a creature may take. It always knows these things about itself,
// so a refusal gives nothing away.
pub data Footing { role: Role, body: Body, is_on_plankton: Bool, is_being_bitten: Bool }

pub fn Footing.refusal(self, action: Action) -> Refusal? {
  claim if action is :rest { result is none }

  match action {
    :rest => {}
    :move(to) => {
      if to == @body.place { return :going_nowhere }
      if @body.place.distance(to) > @role.speed { return :too_far }
    }
    :flash => if @role != :jellyfish { return :not_a_jellyfish }
    :graze => {
      if @role != :jellyfish { return :not_a_jellyfish }
      if not @is_on_plankton { return :nothing_to_graze }
      if @is_being_bitten { return :being_bitten }
    }
  }

  if @body.cost(action) > @body.energy { :too_tired } else { none }
}
