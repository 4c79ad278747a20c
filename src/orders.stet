// Reads what the player types during a night.
import ./creatures { Action, Role }
import ./sea { Cell }

// No line is longer than this. The range keeps a count from a season's file from overflowing.
pub type Steps = Int where -Size.largest() <= it <= Size.largest()

pub type Order =
  | act(Action)
  | steps(across: Steps, down: Steps)
  | swim_toward(Cell)
  | dash_toward(Cell)

// `auto` leaves the choice to the creature's instinct.
pub type Choice = auto | order(Order)

pub type OutOfBounds {}

// Reads a path such as "u" or "ddl".
fn parse_steps(word: Str) -> Order? {
  if not word.bytes.all(letter => letter is 'u' | 'd' | 'l' | 'r') { return none }
  :steps(word.count("r") - word.count("l"), word.count("d") - word.count("u"))
}

pub fn parse(words: [Str]) -> Order? {
  match words {
    ["w" | "wait" | "rest"] => :act(:rest)
    ["g" | "graze"] => :act(:graze)
    ["f" | "flash"] => :act(:flash)
    ["up"] => :steps(0, -1)
    ["down"] => :steps(0, 1)
    ["left"] => :steps(-1, 0)
    ["right"] => :steps(1, 0)
    ["dash", name] => :dash_toward(try sea.parse_cell(name))
    [word] => if sea.parse_cell(word) is some(cell) {
      :swim_toward(cell)
    } else {
      parse_steps(word)
    }
    else => none
  }
}

// The reachable cell that's nearest to the goal. Of several, it's the one most in line with it.
fn toward(from: Cell, goal: Cell, speed: Int) -> Cell {
  from.within(speed).min_by(
    cell => (
      cell.distance(goal),
      max((cell.column - goal.column).abs(), (cell.row - goal.row).abs()),
    )
  ) else panic("a cell is within reach of itself")
}

// What the order means for this creature in this place. The rules may still refuse it.
pub fn Order.action(self, role: Role, place: Cell) -> Action {
  match self {
    :act(action) => action
    :steps(across, down) =>
      :move(sea.cell_at(place.column + across, place.row + down) else fail OutOfBounds {})
    :swim_toward(goal) => :move(toward(place, goal, 1))
    :dash_toward(goal) => :move(toward(place, goal, role.speed))
  }
}
