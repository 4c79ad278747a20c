// How the computer plays each role. It's given a mind and dice of its own, and nothing else.
//
// Careful: a saved season is only a seed and a list of moves, and is played again to resume it. So
// changing a number here, or when or how often the dice are rolled, changes the seasons that are
// already saved. Their nights may end differently, or their files be refused as damaged. So can a
// change to the rules, the senses or the charts that these choices are made from.
import random
import ./chart { Chart }
import ./creatures { Action, fatal_bites, flash_cost, reach }
import ./mind { Mind }
import ./percept { light_radius }
import ./sea { Cell }

// A creature scores each cell that it can reach, and goes to the best. A weight is the points that
// something adds to a cell's score, or takes from it. Where a creature is heading for a place, each
// cell of distance costs one point. A wait or a memory is in turns.

const whim = 0.05  // The most that the dice add to a score.

// Both predators.
const catch_weight = 5.0     // For being sure to end the turn within reach of the prey.
const closing_weight = 10.0  // For being near it, by `Chart.nearness`.

// The jellyfish.
const least_nerve = 0.2  // Each night's nerve is this, and a random part of the spread.
const nerve_spread = 0.8
const flash_wait_if_bitten = 2  // It lets this long pass between one flash and the next.
const flash_wait_if_unsure = 5  // The same, when it only suspects that the hunter is near.
const danger_chance = 0.5       // It's in danger if the hunter is likelier than this to be close.
const escape_weight = 20.0      // For getting near the squid, or away from the hunter.
const wariness_weight = 2.0     // Against passing near the hunter on the way to a bloom.
const turns_at_bloom = 2        // About how long a bloom takes to eat, on top of the swim there.

// The hunter.
const last_bite_greed = 2.0  // How many times as much it wants the bite that would win.
const eaten_weight = 50.0    // Against being sure to end the turn within the squid's reach.
const unease_weight = 10.0   // Against being sure to end it within `unease_radius` of the squid.
const unease_radius = 3
const hunter_thrift = 0.3

// The squid.
const wake_memory = 3  // How long it goes on chasing a wake.
const chasing_thrift = 0.1
const idle_thrift = 9.0                  // So high that it never dashes home.
const lair = Cell { column: 9, row: 6 }  // The middle of the top of the abyss.
const home_radius = 3                    // In the abyss and this near the lair, it may rest.
const drift_radius = 2                   // This near the lair, one cell is as good as another.
const rest_chance = 0.7                  // How often it rests there, and so makes no wake.

pub type Instinct {
  dice: random.Rng,
  nerve: F64,  // How sure of danger a jellyfish has to be before it flashes. It varies by night.
}

pub fn Instinct.new(take dice: random.Rng) -> Instinct {
  nerve = least_nerve + nerve_spread * dice.float()
  Instinct { dice, nerve }
}

// The action, and the instinct as it is after rolling its dice.
pub fn Instinct.choice(self, mind: Mind) -> (Action, Instinct) {
  claim mind.latest.footing.refusal(result.0) is none

  var after = self
  action: Action = match mind.role() {
    :jellyfish => if @wants_to_flash(mind) { :flash } else { after.forage(mind) }
    :hunter => after.stalk(mind)
    :squid => after.prowl(mind)
  }

  (action, after)
}

fn destination(mind: Mind, action: Action) -> Cell {
  if action is :move(to) { to } else { mind.place() }
}

// Picks the best way to move or rest. The dice settle close calls, so that it can't be predicted.
// `thrift` is the points that each unit of energy costs, so the higher it is, the rarer a dash.
fn Instinct.best_move(edit self, mind: Mind, score: fn(Cell) -> F64, thrift: F64) -> Action {
  claim can(mind, result)

  var best = Action.rest, best_score = -F64.infinity()
  for action in mind.options() {
    if action is :graze | :flash { continue }
    cost = F64(mind.latest.footing.body.cost(action))
    total = score(destination(mind, action)) - thrift * cost + whim * @dice.float()
    if total > best_score {
      best = action
      best_score = total
    }
  }

  best
}

fn can(mind: Mind, action: Action) -> Bool { mind.latest.footing.refusal(action) is none }

fn Instinct.wants_to_flash(self, mind: Mind) -> Bool {
  if not can(mind, :flash) { return false }
  if mind.latest.footing.is_being_bitten { return mind.flash_within(flash_wait_if_bitten) is none }

  // It suspects a hunter that's likely in the light or a step beyond it. On mere suspicion, it
  // keeps enough energy for one more flash.
  mind.latest.felt_ripple
    and mind.chart(:hunter).chance_within(light_radius + 1, mind.place()) > @nerve
    and mind.latest.footing.body.energy >= 2 * flash_cost
    and mind.flash_within(flash_wait_if_unsure) is none
}

// The jellyfish can't dash, so it has no need of thrift.
fn Instinct.forage(edit self, mind: Mind) -> Action {
  proved require mind.role() == :jellyfish

  hunter = mind.forecast(:hunter)
  if mind.latest.footing.is_being_bitten {
    squid = mind.forecast(:squid)  // Its one hope is to draw the hunter toward the squid.
    return @best_move(mind, cell => escape_weight * squid.nearness(cell), thrift: 0.0)
  }

  // With the hunter near, it slips away from its own light, and otherwise keeps still.
  is_in_danger = mind.chart(:hunter).chance_within(light_radius, mind.place()) > danger_chance
  if is_in_danger and mind.latest.flash is not none {
    return @best_move(mind, cell => -escape_weight * hunter.nearness(cell), thrift: 0.0)
  }

  if is_in_danger and mind.latest.felt_ripple { return :rest }
  if can(mind, :graze) { return :graze }

  // It heads for the bloom with the most food for the time, less what the hunter may be guarding.
  bloom = mind.blooms().max_by(cell => {
    food = F64(mind.plankton[cell.index()]) * F64(cell.layer().nourishment)
    turns = turns_at_bloom + mind.place().distance(cell)
    food * (1.0 - hunter.chance_within(light_radius, cell)) / F64(turns)
  }) else return :rest

  @best_move(
    mind,
    cell => -F64(cell.distance(bloom)) - wariness_weight * hunter.nearness(cell),
    thrift: 0.0,
  )
}

// How good a place this is from which to catch the prey, now or soon.
fn promise(prey: Chart, cell: Cell) -> F64 {
  catch_weight * prey.chance_within(reach, cell) + closing_weight * prey.nearness(cell)
}

// The hunter weighs the meal against the squid, and risks more when one bite would finish it.
fn Instinct.stalk(edit self, mind: Mind) -> Action {
  proved require mind.role() == :hunter

  jellyfish = mind.forecast(:jellyfish)
  squid = mind.forecast(:squid)
  greed = if mind.latest.bites == fatal_bites - 1 { last_bite_greed } else { 1.0 }
  @best_move(mind, cell => {
    greed * promise(jellyfish, cell)
      - eaten_weight * squid.chance_within(reach, cell)
      - unease_weight * squid.chance_within(unease_radius, cell)
  }, hunter_thrift)
}

// How little an idle squid likes a cell. It's drawn to its lair but drifts about once it's close,
// and each row above the abyss counts against the cell again, so that it sinks first.
fn homesickness(cell: Cell) -> Int {
  rows_above_abyss = max(lair.row - cell.row, 0)
  max(cell.distance(lair), drift_radius) + rows_above_abyss
}

// The squid leaves the deep only for a wake that it has felt, or an alarm that it trusts.
fn Instinct.prowl(edit self, mind: Mind) -> Action {
  proved require mind.role() == :squid

  trust = mind.trust else panic("the squid has trust")
  call = trust.calls(mind.place(), mind.latest.turn).last()
  has_felt_hunter = mind.last_felt_hunter is some(turn) and mind.latest.turn - turn < wake_memory
  is_hunter_about = call is some(alarm) and (alarm.showed_hunter or alarm.verdict == :borne_out)
  if has_felt_hunter or is_hunter_about {
    hunter = mind.forecast(:hunter)
    return @best_move(mind, cell => promise(hunter, cell), chasing_thrift)
  }

  if call is some(alarm) {
    return @best_move(mind, cell => -F64(cell.distance(alarm.site)), chasing_thrift)
  }

  // With nothing to chase, it lies in wait in the deep.
  is_home = mind.place().layer() == :abyss and mind.place().distance(lair) <= home_radius
  if is_home and @dice.chance(rest_chance) { return :rest }
  @best_move(mind, cell => -F64(homesickness(cell)), idle_thrift)
}
