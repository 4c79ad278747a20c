// How the computer plays each role. It's given a mind and dice of its own, and nothing else.
//
// Careful: a saved season is only a seed and a list of moves, and is played again to resume it. So
// changing a number here, or when or how often the dice are rolled, changes the seasons that are
// already saved. Their nights may end differently, or their files be refused as damaged. So can a
// change to the rules, the senses or the charts that these choices are made from.
import random
import ./chart { Chart }
import ./creatures { Action, fatal_bites, flash_cost }
import ./mind { Mind }
import ./percept { light_radius }
import ./sea { Cell }

const lair = Cell { column: 9, row: 6 }  // The middle of the top of the abyss.

pub type Instinct {
  dice: random.Rng,
  nerve: F64,  // How sure of danger a jellyfish has to be before it flashes. It varies by night.
}

pub fn Instinct.new(take dice: random.Rng) -> Instinct {
  nerve = 0.2 + 0.8 * dice.float()
  Instinct { dice, nerve }
}

// The action, and the instinct as it is after rolling its dice.
pub fn Instinct.choice(self, mind: Mind) -> (Action, Instinct) {
  claim mind.latest.footing.refusal(result.0) is none

  var after = self
  action: Action = match mind.role() {
    :jellyfish => if @wants_to_flash(mind) { :flash } else { after.forage(mind) }
    :hunter => after.stalk(mind)
    :squid => after.prowl(mind)
  }

  (action, after)
}

fn destination(mind: Mind, action: Action) -> Cell {
  if action is :move(to) { to } else { mind.place() }
}

// Picks the best way to move or rest. The dice settle close calls, so that it can't be predicted.
fn Instinct.best_move(edit self, mind: Mind, score: fn(Cell) -> F64, thrift: F64) -> Action {
  claim can(mind, result)

  var best = Action.rest, best_score = -F64.infinity()
  for action in mind.options() {
    if action is :graze | :flash { continue }
    cost = F64(mind.latest.footing.body.cost(action))
    total = score(destination(mind, action)) - thrift * cost + 0.05 * @dice.float()
    if total > best_score {
      best = action
      best_score = total
    }
  }

  best
}

fn can(mind: Mind, action: Action) -> Bool { mind.latest.footing.refusal(action) is none }

fn Instinct.wants_to_flash(self, mind: Mind) -> Bool {
  if not can(mind, :flash) { return false }
  if mind.latest.footing.is_being_bitten { return mind.flash_within(2) is none }

  // On mere suspicion, it keeps enough energy for one more flash.
  mind.latest.felt_ripple
    and mind.chart(:hunter).chance_within(light_radius + 1, mind.place()) > @nerve
    and mind.latest.footing.body.energy >= 2 * flash_cost
    and mind.flash_within(5) is none
}

fn Instinct.forage(edit self, mind: Mind) -> Action {
  proved require mind.role() == :jellyfish

  hunter = mind.forecast(:hunter)
  if mind.latest.footing.is_being_bitten {
    squid = mind.forecast(:squid)  // Its one hope is to draw the hunter toward the squid.
    return @best_move(mind, cell => 20.0 * squid.nearness(cell), 0.0)
  }

  // With the hunter near, it slips away from its own light, and otherwise keeps still.
  is_in_danger = mind.chart(:hunter).chance_within(light_radius, mind.place()) > 0.5
  if is_in_danger and mind.latest.flash is not none {
    return @best_move(mind, cell => -20.0 * hunter.nearness(cell), 0.0)
  }

  if is_in_danger and mind.latest.felt_ripple { return :rest }
  if can(mind, :graze) { return :graze }

  bloom = mind.blooms().max_by(cell => {
    food = F64(mind.plankton[cell.index()]) * F64(cell.layer().nourishment)
    food * (1.0 - hunter.chance_within(light_radius, cell)) / F64(2 + mind.place().distance(cell))
  }) else return :rest

  @best_move(mind, cell => -F64(cell.distance(bloom)) - 2.0 * hunter.nearness(cell), 0.0)
}

// How good a place this is from which to catch the prey, now or soon.
fn promise(prey: Chart, cell: Cell) -> F64 {
  5.0 * prey.chance_within(1, cell) + 10.0 * prey.nearness(cell)
}

// The hunter weighs the meal against the squid, and risks more when one bite would finish it.
fn Instinct.stalk(edit self, mind: Mind) -> Action {
  proved require mind.role() == :hunter

  jellyfish = mind.forecast(:jellyfish)
  squid = mind.forecast(:squid)
  greed = if mind.latest.bites == fatal_bites - 1 { 2.0 } else { 1.0 }
  @best_move(mind, cell => {
    greed * promise(jellyfish, cell)
      - 50.0 * squid.chance_within(1, cell)
      - 10.0 * squid.chance_within(3, cell)
  }, 0.3)
}

// The squid leaves the deep only for a wake that it has felt, or an alarm that it trusts.
fn Instinct.prowl(edit self, mind: Mind) -> Action {
  proved require mind.role() == :squid

  trust = mind.trust else panic("the squid has trust")
  call = trust.calls(mind.place(), mind.latest.turn).last()
  has_felt_hunter = mind.last_felt_hunter is some(turn) and mind.latest.turn - turn < 3
  is_hunter_about = call is some(alarm) and (alarm.showed_hunter or alarm.verdict == :borne_out)
  if has_felt_hunter or is_hunter_about {
    hunter = mind.forecast(:hunter)
    return @best_move(mind, cell => promise(hunter, cell), 0.1)
  }

  if call is some(alarm) {
    return @best_move(mind, cell => -F64(cell.distance(alarm.site)), 0.1)
  }

  // With nothing to chase, it lies in wait in the deep.
  is_home = mind.place().layer() == :abyss and mind.place().distance(lair) <= 3
  if is_home and @dice.chance(0.7) { return :rest }
  @best_move(mind, cell => -F64(max(cell.distance(lair), 2) + max(lair.row - cell.row, 0)), 9.0)
}
