// One creature's map of where another is likely to be. Each turn it's spread over the moves that
// the other might have made, and then cut down to those that fit what was sensed.
// Its weights steer the computer's play, so see the warning at the top of instinct.stet.
import ./creatures { Role, Wake }
import ./percept { Percept }
import ./sea { Cell }

const pull = 4.0  // How much likelier a move is for each cell that it gains on a lure.
const least_chance = 1e-300

pub type Chart {
  pub readonly subject: Role,
  chances: List<F64>,  // By `Cell.index`. They add up to 1.
}
  claim @chances.size == sea.cell_count

// One thing that the subject might have done in a turn.
pub data Step { to: Cell, wake: Wake }

// A long run of unlikely steps could round down to zero, which would rule out something possible.
fn above_zero(chance: F64) -> F64 {
  claim result > 0.0

  if chance > least_chance { chance } else { least_chance }
}

fn normalized(subject: Role, weights: [F64]) -> Chart {
  require weights.size == sea.cell_count

  claim result.subject == subject
  claim every cell: Cell { result.allows(cell) == (weights[cell.index()] > 0.0) }

  total = weights.sum()
  Chart {
    subject,
    chances: weights.map(weight => if weight > 0.0 { above_zero(weight / total) } else { 0.0 }),
  }
}

// At dusk, the subject is somewhere in its home layer, and not close to the observer.
pub fn at_dusk(subject: Role, observer: Cell) -> Chart {
  claim result.subject == subject
  claim every cell: Cell {
    result.allows(cell) == (cell.layer() == subject.home and cell.distance(observer) >= 9)
  } by {
    sea.cells_has(cell)
  }

  normalized(subject, sea.cells.map(cell => {
    is_possible =
      cell.layer() == subject.home and cell.distance(observer) >= creatures.least_starting_distance
    if is_possible { 1.0 } else { 0.0 }
  }))
}

pub fn Chart.chance(self, cell: Cell) -> F64 { @chances[cell.index()] }

// Whether the subject may be in this cell.
pub fn Chart.allows(self, cell: Cell) -> Bool { @chance(cell) > 0.0 }

pub fn Chart.chance_within(self, radius: Int, center: Cell) -> F64 {
  center.within(radius).sum(cell => @chance(cell))
}

// From near 0 if the subject is surely far from here, to 1 if it's surely here.
pub fn Chart.nearness(self, here: Cell) -> F64 {
  sea.cells.sum(cell => @chance(cell) / F64(1 + here.distance(cell)))
}

// No weight should be zero, since a player may do anything.
table habit(subject: Role, wake: Wake) -> F64 {
  :squid | :still   => 6.0
  _      | :still   => 2.0
  _      | :gentle  => 1.0
  _      | :violent => 0.06
}

// A move or a rest, with the wake that it makes, or else the jellyfish's grazing.
pub spec fn can_take(subject: Role, from: Cell, step: Step) -> Bool {
  distance = from.distance(step.to)
  (distance <= subject.speed and step.wake == creatures.wake_of_move(distance))
    or (subject == :jellyfish and step.to == from and step.wake == :gentle)
}

// Each step, with its weight. `gaps` has each cell's distance from the nearest lure.
fn steps_from(subject: Role, from: Cell, gaps: [Int]) -> List<(Step, F64)> {
  claim every step: Step {
    if can_take(subject, from, step) {
      any listed in result { listed.0 == step }
    }
  }

  var steps = from.within(subject.speed).map(to => {
    wake = creatures.wake_of_move(from.distance(to))
    gain = max(gaps[from.index()] - gaps[to.index()], 0)
    (Step { to, wake }, habit(subject, wake) * pull.powi(gain))
  })

  if subject == :jellyfish {
    grazing = if gaps[from.index()] == 0 { 10.0 } else { 0.1 }
    steps.push((Step { to: from, wake: :gentle }, grazing))
  }

  steps
}

// The chance of each cell after one more turn, with each step weighted by how well it fits.
fn Chart.spread(self, lures: [Cell], fit: fn(Step) -> F64) -> List<F64> {
  claim result.size == sea.cell_count
  claim every from: Cell {
    every step: Step {
      if @allows(from) and can_take(@subject, from, step) and fit(step) > 0.0 {
        result[step.to.index()] > 0.0
      }
    }
  } by {
    sea.cells_has(from)
  }

  gaps = sea.cells.map(cell => lures.map(lure => cell.distance(lure)).min() else 0)
  var weights = List.filled(sea.cell_count, 0.0)
  for done, from in sea.cells {
    invariant weights.size == sea.cell_count
    invariant every weight in weights { weight >= 0.0 }
    invariant every earlier in sea.cells[..done] {
      every step: Step {
        if @allows(earlier) and can_take(@subject, earlier, step) and fit(step) > 0.0 {
          weights[step.to.index()] > 0.0
        }
      }
    }

    if not @allows(from) { continue }
    steps = steps_from(@subject, from, gaps)
    share = @chance(from) / steps.sum(((_, weight)) => weight)
    spec before = weights
    for taken, (step, weight) in steps {
      invariant weights.size == sea.cell_count
      invariant every each in weights { each >= 0.0 }
      invariant every index in 0..sea.cell_count {
        if before[index] > 0.0 { weights[index] > 0.0 }
      }

      invariant every listed in steps[..taken] {
        if fit(listed.0) > 0.0 { weights[listed.0.to.index()] > 0.0 }
      }

      fitness = fit(step)
      if fitness > 0.0 {
        weights[step.to.index()] += above_zero(share * weight * fitness)
      }
    }
  }

  weights
}

// Where the subject will be after the next turn, if it's drawn to these cells.
pub fn Chart.forecast(self, lures: [Cell]) -> Chart {
  claim every from: Cell {
    every step: Step {
      if @allows(from) and can_take(@subject, from, step) { result.allows(step.to) }
    }
  }

  normalized(@subject, @spread(lures, _ => 1.0))
}

pub fn Step.fits_contact(self, subject: Role, seen: Percept) -> Bool {
  percept.contact(seen.role(), seen.place(), seen.flash, @to, @wake) == seen.contacts.of(subject)
}

pub fn Step.ripples(self, seen: Percept) -> Bool {
  percept.is_ripple(seen.role(), seen.place(), seen.flash, @to, @wake)
}

// The chart allows the subject to have taken this step, and the step fits what was sensed of it.
pub spec fn Chart.admits(self, from: Cell, step: Step, seen: Percept) -> Bool {
  @allows(from) and can_take(@subject, from, step) and step.fits_contact(@subject, seen)
}

// The chance that the subject would have made a ripple in this turn.
pub fn Chart.chance_of_ripple(self, seen: Percept, lures: [Cell]) -> F64 {
  claim every from: Cell {
    every step: Step {
      if @admits(from, step, seen) and step.ripples(seen) { result > 0.0 }
    }
  }

  rippling = @spread(lures, step => if step.fits_contact(@subject, seen) and step.ripples(seen) {
    1.0
  } else {
    0.0
  })

  if not rippling.any(weight => weight > 0.0) { return 0.0 }
  fitting = @spread(lures, step => if step.fits_contact(@subject, seen) { 1.0 } else { 0.0 })
  above_zero(rippling.sum() / fitting.sum())
}

// The chart after the turn that was just sensed. If a ripple was felt, `alibi` is the chance that
// the third creature made it.
pub fn Chart.after(self, seen: Percept, lures: [Cell], alibi: F64) -> Chart {
  claim result.subject == @subject
  claim every from: Cell {
    every step: Step {
      if @admits(from, step, seen)
          and (step.ripples(seen) == seen.felt_ripple or (seen.felt_ripple and alibi > 0.0)) {
        result.allows(step.to)
      }
    }
  }

  normalized(@subject, @spread(lures, step => {
    if not step.fits_contact(@subject, seen) { return 0.0 }
    match (seen.felt_ripple, step.ripples(seen)) {
      (true, false) => alibi
      (false, true) => 0.0
      (true, true) | (false, false) => 1.0
    }
  }))
}

// Makes the cells around a site this many times as likely.
pub fn Chart.favoring(self, site: Cell, radius: Int, factor: F64) -> Chart {
  claim result.subject == @subject
  claim every cell: Cell { result.allows(cell) == @allows(cell) } by { sea.cells_has(cell) }

  normalized(@subject, sea.cells.map(cell => {
    is_favored = @allows(cell) and site.distance(cell) <= radius
    if is_favored { above_zero(@chance(cell) * factor) } else { @chance(cell) }
  }))
}
