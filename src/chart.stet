// One creature's map of where another is likely to be. Each turn it's spread over the moves that
// the other might have made, and then cut down to those that fit what was sensed.
import ./creatures { Role, Wake }
import ./percept { Percept }
import ./sea { Cell }

const pull = 4.0  // How much likelier a move is for each cell that it gains on a lure.

pub type Chart {
  pub readonly subject: Role,
  chances: List<F64>,  // By `Cell.index`. They add up to 1.
}

// One thing that the subject might have done in a turn.
data Step { to: Cell, wake: Wake, weight: F64 }

fn normalized(subject: Role, weights: [F64]) -> Chart {
  total = weights.sum()
  if not (total > 0.0) {
    panic("a chart has ruled out every cell, and so the true one")
  }

  Chart { subject, chances: weights.map(weight => weight / total) }
}

// At dusk, the subject is somewhere in its home layer, and not close to the observer.
pub fn at_dusk(subject: Role, observer: Cell) -> Chart {
  normalized(subject, sea.cells.map(cell => {
    is_possible =
      cell.layer() == subject.home and cell.distance(observer) >= creatures.least_starting_distance
    if is_possible { 1.0 } else { 0.0 }
  }))
}

pub fn Chart.chance(self, cell: Cell) -> F64 { @chances[cell.index()] }

pub fn Chart.chance_within(self, radius: Int, center: Cell) -> F64 {
  center.within(radius).sum(cell => @chance(cell))
}

pub fn Chart.likeliest(self) -> Cell {
  sea.cells.max_by(cell => @chance(cell)) else panic("the sea has cells")
}

// From near 0 if the subject is surely far from here, to 1 if it's surely here.
pub fn Chart.nearness(self, here: Cell) -> F64 {
  sea.cells.sum(cell => @chance(cell) / F64(1 + here.distance(cell)))
}

// No weight may be zero, or a chart could rule out something that a player really does.
table habit(subject: Role, wake: Wake) -> F64 {
  :squid | :still   => 6.0
  _      | :still   => 2.0
  _      | :gentle  => 1.0
  _      | :violent => 0.06
}

// `gaps` has each cell's distance from the nearest lure.
fn steps_from(subject: Role, from: Cell, gaps: [Int]) -> List<Step> {
  var steps = from.within(subject.speed).map(to => {
    wake = creatures.wake_of_move(from.distance(to))
    gain = max(gaps[from.index()] - gaps[to.index()], 0)
    Step { to, wake, weight: habit(subject, wake) * pull.powi(gain) }
  })

  if subject == :jellyfish {
    grazing = if gaps[from.index()] == 0 { 10.0 } else { 0.1 }
    steps.push(Step { to: from, wake: :gentle, weight: grazing })
  }

  steps
}

// The chance of each cell after one more turn, with each step weighted by how well it fits.
fn Chart.spread(self, lures: [Cell], fit: fn(Step) -> F64) -> List<F64> {
  gaps = sea.cells.map(cell => lures.map(lure => cell.distance(lure)).min() else 0)
  var weights = List.filled(sea.cell_count, 0.0)
  for from in sea.cells {
    if @chance(from) == 0.0 { continue }
    steps = steps_from(@subject, from, gaps)
    share = @chance(from) / steps.sum(step => step.weight)
    for step in steps { weights[step.to.index()] += share * step.weight * fit(step) }
  }

  weights
}

// Where the subject will be after the next turn, if it's drawn to these cells.
pub fn Chart.forecast(self, lures: [Cell]) -> Chart {
  normalized(@subject, @spread(lures, _ => 1.0))
}

fn Step.fits_contact(self, subject: Role, seen: Percept) -> Bool {
  percept.contact(seen.role(), seen.place(), seen.flash, @to, @wake) == seen.contacts.of(subject)
}

fn Step.ripples(self, seen: Percept) -> Bool {
  percept.is_ripple(seen.role(), seen.place(), seen.flash, @to, @wake)
}

// The chance that the subject would have made a ripple in this turn.
pub fn Chart.chance_of_ripple(self, seen: Percept, lures: [Cell]) -> F64 {
  rippling = @spread(lures, step => if step.fits_contact(@subject, seen) and step.ripples(seen) {
    1.0
  } else {
    0.0
  })

  fitting = @spread(lures, step => if step.fits_contact(@subject, seen) { 1.0 } else { 0.0 })
  rippling.sum() / fitting.sum()
}

// The chart after the turn that was just sensed. If a ripple was felt, `alibi` is the chance that
// the third creature made it.
pub fn Chart.after(self, seen: Percept, lures: [Cell], alibi: F64) -> Chart {
  normalized(@subject, @spread(lures, step => {
    if not step.fits_contact(@subject, seen) { return 0.0 }
    match (seen.felt_ripple, step.ripples(seen)) {
      (true, false) => alibi
      (false, true) => 0.0
      (true, true) | (false, false) => 1.0
    }
  }))
}

// Makes the cells around a site this many times as likely.
pub fn Chart.favoring(self, site: Cell, radius: Int, factor: F64) -> Chart {
  normalized(
    @subject,
    sea.cells.map(cell => @chance(cell) * if site.distance(cell) <= radius { factor } else { 1.0 }),
  )
}
