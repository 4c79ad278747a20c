// All that one creature knows. A mind is built from its own percepts, and never sees the world.
import ./chart { Chart, Step }
import ./creatures { Role, Trio }
import ./percept { Percept }
import ./sea { Cell, Turn }
import ./trust { Trust }

const turns_of_interest = 4  // How long a flash is expected to draw the predators.
const alarm_radius = 5       // How far from a flash the cause of the alarm might be.

pub data Flash { turn: Turn, site: Cell }

pub type Mind {
  pub readonly latest: Percept,
  pub readonly charts: List<Chart>,  // One for each of the other two creatures.
  pub readonly plankton: List<Int>,  // Mouthfuls as last seen, by `Cell.index`.
  pub readonly last_flash: Flash? = none,
  pub readonly last_felt_hunter: Turn? = none,
  pub readonly trust: Trust?,               // Only the squid has any.
  pub readonly trust_at_dusk: trust.Level,  // Everyone is told this.
}
  claim @charts.size == 2 and @charts[0].subject != @charts[1].subject
  claim every held in @charts { held.subject != @latest.footing.role }
  claim @plankton.size == sea.cell_count
  claim (@trust is not none) == (@latest.footing.role == :squid)

// Neither chart rules out these places.
pub spec fn Mind.allows(self, places: Trio<Cell>) -> Bool {
  every held in @charts { held.allows(places.of(held.subject)) }
}

// The mind remembers the mouthfuls that the percept shows in this cell.
pub spec fn Mind.has_noted(self, seen: Percept, cell: Cell) -> Bool {
  any shown in seen.plankton { shown.0 == cell and shown.1 == @plankton[cell.index()] }
}

pub fn at_dusk(seen: Percept, trust_level: trust.Level) -> Mind {
  claim result.latest == seen and result.trust_at_dusk == trust_level and result.last_flash is none
  claim if result.trust is some(held) { held.level == trust_level and held.alarms.is_empty() }
  claim every held in result.charts {
    every cell: Cell {
      held.allows(cell) == (cell.layer() == held.subject.home and cell.distance(seen.place()) >= 9)
    }
  }

  claim every shown in seen.plankton { result.has_noted(seen, shown.0) }

  var mind = Mind {
    latest: seen,
    charts: seen.role().others().map(other => chart.at_dusk(other, seen.place())),
    plankton: List.filled(sea.cell_count, 0),
    trust: if seen.role() == :squid { Trust.new(trust_level) } else { none },
    trust_at_dusk: trust_level,
  }

  mind.note_plankton(seen)
  mind
}

pub fn Mind.role(self) -> Role { @latest.role() }

pub fn Mind.place(self) -> Cell { @latest.place() }

// The squid's trust, as this creature last knew it. Only the squid follows it through the night,
// since a change would tell the others where the squid is, and what it has found.
pub fn Mind.known_trust(self) -> trust.Level { @trust?.level else @trust_at_dusk }

// Whether the squid's trust may have changed since dusk without this creature knowing. That takes a
// flash, and never applies to the squid.
pub fn Mind.is_unsure_of_trust(self) -> Bool { @trust is none and @last_flash is not none }

pub fn Mind.chart(self, subject: Role) -> read Chart {
  @charts.first_where(each => each.subject == subject) else panic("nobody charts itself")
}

pub fn Mind.blooms(self) -> List<Cell> { sea.cells.filter(cell => @plankton[cell.index()] > 0) }

// The site of the latest flash, if it was in the last few turns.
pub fn Mind.flash_within(self, turns: Int) -> Cell? {
  flash = try @last_flash
  if @latest.turn - flash.turn < turns { flash.site } else { none }
}

// The cells that this mind expects another creature to head for.
fn Mind.lures(self, subject: Role) -> List<Cell> {
  if subject != :jellyfish and @flash_within(turns_of_interest) is some(site) { return [site] }
  if subject == :squid { subject.home.cells() } else { @blooms() }
}

pub fn Mind.forecast(self, subject: Role) -> Chart {
  proved require subject != @role()

  claim never panics

  @chart(subject).forecast(@lures(subject))
}

fn Mind.note_plankton(edit self, seen: Percept) {
  claim every shown in seen.plankton { @has_noted(seen, shown.0) }

  for (cell, mouthfuls) in seen.plankton { @plankton[cell.index()] = mouthfuls }
}

// The other two could have taken these steps from these places, and that would have felt like this.
pub spec fn Mind.admits(self, from: Trio<Cell>, steps: Trio<Step>, seen: Percept) -> Bool {
  (first, second) = (@charts[0].subject, @charts[1].subject)
  @charts[0].admits(from.of(first), steps.of(first), seen)
    and @charts[1].admits(from.of(second), steps.of(second), seen)
    and seen.felt_ripple == (steps.of(first).ripples(seen) or steps.of(second).ripples(seen))
}

fn Mind.chart_after(self, before: Chart, seen: Percept) -> Chart {
  claim result.subject == before.subject
  claim every from: Trio<Cell> {
    every steps: Trio<Step> {
      if (identical(before, @charts[0]) or identical(before, @charts[1]))
          and @admits(from, steps, seen) {
        result.allows(steps.of(before.subject).to)
      }
    }
  }

  third =
    @charts.first_where(each => each.subject != before.subject) else panic("there are two charts")
  alibi = if seen.felt_ripple { third.chance_of_ripple(seen, @lures(third.subject)) } else { 0.0 }
  after = before.after(seen, @lures(before.subject), alibi)

  // As far as the squid trusts an alarm, it supposes that the hunter is just beyond the light.
  if before.subject == :hunter and @trust is some(held) and seen.flash is some(site) {
    return after.favoring(site, alarm_radius, F64(1 + held.level))
  }

  after
}

pub fn Mind.learn(edit self, seen: Percept) {
  require seen.role() == @role()

  claim never panics
  claim @latest == seen and @trust_at_dusk == old @trust_at_dusk
  claim (@last_flash is none) == (old @last_flash is none and seen.flash is none)
  claim if old @trust is some(held) { @trust == held.having_learned(seen) }
  claim every from: Trio<Cell> {
    every steps: Trio<Step> {
      if (old self).admits(from, steps, seen) {
        every held in @charts { held.allows(steps.of(held.subject).to) }
      }
    }
  }

  claim every shown in seen.plankton { @has_noted(seen, shown.0) }

  @charts = @charts.map(before => @chart_after(before, seen))
  @note_plankton(seen)
  if seen.flash is some(site) { @last_flash = Flash { turn: seen.turn, site } }
  if seen.contacts.hunter is :toward(_) { @last_felt_hunter = seen.turn }
  if edit @trust is some(held) { held.learn(seen) }
  @latest = seen
}

// Lets claims name what `learn` does.
pub fn Mind.having_learned(self, seen: Percept) -> Mind {
  var after = self
  after.learn(seen)
  after
}

// Every action that the creature may take now.
pub fn Mind.options(self) -> List<creatures.Action> {
  claim every action in result { @latest.footing.refusal(action) is none }

  moves: List<creatures.Action> = @place().within(@role().speed).map(to => :move(to))
  (moves + [:rest, :graze, :flash]).filter(action => @latest.footing.refusal(action) is none)
}
