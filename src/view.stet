// What the player is shown during a night. It's made from their creature's mind alone.
import ./creatures { Role, fatal_bites, trio }
import ./mind { Mind }
import ./night { Night }
import ./percept { touch_radius }
import ./picture { Panel }
import ./sea
import ./trust

pub fn maps(mind: Mind) -> Text {
  panels = mind.charts.map(chart => Panel { title: "Where the {chart.subject.name} may be", chart })
  known = trio(role => if mind.latest.contacts.of(role) is :at(cell) { cell } else { none })
  picture.draw(mind, panels, known)
}

pub fn status(mind: Mind) -> Text {
  claim result.ends_with(
    if mind.is_unsure_of_trust() {
      "trust was {mind.known_trust()}/5"
    } else {
      "trust {mind.known_trust()}/5"
    }
  )

  seen = mind.latest
  var parts: List<Text> = [
    "Turn {seen.turn + 1} of {sea.dawn}",
    "you are at {mind.place().name()}",
    "energy {seen.footing.body.energy}/{mind.role().full_energy}",
  ]

  if seen.bites is some(bites) { parts.push("bites {bites}/{fatal_bites}") }
  label = if mind.is_unsure_of_trust() { "trust was" } else { "trust" }
  parts.push("{label} {mind.known_trust()}/{trust.highest}")
  parts.join("  |  ")
}

// A status line that gives the squid's trust with no "was" gives it as it really is. The other two
// have "was", and dusk's figure, just when there has been a flash, which everyone sees.
pub proof fn the_status_line_is_true_of_the_squid(played: Night, role: Role) {
  claim status(played.now.minds.of(role)).ends_with(
    if role != :squid and played.has_had_flash() {
      "trust was {played.frame(0).trust().level}/5"
    } else {
      "trust {played.now.trust().level}/5"
    }
  )
}

pub fn screen(mind: Mind) -> Text { "{maps(mind)}\n\n{status(mind)}" }

fn contact_news(mind: Mind, other: Role) -> Text? {
  match mind.latest.contacts.of(other) {
    :nothing => none
    :toward(bearing) => "You feel the {other.name} moving, {bearing.phrase}."
    :at(cell) => if cell.distance(mind.place()) <= touch_radius {
      "The {other.name} is upon you, at {cell.name()}!"
    } else {
      "The light shows the {other.name} at {cell.name()}."
    }
  }
}

// A hunter that keeps still can be two cells away unfelt, so these only say what the squid senses.
table verdict_news(verdict: trust.Verdict) -> Str {
  :borne_out   => "was true: you sense the hunter."
  :missed      => "was honest, but you sense no hunter there now."
  :false_alarm => "was false: it showed no hunter, and you sense none there."
  :unobserved  => "has gone cold. You'll never know."
}

// The alarms that the squid has judged between these two minds.
fn alarm_news(before: Mind, now: Mind) -> List<Text> {
  earlier = before.trust else return []
  held = now.trust else return []
  held.alarms.filter(alarm => not earlier.alarms.has(alarm)).filter_map(alarm => {
    "The alarm at {alarm.site.name()} {verdict_news(try alarm.verdict)}"
  })
}

// What the latest turn felt like.
pub fn news(before: Mind, now: Mind) -> Text {
  seen = now.latest
  var lines = List<Text>()
  if seen.flash is some(site) {
    lines.push(
      if now.role() == :jellyfish {
        "You blaze with blue light!"
      } else {
        "A wheel of blue light bursts out at {site.name()}!"
      }
    )
    if seen.contacts.hunter == :nothing { lines.push("There's no hunter in the light.") }
  }

  lines.append(now.role().others().filter_map(other => contact_news(now, other)))
  if seen.felt_ripple {
    lines.push("A ripple passes through you. Something is moving out there.")
  }

  if seen.bites != before.latest.bites {
    lines.push(if now.role() == :jellyfish { "Teeth tear into you!" } else { "You bite!" })
  }

  lines.append(alarm_news(before, now))
  if lines.is_empty() { lines.push("The water is still.") }
  if now.role() == :jellyfish and seen.footing.is_on_plankton {
    mouthfuls = now.plankton[now.place().index()].with_noun("mouthful", "mouthfuls")
    lines.push("There's plankton here: {mouthfuls}, worth {now.place().layer().nourishment} each.")
  }

  lines.join("\n")
}

pub fn turn(before: Mind, now: Mind) -> Text { "\n{screen(now)}\n{news(before, now)}" }
