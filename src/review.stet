// What's revealed once a night is over.
import ./creatures { Role, trio }
import ./night { Frame, Night }
import ./picture { Panel }
import ./sea { Cell }
import ./trust { Alarm, Verdict }
import ./world { Ending }

table story(ending: Ending) -> Str {
  :hunter_eaten    => "Arms close out of the dark. The squid has the hunter, and the jellyfish is safe."
  :jellyfish_eaten => "The last light goes out. The hunter has eaten the jellyfish."
  :jellyfish_full  => "The jellyfish has grazed its fill, and drifts away. The others go hungry."
  :dawn            => "Dawn comes, and all three sink away hungry."
}

pub fn outcome(ending: Ending, player: Role) -> Text {
  result = if ending.winners.has(player) {
    "You win!"
  } else if ending.winners.is_empty() {
    "Nobody wins."
  } else {
    "You lose."
  }

  "{story(ending)}\n{result}"
}

fn percent(chance: F64) -> Text {
  if chance < 0.005 { "<1%" } else { "{(100.0 * chance).round()}%" }
}

// What a creature did in the turn that led to this frame.
fn deed(frame: Frame, role: Role) -> Text {
  place = frame.truth.place(role).name()
  match frame.actions.of(role) {
    :rest => "waits at {place}"
    :graze => "grazes at {place}"
    :flash => "FLASHES at {place}"
    :move(_) => if frame.truth.wakes.of(role) == :violent {
      "dashes to {place}"
    } else {
      "swims to {place}"
    }
  }
}

// All six charts as they stood after a turn, with everyone's true position on top.
pub fn maps(night: Night, turn: Int) -> Text {
  frame = night.frame(turn)
  places: creatures.Trio<Cell?> = trio(role => some(frame.truth.place(role)))
  sections = Role.all.map(role => {
    mind = frame.minds.of(role)
    panels = mind.charts.map(chart => {
      accuracy = percent(chart.chance(frame.truth.place(chart.subject)))
      Panel { title: "Its map of the {chart.subject.name} ({accuracy})", chart }
    })

    energy = frame.truth.bodies.of(role).energy
    "The {role.name} {deed(frame, role)}, with {energy} energy.\n{picture.draw(mind, panels, places)}"
  })

  moment = if turn == 0 { "At dusk" } else { "After turn {turn}" }
  "{sections.join("\n\n")}\n\n{moment}: letters are the truth, and (%) is what a map gave the true cell."
}

fn log_line(turn: Str, deeds: [Text], bites: Str, trust_level: Str) -> Text {
  "{turn.pad_start(4)}  {deeds.map(text => text.pad_end(16)).join("")}{bites.pad_end(7)}{trust_level}"
}

// The whole night, a line to a turn.
pub fn log(night: Night) -> Text {
  var lines: List<Text> = [log_line("turn", Role.all.map(role => "{role.name}"), "bites", "trust")]
  for turn in 1..=night.past.size {
    frame = night.frame(turn)
    deeds = Role.all.map(role => deed(frame, role))
    lines.push(log_line("{turn}", deeds, "{frame.truth.bites}", "{frame.trust().level}"))
  }

  lines.join("\n")
}

table finding(verdict: Verdict) -> Str {
  :borne_out   => "The squid came, and found the hunter."
  :missed      => "The squid came, but missed it."
  :false_alarm => "The squid came for nothing."
  :unobserved  => "The squid never found out."
}

fn alarm_line(alarm: Alarm) -> Text {
  shown = if alarm.showed_hunter { "the hunter" } else { "no hunter" }
  ending = alarm.verdict.map(verdict => finding(verdict)) else "The night ended first."
  "Turn {alarm.turn}: a flash at {alarm.site.name()} showed {shown}. {ending}"
}

// Each alarm, and what it did to the squid's trust.
pub fn alarms(night: Night) -> Text {
  held = night.now.trust()
  first = night.frame(0).trust().level
  lines = if held.alarms.is_empty() {
    ["The jellyfish never raised the alarm."]
  } else {
    held.alarms.map(alarm => alarm_line(alarm))
  }

  change = if held.level == first { "stayed at" } else { "went from {first} to" }
  "{lines.join("\n")}\nThe squid's trust {change} {held.level} out of {trust.highest}."
}

// What's shown as the dark lifts.
pub fn summary(night: Night, last_words: Str) -> Text {
  "\n{maps(night, night.past.size)}\n\n{alarms(night)}\n\n{last_words}"
}
