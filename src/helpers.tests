import random
import ./creatures { Action, Body, Role, Trio, trio }
import ./mind { Mind }
import ./sea { Cell }
import ./senses
import ./session { Session }
import ./trust
import ./world { World }

pub fn at(name: Str) -> Cell { sea.parse_cell(name) else panic("not the name of a cell") }

pub fn to(name: Str) -> Action { :move(at(name)) }

// A sea at dusk, with the creatures in these cells and no plankton.
pub fn staged(jellyfish: Str, hunter: Str, squid: Str) -> World {
  places = Trio { jellyfish: at(jellyfish), hunter: at(hunter), squid: at(squid) }
  World {
    bodies: trio(role => Body { place: places.of(role), energy: role.first_energy }),
    plankton: [0; sea.cell_count],
  }
}

// One turn's actions. Whoever isn't named rests.
pub fn acts(
  jellyfish: Action = :rest,
  hunter: Action = :rest,
  squid: Action = :rest,
) -> Trio<Action> {
  Trio { jellyfish, hunter, squid }
}

// Any one of the actions that the rules allow.
pub fn random_act(now: World, role: Role, edit rng: random.Rng) -> Action {
  moves: List<Action> = now.place(role).within(role.speed).map(cell => :move(cell))
  allowed =
    (moves + [:rest, :graze, :flash]).filter(action => now.footing(role).refusal(action) is none)
  rng.choice(allowed) else panic("resting is allowed")
}

pub fn random_acts(now: World, edit rng: random.Rng) -> Trio<Action> {
  trio(role => random_act(now, role, edit rng))
}

// The mind that a creature has after these turns.
pub fn staged_mind(
  role: Role,
  start: World,
  turns: [Trio<Action>],
  trust_level: trust.Level = 3,
) -> Mind {
  var known = mind.at_dusk(senses.perceive(start, role), trust_level), now = start
  for actions in turns {
    now = now.after(actions)
    known.learn(senses.perceive(now, role))
  }

  known
}

// A session that has been given this answer to its first question, which is for a role.
pub fn playing(role: Str, seed: Int = 1) -> Session {
  var played = Session.new(seed)
  _ = played.respond(role)
  played
}

// Types these lines, and returns the answer to the last.
pub fn say(edit played: Session, lines: [Str]) -> Text {
  var answer = ""
  for line in lines { answer = played.respond(line) }
  answer
}

// The season as it would be if it were stopped now and resumed, and what it would show first.
pub fn resumed(played: Session) -> (Session, Text) {
  session.resume(played.history() else panic("no season has begun")) else panic("it doesn't resume")
}
