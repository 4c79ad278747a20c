// One game, from dusk to its ending. It passes each mind its own percepts, and keeps every turn.
import random
import ./creatures { Action, Role, Trio, trio }
import ./instinct { Instinct }
import ./mind { Mind }
import ./senses
import ./trust
import ./world { Ending, World }

// The truth after a turn, and what each creature made of it. At dusk, everyone is resting.
pub data Frame { actions: Trio<Action>, truth: World, minds: Trio<Mind> }

pub fn Frame.trust(self) -> read trust.Trust {
  @minds.squid.trust else panic("the squid has trust")
}

pub type Night {
  pub readonly past: List<Frame> = [],
  pub readonly now: Frame,
  instincts: Trio<Instinct>,
}

pub fn at_dusk(edit rng: random.Rng, trust_level: trust.Level) -> Night {
  truth = world.at_dusk(edit rng)
  minds = trio(role => mind.at_dusk(senses.perceive(truth, role), trust_level))
  Night {
    now: Frame { actions: trio(_ => Action.rest), truth, minds },
    instincts: trio(_ => Instinct.new(random.new(rng.next()))),
  }
}

pub fn Night.ending(self) -> Ending? { @now.truth.ending() }

pub fn Night.frame(self, turn: Int) -> read Frame {
  if turn == @past.size { @now } else { @past[turn] }
}

// What the computer would do in this role.
pub fn Night.choose(edit self, role: Role) -> Action {
  @instincts.of(role).choose(@now.minds.of(role))
}

fn Night.advance(edit self, actions: Trio<Action>) {
  truth = @now.truth.after(actions)
  var minds = @now.minds
  for role in Role.all { minds.of(role).learn(senses.perceive(truth, role)) }
  @past.push(replace(edit @now, Frame { actions, truth, minds }))
}

// Plays a turn in which `player` takes this action, and the computer plays the other two.
pub fn Night.play(edit self, player: Role, action: Action) {
  actions = trio(role => if role == player { action } else { @choose(role) })
  @advance(actions)
}
