// One game, from dusk to its ending. It passes each mind its own percepts, and keeps every turn.
import random
import ./chart { Step }
import ./creatures { Action, Role, Trio, Wounds, trio }
import ./instinct { Instinct }
import ./mind { Mind }
import ./percept
import ./sea { Cell }
import ./senses
import ./trust
import ./world { Ending, World }

// The truth after a turn, and what each creature made of it. At dusk, everyone is resting.
pub data Frame { actions: Trio<Action>, truth: World, minds: Trio<Mind> }

pub fn Frame.trust(self) -> read trust.Trust {
  @minds.squid.trust else panic("the squid has trust")
}

// The creature has sensed this very sea, and neither of its charts rules out the truth. Wherever
// there's light, the plankton that it remembers is what's really there.
pub spec fn is_faithful(known: Mind, truth: World, role: Role) -> Bool {
  known.latest == senses.perceive(truth, role)
    and known.allows(truth.places())
    and every cell: Cell {
      if truth.flash is some(site) and site.distance(cell) <= 3 {
        known.plankton[cell.index()] == truth.plankton[cell.index()]
      }
    }
}

pub spec fn Frame.is_faithful(self) -> Bool {
  every role: Role { is_faithful(@minds.of(role), @truth, role) }
}

// There was such a flash, and the squid knows truly whether the hunter was in its light.
pub spec fn is_real(alarm: trust.Alarm, truth: World) -> Bool {
  truth.flash == alarm.site
    and alarm.showed_hunter == (alarm.site.distance(truth.place(:hunter)) <= 3)
}

pub type Night {
  pub readonly past: List<Frame> = [],
  pub readonly now: Frame,
  instincts: Trio<Instinct>,
}
  claim @now.is_faithful() and @now.truth.turn == @past.size
  claim every turn, frame in @past { frame.is_faithful() and frame.truth.turn == turn }
  claim every alarm in @now.trust().alarms {
    0 <= alarm.turn <= @past.size and is_real(alarm, @frame(alarm.turn).truth)
  }

  // The squid knows its trust as it is now, and the other two as it was at dusk.
  claim every role: Role {
    @now.minds.of(role).known_trust()
      == if role == :squid { @now.trust().level } else { @frame(0).trust().level }
  }

  // Everyone knows whether there has been a flash, and until there is, trust stays as it was.
  claim every role: Role {
    (@now.minds.of(role).last_flash is not none) == @has_had_flash()
  }
  claim @has_had_flash() or @now.trust().level == @frame(0).trust().level

pub spec fn Night.has_had_flash(self) -> Bool {
  @now.truth.flash is not none or any frame in @past { frame.truth.flash is not none }
}

fn mind_at_dusk(truth: World, role: Role, trust_level: trust.Level) -> Mind {
  claim if world.are_starting_places(truth.places()) and truth.flash is none {
    is_faithful(result, truth, role)
  }

  mind.at_dusk(senses.perceive(truth, role), trust_level)
}

// A night that begins in this sea. The creatures' dice are drawn from `rng`.
fn at_dusk_in(truth: World, edit rng: random.Rng, trust_level: trust.Level) -> Night {
  proved require world.are_starting_places(truth.places())
  proved require truth.turn == 0 and truth.flash is none

  claim result.now.truth == truth
  claim every role: Role {
    identical(result.now.minds.of(role), mind.at_dusk(senses.perceive(truth, role), trust_level))
  }

  minds = trio(role => mind_at_dusk(truth, role, trust_level))
  Night {
    now: Frame { actions: trio(_ => Action.rest), truth, minds },
    instincts: trio(_ => Instinct.new(random.new(rng.next()))),
  }
}

pub fn at_dusk(edit rng: random.Rng, trust_level: trust.Level, wounds: Wounds = 0) -> Night {
  claim result.ending() is none
  claim result.now.trust().level == trust_level and result.now.truth.bites == wounds
  claim every role: Role {
    identical(
      result.now.minds.of(role),
      mind.at_dusk(senses.perceive(result.now.truth, role), trust_level),
    )
  }

  truth = World { ..world.at_dusk(edit rng), bites: wounds }
  at_dusk_in(truth, edit rng, trust_level)
}

// Lets claims name what `at_dusk` returns, and the generator that it leaves.
pub fn drawn_from(
  rng: random.Rng,
  trust_level: trust.Level,
  wounds: Wounds,
) -> (Night, random.Rng) {
  var after = rng
  drawn = at_dusk(edit after, trust_level, wounds)
  (drawn, after)
}

pub fn first(edit rng: random.Rng) -> Night { at_dusk(edit rng, trust.first_level) }

pub fn Night.ending(self) -> Ending? { @now.truth.ending() }

// The bites that the jellyfish takes into a season's next night.
fn Night.wounds(self) -> Wounds {
  if @ending() == :jellyfish_eaten { 0 } else { @now.truth.bites / 2 }
}

// The night after this one. The squid keeps its trust, and in a season the jellyfish its wounds.
pub fn Night.next(self, edit rng: random.Rng, is_season: Bool) -> Night {
  at_dusk(edit rng, @now.trust().level, if is_season { @wounds() } else { 0 })
}

pub fn Night.frame(self, turn: Int) -> read Frame {
  if turn == @past.size { @now } else { @past[turn] }
}

// What the computer would do in this role.
pub fn Night.choose(edit self, role: Role) -> Action {
  claim never panics
  claim @now.truth.footing(role).refusal(result) is none
  claim identical(@now, old @now) and identical(@past, old @past)
  claim identical(
    (result, @instincts.of(role)),
    (old @instincts).of(role).choice(@now.minds.of(role)),
  )
  claim every other: Role {
    other == role or identical(@instincts.of(other), (old @instincts).of(other))
  }

  (action, after) = @instincts.of(role).choice(@now.minds.of(role))
  @instincts.of(role) = after
  action
}

// What a creature knows after the turn that led to this sea.
fn mind_after(before: Mind, truth: World, role: Role) -> Mind {
  claim every earlier: World {
    if is_faithful(before, earlier, role) and follows(earlier, truth) {
      is_faithful(result, truth, role)
    }
  } by {
    real_steps_are_admitted(before, earlier, truth, role)
  }

  claim if before.trust is some(held) {
    result.trust == held.having_learned(senses.perceive(truth, role))
  }

  claim (result.last_flash is none) == (before.last_flash is none and truth.flash is none)
  claim identical(result, before.having_learned(senses.perceive(truth, role)))

  before.having_learned(senses.perceive(truth, role))
}

spec fn steps_into(truth: World) -> Trio<Step> {
  Trio {
    jellyfish: Step { to: truth.place(:jellyfish), wake: truth.wakes.jellyfish },
    hunter: Step { to: truth.place(:hunter), wake: truth.wakes.hunter },
    squid: Step { to: truth.place(:squid), wake: truth.wakes.squid },
  }
}

spec fn follows(earlier: World, truth: World) -> Bool {
  every role: Role {
    chart.can_take(role, earlier.place(role), steps_into(truth).of(role))
  }
}

proof fn real_steps_are_admitted(known: Mind, earlier: World, truth: World, role: Role) {
  claim if is_faithful(known, earlier, role) and follows(earlier, truth) {
    known.admits(earlier.places(), steps_into(truth), senses.perceive(truth, role))
  }
}

// There was a flash in this turn, at most five turns ago, and the squid is now this close to it.
spec fn Night.is_squid_near_flash(self, turn: Int, distance: Int) -> Bool {
  0 <= turn <= @past.size <= turn + 5
    and @frame(turn).truth.flash is some(site)
    and @now.truth.place(:squid).distance(site) <= distance
}

fn Night.advance(edit self, actions: Trio<Action>) {
  proved require @now.truth.allows(actions)

  claim never panics

  // The frame that the choices were made from is kept as it was, and so are all before it.
  claim identical(@past, old @past + [old @now])

  // The sea moves only by the rules, and by the actions that are recorded.
  claim @now.truth == (old @now.truth).after(actions) and @now.actions == actions

  claim every role: Role {
    identical(
      @now.minds.of(role),
      (old @now).minds.of(role).having_learned(senses.perceive(@now.truth, role)),
    )
  }

  // The squid's trust moves only by what it senses.
  claim @now.trust() == (old @now).trust().having_learned(senses.perceive(@now.truth, :squid))

  // It rises only if the squid is really at the scene of a recent flash, and senses the hunter.
  claim if @now.trust().level > (old @now).trust().level {
    senses.perceive(@now.truth, :squid).contacts.hunter != :nothing
      and any turn in 0..=@past.size { @is_squid_near_flash(turn, 3) }
  }

  // An honest alarm never lowers it. That takes a flash whose light really had no hunter in it.
  claim if @now.trust().level < (old @now).trust().level {
    any turn in 0..=@past.size {
      @is_squid_near_flash(turn, 1)
        and not percept.is_lit(@frame(turn).truth.flash, @frame(turn).truth.place(:hunter))
    }
  }

  truth = @now.truth.after(actions)
  prove follows(@now.truth, truth)
  minds = trio(role => mind_after(@now.minds.of(role), truth, role))
  @past.push(replace(edit @now, Frame { actions, truth, minds }))
  spec seen = senses.perceive(truth, :squid)
  prove @now.trust() == (old @now).trust().having_learned(seen)
  prove every alarm in @now.trust().alarms {
    (if trust.is_at_hand(alarm, seen, 3) { @is_squid_near_flash(alarm.turn, 3) })
      and (if trust.is_at_hand(alarm, seen, 1) { @is_squid_near_flash(alarm.turn, 1) })
  }
}

pub spec fn Night.accepts(self, player: Role, action: Action) -> Bool {
  @ending() is none and @now.truth.footing(player).refusal(action) is none
}

// Plays a turn in which `player` takes this action, and the computer plays the other two.
pub fn Night.play(edit self, player: Role, action: Action) {
  proved require @accepts(player, action)

  claim never panics
  claim identical(@past, old @past + [old @now]) and @now.actions.of(player) == action

  // The computer chooses from a creature's own mind and dice, and a mind learns only its own
  // percept.
  claim identical(@instincts.of(player), (old @instincts).of(player))
  claim every role: Role {
    role == player
      or identical(
        (@now.actions.of(role), @instincts.of(role)),
        (old @instincts).of(role).choice((old @now).minds.of(role)),
      )
  }

  claim every role: Role {
    identical(
      @now.minds.of(role),
      (old @now).minds.of(role).having_learned(senses.perceive(@now.truth, role)),
    )
  }

  actions = trio(role => if role == player { action } else { @choose(role) })
  @advance(actions)
}

// One turn has passed, in which the creature learned its own percept and nothing else. If its
// instinct chose for it, that was from its own mind, and otherwise its dice weren't rolled.
pub spec fn Night.has_followed(self, before: Night, role: Role, has_chosen: Bool) -> Bool {
  known = before.now.minds.of(role)
  instinct = before.instincts.of(role)
  @past.size == before.past.size + 1
    and identical(@now.minds.of(role), known.having_learned(senses.perceive(@now.truth, role)))
    and if has_chosen {
      identical((@now.actions.of(role), @instincts.of(role)), instinct.choice(known))
    } else {
      identical(@instincts.of(role), instinct)
    }
}

// The creature has the same mind and the same dice in both nights. All else may differ.
pub spec fn are_alike_for(role: Role, a: Night, b: Night) -> Bool {
  identical(a.now.minds.of(role), b.now.minds.of(role))
    and identical(a.instincts.of(role), b.instincts.of(role))
}

pub spec fn feel_the_same(role: Role, a: Night, b: Night) -> Bool {
  senses.perceive(a.now.truth, role) == senses.perceive(b.now.truth, role)
}

// Nobody cheats. In two nights that are alike for a creature, the computer makes the same choice
// for it, whatever the player does. If that turn feels the same too, the nights are still alike, so
// this goes on for as long as they do. It's here to be proved, and nothing calls it.
pub fn the_computer_acts_only_on_what_it_senses(
  edit a: Night,
  edit b: Night,
  role: Role,
  player: Role,
  in_a: Action,
  in_b: Action,
) -> ProofOnly<Bool> {
  proved require are_alike_for(role, a, b) and role != player
  proved require a.accepts(player, in_a) and b.accepts(player, in_b)

  claim result

  a.play(player, in_a)
  b.play(player, in_b)
  proof_only(
    a.now.actions.of(role) == b.now.actions.of(role)
      and (are_alike_for(role, a, b) or not feel_the_same(role, a, b))
  )
}

// The dice tell nothing of the sea. Once a night's sea has been drawn, put any other in its place,
// and every creature still gets the same dice. Like the last, it's only here to be proved.
pub fn the_dice_are_the_same_in_any_sea(
  edit rng: random.Rng,
  other_sea: World,
  trust_level: trust.Level,
  wounds: Wounds,
) -> ProofOnly<Bool> {
  proved require world.are_starting_places(other_sea.places())
  proved require other_sea.turn == 0 and other_sea.flash is none

  claim result

  var after_the_sea = copy rng
  _ = world.at_dusk(edit after_the_sea)
  swapped = at_dusk_in(other_sea, edit after_the_sea, trust_level)
  real = at_dusk(edit rng, trust_level, wounds)
  proof_only(identical(real.instincts, swapped.instincts))
}
