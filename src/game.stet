// One night as the player plays it, and what it shows them. It knows nothing of seasons.
import ./creatures { Action, Role }
import ./guide
import ./mind { Mind }
import ./night { Night }
import ./orders { Choice, Order }
import ./picture
import ./review
import ./trust
import ./view

type Ruling = allowed(Action) | refused(Text)

// An order that the rules don't allow. It costs no turn.
pub data Refused { why: Text }

// Nothing but the player's own mind is shown until the stage is `revealed`, and there's no way
// back.
pub type Stage = in_the_dark(last_choice: Choice?) | revealed

pub type Game {
  pub readonly player: Role,
  pub readonly night: Night,
  pub readonly stage: Stage = :in_the_dark(none),
}
  // A night that has ended is always revealed.
  claim if @stage is :in_the_dark(_) { @night.ending() is none }

pub fn Game.new(player: Role, take night: Night) -> Game {
  proved require night.ending() is none

  Game { player, night }
}

pub fn Game.mind(self) -> read Mind { @night.now.minds.of(@player) }

pub fn Game.opening(self) -> Text {
  dusk =
    "Dusk falls. The squid's trust in alarms is {@night.now.trust().level} out of {trust.highest}."
  "\n{guide.briefing(@player)}\n\n{dusk}\n{picture.legend}\n\n{view.screen(@mind())}"
}

pub fn Game.give_up(edit self) -> Text {
  proved require @stage is :in_the_dark(_)

  claim @player == old @player and @stage is :revealed and identical(@night, old @night)

  @stage = :revealed
  review.summary(@night, "You give up the night.")
}

// It's given only the player's mind, so that a refusal can't give anything away.
fn ruling(order: Order, known: Mind) -> Ruling {
  claim if result is :allowed(action) { known.latest.footing.refusal(action) is none }

  action = order.action(known.role(), known.place()) catch _ {
    return :refused("The sea ends there.")
  }

  if known.latest.footing.refusal(action) is some(refusal) { return :refused(refusal.message) }
  :allowed(action)
}

// The one turn that was played had this choice in it, and taught the player only their own percept.
pub spec fn Game.has_played(self, before: Game, choice: Choice) -> Bool {
  @night.has_followed(before.night, @player, choice is :auto)
    and if choice is :order(order) {
      ruling(order, before.mind()) is :allowed(action) and @night.now.actions.of(@player) == action
    }
}

pub fn Game.take_turn(edit self, choice: Choice) -> Text {
  proved require @stage is :in_the_dark(_)

  claim @player == old @player
  claim if choice is :order(order) and ruling(order, (old self).mind()) is :refused(why) {
    fails Refused { why } and identical(self, old self)
  } else {
    succeeds
      and @has_played(old self, choice)
      and if @stage is :in_the_dark(last_choice) {
        result == view.turn((old self).mind(), @mind()) and last_choice == choice
      }
  }

  claim (@stage is :in_the_dark(_)) == (@night.ending() is none)
  claim identical(@night.now, old @night.now) or Night.play called

  action = match choice {
    :auto => @night.choose(@player)
    :order(order) => match ruling(order, @mind()) {
      :allowed(allowed) => allowed
      :refused(why) => fail Refused { why }
    }
  }

  before = copy @mind()
  @night.play(@player, action)
  if @night.ending() is some(ending) {
    @stage = :revealed
    return review.summary(@night, review.outcome(ending, @player))
  }

  @stage = :in_the_dark(choice)
  view.turn(before, @mind())
}
