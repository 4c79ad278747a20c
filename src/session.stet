// The conversation with the player: a line comes in, and lines go out. It uses no ports.
import random
import ./creatures { Action, Role }
import ./guide
import ./night { Night }
import ./orders { Order }
import ./picture
import ./review
import ./trust
import ./view

// `auto` leaves the choice to the creature's instinct.
type Choice = auto | order(Order)

// Nothing but the player's own mind is shown until the stage is `revealed`, and there's no way
// back.
type Stage = in_the_dark(last_choice: Choice?) | revealed(shown_turn: Int)

type Game { player: Role, night: Night, stage: Stage = :in_the_dark(none) }

pub type Session { rng: random.Rng, game: Game? = none, pub readonly is_over: Bool = false }
  // A night that has ended is always revealed.
  claim if @game is some(game) and game.stage is :in_the_dark(_) { game.night.ending() is none }

pub fn Session.new(seed: Int) -> Session { Session { rng: random.new(seed) } }

fn parse_role(word: Str) -> Role? {
  Role.all.first_where(role => word == role.name or word == role.letter.lower_ascii())
}

fn role_for_next_night(words: [Str], last_role: Role) -> Role? {
  match words {
    ["again"] => last_role
    ["again", word] | [word] => parse_role(word)
    else => none
  }
}

fn Game.screen(self) -> Text {
  mind = @night.now.minds.of(@player)
  "{view.maps(mind)}\n\n{view.status(mind)}"
}

fn Game.lift_the_dark(edit self, outcome: Str) -> Text {
  last_turn = @night.past.size
  @stage = :revealed(last_turn)
  "\n{review.maps(@night, last_turn)}\n\n{review.alarms(@night)}\n\n{outcome}"
}

fn Game.action_for(edit self, choice: Choice) -> Action {
  claim identical(@night.now, old @night.now) and identical(@night.past, old @night.past)

  :order(order) = choice else return @night.choose(@player)
  footing = @night.now.minds.of(@player).latest.footing
  action = order.action(@player, footing.body.place)
  if footing.refusal(action) is some(refusal) { fail refusal }
  action
}

fn Game.take_turn(edit self, choice: Choice) -> Text {
  proved require @night.ending() is none

  claim if @stage is :in_the_dark(_) { @night.ending() is none }
  claim identical(@night.now, old @night.now) or Night.play called

  action = @action_for(choice) catch e {
    return match e {
      orders.OutOfBounds(_) => "The sea ends there."
      creatures.Refusal(refusal) => refusal.message
    }
  }

  @stage = :in_the_dark(choice)
  @night.play(@player, action)
  if @night.ending() is some(ending) { return @lift_the_dark(review.outcome(ending, @player)) }

  before = @night.frame(@night.past.size - 1).minds.of(@player)
  "\n{@screen()}\n{view.news(before, @night.now.minds.of(@player))}"
}

fn Game.respond_in_the_dark(edit self, words: [Str], last_choice: Choice?) -> Text {
  proved require @night.ending() is none

  claim if @stage is :in_the_dark(_) { @night.ending() is none }
  claim identical(@night.now, old @night.now) or Night.play called

  match words {
    [] => @take_turn(last_choice else return "There's no order to repeat yet.")
    ["auto"] => @take_turn(:auto)
    ["map"] => @screen()
    ["reveal"] => @lift_the_dark("You give up the night.")
    else => @take_turn(:order(orders.parse(words) else return "That isn't an order. Try help."))
  }
}

fn Game.respond_in_review(edit self, words: [Str], shown_turn: Int) -> Text {
  last_turn = @night.past.size
  asked = match words {
    ["log"] => return review.log(@night)
    [] => if shown_turn == last_turn { 0 } else { shown_turn + 1 }
    [word] => word.to_int()
    else => none
  }

  if asked is some(turn) and 0 <= turn <= last_turn {
    @stage = :revealed(turn)
    return "\n{review.maps(@night, turn)}"
  }

  "The night is over. Its turns run from 0, for dusk, to {last_turn}."
}

// The level that the squid has reached, which it takes into the next night.
spec fn Session.trust_level(self) -> Int {
  if @game is some(game) { game.night.now.trust().level } else { 4 }
}

// Begins a night, and returns its opening lines. The squid keeps its trust from the night before.
pub fn Session.begin(edit self, player: Role) -> Text {
  claim @trust_level() == (old self).trust_level()

  trust_level = if @game is some(last) { last.night.now.trust().level } else { trust.first_level }
  game = Game { player, night: night.at_dusk(edit @rng, trust_level) }
  dusk = "Dusk falls. The squid's trust in alarms is {trust_level} out of {trust.highest}."
  opening = "\n{guide.briefing(player)}\n\n{dusk}\n{picture.legend}\n\n{game.screen()}"
  @game = game
  opening
}

pub fn Session.prompt(self) -> Text {
  game = @game else return guide.role_prompt
  match game.stage {
    :in_the_dark(_) => guide.prompt(game.player)
    :revealed(_) => guide.review_prompt
  }
}

pub fn Session.respond(edit self, line: Str) -> Text {
  // Only a turn of play can change the squid's trust.
  claim @trust_level() == (old self).trust_level() or Night.play called

  lowered = line.lower_ascii()
  words = lowered.words().list()
  if words is ["help" | "?"] { return guide.help }
  if words is ["quit" | "q"] {
    @is_over = true
    return "You slip away into the dark."
  }

  edit game = @game else {
    if words is [word] and parse_role(word) is some(role) { return @begin(role) }
    return "That isn't one of the three."
  }

  match game.stage {
    :in_the_dark(last_choice) => game.respond_in_the_dark(words, last_choice)
    :revealed(_) if role_for_next_night(words, game.player) is some(role) => @begin(role)
    :revealed(shown_turn) => game.respond_in_review(words, shown_turn)
  }
}
