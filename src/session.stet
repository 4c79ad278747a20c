// The conversation with the player: a line comes in, and lines go out. It uses no ports.
import random
import ./creatures { Action, Role }
import ./guide
import ./night { Night }
import ./orders { Order }
import ./picture
import ./review
import ./trust
import ./view

// `auto` leaves the choice to the creature's instinct.
type Choice = auto | order(Order)

type Game { player: Role, night: Night, last_choice: Choice? = none }

pub type Session { rng: random.Rng, game: Game? = none, pub readonly is_over: Bool = false }

pub fn Session.new(seed: Int) -> Session { Session { rng: random.new(seed) } }

fn parse_role(word: Str) -> Role? {
  Role.all.first_where(role => word == role.name or word == role.letter.lower_ascii())
}

fn Game.screen(self) -> Text {
  mind = @night.now.minds.of(@player)
  "{view.maps(mind)}\n\n{view.status(mind)}"
}

fn Game.action_for(edit self, choice: Choice) -> Action {
  :order(order) = choice else return @night.choose(@player)
  footing = @night.now.minds.of(@player).latest.footing
  action = order.action(@player, footing.body.place)
  if footing.refusal(action) is some(refusal) { fail refusal }
  action
}

fn Game.take_turn(edit self, choice: Choice) -> Text {
  action = @action_for(choice) catch e {
    return match e {
      orders.OutOfBounds(_) => "The sea ends there."
      creatures.Refusal(refusal) => refusal.message
    }
  }

  @last_choice = choice
  @night.play(@player, action)
  if @night.ending() is some(ending) { return "\n{review.outcome(ending, @player)}" }

  before = @night.frame(@night.past.size - 1).minds.of(@player)
  "\n{@screen()}\n{view.news(before, @night.now.minds.of(@player))}"
}

fn Game.respond_in_the_dark(edit self, words: [Str]) -> Text {
  match words {
    [] => @take_turn(@last_choice else return "There's no order to repeat yet.")
    ["auto"] => @take_turn(:auto)
    ["map"] => @screen()
    else => @take_turn(:order(orders.parse(words) else return "That isn't an order. Try help."))
  }
}

// Begins a night, and returns its opening lines.
pub fn Session.begin(edit self, player: Role) -> Text {
  game = Game { player, night: night.at_dusk(edit @rng, trust.first_level) }
  opening = "\n{guide.briefing(player)}\n\n{picture.legend}\n\n{game.screen()}"
  @game = game
  opening
}

pub fn Session.prompt(self) -> Text {
  game = @game else return guide.role_prompt
  guide.prompt(game.player)
}

pub fn Session.respond(edit self, line: Str) -> Text {
  lowered = line.lower_ascii()
  words = lowered.words().list()
  if words is ["help" | "?"] { return guide.help }
  if words is ["quit" | "q"] {
    @is_over = true
    return "You slip away into the dark."
  }

  edit game = @game else {
    if words is [word] and parse_role(word) is some(role) { return @begin(role) }
    return "That isn't one of the three."
  }

  reply = game.respond_in_the_dark(words)
  @is_over = game.night.ending() is not none
  reply
}
