// The game's instructions.
import ./creatures { Role, dash_cost, fatal_bites, flash_cost }
import ./percept { light_radius, violent_wake_bonus }
import ./picture
import ./score { nights_per_season }
import ./sea
import ./trust { Verdict }

pub const welcome = """
  THE JELLYFISH RAISES THE ALARM

  Three creatures move unseen through the deep sea.
    The jellyfish wants to graze. Its one defense is to light up.
    The hunter wants the jellyfish.
    The squid wants the hunter, and comes to the light while it still trusts it.
  """

fn how_to_return(seed: Int) -> Text { "To dive here again, use --seed {seed}." }

// The seed is given before anything is played, or in a season, only once it's over.
pub fn seed_at_start(seed: Int) -> Text { "This is sea {seed}. {how_to_return(seed)}" }

pub fn seed_at_end(seed: Int) -> Text { "This was sea {seed}.\n{how_to_return(seed)}" }

pub const role_prompt = "Will you be the jellyfish, the hunter or the squid? (j, h, s, or quit)"

pub const review_prompt = """
  Look back with Enter (the next turn's maps), a turn's number, or log.
  Or dive again: again, jellyfish, hunter, squid, or quit?
  """

// What's on offer once a night of a season is over.
pub fn season_prompt(is_season_over: Bool) -> Text {
  next = if is_season_over {
    "The season is over. Look back, or quit?"
  } else {
    "Or go on to the next night: again, or quit?"
  }

  "Look back with Enter (the next maps), a turn's number, log, rival or score.\n{next}"
}

pub fn briefing(role: Role) -> Text {
  match role {
    :jellyfish => """
      You are the jellyfish. Graze your way to {role.full_energy} energy before dawn, or get the
      hunter eaten. It needs {fatal_bites} bites to finish you. A flash costs {flash_cost} energy and may
      bring the squid, but it shows where you are, and the squid remembers lies.
      """
    :hunter => """
      You are the hunter. Find the jellyfish and stay beside it for {fatal_bites} bites. It has
      to come to the plankton. When it flashes, the squid may be on its way: will
      you finish your meal, or run and come back?
      """
    :squid => """
      You are the squid. End a turn beside the hunter before it eats the jellyfish.
      You're fast, but it feels you coming, and you can barely feel it at all.
      Watch for the jellyfish's light, and judge whether it's worth the swim.
      """
  }
}

pub fn prompt(role: Role) -> Str {
  match role {
    :jellyfish => "Your move? (u d l r, a cell such as c4, graze, flash, wait, help)"
    :hunter => "Your move? (u d l r, a cell such as c4, a dash such as ur, wait, help)"
    :squid => "Your move? (u d l r, a cell such as c4, a dash such as uur, wait, help)"
  }
}

pub const help = """
  Orders
    u d l r    swim one cell up, down, left or right
    c4         swim one cell toward c4
    ur, ddl    dash, for {dash_cost} energy: the hunter {Role.hunter.speed} cells, the squid up to {Role.squid.speed}
    dash c4    dash toward c4
    wait, w    keep still, which gives a predator back 1 energy
    graze, g   eat plankton, which is richer near the top (jellyfish)
    flash, f   show all within {light_radius} cells to everyone, for {flash_cost} energy (jellyfish)
    auto       let your instinct play this turn
    Enter      repeat your last order
    reveal     give up this night, and see everything
    map, help, quit

  The dark
    All three act at once. Distances count steps up, down, left and right.
    A predator that ends a turn on or beside its prey bites it or eats it.
    Whatever is beside you, you feel. Farther off, you feel only what moves or
    grazes. The jellyfish feels {Role.jellyfish.hearing} cells, the hunter {Role.hunter.hearing} and the squid {Role.squid.hearing}.
    A dash carries {violent_wake_bonus} cells farther, and each boundary between layers takes 1 off.
    Predators feel who it is and which way. The jellyfish feels only a ripple.
    Dawn comes after {sea.dawn} turns, and then nobody wins.

  The squid's trust
    The squid swims {trust.cells_per_level} cells for each point of trust. It gains {Verdict.borne_out.change} when it finds the
    hunter at an alarm, and loses {-Verdict.false_alarm.change} when it reaches a flash that had none.
    An alarm that it doesn't get to within {trust.turns_to_judge} turns changes nothing.
    Its trust lasts from night to night. If you're the squid, it's only advice.
    The status line ends with it, as in trust {trust.first_level}/{trust.highest}. The squid sees it as it is now.
    The jellyfish and the hunter see it as it was at dusk. They can't sense what
    the squid makes of an alarm, so from tonight's first flash their line says
    trust was {trust.first_level}/{trust.highest}, whether or not it has changed since.

  Seasons
    With --season FILE, you play {nights_per_season} nights in one role, against a rival who plays
    the same seas by instinct. Every move is saved, and --season FILE resumes.
    Trust carries over, and so do wounds: half the jellyfish's bites, rounded
    down, or none if it was eaten. The rival has trust and wounds of its own.
    A win is worth 3 points, but the jellyfish gets 2 when the hunter is eaten.
    Being eaten or giving up is worth 0, and anything else 1.
    score      see the nights that you've finished, and the totals
    rival      once a night is over, see the rival's log of that sea
    again      once a night is over, start the next, if there's one left

  {picture.legend}
  """
