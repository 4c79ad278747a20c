# The Jellyfish Raises the Alarm

This is a game of pursuit in the deep sea, where nobody can see. The jellyfish wants to graze, the
hunter wants the jellyfish, and the squid wants the hunter. The jellyfish's one defense is to flash,
which shows everything nearby to everyone, and may bring the squid. But false alarms teach the squid
to stay away. You take any role, and the computer plays the other two.

You play by typing a line at a time, in a UTF-8 terminal of 80 columns.

## A first night

Build the game, and start it as the jellyfish:

    stet build
    tmp/main jellyfish --seed 16

The seed chooses the sea, so the same seed and orders always give the same game. If you leave it out,
you get a random sea, and if you leave out the role, the game asks for one.

Type `g`, `g`, `u`, `u`, `r` and `f`, with Enter after each. You graze twice, swim up twice, feel a
ripple, swim right and flash. This is what you then see:

      Where the hunter may be                Where the squid may be
      a b c d e f g h i j k l m n o p q r    a b c d e f g h i j k l m n o p q r
      ~~ twilight ~~~~~~~~~~~~~~~~~~~~~~~~   ~~ twilight ~~~~~~~~~~~~~~~~~~~~~~~~
    1 · * · · · * · · + · · · · · · · · ·    ..*.......*.....+ ..................
    2 · · · · · · · + + + · · · · · · · ·    ..............+ + + ................
    3 · · · * · · + H█* + + · · * * · · *    ......*.....+ H * + + ....*.*.....*.
      ~~ midnight ~~~~~~~~~~~~~~~~~~~~~~~~   ~~ midnight ~~~~~~~~~~~~~~~~~~~~~~~~
    4 · * · · · + + + J + + * · · · · · ·    ..*.......+ + + J + + * ............
    5 · · · * * · + + + + + · · · * · · ·    ......*.*...+ + + + + ......*.......
    6 · · · · * · · + + + · · · · · · · ·    ........*.....+ + + ......░░░░░░░░░░
      ~~ abyss ~~~~~~~~~~~~~~~~~~~~~~~~~~~   ~~ abyss ~~~~~~~~~~~~~~~~~~~~~~~~~~~
    7 · · · · · · · · + · · · · · · · · ·    ░░░░............+ ......░░░░▒▒▒▒▒▒▒▒
    8 · · * · · · · · · · · · · · · · * ·    ▒▒░░*░..................░░░░▒▒▒▒*▒▒▒
    9 · · · · · * · · * · · · · · · · · ·    ▒▒░░░░....*.....*.......░░▒▒▒▒▒▒▒▒▒▒

    Turn 7 of 40  |  you are at i4  |  energy 7/28  |  bites 0/5  |  trust was 4/5
    You blaze with blue light!
    The light shows the hunter at h3.
    Your move? (u d l r, a cell such as c4, graze, flash, wait, help)

Both maps show the same sea from the side, with a letter for each column and a number for each row.
The left one is your guess at where the hunter is, and the right one is your guess about the squid.

- `J`, `H` and `S` are the creatures that you can see or touch. You are at i4, and the hunter at h3.
- `+` is water that the flash has lit, and `*` is plankton, where you last saw it.
- `·` is a cell that you have ruled out, and `..` is a faint chance. The shades `░▒▓█` run from
  likely to likeliest. So you are sure of the hunter, and the squid is probably in a deep corner.

Under the maps is the status line. You have 7 energy of the 28 that would make you full, and have
taken none of the 5 bites that would finish you. The lines after it say what you have just sensed.

Now type `auto`, and press Enter eleven more times. The squid catches the hunter, and you win.

## Playing a night

In each turn you give one order, and all three creatures act at once. Distances are counted in steps
up, down, left and right. In the dark you feel whatever is beside you, and the wake of a creature
that moves or grazes nearby.

| Type | To |
|-|-|
| `u` `d` `l` `r`, or a cell such as `c4` | swim one cell that way |
| `ur`, `ddl`, `dash c4` | dash, which costs energy and is felt from afar (predators) |
| `wait` or `w` | keep still, so that only touch or light can find you |
| `graze` or `g` | eat the plankton in your cell (jellyfish) |
| `flash` or `f` | light up all within three cells, for 3 energy (jellyfish) |
| Enter, `auto` | repeat your last order, or let instinct play a turn |
| `help`, `map`, `reveal`, `quit` | read the full rules, look again, give up the night, or leave |

A predator that ends a turn on or beside its prey bites it or eats it. The hunter wins with the fifth
bite. The squid wins by eating the hunter, and then the jellyfish wins too. The jellyfish also wins
by grazing until it's full. After 40 turns dawn comes, and nobody wins.

When the night is over, the dark lifts. Enter or a turn's number shows the maps that each creature
kept, over the true positions, and `log` lists every move. `again` or a role's name starts the next
night.

### The squid's trust

The squid's trust runs from 0 to 5, and lasts from night to night. Every flash is an alarm, which the
squid has five turns to come and judge.

- Trust gains 1 if the squid is within three cells of the flash and senses the hunter. That means
  feeling its wake, wherever it is, or touching or seeing it within four cells of the flash.
- Trust loses 2 if the light had no hunter in it, and the squid is within a cell of the flash and
  doesn't sense the hunter there.

The computer's squid swims four cells to an alarm for each point of trust. It answers an alarm for six
turns after the flash, unless it finds it false, but arriving in the sixth is too late to judge it.

The status line ends with the trust. The squid sees it as it is now. The jellyfish and the hunter see
it as it was at dusk, since seeing it change would give away where the squid is. From the night's
first flash until its end, their line says `trust was`, whether or not it has changed.

## Playing a season

A season is five scored nights in one role, against a rival who plays that role in the same five
seas, just as you would by typing `auto` every turn.

    tmp/main jellyfish --season mine   # starts a season, and keeps it in the file `mine`
    tmp/main --season mine             # resumes it

Only in a season do wounds carry over. The jellyfish starts with half the bites that it ended the
last night with, rounded down, or none if it was eaten. That includes a night that you give up. The
rival's trust and wounds come from its own nights. The seed is given only after the fifth night.

| Ending | Jellyfish | Hunter | Squid |
|-|-|-|-|
| hunter eaten | 2 | 0 | 3 |
| jellyfish eaten | 0 | 3 | 1 |
| jellyfish full | 3 | 1 | 1 |
| dawn | 1 | 1 | 1 |
| given up | 0 | 0 | 0 |

A season has two more orders. `score` shows the points so far, and costs no turn. Once a night is
over, `rival` lists the rival's moves in that sea. `again` or your role's full name starts the next
night. A lone `j`, `h` or `s` is an unknown word, since the last night's replay can't be shown again.

Each new night, turn and giving up is saved before you see its result, so you can stop at any time,
and can't take anything back. Your place in a replay isn't saved. A finished season can still be
looked at. Reading the file or copying it is cheating that the game doesn't stop. Without `--season`,
nothing is written.

You can open a season in several windows, and look at it in any. But a window saves only if the file
holds just what that window last read or saved, or there's no file. Otherwise it leaves the file
alone, shows nothing of the move, and says that the season's file has changed. Resume the season to
go on from its latest move. The game exits with code 2 when that happens. It also says why and exits
with 2 if it can't save, if the file is empty, damaged or not a season, or if you give a role or a
seed that isn't the season's.

## What is proved, and what is only tested

A proof covers every game that could be played, and a test covers only the games that it tries.
`stet prove --thorough` checks the proofs, and `stet test --thorough --scripts` runs the tests.

**The senses.** It's proved that a creature senses of the others just what touch, light and the wakes
in range tell it, and that whatever it sees is really there. Everyone sees a flash, however far off. A
wake tells a predator only who made it and which way, and a ripple tells the jellyfish neither. Which
wake each action makes, which of two neighboring bearings it's given, and how distance is counted are
only tested.

**Fair play.** It's proved that if two seas have felt the same to a creature, with the same dice and
the same trust at dusk, the computer makes the same choices for it in both. If that creature is yours,
both games give the same answers until the dark lifts, given the same score. The dark lifts only when
the night ends or you give it up, and you can't go back in. The dice are drawn after the sea, and are
proved not to be made from it. That drawing the sea only moves the random generator on is tested, and
its numbers are trusted to be unrelated. The seed gives the same seas and dice in a season or not, so
you can dive into a sea that you've already seen, or scout a season whose seed you chose.

**Moving and energy.** It's proved that every action passes the same check of the rules, that nobody
swims too far or is hurt from out of reach, and that flashes and dashes are paid for with energy that
came from dusk, grazing or rest. A dash's exact cost, the other refusals, and that legal orders are
accepted are only tested.

**Trust.** It's proved that trust changes just as described above, at most once for each real flash,
so a flash that showed the hunter never lowers it. The status line's figure is proved too. That an
alarm stays open for all five turns, and is answered for exactly six, is only tested.

**The maps.** It's proved that no map ever rules out the true cell, and that the maps are kept
unchanged for the replay. A cell is proved to be shaded just when its map gives it a chance, unless
creatures share it. That a map rules out all that it should, and adds up to 1, is only tested.

**The screen.** The proofs cover the text that the game works out, and say that it can't depend on
what's hidden. That the program prints just that text is only tested. So are the choice of shade, the
place of each cell and of the status line, the plankton and percentages that are shown, the truth of
each sentence of news, and that it all fits in 80 columns.

**Seasons.** It's proved that a season keeps its role, has at most five nights, scores each once as
the table says, and carries your wounds as described. Only `again` or your role's name starts the
next night. The rival's results depend only on the seed and the role, never touch your nights, and
stay hidden until you've finished that sea. That the rival plays your seas as `auto` does, with its own
trust and wounds, is only tested. So are the score's totals and text, and that the seed is kept back.

**Saving.** It's proved that a move is saved before it's shown, that making it again on resuming
leaves the same game, and that a save asks to replace only what its window last read or saved, or no
file. Resuming a whole season is only tested. So are reading the file back, refusing a damaged one,
surviving a kill, a power cut or a failing disk, refusing a move just when the file has changed, and
keeping only one of two windows' moves at the same instant. Windows take turns through Stet's
library, but other programs don't. What one of those writes over a season, or behind a link, between
a save's comparison and its write can still be lost.

**Crashes.** Applying the rules, updating the maps and choosing for the computer are proved never to
crash. Reading orders, building text and setting up a night aren't, and the proofs say nothing of a
step that crashes.

**The computer's skill** is only tested. Each role wins its share of nights, a squid with no trust
stays away, and honest alarms save the jellyfish more often than silence or crying wolf. A squid with
full energy, within seven cells of an alarm that it trusts, catches the hunter if the hunter and the
jellyfish both keep still. That's tried in a sample of seas, where an unwounded jellyfish flashes
straight after the first bite, and dawn isn't near. A hunter can win by following a jellyfish that
swims, most of all when the squid is tired.
