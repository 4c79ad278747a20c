# The Jellyfish Raises the Alarm

A three-sided pursuit in the dark, played a line at a time in a UTF-8 terminal of 80 columns.

The jellyfish wants to graze, the hunter wants the jellyfish, and the squid wants the hunter. Nobody
can see. The jellyfish's one defense is to flash, which shows everything nearby to everyone, and may
bring the squid. But false alarms teach the squid to stay away, and it remembers from night to
night. You take any role, and the computer plays the other two. Each creature keeps maps of where
the others are likely to be, and when the night is over you can step through all of them.

## Playing

    stet build
    tmp/main                      # asks which role you want
    tmp/main jellyfish --seed 3   # the same seed and orders give the same game

| Type | To |
|-|-|
| `u` `d` `l` `r`, or a cell such as `c4` | swim one cell that way |
| `ur`, `ddl`, `dash c4` | dash, which costs energy and is felt from afar (predators) |
| `wait` | keep still, so that only touch or light can find you |
| `graze`, `flash` | eat plankton, or raise the alarm (jellyfish) |
| Enter, `auto` | repeat your last order, or let instinct play a turn |
| `help`, `map`, `reveal`, `quit` | read the full rules, look again, give up the night, or leave |

The status line under the maps ends with the squid's trust, from 0 to 5. The squid swims four cells
to an alarm for each point. The computer's squid answers an alarm for six turns after the flash,
unless it finds it false, but arriving in the sixth is too late to change its trust.

    Turn 4 of 40  |  you are at h5  |  energy 10/28  |  bites 0/5  |  trust 4/5

The squid sees its trust as it is now. The jellyfish and the hunter see it as it was at dusk, since
seeing it change would give away where the squid is. Only an alarm can change it, so from tonight's
first flash until the night ends, their line says `trust was 4/5`, whether or not it has changed.

Afterward, Enter or a turn's number shows everyone's maps over the true positions, `log` lists every
move, and `again` or a role's name starts the next night.

## Seasons

    tmp/main jellyfish --season mine   # starts a season, and keeps it in the file `mine`
    tmp/main --season mine             # resumes it

A season is five scored nights in one role, against a rival who plays that role in the same five
seas, just as you would by typing `auto` every turn. The squid's trust carries over, and so do
wounds: the jellyfish starts with half the bites that it ended the last night with, rounded down, or
none if it was eaten. That includes a night that you give up. The rival's trust and wounds come from
its own nights. The seed is given only when the fifth night is over.

| Ending | Jellyfish | Hunter | Squid |
|-|-|-|-|
| hunter eaten | 2 | 0 | 3 |
| jellyfish eaten | 0 | 3 | 1 |
| jellyfish full | 3 | 1 | 1 |
| dawn | 1 | 1 | 1 |
| given up | 0 | 0 | 0 |

`score` shows how it stands, and costs no turn. Once a night is over, `rival` lists the rival's moves
in that sea, and `again` or your role's full name starts the next night. A lone `j`, `h` or `s`
doesn't, since the last night's replay can't be shown again.

Each new night, turn and giving up is saved before you see its result, so you can quit or be killed
at any time, and can't take anything back. A finished season can still be looked at. The program
says why and exits with code 2 if it can't save, if the file is empty, damaged or not a season, or if
you give a role or a seed that isn't the season's. Without `--season`, nothing is written.

You can open a season in several windows, and look at it in any. But a window saves only if the file
holds just what that window last read or saved, or there's no file. Otherwise it leaves the file
alone, shows nothing of the move, says that the season's file has changed, and exits with code 2.
Resume the season to go on from its latest move. Of two windows that move at once, one is refused.

Reading the file or copying it is cheating that the game doesn't stop.

## What's proved
**The senses**
- A creature senses no trace of one that's out of touch, out of the light and too far off for its
  wake to carry. Nor can it tell that plankton was eaten in the dark.
- Out of touch and light, every wake in range is felt. The ranges are the ones in `help`, counting
  the boundaries between layers. Which wake each action makes, if any, is only tested.
- A wake tells a predator only who made it and which of eight ways, and never points the wrong way.
  A ripple tells the jellyfish neither.
- All three see a flash, with the true place of every creature and the true plankton within three
  cells. Whoever is seen is really there.

**Nobody cheats**
- If two seas have felt the same to a creature, and it has the same dice and was told the same trust
  at dusk, the computer makes the same choices for it in both.
- If that creature is yours, both games open with the same text, play or refuse the same orders, and
  give the same answers until the dark lifts. In a season, the text may also depend on the score so
  far, but gives away nothing else of the seed or the rival's nights.
- A creature's dice aren't made from where the creatures or the plankton are. Swap the sea for
  another once it has been drawn, and everyone gets the same dice.
- The dark lifts only when the night ends or you give it up, and you can't go back into that night.

**Moving and energy**
- Every action that's played, yours or the computer's, has passed the same check of the rules. The
  limits below are proved. The rest, such as no grazing while being bitten, are only tested.
- Nobody moves farther than its speed, or is bitten or eaten from more than a cell away.
- Nobody spends energy that they don't have. Only grazing, or a predator's rest, brings any in.
- There's light only when the jellyfish flashes, which costs it 3 energy. A dash costs at least 2.

**The squid's trust**
- It gains 1 for each alarm that's borne out and loses 2 for each that's found false, within 0 to 5.
  Nothing else moves it, in a night or between nights.
- Only a real flash is an alarm. It's judged at most once, and can move trust only within five turns.
  That it stays open for all five, to give the squid time to arrive, is only tested.
- An open alarm is borne out when the squid is within three cells of it and senses the hunter. That
  means feeling its wake, wherever it is, or touching or seeing it within four cells of the flash.
- An open alarm is found false when the squid is within a cell of it and doesn't sense the hunter,
  and the light really had none in it. So a flash that showed the hunter never lowers trust.
- In every turn, the squid's status line ends with its trust as it is now. So do the other two's until
  the night's first flash, and from then on they end with `trust was` and its trust at dusk. That
  your own line is printed under your maps, and fits in 80 columns, is only tested.

**The maps**
- In every turn of every night, whatever anyone does, no map rules out the true cell. So no map is
  ever empty.
- A cell is shaded if its map gives it any chance, however small, and otherwise it isn't. The
  exception is a cell that two or three creatures share, where their letters leave no room.
- The maps that the creatures chose from are kept unchanged for the replay.
- Playing a turn never crashes in applying the rules, updating the maps or choosing for the computer.

**Seasons**
- A night is scored once, as the dark lifts, by how it ended or as given up. No result changes
  afterward, the role stays the same, and there are at most five nights.
- Only a line that begins with `again` or your role's full name can start the next night.
- Each ending is worth what the table above says.
- In your nights, the jellyfish starts with the wounds described above, or outside a season with none.
- Each of your nights takes the next sea and dice from the random generator, in a season or not.
- The rival's results depend only on the seed and the role. Its night is played or shown only for the
  sea that you've just finished, and never while you're in the dark. Scoring it or looking at it
  changes neither your night nor the seas to come.
- A line that changes a season is recorded as one move. Replaying that move, as resuming does, shows
  the same text and leaves the same night, dice, score and order to repeat. Your place in the replay
  isn't recorded.
- The code that prints an answer in a season does so only once the moves so far are saved.
- A save asks to replace only the bytes that its window last read or saved, or no file at all, and
  the program has no other way to write.

## Where the proofs stop
- They cover the text that the game works out. That the program prints just that text is tested.
- They say that the screen can't depend on what's hidden, and whether a cell gets a shade, but not
  which shade, or that each cell of the right map is put in its place. The screen and the replay's
  letters, shades and percentages are tested, character by character, against a plain model.
- Reading orders, building text and setting up a night aren't proved to be free of crashes, and the
  proofs say nothing of a step that crashes.
- The dice are drawn after the sea, from the same generator. That drawing the sea only moves the
  generator on is tested, and its numbers are trusted to be unrelated. The seed gives both, so you
  can dive into a sea that you've already seen, or scout a season whose seed you chose yourself.
- Resuming is proved a move at a time. That a whole resumed season answers as an unbroken one does is
  tested, by stopping at random lines.
- Comparing a file and replacing it is left to Stet's library, where windows take turns. Other
  programs don't, so what one writes over a season, or behind a link, in the instant between the two
  can still be lost.
- The proofs count cells with the game's own measure of distance, which is tested.

## What's only tested
- That a map allows no more cells than fit the wakes, touches and light that were sensed, and that
  its chances add up to 1.
- That each sentence of a turn's news is true, and that the screen shows the plankton that's sensed.
- That the computer's squid, with full energy and within seven cells of an alarm that it trusts,
  catches the hunter if both the hunter and the jellyfish keep still. That's tried in a sample of
  seas, where an unwounded jellyfish flashes straight after the first bite, and dawn isn't near. A
  hunter can win by following a jellyfish that swims, most of all when the squid is tired. The proofs
  say that the squid's choices are fair and legal, and not that they're good.
- That the computer's squid answers an alarm for six turns, and not for five or seven.
- That legal orders are accepted, the exact cost of a dash, and which of two neighboring
  bearings a wake is given.
- That the computer's squid stays away once its trust is gone, that each role wins its share of
  nights, and that honest alarms save the jellyfish more often than silence or crying wolf.
- That the rival plays your five seas as `auto` does, with its own trust and wounds.
- That the score's text and totals are right, and that a season keeps its seed back until the end.
- That a season's file reads back, and is refused if it's cut short or has a bit changed. That a kill,
  a power cut or a failing disk during a save leaves the season as it was before the move or after it.
- That a move is refused just when the file has changed, and that of two windows that move at the
  same instant, one is kept and the other refused.
