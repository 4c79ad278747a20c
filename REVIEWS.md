# Reviews

## 2027-01-09, at ca66d6d
One small bug, and four things for the owner to decide.

### What I tried
- 3,000 nights in all three roles, with random orders mixed with `auto`, against a separate model of
  the rules. Moves, energy, bites, plankton, endings, trust, each alarm's verdict, the status line,
  the news of wakes, ripples, light and bites, and the letters on the maps all agreed. The maps in
  the dark matched the replay's, none ruled out the truth, and every line fit in 80 columns.
- 90 seasons, each played in one run and again with stops at random lines. The answers and the files
  were the same, and the scores added up. In 90 more, played by `auto`, every log was the rival's.
- Season files cut short at every byte, replaced while in use, reached through links (dangling and
  looping ones too) and oddly named, and 40 kills during play. Also the largest and smallest seeds,
  an order of 100 MB, and the game piped into itself.

### Bug: the computer's squid answers an alarm for six turns, not five
- **Input:** `hunter --seed 1387`, `auto` 22 times, then `log`.
- **Right answer:** the hunter survives turn 22. The last flash is in turn 16, and NOTES.md says that
  the squid "keeps answering an alarm for five turns after the flash", so up to turn 21. It last felt
  the hunter in turn 18, too long ago to chase.
- **What it did:** in turn 22 the squid hunts on from b2 to b1, and eats the hunter, who is keeping
  still at a1. "You lose." This was the only such ending that I found in 1,500 nights of `auto`.
- **A plainer case:** `jellyfish --seed 58`, `f`, `w` 8 times, `reveal`, `log`. After the flash in
  turn 1, the squid is still swimming to it in turn 7. It arrives beside the jellyfish, a turn too late
  to judge the alarm, and the summary says "The squid never found out."

The owner may prefer to change the note, since a cure would change how some saved seasons replay.

### For the owner to decide
README.md or NOTES.md allows each of these, but each could hurt a player.
1. **A forgotten window wipes out a season's progress, with no warning.** Start
   `jellyfish --seed 27 --season s` and leave it open. In a second window, resume `s` and finish three
   nights. Type `w` in the first: the file is back at night 1, turn 2, and the three nights are gone.
   README.md calls opening it twice cheating, but it's easy to do by accident. Likewise, any file that
   takes the name while the game is asking for a role is overwritten, even if it isn't a season.
2. **The status line can show high trust when there's none.** With `jellyfish --seed 27`, `f`,
   `f` and `w` 5 times, every line says `trust 4/5`, though it has been 0 since turn 5. This is
   NOTES.md's open question. The line itself doesn't say that its figure is from dusk.
3. **Giving up escapes a false alarm.** In that same sea in a season, `f`, `f`, `w`, `w`, `reveal`
   leaves trust at 4, where one more `w` takes it to 0 for the nights to come. It costs that night's
   points. NOTES.md allows it, though its rule 11 says that quitting can't dodge a false alarm.
4. **A flash at nothing can raise trust.** With `hunter --seed 1885` and `auto` 7 times, the flash at
   p5 in turn 5 shows no hunter. In turn 7 the squid, three cells from p5, feels the hunter dash to l2,
   which is seven cells from it. Trust goes from 4 to 5: "The squid came, and found the hunter."

## 2027-01-09, at 0fe5eb6
One small bug, and two things for the owner to decide. The last review's findings are still open.

### What I tried
- Every replay map of 900 nights, against a separate model. Each shades just the cells that fit what
  was sensed, and its shades agree with its percentage. In 600 more, I tracked both predators together
  from the jellyfish's ripples, and that ruled out no cell that its maps shade.
- The computer's play in 12,000 nights. The squid never waited or turned away after feeling the
  hunter, and never dropped an alarm early. In 6,000 more, I played a hunter that won't leave its meal.
- 15,000 orders as paths, cells, dashes and Enter, with capitals, tabs and CRLF. Each was played or
  refused as `help` says, at the right cost.
- 120 seasons begun in each of two older builds (259fd95 and 8a1c173) and resumed in this one. Each
  left the same file as an unbroken run. Outside a season, the text differs from 8a1c173's only by the
  status line's trust.
- Odd command lines, a real terminal with Ctrl-C and Ctrl-D, closed input and output, and saves that
  fail for size or a removed folder. A failed save exits with code 2, and doesn't show the move.

### Bug: a hunter that stays at its meal can beat an alarm within seven cells
- **Input:** `hunter --seed 930`, `auto` 5 times, then `i3`, `w`, `i4`, `i5` and `log`.
- **Right answer:** the hunter is eaten. README.md says, under what's only tested, that the squid
  "catches a hunter that stays at its meal, after an alarm that it trusts within seven cells". The
  hunter bites in every turn from 5 to 9. The flash at i3 in turn 6 shows it, and the squid is seven
  cells off at f7, with trust 4, full energy and three turns to get there.
- **What it did:** the squid dashes to g5 and h3, and then swims one cell to i3, with 4 energy left.
  The hunter takes its fifth bite at i5. "You win!"
- **How often:** a hunter that followed the jellyfish like this won after 96 of 1,442 such alarms. A
  squid with full energy missed 59 of 314 from seven cells, and none from nearer. A tired one missed
  from as near as three: `hunter --seed 4945`, `auto` 8 times, then `d3`, `w`, `d4` and `e4`.

The owner may prefer to change the sentence. Its test has both the jellyfish and the hunter keep still,
but the computer's jellyfish swims when it's bitten. A cure would change how saved seasons replay.

### For the owner to decide
1. **The computer's hunter can hide in a corner until dawn.** With `jellyfish --seed 312`, `auto` 40
   times and `log`, it waits at r9 from turn 16 to turn 40, though the squid is seven or more cells away
   from turn 21. The jellyfish has nothing to fear for most of the night. In about 1 night in 100, the
   hunter spent the last 15 turns in one or two cells. Nothing promises that it plays well.
2. **One letter can lose a night's replay for good.** With `squid --seed 3 --season y` and `reveal`,
   `s` (a natural guess for `score`) starts night 2. Night 1's maps and the rival's log can't be shown
   again. So does `h` (for `help`) as the hunter. NOTES.md allows it, but the season's prompt offers
   only `again`.
