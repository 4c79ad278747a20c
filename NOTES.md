# Notes

## Rules that must always hold
1. Nobody cheats: each creature, mine included, acts only on what it has sensed or seen in a flash.
2. A flash never lies. It shows everything nearby, where it really is, to everyone.
3. Every flash is paid for, and nobody spends energy that they don't have.
4. The squid's trust changes only after an alarm whose outcome it was there to observe.
5. False alarms teach the squid to stay away, and an honest alarm never does.
6. Nobody moves farther than they can swim, or is bitten or eaten from out of reach.
7. The maps that I'm shown afterward are the ones that the creatures really used, and none of them
   ever rules out the truth.
8. No map that I'm shown, in the dark or afterward, draws a cell as ruled out when its creature
   thinks that the other could be there. A cell that creatures share has room only for their letters.
9. No map shades a cell that its creature has ruled out.
10. A creature's dice tell it nothing of where the others or the plankton are.
11. Stopping and resuming never changes a season. I can't take back a turn, dodge a false alarm or
    re-enter a night that I've seen.
12. Nothing that I do changes the rival's nights, they never touch mine, and I learn nothing of one
    until my own night in that sea is over.
13. Each night of a season is scored exactly once, by how it ended.
14. A move that I've been shown is never lost to another window, and the game never overwrites a file
    that isn't my season.
15. My status line tells me nothing that my creature hasn't sensed.

## Other rules
The game's `help` gives the numbers for moving, sensing, trust, wounds and points.
- At dusk the hunter is in the twilight, the jellyfish in the midnight and the squid in the abyss,
  at least 9 cells apart. Everyone sees where the plankton is then, and later only by touch or light.
- A bloom has two mouthfuls, worth 3, 2 or 1 energy from the top layer down, and doesn't grow back.
- Only where a move ends matters. Creatures can pass each other, and share a cell.
- Bites don't heal during a night. A jellyfish that has just been bitten can swim or flash, but can't
  graze. Wounds from the night before don't stop it from grazing.
- Outside a season, every night starts with no bites. In one, the hunter knows the jellyfish's wounds
  at dusk, as it knows its bites, and the squid isn't told.
- When the squid eats the hunter, the jellyfish wins too.
- If endings coincide, the squid's catch comes first, then the fatal bite, a full jellyfish and dawn.
- Trust runs from 0 to 5, and starts at 4. It's kept until the program ends, whoever plays the squid,
  or in a season, until the season does.
- Everyone is told the squid's trust at dusk. During the night only the squid knows how it changes.
  Every status line ends with it: the squid's as it is now, and the other two's as it was at dusk,
  even if they've seen the squid come to an alarm. Theirs says `trust was` from the screen that shows
  tonight's first flash until the night ends, including after `map` and on resuming a season.
- An alarm's outcome is what the squid finds when it gets there. It sees a flash however far off it
  is, but that alone doesn't change its trust.
- An honest alarm is one whose light showed the hunter. The squid can judge only by what it sensed,
  so a flash at a hunter just beyond the light can be found false.
- Alarms that are judged in the same turn are added up before trust is held to its range.
- If the squid reaches a flash that showed the hunter, and doesn't sense it there, trust doesn't
  change. Nor does it for an alarm that's still open when the night ends or is given up.
- The computer's squid keeps answering an alarm for six turns after the flash, unless it finds it
  false. Reaching the spot doesn't end the hunt. Arriving in the sixth is too late to change its trust.
- The computer's squid ignores an alarm beyond its trust, even one that shows the hunter close by,
  but always chases a wake that it feels for itself.
- The shades `█`, `▓`, `▒` and `░` begin at chances of 25%, 8%, 2.5% and 0.8%. Any smaller chance above
  zero is shaded `.`, as in `..`, `*.` on plankton and `H.` under a creature.
- A map goes by how fast the other can swim and what was felt or seen of it. It doesn't count the
  other's energy, or draw conclusions from plankton that's found eaten.
- Enter repeats the last order that was played, and not one that was refused.
- A cell on a map has room for two marks. Plankton under a creature is drawn as `J*` on a map that
  doesn't shade that cell. Two creatures hide it, and if all three share a cell, J is left out.
- An order that's refused or not understood costs no turn.
- `quit` or the end of input leaves at once, with exit code 0, and reveals nothing.
- A season has the seas and dice that the same seed and `again` give outside one.
- A season begins, and its file is made, once the role is known. Leaving before that writes nothing.
- Between a season's nights, my role's full name does what `again` does, and so does `again` with its
  name or letter. Once a season has begun, a lone `j`, `h` or `s` is answered like any unknown word.
- `score` and `rival` are orders only in a season. `rival` shows the latest night, and is refused in
  the dark even if earlier nights are over.
- A season's seed is given after the fifth night's score. No message gives it earlier, not even the
  one that refuses another seed.
- A resumed season shows again all that its latest move showed: the opening at dusk, the screen and
  news after a turn, or the maps, alarms, ending and score. Enter then replays from dusk.
- Only a new night, a turn and giving up write to a season's file. Looking at a season never does.
- Whether a season's file has changed goes by its bytes, so one that's put back as it was hasn't. A
  folder or a pipe in its place is a change. If it's removed, the first window to move saves its own
  season there, however far behind that is.
