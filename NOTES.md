# Notes

## Rules that must always hold
1. Nobody cheats. Each creature, mine included, acts only on what it has sensed or seen in a flash.
   My status line tells me nothing more, and a creature's dice tell it nothing of where the others
   or the plankton are.
2. A flash never lies. It shows everything nearby, where it really is, to everyone.
3. Every flash is paid for, and nobody spends energy that they don't have.
4. The squid's trust changes only after an alarm whose outcome it was there to observe. False alarms
   teach it to stay away, and an honest alarm, whose light showed the hunter, never does.
5. Nobody moves farther than they can swim, or is bitten or eaten from out of reach.
6. The maps that I'm shown afterward are the ones that the creatures really used, and none of them
   ever rules out the truth.
7. Every map that I'm shown, in the dark or afterward, shades just the cells where its creature
   thinks that the other could be. A cell that creatures share has room only for their letters.
8. Stopping and resuming never changes a season. I can't take back a turn, dodge a false alarm or
   re-enter a night that I've seen.
9. Nothing that I do changes the rival's nights, they never touch mine, and I learn nothing of one
   until my own night in that sea is over.
10. Each night of a season is scored exactly once, by how it ended.
11. A move that I've been shown is never lost to another window, and the game never overwrites a file
    that isn't my season.

## Other rules
The game's `help` gives the numbers for moving and sensing.

### A night
- At dusk the hunter is in the twilight, the jellyfish in the midnight and the squid in the abyss,
  at least 9 cells apart. Everyone sees where the plankton is then, and later only by touch or light.
- A bloom has two mouthfuls, worth 3, 2 or 1 energy from the top layer down, and doesn't grow back.
- Only where a move ends matters. Creatures can pass each other, and share a cell.
- Bites don't heal during a night. A jellyfish that has just been bitten can swim or flash, but can't
  graze. Wounds from the night before don't stop it from grazing.
- If endings coincide, the squid's catch comes first, then the fatal bite, a full jellyfish and dawn.
- An order that's refused or not understood costs no turn, and isn't the one that Enter repeats.
- `quit` or the end of input leaves at once, with exit code 0, and reveals nothing.

### The squid
- Trust starts at 4. Outside a season, it's kept until the program ends, whoever plays the squid.
- The squid can judge only by what it sensed, so a flash at a hunter just beyond the light can be
  found false.
- Alarms that are judged in the same turn are added up before trust is held to its range. One that's
  still open when the night ends or is given up changes nothing.
- The computer's squid goes on answering an honest alarm after it has reached the spot.
- The computer's squid ignores an alarm beyond its trust, even one that shows the hunter close by,
  but always chases a wake that it feels for itself.

### The maps
- The shades `█`, `▓`, `▒` and `░` begin at chances of 25%, 8%, 2.5% and 0.8%. Any smaller chance above
  zero is shaded `.`, as in `..`, `*.` on plankton and `H.` under a creature.
- A map goes by how fast the other can swim and what was felt or seen of it. It doesn't count the
  other's energy, or draw conclusions from plankton that's found eaten.
- A cell on a map has room for two marks. Plankton under a creature is drawn as `J*` on a map that
  doesn't shade that cell. Two creatures hide it, and if all three share a cell, J is left out.

### A season
- A season begins, and its file is made, once the role is known. Leaving before that writes nothing,
  and nor does looking at a season.
- The hunter knows the jellyfish's wounds at dusk, as it knows its bites, and the squid isn't told.
- Between nights, `again` with my role's name or letter does what `again` does.
- `rival` shows the latest night, and is refused in the dark even if earlier nights are over.
- The message that refuses another seed doesn't give the season's.
- A resumed season shows again all that its latest move showed: the opening at dusk, the screen and
  news after a turn, or the maps, alarms, ending and score. Enter then replays from dusk.
- Whether a season's file has changed goes by its bytes, so one that's put back as it was hasn't. A
  folder or a pipe in its place is a change. If it's removed, the first window to move saves its own
  season there, however far behind that is.
