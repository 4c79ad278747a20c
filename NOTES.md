# Notes

## Open questions about the spec
- **Who sees a flash?** "Everyone" is taken literally: all three creatures, however far off, learn
  what the light shows. So the squid can see that a flash shows no hunter, and may come anyway,
  since the jellyfish feels farther than its light reaches.
- **What is an alarm's outcome?** It's taken to be what the squid finds when it gets there. Seeing
  the light from afar isn't enough to change its trust.
- **What is an honest alarm?** One whose light showed the hunter. A jellyfish that flashes at a real
  hunter just beyond the light is still blamed, if the squid arrives and senses no hunter. In the computer's
  play, about a third of the alarms found false had the hunter one or two cells beyond the light.
- **Should a distrustful squid strike at a hunter that's lit beside it?** It doesn't. Light takes the
  place of a wake, so at trust 0 it pounces on a hunter that dashes by in the dark, and can ignore
  the same hunter in a flash, two cells away. It could instead attack any hunter seen that close.
- **Should giving up a night spare a false alarm?** It does: after `reveal`, an alarm that the squid
  hadn't reached costs no trust. The computer could instead play out the squid's swim.
- **Who wins when the squid eats the hunter?** Both the squid and the jellyfish, since the alarm is
  meant to be a defense.
- **Who can flash?** Only the jellyfish.

## Rules that must always hold
1. Nobody cheats: each creature, mine included, acts only on what it has sensed or seen in a flash.
2. A flash never lies. It shows everything nearby, where it really is, to everyone.
3. Every flash is paid for, and nobody spends energy that they don't have.
4. The squid's trust changes only after an alarm whose outcome it was there to observe.
5. False alarms teach the squid to stay away, and an honest alarm never does.
6. Nobody moves farther than they can swim, or is bitten or eaten from out of reach.
7. The maps that I'm shown afterward are the ones that the creatures really used, and none of them
   ever rules out the truth.

## Other rules
The game's `help` gives the numbers for moving, sensing and trust.
- At dusk the hunter is in the twilight, the jellyfish in the midnight and the squid in the abyss,
  at least 9 cells apart. Everyone sees where the plankton is then, and later only by touch or light.
- A bloom has two mouthfuls, worth 3, 2 or 1 energy from the top layer down, and doesn't grow back.
- Only where a move ends matters. Creatures can pass each other, and share a cell.
- Bites don't heal. A jellyfish that has just been bitten can swim or flash, but can't graze.
- If endings coincide, the squid's catch comes first, then the fatal bite, a full jellyfish and dawn.
- Trust runs from 0 to 5, and starts at 4. It's kept until the program ends, whoever plays the squid.
- Everyone is told the squid's trust at dusk. During the night only the squid knows it.
- Alarms that are judged in the same turn are added up before trust is held to its range.
- If the squid reaches a flash that showed the hunter, and doesn't sense it there, trust doesn't
  change. Nor does it for an alarm that's still open when the night ends.
- The computer's squid keeps answering an alarm for five turns after the flash, unless it finds it
  false. Reaching the spot doesn't end the hunt.
- The computer's squid ignores an alarm beyond its trust, even one that shows the hunter, but always
  chases a wake that it feels for itself.
- A cell with less than a 0.8% chance isn't shaded, so it looks like one that's ruled out.
- A map goes by how fast the other can swim and what was felt or seen of it. It doesn't count the
  other's energy, or draw conclusions from plankton that's found eaten.
- Enter repeats the last order that was played, and not one that was refused.
- A cell on a map has room for two marks. Plankton under a creature is drawn as `J*` on a map that
  doesn't shade that cell. Two creatures hide it, and if all three share a cell, J is left out.
- An order that's refused or not understood costs no turn.
- `quit` or the end of input leaves at once, with exit code 0, and reveals nothing.
