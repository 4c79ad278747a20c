# The Jellyfish Raises the Alarm

A three-sided pursuit in the dark, played a line at a time in a UTF-8 terminal of 80 columns.

The jellyfish wants to graze, the hunter wants the jellyfish, and the squid wants the hunter. Nobody
can see. The jellyfish's one defense is to flash, which shows everything nearby to everyone, and may
bring the squid. But false alarms teach the squid to stay away, and it remembers from night to
night. You take any role, and the computer plays the other two. Each creature keeps maps of where
the others are likely to be, and when the night is over you can step through all of them.

## Playing

    stet build
    tmp/main                      # asks which role you want
    tmp/main jellyfish --seed 3   # the same seed and orders give the same game

| Type | To |
|-|-|
| `u` `d` `l` `r`, or a cell such as `c4` | swim one cell that way |
| `ur`, `ddl`, `dash c4` | dash, which costs energy and is felt from afar (predators) |
| `wait` | keep still, so that only touch or light can find you |
| `graze`, `flash` | eat plankton, or raise the alarm (jellyfish) |
| Enter, `auto` | repeat your last order, or let instinct play a turn |
| `help`, `map`, `reveal`, `quit` | read the full rules, look again, give up the night, or leave |

Afterward, Enter or a turn's number shows everyone's maps over the true positions, `log` lists every
move, and `again` or a role's name starts the next night.

## What's proved
- What a creature senses in a turn holds no trace of a creature that's out of its range and out of
  the light, or of plankton that was eaten there. Whoever it does see is really where it sees them.
- A flash is sensed by all three, with the true position of every creature within three cells.
- There's light only when the jellyfish flashes, and that costs it 3 energy. A dash costs 2.
- Nobody moves farther than its speed, or is bitten or eaten from more than a cell away.
- The squid's trust rises only when it's within three cells of a recent alarm and senses the hunter.
  It falls only when the squid gets within a cell of a recent flash that showed no hunter, and then
  it does fall, unless it's already zero or the squid senses the hunter. No alarm is judged twice.

## What's only checked or tested
- That each action is legal and can be paid for is checked on every turn.
- The computer's choices and your screen are made from a creature's mind, which is given only what
  that creature senses. That wiring is tested, as is the measuring of distances.
- Also tested: that no map rules out the truth, that the maps shown afterward are the ones that were
  used, that a squid without trust stays away, that each role wins its share of nights, and that
  honest alarms save the jellyfish more often than silence or crying wolf.
