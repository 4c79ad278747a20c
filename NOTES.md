# Notes

## Open questions about the spec
- **Who sees a flash?** "Everyone" is taken literally: all three creatures, however far off, learn
  what the light shows. So the squid can see that a flash shows no hunter, and may come anyway,
  since the jellyfish feels farther than its light reaches.
- **What is an alarm's outcome?** It's taken to be what the squid finds when it gets there. Seeing
  the light from afar isn't enough to change its trust.
- **Who wins when the squid eats the hunter?** Both the squid and the jellyfish, since the alarm is
  meant to be a defense.
- **Who can flash?** Only the jellyfish.

## Rules that must always hold
1. Nobody cheats: each creature, mine included, acts only on what it has sensed or seen in a flash.
2. A flash never lies. It shows everything nearby, where it really is, to everyone.
3. Every flash is paid for, and nobody spends energy that they don't have.
4. The squid's trust changes only after an alarm whose outcome it was there to observe.
5. False alarms teach the squid to stay away, and an honest alarm never does.
6. Nobody moves farther than they can swim, or is bitten or eaten from out of reach.
7. The maps that I'm shown afterward are the ones that the creatures really used, and none of them
   ever rules out the truth.
