# Notes

## Open questions about the spec
- **What does a stretch move?** The spec says that it carries some ants forward and strands others. Here it pulls both of its pins outward by the same distance, and squeezes the sections next to them. The rope's two ends count as pins that never move.
- **How fine is too fine?** Here it's any position whose lowest denominator is over 10^15.
- **Does every ant have to finish?** Here the race ends when three are home or the cards run out, and the rest are placed by where they stand.

## Rules that must always hold
1. Stretching or releasing never changes the ants' order, or the bit of rubber that each stands on.
2. A step covers the same ground however stretched the rope is.
3. No position is ever rounded. A move that's too fine to track is refused, and a refused move changes nothing.
4. Nobody learns my cards, or which ants I back, before the race is over.
5. Nobody moves out of turn or without the card for it, and nobody can hold up a race for ever.
6. I'm paid once a race, for my two ants, and an ant that finishes ahead never pays less than one behind it.
