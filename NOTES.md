# Notes

## Open questions about the spec
- **What does a stretch move?** The spec says that it carries some ants forward and strands others. Here it pulls both of its pins outward by the same distance, and squeezes the sections next to them. The rope's two ends count as pins that never move.
- **How fine is too fine?** Here it's any position whose lowest denominator is over 10^15.
- **Does every ant have to finish?** Here the race ends when three are home or the cards run out, and the rest are placed by where they stand. So if nobody walks an ant, all five share first place and everybody wins 20, which is more than the 16 for backing the first two.
- **Should strangers be kept out of a room?** Here anybody who knows its name can join, as often as they like, and everybody is told each time. So five idle connections can keep `main` full, and a flood of joins can put a racer on a slow link 64 KB behind, which costs them their seat and their sugar. A password for a room, or a limit on each address's joins, would help.
- **May a watcher stay silent?** Here they're dropped after 30 minutes like anybody else, even if the race that they're waiting out is still on. The time could count only between races instead.
- **Should a new race wait for a player who's away?** Here they're dealt in, and get two minutes to back before their turns are passed. They could be backed at once, or left out.
- **What should the results say of a racer who has left?** Here they say "and wins 9" as for anybody else, though that racer isn't paid.

## Rules that must always hold
1. Stretching or releasing never changes the ants' order, or the bit of rubber that each stands on.
2. A step covers the same ground however stretched the rope is.
3. No position is ever rounded. A move that's too fine to track is refused, and a refused move changes nothing.
4. Nobody learns my cards, or which ants I back, before the race is over.
5. Nobody moves out of turn or without the card for it, and nobody can hold up a race for ever.
6. I'm paid once a race, for my two ants, and an ant that finishes ahead never pays less than one behind it.

## Other rules
- A race starts with the ants at 4 cm and pins at 20 and 40. Ants may share a spot, and walk past pins and each other.
- The deck has 78 cards: for each ant, walks of 7, 7, 9, 9, 9, 11, 11 and 13 steps; 8 walks of 6 steps for any ant; 8 pins; 14 stretches; and 8 releases. It's shuffled afresh for each race, and never during one.
- Pins go at whole centimeters, and a stretch can't pull one onto or past the next.
- A refused move costs neither the card nor the turn, and only its player hears of it. Every refusal begins with `!`.
- Ants that aren't home and stand at the same spot share the better place. Each backer of an ant gets its whole prize.
- A player has two minutes to back or to move. After that, two ants are backed at random, or their first card is discarded. After two misses in a row, their turns are passed at once until they type a line, even a blank or refused one.
- A player who leaves or is disconnected can't return to that race, and isn't paid. Their turns are discards, their name stays taken until it ends, and their bet is shown with the rest.
- A room holds five players, and the default one is `main`. Anybody who knows its name can join. Someone who joins during a race watches it, and plays in the next.
- Turns go in the order of joining. Each race's first turn goes to the next player after the one who last had it, whoever has come or gone. Sugar adds up for as long as a player stays connected, and nothing is saved.
- Names of players and rooms are 1 to 12 ASCII letters or digits. All input is read as lower case.
- Until a client has joined, any line but a blank one or a well-formed `join` closes the connection. After that, a bad line or one over 256 bytes is only refused.
- The server takes 2,000 connections. It drops one that's silent for 30 minutes, reads nothing that it's sent for a minute, or falls 64 KB behind.
