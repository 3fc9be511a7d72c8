# Notes

## Rules that must always hold
1. Stretching or releasing never changes the ants' order, or the bit of rubber that each stands on.
2. A step covers the same ground however stretched the rope is.
3. No position is ever rounded. A move that's too fine to track is refused, and a refused move changes nothing.
4. Nobody learns my cards, or which ants I back, before the race is over, beyond what can be worked out from the moves.
5. Nobody moves out of turn or without the card for it.
6. Nobody can hold up a race for ever. Once a racer has missed twice in a row, nothing that they type makes me wait over 31 seconds for one bet or turn of theirs, until they've backed or moved.
7. I'm paid once a race, for my two ants. What the results say that I win is just what I'm paid.
8. An ant that finishes ahead always pays more than one behind it. The five ants together never pay more than 20, and no bet wins more than 16.
9. However fast strangers come and go, and whatever anybody does with bots, I keep my seat and my sugar.
10. A bot never cheats. What it backs and plays depends only on its own cards and bet, on what a watcher could know, and on chance: never on anybody else's cards or bet, or on the deck's order.
11. A bot obeys the same rules as I do, and never holds up a race.
12. `cards` never leaves out a card that's still to come, so if it says that no release is left, nobody can release a pin. Asking costs me no card or turn, and gains me no time that a blank line wouldn't.
13. Unless I'm away when I'm dealt in, I'm never dropped for silence within 30 minutes of that deal.
14. If I stay in a room, I go first at least once in any five races, whoever comes and goes.

## Other rules
These are the ones that neither SPEC.md nor README.md gives.

**The race**
- A race starts with the ants at 4 cm and pins at 20 and 40. Ants may share a spot, and walk past pins and each other.
- The deck has 78 cards: for each ant, walks of 7, 7, 9, 9, 9, 11, 11 and 13 steps; 8 walks of 6 steps for any ant; 8 pins; 14 stretches; and 8 releases. It's shuffled afresh for each race, and never during one.
- The first turn goes to the racer, person or bot, who has waited longest for it: since the deal at which they last had it, or else since they joined. Turns go round from that racer in the order of joining.
- Pins go at whole centimeters. A stretch squeezes the sections next to it, and can't pull a pin onto or past the next.
- A move is too fine if it leads to any position whose lowest denominator is over 10^15.
- Racers' clocks are checked twice a second, so each may get a little more than their time, but under a second more.
- Ants that aren't home at the end are placed by where they stand, and those at the same spot are in a dead heat. Each backer of an ant gets its whole share.
- Sugar adds up for as long as a player stays connected, and nothing is saved.

**Rooms**
- Names of players and rooms are 1 to 12 ASCII letters or digits. All input is read as lower case.
- A room holds five people, whatever bots it has. Someone who joins during a race watches it, and plays in the next.
- A room takes at most 10 joins in any 10 seconds, and adding a bot counts as one. Another is refused as busy, unless the room is full or the name is taken, and its connection stays open. Refused joins don't count, and a room that empties forgets its count.
- A racer who leaves or is disconnected can't return to that race. Their turns are discards, their name stays taken until it ends, and the results show their bet with "but left and wins nothing".
- A race goes on while any person is in the room, even one who's watching or away. When the last person leaves, the bots and the race go too.

**Connections**
- Before a client has joined, `help` also says how to join. Any line that isn't blank, `help`, `quit` or a well-formed `join` is refused, and they can keep trying. No room hears of it or counts it.
- A line over 256 bytes before joining closes the connection, and so does opening with a web request. After joining, a long line is only refused.
- The server takes 2,000 connections. It drops one that reads nothing that it's sent for a minute, or falls 64 KB behind.
- It also drops one that's silent for 30 minutes. Nobody is dropped for that while they watch a race, and their 30 minutes begin again when it ends. A deal doesn't begin them again for a racer who's away, so an abandoned seat is still freed.

**Bots**
- `bot` adds a bot with no sugar, under the first free name. A person who asks for a bot's name is told that it's taken, even by a room that's full.
- The refusals of `bot` and `dismiss` come in this order: `dismiss` names no bot that's here; a race is on; `bot` finds five or more players, counting bots; the room is busy.
- Bots that make way for people leave before the deal, highest number first.
- A bot is dealt in, paid and reported just as a person is. It never starts a race.
- A bot's 1 to 3 seconds count from when the race begins to wait for it. They hold with 500 rooms of four bots racing, and a `look` is then answered within half a second.
- Over 1,000 two-player races, a bot wins at least 1 sugar a race more than a player who backs red and gold, makes the longest walk that they can for either, and otherwise discards their first card.
