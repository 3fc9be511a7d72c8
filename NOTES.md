# Notes

## Open questions about the spec
None.

## Rules that must always hold
1. Stretching or releasing never changes the ants' order, or the bit of rubber that each stands on.
2. A step covers the same ground however stretched the rope is.
3. No position is ever rounded. A move that's too fine to track is refused, and a refused move changes nothing.
4. Nobody learns my cards, or which ants I back, before the race is over, beyond what can be worked out from the moves.
5. Nobody moves out of turn or without the card for it, and nobody can hold up a race for ever.
6. I'm paid once a race, for my two ants. What the results say that I win is just what I'm paid.
7. An ant that finishes ahead always pays more than one behind it. The five ants together never pay more than 20, and no bet wins more than 16.
8. However fast strangers come and go, I keep my seat and my sugar.
9. A bot never cheats. What it backs and plays depends only on its own cards and bet, on what a watcher could know, and on chance: never on anybody else's cards or bet, or on the deck's order.
10. A bot obeys the same rules as I do, and never holds up a race.
11. Nothing that anybody does with bots costs me my seat or my sugar.
12. `cards` never leaves out a card that's still to come. If it says that no release is left, nobody can release a pin.
13. Asking for `cards` costs me no card or turn, and gains me no time that a blank line wouldn't.
14. Once a racer has missed twice in a row, nothing that they type makes me wait over 31 seconds for one bet or turn of theirs, until they've backed or moved.
15. Unless I'm away when I'm dealt in, I'm never dropped for silence within 30 minutes of that deal.
16. If I stay in a room, I go first at least once in any five races, whoever comes and goes.

## Other rules
- A race starts with the ants at 4 cm and pins at 20 and 40. Ants may share a spot, and walk past pins and each other.
- The deck has 78 cards: for each ant, walks of 7, 7, 9, 9, 9, 11, 11 and 13 steps; 8 walks of 6 steps for any ant; 8 pins; 14 stretches; and 8 releases. It's shuffled afresh for each race, and never during one.
- `cards` lists the whole deck, less the cards that have been played and those that the asker has discarded, by choice or by missing a turn. That's the tally that they could keep on paper, and it includes the card that took an ant home. Discards are secret, so others' discards stay on it, even a bot's or those of a player who has left, so it can have more cards than `look` says are left to play.
- Its walk rows give the steps on each card, smallest first, or `none`, and an ant that's home keeps its row. Its last row always counts pins, stretches and releases. Racers and watchers may ask from the deal until the results, and only the asker hears the answer.
- Pins go at whole centimeters. A stretch squeezes the sections next to it, and can't pull a pin onto or past the next.
- A move is too fine if it leads to any position whose lowest denominator is over 10^15.
- A refused move costs neither the card nor the turn, and only its player hears of it. Every refusal begins with `!`.
- Ants that aren't home at the end are placed by where they stand, and those at the same spot are in a dead heat. They share the better place, and split the prizes for the places that they fill equally, each share rounded down. Each backer of an ant gets its whole share.
- A player has two minutes to back or to move. After that, two ants are backed at random, or their first card is discarded. Only their own accepted bet or move, which may be a discard, clears their misses. Other lines and new races don't.
- After two misses in a row they're away, and their turns are passed at once until they type a line, even a blank or refused one, or `cards`. They then have 30 seconds, counted from the deal or the beginning of their turn, until they next back or move. Another miss makes them away again.
- A racer who's away at a deal and types nothing has 10 seconds to back. Racers' clocks are checked twice a second, so each may get a little more, but under a second.
- A player who leaves or is disconnected can't return to that race, and isn't paid. Their turns are discards, their name stays taken until it ends, and the results show their bet with "but left and wins nothing". One who's only away is paid.
- A room holds five people, whatever bots it has, and the default one is `main`. Anybody who knows its name can join. Someone who joins during a race watches it, and plays in the next.
- A room takes at most 10 joins in any 10 seconds, counting strangers' and bots'. Another is refused as busy, unless the room is full or the name is taken, and its connection stays open. Refused joins don't count, and a room that empties forgets its count. So a flood can keep a friend out for as long as it lasts, and the only remedy is a room name that strangers don't know.
- The first turn goes to the racer, person or bot, who has waited longest for it: since the deal at which they last had it, or else since they joined. Turns go round from that racer in the order of joining. Sugar adds up for as long as a player stays connected, and nothing is saved.
- Names of players and rooms are 1 to 12 ASCII letters or digits. All input is read as lower case.
- Before a client has joined, `help` gives the help and how to join, and `quit` closes the connection. Any other line that isn't blank or a well-formed `join` is refused, and they can keep trying. No room hears of it or counts it.
- A line over 256 bytes before joining closes the connection, and so does opening with a web request. After joining, a long line is only refused.
- The server takes 2,000 connections. It drops one that's silent for 30 minutes, reads nothing that it's sent for a minute, or falls 64 KB behind.
- Nobody is dropped for silence while they watch a race, and their 30 minutes begin again when it ends. A deal begins them again for each racer who isn't away at it. It doesn't for one who is, so an abandoned seat is still freed.
- `bot` adds a bot with no sugar, under the first free name of bot1 to bot4, and `dismiss` forgets its sugar. A person who asks for one of those names is told that it's taken, even by a room that's full.
- Their refusals come in this order: `dismiss` names no bot that's here; a race is on; `bot` finds five or more players, counting bots; the room is busy.
- If `start` finds more than five players, bots leave before the deal, highest number first, until five remain.
- A race goes on while any person is in the room, even one who's watching or away. When the last person leaves, the bots and the race go too.
- A bot is dealt in, takes its share of first turns, is paid and is reported just as a person is. It never starts a race, runs out of time or is away.
- A bot backs or moves 1 to 3 seconds after the race begins to wait for it, whatever its cards and bet. That holds with 500 rooms of four bots racing, and a `look` is then answered within half a second.
- Over 1,000 two-player races, a bot wins at least 1 sugar a race more than a player who backs red and gold, makes the longest walk that they can for either, and otherwise discards their first card.
