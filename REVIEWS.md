# Reviews

## 2027-01-09, at c99f7f1
**I found no bug.**

### What I tried
On the built server:
- 14,000 races of two to five players against a model of my own, with watchers, leavers, dead heats and 89 moves that were too fine. It checked the picture and `cards` at each turn, whether each move was refused, and everybody's sugar after each race.
- Odd input: capitals, CR LF, tabs, control bytes, huge numbers, lines of 256 and 257 bytes, commands at the wrong time, an HTTP request, and a client that closes its sending half.
- The clocks, in real time: `cards` every 10 seconds of a turn, a racer who's away at the deal, and four bots racing on for a watcher.
- Seven kinds of flood, each from three clients. A bystander's `cards` never took over 3 ms. With 2,000 rooms of four bots racing, it took at most 15 ms. I also restarted the server in a race.

On the simulated clock: the 30 minutes of silence, including watchers who sent half a line before a race of over two hours.

I didn't try a slow reader, or measure whether timing gives away a secret.

### For the owner to decide
README.md or NOTES.md allows each of these, but they could hurt a player. I saw each one.
1. **`cards` can list far more than is left.** ann and bob discard for 77 turns. `look` says "1 card left", but ann's `cards` lists 39, including two releases that bob threw away. So late in a race it may not say whether anybody can undo a stretch, which the ticket wanted it for. An exact list needs discards to be face up (NOTES.md's first question).
2. **`cards` can show the other racer's hand.** In a race of two, bob plays 34 cards and never discards, and the deck runs out. ann's list, less her own hand, is then just bob's five cards. A tally on paper would do the same, but rule 4 says that nobody learns my cards. Should the rule allow what can be worked out?
3. **A player can be dropped just after being dealt in.** ann joins, and waits 29½ minutes in silence for bob, who then joins and types `start`. She's asked to back, and 30 seconds later is dropped for silence, with no warning. Should a deal begin her 30 minutes again, as the end of a race does for a watcher?
4. **A lost connection can't be taken up again.** ann has 8 sugar, and her connection closes in the next race. `join ann` is told that the name is taken, the results say that she "left and wins nothing", and her 8 are gone too.
5. **A stranger can tie up a room.** One who sends `join x`, `start` and `quit` leaves ann in a race with nobody. Her friend can only watch until she plays it out, or quits and loses her sugar. And nine quick joins after hers get both her friend's `join` and her own `bot` refused as busy. The default room, `main`, is open to both.
6. **`cards` gains time for a racer who's away.** Typed 5 seconds after the deal, it kept the others waiting 121 seconds for her bet, and not 11. Any line does that, but the ticket says that asking gains no time (NOTES.md's second question).
