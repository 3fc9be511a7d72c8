# Reviews

## 2027-01-09, at c99f7f1
**I found no bug.**

### What I tried
On the built server:
- 14,000 races of two to five players against a model of my own, with watchers, leavers, dead heats and 89 moves that were too fine. It checked the picture and `cards` at each turn, whether each move was refused, and everybody's sugar after each race.
- Odd input: capitals, CR LF, tabs, control bytes, huge numbers, lines of 256 and 257 bytes, commands at the wrong time, an HTTP request, and a client that closes its sending half.
- The clocks, in real time: `cards` every 10 seconds of a turn, a racer who's away at the deal, and four bots racing on for a watcher.
- Seven kinds of flood, each from three clients. A bystander's `cards` never took over 3 ms. With 2,000 rooms of four bots racing, it took at most 15 ms. I also restarted the server in a race.

On the simulated clock: the 30 minutes of silence, including watchers who sent half a line before a race of over two hours.

I didn't try a slow reader, or measure whether timing gives away a secret.

### For the owner to decide
README.md or NOTES.md allows each of these, but they could hurt a player. I saw each one.
1. **`cards` can list far more than is left.** ann and bob discard for 77 turns. `look` says "1 card left", but ann's `cards` lists 39, including two releases that bob threw away. So late in a race it may not say whether anybody can undo a stretch, which the ticket wanted it for. An exact list needs discards to be face up (NOTES.md's first question).
2. **`cards` can show the other racer's hand.** In a race of two, bob plays 34 cards and never discards, and the deck runs out. ann's list, less her own hand, is then just bob's five cards. A tally on paper would do the same, but rule 4 says that nobody learns my cards. Should the rule allow what can be worked out?
3. **A player can be dropped just after being dealt in.** ann joins, and waits 29½ minutes in silence for bob, who then joins and types `start`. She's asked to back, and 30 seconds later is dropped for silence, with no warning. Should a deal begin her 30 minutes again, as the end of a race does for a watcher?
4. **A lost connection can't be taken up again.** ann has 8 sugar, and her connection closes in the next race. `join ann` is told that the name is taken, the results say that she "left and wins nothing", and her 8 are gone too.
5. **A stranger can tie up a room.** One who sends `join x`, `start` and `quit` leaves ann in a race with nobody. Her friend can only watch until she plays it out, or quits and loses her sugar. And nine quick joins after hers get both her friend's `join` and her own `bot` refused as busy. The default room, `main`, is open to both.
6. **`cards` gains time for a racer who's away.** Typed 5 seconds after the deal, it kept the others waiting 121 seconds for her bet, and not 11. Any line does that, but the ticket says that asking gains no time (NOTES.md's second question).

## 2027-01-09, second review, at 5e59f6a
**I found no bug.**

### What I tried
I looked where the review above didn't, on the built server:
- The 30 minutes of silence in real time, for 12 clients: joined or not, racing or watching, and with half a line or an overlong one pending. Each was dropped on the second that NOTES.md gives.
- Long use: 49,000 races on the same two connections, with the first turn and both totals checked at each, 500,000 refused joins, and 400,000 rooms abandoned in a race. The server stayed under 6 MB, and left no socket open.
- A full server: 5,000 more callers cost no racer or watcher their seat. It also took 2,000 players when started with a soft limit of 1,024 files.
- 1,363 races against a bot, by a player who made the fractions as fine as she could. By an exact model, each of the bot's stretches and releases gained what README.md asks, and no bot stalled.
- Timing: a bot's average pause was the same, within 10 ms, whichever ant it backed. I didn't look for differences of microseconds.
- Slow readers, at 240, 960 and 7,000 bytes a second (see 2 below).
- Endless lines from players and from watchers, lines split at the limit, odd names, bad addresses, a shutdown with half a line pending, and the process frozen for five minutes in a race, which cost one turn.

### For the owner to decide
I saw each of these, and an owner could fairly have wanted each.
1. **One player can drag a race out for 80 minutes.** bob never backs or moves, but sends a blank line every 100 seconds, so he's never away. ann moves at once, and on the simulated clock her race took 81 minutes. Her only way out is to quit and lose her sugar. Should two misses in a row shorten a racer's clock until they really move?
2. **Strangers can race a very slow reader out of her seat.** ann is away, and reads 960 bytes a second through a small buffer. Two strangers in her room play a whole race every 10 seconds. After 6½ minutes she was dropped with "You fell too far behind", which would lose any sugar that she had. At 7,000 bytes a second she kept her seat. NOTES.md allows the drop, and its rule 8 covers only strangers who come and go.
3. **A bot's walks give away its bet.** It never walks an ant that it didn't back. Its first five turns showed both of its ants in 1,178 of the 1,363 races, and all but four races showed them before the results. Should a bot ever bluff?
4. **Whoever rejoins before each race can always go first.** ann and bob have each gone first once. x then joined before each of five races and left during it, and all five went "x, ann, bob". That follows NOTES.md's rule, but ann and bob never start again.
5. **README.md leaves out one of a bot's rules.** It says that a bot plays the card that adds most to its lead, and discards if nothing gains a quarter of a centimeter. But a walk to the sugar counts as all of its steps. With gold at 59 and red at 4, a bot that backs both chose `walk gold 9` over `walk red 7`, and 148 walks in my races gained less than a quarter. The play looks right, since it takes a place, so it's the words that need changing.
6. **A newcomer's first slip closes the connection.** `help`, `join mary-ann` and `join José` each get "Goodbye". The last two are told "up to 12 letters or digits", though José has four letters. Should they get another try, as a name that's taken does?
