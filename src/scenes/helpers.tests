// What the scenes share. A scene runs the real main on a simulated network and clock, so a wait
// takes no time and a race can be repeated.
import server/scenarios { wait, write_bytes }
import ../cards

pub const busy = "! That room is busy. Try again in a few seconds.\n"

pub const name_taken = "! That name is taken in this room. Try another.\n"

pub const now_away = """
  Your turns will be passed until you type something.
  Then you'll have just 30 seconds, until you next back or move.

  """

// Sends text on the named connection, which stays open, and returns what arrives within a second.
pub fn send(connection: Str, text: Str) -> Text {
  write_bytes(connection, text, 1s).bytes().utf8_lossy()
}

pub fn receive(connection: Str) -> Text { send(connection, "") }

pub fn wait_until(time: MonotonicTime) { wait(time - Clock.monotonic()) }

// Leaves two players at ann's first turn.
pub fn begin_race() {
  _ = send("ann", "join ann\n")
  _ = send("bob", "join bob\nstart\nback red gold\n")
  expect send("ann", "back blue gold\n").ends_with("Your turn.\n")
  expect receive("bob").ends_with("Waiting for ann to play.\n")
}

// Has these racers discard in this order, each after `pause`, until the race is over or `end_turn`
// comes. Any bots have to play within the pauses. Returns all that each racer has heard.
pub fn discard_in_turn(
  racers: [Str],
  pause: Duration = 0s,
  first_turn: Int = 0,
  end_turn: Int = cards.deck().size,
) -> List<Text> {
  var heard = List.filled(racers.size, Text(""))
  for turn in first_turn..end_turn {
    at = turn % racers.size
    wait(pause)
    heard[at].add(send(racers[at], "discard 1\n"))
    if heard[at].contains("Sugar so far:") { break }
  }

  for at, name in racers {
    heard[at].add(write_bytes(name, "", 10ms).bytes().utf8_lossy())
  }

  heard
}

// Has ann discard, and returns the time at which bob's turn began.
pub fn hand_over_to_bob() -> MonotonicTime {
  began = Clock.monotonic()
  expect send("ann", "discard 1\n").ends_with("ann discards.\nWaiting for bob to play.\n")
  began
}

// Expects ann to hear nothing until `time`, and within a second of it that bob has run out of time.
pub fn expect_bob_to_run_out_at(time: MonotonicTime) -> Text {
  wait_until(time - 20ms)
  expect write_bytes("ann", "", 10ms).bytes().is_empty()
  heard = write_bytes("ann", "", 1020ms).bytes().utf8_lossy()
  expect heard.starts_with("bob has run out of time.\n")
  heard
}

pub type FirstMiss = bet | turn

// Begins a race in which bob misses twice in a row, though he sends `chatter` before each miss. He
// ends up away, at ann's turn. Returns the time at which the race first waited for him in vain.
pub fn race_until_bob_is_away(first_miss: FirstMiss = :bet, chatter: Str = "") -> MonotonicTime {
  _ = send("ann", "join ann\n")
  _ = send("bob", "join bob\n")
  var since = Clock.monotonic()
  _ = send("ann", "start\nback red gold\n")
  if first_miss == :turn {
    _ = send("bob", "back red gold\n")
    since = hand_over_to_bob()
  }

  wait_until(since + 100s)
  _ = send("bob", chatter)
  _ = expect_bob_to_run_out_at(since + 2m)

  began = hand_over_to_bob()
  wait_until(since + 200s)
  expect not send("bob", chatter).contains("will be passed")
  _ = expect_bob_to_run_out_at(began + 2m)
  expect receive("bob").starts_with("bob has run out of time.\n{now_away}bob discards.\n")
  since
}

// Leaves two players between races. Bob is away, and ann has no misses.
pub fn finish_race_without_bob() {
  _ = race_until_bob_is_away()
  _ = discard_in_turn(["ann"])
  expect receive("bob").ends_with("Type start to race again.\n")
}
