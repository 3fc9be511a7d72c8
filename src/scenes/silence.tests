// When somebody is dropped for silence, and what begins their 30 minutes again.
import server/scenarios { wait, write_bytes }
import ../main { with_server }
import ./helpers { begin_race, discard_in_turn, finish_race_without_bob, receive, send, wait_until }

table Typing | text: Str {
  nothing    | ""
  line       | "look\n"
  half_line  | "loo"
}

type Turn = Int where 0 <= it <= 77
type TurnSeconds = Int where 0 <= it <= 100
type Minutes = Int where 0 <= it <= 29

type Past = is_new | has_raced | is_away | has_come_back
type SilentSeconds = Int where 300 <= it <= 1_790

// Expects the connection to last until just before `time`, and then to be dropped for silence.
fn expect_dropped_at(connection: Str, time: MonotonicTime) {
  wait_until(time - 5s)
  before = write_bytes(connection, "", 1s)
  expect not before.is_closed() and not before.bytes().contains("silent")
  wait_until(time + 5s)
  after = write_bytes(connection, "", 1s)
  expect after.bytes().ends_with("! You've been silent for too long. Goodbye.\n")
    and after.is_closed()
}

// Ann waits in silence for 29½ minutes, and then bob deals. Returns the time at which she joined.
fn deal_after_a_long_wait() -> MonotonicTime {
  joined_at = Clock.monotonic()
  _ = send("ann", "join ann\n")
  wait_until(joined_at + 29m + 30s)
  expect send("bob", "join bob\nstart\n").contains("A new race!")
  joined_at
}

// Counting from the last input

test "a silent player has 30 minutes, whether or not they've joined" with scenarios {
  with_server(() => {
    _ = send("ann", each("join ann\n", "\n"))
    expect_dropped_at("ann", Clock.monotonic() + 30m)
  })
}

test "a silent racer has 30 minutes from when they last typed, even in a race" with scenarios {
  with_server(() => {
    begin_race()
    wait(10s)
    _ = send("ann", each("look\n", "loo"))
    typed_at = Clock.monotonic()
    for _ in 0..19 {
      wait(90s)
      _ = send("bob", "discard 1\n")
    }

    expect_dropped_at("ann", typed_at + 30m)
    expect not receive("bob").contains("The race is over!")
  })
}

// Being dealt in

test "a player who has waited long for a deal can still back" with scenarios {
  with_server(() => {
    wait_until(deal_after_a_long_wait() + 31m)
    expect send("ann", "back red gold\n").ends_with("ann has backed two ants.\n")
  })
}

test "deals don't keep the seat of a player who's away" with scenarios {
  with_server(() => {
    joined_at = deal_after_a_long_wait()
    var heard = ""
    while Clock.monotonic() < joined_at + 59m {
      _ = send("bob", "{"discard 1\n".repeat(39)}start\nback red gold\n")
      heard.add(receive("ann"))
      wait(15s)
    }

    expect heard.count("A new race!") > 50 and not heard.contains("silent")
    expect_dropped_at("ann", joined_at + 59m + 30s)
  })
}

test "whenever a deal comes, a silent racer has 30 minutes from it, unless they're away" (
  past: Past,
  has_half_a_line: Bool,
  silence: SilentSeconds,
) with scenarios {
  with_server(() => {
    var typed_at = Clock.monotonic()
    match past {
      :is_new => for name in ["ann", "bob"] { _ = send(name, "join {name}\n") }
      :has_raced => {
        begin_race()
        _ = discard_in_turn(["ann", "bob"])
      }
      :is_away | :has_come_back => finish_race_without_bob()
    }

    var last_words = ""
    if past != :is_away { last_words.add("look\n") }
    if has_half_a_line { last_words.add("loo") }
    if last_words != "" {
      typed_at = Clock.monotonic()
      _ = send("bob", last_words)
    }

    _ = send("ann", "\n")
    wait_until(typed_at + 1s * silence)
    dealt_at = Clock.monotonic()
    expect send("ann", "start\n").contains("A new race!")
    expect_dropped_at("bob", (if past == :is_away { typed_at } else { dealt_at }) + 30m)
  })
}

test "a player whose 30 minutes end just at a deal is either left out of it or kept"
    with scenarios {
  with_server(() => {
    joined_at = Clock.monotonic()
    _ = send("ann", "join ann\n")
    wait(1m)
    _ = send("bob", "join bob\n")
    wait_until(joined_at + 30m + 1ms * each(-3..=3))
    is_dealt_in = simulate(only: [], () => send("bob", "start\n")).contains("A new race!")
    wait(1m)
    expect write_bytes("ann", "", 1s).is_closed() == not is_dealt_in
  })
}

// Watching

test "a silent watcher hears the end of a long race, and then has 30 minutes" with scenarios {
  with_server(() => {
    begin_race()
    _ = send("cy", "join cy\n")
    _ = discard_in_turn(["ann", "bob"], 31s)
    ended_at = Clock.monotonic()
    expect receive("cy").contains("The race is over!")
    expect_dropped_at("cy", ended_at + 30m)
  })
}

test "a silent watcher of four racers is in the totals, and then has 30 minutes" with scenarios {
  with_server(() => {
    racers = ["ann", "bob", "dee", "eve"]
    for name in racers { _ = send(name, "join {name}\n") }
    _ = send("ann", "start\n")
    for name in racers { _ = send(name, "back red gold\n") }
    joined_at = Clock.monotonic()
    _ = send("cy", "join cy\n")
    _ = discard_in_turn(racers, 30s)
    ended_at = Clock.monotonic()
    expect 39m <= ended_at - joined_at <= 40m

    heard = write_bytes("cy", "", 1s)
    expect not heard.is_closed()
    expect heard.bytes()
      .ends_with("Sugar so far: ann 8, bob 8, dee 8, eve 8, cy 0. Type start to race again.\n")
    expect_dropped_at("cy", ended_at + 30m)
  })
}

test "whatever a watcher types and when, they have 30 minutes from that or the race's end" (
  seconds_a_turn: TurnSeconds,
  during: (Turn, Typing),
  afterward: (Minutes, Typing),
  is_dealt_in: Bool,
) with scenarios {
  with_server(() => {
    begin_race()
    _ = send("cy", "join cy\n")
    _ = discard_in_turn(["ann", "bob"], 1s * seconds_a_turn, end_turn: during.0)
    _ = send("cy", during.1.text)
    _ = discard_in_turn(["ann", "bob"], 1s * seconds_a_turn, first_turn: during.0)
    var silent_since = Clock.monotonic()
    expect receive("cy").contains("The race is over!")

    if is_dealt_in { _ = send("ann", "start\n") }
    wait(1m * afterward.0)
    if afterward.1 is not :nothing {
      silent_since = Clock.monotonic()
      _ = send("cy", afterward.1.text)
    }

    expect_dropped_at("cy", silent_since + 30m)
  })
}
