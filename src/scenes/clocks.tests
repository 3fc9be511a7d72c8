// How long a racer has to back or move, and what follows from running out of time.
import sim
import server/scenarios { wait, write_bytes_until }
import ../main { with_server }
import ./helpers {
  begin_race, expect_bob_to_run_out_at, finish_race_without_bob, hand_over_to_bob, now_away,
  race_until_bob_is_away, receive, send, wait_until,
}

const bob_is_backed = "bob has run out of time.\nbob has backed two ants.\n"

const both_are_paid = "and wins 8.\nSugar so far: ann 8, bob 8. Type start to race again.\n"

// Deals a race while bob is away, and returns the time of the deal.
fn deal_while_bob_is_away() -> MonotonicTime {
  finish_race_without_bob()
  dealt_at = Clock.monotonic()
  expect send("ann", "start\n").starts_with("A new race! Turns go bob, ann.\n")
  _ = receive("bob")
  dealt_at
}

// Bob comes back during ann's turn, and is refused a move in his own. Returns when that began.
fn come_back_and_be_refused() -> MonotonicTime {
  _ = race_until_bob_is_away(chatter: "\n")
  _ = send("bob", "look\n")
  began = hand_over_to_bob()
  wait_until(began + 10s)
  expect send("bob", "pin 0\n").contains("Your turn.\n! ")
  began
}

// Two minutes for each turn

test "a turn lasts two minutes, whatever else its player types" with scenarios {
  with_server(() => {
    begin_race()
    wait(100s)
    expect send("ann", "pin 0\n").starts_with("! ")
    expect receive("bob") == ""
    wait(21s)
    expect receive("bob").starts_with("ann has run out of time.\nann discards.\n")

    // The next player gets two minutes of their own.
    wait(110s)
    expect send("bob", "discard 1\n").starts_with("bob discards.\n")
  })
}

test "asking for the cards every ten seconds doesn't make a turn any longer" with scenarios {
  with_server(() => {
    _ = send("ann", "join ann\n")
    _ = send("bob", "join bob\nstart\nback red gold\n")
    began = Clock.monotonic()
    expect send("ann", "back blue gold\n").ends_with("Your turn.\n")
    _ = receive("bob")
    for tens in 1..12 {
      wait_until(began + 10s * tens)
      reply = send("ann", "cards\n")
      expect reply.starts_with("Still to come:\n") and reply.lines().size == 8
    }

    wait_until(began + 118s)
    expect receive("bob") == ""
    wait_until(began + 121s)
    expect receive("bob").starts_with("ann has run out of time.\nann discards.\n")
  })
}

test "a race ends even if nobody types anything" with scenarios {
  with_server(() => {
    _ = send("ann", "join ann\n")
    _ = send("bob", "join bob\nstart\n")
    wait(7m)
    expect receive("ann").ends_with("Type start to race again.\n")
    wait(24m)
    expect receive("ann").contains("! You've been silent for too long.")
  })
}

// Going away

test "a player who misses two turns isn't waited for until they type again" with scenarios {
  with_server(() => {
    _ = race_until_bob_is_away(first_miss: :turn)
    expect send("ann", "discard 1\n").contains("ann discards.\nbob discards.\n")
    _ = send("bob", "\n")
    expect send("ann", "discard 1\n") == "ann discards.\nWaiting for bob to play.\n"
  })
}

test "a racer who only sends blank lines is away after two misses, and is paid" with scenarios {
  with_server(() => {
    dealt_at = race_until_bob_is_away(chatter: "\n")
    for _ in 0..38 {
      expect send("ann", "discard 1\n").contains("ann discards.\nbob discards.\n")
    }

    expect Clock.monotonic() < dealt_at + 300s  // when he'd send his next
    expect receive("bob").ends_with(both_are_paid)
  })
}

// Coming back in a race

test "a racer who comes back after every miss has 30 seconds a turn, and is paid" with scenarios {
  with_server(() => {
    dealt_at = race_until_bob_is_away(chatter: "\n")
    for _ in 0..38 {
      _ = send("bob", "\n")
      _ = expect_bob_to_run_out_at(hand_over_to_bob() + 30s)
    }

    expect Clock.monotonic() < dealt_at + 25m
    expect receive("bob").ends_with(both_are_paid)
  })
}

test "whenever a 30-second turn begins, it's over in 31, even if the server runs late"
    with scenarios {
  with_server(() => {
    _ = race_until_bob_is_away(chatter: "\n")
    simulate(only: [], () => {
      sim.set_max_delay(50ms)
      for turn in 0..38 {
        _ = send("bob", "\n")
        wait(27ms * turn)
        began = hand_over_to_bob()
        _ = write_bytes_until("ann", "", 1m, reply => reply.bytes().contains("bob discards."))
        expect 30s <= Clock.monotonic() - began <= 31s
      }
    })
  })
}

test "a racer who comes back and moves has two minutes again, and no misses" with scenarios {
  with_server(() => {
    wait_until(come_back_and_be_refused() + 25s)
    expect send("bob", "discard 1\n").starts_with("bob discards.\n")
    wait_until(hand_over_to_bob() + 110s)
    expect send("bob", "discard 1\n").contains("Your turn.\nbob discards.\n")

    _ = expect_bob_to_run_out_at(hand_over_to_bob() + 2m)
    expect not receive("bob").contains("will be passed")
    _ = expect_bob_to_run_out_at(hand_over_to_bob() + 2m)
  })
}

test "a racer who comes back and is only refused is away again in 30 seconds" with scenarios {
  with_server(() => {
    _ = expect_bob_to_run_out_at(come_back_and_be_refused() + 30s)
    expect receive("bob").starts_with("bob has run out of time.\n{now_away}")
    expect send("ann", "discard 1\n").starts_with("ann discards.\nbob discards.\n")
  })
}

test "asking for help, or being refused, wins a racer who was away only 30 seconds a turn"
    with scenarios {
  with_server(() => {
    line = each(Text("help"), "exact", "bot", "dismiss bot1", "x".repeat(300))
    _ = race_until_bob_is_away()
    for _ in 0..2 {
      _ = send("bob", "{line}\n")
      began = hand_over_to_bob()
      wait_until(began + 20s)
      _ = send("bob", "{line}\n")
      _ = expect_bob_to_run_out_at(began + 30s)
      expect receive("bob").starts_with("bob has run out of time.\n{now_away}")
    }
  })
}

// Being away at a deal

test "a racer who's away at the deal holds it up for ten seconds" with scenarios {
  with_server(() => {
    dealt_at = deal_while_bob_is_away()
    _ = send("ann", "back red gold\n")
    wait_until(dealt_at + 9s)
    expect send("ann", "look\n").contains("Waiting for bob to back.\n")
    wait_until(dealt_at + 11.5s)
    heard = receive("ann")
    expect heard.starts_with(bob_is_backed) and heard.ends_with("Your turn.\n")
    expect receive("bob").contains("Your turns will be passed until you type something.\n")
  })
}

test "when one racer is away at the deal, the others keep their two minutes to back"
    with scenarios {
  with_server(() => {
    dealt_at = deal_while_bob_is_away()
    wait_until(dealt_at + 11.5s)
    expect receive("ann") == bob_is_backed
    wait_until(dealt_at + 110s)
    expect send("ann", "back red gold\n").starts_with("ann has backed two ants.\n")
  })
}

test "a racer who's away at the deal and comes back in time has 30 seconds from it" with scenarios {
  with_server(() => {
    dealt_at = deal_while_bob_is_away()
    wait_until(dealt_at + 5s)
    _ = send("bob", each("cards\n", "look\n", "\n", "dance\n"))
    expect expect_bob_to_run_out_at(dealt_at + 30s) == bob_is_backed
    expect receive("bob").contains(now_away)
    wait_until(dealt_at + 110s)
    expect send("ann", "back red gold\n").starts_with("ann has backed two ants.\n")
  })
}

test "a racer who comes back and backs in time has two minutes for their first turn"
    with scenarios {
  with_server(() => {
    dealt_at = deal_while_bob_is_away()
    wait_until(dealt_at + 5s)
    _ = send("bob", "cards\n")
    wait_until(dealt_at + 28s)
    expect send("bob", "back red gold\n") == "bob has backed two ants.\n"
    wait_until(dealt_at + 110s)
    expect send("ann", "back red gold\n").ends_with("Waiting for bob to play.\n")
    _ = expect_bob_to_run_out_at(dealt_at + 110s + 2m)
  })
}

test "a racer who comes back by starting a race has 30 seconds to back" with scenarios {
  with_server(() => {
    finish_race_without_bob()
    dealt_at = Clock.monotonic()
    expect send("bob", "start\n").starts_with("A new race!")
    _ = receive("ann")
    expect expect_bob_to_run_out_at(dealt_at + 30s) == bob_is_backed
    wait_until(dealt_at + 110s)
    expect send("ann", "back red gold\n").starts_with("ann has backed two ants.\n")
  })
}
