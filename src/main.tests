// These tests run the real main on a simulated network and clock, so a wait takes no time and a
// race can be repeated.
import shared_state
import sim
import tasks
import server/scenarios { checkpoint, close, send_sigterm, wait, write_bytes, write_bytes_until }
import ./commands
import ./room { PlayerId }
import ./scenes/helpers {
  begin_race, busy, discard_in_turn, expect_bob_to_run_out_at, finish_race_without_bob,
  hand_over_to_bob, name_taken, now_away, race_until_bob_is_away, receive, send, wait_until,
}

pub fn with_server(scenario: fn()) {
  scenarios.run(main, settings: ["--listen", "127.0.0.1:8090"], scenario)
}

test "a shutdown doesn't wait for an idle player" with scenarios {
  with_server(() => {
    _ = send("ann", "join ann\n")
    since = checkpoint()
    send_sigterm()
    expect since.exit_codes() == [0]
    expect checkpoint().at - since.at < 1000
    expect receive("ann") == "! The server is shutting down. Goodbye.\n"
  })
}

test "nor does a shutdown wait for a watcher" with scenarios {
  with_server(() => {
    begin_race()
    _ = send("cy", "join cy\n")
    since = checkpoint()
    send_sigterm()
    expect since.exit_codes() == [0]
    expect checkpoint().at - since.at < 1000
    expect receive("cy").ends_with("! The server is shutting down. Goodbye.\n")
  })
}

test "a race is played to its end over the network" with scenarios {
  with_server(() => {
    begin_race()
    heard = discard_in_turn(["ann", "bob"])
    expect heard[1].count(" discards.\n") == 78
    expect heard[1].ends_with("""
      The race is over!
        1st red   pays 4
        1st gold  pays 4
        1st green pays 4
        1st blue  pays 4
        1st black pays 4
      ann backed blue and gold, and wins 8.
      bob backed red and gold, and wins 8.
      Sugar so far: ann 8, bob 8. Type start to race again.

      """)
    expect heard[0].ends_with("Sugar so far: ann 8, bob 8. Type start to race again.\n")
  })
}

test "a player's cards and bet only go down their own connection" with scenarios {
  with_server(() => {
    names = ["ann", "bob", "cy"]
    script = [
      ("ann", "join ann"),
      ("bob", "join bob\nstart"),
      ("cy", "join cy"),
      ("ann", "back blue black\nlook"),
      ("bob", "back gold green"),
      ("ann", "discard 1\nlook"),
      ("cy", "look"),
      ("bob", "discard 1"),
    ]

    var heard = Map<Text, Text>()
    for (name, line) in script { heard.get_or_insert(name, "").add(send(name, "{line}\n")) }
    all = names.map(name => heard[name] + receive(name))
    expect all.map(text => text.count("Your cards:")) == [5, 2, 0]
    expect all.map(text => text.count("blue and black")) == [4, 0, 0]
    expect all.map(text => text.count("gold and green")) == [0, 1, 0]
  })
}

test "a dropped connection passes its turns" with scenarios {
  with_server(() => {
    begin_race()
    close("ann")
    expect receive("bob").starts_with("ann leaves.\nann discards.\nYou back red and gold.\n")
  })
}

test "the results say that a racer who has left wins nothing" with scenarios {
  with_server(() => {
    _ = send("ann", "join ann\n")
    _ = send("bob", "join bob\nstart\nback green blue\n")
    _ = send("ann", "back red gold\n")
    if each(true, false) { _ = send("bob", "quit\n") } else { close("bob") }
    _ = receive("ann")
    expect send("ann", "discard 1\n".repeat(39)).ends_with("""
      ann backed red and gold, and wins 8.
      bob backed green and blue, but left and wins nothing.
      Sugar so far: ann 8. Type start to race again.

      """)
  })
}

test "players who start and back at once get one race" with scenarios {
  with_server(() => {
    for i in 0..3 { _ = send("p{i}", "join p{i}\n") }
    replies =
      simulate(only: [], () => tasks.map_index(3, i => send("p{i}", "start\nback red gold\n")))
    heard = List.filled_by(3, i => replies[i] + receive("p{i}"))
    expect heard.all(text => text.count("A new race!") == 1 and text.count("has backed") == 3)
    expect heard.map(text => text.count("Your turn.")) == [1, 0, 0]
    expect heard.count(text => text.contains("! A race is already on.")) == 2
  })
}

test "of three who ask for the cards at once, only the one who discarded sees what went"
    with scenarios {
  with_server(() => {
    begin_race()
    _ = send("cy", "join cy\n")
    at_deal = send("cy", "cards\n")
    _ = send("ann", "discard 1\n")
    names = ["ann", "bob", "cy"]
    for name in names { _ = receive(name) }
    replies = simulate(only: [], () => tasks.map(names, name => send(name, "cards\n")))
    expect replies.all(reply => reply.starts_with("Still to come:\n") and reply.lines().size == 8)
    expect replies.map(reply => reply == at_deal) == [false, true, true]
  })
}

test "a player who stops reading is dropped, and doesn't hold up the room" with scenarios {
  with_server(() => {
    begin_race()
    _ = write_bytes("ann", "help\n".repeat(200), 0s)
    _ = send("cy", "join cy\n")
    wait(55s)
    expect not receive("bob").contains("ann leaves.")
    wait(15s)
    expect receive("bob").contains("ann leaves.\nann discards.\n")
  })
}

// Serves as main does, but from the test's lobby.
fn serve_test_lobby() -> u8 {
  _ = listener.serve(
    "127.0.0.1",
    scenarios.port,
    talk.options,
    _ => {},
    connection => talk.handle_connection(edit connection),
    talk.send_goodbye,
  )
  0
}

// Has the room send ann up to this much, without her connection asking for it.
fn pile_on_ann(bytes: Int) {
  ann = lobby.Ticket { room: "main", player: PlayerId { number: 1 } }
  for _ in 0..bytes / (commands.help().size + 1) {
    shared_state.change(Shared, (state, tx) => state.hear(edit tx, ann, "help"))
  }

  wait(1s)
}

test "a player who falls too far behind is told so and dropped, and the race goes on"
    with scenarios, Shared = lobby.new() {
  scenarios.run(serve_test_lobby, () => {
    begin_race()

    // The network holds 64 KB for ann, and then her outbox does.
    for bytes in [60_000, 60_000, 64_000] { pile_on_ann(bytes) }
    reply = write_bytes("ann", "", 1s)
    expect not reply.bytes().contains("! You fell") and not reply.is_closed()

    for bytes in [60_000, 60_000, 68_000] { pile_on_ann(bytes) }
    expect receive("bob") == ""
    last = write_bytes("ann", "", 1s)
    expect last.bytes().ends_with("! You fell too far behind. Goodbye.\n") and last.is_closed()
    expect receive("bob").starts_with("ann leaves.\nann discards.\n")
  })
}

// For 20 seconds, three strangers join and leave as fast as they can, and ann reads none of it.
fn flood() {
  for _ in 0..20 {
    for visit in 0..100 {
      _ = write_bytes("stranger{visit % 3}", "join inquisitive{visit % 3}\n", 0s)
      close("stranger{visit % 3}")
    }

    wait(900ms)
    expect not receive("bob").contains("! ")
  }
}

test "a flood of joins costs a racer neither her seat nor her sugar" with scenarios {
  with_server(() => {
    begin_race()
    flood()
    expect not receive("ann").contains("! ")
    expect discard_in_turn(["ann", "bob"])[0]
      .ends_with("Sugar so far: ann 8, bob 8. Type start to race again.\n")

    flood()
    expect not receive("ann").contains("! ")
    _ = send("bob", "start\nback red gold\nquit\n")
    expect send("ann", "back red gold\n{"discard 1\n".repeat(39)}")
      .ends_with("Sugar so far: ann 16. Type start to race again.\n")
  })
}
