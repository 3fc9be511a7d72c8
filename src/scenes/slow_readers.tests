// Players who read slowly or not at all, while more is sent to them.
import shared_state
import server/listener
import server/scenarios { close, wait, write_bytes }
import ../commands
import ../lobby { Shared }
import ../main { with_server }
import ../talk
import ./helpers { begin_race, discard_in_turn, receive, send }

// Serves as main does, but from the test's lobby.
fn serve_test_lobby() -> u8 {
  _ = listener.serve(
    "127.0.0.1",
    scenarios.port,
    talk.options,
    _ => {},
    connection => talk.handle_connection(edit connection),
    talk.send_goodbye,
  )
  0
}

// Has the room send ann up to this much, without her connection asking for it.
fn pile_on_ann(bytes: Int) {
  ann = lobby.Ticket { room: "main", connection: 1 }
  for _ in 0..bytes / (commands.help().size + 1) {
    shared_state.change(Shared, (state, tx) => state.hear(edit tx, ann, "help"))
  }

  wait(1s)
}

// For 20 seconds, three strangers join and leave as fast as they can, and ann reads none of it.
fn flood() {
  for _ in 0..20 {
    for visit in 0..100 {
      _ = write_bytes("stranger{visit % 3}", "join inquisitive{visit % 3}\n", 0s)
      close("stranger{visit % 3}")
    }

    wait(900ms)
    expect not receive("bob").contains("! ")
  }
}

test "a player who stops reading is dropped, and doesn't hold up the room" with scenarios {
  with_server(() => {
    begin_race()
    _ = write_bytes("ann", "help\n".repeat(200), 0s)
    _ = send("cy", "join cy\n")
    wait(55s)
    expect not receive("bob").contains("ann leaves.")
    wait(15s)
    expect receive("bob").contains("ann leaves.\nann discards.\n")
  })
}

test "a player who falls too far behind is told so and dropped, and the race goes on"
    with scenarios, Shared = lobby.new() {
  scenarios.run(serve_test_lobby, () => {
    begin_race()

    // The network holds 64 KB for ann, and then her outbox does.
    for bytes in [60_000, 60_000, 64_000] { pile_on_ann(bytes) }
    reply = write_bytes("ann", "", 1s)
    expect not reply.bytes().contains("! You fell") and not reply.is_closed()

    for bytes in [60_000, 60_000, 68_000] { pile_on_ann(bytes) }
    expect receive("bob") == ""
    last = write_bytes("ann", "", 1s)
    expect last.bytes().ends_with("! You fell too far behind. Goodbye.\n") and last.is_closed()
    expect receive("bob").starts_with("ann leaves.\nann discards.\n")
  })
}

test "a flood of joins costs a racer neither her seat nor her sugar" with scenarios {
  with_server(() => {
    begin_race()
    flood()
    expect not receive("ann").contains("! ")
    expect discard_in_turn(["ann", "bob"])[0]
      .ends_with("Sugar so far: ann 8, bob 8. Type start to race again.\n")

    flood()
    expect not receive("ann").contains("! ")
    _ = send("bob", "start\nback red gold\nquit\n")
    expect send("ann", "back red gold\n{"discard 1\n".repeat(39)}")
      .ends_with("Sugar so far: ann 16. Type start to race again.\n")
  })
}
