// These tests run the real main on a simulated network and clock, so a wait takes no time and a
// race can be repeated.
import shared_state
import sim
import tasks
import server/scenarios { checkpoint, close, send_sigterm, wait, write_bytes, write_bytes_until }
import ./commands
import ./room { PlayerId }
import ./scenes/helpers {
  begin_race, busy, discard_in_turn, expect_bob_to_run_out_at, finish_race_without_bob,
  hand_over_to_bob, name_taken, now_away, race_until_bob_is_away, receive, send, wait_until,
}

pub fn with_server(scenario: fn()) {
  scenarios.run(main, settings: ["--listen", "127.0.0.1:8090"], scenario)
}

test "a shutdown doesn't wait for an idle player" with scenarios {
  with_server(() => {
    _ = send("ann", "join ann\n")
    since = checkpoint()
    send_sigterm()
    expect since.exit_codes() == [0]
    expect checkpoint().at - since.at < 1000
    expect receive("ann") == "! The server is shutting down. Goodbye.\n"
  })
}

test "nor does a shutdown wait for a watcher" with scenarios {
  with_server(() => {
    begin_race()
    _ = send("cy", "join cy\n")
    since = checkpoint()
    send_sigterm()
    expect since.exit_codes() == [0]
    expect checkpoint().at - since.at < 1000
    expect receive("cy").ends_with("! The server is shutting down. Goodbye.\n")
  })
}

test "a race is played to its end over the network" with scenarios {
  with_server(() => {
    begin_race()
    heard = discard_in_turn(["ann", "bob"])
    expect heard[1].count(" discards.\n") == 78
    expect heard[1].ends_with("""
      The race is over!
        1st red   pays 4
        1st gold  pays 4
        1st green pays 4
        1st blue  pays 4
        1st black pays 4
      ann backed blue and gold, and wins 8.
      bob backed red and gold, and wins 8.
      Sugar so far: ann 8, bob 8. Type start to race again.

      """)
    expect heard[0].ends_with("Sugar so far: ann 8, bob 8. Type start to race again.\n")
  })
}

test "a player's cards and bet only go down their own connection" with scenarios {
  with_server(() => {
    names = ["ann", "bob", "cy"]
    script = [
      ("ann", "join ann"),
      ("bob", "join bob\nstart"),
      ("cy", "join cy"),
      ("ann", "back blue black\nlook"),
      ("bob", "back gold green"),
      ("ann", "discard 1\nlook"),
      ("cy", "look"),
      ("bob", "discard 1"),
    ]

    var heard = Map<Text, Text>()
    for (name, line) in script { heard.get_or_insert(name, "").add(send(name, "{line}\n")) }
    all = names.map(name => heard[name] + receive(name))
    expect all.map(text => text.count("Your cards:")) == [5, 2, 0]
    expect all.map(text => text.count("blue and black")) == [4, 0, 0]
    expect all.map(text => text.count("gold and green")) == [0, 1, 0]
  })
}

test "a dropped connection passes its turns" with scenarios {
  with_server(() => {
    begin_race()
    close("ann")
    expect receive("bob").starts_with("ann leaves.\nann discards.\nYou back red and gold.\n")
  })
}

test "the results say that a racer who has left wins nothing" with scenarios {
  with_server(() => {
    _ = send("ann", "join ann\n")
    _ = send("bob", "join bob\nstart\nback green blue\n")
    _ = send("ann", "back red gold\n")
    if each(true, false) { _ = send("bob", "quit\n") } else { close("bob") }
    _ = receive("ann")
    expect send("ann", "discard 1\n".repeat(39)).ends_with("""
      ann backed red and gold, and wins 8.
      bob backed green and blue, but left and wins nothing.
      Sugar so far: ann 8. Type start to race again.

      """)
  })
}

test "players who start and back at once get one race" with scenarios {
  with_server(() => {
    for i in 0..3 { _ = send("p{i}", "join p{i}\n") }
    replies =
      simulate(only: [], () => tasks.map_index(3, i => send("p{i}", "start\nback red gold\n")))
    heard = List.filled_by(3, i => replies[i] + receive("p{i}"))
    expect heard.all(text => text.count("A new race!") == 1 and text.count("has backed") == 3)
    expect heard.map(text => text.count("Your turn.")) == [1, 0, 0]
    expect heard.count(text => text.contains("! A race is already on.")) == 2
  })
}

test "of three who ask for the cards at once, only the one who discarded sees what went"
    with scenarios {
  with_server(() => {
    begin_race()
    _ = send("cy", "join cy\n")
    at_deal = send("cy", "cards\n")
    _ = send("ann", "discard 1\n")
    names = ["ann", "bob", "cy"]
    for name in names { _ = receive(name) }
    replies = simulate(only: [], () => tasks.map(names, name => send(name, "cards\n")))
    expect replies.all(reply => reply.starts_with("Still to come:\n") and reply.lines().size == 8)
    expect replies.map(reply => reply == at_deal) == [false, true, true]
  })
}

test "a player who stops reading is dropped, and doesn't hold up the room" with scenarios {
  with_server(() => {
    begin_race()
    _ = write_bytes("ann", "help\n".repeat(200), 0s)
    _ = send("cy", "join cy\n")
    wait(55s)
    expect not receive("bob").contains("ann leaves.")
    wait(15s)
    expect receive("bob").contains("ann leaves.\nann discards.\n")
  })
}

// Serves as main does, but from the test's lobby.
fn serve_test_lobby() -> u8 {
  _ = listener.serve(
    "127.0.0.1",
    scenarios.port,
    talk.options,
    _ => {},
    connection => talk.handle_connection(edit connection),
    talk.send_goodbye,
  )
  0
}

// Has the room send ann up to this much, without her connection asking for it.
fn pile_on_ann(bytes: Int) {
  ann = lobby.Ticket { room: "main", player: PlayerId { number: 1 } }
  for _ in 0..bytes / (commands.help().size + 1) {
    shared_state.change(Shared, (state, tx) => state.hear(edit tx, ann, "help"))
  }

  wait(1s)
}

test "a player who falls too far behind is told so and dropped, and the race goes on"
    with scenarios, Shared = lobby.new() {
  scenarios.run(serve_test_lobby, () => {
    begin_race()

    // The network holds 64 KB for ann, and then her outbox does.
    for bytes in [60_000, 60_000, 64_000] { pile_on_ann(bytes) }
    reply = write_bytes("ann", "", 1s)
    expect not reply.bytes().contains("! You fell") and not reply.is_closed()

    for bytes in [60_000, 60_000, 68_000] { pile_on_ann(bytes) }
    expect receive("bob") == ""
    last = write_bytes("ann", "", 1s)
    expect last.bytes().ends_with("! You fell too far behind. Goodbye.\n") and last.is_closed()
    expect receive("bob").starts_with("ann leaves.\nann discards.\n")
  })
}

// For 20 seconds, three strangers join and leave as fast as they can, and ann reads none of it.
fn flood() {
  for _ in 0..20 {
    for visit in 0..100 {
      _ = write_bytes("stranger{visit % 3}", "join inquisitive{visit % 3}\n", 0s)
      close("stranger{visit % 3}")
    }

    wait(900ms)
    expect not receive("bob").contains("! ")
  }
}

test "a flood of joins costs a racer neither her seat nor her sugar" with scenarios {
  with_server(() => {
    begin_race()
    flood()
    expect not receive("ann").contains("! ")
    expect discard_in_turn(["ann", "bob"])[0]
      .ends_with("Sugar so far: ann 8, bob 8. Type start to race again.\n")

    flood()
    expect not receive("ann").contains("! ")
    _ = send("bob", "start\nback red gold\nquit\n")
    expect send("ann", "back red gold\n{"discard 1\n".repeat(39)}")
      .ends_with("Sugar so far: ann 16. Type start to race again.\n")
  })
}

const bot_time = 3s  // the longest that a bot may take to back or move

// Types a line after which the race waits for bot1, and returns all that's heard until it has
// acted.
fn wait_for_bot(line: Str) -> Text {
  sent_at = Clock.monotonic()
  var heard = send("ann", "{line}\n")
  wait_until(sent_at + 850ms)
  expect not heard.contains("\nbot1 ") and write_bytes("ann", "", 149ms).bytes().is_empty()
  heard.add(write_bytes("ann", "", 2s).bytes().utf8_lossy())
  expect heard.count("\nbot1 ") - heard.count("\nbot1 backed ") == 1
  heard
}

// The number that follows `label`, as in "red pays 6".
fn number_after(text: Str, label: Str) -> Int {
  rest = text.cut_text(label).1 else panic("it doesn't say {label}")
  rest.words().first()?.trim_chars(ascii_set(",.")).to_int() else panic("no number follows {label}")
}

// What the results say that bot1's two ants pay.
fn bot_winnings(results: Str) -> Int {
  [first, "and", second, ..] = (results.cut_text("bot1 backed ").1 else "").words().list() else {
    panic("the results give each racer's bet")
  }

  [first, second.trim_suffix(",")].sum(ant => number_after(results, "{ant.pad_end(5)} pays "))
}

test "somebody who's alone races a bot, which takes 1 to 3 seconds and keeps its secrets"
    with scenarios {
  with_server(() => {
    _ = send("ann", "join ann\n")
    expect send("ann", "start\n") == "! A race needs at least two players. Type bot to add one.\n"
    expect send("ann", "bot\n") == "bot1 joins. Here now: ann, bot1.\n"
    var heard = wait_for_bot("start\nback red gold"), turns = 1
    expect heard.starts_with("A new race! Turns go ann, bot1.\n")
    expect heard.contains("ann has backed two ants.\nbot1 has backed two ants.\n")
    while not heard.contains("The race is over!") {
      expect heard.count("Your cards:") == turns + 1
        and heard.count("You back red and gold") == turns
      expect not heard.contains("bot1 backed")
      wait(137ms * turns)
      heard.add(wait_for_bot("discard 1"))
      turns += 1
    }

    won = bot_winnings(heard)
    anns = number_after(heard, "ann backed red and gold, and wins ")
    totals = if won > anns { "bot1 {won}, ann {anns}" } else { "ann {anns}, bot1 {won}" }
    expect heard.contains(", and wins {won}.\nSugar so far: {totals}.")
    expect send("ann", "start\n").starts_with("A new race! Turns go bot1, ann.\n")
  })
}

test "a person can't have a bot's name, even in an empty room or a full one" with scenarios {
  with_server(() => {
    people = each(0, 5)
    for i in 0..people { _ = send("p{i}", "join p{i} other\n") }
    for name in ["bot1", "bot2", "BOT3", "bot4"] {
      expect send("ann", "join {name} other\n").ends_with(name_taken)
    }

    if people > 0 { _ = send("p0", "quit\n") }
    expect send("ann", "join bot5 other\n").starts_with("bot5 joins.")
  })
}

test "bots race on with somebody who's away, and are never away themselves" with scenarios {
  with_server(() => {
    _ = send("ann", "join ann\nbot\nbot\nbot\nbot\nstart\n")
    wait(7m)
    heard = receive("ann")
    expect heard.count("has run out of time.") == 2 and heard.count("ann has run out of time.") == 2
    expect heard.count(", and wins ") == 5 and heard.ends_with("Type start to race again.\n")
  })
}

// Reads a player's total from the end of a race.
fn total(results: Str, name: Str) -> Int {
  number_after(results.cut_text("Sugar so far:").1 else panic("the race is over"), " {name} ")
}

test "people come first: bots never fill a room, and leave before a deal to make way"
    with scenarios {
  with_server(() => {
    _ = send("ann", "join ann\n{"bot\n".repeat(4)}")
    expect send("bob", "join bob\n")
      .contains("bob joins. Here now: ann, bot1, bot2, bot3, bot4, bob.\n")
    expect send("bob", "start\nback green blue\n")
      .starts_with("bot4 leaves.\nA new race! Turns go ann, bot1, bot2, bot3, bob.\n")
    for name in ["cy", "dee", "eve"] {
      expect send(name, "join {name}\n").contains("You're watching this race")
    }

    expect send("fay", "join fay\n").contains("! That room is full.")
    expect send("cy", "start\n").ends_with("! A race is already on.\n")
    _ = send("ann", "back red gold\n")
    first = discard_in_turn(["ann", "bob"], bot_time * 3)[0]
    expect not first.contains("leaves.")

    expect send("ann", "start\n").starts_with(
      "bot3 leaves.\nbot2 leaves.\nbot1 leaves.\nA new race! Turns go bob, cy, dee, eve, ann.\n"
    )
    people = ["bob", "cy", "dee", "eve", "ann"]
    for name in people { _ = send(name, "back red gold\n") }
    second = discard_in_turn(people)[0]
    expect total(first, "ann") + total(first, "bob") > 0
    for name in ["ann", "bob"] { expect total(second, name) == total(first, name) + 8 }
  })
}

const name_a_bot = "! Name a bot that's here, as in: dismiss bot1\n"

test "a bot takes the first free name, and each refusal is private and comes in its order"
    with scenarios {
  with_server(() => {
    _ = send("ann", "join ann\nbot\nbot\nbot\n")
    expect send("ann", "dismiss bot2\n") == "bot2 leaves.\n"
    expect send("ann", "dismiss bot2\n") == name_a_bot
    expect send("ann", "bot\n") == "bot2 joins. Here now: ann, bot1, bot3, bot2.\n"
    expect send("ann", "bot\n") == "bot4 joins. Here now: ann, bot1, bot3, bot2, bot4.\n"
    expect send("ann", "bot\n") == "! There's no seat for a bot.\n"
    _ = send("bob", "join bob\n")
    _ = receive("ann")
    for line in ["dismiss", "dismiss ann", "dismiss bot5", "dismiss bot1 bot2"] {
      expect send("ann", "{line}\n") == name_a_bot
    }

    expect write_bytes("bob", "", 100ms).bytes().is_empty()
    expect send("ann", "start\n")
      .starts_with("bot4 leaves.\nA new race! Turns go ann, bot1, bot3, bot2, bob.\n")
    for line in ["bot", "dismiss bot1"] {
      expect send("ann", "{line}\n") == "! A race is already on.\n"
    }

    for line in ["dismiss ann", "dismiss bot4"] { expect send("ann", "{line}\n") == name_a_bot }
    expect not receive("bob").contains("\n! ")
  })
}

test "adding a bot is one of a room's ten joins" with scenarios {
  with_server(() => {
    began = Clock.monotonic()
    _ = send("ann", "join ann\n")
    wait_until(began + 1s)
    expect send("ann", "bot\ndismiss bot1\n".repeat(9))
      == "bot1 joins. Here now: ann, bot1.\nbot1 leaves.\n".repeat(9)
    expect send("ann", "bot\n") == busy
    wait_until(began + 2s)
    expect send("bob", "join bob\n").ends_with(busy)
    wait_until(began + 12s)
    expect send("ann", "bot\n") == "bot1 joins. Here now: ann, bot1.\n"
  })
}

test "a room that's busy and has no seat for a bot says that it has no seat" with scenarios {
  with_server(() => {
    _ = send("ann", "join ann\n{"bot\ndismiss bot1\n".repeat(5)}{"bot\n".repeat(4)}")
    expect send("ann", "bot\n") == "! There's no seat for a bot.\n"
    expect send("ann", "dismiss bot4\nbot\n") == "bot4 leaves.\n{busy}"
  })
}

test "of three people who add a bot at once, two get one, and only one dismisses it"
    with scenarios {
  with_server(() => {
    for i in 0..3 { _ = send("p{i}", "join p{i}\n") }
    added = simulate(only: [], () => tasks.map_index(3, i => send("p{i}", "bot\n")))
    expect added.count(reply => reply.contains("! There's no seat for a bot.")) == 1
    expect added.all(reply => reply.contains("bot2 joins. Here now: p0, p1, p2, bot1, bot2.\n"))
    gone = simulate(only: [], () => tasks.map_index(3, i => send("p{i}", "dismiss bot1\n")))
    expect gone.count(reply => reply.contains(name_a_bot)) == 2
    expect gone.all(reply => reply.count("bot1 leaves.") == 1)
  })
}

test "a race goes on for a watcher, and bots last only as long as some person does" with scenarios {
  with_server(() => {
    _ = send("ann", "join ann\nbot\nstart\nback red gold\n")
    _ = send("cy", "join cy\n")
    wait(3s)
    expect send("ann", "discard 1\nquit\n").contains("ann discards.\n")
    wait(2m)
    first = receive("cy")
    won = bot_winnings(first)
    expect won > 0 and first.contains("ann backed red and gold, but left and wins nothing.\n")
    expect first.ends_with(
      ", and wins {won}.\nSugar so far: bot1 {won}, cy 0. Type start to race again.\n"
    )
    wait(5m)
    expect receive("cy") == ""

    expect send("cy", "dismiss bot1\nbot\n") == "bot1 leaves.\nbot1 joins. Here now: cy, bot1.\n"
    _ = send("cy", "start\nback red gold\n")
    second = discard_in_turn(["cy"], bot_time * 2)[0]
    expect total(second, "bot1") == bot_winnings(second)

    expect send("cy", "start\nback red gold\n").starts_with("A new race!")
    wait(5s)
    _ = send("cy", "quit\n")
    expect send("dee", "join dee\n").ends_with(
      "dee joins. Here now: dee.\nType help for the rules, or start once everybody is here.\n"
    )
    wait(5s)
    expect receive("dee") == ""
  })
}
