// Adding bots, racing them and sending them away.
import tasks
import server/scenarios { wait, write_bytes }
import ../main { with_server }
import ./helpers { busy, discard_in_turn, name_taken, receive, send, wait_until }

const bot_time = 3s  // the longest that a bot may take to back or move

const name_a_bot = "! Name a bot that's here, as in: dismiss bot1\n"

// Types a line after which the race waits for bot1, and returns all that's heard until it has
// acted.
fn wait_for_bot(line: Str) -> Text {
  sent_at = Clock.monotonic()
  var heard = send("ann", "{line}\n")
  wait_until(sent_at + 850ms)
  expect not heard.contains("\nbot1 ") and write_bytes("ann", "", 149ms).bytes().is_empty()
  heard.add(write_bytes("ann", "", 2s).bytes().utf8_lossy())
  expect heard.count("\nbot1 ") - heard.count("\nbot1 backed ") == 1
  heard
}

// The number that follows `label`, as in "red pays 6".
fn number_after(text: Str, label: Str) -> Int {
  rest = text.cut_text(label).1 else panic("it doesn't say {label}")
  rest.words().first()?.trim_chars(ascii_set(",.")).to_int() else panic("no number follows {label}")
}

// What the results say that bot1's two ants pay.
fn bot_winnings(results: Str) -> Int {
  [first, "and", second, ..] = (results.cut_text("bot1 backed ").1 else "").words().list() else {
    panic("the results give each racer's bet")
  }

  [first, second.trim_suffix(",")].sum(ant => number_after(results, "{ant.pad_end(5)} pays "))
}

// Reads a player's total from the end of a race.
fn total(results: Str, name: Str) -> Int {
  number_after(results.cut_text("Sugar so far:").1 else panic("the race is over"), " {name} ")
}

// Seats and names

test "a bot takes the first free name, and each refusal is private and comes in its order"
    with scenarios {
  with_server(() => {
    _ = send("ann", "join ann\nbot\nbot\nbot\n")
    expect send("ann", "dismiss bot2\n") == "bot2 leaves.\n"
    expect send("ann", "dismiss bot2\n") == name_a_bot
    expect send("ann", "bot\n") == "bot2 joins. Here now: ann, bot1, bot3, bot2.\n"
    expect send("ann", "bot\n") == "bot4 joins. Here now: ann, bot1, bot3, bot2, bot4.\n"
    expect send("ann", "bot\n") == "! There's no seat for a bot.\n"
    _ = send("bob", "join bob\n")
    _ = receive("ann")
    for line in ["dismiss", "dismiss ann", "dismiss bot5", "dismiss bot1 bot2"] {
      expect send("ann", "{line}\n") == name_a_bot
    }

    expect write_bytes("bob", "", 100ms).bytes().is_empty()
    expect send("ann", "start\n")
      .starts_with("bot4 leaves.\nA new race! Turns go ann, bot1, bot3, bot2, bob.\n")
    for line in ["bot", "dismiss bot1"] {
      expect send("ann", "{line}\n") == "! A race is already on.\n"
    }

    for line in ["dismiss ann", "dismiss bot4"] { expect send("ann", "{line}\n") == name_a_bot }
    expect not receive("bob").contains("\n! ")
  })
}

test "a person can't have a bot's name, even in an empty room or a full one" with scenarios {
  with_server(() => {
    people = each(0, 5)
    for i in 0..people { _ = send("p{i}", "join p{i} other\n") }
    for name in ["bot1", "bot2", "BOT3", "bot4"] {
      expect send("ann", "join {name} other\n").ends_with(name_taken)
    }

    if people > 0 { _ = send("p0", "quit\n") }
    expect send("ann", "join bot5 other\n").starts_with("bot5 joins.")
  })
}

test "adding a bot is one of a room's ten joins" with scenarios {
  with_server(() => {
    began = Clock.monotonic()
    _ = send("ann", "join ann\n")
    wait_until(began + 1s)
    expect send("ann", "bot\ndismiss bot1\n".repeat(9))
      == "bot1 joins. Here now: ann, bot1.\nbot1 leaves.\n".repeat(9)
    expect send("ann", "bot\n") == busy
    wait_until(began + 2s)
    expect send("bob", "join bob\n").ends_with(busy)
    wait_until(began + 12s)
    expect send("ann", "bot\n") == "bot1 joins. Here now: ann, bot1.\n"
  })
}

test "a room that's busy and has no seat for a bot says that it has no seat" with scenarios {
  with_server(() => {
    _ = send("ann", "join ann\n{"bot\ndismiss bot1\n".repeat(5)}{"bot\n".repeat(4)}")
    expect send("ann", "bot\n") == "! There's no seat for a bot.\n"
    expect send("ann", "dismiss bot4\nbot\n") == "bot4 leaves.\n{busy}"
  })
}

test "of three people who add a bot at once, two get one, and only one dismisses it"
    with scenarios {
  with_server(() => {
    for i in 0..3 { _ = send("p{i}", "join p{i}\n") }
    added = simulate(only: [], () => tasks.map_index(3, i => send("p{i}", "bot\n")))
    expect added.count(reply => reply.contains("! There's no seat for a bot.")) == 1
    expect added.all(reply => reply.contains("bot2 joins. Here now: p0, p1, p2, bot1, bot2.\n"))
    gone = simulate(only: [], () => tasks.map_index(3, i => send("p{i}", "dismiss bot1\n")))
    expect gone.count(reply => reply.contains(name_a_bot)) == 2
    expect gone.all(reply => reply.count("bot1 leaves.") == 1)
  })
}

test "people come first: bots never fill a room, and leave before a deal to make way"
    with scenarios {
  with_server(() => {
    _ = send("ann", "join ann\n{"bot\n".repeat(4)}")
    expect send("bob", "join bob\n")
      .contains("bob joins. Here now: ann, bot1, bot2, bot3, bot4, bob.\n")
    expect send("bob", "start\nback green blue\n")
      .starts_with("bot4 leaves.\nA new race! Turns go ann, bot1, bot2, bot3, bob.\n")
    for name in ["cy", "dee", "eve"] {
      expect send(name, "join {name}\n").contains("You're watching this race")
    }

    expect send("fay", "join fay\n").contains("! That room is full.")
    expect send("cy", "start\n").ends_with("! A race is already on.\n")
    _ = send("ann", "back red gold\n")
    first = discard_in_turn(["ann", "bob"], bot_time * 3)[0]
    expect not first.contains("leaves.")

    expect send("ann", "start\n").starts_with(
      "bot3 leaves.\nbot2 leaves.\nbot1 leaves.\nA new race! Turns go bob, cy, dee, eve, ann.\n"
    )
    people = ["bob", "cy", "dee", "eve", "ann"]
    for name in people { _ = send(name, "back red gold\n") }
    second = discard_in_turn(people)[0]
    expect total(first, "ann") + total(first, "bob") > 0
    for name in ["ann", "bob"] { expect total(second, name) == total(first, name) + 8 }
  })
}

// In a race

test "somebody who's alone races a bot, which takes 1 to 3 seconds and keeps its secrets"
    with scenarios {
  with_server(() => {
    _ = send("ann", "join ann\n")
    expect send("ann", "start\n") == "! A race needs at least two players. Type bot to add one.\n"
    expect send("ann", "bot\n") == "bot1 joins. Here now: ann, bot1.\n"
    var heard = wait_for_bot("start\nback red gold"), turns = 1
    expect heard.starts_with("A new race! Turns go ann, bot1.\n")
    expect heard.contains("ann has backed two ants.\nbot1 has backed two ants.\n")
    while not heard.contains("The race is over!") {
      expect heard.count("Your cards:") == turns + 1
        and heard.count("You back red and gold") == turns
      expect not heard.contains("bot1 backed")
      wait(137ms * turns)
      heard.add(wait_for_bot("discard 1"))
      turns += 1
    }

    won = bot_winnings(heard)
    anns = number_after(heard, "ann backed red and gold, and wins ")
    totals = if won > anns { "bot1 {won}, ann {anns}" } else { "ann {anns}, bot1 {won}" }
    expect heard.contains(", and wins {won}.\nSugar so far: {totals}.")
    expect send("ann", "start\n").starts_with("A new race! Turns go bot1, ann.\n")
  })
}

test "bots race on with somebody who's away, and are never away themselves" with scenarios {
  with_server(() => {
    _ = send("ann", "join ann\nbot\nbot\nbot\nbot\nstart\n")
    wait(7m)
    heard = receive("ann")
    expect heard.count("has run out of time.") == 2 and heard.count("ann has run out of time.") == 2
    expect heard.count(", and wins ") == 5 and heard.ends_with("Type start to race again.\n")
  })
}

test "a race goes on for a watcher, and bots last only as long as some person does" with scenarios {
  with_server(() => {
    _ = send("ann", "join ann\nbot\nstart\nback red gold\n")
    _ = send("cy", "join cy\n")
    wait(3s)
    expect send("ann", "discard 1\nquit\n").contains("ann discards.\n")
    wait(2m)
    first = receive("cy")
    won = bot_winnings(first)
    expect won > 0 and first.contains("ann backed red and gold, but left and wins nothing.\n")
    expect first.ends_with(
      ", and wins {won}.\nSugar so far: bot1 {won}, cy 0. Type start to race again.\n"
    )
    wait(5m)
    expect receive("cy") == ""

    expect send("cy", "dismiss bot1\nbot\n") == "bot1 leaves.\nbot1 joins. Here now: cy, bot1.\n"
    _ = send("cy", "start\nback red gold\n")
    second = discard_in_turn(["cy"], bot_time * 2)[0]
    expect total(second, "bot1") == bot_winnings(second)

    expect send("cy", "start\nback red gold\n").starts_with("A new race!")
    wait(5s)
    _ = send("cy", "quit\n")
    expect send("dee", "join dee\n").ends_with(
      "dee joins. Here now: dee.\nType help for the rules, or start once everybody is here.\n"
    )
    wait(5s)
    expect receive("dee") == ""
  })
}
