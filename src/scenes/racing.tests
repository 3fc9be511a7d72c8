// Whole races, what each connection hears of them, and racers who leave.
import tasks
import server/scenarios { close }
import ../main { with_server }
import ./helpers { begin_race, discard_in_turn, name_taken, receive, send }

// Ann goes first and backs red and gold. She and bob discard until only his last card is left.
fn race_to_the_last_card() {
  _ = send("ann", "join ann\n")
  _ = send("bob", "join bob\nstart\nback green blue\n")
  _ = send("ann", "back red gold\n")
  _ = discard_in_turn(["ann", "bob"], end_turn: 77)
}

// From the deal to the results

test "a race is played to its end over the network" with scenarios {
  with_server(() => {
    begin_race()
    heard = discard_in_turn(["ann", "bob"])
    expect heard[1].count(" discards.\n") == 78
    expect heard[1].ends_with("""
      The race is over!
        1st red   pays 4
        1st gold  pays 4
        1st green pays 4
        1st blue  pays 4
        1st black pays 4
      ann backed blue and gold, and wins 8.
      bob backed red and gold, and wins 8.
      Sugar so far: ann 8, bob 8. Type start to race again.

      """)
    expect heard[0].ends_with("Sugar so far: ann 8, bob 8. Type start to race again.\n")
  })
}

test "at the last turn, one racer has no cards, and the other has just one" with scenarios {
  with_server(() => {
    race_to_the_last_card()
    expect send("ann", "look\n").lines().last_items(4) == [
      "1 card left to play.",
      "Waiting for bob to play.",
      "You back red and gold.",
      "Your cards: none",
    ]
    expect send("ann", "discard 1\n") == "! It isn't your turn.\n"
    expect send("bob", "discard 2\n") == "! You have no card for that move.\n"
    expect send("bob", "discard 1\n")
      .ends_with("Sugar so far: ann 8, bob 8. Type start to race again.\n")
  })
}

test "players who start and back at once get one race" with scenarios {
  with_server(() => {
    for i in 0..3 { _ = send("p{i}", "join p{i}\n") }
    replies =
      simulate(only: [], () => tasks.map_index(3, i => send("p{i}", "start\nback red gold\n")))
    heard = List.filled_by(3, i => replies[i] + receive("p{i}"))
    expect heard.all(text => text.count("A new race!") == 1 and text.count("has backed") == 3)
    expect heard.map(text => text.count("Your turn.")) == [1, 0, 0]
    expect heard.count(text => text.contains("! A race is already on.")) == 2
  })
}

// Who hears what

test "a player's cards and bet only go down their own connection" with scenarios {
  with_server(() => {
    names = ["ann", "bob", "cy"]
    script = [
      ("ann", "join ann"),
      ("bob", "join bob\nstart"),
      ("cy", "join cy"),
      ("ann", "back blue black\nlook"),
      ("bob", "back gold green"),
      ("ann", "discard 1\nlook"),
      ("cy", "look"),
      ("bob", "discard 1"),
    ]

    var heard = Map<Text, Text>()
    for (name, line) in script { heard.get_or_insert(name, "").add(send(name, "{line}\n")) }
    all = names.map(name => heard[name] + receive(name))
    expect all.map(text => text.count("Your cards:")) == [5, 2, 0]
    expect all.map(text => text.count("blue and black")) == [4, 0, 0]
    expect all.map(text => text.count("gold and green")) == [0, 1, 0]
  })
}

test "of three who ask for the cards at once, only the one who discarded sees what went"
    with scenarios {
  with_server(() => {
    begin_race()
    _ = send("cy", "join cy\n")
    at_deal = send("cy", "cards\n")
    _ = send("ann", "discard 1\n")
    names = ["ann", "bob", "cy"]
    for name in names { _ = receive(name) }
    replies = simulate(only: [], () => tasks.map(names, name => send(name, "cards\n")))
    expect replies.all(reply => reply.starts_with("Still to come:\n") and reply.lines().size == 8)
    expect replies.map(reply => reply == at_deal) == [false, true, true]
  })
}

test "just after a deal, a watcher's exact gives each ant and each pin" with scenarios {
  with_server(() => {
    _ = send("ann", "join ann\n")
    _ = send("bob", "join bob\nstart\n")
    _ = send("cy", "join cy\n")
    expect send("cy", "exact\n") == """
      red is at 4, on rubber 4
      gold is at 4, on rubber 4
      green is at 4, on rubber 4
      blue is at 4, on rubber 4
      black is at 4, on rubber 4
      pin 0 holds rubber 0
      pin 20 holds rubber 20
      pin 40 holds rubber 40
      pin 60 holds rubber 60

      """
  })
}

// Leaving

test "a dropped connection passes its turns" with scenarios {
  with_server(() => {
    begin_race()
    close("ann")
    expect receive("bob").starts_with("ann leaves.\nann discards.\nYou back red and gold.\n")
  })
}

test "the results say that a racer who has left wins nothing" with scenarios {
  with_server(() => {
    _ = send("ann", "join ann\n")
    _ = send("bob", "join bob\nstart\nback green blue\n")
    _ = send("ann", "back red gold\n")
    if each(true, false) { _ = send("bob", "quit\n") } else { close("bob") }
    _ = receive("ann")
    expect send("ann", "discard 1\n".repeat(39)).ends_with("""
      ann backed red and gold, and wins 8.
      bob backed green and blue, but left and wins nothing.
      Sugar so far: ann 8. Type start to race again.

      """)
  })
}

test "a racer who quits can have their name back after the race, but not their sugar"
    with scenarios {
  with_server(() => {
    race_to_the_last_card()
    _ = send("bob", "discard 1\n")
    _ = send("ann", "start\nback red gold\n")
    _ = send("bob", "back green blue\nquit\n")
    _ = receive("new")
    expect send("new", "join bob\n") == name_taken
    heard = discard_in_turn(["ann"])[0]
    expect heard.count("ann discards.\n") == 39
    expect heard.ends_with("Sugar so far: ann 16. Type start to race again.\n")

    expect send("new", "join bob\n").starts_with("bob joins. Here now: ann, bob.\n")
    expect send("ann", "start\nback red gold\n").contains("A new race! Turns go ann, bob.\n")
    _ = send("new", "back green blue\n")
    expect discard_in_turn(["ann", "new"])
      .all(text => text.ends_with("Sugar so far: ann 24, bob 8. Type start to race again.\n"))
  })
}
