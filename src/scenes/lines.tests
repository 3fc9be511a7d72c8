// Lines from a seated player that are too long, or that make no sense.
import server/scenarios { write_bytes }
import ../main { with_server }
import ./helpers { begin_race, race_until_bob_is_away, receive, send }

type PieceSize = Int where 0 <= it <= 600

test "a seated player keeps their seat after a long line or bad bytes" with scenarios {
  with_server(() => {
    begin_race()
    expect send("ann", "{"x".repeat(5_000)}\n") == "! That line is too long.\n"
    expect write_bytes("ann", concat([[0xff, 0x1b, 0], "\n"]), 1s)
      .bytes()
      .starts_with("! I don't know")
    expect receive("bob") == ""
    expect send("ann", "discard 1\n").starts_with("ann discards.\n")
  })
}

test "a seated player's line may have 256 bytes, and join or a quit with more words is unknown"
    with scenarios {
  with_server(() => {
    for name in ["ann", "bob"] { _ = send(name, "join {name}\n") }
    _ = receive("ann")
    for size in [4, 256] {
      expect send("ann", "{"look".pad_end(size)}\n")
        == "Here now: ann, bob. No race is on. Type start to deal one.\n"
    }

    expect send("ann", "{"look".pad_end(257)}\n") == "! That line is too long.\n"
    for line in ["join ann attic", "quit now"] {
      expect send("ann", "{line}\n") == "! I don't know that command. Type help for a list.\n"
    }

    expect receive("bob") == ""
  })
}

test "a player who has pasted too much still hears that it's their turn" with scenarios {
  with_server(() => {
    begin_race()
    expect send("bob", "x".repeat(300)) == "! That line is too long.\n"
    _ = send("ann", "discard 1\n")
    expect receive("bob").ends_with("Your turn.\n")
  })
}

test "a player who's away is back after a line that's too long" with scenarios {
  with_server(() => {
    _ = race_until_bob_is_away(first_miss: :turn)
    expect send("bob", "{"x".repeat(300)}\n") == "! That line is too long.\n"
    expect send("ann", "discard 1\n").ends_with("ann discards.\nWaiting for bob to play.\n")
  })
}

// The line ends as a command does, so obeying just its last part would show.
test "however long a line is and however it's split, its player hears the room, and is heard once" (
  pieces: [PieceSize; 3],
  ends_in_crlf: Bool,
) with scenarios {
  with_server(() => {
    _ = race_until_bob_is_away(first_miss: :turn)
    var heard = send("bob", "x")
    for at, size in pieces {
      heard.add(send("bob", " ".repeat(size)))
      _ = send("watcher{at}", "join w{at}\n")
      heard.add(receive("bob"))
      expect heard.contains("w{at} joins.")
    }

    heard.add(send("bob", if ends_in_crlf { " quit\r\n" } else { " quit\n" }))
    expect heard.count("! ") == 1
    expect heard.contains("! That line is too long.") == ("x quit".size + pieces.sum() > 256)
    expect send("ann", "discard 1\n").ends_with("ann discards.\nWaiting for bob to play.\n")
    expect send("bob", "discard 1\n").contains("bob discards.\n")
  })
}
