// What a newcomer can type, and who gets into a room.
import tasks
import server/scenarios { close, write_bytes }
import ../commands
import ../main { with_server }
import ./helpers { busy, receive, send, wait_until }

const try_again = "! Type join NAME or join NAME ROOM. Use up to 12 of a-z and 0-9 for each.\n"

fn help_before_joining() -> Text {
  "{commands.help()}\nType join NAME, or join NAME ROOM for another room.\n"
}

table Word | text: Str       | is_name: Bool {
  join     | "Join"          | true
  help     | "HELP"          | true
  quit     | "quit"          | true
  start    | "start"         | true
  longest  | "abcdefghijk9"  | true
  too_long | "abcdefghijklm" | false
  hyphened | "mary-ann"      | false
  accented | "José"          | false
  control  | "a\u{1b}[2J"    | false
}

test "a newcomer can ask for help, and keep trying to join" with scenarios {
  with_server(() => {
    _ = send("ann", "join ann\n")
    _ = receive("mary")
    expect send("mary", "help\n") == help_before_joining()
    slips = ["join mary-ann", "join José", "join", "join a b c", "join abcdefghijklm", "start"]
    for line in slips.list() + ["hello", "join a\u{1b}[2J"] {
      for _ in 0..2 { expect send("mary", "{line}\n") == try_again }
    }

    expect receive("ann") == ""
    expect send("mary", "join mary\n").starts_with("mary joins. Here now: ann, mary.\n")
  })
}

test "a newcomer can quit" with scenarios {
  with_server(() => {
    _ = receive("a")
    reply = write_bytes("a", "quit\njoin ann\n", 1s)
    expect reply.bytes().utf8_lossy() == "Goodbye.\n" and reply.is_closed()
  })
}

test "whatever a newcomer types, each line gets its answer, and only quit closes the connection" (
  lines: List<[Word?; 4]>,
) with scenarios {
  with_server(() => {
    _ = send("ann", "join ann\n")
    _ = receive("new")
    for line in lines {
      words = line.filter_map(word => word)
      reply = write_bytes("new", "{line.map(word => word?.text else "").join(" ")}\r\n", 1s)
      heard = reply.bytes().utf8_lossy()
      expect reply.is_closed() == (words == [:quit])
      if words is [:join, _] | [:join, _, _] and words.all(word => word.is_name) {
        expect heard.contains(" joins. Here now: ")
        return
      }

      expect receive("ann") == ""
      expect heard == match words {
        [] => ""
        [:help] => help_before_joining()
        [:quit] => "Goodbye.\n"
        else => try_again
      }

      if reply.is_closed() { return }
    }

    expect send("new", "join mary\n").starts_with("mary joins. Here now: ann, mary.\n")
  })
}

test "a web request closes the connection, and no room hears what follows it" with scenarios {
  with_server(() => {
    _ = send("ann", "join ann\n")
    request =
      "{each("POST /", "GET /a?b", "PUT /{"a".repeat(300)}")} HTTP/1.1\r\nHost: ants\r\n\r\n"
    cut = each(0, 2, 7)
    _ = send("page", request[..cut])
    expect write_bytes("page", "{request[cut..]}join eve\n", 1s).is_closed()
    expect receive("ann") == ""
  })
}

test "an overlong line before joining closes the connection" with scenarios {
  with_server(() => {
    _ = send("a", each("", "help\n", "hello\n"))
    reply = write_bytes("a", "join {"a".repeat(300)}\n", 1s)
    expect reply.bytes().ends_with("! That line is too long. Goodbye.\n") and reply.is_closed()
  })
}

test "players see who comes and goes in their own room" with scenarios {
  with_server(() => {
    expect receive("ann").starts_with("Welcome to Ants on Elastic!")
    expect send("ann", "\r\nJOIN Ann\r\n").starts_with("ann joins. Here now: ann.\n")
    expect send("cy", "join cy attic\n").contains("cy joins. Here now: cy.\n")
    _ = send("bob", "join bob\n")
    expect receive("ann") == "bob joins. Here now: ann, bob.\n"
    expect send("bob", "quit\n") == "Goodbye.\n"
    expect receive("ann") == "bob leaves.\n"
    expect receive("cy") == ""
  })
}

test "a name is free again once its connection drops" with scenarios {
  with_server(() => {
    _ = send("first", "join ann\n")
    expect send("second", "join ann\n").contains("! That name is taken")
    close("first")
    _ = receive("second")
    expect send("second", "join ann\n").starts_with("ann joins. Here now: ann.\n")
  })
}

test "of six who join at once, five get a seat" with scenarios {
  with_server(() => {
    replies = simulate(only: [], () => tasks.map_index(6, i => send("p{i}", "join p{i}\n")))
    expect replies.count(reply => reply.contains("! That room is full.")) == 1
    expect replies.count(reply => reply.contains(" joins. ")) == 5
  })
}

test "a room takes ten joins in any ten seconds" with scenarios {
  with_server(() => {
    began = Clock.monotonic()
    _ = send("ann", "join ann\n")
    wait_until(began + 5s)
    for visit in 0..9 {
      expect send("cy{visit}", "join cy\nquit\n").contains("cy joins.")
    }

    expect receive("ann").count("cy joins.") == 9

    wait_until(began + 6s)
    expect send("dee", "join dee\n").ends_with(busy)
    expect send("other", "join ann\n")
      .ends_with("! That name is taken in this room. Try another.\n")
    expect send("other", "join ann attic\n").starts_with("ann joins.")
    expect receive("ann") == ""

    wait_until(began + 11s)
    expect send("dee", "join dee\n").starts_with("dee joins. Here now: ann, dee.\n")
    wait_until(began + 12s)
    expect send("eve", "join eve\n").ends_with(busy)
    wait_until(began + 16s)
    expect send("eve", "join eve\n").starts_with("eve joins. Here now: ann, dee, eve.\n")
  })
}

test "of four who join at once when a room has two joins left, two get in" with scenarios {
  with_server(() => {
    _ = send("ann", "join ann\n")
    for visit in 0..7 { _ = send("cy{visit}", "join cy\nquit\n") }
    replies = simulate(only: [], () => tasks.map_index(4, i => send("p{i}", "join p{i}\n")))
    expect replies.count(reply => reply.ends_with(busy)) == 2
    expect replies.count(reply => reply.contains(" joins. ")) == 2
  })
}
