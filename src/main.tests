// Starting and stopping the server. The other scenes are in scenes/, by subject.
import server/scenarios { checkpoint, send_sigterm }
import ./scenes/helpers { begin_race, receive, send }

pub fn with_server(scenario: fn()) {
  scenarios.run(main, settings: ["--listen", "127.0.0.1:8090"], scenario)
}

test "a shutdown doesn't wait for an idle player" with scenarios {
  with_server(() => {
    _ = send("ann", "join ann\n")
    since = checkpoint()
    send_sigterm()
    expect since.exit_codes() == [0]
    expect checkpoint().at - since.at < 1000
    expect receive("ann") == "! The server is shutting down. Goodbye.\n"
  })
}

test "a shutdown doesn't wait for a watcher" with scenarios {
  with_server(() => {
    begin_race()
    _ = send("cy", "join cy\n")
    since = checkpoint()
    send_sigterm()
    expect since.exit_codes() == [0]
    expect checkpoint().at - since.at < 1000
    expect receive("cy").ends_with("! The server is shutting down. Goodbye.\n")
  })
}
