// Starting and stopping the server.
import server/scenarios { checkpoint, run_command, send_sigterm }
import ./testing/server { receive, seat, with_server }

test "an option that's out of range is explained, with exit code 2" with scenarios {
  (option, advice) = each(
    ("--weeks 0", "--weeks must be 1 to 52"),
    ("--weeks 53", "--weeks must be 1 to 52"),
    ("--round-time 999ms", "--round-time must be 1s to 1h"),
    ("--round-time 61m", "--round-time must be 1s to 1h"),
  )
  scenarios.run(main, autostart: false, () => {
    refused = run_command("--listen 127.0.0.1:8090 {option}")
    expect refused.exit_code == 2 and refused.stderr.lines()[0] == "error: {advice}"
  })
}

test "a port that's in use gives exit code 1" with scenarios {
  with_server(() => { expect run_command("--listen 127.0.0.1:8090").exit_code == 1 })
}

test "a shutdown doesn't wait for an idle player" with scenarios {
  with_server(() => {
    seat(["ann"])
    since = checkpoint()
    send_sigterm()
    expect since.exit_codes() == [0]
    expect checkpoint().at - since.at < 1000
    expect receive("ann") == "The server is shutting down.\n"
  })
}
