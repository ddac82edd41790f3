// One connection's lines, and what makes the server hang up.
import server/scenarios { wait, write_bytes }
import ./testing/server { receive, seat, send, with_server }

// Lets other modules' tests pass a line in as a connection does.
pub fn hear_line(id: SessionId, line: Str) { run_line(id, line) }

test "a mistake gets advice, and only a long line or quit ends the connection" with scenarios {
  with_server(() => {
    seat(["ann"])
    expect send("ann", "\r\ndance\r\n") == "Sorry. That isn't a command. Type help.\n"
    expect send("ann", "join amy\n").starts_with("Sorry. You already have a shop.")
    expect send("bob", "leave\n").contains("Sorry. You have no shop yet.")

    too_long = write_bytes("bob", "x".repeat(300), 1s)
    expect too_long.bytes() == "That line is too long.\n" and too_long.is_closed()
    goodbye = write_bytes("ann", "quit\njoin ann\n", 1s)
    expect goodbye.bytes() == "Goodbye.\n" and goodbye.is_closed()
  })
}

test "a line may have 256 bytes, and no more" with scenarios {
  with_server(() => {
    seat(["ann"])
    expect send("ann", "{"rule".pad_end(256)}\n").starts_with("Your rule: ")
    expect send("ann", "{"rule".pad_end(257)}\n") == "That line is too long.\n"
  })
}

test "the server hangs up after two hours of silence, or five minutes within a line"
    with scenarios {
  with_server(() => {
    seat(["ann"])
    (start, limit) = each(("", 2h), ("rea", 5m))
    _ = send("ann", start)
    wait(limit - 10s)
    expect receive("ann") == ""
    wait(20s)
    goodbye = write_bytes("ann", "", 1s)
    expect goodbye.bytes() == "You were silent for too long.\n" and goodbye.is_closed()
  })
}
