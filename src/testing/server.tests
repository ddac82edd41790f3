// Runs the real main on a simulated network and clock, so a wait takes no time and a race can be
// repeated.
import server/scenarios { checkpoint, close, wait, write_bytes, write_bytes_until }
import ../main

// Games have three weeks, unless the test says otherwise. Other options keep the server's defaults.
pub fn with_server(weeks: Int = 3, round_time: Duration? = none, scenario: fn()) {
  var settings: List<Text> = ["--listen", "127.0.0.1:8090", "--weeks", "{weeks}"]
  if round_time is some(time) { settings += ["--round-time", "{time}"] }
  scenarios.run(main.main, settings: settings.map(each => each[..]), scenario)
}

// Sends text on the named connection, which stays open, and returns what arrives within a second.
pub fn send(connection: Str, text: Str) -> Text {
  write_bytes(connection, text, 1s).bytes().utf8_lossy()
}

pub fn receive(connection: Str) -> Text { send(connection, "") }

// Returns what the connection is sent, up to the given text.
pub fn receive_until(connection: Str, wanted: Str) -> Text {
  write_bytes_until(connection, "", 10s, reply => reply.bytes().contains(wanted))
    .bytes()
    .utf8_lossy()
}

// Waits until this long after a checkpoint's time, since sending and receiving take time too.
pub fn wait_until(start: Int, later: Duration) {
  wait(later - Duration.from_ms(checkpoint().at - start))
}

// Seats each player in the default market, on a connection of the same name, with nothing unread.
pub fn seat(names: [Str]) {
  for name in names {
    expect send(name, "join {name}\n").contains("{name} opens a shop")
  }

  for name in names { _ = receive(name) }
}

// Has each player type ready, and returns what the first is sent after the last has.
pub fn all_ready(names: [Str]) -> Text {
  replies = names.map(name => send(name, "ready\n"))
  unread = names.map(name => receive(name))
  replies[0] + unread[0]
}

// Returns the line with which the first player can resume.
pub fn start_game(names: [Str]) -> ignorable Text {
  seat(names)
  seen = all_ready(names)
  expect seen.contains("Round 1 of 3. The ceiling is $1,000,000.00.")
  resume_line(seen)
}

pub fn resume_line(seen: Str) -> Text {
  expect seen.count("resume") == 1
  rest = seen.cut_text("resume").1 else panic("a key is given out")
  "resume{rest.lines()[0]}\n"
}

// Starts a game, and drops ann's connection two seconds into round 1. Returns her `resume` line.
pub fn cut_ann_off() -> ignorable Text {
  seat(["ann", "bob"])
  _ = send("bob", "ready\n")
  started_at = checkpoint().at
  resume = resume_line(send("ann", "ready\n"))
  _ = receive("bob")
  wait_until(started_at, 2s)
  close("ann")
  resume
}
