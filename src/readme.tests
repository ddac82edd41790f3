// Plays the first game in README.md, which is in its blocks marked `text`.
import server/scenarios
import ./testing/server { receive, send, with_server }

const readme: Str = embed "../README.md"

// The key is drawn at random, and ends its line.
fn without_key(line: Str) -> Text { line.cut_text("resume main ann ").0 }

test "the first game in README.md runs as shown" with scenarios {
  blocks = readme.split_text("```text\n").list()[1..].map(block => block.cut_text("```").0)
  shown = blocks.join("").lines().map(line => without_key(line))
  with_server(weeks: 2, () => {
    var seen = receive("ann")
    for line in shown {
      (player, rest) = line.cut_text("> ")
      if player is not "ann" | "bob" { continue }
      typed = rest else continue
      reply = send(player, "{typed}\n")
      seen.add("{line}\n{if player == "ann" { reply } else { receive("ann") }}")
    }

    expect seen.lines().map(line => without_key(line)) == shown
    expect seen.contains("Game over: ")
  })
}
