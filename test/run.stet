// Checks the built server over real sockets, with many of the largest and longest games at once.
import exec
import net
import settings
import tasks
import unix

const markets = 20
const shops = 8
const weeks = 52

fn main() {
  program = Env.get("PROGRAM") else panic("PROGRAM isn't set")
  port = settings.port("PORT") else panic("PORT isn't set")
  command = exec.any_program(program, ["--listen", "127.0.0.1:{port}", "--weeks", "{weeks}"])
  :started(server) = exec.start(command, exec.Start { output: :pipe, error: :inherit })
    else panic("the server didn't start")
  if Exec.stream(server, :output)?.next() is none { panic("the server didn't start") }

  _ = tasks.map_index(markets, market => play_game(port, market))

  // On Windows, :term is a kill.
  stopped = exec.stop(server, :term, 10s)
  if stopped is not :exited(0) and Process.system() is not :windows {
    panic("the server didn't stop cleanly")
  }
}

// Every shop watches the dearest, and they turn together from doubling to halving and back, so
// every week has a runaway.
fn play_game(port: net.Port, market: Int) {
  var clients = List<net.Conn>()
  for shop in 0..shops {
    client = net.connect("127.0.0.1", port)
    client.add("join twelvebytes{shop} m{market}\nwatch dearest\norder 99\n".bytes)
    _ = read_until(client, "order 99")
    clients.push(client)
  }

  for client in clients { client.add("ready\n".bytes) }
  for client in clients { _ = read_until(client, "Round 1 of") }
  for week in 1..=weeks {
    (adjust, price) = if week % 2 == 1 { ("+100%", "$1,000,000.00") } else { ("-50%", "$0.50") }
    for client in clients { client.add("adjust {adjust}\nready\n".bytes) }
    for client in clients {
      seen = read_until(client, if week < weeks { "Round {week + 1} of" } else { "Game over" })
      sunday = seen.lines().first_where(line => line.starts_with("Sun")) else panic("no prices")
      if sunday.count(price) != shops { panic("wrong prices in week {week}: {sunday}") }
      if not seen.contains("Driven by the circle") { panic("no runaway in week {week}") }
    }
  }
}

fn read_until(client: net.Conn, wanted: Str) -> Text {
  var text = ""
  while not text.contains(wanted) {
    text.add((client.next() else panic("the server hung up before: {wanted}")).utf8_lossy())
  }

  text
}
