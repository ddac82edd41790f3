// Checks the built server over real sockets, with many of the largest and longest games at once.
import exec
import net
import settings
import tasks
import unix

const markets = 20
const shops = 8
const weeks = 52

fn main() {
  program = Env.get("PROGRAM") else panic("PROGRAM isn't set")
  port = settings.port("PORT") else panic("PORT isn't set")
  with_server(program, port, "3m", () => {
    _ = tasks.map_index(markets, market => play_game(port, market))
    play_slow_spiral(port)
    carry_stocks(port)
  })

  with_server(program, port, "3s", () => {
    _ = tasks.map_index(markets, market => walk_away(port, market))
  })
}

fn with_server<E>(program: Str, port: net.Port, round_time: Str, play: fn() fails E) {
  command = exec.any_program(program, [
    "--listen",
    "127.0.0.1:{port}",
    "--weeks",
    "{weeks}",
    "--round-time",
    "{round_time}",
  ])
  :started(server) = exec.start(command, exec.Start { output: :pipe, error: :inherit })
    else panic("the server didn't start")
  if Exec.stream(server, :output)?.next() is none { panic("the server didn't start") }

  play()

  // On Windows, :term is a kill.
  stopped = exec.stop(server, :term, 10s)
  if stopped is not :exited(0) and Process.system() is not :windows {
    panic("the server didn't stop cleanly")
  }
}

// Every shop watches the dearest, and they turn together from doubling to halving and back, so
// every week has a runaway.
fn play_game(port: net.Port, market: Int) {
  clients = start_game(port, market)
  for week in 1..=weeks {
    (adjust, price) = if week % 2 == 1 { ("+100%", "$1,000,000.00") } else { ("-50%", "$0.50") }
    rehearse(clients[0], week, adjust, price)
    for client in clients { client.add("adjust {adjust}\nready\n".bytes) }
    for client in clients {
      seen = read_report(client, week)
      check_runaway(seen, week, price)
    }
  }
}

// The first shop guesses every rival's rule, with the most stock allowed, and tries the week.
fn rehearse(client: net.Conn, week: Int, adjust: Str, price: Str) {
  for rival in 1..shops {
    for revision in ["watch dearest", "adjust {adjust}", "stock 9999"] {
      client.add("guess twelvebytes{rival} {revision}\n".bytes)
    }
  }

  client.add("guesses\ntry adjust {adjust}\n".bytes)
  check_runaway(read_until(client, "Your books: "), week, price)
}

fn check_runaway(seen: Str, week: Int, price: Str) {
  sunday = seen.lines().first_where(line => line.starts_with("Sun")) else panic("no prices")
  if sunday.count(price) != shops { panic("wrong prices in week {week}: {sunday}") }
  if not seen.contains("Driven by the circle") { panic("no runaway in week {week}") }
}

// No clause changes after the first round, so the last week's prices have the longest trails.
fn play_slow_spiral(port: net.Port) {
  clients = start_game(port, markets)
  for client in clients { client.add("adjust +1c\n".bytes) }
  for week in 1..=weeks {
    began = Clock.monotonic()
    for client in clients { client.add("ready\n".bytes) }
    for client in clients {
      seen = read_report(client, week)
      if seen.contains("from $2.00 on Mon of week 1") != (week >= 8) {
        panic("wrong runaways in week {week}: {seen}")
      }
    }

    if Clock.monotonic() - began > 1s { panic("week {week} took over a second") }
  }
}

// After the first round every shop charges $5, and orders more than it sells. So with the right
// orders, a guess at a shop has the pencils that its owner is told are left.
fn carry_stocks(port: net.Port) {
  clients = start_game(port, markets + 1)
  for client in clients {
    client.add("floor 5\n".bytes)
    for rival in 0..shops { client.add("guess twelvebytes{rival} order 99\n".bytes) }
  }

  for week in 1..weeks {
    for client in clients { client.add("ready\n".bytes) }
    left = clients.map(client => {
      books = read_report(client, week).cut_text("Pencils left: ").1 else panic("no books")
      books.cut('.').0.to_int() else panic("no stock")
    })

    for own, client in clients {
      client.add("guesses\nstatus\n".bytes)
      entries = read_until(client, "Waiting for: ")
      stocks = entries.lines().filter_map(entry => entry.cut_text("; stock ").1?.to_int())
      if stocks != left[..own] + left[own + 1..] { panic("wrong stocks in week {week}: {entries}") }
    }
  }
}

// Two players in a full lobby get ready, and the others have walked away.
fn walk_away(port: net.Port, market: Int) {
  clients = fill_lobby(port, market)
  began = Clock.monotonic()
  for client in clients[..2] { client.add("ready\n".bytes) }
  for client in clients[2..] {
    _ = read_until(client, "You weren't ready in time, and have left m{market}.")
    waited = Clock.monotonic() - began
    if not (3s <= waited <= 5s) { panic("a seat was lost after {waited}") }
  }

  seen = read_until(clients[0], "Round 1 of")
  if seen.count("has left.") != shops - 2 { panic("the wrong players left: {seen}") }
}

fn fill_lobby(port: net.Port, market: Int) -> List<net.Conn> {
  var clients = List<net.Conn>()
  for shop in 0..shops {
    client = net.connect("127.0.0.1", port)
    client.add("join twelvebytes{shop} m{market}\nwatch dearest\norder 99\n".bytes)
    _ = read_until(client, "order 99")
    clients.push(client)
  }

  clients
}

fn start_game(port: net.Port, market: Int) -> List<net.Conn> {
  clients = fill_lobby(port, market)
  for client in clients { client.add("ready\n".bytes) }
  for client in clients { _ = read_until(client, "Round 1 of") }
  clients
}

fn read_report(client: net.Conn, week: Int) -> Text {
  read_until(client, if week < weeks { "Round {week + 1} of" } else { "Game over" })
}

fn read_until(client: net.Conn, wanted: Str) -> Text {
  var text = ""
  while not text.contains(wanted) {
    text.add((client.next() else panic("the server hung up before: {wanted}")).utf8_lossy())
  }

  text
}
