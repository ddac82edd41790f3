// Compares lobbies with a plain model of the rules in NOTES.md. Lines go in as a connection's do,
// and the real timer runs between them.
import random
import ./timer

// Clients act at multiples of ten seconds, so no wait ends within two seconds of a look at it.
const pause = 10s
const round_time = 25s

const unseated = "You weren't ready in time, and have left main."

// What a client has done. Its times are by the model's own clock.
data Guest {
  id: SessionId,
  is_seated: Bool = false,
  last_line_at: Duration = 0s,
  ready_at: Duration? = none,
}

data Lobby { guests: List<Guest>, now: Duration = 0s, bots: Int = 0, has_started: Bool = false }

fn Lobby.shops(self) -> Int { @guests.count(guest => guest.is_seated) + @bots }

// Once everyone is ready the game starts, unless that's just one shop.
fn Lobby.settle(edit self) {
  if @guests.all(guest => not guest.is_seated) { @bots = 0 }
  if @guests.any(guest => guest.is_seated and guest.ready_at is none) { return }
  @has_started = @shops() >= 2
  for edit guest in @guests { guest.ready_at = none }
}

fn Lobby.hear(edit self, i: Int, line: Str) {
  @guests[i].last_line_at = @now
  if line.starts_with("join") { @guests[i].is_seated = true }
  if not @guests[i].is_seated { return }
  if line == "bot" { @bots += 1 }
  if line == "ready" and @shops() >= 2 { @guests[i].ready_at = @guests[i].ready_at else @now }
  if line == "leave" { @guests[i] = Guest { id: @guests[i].id } }
  @settle()
}

// Returns those who lose their seats during a pause.
fn Lobby.pass_time(edit self) -> List<SessionId> {
  @now += pause
  if @has_started { return [] }
  since = @now - round_time
  is_waiting = @guests.any(other => other.ready_at is some(then) and then <= since)
  var gone = List<SessionId>()
  for edit guest in @guests {
    if is_waiting and guest.is_seated and guest.ready_at is none and guest.last_line_at <= since {
      guest.is_seated = false
      gone.push(guest.id)
    }
  }

  @settle()
  gone
}

fn unread(id: SessionId) -> Text {
  shared_state.change(Shared, (state, _) => state.take_outbox(id)).text
}

// What the client would be told of its seat. This isn't one of its lines.
fn status_of(id: SessionId) -> Text {
  shared_state.change(Shared, (state, tx) => state.obey(edit tx, id, :status)) catch _ { return "" }
  unread(id)
}

test "a lobby unseats just those who were silent and unready while another waited a round's time" {
  var rng = random.new(1), seats_lost = 0, games_started = 0
  lines = ["ready", "ready", "leave", "bot", "", "xyzzy", "undo", "order 20"]
  for _ in 0..150 {
    with Shared = hall.new(hall.Settings { weeks: 52, round_time }) {
      ids = List.filled_by(4, _ => shared_state.change(Shared, (state, _) => state.connect()))
      var lobby = Lobby { guests: ids.map(id => Guest { id }) }
      for _ in 0..30 {
        var gone = List<SessionId>()
        if lobby.has_started or rng.chance(0.4) {
          _ = tasks.within(pause + 1ms, timer.end_late_rounds)
          gone = lobby.pass_time()
        } else {
          i = rng.below(4)
          line = if lobby.guests[i].is_seated { "{lines[rng.below(8)]}" } else { "join p{i}" }
          if line == "bot" and lobby.bots == 4 { continue }
          run_line(ids[i], line) catch _ {}
          lobby.hear(i, line)
        }

        seats_lost += gone.size
        for guest in lobby.guests {
          expect unread(guest.id).contains(unseated) == gone.has(guest.id)
          status = status_of(guest.id)
          expect status.starts_with("Shops in the lobby")
            == (guest.is_seated and not lobby.has_started)
          expect status.starts_with("Standings") == (guest.is_seated and lobby.has_started)
        }
      }

      if lobby.has_started { games_started += 1 }
    }
  }

  expect seats_lost > 100 and games_started > 30
}
