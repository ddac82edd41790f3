// A plain model of who keeps their seat in a lobby, by the rules in README.md and NOTES.md. Keep it
// apart from the server's code, so that one slip can't change both.
import ../room { SessionId }

// Clients act at multiples of ten seconds, so no wait ends within two seconds of a look at it.
pub const pause = 10s
pub const round_time = 25s

// What a client has done. Its times are by the model's own clock.
pub data Guest {
  id: SessionId,
  is_seated: Bool = false,
  last_line_at: Duration = 0s,
  ready_at: Duration? = none,
}

pub data Lobby { guests: List<Guest>, now: Duration = 0s, bots: Int = 0, has_started: Bool = false }

fn Lobby.shops(self) -> Int { @guests.count(guest => guest.is_seated) + @bots }

// Once everyone is ready the game starts, unless that's just one shop.
fn Lobby.settle(edit self) {
  if @guests.all(guest => not guest.is_seated) { @bots = 0 }
  if @guests.any(guest => guest.is_seated and guest.ready_at is none) { return }
  @has_started = @shops() >= 2
  for edit guest in @guests { guest.ready_at = none }
}

pub fn Lobby.hear(edit self, i: Int, line: Str) {
  @guests[i].last_line_at = @now
  if line.starts_with("join") { @guests[i].is_seated = true }
  if not @guests[i].is_seated { return }
  if line == "bot" { @bots += 1 }
  if line == "ready" and @shops() >= 2 { @guests[i].ready_at = @guests[i].ready_at else @now }
  if line == "leave" { @guests[i] = Guest { id: @guests[i].id } }
  @settle()
}

// Returns those who lose their seats during a pause.
pub fn Lobby.pass_time(edit self) -> List<SessionId> {
  @now += pause
  if @has_started { return [] }
  since = @now - round_time
  is_waiting = @guests.any(other => other.ready_at is some(then) and then <= since)
  var gone = List<SessionId>()
  for edit guest in @guests {
    if is_waiting and guest.is_seated and guest.ready_at is none and guest.last_line_at <= since {
      guest.is_seated = false
      gone.push(guest.id)
    }
  }

  @settle()
  gone
}
