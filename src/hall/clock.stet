// What the hall does for the timer, when one of the waits in waits.stet is over. Their tests are in
// waits.tests.
part of hall

// The markets in which a wait is over: the round's, a cut-off player's or the lobby's.
pub fn Hall.due_markets(self, now: MonotonicTime) -> List<Name> {
  @rooms.keys_where((_, room) => {
    waits.is_round_late(room, now)
      or waits.is_everyone_ready(room, now)
      or room.sessions().any(id => @is_idle(id, now))
  })
}

fn Hall.is_idle(self, id: SessionId, now: MonotonicTime) -> Bool {
  session = @sessions.at(id)
  seat = session.seat else return false
  waits.is_idle(@rooms.at(seat.market), seat.name, session.last_line_at, now, @settings.round_time)
}

// Does whatever is due in a market, which may have changed or closed since it was found due.
pub fn Hall.end_waits(edit self, edit tx: Tx, market: Name) {
  room = @rooms.get(market) else return
  for id in room.sessions() { @unseat_if_idle(edit tx, id) }
  @advance_if_due(edit tx, market)
}

fn Hall.unseat_if_idle(edit self, edit tx: Tx, id: SessionId) {
  // It never unseats a player who is ready, or anyone whose game has started.
  claim every seat: Seat {
    if (old @rooms).get(seat.market) is some(was) and was.members.get(seat.name) is some(member) {
      if member.is_ready() or was.game.has_started { @has_member(seat) }
    }
  }

  if not @is_idle(id, Clock.monotonic()) { return }
  seat = @sessions.at(id).seat else panic("an idle player has a seat")
  @give_up_seat(edit tx, id)
  @tell(edit tx, id, "You weren't ready in time, and have left {seat.market}.")
}

// Runs the week of a late round. Otherwise the market goes on only if nobody is waited for.
fn Hall.advance_if_due(edit self, edit tx: Tx, market: Name) {
  now = Clock.monotonic()
  room = @rooms.get(market) else return
  if not waits.is_round_late(room, now) { return @advance_if_ready(edit tx, market) }
  @announce(edit tx, market, "Time is up.")
  @run_week(edit tx, market, proof_only(now))
}

// Ends a game for which `end_waits` panicked.
pub fn Hall.abandon(edit self, edit tx: Tx, market: Name) {
  if not @rooms.has(market) { return }
  @announce(edit tx, market, "The server failed to run this week, so the game is abandoned.")
  @close_room(market)
}
