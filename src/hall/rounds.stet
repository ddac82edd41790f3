// A game's course: getting ready, starting, opening each round, running its week, and ending.
part of hall

fn Hall.mark_ready(edit self, edit tx: Tx, id: SessionId) fails Refusal {
  seat = @seat_of(id)
  if @rooms.at(seat.market).game.players.size < 2 { fail Refusal.no_rivals }
  if @member_at(seat).is_ready() {
    @tell(edit tx, id, "You are already ready.")
  } else {
    @member_at(seat).ready_since = Clock.monotonic()
    @announce(edit tx, seat.market, "{seat.name} is ready.")
  }

  @advance_if_ready(edit tx, seat.market)
}

fn Hall.advance_if_ready(edit self, edit tx: Tx, market: Name) {
  // Starting a game costs nobody their seat.
  claim if (old self).is_lobby(market) {
    every seat: Seat {
      if (old self).has_member(seat) { @has_member(seat) }
    }
  }

  now = Clock.monotonic()
  if not waits.is_everyone_ready(@rooms.at(market), now) { return }
  if @rooms.at(market).game.has_started {
    @run_week(edit tx, market, proof_only(now))
  } else {
    @start_game(edit tx, market)
  }
}

fn Hall.start_game(edit self, edit tx: Tx, market: Name) {
  claim every seat: Seat {
    if (old self).has_member(seat) { @has_member(seat) }
  }

  edit room = @rooms.at_to_edit(market)
  if not room.game.can_start() {
    room.clear_ready()
    return @announce(edit tx, market, "You have no rival now. Type ready again once you have one.")
  }

  room.game.start()
  for name, member in copy room.members {
    id = member.session else continue
    @tell(edit tx, id, "If you lose the connection, type: resume {market} {name} {member.key}")
  }

  @open_round(edit tx, market)
}

fn Hall.open_round(edit self, edit tx: Tx, market: Name) {
  now = Clock.monotonic()
  waits.begin_round(edit @rooms.at_to_edit(market), now, @settings.round_time)
  room = copy @rooms.at(market)
  @announce(edit tx, market, "\n{screens.round(room, now)}")
  for id in room.sessions() {
    @show_rule(edit tx, id) catch _ { panic("a member has a seat") }
  }
}

fn Hall.run_week(edit self, edit tx: Tx, market: Name, now: ProofOnly<MonotonicTime>) {
  // Only the round's time limit runs a week without a player who is still waited for.
  proved require @rooms.get(market) is some(due)
    and (waits.is_round_late(due, now) or waits.overrules_nobody(due, now))

  var rng = fresh_rng()
  @rooms.at_to_edit(market).run_week(edit rng)

  room = copy @rooms.at(market)
  for id in room.sessions() { @show_last_week(edit tx, id) }
  standings = screens.standings(room.game)
  @announce(edit tx, market, "\n{standings}")
  if not room.game.is_over() { return @open_round(edit tx, market) }

  ending = screens.ending(room.game)
  @announce(edit tx, market, "\n{ending}")
  @keep_result(market, "{standings}\n\n{ending}")
  @close_room(market)
}

fn Hall.show_last_week(edit self, edit tx: Tx, id: SessionId) {
  // A shop's books give away its order, so they go only to the client at its seat.
  claim before report.own_books(stall) {
    (old @sessions).get(id)?.seat is some(seat)
      and stall.shop.name == seat.name
      and (old @rooms).get(seat.market)?.last_week is some(week)
      and week.trade.stalls.has(stall)
  }

  // A week is reported with its own runaways.
  claim before report.summary(shown, found, _) {
    (old @sessions).get(id)?.seat is some(seat)
      and (old @rooms).get(seat.market) is some(room)
      and room.last_week is some(week)
      and shown == week.value
      and found == room.runaways
  }

  claim before Hall.tell(_, _, reader, _) { reader == id }

  seat = @sessions.at(id).seat else panic("a member has a seat")
  room = @rooms.at(seat.market)
  week = room.last_week else return
  stall = copy week.value.stall_of(seat.name)
  summary = report.summary(week.value, room.runaways)
  @tell(edit tx, id, "\n=== Week {room.game.weeks_run} ===\n{summary}")
  @tell(edit tx, id, "\n{report.own_books(stall)}")
  @sessions.at_to_edit(id).last_week = week
}

fn Hall.close_room(edit self, market: Name) {
  for id in @rooms.at(market).sessions() { @sessions.at_to_edit(id).seat = none }
  @rooms.remove(market)
}
