// Taking a seat, giving it up, losing the connection to it, and coming back.
part of hall

const roomy_market_count = 1000  // Past this, a new market replaces a deserted one.

// A shop in a market, as the place where a client plays.
data Seat { market: Name, name: Name }

fn Hall.seat_of(self, id: SessionId) -> Seat fails Refusal {
  @sessions.at(id).seat else fail Refusal.not_seated
}

fn Hall.seat_in_game(self, id: SessionId) -> Seat fails Refusal {
  seat = @seat_of(id)
  if not @rooms.at(seat.market).game.has_started { fail Refusal.still_in_lobby }
  seat
}

fn Hall.member_at(edit self, seat: Seat) -> edit Member {
  @rooms.at_to_edit(seat.market).members.get(seat.name) else panic("a seat has a member")
}

fn Hall.join(edit self, edit tx: Tx, id: SessionId, seat: Seat) fails Refusal {
  if @sessions.at(id).seat is not none { fail Refusal.already_seated }
  if not @rooms.has(seat.market) { @make_space_for_a_market() }
  edit room = @rooms.get_or_insert(seat.market, Room { game: Game(@settings.weeks) })
  room.game.add_shop(seat.name)
  room.members[seat.name] = Member { session: id, key: codec.hex(Random.bytes(16)) }
  @take_seat(id, seat)
  @announce(edit tx, seat.market, "{seat.name} opens a shop in {seat.market}.")
  @tell(edit tx, id, screens.status(@rooms.at(seat.market), Clock.monotonic()))
  @show_rule(edit tx, id)
}

fn Hall.take_seat(edit self, id: SessionId, seat: Seat) {
  edit session = @sessions.at_to_edit(id)
  session.seat = seat
  session.last_week = @rooms.at(seat.market).last_week
}

// The listener limits how many markets have someone connected, and this limits the rest.
fn Hall.make_space_for_a_market(edit self) {
  // A market with anyone connected is left as it was.
  claim every market: Name {
    if (old @rooms).get(market) is some(was) and was.has_someone_connected() {
      @rooms.get(market) is some(now) and identical(now, was)
    }
  }

  if @rooms.size() < roomy_market_count { return }
  deserted = @rooms.keys_where((_, room) => room.is_deserted())
  prove every each in deserted {
    @rooms.get(each) is some(room) and not room.has_someone_connected()
  }

  market = deserted.min_by(each => @rooms.at(each).game.weeks_run) else return
  @rooms.remove(market)
}

fn Hall.give_up_seat(edit self, edit tx: Tx, id: SessionId) {
  // Leaving a lobby costs nobody else their seat.
  claim if (old @sessions).get(id)?.seat is some(own) and (old self).is_lobby(own.market) {
    every seat: Seat {
      if seat != own and (old self).has_member(seat) { @has_member(seat) }
    }
  }

  seat = @sessions.at_to_edit(id).seat.take() else return
  edit room = @rooms.at_to_edit(seat.market)
  if not room.game.has_started { room.game.remove_shop(seat.name) }
  room.members.retain((name, _) => name != seat.name)
  if room.members.is_empty() { return @rooms.remove(seat.market) }
  @announce(edit tx, seat.market, "{seat.name} has left.")
  @advance_if_ready(edit tx, seat.market)
}

// A seat in a game is kept for the player's return, and they're waited for during one round's time.
// A seat in a lobby isn't kept.
pub fn Hall.disconnect(edit self, edit tx: Tx, id: SessionId) {
  seat = copy @sessions.at(id).seat
  if seat is some(kept) and @rooms.at(kept.market).game.has_started {
    round_time = @settings.round_time
    waits.begin_absence(edit @member_at(kept), Clock.monotonic(), round_time)
    @announce(edit tx, kept.market, "{kept.name} has lost the connection.")
  } else {
    @give_up_seat(edit tx, id)
  }

  @sessions.remove(id)
}

fn Hall.resume(edit self, edit tx: Tx, id: SessionId, seat: Seat, key: Str) fails Refusal {
  if @sessions.at(id).seat is not none { fail Refusal.already_seated }
  is_in_play = @rooms.get(seat.market) is some(room) and is_owner(room.members, seat.name, key)
  if not is_in_play { return @tell(edit tx, id, @result_for(seat, key)) }

  // The server may not have noticed yet that the old connection is dead.
  if replace(edit @member_at(seat).session, id) is some(previous) {
    @sessions.at_to_edit(previous).seat = none
    @hang_up(edit tx, previous, "Your shop has been resumed on another connection.")
  }

  @take_seat(id, seat)
  @announce(edit tx, seat.market, "{seat.name} is back.")
  @show_last_week(edit tx, id)
  @tell(edit tx, id, "\n{screens.status(@rooms.at(seat.market), Clock.monotonic())}")
  @show_rule(edit tx, id)
  @advance_if_ready(edit tx, seat.market)
}

// Whether this is the game, and the shop in it, at which the session sits.
spec fn Hall.is_seated_at(self, id: SessionId, game: Game, name: Name) -> Bool {
  @sessions.get(id)?.seat is some(seat)
    and seat.name == name
    and @rooms.get(seat.market) is some(room)
    and room.game == game
}

spec fn Hall.is_lobby(self, market: Name) -> Bool {
  @rooms.get(market) is some(room) and not room.game.has_started
}

spec fn Hall.has_member(self, seat: Seat) -> Bool {
  @rooms.get(seat.market) is some(room) and room.members.has(seat.name)
}
