// Carries out clients' commands. Those that take or give up a seat, and `ready`, are passed on to
// the other parts.
part of hall

// The reply goes to the client's outbox.
pub fn Hall.obey(edit self, edit tx: Tx, id: SessionId, command: Command) fails Refusal {
  // A client can only choose, or undo, for itself, and what it chooses is what it asked for.
  claim before Hall.choose(_, chooser, clause) { chooser == id and command == :choose(clause) }
  claim before Hall.undo(_, chooser) { chooser == id and command is :undo }
  claim if succeeds and command is :choose(_) { Hall.choose returned _ }

  // Guessing and trying are told to nobody else, and change nothing in a market but its guesses.
  spec is_private = command is :guess(_, _) | :guesses | :trial(_)
  claim before Hall.tell(_, _, reader, _) {
    if is_private { reader == id }
  }

  claim every market: Name {
    if is_private and (old @rooms).get(market) is some(was) {
      @rooms.get(market) is some(now) and identical(now, Room { ..was, guesses: now.guesses })
    }
  }

  match command {
    :help => @tell(edit tx, id, help.commands)
    :about => @tell(edit tx, id, help.about)
    :join(name, market) => @join(edit tx, id, Seat { market, name })
    :resume(market, name, key) => @resume(edit tx, id, Seat { market, name }, key)
    :add_bot => @add_bot(edit tx, id)
    :choose(clause) => {
      @choose(id, clause)
      @show_rule(edit tx, id)
    }
    :undo => {
      @undo(id)
      @show_rule(edit tx, id)
    }
    :rule => @show_rule(edit tx, id)
    :guess(rival, revision) => @guess(edit tx, id, rival, revision)
    :guesses => @show_guesses(edit tx, id)
    :trial(clause) => @show_trial(edit tx, id, clause)
    :ready => @mark_ready(edit tx, id)
    :status => @tell(edit tx, id, screens.status(@rooms.at(@seat_of(id).market), Clock.monotonic()))
    :history => {
      week = @sessions.at(id).last_week else fail Refusal.no_week_yet
      @tell(edit tx, id, report.history(week.value))
    }
    :leave => {
      seat = @seat_of(id)
      @give_up_seat(edit tx, id)
      @tell(edit tx, id, "You have left {seat.market}.")
    }
    :quit => {
      @give_up_seat(edit tx, id)
      @hang_up(edit tx, id, "Goodbye.")
    }
  }
}

fn Hall.add_bot(edit self, edit tx: Tx, id: SessionId) fails Refusal {
  market = @seat_of(id).market
  var rng = fresh_rng()
  name = @rooms.at_to_edit(market).add_bot(edit rng)
  @announce(edit tx, market, "{name}, a computer rival, opens a shop in {market}.")
}

fn Hall.choose(edit self, id: SessionId, clause: Clause) fails Refusal {
  claim before Game.choose(game, name, chosen) {
    (old self).is_seated_at(id, game, name) and chosen == clause
  }

  claim if succeeds { Game.choose returned _ }

  seat = @seat_of(id)
  @rooms.at_to_edit(seat.market).game.choose(seat.name, clause)
}

fn Hall.undo(edit self, id: SessionId) fails Refusal {
  claim before Game.withdraw_change(game, name) { (old self).is_seated_at(id, game, name) }

  seat = @seat_of(id)
  edit game = @rooms.at_to_edit(seat.market).game
  if game.player(seat.name).change is none { fail Refusal.nothing_to_undo }
  game.withdraw_change(seat.name)
}

fn Hall.show_rule(edit self, edit tx: Tx, id: SessionId) fails Refusal {
  // A client is shown the rule of the shop at its own seat, and nobody else is told.
  claim before screens.own_rule(player) {
    (old @sessions).get(id)?.seat is some(seat)
      and player.shop.name == seat.name
      and (old @rooms).get(seat.market) is some(room)
      and room.game.players.has(player)
  }

  claim before Hall.tell(_, _, reader, _) { reader == id }

  seat = @seat_of(id)
  @tell(edit tx, id, screens.own_rule(@rooms.at(seat.market).game.player(seat.name)))
}

fn Hall.guess(edit self, edit tx: Tx, id: SessionId, rival: Name, revision: Revision)
    fails Refusal {
  // A client revises only its own guess, is shown only that, and nobody else is told.
  claim before Guesses.revise(guesses, game, own, guessed, revised) {
    (old self).is_seated_at(id, game, own)
      and (old @sessions).get(id)?.seat is some(seat)
      and (old @rooms).get(seat.market) is some(room)
      and identical(guesses, room.guesses)
      and guessed == rival
      and revised == revision
  }

  claim before screens.guess_entry(room, own, _) { (old self).is_seated_at(id, room.game, own) }
  claim before Hall.tell(_, _, reader, _) { reader == id }

  // No market changes, but for its guesses.
  claim every market: Name {
    if (old @rooms).get(market) is some(was) {
      @rooms.get(market) is some(now) and identical(now, Room { ..was, guesses: now.guesses })
    }
  }

  seat = @seat_in_game(id)
  edit room = @rooms.at_to_edit(seat.market)
  room.guesses.revise(room.game, seat.name, rival, revision)
  @tell(edit tx, id, screens.guess_entry(@rooms.at(seat.market), seat.name, rival))
}

fn Hall.show_guesses(edit self, edit tx: Tx, id: SessionId) fails Refusal {
  // A client is shown only its own guesses, nobody else is told, and no market changes.
  claim before screens.guesses(room, own) { (old self).is_seated_at(id, room.game, own) }
  claim before Hall.tell(_, _, reader, _) { reader == id }
  claim identical(@rooms, old @rooms)

  seat = @seat_in_game(id)
  @tell(edit tx, id, screens.guesses(@rooms.at(seat.market), seat.name))
}

fn Hall.show_trial(edit self, edit tx: Tx, id: SessionId, clause: Clause?) fails Refusal {
  // A client is shown only its own trial, nobody else is told, and no market changes.
  claim before trial.answer(room, own, tried) {
    (old self).is_seated_at(id, room.game, own) and tried == clause
  }

  claim before Hall.tell(_, _, reader, _) { reader == id }
  claim identical(@rooms, old @rooms)

  seat = @seat_in_game(id)
  @tell(edit tx, id, trial.answer(@rooms.at(seat.market), seat.name, clause))
}
