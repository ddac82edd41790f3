// What holds of the whole hall, whatever moves its clients make. Each part's tests are beside it in
// hall/, and can use the helpers here.
import ./testing/halls { run_timer, visit }

// A hall's fields are private, so other modules' tests make one, and look into it, with these.
pub fn empty_hall(weeks: Weeks = 2) -> Hall {
  Hall { settings: Settings { weeks, round_time: 1m } }
}

pub fn main_room(hall: Hall) -> read Room? { hall.rooms.get("main") }

pub fn key_of(hall: Hall, id: SessionId) -> Text {
  seat = hall.sessions.at(id).seat else panic("that client has a seat")
  hall.rooms.at(seat.market).members[seat.name].key
}

type Client = Int where 0 <= it <= 2

type Move =
  | join
  | join_elsewhere
  | bot
  | order
  | watch
  | undo
  | ready
  | guess
  | trial
  | history
  | leave
  | resume
  | drop
  | timeout

// Types the move's command, where it has one, for the client whose shop is called `name`.
fn Hall.make_move(edit self, id: SessionId, name: Name, move: Move) fails Refusal {
  var tx = Tx.for_test()
  line = match move {
    :join => "join {name}"
    :join_elsewhere => "join {name} soho"
    :order => "order 77"
    :watch => "watch shop p0"
    :guess => "guess p0 watch shop p1"
    :trial => "try watch shop p0"
    :resume => "resume main p0 {@rooms.get("main")?.members.get("p0")?.key else "0"}"
    :bot | :undo | :ready | :history | :leave => move.name
    :drop => return @disconnect(edit tx, id)
    :timeout => {
      _ = tasks.sleep(1m)
      return run_timer(edit self)
    }
  }

  @obey(edit tx, id, command.parse(line))
}

// Some faults take several particular moves in a row, which generated lists seldom have. `check` is
// given the hall before a move, the client that made it unless the clock did, and the hall after
// it.
fn after_each_random_move(check: fn(Hall, SessionId?, Hall)) {
  var rng = random.new(1)
  for _ in 0..60 {
    var hall = empty_hall()
    var ids = [
      visit(edit hall, ["join p0"]),
      visit(edit hall, ["join p1", "ready"]),
      visit(edit hall, []),
    ]
    for _ in 0..60 {
      client = rng.below(3)
      move = if rng.chance(0.3) { Move.ready } else { Move.all[rng.below(Move.all.size)] }
      var draft = copy hall
      draft.make_move(ids[client], "p{client}", move) catch _ { continue }
      mover = if move is :timeout { none } else { ids[client] }
      if move is :drop { ids[client] = draft.connect() }
      for id in ids { _ = draft.take_outbox(id) }
      check(hall, mover, draft)
      hall = draft
    }
  }
}

test "whatever clients do, seats and members agree, and a rule stays its owner's" (
  steps: List<(Client, Move)>,
  starts_in_a_game: Bool,
) {
  var hall = empty_hall()
  var ids = [
    visit(edit hall, ["join p0"]),
    visit(edit hall, ["join p1", "ready"]),
    visit(edit hall, []),
  ]
  if starts_in_a_game { hall.make_move(ids[0], "p0", :ready) }
  for (client, move) in steps {
    for id in ids { _ = hall.take_outbox(id) }
    var draft = copy hall
    draft.make_move(ids[client], "p{client}", move) catch _ { continue }
    if move is :drop { ids[client] = draft.connect() }

    if move is :order | :watch | :undo | :guess | :trial {
      expect ids.all(id => id == ids[client] or not draft.has_output(id))
      seat = hall.seat_of(ids[client])
      for was in hall.rooms.at(seat.market).game.players {
        if was.shop.name == seat.name { continue }
        expect draft.rooms.at(seat.market).game.player(was.shop.name) == was
      }
    }

    hall = draft
    for id in ids {
      seat = hall.sessions.at(id).seat else continue
      expect hall.rooms.at(seat.market).members.get(seat.name)?.session == id
    }

    hall.rooms.each((market, room) => {
      expect not room.members.is_empty() and not room.game.is_over()
      for name, member in room.members {
        expect room.game.has_shop(name)
        id = member.session else continue
        expect hall.sessions.at(id).seat == Seat { market, name }
      }
    })
  }
}

test "whatever clients do, a market with someone connected is waiting for someone" {
  after_each_random_move((_, _, hall) => {
    hall.rooms.each((_, room) => {
      expect room.sessions().is_empty() or not waits.awaited(room, Clock.monotonic()).is_empty()
    })
  })
}

test "until a week runs, nothing that one client does touches another's shop" {
  after_each_random_move((before, mover, after) => {
    before.rooms.each((market, was) => {
      now = after.rooms.get(market) else return
      if now.game.weeks_run > was.game.weeks_run { return }
      for player in was.game.players {
        name = player.shop.name
        may_change = match mover {
          some(id) => before.sessions.at(id).seat == Seat { market, name }
          none => not was.game.has_started and was.members.get(name)?.is_ready() == false
        }

        expect may_change or now.game.players.has(player)
      }
    })
  })
}
