// The state that all connections share: the markets, who sits where, and what each client has yet
// to be sent. A change runs on a draft, so one that fails or panics leaves the state as it was.
import shared_state { SharedState, Table, Tx, Visitor }
import tasks
import ./command { Command }
import ./game { Game }
import ./help
import ./name { Name }
import ./refusal { Refusal }
import ./wording

const max_outbox_size = 64 << 10  // A client that falls further behind than this is disconnected.
const output_added = tasks.Notify.new()

pub type SessionId = distinct Int

// What a client has yet to be sent. If `is_last` is set, its connection ends after that.
pub data Outbox { text: Text = "", is_last: Bool = false }

data Seat { market: Name, name: Name }
data Session { outbox: Outbox = Outbox {}, seat: Seat? = none }
data Room { game: Game, sessions: Map<Name, SessionId> = Map() }

pub shared port Shared = SharedState<Hall>

pub type Hall {
  sessions: Table<SessionId, Session> = Table(),
  rooms: Table<Name, Room> = Table(),  // by the name of the market
  sessions_opened: Int = 0,
}

fn Hall.visit_tables(edit self, edit visitor: Visitor) {
  @sessions.visit(edit visitor)
  @rooms.visit(edit visitor)
}

pub fn new() -> SharedState<Hall> { shared_state.new(Hall {}, Hall.visit_tables) }

// This is woken whenever something is added to the session's outbox.
pub fn output_signal(id: SessionId) -> tasks.Notify { output_added.derive(Int(id)) }

pub fn Hall.connect(edit self) -> SessionId {
  @sessions_opened += 1
  id = SessionId(@sessions_opened)
  @sessions.put(id, Session {})
  id
}

pub fn Hall.disconnect(edit self, edit tx: Tx, id: SessionId) {
  @give_up_seat(edit tx, id)
  @sessions.remove(id)
}

pub fn Hall.has_output(self, id: SessionId) -> Bool { @sessions.at(id).outbox.text != "" }

pub fn Hall.take_outbox(edit self, id: SessionId) -> Outbox {
  replace(edit @sessions.at_to_edit(id).outbox, Outbox {})
}

// Carries out a client's command. The reply goes to its outbox.
pub fn Hall.obey(edit self, edit tx: Tx, id: SessionId, command: Command) fails Refusal {
  match command {
    :help => @tell(edit tx, id, help.commands)
    :about => @tell(edit tx, id, help.about)
    :join(name, market) => @join(edit tx, id, Seat { market, name })
    :choose(clause) => {
      seat = @seat_of(id)
      @rooms.at_to_edit(seat.market).game.choose(seat.name, clause)
      @show_rule(edit tx, id)
    }
    :rule => @show_rule(edit tx, id)
    :leave => {
      seat = @seat_of(id)
      @give_up_seat(edit tx, id)
      @tell(edit tx, id, "You have left {seat.market}.")
    }
    :quit => {
      @give_up_seat(edit tx, id)
      @tell(edit tx, id, "Goodbye.")
      @sessions.at_to_edit(id).outbox.is_last = true
    }
  }
}

fn Hall.seat_of(self, id: SessionId) -> Seat fails Refusal {
  @sessions.at(id).seat else fail Refusal.not_seated
}

fn Hall.join(edit self, edit tx: Tx, id: SessionId, seat: Seat) fails Refusal {
  if @sessions.at(id).seat is not none { fail Refusal.already_seated }
  edit room = @rooms.get_or_insert(seat.market, Room { game: Game(8) })
  room.game.add_shop(seat.name)
  room.sessions[seat.name] = id
  @sessions.at_to_edit(id).seat = seat
  @announce(edit tx, seat.market, "{seat.name} opens a shop in {seat.market}.")
  @show_rule(edit tx, id)
}

fn Hall.show_rule(edit self, edit tx: Tx, id: SessionId) fails Refusal {
  seat = @seat_of(id)
  rule = @rooms.at(seat.market).game.player(seat.name).shop.rule
  @tell(edit tx, id, "Your rule: {wording.rule_line(rule)}")
}

fn Hall.give_up_seat(edit self, edit tx: Tx, id: SessionId) {
  seat = @sessions.at_to_edit(id).seat.take() else return
  edit room = @rooms.at_to_edit(seat.market)
  room.game.remove_shop(seat.name)
  room.sessions.retain((name, _) => name != seat.name)
  if room.sessions.is_empty() { return @rooms.remove(seat.market) }
  @announce(edit tx, seat.market, "{seat.name} has left.")
}

fn Hall.announce(edit self, edit tx: Tx, market: Name, message: Str) {
  for id in @rooms.at(market).sessions.values() { @tell(edit tx, id, message) }
}

fn Hall.tell(edit self, edit tx: Tx, id: SessionId, message: Str) {
  edit outbox = @sessions.at_to_edit(id).outbox
  if outbox.is_last { return }
  outbox.is_last = outbox.text.size + message.size > max_outbox_size
  outbox.text.add(if outbox.is_last { "You fell too far behind." } else { message })
  outbox.text.add("\n")
  tx.wake_all(output_signal(id))
}
