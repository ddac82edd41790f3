// The state that all connections share: the markets, who sits where, and what each client has yet
// to be sent. A change runs on a draft, so one that fails or panics leaves the state as it was.
//
// This file has the state and each connection's session, and each part has one job to do on them.
part hall/clock, hall/commands, hall/outboxes, hall/results, hall/rounds, hall/seats

import codec
import random
import shared_state { Queue, SharedState, Table, Tx, Visitor }
import tasks
import ./command { Command }
import ./game { Game, Weeks }
import ./guess { Guesses, Revision }
import ./help
import ./name { Name }
import ./refusal { Refusal }
import ./report
import ./room { Member, Room, SessionId, is_owner }
import ./rule { Clause }
import ./screens
import ./trial
import ./waits { RoundTime }
import ./week { Week }

pub data Settings { weeks: Weeks, round_time: RoundTime }

data Session {
  last_line_at: MonotonicTime,  // or when it connected, until it sends one
  outbox: Outbox = Outbox {},
  seat: Seat? = none,
  last_week: Frozen<Week>? = none,  // so that `history` still works once the game is over
}

pub shared port Shared = SharedState<Hall>

pub type Hall {
  settings: Settings,
  sessions: Table<SessionId, Session> = Table(),
  rooms: Table<Name, Room> = Table(),    // by the name of the market
  results: Queue<GameResult> = Queue(),  // oldest first
  sessions_opened: Int = 0,
}

fn Hall.visit_tables(edit self, edit visitor: Visitor) {
  @sessions.visit(edit visitor)
  @rooms.visit(edit visitor)
  @results.visit(edit visitor)
}

pub fn new(settings: Settings) -> SharedState<Hall> {
  shared_state.new(Hall { settings }, Hall.visit_tables)
}

pub fn Hall.connect(edit self) -> SessionId {
  @sessions_opened += 1
  id = SessionId(@sessions_opened)
  @sessions.put(id, Session { last_line_at: Clock.monotonic() })
  id
}

pub fn Hall.note_line(edit self, id: SessionId) {
  @sessions.at_to_edit(id).last_line_at = Clock.monotonic()
}

fn fresh_rng() -> random.Rng { random.new(Random.bytes(8).load_le64(0)) }
