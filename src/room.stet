// A market as the server keeps it: its game, and the people who are playing it.
import ./game { Game }
import ./name { Name }
import ./week { Week }

// One connection.
pub type SessionId = distinct Int

pub data Member { session: SessionId, is_ready: Bool = false }

// A shop whose owner has left a game has no member, and trades on by its rule.
pub data Room {
  game: Game,
  members: Map<Name, Member> = Map(),
  deadline: MonotonicTime? = none,  // of the round, since a lobby has none
  last_week: Frozen<Week>? = none,
}

pub fn Room.sessions(self) -> List<SessionId> { @members.map((_, member) => member.session) }

pub fn Room.awaited(self) -> List<Name> {
  @members.filter_map((name, member) => if member.is_ready { none } else { name })
}

pub fn Room.is_everyone_ready(self) -> Bool { @awaited().is_empty() }

pub fn Room.is_late(self, now: MonotonicTime) -> Bool { @deadline is some(end) and now >= end }

pub fn Room.open_round(edit self, deadline: MonotonicTime) {
  @deadline = deadline
  for _, edit member in @members { member.is_ready = false }
}
