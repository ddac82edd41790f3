// A market as the server keeps it: its game, and the people who are playing it.
import sha256
import ./game { Game }
import ./name { Name }
import ./week { Week }

// One connection.
pub type SessionId = distinct Int

pub data Member {
  session: SessionId?,  // none while the player's connection is lost
  key: Text,            // the secret that lets them back in
  is_ready: Bool = false,
}

pub fn Member.has_key(self, key: Str) -> Bool { sha256.constant_time_eq(@key, key) }

// A shop whose owner has left a game has no member, and trades on by its rule.
pub data Room {
  game: Game,
  members: Map<Name, Member> = Map(),
  deadline: MonotonicTime? = none,  // of the round, since a lobby has none
  last_week: Frozen<Week>? = none,
}

pub fn Room.sessions(self) -> List<SessionId> { @members.filter_map((_, member) => member.session) }

pub fn Room.is_deserted(self) -> Bool { @sessions().is_empty() }

// Nobody waits for a player whose connection is lost.
pub fn Room.awaited(self) -> List<Name> {
  @members.filter_map((name, member) => if member.is_ready or member.session is none {
    none
  } else {
    name
  })
}

// A deserted game goes at the clock's pace, so that its players have time to come back.
pub fn Room.is_everyone_ready(self) -> Bool { not @is_deserted() and @awaited().is_empty() }

pub fn Room.is_late(self, now: MonotonicTime) -> Bool { @deadline is some(end) and now >= end }

pub fn Room.open_round(edit self, deadline: MonotonicTime) {
  @deadline = deadline
  for _, edit member in @members { member.is_ready = false }
}
