// When a market waits for its players, and when it stops. There are three waits, and each lasts one
// round's time, so that no idle or absent player can stall a game.
//
// - A round waits from when it opens. Then its week runs, whoever is ready.
// - A player who is cut off from a game is waited for from the drop, even into the next round. Then
//   weeks run without them, until they resume.
// - A lobby waits for a player who is silent and unready while another is ready. Then they lose
//   their seat.
//
// This module only decides. The hall's clock acts on its answers.
import ./name { Name }
import ./room { Member, Room }

pub type RoundTime = Duration where 1s <= it <= 1h

// --- A round's wait

pub fn begin_round(edit room: Room, now: MonotonicTime, round_time: RoundTime) {
  room.deadline = now + round_time
  room.clear_ready()
}

pub fn is_round_late(room: Room, now: MonotonicTime) -> Bool {
  room.deadline is some(end) and now >= end
}

// --- The wait for a player who is cut off

pub fn begin_absence(edit member: Member, now: MonotonicTime, round_time: RoundTime) {
  member.session = none
  member.awaited_until = now + round_time
}

// The players who aren't ready, but for those who have been cut off for too long.
pub fn awaited(room: Room, now: MonotonicTime) -> List<Name> {
  room.members.filter_map((name, member) => if is_awaited(member, now) { name } else { none })
}

fn is_awaited(member: Member, now: MonotonicTime) -> Bool {
  not member.is_ready()
    and (member.session is not none or (member.awaited_until is some(end) and now < end))
}

// Whether the game can start, or its week run early. A deserted game goes at the clock's pace, so
// that its players have time to come back.
pub fn is_everyone_ready(room: Room, now: MonotonicTime) -> Bool {
  claim result == (room.has_someone_connected() and overrules_nobody(room, now))

  not room.is_deserted() and awaited(room, now).is_empty()
}

// Whether each player is ready, or is cut off and has been waited for long enough.
pub spec fn overrules_nobody(room: Room, now: MonotonicTime) -> Bool {
  every _, member in room.members {
    member.is_ready()
      or (member.session is none and if member.awaited_until is some(end) { now >= end })
  }
}

// --- A lobby's wait

// Whether this is a lobby in which the player isn't ready, and has sent no line for one round's
// time, through all of which one and the same other player was ready.
pub fn is_idle(
  room: Room,
  name: Name,
  last_line_at: MonotonicTime,
  now: MonotonicTime,
  round_time: RoundTime,
) -> Bool {
  began = now - round_time
  last_line_at <= began
    and not room.game.has_started
    and room.members.get(name) is some(member)
    and not member.is_ready()
    and room.members.any((_, other) => other.ready_since is some(since) and since <= began)
}
