// Players who come and go at random, and each keep their own account of it.
import random
import shared_state { Tx }
import ../hall { Hall, key_of }
import ../name { Name }
import ../room { SessionId }
import ./halls { get_ready, visit }

// What a player knows of their own part in a game.
pub data Diary {
  name: Name,
  key: Text,
  id: SessionId?,
  cut_off_at: MonotonicTime? = none,
  is_ready: Bool = false,
  has_left: Bool = false,
}

// Starts the game of the players in the default market, and returns a diary for each.
pub fn start_diaries(edit hall: Hall, names: [Name], ids: [SessionId]) -> List<Diary> {
  get_ready(edit hall, ids)
  List.filled_by(ids.size, i => Diary { name: names[i], key: key_of(hall, ids[i]), id: ids[i] })
}

pub fn Diary.is_awaited(self) -> Bool {
  is_long_gone = @cut_off_at is some(then) and Clock.monotonic() - then >= 1m
  not (@is_ready or @has_left or is_long_gone)
}

// The player may be ready, lose the connection, come back or leave.
pub fn Diary.act(edit self, edit hall: Hall, edit rng: random.Rng) {
  var tx = Tx.for_test()
  if @has_left or (@id is none and rng.chance(0.6)) { return }
  id = @id else {
    @id = visit(edit hall, ["resume main {@name} {@key}"])
    @cut_off_at = none
    return
  }

  if rng.chance(0.3) {
    hall.disconnect(edit tx, id)
    @id = none
    @cut_off_at = Clock.monotonic()
  } else if rng.chance(0.03) {
    hall.obey(edit tx, id, :leave)
    @id = none
    @has_left = true
  } else {
    hall.obey(edit tx, id, :ready)
    @is_ready = true
  }
}
