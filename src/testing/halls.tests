// Plays in a hall directly, with no network. That's quick enough for thousands of moves, and a hall
// can be copied to compare two futures. `empty_hall`, in hall.tests, makes one.
import clock { FakeRandom }
import shared_state { Tx }
import ../command
import ../hall { Hall }
import ../room { SessionId }

// Connects, and types each line.
pub fn visit(edit hall: Hall, lines: [Str]) -> ignorable SessionId {
  var tx = Tx.for_test()
  id = hall.connect()
  for line in lines { hall.obey(edit tx, id, command.parse(line)) }
  id
}

// Has each client type ready.
pub fn get_ready(edit hall: Hall, ids: [SessionId]) {
  var tx = Tx.for_test()
  for id in ids { hall.obey(edit tx, id, :ready) }
}

// Types a line as the server would, on a draft, and returns what each of the readers is sent. The
// same lines always draw the same lots.
pub fn overhear(edit hall: Hall, id: SessionId, line: Str, readers: [SessionId]) -> Text {
  var draft = copy hall, tx = Tx.for_test()
  with Random = FakeRandom {} {
    draft.obey(edit tx, id, command.parse(line)) catch refusal {
      return if readers.has(id) { "{refusal.advice}\n" } else { "" }
    }
  }

  hall = draft
  take_outboxes(edit hall, readers)
}

pub fn take_outboxes(edit hall: Hall, readers: [SessionId]) -> Text {
  var seen = ""
  for reader in readers {
    if hall.has_output(reader) {
      seen.add("To {Int(reader)}: {hall.take_outbox(reader).text}")
    }
  }

  seen
}

// Does what the timer does each second.
pub fn run_timer(edit hall: Hall) {
  var tx = Tx.for_test()
  for market in hall.due_markets(Clock.monotonic()) { hall.end_waits(edit tx, market) }
}
