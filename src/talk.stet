// Handles one connection: it passes each line to the hall, and sends what the hall has for it.
import net
import shared_state
import tasks
import server/listener
import ./command
import ./hall { Shared }
import ./help
import ./room { SessionId }

const max_line_size = 256

pub const options: listener.Options = listener.Options {
  idle_timeout: 2h,  // A player may only watch for a while.
  read_timeout: 5m,
  shutdown_timeout: 4s,
  files_per_connection: 0,
  memory_per_connection: 256 << 10,
  limits: tasks.Limits { cpu: :per_slice(10s), memory: 8 << 20 },
}

// However the connection ends, even in a panic, its Visit is dropped, and that runs the cleanup.
unique type Visit { id: SessionId } cleanup disconnect(id)

fn disconnect(id: SessionId) {
  shared_state.change(Shared, (state, tx) => state.disconnect(edit tx, id))
}

pub fn handle_connection(edit connection: listener.Connection) {
  visit = Visit { id: shared_state.change(Shared, (state, _) => state.connect()) }
  connection.send("{help.welcome()}\n")
  loop {
    outbox = shared_state.change(Shared, (state, _) => state.take_outbox(visit.id))
    connection.send(outbox.text)
    if outbox.is_last { return }

    connection.mark_idle()
    line = connection.read_line_or(
      max_line_size,
      hall.output_signal(visit.id),
      () => shared_state.read(Shared, state => state.has_output(visit.id)),
    ) else continue

    run_line(visit.id, line.utf8_lossy()) catch refusal {
      connection.send("Sorry. {refusal.advice}\n")
      if refusal is :wrong_key { return }
    }
  }
}

fn run_line(id: SessionId, line: Str) {
  // This is a change of its own, since a refused command's is dropped and its line still counts.
  shared_state.change(Shared, (state, _) => state.note_line(id))
  if line.is_blank() { return }
  parsed = command.parse(line)
  shared_state.change(Shared, (state, tx) => state.obey(edit tx, id, parsed))
}

// The listener calls this whenever a connection ends, unless handle_connection returned normally.
pub fn send_goodbye(socket: net.Conn, reason: listener.EndReason) {
  match reason {
    :full => _ = Net.write(socket, "The server is full.\n")
    :draining => _ = Net.write(socket, "The server is shutting down.\n")
    :idle => _ = Net.write(socket, "You were silent for too long.\n")
    :too_long => _ = Net.write(socket, "That line is too long.\n")
    :stopped(_) | :closed | :aborted => {}
  }
}
