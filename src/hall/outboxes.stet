// What each client has yet to be sent. The hall never waits for a client: it adds to their outbox,
// and their connection's task sends that.
part of hall

const max_outbox_size = 64 << 10  // A client that falls further behind than this is disconnected.
const output_added = tasks.Notify.new()

// If `is_last` is set, the connection ends once the text is sent.
pub data Outbox { text: Text = "", is_last: Bool = false }

// This is woken whenever something is added to the session's outbox.
pub fn output_signal(id: SessionId) -> tasks.Notify { output_added.derive(Int(id)) }

pub fn Hall.has_output(self, id: SessionId) -> Bool { @sessions.at(id).outbox.text != "" }

pub fn Hall.take_outbox(edit self, id: SessionId) -> Outbox {
  replace(edit @sessions.at_to_edit(id).outbox, Outbox {})
}

fn Hall.tell(edit self, edit tx: Tx, id: SessionId, message: Str) {
  edit outbox = @sessions.at_to_edit(id).outbox
  if outbox.is_last { return }
  outbox.is_last = outbox.text.size + message.size > max_outbox_size
  outbox.text.add(if outbox.is_last { "You fell too far behind." } else { message })
  outbox.text.add("\n")
  tx.wake_all(output_signal(id))
}

fn Hall.announce(edit self, edit tx: Tx, market: Name, message: Str) {
  for id in @rooms.at(market).sessions() { @tell(edit tx, id, message) }
}

fn Hall.hang_up(edit self, edit tx: Tx, id: SessionId, message: Str) {
  @tell(edit tx, id, message)
  @sessions.at_to_edit(id).outbox.is_last = true
}
