// Lets other modules' tests pass a line in as a connection does.
pub fn hear_line(id: SessionId, line: Str) { run_line(id, line) }
