// Once a second, has the hall act on each wait that's over. waits.stet says when that is.
import shared_state
import tasks
import ./hall { Shared }

pub fn end_due_waits() {
  while tasks.sleep(1s) is :woke {
    for market in shared_state.read(Shared, state => state.due_markets(Clock.monotonic())) {
      tasks.isolated(() => {
        shared_state.change(Shared, (state, tx) => state.end_waits(edit tx, market))
      }) catch why {
        if tasks.is_canceled() { return }

        // Left alone, this game would fail again every second.
        Log.line("the week in {market} couldn't be run: {why}")
        shared_state.change(Shared, (state, tx) => state.abandon(edit tx, market))
      }
    }
  }
}
