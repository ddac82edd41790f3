// Runs the week of any round whose time is up, or that is no longer waiting for a player who is cut
// off, and unseats anyone who has held up a lobby. So one idle or absent player can't stall a game.
import shared_state
import tasks
import ./hall { Shared }

pub fn end_late_rounds() {
  while tasks.sleep(1s) is :woke {
    for market in shared_state.read(Shared, state => state.due_markets(Clock.monotonic())) {
      tasks.isolated(() => {
        shared_state.change(Shared, (state, tx) => state.end_waits(edit tx, market))
      }) catch why {
        if tasks.is_canceled() { return }

        // Left alone, this game would fail again every second.
        Log.line("the week in {market} couldn't be run: {why}")
        shared_state.change(Shared, (state, tx) => state.abandon(edit tx, market))
      }
    }
  }
}
