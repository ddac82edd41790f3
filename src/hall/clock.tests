import sim
import ../rule { Rule }
import ../testing/halls { visit }
import ../timer

test "a game whose week panics is abandoned, and other games go on" {
  sim.allow_panics(1)
  var hall = empty_hall(), tx = Tx.for_test()
  ann = visit(edit hall, ["join ann"])
  bob = visit(edit hall, ["join bob soho", "bot", "ready"])

  // No command can make this rule, which has nobody to watch.
  hall.rooms.at_to_edit("main").game.add_shop("broken", Rule { watch: :shop("nobody") })
  hall.obey(edit tx, ann, :ready)
  for id in [ann, bob] { _ = hall.take_outbox(id) }

  with Shared = shared_state.new(hall, Hall.visit_tables) {
    _ = tasks.within(90s, timer.end_due_waits)
    var after = shared_state.read(Shared, state => copy state)
    expect after.take_outbox(ann).text
      == "The server failed to run this week, so the game is abandoned.\n"
    expect after.seat_of(ann) fails :not_seated
    expect after.rooms.keys() == ["soho"]
    expect after.take_outbox(bob).text.count("=== Week") == 1
  }
}
