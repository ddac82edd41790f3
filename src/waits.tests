// The three waits: a round's, a cut-off player's and a lobby's, in that order.
import random
import shared_state { Tx }
import tasks
import server/scenarios { checkpoint, close, wait }
import ./hall { Shared, empty_hall, main_room }
import ./name { Name }
import ./room { SessionId }
import ./talk
import ./testing/diaries { start_diaries }
import ./testing/halls { overhear, run_timer, take_outboxes, visit }
import ./testing/lobbies { Guest, Lobby }
import ./testing/server {
  all_ready, cut_ann_off, receive, receive_until, seat, send, start_game, wait_until, with_server,
}
import ./timer

const unseated = "You weren't ready in time, and have left main.\n"

fn unread(id: SessionId) -> Text {
  shared_state.change(Shared, (state, _) => state.take_outbox(id)).text
}

// What the client would be told of its seat. This isn't one of its lines.
fn status_of(id: SessionId) -> Text {
  shared_state.change(Shared, (state, tx) => state.obey(edit tx, id, :status)) catch _ { return "" }
  unread(id)
}

// --- A round's wait

test "a round's prompt gives its time, even if that's one second" with scenarios {
  with_server(round_time: 1s, () => {
    expect send("ann", "join ann\nbot\nready\n").contains(
      "Round 1 of 3. The ceiling is $1,000,000.00.\n"
        + "You have 1 second to change one clause, or none, and type ready.\n"
    )
  })
}

test "when time is up, the week runs with the changes chosen so far" with scenarios {
  with_server(() => {
    start_game(["ann", "bob"])
    _ = send("ann", "order 5\n")
    wait(170s)
    expect receive("ann") == ""
    wait(10s)
    seen = receive("ann")
    expect seen.starts_with("Time is up.\n\n=== Week 1 ===") and seen.count("=== Week") == 1
    expect seen.contains("You have 180 seconds") and seen.ends_with("order 5; empty sell\n")
  })
}

test "a round that ends early leaves the next its full time, and a lobby has no limit"
    with scenarios {
  with_server(() => {
    seat(["ann", "bob"])
    wait(4m)
    expect receive("ann") == ""
    _ = all_ready(["ann", "bob"])
    wait(2m)
    expect all_ready(["ann", "bob"]).contains("Round 2 of 3.")
    wait(2m)
    expect receive("ann") == ""
  })
}

test "a deserted game goes at the clock's pace, and then frees its market" with scenarios {
  with_server(() => {
    resume = start_game(["ann", "bob"])
    close("ann")
    close("bob")
    wait(4m)
    expect send("ann", resume).contains("Round 2 of 3.")
    close("ann")
    wait(6m)
    seat(["ann"])
  })
}

test "the timer leaves a round alone if the players ended the late one first" {
  var hall = empty_hall(), tx = Tx.for_test()
  ann = visit(edit hall, ["join ann", "bot", "ready"])
  _ = tasks.sleep(1m)
  expect hall.due_markets(Clock.monotonic()) == ["main"]
  hall.obey(edit tx, ann, :ready)
  hall.end_waits(edit tx, "main")
  expect main_room(hall)?.game.weeks_run == 1
}

// --- The wait for a player who is cut off

test "a player who is cut off is waited for" with scenarios {
  with_server(round_time: 6s, () => {
    resume = cut_ann_off()
    expect receive("bob") == "ann has lost the connection.\n"
    expect send("bob", "ready\n") == "bob is ready.\n"
    expect send("bob", "status\n").ends_with("Waiting for: ann\n")
    wait(1s)
    expect send("ann", resume).contains("Round 1 of 3.")
    expect send("ann", "ready\n").starts_with("ann is ready.\n\n=== Week 1 ===")
  })
}

test "a player who stays away is waited for into the next round, for one round's time"
    with scenarios {
  with_server(round_time: 6s, () => {
    cut_ann_off()
    dropped_at = checkpoint().at
    _ = send("bob", "ready\n")
    expect receive_until("bob", "Round 2 of 3.").starts_with("Time is up.\n\n=== Week 1 ===")
    expect send("bob", "ready\n") == "bob is ready.\n"
    expect receive_until("bob", "Round 3 of 3.").starts_with("\n=== Week 2 ===")
    expect 6000 <= checkpoint().at - dropped_at <= 8000
    expect send("bob", "status\n").ends_with("Waiting for: bob\n")
    expect send("bob", "ready\n").starts_with("bob is ready.\n\n=== Week 3 ===")
  })
}

test "a game goes on without a player who is cut off, who can then catch up" with scenarios {
  with_server(() => {
    resume = start_game(["ann", "bob"])
    _ = send("ann", "order 5\n")
    _ = send("bob", "ready\n")
    close("ann")
    expect receive("bob") == "ann has lost the connection.\n"
    wait(3m)
    expect receive("bob").starts_with("Time is up.\n\n=== Week 1 ===")

    seen = send("ann", resume)
    expect seen.contains("=== Week 1 ===") and seen.ends_with("order 5; empty sell\n")
    expect receive("bob") == "ann is back.\n"
    expect send("bob", "ready\n") == "bob is ready.\n"
  })
}

test "the week runs when the only player to come back was ready" with scenarios {
  with_server(() => {
    resume = start_game(["ann", "bob"])
    wait(1m)
    close("bob")
    wait(130s)
    expect send("ann", "ready\n").ends_with("ann is ready.\n")
    close("ann")

    // The wait for bob ends in round 2, while nobody is connected.
    wait(1m)
    seen = send("ann", resume)
    expect seen.contains("Round 2 of 3.") and seen.count("=== Week 2 ===") == 1
    expect seen.contains("Round 3 of 3.")
  })
}

test "no week runs when one player drops just as the others are ready" with scenarios {
  with_server(() => {
    resume = start_game(["ann", "bob", "cy"])
    _ = simulate(only: [], () => tasks.map(["ann", "bob", "cy"], name => {
      if name == "ann" { close(name) } else { _ = send(name, "ready\n") }
    }))

    wait(170s)
    expect send("ann", resume).contains("Round 1 of 3.")
    expect send("ann", "ready\n").count("=== Week") == 1
  })
}

test "a week runs just when its time is up, or nobody is waited for, however players come and go" {
  var rng = random.new(2), weeks_without_someone = 0
  names: List<Name> = ["ann", "bob", "cy"]
  for _ in 0..40 {
    var hall = empty_hall(weeks: 52)
    ids = names.map(name => visit(edit hall, ["join {name}"]))
    var diaries = start_diaries(edit hall, names, ids)
    var weeks = 0, opened_at = Clock.monotonic()
    for _ in 0..80 {
      if rng.chance(0.3) {
        _ = tasks.sleep(10s * rng.between(1, 3))
        run_timer(edit hall)
      } else {
        diaries[rng.below(3)].act(edit hall, edit rng)
      }

      if diaries.all(diary => diary.has_left) { break }
      connected = diaries.filter_map(diary => diary.id)
      is_agreed = not connected.is_empty() and not diaries.any(diary => diary.is_awaited())
      if is_agreed and diaries.any(diary => not diary.is_ready and not diary.has_left) {
        weeks_without_someone += 1
      }

      if is_agreed or Clock.monotonic() - opened_at >= 1m {
        weeks += 1
        opened_at = Clock.monotonic()
        for edit diary in diaries { diary.is_ready = false }
      }

      expect main_room(hall)?.game.weeks_run == weeks
      awaited = diaries.filter(diary => diary.is_awaited()).map(diary => diary.name)
      for id in connected {
        _ = hall.take_outbox(id)
        expect overhear(edit hall, id, "status", [id])
          .ends_with("Waiting for: {awaited.join(", ")}\n")
      }
    }
  }

  expect weeks_without_someone > 30
}

// --- A lobby's wait

test "a player who walks away from a lobby loses their seat, and the game starts" with scenarios {
  with_server(round_time: 3s, () => {
    seat(["zed"])
    wait(5s)
    seat(["ann", "bob"])
    first_ready_at = checkpoint().at
    for name in ["ann", "bob"] { _ = send(name, "ready\n") }
    expect receive_until("zed", unseated).ends_with("bob is ready.\n{unseated}")
    expect 3000 <= checkpoint().at - first_ready_at <= 5000

    for name in ["ann", "bob"] {
      seen = receive_until(name, "Your rule: ")
      expect seen.contains("zed has left.\n") and seen.contains("Round 1 of 3.")
    }

    expect send("zed", "join zed soho\n").starts_with("zed opens a shop in soho.\n")
    expect receive_until("ann", "Opening").contains("=== Week 1 ===\nPrices     ann    bob\n")
  })
}

test "a player whose only rival walks away has to be ready again" with scenarios {
  with_server(round_time: 3s, () => {
    seat(["zed", "ann"])
    _ = send("ann", "ready\n")
    wait(10s)
    expect receive("zed") == "ann is ready.\n{unseated}"
    expect receive("ann")
      == "zed has left.\nYou have no rival now. Type ready again once you have one.\n"
  })
}

test "a lobby's wait counts only while one and the same player is ready" with scenarios {
  with_server(round_time: 6s, () => {
    seat(["zed", "ann", "bob"])
    ann_ready_at = checkpoint().at
    _ = send("ann", "ready\n")
    wait_until(ann_ready_at, 3s)
    bob_ready_at = checkpoint().at
    _ = send("bob", "ready\n")
    _ = send("ann", "leave\n")
    expect receive_until("zed", unseated).ends_with("ann has left.\n{unseated}")
    expect 6000 <= checkpoint().at - bob_ready_at <= 8000
    expect receive("bob")
      .ends_with("zed has left.\nYou have no rival now. Type ready again once you have one.\n")
  })
}

test "any line keeps a seat in a lobby, even a blank or refused one" with scenarios {
  with_server(round_time: 3s, () => {
    seat(["zed", "ann", "bob"])
    for name in ["ann", "bob"] { _ = send(name, "ready\n") }
    for line in ["status", "", "xyzzy", "help", "order 20", "undo"] {
      sent_at = checkpoint().at
      expect not send("zed", "{line}\n").contains(unseated)
      wait_until(sent_at, 2s)
    }

    expect send("zed", "ready\n").contains("Round 1 of 3.")
    expect receive_until("zed", "Opening").contains("\nPrices     zed    ann    bob\n")
  })
}

test "part of a line doesn't keep a seat in a lobby" with scenarios {
  with_server(round_time: 6s, () => {
    seat(["zed", "ann"])
    ready_at = checkpoint().at
    _ = send("ann", "ready\n")
    wait_until(ready_at, 4s)
    expect send("zed", "sta") == "ann is ready.\n"
    expect receive_until("zed", unseated) == unseated
    expect 6000 <= checkpoint().at - ready_at <= 8000
    expect send("zed", "tus\n") == "Sorry. You have no shop yet. Type: join NAME\n"
  })
}

test "a bot doesn't hurry the players in its lobby" with scenarios {
  with_server(round_time: 3s, () => {
    _ = send("cy", "join cy soho\nbot\n")
    _ = send("dee", "join dee soho\n")
    wait(10s)
    for name in ["cy", "dee"] {
      expect send(name, "status\n").contains("Shops in the lobby: cy, bot1, dee.")
    }
  })
}

test "players who get ready just as their time is up are in the game or told that they aren't"
    with scenarios {
  with_server(round_time: 3s, () => {
    late: List<Str> = ["yan", "zed"]
    seat(["yan", "zed", "ann", "bob"])
    for name in ["ann", "bob"] { _ = send(name, "ready\n") }
    wait(each(2500ms, 3s, 3500ms, 4s))
    replies = simulate(only: [], () => tasks.map(late, name => send(name, "ready\n")))
    heading = receive_until("ann", "Opening").cut_text("\nPrices").1 else panic("a week was run")
    for i, name in late {
      is_in_game = heading.lines()[0].contains(name)
      expect replies[i].contains(unseated) != is_in_game
    }
  })
}

test "the timer leaves a lobby alone if its idle player sends a line, is ready or goes first" {
  var hall = empty_hall(), tx = Tx.for_test()
  zed = visit(edit hall, ["join zed"])
  ann = visit(edit hall, ["join ann", "ready"])
  _ = tasks.sleep(1m)
  expect hall.due_markets(Clock.monotonic()) == ["main"]
  match each(0..3) {
    0 => hall.note_line(zed)
    1 => hall.obey(edit tx, zed, :ready)
    else => for id in [zed, ann] { hall.obey(edit tx, id, :leave) }
  }

  for id in [zed, ann] { _ = hall.take_outbox(id) }
  hall.end_waits(edit tx, "main")
  expect take_outboxes(edit hall, [zed, ann]) == ""
}

// Lines go in as a connection's do, and the real timer runs between them.
test "a lobby unseats just those who were silent and unready while another waited a round's time" {
  var rng = random.new(1), seats_lost = 0, games_started = 0
  lines = ["ready", "ready", "leave", "bot", "", "xyzzy", "undo", "order 20"]
  for _ in 0..150 {
    with Shared = hall.new(hall.Settings { weeks: 52, round_time: lobbies.round_time }) {
      ids = List.filled_by(4, _ => shared_state.change(Shared, (state, _) => state.connect()))
      var lobby = Lobby { guests: ids.map(id => Guest { id }) }
      for _ in 0..30 {
        var gone = List<SessionId>()
        if lobby.has_started or rng.chance(0.4) {
          _ = tasks.within(lobbies.pause + 1ms, timer.end_due_waits)
          gone = lobby.pass_time()
        } else {
          i = rng.below(4)
          line = if lobby.guests[i].is_seated { "{lines[rng.below(8)]}" } else { "join p{i}" }
          if line == "bot" and lobby.bots == 4 { continue }
          talk.hear_line(ids[i], line) catch _ {}
          lobby.hear(i, line)
        }

        seats_lost += gone.size
        for guest in lobby.guests {
          expect unread(guest.id).contains(unseated) == gone.has(guest.id)
          status = status_of(guest.id)
          expect status.starts_with("Shops in the lobby")
            == (guest.is_seated and not lobby.has_started)
          expect status.starts_with("Standings") == (guest.is_seated and lobby.has_started)
        }
      }

      if lobby.has_started { games_started += 1 }
    }
  }

  expect seats_lost > 100 and games_started > 30
}
