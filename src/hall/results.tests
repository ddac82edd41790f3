import server/scenarios { wait, write_bytes }
import ../testing/diaries { start_diaries }
import ../testing/halls { overhear, run_timer, visit }
import ../testing/server { all_ready, cut_ann_off, receive, resume_line, seat, send, with_server }

// What a new client is sent for a `resume` line that gives it no seat.
fn Hall.answer_to(edit self, resume: Str) -> Text {
  id = @connect()
  answer = overhear(edit self, id, resume, [id]).trim_prefix("To {Int(id)}: ")
  expect @seat_of(id) fails :not_seated
  answer
}

test "a player who was cut off as the game ended is shown its result, and gets no seat"
    with scenarios {
  with_server(round_time: 6s, () => {
    resume = cut_ann_off()
    wait(7s)
    seen = send("bob", "ready\nready\n")
    result = seen.split_text("\nStandings").last() else panic("there are standings")
    expect result.contains("The rules at the end:") and result.contains("Game over: ")
    expect send("bob", "join bob\n").contains("Shops in the lobby: bob.")

    _ = receive("ann")
    expect send("ann", resume) == "Standings{result}"
    expect send("ann", "status\n").starts_with("Sorry. You have no shop yet.")
    expect receive("bob") == ""

    digit = if resume.ends_with("0\n") { "1" } else { "0" }
    reply = write_bytes("ann", "{resume[..resume.size - 2]}{digit}\n", 1s)
    expect reply.bytes() == "Sorry. No game here has that shop and key.\n" and reply.is_closed()
  })
}

test "a game's result is kept for a player who was connected at its end, but not one who left"
    with scenarios {
  with_server(() => {
    names: List<Str> = ["ann", "bob", "cy"]
    seat(names)
    replies = names.map(name => send(name, "ready\n"))
    resumes = List.filled_by(3, i => resume_line(replies[i] + receive(names[i])))
    _ = send("cy", "leave\n")
    for _ in 0..2 { _ = all_ready(["ann", "bob"]) }
    result = all_ready(["ann", "bob"]).split_text("\nStandings").last() else panic("it has parts")
    expect result.contains("The rules at the end:") and result.contains("Game over: ")

    _ = receive("new")
    expect send("new", resumes[0]) == "Standings{result}"
    expect send("new", "status\n").starts_with("Sorry. You have no shop yet.")
    expect receive("ann") == ""
    expect send("cy", resumes[2]) == "Sorry. No game here has that shop and key.\n"
  })
}

test "a key shows its own game's result, unless its owner had left it" {
  var hall = empty_hall(), rng = random.new(4)
  var answers = List<(Text, Text)>(), leavers = 0, connected = 0, cut_off = 0
  names: List<Name> = ["ann", "bob", "cy"]
  refusal = "{Refusal.wrong_key.advice}\n"

  // Every game has the same market and shops, and its orders tell it from the others.
  for order in 0..40 {
    ids = names.map(name => visit(edit hall, ["join {name}", "order {order}"]))
    var diaries = start_diaries(edit hall, names, ids)
    while hall.rooms.has("main") {
      if rng.chance(0.1) {
        _ = tasks.sleep(1m)
        run_timer(edit hall)
      } else {
        diaries[rng.below(3)].act(edit hall, edit rng)
      }
    }

    for i, diary in diaries {
      resume = "resume main {diary.name} {diary.key}"
      answer = hall.answer_to(resume)
      if diary.has_left {
        leavers += 1
        expect answer == refusal
      } else {
        if diary.cut_off_at is none { connected += 1 } else { cut_off += 1 }
        expect answer.starts_with("Standings") and answer.contains("Game over: ")
        expect answer.count("order {order};") == 3
      }

      answers.push((resume, answer))
      answers.push(("resume soho {diary.name} {diary.key}", refusal))
      answers.push(("resume main {names[(i + 1) % 3]} {diary.key}", refusal))
    }
  }

  for (resume, answer) in answers { expect hall.answer_to(resume) == answer }
  expect leavers > 3 and connected > 20 and 30 < cut_off < 90
}

test "the latest 1,000 results are kept, whether or not anyone was cut off" {
  var hall = empty_hall(weeks: 1), tx = Tx.for_test()
  var resumes = List<Text>()
  for _ in 0..1001 {
    ann = visit(edit hall, ["join ann", "bot", "ready"])
    resumes.push("resume main ann {key_of(hall, ann)}")
    hall.disconnect(edit tx, ann)
    _ = tasks.sleep(1m)
    run_timer(edit hall)
  }

  expect hall.answer_to(resumes[0]) == "{Refusal.wrong_key.advice}\n"
  for i in [1, 1000] { expect hall.answer_to(resumes[i]).contains("Game over: ") }

  // Nobody is cut off from this game, and it pushes a result out too.
  visit(edit hall, ["join ann", "bot", "ready", "ready"])
  expect hall.answer_to(resumes[1]) == "{Refusal.wrong_key.advice}\n"
  expect hall.answer_to(resumes[2]).contains("Game over: ")
}
