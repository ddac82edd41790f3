// Nobody is shown another player's rule, change, guesses, trials or key. The drawn tests play two
// games that differ only in a secret, and compare all that the other clients are sent.
import clock { FakeRandom }
import shared_state { Tx }
import tasks
import server/scenarios
import ./command
import ./guess { Revision }
import ./hall { empty_hall, key_of }
import ./money { Usd }
import ./room { SessionId }
import ./rule { Clause, WhenEmpty }
import ./testing/halls { overhear, run_timer, take_outboxes, visit }
import ./testing/reports { row }
import ./testing/samples { ranks }
import ./testing/server { receive, seat, send, start_game, with_server }
import ./wording

// Every command but `ready`, which could run a week.
const probes: List<Text> = [
  "status",
  "rule",
  "history",
  "help",
  "about",
  "bot",
  "undo",
  "watch shop ann",
  "floor 5",
  "cap 0.01",
  "guesses",
  "guess ann floor 5",
  "guess ann cap 1",
  "try",
  "join ann",
  "join eve",
  "resume main ann 0",
  "leave",
  "quit",
]

type Stage = lobby | first_round | second_round

// Prices in `spiral_as_others_see_it` go from $2 to $24, and nobody runs out. So these choices
// can't affect its trade, and nobody else could infer them.
type IdleChoice =
  | floor(LowCents)
  | cap(HighDollars)
  | empty(WhenEmpty)
  | watch(u8)
  | adjust_by_no_cents

type LowCents = Int where 1 <= it <= 200
type HighDollars = Int where 25 <= it <= 1_000_000

// The line that ann types, and the one that cy does. Only cy's watch and adjust clauses are secret.
fn IdleChoice.lines(self) -> (Text, Text) {
  watches = ranks + [:shop("ann"), :shop("bob")]
  match self {
    :floor(cents) => ("floor {Usd.units(cents)}", "floor {Usd.units(cents)}")
    :cap(dollars) => ("cap {dollars}", "cap {dollars}")
    :empty(empty) => ("empty {empty.name}", "empty {empty.name}")
    :watch(i) => ("rule", wording.clause_line(:watch(watches[i % 6])))
    :adjust_by_no_cents => ("rule", "adjust +0c")
  }
}

// Ann and bob outbid each other, and cy follows them. There's a choice for the lobby and for each
// round. Returns all that bob and a bystander are sent, until the game's end shows the rules.
fn spiral_as_others_see_it(choices: [IdleChoice?], is_timed: Bool) -> Text {
  var hall = empty_hall(weeks: 3), tx = Tx.for_test(), seen = ""
  var ann = visit(edit hall, ["join ann", "order 99", "watch dearest", "adjust +3%"])
  bob = hall.connect()
  others = [bob, hall.connect()]
  for line in ["join bob", "order 99", "watch dearest", "adjust +3%"] {
    seen.add(overhear(edit hall, bob, line, others))
  }

  cy = visit(edit hall, ["join cy", "order 99"])
  seen.add(take_outboxes(edit hall, others))
  for round, choice in choices {
    var script = List<(SessionId, Text)>()
    if choice?.lines() is some((anns, cys)) { script += [(ann, anns), (cy, cys)] }
    script += [(bob, "status"), (bob, "history"), (others[1], "join ann")]
    script += [(bob, "guesses"), (bob, "try")]
    for (id, line) in script { seen.add(overhear(edit hall, id, line, others)) }

    if round > 0 {
      resume = "resume main ann {key_of(hall, ann)}"
      hall.disconnect(edit tx, ann)
      ann = hall.connect()
      seen.add(overhear(edit hall, ann, resume, others))
    }

    if round > 0 and is_timed {
      _ = tasks.sleep(1m)
      with Random = FakeRandom {} { run_timer(edit hall) }
      seen.add(take_outboxes(edit hall, others))
    } else {
      for id in [ann, cy, bob] { seen.add(overhear(edit hall, id, "ready", others)) }
    }
  }

  (before_the_end, rules) = seen.cut_text("The rules at the end:")

  // Three weeks blame them, and so do bob's two trials once a report has corrected his guess.
  expect rules is not none and before_the_end.count("circle ann -> bob -> ann") == 5
  before_the_end
}

// What ann may type about bob, or about the coming week.
type Musing = guess(Revision) | guesses | trial(Clause?)

fn Musing.line(self) -> Text {
  match self {
    :guess(:clause(clause)) => "guess bob {wording.clause_line(clause)}"
    :guess(:stock(stock)) => "guess bob stock {stock}"
    :guesses => "guesses"
    :trial(clause) => "try {clause.map(wording.clause_line) else ""}"
  }
}

test "in the lobby, a player writes a whole rule that nobody else sees" with scenarios {
  with_server(() => {
    seat(["ann", "bob"])
    _ = send("ann", "watch dearest\nadjust +10%\nfloor 1\ncap 50\norder 5\nempty close\n")
    expect send("ann", "cap 0.99\n") == "Sorry. Your floor can't be above your cap.\n"
    expect send("ann", "rule\n")
      == "Your rule: watch dearest; adjust +10%; floor $1.00; cap $50.00; order 5; empty close\n"
    expect send("bob", "rule\n")
      == "Your rule: watch cheapest; adjust +0%; floor $0.50; cap $1,000,000.00; order 30; empty sell\n"
  })
}

test "a rival can't tell that a change was chosen" with scenarios {
  with_server(() => {
    start_game(["ann", "bob"])
    before = send("bob", "status\nrule\n")
    _ = send("ann", "watch shop bob\n")
    expect send("bob", "status\nrule\n") == before
  })
}

test "until a week runs, nothing that others type shows what ann has chosen" (
  clauses: List<Clause>,
  stage: Stage,
  undoes: Bool,
) {
  var hall = empty_hall()
  ann = visit(edit hall, ["join ann"])
  others = [visit(edit hall, ["join bob"]), visit(edit hall, ["join cy"]), visit(edit hall, [])]
  for _ in 0..Int(stage) {
    for id in [ann, others[0], others[1]] { _ = overhear(edit hall, id, "ready", others) }
  }

  for id in others { _ = hall.take_outbox(id) }
  var secretive = copy hall
  lines = clauses.last_items(8).map(wording.clause_line) + if undoes { ["undo"] } else { [] }
  for line in lines {
    _ = overhear(edit secretive, ann, line, [])
    expect others.all(id => not secretive.has_output(id))
  }

  acts = others.flat_map(id => probes.map(line => (id, copy line)))
    + [(others[0], "ready"), (ann, "ready"), (ann, "rule"), (ann, "status"), (ann, "leave")]
  for (id, line) in acts {
    var plain = copy hall, other = copy secretive
    expect overhear(edit other, id, line, others) == overhear(edit plain, id, line, others)
  }
}

test "a game with runaways reads the same to others, whatever clauses didn't affect trade" (
  choices: [IdleChoice?; 4],
  is_timed: Bool,
) {
  expect spiral_as_others_see_it(choices, is_timed)
    == spiral_as_others_see_it([none, none, none, none], is_timed)
}

test "whatever ann guesses or tries, the game goes on as if she hadn't" (
  musings: [Musing; 4],
  stage: Stage,
  is_ready: Bool,
) {
  var plain = empty_hall()
  ids = [visit(edit plain, ["join ann"]), visit(edit plain, ["join bob", "adjust +10%"])]
  for _ in 0..Int(stage) {
    for id in ids { _ = overhear(edit plain, id, "ready", ids) }
  }

  _ = overhear(edit plain, ids[0], "order 5", ids)
  if is_ready { _ = overhear(edit plain, ids[0], "ready", ids) }
  var musing = copy plain
  for each in musings {
    _ = overhear(edit musing, ids[0], each.line(), [ids[0]])
    expect not musing.has_output(ids[1])
  }

  _ = tasks.sleep(10s)
  acts = ["guesses", "try", "status", "rule"].list().map(line => (ids[1], line))
    + ["status", "rule", "history", "ready"].list().map(line => (ids[0], line))
    + ["ready", "guesses", "try"].list().map(line => (ids[1], line))
  for (id, line) in acts {
    expect overhear(edit musing, id, line, ids) == overhear(edit plain, id, line, ids)
  }
}

test "players who guess and try as the others get ready each see only their own" with scenarios {
  with_server(() => {
    names: List<Str> = ["ann", "bob", "cy"]
    start_game(names)
    replies = simulate(only: [], () => tasks.map_index(3, i => {
      rival = names[(i + 1) % 3]
      send(names[i], "guess {rival} cap 1.{i}1\ntry\nready\nguesses\n")
    }))

    for i, name in names {
      seen = replies[i] + receive(name)
      expect seen.count("=== Trial of week 1,") == 1 and seen.count("=== Week 1 ===") == 1
      expect row(seen, "Sun") == List.filled(3, "$1.{i}1")
      for other in 0..3 { expect seen.contains("$1.{other}1") == (other == i) }
      real = seen.cut_text("=== Week 1 ===").1 else panic("the week was run")
      expect row(real, "Sun") == ["$2.00", "$2.00", "$2.00"]
    }
  })
}

test "a player is sent their own key, and nobody else's" {
  var hall = empty_hall(), tx = Tx.for_test()
  ids = [visit(edit hall, ["join ann"]), visit(edit hall, ["join bob"])]
  for line in ["ready", "status", "ready", "history", "status"] {
    for id in ids { hall.obey(edit tx, id, command.parse(line)) }
  }

  for id in ids {
    seen = hall.take_outbox(id).text
    for owner in ids { expect seen.contains(key_of(hall, owner)) == (owner == id) }
  }
}
