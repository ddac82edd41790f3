import server/scenarios
import ./testing/server { all_ready, receive, seat, send, with_server }

test "a newcomer is told the ceiling, and can read the help without a shop" with scenarios {
  with_server(() => {
    expect receive("ann").contains("The price ceiling is $1,000,000.00.")
    expect send("ann", "help\n").starts_with("Commands\n")
    expect send("ann", "about\n").starts_with("You run a pencil shop")
    expect send("ann", "order 5\n").starts_with("Sorry. You have no shop yet.")
  })
}

test "help and about teach guessing and trying, and each round's prompt mentions try"
    with scenarios {
  with_server(() => {
    for page in ["help\n", "about\n"] {
      words = send("ann", page).words().map(word => "{word}")
      expect ["guess", "guesses", "try"].all(command => words.has(command))
    }

    seat(["ann", "bob"])
    for _ in 1..=3 {
      expect all_ready(["ann", "bob"]).contains("ready.\nTo rehearse the week first, type try.\n")
    }
  })
}

test "about says that a guessed stock carries over" with scenarios {
  with_server(() => {
    expect send("ann", "about\n").contains("A guessed stock carries over")
  })
}

test "about explains slow spirals, the Supplied column and the wait in a lobby" with scenarios {
  with_server(() => {
    about = send("ann", "about\n")
    for phrase in ["set the week before", "a floor that lifted", "Supplied", "lose your seat"] {
      expect about.contains(phrase)
    }
  })
}
