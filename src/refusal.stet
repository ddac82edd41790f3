// The reasons that a command can be refused. A refused command changes nothing.

pub table Refusal  | advice: Str {
  unknown_command  | "That isn't a command. Type help."
  bad_name         | "A name has 1 to 12 letters or digits."
  name_taken       | "That name is taken in this market."
  market_full      | "That market is full. Open another with: join NAME MARKET"
  already_seated   | "You already have a shop. Type leave to give it up."
  not_seated       | "You have no shop yet. Type: join NAME"
  game_under_way   | "A game is under way there. Open another market with: join NAME MARKET"
  floor_above_cap  | "Your floor can't be above your cap."
  no_such_rival    | "You have no rival of that name."
  rivals_unsettled | "You can watch a shop by name once the game has started."
  bad_watch        | "Watch cheapest, second cheapest, second dearest, dearest or shop NAME."
  bad_adjustment   | "Adjust by a whole number from -50% to +100%, or from -100c to +100c."
  bad_floor        | "A floor is from $0.01 to $5.00, in whole cents."
  bad_cap          | "A cap is from $0.01 to $1,000,000.00, in whole cents."
  bad_order        | "Order from 0 to 99 pencils."
  bad_empty        | "Type empty sell, or empty close."
  bad_guess        | "Type guess NAME and one clause, as in guess bob order 5, or: guess NAME stock N"
  bad_stock        | "Guess a stock of 0 to 9999 pencils."
  bad_trial        | "Type try alone, or with one clause, as in: try adjust +10%"
  still_in_lobby   | "You can guess and try once the game has started."
  no_rivals        | "A game needs two shops or more. Wait for a friend, or type bot."
  no_week_yet      | "No week has been run yet."
  nothing_to_undo  | "You haven't chosen a change in this round."
  wrong_key        | "No game here has that shop and key."
}
