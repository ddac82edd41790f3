# Notes

## Rules that must always hold
1. Where I sit makes no difference: every shop reprices from the same previous prices.
2. Every price is whole cents, rounded the same way for everyone, from one cent up to the announced
   ceiling.
3. Every pencil delivered comes out of some shop's real stock.
4. What one shop pays for a rival's pencil is what that rival gets. No money appears or vanishes.
5. Nobody changes more than one clause in a round, and nobody changes my rule but me.
6. Nobody is shown my rule or my change until the game's end, except that a report that blames my shop
   shows the watch and adjust clauses that I have then. It never shows one that I no longer have.
7. A circle is blamed for a runaway only if its shops really took their prices from one another, by
   the watch and adjust clauses that the report shows.
8. A slow runaway always ends at a price beyond all that its shop set the week before.
9. If I resume within one round's time of being cut off, no week has been run without my `ready`,
   except by a round's time limit.
10. A lobby's wait never unseats a player who is ready, or anyone whose game has started.
11. My guesses and trials depend only on my own shop, what I typed, and what everyone is shown. They
    tell me nothing more of a rival's secrets.
12. Guessing and trying change nothing in the real game, and no rival is shown anything of them.
13. If my guesses are right about the rules that my rivals trade by, the trial's prices are exactly
    the real week's.
14. Each real week moves a guessed stock just once, whether I'm connected or not, and it's always from
    0 to 9999.
15. If I guess a rival's order rightly every week, and never type a stock, my guessed stock is their
    real one.

## Other rules

### Trade
- A floor above the cap is refused. A player can still alter their change after typing `ready`, until
  the week runs.
- A shop's only rival is also its second cheapest and second dearest. A closed shop's price still
  counts in its rivals' rules.
- Ties between equally cheap sellers or suppliers go by lot.
- When no shop has a pencil left, nothing is sold. Profit can go below zero without limit, and stock
  left at the end is worth nothing.
- Prices and profits often give away a floor, a cap or an order. That's allowed, since working out a
  rule is the game.

### Runaways
- A jump forced by a floor or a cap isn't a runaway, and nor is sitting at the ceiling.
- A change of any clause but `watch` and `adjust` doesn't in itself stop a trail. A clause that a shop
  has gone back to is one that it has.
- Which of two equally priced rivals a shop is said to have followed goes by one draw for the whole
  game.
- The circles named for a runaway doubled or halved its price between them. They're those that pushed
  it and that it went round more than once, and if they fall short, the strongest that it went round
  once. Laps spent at a limit count.
- A runaway whose circles have all been named isn't reported. If it's slow, or needs a circle that it
  went round once, or its own shop is in none of its circles, it's also left out when one of its
  circles' shops is already blamed that week for a move the same way.
- Slow runaways follow the others that go the same way. Their start is given with its week, as in "Mon
  of week 1", and a week's closing price is its Sunday's.

### Guesses and trials
- `guess`, `guesses` and `try` need a seat in a game that has started, and work after `ready` too. A
  line that's badly formed gets its advice first. Guessing at myself, or at a name that no rival has
  or could have, is refused.
- A guessed clause has the forms, limits and refusals that it would have if that rival had typed it,
  with the guess as their rule. `try CLAUSE` is refused where choosing that clause would be.
- Only `guess` and a real week alter a guess. A week carries its stock by the `order` that's guessed
  just then, and corrects it even if I'm cut off. Guesses survive `resume`, and end with the game.
- I have a guess at every rival, typed or not, including bots and the shops of players who have left.
  `guesses` lists them in order of name.
- A report doesn't tell `adjust +0c` from `adjust +0%`, so a guess takes either as `+0%`.
- A price fits if the guess, applied to the real prices just before, gives exactly it. The first miss
  is shown too, unless all 28 fit. Nothing is said of the fit before any week has run.
- A trial is laid out and run as a real week is, with no standings, and its runaways show the clauses
  that it used. Its customers and lots depend only on the shops' names.

### Seats and waits
- In a lobby's wait, it must be the same player who was ready throughout. If ann is ready, then bob is,
  and then ann leaves, zed's time counts from bob's `ready`. A blank or refused line keeps a seat, but
  part of a line doesn't. The seat goes within two seconds, just as if they had typed `leave`.
- Nobody can join a game that has started. A player who is ready in a lobby, and loses their last rival,
  has to type `ready` again.
- A player who leaves a game can't return, and their shop trades on by its rule. A market closes when
  its game ends or its last player leaves.
- A player who is cut off from a lobby loses their seat. In a game, `resume` hangs up their old
  connection.
- The wait for a player who is cut off starts again at each drop, and until it's over `status` lists
  them unless they're ready. If everyone else is ready by then, the week runs within two seconds.
- A game with nobody connected goes on by the clock. Once there are 1,000 markets, a new one replaces
  such a game.
- Once a game has ended, the `resume` line of every player who hadn't left it, connected or not, shows
  its final standings and ending, as often as they type it, and gives no seat. It works even if the
  market's name is in use again. The results of the latest 1,000 games are kept. A game that's
  replaced or abandoned has none.
- After a player leaves or their game ends, `history` still shows the last week that they saw, until
  they take another seat.

### Connections
- Names are 1 to 12 ASCII letters or digits, and all input is read as lower case.
- A mistyped command gets advice. The server hangs up after a wrong key, a line of over 256 bytes,
  two hours of silence, five minutes' pause within a line, or 64 KB of output that's waiting to be sent.
- There's no limit on a client's pace, and no command that removes a player.
