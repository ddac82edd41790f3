# Notes

## Rules that must always hold
1. Where I sit makes no difference: every shop reprices from the same previous prices.
2. Every price is whole cents, rounded the same way for everyone, from one cent up to the announced
   ceiling.
3. Every pencil delivered comes out of some shop's real stock.
4. What one shop pays for a rival's pencil is what that rival gets. No money appears or vanishes.
5. Nobody changes more than one clause in a round, and nobody changes my rule but me.
6. Nobody is shown my rule or my change, except as the report of a runaway or the game's end shows it.
7. A circle is blamed for a runaway only if its shops really took their prices from one another, by
   the watch and adjust clauses that the report shows.
8. If I resume within one round's time of being cut off, no week has been run without my `ready`,
   except by a round's time limit.
9. A report never shows a clause of a shop that it doesn't blame, or one that a shop no longer has.
10. My guesses and trials depend only on my own shop, what I typed, and what everyone is shown. They
    tell me nothing more of a rival's secrets.
11. Guessing and trying change nothing in the real game, and no rival is shown anything of them.
12. If my guesses are right about the rules that my rivals trade by, the trial's prices are exactly
    the real week's.
13. Each real week moves a guessed stock just once, whether I'm connected or not.
14. A guessed stock is always from 0 to 9999.
15. A slow runaway always ends at a price beyond all that its shop set the week before.
16. If I guess a rival's order rightly every week, and never type a stock, my guessed stock is their
    real one.
17. A lobby's wait never unseats a player who is ready, or anyone whose game has started.

## Other rules
- Each week a shop scores a point for each rival that it out-earned. Most points wins, and total
  profit breaks a tie.
- Whether an empty shop sells anyway is its owner's choice, so it's a clause of the rule.
- The report of a runaway shows whom each shop in a blamed circle watches, and its adjustment. Its
  other clauses stay secret until the game ends.
- A rule may be worked out from the report, since that's the game. Prices and profits are public, and
  they often give away a floor, a cap or an order.
- The server needn't stand up to hostile strangers, so there's no limit on a client's pace and no
  command that removes a player.
- A runaway is a price that passes from shop to shop and comes back to its own at least doubled, or
  halved. A jump forced by a floor or a cap isn't one, and nor is sitting at the ceiling.
- A price is traced back through the game's earlier weeks. Its trail stops at the game's opening, or at
  a price that a shop set by a watch or adjust clause that it no longer has. A rise's trail also stops
  at a floor that lifted the price, and a fall's at a cap that cut it. A limit that only held the price
  back doesn't stop it, and nor do other changes. A clause that a shop has gone back to is one that it
  has.
- A runaway that started in an earlier week is a slow one. It's reported in each week that takes the
  price further that way than all 28 prices that its shop set the week before, and in no other. Its
  start has the week, and a week's closing price is its Sunday's.
- Slow runaways follow the others that go the same way. One is left out if a shop in its circles is
  already blamed that week for a move that way.
- The circles named for a runaway doubled or halved its price between them. They're those that pushed
  it and that it went round more than once, and if they fall short, the strongest that it went round
  once. Laps spent at a limit count. A runaway that needs those last circles, or whose own shop is in
  none of its circles, isn't reported if one of its circles' shops is already blamed for a move the
  same way. Nor is any runaway whose circles have all been named.
- Ties between equally cheap sellers or suppliers go by lot. Which of two equally priced rivals a shop
  is said to have followed goes by one draw for the whole game.
- A shop's only rival is also its second cheapest and second dearest. A closed shop's price still
  counts in its rivals' rules.
- When no shop has a pencil left, nothing is sold. Profit can go below zero without limit, and stock
  left at the end is worth nothing.
- A floor above the cap is refused. A player can still alter their change after typing `ready`, until
  the week runs. When a round's time is up, the changes chosen so far apply.
- In a lobby, a player who isn't ready loses their seat once they've sent no line for one round's time,
  through all of which another player there was ready. It must be the same player throughout: if ann is
  ready, then bob is, and then ann leaves, zed's time counts from bob's `ready`. Bots don't count as
  players. Any line counts, even a blank or refused one, but part of a line doesn't. It happens within
  two seconds, just as if they had typed `leave`, and they stay connected. Otherwise a lobby has no
  time limit.
- Nobody can join a game that has started. A player who is ready in a lobby, and loses their last rival,
  has to type `ready` again.
- A player who leaves a game can't return, and their shop trades on by its rule. A market closes when
  its game ends or its last player leaves.
- A player who is cut off from a game can return with the `resume` line that they got at its start,
  which hangs up their old connection. In a lobby, they lose their seat.
- For one round's time after each loss of the connection, a player is waited for like anyone else,
  even into the next round, and `status` lists them unless they're ready. A round's time limit still
  applies. After that they aren't waited for until they resume, and if everyone else is ready, the
  week runs within two seconds.
- Once a game has ended, the `resume` line of every player who hadn't left it, connected or not, shows
  its final standings and ending, as often as they type it, and gives no seat. It works even if the
  market's name is in use again. The results of the latest 1,000 games are kept. A game that's
  replaced or abandoned has none.
- After a game, `history` still shows the last week that the player saw, until they take another seat.
- A game with nobody connected goes on by the clock. Once there are 1,000 markets, a new one replaces
  such a game.
- `guess`, `guesses` and `try` need a seat in a game that has started, and work after `ready` too. A
  line that's badly formed gets its advice first. Guessing at myself, or at a name that no rival has
  or could have, is refused.
- A guessed clause has the forms, limits and refusals that it would have if that rival had typed it,
  with the guess as their rule. `try CLAUSE` is refused where choosing that clause would be.
- A guess begins as the first rule, with stock 0. Only `guess` and a real week alter it. A report
  that blames a rival replaces the guess's watch and adjust clauses as its week is run, even if I'm
  cut off, and not again when `resume` shows it. Guesses survive `resume`, and end with the game.
- As a real week is run, each of my guesses gains its `order` as it then stands, and loses the pencils
  that left that rival's shelves: `Sold`, less `Bought in`, plus `Supplied`. The sum is held from 0 to
  9999, and is 0 if the rival bought any in. This goes for bots, the shops of players who have left, and
  guesses that I've never typed. A trial, a `resume` or a later `order` doesn't move it.
- A report doesn't tell `adjust +0c` from `adjust +0%`, so a guess takes either as `+0%`.
- `guesses` lists every rival in order of name, with bots and the shops of players who have left. A
  price fits if the guess, applied to the real prices just before, gives exactly it. The first miss is
  left out if all 28 fit, and the whole line before any week has run.
- A trial is laid out and run as a real week is, with no standings. Its runaways are traced only to
  its own opening, and show the clauses that it used. Its customers and lots depend only on the shops'
  names. It chooses nothing, and leaves guesses, `history`, readiness and the clock alone.
- Each round's prompt mentions `try`.
- A mistyped command gets advice. The server hangs up after a wrong key, a line of over 256 bytes,
  two hours of silence, five minutes' pause within a line, or 64 KB of output that's waiting to be sent.
- Names are 1 to 12 ASCII letters or digits, and all input is read as lower case.
