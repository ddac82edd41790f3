# Reviews

## 2027-01-09, at 2760555: two bugs, both in reports of slow runaways

Clauses that aren't given are the first ones, and the options are the defaults.

### Bug 1: a price that's at rest is reported as a runaway, week after week
- **Input.** Ann and bob have `watch dearest` and `adjust +100%`. Cy has `watch dearest`, `adjust -5%`
  and `floor 5`. Everyone just types `ready`. From Friday of week 1 no price moves: ann and bob are at
  the ceiling, and cy is at $950,000.00.
- **Right answer.** Week 1 names the spiral, and weeks 2 to 8 say "No runaway this week." README.md
  names a spiral again only "in each week that takes it further". NOTES.md says that "a price that
  rests at a limit isn't reported again", or just once more if it has only just got there, and that
  sitting at the ceiling isn't a runaway.
- **What it did.** In 20 games of 20, each of weeks 2 to 8 had 29 identical rows of prices, and a
  runaway such as this:

      RUNAWAY UP: cy's price went from $5.00 on Mon of week 1 to $950,000.00 on Mon.
        Driven by the circle ann -> bob -> ann:

- **It can give away a secret rule.** In that game, let ann choose `cap 100` in round 3. Her fall to
  $100 is week 3's only move. The week still reports that runaway up, and in 10 games of 20 it also
  blamed bob -> cy -> bob and showed cy's `watch` and `adjust`, which no report had shown before.
- **It's common, and goes down too.** With `adjust -10%` for ann and bob and `adjust +10%` for cy,
  prices rest from week 1. In 38 games of 60, every later week had a runaway, such as "RUNAWAY DOWN:
  cy's price went from $2.00 on Mon of week 1 to $0.55 on Mon." The other 22 had none. Of 400 games
  of two to five shops with random, unchanging rules, 62 reported a runaway when no price had moved
  for two whole weeks.

### Bug 2: a slow spiral that starts again, after a cap or a floor reset it, isn't named
- **Input.** Ann and bob both have `adjust +2%`, and reach $10.53 in week 3. Ann chooses `cap 1` in
  round 4, and `cap 1000000` in round 5. Her price closes weeks 4 to 8 at $1.00, $1.71, $2.99, $5.20
  and $9.04. Nobody changes `watch` or `adjust`.
- **Right answer.** Weeks 6, 7 and 8 each name a runaway up, driven by ann -> bob -> ann. README.md
  says that a slow spiral is named "once it has doubled or halved a price". It and NOTES.md both stop a
  trail at a floor or a cap that forced the price, so the $10.53 from before the cap shouldn't count
  against it. If ann has `cap 1` from the lobby instead, weeks 5 to 8 close at the same prices, and
  those three weeks do name it.
- **What it did.** In 20 games of 20, weeks 5 to 8 all said "No runaway this week."
- **It goes down too.** Both have `adjust -2%`, and ann chooses `floor 5` in round 4 and `floor 0.50`
  in round 5. Her price falls from $5.00 to $0.56 in weeks 5 to 8, and none of them names a runaway.
- **For whoever fixes it.** NOTES.md's example with `cap 6.05` does follow a trail through a cap, one
  that held a rising price back. So its words on where a trail stops need to be made exact too.

### What else was tried, on the built server, with nothing found
The review below checked runaways against a model of the rules for trails. This one judged them by
the prices that a player sees, and then tried what that review doesn't list.
- 300 games against one to seven bots (6,000 weeks, each with trials), with random guesses and extreme
  clauses. `try CLAUSE` matched choosing the clause and then `try`, and was refused in the same cases.
  A trial's payments balanced, no rival sold more of its own pencils than was guessed, its blame showed
  the guessed clauses, and guesses were left alone. Points, totals and the winner matched the reports.
- Four like shops in shuffled seats for 1,000 weeks, whose sales by seat were within 1%. A three-way
  tie. A player named `bot1` among bots, and a bot that takes that name once they've left.
- Options at and past their limits, IPv6, and a port that's in use. Prices such as `.5`, `1e3`, `1.005`
  and `0,500`.
- A report that arrives in the middle of a typed line, a connection that ends in one, a client that
  closes only its sending side, and lines that follow `quit`.
- A 52-week game of eight shops run wholly by the clock. 6,000 games on one connection, after which
  the 1,000th latest result was kept and the 1,001st wasn't.

The three known gaps below are still the owner's to decide.

## 2027-01-09, at e3c4806: no bug found

### What was tried, on the built server
- About 1,700 random games (22,000 weeks, two to eight shops, 8 or 52 weeks, with drops and `resume`)
  against a separate model written for this review. It checked every price, the books, stock and
  standings, each runaway's ends, circles and printed clauses, guesses and their fit, and the prices of
  trials with the right guesses. With up to four shops, it also checked that no week up to the tenth
  missed a runaway. The only difference was the guessed stock in gap 1, and only where README.md allows.
- Odd lines: huge numbers, commas, signs, CRLF, control bytes, bad UTF-8, 256 and 257 bytes, half a
  line, names such as `stock` and `shop`, and a whole 52-week game piped in at once.
- A stranger's commands, wrong keys, six `resume`s at once, twelve clients racing in three markets, the
  wait for a player who is cut off, a game that ends with nobody there, and a restart.
- 24 games in a row of eight shops and 52 weeks, with 12-letter names and long spirals: at most 0.1 s a
  round, and 9 MB. With 300 eight-shop bot games running by the clock: 157 MB, and replies in 40 ms.

### Known gaps that could hurt a player, for the owner to decide
README.md or NOTES.md names each of these, so none is counted as a bug. Worst first.

1. **After a squeeze, a guessed stock can be far too high.** Ann has `cap 1` and `order 0`. Bob and cy
   have `watch dearest`, `adjust +100%` and `order 60`. In round 1 ann types `guess bob order 60` and
   `guess cy order 60`. In week 1 she buys in all 120 of their pencils, so by the ticket both guesses
   should have `stock 0`. In three runs they had 49 and 55, 56 and 48, and 54 and 50, with nothing to
   say that they're unsure. Her next `try` uses those stocks. This is the game's main play, and here
   her own row, "Bought in 120", shows that the two can't both be right. In the random games about 2%
   of carried stocks were too high, by up to 97 pencils, and none was too low. Should the report show
   how many pencils each shop sold to rivals, as NOTES.md asks, or the guess say "at most"?
2. **A change that alters no price hides a slow spiral.** Ann and bob, alone, both have `adjust +2%`.
   From round 2 ann switches between `watch dearest` and `watch cheapest` in each round, which with
   one rival mean the same. Prices go from $2.00 to $168.42 in eight weeks, and every report says "No
   runaway this week." That follows the limit that the owner set. Should a trail go on through a
   clause that would have given the same price?
3. **Other clients, or a restart, can spoil a game.** The owner has accepted that the server needn't
   stand up to strangers, but the first of these needs only someone who forgets to close their client.
   - A player who joins and never types `ready` holds up the lobby, which by default is `main`.
   - After 1,100 new markets, a game whose players were all cut off was gone, within their wait. Their
     `resume` line got "No game here has that shop and key", as it does after a restart.
   - Joining and leaving a lobby for a minute cut off a player who wasn't reading.
