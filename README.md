# The Million Dollar Pencil

A game for two to eight pencil shops, played over TCP with any line-by-line client. You never set
your price. A secret rule does, from your rivals' prices, and each round you may change one clause of
it. The server then runs a week of price updates and customers, prints the prices and profits, and
names the circles of rules behind any runaway.

Cheap shops get the customers. But a shop that sells with no stock has to buy from a rival, at that
rival's price, and a spiral can take that price to $1,000,000.

## Playing

    stet build
    tmp/main --listen 127.0.0.1:9000

`--weeks` sets a game's length (8 by default, up to 52), and `--round-time` how long a round waits
(`3m` by default, from `1s` to `1h`). Games are kept in memory, so they end when the server does.

The server isn't built to stand up to hostile strangers, so run it among people you trust. One client
can hold up a lobby by sending lines and never being ready, or join and leave it until a slow reader is
cut off. By opening 1,000 markets, it can also end a game whose players are all cut off.

Connect with a client such as `nc 127.0.0.1 9000`. This starts a game against two computer rivals,
and runs its first week:

    join ann
    bot
    bot
    watch dearest
    adjust +10%
    ready
    order 20
    ready

In the lobby you can write your whole rule. The game starts, and later each week runs, when every
player has typed `ready`. Friends meet by naming the same market, as in `join bob soho`. Type `help`
for all the commands, and `about` for how the customers and the wholesaler behave.

A lobby doesn't wait for someone who has walked away. If you aren't ready, and send no line for one
round's time while another player is ready throughout, you leave the market. Any line will do, even a
blank one, and bots don't count as players. You stay connected, and can `join` again. Otherwise a lobby
has no time limit.

When a game starts, you're given a `resume` line to type if you lose the connection. The game waits
for you for one round's time, though a round still ends when its time is up. If the game is over
by the time you're back, that line shows you how it ended, even if the server never noticed the drop.

| Clause | Choices | At first |
|-|-|-|
| `watch` | `cheapest`, `second cheapest`, `second dearest` or `dearest` rival, or `shop NAME` once the game is on | `cheapest` |
| `adjust` | `-50%` to `+100%`, or `-100c` to `+100c` | `+0%` |
| `floor` | the least you charge, up to $5 | `0.50` |
| `cap` | the most you charge, up to the ceiling of $1,000,000 | the ceiling |
| `order` | pencils bought wholesale each Monday, up to 99 | `30` |
| `empty` | with no stock, `sell` anyway or `close` | `sell` |

Each week you score a point for each rival that you out-earn. Most points wins, and total profit
breaks a tie. A report shows everyone the pencils that each shop sold to customers (`Sold`), how many of
those came from a rival (`Bought in`), and those that it sold to other shops (`Supplied`). Here is part
of a week in which cy kept selling at $3 after running out:

    Trade  Sold  Bought in  Supplied  Paid to rivals  Paid by rivals           Profit
    ann       1          0        29           $0.00  $21,299,078.00   $21,299,063.40
    bob       1          0        29           $0.00   $8,192,479.00    $8,192,463.40
    cy      118         58         0  $29,491,557.00           $0.00  -$29,491,280.30

    RUNAWAY UP: ann's price went from $2.00 on Mon to $1,000,000.00 on Sat.
      Driven by the circle ann -> bob -> ann:
        ann charges the dearest rival's price +100%
        bob charges ann's price +50%

A slow spiral is named too, once it has doubled or halved a price. It's named in each week that takes
the price further that way than all 28 prices that its shop set the week before, and in no other:

    RUNAWAY UP: ann's price went from $2.00 on Mon of week 1 to $6.05 on Sun.

There's a limit to that. A price is traced back no further than the game's opening, or a price that a
shop set by a `watch` or `adjust` clause that it no longer has. So shops that keep changing those two
clauses can creep up, or down, and never be named. A rise's trail also stops at a floor that lifted the
price, and a fall's at a cap that cut it. A limit that only held the price back doesn't stop a trail.

### Guessing and trying

Once the game is on, you keep a private guess at each rival's rule. It begins as the first rule, with
no stock. `guess bob adjust +10%` sets one clause, as often as you like, and `guess bob stock 40` the
pencils that you think he has left, up to 9999. A report that blames a rival replaces your guess's
`watch` and `adjust` with those that it shows. `guesses` lists them all, and checks each against the
real prices:

    bob: watch cheapest; adjust +10%; floor $0.50; cap $1,000,000.00; order 30; empty sell; stock 0
      Fits 10 of last week's 28 prices. First miss: Wed 3, $3.54 for a real $3.50.

A guessed stock carries over from week to week. It gains the guess's `order`, and loses the pencils that
left that rival's shelves: `Sold`, less `Bought in`, plus `Supplied`. It stays from 0 to 9999. If the
rival bought any in, they ran out, so it becomes 0. So if you guess a rival's order rightly every week,
and never type a stock, your guess has their real stock.

`try` rehearses the coming week from today's prices. You trade with your real stock, your rule and the
change that you've chosen, and each rival trades by your guess. `try cap 3` uses that clause in place of
your change. A trial chooses nothing, and only you see it. Its customers are made up, and are the same
in each of your trials, so you can compare two changes fairly. It traces runaways only to its own
opening, so it doesn't warn of a slow spiral.

## What's proved, and what isn't

Each list below is proved, and the numbers are those of the rules in NOTES.md. A few things are only
tested throughout:

- that the server reads a command rightly, carries it out, and refuses it only when it should
- that `join` and `resume` give each connection the right seat, and that keys stay private
- that each round runs just one week, and that nothing else in the server alters a game or a guess
- that what's printed is what was worked out, with nothing left out and each figure or clause beside
  the right shop
- the bots' play, and the limits on connections

The server isn't proved free of panics. It checks as it runs that each shop and each guess has a rival
to watch, that a chosen change still fits its rule, and that a seat has its player. A command that
panics changes nothing, but ends that client's connection. If a week panics when the clock runs it,
that game is abandoned.

**Prices (1, 2)**
- A week opens at last week's closing prices.
- At each of its 28 updates, every shop reprices by its own rule from the prices just before. Where
  the shops sit makes no difference.
- Every kind of `watch` starts from the right rival's price.
- A price is rounded to the nearest cent, with half a cent going up. It stays between the shop's floor
  and cap, and so from a cent to $1,000,000.

**Sales (1, 3, 4)**
- A customer goes to their favorite shop if it's open and within their budget, and otherwise to the
  cheapest that is. A seller with no stock buys from the cheapest rival that has some. Ties go by lot.
- A sale goes in the books at the seller's price, and a pencil bought in at the supplier's. What one
  shop pays is what the other gets, and the pencil counts as one that the other supplied.
- Every pencil delivered leaves some shop's stock. A stock changes only by what its shop orders and
  what it hands over.
- A shop keeps its week's profit, and scores a point for each rival that made less.

*Only tested:* which customers come and when, that their budgets and lots owe nothing to seating,
the wholesaler's prices, and naming the winner.

**Changes (1, 5)**
- Every shop opens at $2, with no stock, points or profit. Adding a shop, removing one and starting
  the game touch no other shop.
- The game keeps any clause that it's given, unless it names a shop that can't be watched, or puts the
  floor above the cap. The next week trades by each shop's last choice, and by no other change.
- Once a game has started, a rule changes only when a week is run, and by one clause at most.
- You choose or undo only for the shop at your own seat, and a bot chooses only for a bot's shop.

*Only tested:* keeping track of which shops are bots.

**Secrets (6, 9)**
- The standings, the status, a round's heading and the price history show nothing of anyone's rule,
  change or stock, beyond what prices and scores give away.
- Nor does a week's report, beyond its prices, sales, profits and runaways, and the `watch` and
  `adjust` clauses of the shops that it blames.
- Until the game is over, your whole rule is shown only at your seat. Your books go nowhere else.

*Only tested:* that announcements, refusals and the server's choice of what to send give nothing
away. Whether a runaway is named does depend on secret clauses, and nothing is proved about timing.

**Runaways (1, 7, 9, 15)**
- A reported runaway is real: a shop's price did at least double, or halve, ending in that week.
- At some point in that move, each shop in a blamed circle took its price from the next. It did so by
  the `watch` and `adjust` clauses that it has now, and no floor or cap forced it that way.
- None is missed. Each of the week's prices is traced back, to the limit given under "Playing". If it
  comes back to its own shop at least doubled, or halved, within the week, a runaway is found.
- If that took longer, one is found just when the price is further that way than all 28 that its shop
  set the week before. No slow runaway is reported at any other price.
- Each runaway that's found goes to the report, unless a shop in its circles is already blamed for a
  move the same way.
- Seating makes no difference to who is blamed. Of rivals with the same price, a shop is said to have
  followed the first in a draw that lasts the whole game.

*Only tested:* that a runaway has circles named for it, that they did enough to double or halve its
price, and the order of the report.

**Guesses and trials (10, 11, 12)**
- Your guesses and trials tell you no secrets. What they show depends only on your own shop, your
  guesses, and everyone's prices and scores. It's sent only to your seat.
- `guesses` and `try` change nothing in a market, and `guess` changes only guesses. Setting a clause or
  a stock changes just that part of your own guess.
- When a report corrects a guess, only `watch` and `adjust` change, to those of the blamed shop.
- A trial is set up with your real stock and rule, and the tried clause or else your change. Each
  rival has your guess.
- If you've rightly guessed the `watch`, `adjust`, `floor` and `cap` that each rival will trade by, a
  plain `try` has all of the real week's prices, so long as you then keep your own choice.

*Only tested:* that `try CLAUSE` runs the trial with that clause; a trial's customers and runaways, and
that it leaves `history` alone; that the real week takes no notice of guesses; how well a guess fits;
and that every blame corrects a guess, with no more than the report's words.

**Guessed stock (10, 13, 14, 16)**
- Running a week moves each player's guessed stock for each rival just once, connected or not.
  Carrying it leaves the guess's clauses alone.
- The stock gains the guess's order, and loses the rival's `Sold`, less `Bought in`, plus `Supplied`.
  It stays from 0 to 9999, and is 0 if the rival bought any in.
- A guess and a shop both begin with no stock. If your guessed stock is the real one, and the rival
  trades by the order that you guessed, it's still the real one after the week.
- Carrying it tells you no secrets. It depends only on your guess, and on figures that everyone is
  shown.

*Only tested:* that `resume` doesn't move a stock again.

**Waiting and markets (8, 17)**
- Until a round's time is up, its week runs only if each player is ready, or is cut off and the wait
  for them is over.
- A lobby's wait never unseats a player who is ready, or anyone whose game has started.
- Making space for a new market leaves every market with someone connected as it was.

*Only tested:* when a round's time is up, that the wait is one round's time, that only `ready` makes a
player ready, that the week does run once nobody is waited for, that an idle player does lose their seat
in a lobby, and when, and who is shown a finished game's result.

## Where things are

In src/, `rule`, `pricing`, `trade` and `week` are the economy, and `runaway` finds the circles
in a game's `timeline`. `game` has the rounds and scores, and `bot` the computer rivals. `guess` and
`trial` are a player's guesses and rehearsals. `command` reads lines, and `help`, `wording`, `report`
and `screens` write them. `main`, `talk`, `timer`, `hall` and `room` are the server.
proofs/ holds only proofs. NOTES.md has the rules that must always hold, and the choices that the spec
left open.
