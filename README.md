# The Million Dollar Pencil

This is a game for two to eight online pencil shops, played over TCP with any line-by-line client. You
never set your price. A secret rule does, from your rivals' prices, and each round you may change one
clause of it. The server then runs a week of price updates and customers, prints the prices and
profits, and names the circles of rules behind any runaway.

Cheap shops get the customers. But a shop that sells with no stock has to buy from a rival, at that
rival's price, and a spiral can take that price to $1,000,000. The fun is in working out your rivals'
rules, and turning the spirals against them.

## A first game

Build the server, and start it with games of two weeks:

    stet build
    tmp/main --listen 127.0.0.1:9000 --weeks 2

Open two more terminals, one for ann and one for bob, and run `nc 127.0.0.1 9000` in each. Below, type
what follows `ann>` in ann's terminal, and what follows `bob>` in bob's. The other lines are what ann
sees. Only the long key in her `resume` line will differ, so long as you play each round within three
minutes.

A game begins in a lobby, where you can write your whole rule. Ann will charge double bob's price, and
bob a tenth less than ann's. Neither orders any pencils yet.

```text
Welcome to The Million Dollar Pencil. The price ceiling is $1,000,000.00.
Type about to learn the game, help for the commands, or: join NAME
ann> join ann
ann opens a shop in main.
Shops in the lobby: ann.
Write your rule (see help), type bot for a computer rival, and then type ready.
Waiting for: ann
Your rule: watch cheapest; adjust +0%; floor $0.50; cap $1,000,000.00; order 30; empty sell
ann> adjust +100%
Your rule: watch cheapest; adjust +100%; floor $0.50; cap $1,000,000.00; order 30; empty sell
ann> order 0
Your rule: watch cheapest; adjust +100%; floor $0.50; cap $1,000,000.00; order 0; empty sell
bob> join bob
bob opens a shop in main.
bob> adjust -10%
bob> order 0
bob> ready
bob is ready.
ann> ready
ann is ready.
If you lose the connection, type: resume main ann 75bf8bf3420891e6f54a47c3244ac857

Round 1 of 2. The ceiling is $1,000,000.00.
You have 180 seconds to change one clause, or none, and type ready.
To rehearse the week first, type try.
Your rule: watch cheapest; adjust +100%; floor $0.50; cap $1,000,000.00; order 0; empty sell
```

A week runs when everyone is ready. Nobody changes anything in round 1, and the two rules spiral.

```text
bob> ready
bob is ready.
ann> ready
ann is ready.

=== Week 1 ===
Prices         ann        bob
Opening      $2.00      $2.00
Mon          $6.48      $6.48
Tue         $20.98     $20.99
Wed         $67.96     $68.00
Thu        $220.18    $220.32
Fri        $713.38    $713.84
Sat      $2,311.34  $2,312.84
Sun      $7,488.76  $7,493.60

Trade  Sold  Bought in  Supplied  Paid to rivals  Paid by rivals  Profit
ann       0          0         0           $0.00           $0.00   $0.00
bob       0          0         0           $0.00           $0.00   $0.00

RUNAWAY UP: bob's price went from $2.00 on Mon to $7,493.60 on Sun.
  Driven by the circle ann -> bob -> ann:
    ann charges the cheapest rival's price +100%
    bob charges the cheapest rival's price -10%

Your books: $0.00 from customers, and $0.00 to the wholesaler. Pencils left: 0.

Standings  Points  Total profit
ann             0         $0.00
bob             0         $0.00

Round 2 of 2. The ceiling is $1,000,000.00.
You have 180 seconds to change one clause, or none, and type ready.
To rehearse the week first, type try.
Your rule: watch cheapest; adjust +100%; floor $0.50; cap $1,000,000.00; order 0; empty sell
```

Now ann orders seven pencils. One customer a day will pay any price, and from Friday bob's is the lower.
He has no stock, so he has to buy each pencil from ann for a million dollars.

```text
ann> order 7
Your rule: watch cheapest; adjust +100%; floor $0.50; cap $1,000,000.00; order 0; empty sell
Your secret change: order 7
bob> ready
bob is ready.
ann> ready
ann is ready.

=== Week 2 ===
Prices             ann          bob
Opening      $7,488.76    $7,493.60
Mon         $24,263.56   $24,279.26
Tue         $78,613.92   $78,664.81
Wed        $254,709.10  $254,873.99
Thu        $825,257.48  $825,791.72
Fri      $1,000,000.00  $900,000.00
Sat      $1,000,000.00  $900,000.00
Sun      $1,000,000.00  $900,000.00

Trade  Sold  Bought in  Supplied  Paid to rivals  Paid by rivals         Profit
ann       4          0         3           $0.00   $3,000,000.00  $4,182,842.94
bob       3          3         0   $3,000,000.00           $0.00   -$300,000.00

RUNAWAY UP: bob's price went from $6,739.88 on Mon to $900,000.00 on Fri.
  Driven by the circle ann -> bob -> ann:
    ann charges the cheapest rival's price +100%
    bob charges the cheapest rival's price -10%

Your books: $1,182,844.06 from customers, and $1.12 to the wholesaler. Pencils left: 0.

Standings  Points   Total profit
ann             1  $4,182,842.94
bob             0   -$300,000.00

The rules at the end:
  ann: watch cheapest; adjust +100%; floor $0.50; cap $1,000,000.00; order 7; empty sell
  bob: watch cheapest; adjust -10%; floor $0.50; cap $1,000,000.00; order 0; empty sell

Game over: ann wins! To play again, type: join NAME
```

To play alone, type `bot` in the lobby for each computer rival that you want. Friends meet by naming the
same market, as in `join bob soho`. Type `help` for all the commands, and `about` for how the customers
and the wholesaler behave.

## How to play

### Your rule

A rule has six clauses. In a round, the last one that you type is your change, and `undo` takes it back.

| Clause | Choices | At first |
|-|-|-|
| `watch` | `cheapest`, `second cheapest`, `second dearest` or `dearest` rival, or `shop NAME` once the game is on | `cheapest` |
| `adjust` | `-50%` to `+100%`, or `-100c` to `+100c` | `+0%` |
| `floor` | the least you charge, up to $5 | `0.50` |
| `cap` | the most you charge, up to the ceiling of $1,000,000 | the ceiling |
| `order` | pencils bought wholesale each Monday, up to 99 | `30` |
| `empty` | with no stock, `sell` anyway or `close` | `sell` |

Each week you score a point for each rival that you out-earn. Most points wins, and total profit breaks
a tie. A report shows everyone the pencils that each shop sold to customers (`Sold`), how many of those
came from a rival (`Bought in`), and those that it sold to other shops (`Supplied`).

### Runaways

A runaway is a price that passes from shop to shop and comes back to its own at least doubled, or
halved. The report names the circles of shops that drove it, and shows their `watch` and `adjust`
clauses. A slow runaway is one that started in an earlier week. It's reported in each week that takes
the price further that way than all 28 prices that its shop set the week before, and in no other.

A price's trail is traced back no further than the game's opening, or a price that a shop set by a
`watch` or `adjust` clause that it no longer has. So shops that keep changing those two clauses can
creep up, or down, and never be named, even if the changes alter no price. A rise's trail also stops at
a floor that lifted the price, and a fall's at a cap that cut it. A limit that only held the price back
doesn't stop a trail.

### Guessing and trying

Once the game is on, you keep a private guess at each rival's rule. It begins as the first rule, with no
stock. `guess bob adjust +10%` sets one clause, as often as you like, and `guess bob stock 40` sets the
pencils that you think he has left. A report that blames a rival replaces your guess's `watch` and
`adjust` with those that it shows. `guesses` lists them all, and says how many of last week's prices
each one fits.

A guessed stock carries over from week to week. It gains the guess's `order`, and loses the pencils that
left that rival's shelves: `Sold`, less `Bought in`, plus `Supplied`. It stays from 0 to 9999. If the
rival bought any in, they ran out, so it becomes 0.

`try` rehearses the coming week from today's prices. You trade with your real stock, your rule and the
change that you've chosen, and each rival trades by your guess. `try cap 3` uses that clause in place of
your change. A trial chooses nothing, and only you see it. Its customers are made up, and are the same
in each of your trials, so you can compare two changes fairly. It traces runaways only to its own
opening, so it doesn't warn of a slow one.

### When someone is slow or gone

The server waits in three ways, each for one round's time.

- **A round** ends when its time is up, and its week runs with the changes chosen so far.
- **If you're cut off** from a game, you're waited for like anyone else, even into the next round. After
  that, weeks run without you. Type the `resume` line that you were given to come back. If the game is
  over by then, it shows you how it ended.
- **In a lobby,** you lose your seat if you aren't ready and send no line for that long, while one and
  the same other player is ready throughout. Bots don't count as players. You stay connected, and can
  `join` again. Otherwise a lobby has no time limit.

## Running a server

`--weeks` sets a game's length (8 by default, from 1 to 52), and `--round-time` sets a round's time (`3m`
by default, from `1s` to `1h`). Games are kept in memory, so they end when the server does.

The server isn't built to stand up to hostile strangers, so run it among people you trust. One client
can hold up a lobby by sending lines and never being ready, or join and leave it until a slow reader is
cut off. By opening 1,000 markets, it can also end a game whose players are all cut off.

## What's proved, and what's only tested

`stet prove --thorough` checks the proofs, and `stet test --thorough --scripts` runs the tests. The
numbers below are those of the rules in NOTES.md.

### Proved

- **Prices (1, 2).** A week opens at last week's closing prices. At each update, every shop reprices by
  its own rule from the prices just before, wherever it sits. A price is rounded to the nearest cent,
  with half a cent going up, and stays between its shop's floor and cap.
- **Sales (1, 3, 4).** A customer goes to their favorite shop if it's open and within their budget, and
  otherwise to the cheapest that is. A seller with no stock buys from the cheapest rival that has some.
  Every pencil leaves some shop's stock, and what one shop pays is what the other gets. Profits and
  points follow from those books.
- **Changes (5).** Every shop opens at $2 with nothing. Once a game has started, a rule changes only as
  a week is run, and only by the last clause chosen for it. You choose only for your own shop, and a bot
  only for a bot's.
- **Secrets (6).** The standings, the status, a round's heading and the history show nothing of a rule,
  change or stock, beyond what prices and scores give away. A report adds only its figures, its runaways
  and the blamed shops' `watch` and `adjust`. Your books go only to your seat, and until the end so does
  your whole rule.
- **Runaways (1, 7, 8).** A reported price really did double or halve, and each shop in a blamed circle
  took its price from the next, by the clauses that it has now. Every runaway that "Runaways" describes
  is found, and is reported unless a shop in its circles is already blamed for a move that way. No slow
  one is reported at any other price, and seating makes no difference to who is blamed.
- **Waits (9, 10).** Until a round's time is up, its week runs only if each player is ready, or is cut
  off and the wait for them is over. A lobby's wait never unseats a ready player, or anyone in a game.
  Making space for a new market leaves every market with someone connected as it was.
- **Guesses and trials (11, 12, 13).** They depend only on your own shop, your guesses and what everyone
  is shown, go only to your seat, and change nothing in a market but its guesses. A report alters a
  guessed rule only by what it shows. If you've rightly guessed each rival's `watch`, `adjust`, `floor`
  and `cap`, a plain `try` has the real week's prices, so long as you keep your own choice.
- **Guessed stock (14, 15).** Running a week carries each guessed stock just once, as described above.
  One that's right stays right if the rival trades by the order that you guessed.

### Only tested

- **The server.** Tests check that it reads and carries out each command rightly, gives each connection
  the right seat, keeps track of which shops are bots, and limits its connections. They check that each
  round runs just one week, and that nothing else, such as `resume`, alters a game or a guess.
- **What it sends.** Tests check that what's printed is what was worked out, that keys stay private, that
  announcements and refusals give nothing away, and who is shown a finished game's result. Whether a
  runaway is named does depend on secret clauses, and nothing is proved about timing.
- **The economy.** Tests check which customers come and when, that their budgets and lots owe nothing to
  seating, the wholesaler's prices, the bots' play, and who is named the winner.
- **Runaways.** Tests check that each has circles named for it, that those did enough to double or halve
  its price, and the order of the report.
- **Waits.** Tests check how long each lasts, that only `ready` makes a player ready, that the week does
  run once nobody is waited for, and that an idle player does lose their seat.
- **Guesses and trials.** Tests check how well a guess fits, that every blame corrects one with no more
  than the report's words, and that the real week takes no notice of them. They check that `try CLAUSE`
  uses that clause, a trial's customers and runaways, and that it leaves `history` alone.

The server isn't proved free of panics. It checks as it runs that each shop and each guess has a rival
to watch, that a chosen change still fits its rule, and that a seat has its player. A command that
panics changes nothing, but ends that client's connection. If a week panics when the clock runs it, that
game is abandoned.

## Where things are

NOTES.md has the rules that must always hold, and the fine print that this page leaves out. The code is
in src/.

| Job | Modules |
|-|-|
| The economy | `rule`, `pricing`, `trade` and `week`, with `money` and `name` |
| A game's rounds, scores and computer rivals | `game` and `bot` |
| Finding runaways | `runaway`, which searches a game's `timeline` |
| Guesses and trials | `guess` and `trial` |
| Reading lines, and writing them | `command`; `help`, `refusal`, `wording`, `report` and `screens` |
| One market, and when it waits | `room` and `waits` |
| All the markets and clients | `hall`, with a part for each of its jobs in hall/ |
| The process, a connection and the clock | `main`, `talk` and `timer` |
| Proofs, and the terms that they use | proofs/ |

In the code, a market is a `Room`, and `market` is its name. A `Seat` is the shop in a market at which
a client plays, and "seating" is the order of a game's shops, as in the spec.

A module's tests are in the .tests file beside it. Three rules span several modules, and have files of
their own: slow_runaway.tests, guessed_stock.tests and secrets.tests. readme.tests plays the first game
above. The tests' shared helpers and models are in src/testing/, and test/run.stet runs the largest
games on the built server.
