# The Million Dollar Pencil

A game for two to eight pencil shops, played over TCP with any line-by-line client. You never set
your price. A secret rule does, from your rivals' prices, and each round you may change one clause of
it. The server then runs a week of price updates and customers, prints the prices and profits, and
names the circles of rules behind any runaway.

Cheap shops get the customers. But a shop that sells with no stock has to buy from a rival, at that
rival's price, and a spiral can take that price to $1,000,000.

## Playing

    stet build
    tmp/main --listen 127.0.0.1:9000

`--weeks` sets a game's length (8 by default, up to 52), and `--round-time` how long a round waits
(`3m` by default, from `1s` to `1h`). Games are kept in memory, so they end when the server does.

The server isn't built to stand up to hostile strangers, so run it among people you trust. One client
can hold up a lobby by never being ready, or join and leave it until a slow reader is cut off. By
opening 1,000 markets, it can also end a game whose players are all cut off.

Connect with a client such as `nc 127.0.0.1 9000`. This starts a game against two computer rivals,
and runs its first week:

    join ann
    bot
    bot
    watch dearest
    adjust +10%
    ready
    order 20
    ready

In the lobby you can write your whole rule. The game starts, and later each week runs, when every
player has typed `ready`. Friends meet by naming the same market, as in `join bob soho`. Type `help`
for all the commands, and `about` for how the customers and the wholesaler behave.

When a game starts, you're given a `resume` line to type if you lose the connection. The game waits
for you for one round's time, though a round still ends when its time is up. If the game is over
by the time you're back, that line shows you how it ended, even if the server never noticed the drop.

| Clause | Choices | At first |
|-|-|-|
| `watch` | `cheapest`, `second cheapest`, `second dearest` or `dearest` rival, or `shop NAME` once the game is on | `cheapest` |
| `adjust` | `-50%` to `+100%`, or `-100c` to `+100c` | `+0%` |
| `floor` | the least you charge, up to $5 | `0.50` |
| `cap` | the most you charge, up to the ceiling of $1,000,000 | the ceiling |
| `order` | pencils bought wholesale each Monday, up to 99 | `30` |
| `empty` | with no stock, `sell` anyway or `close` | `sell` |

Each week you score a point for each rival that you out-earn. Most points wins, and total profit
breaks a tie. Here is part of a week in which cy kept selling at $3 after running out:

    Trade  Sold  Bought in  Paid to rivals  Paid by rivals           Profit
    ann       1          0           $0.00  $21,299,078.00   $21,299,063.40
    bob       1          0           $0.00   $8,192,479.00    $8,192,463.40
    cy      118         58  $29,491,557.00           $0.00  -$29,491,280.30

    RUNAWAY UP: ann's price went from $2.00 on Mon to $1,000,000.00 on Sat.
      Driven by the circle ann -> bob -> ann:
        ann charges the dearest rival's price +100%
        bob charges ann's price +50%

A slow spiral is named too, once it has doubled or halved a price, and again in each week that takes
it further:

    RUNAWAY UP: ann's price went from $2.00 on Mon of week 1 to $6.05 on Sun.

There's a limit to that. A price is traced back no further than the game's opening, a floor or a cap
that forced it, or a price that a shop set by a `watch` or `adjust` clause that it no longer has. So
shops that keep changing those two clauses can creep up, or down, and never be named.

### Guessing and trying

Once the game is on, you keep a private guess at each rival's rule. It begins as the first rule, with
no stock. `guess bob adjust +10%` sets one clause, as often as you like, and `guess bob stock 40` the
pencils that you think he has left, up to 9999. A report that blames a rival replaces your guess's
`watch` and `adjust` with those that it shows. `guesses` lists them all, and checks each against the
real prices:

    bob: watch cheapest; adjust +10%; floor $0.50; cap $1,000,000.00; order 30; empty sell; stock 0
      Fits 10 of last week's 28 prices. First miss: Wed 3, $3.54 for a real $3.50.

A guessed stock carries over from week to week. It gains the guess's `order`, loses the pencils that
left that rival's shelves, and stays from 0 to 9999. If the rival bought any in, they ran out, so it
becomes 0. A report shows what a shop was paid by its rivals, but not for how many pencils. So if two
or more of your rivals supplied other shops in a week when their prices moved, your guess loses only
the pencils that those payments and the price ranges make sure of, and may be left too high.

`try` rehearses the coming week from today's prices. You trade with your real stock, your rule and the
change that you've chosen, and each rival trades by your guess. `try cap 3` uses that clause in place of
your change. A trial chooses nothing, and only you see it. Its customers are made up, and are the same
in each of your trials, so you can compare two changes fairly. It traces runaways only to its own
opening, so it doesn't warn of a slow spiral.

## What's proved, and what isn't

The numbers are those of the rules in NOTES.md. A proof covers the calls that return. The server
isn't proved free of panics, but a command or a week that panics changes nothing.

**Prices (1, 2).** A week opens at last week's closing prices. At each of its 28 updates, every shop
reprices by its own rule from the board just before, and gets the same price however the shops are
seated. A rule starts from the right rival's price, for every kind of `watch`. The new price is
whole cents, rounded to the nearest with half a cent going up, held between the shop's floor and its
cap, and never below a cent or above $1,000,000.

**Sales (1, 3, 4).** A customer goes to their favorite shop if it's open and within their budget,
and otherwise to the cheapest that is. An empty seller buys from the cheapest rival with stock. Both
ties go by the customer's lots. Each sale is entered in both shops' books at their own prices, so
what one pays is what the other gets. As many pencils are delivered as leave the shops' stock, and a
shop's stock changes only by what it orders and what it ships. A shop keeps its week's profit, and
scores a point for each rival that made less.

*Only tested:* which customers come and when, that their budgets and lots owe nothing to seating,
the wholesaler's prices, and naming the winner.

**Changes (1, 5).** Whichever seat it gets, a shop opens at $2 with no stock, points or profit.
Adding a shop, removing one and starting the game touch no other shop. A choice is kept, unless it
names a shop that can't be watched, or puts the floor above the cap. The next week trades by each
shop's last choice, and by no other change. Once a game has started, a rule changes only when a week
is run, and by one clause at most. A client chooses or undoes only for the shop at its own seat, a
bot only for a bot's shop, and nothing else does either.

*Only tested:* reading commands, giving each connection the right seat (by `join` and `resume`),
keeping the list of bots, running just one week for each round, and that the server touches a game
in no other way.

**Secrets (6, 9).** The standings, the status, a round's heading and the price history are the same
whatever the rules, changes and stock behind them. So is a week's report, given its prices, sales,
profits and runaways, apart from the watch and adjust clauses of the shops that it blames. The
screen of a shop's rule, and its books, are made only for the client at its seat, and the list of
all rules only for a game that's over. Which runaways are found does depend on the rules, and
nothing is proved about timing.

*Only tested:* that announcements, refusals and the server's choice of what to send give nothing
away, by playing with and without a secret and comparing all that others are sent; and that keys
stay private.

**Runaways (1, 7, 9).** Each week is added to the game's timeline, and reported with the runaways that
are then found in it. A reported runaway is a shop's price that did at least double, or halve, ending
in that week. While it did, each shop in a blamed circle took its price from the next, by the watch
and adjust clauses that it has now, and without its floor or cap forcing it that way. Of rivals with
the same price, the one followed is the first by lot, and a game's lots never change. Given the same
prices and lots, seating makes no difference to who is blamed. The bar is exactly double, or half.
Each of the week's prices is traced back to the limit given above. If it's at least double one of the
same shop's on the way, a runaway up is found, provided that one is from this week, or the price is
above all of that shop's on the trail in earlier weeks. No slow runaway is found without that last
condition. The same goes for halving. Each runaway that's found is reported, unless a shop in its
circles is already blamed for a move that way.

*Only tested:* that a runaway has circles named for it, that they did enough to double or halve its
price, the order of the report, and that each clause is printed beside its own shop.

**Guesses and trials (10, 11, 12).** Given your own shop, your guesses, and everyone's prices and
scores, your list of guesses and your trials read the same whatever your rivals' rules, changes, stock
and guesses. They're made only for the client at your seat, and sent to nobody else. These commands
change nothing in a market but your own guess, and only the part of it that you typed. When a report
corrects a guess, it changes only the watch and adjust clauses, to those of a shop that it blames. In
a trial, you have your real stock and rule, with the tried clause or else your change, and each rival
has your guess. If you've rightly guessed the watch, adjust, floor and cap that each rival will trade
by, all of the trial's prices are the real week's.

*Only tested:* that a corrected guess holds no more than the report's words, that every blame does
correct it, and that nothing else alters its clauses; how well a guess fits; that refusals give nothing away;
that a trial leaves `history` alone, and that the real week takes no notice of guesses; a trial's
customers and runaways, and that it's printed as it was run.

**Guessed stock (10, 13, 14).** Running a week carries every player's guess at every rival just once,
connected or not. Its stock gains the guess's order and loses the pencils that were counted, is held
from 0 to 9999, and is 0 if the rival bought in. Carrying changes no clause. Given your own shop and
books, and the prices, sales and profits that everyone is shown, the count is the same whatever your
rivals really had or shipped.

*Only tested:* that the count is never more than really left the shelves, and is exact unless two
rivals supplied other shops at moving prices; and that `resume` doesn't carry a stock again.

**Waiting (8).** Until a round's time is up, its week runs only if each player is ready, or is cut off
and the wait for them is over.

*Only tested:* that the wait is one round's time, that only `ready` makes a player ready, that the
week does run once nobody is waited for, and who is shown a finished game's result.

**Markets.** Making space for a new market leaves every market with someone connected as it was.

Also only tested: the wording and figures that are printed, the bots' play, the round's timer, and
the limits on connections.

*Checked as it runs:* that each shop and each guess has a rival to watch, that a chosen change still
fits its rule, and that a seat has its member. If one of those fails as the timer runs a week, that
game is abandoned. If it fails in a command, that client's connection ends.

## Where things are

In src/, `rule`, `pricing`, `market` and `week` are the economy, and `runaway` finds the circles
in a game's `timeline`. `game` has the rounds and scores, and `bot` the computer rivals. `guess` and
`trial` are a player's guesses and rehearsals, and `evidence` is what a week tells them of a rival's
stock. `command` reads lines, and `help`, `wording`, `report` and `screens` write them. `main`, `talk`,
`timer`, `hall` and `room` are the server. `secrecy` and proofs/ hold only proofs. NOTES.md has the
rules that must always hold, and the choices that the spec left open.
