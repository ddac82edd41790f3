# The Million Dollar Pencil

A game for two to eight pencil shops, played over TCP with any line-by-line client. You never set
your price. A secret rule does, from your rivals' prices, and each round you may change one clause of
it. The server then runs a week of price updates and customers, prints the prices and profits, and
names the circles of rules behind any runaway.

Cheap shops get the customers. But a shop that sells with no stock has to buy from a rival, at that
rival's price, and a spiral can take that price to $1,000,000.

## Playing

    stet build
    tmp/main --listen 127.0.0.1:9000

`--weeks` sets a game's length (8 by default, up to 52), and `--round-time` how long a round waits
(`3m` by default, from `1s` to `1h`). Games are kept in memory, so they end when the server does.

Connect with a client such as `nc 127.0.0.1 9000`. This starts a game against two computer rivals,
and runs its first week:

    join ann
    bot
    bot
    watch dearest
    adjust +10%
    ready
    order 20
    ready

In the lobby you can write your whole rule. The game starts, and later each week runs, when every
player has typed `ready`. Friends meet by naming the same market, as in `join bob soho`. Type `help`
for all the commands, and `about` for how the customers and the wholesaler behave.

| Clause | Choices | At first |
|-|-|-|
| `watch` | `cheapest`, `second cheapest`, `second dearest` or `dearest` rival, or `shop NAME` once the game is on | `cheapest` |
| `adjust` | `-50%` to `+100%`, or `-100c` to `+100c` | `+0%` |
| `floor` | the least you charge, up to $5 | `0.50` |
| `cap` | the most you charge, up to the ceiling of $1,000,000 | the ceiling |
| `order` | pencils bought wholesale each Monday, up to 99 | `30` |
| `empty` | with no stock, `sell` anyway or `close` | `sell` |

Each week you score a point for each rival that you out-earn. Most points wins, and total profit
breaks a tie. Here is part of a week in which cy kept selling at $3 after running out:

    Trade  Sold  Bought in  Paid to rivals  Paid by rivals           Profit
    ann       1          0           $0.00  $21,299,078.00   $21,299,063.40
    bob       1          0           $0.00   $8,192,479.00    $8,192,463.40
    cy      118         58  $29,491,557.00           $0.00  -$29,491,280.30

    RUNAWAY UP: ann's price went from $2.00 on Mon to $1,000,000.00 on Sat.
      Driven by the circle ann -> bob -> ann:
        ann charges the dearest rival's price +100%
        bob charges ann's price +50%

## What's proved

- At each update, every shop reprices from the same previous prices, and its new price is the same
  however the shops are seated. That seating doesn't affect its sales either is only tested.
- A rule starts from a rival's price, which for `cheapest`, `dearest` and `shop NAME` is the right
  one. Picking the second cheapest or second dearest is only tested.
- A new price is whole cents, rounded to the nearest with half a cent going up, and held between the
  shop's floor and its cap. It's never below a cent or above $1,000,000.
- As many pencils are delivered as leave the shops' stock, and a shop's stock changes only by what it
  orders and what it ships. In total, what shops pay their rivals is what their rivals get.
- The shop picked for a customer is open and within their budget. That it's the best such shop, that
  its supplier is the cheapest, and the amounts in its books, are only tested.
- Once a game has started, a rule changes only when a week is run, and by one clause at most. Choosing
  a change for one shop alters no other. Matching a connection to its shop is only tested.

Also only tested: finding the circles behind runaways, keeping rules secret, scoring, reading
commands, the printed reports, the bots, the round's timer, and resuming after a lost connection.

## Where things are

In src/, `rule`, `pricing`, `market` and `week` are the economy, and `runaway` finds the circles.
`game` has the rounds and scores, and `bot` the computer rivals. `command` reads lines, and `help`,
`wording`, `report` and `screens` write them. `main`, `talk`, `timer`, `hall` and `room` are the
server. NOTES.md has the rules that must always hold, and the choices that the spec left open.
