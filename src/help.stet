// The fixed texts that teach the game.
import ./money { ceiling, dollars }

pub fn welcome() -> Text {
  """
    Welcome to The Million Dollar Pencil. The price ceiling is {dollars(ceiling)}.
    Type about to learn the game, help for the commands, or: join NAME
    """
}

pub const commands = """
  Commands
    join NAME [MARKET]  open a shop; friends meet by naming the same market
    bot                 add a computer rival, in the lobby
    ready               start the game, or the week, once everyone has typed it
    rule                see your own rule
    undo                take back this round's change
    status              see the standings, and who isn't ready
    history             see every price of the last week
    guess NAME CLAUSE   set one clause of your private guess at a rival's rule
    guess NAME stock N  guess how many pencils they have left, 0 to 9999
    guesses             see your guesses, and how well they fit last week's prices
    try [CLAUSE]        rehearse the coming week against your guesses, with your
                        change or with this clause in its place; chooses nothing
    resume MARKET NAME KEY
                        return to your shop after losing the connection
    about               learn how the game works
    leave, quit         give up your shop; quit also hangs up
  Clauses of your rule (in a round, only the last one that you type counts)
    watch cheapest      whose price you start from; or dearest, second cheapest,
                        second dearest, or (once the game is on) shop NAME
    adjust +10%         what you add to it: -50% to +100%, or -100c to +100c
    floor 1.50          the least that you charge, up to $5.00
    cap 20              the most that you charge, up to the ceiling
    order 30            pencils that you buy wholesale each Monday, 0 to 99
    empty sell          when out of stock, sell anyway; or: empty close
  """

pub const about = """
  You run a pencil shop, but you never set its price. Your secret rule does,
  from a rival's price. Write any rule that you like in the lobby. After that,
  you may change one clause in each round, and then a week is run.

  If you aren't ready in a lobby, and send no line for one round's time while
  another player is ready throughout, you lose your seat. Any line keeps it.

  Four times a day, all shops reprice from the same previous prices, to the
  nearest cent, with half a cent going up. Prices start at $2.00, and prices
  and stock carry over from week to week.

  After each update, two customers come for each shop, with $1 to $6 to spend.
  One is its regular, who only goes elsewhere if it's closed or too dear. The
  other goes to the cheapest shop. Once a day, an office buyer takes the
  cheapest pencil on offer, at any price.

  Wholesale, each Monday's first pencil costs 4c, the second 8c, and so on: 30
  cost $18.60, and 60 cost $73.20. A shop that sells with no stock must buy from
  the cheapest rival that has some, at that rival's price, whatever it is.
  In a report, Sold counts a shop's sales to customers, Bought in the pencils
  that it got from rivals, and Supplied those that it sold to other shops.

  Rules that watch each other can spiral. The circle behind a runaway is named,
  and everyone sees its shops' watch and adjust clauses. A slow spiral is named
  once it has doubled or halved a price, in each week that takes the price
  beyond all that its shop set the week before. A rise is traced back no further
  than a floor that lifted the price, and a fall than a cap that cut it.

  Once the game is on, you keep a private guess at each rival's rule. Alter it
  as in guess bob adjust +10%, and type guesses to see how well each fits last
  week's prices. A report that blames a rival corrects your guess. Type try to
  rehearse the coming week against your guesses, with made-up customers, or
  try cap 5 to rehearse another change. Nobody else sees any of this.

  A guessed stock carries over too. Each week it gains the guess's order, and
  loses the pencils that left that rival's shelves: Sold, less Bought in, plus
  Supplied. If they bought any in, they ran out, so it becomes 0.

  Each week you score a point for each rival that you out-earn. Most points
  wins, and total profit breaks a tie.
  """
