# Notes

## Open questions about the spec
- **Who wins?** The spec doesn't say. One million-dollar sale would settle a game that went by total
  profit, so each week a shop scores a point for each rival that it out-earned. Total profit breaks
  a tie.
- **Must an empty shop sell?** "May sell anyway" is taken as the owner's choice, so it's a clause of
  the rule.
- **How secret is a rule that drove a runaway?** The report shows whom each shop in the circle
  watches, and its adjustment. Its other clauses stay secret until the game ends.

## Rules that must always hold
1. Where I sit makes no difference: every shop reprices from the same previous prices.
2. Every price is whole cents, rounded the same way for everyone, from one cent up to the announced
   ceiling.
3. Every pencil delivered comes out of some shop's real stock.
4. What one shop pays for a rival's pencil is what that rival gets. No money appears or vanishes.
5. Nobody changes more than one clause in a round, and nobody changes my rule but me.
6. Nobody is shown my rule or my change, except as the report of a runaway or the game's end shows it.
7. A circle is blamed for a runaway only if its shops really took their prices from one another.
