# Reviews

## 2027-01-09, at e3c4806: no bug found

### What was tried, on the built server
- About 1,700 random games (22,000 weeks, two to eight shops, 8 or 52 weeks, with drops and `resume`)
  against a separate model written for this review. It checked every price, the books, stock and
  standings, each runaway's ends, circles and printed clauses, guesses and their fit, and the prices of
  trials with the right guesses. With up to four shops, it also checked that no week up to the tenth
  missed a runaway. The only difference was the guessed stock in gap 1, and only where README.md allows.
- Odd lines: huge numbers, commas, signs, CRLF, control bytes, bad UTF-8, 256 and 257 bytes, half a
  line, names such as `stock` and `shop`, and a whole 52-week game piped in at once.
- A stranger's commands, wrong keys, six `resume`s at once, twelve clients racing in three markets, the
  wait for a player who is cut off, a game that ends with nobody there, and a restart.
- 24 games in a row of eight shops and 52 weeks, with 12-letter names and long spirals: at most 0.1 s a
  round, and 9 MB. With 300 eight-shop bot games running by the clock: 157 MB, and replies in 40 ms.

### Known gaps that could hurt a player, for the owner to decide
README.md or NOTES.md names each of these, so none is counted as a bug. Worst first.

1. **After a squeeze, a guessed stock can be far too high.** Ann has `cap 1` and `order 0`. Bob and cy
   have `watch dearest`, `adjust +100%` and `order 60`. In round 1 ann types `guess bob order 60` and
   `guess cy order 60`. In week 1 she buys in all 120 of their pencils, so by the ticket both guesses
   should have `stock 0`. In three runs they had 49 and 55, 56 and 48, and 54 and 50, with nothing to
   say that they're unsure. Her next `try` uses those stocks. This is the game's main play, and here
   her own row, "Bought in 120", shows that the two can't both be right. In the random games about 2%
   of carried stocks were too high, by up to 97 pencils, and none was too low. Should the report show
   how many pencils each shop sold to rivals, as NOTES.md asks, or the guess say "at most"?
2. **A change that alters no price hides a slow spiral.** Ann and bob, alone, both have `adjust +2%`.
   From round 2 ann switches between `watch dearest` and `watch cheapest` in each round, which with
   one rival mean the same. Prices go from $2.00 to $168.42 in eight weeks, and every report says "No
   runaway this week." That follows the limit that the owner set. Should a trail go on through a
   clause that would have given the same price?
3. **Other clients, or a restart, can spoil a game.** The owner has accepted that the server needn't
   stand up to strangers, but the first of these needs only someone who forgets to close their client.
   - A player who joins and never types `ready` holds up the lobby, which by default is `main`.
   - After 1,100 new markets, a game whose players were all cut off was gone, within their wait. Their
     `resume` line got "No game here has that shop and key", as it does after a restart.
   - Joining and leaving a lobby for a minute cut off a player who wasn't reading.
