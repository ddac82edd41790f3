// The results of finished games, which a `resume` line still shows.
part of hall

const max_result_count = 1000

// How a game ended, for all the players who hadn't left it, since a connection may die unnoticed.
data GameResult { market: Name, members: Map<Name, Member>, text: Text }

fn Hall.keep_result(edit self, market: Name, text: Str) {
  @results.push_back(GameResult { market, members: @rooms.at(market).members, text })
  if @results.size() > max_result_count { @results.pop_front() }
}

fn Hall.result_for(self, seat: Seat, key: Str) -> Text fails Refusal {
  for i in 0..@results.size() {
    kept = @results.get(i) else panic("that's within the queue")
    if kept.market == seat.market and is_owner(kept.members, seat.name, key) { return kept.text }
  }

  fail Refusal.wrong_key
}
