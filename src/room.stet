// A room is what players call a market: a game, and the people who are playing it. Its times are
// for waits.stet.
import random { Rng }
import sha256
import ./bot
import ./game { Game }
import ./guess { Guesses, is_carried, learns_only_blame }
import ./name { Name }
import ./refusal { Refusal }
import ./runaway { Runaway }
import ./timeline { Timeline }
import ./trade { Stall }
import ./week { Week }

// One connection.
pub type SessionId = distinct Int

pub data Member {
  session: SessionId?,  // none while the player's connection is lost
  key: Text,            // the secret that lets them back in
  ready_since: MonotonicTime? = none,
  awaited_until: MonotonicTime? = none,  // set when the connection is lost
}

pub fn Member.is_ready(self) -> Bool { @ready_since is not none }

// Whether one of the members has this name, and this key.
pub fn is_owner(members: Map<Name, Member>, name: Name, key: Str) -> Bool {
  members.get(name) is some(member) and sha256.constant_time_eq(member.key, key)
}

// A shop whose owner has left a game has no member, and trades on by its rule.
pub data Room {
  game: Game,
  members: Map<Name, Member> = Map(),
  bots: List<Name> = [],
  deadline: MonotonicTime? = none,  // of the round, since a lobby has none
  last_week: Frozen<Week>? = none,
  timeline: Frozen<Timeline>? = none,
  runaways: List<Runaway> = [],  // those of the last week
  guesses: Guesses = Guesses(),
}

pub fn Room.sessions(self) -> List<SessionId> { @members.filter_map((_, member) => member.session) }

pub spec fn Room.has_someone_connected(self) -> Bool {
  any _, member in @members { member.session is not none }
}

pub fn Room.is_deserted(self) -> Bool {
  claim result != @has_someone_connected()

  @sessions().is_empty()
}

pub fn Room.clear_ready(edit self) {
  for _, edit member in @members { member.ready_since = none }
}

pub fn Room.add_bot(edit self, edit rng: Rng) -> Name fails Refusal {
  var number = 1
  while @game.has_shop("bot{number}") { number += 1 }
  name: Name = "bot{number}"
  @game.add_shop(name, bot.opening_rule(edit rng))
  @bots.push(name)
  name
}

// Trades for a week, and brings all that follows from it up to date.
pub fn Room.run_week(edit self, edit rng: Rng) {
  // A bot chooses for no shop but a bot's.
  claim before Game.choose(_, name, _) { (old @bots).has(name) }

  // The week's runaways are those of a timeline that ends with it, and keeps the game's first lots.
  claim @last_week is some(last) and @timeline is some(now) and match old @timeline {
    some(was) => now.boards == was.boards + last.boards[1..]
      and now.weeks == was.weeks + [last.shops()]
      and now.lots == was.lots
    none => now.boards == last.boards and now.weeks == [last.shops()]
  }

  claim @timeline is some(now) and @runaways == runaway.find(now.value)

  // Each player's guessed stocks are carried just once, by this week's trade.
  claim @last_week is some(last)
    and every own, _ in old @members { is_carried(old @guesses, @guesses, own, last.trade.stalls) }

  // A guessed stock that's right stays right, if the rival trades by the guessed order.
  claim every own, _ in old @members {
    every i, was in old @game.players {
      (rival, guess) = (@game.players[i].shop, (old @guesses).at(own, was.shop.name))
      if rival.name != own
          and guess.stock == was.shop.stock
          and guess.rule.order == rival.rule.order {
        @guesses.at(own, rival.name).stock == rival.stock
      }
    }
  }

  // A correction goes to every player, and a guess's clauses learn only what the report discloses.
  claim before Guesses.correct(_, guessers, _) { guessers == (old @members).keys() }
  claim @last_week is some(last)
    and learns_only_blame(old @guesses, @guesses, last.trade.stalls, @runaways)

  week = @game.run_week(edit rng)

  // A guess stops at 9999. That never cuts a right one short, as a game has at most 52 orders.
  prove every stall in week.trade.stalls { stall.shop.stock <= 52 * 99 }

  @play_bots(week, edit rng)
  @find_runaways(week, edit rng)
  @guesses.follow_week(@members.keys(), week.trade.stalls, @runaways)
  @last_week = Frozen.of(week)
}

// The bots choose their next changes as soon as they've seen the week.
fn Room.play_bots(edit self, week: Week, edit rng: Rng) {
  proved require @game.has_started

  // A choice waits for the next week, so no shop changes yet.
  claim @game.players.size == (old @game.players).size
    and every i, player in @game.players { player.shop == (old @game.players)[i].shop }

  for stall in week.trade.stalls {
    if not @bots.has(stall.shop.name) { continue }
    @game.choose(stall.shop.name, bot.next_change(stall, edit rng)) catch _ {
      panic("a bot's change is allowed")
    }
  }
}

// Adds the week to the timeline, and searches that.
fn Room.find_runaways(edit self, week: Week, edit rng: Rng) {
  timeline = match @timeline {
    some(past) => past.followed_by(week)
    none => Timeline(week, edit rng)
  }

  @runaways = runaway.find(timeline)
  @timeline = Frozen.of(timeline)
}
