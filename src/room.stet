// A market as the server keeps it: its game, and the people who are playing it.
import random { Rng }
import sha256
import ./bot
import ./game { Game }
import ./guess { Guess, Revision }
import ./name { Name }
import ./refusal { Refusal }
import ./report { Disclosure }
import ./rule { Rule, is_amendment }
import ./runaway { Runaway }
import ./timeline { Timeline }
import ./trade { Stall }
import ./week { Week }

// One connection.
pub type SessionId = distinct Int

pub data Member {
  session: SessionId?,  // none while the player's connection is lost
  key: Text,            // the secret that lets them back in
  ready_since: MonotonicTime? = none,
  awaited_until: MonotonicTime? = none,  // set when the connection is lost
}

pub fn Member.is_ready(self) -> Bool { @ready_since is not none }

fn Member.is_awaited(self, now: MonotonicTime) -> Bool {
  not @is_ready() and (@session is not none or (@awaited_until is some(end) and now < end))
}

pub fn Member.has_key(self, key: Str) -> Bool { sha256.constant_time_eq(@key, key) }

// A shop whose owner has left a game has no member, and trades on by its rule.
pub data Room {
  game: Game,
  members: Map<Name, Member> = Map(),
  bots: List<Name> = [],
  deadline: MonotonicTime? = none,  // of the round, since a lobby has none
  last_week: Frozen<Week>? = none,
  timeline: Frozen<Timeline>? = none,
  runaways: List<Runaway> = [],               // those of the last week
  guesses: Map<(Name, Name), Guess> = Map(),  // by the player who guesses, and then the rival
}

pub fn Room.sessions(self) -> List<SessionId> { @members.filter_map((_, member) => member.session) }

pub spec fn Room.has_someone_connected(self) -> Bool {
  any _, member in @members { member.session is not none }
}

pub fn Room.is_deserted(self) -> Bool {
  claim result != @has_someone_connected()

  @sessions().is_empty()
}

pub fn Room.awaited(self, now: MonotonicTime) -> List<Name> {
  @members.filter_map((name, member) => if member.is_awaited(now) { name } else { none })
}

// Whether each player is ready, or is cut off and has been waited for long enough.
pub spec fn Room.overrules_nobody(self, now: MonotonicTime) -> Bool {
  every _, member in @members {
    member.is_ready()
      or (member.session is none and if member.awaited_until is some(end) { now >= end })
  }
}

// A deserted game goes at the clock's pace, so that its players have time to come back.
pub fn Room.is_everyone_ready(self, now: MonotonicTime) -> Bool {
  claim result == (@has_someone_connected() and @overrules_nobody(now))

  not @is_deserted() and @awaited(now).is_empty()
}

pub fn Room.is_late(self, now: MonotonicTime) -> Bool { @deadline is some(end) and now >= end }

// Whether this is a lobby in which the player isn't ready, and another has been since `then`.
pub fn Room.is_held_up_by(self, name: Name, then: MonotonicTime) -> Bool {
  not @game.has_started
    and @members.get(name) is some(member)
    and not member.is_ready()
    and @members.any((_, other) => other.ready_since is some(since) and since <= then)
}

pub fn Room.open_round(edit self, deadline: MonotonicTime) {
  @deadline = deadline
  @clear_ready()
}

pub fn Room.clear_ready(edit self) {
  for _, edit member in @members { member.ready_since = none }
}

pub fn Room.add_bot(edit self, edit rng: Rng) -> Name fails Refusal {
  var number = 1
  while @game.has_shop("bot{number}") { number += 1 }
  name: Name = "bot{number}"
  @game.add_shop(name, bot.opening_rule(edit rng))
  @bots.push(name)
  name
}

pub fn Room.guess_at(self, own: Name, rival: Name) -> Guess {
  claim result == (@guesses.get((own, rival)) else Guess { rule: Rule {}, stock: 0 })

  @guesses.get((own, rival)) else Guess {}
}

pub fn Room.revise_guess(edit self, own: Name, rival: Name, revision: Revision) fails Refusal {
  // Nothing changes but that player's guess at that rival.
  claim identical(self, Room { ..old self, guesses: @guesses })
  claim every pair: (Name, Name) {
    if pair != (own, rival) or fails { @guesses.get(pair) == (old @guesses).get(pair) }
  }

  // It gets what was typed, and keeps the rest.
  claim if succeeds {
    (before, after) = ((old self).guess_at(own, rival), @guess_at(own, rival))
    match revision {
      :clause(clause) =>
        is_amendment(before.rule, clause, after.rule) and after.stock == before.stock
      :stock(stock) => after == Guess { ..before, stock }
    }
  }

  if not @game.is_rival(own, rival) { fail Refusal.no_such_rival }
  was = @guess_at(own, rival)
  @guesses[(own, rival)] = match revision {
    :clause(clause) => Guess { ..was, rule: @game.amended_rule(rival, was.rule, clause) }
    :stock(stock) => Guess { ..was, stock }
  }
}

// Carries each of the player's guessed stocks through the week.
fn Room.carry_guesses(edit self, own: Name, stalls: [Stall]) {
  proved require every i, a in stalls {
    every j, b in stalls { i == j or a.shop.name != b.shop.name }
  }

  claim identical(self, Room { ..old self, guesses: @guesses })
  claim is_carried(old self, self, own, stalls)

  // No clause changes, and nor does anyone else's guess.
  claim every pair: (Name, Name) {
    (before, after) = ((old @guesses).get(pair), @guesses.get(pair))
    if pair.0 == own {
      (after else Guess {}).rule == (before else Guess {}).rule
    } else {
      after == before
    }
  }

  for done, Stall { shop, books } in stalls {
    invariant is_carried(old self, self, own, stalls[..done])
    invariant every pair: (Name, Name) {
      if pair.0 != own or stalls[..done].all(each => each.shop.name != pair.1) {
        @guesses.get(pair) == (old @guesses).get(pair)
      }
    }

    if shop.name == own { continue }
    @guesses[(own, shop.name)] = @guess_at(own, shop.name).carried(books)
  }
}

// Whether the player's guessed stock for each of these rivals has been carried through one week.
spec fn is_carried(was: Room, now: Room, own: Name, stalls: [Stall]) -> Bool {
  every stall in stalls {
    before = was.guesses.get((own, stall.shop.name)) else Guess {}
    after = now.guesses.get((own, stall.shop.name)) else Guess {}
    if stall.shop.name != own and before.carried(stall.books) returns carried {
      after.stock == carried.stock
    }
  }
}

// Every rival of a blamed shop takes what the report shows into their guess, connected or not.
fn Room.correct_guesses(edit self, shown: Disclosure) {
  claim identical(self, Room { ..old self, guesses: @guesses })
  claim is_corrected(old self, self, shown, @members.keys())

  guessers = @members.keys()
  for done, own in guessers {
    invariant is_corrected(old self, self, shown, guessers[..done])

    if own == shown.name { continue }
    was = @guess_at(own, shown.name)
    rule = Rule { ..was.rule, watch: shown.watch, adjust: shown.adjust }
    @guesses[(own, shown.name)] = Guess { ..was, rule }
  }
}

// Whether these players' guesses at the shop have its two clauses, and no guess is otherwise
// altered.
spec fn is_corrected(was: Room, now: Room, shown: Disclosure, guessers: [Name]) -> Bool {
  every own: Name {
    every rival: Name {
      before = was.guesses.get((own, rival)) else Guess {}
      after = now.guesses.get((own, rival)) else Guess {}
      if rival == shown.name and own != rival and guessers.has(own) {
        after.stock == before.stock
          and after.rule == Rule { ..before.rule, watch: shown.watch, adjust: shown.adjust }
      } else {
        after == before
      }
    }
  }
}

// The bots choose their next changes as soon as they've seen the week.
pub fn Room.run_week(edit self, edit rng: Rng) {
  // A bot chooses for no shop but a bot's.
  claim before Game.choose(_, name, _) { (old @bots).has(name) }

  // The week's runaways are those of a timeline that ends with it, and keeps the game's first lots.
  claim @last_week is some(last) and @timeline is some(now) and match old @timeline {
    some(was) => now.boards == was.boards + last.boards[1..]
      and now.weeks == was.weeks + [last.shops()]
      and now.lots == was.lots
    none => now.boards == last.boards and now.weeks == [last.shops()]
  }

  claim @timeline is some(now) and @runaways == runaway.find(now.value)

  // Each player's guessed stocks are carried just once, by this week's trade.
  claim @last_week is some(last)
    and every own, _ in old @members { is_carried(old self, self, own, last.trade.stalls) }

  // A guessed stock that's right stays right, if the rival trades by the guessed order.
  claim every own, _ in old @members {
    every i, was in old @game.players {
      (rival, guess) = (@game.players[i].shop, (old self).guess_at(own, was.shop.name))
      if rival.name != own
          and guess.stock == was.shop.stock
          and guess.rule.order == rival.rule.order {
        @guess_at(own, rival.name).stock == rival.stock
      }
    }
  }

  // A guess's clauses learn only what the week's report discloses.
  claim before Room.correct_guesses(room, shown) {
    room.last_week is some(last) and any stall in last.trade.stalls {
      report.disclosure_of(stall.shop, room.runaways) == shown
    }
  }

  week = @game.run_week(edit rng)
  prove every i, was in old @game.players {
    Stall { shop, books } = week.trade.stalls[i]
    shop.name == was.shop.name
      and shop.stock <= 9999
      and shop.stock + books.shipped == was.shop.stock + shop.rule.order
      and (books.bought_in == 0 or shop.stock == 0)
  }

  for stall in week.trade.stalls {
    invariant @game.has_started and @game.players.size == (old @game.players).size
    invariant every i, player in @game.players { player.shop == week.trade.stalls[i].shop }

    if not @bots.has(stall.shop.name) { continue }
    @game.choose(stall.shop.name, bot.next_change(stall, edit rng)) catch _ {
      panic("a bot's change is allowed")
    }
  }

  timeline = match @timeline {
    some(past) => past.followed_by(week)
    none => Timeline(week, edit rng)
  }

  @runaways = runaway.find(timeline)
  @timeline = Frozen.of(timeline)
  guessers = @members.keys()
  for done, own in guessers {
    invariant every each in guessers[..done] { is_carried(old self, self, each, week.trade.stalls) }

    invariant every pair: (Name, Name) {
      if not guessers[..done].has(pair.0) { @guesses.get(pair) == (old @guesses).get(pair) }
    }

    prove not guessers[..done].has(own)
    @carry_guesses(own, week.trade.stalls)
    prove is_carried(old self, self, own, week.trade.stalls)
    prove every each in guessers[..done] { is_carried(old self, self, each, week.trade.stalls) }
  }

  shops = week.shops()
  @last_week = Frozen.of(week)
  spec carried = self
  for shop in shops {
    invariant every own: Name {
      every rival: Name {
        (@guesses.get((own, rival)) else Guess {}).stock
          == (carried.guesses.get((own, rival)) else Guess {}).stock
      }
    }

    if report.disclosure_of(shop, @runaways) is some(shown) { @correct_guesses(shown) }
  }
}
