// Reads the lines that players type.
import ./guess { Revision, Stock }
import ./money { Price, Usd }
import ./name { Name }
import ./refusal { Refusal }
import ./rule { Adjustment, Cents, Clause, Floor, Order, Percent, Watch, WhenEmpty }

const default_market = "main"

pub type Command =
  | help
  | about
  | join(name: Name, market: Name)
  | resume(market: Name, name: Name, key: Text)
  | add_bot
  | choose(Clause)
  | undo
  | rule
  | guess(rival: Name, revision: Revision)
  | guesses
  | trial(Clause?)
  | ready
  | status
  | history
  | leave
  | quit

pub fn parse(line: Str) -> Command fails Refusal {
  lowered = line.lower_ascii()
  words = lowered.words().list()
  match words {
    ["help"] => :help
    ["about"] => :about
    ["join", name] => :join(parse_name(name), parse_name(default_market))
    ["join", name, market] => :join(parse_name(name), parse_name(market))
    ["resume", market, name, key] => :resume(parse_name(market), parse_name(name), key)
    ["bot"] => :add_bot
    ["undo"] => :undo
    ["rule"] => :rule
    ["guess", ..] => parse_guess(words[1..])
    ["guesses"] => :guesses
    ["try"] => :trial(none)
    ["try", ..] => :trial(parse_clause(words[1..]) else fail Refusal.bad_trial)
    ["ready"] => :ready
    ["status"] => :status
    ["history"] => :history
    ["leave"] => :leave
    ["quit"] => :quit
    else => :choose(parse_clause(words) else fail Refusal.unknown_command)
  }
}

fn parse_name(word: Str) -> Name fails Refusal { Name.of(word) else fail Refusal.bad_name }

fn parse_guess(words: [Str]) -> Command fails Refusal {
  [name, keyword, ..] = words else fail Refusal.bad_guess
  revision: Revision = if keyword == "stock" {
    :stock(parse_stock(words[2..].join(" ")) else fail Refusal.bad_stock)
  } else {
    :clause(parse_clause(words[1..]) else fail Refusal.bad_guess)
  }

  :guess(Name.of(name) else fail Refusal.no_such_rival, revision)
}

// Returns none if the first word isn't a clause's.
fn parse_clause(words: [Str]) -> Clause? fails Refusal {
  keyword = try words.first()
  value = words[1..].join(" ")
  match keyword {
    "watch" => :watch(parse_watch(value) else fail Refusal.bad_watch)
    "adjust" => :adjust(parse_adjustment(value) else fail Refusal.bad_adjustment)
    "floor" => :floor(parse_floor(value) else fail Refusal.bad_floor)
    "cap" => :cap(parse_price(value) else fail Refusal.bad_cap)
    "order" => :order(parse_order(value) else fail Refusal.bad_order)
    "empty" => :empty(WhenEmpty.from_name(value) else fail Refusal.bad_empty)
    else => none
  }
}

fn parse_watch(text: Str) -> Watch? {
  match text {
    "cheapest" => :cheapest
    "second cheapest" => :second_cheapest
    "second dearest" => :second_dearest
    "dearest" => :dearest
    else => :shop(try Name.of(try text.strip_prefix("shop ")))
  }
}

fn parse_adjustment(text: Str) -> Adjustment? {
  if text.strip_suffix("%") is some(number) { return :percent(try Percent.of(try number.to_int())) }
  :cents(try Cents.of(try (try text.strip_suffix("c")).to_int()))
}

// Takes dollars as they're printed, or without the sign, the commas or the cents. A comma has to
// mark thousands, so that 2,50 isn't taken for $250.
fn parse_price(text: Str) -> Price? {
  number = text.trim_prefix("$")
  whole = number.cut('.').0
  if whole.has(',') and whole != (try whole.replace(",", "").to_int()).with_commas() { return none }
  Price.of(try Usd.read(whole.replace(",", "") + number[whole.size..]))
}

fn parse_floor(text: Str) -> Floor? { Floor.of(try parse_price(text)) }

fn parse_order(text: Str) -> Order? { Order.of(try text.to_int()) }

fn parse_stock(text: Str) -> Stock? { Stock.of(try text.to_int()) }
