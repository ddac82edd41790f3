// Reads the lines that players type.
import ./name { Name }
import ./refusal { Refusal }

const default_market = "main"

pub type Command = join(name: Name, market: Name) | leave | quit

pub fn parse(line: Str) -> Command fails Refusal {
  lowered = line.lower_ascii()
  match lowered.words().list() {
    ["join", name] => :join(parse_name(name), parse_name(default_market))
    ["join", name, market] => :join(parse_name(name), parse_name(market))
    ["leave"] => :leave
    ["quit"] => :quit
    else => fail Refusal.unknown_command
  }
}

fn parse_name(word: Str) -> Name fails Refusal { Name.of(word) else fail Refusal.bad_name }

expect parse("  JOIN Ann ") == :join("ann", "main")
expect parse("join ann soho") == :join("ann", "soho")
expect parse("join ann!") fails :bad_name
expect parse(each("join", "leave now", "dance")) fails :unknown_command
