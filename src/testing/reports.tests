// Picks figures and passages out of what a player is sent.

// How a guess is shown until something alters it.
pub const first_guess =
  "watch cheapest; adjust +0%; floor $0.50; cap $1,000,000.00; order 30; empty sell; stock 0"

// The cells of a report's first row with this label.
pub fn row(report: Str, label: Str) -> List<Text> {
  line = report.lines().first_where(each => each.starts_with("{label}  ")) else panic("no such row")
  line.words().map(word => "{word}")[1..].list()
}

// A shop's row of the trade table begins with these counts of pencils.
pub data Pencils { sold: Int, bought_in: Int, supplied: Int }

pub fn pencils(report: Str, shop: Str) -> Pencils {
  counts = row(report, shop)[..3].map(cell => number(cell))
  Pencils { sold: counts[0], bought_in: counts[1], supplied: counts[2] }
}

// The stock in the player's own books.
pub fn pencils_left(report: Str) -> Int { numbers_after(report, "Pencils left: ")[0] }

// The stock of each guess that's shown.
pub fn guessed_stocks(entries: Str) -> List<Int> { numbers_after(entries, "; stock ") }

fn numbers_after(text: Str, label: Str) -> List<Int> {
  text.lines().filter_map(line => line.cut_text(label).1.map(rest => number(rest.trim_suffix("."))))
}

fn number(digits: Str) -> Int { digits.to_int() else panic("it's a number") }

pub fn price_table(report: Str) -> Text {
  (report.cut_text("===\n").1 else panic("it has a heading")).cut_text("\n\n").0
}

pub fn runaways_in(seen: Str) -> Text {
  seen.split_text("\n\n").get(3) else panic("it has four parts")
}
