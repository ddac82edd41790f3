// All of a game's prices so far, and the rules that set them. Its updates are numbered from the
// game's opening, so week 2 opens at the prices of update 28.
import random { Rng }
import ./name { Name }
import ./pricing { Listing }
import ./trade { Shop }
import ./week { Week, updates_per_week }

pub type Timeline {
  pub readonly boards: List<List<Listing>>,  // the opening prices, and then those after each update
  pub readonly weeks: List<List<Shop>>,      // the shops, with the rules that they had in each week
  // which rival a shop is said to follow, when several had that price
  pub readonly lots: List<Name>,
}

pub fn Timeline.new(first: Week, edit rng: Rng) -> Timeline {
  claim result.boards == first.boards and result.weeks == [first.shops()]

  // Every shop has a lot, since only those that do are searched for runaways.
  claim is_permutation(result.lots, first.shops().map(shop => shop.name))

  // The names are sorted so that the draw doesn't depend on the seating.
  names = first.shops().map(shop => shop.name).sorted()
  Timeline { boards: first.boards, weeks: [first.shops()], lots: week.draw_lots(names, edit rng) }
}

// The next week opens at this one's closing prices, so its first board is already here.
pub fn Timeline.followed_by(self, next: Week) -> Timeline {
  Timeline { boards: @boards + next.boards[1..], weeks: @weeks + [next.shops()], lots: @lots }
}

// The update whose prices the latest week opened at.
pub fn Timeline.opening(self) -> Int {
  claim result + 28 == 28 * @weeks.size

  (@weeks.size - 1) * updates_per_week
}

// How many weeks had ended before this update. The game's opening counts as part of its first week.
pub fn weeks_before(update: Int) -> Int { max(update - 1, 0) / updates_per_week }

expect [0, 1, 28, 29, 56, 57].map(weeks_before) == [0, 0, 0, 1, 1, 2]
