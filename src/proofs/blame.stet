// The terms in which the helpers of `runaway.find` state their claims. They carry the truth of a
// runaway from its trail to the links, and from those to the timeline.
part of runaway

spec fn has_step(trail: [Point], shop: Name, rival: Name) -> Bool {
  any t in 1..trail.size { trail[t - 1].shop == shop and trail[t].shop == rival }
}

// Whether the trail has a step from each of the path's shops to the next, and on to `last`.
spec fn leads_to(trail: [Point], path: [Step], last: Name) -> Bool {
  every k, step in path {
    has_step(trail, step.shop, if k == path.size - 1 { last } else { path[k + 1].shop })
  }
}

spec fn goes_round(trail: [Point], circle: [Name]) -> Bool {
  every i, shop in circle { has_step(trail, shop, next_in(circle, i)) }
}

spec fn is_along_trail(trail: [Point], runaway: Runaway) -> Bool {
  span = runaway.end.update - runaway.start.update
  0 <= span < trail.size
    and runaway.end == trail[0]
    and trail.has(runaway.start)
    and has_doubled(runaway.direction, runaway.start, runaway.end)
    and every circle in runaway.circles { goes_round(trail[..span + 1], circle) }
}

spec fn is_dated(link: Link, update: Int) -> Bool {
  link.point.update == update and if link.source is some(source) { source.update == update - 1 }
}

spec fn are_dated(links: [List<Link>]) -> Bool {
  every update, row in links {
    every link in row { is_dated(link, update) }
  }
}

spec fn has_link(links: [List<Link>], link: Link) -> Bool {
  0 <= link.point.update < links.size and links[link.point.update].has(link)
}

spec fn has_point(links: [List<Link>], point: Point) -> Bool {
  0 <= point.update < links.size and any link in links[point.update] { link.point == point }
}

spec fn is_linked(links: [List<Link>], shop: Name, rival: Name, update: Int) -> Bool {
  0 <= update < links.size and any link in links[update] {
    link.point.shop == shop and link.source is some(source) and source.shop == rival
  }
}

spec fn is_trail(links: [List<Link>], trail: [Point]) -> Bool {
  trail.size > 0
    and (every t, point in trail {
      has_point(links, point) and point.update == trail[0].update - t
    })
    and every t in 1..trail.size {
      is_linked(links, trail[t - 1].shop, trail[t].shop, trail[t - 1].update)
    }
}

spec fn is_along_links(
  links: [List<Link>],
  opening: Int,
  direction: Direction,
  runaway: Runaway,
) -> Bool {
  runaway.direction == direction
    and has_point(links, runaway.start)
    and has_point(links, runaway.end)
    and is_timely(runaway, opening)
    and (if runaway.is_slow {
      is_past_week_before_in_links(runaway.end, links, opening, direction)
    })
    and has_doubled(runaway.direction, runaway.start, runaway.end)
    and every circle in runaway.circles {
      every i, shop in circle {
        any update in runaway.start.update + 1..=runaway.end.update {
          is_linked(links, shop, next_in(circle, i), update)
        }
      }
    }
}

// The same condition as `is_past_week_before_on_boards`, for the week that closed at `opening`.
spec fn is_past_week_before_in_links(
  end: Point,
  links: [List<Link>],
  opening: Int,
  direction: Direction,
) -> Bool {
  every update, row in links {
    every link in row {
      if opening - 28 < update <= opening and link.point.shop == end.shop {
        if direction is :up { end.price > link.point.price } else { end.price < link.point.price }
      }
    }
  }
}

// Whether the latest price has doubled, or halved, within the week. Or else whether it has since an
// earlier week, and is further that way than its shop went in the week before.
spec fn has_run_away(
  trail: [Point],
  links: [List<Link>],
  opening: Int,
  direction: Direction,
) -> Bool {
  any point in trail {
    has_doubled(direction, point, trail[0])
      and (point.update >= opening
        or is_past_week_before_in_links(trail[0], links, opening, direction))
  }
}

spec fn is_calm(row: [Link], links: [List<Link>], opening: Int, direction: Direction) -> Bool {
  every link in row {
    if trail_behind(link, links) returns trail {
      not has_run_away(trail, links, opening, direction)
    }
  }
}

// Whether it's told, or else has no blame to add. A steady one within a week adds none only if all
// its circles are named, and any other if one of its circles' shops is blamed.
spec fn is_accounted_for(runaway: Runaway, told: [Runaway]) -> Bool {
  told.has(runaway)
    or if runaway.is_steady and not runaway.is_slow {
      every circle in runaway.circles {
        any other in told { other.circles.has(circle) }
      }
    } else {
      any other in told {
        any named in other.circles {
          any shop in named {
            any circle in runaway.circles { circle.has(shop) }
          }
        }
      }
    }
}

// Whether every runaway that ends at one of these prices is among those found.
spec fn is_collected(
  row: [Link],
  links: [List<Link>],
  opening: Int,
  direction: Direction,
  found: [Runaway],
) -> Bool {
  every link in row {
    if runaways_ending_at(link, links, opening, direction) returns ended {
      every runaway in ended { found.has(runaway) }
    }
  }
}

proof fn trails_follow_links(links: [List<Link>], opening: Int, trail: [Point], runaway: Runaway) {
  require is_trail(links, trail), is_along_trail(trail, runaway), is_timely(runaway, opening)
  require not runaway.is_slow

  claim is_along_links(links, opening, runaway.direction, runaway)
}

spec fn is_true_link(timeline: Timeline, direction: Direction, link: Link) -> Bool {
  is_on_board(timeline, link.point)
    and if link.source is some(source) {
      took_price(timeline, direction, link.point.shop, source.shop, link.point.update)
    }
}

spec fn are_true_of(timeline: Timeline, direction: Direction, links: [List<Link>]) -> Bool {
  every row in links {
    every link in row { is_true_link(timeline, direction, link) }
  }
}
