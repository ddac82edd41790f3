import ./rule { Rule }
import ./testing/samples { ranks, timeline_of, week_of }
import ./trade { Shop }

// Two shops spiral, and the third keeps selling cheaply after it has run out.
fn squeezers() -> List<Shop> {
  [
    Shop { name: "ann", rule: Rule { watch: :dearest, adjust: :percent(100) } },
    Shop { name: "bob", rule: Rule { watch: :shop("ann"), adjust: :percent(50) } },
    Shop { name: "cy", rule: Rule { adjust: :cents(-1), cap: 3, order: 60 } },
  ]
}

fn squeeze() -> Week { week_of(squeezers()) }

test "the summary of a squeeze" {
  expect summary(squeeze(), runaway.find(timeline_of(squeezers()))) == """
    Prices             ann            bob     cy
    Opening          $2.00          $2.00  $2.00
    Mon             $18.00         $18.00  $3.00
    Tue            $162.00        $162.00  $3.00
    Wed          $1,458.00      $1,458.00  $3.00
    Thu         $13,122.00     $13,122.00  $3.00
    Fri        $118,098.00    $118,098.00  $3.00
    Sat      $1,000,000.00  $1,000,000.00  $3.00
    Sun      $1,000,000.00  $1,000,000.00  $3.00

    Trade  Sold  Bought in  Supplied  Paid to rivals  Paid by rivals           Profit
    ann       1          0        29           $0.00  $21,299,078.00   $21,299,063.40
    bob       1          0        29           $0.00   $8,192,479.00    $8,192,463.40
    cy      118         58         0  $29,491,557.00           $0.00  -$29,491,280.30

    RUNAWAY UP: ann's price went from $2.00 on Mon to $1,000,000.00 on Sat.
      Driven by the circle ann -> bob -> ann:
        ann charges the dearest rival's price +100%
        bob charges ann's price +50%
    """
}

test "the history has the opening prices and all 28 updates" {
  lines = history(squeeze()).lines().map(line => line.words().list().join(" "))
  expect lines.size == 30
  expect lines[1..3] == ["Opening $2.00 $2.00 $2.00", "Mon 1 $4.00 $3.00 $1.99"]
  expect lines[29] == "Sun 4 $1,000,000.00 $1,000,000.00 $3.00"
}

test "an owner's books show the wholesale bill and the stock that's left" {
  expect own_books(squeeze().trade.stalls[2])
    == "Your books: $349.90 from customers, and $73.20 to the wholesaler. Pencils left: 0."
}

test "clauses that a report words alike are disclosed alike" {
  point = runaway.Point { shop: "ann", update: 0, price: 2 }
  found = [
    Runaway {
      direction: :up,
      start: point,
      end: point,
      circles: [["ann"]],
      is_steady: true,
      is_slow: false,
    },
  ]
  watches = ranks + [:shop("dearest")]
  var adjustments = List<Adjustment>(), by_phrase = Map<Text, Disclosure?>()
  for percent in -50..=100 { adjustments.push(:percent(percent)) }
  for cents in -100..=100 { adjustments.push(:cents(cents)) }
  for watch in watches {
    for adjust in adjustments {
      shown = disclosure_of(Shop { name: "ann", rule: Rule { watch, adjust } }, found)
      expect shown is not none
      expect by_phrase.get_or_insert(wording.price_phrase(watch, adjust), shown) == shown
    }
  }
}
