// A shop's rule, which is six clauses, and the price that it asks for.
import ./money { Price, Usd }
import ./name { Name }

// Whose price the shop starts from. A rank is among its rivals, so never the shop itself.
pub type Watch = cheapest | second_cheapest | second_dearest | dearest | shop(Name)

pub type Percent = Int where -50 <= it <= 100
pub type Cents = Int where -100 <= it <= 100
pub type Adjustment = percent(Percent) | cents(Cents)

// A floor is kept low, so that only a spiral can carry prices to the ceiling.
pub type Floor = Usd where 0.01 <= it <= 5

pub type Order = Int where 0 <= it <= 99
pub type WhenEmpty = sell | close

pub data Rule {
  watch: Watch = :cheapest,
  adjust: Adjustment = :percent(0),
  floor: Floor = 0.5,
  cap: Price = 1_000_000,
  order: Order = 30,  // pencils bought wholesale each Monday
  empty: WhenEmpty = :sell,
} where floor <= cap

pub type Clause =
  | watch(Watch)
  | adjust(Adjustment)
  | floor(Floor)
  | cap(Price)
  | order(Order)
  | empty(WhenEmpty)

pub spec fn clauses_changed(a: Rule, b: Rule) -> Int {
  Int(a.watch != b.watch)
    + Int(a.adjust != b.adjust)
    + Int(a.floor != b.floor)
    + Int(a.cap != b.cap)
    + Int(a.order != b.order)
    + Int(a.empty != b.empty)
}

spec fn has_clause(rule: Rule, clause: Clause) -> Bool {
  match clause {
    :watch(watch) => rule.watch == watch
    :adjust(adjust) => rule.adjust == adjust
    :floor(floor) => rule.floor == floor
    :cap(cap) => rule.cap == cap
    :order(order) => rule.order == order
    :empty(empty) => rule.empty == empty
  }
}

// Whether `after` has the clause, and is otherwise the same as `before`.
pub spec fn is_amendment(before: Rule, clause: Clause, after: Rule) -> Bool {
  has_clause(after, clause)
    and clauses_changed(before, after) == Int(not has_clause(before, clause))
}

pub spec fn puts_floor_above_cap(rule: Rule, clause: Clause) -> Bool {
  (clause is :floor(floor) and floor > rule.cap) or (clause is :cap(cap) and rule.floor > cap)
}

pub fn Rule.amended(self, clause: Clause) -> Rule? {
  claim (result is none) == puts_floor_above_cap(self, clause)
  claim if result is some(rule) { is_amendment(self, clause, rule) }

  match clause {
    :watch(watch) => Rule { ..self, watch }
    :adjust(adjust) => Rule { ..self, adjust }
    :floor(floor) => if floor <= @cap { Rule { ..self, floor } } else { none }
    :cap(cap) => if @floor <= cap { Rule { ..self, cap } } else { none }
    :order(order) => Rule { ..self, order }
    :empty(empty) => Rule { ..self, empty }
  }
}

// The watched price after the adjustment, in cents, before the floor and the cap.
pub fn Adjustment.apply(self, watched: Price) -> Int {
  // A percentage goes to the nearest cent, and half a cent goes up.
  claim if self is :percent(percent) { -50 < result * 100 - watched.units * (100 + percent) <= 50 }
  claim if self is :cents(cents) { result == watched.units + cents }

  match self {
    :percent(percent) => (watched.units * (100 + percent) + 50) / 100
    :cents(cents) => watched.units + cents
  }
}

pub fn Rule.price_after(self, watched: Price) -> Price {
  // Nobody gives pencils away, passes the announced ceiling or breaks their own limits.
  claim 1 <= result.units <= 100_000_000 and @floor <= result <= @cap
  claim result.units == min(max(@adjust.apply(watched), @floor.units), @cap.units)
  claim never panics

  Usd.units(@adjust.apply(watched).clamp(@floor.units, @cap.units))
}
