// Events, which are logical combinations of named things that may happen.

import ./fraction { Fraction }
import ./names
import ./rational { Rational }

// One way that things could turn out: the names of what happens. Nothing else does.
pub type World = Set<Text>

pub type Event =
  | named(Text)
  | opposite(Event)
  | all_of(List<Event>)
  | any_of(List<Event>)
  | at_least(Size, List<Event>)
  | at_most(Size, List<Event>)
  | exactly(Size, List<Event>)
  // The limit is boxed, or every event would be twice the size. `total_is` builds this case.
  | total(List<Amount>, Comparison, Box<Fraction>)

// A value that's added to a total in the worlds where its event happens.
pub data Amount { value: Fraction, event: Event }

// How a total has to compare with its limit. The orders are those that `Fraction.compare` returns.
pub table Comparison | symbol: Str | least_order: Int | greatest_order: Int {
  at_least           | ">="        | 0                | 1
  at_most            | "<="        | -1               | 0
  above              | ">"         | 1                | 1
  below              | "<"         | -1               | -1
  exactly            | "="         | 0                | 0
}

internal fn Comparison.allows(self, order: Int) -> Bool { @least_order <= order <= @greatest_order }

pub fn Event.always() -> Event { :all_of([]) }

// Happens in the worlds where the amounts' total compares with the limit in this way.
pub fn Event.total_is(
  take amounts: List<Amount>,
  comparison: Comparison,
  take limit: Fraction,
) -> Event {
  :total(amounts, comparison, Box.of(limit))
}

// What an event means. Every claim about a probability is in terms of this.
pub spec fn happens(event: Event, world: World) -> Bool {
  match event {
    :named(name) => world.has(name)
    :opposite(inner) => not happens(inner, world)
    :all_of(parts) => parts.count(part => happens(part, world)) == parts.size
    :any_of(parts) => parts.count(part => happens(part, world)) >= 1
    :at_least(count, parts) => parts.count(part => happens(part, world)) >= count
    :at_most(count, parts) => parts.count(part => happens(part, world)) <= count
    :exactly(count, parts) => parts.count(part => happens(part, world)) == count
    :total(amounts, comparison, limit) =>
      compares(total_of(amounts, world), comparison, limit.value())
  }
}

// The sum of the amounts whose events happen. An amount that's left out still brings its
// denominator, so that's the same in every world.
pub spec fn total_of(amounts: [Amount], world: World) -> Rational {
  claim result.denominator == denominator_of(amounts)

  if amounts.size == 0 { return Rational { numerator: 0 } }
  last = amounts[amounts.size - 1]
  total_of(amounts[..amounts.size - 1], world).plus(Rational {
    numerator: if happens(last.event, world) { last.value.numerator.value() } else { 0 },
    denominator: last.value.denominator.value(),
  })
}

pub spec fn denominator_of(amounts: [Amount]) -> Int {
  claim result > 0

  last = amounts.last() else return 1
  denominator_of(amounts[..amounts.size - 1]) * last.value.denominator.value()
}

// A total can be added up in whole numbers, with each amount times the same unit.
internal proof fn one_more_amount(
  amounts: [Amount],
  done: Int,
  sum: Int,
  whole: Int,
  unit: Int,
  world: World,
) {
  require 0 <= done < amounts.size, unit > 0
  require total_of(amounts[..done], world).is_worth(Rational { numerator: sum, denominator: unit })
  require amounts[done].value.value().is_worth(Rational { numerator: whole, denominator: unit })
  claim total_of(amounts[..done + 1], world).is_worth(Rational {
    numerator: sum + if happens(amounts[done].event, world) { whole } else { 0 },
    denominator: unit,
  })
}

pub spec fn compares(total: Rational, comparison: Comparison, limit: Rational) -> Bool {
  match comparison {
    :at_least => limit.is_at_most(total)
    :at_most => total.is_at_most(limit)
    :above => not total.is_at_most(limit)
    :below => not limit.is_at_most(total)
    :exactly => total.is_worth(limit)
  }
}

// The name is written somewhere in the event, whether or not it makes any difference there.
pub spec fn mentions(event: Event, name: Text) -> Bool {
  match event {
    :named(own) => own == name
    :opposite(inner) => mentions(inner, name)
    :all_of(parts)
      | :any_of(parts)
      | :at_least(_, parts)
      | :at_most(_, parts)
      | :exactly(_, parts) => parts.any(part => mentions(part, name))
    :total(amounts, _, _) => amounts.any(amount => mentions(amount.event, name))
  }
}

pub fn Event.happens_in(self, world: World) -> Bool {
  claim result == happens(self, world)

  match self {
    :named(name) => world.has(name)
    :opposite(inner) => not inner.happens_in(world)
    :all_of(parts) => count_happening(parts, world) == parts.size
    :any_of(parts) => count_happening(parts, world) >= 1
    :at_least(count, parts) => count_happening(parts, world) >= count
    :at_most(count, parts) => count_happening(parts, world) <= count
    :exactly(count, parts) => count_happening(parts, world) == count
    :total(amounts, comparison, limit) => comparison.allows(total_in(amounts, world).compare(limit))
  }
}

pub fn total_in(amounts: [Amount], world: World) -> Fraction {
  claim result.value().is_worth(total_of(amounts, world))

  var total = Fraction(0)
  for done, amount in amounts {
    invariant total.value().is_worth(total_of(amounts[..done], world))

    spec before = total_of(amounts[..done], world)
    spec exact = total.value().plus(amount.value.value())
    proof rational.plus_keeps_worth(
      total.value(),
      before,
      amount.value.value(),
      amount.value.value(),
    )
    if amount.event.happens_in(world) {
      total = total.add(amount.value)
      proof rational.worth_chains(total.value(), exact, total_of(amounts[..done + 1], world))
    }
  }

  total
}

fn count_happening(parts: [Event], world: World) -> Int {
  claim result == parts.count(part => happens(part, world))

  var count = 0
  for part in parts {
    if part.happens_in(world) { count += 1 }
  }

  count
}

// Returns each name in the event once, in the order in which they first appear.
internal fn Event.names(self) -> List<Text> {
  claim every name: Text { result.has(name) == mentions(self, name) }
  claim every at, name in result { not result[..at].has(name) }

  var found = Set<Text>()
  @add_names(edit found)
  found.keys()
}

internal fn Event.add_names(self, edit found: Set<Text>) {
  claim every name: Text {
    found.has(name) == ((old found).has(name) or mentions(self, name))
  }

  match self {
    :named(name) => found.add(name)
    :opposite(inner) => inner.add_names(edit found)
    :all_of(parts)
        | :any_of(parts)
        | :at_least(_, parts)
        | :at_most(_, parts)
        | :exactly(_, parts) => {
      for part in parts { part.add_names(edit found) }
    }
    :total(amounts, _, _) => {
      for amount in amounts { amount.event.add_names(edit found) }
    }
  }
}

// Returns each name in the event, with a count of the places where it helps the event to happen,
// less those where it hinders it. That only guides the solver, so `exactly` may count as helping.
internal fn Event.leanings(self) -> Map<Text, Int> {
  claim every name: Text { result.has(name) == mentions(self, name) }

  var leanings = Map<Text, Int>()
  @add_leanings(edit leanings, 1)
  leanings
}

fn Event.add_leanings(self, edit leanings: Map<Text, Int>, sign: Int) {
  claim every name: Text {
    leanings.has(name) == ((old leanings).has(name) or mentions(self, name))
  }

  match self {
    :named(name) => leanings.get_or_insert(name, 0) += sign
    :opposite(inner) => inner.add_leanings(edit leanings, -sign)
    :all_of(parts) | :any_of(parts) | :at_least(_, parts) | :exactly(_, parts) => {
      for part in parts { part.add_leanings(edit leanings, sign) }
    }
    :at_most(_, parts) => {
      for part in parts { part.add_leanings(edit leanings, -sign) }
    }
    :total(amounts, comparison, _) => {
      if_positive = if comparison.allows(-1) { -sign } else { sign }
      for amount in amounts {
        amount.event.add_leanings(edit leanings, if_positive * amount.value.numerator.sign())
      }
    }
  }
}

// Prints an event in the notation that the package reads.
Event is Shown {
  fn text(self) -> Text {
    match self {
      :named(name) => names.written(name)
      :opposite(inner) => "not {operand_text(inner)}"
      :all_of([]) => "always"
      :any_of([]) => "never"
      :all_of(parts) => parts.map(operand_text).join(" and ")
      :any_of(parts) => parts.map(operand_text).join(" or ")
      :at_least(count, parts) => "at least {count} of ({list_text(parts)})"
      :at_most(count, parts) => "at most {count} of ({list_text(parts)})"
      :exactly(count, parts) => "exactly {count} of ({list_text(parts)})"
      :total(amounts, comparison, limit) =>
        "total({amounts_text(amounts)}) {comparison.symbol} {limit}"
    }
  }
}

Amount is Shown {
  fn text(self) -> Text { "{@value} if {@event}" }
}

internal fn amounts_text(amounts: [Amount]) -> Text { amounts.map(amount => "{amount}").join(", ") }

fn operand_text(event: Event) -> Text {
  if event is :all_of([_, ..]) | :any_of([_, ..]) { "({event})" } else { "{event}" }
}

fn list_text(parts: [Event]) -> Text { parts.map(part => "{part}").join(", ") }
