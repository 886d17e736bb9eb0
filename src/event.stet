// Events, which are logical combinations of named things that may happen.

import ./names

// One way that things could turn out: the names of what happens. Nothing else does.
pub type World = Set<Text>

pub type Event =
  | named(Text)
  | opposite(Event)
  | all_of(List<Event>)
  | any_of(List<Event>)
  | at_least(Size, List<Event>)
  | at_most(Size, List<Event>)
  | exactly(Size, List<Event>)

pub fn Event.always() -> Event { :all_of([]) }

// What an event means. Every claim about a probability is in terms of this.
pub spec fn happens(event: Event, world: World) -> Bool {
  match event {
    :named(name) => world.has(name)
    :opposite(inner) => not happens(inner, world)
    :all_of(parts) => parts.count(part => happens(part, world)) == parts.size
    :any_of(parts) => parts.count(part => happens(part, world)) >= 1
    :at_least(count, parts) => parts.count(part => happens(part, world)) >= count
    :at_most(count, parts) => parts.count(part => happens(part, world)) <= count
    :exactly(count, parts) => parts.count(part => happens(part, world)) == count
  }
}

// The name is written somewhere in the event, whether or not it makes any difference there.
pub spec fn mentions(event: Event, name: Text) -> Bool {
  match event {
    :named(own) => own == name
    :opposite(inner) => mentions(inner, name)
    :all_of(parts)
      | :any_of(parts)
      | :at_least(_, parts)
      | :at_most(_, parts)
      | :exactly(_, parts) => parts.any(part => mentions(part, name))
  }
}

pub fn Event.happens_in(self, world: World) -> Bool {
  claim result == happens(self, world)

  match self {
    :named(name) => world.has(name)
    :opposite(inner) => not inner.happens_in(world)
    :all_of(parts) => count_happening(parts, world) == parts.size
    :any_of(parts) => count_happening(parts, world) >= 1
    :at_least(count, parts) => count_happening(parts, world) >= count
    :at_most(count, parts) => count_happening(parts, world) <= count
    :exactly(count, parts) => count_happening(parts, world) == count
  }
}

fn count_happening(parts: [Event], world: World) -> Int {
  claim result == parts.count(part => happens(part, world))

  var count = 0
  for part in parts {
    if part.happens_in(world) { count += 1 }
  }

  count
}

// Returns each name in the event, with a count of the places where it helps the event to happen,
// less those where it hinders it. That only guides the solver, so `exactly` may count as helping.
internal fn Event.leanings(self) -> Map<Text, Int> {
  claim every name: Text { result.has(name) == mentions(self, name) }

  var leanings = Map<Text, Int>()
  @add_leanings(edit leanings, 1)
  leanings
}

fn Event.add_leanings(self, edit leanings: Map<Text, Int>, sign: Int) {
  claim every name: Text {
    leanings.has(name) == ((old leanings).has(name) or mentions(self, name))
  }

  match self {
    :named(name) => leanings.get_or_insert(name, 0) += sign
    :opposite(inner) => inner.add_leanings(edit leanings, -sign)
    :all_of(parts) | :any_of(parts) | :at_least(_, parts) | :exactly(_, parts) => {
      for part in parts { part.add_leanings(edit leanings, sign) }
    }
    :at_most(_, parts) => {
      for part in parts { part.add_leanings(edit leanings, -sign) }
    }
  }
}

// Prints an event in the notation that the package reads.
Event is Shown {
  fn text(self) -> Text {
    match self {
      :named(name) => names.written(name)
      :opposite(inner) => "not {operand_text(inner)}"
      :all_of([]) => "always"
      :any_of([]) => "never"
      :all_of(parts) => parts.map(operand_text).join(" and ")
      :any_of(parts) => parts.map(operand_text).join(" or ")
      :at_least(count, parts) => "at least {count} of ({list_text(parts)})"
      :at_most(count, parts) => "at most {count} of ({list_text(parts)})"
      :exactly(count, parts) => "exactly {count} of ({list_text(parts)})"
    }
  }
}

fn operand_text(event: Event) -> Text {
  if event is :all_of([_, ..]) | :any_of([_, ..]) { "({event})" } else { "{event}" }
}

fn list_text(parts: [Event]) -> Text { parts.map(part => "{part}").join(", ") }
