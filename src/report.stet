// Prints both kinds of range, exactly or rounded for a report.

part of model

Range is Shown {
  fn text(self) -> Text {
    range_text("{@low.probability}", "{@high.probability}", @unknown_names, @ruled_out)
  }
}

ExpectedRange is Shown {
  fn text(self) -> Text {
    range_text("{@low.value}", "{@high.value}", @unknown_names, @ruled_out)
  }
}

// Gives the range in decimals, such as [0.333, 0.667]. The low end is rounded down and the high end
// up, since the nearest decimals could leave out a probability that the statements allow.
pub fn Range.decimal_text(self, places: Places) -> Text {
  claim is_rounded_outward(result, @low.probability.value(), @high.probability.value(), places, "")

  low = rounding.decimal_text(@low.probability, places, :floor)
  high = rounding.decimal_text(@high.probability, places, :ceiling)
  range_text(low, high, @unknown_names, @ruled_out)
}

// Gives the range in percent, such as [33.3%, 66.7%]. The ends are rounded as they are in decimals.
pub fn Range.percent_text(self, places: Places) -> Text {
  claim is_rounded_outward(
    result,
    in_percent(@low.probability),
    in_percent(@high.probability),
    places,
    "%",
  )

  low = rounding.percent_text(@low.probability, places, :floor)
  high = rounding.percent_text(@high.probability, places, :ceiling)
  range_text(low, high, @unknown_names, @ruled_out)
}

// Gives the range in decimals, such as [-66.67, -33.33]. The ends are rounded as a `Range`'s are.
pub fn ExpectedRange.decimal_text(self, places: Places) -> Text {
  claim is_rounded_outward(result, @low.value.value(), @high.value.value(), places, "")

  low = rounding.decimal_text(@low.value, places, :floor)
  high = rounding.decimal_text(@high.value, places, :ceiling)
  range_text(low, high, @unknown_names, @ruled_out)
}

fn range_text(low: Str, high: Str, unknown_names: [Text], ruled_out: [Event]) -> Text {
  unknown = note("no statement mentions", unknown_names.map(name => names.written(name)))
  impossible = note("the statements rule out", ruled_out.map(condition => "{condition}"))
  "[{low}, {high}]{unknown}{impossible}"
}

fn note(words: Str, items: [Text]) -> Text {
  if items.is_empty() { "" } else { " ({words} {items.join(", ")})" }
}

// A report never understates a risk, or overstates it: no distribution that meets the statements
// falls outside the range as it's printed, in either form.
pub proof fn printed_range_leaves_none_out(
  model: Model,
  question: Question,
  places: Places,
  other: Distribution,
) {
  require other.satisfies_all(model.statements)

  spec part = other.weight_of_both(question)
  spec whole = other.weight_given(question)
  claim if model.range(question) returns range and range.decimal_text(places) returns text {
    encloses(text, part, whole, places, "")
  }

  claim if model.range(question) returns range and range.percent_text(places) returns text {
    encloses(text, 100 * part, whole, places, "%")
  }

  if model.range(question) returns range {
    (low, high) = (range.low.probability, range.high.probability)
    prove other.excess(question, low) >= 0 and other.excess(question, high) <= 0
    if range.decimal_text(places) returns text {
      rounding.outward_encloses(text, low.value(), high.value(), part, whole, places, "")
    }

    if range.percent_text(places) returns text {
      (least, most) = (in_percent(low), in_percent(high))
      rounding.outward_encloses(text, least, most, 100 * part, whole, places, "%")
    }
  }
}

// No distribution that meets the statements has an average outside the range as it's printed.
pub proof fn printed_average_leaves_none_out(
  model: Model,
  expectation: Expectation,
  places: Places,
  other: Distribution,
) {
  require other.satisfies_all(model.statements)

  spec sum = weighted_total(other.shares, expectation)
  spec whole = sum.denominator * other.weight_of(expectation.given)
  claim if model.expected_range(expectation) returns range
      and range.decimal_text(places) returns text {
    encloses(text, sum.numerator, whole, places, "")
  }

  if model.expected_range(expectation) returns range and range.decimal_text(places) returns text {
    (low, high) = (range.low.value, range.high.value)
    prove other.surplus(expectation, low) >= 0 and other.surplus(expectation, high) <= 0
    rounding.outward_encloses(text, low.value(), high.value(), sum.numerator, whole, places, "")
  }
}
