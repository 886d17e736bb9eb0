// Reads events, questions, expectations and statements from text.
//
//     statement   = question ("=" number | "<=" number | ">=" number | "in [" number "," number "]")
//     question    = "P(" event ["|" event] ")"
//     expectation = "E(" amounts ["|" event] ")"
//     event       = disjunction ["implies" event]
//     disjunction = conjunction {"or" conjunction}
//     conjunction = factor {"and" factor}
//     factor      = "not" factor | "(" event ")" | "always" | "never" | name
//                 | ("at least" | "at most" | "exactly") count "of (" [event {"," event}] ")"
//                 | "total(" amounts ")" (">=" | ">" | "<=" | "<" | "=") number
//     amounts     = [number "if" event {"," number "if" event}]

import scan { ParseError, Scanner }
import ./event { Amount, Comparison, Event }
import ./expectation { Expectation }
import ./fraction { Fraction, Probability }
import ./names
import ./statement { Question, Statement }

const max_nesting = 200
const number_chars = ascii_set("0123456789.eE+-/%")
const byte_order_mark = "\u{feff}"

pub fn event(text: Str) -> Event fails ParseError { read_whole(text, read_outer_event) }

pub fn question(text: Str) -> Question fails ParseError { read_whole(text, read_question) }

pub fn expectation(text: Str) -> Expectation fails ParseError { read_whole(text, read_expectation) }

pub fn statement(text: Str) -> Statement fails ParseError { read_whole(text, read_statement) }

pub fn statements(text: Str) -> List<Statement> fails ParseError {
  read_whole(text, (edit input) => {
    var all = List<Statement>()
    while skip_to_token(edit input) is not none { all.push(read_statement(edit input)) }
    all
  })
}

fn read_whole<T: Owned>(text: Str, read_part: fn(edit Scanner) -> T fails ParseError) -> T {
  var input = scan.new(text)
  _ = input.eat(byte_order_mark)
  {
    part = read_part(edit input)
    _ = skip_to_token(edit input)
    input.expect_end()
    part
  } catch error {
    fail located(error, text)
  }
}

// Places an error as an editor would show it. Scanner's own lines only end at LF, and it gives a
// byte order mark a column.
fn located(error: ParseError, text: Str) -> ParseError {
  before =
    text[..error.offset].trim_prefix(byte_order_mark).replace("\r\n", "\n").replace("\r", "\n")
  position = scan.position(before, before.size)
  ParseError { ..error, line: position.line, column: position.column }
}

fn read_statement(edit input: Scanner) -> Statement {
  asked = read_question(edit input)
  if eat_token(edit input, "=") { return Statement.exact(asked, read_probability(edit input)) }
  if eat_token(edit input, "<=") {
    return Statement.at_most(asked, read_probability(edit input))
  }

  if eat_token(edit input, ">=") {
    return Statement.at_least(asked, read_probability(edit input))
  }

  if not eat_keyword(edit input, "in") { fail input.error("expected =, <=, >= or in [low, high]") }
  expect_token(edit input, "[")
  start = input.offset()
  low = read_probability(edit input)
  expect_token(edit input, ",")
  high = read_probability(edit input)
  expect_token(edit input, "]")
  if low.compare(high) > 0 {
    fail input.error_at(start, "a range's lower end has to come first")
  }

  Statement { question: asked, low, high }
}

fn read_probability(edit input: Scanner) -> Probability {
  _ = skip_to_token(edit input)
  start = input.offset()
  number = read_number(edit input)
  Probability.of(number) else fail input.error_at(start, "a probability has to be from 0 to 1")
}

fn read_number(edit input: Scanner) -> Fraction {
  _ = skip_to_token(edit input)
  start = input.offset()
  written = input.eat_while(number_chars)
  Fraction.parse(written) else fail input.error_at(start, why_refused(written))
}

fn why_refused(number: Str) -> Text {
  if fraction.is_well_formed(number) {
    "an exponent can be at most {fraction.max_exponent} either way"
  } else {
    "expected a number such as 0.25, 1/4, 25% or 2.5e-6"
  }
}

fn read_question(edit input: Scanner) -> Question {
  if not eat_keyword(edit input, "P") { fail input.error("expected P(…)") }
  expect_token(edit input, "(")
  Question { event: read_outer_event(edit input), given: read_condition(edit input) }
}

fn read_expectation(edit input: Scanner) -> Expectation {
  if not eat_keyword(edit input, "E") { fail input.error("expected E(…)") }
  expect_token(edit input, "(")
  Expectation { amounts: read_amounts(edit input, 0), given: read_condition(edit input) }
}

// Reads the condition, if there is one, and the parenthesis that closes the question.
fn read_condition(edit input: Scanner) -> Event {
  given = if eat_token(edit input, "|") { read_outer_event(edit input) } else { Event.always() }
  expect_token(edit input, ")")
  given
}

fn read_outer_event(edit input: Scanner) -> Event { read_event(edit input, 0) }

fn read_event(edit input: Scanner, depth: Size) -> Event {
  // allow(may-not-terminate): Each cycle of calls adds to the depth, which read_factor limits.
  premise = read_disjunction(edit input, depth)
  if not eat_keyword(edit input, "implies") { return premise }
  :any_of([:opposite(premise), read_event(edit input, depth + 1)])
}

fn read_disjunction(edit input: Scanner, depth: Size) -> Event {
  var parts: List<Event> = [read_conjunction(edit input, depth)]
  while eat_keyword(edit input, "or") { parts.push(read_conjunction(edit input, depth)) }
  if parts.size == 1 { parts.remove(0) } else { :any_of(parts) }
}

fn read_conjunction(edit input: Scanner, depth: Size) -> Event {
  var parts: List<Event> = [read_factor(edit input, depth)]
  while eat_keyword(edit input, "and") { parts.push(read_factor(edit input, depth)) }
  if parts.size == 1 { parts.remove(0) } else { :all_of(parts) }
}

fn read_factor(edit input: Scanner, depth: Size) -> Event {
  // Deeper text could overflow the stack.
  if depth > max_nesting {
    fail input.error("an event can be nested at most {max_nesting} deep")
  }

  if eat_token(edit input, "(") {
    inner = read_event(edit input, depth + 1)
    expect_token(edit input, ")")
    return inner
  }

  start = input.offset()
  if input.eat("\"") { return :named(read_quoted(edit input, start)) }

  match read_word(edit input) {
    "always" => Event.always()
    "never" => :any_of([])
    "not" => :opposite(read_factor(edit input, depth + 1))
    "exactly" => :exactly(read_count(edit input), read_parts(edit input, depth + 1))
    "at" => match read_word(edit input) {
      "least" => :at_least(read_count(edit input), read_parts(edit input, depth + 1))
      "most" => :at_most(read_count(edit input), read_parts(edit input, depth + 1))
      else => fail input.error_at(start, "expected at least or at most")
    }
    "total" => if eat_token(edit input, "(") {
      read_limit(edit input, depth + 1)
    } else {
      :named("total")
    }
    word if names.is_plain(word) => :named(word)
    else => fail input.error_at(start, "expected an event")
  }
}

fn read_count(edit input: Scanner) -> Size {
  _ = skip_to_token(edit input)
  start = input.offset()
  if read_word(edit input).to_int() is some(number) and Size.of(number) is some(count) {
    return count
  }

  fail input.error_at(start, "expected a count")
}

fn read_parts(edit input: Scanner, depth: Size) -> List<Event> {
  if not eat_keyword(edit input, "of") { fail input.error("expected of (…)") }
  expect_token(edit input, "(")
  if eat_token(edit input, ")") { return [] }

  var parts: List<Event> = [read_event(edit input, depth)]
  while eat_token(edit input, ",") { parts.push(read_event(edit input, depth)) }
  expect_token(edit input, ")")
  parts
}

// Reads what follows "total(".
fn read_limit(edit input: Scanner, depth: Size) -> Event {
  amounts = read_amounts(edit input, depth)
  expect_token(edit input, ")")
  Event.total_is(amounts, read_comparison(edit input), read_number(edit input))
}

fn read_amounts(edit input: Scanner, depth: Size) -> List<Amount> {
  if skip_to_token(edit input) is some(')' | '|') { return [] }

  var amounts: List<Amount> = [read_amount(edit input, depth)]
  while eat_token(edit input, ",") { amounts.push(read_amount(edit input, depth)) }
  amounts
}

fn read_amount(edit input: Scanner, depth: Size) -> Amount {
  value = read_number(edit input)
  if not eat_keyword(edit input, "if") { fail input.error("expected if after an amount") }
  Amount { value, event: read_event(edit input, depth) }
}

// The table has >= before >, and <= before <.
fn read_comparison(edit input: Scanner) -> Comparison {
  for comparison in Comparison.all {
    if eat_token(edit input, comparison.symbol) { return comparison }
  }

  fail input.error("expected >=, >, <=, < or = after a total")
}

// Reads the rest of a name whose opening quote is at `start`. Two quotes in a row stand for one.
// It has to close on its own line, or a stray quote could swallow the statements after it.
fn read_quoted(edit input: Scanner, start: Size) -> Text {
  var name = ""
  loop {
    name.add(input.eat_chars_while(c => c != '"' and not is_line_end(c)))
    if input.is_at_end() { fail input.error_at(start, "this quote is never closed") }
    if not input.eat("\"") {
      fail input.error_at(start, "this quote isn't closed on its line")
    }

    if not input.eat("\"") { return name }
    name.push('"')
  }
}

fn read_word(edit input: Scanner) -> Text {
  _ = skip_to_token(edit input)
  input.eat_chars_while(names.is_word_char)
}

// Scanner's own `eat_keyword` only knows ASCII, so it would find "or" at the start of "orçamento".
fn eat_keyword(edit input: Scanner, keyword: Str) -> Bool {
  _ = skip_to_token(edit input)
  var ahead = copy input
  if read_word(edit ahead) != keyword { return false }
  input = ahead
  true
}

fn eat_token(edit input: Scanner, token: Str) -> Bool {
  _ = skip_to_token(edit input)
  input.eat(token)
}

fn expect_token(edit input: Scanner, token: Str) {
  _ = skip_to_token(edit input)
  input.expect_token(token)
}

// Scanner's own comments only end at LF, so after any other line end they'd hide statements.
fn skip_to_token(edit input: Scanner) -> u8? {
  while input.skip_to_token() == '#' { _ = input.eat_chars_while(c => not is_line_end(c)) }
  input.peek_byte()
}

fn is_line_end(c: Char) -> Bool { c is '\n'..='\r' | '\u{85}' | '\u{2028}' | '\u{2029}' }
