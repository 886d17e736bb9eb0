fn reprinted(text: Str) -> Text { "{statement(text)}" }

test reprinted {
  "P(a)=0.25"                                         => "P(a) = 1/4"
  " P ( a | b ) <= 5% "                               => "P(a | b) <= 1/20"
  "P(a) >= 1e-6"                                      => "P(a) >= 1/1000000"
  "P(a) >= 0.025E+1"                                  => "P(a) >= 1/4"
  "P(a) in [1/3, .5]"                                 => "P(a) in [1/3, 1/2]"
  "P(a or not b and c) = 1"                           => "P(a or (not b and c)) = 1"
  "P(not (a or b) | always) = 0"                      => "P(not (a or b)) = 0"
  "P(a or b implies c implies d) = 1"                 => "P(not (a or b) or (not c or d)) = 1"
  "P(at least 2 of (a, b or c, never)) = 1"           => "P(at least 2 of (a, b or c, never)) = 1"
  "P(at most 1 of (a) | exactly 0 of ()) = 1"         => "P(at most 1 of (a) | exactly 0 of ()) = 1"
  "P(nothing or orçamento or P) = 1"                  => "P(nothing or orçamento or P) = 1"
  `P("pump #2" and "not" and "6"" pipe") = 1`         => `P("pump #2" and "not" and "6"" pipe") = 1`
  "P(total(1e2 if a, -25% if b or c)>=1/2)>=1/2"      => "P(total(100 if a, -1/4 if b or c) >= 1/2) >= 1/2"
  "P(not total() < -1 and a | total (0if a) = 0) = 1" => "P(not total() < -1 and a | total(0 if a) = 0) = 1"
  "P(total(1 if total(2 if a) > 1, 3 if b) <= 3) = 1" => "P(total(1 if total(2 if a) > 1, 3 if b) <= 3) = 1"
  "P(total(1 if total, 2 if if and E) > 0 or total) = 1" => "P(total(1 if total, 2 if if and E) > 0 or total) = 1"
}

fn complaint(text: Str) -> Text {
  _ = statements(text) catch e { return "{e.line}:{e.column} {e.message}" }
  "accepted"
}

test complaint {
  "P(a) = 1.01"                      => "1:8 a probability has to be from 0 to 1"
  "P(a) = -0.1"                      => "1:8 a probability has to be from 0 to 1"
  "P(a) = 1/0"                       => "1:8 expected a number such as 0.25, 1/4, 25% or 2.5e-6"
  "P(a) in [0.3, 0.2]"               => "1:10 a range's lower end has to come first"
  "P(a) < 0.3"                       => "1:6 expected =, <=, >= or in [low, high]"
  "P(a) > 0.3"                       => "1:6 expected =, <=, >= or in [low, high]"
  "P(a) in [0.3, 0.3]"               => "accepted"
  "P(a) in [0.3, 1.01]"              => "1:15 a probability has to be from 0 to 1"
  "P(a) = 1e-9999"                   => "accepted"
  "P(a) = 1e-10000"                  => "1:8 an exponent can be at most 9999 either way"
  "P(a) = 1e-99999999999999999999"   => "1:8 an exponent can be at most 9999 either way"
  "P(a) = 1e"                        => "1:8 expected a number such as 0.25, 1/4, 25% or 2.5e-6"
  "P(a) = 1\nP(a and or) = 1"        => "2:9 expected an event"
  "P(a) = 0,5"                       => "1:9 expected P(…)"
  "P(at 2 of (a)) = 1"               => "1:3 expected at least or at most"
  "P(exactly two of (a)) = 1"        => "1:11 expected a count"
  "P(exactly 2 (a)) = 1"             => "1:13 expected of (…)"
  `P("a) = 1`                        => "1:3 this quote is never closed"
  "P(total(5 if a) 3) = 1"           => "1:17 expected >=, >, <=, < or = after a total"
  "P(total(1,000 if a) > 3) = 1"     => "1:10 expected if after an amount"
  "P(total(5 iffy) > 3) = 1"         => "1:11 expected if after an amount"
  "P(total(5 if a,) > 3) = 1"        => "1:16 expected a number such as 0.25, 1/4, 25% or 2.5e-6"
  "P(total(5 if a) == 3) = 1"        => "1:18 expected a number such as 0.25, 1/4, 25% or 2.5e-6"
  "P(total(1e10000 if a) > 3) = 1"   => "1:9 an exponent can be at most 9999 either way"
  "P(total(5 if a) > -1e-10000) = 1" => "1:19 an exponent can be at most 9999 either way"
  "P(total(5 if a) > 3) > 0.5"       => "1:22 expected =, <=, >= or in [low, high]"
}

type NumberPiece = zero | one | point | slash | percent | minus | letter_e
type NumberPieces = List<NumberPiece> where it.size <= 3

fn spelled(pieces: [NumberPiece]) -> Text {
  pieces.map(piece => ["0", "1", ".", "/", "%", "-", "e"][Int(piece)]).join("")
}

// A number with another fault is still refused when its exponent is small, and gets that message.
test "the limit is named just where a smaller exponent would make a number" (
  before: NumberPieces,
  after: NumberPieces,
) {
  (start, end) = ("{spelled(before)}{each("e", "e-", "E+")}", spelled(after))
  (small, large) = ("{start}0{end}", "{start}{each("10000", "18446744073709551617")}{end}")
  expected = if Fraction.parse(small) is none {
    "expected a number such as 0.25, 1/4, 25% or 2.5e-6"
  } else {
    "an exponent can be at most 9999 either way"
  }

  expect complaint("P(a) = {large}") == "1:8 {expected}"
  expect complaint("P(a) in [0, {large}]") == "1:13 {expected}"
}

test "an exponent's size can be the only fault in a percentage, or either side of a ratio" {
  number = each("1e10000", "1e-10000%", "1e-10000/2", "1/2e10000", "1e10000/2e10000")
  expect complaint("P(a) = {number}") == "1:8 an exponent can be at most 9999 either way"
}

test "a number with another fault as well isn't told the limit" {
  number = each("1e-10000/0", "1/0e10000", "1e-10000/2%", "1e-10000/2/3", "1.2.3e-10000")
  expect complaint("P(a) = {number}").starts_with("1:8 expected a number")
}

test "LF, CR and CR LF each count as one line end in an error" {
  text = each(
    "P(a) = 0.1\nP(b) = 0.2\nP(c) = x\n",
    "P(a) = 0.1\rP(b) = 0.2\rP(c) = x\r",
    "P(a) = 0.1\r\nP(b) = 0.2\r\nP(c) = x\r\n",
    "P(a) = 0.1\r\n\rP(c) = x",
  )

  expect statements(text) fails ParseError { line: 3, column: 8, .. }
}

type Call = event | question | expectation | statement | statements

// Prints what the call reads.
fn Call.read(self, text: Str) -> Text {
  match self {
    :event => "{event(text)}"
    :question => "{question(text)}"
    :expectation => "{expectation(text)}"
    :statement => "{statement(text)}"
    :statements => "{statements(text)}"
  }
}

fn Call.error(self, text: Str) -> ParseError? {
  _ = @read(text) catch e { return e }
  none
}

// Every call refuses each of these, and some of the errors are worded by the scanner.
const mistakes = [
  "?",
  "é é",
  "P(a",
  `P("é) = 1`,
  "P(é and) = 1",
  "P(é) = x",
  "P(é) = 2",
  "P(é) in [1, 0]",
  "P(é) = 1 )",
  "P(total(1 if é, 2) > 1) = 1",
  "E(1 if é, 2)",
]

table LineEnd | text: Str {
  lf          | "\n"
  cr          | "\r"
  cr_lf       | "\r\n"
}

test "each line before a mistake adds one to its line, and nothing to its column" (
  lines: List<(Text?, LineEnd)>,
) {
  var before = ""
  for (remark, end) in lines {
    if remark is some(words) { before.add("#{on_one_line(words)}") }

    // An empty line's LF would join the CR before it.
    if before.ends_with("\r") and end == :lf { before.add(" ") }
    before.add(end.text)
  }

  call = each(Call.all)
  for mistake in mistakes {
    alone = call.error(mistake) else panic("{mistake} should be refused")
    expect call.error("{before}{mistake}")
      == ParseError { ..alone, line: 1 + lines.size, offset: before.size + alone.offset }
  }
}

test "an error's column counts characters, and a form feed doesn't begin a line" {
  expect statements("P(a) = 1\r\u{c}P(é) = x") fails ParseError { line: 2, column: 9, .. }
}

const mark = "\u{feff}"

test "one byte order mark at the start is skipped" {
  expect "{statements("{mark}# risks\nP(a) = 0.1")}" == "[P(a) = 1/10]"
  expect statements("{mark}P(a) = x") fails ParseError { line: 1, column: 8, .. }
  expect question("{mark}P(a)") == Question { event: :named("a") }
  expect complaint("{mark}{mark}P(a) = 0.1") == "1:1 expected P(…)"
}

test "a mark at the start changes nothing but an error's offset" (asked: Event, drawn: Text) {
  call = each(Call.all)
  for start in [
    "",
    "{asked}",
    "P({asked})",
    "E(1 if {asked})",
    "P({asked}) = 1",
    "# é\r\nP({asked}) = 1\r",
  ] {
    for text in ["{start}", "{start} {drawn}"] {
      if call.error(text) is some(plain) {
        expect call.error("{mark}{text}") == ParseError { ..plain, offset: plain.offset + 3 }
      } else {
        expect call.read("{mark}{text}") == call.read(text)
      }
    }
  }
}

test "a mark anywhere else is a character like any other" {
  expect complaint(" {mark}P(a) = 1") == "1:2 expected P(…)"
  expect complaint("P(a) = 1\n{mark}P(b) = 1") == "2:1 expected P(…)"
  expect complaint("P(\"{mark}\") = x").starts_with("1:10 ")
  expect event("\"{mark}a\" # {mark}") == :named("{mark}a")
}

test "a bar is only read as a condition, and never as or" {
  expect question(
    each("P(a | b | c)", "P((a | b))", "P(a || b)", "P(total(1 if a | b) > 0)")
  ) fails ParseError { .. }
  expect event(each("a | b", "a orçamento")) fails ParseError { .. }
}

test "statements can have comments and blank lines between them" {
  text = "# Weather\nP(storm) = 0.3  # from records\n\r\nP(flood | storm) in [0.1, 0.2]\n"
  expect "{statements(text)}" == "[P(storm) = 3/10, P(flood | storm) in [1/10, 1/5]]"
  expect statements("").is_empty()
}

test "a comment ends at a carriage return" {
  expect "{statements("# Risks\rP(a) = 0.7  # from records\rP(b) = 0.6\r")}"
    == "[P(a) = 7/10, P(b) = 3/5]"
}

// These are the characters that Unicode says always end a line.
const line_ends = ["\n", "\r\n", "\r", "\u{b}", "\u{c}", "\u{85}", "\u{2028}", "\u{2029}"]

fn on_one_line(text: Str) -> Text {
  var line: Text = text
  for line_end in line_ends { line = line.replace(line_end, " ") }
  line
}

test "a comment hides nothing but the rest of its own line" (remark: Text) {
  line_end = each(line_ends)
  words = remark.char_list().filter(c => c is ' '..='~' or Int(c) > 0x2029).map(c => "{c}").join("")
  text = each(
    `P ( a or "#b" | at least 1 of ( c , d ) ) in [ 0 , 1% ] P ( e ) = 1`,
    "P ( total ( 1 if a , -2 if total ) >= 1 or total ( ) < 1 ) = 1",
  )

  tokens = text.words().list()

  // Another line end may be refused, but then it's refused with or without the comment.
  for at in 0..=tokens.size {
    (before, after) = (tokens[..at].join(" "), tokens[at..].join(" "))
    expect reading("{before} #{words}{line_end}{after}") == reading("{before} {line_end}{after}")
  }
}

fn reading(text: Str) -> List<Statement>? {
  statements(text) catch _ { none }
}

test "two stray quotes don't swallow the lines between them" {
  text = [`P("pump A) = 0.1`, "P(b) = 0.2", `P(valve") = 0.3`].join(each("\n", "\r", "\r\n"))
  expect complaint(text) == "1:3 this quote isn't closed on its line"
  expect "{statements(`P("pump #2") = 0.1`)}" == `[P("pump #2") = 1/10]`
}

// Either of a name's quotes may be missing, and the name may have quotes or a # of its own.
data TypedLine { opens: Bool, name: Text, closes: Bool, remark: Text? }

fn TypedLine.text(self) -> Text {
  (open, close) = (if @opens { `"` } else { "" }, if @closes { `"` } else { "" })
  comment = if @remark is some(remark) { " #{remark}" } else { "" }
  on_one_line("P({open}{@name}{close}) = 0.1{comment}")
}

test "two lines are only accepted if each is, and then say what each does" (
  first: TypedLine,
  second: TypedLine,
) {
  found = reading("{first.text()}{each(line_ends)}{second.text()}") else return
  expect reading(first.text()) is some(one)
    and reading(second.text()) is some(other)
    and found == one + other
}

test "a name with a line end prints, but is refused at its quote" (before: Text, after: Text) {
  name = "{before}{each(line_ends)}{after}"
  printed = "{Event.named(name)}"
  expect printed == "\"{name.replace(`"`, `""`)}\""
  expect complaint("P(a or {printed}) = 1") == "1:8 this quote isn't closed on its line"
}

test "nesting that's too deep is refused" {
  (open, close) = each(
    ("(", ")"),
    ("not ", ""),
    ("a implies ", ""),
    ("exactly 1 of (", ")"),
    ("at least 1 of (", ")"),
    ("at most 1 of (b, ", ")"),
    ("total(1 if b, 2 if ", ") > 1"),
  )

  expect event("{open.repeat(200)}a{close.repeat(200)}") succeeds
  expect event("{open.repeat(201)}a{close.repeat(201)}") fails ParseError { .. }
  expect complaint("P({open.repeat(50_000)}").ends_with("can be nested at most 200 deep")
}

fn has_line_end(text: Str) -> Bool { line_ends.any(line_end => text.contains(line_end)) }

test "a printed event reads back with the same meaning, unless a name has a line end" (
  original: Event,
  names_in_world: List<Text>,
) {
  world = Set.of(names_in_world)
  if has_line_end("{original}") {
    expect event("{original}") fails ParseError { .. }
  } else {
    expect event("{original}").happens_in(world) == original.happens_in(world)
  }
}

test "any name without a line end can be written" (drawn: Text) {
  name = on_one_line(drawn)
  expect event("{Event.named(name)}") == :named(name)
}

test "the characters beside the line ends can be in a name" {
  name = "a{each("\t", "\u{e}", "\u{84}", "\u{86}", "\u{2027}", "\u{202a}")}b"
  expect event("{Event.named(name)}") == :named(name)
}

test "a keyword, or a name that begins with a digit, needs quotes" {
  name = each("not", "and", "or", "implies", "always", "never", "at", "exactly", "2nd")
  expect "{Event.named(name)}" == "\"{name}\"" and event("\"{name}\"") == :named(name)
  expect not (event(name) returns :named(_))
}

test "other words are names, and their case matters" {
  name = each("least", "most", "of", "in", "P", "Not", "ALWAYS", "_1", "n2", "total", "if", "E")
  expect "{Event.named(name)}" == name and event(name) == :named(name)
}

type Thousandths = Int where 0 <= it <= 1000
data Line { asked: Event, given: Event?, ends: (Thousandths, Thousandths) }

// The claims are about the statements as they were parsed, so only tests cover this step.
test "each statement is read as it's written, and reads back as it's printed" (lines: List<Line>) {
  var text = "", expected = List<Statement>()
  for line in lines {
    (low, high) = (min(line.ends.0, line.ends.1), max(line.ends.0, line.ends.1))
    var inside = on_one_line("{line.asked}"), asked = Question { event: event(inside) }
    if line.given is some(given) {
      condition = on_one_line("{given}")
      asked.given = event(condition)
      inside.add(" | {condition}")
    }

    text.add("P({inside}) in [{low}e-3, {high}/1000]\n")
    expected.push(Statement {
      question: asked,
      low: Fraction(low, 1000),
      high: Fraction(high, 1000),
    })
  }

  expect statements(text) == expected
  expect statements(expected.map(known => "{known}").join("\n")) == expected
}

// A term names its statement by position, so nothing may be merged or simplified away.
test "a statement that's repeated, or says nothing, keeps its place" {
  expect "{statements("P(a) = 1  P(a) = 1  P(b) in [0, 1]  P(a | a) = 1")}"
    == "[P(a) = 1, P(a) = 1, P(b) <= 1, P(a | a) = 1]"
}

test "a total with quotes is only a name" {
  expect event(`"total"(5 if a) > 3`) fails ParseError { column: 8, .. }
}

test "the largest and the smallest amounts read back as they're printed" {
  read = event("total(-1e9999 if a, 1e-9999 if b) = 1e9999")
  expect event("{read}") == read
}

fn expectation_text(text: Str) -> Text {
  parsed = expectation(text) catch e { return "{e.line}:{e.column} {e.message}" }
  expect expectation("{parsed}") == parsed
  "{parsed}"
}

test expectation_text {
  "E(100 if flood,-2.5 if a or b|storm)"        => "E(100 if flood, -5/2 if a or b | storm)"
  "E # of\r( 1 # this\n if \"a, b\" | always )" => `E(1 if "a, b")`
  "E(10 if total, 10 if if and E | E)"          => "E(10 if total, 10 if if and E | E)"
  "E(1 if total(2 if a, 3 if b) > 2, 4 if c)"   => "E(1 if total(2 if a, 3 if b) > 2, 4 if c)"
  "E()"                                         => "E()"
  "E(|storm)"                                   => "E( | storm)"
  "E(1,000 if a)"                               => "1:4 expected if after an amount"
  "E(5)"                                        => "1:4 expected if after an amount"
  "E(1e10000 if a)"                             => "1:3 an exponent can be at most 9999 either way"
  "E(flood)"                                    => "1:3 expected a number such as 0.25, 1/4, 25% or 2.5e-6"
  "E(1 if a,\r2 if \"b)\n\""                    => "2:6 this quote isn't closed on its line"
  "E(5 if a) = 1"                               => "1:11 expected the end"
  "P(a)"                                        => "1:1 expected E(…)"
}

test "an expected total isn't a statement, or a question about a probability" {
  expect complaint("P(a) = 1\nE(5 if a) = 1") == "2:1 expected P(…)"
  expect question("E(5 if a)") fails ParseError { column: 1, .. }
}

test "an expected total's events can be nested as deep as a question's" {
  expect expectation("E(1 if {"not ".repeat(200)}a)") succeeds
  expect expectation("E(1 if {"not ".repeat(201)}a)") fails ParseError { .. }
}

test "a printed expectation reads back with the same amounts and meaning" (
  original: Expectation,
  names_in_world: List<Text>,
) {
  if has_line_end("{original}") {
    expect expectation("{original}") fails ParseError { .. }
    return
  }

  (parsed, world) = (expectation("{original}"), Set.of(names_in_world))
  expect parsed.given.happens_in(world) == original.given.happens_in(world)
  expect parsed.amounts.size == original.amounts.size
  for at, amount in original.amounts {
    expect parsed.amounts[at].value.compare(amount.value) == 0
    expect parsed.amounts[at].event.happens_in(world) == amount.event.happens_in(world)
  }
}
