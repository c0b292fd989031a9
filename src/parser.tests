import ./problems { Reason }
import ./samples { Phrase, alias_csv, one }

fn parsed(text: Str) -> Terms { parse(text, aliases.read(alias_csv)) }

fn reasons(text: Str) -> List<Reason> {
  known = aliases.read(alias_csv)
  _ = parse(text, known) catch e { return e.problems.map(problem => problem.reason) }
  []
}

test "a phrase reads back as it was written" (phrase: Phrase) {
  expect parsed(phrase.written()) == phrase.terms()
}

test "a run of one operator needs no parentheses" {
  parts: List<Terms> = [one("MIT"), one("Zlib"), one("Apache-2.0")]
  expect parsed("MIT or Zlib or Apache-2.0") == :either(parts)
  expect parsed("MIT and ((Zlib)) and Apache-2.0") == :all(parts)
}

test "`and` and `or` can't be mixed without parentheses" {
  text = each("MIT or Zlib and GPL 2", "MIT AND Zlib OR GPL 2", "MIT or (MIT or Zlib and GPL 2)")
  expect reasons(text) == [:mixed_and_or]
}

test "parentheses have to balance" {
  expect reasons(each("(MIT", "MIT)", "MIT) or (Zlib", "((MIT or Zlib)")) == [:malformed]
}

test "absurd nesting is refused, and doesn't crash" {
  expect parsed("(".repeat(999) + "MIT" + ")".repeat(999)) == one("MIT")
  expect reasons("(".repeat(5000) + "MIT" + ")".repeat(5000)) == [:too_deep]
}

table Piece | text: Str {
  mit       | "MIT"
  gpl       | "GPL 2"
  later     | "later"
  classpath | "Classpath"
  bsd       | "BSD"
  open      | "("
  close     | ")"
  and_word  | "and"
  or_word   | "or"
  with_word | "with"
}

fn labels_in(terms: Terms) -> List<Text> {
  match terms {
    :license(item) => [item.label()]
    :all(parts) | :either(parts) => parts.flat_map(part => labels_in(part))
  }
}

// The pieces are refused with a reason, or else each name is kept in its place.
fn check_jumble(pieces: [Piece], known: Aliases) {
  terms = parse(pieces.map(piece => piece.text).join(" "), known) catch e {
    expect not e.problems.is_empty()
    return
  }

  var expected = List<Text>()
  for at, piece in pieces {
    expect piece != :bsd
    if piece == :mit { expected.push("MIT") }
    if piece == :gpl { expected.push("GPL-2.0-only") }
    if piece == :later {
      expect pieces[at - 2..at] == [:gpl, :or_word]
      expected[expected.size - 1] = "GPL-2.0-or-later"
    }

    if piece == :classpath {
      expect pieces[at - 1] == :with_word and pieces[at - 2] is :mit | :gpl | :later
      expected[expected.size - 1] += " WITH Classpath-exception-2.0"
    }
  }

  expect labels_in(terms) == expected
}

fn check_jumbles(start: [Piece], more: Int, known: Aliases) {
  check_jumble(start, known)
  if more == 0 { return }
  for piece in Piece.all { check_jumbles(start + [piece], more - 1, known) }
}

test "no jumble of up to five pieces loses or moves a name" {
  set_time_limit(120s)
  check_jumbles([], 5, aliases.read(alias_csv))
}

test "no jumble of any length loses or moves a name" (pieces: List<Piece>) {
  check_jumble(pieces, aliases.read(alias_csv))
}
