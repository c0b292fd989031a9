import ./samples { Phrase, one }

fn labels(options: [Option]) -> List<List<Text>> {
  labeled = options.map(option => option.map(item => item.label()).sorted())
  labeled.sorted().sorted_by(option => option.size)
}

// Returns (A0 or B0), (A1 or B1) and so on.
fn independent_choices(count: Int) -> List<Terms> {
  List.filled_by(count, n => Terms.either([one("A{n}"), one("B{n}")]))
}

test "the options match a truth table" (first: Phrase, second: Phrase, third: Phrase) {
  phrase = Phrase.both(first, :either(second, third))
  expect labels(options_of(phrase.terms(), 100)) == phrase.model_options()
}

test "an option that only adds a license to another is dropped" {
  terms = Terms.either([:all([one("MIT"), one("Zlib")]), one("MIT"), one("MIT")])
  expect labels(options_of(terms, 100)) == [["MIT"]]
}

test "a license with an exception doesn't stand in for the bare license" {
  terms = Terms.all([one("GPL"), one("GPL WITH Classpath")])
  expect labels(options_of(terms, 100)) == [["GPL", "GPL WITH Classpath"]]
}

test "the limit on options allows exactly that many" {
  expect options_of(:all(independent_choices(3)), 8).size == 8
  expect options_of(:all(independent_choices(3)), 7) fails TooManyOptions {}
  expect options_of(:all(independent_choices(60)), 100) fails TooManyOptions {}
}

test "choices that later parts settle don't count against the limit" {
  required = List.filled_by(60, n => one("A{n}"))
  expect options_of(:all(independent_choices(60) + required), 2).size == 1
}
