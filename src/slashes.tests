// The two rules of --slash-is-or, each tested by comparing two conversions.
import ./aliases { Aliases }
import ./conversion { Verdict, convert }
import ./decided { Decided, decided_in }
import ./decisions { Subject }
import ./releases { Release }
import ./samples { Phrase, alias_csv, decision_line, decisions_from }

// Converts a release that has these declarations, and a folder that only a decision can settle.
fn converted(own: Str, folder: Str, means: Str, known: Aliases) -> (Verdict, List<Decided>) {
  folders: Map<Text, Text> = Map.of_pairs([("a", folder), ("b", "BSD")])
  release = Release { package: "p", version: "1", license: own, folders }
  line = decision_line(Subject { package: "p", folder: "b", text: "BSD" }, ["1"], means)
  recorded = decisions_from([line], known)
  expect recorded.listed.size == 1
  (convert(release, known, recorded, 100), decided_in(release, known, recorded))
}

table Choosing | text: Str {
  tight        | "/"
  spaced       | " / "
  before       | " /"
  after        | "/\t"
  word         | " or "
}

// Writes each `or` of the phrase in the next of these ways, or else as a bare slash.
fn with_slashes(phrase: Phrase, ways: [Choosing]) -> Text {
  var text = ""
  for at, part in phrase.written().split_text(" or ").list() {
    if at > 0 { text.add((ways.get(at - 1) else Choosing.tight).text) }
    text.add(part)
  }

  text
}

test "a choice with slashes is converted like the same choice with or" (
  own: Phrase,
  folder: Phrase,
  means: Phrase,
  ways: List<Choosing>,
) {
  expected = converted(own.written(), folder.written(), means.written(), aliases.read(alias_csv))
  expect expected.0 is :converted(_)
  expect converted(
    with_slashes(own, ways),
    with_slashes(folder, ways),
    with_slashes(means, ways),
    aliases.read(alias_csv, slash_is_or: true),
  ) == expected
}

// None of these may match words that have no slash.
const slash_rows = """
  MIT/Zlib,Custom,
  MIT / GPL 2,,
  Mine/MIT,MIT,
  GPL 2/later,Custom,
  MIT/,Custom,
  /,,
  and/or,,
  """

const pieces: List<Text> = ["MIT", "Zlib", "GPL 2", "Mine", "LLVM", "(", ")", "and", "or", "with"]

fn jumbles(size: Int) -> List<Text> {
  if size == 0 { return [""] }
  jumbles(size - 1).flat_map(start => pieces.map(piece => "{start} {piece}"))
}

test "any jumble of up to four pieces gets the same verdict with a slash for its or" {
  without = aliases.read(alias_csv)
  with_option = aliases.read(alias_csv, slash_is_or: true)
  for text in jumbles(each(1..=4)).filter(text => text.contains(" or")) {
    expect converted(text.replace(" or", "/"), "MIT", "MIT", with_option)
      == converted(text, "MIT", "MIT", without)
  }
}

test "--slash-is-or changes nothing for a release that has no slash" (
  own: Phrase,
  folder: Text,
  means: Phrase,
) {
  rows = "{alias_csv}\n{slash_rows}"
  text = each(folder.replace("/", ""), "GPL 2 or later")
  expect converted(own.written(), text, means.written(), aliases.read(rows, slash_is_or: true))
    == converted(own.written(), text, means.written(), aliases.read(rows))
}

test "--slash-is-or changes nothing for any jumble of up to four pieces that has no slash" {
  without = aliases.read("{alias_csv}\n{slash_rows}")
  with_option = aliases.read("{alias_csv}\n{slash_rows}", slash_is_or: true)
  for text in jumbles(each(0..=4)) {
    expect converted(text, "MIT", "MIT", with_option) == converted(text, "MIT", "MIT", without)
  }
}
