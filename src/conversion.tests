import ./samples { alias_csv, license }

pub fn verdict(own: Text?, folders: [(Text, Text)], max_options: Int = 100) -> Verdict {
  release = Release { package: "p", version: "1", license: own, folders: Map.of_pairs(folders) }
  convert(release, aliases.read(alias_csv), Decisions(), max_options)
}

test "a folder's override is required as well as the release's own declaration" {
  expect verdict("MIT or GPL 2", [("vendor/zlib", "Zlib")]) == :converted(Choice {
    record: :all_of([license("GPL-2.0-only"), license("Zlib")]),
    lost: [[license("MIT"), license("Zlib")]],
  })
}

test "an override that settles the choice loses nothing" {
  expect verdict("MIT or GPL 2", [("a", "Expat"), ("a/b", "MIT or Zlib")])
    == :converted(Choice { record: :all_of([license("MIT")]), lost: [] })
}

test "an override of the top folder doesn't cancel the release's own declaration" {
  expect verdict("GPL 2", [(each(".", "", "/"), "MIT")])
    == :converted(Choice { record: :all_of([license("GPL-2.0-only"), license("MIT")]), lost: [] })
}

test "one unclear declaration sends the release to review, with the problems of each" {
  expect verdict("MIT", [("a", "Mine"), ("b", "Zlib"), ("c", "")]) == :review([
    Problem { reason: :unknown_name, folder: "a", name: "Mine" },
    Problem { reason: :no_declaration, folder: "c" },
  ])
}

test "overrides don't stand in for a missing declaration" {
  expect verdict(none, [("src", "MIT")]) == :review([Problem { reason: :no_declaration }])
}

test "an unknown name goes to review even where the logic doesn't need it" {
  expect verdict("MIT or (MIT and Mine)", [])
    == :review([Problem { reason: :unknown_name, name: "Mine" }])
}

test "a restriction that has a row with no id goes to review" {
  known = aliases.read(alias_csv + "\nCommons Clause,,")
  text = each("MIT or Zlib with Commons Clause", "MIT and Commons Clause")
  expect convert(Release { package: "p", version: "1", license: text }, known, Decisions(), 100)
    == :review([Problem { reason: :ambiguous_name, name: "Commons Clause" }])
}

test "a release with too many options goes to review" {
  expect verdict("MIT or GPL 2", [("a", "Zlib or Apache-2.0")], 3)
    == :review([Problem { reason: :too_many_options }])
}
