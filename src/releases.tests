import ./samples { alias_csv, license }

fn verdict(own: Text?, folders: [(Text, Text)], max_options: Int = 100) -> Verdict {
  release = Release { package: "p", version: "1", license: own, folders: Map.of_pairs(folders) }
  convert(release, aliases.read(alias_csv), max_options)
}

test "a folder's override is required as well as the release's own declaration" {
  expect verdict("MIT or GPL 2", [("vendor/zlib", "Zlib")]) == :converted(Choice {
    record: :all_of([license("GPL-2.0-only"), license("Zlib")]),
    lost: [[license("MIT"), license("Zlib")]],
  })
}

test "an override that settles the choice loses nothing" {
  expect verdict("MIT or GPL 2", [("a", "Expat"), ("a/b", "MIT or Zlib")])
    == :converted(Choice { record: :all_of([license("MIT")]), lost: [] })
}

test "an override of the top folder doesn't cancel the release's own declaration" {
  expect verdict("GPL 2", [(each(".", "", "/"), "MIT")])
    == :converted(Choice { record: :all_of([license("GPL-2.0-only"), license("MIT")]), lost: [] })
}

test "one unclear declaration sends the release to review, with the problems of each" {
  expect verdict("MIT", [("a", "Mine"), ("b", "Zlib"), ("c", "")]) == :review([
    Problem { reason: :unknown_name, folder: "a", name: "Mine" },
    Problem { reason: :no_declaration, folder: "c" },
  ])
}

test "overrides don't stand in for a missing declaration" {
  expect verdict(none, [("src", "MIT")]) == :review([Problem { reason: :no_declaration }])
}

test "an unknown name goes to review even where the logic doesn't need it" {
  expect verdict("MIT or (MIT and Mine)", [])
    == :review([Problem { reason: :unknown_name, name: "Mine" }])
}

test "a restriction that has a row with no id goes to review" {
  known = aliases.read(alias_csv + "\nCommons Clause,,")
  text = each("MIT or Zlib with Commons Clause", "MIT and Commons Clause")
  expect convert(Release { package: "p", version: "1", license: text }, known, 100)
    == :review([Problem { reason: :ambiguous_name, name: "Commons Clause" }])
}

test "a release with too many options goes to review" {
  expect verdict("MIT or GPL 2", [("a", "Zlib or Apache-2.0")], 3)
    == :review([Problem { reason: :too_many_options }])
}

test "a record is read with its folders, and its license may be missing" {
  expect read(`{"package":"p","version":"1","license":"MIT","folders":{"a":"Zlib"}}`) == Release {
    package: "p",
    version: "1",
    license: "MIT",
    folders: Map.of_pairs([("a", "Zlib")]),
  }

  expect read(each(`{"package":"p","version":"1"}`, `{"package":"p","version":"1","license":null}`))
    == Release { package: "p", version: "1" }
}

test "a record is refused if reading it could drop a declaration" {
  rest = each(
    `"folder":{"a":"GPL 2"}`,
    `"folders":{"a":"GPL 2","a":"MIT"}`,
    `"folders":{"a":null}`,
    `"license":"GPL 2"`,
  )

  expect read(`{"package":"p","version":"1","license":"MIT",` + rest + "}") fails json.Error { .. }
}

test "a record needs a package and a version" {
  expect read(each(`{"package":"p"}`, `{"package":"","version":"1"}`)) fails json.Error { .. }
}
