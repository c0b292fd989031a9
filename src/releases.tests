import ./decisions { Decision, Subject }
import ./samples { Phrase, alias_csv, every_set, license }

fn verdict(own: Text?, folders: [(Text, Text)], max_options: Int = 100) -> Verdict {
  release = Release { package: "p", version: "1", license: own, folders: Map.of_pairs(folders) }
  convert(release, aliases.read(alias_csv), Decisions(), max_options)
}

test "a folder's override is required as well as the release's own declaration" {
  expect verdict("MIT or GPL 2", [("vendor/zlib", "Zlib")]) == :converted(Choice {
    record: :all_of([license("GPL-2.0-only"), license("Zlib")]),
    lost: [[license("MIT"), license("Zlib")]],
  })
}

test "an override that settles the choice loses nothing" {
  expect verdict("MIT or GPL 2", [("a", "Expat"), ("a/b", "MIT or Zlib")])
    == :converted(Choice { record: :all_of([license("MIT")]), lost: [] })
}

test "an override of the top folder doesn't cancel the release's own declaration" {
  expect verdict("GPL 2", [(each(".", "", "/"), "MIT")])
    == :converted(Choice { record: :all_of([license("GPL-2.0-only"), license("MIT")]), lost: [] })
}

test "one unclear declaration sends the release to review, with the problems of each" {
  expect verdict("MIT", [("a", "Mine"), ("b", "Zlib"), ("c", "")]) == :review([
    Problem { reason: :unknown_name, folder: "a", name: "Mine" },
    Problem { reason: :no_declaration, folder: "c" },
  ])
}

test "overrides don't stand in for a missing declaration" {
  expect verdict(none, [("src", "MIT")]) == :review([Problem { reason: :no_declaration }])
}

test "an unknown name goes to review even where the logic doesn't need it" {
  expect verdict("MIT or (MIT and Mine)", [])
    == :review([Problem { reason: :unknown_name, name: "Mine" }])
}

test "a restriction that has a row with no id goes to review" {
  known = aliases.read(alias_csv + "\nCommons Clause,,")
  text = each("MIT or Zlib with Commons Clause", "MIT and Commons Clause")
  expect convert(Release { package: "p", version: "1", license: text }, known, Decisions(), 100)
    == :review([Problem { reason: :ambiguous_name, name: "Commons Clause" }])
}

test "a release with too many options goes to review" {
  expect verdict("MIT or GPL 2", [("a", "Zlib or Apache-2.0")], 3)
    == :review([Problem { reason: :too_many_options }])
}

// Each ruling is a folder and what its declaration means. Their lines count from 1.
fn settled(
  own: Text,
  folders: [(Text, Text)],
  rulings: [(Text?, Text)],
  max_options: Int = 100,
) -> Verdict {
  known = aliases.read(alias_csv)
  release = Release { package: "p", version: "1", license: own, folders: Map.of_pairs(folders) }
  var recorded = Decisions()
  for at, (folder, means) in rulings {
    text = if folder is some(path) { release.folders[path] } else { own }
    subject = Subject { package: "p", folder, text }
    recorded.add(Decision {
      line: at + 1,
      subject,
      versions: ["1"],
      means: parser.parse(means, known),
    })
  }

  convert(release, known, recorded, max_options)
}

test "a decision stands in for a text that can't be read, whatever its fault" {
  text = each("", "BSD", "Mine", "MIT or", "MIT or Zlib and GPL 2", "(".repeat(5000) + "MIT")
  expect settled(text, [("a", "Zlib")], [(none, "MIT or GPL 2")])
    == verdict("MIT or GPL 2", [("a", "Zlib")])
}

test "readings conflict just when they offer different options" (first: Phrase, second: Phrase) {
  conflict = Problem { reason: :conflicting_decision, folder: "a" }
  by_decision = settled("MIT", [("a", "Mine")], [("a", first.written()), ("a", second.written())])
  by_author = settled("MIT", [("a", first.written())], [("a", second.written())])
  if every_set().all(accepted => first.is_met_by(accepted) == second.is_met_by(accepted)) {
    expect by_decision == verdict("MIT", [("a", first.written())]) and by_author == by_decision
  } else {
    expect by_decision == :review([Problem { ..conflict, lines: [1, 2] }])
    expect by_author == :review([Problem { ..conflict, lines: [1] }])
  }
}

test "readings with the same record conflict if they lose different options" {
  expect settled("MIT", [], [(none, "Expat"), (none, "MIT or (Zlib and GPL 2)"), (none, "MIT")])
    == :review([Problem { reason: :conflicting_decision, lines: [1, 2, 3] }])
}

test "a review lists only the problems that remain" {
  folders: List<(Text, Text)> = [("a", "BSD"), ("b", "BSD"), ("c", "Mine")]
  expect settled("BSD", folders, [("b", "MIT"), (none, "MIT"), ("a", "MIT"), ("b", "Zlib")])
    == :review([
      Problem { reason: :conflicting_decision, folder: "b", lines: [1, 4] },
      Problem { reason: :unknown_name, folder: "c", name: "Mine" },
    ])
}

test "comparing readings is subject to the limit on options, in any order" {
  var rulings: List<(Text?, Text)> = [(none, "MIT"), (none, "Zlib")]
  rulings.insert(each(0..3), (none, "MIT or Zlib or GPL 2"))
  expect settled("BSD", [], rulings, 2) == :review([Problem { reason: :too_many_options }])
  expect settled("BSD", [], rulings, 3)
    == :review([Problem { reason: :conflicting_decision, lines: [1, 2, 3] }])
}

test "too many options to compare is listed once, after the other problems" {
  folders: List<(Text, Text)> = [("a", "MIT or Zlib"), ("b", "")]
  expect settled("MIT or Zlib", folders, [(none, "MIT"), ("a", "MIT")], 1) == :review([
    Problem { reason: :no_declaration, folder: "b" },
    Problem { reason: :too_many_options },
  ])
}

test "a record is read with its folders, and its license may be missing" {
  expect read(`{"package":"p","version":"1","license":"MIT","folders":{"a":"Zlib"}}`) == Release {
    package: "p",
    version: "1",
    license: "MIT",
    folders: Map.of_pairs([("a", "Zlib")]),
  }

  expect read(each(`{"package":"p","version":"1"}`, `{"package":"p","version":"1","license":null}`))
    == Release { package: "p", version: "1" }
}

test "a record is refused if reading it could drop a declaration" {
  rest = each(
    `"folder":{"a":"GPL 2"}`,
    `"folders":{"a":"GPL 2","a":"MIT"}`,
    `"folders":{"a":null}`,
    `"license":"GPL 2"`,
  )

  expect read(`{"package":"p","version":"1","license":"MIT",` + rest + "}") fails json.Error { .. }
}

test "a record needs a package and a version" {
  expect read(each(`{"package":"p"}`, `{"package":"","version":"1"}`)) fails json.Error { .. }
}
