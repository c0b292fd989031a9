import ./conversion { Verdict, convert, verdict }
import ./decisions { Subject }
import ./samples { Phrase, alias_csv, decision_line, decisions_from, every_set }

// Each ruling is a folder and what its declaration means. Their lines count from 1.
fn settled(
  own: Text,
  folders: [(Text, Text)],
  rulings: [(Text?, Text)],
  max_options: Int = 100,
) -> Verdict {
  known = aliases.read(alias_csv)
  release = Release { package: "p", version: "1", license: own, folders: Map.of_pairs(folders) }
  lines = rulings.map(((folder, means)) => {
    text = if folder is some(path) { release.folders[path] } else { own }
    decision_line(Subject { package: "p", folder, text }, ["1"], means)
  })

  convert(release, known, decisions_from(lines, known), max_options)
}

test "a decision stands in for a text that can't be read, whatever its fault" {
  text = each("", "BSD", "Mine", "MIT or", "MIT or Zlib and GPL 2", "(".repeat(5000) + "MIT")
  expect settled(text, [("a", "Zlib")], [(none, "MIT or GPL 2")])
    == verdict("MIT or GPL 2", [("a", "Zlib")])
}

test "a decision conflicts with the author or another just when they offer different options" (
  first: Phrase,
  second: Phrase,
) {
  conflict = Problem { reason: :conflicting_decision, folder: "a" }
  by_decision = settled("MIT", [("a", "Mine")], [("a", first.written()), ("a", second.written())])
  by_author = settled("MIT", [("a", first.written())], [("a", second.written())])
  if every_set().all(accepted => first.is_met_by(accepted) == second.is_met_by(accepted)) {
    expect by_decision == verdict("MIT", [("a", first.written())]) and by_author == by_decision
  } else {
    expect by_decision == :review([Problem { ..conflict, lines: [1, 2] }])
    expect by_author == :review([Problem { ..conflict, lines: [1] }])
  }
}

test "decisions conflict if they have the same record but lose different options" {
  expect settled("MIT", [], [(none, "Expat"), (none, "MIT or (Zlib and GPL 2)"), (none, "MIT")])
    == :review([Problem { reason: :conflicting_decision, lines: [1, 2, 3] }])
}

test "a review lists only the problems that remain" {
  folders: List<(Text, Text)> = [("a", "BSD"), ("b", "BSD"), ("c", "Mine")]
  expect settled("BSD", folders, [("b", "MIT"), (none, "MIT"), ("a", "MIT"), ("b", "Zlib")])
    == :review([
      Problem { reason: :conflicting_decision, folder: "b", lines: [1, 4] },
      Problem { reason: :unknown_name, folder: "c", name: "Mine" },
    ])
}

test "comparing decisions is subject to the limit on options, in any order" {
  var rulings: List<(Text?, Text)> = [(none, "MIT"), (none, "Zlib")]
  rulings.insert(each(0..3), (none, "MIT or Zlib or GPL 2"))
  expect settled("BSD", [], rulings, 2) == :review([Problem { reason: :too_many_options }])
  expect settled("BSD", [], rulings, 3)
    == :review([Problem { reason: :conflicting_decision, lines: [1, 2, 3] }])
}

test "too many options to compare is listed once, after the other problems" {
  folders: List<(Text, Text)> = [("a", "MIT or Zlib"), ("b", "")]
  expect settled("MIT or Zlib", folders, [(none, "MIT"), ("a", "MIT")], 1) == :review([
    Problem { reason: :no_declaration, folder: "b" },
    Problem { reason: :too_many_options },
  ])
}
