import ./decisions { Subject }
import ./samples { Wording, alias_csv, decision_line, decisions_from }

// Each row is a package, a version and a declaration. Returns the groups and then the reviews.
fn outline(rows: [(Str, Str, Str)]) -> List<Text> {
  listed = rows.map(((package, version, license)) => Release { package, version, license })
  migration = migrate(listed, aliases.read(alias_csv), Decisions(), 100)
  groups = migration.groups.map(group => "{group.package} {group.versions.join(",")}")
  groups + migration.reviews.map(review => {
    "{review.release.package} {review.release.version} {review.problems[0].reason.name}"
  })
}

test "releases are grouped by meaning, and not by spelling" {
  expect outline([
    ("a", "1", "MIT or Zlib"),
    ("a", "2", "zlib OR (Expat)"),
    ("a", "3", "MIT or Zlib or (MIT and GPL 2)"),
  ]) == ["a 1,2,3"]
}

test "a change starts a new group, even if it's a change back" {
  expect outline([("a", "1", "MIT"), ("a", "2", "Zlib"), ("a", "3", "MIT")])
    == ["a 1", "a 2", "a 3"]
}

test "releases with the same record stay apart if they lose different options" {
  expect outline([("a", "1", "MIT"), ("a", "2", "MIT or (Zlib and GPL 2)")]) == ["a 1", "a 2"]
}

test "packages are grouped separately, however they're interleaved" {
  expect outline([("a", "1", "MIT"), ("b", "1", "MIT"), ("c", "1", "?"), ("a", "2", "MIT")])
    == ["a 1,2", "b 1", "c 1 unknown_name"]
}

test "no group spans a release that is in review" {
  expect outline([("a", "1", "MIT"), ("a", "2", "BSD"), ("a", "3", "MIT")])
    == ["a 1", "a 3", "a 2 ambiguous_name"]
}

test "each listing of a repeated release goes to review" {
  expect outline([("a", "1", "MIT"), ("a", "2", "MIT"), ("a", "1", each("MIT", "GPL 2"))])
    == ["a 2", "a 1 duplicate_release", "a 1 duplicate_release"]
}

test "only the unreadable declarations of converted releases are listed as decided" {
  subjects: List<(Text?, Text)> = [("z", "BSD"), (none, "BSD"), (none, "Expat"), ("z", "BSD")]
  lines = subjects.map(((folder, text)) => {
    decision_line(Subject { package: "p", folder, text }, ["1", "2", "3", "4"], "MIT")
  })

  listed = [
    Release { package: "p", version: "4", license: "BSD", folders: Map.of_pairs([("z", "BSD")]) },
    Release { package: "p", version: "3", license: "BSD", folders: Map.of_pairs([("z", "Mine")]) },
    Release { package: "p", version: "2", license: "Expat" },
    Release { package: "p", version: "1", license: "BSD" },
    Release { package: "p", version: "1", license: "BSD" },
  ]

  known = aliases.read(alias_csv)
  expect migrate(listed, known, decisions_from(lines, known), 100).decided == [
    Decided { package: "p", version: "4", folder: none, text: "BSD", lines: [2] },
    Decided { package: "p", version: "4", folder: "z", text: "BSD", lines: [1, 4] },
  ]
}

type Package = a | b

test "every release comes out once, with its unchanged neighbors" (
  history: List<(Package, Wording)>,
) {
  var groups = List<Text>(), reviews = List<Text>()
  for at, (package, wording) in history {
    if wording.fault is some(reason) {
      reviews.push("{package.name} {at} {reason.name}")
      continue
    }

    previous = history[..at].last_where(other => other.0 == package)
    if previous is some(other) and other.1.meaning == wording.meaning { continue }
    var versions = List<Text>()
    for later in at..history.size {
      if history[later].0 != package { continue }
      if history[later].1.meaning != wording.meaning { break }
      versions.push("{later}")
    }

    groups.push("{package.name} {versions.join(",")}")
  }

  versions = List.filled_by(history.size, at => "{at}")
  rows =
    List.filled_by(history.size, at => (history[at].0.name, versions[at][..], history[at].1.text))
  expect outline(rows) == groups + reviews
}
