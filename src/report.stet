// Writes the result as one JSON document, with an entry on each line so that it diffs well.
import json { Json }
import ./decisions { Unused }
import ./migration { Group, Migration, Review }
import ./problems { Problem }
import ./terms { License }

// Exactly one of the two lists is present.
data RecordEntry is Json {
  package: Text,
  versions: List<Text>,
  all_of: List<Text>? = none,
  any_of: List<Text>? = none,
}

data LostEntry is Json { package: Text, versions: List<Text>, options: List<List<Text>> }

data ReviewEntry is Json {
  package: Text,
  version: Text,
  license: Text?,
  folders: Map<Text, Text>?,
  problems: List<ProblemEntry>,
}

data ProblemEntry is Json {
  reason: Text,
  folder: Text?,
  name: Text?,
  candidates: List<Text>?,
  lines: List<Int>?,
  message: Text,
}

// Whether the list is there, and has just the labels of these licenses.
spec fn lists(written: List<Text>?, licenses: [License]) -> Bool {
  written is some(texts) and texts.size == licenses.size and every at, license in licenses {
    texts[at].bytes
      == license.id.bytes
        + if license.exception is some(id) { " WITH ".bytes + id.bytes } else { [] }
  }
}

fn labels(licenses: [License]) -> List<Text> { licenses.map(license => license.label()) }

fn record_entry(group: Group) -> RecordEntry {
  claim result.package == group.package and result.versions == group.versions

  // All-of is never written as any-of, and each exception is written with its own license.
  claim match group.choice.record {
    :all_of(licenses) => lists(result.all_of, licenses) and result.any_of is none
    :any_of(licenses) => lists(result.any_of, licenses) and result.all_of is none
  }

  entry = RecordEntry { package: group.package, versions: group.versions }
  match group.choice.record {
    :all_of(licenses) => RecordEntry { ..entry, all_of: labels(licenses) }
    :any_of(licenses) => RecordEntry { ..entry, any_of: labels(licenses) }
  }
}

fn lost_entry(group: Group) -> LostEntry {
  claim result.package == group.package and result.versions == group.versions
  claim result.options.size == group.choice.lost.size
    and every at, option in group.choice.lost { lists(result.options[at], option) }

  options = group.choice.lost.map(option => labels(option))
  LostEntry { package: group.package, versions: group.versions, options }
}

fn review_entry(review: Review) -> ReviewEntry {
  // The reviewer sees the author's original text.
  claim result.package == review.release.package and result.version == review.release.version
  claim result.license == review.release.license
  claim every folder: Text {
    result.folders?.get(folder) == review.release.folders.get(folder)
  }

  release = review.release
  ReviewEntry {
    package: release.package,
    version: release.version,
    license: release.license,
    folders: if release.folders.is_empty() { none } else { release.folders },
    problems: review.problems.map(problem => problem_entry(problem)),
  }
}

fn problem_entry(problem: Problem) -> ProblemEntry {
  ProblemEntry {
    reason: problem.reason.name,
    folder: problem.folder,
    name: problem.name,
    candidates: if problem.candidates.is_empty() { none } else { problem.candidates },
    lines: if problem.lines.is_empty() { none } else { problem.lines },
    message: problem.reason.message,
  }
}

fn write_array<T, E>(items: [T], encode: fn(T) -> Text, add: fn([u8]) fails E) {
  add("[")
  for at, item in items {
    add(if at == 0 { "\n    " } else { ",\n    " })
    add(encode(item))
  }

  add(if items.is_empty() { "]" } else { "\n  ]" })
}

fn has_loss(group: Group) -> Bool { not group.choice.lost.is_empty() }

// `unused` is none if no decisions file was given, and then both lists on decisions are left out.
pub fn write<E>(migration: Migration, unused: List<Unused>?, add: fn([u8]) fails E) {
  lossy = migration.groups.filter(has_loss)
  add("\{\n  \"records\": ")
  write_array(migration.groups, group => json.encode(record_entry(group)), add)
  add(",\n  \"lost\": ")
  write_array(lossy, group => json.encode(lost_entry(group)), add)
  add(",\n  \"review\": ")
  write_array(migration.reviews, review => json.encode(review_entry(review)), add)
  if unused is some(entries) {
    add(",\n  \"decided\": ")
    write_array(migration.decided, entry => json.encode(entry), add)
    add(",\n  \"unused\": ")
    write_array(entries, entry => json.encode(entry), add)
  }

  add("\n}\n")
}

pub fn summary(migration: Migration) -> Text {
  converted = migration.groups.sum(group => group.versions.size).with_noun("release", "releases")
  records = migration.groups.size.with_noun("record", "records")
  lossy = migration.groups.count(has_loss).with_commas()
  reviews = migration.reviews.size.with_noun("release", "releases")
  "converted {converted} into {records} ({lossy} with lost options); {reviews} for review"
}
