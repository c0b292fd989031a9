// The reviewers' decisions on what particular declarations mean.
import json { Json }
import ./aliases { Aliases }
import ./grammar { says_only }
import ./names { Declaration }
import ./parser
import ./problems { Problem }
import ./releases { Declared, Identifier, Release }
import ./terms { Terms }

type Versions = List<Identifier>
  where not it.is_empty(), "can't be empty", Set.of(it).size == it.size, "can't repeat a version"

// One line of a decisions file.
data Line is Json {
  package: Identifier,
  versions: Versions,
  folder: Text? = none,
  text: Text,
  means: Text??,  // none if it's missing, and some(none) if it's null
  note: json.RawJson? = none,
} where means is not none, `"means": is needed`

// What a decision is about, apart from the versions. With no folder, it's a release's own license.
pub data Subject { package: Text, folder: Text?, text: Text }

pub fn Subject.of(release: Release, declared: Declared) -> Subject {
  Subject { package: release.package, folder: declared.folder, text: declared.text }
}

pub data Decision { line: Int, subject: Subject, versions: List<Text>, means: Terms }

pub spec fn Decision.covers(self, release: Release, declared: Declared) -> Bool {
  @subject.package == release.package
    and @versions.has(release.version)
    and @subject.folder == declared.folder
    and @subject.text == declared.text
}

pub data UnreadableMeaning { problem: Problem }

pub fn UnreadableMeaning.message(self) -> Text {
  culprit = if @problem.name is some(name) { ": {json.quote(name)}" } else { "" }
  "\"means\": {@problem.reason.message}{culprit}"
}

fn Line.decision(self, line_number: Int, aliases: Aliases) -> Decision? {
  claim if succeeds { (result is none) == (@means is not some(some(_))) }
  claim if succeeds and result is some(decision) {
    decision.line == line_number
      and decision.subject == Subject { package: @package, folder: @folder, text: @text }
      and decision.versions == @versions
  }

  // A reviewer's words are read as strictly as an author's.
  claim if succeeds and result is some(decision) and @means is some(some(text)) {
    says_only(Declaration(text, aliases), decision.means)
  }

  some(some(text)) = @means else return none
  means = parser.parse(text, aliases) catch e { fail UnreadableMeaning { problem: e.problems[0] } }
  subject = Subject { package: @package, folder: @folder, text: @text }
  Decision { line: line_number, subject, versions: @versions, means }
}

// Returns none if the line is undecided. Skipping a misspelled `folder` would apply the decision to
// another declaration, so other fields are refused.
pub fn read(line: [u8], line_number: Int, aliases: Aliases) -> Decision? {
  json.decode_strict<Line>(line).decision(line_number, aliases)
}

pub fn undecided_line(subject: Subject, versions: [Text]) -> Text {
  json.encode(Line {
    package: subject.package,
    versions: versions.map(version => version),
    folder: subject.folder,
    text: subject.text,
    means: some(none),
  })
}

pub type Decisions {
  pub readonly listed: List<Decision> = [],

  // The positions in `listed` for each subject and version.
  index: Map<Subject, Map<Text, List<Int>>> = Map(),
}
  claim every subject: Subject {
    every version: Text {
      every at: Int {
        (@index.get(subject)?.get(version) else []).has(at)
          == (0 <= at < @listed.size
            and @listed[at].subject == subject
            and @listed[at].versions.has(version))
      }
    }
  }

pub fn Decisions.new() -> Decisions { Decisions {} }

pub fn Decisions.add(edit self, take decision: Decision) {
  claim @listed == old @listed + [old decision]

  edit by_version = @index.get_or_insert(decision.subject, Map())
  spec before = by_version
  for done, version in decision.versions {
    invariant every other: Text {
      every at: Int {
        (by_version.get(other) else []).has(at)
          == ((before.get(other) else []).has(at)
            or (at == @listed.size and decision.versions[..done].has(other)))
      }
    }

    by_version.get_or_insert(version, []).push(@listed.size)
  }

  @listed.push(decision)
}

fn Decisions.positions(self, release: Release, declared: Declared) -> [Int] {
  claim every at: Int {
    result.has(at) == (0 <= at < @listed.size and @listed[at].covers(release, declared))
  }

  if @listed.is_empty() { return [] }  // A run with no decisions needn't build a key.
  @index.get(Subject.of(release, declared))?.get(release.version) else []
}

// What a decision says, without its versions, which may be too many to copy for each of them.
pub data Ruling { line: Int, means: Terms }

// Returns what each decision that covers the declaration says, in the order that they were added.
pub fn Decisions.rulings(self, release: Release, declared: Declared) -> List<Ruling> {
  claim every ruling: Ruling {
    result.has(ruling) == any decision in @listed {
      decision.covers(release, declared)
        and ruling == Ruling { line: decision.line, means: decision.means }
    }
  }

  @positions(release, declared)
    .map(at => Ruling { line: @listed[at].line, means: @listed[at].means })
}

// The versions in which the decision on this line covers nothing.
pub data Unused { line: Int, versions: List<Text> }
pub Unused is Json

// A decision is in use even where the release that it covers stays in review.
pub fn Decisions.unused(self, releases: [Release]) -> List<Unused> {
  var used = Set<(Int, Text)>()
  for release in releases {
    for declared in release.declarations() {
      for at in @positions(release, declared) { used.add((at, release.version)) }
    }
  }

  var unused = List<Unused>()
  for at, decision in @listed {
    versions = decision.versions.filter(version => not used.has((at, version)))
    if not versions.is_empty() { unused.push(Unused { line: decision.line, versions }) }
  }

  unused
}
