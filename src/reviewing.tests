// A model of settling, written apart from the code, for small registries with a few decisions.
import ./aliases
import ./decided { Decided }
import ./decisions { Decisions, Subject, Unused }
import ./migration { Migration, migrate }
import ./problems { Problem, Reason }
import ./releases { Release }
import ./samples { Wording, alias_csv, decision_line, decisions_from }
import ./worksheet { Question }

type Readable = Wording where it.meaning != 0
type Package = a | b
type Version = x | y | z
type Place = own | folder

data Listing { package: Package, version: Version, own: Wording, folder: Wording? }
type Listings = List<Listing> where it.size <= 5

// A line takes its package and its text from one of the listings, so that it often covers
// something.
data Draft { listing: u8, place: Place, versions: List<Version>, means: Readable? }
type Drafts = List<Draft> where it.size <= 6

data Line { subject: Subject, versions: List<Text>, means: Readable? }

fn Listing.wordings(self) -> List<(Text?, Wording)> {
  if @folder is some(wording) { [(none, @own), ("sub", wording)] } else { [(none, @own)] }
}

fn Listing.subject(self, folder: Text?, wording: Wording) -> Subject {
  Subject { package: @package.name, folder, text: wording.text }
}

fn Listing.release(self) -> Release {
  var release = Release { package: @package.name, version: @version.name, license: @own.text }
  if @folder is some(wording) { release.folders["sub"] = wording.text }
  release
}

fn Draft.line(self, listings: [Listing]) -> Line {
  listing = listings[Int(@listing) % listings.size]
  subject = match @place {
    :own => listing.subject(none, listing.own)
    :folder => listing.subject("sub", listing.folder else listing.own)
  }

  versions = Set.of(@versions + [listing.version]).map(version => "{version.name}")
  Line { subject, versions, means: @means }
}

fn Line.covers(self, subject: Subject, version: Str) -> Bool {
  @means is not none and @subject == subject and @versions.any(listed => listed == version)
}

data Expected {
  // The releases with `means` in place of each settled text, and a blank for each conflict.
  rewritten: List<Release> = [],
  reviews: List<(Release, List<(Reason, Text?, List<Int>)>)> = [],
  decided: List<Decided> = [],
  questions: List<Question> = [],
}

fn Expected.ask(edit self, subject: Subject, version: Text) {
  if @questions.find_where(question => question.subject == subject) is some(at) {
    @questions[at].versions.push(version)
  } else {
    @questions.push(Question { subject, versions: [version] })
  }
}

fn Expected.add(edit self, listing: Listing, lines: [Line]) {
  release = listing.release()
  var rewritten = listing, problems = List<(Reason, Text?, List<Int>)>(), decided = List<Decided>()
  for (folder, wording) in listing.wordings() {
    subject = listing.subject(folder, wording)
    var compared = [wording].filter(own => own.meaning != 0), numbers = List<Int>()
    for at, line in lines {
      if line.covers(subject, release.version) and line.means is some(means) {
        compared.push(means)
        numbers.push(at + 1)
      }
    }

    var settled = Wording.blank
    if compared.is_empty() and wording.fault is some(reason) {
      problems.push((reason, folder, []))
      @ask(subject, release.version)
    } else if compared.any(other => other.meaning != compared[0].meaning) {
      problems.push((:conflicting_decision, folder, numbers))
    } else {
      settled = compared[compared.size - 1]
      if wording.meaning == 0 {
        decided.push(Decided {
          package: release.package,
          version: release.version,
          folder,
          text: wording.text,
          lines: numbers,
        })
      }
    }

    if folder is none { rewritten.own = settled } else { rewritten.folder = settled }
  }

  @rewritten.push(rewritten.release())
  if problems.is_empty() { @decided.extend(decided) } else { @reviews.push((release, problems)) }
}

fn model(listings: [Listing], lines: [Line]) -> Expected {
  var expected = Expected {}
  for listing in listings {
    times =
      listings.count(other => other.package == listing.package and other.version == listing.version)
    if times == 1 {
      expected.add(listing, lines)
    } else {
      expected.rewritten.push(listing.release())
      expected.reviews.push((listing.release(), [(:duplicate_release, none, [])]))
    }
  }

  expected.questions.sort_by(question => -question.versions.size)
  expected
}

fn model_unused(listings: [Listing], lines: [Line]) -> List<Unused> {
  var unused = List<Unused>()
  for at, line in lines {
    versions = line.versions.filter(version => not listings.any(listing => {
      listing.version.name == version and listing.wordings()
        .any(((folder, wording)) => { line.covers(listing.subject(folder, wording), version) })
    }))

    if line.means is not none and not versions.is_empty() {
      unused.push(Unused { line: at + 1, versions })
    }
  }

  unused
}

fn recorded(lines: [Line]) -> Decisions {
  written = lines.map(line => decision_line(line.subject, line.versions, line.means?.text))
  decisions_from(written, aliases.read(alias_csv))
}

fn migrated(listed: [Release], lines: [Line], max_options: Int = 100) -> Migration {
  migrate(listed, aliases.read(alias_csv), recorded(lines), max_options)
}

fn asked(result: Migration, lines: [Line]) -> List<Question> {
  worksheet.questions(result.reviews, aliases.read(alias_csv), recorded(lines))
}

test "settling any small registry matches a model" (
  first: Listing,
  more: Listings,
  drafts: Drafts,
) {
  listings = [first] + more
  lines = drafts.map(draft => draft.line(listings))
  listed = listings.map(listing => listing.release())
  expected = model(listings, lines)
  result = migrated(listed, lines)

  expect result.groups == migrated(expected.rewritten, []).groups
  expect result.reviews.map(review => {
    (
      review.release,
      review.problems.map(problem => (problem.reason, problem.folder, problem.lines)),
    )
  }) == expected.reviews

  expect result.decided == expected.decided
  expect recorded(lines).unused(listed) == model_unused(listings, lines)
  expect asked(result, lines) == expected.questions
}

test "filling in the whole worksheet leaves only what a decision can't settle" (
  first: Listing,
  more: Listings,
  drafts: Drafts,
  means: Readable,
  is_tight: Bool,
) {
  listings = [first] + more
  listed = listings.map(listing => listing.release())
  max_options = if is_tight { 1 } else { 100 }
  var lines = drafts.map(draft => draft.line(listings))
  before = migrated(listed, lines, max_options)
  for question in asked(before, lines) {
    lines.push(Line { subject: question.subject, versions: question.versions, means })
  }

  after = migrated(listed, lines, max_options)
  expect asked(after, lines).is_empty() and conflicts(after) == conflicts(before)
  expect after.reviews.flat_map(review => review.problems).all(problem => {
    problem.reason is :duplicate_release | :conflicting_decision | :too_many_options
  })
}

fn conflicts(result: Migration) -> List<Problem> {
  problems = result.reviews.flat_map(review => review.problems)
  problems.filter(problem => problem.reason is :conflicting_decision)
}
