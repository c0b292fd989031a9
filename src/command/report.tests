// The report, against a model of the whole command. That covers the reading and writing, which the
// claims don't.
import server/scenarios { run_command }
import ../main { refused, with_tool }
import ../problems { Reason }

type Package = a | b

// These are out of order both as text and as numbers.
table Version | text: Str {
  nine        | "9"
  ten         | "10"
  two         | "2.0"
  beta        | "2.0-beta"
  one         | "1"
}

// `fields` is the old record's, and the others are what the report should say for it.
table Content | fields: Str                          | record: Str               | lost: Str | problem: Str {
  either      | `"license":"Expat or zlib"`          | `"any_of":["MIT","Zlib"]` | ""        | ""
  reworded    | `"license":"(Zlib) OR MIT License"`  | `"any_of":["MIT","Zlib"]` | ""        | ""
  both        | `"license":"MIT and Zlib"`           | `"all_of":["MIT","Zlib"]` | ""        | ""
  lossy       | `"license":"MIT or GPLv2+CE","folders":{"z":"zlib"}` | `"all_of":["GPL-2.0-only WITH Classpath-exception-2.0","Zlib"]` | `[["MIT","Zlib"]]` | ""
  unknown     | `"license":" My  terms"`             | ""                        | ""        | `"reason":"unknown_name","name":"My  terms"`
  blank       | `"license":"MIT","folders":{"z":""}` | ""                        | ""        | `"reason":"no_declaration","folder":"z"`
}

data Listing { package: Package, version: Version, content: Content }
type Listings = List<Listing> where it.size <= 8

fn Listing.fields(self) -> Text {
  `"package":"` + @package.name + `","version":"` + @version.text + `",` + @content.fields
}

fn model_array(entries: [Text]) -> Text {
  if entries.is_empty() { return "[]" }
  "[\n    " + entries.map(entry => "\{{entry}}").join(",\n    ") + "\n  ]"
}

// Returns what the review says of this listing, or nothing if it's converted.
fn model_problem(listing: Listing, listings: [Listing]) -> Text {
  times =
    listings.count(other => other.package == listing.package and other.version == listing.version)
  if times > 1 {
    return `"reason":"duplicate_release","message":"` + Reason.duplicate_release.message + `"`
  }

  if listing.content.problem == "" { return "" }
  reason: Reason = if listing.content == :unknown { :unknown_name } else { :no_declaration }
  listing.content.problem + `,"message":"` + reason.message + `"`
}

fn model_report(listings: [Listing]) -> Text {
  var records = List<Text>(), lost = List<Text>(), review = List<Text>()
  for at, listing in listings {
    problem = model_problem(listing, listings)
    if problem != "" {
      review.push(listing.fields() + `,"problems":[{` + problem + "}]")
      continue
    }

    earlier = listings[..at].filter(other => other.package == listing.package)
    if earlier.last() is some(previous) and is_unchanged(previous, listing, listings) { continue }
    var versions = List<Text>()
    for later in listings[at..].filter(other => other.package == listing.package) {
      if not is_unchanged(later, listing, listings) { break }
      versions.push(`"` + later.version.text + `"`)
    }

    group = `"package":"` + listing.package.name + `","versions":[` + versions.join(",") + "],"
    records.push(group + listing.content.record)
    if listing.content.lost != "" { lost.push(group + `"options":` + listing.content.lost) }
  }

  """
    \{
      "records": {model_array(records)},
      "lost": {model_array(lost)},
      "review": {model_array(review)}
    }

    """
}

fn is_unchanged(other: Listing, converted: Listing, listings: [Listing]) -> Bool {
  model_problem(other, listings) == "" and other.content.record == converted.content.record
}

fn check_registry(listings: [Listing]) {
  with_tool(() => {
    result =
      run_command("-a table", input: listings.map(listing => "\{{listing.fields()}}\n").join(""))
    if listings.is_empty() {
      expect result == refused("standard input: no releases")
      return
    }

    expect result.stdout == model_report(listings)
    expect result.exit_code
      == if listings.any(listing => model_problem(listing, listings) != "") { 1 } else { 0 }
  })
}

test "the report of any small registry matches a model" (listings: Listings) with scenarios {
  check_registry(listings)
}

test "a release that's listed twice in a row goes to review, and ends its group" with scenarios {
  versions = [Version.nine, :ten, :ten, :two, :one]
  content = each(Content.all)
  check_registry(versions.map(version => Listing { package: :a, version, content }))
}
