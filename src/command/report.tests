// The report that the command writes for a registry.
import server/scenarios { run_command }
import ../main { check_case, refused, with_tool }
import ../problems { Reason }

test "a package's releases are grouped in the order listed, until a change or a review"
    with scenarios {
  check_case(
    "",
    input: [
      `{"package":"ash","version":"10","license":"MIT"}`,
      `{"package":"box","version":"1","license":"Zlib"}`,
      `{"package":"ash","version":"9","license":"Expat or (MIT and Zlib)"}`,
      `{"package":"ash","version":"2","license":"MIT or (Zlib and GPL 2)"}`,
      `{"package":"ash","version":"3","license":"MIT"}`,
      `{"package":"box","version":"2","license":" "}`,
      `{"package":"box","version":"3","license":"Zlib"}`,
    ],
    exit_code: 1,
    output: [
      `{`,
      `  "records": [`,
      `    {"package":"ash","versions":["10","9"],"all_of":["MIT"]},`,
      `    {"package":"box","versions":["1"],"all_of":["Zlib"]},`,
      `    {"package":"ash","versions":["2"],"all_of":["MIT"]},`,
      `    {"package":"ash","versions":["3"],"all_of":["MIT"]},`,
      `    {"package":"box","versions":["3"],"all_of":["Zlib"]}`,
      `  ],`,
      `  "lost": [`,
      `    {"package":"ash","versions":["2"],"options":[["GPL-2.0-only","Zlib"]]}`,
      `  ],`,
      `  "review": [`,
      `    {"package":"box","version":"2","license":" ","problems":[{"reason":"no_declaration","message":"no license is declared"}]}`,
      `  ]`,
      `}`,
    ],
    error_has: "converted 6 releases into 5 records (1 with lost options); 1 release for review",
  )
}

const misplaced_message = "`with` has to join one license to one exception"

test "an exception stays with its license, and wording with two readings goes to review"
    with scenarios {
  check_case(
    "",
    input: [
      `{"package":"elm","version":"1","license":"(MIT or GPL 2) with Classpath exception"}`,
      `{"package":"elm","version":"2","license":"MIT and Classpath exception"}`,
      `{"package":"elm","version":"3","license":"GPL 2 with Classpath exception","folders":{".":"GPL 2"}}`,
      `{"package":"elm","version":"4","license":"MIT or Apache 2"}`,
      `{"package":"elm","version":"5","license":"Apache 2 or MIT or (Zlib and GPL 2)"}`,
    ],
    exit_code: 1,
    output: [
      `{`,
      `  "records": [`,
      `    {"package":"elm","versions":["3"],"all_of":["GPL-2.0-only","GPL-2.0-only WITH Classpath-exception-2.0"]},`,
      `    {"package":"elm","versions":["5"],"any_of":["Apache-2.0","MIT"]}`,
      `  ],`,
      `  "lost": [`,
      `    {"package":"elm","versions":["5"],"options":[["GPL-2.0-only","Zlib"]]}`,
      `  ],`,
      `  "review": [`,
      `    {"package":"elm","version":"1","license":"(MIT or GPL 2) with Classpath exception","problems":[{"reason":"misplaced_exception","message":"`
        + misplaced_message
        + `"}]},`,
      `    {"package":"elm","version":"2","license":"MIT and Classpath exception","problems":[{"reason":"misplaced_exception","name":"Classpath exception","message":"`
        + misplaced_message
        + `"}]},`,
      `    {"package":"elm","version":"4","license":"MIT or Apache 2","problems":[{"reason":"ambiguous_wording","message":"the words can be split into known names in more than one way"}]}`,
      `  ]`,
      `}`,
    ],
    more_rows: "MIT or Apache 2,Dual-1.0,\n",
  )
}

test "--max-options counts the options of a release together with its folders" with scenarios {
  check_case(
    "--max-options 3",
    input: [
      `{"package":"fir","version":"1","license":"MIT or Zlib or GPL 2"}`,
      `{"package":"fir","version":"2","license":"MIT or GPL 2","folders":{"vendor":"Zlib or Apache 2"}}`,
      `{"package":"fir","version":"3","license":"MIT or GPL 2","folders":{"vendor":"Zlib or Apache 2","core":"MIT"}}`,
    ],
    exit_code: 1,
    output: [
      `{`,
      `  "records": [`,
      `    {"package":"fir","versions":["1"],"any_of":["GPL-2.0-only","MIT","Zlib"]},`,
      `    {"package":"fir","versions":["3"],"all_of":["Apache-2.0","MIT"]}`,
      `  ],`,
      `  "lost": [`,
      `    {"package":"fir","versions":["3"],"options":[["MIT","Zlib"]]}`,
      `  ],`,
      `  "review": [`,
      `    {"package":"fir","version":"2","license":"MIT or GPL 2","folders":{"vendor":"Zlib or Apache 2"},"problems":[{"reason":"too_many_options","message":"there are more options to work through than --max-options allows"}]}`,
      `  ]`,
      `}`,
    ],
  )
}

// A model of the whole command, which covers the reading and writing that the claims don't.

type Package = a | b

// These are out of order both as text and as numbers.
table Version | text: Str {
  nine        | "9"
  ten         | "10"
  two         | "2.0"
  beta        | "2.0-beta"
  one         | "1"
}

// `fields` is the old record's, and the others are what the report should say for it.
table Content | fields: Str                          | record: Str               | lost: Str | problem: Str {
  either      | `"license":"Expat or zlib"`          | `"any_of":["MIT","Zlib"]` | ""        | ""
  reworded    | `"license":"(Zlib) OR MIT License"`  | `"any_of":["MIT","Zlib"]` | ""        | ""
  both        | `"license":"MIT and Zlib"`           | `"all_of":["MIT","Zlib"]` | ""        | ""
  lossy       | `"license":"MIT or GPLv2+CE","folders":{"z":"zlib"}` | `"all_of":["GPL-2.0-only WITH Classpath-exception-2.0","Zlib"]` | `[["MIT","Zlib"]]` | ""
  unknown     | `"license":" My  terms"`             | ""                        | ""        | `"reason":"unknown_name","name":"My  terms"`
  blank       | `"license":"MIT","folders":{"z":""}` | ""                        | ""        | `"reason":"no_declaration","folder":"z"`
}

data Listing { package: Package, version: Version, content: Content }
type Listings = List<Listing> where it.size <= 8

fn Listing.fields(self) -> Text {
  `"package":"` + @package.name + `","version":"` + @version.text + `",` + @content.fields
}

fn model_array(entries: [Text]) -> Text {
  if entries.is_empty() { return "[]" }
  "[\n    " + entries.map(entry => "\{{entry}}").join(",\n    ") + "\n  ]"
}

// Returns what the review says of this listing, or nothing if it's converted.
fn model_problem(listing: Listing, listings: [Listing]) -> Text {
  times =
    listings.count(other => other.package == listing.package and other.version == listing.version)
  if times > 1 {
    return `"reason":"duplicate_release","message":"` + Reason.duplicate_release.message + `"`
  }

  if listing.content.problem == "" { return "" }
  reason: Reason = if listing.content == :unknown { :unknown_name } else { :no_declaration }
  listing.content.problem + `,"message":"` + reason.message + `"`
}

fn model_report(listings: [Listing]) -> Text {
  var records = List<Text>(), lost = List<Text>(), review = List<Text>()
  for at, listing in listings {
    problem = model_problem(listing, listings)
    if problem != "" {
      review.push(listing.fields() + `,"problems":[{` + problem + "}]")
      continue
    }

    earlier = listings[..at].filter(other => other.package == listing.package)
    if earlier.last() is some(previous) and is_unchanged(previous, listing, listings) { continue }
    var versions = List<Text>()
    for later in listings[at..].filter(other => other.package == listing.package) {
      if not is_unchanged(later, listing, listings) { break }
      versions.push(`"` + later.version.text + `"`)
    }

    group = `"package":"` + listing.package.name + `","versions":[` + versions.join(",") + "],"
    records.push(group + listing.content.record)
    if listing.content.lost != "" { lost.push(group + `"options":` + listing.content.lost) }
  }

  """
    \{
      "records": {model_array(records)},
      "lost": {model_array(lost)},
      "review": {model_array(review)}
    }

    """
}

fn is_unchanged(other: Listing, converted: Listing, listings: [Listing]) -> Bool {
  model_problem(other, listings) == "" and other.content.record == converted.content.record
}

fn check_registry(listings: [Listing]) {
  with_tool(() => {
    result =
      run_command("-a table", input: listings.map(listing => "\{{listing.fields()}}\n").join(""))
    if listings.is_empty() {
      expect result == refused("standard input: no releases")
      return
    }

    expect result.stdout == model_report(listings)
    expect result.exit_code
      == if listings.any(listing => model_problem(listing, listings) != "") { 1 } else { 0 }
  })
}

test "the report of any small registry matches a model" (listings: Listings) with scenarios {
  check_registry(listings)
}

test "a release that's listed twice in a row goes to review, and ends its group" with scenarios {
  versions = [Version.nine, :ten, :ten, :two, :one]
  content = each(Content.all)
  check_registry(versions.map(version => Listing { package: :a, version, content }))
}
