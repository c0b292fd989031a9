// The reviewers' decisions on what particular declarations mean.
import json { Json }
import ./aliases { Aliases }
import ./grammar { says_only }
import ./names { Declaration }
import ./parser
import ./problems { Problem }
import ./releases { Identifier }
import ./terms { Terms }

type Versions = List<Identifier>
  where not it.is_empty(), "can't be empty", Set.of(it).size == it.size, "can't repeat a version"

// One line of a decisions file.
data Line is Json {
  package: Identifier,
  versions: Versions,
  folder: Text? = none,
  text: Text,
  means: Text??,  // none if it's missing, and some(none) if it's null
  note: json.RawJson? = none,
} where means is not none, `"means": is needed`

// What a decision is about, apart from the versions. With no folder, it's a release's own license.
pub data Subject { package: Text, folder: Text?, text: Text }

pub data Decision { line: Int, subject: Subject, versions: List<Text>, means: Terms }

pub data UnreadableMeaning { problem: Problem }

fn Line.decision(self, line_number: Int, aliases: Aliases) -> Decision? {
  claim if succeeds { (result is none) == (@means is not some(some(_))) }
  claim if succeeds and result is some(decision) {
    decision.line == line_number
      and decision.subject == Subject { package: @package, folder: @folder, text: @text }
      and decision.versions == @versions
  }

  // A reviewer's words are read as strictly as an author's.
  claim if succeeds and result is some(decision) and @means is some(some(text)) {
    says_only(Declaration(text, aliases), decision.means)
  }

  some(some(text)) = @means else return none
  means = parser.parse(text, aliases) catch e { fail UnreadableMeaning { problem: e.problems[0] } }
  subject = Subject { package: @package, folder: @folder, text: @text }
  Decision { line: line_number, subject, versions: @versions, means }
}

// Returns none if the line is undecided. Skipping a misspelled `folder` would apply the decision to
// another declaration, so other fields are refused.
pub fn read(line: [u8], line_number: Int, aliases: Aliases) -> Decision? {
  json.decode_strict<Line>(line).decision(line_number, aliases)
}
