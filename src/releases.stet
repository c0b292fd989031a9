// The registry's old records, and the declarations that each one makes.
import json { Json }
import ./aliases { Aliases }
import ./grammar { says_only }
import ./names { Declaration }
import ./parser
import ./problems { Problem }
import ./terms { Terms }

pub type Identifier = Text where not it.is_empty(), "can't be empty"

// One of the registry's old records.
pub data Release {
  package: Identifier,
  version: Identifier,
  license: Text? = none,
  folders: Map<Text, Text> = Map(),  // each folder's declaration, by its path
}

pub Release is Json

// Skipping a misspelled field or a repeated folder would drop a declaration, so both are refused.
pub fn read(line: [u8]) -> Release { json.decode_strict<Release>(line) }

pub fn is_record(line: [u8]) -> Bool {
  _ = read(line) catch _ { return false }
  true
}

// A release's own declaration has no folder.
pub data Declared { folder: Text?, text: Text }
pub type Parsed = clear(Terms) | unclear(List<Problem>)

// A user takes the whole release, so an override adds to the release's own declaration, which
// still covers the files outside that folder.
pub fn Release.declarations(self) -> List<Declared> {
  claim result.has(Declared { folder: none, text: @license else "" })
  claim every folder, text in @folders { result.has(Declared { folder, text }) }
  claim every declared in result {
    declared.text
      == if declared.folder is some(folder) { @folders.get(folder) } else { @license else "" }
  }

  overrides = @folders.map((folder, text) => Declared { folder, text })
  [Declared { folder: none, text: @license else "" }] + overrides
}

pub fn Declared.parsed(self, aliases: Aliases) -> Parsed {
  claim if result is :clear(terms) { says_only(Declaration(@text, aliases), terms) }
  claim if parser.parse(@text, aliases) returns terms { result == :clear(terms) }

  terms = parser.parse(@text, aliases) catch e {
    return :unclear(e.problems.map(problem => Problem { ..problem, folder: @folder }))
  }

  :clear(terms)
}
