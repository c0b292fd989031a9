// The report's `decided` list, which shows where a decision stood in for an author's words.
import json { Json }
import ./aliases { Aliases }
import ./decisions { Decisions }
import ./releases { Declared, Release }
import ./settling { is_decided }

// A declaration that can't be read, with the lines of the decisions that cover it.
pub data Decided { package: Text, version: Text, folder: Text?, text: Text, lines: List<Int> }
pub Decided is Json

pub fn decided_in(release: Release, aliases: Aliases, decisions: Decisions) -> List<Decided> {
  claim every declared in release.declarations() {
    if is_decided(release, declared, aliases, decisions) {
      any entry in result {
        entry.package == release.package
          and entry.version == release.version
          and entry.folder == declared.folder
          and entry.text == declared.text
      }
    }
  }

  // Nothing else is listed, and an entry has the line of each decision that covers it and no other.
  claim every entry in result {
    declared = Declared { folder: entry.folder, text: entry.text }
    entry.package == release.package
      and entry.version == release.version
      and release.declarations().has(declared)
      and is_decided(release, declared, aliases, decisions)
      and every line: Int {
        entry.lines.has(line) == any decision in decisions.listed {
          decision.covers(release, declared) and decision.line == line
        }
      }
  }

  if decisions.listed.is_empty() { return [] }
  release.declarations().filter_map(declared => {
    lines = decisions.rulings(release, declared).map(ruling => ruling.line)
    if lines.is_empty() or declared.parsed(aliases) is :clear(_) { return none }
    Decided {
      package: release.package,
      version: release.version,
      folder: declared.folder,
      text: declared.text,
      lines,
    }
  })
}
