// Reads each of a release's declarations together with the decisions that cover it.
import ./aliases { Aliases }
import ./choice { all_agree }
import ./decisions { Decisions, Ruling }
import ./options { Option }
import ./problems { Problem }
import ./releases { Declared, Parsed, Release }
import ./terms { Terms, satisfies }

// What a declaration comes to once its decisions are counted. A conflict makes it `unclear`.
pub type Settled = clear(Terms) | unclear(List<Problem>) | too_large_to_compare

spec fn is_as_parsed(settled: Settled, parsed: Parsed) -> Bool {
  match parsed {
    :clear(terms) => settled == :clear(terms)
    :unclear(problems) => settled == :unclear(problems)
  }
}

spec fn mean_the_same(first: Terms, second: Terms) -> Bool {
  every accepted: Option { satisfies(accepted, first) == satisfies(accepted, second) }
}

fn settle(declared: Declared, rulings: [Ruling], aliases: Aliases, max_options: Int) -> Settled {
  // A declaration that no decision covers is read as if there were none.
  claim if rulings.is_empty() { is_as_parsed(result, declared.parsed(aliases)) }

  // A decision never overrides the author's readable words or another decision.
  claim if result is :clear(terms) {
    (if declared.parsed(aliases) is :clear(own) { terms == own })
      and every ruling in rulings { mean_the_same(terms, ruling.means) }
  }

  // A sole decision settles a text that can't be read.
  claim if rulings is [ruling] and declared.parsed(aliases) is :unclear(_) {
    result == :clear(ruling.means)
  }

  // Once it's covered, the text's own problems are gone.
  claim if not rulings.is_empty() and result is :unclear(problems) {
    problems is [problem] and problem.reason is :conflicting_decision
  }

  own = declared.parsed(aliases)
  if rulings.is_empty() {
    return match take own {
      :clear(terms) => :clear(terms)
      :unclear(problems) => :unclear(problems)
    }
  }

  var compared = rulings.map(ruling => ruling.means)
  if own is :clear(terms) { compared.insert(0, terms) }
  agree = all_agree(compared, max_options) catch _ { return :too_large_to_compare }
  if agree { return :clear(compared[0]) }
  lines = rulings.map(ruling => ruling.line)
  :unclear([Problem { reason: :conflicting_decision, folder: declared.folder, lines }])
}

pub fn settle_each(
  release: Release,
  aliases: Aliases,
  decisions: Decisions,
  max_options: Int,
) -> List<Settled> {
  // A decision has no effect on a declaration that it doesn't cover.
  claim result.size == release.declarations().size
    and every at, declared in release.declarations() {
      is_as_parsed(result[at], declared.parsed(aliases))
        or any decision in decisions.listed { decision.covers(release, declared) }
    }

  release.declarations().map(declared => {
    settle(declared, decisions.rulings(release, declared), aliases, max_options)
  })
}

// Whether the declaration is one that can't be read, and that some decision covers.
pub spec fn is_decided(
  release: Release,
  declared: Declared,
  aliases: Aliases,
  decisions: Decisions,
) -> Bool {
  declared.parsed(aliases) is :unclear(_)
    and any decision in decisions.listed { decision.covers(release, declared) }
}
