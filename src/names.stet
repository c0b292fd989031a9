// Finds the alias table's names in a declaration, and says which license each stands for.
import ./aliases { Aliases, Meaning }
import ./grammar { Certainty }
import ./problems { Problem, Unclear, unclear }
import ./terms { License }
import ./words { Word }

// A run of words that stops before the word at `end`.
data Name { text: Text, meanings: List<Meaning>, end: Int }

pub type Resolution = license(License) | unclear(List<Problem>)

// A name, or two that are joined by `with`, where a license is expected.
pub data Operand { resolution: Resolution, end: Int }

pub data Declaration { text: Str, words: List<Word>, aliases: read Aliases }

pub fn Declaration.new(text: Str, aliases: Aliases) -> Declaration {
  claim result.words == words.split(text, aliases.slash_is_or)
    and identical(result.aliases, aliases)

  Declaration { text, words: words.split(text, aliases.slash_is_or), aliases }
}

pub fn Declaration.kind_at(self, at: Int) -> words.Kind? {
  claim if 0 <= at < @words.size { result == @words[at].kind } else { result is none }

  @words.get(at)?.kind
}

fn Declaration.name(self, start: Int, end: Int) -> Name {
  text = @text[@words[start].start..@words[end - 1].end]
  Name { text, meanings: @aliases.meanings(@words[start..end]), end }
}

// Returns the known names that begin here. A name may contain `and`, `or`, `with` and parentheses,
// but can't be followed by a plain word, which might change what it means.
fn Declaration.known_names(self, start: Size) -> List<Name> {
  claim every name in result {
    start < name.end <= @words.size and name.meanings == @aliases.meanings(@words[start..name.end])
  }

  claim every end in start + 1..=@words.size {
    if @kind_at(end) != :plain and not @aliases.meanings(@words[start..end]).is_empty() {
      result.any(name => name.end == end)
    }
  }

  first = @words.get(start) else return []
  var known = List<Name>()
  sizes = @aliases.sizes_from(first)
  for index, size in sizes {
    invariant every end in start + 1..=@words.size {
      if @kind_at(end) != :plain and not @aliases.meanings(@words[start..end]).is_empty() {
        known.any(name => name.end == end) or any later in sizes[index..] { start + later == end }
      }
    }

    end = start + size
    if end > @words.size or @kind_at(end) == :plain { continue }
    name = @name(start, end)
    if not name.meanings.is_empty() { known.push(name) }
  }

  known
}

// Returns why the name has no single meaning, or none if it has one.
fn Name.doubt(self) -> Problem? {
  match @meanings {
    [] => Problem { reason: :unknown_name, name: @text }
    [:license(_)] | [:exception(_)] => none
    else => Problem { reason: :ambiguous_name, name: @text, candidates: @candidates() }
  }
}

fn Name.candidates(self) -> List<Text> {
  @meanings.filter_map(meaning => match meaning {
    :license(license) => some(license.label())
    :exception(id) => some(id)
    :no_id => none
  })
}

fn Name.alone(self) -> Resolution {
  // Only a name that has exactly one meaning becomes a license.
  claim if result is :license(license) { @meanings == [:license(license)] }

  if @meanings is [:license(license)] { return :license(license) }
  :unclear([@doubt() else Problem { reason: :misplaced_exception, name: @text }])
}

fn Name.with_exception(self, second: Name) -> Resolution {
  // The exception goes on the license that's named before it, and never replaces another.
  claim if result is :license(license) {
    @meanings == [:license(License { id: license.id })]
      and license.exception is some(id)
      and second.meanings == [:exception(id)]
  }

  if @meanings is [:license(bare)]
      and bare.exception is none
      and second.meanings is [:exception(id)] {
    return :license(License { id: bare.id, exception: id })
  }

  doubts = [@doubt(), second.doubt()].filter_map(doubt => doubt)
  if not doubts.is_empty() { return :unclear(doubts) }
  :unclear([Problem { reason: :misplaced_exception, name: second.text }])
}

// The operand has some words, and either has a problem or surely names its license.
pub spec fn Operand.is_sound(self, declaration: Declaration, start: Int) -> Bool {
  start < @end <= declaration.words.size
    and (if @resolution is :unclear(found) { not found.is_empty() })
    and if @resolution is :license(license) {
      Certainty.surely.names(declaration, start, @end, license)
    }
}

// Some operand stops at `end`, and either is this license or would send the release to review.
pub spec fn accounts_for(operands: [Operand], end: Int, license: License) -> Bool {
  any operand in operands {
    operand.end == end
      and (operand.resolution is :unclear(_) or operand.resolution == :license(license))
  }
}

// Returns each different way to read a license that begins at this word.
pub fn Declaration.operands(self, start: Size) -> List<Operand> {
  claim every operand in result { operand.is_sound(self, start) }

  // No license that the author may have meant here is overlooked.
  claim every end in start + 1..=@words.size {
    every license: License {
      if Certainty.possibly.names(self, start, end, license) and @kind_at(end) != :plain {
        accounts_for(result, end, license)
      }
    }
  }

  var operands = List<Operand>()
  known = @known_names(start)
  for index, name in known {
    invariant every done in known[..index] { @has_each_reading(operands, start, done.end) }

    @add_operands(edit operands, start, name)
  }

  operands
}

// The operands account for each license that may begin with the name in `start..at`.
spec fn Declaration.has_each_reading(self, operands: [Operand], start: Int, at: Int) -> Bool {
  every license: License {
    (if Certainty.possibly.means(self, start, at, :license(license)) {
      accounts_for(operands, at, license)
    })
      and every end in at + 1..=@words.size {
        if Certainty.possibly.joins(self, start, at, end, license) and @kind_at(end) != :plain {
          accounts_for(operands, end, license)
        }
      }
  }
}

// Adds the name alone, and the name with each exception that may follow it.
fn Declaration.add_operands(self, edit operands: List<Operand>, start: Size, name: Name) {
  proved require start < name.end <= @words.size
    and name.meanings == @aliases.meanings(@words[start..name.end])
  claim every operand in old operands { operands.has(operand) }
  claim every operand in operands { (old operands).has(operand) or operand.is_sound(self, start) }
  claim @has_each_reading(operands, start, name.end)

  operands.push_unique(Operand { resolution: name.alone(), end: name.end })
  if @kind_at(name.end) != :with_word { return }
  spec alone = operands
  seconds = @known_names(name.end + 1)
  for index, second in seconds {
    invariant every operand in alone { operands.has(operand) }
    invariant every operand in operands { alone.has(operand) or operand.is_sound(self, start) }
    invariant every done in seconds[..index] {
      every license: License {
        if Certainty.possibly.joins(self, start, name.end, done.end, license) {
          accounts_for(operands, done.end, license)
        }
      }
    }

    operands.push_unique(Operand { resolution: name.with_exception(second), end: second.end })
  }
}

// Returns the longest known name that begins here, or else the run of plain words.
fn Declaration.likely_name(self, start: Size) -> Name? {
  is_plain = @kind_at(start) == :plain
  if not is_plain and @kind_at(start - 1) is some(:plain | :close) { return none }
  if @known_names(start).max_by(name => name.end) is some(longest) { return longest }
  if not is_plain { return none }
  var end = start
  while @kind_at(end) == :plain { end += 1 }
  @name(start, end)
}

// Says why the words have no reading. It takes the longest name at each point, which is a guess, so
// it's only for explaining a declaration that has been refused.
pub fn Declaration.why_unreadable(self) -> Unclear {
  var names = List<Name>(), has_stray_with = false, at = 0
  while at < @words.size {
    name = @likely_name(at) else {
      if @kind_at(at) == :with_word { has_stray_with = true }
      at += 1
      continue
    }

    at = name.end
    names.push(name)
    if @kind_at(at) == :with_word and @likely_name(at + 1) is some(exception) {
      at = exception.end
      names.push(exception)
    }
  }

  doubts = names.filter_map(name => name.doubt())
  if not doubts.is_empty() { return Unclear { problems: doubts } }
  unclear(if has_stray_with { :misplaced_exception } else { :malformed })
}
