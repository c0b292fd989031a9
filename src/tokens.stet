// Decides where a declaration's names begin and end.
//
// The `or` in "GPL 2 or later" is part of a name, and the one in "GPL 2 or MIT" isn't. Taking the
// longest name would be a guess, so this counts the possible readings, and accepts only a sole one.
import ./aliases { Aliases }
import ./names { Declaration, Operand }
import ./problems { Problem, Unclear, unclear }
import ./terms { License }

pub type Token = license(License) | open | close | and_word | or_word

// How the rest of a declaration can be read, from a word where a license or a group is expected.
type Reading = impossible | group | operand(Operand) | several

fn Reading.add(edit self, take other: Reading) {
  if other is :impossible { return }
  self = if self is :impossible { other } else { :several }
}

// There are as many readings that begin this way as there are of the rest.
fn followed_by(take first: Reading, rest: Reading) -> Reading {
  if rest is :impossible | :several { rest } else { first }
}

fn after_closes(declaration: Declaration, start: Int) -> Int {
  var at = start
  while declaration.kind_at(at) == :close { at += 1 }
  at
}

// Returns a reading for each word, and one for the end. It works backward, since each reading
// depends on later ones.
fn readings_of(declaration: Declaration) -> List<Reading> {
  size = declaration.words.size
  var readings = List.filled(size + 1, Reading.impossible)
  for start in reverse 0..size {
    if declaration.kind_at(start - 1) is some(:plain | :close | :with_word) { continue }
    var reading = Reading.impossible
    if declaration.kind_at(start) == :open { reading.add(followed_by(:group, readings[start + 1])) }
    for operand in declaration.operands(start) {
      next = after_closes(declaration, operand.end)
      match declaration.kind_at(next) {
        none => reading.add(:operand(operand))
        some(:and_word | :or_word) =>
          reading.add(followed_by(:operand(operand), readings[next + 1]))
        some(:plain | :open | :close | :with_word) => {}
      }
    }

    readings[start] = reading
  }

  readings
}

fn why_unreadable(declaration: Declaration) -> Unclear {
  doubts = declaration.doubts()
  if not doubts.is_empty() { return Unclear { problems: doubts } }
  has_stray_with = declaration.words.any(word => word.kind is :with_word)
  unclear(if has_stray_with { :misplaced_exception } else { :malformed })
}

// Licenses alternate with `and` or `or` in the result, but its parentheses may not balance.
pub fn tokens_of(text: Str, aliases: Aliases) -> List<Token> {
  declaration = Declaration(text, aliases)
  if declaration.words.is_empty() { fail unclear(:no_declaration) }

  readings = readings_of(declaration)
  var tokens = List<Token>(), found = List<Problem>(), at = 0
  while at < declaration.words.size {
    match readings[at] {
      :impossible => fail why_unreadable(declaration)
      :several => fail unclear(:ambiguous_wording)
      :group => {
        tokens.push(:open)
        at += 1
      }
      :operand(operand) => {
        match operand.resolution {
          :license(license) => tokens.push(:license(license))
          :unclear(more) => found.extend(more)
        }

        next = after_closes(declaration, operand.end)
        tokens.grow_by(next - operand.end, :close)
        if declaration.kind_at(next) == :and_word { tokens.push(:and_word) }
        if declaration.kind_at(next) == :or_word { tokens.push(:or_word) }
        at = next + 1
      }
    }
  }

  if not found.is_empty() { fail Unclear { problems: found } }
  tokens
}
