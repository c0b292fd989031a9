// Decides where a declaration's names begin and end.
//
// The `or` in "GPL 2 or later" is part of a name, and the one in "GPL 2 or MIT" isn't. Taking the
// longest name would be a guess, so this counts the possible readings, and accepts only a sole one.
part proofs/tokens

import ./aliases { Aliases }
import ./grammar { Certainty, alternates, is_sole_reading }
import ./names { Declaration, Operand, accounts_for }
import ./problems { Problem, Unclear, unclear }
import ./terms { License }

pub type Token = license(License) | open | close | and_word | or_word

// How the rest of a declaration can be read, from a word where a license or a group is expected.
type Reading = impossible | group | operand(Operand) | several

fn Reading.add(edit self, take other: Reading) {
  if other is :impossible { return }
  self = if self is :impossible { other } else { :several }
}

// There are as many readings that begin this way as there are of the rest.
fn followed_by(take first: Reading, rest: Reading) -> Reading {
  if rest is :impossible | :several { rest } else { first }
}

fn after_closes(declaration: Declaration, start: Int) -> Int {
  claim result == past_closes(declaration, start)

  var at = start
  while declaration.kind_at(at) == :close { at += 1 }
  at
}

// Returns how the words from `start` on can be read, given the readings of all the later words.
fn reading_at(declaration: Declaration, readings: [Reading], start: Size) -> Reading {
  proved require start < declaration.words.size and readings.size == declaration.words.size + 1
  claim is_sound(result, declaration, readings, start)
  claim is_complete(result, declaration, readings, start)

  var reading = Reading.impossible
  if declaration.kind_at(start) == :open { reading.add(followed_by(:group, readings[start + 1])) }
  operands = declaration.operands(start)
  for index, operand in operands {
    invariant is_sound(reading, declaration, readings, start)
    invariant if declaration.kind_at(start) == :open and is_readable(readings, start + 1) {
      reading is :group | :several
    }

    invariant every done in operands[..index] {
      if can_follow(declaration, readings, done.end) {
        reading is :several or reading == :operand(done)
      }
    }

    next = after_closes(declaration, operand.end)
    match declaration.kind_at(next) {
      none => reading.add(:operand(operand))
      some(:and_word | :or_word) => reading.add(followed_by(:operand(operand), readings[next + 1]))
      some(:plain | :open | :close | :with_word) => {}
    }
  }

  reading
}

// Returns a reading for each word, and one for the end. It works backward, since each reading
// depends on later ones.
fn readings_of(declaration: Declaration) -> List<Reading> {
  claim is_right_from(declaration, result, 0)

  size = declaration.words.size
  var readings = List.filled(size + 1, Reading.impossible)
  for start in reverse 0..size {
    invariant is_right_from(declaration, readings, start)
    invariant every earlier in 0..start { readings[earlier] is :impossible }

    if declaration.kind_at(start - 1) is some(:plain | :close | :with_word) { continue }
    readings[start] = reading_at(declaration, readings, start)
  }

  readings
}

// Licenses alternate with `and` or `or` in the result, but its parentheses may not balance.
pub fn tokens_of(text: Str, aliases: Aliases) -> List<Token> {
  // Every word is accounted for, and the tokens are the only ones that the author can have meant.
  // So an unknown or ambiguous name is refused, and so are words that have two readings.
  claim if succeeds { is_sole_reading(Declaration(text, aliases), result) }

  declaration = Declaration(text, aliases)
  if declaration.words.is_empty() { fail unclear(:no_declaration) }

  readings = readings_of(declaration)
  tokens = follow(declaration, readings)
  if aliases.slash_is_or and is_ambiguous_with_or(declaration, readings) {
    fail unclear(:ambiguous_wording)
  }

  proof table_is_sure(declaration, readings, 0, true)
  prove every other: List<Token> {
    if Certainty.possibly.reads(declaration, 0, other) and alternates(other, true) {
      other == tokens
    }
  } by {
    table_misses_nothing(declaration, readings, 0, true, other)
  }

  tokens
}

// Whether words that have a sole reading would have another, if each slash between its licenses
// were an `or`. So "A/B" is refused like "A or B", if the table has that as a name too.
fn is_ambiguous_with_or(declaration: Declaration, readings: [Reading]) -> Bool {
  if not declaration.words.any(word => word.key == "/") { return false }
  var reworded = copy declaration, at = 0
  while at < declaration.words.size {
    if readings[at] is :operand(operand) {
      at = after_closes(declaration, operand.end)
      if declaration.kind_at(at) == :or_word { reworded.words[at].key = "or" }
    }

    at += 1
  }

  readings_of(reworded)[0] is :several
}

// Follows the readings from the first word to the last.
fn follow(declaration: Declaration, readings: [Reading]) -> List<Token> {
  proved require is_right_from(declaration, readings, 0) and not declaration.words.is_empty()
  claim if succeeds { tokens_from(declaration, readings, 0, true) == result }

  var tokens = List<Token>(), found = List<Problem>(), at = 0
  while at < declaration.words.size {
    invariant 0 <= at and at != declaration.words.size
    invariant if found.is_empty() {
      is_on_track(
        declaration,
        readings,
        tokens,
        min(at, declaration.words.size),
        at < declaration.words.size,
      )
    }

    match readings[at] {
      :impossible => fail declaration.why_unreadable()
      :several => fail unclear(:ambiguous_wording)
      :group => {
        tokens.push(:open)
        at += 1
      }
      :operand(operand) => {
        match operand.resolution {
          :license(license) => tokens.push(:license(license))
          :unclear(more) => found.extend(more)
        }

        next = after_closes(declaration, operand.end)
        prove if found.is_empty() {
          is_on_track(declaration, readings, tokens, operand.end, false)
        }

        spec before = tokens
        tokens.grow_by(next - operand.end, :close)
        prove tokens == before + closes(next - operand.end)
        proof table_passes_closes(declaration, readings, operand.end)
        prove if found.is_empty() { is_on_track(declaration, readings, tokens, next, false) }
        if declaration.kind_at(next) == :and_word { tokens.push(:and_word) }
        if declaration.kind_at(next) == :or_word { tokens.push(:or_word) }
        at = next + 1
      }
    }
  }

  if not found.is_empty() { fail Unclear { problems: found } }
  tokens
}
