// Parses one declaration into terms.
part proofs/parser

import ./aliases { Aliases }
import ./grammar { Certainty, alternates, is_operand, is_phrase, is_series, says_only }
import ./names { Declaration }
import ./problems { unclear }
import ./terms { Terms }
import ./tokens { Token, tokens_of }

type Parser { tokens: List<Token>, at: Int = 0 }

fn Parser.eat(edit self, token: Token) -> Bool {
  if @tokens.get(@at) != token { return false }
  @at += 1
  true
}

fn Parser.operand(edit self) -> Terms {
  claim @tokens == old @tokens
  claim if succeeds { is_operand(@tokens, old @at, @at, result) }
  claim every end in old @at + 1..=@tokens.size {
    every terms: Terms {
      if is_operand(@tokens, old @at, end, terms) {
        if succeeds { result == terms and @at == end } else { fails TooDeep }
      }
    }
  }

  if @tokens.get(@at) is some(:license(license)) {
    @at += 1
    return :license(license)
  }

  if not @eat(:open) { panic("a license or a group follows each operator") }
  inner = @phrase()
  if not @eat(:close) { fail unclear(:malformed) }
  inner
}

// Neither operator binds tighter. Whoever wrote "A or B and C" may have meant "(A or B) and C",
// and SPDX's precedence would then offer A alone.
fn Parser.phrase(edit self) -> Terms {
  max_depth 1000  // This keeps one absurd declaration from overflowing the stack.
  claim @tokens == old @tokens
  claim if succeeds { is_phrase(@tokens, old @at, @at, result) }
  claim every end in old @at + 1..=@tokens.size {
    every terms: Terms {
      if is_phrase(@tokens, old @at, end, terms) and ends_phrase(@tokens, end) {
        if succeeds { result == terms and @at == end } else { fails TooDeep }
      }
    }
  }

  proof each_series_has_first(@tokens, @at)
  var parts: List<Terms> = [@operand()], has_and = false, has_or = false
  loop {
    invariant @tokens == old @tokens and (parts.size > 1) == (has_and or has_or)
    invariant if not has_or { is_series(@tokens, old @at, @at, :and_word, parts) }
    invariant if not has_and { is_series(@tokens, old @at, @at, :or_word, parts) }
    invariant begins_series(@tokens, old @at, @at, :and_word, parts, has_or)
    invariant begins_series(@tokens, old @at, @at, :or_word, parts, has_and)
    invariant is_done_if_operand(@tokens, old @at, @at, parts)

    if @eat(:and_word) { has_and = true } else if @eat(:or_word) { has_or = true } else { break }

    parts.push(@operand())
  }

  if has_and and has_or { fail unclear(:mixed_and_or) }
  if has_and { :all(parts) } else if has_or { :either(parts) } else { parts.remove(0) }
}

// Fails with problems.Unclear unless the text has exactly one meaning.
pub fn parse(text: Str, aliases: Aliases) -> Terms {
  // The terms are what the author wrote: the same licenses in the same order, each with its own
  // exception, under the same `and`s, `or`s and parentheses. Nothing else could be meant.
  claim if succeeds { says_only(Declaration(text, aliases), result) }

  // Once the names are settled, a phrase is only refused for being too deep.
  claim if tokens_of(text, aliases) returns tokens and fails problem {
    every terms: Terms {
      if is_phrase(tokens, 0, tokens.size, terms) { problem == unclear(:too_deep) }
    }
  }

  var parser = Parser { tokens: tokens_of(text, aliases) }
  terms = parser.phrase() catch TooDeep(_) { fail unclear(:too_deep) }
  if parser.at < parser.tokens.size { fail unclear(:malformed) }
  prove every tokens: List<Token> {
    every other: Terms {
      if is_phrase(tokens, 0, tokens.size, other) { alternates(tokens, true) }
    }
  } by {
    phrase_alternates(tokens, 0, tokens.size, other)
  }

  terms
}
