// What an author's words say. The reader's claims are stated in these terms, and no code runs them.
part proofs/grammar

import ./aliases { Meaning }
import ./names { Declaration }
import ./terms { License, Terms, satisfies }
import ./tokens { Token }

// A name `surely` means something if the table gives it no other meaning. It `possibly` means
// anything that the table lists for it, or anything at all if a row gives it no id.
pub type Certainty = surely | possibly

// Whether the words in `start..end` are a name that has this meaning.
pub spec fn Certainty.means(
  self,
  text: Declaration,
  start: Int,
  end: Int,
  meaning: Meaning,
) -> Bool {
  if not (0 <= start < end <= text.words.size) { return false }
  listed = text.aliases.meanings(text.words[start..end])
  match self {
    :surely => listed == [meaning]
    :possibly => listed.has(meaning) or listed.has(:no_id)
  }
}

// Whether they are a bare license's name, then a `with` at `at`, and then its exception's name.
pub spec fn Certainty.joins(
  self,
  text: Declaration,
  start: Int,
  at: Int,
  end: Int,
  license: License,
) -> Bool {
  @means(text, start, at, :license(License { id: license.id }))
    and text.kind_at(at) == :with_word
    and license.exception is some(exception)
    and @means(text, at + 1, end, :exception(exception))
}

// Whether they name the license in either of those ways.
pub spec fn Certainty.names(
  self,
  text: Declaration,
  start: Int,
  end: Int,
  license: License,
) -> Bool {
  @means(text, start, end, :license(license))
    or any at in start..end { @joins(text, start, at, end, license) }
}

// Whether the words in `start..end` stand for the token.
pub spec fn Certainty.spells(self, text: Declaration, start: Int, end: Int, token: Token) -> Bool {
  match token {
    :license(license) => @names(text, start, end, license)
    :open => end == start + 1 and text.kind_at(start) == :open
    :close => end == start + 1 and text.kind_at(start) == :close
    :and_word => end == start + 1 and text.kind_at(start) == :and_word
    :or_word => end == start + 1 and text.kind_at(start) == :or_word
  }
}

// Whether the words from `start` on stand for the tokens, in order and with none left over.
pub spec fn Certainty.reads(self, text: Declaration, start: Int, tokens: [Token]) -> Bool {
  token = tokens.first() else return start == text.words.size
  any end in start + 1..=text.words.size {
    @spells(text, start, end, token) and @reads(text, end, tokens[1..])
  }
}

// Whether licenses alternate with `and` or `or`, with any `(` before a license and any `)` after
// one. The parentheses needn't balance.
pub spec fn alternates(tokens: [Token], wants_license: Bool) -> Bool {
  token = tokens.first() else return not wants_license
  match token {
    :open => wants_license and alternates(tokens[1..], true)
    :license(_) => wants_license and alternates(tokens[1..], false)
    :close => not wants_license and alternates(tokens[1..], false)
    :and_word | :or_word => not wants_license and alternates(tokens[1..], true)
  }
}

// The words surely stand for these tokens, and there are no others that they might stand for.
pub spec fn is_sole_reading(text: Declaration, tokens: [Token]) -> Bool {
  Certainty.surely.reads(text, 0, tokens) and every other: List<Token> {
    if Certainty.possibly.reads(text, 0, other) and alternates(other, true) { other == tokens }
  }
}

// Whether the tokens in `start..end` are one license, or a phrase in parentheses.
pub spec fn is_operand(tokens: [Token], start: Int, end: Int, terms: Terms) -> Bool {
  decreases (end - start, 0)

  if not (0 <= start < end <= tokens.size) { return false }
  if tokens[start] is :license(license) {
    return end == start + 1 and terms is :license(named) and named == license
  }

  tokens[start] is :open
    and tokens[end - 1] is :close
    and start + 2 < end
    and is_phrase(tokens, start + 1, end - 1, terms)
}

// Whether they are an operand for each of the parts, in order, with the operator between them.
pub spec fn is_series(
  tokens: [Token],
  start: Int,
  end: Int,
  operator: Token,
  parts: [Terms],
) -> Bool {
  decreases (end - start, 1)

  if not (0 <= start < end <= tokens.size) { return false }
  last = parts.last() else return false
  if parts.size == 1 { return is_operand(tokens, start, end, last) }
  any at in start + 1..end - 1 {
    tokens[at] == operator
      and is_series(tokens, start, at, operator, parts[..parts.size - 1])
      and is_operand(tokens, at + 1, end, last)
  }
}

// Whether they are one operand, or several that are all joined by `and`, or all joined by `or`.
pub spec fn is_phrase(tokens: [Token], start: Int, end: Int, terms: Terms) -> Bool {
  decreases (end - start, 2)

  if not (0 <= start < end <= tokens.size) { return false }
  is_operand(tokens, start, end, terms) or match terms {
    :license(_) => false
    :all(parts) => parts.size > 1 and is_series(tokens, start, end, :and_word, parts)
    :either(parts) => parts.size > 1 and is_series(tokens, start, end, :or_word, parts)
  }
}

// Whether all the words together are a phrase with these terms.
pub spec fn Certainty.says(self, text: Declaration, terms: Terms) -> Bool {
  any tokens: List<Token> {
    @reads(text, 0, tokens) and is_phrase(tokens, 0, tokens.size, terms)
  }
}

// The words surely say this, and there's nothing else that they might say.
pub spec fn says_only(text: Declaration, terms: Terms) -> Bool {
  Certainty.surely.says(text, terms) and every other: Terms {
    if Certainty.possibly.says(text, other) { other == terms }
  }
}

// A check on the definitions above, from the user's side. If the author wrote no `or`, nobody is
// let off anything: each plain word is part of the name of a license that they have to accept.
pub proof fn no_choice_without_or(text: Declaration, terms: Terms, accepted: [License], at: Int) {
  require Certainty.surely.says(text, terms), satisfies(accepted, terms)
  require every word in text.words { word.kind is not :or_word }
  require text.kind_at(at) == :plain
  claim any license in accepted { is_in_name(text, at, license) }

  prove every tokens: List<Token> {
    if Certainty.surely.reads(text, 0, tokens) and is_phrase(tokens, 0, tokens.size, terms) {
      any license in accepted { is_in_name(text, at, license) }
    }
  } by {
    or_needs_its_word(text, 0, tokens)
    word_has_its_token(text, 0, tokens, at)
    phrase_needs_each(tokens, 0, tokens.size, terms, accepted)
  }
}

spec fn is_in_name(text: Declaration, at: Int, license: License) -> Bool {
  any start in 0..=at {
    any end in at + 1..=text.words.size { Certainty.surely.names(text, start, end, license) }
  }
}
