// The steps of `no_choice_without_or`.
part of grammar

proof fn or_needs_its_word(text: Declaration, start: Int, tokens: [Token]) {
  require Certainty.surely.reads(text, start, tokens)
  require every word in text.words { word.kind is not :or_word }
  decreases tokens.size
  claim not tokens.has(:or_word)

  if not tokens.is_empty() {
    prove every end in start + 1..=text.words.size {
      if Certainty.surely.reads(text, end, tokens[1..]) { not tokens[1..].has(:or_word) }
    } by {
      or_needs_its_word(text, end, tokens[1..])
    }
  }
}

spec fn has_token(text: Declaration, tokens: [Token], at: Int) -> Bool {
  any token in tokens { token is :license(license) and is_in_name(text, at, license) }
}

proof fn word_has_its_token(text: Declaration, start: Int, tokens: [Token], at: Int) {
  require Certainty.surely.reads(text, start, tokens), 0 <= start <= at, text.kind_at(at) == :plain
  decreases tokens.size
  claim has_token(text, tokens, at)

  prove every end in start + 1..=text.words.size {
    if Certainty.surely.spells(text, start, end, tokens[0])
        and Certainty.surely.reads(text, end, tokens[1..]) {
      has_token(text, tokens, at)
    }
  } by {
    if end <= at { word_has_its_token(text, end, tokens[1..], at) }
  }
}

spec fn accepts_each(tokens: [Token], start: Int, end: Int, accepted: [License]) -> Bool {
  every at in start..end {
    if tokens.get(at) is some(:license(license)) { accepted.has(license) }
  }
}

proof fn phrase_needs_each(
  tokens: [Token],
  start: Int,
  end: Int,
  terms: Terms,
  accepted: [License],
) {
  require is_phrase(tokens, start, end, terms), satisfies(accepted, terms), not tokens.has(:or_word)
  decreases (end - start, 1)
  claim accepts_each(tokens, start, end, accepted)

  if is_operand(tokens, start, end, terms) {
    if tokens[start] is :open {
      phrase_needs_each(tokens, start + 1, end - 1, terms, accepted)
    }
  } else if terms is :all(parts) {
    series_needs_each(tokens, start, end, parts, accepted)
  }
}

proof fn series_needs_each(
  tokens: [Token],
  start: Int,
  end: Int,
  parts: [Terms],
  accepted: [License],
) {
  require is_series(tokens, start, end, :and_word, parts), parts.size > 1, not tokens.has(:or_word)
  require every part in parts { satisfies(accepted, part) }
  decreases (end - start, 0)
  claim accepts_each(tokens, start, end, accepted)

  spec earlier = parts[..parts.size - 1]
  spec last = parts[parts.size - 1]
  prove every at in start + 1..end - 1 {
    if tokens[at] == :and_word
        and is_series(tokens, start, at, :and_word, earlier)
        and is_operand(tokens, at + 1, end, last) {
      accepts_each(tokens, start, end, accepted)
    }
  } by {
    phrase_needs_each(tokens, at + 1, end, last, accepted)
    if earlier.size > 1 { series_needs_each(tokens, start, at, earlier, accepted) }
  }
}
