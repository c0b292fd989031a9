// Why the parser accepts every phrase, and so why no tokens are a phrase in two ways.
part of parser

// Whether a phrase that stops at `end` can't be continued.
spec fn ends_phrase(tokens: [Token], end: Int) -> Bool {
  tokens.get(end) is not some(:and_word | :or_word)
}

// Whether the tokens in `at..end` are the operator and then an operand, for each of the parts.
spec fn is_tail(tokens: [Token], at: Int, end: Int, operator: Token, parts: [Terms]) -> Bool {
  decreases parts.size

  first = parts.first() else return at == end
  tokens.get(at) == operator and any next in at + 2..=end {
    is_operand(tokens, at + 1, next, first) and is_tail(tokens, next, end, operator, parts[1..])
  }
}

proof fn tail_grows(
  tokens: [Token],
  at: Int,
  middle: Int,
  end: Int,
  operator: Token,
  parts: [Terms],
  last: Terms,
) {
  require is_tail(tokens, at, middle, operator, parts), tokens.get(middle) == operator
  require is_operand(tokens, middle + 1, end, last)
  decreases parts.size
  claim is_tail(tokens, at, end, operator, parts + [last])

  if not parts.is_empty() {
    prove every next in at + 2..=middle {
      if is_tail(tokens, next, middle, operator, parts[1..]) {
        is_tail(tokens, next, end, operator, parts[1..] + [last])
      }
    } by {
      tail_grows(tokens, next, middle, end, operator, parts[1..], last)
    }
  }
}

spec fn has_first(tokens: [Token], start: Int, end: Int, operator: Token, parts: [Terms]) -> Bool {
  first = parts.first() else return false
  any at in start + 1..=end {
    is_operand(tokens, start, at, first) and is_tail(tokens, at, end, operator, parts[1..])
  }
}

// The grammar builds a series from its end, and the parser reads it from its start.
proof fn series_has_first(tokens: [Token], start: Int, end: Int, operator: Token, parts: [Terms]) {
  require is_series(tokens, start, end, operator, parts)
  decreases parts.size
  claim has_first(tokens, start, end, operator, parts)

  if parts.size > 1 {
    spec earlier = parts[..parts.size - 1]
    spec last = parts[parts.size - 1]
    prove every middle in start + 1..end - 1 {
      if tokens[middle] == operator
          and is_series(tokens, start, middle, operator, earlier)
          and is_operand(tokens, middle + 1, end, last) {
        has_first(tokens, start, end, operator, parts)
      }
    } by {
      series_has_first(tokens, start, middle, operator, earlier)
      prove every at in start + 1..=middle {
        if is_tail(tokens, at, middle, operator, earlier[1..]) {
          is_tail(tokens, at, end, operator, parts[1..])
        }
      } by {
        tail_grows(tokens, at, middle, end, operator, earlier[1..], last)
      }
    }
  }
}

// If the tokens from `start` are a series, `parts` begins it and the rest of it is at `at`.
spec fn begins_series(
  tokens: [Token],
  start: Int,
  at: Int,
  operator: Token,
  parts: [Terms],
  is_off: Bool,
) -> Bool {
  every end in start + 1..=tokens.size {
    every whole: List<Terms> {
      if is_series(tokens, start, end, operator, whole) and ends_phrase(tokens, end) {
        not is_off
          and parts.is_prefix_of(whole)
          and is_tail(tokens, at, end, operator, whole[parts.size..])
      }
    }
  }
}

// If the tokens from `start` are a phrase of one operand, it has been read into `parts`.
spec fn is_done_if_operand(tokens: [Token], start: Int, at: Int, parts: [Terms]) -> Bool {
  every end in start + 1..=tokens.size {
    every terms: Terms {
      if is_operand(tokens, start, end, terms) and ends_phrase(tokens, end) {
        parts == [terms] and at == end
      }
    }
  }
}

proof fn each_series_has_first(tokens: [Token], start: Int) {
  claim every end in start + 1..=tokens.size {
    every parts: List<Terms> {
      every operator: Token {
        if is_series(tokens, start, end, operator, parts) {
          has_first(tokens, start, end, operator, parts)
        }
      }
    }
  } by {
    series_has_first(tokens, start, end, operator, parts)
  }
}

// Licenses alternate with operators in any phrase, so `tokens_of` has counted each one.
proof fn phrase_alternates(tokens: [Token], start: Int, end: Int, terms: Terms) {
  require is_phrase(tokens, start, end, terms), alternates(tokens[end..], false)
  decreases (end - start, 2)
  claim alternates(tokens[start..], true)

  // There's a case for each form that a phrase can take.
  if is_operand(tokens, start, end, terms) {
    operand_alternates(tokens, start, end, terms)
  } else if terms is :all(parts) {
    series_alternates(tokens, start, end, :and_word, parts)
  } else if terms is :either(parts) {
    series_alternates(tokens, start, end, :or_word, parts)
  }
}

proof fn series_alternates(tokens: [Token], start: Int, end: Int, operator: Token, parts: [Terms]) {
  require is_series(tokens, start, end, operator, parts), alternates(tokens[end..], false)
  require operator is :and_word | :or_word
  decreases (end - start, 1)
  claim alternates(tokens[start..], true)

  spec earlier = parts[..parts.size - 1]
  spec last = parts[parts.size - 1]
  if parts.size == 1 {
    operand_alternates(tokens, start, end, last)
  } else {
    prove every at in start + 1..end - 1 {
      if tokens[at] == operator
          and is_series(tokens, start, at, operator, earlier)
          and is_operand(tokens, at + 1, end, last) {
        alternates(tokens[start..], true)
      }
    } by {
      series_alternates(tokens, start, at, operator, earlier)
    }
  }
}

proof fn operand_alternates(tokens: [Token], start: Int, end: Int, terms: Terms) {
  require is_operand(tokens, start, end, terms), alternates(tokens[end..], false)
  decreases (end - start, 0)
  claim alternates(tokens[start..], true)

  if tokens[start] is :open { phrase_alternates(tokens, start + 1, end - 1, terms) }
}
