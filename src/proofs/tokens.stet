// Why the table of readings leads to the right tokens, and to the only ones.
part of tokens

spec fn past_closes(text: Declaration, start: Int) -> Int {
  decreases text.words.size - start
  claim result >= start and text.kind_at(result) != :close
  claim every at in start..result { text.kind_at(at) == :close }

  if 0 <= start < text.words.size and text.words[start].kind is :close {
    past_closes(text, start + 1)
  } else {
    start
  }
}

spec fn is_readable(readings: [Reading], start: Int) -> Bool {
  0 <= start < readings.size and readings[start] is not :impossible
}

// Whether the rest can be read after a license that stops at `end`.
spec fn can_follow(text: Declaration, readings: [Reading], end: Int) -> Bool {
  next = past_closes(text, end)
  next == text.words.size
    or (text.kind_at(next) is some(:and_word | :or_word) and is_readable(readings, next + 1))
}

spec fn may_begin_operand(text: Declaration, start: Int) -> Bool {
  start == 0 or text.kind_at(start - 1) is some(:open | :and_word | :or_word)
}

// A sole reading is one that the words really have.
spec fn is_sound(reading: Reading, text: Declaration, readings: [Reading], start: Int) -> Bool {
  match reading {
    :group => text.kind_at(start) == :open and is_readable(readings, start + 1)
    :operand(operand) => operand.is_sound(text, start) and can_follow(text, readings, operand.end)
    :impossible | :several => true
  }
}

// Each way that the words may be read is either this reading, or counted among `several`.
spec fn is_complete(reading: Reading, text: Declaration, readings: [Reading], start: Int) -> Bool {
  (if text.kind_at(start) == :open and is_readable(readings, start + 1) {
    reading is :group | :several
  })
    and every end in start + 1..=text.words.size {
      every license: License {
        if Certainty.possibly.names(text, start, end, license) and can_follow(text, readings, end) {
          reading is :several
            or (reading is :operand(operand) and accounts_for([operand], end, license))
        }
      }
    }
}

spec fn is_right_from(text: Declaration, readings: [Reading], first: Int) -> Bool {
  readings.size == text.words.size + 1
    and readings[text.words.size] is :impossible
    and every start in max(first, 0)..text.words.size {
      is_sound(readings[start], text, readings, start)
        and if may_begin_operand(text, start) {
          is_complete(readings[start], text, readings, start)
        }
    }
}

// The tokens that the table leads to from this word, or none if it meets any doubt.
spec fn tokens_from(
  text: Declaration,
  readings: [Reading],
  at: Int,
  wants_license: Bool,
) -> [Token]? {
  decreases text.words.size - at

  if at == text.words.size and not wants_license { return [] }
  if not (0 <= at < text.words.size and at < readings.size) { return none }
  if wants_license {
    if readings[at] is :group {
      return [Token.open] + try tokens_from(text, readings, at + 1, true)
    }

    :operand(operand) = readings[at] else return none
    :license(license) = operand.resolution else return none
    if not (at < operand.end <= text.words.size) { return none }
    return [Token.license(license)] + try tokens_from(text, readings, operand.end, false)
  }

  match text.words[at].kind {
    :close => [Token.close] + try tokens_from(text, readings, at + 1, false)
    :and_word => [Token.and_word] + try tokens_from(text, readings, at + 1, true)
    :or_word => [Token.or_word] + try tokens_from(text, readings, at + 1, true)
    :plain | :open | :with_word => none
  }
}

// The words surely stand for the tokens that the table leads to.
proof fn table_is_sure(text: Declaration, readings: [Reading], at: Int, wants_license: Bool) {
  require is_right_from(text, readings, 0)
  decreases text.words.size - at
  claim if tokens_from(text, readings, at, wants_license) is some(tokens) {
    Certainty.surely.reads(text, at, tokens)
  }

  if 0 <= at < text.words.size and tokens_from(text, readings, at, wants_license) is some(tokens) {
    if wants_license and readings[at] is :operand(operand) {
      table_is_sure(text, readings, operand.end, false)
    } else {
      table_is_sure(text, readings, at + 1, text.words[at].kind is not :close)
    }
  }
}

// The table allows for each possible reading, so if it leads to any tokens, they are that
// reading's.
proof fn table_misses_nothing(
  text: Declaration,
  readings: [Reading],
  at: Int,
  wants_license: Bool,
  other: [Token],
) {
  require is_right_from(text, readings, 0), 0 <= at <= text.words.size
  require Certainty.possibly.reads(text, at, other), alternates(other, wants_license)
  require if wants_license { may_begin_operand(text, at) }
  decreases other.size
  claim if wants_license { is_readable(readings, at) } else { can_follow(text, readings, at) }
  claim if tokens_from(text, readings, at, wants_license) is some(tokens) { tokens == other }

  if other.first() is some(token) {
    prove every end in at + 1..=text.words.size {
      if Certainty.possibly.spells(text, at, end, token)
          and Certainty.possibly.reads(text, end, other[1..]) {
        (if wants_license { is_readable(readings, at) } else { can_follow(text, readings, at) })
          and if tokens_from(text, readings, at, wants_license) is some(tokens) { tokens == other }
      }
    } by {
      table_misses_nothing(text, readings, end, token is :open | :and_word | :or_word, other[1..])
    }
  }
}

spec fn closes(count: Int) -> [Token] {
  claim result.size == max(count, 0) and every token in result { token == :close }

  if count <= 0 { [] } else { [Token.close] + closes(count - 1) }
}

proof fn table_passes_closes(text: Declaration, readings: [Reading], at: Int) {
  require readings.size == text.words.size + 1, 0 <= at <= text.words.size
  decreases text.words.size - at
  claim if tokens_from(text, readings, past_closes(text, at), false) is some(rest) {
    tokens_from(text, readings, at, false) == closes(past_closes(text, at) - at) + rest
  }

  if text.kind_at(at) == :close { table_passes_closes(text, readings, at + 1) }
}

// The tokens so far are the start of what the table leads to, and the rest begins at `at`.
spec fn is_on_track(
  text: Declaration,
  readings: [Reading],
  tokens: [Token],
  at: Int,
  wants_license: Bool,
) -> Bool {
  if tokens_from(text, readings, at, wants_license) is some(rest) {
    tokens_from(text, readings, 0, true) == tokens + rest
  }
}
