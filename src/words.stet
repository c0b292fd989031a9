// Splits a declaration, or a name in the alias table, into words.
import unicode

pub type Kind = plain | open | close | and_word | or_word | with_word

// `key` is the word without its case, and `start..end` is where it was written.
pub data Word { key: Text, kind: Kind, start: Int, end: Int }

table kind_of(key: Str) -> Kind {
  "("    => :open
  ")"    => :close
  "and"  => :and_word
  "or"   => :or_word
  "with" => :with_word
  else   => :plain
}

// The word is in the text, and is an operator or a parenthesis just when it's spelled as one.
spec fn Word.is_written_in(self, text: Str) -> Bool {
  0 <= @start < @end <= text.size
    and (@kind is :and_word) == (@key == "and")
    and (@kind is :or_word) == (@key == "or")
    and (@kind is :with_word) == (@key == "with")
    and (@kind is :open) == (@key == "(")
    and (@kind is :close) == (@key == ")")
}

spec fn is_parenthesis_at(text: Str, at: Int) -> Bool { text.get(at) is some('(' | ')') }

spec fn is_in_word(words: [Word], at: Int) -> Bool {
  any word in words { word.start <= at < word.end }
}

// The words are in order. A parenthesis is one by itself, and nothing else parts two that touch.
spec fn are_apart(text: Str, words: [Word]) -> Bool {
  (every word in words {
    every at in word.start..word.end {
      if is_parenthesis_at(text, at) { word.end == word.start + 1 }
    }
  })
    and every i in 1..words.size {
      words[i - 1].end < words[i].start
        or (words[i - 1].end == words[i].start
          and (is_parenthesis_at(text, words[i].start - 1)
            or is_parenthesis_at(text, words[i].start)))
    }
}

fn word_at(text: Str, start: Int, end: Int) -> Word {
  key = unicode.name_key(text[start..end])
  Word { kind: kind_of(key), key, start, end }
}

// A parenthesis is a word of its own. Other punctuation stays in its word, since the plus in
// "GPL-2.0+" or the slash in "MIT/X11" is part of what's meant.
pub fn split(text: Str) -> List<Word> {
  claim every word in result { word.is_written_in(text) }
  claim every word in result { word.key == unicode.name_key(text[word.start..word.end]) }
  claim are_apart(text, result)

  // Only spaces are left out.
  claim every at in 0..text.size {
    if text.bytes.decode_char(at) is some((char, _)) {
      is_in_word(result, at) == not char.is_space()
    }
  }

  var words = List<Word>(), start = 0, at = 0
  for char in text.chars {
    invariant 0 <= start <= at <= text.size and _rest.bytes == text.bytes[at..]
    invariant every word in words { word.is_written_in(text) and word.end <= start }
    invariant every word in words { word.key == unicode.name_key(text[word.start..word.end]) }
    invariant are_apart(text, words)
    invariant if words.last()?.end == start { is_parenthesis_at(text, start - 1) }
    invariant every done in start..at { not is_parenthesis_at(text, done) }
    invariant every done in 0..at {
      if text.bytes.decode_char(done) is some((seen, _)) {
        (done >= start or is_in_word(words, done)) == not seen.is_space()
      }
    }

    next = at + char.utf8_size()
    is_parenthesis = char is '(' | ')'
    if is_parenthesis or char.is_space() {
      if start < at { words.push(word_at(text, start, at)) }
      if is_parenthesis { words.push(word_at(text, at, next)) }
      start = next
    }

    at = next
  }

  if start < at { words.push(word_at(text, start, at)) }
  words
}

// Two names are the same if they differ only in case and spacing.
pub fn key_of(words: [Word]) -> List<Text> { words.map(word => word.key) }

expect key_of(split("  GNU\u{a0}GPL(v2+)\tOR mit/X11 "))
  == ["gnu", "gpl", "(", "v2+", ")", "or", "mit/x11"]

expect split("Oracle OR(é").map(word => word.kind) == [:plain, :or_word, :open, :plain]
expect split(" \n").is_empty()
