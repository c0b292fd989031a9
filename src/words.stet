// Splits a declaration, or a name in the alias table, into words.
import unicode

pub type Kind = plain | open | close | and_word | or_word | with_word

// `key` is the word without its case, and `start..end` is where it was written.
pub data Word { key: Text, kind: Kind, start: Int, end: Int }

table kind_of(key: Str) -> Kind {
  "("    => :open
  ")"    => :close
  "and"  => :and_word
  "or"   => :or_word
  "with" => :with_word
  else   => :plain
}

// The word is in the text, and is an operator or a parenthesis just when it's spelled as one.
spec fn Word.is_written_in(self, text: Str, slash_is_or: Bool) -> Bool {
  0 <= @start < @end <= text.size
    and (@kind is :and_word) == (@key == "and")
    and (@kind is :or_word) == (@key == "or" or (slash_is_or and @key == "/"))
    and (@kind is :with_word) == (@key == "with")
    and (@kind is :open) == (@key == "(")
    and (@kind is :close) == (@key == ")")
}

// A mark is a parenthesis, or a slash where that's read as `or`.
spec fn is_mark_at(text: Str, at: Int, slash_is_or: Bool) -> Bool {
  text.get(at) is some('(' | ')') or (slash_is_or and text.get(at) is some('/'))
}

spec fn is_in_word(words: [Word], at: Int) -> Bool {
  any word in words { word.start <= at < word.end }
}

// The words are in order. A mark is one by itself, and nothing else parts two that touch.
spec fn are_apart(text: Str, words: [Word], slash_is_or: Bool) -> Bool {
  (every word in words {
    every at in word.start..word.end {
      if is_mark_at(text, at, slash_is_or) { word.end == word.start + 1 }
    }
  })
    and every i in 1..words.size {
      words[i - 1].end < words[i].start
        or (words[i - 1].end == words[i].start
          and (is_mark_at(text, words[i].start - 1, slash_is_or)
            or is_mark_at(text, words[i].start, slash_is_or)))
    }
}

// A slash keeps its own key, so that it never matches the `or` in a name such as "GPL 2 or later".
fn word_at(text: Str, start: Int, end: Int, slash_is_or: Bool) -> Word {
  key = unicode.name_key(text[start..end])
  Word { kind: if slash_is_or and key == "/" { :or_word } else { kind_of(key) }, key, start, end }
}

// A parenthesis is a word of its own, and so is a slash if it's read as `or`. Other punctuation
// stays in its word, since the plus in "GPL-2.0+" is part of what's meant.
pub fn split(text: Str, slash_is_or: Bool = false) -> List<Word> {
  claim every word in result { word.is_written_in(text, slash_is_or) }
  claim every word in result { word.key == unicode.name_key(text[word.start..word.end]) }
  claim are_apart(text, result, slash_is_or)

  // Only spaces are left out.
  claim every at in 0..text.size {
    if text.bytes.decode_char(at) is some((char, _)) {
      is_in_word(result, at) == not char.is_space()
    }
  }

  var words = List<Word>(), start = 0, at = 0
  for char in text.chars {
    invariant 0 <= start <= at <= text.size and _rest.bytes == text.bytes[at..]
    invariant every word in words { word.is_written_in(text, slash_is_or) and word.end <= start }
    invariant every word in words { word.key == unicode.name_key(text[word.start..word.end]) }
    invariant are_apart(text, words, slash_is_or)
    invariant if words.last()?.end == start { is_mark_at(text, start - 1, slash_is_or) }
    invariant every done in start..at { not is_mark_at(text, done, slash_is_or) }
    invariant every done in 0..at {
      if text.bytes.decode_char(done) is some((seen, _)) {
        (done >= start or is_in_word(words, done)) == not seen.is_space()
      }
    }

    next = at + char.utf8_size()
    is_mark = char is '(' | ')' or (slash_is_or and char == '/')
    if is_mark or char.is_space() {
      if start < at { words.push(word_at(text, start, at, slash_is_or)) }
      if is_mark { words.push(word_at(text, at, next, slash_is_or)) }
      start = next
    }

    at = next
  }

  if start < at { words.push(word_at(text, start, at, slash_is_or)) }
  words
}

// Two names are the same if they differ only in case and spacing.
pub fn key_of(words: [Word]) -> List<Text> { words.map(word => word.key) }

expect key_of(split("  GNU\u{a0}GPL(v2+)\tOR mit/X11 "))
  == ["gnu", "gpl", "(", "v2+", ")", "or", "mit/x11"]

expect split("Oracle OR(é").map(word => word.kind) == [:plain, :or_word, :open, :plain]
expect split(" \n").is_empty()

expect key_of(split("MIT/X11 //é", slash_is_or: true)) == ["mit", "/", "x11", "/", "/", "é"]
expect split("a / b", slash_is_or: true).map(word => word.kind) == [:plain, :or_word, :plain]
expect split("a / b").map(word => word.kind) == [:plain, :plain, :plain]
