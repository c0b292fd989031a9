// Splits a declaration, or a name in the alias table, into words.
import unicode

pub type Kind = plain | open | close | and_word | or_word | with_word

// `key` is the word without its case, and `start..end` is where it was written.
pub data Word { key: Text, kind: Kind, start: Int, end: Int }

table kind_of(key: Str) -> Kind {
  "("    => :open
  ")"    => :close
  "and"  => :and_word
  "or"   => :or_word
  "with" => :with_word
  else   => :plain
}

fn word_at(text: Str, start: Int, end: Int) -> Word {
  key = unicode.name_key(text[start..end])
  Word { kind: kind_of(key), key, start, end }
}

// A parenthesis is a word of its own. Other punctuation stays in its word, since the plus in
// "GPL-2.0+" or the slash in "MIT/X11" is part of what's meant.
pub fn split(text: Str) -> List<Word> {
  var words = List<Word>(), start = 0, at = 0
  for char in text.chars {
    next = at + char.utf8_size()
    is_parenthesis = char is '(' | ')'
    if is_parenthesis or char.is_space() {
      if start < at { words.push(word_at(text, start, at)) }
      if is_parenthesis { words.push(word_at(text, at, next)) }
      start = next
    }

    at = next
  }

  if start < at { words.push(word_at(text, start, at)) }
  words
}

// Two names are the same if they differ only in case and spacing.
pub fn key_of(words: [Word]) -> List<Text> { words.map(word => word.key) }

expect key_of(split("  GNU\u{a0}GPL(v2+)\tOR mit/X11 "))
  == ["gnu", "gpl", "(", "v2+", ")", "or", "mit/x11"]

expect split("Oracle OR(é").map(word => word.kind) == [:plain, :or_word, :open, :plain]
expect split(" \n").is_empty()
