// What an author's words say. The reader's claims are stated in these terms, and no code runs them.
import ./aliases { Meaning }
import ./names { Declaration }
import ./terms { License }

// A name `surely` means something if the table gives it no other meaning. It `possibly` means
// anything that the table lists for it, or anything at all if the table leaves it undecided.
pub type Certainty = surely | possibly

// Whether the words in `start..end` are a name that has this meaning.
pub spec fn Certainty.means(
  self,
  text: Declaration,
  start: Int,
  end: Int,
  meaning: Meaning,
) -> Bool {
  if not (0 <= start < end <= text.words.size) { return false }
  listed = text.aliases.meanings(text.words[start..end])
  match self {
    :surely => listed == [meaning]
    :possibly => listed.has(meaning) or listed.has(:undecided)
  }
}

// Whether they are a bare license's name, then a `with` at `at`, and then its exception's name.
pub spec fn Certainty.joins(
  self,
  text: Declaration,
  start: Int,
  at: Int,
  end: Int,
  license: License,
) -> Bool {
  @means(text, start, at, :license(License { id: license.id }))
    and text.kind_at(at) == :with_word
    and license.exception is some(exception)
    and @means(text, at + 1, end, :exception(exception))
}

// Whether they name the license in either of those ways.
pub spec fn Certainty.names(
  self,
  text: Declaration,
  start: Int,
  end: Int,
  license: License,
) -> Bool {
  @means(text, start, end, :license(license))
    or any at in start..end { @joins(text, start, at, end, license) }
}
