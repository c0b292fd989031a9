// The policy team's alias table, which is the only source of what a name means.
import csv
import unicode
import ./terms { License }
import ./words { Word }

// A row with no id makes its name `undecided`.
pub type Meaning = license(License) | exception(Text) | undecided

pub type WordCount = Size where it >= 1

pub type Aliases {
  // The table's names and the declarations have to be split into words in the same way.
  pub readonly slash_is_or: Bool,

  by_key: Map<List<Text>, List<Meaning>> = Map(),
  sizes: Map<Text, List<WordCount>> = Map(),  // of the names that begin with each word
}
  claim every key, _ in @by_key { key.is_empty() or (@sizes.get(key[0]) else []).has(key.size) }

pub data InvalidTable { message: Text }

// An id has no spaces, so "A WITH B" in the output can only be a license and its exception.
const id_characters =
  ascii_set_where(c => c.is_letter() or c.is_digit() or c is '.' | '-' | '+' | ':')

// A slash counts as a word here, so that the same tables are valid however it's read.
fn is_name(text: Str) -> Bool { words.split(text).any(word => word.kind is :plain) }

type Name = Text where is_name(it), "needs a word besides `and`, `or` and `with`"

type Id = Text
  where it.is_empty() or (is_name(it) and it.bytes.all(c => id_characters.has(c))),
    "must be one id, made of letters, digits and the marks (.-+:)",
    it.is_empty() or it.bytes.any(c => c.is_letter() or c.is_digit()),
    "needs a letter or a digit, or else an empty cell for none"

data Row { name: Name, license: Id, exception: Id }
Row is csv.Csv

fn Row.meaning(self) -> Meaning {
  exception: Text? = if @exception.is_empty() { none } else { @exception }
  if not @license.is_empty() { return :license(License { id: @license, exception }) }
  if exception is some(id) { :exception(id) } else { :undecided }
}

// Whether the words spell this name, whatever their case and spacing.
spec fn spells(written: [Word], name: Str, slash_is_or: Bool) -> Bool {
  written.map(word => word.key) == words.split(name, slash_is_or).map(word => word.key)
}

// Whether the row gives this meaning to a name, which may be its own or either of its ids.
spec fn Row.gives(self, name: [Word], meaning: Meaning, slash_is_or: Bool) -> Bool {
  match meaning {
    :license(license) => @license != "" and license.id == @license and match license.exception {
      some(id) => @exception != "" and id == @exception and spells(name, @name, slash_is_or)
      none => (@exception == "" and spells(name, @name, slash_is_or))
        or spells(name, @license, slash_is_or)
    }
    :exception(id) => @exception != ""
      and id == @exception
      and ((@license == "" and spells(name, @name, slash_is_or))
        or spells(name, @exception, slash_is_or))
    :undecided => @license == "" and @exception == "" and spells(name, @name, slash_is_or)
  }
}

// A later row never replaces an earlier one. If they disagree, the name is ambiguous.
fn Aliases.add(edit self, name: Str, meaning: Meaning) {
  claim every written: List<Word> {
    every other: Meaning {
      @meanings(written).has(other)
        == ((old self).meanings(written).has(other)
          or (other == meaning and spells(written, name, @slash_is_or)))
    }
  }

  key = words.key_of(words.split(name, @slash_is_or))
  if key.first() is some(first) { @sizes.get_or_insert(first, []).push_unique(key.size) }
  @by_key.get_or_insert(key, []).push_unique(meaning)
}

spec fn is_same_id(first: Str, second: Str) -> Bool {
  first != "" and second != "" and first.lower_ascii() == second.lower_ascii()
}

// Each id has one spelling, and is a license or an exception but never both.
spec fn agree_on_ids(rows: [Row]) -> Bool {
  every one in rows {
    every other in rows {
      not is_same_id(one.license, other.exception)
        and (if is_same_id(one.license, other.license) { one.license == other.license })
        and (if is_same_id(one.exception, other.exception) { one.exception == other.exception })
    }
  }
}

type Role = license | exception
data IdUse { id: Text, role: Role }

fn contradiction(first: IdUse, later: IdUse) -> InvalidTable {
  fault = if first.role == later.role {
    "spelled in two ways"
  } else {
    "both a license and an exception"
  }

  other = if first.id == later.id { "" } else { " and \"{later.id}\"" }
  InvalidTable { message: "an id is {fault}: \"{first.id}\"{other}" }
}

// `first_uses` is keyed by each id in lower case.
fn note_use(edit first_uses: Map<Text, IdUse>, later: IdUse) {
  if later.id.is_empty() { return }
  first = first_uses.get_or_insert(later.id.lower_ascii(), later)
  if first != later { fail contradiction(first, later) }
}

spec fn is_noted(first_uses: Map<Text, IdUse>, id: Text, role: Role) -> Bool {
  id == "" or first_uses.get(id.lower_ascii()) == IdUse { id, role }
}

fn check_ids(rows: [Row]) {
  claim succeeds == agree_on_ids(rows)

  var first_uses = Map<Text, IdUse>()
  for at, row in rows {
    invariant every done in rows[..at] {
      is_noted(first_uses, done.license, :license)
        and is_noted(first_uses, done.exception, :exception)
    }

    invariant every key, first in first_uses {
      first.id != "" and key == first.id.lower_ascii() and any done in rows[..at] {
        first.id == if first.role is :license { done.license } else { done.exception }
      }
    }

    note_use(edit first_uses, IdUse { id: row.license, role: :license })
    note_use(edit first_uses, IdUse { id: row.exception, role: :exception })
  }
}

// Each id is also a name for itself.
fn of_rows(rows: [Row], slash_is_or: Bool) -> Aliases {
  claim succeeds == agree_on_ids(rows)
  claim if succeeds { result.slash_is_or == slash_is_or }

  // A lookup finds every meaning that any row gives a name, and no other.
  claim if succeeds {
    every name: List<Word> {
      every meaning: Meaning {
        result.meanings(name).has(meaning)
          == any row in rows { row.gives(name, meaning, slash_is_or) }
      }
    }
  }

  check_ids(rows)
  var aliases = Aliases { slash_is_or }
  for row in rows {
    aliases.add(row.name, row.meaning())
    if not row.license.is_empty() {
      aliases.add(row.license, :license(License { id: row.license }))
    }

    if not row.exception.is_empty() { aliases.add(row.exception, :exception(row.exception)) }
  }

  aliases
}

// A table that was joined to another keeps its byte-order mark, in front of its first heading.
fn is_header(cells: [Text]) -> Bool {
  keys = cells.map(cell => unicode.name_key(cell.replace("\u{feff}", "")))
  keys.has("name") and keys.has("license") and keys.has("exception")
}

// This looks at the cells and not at a Row, since a heading may be in a column that Row ignores.
fn second_header_line(text: Str) -> Int? {
  var reader = csv.reader(text, ',')
  {
    _ = reader.next()
    while reader.next() {
      if is_header(reader.row) { return reader.line }
    }
  } catch _ {}  // Decoding refuses invalid CSV too, and names the table's first fault.

  none
}

spec fn has_letter_or_digit(id: Str) -> Bool {
  any byte in id.bytes { byte is 'a'..='z' | 'A'..='Z' | '0'..='9' }
}

// Reads CSV with the columns name, license and exception.
pub fn read(text: Str, slash_is_or: Bool = false) -> Aliases {
  // No name leads to an id that's only marks.
  claim if succeeds {
    every name: List<Word> {
      every meaning in result.meanings(name) {
        match meaning {
          :license(license) => has_letter_or_digit(license.id)
            and if license.exception is some(id) { has_letter_or_digit(id) }
          :exception(id) => has_letter_or_digit(id)
          :undecided => true
        }
      }
    }
  }

  if second_header_line(text) is some(line) {
    fail InvalidTable { message: "a second header, as if two tables were joined, on line {line}" }
  }

  records = csv.RecordOptions { trim_cells: true }
  rows = csv.decode_with<Row>(
    text,
    csv.Options {},
    skip_empty_rows: true,
    records: records,
  ) catch e {
    fail InvalidTable { message: "{e}" }
  }

  of_rows(rows, slash_is_or)
}

// Returns all that the table says a name may mean, which is nothing if it's unknown.
pub fn Aliases.meanings(self, name: [Word]) -> [Meaning] {
  // So a search that only tries those sizes misses no name.
  claim if name.first() is some(first) and not result.is_empty() {
    @sizes_from(first).has(name.size)
  }

  @by_key.get(words.key_of(name)) else []
}

// Returns how many words a name may have, if it begins with this one.
pub fn Aliases.sizes_from(self, first: Word) -> [WordCount] { @sizes.get(first.key) else [] }
