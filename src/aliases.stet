// The policy team's alias table, which is the only source of what a name means.
import csv
import ./terms { License }
import ./words { Word }

// A row with no id makes its name `undecided`.
pub type Meaning = license(License) | exception(Text) | undecided

pub type Aliases {
  by_key: Map<Text, List<Meaning>> = Map(),
  pub readonly most_words: Int = 0,  // in any one name
}

pub data InvalidTable { message: Text }

// An id has no spaces, so "A WITH B" in the output can only be a license and its exception.
const id_characters =
  ascii_set_where(c => c.is_letter() or c.is_digit() or c is '.' | '-' | '+' | ':')

fn is_name(text: Str) -> Bool { words.split(text).any(word => word.kind is :plain) }

type Name = Text where is_name(it), "needs a word besides `and`, `or` and `with`"

type Id = Text
  where it.is_empty() or (is_name(it) and it.bytes.all(c => id_characters.has(c))),
    "must be one id, made of letters, digits and the marks (.-+:)"

data Row { name: Name, license: Id, exception: Id }
Row is csv.Csv

fn Row.meaning(self) -> Meaning {
  exception: Text? = if @exception.is_empty() { none } else { @exception }
  if not @license.is_empty() { return :license(License { id: @license, exception }) }
  if exception is some(id) { :exception(id) } else { :undecided }
}

// A later row never replaces an earlier one. If they disagree, the name is ambiguous.
fn Aliases.add(edit self, name: Str, meaning: Meaning) {
  name_words = words.split(name)
  @by_key.get_or_insert(words.key_of(name_words), []).push_unique(meaning)
  @most_words = max(@most_words, name_words.size)
}

// Reads CSV with the columns name, license and exception. Each id is also a name for itself.
pub fn read(text: Str) -> Aliases {
  records = csv.RecordOptions { trim_cells: true }
  rows = csv.decode_with<Row>(
    text,
    csv.Options {},
    skip_empty_rows: true,
    records: records,
  ) catch e {
    fail InvalidTable { message: "{e}" }
  }

  var aliases = Aliases {}
  for row in rows {
    aliases.add(row.name, row.meaning())
    if not row.license.is_empty() {
      aliases.add(row.license, :license(License { id: row.license }))
    }

    if not row.exception.is_empty() { aliases.add(row.exception, :exception(row.exception)) }
  }

  aliases
}

// Returns all that the table says a name may mean, which is nothing if it's unknown.
pub fn Aliases.meanings(self, name: [Word]) -> [Meaning] { @by_key.get(words.key_of(name)) else [] }
