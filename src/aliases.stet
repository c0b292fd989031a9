// Looks up what a name means. The policy team's alias table is the only source of that.
import ./alias_table { AliasTable, Row }
import ./terms { License }
import ./words { Word }

// A row with no id says that its name is known, but not what it stands for.
pub type Meaning = license(License) | exception(Text) | no_id

pub type WordCount = Size where it >= 1

pub type Aliases {
  // The table's names and the declarations have to be split into words in the same way.
  pub readonly slash_is_or: Bool,

  by_key: Map<List<Text>, List<Meaning>> = Map(),
  sizes: Map<Text, List<WordCount>> = Map(),  // of the names that begin with each word
}
  claim every key, _ in @by_key { key.is_empty() or (@sizes.get(key[0]) else []).has(key.size) }

fn meaning_of(row: Row) -> Meaning {
  exception: Text? = if row.exception.is_empty() { none } else { row.exception }
  if not row.license.is_empty() { return :license(License { id: row.license, exception }) }
  if exception is some(id) { :exception(id) } else { :no_id }
}

// Whether the words spell this name, whatever their case and spacing.
spec fn spells(written: [Word], name: Str, slash_is_or: Bool) -> Bool {
  written.map(word => word.key) == words.split(name, slash_is_or).map(word => word.key)
}

// Whether the row gives this meaning to a name, which may be its own or either of its ids.
spec fn gives(row: Row, name: [Word], meaning: Meaning, slash_is_or: Bool) -> Bool {
  match meaning {
    :license(license) => row.license != ""
      and license.id == row.license
      and match license.exception {
        some(id) =>
          row.exception != "" and id == row.exception and spells(name, row.name, slash_is_or)
        none => (row.exception == "" and spells(name, row.name, slash_is_or))
          or spells(name, row.license, slash_is_or)
      }
    :exception(id) => row.exception != ""
      and id == row.exception
      and ((row.license == "" and spells(name, row.name, slash_is_or))
        or spells(name, row.exception, slash_is_or))
    :no_id => row.license == "" and row.exception == "" and spells(name, row.name, slash_is_or)
  }
}

// A later row never replaces an earlier one. If they disagree, the name is ambiguous.
fn Aliases.add(edit self, name: Str, meaning: Meaning) {
  claim every written: List<Word> {
    every other: Meaning {
      @meanings(written).has(other)
        == ((old self).meanings(written).has(other)
          or (other == meaning and spells(written, name, @slash_is_or)))
    }
  }

  key = words.key_of(words.split(name, @slash_is_or))
  if key.first() is some(first) { @sizes.get_or_insert(first, []).push_unique(key.size) }
  @by_key.get_or_insert(key, []).push_unique(meaning)
}

// Each id is also a name for itself.
fn of_table(accepted: AliasTable, slash_is_or: Bool) -> Aliases {
  claim result.slash_is_or == slash_is_or

  // A lookup finds every meaning that any row gives a name, and no other.
  claim every name: List<Word> {
    every meaning: Meaning {
      result.meanings(name).has(meaning)
        == any row in accepted.rows { gives(row, name, meaning, slash_is_or) }
    }
  }

  var aliases = Aliases { slash_is_or }
  for row in accepted.rows {
    aliases.add(row.name, meaning_of(row))
    if not row.license.is_empty() {
      aliases.add(row.license, :license(License { id: row.license }))
    }

    if not row.exception.is_empty() { aliases.add(row.exception, :exception(row.exception)) }
  }

  aliases
}

spec fn has_letter_or_digit(id: Str) -> Bool {
  any byte in id.bytes { byte is 'a'..='z' | 'A'..='Z' | '0'..='9' }
}

// Fails with alias_table.InvalidTable if the CSV isn't an acceptable table.
pub fn read(text: Str, slash_is_or: Bool = false) -> Aliases {
  // No name leads to an id that's only marks.
  claim if succeeds {
    every name: List<Word> {
      every meaning in result.meanings(name) {
        match meaning {
          :license(license) => has_letter_or_digit(license.id)
            and if license.exception is some(id) { has_letter_or_digit(id) }
          :exception(id) => has_letter_or_digit(id)
          :no_id => true
        }
      }
    }
  }

  of_table(alias_table.read(text), slash_is_or)
}

// Returns all that the table says a name may mean, which is nothing if it's unknown.
pub fn Aliases.meanings(self, name: [Word]) -> [Meaning] {
  // So a search that only tries those sizes misses no name.
  claim if name.first() is some(first) and not result.is_empty() {
    @sizes_from(first).has(name.size)
  }

  @by_key.get(words.key_of(name)) else []
}

// Returns how many words a name may have, if it begins with this one.
pub fn Aliases.sizes_from(self, first: Word) -> [WordCount] { @sizes.get(first.key) else [] }
