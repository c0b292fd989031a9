// Reads the alias table's CSV, and refuses a table that has any fault.
import csv
import unicode
import ./words

pub type AliasTable { pub readonly rows: List<Row> }
  claim agree_on_ids(@rows)

pub data InvalidTable { message: Text }

// A table has to pass three checks, and the first fault that they find is the one that's named.
// The rest of this file has them in the same order.
pub fn read(text: Str) -> AliasTable {
  // Past the first two checks, a table is only refused if its ids disagree, and it keeps every row.
  claim if check_one_header(text) returns _ and decode_rows(text) returns rows {
    succeeds == agree_on_ids(rows) and if succeeds { result.rows == rows }
  }

  check_one_header(text)    // 1. No later row is a header.
  rows = decode_rows(text)  // 2. It's valid CSV, and each row has a name and well-formed ids.
  check_ids(rows)           // 3. The rows agree on each id's spelling and role.
  AliasTable { rows }
}

// 1. The header.

// This looks at the cells and not at a Row, since a heading may be in a column that Row ignores.
fn check_one_header(text: Str) {
  var reader = csv.reader(text, ',')
  {
    _ = reader.next()
    while reader.next() {
      if is_header(reader.row) {
        fail InvalidTable {
          message: "a second header, as if two tables were joined, on line {reader.line}",
        }
      }
    }
  } catch csv.ParseError(_) {}  // The next check refuses invalid CSV, and names its first fault.
}

// A table that was joined to another keeps its byte-order mark, in front of its first heading.
fn is_header(cells: [Text]) -> Bool {
  keys = cells.map(cell => unicode.name_key(cell.replace("\u{feff}", "")))
  keys.has("name") and keys.has("license") and keys.has("exception")
}

// 2. Each row by itself. Decoding tests every cell against the rules of its type.

fn decode_rows(text: Str) -> List<Row> {
  records = csv.RecordOptions { trim_cells: true }
  csv.decode_with<Row>(text, csv.Options {}, skip_empty_rows: true, records: records) catch e {
    fail InvalidTable { message: "{e}" }
  }
}

pub data Row { name: NameCell, license: IdCell, exception: IdCell }
Row is csv.Csv

pub type NameCell = Text where has_plain_word(it), "needs a word besides `and`, `or` and `with`"

pub type OneIdOrEmpty = Text
  where it.is_empty() or is_one_id(it),
    "must be one id, made of letters, digits and the marks (.-+:)"

// A dash that was meant as "none" would otherwise be written into the records.
pub type IdCell = OneIdOrEmpty
  where it.is_empty() or it.bytes.any(c => c.is_letter() or c.is_digit()),
    "needs a letter or a digit, or else an empty cell for none"

// A slash counts as a plain word here, so that the same tables are valid however it's read.
fn has_plain_word(text: Str) -> Bool { words.split(text).any(word => word.kind is :plain) }

// An id has no spaces, so "A WITH B" in the output can only be a license and its exception.
const id_characters =
  ascii_set_where(c => c.is_letter() or c.is_digit() or c is '.' | '-' | '+' | ':')

fn is_one_id(text: Str) -> Bool {
  has_plain_word(text) and text.bytes.all(c => id_characters.has(c))
}

// 3. The rows together.

spec fn is_same_id(first: Str, second: Str) -> Bool {
  first != "" and second != "" and first.lower_ascii() == second.lower_ascii()
}

// Each id has one spelling, and is a license or an exception but never both.
spec fn agree_on_ids(rows: [Row]) -> Bool {
  every one in rows {
    every other in rows {
      not is_same_id(one.license, other.exception)
        and (if is_same_id(one.license, other.license) { one.license == other.license })
        and (if is_same_id(one.exception, other.exception) { one.exception == other.exception })
    }
  }
}

type Role = license | exception
data IdUse { id: Text, role: Role }

fn contradiction(first: IdUse, later: IdUse) -> InvalidTable {
  fault = if first.role == later.role {
    "spelled in two ways"
  } else {
    "both a license and an exception"
  }

  other = if first.id == later.id { "" } else { " and \"{later.id}\"" }
  InvalidTable { message: "an id is {fault}: \"{first.id}\"{other}" }
}

// `first_uses` is keyed by each id in lower case.
fn note_use(edit first_uses: Map<Text, IdUse>, later: IdUse) {
  if later.id.is_empty() { return }
  first = first_uses.get_or_insert(later.id.lower_ascii(), later)
  if first != later { fail contradiction(first, later) }
}

spec fn is_noted(first_uses: Map<Text, IdUse>, id: Text, role: Role) -> Bool {
  id == "" or first_uses.get(id.lower_ascii()) == IdUse { id, role }
}

fn check_ids(rows: [Row]) {
  claim succeeds == agree_on_ids(rows)

  var first_uses = Map<Text, IdUse>()
  for at, row in rows {
    invariant every done in rows[..at] {
      is_noted(first_uses, done.license, :license)
        and is_noted(first_uses, done.exception, :exception)
    }

    invariant every key, first in first_uses {
      first.id != "" and key == first.id.lower_ascii() and any done in rows[..at] {
        first.id == if first.role is :license { done.license } else { done.exception }
      }
    }

    note_use(edit first_uses, IdUse { id: row.license, role: :license })
    note_use(edit first_uses, IdUse { id: row.exception, role: :exception })
  }
}
