// When two names are the same, in a search of the register and in the catalog. A sign-up or a
// picture set is saved with its name's key, in `spelling_key`. One that an earlier version saved
// may have none.
import sql { Row }
import unicode
import server/db { Tx }

const dot_above: Char = '\u{307}'

// Ignores all that `unicode.name_key` does. It also takes I, i, İ and ı for one letter, and any run
// of white space for one space. If this changes, the saved keys have to be cleared.
pub fn key(name: Str) -> Text {
  var letters = "", is_on_i = false
  for char in unicode.nfd(unicode.name_key(name)).chars {
    // By now an İ is an i and a dot, perhaps with a mark below the letter between them.
    if is_on_i and char == dot_above { continue }
    letter = if char == 'ı' { 'i' } else { char }
    letters.push_char(letter)
    is_on_i = letter == 'i' or (is_on_i and is_mark_apart_from_dot(char))
  }

  unicode.words(unicode.nfc(letters)).join(" ")
}

// To Unicode, the order of two marks doesn't matter if they're on different sides of their letter.
fn is_mark_apart_from_dot(char: Char) -> Bool {
  unicode.nfd("{char}{dot_above}") == unicode.nfd("{dot_above}{char}")
}

data Unkeyed is Row { id: Int, name: Text }

// Returns the ids of the rows that have no key saved, but whose key would match. Reading them in
// batches lets other requests have their turns.
pub fn find_unkeyed<T: sql.Named>(
  edit tx: Tx,
  rows: sql.Writable<T, sql.Everyone>,
  matches: fn(Str) -> Bool,
) -> List<Int> {
  var found = List<Int>(), after_id = 0
  loop {
    batch = tx.all<Unkeyed>("""
      select id, name from {rows} where spelling_key is null and id > {after_id}
      order by id limit 1000
      """)
    after_id = batch.last()?.id else return found
    found.extend(batch.filter(row => matches(key(row.name))).map(row => row.id))
  }
}
