// The wording of an exception, as in "Europe except DACH".
//
// A word ends at different characters in the two searches here. `split_at_except` finds the word
// that makes an exception, and punctuation doesn't end that, since it may be part of a group's
// name, as in "Europe (except UK)". That's safe where a kind has groups, because any other wording
// leaves an unknown name, which is refused. With no groups every name is accepted, so
// `refuse_exceptions` has to catch those wordings itself, and ends a word at anything but a letter
// or a digit.
import unicode
import ./cells { is_word, read_list_cell }
import ./sheet { Row, names_in }

// Returns the text before, between and after the places where "except" is a word of its own.
fn split_at_except(cell: Str) -> List<Str> {
  from cell

  var parts = List<Str>(), part_start = 0, word_start = 0
  for (at, char) in unicode.char_indices("{cell};") {
    if char != ';' and not char.is_space() { continue }
    if is_word(cell[word_start..at], "except") {
      parts.push(cell[part_start..word_start])
      part_start = at
    }

    word_start = at + char.utf8_size()
  }

  parts.push(cell[part_start..])
  parts
}

pub fn says_except(cell: Str) -> Bool { split_at_except(cell).size > 1 }

// Returns the names before and after a cell's "except", as they were typed.
pub fn read_lists(row: Row, column: Str) -> (List<Text>, List<Text>) {
  cell = read_list_cell(row, column)
  match split_at_except(cell) {
    [list] => (names_in(list), [])
    [before, after] => {
      (listed, excepted) = (names_in(before), names_in(after))
      if listed.is_empty() or excepted.is_empty() {
        fail row.error("\"except\" needs a list of {column} on each side")
      }

      (listed, excepted)
    }
    else => fail row.error("the {column} cell says \"except\" more than once")
  }
}

fn is_between_words(char: Char) -> Bool {
  not unicode.is_letter(char) and not unicode.is_digit(char)
}

// This is for a kind with no groups, where the names after one of these words would be licensed.
pub fn refuse_exceptions(row: Row, column: Str) {
  cell = unicode.nfc(row.cell(column))
  needs = "a --groups file that has groups of"
  for word in unicode.split_where(cell, is_between_words) {
    if is_word(word, "except") { fail row.error("\"except\" needs {needs} {column}") }
    if is_word(word, "excluding") {
      fail row.error("write \"except\" for \"excluding\", with {needs} {column}")
    }
  }
}
