// Reads the kinds of cell that several files have. A blank cell never grants a right: "any",
// "unlimited" and "none" have to be written.
import time { Date, DayNumber }
import ../terms { Copies, Period, any_name }
import ./sheet { Row }

pub fn is_word(cell: Str, word: Str) -> Bool { cell.equals_no_case_ascii(word) }

// A layout says this to have no pictures, so it can't be a picture's id too.
pub fn is_no_picture(name: Str) -> Bool { is_word(name, "none") }

// Returns a cell that lists at least one name.
pub fn read_list_cell(row: Row, column: Str) -> Text {
  cell = row.cell(column)
  if cell.has(',') {
    fail row.error("put semicolons between {column}, not commas")
  }

  if row.list(column).is_empty() { fail row.error("the {column} cell is blank") }
  cell
}

// If there's an `open_end`, the cell may say "any" to mean that day.
fn read_day(row: Row, column: Str, open_end: DayNumber?) -> DayNumber {
  cell = row.cell(column)
  if open_end is some(day) and is_word(cell, any_name) { return day }

  date = Date.parse(cell) else fail row.error("\"{cell}\" isn't a date such as 2027-03-31")
  date.day_number()
}

pub fn read_period(row: Row, open_start: DayNumber? = none, open_end: DayNumber? = none) -> Period {
  first = read_day(row, "from", open_start)
  last = read_day(row, "to", open_end)
  if last < first { fail row.error("the to date is before the from date") }
  Period { first, last }
}

pub fn read_copies(row: Row) -> Copies {
  cell = row.cell("copies")
  if cell.bytes.parse_digits(10) is some(copies) and copies >= 1 { return copies }
  fail row.error(
    "\"{cell}\" isn't a number of copies, in plain digits, from 1 to {Int.max_value()}"
  )
}
