// Reads the rows of a CSV file by column name.
import csv
import unicode

pub data InputError { line: Int?, message: Text }

pub type Row { reader: read csv.Reader, headings: [Text] }

pub fn Row.error(self, message: Str) -> InputError { InputError { line: @reader.line, message } }

// Returns a cell that may be blank, without the spaces around it.
fn Row.text(self, column: Str) -> Str {
  from self

  at = @headings.find_where(heading => heading == column)
    else panic("the header was checked for each column")
  unicode.trim(@reader.row[at])
}

pub fn Row.cell(self, column: Str) -> Text {
  text = @text(column)
  if text.is_empty() { fail @error("the {column} cell is blank") }
  text
}

// Returns the names in a list, which has semicolons between them and may be blank.
pub fn names_in(list: Str) -> List<Text> {
  list.split(';').map(name => Text(unicode.trim(name))).filter(name => not name.is_empty())
}

pub fn Row.list(self, column: Str) -> List<Text> { names_in(@text(column)) }

// CSV takes a ditto mark for the start of a quoted cell, which then swallows the rows up to the
// next one. Such a cell begins with what followed the mark, and that's how it differs from a long
// note.
fn is_between_dittos(cell: Str, separator: csv.Separator) -> Bool {
  for char in cell.chars {
    if char is '\n' | '\r' { return true }
    if char == Char(separator) { return cell.has('\n') or cell.has('\r') }
    if not char.is_space() { break }
  }

  false
}

// Moves to the next row that isn't blank, or returns false if there's none.
fn next_filled(edit reader: csv.Reader, separator: csv.Separator) -> Bool {
  while reader.next() {
    if reader.row.any(cell => is_between_dittos(cell, separator)) {
      message =
        "a cell that spans lines begins with a line break or a separator; is that a ditto mark?"
      fail InputError { line: reader.line, message }
    }

    if not reader.row.all(cell => cell.is_blank()) { return true }
  }

  false
}

fn read_headings(edit reader: csv.Reader, separator: csv.Separator) -> List<Text> {
  if next_filled(edit reader, separator) {
    reader.row.map(name => unicode.name_key(name))
  } else {
    []
  }
}

const separators: List<csv.Separator> = [',', ';', '\t', '|']

// Returns the separator that finds the most of the columns in the header. Counting cells wouldn't
// do, since another column's heading may be full of commas.
fn separator_of(text: Str, columns: [Str]) -> csv.Separator {
  separators.max_by(separator => {
    var reader = csv.reader(text, separator)
    headings = read_headings(edit reader, separator) catch csv.ParseError(_) { return (-1, false) }
    found: Int = columns.count(column => headings.any(heading => heading == column))

    // A tab wins a tie. The other only seems to fit because tabs are trimmed from a heading.
    (found, separator == '\t')
  }) else panic("there are separators")
}

// Visits each row that isn't blank. Columns may be in any order, and other columns are ignored.
pub fn each_row(text: Str, columns: [Str], visit: fn(Row) fails InputError) {
  separator = separator_of(text, columns)
  var reader = csv.reader(text, separator)
  {
    headings = read_headings(edit reader, separator)
    for column in columns {
      match headings.count(heading => heading == column) {
        0 => fail InputError { line: none, message: "there's no column named \"{column}\"" }
        1 => {}
        else => fail InputError { line: reader.line, message: "two columns have the same name" }
      }
    }

    while next_filled(edit reader, separator) {
      row = Row { reader, headings }
      if reader.row.size != headings.size {
        fail row.error("a row has a different number of cells than the header")
      }

      visit(row)
    }
  } catch csv.ParseError(problem) {
    fail InputError { line: problem.line, message: "{problem.kind.message()}" }
  }
}
