// Reads the rows of a CSV file by column name.
import csv
import unicode

pub data InputError { line: Int?, message: Text }

pub type Row { reader: read csv.Reader }

pub fn Row.error(self, message: Str) -> InputError { InputError { line: @reader.line, message } }

// Returns a cell that may be blank, without the spaces around it.
fn Row.text(self, column: Str) -> Str {
  from self

  unicode.trim(@reader.get(column) else panic("the header was checked for each column"))
}

pub fn Row.cell(self, column: Str) -> Text {
  text = @text(column)
  if text.is_empty() { fail @error("the {column} cell is blank") }
  text
}

// Returns the names in a cell, which has semicolons between them and may be blank.
pub fn Row.list(self, column: Str) -> List<Text> {
  @text(column).split(';').map(name => Text(unicode.trim(name))).filter(name => not name.is_empty())
}

// Visits each row that isn't blank. Columns may be in any order, and other columns are ignored.
pub fn each_row(text: Str, columns: [Str], visit: fn(Row) fails InputError) {
  (header, _) = text.trim_start().cut('\n')
  {
    var reader = csv.named_reader(text, csv.guess_separator(header))
    reader.rename_columns(name => unicode.name_key(name))
    for column in columns {
      if not reader.names.any(name => name == column) {
        fail InputError { line: none, message: "there's no column named \"{column}\"" }
      }
    }

    while reader.next() {
      if not reader.row.all(cell => cell.is_blank()) { visit(Row { reader }) }
    }
  } catch csv.ParseError(problem) {
    fail InputError { line: problem.line, message: "{problem.kind.message()}" }
  }
}
