fn read_rows(text: Str) -> List<Text> {
  var rows = List<Text>()
  each_row(
    text,
    ["name", "tags"],
    row => rows.push("{row.cell("name")}:{row.list("tags").join("+")}"),
  )
  rows
}

test "columns are found by name, as a spreadsheet saves them" {
  expect read_rows("\u{feff}Tags,Note, Name\r\na; b;,hello, x \r\n,,\r\n,,y\r\n") == ["x:a+b", "y:"]
}

test "a no-break space around a name is dropped too" {
  expect read_rows("name,tags\nx\u{a0},a\u{a0};b\n") == ["x:a+b"]
}

test "a blank row is ignored, wherever it is and however many cells it has" {
  blank = each("", "  ", ";", ";;;", " ; ")
  expect read_rows("\u{feff}{blank}\nname;tags\n{blank}\nx;a\n{blank}") == ["x:a"]
}

test "only the columns that are read need names of their own" {
  expect read_rows("note,name,Note,tags\n1,x,2,a\n") == ["x:a"]
  expect read_rows("name,tags,Tags\nx,a,b\n") fails InputError { line: 1, .. }
}

test "semicolons, tabs or bars may separate the cells" {
  expect read_rows("name|tags\nx|a;b\n") == ["x:a+b"]
  expect read_rows("name;tags\r\nx;\"a;b\"\r\n") == ["x:a+b"]
  expect read_rows("name\ttags\nx\ta;b\n") == ["x:a+b"]
}

test "another column's heading may have commas or a line break in it" {
  expect read_rows("name;tags;Notes (who, when, where, why)\nx;a;\n") == ["x:a"]
  expect read_rows("\"Art\ndirector\";name;tags\nJo;x;a\n") == ["x:a"]
  expect read_rows("name\t, \ttags\nx\t\ta\n") == ["x:a"]
}

// What a person may type that also means something in a CSV file.
table Mark   | text: Str {
  word       | "note"
  space      | " "
  no_break   | "\u{a0}"
  comma      | ", "
  semicolon  | "; "
  tab        | "\t"
  bar        | "|"
  quote      | "\""
  line_break | "\n"
  crlf       | "\r\n"
  cr         | "\r"
}

data OtherColumn { position: u8, heading: List<Mark>, cell: List<Mark> }

const ditto_message =
  "a cell that spans lines begins with a line break or a separator; is that a ditto mark?"

// Whether a cell is what two ditto marks would make of the text between them.
fn is_like_dittos(cell: [Mark], separator: csv.Separator) -> Bool {
  breaks = [Mark.line_break, :crlf, :cr]
  first =
    cell.first_where(mark => mark.text[0] == separator or mark is not :space | :no_break | :tab)
  cell.any(mark => breaks.has(mark))
    and first is some(mark)
    and (breaks.has(mark) or mark.text[0] == separator)
}

test "other columns never change what's read, and are refused only if they're like dittos" (
  others: List<OtherColumn>,
  has_blank_row: Bool,
) {
  var header: List<Text> = ["name", "tags"], row: List<Text> = ["x", "a;b"]
  for other in others {
    at = Int(other.position) % (header.size + 1)
    header.insert(at, other.heading.map(mark => mark.text).join(""))
    row.insert(at, other.cell.map(mark => mark.text).join(""))
  }

  separator: csv.Separator = each(',', ';', '\t', '|')
  var writer = csv.Writer.for_programs(separator)
  if has_blank_row { writer.write_row(header.map(_ => Text(""))) }
  writer.write_row(header)
  writer.write_row(row)
  text = writer.take_text()

  header_line = 1 + Int(has_blank_row)
  if others.any(other => is_like_dittos(other.heading, separator)) {
    expect read_rows(text) fails InputError { line: header_line, message: ditto_message }
  } else if others.any(other => is_like_dittos(other.cell, separator)) {
    line = header_line + header.join("").count("\n") + 1
    expect read_rows(text) fails InputError { line, message: ditto_message }
  } else {
    expect read_rows(text) == ["x:a+b"]
  }
}

// What a person may type for a note, with no thought of CSV.
table Note     | text: Str {
  blank        | ""
  word         | "rush"
  ditto        | "\""
  padded_ditto | "\" "
}

data TypedLine { before: Note, between: Note, after: Note }

test "in a file that's typed by hand, every line's row is read or the file is refused" (
  header: TypedLine,
  rows: List<TypedLine>,
) {
  var lines = List<Text>()
  separator = each(",", ";", "\t", "|")
  for at, notes in [header] + rows {
    (name, tags): (Text, Text) = if at == 0 { ("name", "tags") } else { ("x", "a") }
    lines.push(
      [notes.before.text, name, notes.between.text, tags, notes.after.text].join(separator)
    )
  }

  read = read_rows(lines.join(each("\n", "\r\n"))) catch _ { return }
  expect read.size == rows.size

  // Two marks in the header just quote what's between them, which moves the columns.
  if lines[0].count("\"") < 2 { expect read.all(row => row == "x:a") }
}

fn quoted(cell: Str) -> Text { "\"{cell}\"" }

// Each quoted cell here begins with a tab, spaces aside, as one between ditto marks would. But it
// has no line break, so it hides no row.
test "a quoted cell on one line may begin with the separator" {
  header: List<Text> = ["note", "name", quoted("\ttags\t")]
  row: List<Text> = [quoted(" \tx\t"), "a", ""]
  expect read_rows("{header.join("\t")}\n{row.join("\t")}") == ["a:"]
}

test "dittos are refused in a row that's otherwise blank" {
  expect read_rows("name,tags\nx,a\n,\"\n\"\n") fails InputError { line: 3, .. }
}

test "a mistake is reported with its line" {
  expect read_rows("") fails InputError { line: none, message: `there's no column named "name"` }
  expect read_rows("name,tags\nx,\n\n ,a\n") fails InputError {
    line: 4,
    message: "the name cell is blank",
  }

  expect read_rows("name,tags\nx\n") fails InputError { line: 2, .. }
  expect read_rows("name,tags\nx,a,b\n") fails InputError { line: 2, .. }
  expect read_rows("name,tags\n\"x,a\n") fails InputError { line: 2, .. }
  expect read_rows(`"name","tags`) fails InputError { line: 1, message: "a quote isn't closed" }
}
