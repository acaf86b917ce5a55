fn read_rows(text: Str) -> List<Text> {
  var rows = List<Text>()
  each_row(
    text,
    ["name", "tags"],
    row => rows.push("{row.cell("name")}:{row.list("tags").join("+")}"),
  )
  rows
}

test "columns are found by name, as a spreadsheet saves them" {
  expect read_rows("\u{feff}Tags,Note, Name\r\na; b;,hello, x \r\n,,\r\n,,y\r\n") == ["x:a+b", "y:"]
}

test "a no-break space around a name is dropped too" {
  expect read_rows("name,tags\nx\u{a0},a\u{a0};b\n") == ["x:a+b"]
}

test "a blank row is ignored, wherever it is and however many cells it has" {
  blank = each("", "  ", ";", ";;;", " ; ")
  expect read_rows("\u{feff}{blank}\nname;tags\n{blank}\nx;a\n{blank}") == ["x:a"]
}

test "only the columns that are read need names of their own" {
  expect read_rows("note,name,Note,tags\n1,x,2,a\n") == ["x:a"]
  expect read_rows("name,tags,Tags\nx,a,b\n") fails InputError { line: 1, .. }
}

test "semicolons, tabs or bars may separate the cells" {
  expect read_rows("name|tags\nx|a;b\n") == ["x:a+b"]
  expect read_rows("name;tags\r\nx;\"a;b\"\r\n") == ["x:a+b"]
  expect read_rows("name\ttags\nx\ta;b\n") == ["x:a+b"]
}

test "another column's heading may have commas or a line break in it" {
  expect read_rows("name;tags;Notes (who, when, where, why)\nx;a;\n") == ["x:a"]
  expect read_rows("\"Art\ndirector\";name;tags\nJo;x;a\n") == ["x:a"]
  expect read_rows("name\t, \ttags\nx\t\ta\n") == ["x:a"]
}

// What a person may type that also means something in a CSV file.
table Mark   | text: Str {
  word       | "note"
  comma      | ", "
  semicolon  | "; "
  tab        | "\t"
  bar        | "|"
  quote      | "\""
  line_break | "\n"
}

data OtherColumn { position: u8, heading: List<Mark>, cell: List<Mark> }

test "other columns never change what's read, whatever they say" (
  others: List<OtherColumn>,
  has_blank_row: Bool,
) {
  var header: List<Text> = ["name", "tags"], row: List<Text> = ["x", "a;b"]
  for other in others {
    at = Int(other.position) % (header.size + 1)
    header.insert(at, other.heading.map(mark => mark.text).join(""))
    row.insert(at, other.cell.map(mark => mark.text).join(""))
  }

  var writer = csv.Writer.for_programs(each(',', ';', '\t', '|'))
  if has_blank_row { writer.write_row(header.map(_ => Text(""))) }
  writer.write_row(header)
  writer.write_row(row)
  expect read_rows(writer.take_text()) == ["x:a+b"]
}

test "a mistake is reported with its line" {
  expect read_rows("") fails InputError { line: none, message: `there's no column named "name"` }
  expect read_rows("name,tags\nx,\n\n ,a\n") fails InputError {
    line: 4,
    message: "the name cell is blank",
  }

  expect read_rows("name,tags\nx\n") fails InputError { line: 2, .. }
  expect read_rows("name,tags\nx,a,b\n") fails InputError { line: 2, .. }
  expect read_rows("name,tags\n\"x,a\n") fails InputError { line: 2, .. }
  expect read_rows(`"name","tags`) fails InputError { line: 1, message: "a quote isn't closed" }
}
