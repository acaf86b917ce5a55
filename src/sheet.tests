fn read_rows(text: Str) -> List<Text> {
  var rows = List<Text>()
  each_row(
    text,
    ["name", "tags"],
    row => rows.push("{row.cell("name")}:{row.list("tags").join("+")}"),
  )
  rows
}

test "columns are found by name, as a spreadsheet saves them" {
  expect read_rows("\u{feff}Tags,Note, Name\r\na; b;,hello, x \r\n,,\r\n,,y\r\n") == ["x:a+b", "y:"]
}

test "semicolons or tabs may separate the cells" {
  expect read_rows("name;tags\r\nx;\"a;b\"\r\n") == ["x:a+b"]
  expect read_rows("name\ttags\nx\ta;b\n") == ["x:a+b"]
}

test "a mistake is reported with its line" {
  expect read_rows("") fails InputError { line: none, message: `there's no column named "name"` }
  expect read_rows("name,tags\nx,\n\n ,a\n") fails InputError {
    line: 4,
    message: "the name cell is blank",
  }

  expect read_rows("name,tags\nx,a,b\n") fails InputError { line: 2, .. }
  expect read_rows("name,tags\n\"x,a\n") fails InputError { line: 2, .. }
}
