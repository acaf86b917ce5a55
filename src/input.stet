// Reads the three files. A blank cell never grants a right: "any", "unlimited" and "none" have to
// be written.
import time { Date, DayNumber }
import unicode
import ./catalog { Catalog }
import ./division { Placement }
import ./layouts { Layout, LayoutRow, Layouts, Picture }
import ./sheet { InputError, Row, each_row }
import ./terms { Copies, License, Period, Run, Scope, any_name }

// The ends of the calendar stand for a license with no start or no end.
const earliest_day: DayNumber = -719_528
const latest_day: DayNumber = 2_932_896

fn is_word(cell: Str, word: Str) -> Bool { cell.equals_no_case_ascii(word) }

// A layout says this to have no pictures, so it can't be a picture's id too.
fn is_no_picture(name: Str) -> Bool { is_word(name, "none") }

// Countries and media match whatever their case, so each is kept in one spelling.
fn medium_name(typed: Str) -> Text { unicode.name_key(typed) }

fn country_name(typed: Str) -> Text {
  if is_word(typed, any_name) { any_name } else { unicode.upper(unicode.name_key(typed)) }
}

fn read_scope(row: Row, column: Str, spell: fn(Str) -> Text) -> Scope {
  if row.cell(column).has(',') {
    fail row.error("put semicolons between {column}, not commas")
  }

  names = row.list(column).map(name => spell(name))
  if names.is_empty() { fail row.error("the {column} cell is blank") }
  if not names.has(any_name) { return :only(names) }
  if names.size > 1 {
    fail row.error("\"any\" can't be listed with other {column}")
  }

  :unrestricted
}

fn read_single(row: Row, column: Str) -> Text {
  name = row.cell(column)
  if name.has(';') or name.has(',') {
    fail row.error("give each {column} a row of its own, with its own copies")
  }

  name
}

// If there's an `open_end`, the cell may say "any" to mean that day.
fn read_day(row: Row, column: Str, open_end: DayNumber?) -> DayNumber {
  cell = row.cell(column)
  if open_end is some(day) and is_word(cell, any_name) { return day }

  date = Date.parse(cell) else fail row.error("\"{cell}\" isn't a date such as 2027-03-31")
  date.day_number()
}

fn read_period(row: Row, open_start: DayNumber? = none, open_end: DayNumber? = none) -> Period {
  first = read_day(row, "from", open_start)
  last = read_day(row, "to", open_end)
  if last < first { fail row.error("the to date is before the from date") }
  Period { first, last }
}

fn read_copies(row: Row) -> Copies {
  cell = row.cell("copies")
  if cell.bytes.parse_digits(10) is some(copies) and copies >= 1 { return copies }
  fail row.error(
    "\"{cell}\" isn't a number of copies, in plain digits, from 1 to {Int.max_value()}"
  )
}

pub fn read_licenses(text: Str) -> Catalog {
  var licenses = List<License>(), ids = Set<Text>()
  each_row(text, ["license", "picture", "countries", "media", "from", "to", "copies"], row => {
    id = row.cell("license")
    if not ids.add(id) { fail row.error("license \"{id}\" is listed twice") }

    picture = row.cell("picture")
    if picture.has(';') { fail row.error("a license is for one picture") }
    if is_no_picture(picture) { fail row.error("a picture can't be named \"none\"") }

    licenses.push(License {
      id,
      picture,
      countries: read_scope(row, "countries", country_name),
      media: read_scope(row, "media", medium_name),
      period: read_period(row, earliest_day, latest_day),
      limit: if is_word(row.cell("copies"), "unlimited") { none } else { read_copies(row) },
    })
  })

  Catalog(licenses)
}

pub fn read_layouts(text: Str) -> Layouts {
  var rows = List<LayoutRow>()
  each_row(text, ["layout", "pictures", "layouts"], row => {
    (pictures, inner) = (row.list("pictures"), row.list("layouts"))
    if pictures.is_empty() and inner.is_empty() {
      fail row.error(
        "the row lists nothing; if the layout has no pictures, write \"none\" for them"
      )
    }

    has_none = pictures.any(picture => is_no_picture(picture))
    if has_none and pictures.size > 1 {
      fail row.error("\"none\" can't be listed with other pictures")
    }

    holds = Layout { pictures: if has_none { [] } else { pictures }, layouts: inner }
    rows.push(LayoutRow { name: row.cell("layout"), holds })
  })

  Layouts(rows) catch problem {
    message = match problem {
      :both_picture_and_layout(name) => "\"{name}\" is both a picture and a layout"
      :undefined(outer, inner) => "layout \"{outer}\" contains \"{inner}\", which has no row"
      :cycle(names) => "a layout contains itself: {names.join(" > ")} > {names[0]}"
    }

    fail InputError { line: none, message }
  }
}

fn read_run(row: Row) -> Run {
  Run {
    country: country_name(read_single(row, "country")),
    medium: medium_name(read_single(row, "medium")),
    period: read_period(row),
    copies: read_copies(row),
  }
}

// Rows with the same id are one placement, which has the position of its first row.
pub fn read_placements(text: Str, layouts: Layouts) -> List<Placement> {
  claim if succeeds {
    every placement in result { layouts.has_exactly(placement.layout, placement.pictures) }
  }

  var placements = Map<Text, Placement>(), pictures_by_layout = Map<Text, List<Picture>>()
  var total_copies = 0
  columns = ["placement", "campaign", "layout", "country", "medium", "from", "to", "copies"]
  each_row(text, columns, row => {
    invariant every layout, pictures in pictures_by_layout { layouts.has_exactly(layout, pictures) }
    invariant every _, placement in placements {
      layouts.has_exactly(placement.layout, placement.pictures)
    }

    (id, campaign, layout) = (row.cell("placement"), row.cell("campaign"), row.cell("layout"))
    pictures = pictures_by_layout.get_or_insert_by(layout, () => {
      layouts.pictures_in(layout) else fail row.error("there's no layout named \"{layout}\"")
    })

    // Every total that's worked out later is part of this one, so none of them can overflow.
    run = read_run(row)
    total_copies = total_copies.checked_add(run.copies)
      else fail row.error("the copies add up to more than {Int.max_value()}")

    edit placement =
      placements.get_or_insert_by(id, () => Placement { id, campaign, layout, pictures, runs: [] })
    if placement.campaign != campaign or placement.layout != layout {
      fail row.error("placement \"{id}\" has another campaign or layout in an earlier row")
    }

    placement.runs.push(run)
  })

  placements.values()
}
