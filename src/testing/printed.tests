// Reads a random agency's report back from its text, as a user would. It calls none of the
// program's code, so the slow model can use it.
import ../model/agency { Agency, Bought, countries, everywhere, media, singles }

// A row of a section, with each cell under its heading.
pub type Line = Map<Text, Text>

// Columns have two spaces or more between them. A section that's left out has no lines.
pub fn section(text: Str, title: Str) -> List<Line> {
  (_, some(rest)) = text.cut_text("\n{title}\n") else return []
  rows = rest.cut_text("\n\n").0.lines().map(row => {
    row.split_text("  ").map(cell => Text(cell.trim())).filter(cell => not cell.is_empty())
  })

  expect rows.size > 1 and rows.all(row => row.size == rows[0].size)
  rows[1..].map(row => Map.of_pairs(List.filled_by(row.size, at => (rows[0][at], row[at]))))
}

// Reads a count, or the number in a name such as P3, pic0 or 2027-01-09.
pub fn number(cell: Str) -> Int {
  digits = cell.bytes.split_where(byte => not byte.is_digit()).last() else panic("never empty")
  digits.parse_digits(10) else panic("{cell} doesn't end with a number")
}

pub fn copies_in(lines: [Line]) -> Int { lines.sum(line => number(line["copies"])) }

pub fn of_ad(lines: [Line], ad: Int) -> List<Line> {
  lines.filter(line => line["placement"] == "P{ad}")
}

pub fn from_license(lines: [Line], at: Int) -> List<Line> {
  lines.filter(line => line["license"] == "L{at}")
}

pub fn placements_of(request: Line) -> List<Int> {
  request["placements"].split_text(", ").map(id => number(id))
}

pub fn position(name: Str, names: [Str; 7]) -> Int {
  names.find(name) else panic("{name} is unknown")
}

fn scope_of(list: Str, names: [Str; 7]) -> Int {
  var set = 0
  for name in list.split_text(", ") {
    set |= if name == "any" { everywhere } else { singles(position(name, names)) }
  }

  set
}

pub fn days_of(dates: Str) -> (Int, Int) {
  (first, last) = dates.cut_text(" to ")
  (number(first), number(last else first))
}

// The least of a license that would permit a line of UNCOVERED USES.
pub fn least_for(line: Line) -> Bought {
  (first, last) = days_of(line["dates"])
  Bought {
    picture: number(line["picture"]),
    countries: scope_of(line["country"], countries),
    media: scope_of(line["medium"], media),
    first,
    last,
    limit: number(line["copies"]),
  }
}

// The license that a line of EXTENSIONS TO REQUEST would leave us with.
pub fn requested(agency: Agency, line: Line) -> Bought {
  asks = line["ask for"].split_text("; ")
  if line["license"] == "(new)" {
    [its_countries, its_media, dates, copies] = asks else panic("a new license has four terms")
    (first, last) = days_of(dates)
    return Bought {
      picture: number(line["picture"]),
      countries: scope_of(its_countries, countries),
      media: scope_of(its_media, media),
      first,
      last,
      limit: number(copies.cut(' ').0),
    }
  }

  var bought = agency.licenses[number(line["license"])]
  expect line["picture"] == "pic{bought.picture}"
  for ask in asks {
    before = bought
    match ask.words().list() {
      ["add", "countries", ..] =>
        bought.countries |= scope_of(ask.trim_prefix("add countries "), countries)
      ["add", "media", ..] => bought.media |= scope_of(ask.trim_prefix("add media "), media)
      ["start", "on", date] => bought.first = number(date)
      ["end", "on", date] => bought.last = number(date)
      [count, "more", "copy" | "copies"] =>
        bought.limit = bought.limit.map(limit => limit + number(count))
      else => panic("nobody could act on {ask}")
    }

    expect bought != before
  }

  bought
}

// The copies that the report asks for, for each license.
pub fn more_copies(agency: Agency, text: Str) -> List<Int> {
  var more = List.filled(agency.licenses.size, 0)
  for request in section(text, "EXTENSIONS TO REQUEST") {
    if request["license"] == "(new)" { continue }
    at = number(request["license"])
    more[at] = (requested(agency, request).limit else 0) - (agency.licenses[at].limit else 0)
  }

  more
}

pub fn added_in(asks: [Str], start: Str) -> Str {
  from asks

  asks.filter_map(each => each.strip_prefix(start)).first() else ""
}
