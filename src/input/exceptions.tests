import ../testing/rows { complaint, licenses_from }
import ./sheet { InputError }

const world = "DACH,country,DE;AT;CH\nEurope,country,DACH;FR\nOverseas,country,US;Exception"

// The names that a license with this cell permits.
fn permitted_by(countries: Str) -> Text {
  [held] =
    licenses_from("L,p,\"{countries}\",web,any,any,1", world) else panic("one row, one license")
  names = "any EUROPE DACH DE AT CH FR US EXCEPTION".words()
  names.filter(name => held.countries.has(name)).join(" ")
}

test "an exception takes away its names, and every group that has one of them" {
  expect permitted_by("Europe except DACH") == "FR"
  expect permitted_by("Europe;US except ch;fr") == "DE AT US"
  expect permitted_by("DACH except US") == "DACH DE AT CH"
  expect permitted_by("DE;US except Europe") == "US"
  expect permitted_by("any except Overseas") == "EUROPE DACH DE AT CH FR"
  expect permitted_by("Exception") == "EXCEPTION"
}

test "except is a word in any case, between any spaces or semicolons" {
  (before, after) = (each(" ", ";", " ; ", "\t", "\u{a0}", "\n"), each(" ", ";", "\u{a0}"))
  expect permitted_by("DACH{before}eXcept{after}CH") == "DE AT"
}

test "an exception that's unclear is refused" {
  for (cells, message) in [
    ("except DE,web", `"except" needs a list of countries on each side`),
    ("DACH except ;,web", `"except" needs a list of countries on each side`),
    ("DE,except", `"except" needs a list of media on each side`),
    ("Europe except DACH except DE,web", `the countries cell says "except" more than once`),
    ("Europe except except DE,web", `the countries cell says "except" more than once`),
    ("Europe except DE;Any,web", `"any" can't be an exception`),
    ("any;DE except US,web", `"any" can't be listed with other countries`),
    ("DE,any except tv", `"except" needs a --groups file that has groups of media`),
    ("DACH except Europe,web", "the exceptions leave the license no countries"),
    ("any except Europe;Overseas,web", "the exceptions leave the license no countries"),
  ] {
    expect complaint(() => licenses_from("L,p,{cells},any,any,1", world)) == message
  }
}

// What a person may type in a list of countries or media.
table Piece    | text: Str   | is_letter_or_digit: Bool {
  except       | "except"    | true
  excluding    | "Excluding" | true
  capitals     | "EXCEPT"    | true
  letter       | "s"         | true
  accent       | "é"         | true
  accent_apart | "e\u{301}"  | true
  dotted       | "İ"         | true
  digit        | "2"         | true
  space        | " "         | false
  no_break     | "\u{a0}"    | false
  semicolon    | ";"         | false
  colon        | ":"         | false
  bracket      | "("         | false
  underscore   | "_"         | false
  dash         | "–"         | false
}

test "with no groups of its kind, a list is refused exactly if it has a word that excepts" (
  pieces: List<Piece>,
) {
  words = pieces.split_where(piece => not piece.is_letter_or_digit)
  excepts = words.any(word => word is [:except | :excluding | :capitals])

  typed = pieces.map(piece => piece.text).join("")
  cell = each("{typed};CA", "CA;{typed}")
  (cells, group_rows): (Text, Str) = each(
    ("{cell},web", ""),
    ("{cell},web", "online,medium,web"),
    ("DE,{cell}", ""),
    ("DE,{cell}", "DACH,country,DE"),
  )

  if excepts {
    expect licenses_from("L,p,{cells},any,any,1", group_rows) fails InputError { line: 2, .. }
  } else {
    expect licenses_from("L,p,{cells},any,any,1", group_rows).size == 1
  }
}
