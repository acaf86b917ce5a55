// Short ways to write the values that tests need.
import time { DayNumber }
import ../catalog { Catalog }
import ../division { Placement }
import ../groups { Groups, GroupsByKind }
import ../layouts { Picture }
import ../terms { Copies, License, Period, Run }

// A license for the picture "beach" in German print.
pub fn license(first: DayNumber, last: DayNumber, limit: Copies? = none) -> License {
  License {
    id: "L",
    picture: "beach",
    countries: :only(["DE"]),
    media: :only(["print"]),
    period: Period { first, last },
    limit,
  }
}

// A catalog for an agency that has no groups.
pub fn catalog_of(licenses: List<License>) -> Catalog { Catalog(licenses, GroupsByKind {}) }

// A run in German print.
pub fn run(first: DayNumber, last: DayNumber, copies: Copies) -> Run {
  Run { country: "DE", medium: "print", period: Period { first, last }, copies }
}

pub fn picture(id: Str) -> Picture { Picture { id, found_in: "poster" } }

// `pictures` has their ids, with spaces between.
pub fn placement(pictures: Str, runs: List<Run>) -> Placement {
  Placement {
    id: "P",
    campaign: "Spring",
    layout: "poster",
    pictures: pictures.words().map(id => picture(id)),
    runs,
  }
}

// Takes rows such as "DACH: DE AT CH; Europe: DACH FR".
pub fn groups_of(rows: Str) -> Frozen<Groups> {
  members = Map.of(rows.split_text("; "), row => {
    (group, some(names)) = row.cut(':') else panic("a row has a colon")
    (Text(group), names.words().map(name => Text(name)))
  })

  Frozen.of(Groups(members) catch _ { panic("a sample has no cycle") })
}
