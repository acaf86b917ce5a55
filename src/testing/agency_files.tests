// Writes the files of one of the model's agencies.
import random
import ../model/agency {
  Agency, countries, everywhere, has_bit, media, members, no_end, no_start, singles_of_all,
}
import ./files { Files, groups_csv }

fn list_cell(list: [Int], names: [Str; 7]) -> Text { list.map(n => names[n]).join(";") }

// Given a seed, this words the set at random, with groups and exceptions.
fn scope_cell(set: Int, names: [Str; 7], shorthand: u64?) -> Text {
  if set == everywhere { return "any" }

  seed = shorthand else return list_cell([0, 1, 2].filter(n => has_bit(set, n)), names)
  var rng = random.new(seed)
  loop {
    listed = List.filled_by(rng.below(4), _ => [0, 1, 2, 4, 5, 6][rng.below(6)])
    excepted = List.filled_by(rng.below(3), _ => [0, 1, 2, 4, 5, 6][rng.below(6)])
    (first, cell) = if listed.is_empty() {
      (7, Text("any"))
    } else {
      (singles_of_all(listed), list_cell(listed, names))
    }

    if (first & ~singles_of_all(excepted)) != set or cell == "any" and excepted.is_empty() {
      continue
    }

    return if excepted.is_empty() { cell } else { "{cell} except {list_cell(excepted, names)}" }
  }
}

// The outer group comes first, and each member has a row of its own.
fn group_rows(agency: Agency) -> Text {
  var text = ""
  for group in [6, 4, 5] {
    for member in members[group] {
      if agency.has_country_groups { text.add("{countries[group]},country,{countries[member]}\n") }
      if agency.has_medium_groups { text.add("{media[group]},medium,{media[member]}\n") }
    }
  }

  text
}

pub fn date_cell(day: Int) -> Text {
  if day == no_start or day == no_end { "any" } else { "2027-01-0{day}" }
}

fn license_rows(agency: Agency) -> Text {
  var text = ""
  for at, bought in agency.licenses {
    limit = if bought.limit is some(copies) { "{copies}" } else { Text("unlimited") }
    seed = agency.shorthand.map(first => first + u64(at))
    text.add("L{at},pic{bought.picture},")
    text.add(
      "{scope_cell(bought.countries, countries, if agency.has_country_groups { seed } else { none })},"
    )
    text.add(
      "{scope_cell(bought.media, media, if agency.has_medium_groups { seed } else { none })},"
    )
    text.add("{date_cell(bought.first)},{date_cell(bought.last)},{limit}\n")
  }

  text
}

fn layout_rows(agency: Agency) -> Text {
  var text = ""
  for row in agency.contents {
    pictures = row.pictures.map(picture => "pic{picture}").join(";")
    text.add("lay{row.layout},{if pictures.is_empty() { "none" } else { pictures[..] }},")
    text.add("{row.layouts.map(inner => "lay{inner}").join(";")}\n")
  }

  text
}

// Every ad's first row comes before any ad's second, so that an ad's rows are apart.
fn placement_rows(agency: Agency) -> Text {
  var text = ""
  for row in 0..3 {
    for at, ad in agency.ads {
      booking = ad.bookings.get(row) else continue
      text.add("P{at},C{ad.campaign},lay{ad.layout},")
      text.add("{countries[booking.country]},{media[booking.medium]},")
      text.add("{date_cell(booking.first)},{date_cell(booking.last)},{booking.copies}\n")
    }
  }

  text
}

pub fn files_of(agency: Agency) -> Files {
  files = Files.of_rows(license_rows(agency), placement_rows(agency), layout_rows(agency))
  if not agency.has_country_groups and not agency.has_medium_groups { return files }

  Files { ..files, groups: groups_csv(group_rows(agency)) }
}
