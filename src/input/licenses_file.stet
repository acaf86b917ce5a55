// Reads the licenses, which have a row each.
import time { DayNumber }
import ../catalog { Catalog }
import ../groups { GroupsByKind, Selection }
import ../terms { License, Scope, any_name }
import ./cells { is_no_picture, is_word, read_copies, read_period }
import ./exceptions { read_lists, refuse_exceptions }
import ./ids { Ids, have_no_slip }
import ./names { Kind, known_name }
import ./sheet { Row, each_row }

// The ends of the calendar stand for a license with no start or no end.
const earliest_day: DayNumber = -719_528
const latest_day: DayNumber = 2_932_896

fn read_scope(row: Row, kind: Kind, all_groups: GroupsByKind) -> Scope {
  column = kind.plural
  groups = kind.groups_in(all_groups)
  (before, after) = read_lists(row, column)
  if groups.is_empty() { refuse_exceptions(row, column) }

  listed = before.map(name => known_name(row, name, kind, all_groups))
  excepted = after.map(name => known_name(row, name, kind, all_groups))
  is_any = listed.has(any_name)
  if is_any and listed.size > 1 {
    fail row.error("\"any\" can't be listed with other {column}")
  }

  if excepted.has(any_name) { fail row.error("\"any\" can't be an exception") }
  if is_any and excepted.is_empty() { return :unrestricted }
  if groups.is_empty() { return :only(listed) }

  // With an exception, "any" is only all the names that the groups file has.
  selection = Selection(groups, if is_any { groups.singles[..] } else { listed[..] }, excepted)
  if selection.is_empty() {
    fail row.error("the exceptions leave the license no {column}")
  }

  :among(selection)
}

pub fn read_licenses(text: Str, groups: GroupsByKind) -> Catalog {
  claim if succeeds { have_no_slip(result.licenses.map(license => license.id)) }
  claim if succeeds {
    have_no_slip(result.licenses.map(license => license.picture))
  }

  var licenses = List<License>(), ids = Ids("license"), pictures = Ids("picture")
  each_row(text, ["license", "picture", "countries", "media", "from", "to", "copies"], row => {
    invariant every license in licenses { ids.has(license.id) and pictures.has(license.picture) }

    id = row.cell("license")
    if ids.add(row, id) < licenses.size { fail row.error("license \"{id}\" is listed twice") }

    picture = row.cell("picture")
    if picture.has(';') { fail row.error("a license is for one picture") }
    if is_no_picture(picture) { fail row.error("a picture can't be named \"none\"") }
    pictures.add(row, picture)

    licenses.push(License {
      id,
      picture,
      countries: read_scope(row, :country, groups),
      media: read_scope(row, :medium, groups),
      period: read_period(row, earliest_day, latest_day),
      limit: if is_word(row.cell("copies"), "unlimited") { none } else { read_copies(row) },
    })
  })

  Catalog(licenses, groups)
}
