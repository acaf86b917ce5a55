// Reads the files. A blank cell never grants a right: "any", "unlimited" and "none" have to be
// written.
import time { DayNumber }
import ./catalog { Catalog }
import ./division { Placement }
import ./groups { Groups, GroupsByKind, Selection }
import ./input/cells { is_no_picture, is_word, read_copies, read_list_cell, read_period }
import ./input/exceptions { read_lists, refuse_exceptions, says_except }
import ./input/ids { Ids, have_no_slip, is_slip }
import ./input/names { Kind, known_name }
import ./layouts { Layout, LayoutRow, Layouts, Picture, adds_up }
import ./input/sheet { InputError, Row, each_row, names_in }
import ./terms { Copies, License, Period, Run, Scope, any_name }

part proofs/input

// The ends of the calendar stand for a license with no start or no end.
const earliest_day: DayNumber = -719_528
const latest_day: DayNumber = 2_932_896

// Adds a row of the groups file to the other rows of its kind.
fn read_group(row: Row, kind: Kind, edit members: Map<Text, List<Text>>) {
  (group, listed) = (row.cell("group"), read_list_cell(row, "members"))
  if group.has(';') or group.has(',') { fail row.error("give each group a row of its own") }
  if says_except(group) or says_except(listed) {
    fail row.error("only a license can say \"except\"")
  }

  names = names_in(listed).map(name => kind.spell(name))
  if kind.spell(group) == any_name or names.has(any_name) {
    fail row.error("\"any\" can't be a group or a member")
  }

  members.get_or_insert(kind.spell(group), []).append(names)
}

pub fn read_groups(text: Str) -> GroupsByKind {
  var countries = Map<Text, List<Text>>(), media = Map<Text, List<Text>>()
  each_row(text, ["group", "kind", "members"], row => {
    kind = row.cell("kind")
    if is_word(kind, "country") {
      read_group(row, :country, edit countries)
    } else if is_word(kind, "medium") {
      read_group(row, :medium, edit media)
    } else {
      fail row.error("\"{kind}\" isn't a kind of group; write \"country\" or \"medium\"")
    }
  })

  (GroupsByKind {
    countries: Frozen.of(Groups(countries)),
    media: Frozen.of(Groups(media)),
  }) catch cycle {
    message = "a group contains itself: {cycle.names.join(" > ")} > {cycle.names[0]}"
    fail InputError { line: none, message }
  }
}

fn read_scope(row: Row, kind: Kind, all_groups: GroupsByKind) -> Scope {
  column = kind.plural
  groups = kind.groups_in(all_groups)
  (before, after) = read_lists(row, column)
  if groups.is_empty() { refuse_exceptions(row, column) }

  listed = before.map(name => known_name(row, name, kind, all_groups))
  excepted = after.map(name => known_name(row, name, kind, all_groups))
  is_any = listed.has(any_name)
  if is_any and listed.size > 1 {
    fail row.error("\"any\" can't be listed with other {column}")
  }

  if excepted.has(any_name) { fail row.error("\"any\" can't be an exception") }
  if is_any and excepted.is_empty() { return :unrestricted }
  if groups.is_empty() { return :only(listed) }

  // With an exception, "any" is only all the names that the groups file has.
  selection = Selection(groups, if is_any { groups.singles[..] } else { listed[..] }, excepted)
  if selection.is_empty() {
    fail row.error("the exceptions leave the license no {column}")
  }

  :among(selection)
}

fn read_name(row: Row, kind: Kind, groups: GroupsByKind) -> Text {
  typed = row.cell(kind.name)
  if typed.has(';') or typed.has(',') {
    fail row.error("give each {kind.name} a row of its own, with its own copies")
  }

  known_name(row, typed, kind, groups)
}

pub fn read_licenses(text: Str, groups: GroupsByKind = GroupsByKind {}) -> Catalog {
  claim if succeeds { have_no_slip(result.licenses.map(license => license.id)) }
  claim if succeeds {
    have_no_slip(result.licenses.map(license => license.picture))
  }

  var licenses = List<License>(), ids = Ids("license"), pictures = Ids("picture")
  each_row(text, ["license", "picture", "countries", "media", "from", "to", "copies"], row => {
    invariant every license in licenses { ids.has(license.id) and pictures.has(license.picture) }

    id = row.cell("license")
    if ids.add(row, id) < licenses.size { fail row.error("license \"{id}\" is listed twice") }

    picture = row.cell("picture")
    if picture.has(';') { fail row.error("a license is for one picture") }
    if is_no_picture(picture) { fail row.error("a picture can't be named \"none\"") }
    pictures.add(row, picture)

    licenses.push(License {
      id,
      picture,
      countries: read_scope(row, :country, groups),
      media: read_scope(row, :medium, groups),
      period: read_period(row, earliest_day, latest_day),
      limit: if is_word(row.cell("copies"), "unlimited") { none } else { read_copies(row) },
    })
  })

  Catalog(licenses, groups)
}

// Whether there's no slip among the layouts' ids, or between one of their pictures and any other.
spec fn are_spelled_one_way(layouts: Layouts, catalog: Catalog) -> Bool {
  opaque

  every name, layout in layouts.by_name {
    every other_name, other in layouts.by_name {
      not is_slip(name, other_name) and every picture in layout.pictures {
        (every its in other.pictures { not is_slip(picture, its) })
          and every license in catalog.licenses { not is_slip(picture, license.picture) }
      }
    }
  }
}

pub fn read_layouts(text: Str, catalog: Catalog) -> Layouts {
  proved require have_no_slip(catalog.licenses.map(license => license.picture))
  claim if succeeds {
    every license in catalog.licenses { not result.by_name.has(license.picture) }
  }

  claim if succeeds { are_spelled_one_way(result, catalog) }

  var rows = List<LayoutRow>(), layout_ids = Ids("layout")
  var picture_ids = Ids("picture", catalog.licenses.map(license => license.picture))
  each_row(text, ["layout", "pictures", "layouts"], row => {
    invariant every license in catalog.licenses { picture_ids.has(license.picture) }
    invariant every earlier in rows {
      every picture in earlier.holds.pictures { picture_ids.has(picture) }
    }

    invariant every earlier in rows {
      layout_ids.has(earlier.name)
        and every license in catalog.licenses { license.picture != earlier.name }
    }

    (pictures, inner) = (row.list("pictures"), row.list("layouts"))
    if pictures.is_empty() and inner.is_empty() {
      fail row.error(
        "the row lists nothing; if the layout has no pictures, write \"none\" for them"
      )
    }

    has_none = pictures.any(picture => is_no_picture(picture))
    if has_none and pictures.size > 1 {
      fail row.error("\"none\" can't be listed with other pictures")
    }

    // Only the pictures inside a layout are cleared, so a license for it would be ignored.
    name = row.cell("layout")
    if catalog.for_picture(name).first() is some(at) {
      license = catalog.licenses[at].id
      fail row.error("\"{name}\" is both a layout and the picture of license \"{license}\"")
    }

    holds = Layout { pictures: if has_none { [] } else { pictures }, layouts: inner }
    layout_ids.add(row, name)
    for layout in holds.layouts { layout_ids.add(row, layout) }
    for picture in holds.pictures { picture_ids.add(row, picture) }
    rows.push(LayoutRow { name, holds })
  })

  layouts = Layouts(rows) catch problem {
    message = match problem {
      :both_picture_and_layout(name) => "\"{name}\" is both a picture and a layout"
      :undefined(outer, inner) => "layout \"{outer}\" contains \"{inner}\", which has no row"
      :cycle(names) => "a layout contains itself: {names.join(" > ")} > {names[0]}"
    }

    fail InputError { line: none, message }
  }

  proof has_no_slip(layouts, rows, catalog, layout_ids, picture_ids)
  layouts
}

fn read_run(row: Row, groups: GroupsByKind) -> Run {
  Run {
    country: read_name(row, :country, groups),
    medium: read_name(row, :medium, groups),
    period: read_period(row),
    copies: read_copies(row),
  }
}

fn pictures_of(row: Row, layout: Text, layouts: Layouts) -> List<Picture> {
  if layouts.pictures_in(layout) is some(pictures) { return pictures }

  // Only an unknown layout can be a second spelling, so good files never pay for this.
  var ids = Ids("layout", layouts.by_name.keys())
  ids.add(row, layout)
  fail row.error("there's no layout named \"{layout}\"")
}

// Rows with the same id are one placement, which has the position of its first row.
pub fn read_placements(
  text: Str,
  layouts: Layouts,
  groups: GroupsByKind = GroupsByKind {},
) -> List<Placement> {
  claim if succeeds {
    every placement in result { layouts.has_exactly(placement.layout, placement.pictures) }
  }

  claim if succeeds { have_no_slip(result.map(placement => placement.campaign)) }

  var placements = List<Placement>(), pictures_by_layout = Map<Text, List<Picture>>()
  var ids = Ids("placement"), campaigns = Ids("campaign"), total_copies = 0
  columns = ["placement", "campaign", "layout", "country", "medium", "from", "to", "copies"]
  each_row(text, columns, row => {
    invariant every layout, pictures in pictures_by_layout { layouts.has_exactly(layout, pictures) }
    invariant every placement in placements {
      layouts.has_exactly(placement.layout, placement.pictures)
    }

    invariant every placement in placements { campaigns.has(placement.campaign) }

    (id, campaign, layout) = (row.cell("placement"), row.cell("campaign"), row.cell("layout"))
    campaigns.add(row, campaign)
    pictures = pictures_by_layout.get_or_insert_by(layout, () => pictures_of(row, layout, layouts))

    // Every total that's worked out later is part of this one, so none of them can overflow.
    run = read_run(row, groups)
    total_copies = total_copies.checked_add(run.copies)
      else fail row.error("the copies add up to more than {Int.max_value()}")

    at = ids.add(row, id)
    if at == placements.size {
      placements.push(Placement { id, campaign, layout, pictures, runs: [] })
    }

    edit placement = placements[at]
    if placement.campaign != campaign or placement.layout != layout {
      fail row.error("placement \"{id}\" has another campaign or layout in an earlier row")
    }

    placement.runs.push(run)
  })

  placements
}
