// Reads the placements, and gives each the pictures in its layout.
import ../division { Placement }
import ../groups { GroupsByKind }
import ../layouts { Layouts, Picture }
import ../terms { Run }
import ./cells { read_copies, read_period }
import ./ids { Ids, have_no_slip }
import ./names { Kind, known_name }
import ./sheet { Row, each_row }

fn read_name(row: Row, kind: Kind, groups: GroupsByKind) -> Text {
  typed = row.cell(kind.name)
  if typed.has(';') or typed.has(',') {
    fail row.error("give each {kind.name} a row of its own, with its own copies")
  }

  known_name(row, typed, kind, groups)
}

fn read_run(row: Row, groups: GroupsByKind) -> Run {
  Run {
    country: read_name(row, :country, groups),
    medium: read_name(row, :medium, groups),
    period: read_period(row),
    copies: read_copies(row),
  }
}

fn pictures_of(row: Row, layout: Text, layouts: Layouts) -> List<Picture> {
  if layouts.pictures_in(layout) is some(pictures) { return pictures }

  // Only an unknown layout can be a second spelling, so good files never pay for this.
  var ids = Ids("layout", layouts.by_name.keys())
  ids.add(row, layout)
  fail row.error("there's no layout named \"{layout}\"")
}

// Rows with the same id are one placement, which has the position of its first row.
pub fn read_placements(text: Str, layouts: Layouts, groups: GroupsByKind) -> List<Placement> {
  claim if succeeds {
    every placement in result { layouts.has_exactly(placement.layout, placement.pictures) }
  }

  claim if succeeds { have_no_slip(result.map(placement => placement.campaign)) }

  var placements = List<Placement>(), pictures_by_layout = Map<Text, List<Picture>>()
  var ids = Ids("placement"), campaigns = Ids("campaign"), total_copies = 0
  columns = ["placement", "campaign", "layout", "country", "medium", "from", "to", "copies"]
  each_row(text, columns, row => {
    invariant every layout, pictures in pictures_by_layout { layouts.has_exactly(layout, pictures) }
    invariant every placement in placements {
      layouts.has_exactly(placement.layout, placement.pictures)
    }

    invariant every placement in placements { campaigns.has(placement.campaign) }

    (id, campaign, layout) = (row.cell("placement"), row.cell("campaign"), row.cell("layout"))
    campaigns.add(row, campaign)
    pictures = pictures_by_layout.get_or_insert_by(layout, () => pictures_of(row, layout, layouts))

    // Every total that's worked out later is part of this one, so none of them can overflow.
    run = read_run(row, groups)
    total_copies = total_copies.checked_add(run.copies)
      else fail row.error("the copies add up to more than {Int.max_value()}")

    at = ids.add(row, id)
    if at == placements.size {
      placements.push(Placement { id, campaign, layout, pictures, runs: [] })
    }

    edit placement = placements[at]
    if placement.campaign != campaign or placement.layout != layout {
      fail row.error("placement \"{id}\" has another campaign or layout in an earlier row")
    }

    placement.runs.push(run)
  })

  placements
}
