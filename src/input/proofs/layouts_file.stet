// Why ids that have all been added to one `Ids` have no slip among them.
part of layouts_file

proof fn has_no_slip(
  layouts: Layouts,
  rows: [LayoutRow],
  catalog: Catalog,
  names: Ids,
  pictures: Ids,
) {
  require adds_up(layouts.by_name, rows)
  require every license in catalog.licenses { pictures.has(license.picture) }
  require every row in rows { names.has(row.name) }
  require every row in rows {
    every picture in row.holds.pictures { pictures.has(picture) }
  }

  claim are_spelled_one_way(layouts, catalog)

  prove every name, _ in layouts.by_name { names.has(name) }
  prove every name, layout in layouts.by_name {
    every picture in layout.pictures {
      any row in rows { row.name == name and row.holds.pictures.has(picture) }
    }
  }

  prove every _, layout in layouts.by_name {
    every picture in layout.pictures { pictures.has(picture) }
  }
}
