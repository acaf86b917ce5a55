// Reads the layouts, and checks their ids against the licenses' pictures.
import ../catalog { Catalog }
import ../layouts { Layout, LayoutRow, Layouts, adds_up }
import ./cells { is_no_picture }
import ./ids { Ids, have_no_slip, is_slip }
import ./sheet { InputError, each_row }

part proofs/layouts_file

// Whether there's no slip among the layouts' ids, or between one of their pictures and any other.
spec fn are_spelled_one_way(layouts: Layouts, catalog: Catalog) -> Bool {
  opaque

  every name, layout in layouts.by_name {
    every other_name, other in layouts.by_name {
      not is_slip(name, other_name) and every picture in layout.pictures {
        (every its in other.pictures { not is_slip(picture, its) })
          and every license in catalog.licenses { not is_slip(picture, license.picture) }
      }
    }
  }
}

pub fn read_layouts(text: Str, catalog: Catalog) -> Layouts {
  proved require have_no_slip(catalog.licenses.map(license => license.picture))
  claim if succeeds {
    every license in catalog.licenses { not result.by_name.has(license.picture) }
  }

  claim if succeeds { are_spelled_one_way(result, catalog) }

  var rows = List<LayoutRow>(), layout_ids = Ids("layout")
  var picture_ids = Ids("picture", catalog.licenses.map(license => license.picture))
  each_row(text, ["layout", "pictures", "layouts"], row => {
    invariant every license in catalog.licenses { picture_ids.has(license.picture) }
    invariant every earlier in rows {
      every picture in earlier.holds.pictures { picture_ids.has(picture) }
    }

    invariant every earlier in rows {
      layout_ids.has(earlier.name)
        and every license in catalog.licenses { license.picture != earlier.name }
    }

    (pictures, inner) = (row.list("pictures"), row.list("layouts"))
    if pictures.is_empty() and inner.is_empty() {
      fail row.error(
        "the row lists nothing; if the layout has no pictures, write \"none\" for them"
      )
    }

    has_none = pictures.any(picture => is_no_picture(picture))
    if has_none and pictures.size > 1 {
      fail row.error("\"none\" can't be listed with other pictures")
    }

    // Only the pictures inside a layout are cleared, so a license for it would be ignored.
    name = row.cell("layout")
    if catalog.for_picture(name).first() is some(at) {
      license = catalog.licenses[at].id
      fail row.error("\"{name}\" is both a layout and the picture of license \"{license}\"")
    }

    holds = Layout { pictures: if has_none { [] } else { pictures }, layouts: inner }
    layout_ids.add(row, name)
    for layout in holds.layouts { layout_ids.add(row, layout) }
    for picture in holds.pictures { picture_ids.add(row, picture) }
    rows.push(LayoutRow { name, holds })
  })

  layouts = Layouts(rows) catch problem {
    message = match problem {
      :both_picture_and_layout(name) => "\"{name}\" is both a picture and a layout"
      :undefined(outer, inner) => "layout \"{outer}\" contains \"{inner}\", which has no row"
      :cycle(names) => "a layout contains itself: {names.join(" > ")} > {names[0]}"
    }

    fail InputError { line: none, message }
  }

  proof has_no_slip(layouts, rows, catalog, layout_ids, picture_ids)
  layouts
}
