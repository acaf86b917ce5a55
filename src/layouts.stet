// Follows layouts into the layouts that they contain, to find all of their pictures.
import graph

part proofs/layouts

// What a layout holds directly.
pub data Layout { pictures: List<Text> = [], layouts: List<Text> = [] }

// Some of what the named layout holds. It may have other rows too.
pub data LayoutRow { name: Text, holds: Layout }

// A picture, and the nearest layout that lists it.
pub data Picture { id: Text, found_in: Text }

pub type Layouts { pub readonly by_name: Map<Text, Layout> }
  claim every _, layout in @by_name {
    every inner in layout.layouts { @by_name.has(inner) }
  }

pub type LayoutError =
  | both_picture_and_layout(Text)
  | undefined(outer: Text, inner: Text)
  | cycle(List<Text>)  // Each contains the next, and the last contains the first.

// Whether each layout holds all that its rows list, and nothing else.
pub spec fn adds_up(by_name: Map<Text, Layout>, rows: [LayoutRow]) -> Bool {
  (every name: Text {
    by_name.has(name) == any row in rows { row.name == name }
  })
    and every name, layout in by_name {
      every item: Text {
        layout.pictures.has(item)
            == (any row in rows { row.name == name and row.holds.pictures.has(item) })
          and layout.layouts.has(item)
            == (any row in rows { row.name == name and row.holds.layouts.has(item) })
      }
    }
}

fn merged(rows: [LayoutRow]) -> Map<Text, Layout> {
  claim adds_up(result, rows)

  var by_name = Map<Text, Layout>()
  for done, row in rows {
    invariant adds_up(by_name, rows[..done])

    edit layout = by_name.get_or_insert(row.name, Layout {})
    layout.pictures.extend(row.holds.pictures)
    layout.layouts.extend(row.holds.layouts)
  }

  by_name
}

pub fn Layouts.new(rows: [LayoutRow]) -> Layouts {
  claim if succeeds { adds_up(result.by_name, rows) }

  by_name = merged(rows)

  // A composite in the wrong column would hide the pictures inside it.
  for _, layout in by_name {
    if layout.pictures.first_where(picture => by_name.has(picture)) is some(name) {
      fail LayoutError.both_picture_and_layout(name)
    }
  }

  var nesting = List<(Text, Text)>()
  for outer, layout in by_name {
    for inner in layout.layouts {
      if not by_name.has(inner) { fail LayoutError.undefined(outer, inner) }
      nesting.push((outer, inner))
    }
  }

  if graph.dependency_order(by_name.keys(), nesting) is :cycle(names) {
    fail LayoutError.cycle(names)
  }

  Layouts { by_name }
}

// Whether the layout holds the picture, itself or at most `depth` layouts further in.
spec fn Layouts.shows(self, name: Text, id: Text, depth: Int) -> Bool {
  decreases depth

  layout = @by_name.get(name) else return false
  layout.pictures.has(id)
    or depth > 0 and any inner in layout.layouts { @shows(inner, id, depth - 1) }
}

// Whether `inner` is the layout itself, or is at most `depth` layouts further in.
spec fn Layouts.reaches(self, name: Text, inner: Text, depth: Int) -> Bool {
  decreases depth

  inner == name
    or depth > 0 and any outer, layout in @by_name {
      layout.layouts.has(inner) and @reaches(name, outer, depth - 1)
    }
}

pub spec fn are_distinct(pictures: [Picture]) -> Bool {
  every at, picture in pictures {
    every earlier in 0..at { pictures[earlier].id != picture.id }
  }
}

// Whether these are exactly the layout's pictures, at any depth, with none listed twice.
pub spec fn Layouts.has_exactly(self, name: Text, pictures: [Picture]) -> Bool {
  are_distinct(pictures)
    and (every id: Text {
      every depth: Int {
        if @shows(name, id, depth) {
          any picture in pictures { picture.id == id }
        }
      }
    })
    and every picture in pictures {
      @by_name.get(picture.found_in) is some(layout)
        and layout.pictures.has(picture.id)
        and any depth: Int { @reaches(name, picture.found_in, depth) }
    }
}

// Returns each picture once, however often it appears, or none if there's no such layout.
pub fn Layouts.pictures_in(self, name: Text) -> List<Picture>? {
  claim (result is none) == not @by_name.has(name)
  claim if result is some(found) { @has_exactly(name, found) }

  if not @by_name.has(name) { return none }

  names = graph.reachable([name], outer => copy @by_name[outer].layouts).keys()
  proof all_are_defined(self, name, names, names.size)
  prove @is_nested_order(name, names)

  var pictures = List<Picture>(), seen = Set<Text>()
  for done, found_in in names {
    invariant every id in seen {
      any picture in pictures { picture.id == id }
    }

    invariant every at in 0..done {
      every id in @by_name[names[at]].pictures { seen.has(id) }
    }

    invariant are_distinct(pictures)
    invariant every picture in pictures { seen.has(picture.id) }
    invariant every picture in pictures {
      @by_name.get(picture.found_in) is some(layout)
        and layout.pictures.has(picture.id)
        and @reaches(name, picture.found_in, names.size)
    }

    proof each_is_reached(self, names, name, done, names.size)
    for id in @by_name[found_in].pictures {
      if seen.add(id) { pictures.push(Picture { id, found_in }) }
    }
  }

  prove @is_closed(names, pictures)
  prove every id: Text {
    every depth: Int {
      if @shows(name, id, depth) {
        any picture in pictures { picture.id == id }
      }
    }
  } by {
    nothing_is_deeper(self, names, pictures, name, id, depth)
  }

  pictures
}
