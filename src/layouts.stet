// Follows layouts into the layouts that they contain, to find all of their pictures.
import graph

// What a layout holds directly.
pub data Layout { pictures: List<Text> = [], layouts: List<Text> = [] }

// A picture, and the innermost layout that holds it.
pub data Picture { id: Text, found_in: Text }

pub type Layouts { pub readonly by_name: Map<Text, Layout> }

pub type LayoutError =
  | undefined(outer: Text, inner: Text)
  | cycle(List<Text>)  // Each contains the next, and the last contains the first.

pub fn Layouts.new(take by_name: Map<Text, Layout>) -> Layouts {
  var nesting = List<(Text, Text)>()
  for outer, layout in by_name {
    for inner in layout.layouts {
      if not by_name.has(inner) { fail LayoutError.undefined(outer, inner) }
      nesting.push((outer, inner))
    }
  }

  if graph.dependency_order(by_name.keys(), nesting) is :cycle(names) {
    fail LayoutError.cycle(names)
  }

  Layouts { by_name }
}

// Returns each picture once, however often it appears, or none if there's no such layout.
pub fn Layouts.pictures_in(self, name: Text) -> List<Picture>? {
  if not @by_name.has(name) { return none }

  var pictures = List<Picture>(), seen = Set<Text>()
  for found_in in graph.reachable([name], outer => copy @by_name[outer].layouts) {
    for id in @by_name[found_in].pictures {
      if seen.add(id) { pictures.push(Picture { id, found_in }) }
    }
  }

  pictures
}
