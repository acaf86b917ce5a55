// Why the search in `pictures_in` finds all of a layout's pictures, and no others.
part of layouts

// Whether these layouts contain no others, and hold no other pictures.
spec fn Layouts.is_closed(self, names: [Text], pictures: [Picture]) -> Bool {
  every name in names {
    if @by_name.get(name) is some(layout) {
      (every inner in layout.layouts { names.has(inner) }) and every id in layout.pictures {
        any picture in pictures { picture.id == id }
      }
    }
  }
}

proof fn nothing_is_deeper(
  layouts: Layouts,
  names: [Text],
  pictures: [Picture],
  name: Text,
  id: Text,
  depth: Int,
) {
  require layouts.is_closed(names, pictures), names.has(name)
  claim if layouts.shows(name, id, depth) {
    any picture in pictures { picture.id == id }
  }

  decreases depth

  if depth > 0 and layouts.by_name.get(name) is some(layout) {
    prove every inner in layout.layouts {
      if layouts.shows(inner, id, depth - 1) {
        any picture in pictures { picture.id == id }
      }
    } by {
      nothing_is_deeper(layouts, names, pictures, inner, id, depth - 1)
    }
  }
}

// Whether each of the names is the outermost layout, or is directly inside an earlier one.
spec fn Layouts.is_nested_order(self, outermost: Text, names: [Text]) -> Bool {
  every at, inner in names {
    inner == outermost or any earlier in 0..at {
      if @by_name.get(names[earlier]) is some(layout) { layout.layouts.has(inner) }
    }
  }
}

proof fn all_are_defined(layouts: Layouts, name: Text, names: [Text], count: Size) {
  require count <= names.size, layouts.by_name.has(name), layouts.is_nested_order(name, names)
  claim every at in 0..count { layouts.by_name.has(names[at]) }
  decreases count

  if count > 0 { all_are_defined(layouts, name, names, count - 1) }
}

proof fn each_is_reached(layouts: Layouts, names: [Text], name: Text, at: Size, depth: Int) {
  require at < names.size, at <= depth, layouts.is_nested_order(name, names)
  require every inner in names { layouts.by_name.has(inner) }
  claim layouts.reaches(name, names[at], depth)
  decreases at

  prove every earlier in 0..at { layouts.reaches(name, names[earlier], depth - 1) } by {
    each_is_reached(layouts, names, name, earlier, depth - 1)
  }
}
