// Each row has a layout's name, its pictures and its layouts.
fn layouts_of(rows: [(Str, Str, Str)]) -> Layouts {
  Layouts.new(rows.map(((name, pictures, layouts)) => {
    LayoutRow { name, holds: Layout { pictures: words_in(pictures), layouts: words_in(layouts) } }
  }))
}

fn words_in(text: Str) -> List<Text> { text.words().map(word => Text(word)) }

test "pictures are found inside composites, and each is listed once" {
  layouts = layouts_of([
    ("poster", "logo", "left right"),
    ("left", "", "collage"),
    ("right", "logo", "collage"),
    ("collage", "beach", ""),
    ("other", "city", ""),
  ])
  pictures = try layouts.pictures_in("poster")
  expect pictures.map(picture => "{picture.id} in {picture.found_in}")
    == ["logo in poster", "beach in collage"]
}

test "a picture is found in the nearest layout that lists it" {
  layouts =
    layouts_of([("page", "", "a b"), ("a", "", "deep"), ("deep", "logo", ""), ("b", "logo", "")])
  expect layouts.pictures_in("page") is some([Picture { found_in: "b", .. }])
}

test "a layout with no pictures differs from one that doesn't exist" {
  layouts = layouts_of([("words", "", "")])
  expect layouts.pictures_in("words") is some([])
  expect layouts.pictures_in("typo") is none
}

test "a layout can't contain an unknown layout, or itself" {
  expect layouts_of([("a", "", "b")]) fails LayoutError.undefined("a", "b")
  expect layouts_of([("a", "", "a")]) fails LayoutError.cycle(["a"])
  expect layouts_of([("a", "", "b"), ("b", "", "a")]) fails LayoutError.cycle([_, _])
}
