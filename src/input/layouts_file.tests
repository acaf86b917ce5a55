import ../testing/rows { complaint, layouts_from, licenses_from }

test "layouts that could hide a picture are refused" {
  expect complaint(() => layouts_from("a,b,\nb,c,")) == `"b" is both a picture and a layout`
  expect complaint(() => layouts_from("b,c,\na,d,\na,e;b,")) == `"b" is both a picture and a layout`
  expect complaint(() => layouts_from("a,,b")) == `layout "a" contains "b", which has no row`
  expect complaint(() => layouts_from("a,,b\nb,,a")) == "a layout contains itself: a > b > a"
}

test "a layout's rows add up, whatever comes between them" {
  nested = layouts_from("""
    page,logo,left
    left,beach,
    page,,right
    right,city,
    page,seal,
    page,none,
    """)
  pictures = try nested.pictures_in("page")
  expect pictures.map(picture => picture.id) == ["logo", "seal", "beach", "city"]
}

test "a layout with no pictures has to say so" {
  expect complaint(() => layouts_from("a,,")).starts_with("the row lists nothing")
  expect layouts_from("a,None,").pictures_in("a") is some([])
}

test "a picture named none is refused, since a layout of it would need no license" {
  expect complaint(() => licenses_from("L,None,FR,web,any,any,1"))
    == `a picture can't be named "none"`
  expect complaint(() => layouts_from("a,beach;none,"))
    == `"none" can't be listed with other pictures`
}
