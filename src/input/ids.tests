import ../testing/rows { complaint, layouts_from, licenses_from, placements_from }

test "ids that differ only in case are refused, in one cell or one placement too" {
  ad = "P,C,poster,DE,web,2027-01-01,2027-01-01,1"
  for (message, start) in [
    (complaint(() => licenses_from("L,p,DE,web,any,any,1\nl,q,DE,web,any,any,1")), `license "l"`),
    (complaint(() => licenses_from("L,p,DE,web,any,any,1\nM,P,DE,web,any,any,1")), `picture "P"`),
    (complaint(() => layouts_from("a,p;P,")), `picture "P"`),
    (complaint(() => layouts_from("a,p,A\nA,q,")), `layout "A"`),
    (complaint(() => layouts_from("a,,B\nb,q,")), `layout "b"`),
    (complaint(() => placements_from("{ad}\n{ad.replace("P", "p")}")), `placement "p"`),
    (complaint(() => placements_from("{ad}\n{ad.replace("C", "c")}")), `campaign "c"`),
    (complaint(() => placements_from(ad.replace("poster", "Poster"))), `layout "Poster"`),
  ] {
    expect message.starts_with("{start} is also spelled")
  }
}

test "a picture and a layout may differ only in case, and so may two layouts' none" {
  expect complaint(() => layouts_from("Beach,beach,\na,none,\nb,NONE,")) == "accepted"
}
