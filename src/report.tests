import ./testing/samples { license }

test "a request names just what changes" {
  held = license(10, 20, 100)
  expect describe_changes(held, license(9, 20, 101)) == "start on 1970-01-10; 1 more copy"
  expect describe_changes(held, License {
    ..held,
    countries: :unrestricted,
    media: :only(["print", "web", "tv"]),
  }) == "add countries any; add media web, tv"
}
