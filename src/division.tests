import ./terms { License }
import ./testing/samples { catalog_of, license, picture, placement, run }

// Describes each part by its days, its copies and its licenses.
fn parts_of(licenses: List<License>, whole: Run) -> List<Text> {
  divide(catalog_of(licenses), picture("beach"), 0, whole).map(part => {
    "{part.run.period.first}-{part.run.period.last} {part.run.copies} {part.licenses}"
  })
}

test "a run is divided wherever a license starts or ends" {
  expect parts_of([license(3, 6), license(5, 8)], run(1, 10, 100))
    == ["1-2 20 []", "3-4 20 [0]", "5-6 20 [0, 1]", "7-8 20 [1]", "9-10 20 []"]
}

test "a license for something else doesn't divide a run" {
  others = [
    License { ..license(3, 6), picture: "city" },
    License { ..license(3, 6), countries: :only(["FR"]) },
    License { ..license(3, 6), media: :only(["web"]) },
    license(11, 20),
  ]
  expect parts_of(others, run(1, 10, 100)) == ["1-10 100 []"]
}

test "copies that don't divide evenly go out early" {
  expect parts_of([license(2, 2)], run(1, 3, 100)) == ["1-1 34 []", "2-2 33 [0]", "3-3 33 []"]
  expect parts_of([license(1, 1)], run(1, 30, 1)) == ["1-1 1 [0]", "2-30 0 []"]
}

test "the most copies can be divided over the longest run" {
  longest = run(-719_528, 2_932_896, Int.max_value())
  parts = divide(catalog_of([license(0, 0)]), picture("beach"), 0, longest)
  expect parts.size == 3 and parts.sum(part => part.run.copies) == Int.max_value()
}

test "every picture of a placement is used in every run" {
  ad = placement("beach city", [run(1, 10, 100), run(21, 30, 7)])
  expect uses_of(catalog_of([license(1, 5)]), ad).map(use => "{use.picture.id} {use.run.copies}")
    == ["beach 50", "beach 50", "beach 7", "city 100", "city 7"]
}
