// The licenses that were bought. Elsewhere, a license is known by its position in this list.
import ./terms { License }

pub type Catalog { pub readonly licenses: List<License>, by_picture: Map<Text, List<Size>> }

pub fn Catalog.new(take licenses: List<License>) -> Catalog {
  var by_picture = Map<Text, List<Size>>()
  for at, license in licenses { by_picture.get_or_insert(license.picture, []).push(at) }
  Catalog { licenses, by_picture }
}

// Returns the picture's licenses, in the order of the list.
pub fn Catalog.for_picture(self, picture: Text) -> [Size] {
  from self

  if @by_picture.get(picture) is some(positions) { positions[..] } else { [] }
}
