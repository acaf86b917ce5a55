// The licenses that were bought. Elsewhere, a license is known by its position in this list.
import ./groups { GroupsByKind }
import ./terms { License }

pub type Catalog {
  pub readonly licenses: List<License>,
  pub readonly groups: GroupsByKind,
  by_picture: Map<Text, List<Size>>,
}
  claim is_index_of(@by_picture, @licenses)

// Whether the positions are those of all the picture's licenses, and of no others.
pub spec fn are_licenses_for(positions: [Size], picture: Text, licenses: [License]) -> Bool {
  every at: Size {
    positions.has(at) == (at < licenses.size and licenses[at].picture == picture)
  }
}

spec fn is_index_of(by_picture: Map<Text, List<Size>>, licenses: [License]) -> Bool {
  (every license in licenses { by_picture.has(license.picture) })
    and every picture, positions in by_picture { are_licenses_for(positions, picture, licenses) }
}

pub fn Catalog.new(take licenses: List<License>, groups: GroupsByKind) -> Catalog {
  claim result.licenses == old licenses

  var by_picture = Map<Text, List<Size>>()
  for at, license in licenses {
    invariant is_index_of(by_picture, licenses[..at])

    by_picture.get_or_insert(license.picture, []).push(at)
  }

  Catalog { licenses, groups, by_picture }
}

// Returns the picture's licenses, in the order of the list.
pub fn Catalog.for_picture(self, picture: Text) -> [Size] {
  from self
  claim are_licenses_for(result, picture, @licenses)

  if @by_picture.get(picture) is some(positions) { positions[..] } else { [] }
}
