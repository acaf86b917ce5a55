// Reads one file from its rows, for the tests of src/input.
import ../division { Placement }
import ../groups { GroupsByKind }
import ../input/groups_file { read_groups }
import ../input/layouts_file { read_layouts }
import ../input/licenses_file { read_licenses }
import ../input/placements_file { read_placements }
import ../input/sheet { InputError }
import ../layouts { Layouts }
import ../terms { License }
import ./files { groups_csv, layouts_csv, licenses_csv, placements_csv }
import ./samples { catalog_of }

pub fn groups_from(rows: Str) -> GroupsByKind { read_groups(groups_csv(rows)) }

pub fn licenses_from(rows: Str, group_rows: Str = "") -> List<License> {
  read_licenses(licenses_csv(rows), groups_from(group_rows)).licenses
}

pub fn layouts_from(rows: Str) -> Layouts { read_layouts(layouts_csv(rows), catalog_of([])) }

pub fn placements_from(rows: Str, group_rows: Str = "") -> List<Placement> {
  known = layouts_from("poster,beach,\nposter,,inset\ninset,city,")
  read_placements(placements_csv(rows), known, groups_from(group_rows))
}

// Returns the message that the attempt fails with, or "accepted".
pub fn complaint<T>(attempt: fn() -> T fails InputError) -> Text {
  _ = attempt() catch problem { return problem.message }
  "accepted"
}
