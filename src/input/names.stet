// The names of countries and media, and of their groups.
import unicode
import ../groups { Groups, GroupsByKind }
import ../terms { any_name }
import ./cells { is_word }
import ./sheet { Row }

// A kind's own name is its column in the placements file, and its word in the groups file. The
// plural is its column in the licenses file.
pub table Kind | plural: Str {
  country      | "countries"
  medium       | "media"
}

// Names match whatever their case, so each is kept in one spelling.
pub fn Kind.spell(self, typed: Str) -> Text {
  match self {
    :country => country_name(typed)
    :medium => unicode.name_key(typed)
  }
}

pub fn country_name(typed: Str) -> Text {
  if is_word(typed, any_name) { return any_name }

  // Every id comes through here too, so ASCII takes a quicker way to the same answer.
  if typed.is_ascii() { typed.upper_ascii() } else { unicode.upper(unicode.name_key(typed)) }
}

pub fn Kind.groups_in(self, all: GroupsByKind) -> read Frozen<Groups> {
  match self {
    :country => all.countries
    :medium => all.media
  }
}

// Once a kind has groups, a name that's unknown is refused, or a misspelled exception could clear
// an ad.
pub fn known_name(row: Row, typed: Str, kind: Kind, all_groups: GroupsByKind) -> Text {
  name = kind.spell(typed)
  groups = kind.groups_in(all_groups)
  if groups.is_empty() or name == any_name or groups.knows(name) { return name }
  fail row.error("\"{typed}\" isn't a group or a member of its kind in the groups file")
}
