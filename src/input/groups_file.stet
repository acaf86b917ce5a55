// Reads the groups of countries and of media.
import ../groups { Groups, GroupsByKind }
import ../terms { any_name }
import ./cells { is_word, read_list_cell }
import ./exceptions { says_except }
import ./names { Kind }
import ./sheet { InputError, Row, each_row, names_in }

// Adds a row of the groups file to the other rows of its kind.
fn read_group(row: Row, kind: Kind, edit members: Map<Text, List<Text>>) {
  (group, listed) = (row.cell("group"), read_list_cell(row, "members"))
  if group.has(';') or group.has(',') { fail row.error("give each group a row of its own") }
  if says_except(group) or says_except(listed) {
    fail row.error("only a license can say \"except\"")
  }

  names = names_in(listed).map(name => kind.spell(name))
  if kind.spell(group) == any_name or names.has(any_name) {
    fail row.error("\"any\" can't be a group or a member")
  }

  members.get_or_insert(kind.spell(group), []).append(names)
}

pub fn read_groups(text: Str) -> GroupsByKind {
  var countries = Map<Text, List<Text>>(), media = Map<Text, List<Text>>()
  each_row(text, ["group", "kind", "members"], row => {
    kind = row.cell("kind")
    if is_word(kind, "country") {
      read_group(row, :country, edit countries)
    } else if is_word(kind, "medium") {
      read_group(row, :medium, edit media)
    } else {
      fail row.error("\"{kind}\" isn't a kind of group; write \"country\" or \"medium\"")
    }
  })

  (GroupsByKind {
    countries: Frozen.of(Groups(countries)),
    media: Frozen.of(Groups(media)),
  }) catch cycle {
    message = "a group contains itself: {cycle.names.join(" > ")} > {cycle.names[0]}"
    fail InputError { line: none, message }
  }
}
