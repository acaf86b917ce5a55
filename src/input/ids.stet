// Keeps each id to one spelling. Ids match exactly, so two that would match as countries are a slip
// that makes two things of one.
import ./names { country_name }
import ./sheet { Row }

fn id_key(id: Str) -> Text { country_name(id) }

pub spec fn is_slip(one: Text, other: Text) -> Bool {
  one != other and id_key(one) == id_key(other)
}

pub spec fn have_no_slip(ids: [Text]) -> Bool {
  every one in ids {
    every other in ids { not is_slip(one, other) }
  }
}

// The ids of one kind that have been read. `kind` is the word for them in a message.
pub type Ids { kind: Text, by_key: Map<Text, Text> }

pub spec fn Ids.has(self, id: Text) -> Bool {
  opaque

  @by_key.get(id_key(id)) == id
}

// Starts with the ids that an earlier file had.
pub fn Ids.new(kind: Str, earlier: [Text] = []) -> Ids {
  claim if have_no_slip(earlier) {
    every id in earlier { result.has(id) }
  }

  Ids { kind, by_key: Map.of(earlier, id => (id_key(id), id)) }
}

// Refuses a second spelling of an id. Returns its position among the ids, in the order in which
// each was first read.
pub fn Ids.add(edit self, row: Row, id: Text) -> ignorable Size {
  claim if succeeds { @has(id) }
  claim every other: Text {
    if (old self).has(other) { @has(other) }
  }

  position = @by_key.position_or_insert(id_key(id), id)
  first = @by_key.value_at(position)
  if first == id { return position }
  fail row.error(
    "{@kind} \"{id}\" is also spelled \"{first}\", which differs only in case or encoding"
  )
}
