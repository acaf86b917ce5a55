// A slow model of the requests: which license each use extends, what that lacks once room is made,
// and which licenses to keep. It starts from the assignments and uncovered uses that were printed.
import ../testing/printed {
  Line, copies_in, days_of, from_license, least_for, number, placements_of, position, requested,
  section,
}
import ./agency {
  Agency, Booking, Bought, Need, bits_in, countries, everywhere, media, members, singles,
}

fn widened(held: Bought, other: Bought) -> Bought {
  Bought {
    ..held,
    countries: held.countries | other.countries,
    media: held.media | other.media,
    first: min(held.first, other.first),
    last: max(held.last, other.last),
  }
}

// What the licenses have to carry. `covered` may go to any license that permits it today. The other
// lists have an item for each license: the copies assigned to it, and those its request is for.
// `extends` has the license that each line of UNCOVERED USES goes to, or none for a new one.
pub data Load {
  agency: Agency,
  covered: List<Need>,
  used: List<Int>,
  uncovered: List<Int>,
  extends: List<Int?>,
}

fn singles_added(held: Int, wider: Int) -> Int {
  if wider == everywhere and held != everywhere { 1 } else { bits_in(wider & ~held).size }
}

// Works that out from the assignments and the uncovered uses, without looking at the requests.
pub fn load_in(agency: Agency, text: Str) -> Load {
  assigned = section(text, "ASSIGNMENTS")
  covered = assigned.map(line => {
    day = days_of(line["dates"]).0
    (country, medium) = (position(line["country"], countries), position(line["medium"], media))
    booking = Booking { country, medium, first: day, last: day, copies: number(line["copies"]) }
    agency.need_on(number(line["picture"]), booking, day)
  })

  used = List.filled_by(agency.licenses.size, at => copies_in(from_license(assigned, at)))
  var extended = copy agency.licenses, uncovered = List.filled(agency.licenses.size, 0)
  var extends = List<Int?>()
  for line in section(text, "UNCOVERED USES") {
    (use, copies) = (least_for(line), number(line["copies"]))
    var choices = List<(Int, Int, Int, Bool, Int)>()
    for at, held in extended {
      if held.picture != use.picture { continue }
      wider = widened(held, use)
      days = (wider.last - wider.first) - (held.last - held.first)
      changes = Int(wider.countries != held.countries) + Int(wider.media != held.media)
      grows = copies > 0 and held.limit is some(limit) and used[at] + uncovered[at] + copies > limit
      added =
        singles_added(held.countries, wider.countries) + singles_added(held.media, wider.media)
      choices.push((changes + Int(days > 0), days, added, grows, at))
    }

    extends.push(choices.min().map(choice => choice.4))
    (_, _, _, _, nearest) = choices.min() else continue
    extended[nearest] = widened(extended[nearest], use)
    uncovered[nearest] += copies
  }

  Load { agency, covered, used, uncovered, extends }
}

// How many copies can't fit on the `kept` licenses, if we buy that many `more` of each.
pub fn Load.shortfall(self, more: [Int], kept: Int = -1) -> Int {
  staying =
    List.filled_by(more.size, at => Need { licenses: 1 << at, copies: @uncovered[at] - more[at] })
  @agency.shortfall(@covered + staying, kept)
}

// The copies that each license would lack if none were moved.
pub fn Load.lacking_in_place(self) -> List<Int> {
  List.filled_by(@used.size, at => {
    if @agency.licenses[at].limit is some(limit) {
      max(0, @used[at] + @uncovered[at] - limit)
    } else {
      0
    }
  })
}

// The copies that each license lacks once each, in turn, has had all the room that it can use.
pub fn Load.lacking(self, kept: Int = -1) -> List<Int> {
  var more = @lacking_in_place()
  for at in 0..more.size {
    if replace(edit more[at], 0) > 0 { more[at] = @shortfall(more, kept) }
  }

  more
}

// Returns a set with a bit for each license, but for those that the report should let us give up.
pub fn Load.licenses_to_keep(self, text: Str) -> Int {
  named = section(text, "ASSIGNMENTS") + section(text, "EXTENSIONS TO REQUEST")
  lacking = @lacking()
  var kept = -1
  for at in reverse 0..lacking.size {
    if not from_license(named, at).is_empty() { continue }
    fewer = kept & ~(1 << at)
    without = @lacking(fewer)
    is_higher = List.filled_by(lacking.size, each => without[each] > lacking[each])
    if not is_higher.has(true) { kept = fewer }
  }

  kept
}

// Adds the name to what's `held`, and returns the names to ask for.
fn ask_for(edit held: Int, name: Int) -> List<Int> {
  if (singles(name) & ~held) == 0 { return [] }
  if (singles(name) & held) != 0 {
    return members[name].flat_map(member => ask_for(edit held, member))
  }

  held |= singles(name)
  [name]
}

// What a license that has the set would have to add, for the uses with these names.
pub fn names_to_add(set: Int, used: [Text], names: [Str; 7]) -> Text {
  if set == everywhere { return "" }
  if used.has("any") { return "any" }

  var held = set
  used
    .flat_map(name => ask_for(edit held, position(name, names)))
    .map(name => names[name])
    .join(", ")
}

// Checks that the uncovered uses of the placements that each request names call for all that it
// asks.
pub fn expect_called_for(agency: Agency, text: Str, requests: [Line]) {
  (assigned, uncovered) = (section(text, "ASSIGNMENTS"), section(text, "UNCOVERED USES"))
  for request in requests {
    wanted = requested(agency, request)
    helped = uncovered.filter(line => {
      placements_of(request).has(number(line["placement"]))
        and line["picture"] == request["picture"]
        and widened(wanted, least_for(line)) == wanted
    })

    expect placements_of(request) == Set.of(helped.map(line => number(line["placement"]))).keys()

    is_new = request["license"] == "(new)"
    expect is_new == not agency.licenses.any(bought => bought.picture == wanted.picture)

    var enough = if is_new {
      least_for(helped[0])
    } else {
      agency.licenses[number(request["license"])]
    }

    for line in helped { enough = widened(enough, least_for(line)) }
    expect wanted == Bought { ..enough, limit: wanted.limit }

    used = copies_in(assigned.filter(line => line["license"] == request["license"]))
    if wanted.limit is some(limit) and limit != enough.limit {
      expect limit <= used + copies_in(helped)
    }
  }
}

// The agency once it has got these requests, and has given up what the report says it may.
pub fn after_acting(agency: Agency, text: Str, requests: [Line]) -> Agency {
  spare = section(text, "LICENSES NEVER NEEDED").filter(line => not line["why"].contains("keep it"))
  var licenses = requests.map(line => requested(agency, line))
  for at, bought in agency.licenses {
    if from_license(requests + spare, at).is_empty() { licenses.push(bought) }
  }

  Agency { ..agency, licenses }
}
