// A slow model of a client's report, which cuts it out of the agency's as one would by hand.
import ../testing/printed { Line, number, placements_of, section }
import ./agency { Agency, has_bit }

// `set` has a bit for each campaign that's chosen, and `text` is the report for those.
pub data Client { agency: Agency, set: Int, text: Text, is_cleared: Bool }

pub fn Client.has_ad(self, at: Int) -> Bool { has_bit(@set, @agency.ads[at].campaign) }

fn with_cell(take line: Line, heading: Text, cell: Text) -> Line {
  line[heading] = cell
  line
}

pub fn Client.cut_requests(self, whole: Str) -> List<Line> {
  section(whole, "EXTENSIONS TO REQUEST").filter_map(line => {
    own = placements_of(line).filter(at => @has_ad(at))
    if own.is_empty() { return none }

    is_shared = placements_of(line).any(at => not @has_ad(at))
    mark = if is_shared { " (shared with another campaign)" } else { "" }
    with_cell(line, "placements", "{own.map(at => "P{at}").join(", ")}{mark}")
  })
}

pub fn Client.cut_never_needed(self, whole: Str) -> List<Line> {
  own_ads = @agency.ads.filter(ad => has_bit(@set, ad.campaign))
  (requests, shown) = (section(whole, "EXTENSIONS TO REQUEST"), @cut_requests(whole))
  section(whole, "LICENSES NEVER NEEDED").filter_map(line => {
    if not own_ads.any(ad => @agency.shows(ad.layout, number(line["picture"]))) { return none }

    is_extended = requests.any(request => request["license"] == line["license"])
    column: Text = if is_extended { "license" } else { "picture" }
    if shown.any(request => request[column] == line[column]) { return line }
    with_cell(
      line,
      "why",
      line["why"].replace("the extension above", "another campaign's extension"),
    )
  })
}

pub fn Client.cut_print_runs(self, whole: Str) -> List<Line> {
  section(whole, "PRINT RUNS").filter_map(line => {
    own = line["campaigns"].split_text("; ")
      .filter(share => has_bit(@set, number(share.cut(' ').0)))
    if own.is_empty() { return none }
    with_cell(line, "campaigns", own.join("; "))
  })
}
