// What a license permits, and what an ad asks of it.
import time { DayNumber }
import ./groups { Groups, Selection }

pub type Copies = Int where it >= 0

// Both of these days are included.
pub data Period { first: DayNumber, last: DayNumber } where first <= last

pub fn Period.days(self) -> Int { @last - @first + 1 }

pub spec fn Period.has(self, day: Int) -> Bool { @first <= day <= @last }

pub fn Period.including(self, other: Period) -> Period {
  Period { first: min(@first, other.first), last: max(@last, other.last) }
}

// The countries or the media of a license.
pub type Scope =
  | unrestricted
  | only(List<Text>)  // for a kind that has no groups
  | among(Selection)  // for a kind that has some

pub fn Scope.empty(groups: Frozen<Groups>) -> Scope {
  if groups.is_empty() { :only([]) } else { :among(Selection(groups, [])) }
}

// The word for every country or every medium. An ad may run there, as one on the web does. It's
// never in a license's list, so only an unrestricted license permits that.
pub const any_name: Text = "any"

pub fn Scope.has(self, name: Text) -> Bool {
  match self {
    :unrestricted => true
    :only(names) => names.has(name)
    :among(selection) => selection.has(name)
  }
}

// Counts the single names that `add` would add. "any" counts as one.
pub fn Scope.count_lacking(self, name: Text) -> Int {
  if self is :among(selection) and name != any_name { return selection.count_lacking(name) }

  Int(not @has(name))
}

pub spec fn Scope.includes(self, other: Scope) -> Bool {
  opaque

  every name: Text {
    if other.has(name) { @has(name) }
  }
}

pub fn Scope.add(edit self, name: Text) {
  claim @has(name) and @includes(old self)

  if name == any_name {
    self = :unrestricted
  } else if edit self is :only(names) {
    names.push_unique(name)
  } else if edit self is :among(selection) {
    selection.add(name)
  }
}

// Returns the names to ask for, to get this scope in place of the `held` one that it grew from by
// `add`.
pub fn Scope.added_to(self, held: Scope) -> List<Text> {
  match self {
    :unrestricted => if held is :unrestricted { [] } else { [any_name] }
    :only(names) => names.filter(name => not held.has(name))

    // Its singles alone can't say which groups were asked for, so a selection notes that as it
    // grows.
    :among(selection) => selection.added
  }
}

// Some copies of an ad, in one country and one medium. Either may be the name of a group.
pub data Run { country: Text, medium: Text, period: Period, copies: Copies }

pub data License {
  id: Text,
  picture: Text,
  countries: Scope,
  media: Scope,
  period: Period,
  limit: Copies?,  // This is none if the copies are unlimited.
}

// The meaning of a license, for claims: whether it lets the picture appear there on that day.
pub spec fn License.allows(self, picture: Text, country: Text, medium: Text, day: Int) -> Bool {
  @picture == picture
    and (if @countries is :only(countries) { countries.has(country) })
    and (if @countries is :among(countries) { countries.has(country) })
    and (if @media is :only(media) { media.has(medium) })
    and (if @media is :among(media) { media.has(medium) })
    and @period.has(day)
}

// Whether the license is for this picture in the run's country and medium, whatever the dates.
pub fn License.applies_to(self, picture: Text, run: Run) -> Bool {
  @picture == picture and @countries.has(run.country) and @media.has(run.medium)
}

// Whether this license alone permits the whole run, if it has enough copies left.
pub fn License.permits(self, picture: Text, run: Run) -> Bool {
  claim result == every day in run.period.first..=run.period.last {
    @allows(picture, run.country, run.medium, day)
  }

  @applies_to(picture, run)
    and @period.first <= run.period.first
    and run.period.last <= @period.last
}

// Whether this license permits all that the other does, for at least as many copies.
pub spec fn License.includes(self, other: License) -> Bool {
  @picture == other.picture
    and @countries.includes(other.countries)
    and @media.includes(other.media)
    and @period.first <= other.period.first
    and other.period.last <= @period.last
    and if @limit is some(limit) { other.limit is some(smaller) and smaller <= limit }
}
