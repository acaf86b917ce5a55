// Shares out the licenses' copies, as a maximum flow that's built up one use's demand at a time.
//
// Uses that the same licenses permit are interchangeable, so they draw on one pool. Copies that
// are reserved for a pool stay reserved, but they may move among its licenses to make room for
// another pool. So an early demand never shuts out a later one that could have fitted too.
import ./terms { Copies }

pub type PoolId = index of Sharing.pools
type LinkId = index of Sharing.links

// Some copies from the license at this position.
pub data Grant { license: Size, copies: Copies }

// The copies that one license has reserved for one pool.
type Link { pool: PoolId, license: Size, copies: Copies = 0 }

type Pool { links: List<LinkId> = [] }

// A license's print run. `room` is none if it's unlimited.
type Stock { room: Copies?, links: List<LinkId> = [] }

pub type Sharing {
  stocks: List<Stock>,
  pools: List<Pool> = [],
  links: List<Link> = [],
  pool_by_licenses: Map<List<Size>, PoolId> = Map(),
}

// A step in the search for room: this link would take more copies. After the first step, they're
// copies that another link of its pool gives up, to make room for an earlier step.
type Step { gains: LinkId, relieves: Relief? }
type Relief { loses: LinkId, step: Size }

// Takes each license's limit, or none if it's unlimited.
pub fn Sharing.new(limits: [Copies?]) -> Sharing {
  Sharing { stocks: limits.map(limit => Stock { room: limit }) }
}

// Returns the pool for uses that exactly these licenses permit.
pub fn Sharing.pool_for(edit self, licenses: List<Size>) -> PoolId {
  if @pool_by_licenses.get(licenses) is some(known) { return known }

  @pools.push(Pool {})
  pool = PoolId.at(@pools, @pools.size - 1)

  // Unlimited licenses come first, so that a print run is only spent where it has to be.
  for license in licenses.sorted_by(at => @stocks[at].room is not none) {
    @links.push(Link { pool, license })
    link = LinkId.at(@links, @links.size - 1)
    @pools[pool].links.push(link)
    @stocks[license].links.push(link)
  }

  @pool_by_licenses[licenses] = pool
  pool
}

// Returns the license to name for a use that needs permission, but no copies.
pub fn Sharing.preferred_license(self, pool: PoolId) -> Size? {
  @links[try @pools[pool].links.first()].license
}

// Reserves as many of the wanted copies as can fit, and returns how many that is.
pub fn Sharing.reserve(edit self, pool: PoolId, wanted: Copies) -> Copies {
  var missing = wanted
  while missing > 0 {
    steps = @find_room(pool) else break
    missing -= @shift(steps, missing)
  }

  wanted - missing
}

// Reserves copies for the pool on just the license that they were granted from.
pub fn Sharing.restore(edit self, pool: PoolId, grant: Grant) {
  link = @pools[pool].links.first_where(each => @links[each].license == grant.license)
    else panic("a grant is from one of its pool's licenses")
  @change(link, grant.copies)
}

// Takes reserved copies out of the pool, and returns the licenses that they were reserved on.
pub fn Sharing.withdraw(edit self, pool: PoolId, copies: Copies) -> List<Grant> {
  var grants = List<Grant>(), left = copies
  for link in copy @pools[pool].links {
    taken = min(left, @links[link].copies)
    if taken == 0 { continue }
    @change(link, -taken)
    grants.push(Grant { license: @links[link].license, copies: taken })
    left -= taken
  }

  if left > 0 { panic("only copies that were reserved are withdrawn") }
  grants
}

// Stops using the license if the others can take over all that it does, and otherwise leaves it
// with the copies that it had. No pool loses a reserved copy or its last license. Returns whether
// it was spare.
pub fn Sharing.retire_if_spare(edit self, license: Size) -> Bool {
  links = copy @stocks[license].links
  if links.any(link => @pools[@links[link].pool].links.size == 1) { return false }

  held = links.map(link => @links[link])
  for link in links { @change(link, -@links[link].copies) }
  limit = replace(edit @stocks[license].room, 0)
  var displaced = copy held
  is_spare = @rehouse(edit displaced)
  if is_spare {
    for link in links {
      @pools[@links[link].pool].links.retain(other => other != link)
    }

    @stocks[license].links.clear()
  } else {
    // The copies that did fit elsewhere come back too, or they'd use up print runs for nothing.
    @stocks[license].room = limit
    for at, link in links {
      _ = @withdraw(held[at].pool, held[at].copies - displaced[at].copies)
      @change(link, held[at].copies)
    }
  }

  is_spare
}

// Reserves the displaced copies again, and counts them off, until it meets some that don't fit.
fn Sharing.rehouse(edit self, edit displaced: List<Link>) -> Bool {
  for edit link in displaced {
    link.copies -= @reserve(link.pool, link.copies)
    if link.copies > 0 { return false }
  }

  true
}

fn Sharing.change(edit self, link: LinkId, copies: Int) {
  @links[link].copies += copies
  if edit @stocks[@links[link].license].room is some(room) { room -= copies }
}

// Searches breadth first for a license with room. If there is one, it's the last step's.
fn Sharing.find_room(self, start: PoolId) -> List<Step>? {
  var steps = List<Step>(), seen_licenses = Set<Size>(), seen_pools = Set.of([start])
  var waiting = Deque<(PoolId, Relief?)>()
  waiting.push_back((start, none))
  while waiting.pop_front() is some((pool, relieves)) {
    first_new = steps.size
    for gains in @pools[pool].links {
      license = @links[gains].license
      if not seen_licenses.add(license) { continue }
      steps.push(Step { gains, relieves })
      if @stocks[license].room != 0 { return steps }
    }

    // Those licenses are full, so try to move the pools that fill them.
    for step in first_new..steps.size {
      for loses in @stocks[@links[steps[step].gains].license].links {
        holder = @links[loses]
        if holder.copies > 0 and seen_pools.add(holder.pool) {
          waiting.push_back((holder.pool, Relief { loses, step }))
        }
      }
    }
  }

  none
}

// Moves as many copies as it can along the path to the last step, and returns how many.
fn Sharing.shift(edit self, steps: [Step], wanted: Copies) -> Copies {
  last = steps[steps.size - 1]
  var copies = wanted, step = last
  if @stocks[@links[last.gains].license].room is some(room) { copies = min(copies, room) }
  while step.relieves is some(relief) {
    copies = min(copies, @links[relief.loses].copies)
    step = steps[relief.step]
  }

  // Working back from the license with room, each move frees the room that the next one takes.
  step = last
  while step.relieves is some(relief) {
    @change(relief.loses, -copies)
    @change(step.gains, copies)
    step = steps[relief.step]
  }

  @change(step.gains, copies)
  copies
}
