// Solves a list of limits. Each is an edge of a graph, and a chain of them from one event to
// another limits how far apart those can be, so the tightest limit is a shortest path. Edges can be
// negative, but their slack under a valid assignment isn't, which lets Dijkstra's algorithm find
// it.
import ./gaps { Gap, Order, allows, order_of }
import ./limits { Limit, contradict, satisfies }

// Limits, and an assignment that shows that they can all be met.
pub type Network { pub readonly limits: List<Limit>, pub readonly days: List<Int>, links: Links }
  claim satisfies(@days, @limits)

// The positions of limits that can't all be met.
pub data Contradiction { cited: List<Size> }

// Solves the limits for as many events as `guess` has days. Any guess will do, but each limit that
// it breaks takes a search to repair.
pub fn solve(take all: List<Limit>, take guess: List<Int>) -> Network fails Contradiction {
  claim if succeeds {
    result.limits == old all and result.days.size == (old guess).size
  }

  claim if fails Contradiction(found) { contradict(old all, found.cited) }

  links = Links.of(all, guess.size)
  var days = take guess
  for at in 0..all.size {
    cited = repair(all, links, edit days, at) else continue
    if not limits.is_impossible_loop(all, cited) { panic("a repair fails only on such a loop") }
    fail Contradiction { cited }
  }

  if not limits.are_met(all, days) { panic("a repair keeps the earlier limits") }
  Network { limits: all, days, links }
}

// Given days that meet the limits before `at`, moves events until they meet that one too. If they
// can't, it returns the loop of limits that's in the way.
fn repair(all: [Limit], links: Links, edit days: List<Int>, at: Size) -> List<Size>? {
  claim days.size == (old days).size

  limit = all[at]
  shortfall = -slack(limit, days)
  if shortfall <= 0 { return none }

  // Either end could move. Moving the newer event tends to disturb only a draft, and not the world.
  direction: Direction = if limit.to > limit.from { :forward } else { :backward }
  (moved, fixed) = (direction.far_end(limit), direction.near_end(limit))
  found = search(all[..at], links, days, moved, direction, shortfall)
  if found.slack[fixed] is not none {
    var cited: List<Size> = [at], event = fixed
    while found.via[event] is some(step) {
      cited.push(step)
      event = direction.near_end(all[step])
    }

    if direction is :forward { cited.reverse() }
    return cited
  }

  for event, room in found.slack {
    push = shortfall - (room else continue)
    days[event] += if direction is :forward { -push } else { push }
  }

  none
}

// ## What remains possible

// For each event, how many days after `source` it can be.
pub fn Network.gaps_from(self, source: Size) -> List<Gap> {
  claim result.size == @days.size

  // No assignment that meets the limits puts an event outside its gap.
  claim every other: List<Int> {
    if other.size == @days.size and satisfies(other, @limits) {
      every event, gap in result { allows(gap, other[event] - other[source]) }
    }
  }

  latest = @furthest(source, :forward, @limits.size)
  earliest = @furthest(source, :backward, @limits.size)
  List.filled_by(@days.size, event => {
    Gap { least: earliest[event].map(days => -days), most: latest[event] }
  })
}

// How many days the second event can be after the first, and their order if it's certain.
pub fn Network.compare(self, first: Size, second: Size) -> (Gap, Order?) {
  // An order is certain only if every assignment that meets the limits has it.
  claim every other: List<Int> {
    if result.1 is some(order) and other.size == @days.size and satisfies(other, @limits) {
      order_of(other[second] - other[first]) == order
    }
  }

  gap = @gaps_from(first)[second]
  (gap, gap.certain_order())
}

// For each event, the most days that it can be after `source`, or going backward, before it. It's
// none where there's no limit. Only the first `count` limits apply.
pub fn Network.furthest(self, source: Size, direction: Direction, count: Size) -> List<Int?> {
  claim result.size == @days.size
  claim every other: List<Int> {
    if other.size == @days.size and satisfies(other, @limits[..count]) {
      every event, most in result {
        if most is some(days) { distance(other, source, event, direction) <= days }
      }
    }
  }

  found = search(@limits[..count], @links, @days, source, direction, none)
  List.filled_by(@days.size, event => {
    ahead = @days[event] - @days[source]
    found.slack[event].map(room => if direction is :forward { room + ahead } else { room - ahead })
  })
}

spec fn distance(days: [Int], source: Int, event: Int, direction: Direction) -> Int {
  ahead = (days.get(event) else 0) - (days.get(source) else 0)
  if direction is :forward { ahead } else { -ahead }
}

// ## Searching

// A forward search follows each limit from its `from` to its `to`.
pub type Direction = forward | backward

fn Direction.near_end(self, limit: Limit) -> Size {
  if self is :forward { limit.from } else { limit.to }
}

fn Direction.far_end(self, limit: Limit) -> Size {
  if self is :forward { limit.to } else { limit.from }
}

// For each event, the positions of the limits that leave it and that enter it, in rising order.
data Links { leaving: List<List<Size>>, entering: List<List<Size>> }

fn Links.of(all: [Limit], event_count: Size) -> Links {
  var leaving = List.filled(event_count, List<Size>())
  var entering = List.filled(event_count, List<Size>())
  for at, limit in all {
    leaving[limit.from].push(at)
    entering[limit.to].push(at)
  }

  Links { leaving, entering }
}

// How many days a limit has to spare.
fn slack(limit: Limit, days: [Int]) -> Int { limit.most - (days[limit.to] - days[limit.from]) }

// For each event that a search reached, the least total slack on a path to it, and the last limit
// on that path.
data Found { slack: List<Int?>, via: List<Size?> }

// No assignment that meets `used` moves an event further from `source` than its slack allows.
spec fn bounds_hold(
  least: [Int?],
  used: [Limit],
  days: [Int],
  source: Int,
  direction: Direction,
) -> Bool {
  every other: List<Int> {
    if satisfies(other, used) {
      every event, room in least {
        if room is some(spare) {
          distance(other, source, event, direction)
            <= distance(days, source, event, direction) + spare
        }
      }
    }
  }
}

// Finds the events that less than `radius` of slack separates from `source`, or with no radius, all
// that a path leads to. It follows only `used`, which `days` has to satisfy, and which are the
// first of the limits that `links` lists.
fn search(
  used: [Limit],
  links: Links,
  days: [Int],
  source: Size,
  direction: Direction,
  radius: Int?,
) -> Found {
  claim result.slack.size == days.size
  claim bounds_hold(result.slack, used, days, source, direction)

  var least = List.filled<Int?>(days.size, none), via = List.filled<Size?>(days.size, none)
  var queue = Heap<(Int, Size)>()
  least[source] = 0
  queue.push((0, source), is_nearer)
  while queue.pop(is_nearer) is some((so_far, event)) {
    invariant least.size == days.size and bounds_hold(least, used, days, source, direction)

    if least[event] != so_far { continue }  // A better path was found after this one was queued.
    steps = if direction is :forward { links.leaving[event] } else { links.entering[event] }
    for at in steps {
      if at >= used.size { break }
      limit = used[at]
      if direction.near_end(limit) != event { panic("the links were made from these limits") }
      next = direction.far_end(limit)
      total = so_far + slack(limit, days)
      if (least[next] else radius) is some(to_beat) and total >= to_beat { continue }
      least[next] = total
      via[next] = at
      queue.push((total, next), is_nearer)
    }
  }

  Found { slack: least, via }
}

fn is_nearer(a: (Int, Size), b: (Int, Size)) -> Bool { a.0 < b.0 }
