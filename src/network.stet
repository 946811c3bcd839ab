// Solves a list of limits. Each is an edge of a graph, and a chain of them from one event to
// another limits how far apart those can be, so the tightest limit is a shortest path. Edges can be
// negative, but their slack under a valid assignment isn't, which lets Dijkstra's algorithm find
// it.
part sweep, proofs/network

import ./gaps { Gap, allows }
import ./limits { Assignment, Limit, contradict, satisfies }

// Repairs are the quickest way to meet a few broken limits, and disturb the fewest events. So a
// sweep is tried only once they have made this many moves for each event.
const moves_before_sweep = 2

// A sweep can be far slower than repairs on some worlds, so it gets this many steps for each limit.
const max_sweep_steps = 100

// Limits, and an assignment that shows that they can all be met.
pub type Network { pub readonly limits: List<Limit>, pub readonly days: List<Int>, links: Links }
  claim satisfies(@days, @limits)
  claim @links.cover(@limits)

// The positions of limits that can't all be met.
pub data Contradiction { cited: List<Size> }

// Solves the limits for as many events as `guess` has days. Any guess will do, but each limit that
// it breaks takes a search to repair.
pub fn solve(take all: List<Limit>, take guess: List<Int>) -> Network fails Contradiction {
  claim if succeeds {
    result.limits == old all and result.days.size == (old guess).size
  }

  claim if fails Contradiction(found) { contradict(old all, found.cited) }

  links = Links.of(all, guess.size)
  var days = take guess, moves = 0, has_swept = false
  for at in 0..all.size {
    invariant satisfies(days, all[..at])  // Each repair keeps the earlier limits.

    if not has_swept and moves > moves_before_sweep * days.size {
      has_swept = true
      if solve_together(all, links, days) is some(swept) {
        return Network { limits: all, days: swept, links }
      }
    }

    if repair(all, links, edit days, edit moves, at) is some(cited) { fail checked(all, cited) }
  }

  Network { limits: all, days, links }
}

// Checks what a sweep proposes. Returns none if it gave up.
fn solve_together(all: [Limit], links: Links, days: [Int]) -> List<Int>? fails Contradiction {
  claim if succeeds and result is some(swept) { swept.size == days.size and satisfies(swept, all) }
  claim if fails Contradiction(found) { contradict(all, found.cited) }

  match try propose(all, links, copy days, max_sweep_steps * all.size) {
    :impossible_loop(cited) => fail checked(all, cited)
    :days(swept) => {
      are_met = swept.size == days.size and all.all(limit => slack(limit, swept) >= 0)
      if not are_met { panic("a sweep ends only when every limit is met") }
      swept
    }
  }
}

fn checked(all: [Limit], take cited: List<Size>) -> Contradiction {
  claim contradict(all, result.cited)

  if not limits.is_impossible_loop(all, cited) { panic("only such a loop can be in the way") }
  Contradiction { cited }
}

// Given days that meet the limits before `at`, moves events until they meet that one too. If they
// can't, it returns the loop of limits that's in the way. It counts each event that it moves.
fn repair(
  all: [Limit],
  links: Links,
  edit days: List<Int>,
  edit moves: Int,
  at: Size,
) -> List<Size>? {
  proved require at < all.size and satisfies(days, all[..at]) and links.cover(all)
  claim days.size == (old days).size
  claim if result is none { satisfies(days, all[..at + 1]) }

  limit = all[at]
  shortfall = -slack(limit, days)
  if shortfall <= 0 { return none }

  // Either end could move. Moving the newer event tends to disturb only a draft, and not the world.
  direction: Direction = if limit.to > limit.from { :forward } else { :backward }
  (moved, fixed) = (direction.far_end(limit), direction.near_end(limit))
  found = search(all[..at], links, days, moved, direction, shortfall)
  if found.slack[fixed] is not none {
    var cited: List<Size> = [at], event = fixed
    while found.via[event] is some(step) {
      cited.push(step)
      event = direction.near_end(all[step])
    }

    if direction is :forward { cited.reverse() }
    return cited
  }

  for event, room in found.slack {
    invariant every i, day in old days {
      push = if i < event { shortfall - (found.slack[i] else shortfall) } else { 0 }
      days[i] == day - direction.signed(push)
    }

    push = shortfall - (room else continue)
    days[event] += if direction is :forward { -push } else { push }
    moves += 1
  }

  none
}

// ## What remains possible

// For each event, how many days after `source` it can be.
pub fn Network.gaps_from(self, source: Size) -> List<Gap> {
  claim result.size == @days.size

  // No assignment that meets the limits puts an event outside its gap.
  claim every other: Assignment {
    if satisfies(other.days, @limits) {
      every event, gap in result { allows(gap, distance(other.days, source, event, :forward)) }
    }
  }

  // Some assignment puts it at each distance that's inside.
  claim every event, gap in result {
    every days: Int {
      if allows(gap, days) { can_be_apart(@limits, @days.size, source, event, days) }
    }
  }

  latest = @furthest(source, :forward, @limits.size)
  earliest = @furthest(source, :backward, @limits.size)
  List.filled_by(@days.size, event => {
    Gap { least: earliest[event].map(days => -days), most: latest[event] }
  })
}

// For each event, the most days that it can be after `source`, or going backward, before it. It's
// none where there's no limit. Only the first `count` limits apply.
pub fn Network.furthest(self, source: Size, direction: Direction, count: Size) -> List<Int?> {
  claim result.size == @days.size
  claim every other: Assignment {
    if satisfies(other.days, @limits[..count]) {
      every event, most in result {
        if most is some(days) { distance(other.days, source, event, direction) <= days }
      }
    }
  }

  // An event can be anywhere from where it is now to that far.
  claim every event, most in result {
    every days: Int {
      away = direction.signed(days)
      if distance(@days, source, event, direction) <= away <= (most else away) {
        can_be_apart(@limits[..count], @days.size, source, event, days)
      }
    }
  }

  found = search(@limits[..count], @links, @days, source, direction, none)
  proof can_stretch(found.slack, @limits[..count], @days, source, direction)
  List.filled_by(@days.size, event => {
    ahead = @days[event] - @days[source]
    found.slack[event].map(room => if direction is :forward { room + ahead } else { room - ahead })
  })
}

pub spec fn distance(days: [Int], source: Int, event: Int, direction: Direction) -> Int {
  direction.signed((days.get(event) else 0) - (days.get(source) else 0))
}

// Some assignment that meets the limits puts the second event exactly `days` after the first.
pub spec fn can_be_apart(
  limits: [Limit],
  event_count: Int,
  first: Int,
  second: Int,
  days: Int,
) -> Bool {
  any other: Assignment {
    other.days.size == event_count
      and satisfies(other.days, limits)
      and distance(other.days, first, second, :forward) == days
  }
}

// ## Searching

// A forward search follows each limit from its `from` to its `to`.
pub type Direction = forward | backward

pub spec fn Direction.signed(self, days: Int) -> Int {
  if self is :forward { days } else { -days }
}

fn Direction.near_end(self, limit: Limit) -> Size {
  if self is :forward { limit.from } else { limit.to }
}

fn Direction.far_end(self, limit: Limit) -> Size {
  if self is :forward { limit.to } else { limit.from }
}

// For each event, the positions of the limits that leave it and that enter it, in rising order.
data Links { leaving: List<List<Size>>, entering: List<List<Size>> }

// Each limit is listed at both of its events. A search stops at the first position that it may not
// use, so it relies on their order too.
spec fn Links.cover(self, used: [Limit]) -> Bool {
  every at, limit in used {
    lists(@leaving, limit.from, at) and lists(@entering, limit.to, at)
  }
    and are_rising(@leaving)
    and are_rising(@entering)
}

spec fn lists(by_event: [List<Size>], event: Int, at: Int) -> Bool {
  0 <= event < by_event.size and any step in by_event[event] { step == at }
}

spec fn are_rising(by_event: [List<Size>]) -> Bool {
  every steps in by_event {
    every j in 0..steps.size {
      every i in 0..j { steps[i] < steps[j] }
    }
  }
}

fn Links.of(all: [Limit], event_count: Size) -> Links {
  claim result.cover(all)

  var leaving = List.filled(event_count, List<Size>())
  var entering = List.filled(event_count, List<Size>())
  for at, limit in all {
    invariant are_rising(leaving) and every steps in leaving {
      every step in steps { step < at }
    }

    invariant are_rising(entering) and every steps in entering {
      every step in steps { step < at }
    }

    leaving[limit.from].push(at)
    entering[limit.to].push(at)
  }

  Links { leaving, entering }
}

// How many days a limit has to spare.
fn slack(limit: Limit, days: [Int]) -> Int { limit.most - (days[limit.to] - days[limit.from]) }

// For each event that a search reached, the least total slack on a path to it, and the last limit
// on that path.
data Found { slack: List<Int?>, via: List<Size?> }

// No assignment that meets `used` moves an event further from `source` than its slack allows.
spec fn bounds_hold(
  least: [Int?],
  used: [Limit],
  days: [Int],
  source: Int,
  direction: Direction,
) -> Bool {
  every other: Assignment {
    if satisfies(other.days, used) {
      every event, room in least {
        if room is some(spare) {
          distance(other.days, source, event, direction)
            <= distance(days, source, event, direction) + spare
        }
      }
    }
  }
}

// Following this limit wouldn't find a path with less slack than the ones that are known.
spec fn is_followed(
  limit: Limit,
  least: [Int?],
  days: [Int],
  direction: Direction,
  radius: Int?,
) -> Bool {
  (near, far) = if direction is :forward { (limit.from, limit.to) } else { (limit.to, limit.from) }
  so_far = (least.get(near) else none) else return true
  to_beat = (least.get(far) else none) else radius
  to_beat is some(known)
    and known <= so_far + limit.most - distance(days, limit.from, limit.to, :forward)
}

// No event is nearer than the source, or as far as the radius.
spec fn starts_at(least: [Int?], source: Int, radius: Int?) -> Bool {
  0 <= source < least.size and least[source] == 0 and every room in least {
    if room is some(spare) { 0 <= spare < (radius else spare + 1) }
  }
}

// Finds the events that less than `radius` of slack separates from `source`, or with no radius, all
// that a path leads to. It follows only `used`, which `days` has to satisfy, and which are the
// first of the limits that `links` lists.
fn search(
  used: [Limit],
  links: Links,
  days: [Int],
  source: Size,
  direction: Direction,
  radius: Int?,
) -> Found {
  proved require satisfies(days, used) and links.cover(used) and (radius else 1) > 0
  claim result.slack.size == days.size
  claim bounds_hold(result.slack, used, days, source, direction)
  claim starts_at(result.slack, source, radius)
  claim every limit in used { is_followed(limit, result.slack, days, direction, radius) }

  var least = List.filled<Int?>(days.size, none), via = List.filled<Size?>(days.size, none)
  var queue = Heap<(Int, Size)>()
  least[source] = 0
  queue.push((0, source), is_nearer)
  while queue.pop(is_nearer) is some((so_far, event)) {
    invariant starts_at(least, source, radius)

    // So when the queue is empty, every limit has been followed.
    invariant every limit in used {
      is_followed(limit, least, days, direction, radius)
        or is_queued(direction.near_end(limit), least, queue.items())
    }

    if least[event] != so_far { continue }  // A better path was found after this one was queued.
    steps = if direction is :forward { links.leaving[event] } else { links.entering[event] }
    for done, at in steps {
      invariant starts_at(least, source, radius) and least[event] == so_far
      invariant every i, limit in used {
        is_followed(limit, least, days, direction, radius)
          or is_queued(direction.near_end(limit), least, queue.items())
          or any j in done..steps.size { steps[j] == i }
      }

      if at >= used.size { break }
      limit = used[at]
      if direction.near_end(limit) != event { panic("the links were made from these limits") }
      next = direction.far_end(limit)
      total = so_far + slack(limit, days)
      if (least[next] else radius) is some(to_beat) and total >= to_beat { continue }
      least[next] = total
      via[next] = at
      queue.push((total, next), is_nearer)
    }
  }

  Found { slack: least, via }
}

spec fn is_queued(event: Size, least: [Int?], queued: [(Int, Size)]) -> Bool {
  (least.get(event) else none) is some(so_far) and queued.has((so_far, event))
}

fn is_nearer(a: (Int, Size), b: (Int, Size)) -> Bool { a.0 < b.0 }
