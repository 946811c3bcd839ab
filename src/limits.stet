// What it means for days to satisfy statements, once each statement has been reduced to limits.
// Events are numbered here, and an assignment is a list with a day for each.

// The event `to` is at most `most` days after the event `from`. If `most` is negative, `to` has to
// come first.
pub data Limit { from: Size, to: Size, most: Int }

// For claims about every assignment, or some assignment. Its days have no limit, as the calendar
// has no ends.
pub spec data Assignment { days: [Int] }

pub spec fn holds(limit: Limit, days: [Int]) -> Bool {
  limit.from < days.size
    and limit.to < days.size
    and days[limit.to] - days[limit.from] <= limit.most
}

pub spec fn satisfies(days: [Int], limits: [Limit]) -> Bool {
  every limit in limits { holds(limit, days) }
}

// No assignment satisfies all of the limits at the cited positions.
pub spec fn contradict(limits: [Limit], cited: [Size]) -> Bool {
  (every at in cited { at < limits.size }) and every other: Assignment {
    not (every at in cited { holds(limits[at], other.days) })
  }
}

// Checks that the cited limits lead from an event back to itself, and put it before itself.
pub fn is_impossible_loop(limits: [Limit], cited: [Size]) -> Bool {
  claim if result { contradict(limits, cited) }

  if cited.is_empty() or cited.any(at => at >= limits.size) { return false }
  start = limits[cited[0]].from
  var reached = start, total = 0
  for at in cited {
    invariant every other: Assignment {
      days = other.days
      if every i in 0..cited.size { holds(limits[cited[i]], days) } {
        start < days.size and reached < days.size and days[reached] - days[start] <= total
      }
    }

    if limits[at].from != reached { return false }
    reached = limits[at].to
    total += limits[at].most
  }

  reached == start and total < 0
}
