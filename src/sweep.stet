// Meets many broken limits together, where repairing each in turn would move the same events over
// and over. It's the Bellman-Ford algorithm, with Tarjan's way of dropping moves that are out of
// date. None of this is proved, so `solve_together` checks what it proposes.
part of network

type Proposal = days(List<Int>) | impossible_loop(cited: List<Size>)

// An event is due if it has moved, and its limits may have to pull others after it. Each is visited
// at most once in a round, so that one with many limits waits for several moves to add up.
data Sweep {
  days: List<Int>,
  via: List<Size?>,  // The limit that last moved each event. These form trees.
  is_due: List<Bool>,
  last_round: List<Int>,
  steps: Int = 0,
}

// Moves events earlier until every limit is met. Returns none if that takes too many steps.
fn propose(all: [Limit], links: Links, take days: List<Int>, max_steps: Int) -> Proposal? {
  count = days.size
  var waiting = all.filter(limit => slack(limit, days) < 0).map(limit => limit.from)
  var sweep = Sweep {
    days,
    via: List.filled<Size?>(count, none),
    is_due: List.filled(count, false),
    last_round: List.filled(count, 0),
  }

  for event in waiting { sweep.is_due[event] = true }
  var round = 0
  while not waiting.is_empty() {
    round += 1
    var queue = Deque.of(replace(edit waiting, []))
    while queue.pop_front() is some(event) {
      if not sweep.is_due[event] { continue }
      if sweep.steps > max_steps { return none }
      if sweep.last_round[event] == round {
        waiting.push(event)
        continue
      }

      sweep.last_round[event] = round
      sweep.is_due[event] = false
      sweep.steps += links.leaving[event].size
      for at in links.leaving[event] {
        if slack(all[at], sweep.days) >= 0 { continue }
        if sweep.pull(all, links, at) is some(cited) { return :impossible_loop(cited) }
        queue.push_back(all[at].to)
      }
    }
  }

  :days(take sweep.days)
}

// Moves the far end of a broken limit. If it's what moved the near end, it returns that loop.
fn Sweep.pull(edit self, all: [Limit], links: Links, at: Size) -> List<Size>? {
  limit = all[at]
  outdated = @moved_by(all, links, limit.to)
  if outdated.has(limit.from) {
    var cited: List<Size> = [at], event = limit.from
    while event != limit.to {
      step = @via[event] else panic("an event is below another only by way of limits")
      cited.push(step)
      event = all[step].from
    }

    return cited.reversed()
  }

  // They will all be moved again, so it would be a waste to visit them first.
  for event in outdated {
    @via[event] = none
    @is_due[event] = false
  }

  @days[limit.to] = @days[limit.from] + limit.most
  @via[limit.to] = at
  @is_due[limit.to] = true
  none
}

// An event, and all that are below it in its tree.
fn Sweep.moved_by(edit self, all: [Limit], links: Links, root: Size) -> List<Size> {
  var found: List<Size> = [root], done = 0
  while done < found.size {
    event = found[done]
    done += 1
    if @is_due[event] { continue }  // It has moved nothing since it was moved itself.
    @steps += links.leaving[event].size
    for at in links.leaving[event] {
      if @via[all[at].to] == at { found.push(all[at].to) }
    }
  }

  found
}
