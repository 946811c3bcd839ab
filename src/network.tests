// With few events and short lengths, random limits often form loops and ties.
const event_count = 5

type Event = Int where 0 <= it < event_count
type Length = Int where -4 <= it <= 9

fn limits_of(drawn: [(Event, Event, Length)]) -> List<Limit> {
  drawn.map(((from, to, most)) => Limit { from, to, most })
}

// The tightest limit between each two events, by the Floyd-Warshall algorithm.
fn tightest(all: [Limit]) -> List<List<Int?>> {
  var most = List.filled(event_count, List.filled<Int?>(event_count, none))
  for event in 0..event_count { most[event][event] = 0 }
  for limit in all {
    most[limit.from][limit.to] = min(most[limit.from][limit.to] else limit.most, limit.most)
  }

  for middle in 0..event_count {
    for from in 0..event_count {
      for to in 0..event_count {
        total = (most[from][middle] else continue) + (most[middle][to] else continue)
        most[from][to] = min(most[from][to] else total, total)
      }
    }
  }

  most
}

fn is_possible(all: [Limit]) -> Bool {
  most = tightest(all)
  every event in 0..event_count { most[event][event] == 0 }
}

test "limits are solved if they can be, and otherwise each one that's cited is needed" (
  drawn: List<(Event, Event, Length)>,
  guess: [Length; event_count],
) {
  all = limits_of(drawn)
  _ = solve(all, guess.map(day => Int(day))) catch found {
    cited = found.cited.map(at => all[at])
    expect not is_possible(cited)
    for spared in 0..cited.size { expect is_possible(cited[..spared] + cited[spared + 1..]) }
    return
  }

  expect is_possible(all)
}

// `solve` seldom needs a sweep for so few events, so this calls it directly.
test "a sweep meets the limits if they can be met, and otherwise finds a loop" (
  drawn: List<(Event, Event, Length)>,
  guess: [Length; event_count],
) {
  var kept = List<Limit>()
  for limit in limits_of(drawn) {
    all = kept + [limit]
    swept = solve_together(all, Links.of(all, event_count), guess.map(day => Int(day))) catch _ {
      expect not is_possible(all)
      continue
    }

    expect swept is some(days) and all.all(it => days[it.to] - days[it.from] <= it.most)
    kept.push(limit)
  }
}

test "a sweep gives up when it runs out of steps" {
  all = limits_of([(1, 0, -1), (2, 1, -1), (3, 2, -1)])
  links = Links.of(all, 4)
  expect propose(all, links, [0, 0, 0, 0], 1) is none
  expect propose(all, links, [0, 0, 0, 0], 100) == some(Proposal.days([-3, -2, -1, 0]))
}

test "a new event is moved to fit the old ones" {
  all = limits_of([(1, 0, -4), (2, 1, -4), (0, 3, -1)])
  expect solve(all, [0, 4, 0, 0]).days == [0, 4, 8, -1]
}

test "a long loop is cited in full" {
  var all = List.filled_by(2_000, event => Limit { from: event + 1, to: event, most: -1 })
  all.push(Limit { from: 0, to: 2_000, most: 1_999 })
  _ = solve(all, List.filled(2_001, 0)) catch found {
    expect found.cited.sorted() == List.filled_by(2_001, at => at)
    return
  }

  expect false
}

test "the gaps are the tightest that the limits imply" (
  drawn: List<(Event, Event, Length)>,
  source: Event,
) {
  // Keep each limit that fits, so that long lists aren't all contradictions.
  var all = List<Limit>()
  for limit in limits_of(drawn) {
    if is_possible(all + [limit]) { all.push(limit) }
  }

  network = solve(all, List.filled(event_count, 0))
  most = tightest(all)
  for event, gap in network.gaps_from(source) {
    expect gap == Gap { least: most[event][source].map(days => -days), most: most[source][event] }
  }

  expect network.furthest(source, :forward, all.size / 2) == tightest(all[..all.size / 2])[source]
}
