// Finds the accepted stories that a draft would constrain. That's when it rules out some way of
// dating the events that a story declares or mentions. The ways that remain are described exactly
// by those events' dates and the gaps between them, so one of those has to narrow.
import ./network { Direction, Network }
import ./world { World, epoch }

// One example of what a story would lose.
pub type Narrowing = dates(event: Size) | gap(first: Size, second: Size)

// Returns an item for each accepted story. The draft is the last of the world's entries.
pub fn narrowings(combined: World) -> List<Narrowing?> {
  draft = combined.entries.size - 1
  accepted_limits = combined.limits_before(draft)
  events = List.filled_by(combined.entries.size, at => combined.events_of(at))

  latest = Reach.of(combined.network, accepted_limits, epoch, :forward)
  earliest = Reach.of(combined.network, accepted_limits, epoch, :backward)
  var found = events[..draft].map(own => {
    event = try own.first_where(it => latest.narrows(it) or earliest.narrows(it))
    some(Narrowing.dates(event))
  })

  // Searching from every event would take too long in a large world. But a chain of limits can only
  // leave a story and come back to it at events that it shares with another story or the draft. So
  // if any of its gaps narrows, one between two of those does.
  users = users_of(events, combined.catalog.event_names.size)
  shared = events.map(own => own.filter(event => users[event].size > 1))
  for first in suspects(combined.network, accepted_limits, shared[draft], latest, earliest) {
    undecided = users[first].filter(story => {
      story != draft and found[story] is none and shared[story].size > 1
    })

    if users[first].size == 1 or undecided.is_empty() { continue }

    reach = Reach.of(combined.network, accepted_limits, first, :forward)
    for story in undecided {
      second = shared[story].first_where(it => reach.narrows(it)) else continue
      found[story] = Narrowing.gap(first, second)
    }
  }

  found
}

// How far each event can be from one event in one direction, without the draft and with it.
data Reach { accepted: List<Int?>, drafted: List<Int?> }

fn Reach.of(solved: Network, accepted_limits: Size, source: Size, direction: Direction) -> Reach {
  Reach {
    accepted: solved.furthest(source, direction, accepted_limits),
    drafted: solved.furthest(source, direction, solved.limits.size),
  }
}

fn Reach.narrows(self, event: Size) -> Bool { @drafted[event] != @accepted[event] }

// For each event, the positions of the stories that declare or mention it.
fn users_of(events: [List<Size>], event_count: Size) -> List<List<Size>> {
  var users = List.filled(event_count, List<Size>())
  for story, own in events {
    for event in own { users[event].push(story) }
  }

  users
}

// The events from which a gap might narrow though no date does. The new chain of limits passes
// through the draft, so it narrows the gap to one of the accepted events that the draft mentions.
// It also beats the chain through the epoch, or else the dates alone would account for it.
fn suspects(
  solved: Network,
  accepted_limits: Size,
  mentioned: [Size],
  latest: Reach,
  earliest: Reach,
) -> List<Size> {
  var is_suspect = List.filled(solved.days.size, false)
  for target in mentioned {
    reach = Reach.of(solved, accepted_limits, target, :backward)
    for event, most in reach.drafted {
      by_dates = total(earliest.drafted[event], latest.drafted[target])
      if reach.narrows(event) and most != by_dates { is_suspect[event] = true }
    }
  }

  List.filled_by(is_suspect.size, event => Size(event)).filter(event => is_suspect[event])
}

fn total(first: Int?, second: Int?) -> Int? { (try first) + (try second) }
