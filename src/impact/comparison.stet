// Sets a draft apart from the accepted stories. After this, CONSTRAINS needn't know where the draft
// is in its world, or whether it's a revision.
import ../world { Entry, World }
import ./baseline { Baseline }
import ./searches { Graph }

// A story here is an accepted one that the draft doesn't replace, and is known by its position.
pub data Comparison {
  graph: Graph,
  events: List<List<Size>>,  // For each story, the events that it declares or mentions.
  shared: List<List<Size>>,  // For each story, those that another story or the draft has too.
  users: List<List<Size>>,   // For each event, the stories that have it.
  crossings: List<Size>,
}

// The draft has to be the last of `combined`'s entries. It's a revision if `accepted` has its name.
pub fn Comparison.of(combined: World, take accepted: List<Entry>) -> Comparison {
  draft = combined.entries.size - 1
  events = List.filled_by(draft, story => combined.events_of(story))
  users = users_of(events, combined.catalog.event_names.size)
  var crossings = combined.events_of(draft).filter(event => not users[event].is_empty())
  in_draft = Set.of(crossings)
  var shared = events.map(own => own.filter(event => users[event].size > 1 or in_draft.has(event)))

  var graph = Graph.of_draft(combined.network, accepted_limits: combined.limits_before(draft))
  if accepted.find_where(it => it.name == combined.entries[draft].name) is some(replaced) {
    Baseline { network, touched } = Baseline.of(World.of(accepted), replaced, combined, draft)
    graph = Graph.of_revision(combined.network, network)
    if touched.size < crossings.size { crossings = touched }

    // The revised story's events are numbered last, but one survey of them may settle many stories.
    for edit own in shared { own.reverse() }
  }

  Comparison { graph, events, shared, users, crossings }
}

fn users_of(events: [List<Size>], event_count: Size) -> List<List<Size>> {
  var users = List.filled(event_count, List<Size>())
  for story, own in events {
    for event in own { users[event].push(story) }
  }

  users
}
