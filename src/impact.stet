// Finds the accepted stories that a draft would constrain. That's when it rules out some way of
// dating the events that a story declares or mentions. The ways that remain are described exactly
// by those events' dates and the gaps between them, so one of those has to narrow. To narrow is to
// lose a value, even if a revision adds others at the far end.
//
// Searching from every event would take minutes in a large world. Three facts spare most of them:
// - A chain of limits can only leave a story and come back to it at events that it shares with
//   another story or the draft. So if any of its gaps narrows, one between two of those does.
// - The new chain passes through the draft. So it also narrows the gap from its first event to the
//   accepted event at which it last leaves the draft, which is called its crossing here.
// - It has to be tighter than every old chain, such as those through events that have already been
//   searched from, which are called landmarks. The best are hubs, which many old chains share.
import ./impact/comparison { Comparison }
import ./impact/doubts { Chains, Doubt }
import ./impact/hubs { Hubs }
import ./impact/landmarks { Landmarks }
import ./impact/searches { Graph, Survey }
import ./world { epoch }

// One example of what a story would lose.
pub type Narrowing = dates(event: Size) | gap(first: Size, second: Size)

// These can change the time that it takes and the examples, but not which stories are found.
pub data Tuning {
  max_landmarks: Size = 32,           // More would save some searches, and take more memory.
  alarms_before_first_hub: Int = 16,  // Most questions need no hub.
}

// Returns what each story would lose.
pub fn narrowings(compared: Comparison, tuning: Tuning = Tuning {}) -> List<Narrowing?> {
  Comparison { graph, events, shared, users, crossings } = compared
  dates = graph.survey(epoch)
  var findings = Findings {
    by_story: events.map(
      own => own.first_where(it => dates.narrows(it)).map(it => Narrowing.dates(it))
    ),
    is_surveyed: List.filled(users.size, false),
    landmarks: Landmarks(dates.old_chains(), tuning.max_landmarks),
    hubs: Hubs(tuning.alarms_before_first_hub),
  }

  for event in crossings {
    if findings.by_story.all(found => found is not none) { break }
    findings.cross_at(event, graph, users, shared)
  }

  findings.by_story
}

// ## What's known so far

// An event has been surveyed once all of its gaps within a story have been compared.
data Findings {
  by_story: List<Narrowing?>,
  is_surveyed: List<Bool>,
  landmarks: Landmarks,
  hubs: Hubs,
}

// Finds the stories with a gap that narrows by way of this crossing.
fn Findings.cross_at(
  edit self,
  event: Size,
  graph: Graph,
  users: [List<Size>],
  shared: [List<Size>],
) {
  backward = graph.reach(event, :backward)
  var doubts = List<Doubt>()
  for story, found in reverse @by_story {  // They're settled from the end of the list.
    if found is not none { continue }
    firsts = shared[story].filter(it => backward.narrows(it) and not @is_surveyed[it])
    if not firsts.is_empty() { doubts.push(Doubt { story, firsts, seconds: [] }) }
  }

  if doubts.is_empty() { return }
  crossing = Chains { backward: backward.drafted, forward: graph.with_draft(event, :forward) }
  for edit doubt in doubts {
    doubt.seconds =
      shared[doubt.story].filter(it => crossing.forward[it] is not none and not @is_surveyed[it])
    @landmarks.trim(edit doubt, crossing)
  }

  var has_searched = false
  while edit doubts.last() is some(doubt) {
    (first, second) = @next_pair(edit doubt, crossing) else {
      doubts.pop()
      continue
    }

    story = doubt.story

    // Either end would settle it, but the one nearer the draft tends to be in more doubts.
    end = if width(crossing, first) <= width(crossing, second) { first } else { second }
    survey = graph.survey(end)
    @record(end, survey, users[end], shared)
    @add_landmark(survey.old_chains(), edit doubts, crossing)
    if @by_story[story] is none { @try_hub(graph, first, second, edit doubts, crossing) }
    has_searched = true
  }

  // No story that's left loses anything by this crossing's new chains. So they can serve as a
  // landmark, which spares those searches at each later crossing that's no tighter.
  if has_searched {
    @landmarks.keep(Chains { ..crossing, backward: backward.narrowed() })
  }
}

// This pair's gap didn't narrow, so some old chain between them is as tight as the crossing's. If
// thousands of others share part of that chain, a landmark there settles them all.
fn Findings.try_hub(
  edit self,
  graph: Graph,
  first: Size,
  second: Size,
  edit doubts: List<Doubt>,
  crossing: Chains,
) {
  doubted = doubts.sum(it => it.event_count())
  if not @hubs.count_false_alarm(doubted) { return }

  most = crossing.between(first, second) else panic("only a chain can put a pair in doubt")
  hub = @hubs.pick(graph.limits_on_the_way(first, second, most))
  @add_landmark(graph.old_chains(hub), edit doubts, crossing)
  @hubs.schedule_next(hub, events_cleared: doubted - doubts.sum(it => it.event_count()))
}

// How loosely an event is tied to a crossing.
fn width(crossing: Chains, event: Size) -> Int {
  crossing.between(event, event) else Int.max_value()
}

// Returns a pair of events that's still in doubt, and drops the firsts that it has passed.
fn Findings.next_pair(edit self, edit doubt: Doubt, crossing: Chains) -> (Size, Size)? {
  for at in 0..doubt.firsts.size {
    first = doubt.firsts[at]
    second = doubt.seconds.first_where(it => @is_in_doubt(first, it, crossing)) else continue
    doubt.firsts.remove_range(0, at)
    return (first, second)
  }

  none
}

// Whether the chain between two events through a crossing might be tighter than any old one.
fn Findings.is_in_doubt(edit self, first: Size, second: Size, crossing: Chains) -> Bool {
  if first == second or @is_surveyed[first] or @is_surveyed[second] { return false }
  not @landmarks.rule_out(crossing, first, second)
}

// It's tried on all of the doubts at once, since it may be gone before their turn comes.
fn Findings.add_landmark(
  edit self,
  take landmark: Chains,
  edit doubts: List<Doubt>,
  crossing: Chains,
) {
  for edit doubt in doubts { doubt.trim(landmark, crossing) }
  doubts.retain(it => @by_story[it.story] is none and it.pair_count() > 0)
  @landmarks.keep(landmark)
}

// `stories` are the accepted ones that use the event that was surveyed.
fn Findings.record(edit self, event: Size, survey: Survey, stories: [Size], shared: [List<Size>]) {
  for story in stories {
    if @by_story[story] is not none { continue }
    other = shared[story].first_where(it => survey.narrows(it)) else continue
    @by_story[story] = Narrowing.gap(min(event, other), max(event, other))
  }

  @is_surveyed[event] = true
}
