// Finds the accepted stories that a draft would constrain. That's when it rules out some way of
// dating the events that a story declares or mentions. The ways that remain are described exactly
// by those events' dates and the gaps between them, so one of those has to *narrow*. To narrow is
// to lose a value, even if a revision adds others at the far end.
//
// A gap is set by the tightest *chain* of limits from one event to the other. It narrows if a new
// chain, which uses the draft, is tighter than every old one. A *survey* of an event searches from
// it with the draft and without, which shows all of its gaps that narrow. So one survey of the
// epoch covers every date. But to survey every event would take minutes in a large world, and three
// facts spare most of them:
// - A chain can only leave a story and come back to it at events that it *shares* with another
//   story or the draft. So if any of its gaps narrows, one between two of those does.
// - A new chain last leaves the draft at an accepted event, which is its *crossing*. So it also
//   narrows the gap from its first event to that one. The pairs of a story's events that might have
//   such a chain through one crossing are a *doubt*.
// - A pair is out of doubt if some old chain between them is as tight as the crossing's. So the
//   chains through an event that has been searched from are kept, as a *landmark*.
//
// A doubt that the landmarks leave takes a survey, which is a *false alarm* if it finds nothing for
// that story. After enough of those, it pays to look for a better landmark: a *hub*, which is an
// event that many old chains pass through.
import ./impact/comparison { Comparison }
import ./impact/doubts { Chains, Crossing, Doubt }
import ./impact/hubs { Hubs }
import ./impact/landmarks { Landmarks }
import ./impact/searches { Reach, Survey }
import ./world { epoch }

// One example of what a story would lose.
pub type Narrowing = dates(event: Size) | gap(first: Size, second: Size)

// These can change the time that it takes and the examples, but not which stories are found.
pub data Tuning {
  max_landmarks: Size = 32,           // More would save some searches, and take more memory.
  alarms_before_first_hub: Int = 16,  // Most questions need no hub.
}

// Returns what each story would lose.
pub fn narrowings(compared: Comparison, tuning: Tuning = Tuning {}) -> List<Narrowing?> {
  dates = compared.graph.survey(epoch)
  var inquiry = Inquiry {
    compared,
    findings: Findings.of_dates(compared, dates),
    landmarks: Landmarks(dates.old_chains(), tuning.max_landmarks),
    hubs: Hubs(tuning.alarms_before_first_hub),
  }

  for event in compared.crossings {
    if inquiry.findings.has_every_story() { break }
    inquiry.cross_at(event)
  }

  inquiry.findings.by_story
}

// ## What the surveys have shown

data Findings { by_story: List<Narrowing?>, is_surveyed: List<Bool> }

// `dates` is the epoch's survey.
fn Findings.of_dates(compared: Comparison, dates: Survey) -> Findings {
  by_story = compared.events.map(own => {
    own.first_where(event => dates.narrows(event)).map(event => Narrowing.dates(event))
  })

  Findings { by_story, is_surveyed: List.filled(compared.users.size, false) }
}

fn Findings.has(self, story: Size) -> Bool { @by_story[story] is not none }

fn Findings.has_every_story(self) -> Bool { @by_story.all(found => found is not none) }

fn Findings.record(edit self, compared: Comparison, event: Size, survey: Survey) {
  for story in compared.users[event] {
    if @has(story) { continue }
    other = compared.shared[story].first_where(it => survey.narrows(it)) else continue
    @by_story[story] = Narrowing.gap(min(event, other), max(event, other))
  }

  @is_surveyed[event] = true
}

// ## One crossing at a time

// All that carries over from one crossing to the next.
data Inquiry { compared: read Comparison, findings: Findings, landmarks: Landmarks, hubs: Hubs }

// Finds the stories with a gap that narrows by way of this crossing.
fn Inquiry.cross_at(edit self, event: Size) {
  backward = @compared.graph.reach(event, :backward)
  var crossing = @gather_doubts(event, backward) else return
  took_surveys = @settle(edit crossing)

  // No story that's left loses anything by this crossing's new chains. So they can serve as a
  // landmark, which spares those surveys at each later crossing that's no tighter.
  if took_surveys {
    @landmarks.keep(Chains { ..crossing.chains, backward: backward.narrowed() })
  }
}

// Returns none if no story has a doubt, which spares the search forward.
fn Inquiry.gather_doubts(edit self, event: Size, backward: Reach) -> Crossing? {
  var doubts = List<Doubt>()
  for story in reverse 0..@compared.shared.size {  // They're settled from the end of the list.
    if @findings.has(story) { continue }
    firsts = @unsurveyed(story, it => backward.narrows(it))
    if not firsts.is_empty() { doubts.push(Doubt { story, firsts, seconds: [] }) }
  }

  if doubts.is_empty() { return none }
  forward = @compared.graph.with_draft(event, :forward)
  chains = Chains { backward: backward.drafted, forward }
  for edit doubt in doubts {
    doubt.seconds = @unsurveyed(doubt.story, it => chains.forward[it] is not none)
    @landmarks.trim(edit doubt, chains)
  }

  Crossing { chains, doubts }
}

// The story's shared events that pass a test, and haven't been surveyed.
fn Inquiry.unsurveyed(self, story: Size, is_wanted: fn(Size) -> Bool) -> List<Size> {
  @compared.shared[story].filter(event => is_wanted(event) and not @findings.is_surveyed[event])
}

// ## Settling doubts

// Surveys events until no doubt is left. Returns true if that took any surveys.
fn Inquiry.settle(edit self, edit crossing: Crossing) -> Bool {
  var took_surveys = false
  while edit crossing.doubts.last() is some(doubt) {
    story = doubt.story
    (first, second) = @next_pair(edit doubt, crossing.chains) else {
      crossing.doubts.pop()
      continue
    }

    // Either end would settle it, but the one nearer the draft tends to be in more doubts.
    end = crossing.nearer(first, second)
    survey = @compared.graph.survey(end)
    @findings.record(@compared, end, survey)
    @add_landmark(survey.old_chains(), edit crossing)
    if not @findings.has(story) { @try_hub(first, second, edit crossing) }
    took_surveys = true
  }

  took_surveys
}

// Returns a pair of events that's still in doubt, and drops the firsts that it has passed.
fn Inquiry.next_pair(edit self, edit doubt: Doubt, crossing: Chains) -> (Size, Size)? {
  for at in 0..doubt.firsts.size {
    first = doubt.firsts[at]
    second = doubt.seconds.first_where(it => @is_in_doubt(first, it, crossing)) else continue
    doubt.firsts.remove_range(0, at)
    return (first, second)
  }

  none
}

// Whether the chain between two events through a crossing might be tighter than any old one.
fn Inquiry.is_in_doubt(edit self, first: Size, second: Size, crossing: Chains) -> Bool {
  first != second
    and not @findings.is_surveyed[first]
    and not @findings.is_surveyed[second]
    and not @landmarks.rule_out(crossing, first, second)
}

// It's tried on all of the doubts at once, since it may be gone before their turn comes.
fn Inquiry.add_landmark(edit self, take landmark: Chains, edit crossing: Crossing) {
  for edit doubt in crossing.doubts { doubt.trim(landmark, crossing.chains) }
  crossing.doubts.retain(it => not @findings.has(it.story) and it.pair_count() > 0)
  @landmarks.keep(landmark)
}

// This pair was a false alarm, so some old chain between them is as tight as the crossing's. If
// thousands of others share part of that chain, a landmark there settles them all.
fn Inquiry.try_hub(edit self, first: Size, second: Size, edit crossing: Crossing) {
  doubted = crossing.events_in_doubt()
  is_due = @hubs.count_false_alarm(doubted)
  if not is_due { return }

  most = crossing.chains.between(first, second) else panic("only a chain can put a pair in doubt")
  hub = @hubs.pick(@compared.graph.limits_on_the_way(first, second, most))
  @add_landmark(@compared.graph.old_chains(hub), edit crossing)
  @hubs.schedule_next(hub, events_cleared: doubted - crossing.events_in_doubt())
}
