// Answers the requests that change nothing.
import ./calendar
import ./gaps { Gap, Order }
import ./impact
import ./impact/comparison { Comparison }
import ./lifetimes
import ./names { Name }
import ./protocol { Query }
import ./refusal { Refusal }
import ./state { State }
import ./world { Entry, World, epoch }

// Who is asking. Their open draft is combined with the accepted stories.
pub data Asker { writer: Text, open_draft: Name? }

pub type Answer = line(Text) | rows(List<Text>)

fn Asker.world(self, state: State) -> World { state.world(@writer, @open_draft) }

fn Asker.story_name(self, wanted: Name?) -> Name {
  wanted else @open_draft else fail Refusal.no_draft
}

pub fn answer(state: State, asker: Asker, query: Query) -> Answer {
  match query {
    :stories => :rows(state.accepted_entries()
      .map(entry => { "{entry.name} {entry.story.lines.size} {entry.story.writer}" }))
    :drafts => :rows(state.draft_names(asker.writer).map(name => "{name}"))
    :show(wanted) => {
      name = asker.story_name(wanted)
      story = state.readable_story(asker.writer, name, is_open: asker.open_draft == name)
      :rows(story.lines.map(line => line.citation(name)))
    }
    :when(event) => :line(date_range(asker.world(state).when(event)))
    :dates(wanted) => :rows(story_dates(asker.world(state), asker.story_name(wanted)))
    :all_dates => :rows(all_dates(asker.world(state)))
    :order(first, second) => :line(order(asker.world(state), first, second))
    :alive(scene) => :rows(alive(asker.world(state), scene))
    :constrains => {
      if asker.open_draft is none { fail Refusal.no_draft }
      :rows(constrained(asker.world(state), state.accepted_entries()))
    }
    :mentions(story) => :rows(state.mentions_of(asker.writer, story))
  }
}

fn constrained(combined: World, take accepted: List<Entry>) -> List<Text> {
  event_names = combined.catalog.event_names
  var rows = List<Text>()
  for at, found in impact.narrowings(Comparison.of(combined, accepted)) {
    loss = match found else continue {
      :dates(event) => "dates {event_names[event]}"
      :gap(first, second) => "gap {event_names[first]} {event_names[second]}"
    }

    entry = combined.entries[at]
    rows.push("{entry.name} {entry.story.writer} {loss}")
  }

  rows
}

fn alive(combined: World, scene: Str) -> List<Text> {
  lifetimes.alive_at(combined, scene).map(((name, presence)) => { "{name} {presence.name}" })
}

// ## Dates and orders

fn story_dates(combined: World, story: Name) -> List<Text> {
  at = combined.entries.find_where(entry => entry.name == story) else fail Refusal.no_story(story)
  dates(combined, combined.events_of(at))
}

fn all_dates(combined: World) -> List<Text> {
  dates(combined, List.filled_by(combined.catalog.event_names.size - 1, at => epoch + 1 + at))
}

// The rows are in order of earliest date, and then of name.
fn dates(combined: World, events: [Size]) -> List<Text> {
  since_epoch = combined.dates()
  event_names = combined.catalog.event_names
  events
    .sorted_by(event => (since_epoch[event].least else Int.min_value(), event_names[event][..]))
    .map(event => "{event_names[event]} {date_range(since_epoch[event])}")
}

fn order(combined: World, first: Str, second: Str) -> Text {
  (gap, certain) = combined.compare(first, second)
  if certain is some(only) { return "certain {only.word} {day_range(gap)}" }
  possible = Order.all.filter(it => gap.allows_order(it)).map(it => it.word)
  "uncertain {possible.join(",")} {day_range(gap)}"
}

fn date_range(since_epoch: Gap) -> Text { range(since_epoch, day => calendar.format(day)) }

fn day_range(gap: Gap) -> Text { range(gap, days => "{days}") }

fn range(gap: Gap, format: fn(Int) -> Text) -> Text {
  "{gap.least.map(format) else "open"} {gap.most.map(format) else "open"}"
}
