// Answers the requests that change nothing.
import ./names { Name }
import ./protocol { Query }
import ./refusal { Refusal }
import ./state { State }

// Who is asking. Their open draft is combined with the accepted stories.
pub data Asker { writer: Text, open_draft: Name? }

pub type Answer = line(Text) | rows(List<Text>)

pub fn answer(state: State, asker: Asker, query: Query) -> Answer {
  match query {
    :stories => :rows(state.accepted_entries()
      .map(entry => { "{entry.name} {entry.story.lines.size} {entry.story.writer}" }))
    :drafts => :rows(state.draft_names(asker.writer).map(name => "{name}"))
    :show(wanted) => {
      name = wanted else asker.open_draft else fail Refusal.no_draft
      :rows(state.readable_story(asker.writer, name).lines.map(line => line.citation(name)))
    }
  }
}
