// Compares the answers with a model that tries every assignment of days. Each event is kept within
// the calendar's first four days, so there are few enough. The model shares no code with the
// server.
import random
import ./statements

const day_count = 4
const event_names = ["a/ada.birth", "a/ada.death", "b/x", "c/cy.birth", "c/cy.death", "d/y"]

// Each story's name, what it declares, and the numbers of those events. The last stays a draft.
const plan: [(Name, Str, Int, Int); 4] = [
  ("a", "character ada", 0, 1),
  ("b", "event x", 2, 2),
  ("c", "character cy", 3, 4),
  ("d", "event y", 5, 5),
]

const characters = [("a/ada", 0, 1), ("c/cy", 3, 4)]

type Fact =
  | declared(text: Text, first: Int, last: Int)
  | between(event: Int, first: Int, last: Int)
  | before(Int, Int)
  | later_by(event: Int, other: Int, least: Int, most: Int)
  | during(event: Int, character: Int)

fn Fact.sentence(self) -> Text {
  match self {
    :declared(text, _, _) => text
    :between(event, first, last) => "{event_names[event]} between {date(first)} and {date(last)}"
    :before(a, b) => "{event_names[a]} before {event_names[b]}"
    :later_by(a, b, least, most) => "{event_names[a]} {least} to {most} days after {event_names[b]}"
    :during(event, character) => "{event_names[event]} during {characters[character].0}"
  }
}

fn Fact.is_true(self, days: [Int]) -> Bool {
  match self {
    :declared(_, first, last) => days[first] <= days[last]
    :between(event, first, last) => first <= days[event] <= last
    :before(a, b) => days[a] < days[b]
    :later_by(a, b, least, most) => least <= days[a] - days[b] <= most
    :during(event, character) =>
      days[characters[character].1] <= days[event] <= days[characters[character].2]
  }
}

fn Fact.events(self) -> List<Int> {
  match self {
    :declared(_, a, b) | :before(a, b) | :later_by(a, b, _, _) => [a, b]
    :between(event, _, _) => [event]
    :during(event, character) => [event, characters[character].1, characters[character].2]
  }
}

fn date(day: Int) -> Text { "0000-01-0{day + 1}" }

fn random_fact(edit rng: random.Rng, last_event: Int) -> Fact {
  (a, b, least) = (rng.between(0, last_event), rng.between(0, last_event), rng.below(2))
  match rng.below(4) {
    0 => :between(a, least, rng.between(least, day_count - 1))
    1 => :before(a, b)
    2 => :later_by(a, b, least, least + rng.below(3))
    else => :during(a, if last_event >= 4 { rng.below(2) } else { 0 })
  }
}

fn every_assignment() -> List<List<Int>> {
  List.filled_by(day_count.pow(event_names.size), code => {
    List.filled_by(event_names.size, event => code / day_count.pow(event) % day_count)
  })
}

// The server's state, and beside it the statements so far, by citation, and the assignments that
// they leave.
type Trial { state: State, facts: Map<Text, Fact>, possible: List<List<Int>> }

// Expects a statement to be refused exactly when no assignment would be left.
fn Trial.say(edit self, story: Name, fact: Fact, all: [List<Int>]) {
  left = @possible.filter(days => fact.is_true(days))
  text = fact.sentence()
  own = @facts.keys().filter(citation => citation.starts_with("{story}#"))
  var known = copy @facts
  if not own.any(citation => citation.cut(' ').1 == text) {
    known["{story}#{own.size + 1} {text}"] = fact
  }

  _ = @state.add("ann", story, statements.parse_all(text, story)) catch refusal {
    :contradiction(citations) = refusal else panic("{refusal.reply()}")
    cited = citations.map(it => known.get(it) else panic("nobody has stated {it}"))
    expect left.is_empty() and not all.any(days => cited.all(it => it.is_true(days)))
    return
  }

  expect not left.is_empty()
  @possible = left
  @facts = known
}

fn Trial.ask(self, request: Str) -> Answer {
  :query(query) = protocol.parse(request, "d") else panic("it isn't a query")
  answer(@state, Asker { writer: "ann", open_draft: "d" }, query)
}

fn ends(values: [Int]) -> (Int, Int) {
  sorted = values.sorted()
  (sorted[0], sorted[sorted.size - 1])
}

fn Trial.check_event(self, event: Int) {
  (earliest, latest) = ends(@possible.map(days => days[event]))
  expect @ask("WHEN {event_names[event]}") == :line("{date(earliest)} {date(latest)}")

  var alive = List<Text>()
  for (name, birth, death) in characters {
    count = @possible.count(days => days[birth] <= days[event] <= days[death])
    if count > 0 {
      alive.push(if count == @possible.size { "{name} certainly" } else { "{name} possibly" })
    }
  }

  expect @ask("ALIVE {event_names[event]}") == :rows(alive)

  for other in 0..event_names.size {
    differences = @possible.map(days => days[other] - days[event])
    (least, most) = ends(differences)
    orders = [(1, "before"), (0, "same-day"), (-1, "after")]
      .filter(((sign, _)) => differences.any(it => it.sign() == sign))
      .map(((_, word)) => word)
    verdict = if orders.size == 1 { "certain" } else { "uncertain" }
    expect @ask("ORDER {event_names[event]} {event_names[other]}")
      == :line("{verdict} {orders.join(",")} {least} {most}")
  }
}

fn datings(possible: [List<Int>], events: [Int]) -> Set<List<Int>> {
  Set.of(possible.map(days => events.map(event => days[event])))
}

fn check_random_world(seed: Int, all: [List<Int>]) {
  var rng = random.new(seed), trial = Trial { state: State(), facts: Map(), possible: copy all }
  var accepted = copy all, mentions = List<List<Int>>()
  for (story, declaration, first, last) in plan {
    _ = trial.state.open("ann", story)
    var facts: List<Fact> = [:declared(declaration, first, last)]
    for event in first..=last { facts.push(:between(event, 0, day_count - 1)) }
    for _ in 0..rng.below(4) { facts.push(random_fact(edit rng, last)) }

    var mentioned = Set<Int>()
    for fact in facts {
      trial.say(story, fact, all)
      draft = trial.state.readable_story("ann", story, is_open: true)
      if draft.lines.any(line => line.text == fact.sentence()) { mentioned.extend(fact.events()) }
    }

    if story == "d" { break }
    _ = trial.state.submit("ann", story)
    accepted = trial.possible
    mentions.push(mentioned.keys())
  }

  for event in 0..event_names.size { trial.check_event(event) }

  :rows(constrained) = trial.ask("CONSTRAINS") else panic("it isn't a list")
  for at, events in mentions {
    expect constrained.any(row => row.starts_with("{plan[at].0} ann "))
      == (datings(trial.possible, events) != datings(accepted, events))
  }
}

test "every refusal and answer agrees with trying every assignment" {
  set_time_limit(120s)
  all = every_assignment()
  for seed in 0..300 { check_random_world(seed, all) }
}
