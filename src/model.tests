// A plain model of the server, written from README.md and NOTES.md. It makes up each writer's next
// request, sends it and judges the reply. main.tests runs it against the real server.
import random
import ./facts { Bound, Distances, Fact, is_possible, pick }

data Line { story: Text, number: Int, fact: Fact }

fn Line.citation(self) -> Text { "{@story}#{@number} {@fact.text}" }

data Tale { writer: Text, is_accepted: Bool = false, lines: List<Line> = [], last_number: Int = 0 }

// `seen` has the kinds of reply that have come up, so that a test can tell what it has covered.
pub type Model {
  rng: random.Rng,
  tales: Map<Text, Tale> = Map(),
  open_drafts: Map<Text, Text> = Map(),  // by writer
  slipped: Set<Text> = Set(),  // the drafts with a refused change since they were last opened
  pub readonly seen: Set<Text> = Set(),
}

pub fn Model.new(seed: Int) -> Model { Model { rng: random.new(seed) } }

pub fn Model.restart(edit self) { @open_drafts.clear() }

// The names of the accepted stories, in order.
fn Model.accepted(self) -> List<Text> {
  @tales.filter_map((name, tale) => if tale.is_accepted { some(name) } else { none }).sorted()
}

// The accepted statements, and those of the draft if one is named.
fn Model.lines_with(self, draft: Str?) -> List<Line> {
  accepted = @accepted().flat_map(name => @tales[name].lines)
  if draft is some(name) { accepted + @tales[name].lines } else { accepted }
}

fn bounds_of(lines: [Line]) -> List<Bound> { lines.flat_map(line => line.fact.bounds) }

fn declared_in(lines: [Line]) -> List<Text> { lines.flat_map(line => line.fact.declared) }

fn mentioned_in(lines: [Line]) -> List<Text> {
  Set.of(lines.flat_map(line => line.fact.events())).keys()
}

fn listing(rows: [Text]) -> Text { "ROWS {rows.size} END\n{rows.join("\n")}".trim_end() }

// `send` takes a request to the writer's connection, and returns the reply.
pub fn Model.take_turn(edit self, writer: Str, send: fn(Str) -> Text) {
  luck = @rng.below(100)
  draft = @open_drafts.get(writer).map(name => "{name}")
  if luck < 35 { return @ask(writer, draft, send) }
  name = draft else return @open(writer, send)
  match luck {
    35..=79 => @state(name, send)
    80..=85 => @retract(name, send)
    86..=93 => @submit(writer, name, send)
    94..=98 => @open(writer, send)
    else => {
      expect send("DISCARD") == "OK"
      _ = @tales.swap_remove(name)
      _ = @open_drafts.swap_remove(writer)
    }
  }
}

// Every citation has to be one of these lines, by story, number and words.
fn Model.check_conflict(edit self, kind: Str, reply: Str, lines: [Line]) {
  rows = reply.lines()
  cited = lines.filter(line => rows.has(line.citation()))
  expect rows[0] == "CONFLICT {cited.size}" and rows.size == cited.size + 1
  expect not is_possible(bounds_of(cited))
  @seen.add("{kind} conflicts")
}

// Now and then it's an event of any story at all, which the writer may not be able to see.
fn Model.random_event(edit self, visible: [Text]) -> Text {
  if @rng.below(25) > 0 { return pick(edit @rng, visible) }
  pick(edit @rng, visible + @tales.values().flat_map(tale => declared_in(tale.lines)))
}

// ## Changes

fn Model.open(edit self, writer: Str, send: fn(Str) -> Text) {
  name = "s{@rng.below(8)}"
  reply = send("OPEN {name}")
  _ = @open_drafts.swap_remove(writer)
  match @tales.get(name) {
    none => {
      expect reply == "OK new"
      @tales[name] = Tale { writer }
    }
    some(tale) if tale.is_accepted => {
      expect reply == "ERR accepted {name} has been accepted, and only its writer can REVISE it"
      return
    }
    some(tale) if tale.writer != writer => {
      expect reply == "ERR taken another story or draft is called {name}"
      return
    }
    some(_) => expect reply == "OK resumed"
  }

  @open_drafts[writer] = name
  _ = @slipped.swap_remove(name)
}

fn Model.state(edit self, name: Str, send: fn(Str) -> Text) {
  var draft = copy @tales[name], texts = List<Text>(), numbers = List<Text>()
  for _ in 0..=@rng.below(2) {
    visible = declared_in(@lines_with(none) + draft.lines)
    var fact = facts.random_declaration(edit @rng, name)
    if not visible.is_empty() and @rng.below(4) > 0 {
      subject = @random_event(visible)
      fact = facts.random_fact(edit @rng, subject, visible)
    }

    // A name in the draft may be written with or without its story.
    if @rng.below(2) == 0 { fact.text = fact.text.replace("{name}/", "") }
    texts.push(fact.text)
    same = draft.lines.find_where(
      it => it.fact.bounds == fact.bounds and it.fact.declared == fact.declared
    )
    if same is none {
      draft.last_number += 1
      draft.lines.push(Line { story: name, number: draft.last_number, fact })
    }

    numbers.push("{draft.lines[same else draft.lines.size - 1].number}")
  }

  reply = send("STATE {texts.join("; ")}")
  lines = @lines_with(none) + draft.lines
  declared = declared_in(lines)
  if mentioned_in(draft.lines).first_where(event => not declared.has(event)) is some(hidden) {
    expect reply == "ERR missing there is no event {hidden}"
    @seen.add("STATE names a hidden event")
    @slipped.add(name)
  } else if is_possible(bounds_of(lines)) {
    expect reply == "OK {numbers.join(" ")}"
    @tales[name] = draft
  } else {
    @check_conflict("STATE", reply, lines)
    @slipped.add(name)
  }
}

fn Model.retract(edit self, name: Str, send: fn(Str) -> Text) {
  lines = copy @tales[name].lines
  number = 1 + @rng.below(@tales[name].last_number + 1)
  reply = send("RETRACT {number}")
  at = lines.find_where(line => line.number == number) else {
    expect reply == "ERR missing the draft has no statement {number}"
    @slipped.add(name)
    return
  }

  user = lines.first_where(line => {
    line.number != number and line.fact.events().any(event => lines[at].fact.declared.has(event))
  })

  if user is some(line) {
    expect reply == "ERR in-use it is needed by {line.citation()}"
    @slipped.add(name)
    return
  }

  expect reply == "OK"
  was_overtaken = not is_possible(bounds_of(@lines_with(name)))
  _ = @tales[name].lines.remove(at)
  if was_overtaken and is_possible(bounds_of(@lines_with(name))) {
    @seen.add("RETRACT mends a draft")
  }
}

fn Model.submit(edit self, writer: Str, name: Str, send: fn(Str) -> Text) {
  var reply = send("SUBMIT")
  if @slipped.has(name) {
    expect reply.starts_with("ERR incomplete ")
    @seen.add("SUBMIT follows a slip")
    reply = send("SUBMIT anyway")
  }

  lines = @lines_with(name)
  if @tales[name].lines.is_empty() {
    expect reply == "ERR empty the draft has no statements"
  } else if is_possible(bounds_of(lines)) {
    expect reply == "OK accepted"
    @tales[name].is_accepted = true
    _ = @open_drafts.swap_remove(writer)
  } else {
    @check_conflict("SUBMIT", reply, lines)
  }
}

// ## Questions

fn Model.ask(edit self, writer: Str, draft: Str?, send: fn(Str) -> Text) {
  @check_lists(writer, send)
  lines = @lines_with(draft)
  (events, bounds) = (declared_in(lines), bounds_of(lines))
  if events.is_empty() { return }

  (a, b) = (pick(edit @rng, events), pick(edit @rng, events))
  distances = Distances.of(bounds) else {
    for request in ["WHEN {a}", "ORDER {a} {b}", "ALIVE {a}", "DATES", "DATES *", "CONSTRAINS"] {
      @check_conflict("a question", send(request), lines)
    }

    return
  }

  when = dates_of(a, distances)
  expect send("WHEN {a}") == "OK {when}"
  @seen.add(
    "dates {when.words().map(end => if end == "open" { "open" } else { "fixed" }).join(" ")}"
  )
  expect send("DATES *") == table_of(events, distances)
  for name in @accepted() {
    expect send("DATES {name}") == table_of(mentioned_in(@tales[name].lines), distances)
  }

  @check_order(a, b, bounds, distances, send)
  @check_alive(a, events, bounds, send)
  if draft is some(name) {
    expect send("DATES") == table_of(mentioned_in(@tales[name].lines), distances)
    @check_constrains(distances, send)
  }
}

fn Model.check_lists(edit self, writer: Str, send: fn(Str) -> Text) {
  stories = @accepted().map(name => "{name} {@tales[name].lines.size} {@tales[name].writer}")
  expect send("STORIES") == listing(stories)
  drafts =
    @tales.keys().filter(name => not @tales[name].is_accepted and @tales[name].writer == writer)
  expect send("DRAFTS") == listing(drafts.sorted())

  name = "s{@rng.below(8)}"
  expect send("SHOW {name}")
    == if drafts.has(name) or @accepted().has(name) {
      listing(@tales[name].lines.map(line => line.citation()))
    } else {
      "ERR missing there is no story {name}"
    }
}

fn date(day: Int?) -> Text {
  known = day else return "open"
  year = known.floor_div(365)
  var left = known - year * 365, month = 1
  for days in [31, 28, 31, 30, 31, 30, 31, 31, 30, 31, 30] {
    if left < days { break }
    (left, month) = (left - days, month + 1)
  }

  "{if year < 0 { "-" } else { "" }}{year.abs().zero_pad(4)}-{month.zero_pad(2)}-{(left + 1).zero_pad(2)}"
}

fn dates_of(event: Str, distances: Distances) -> Text {
  (earliest, latest) = distances.between("epoch", event)
  "{date(earliest)} {date(latest)}"
}

fn table_of(events: [Text], distances: Distances) -> Text {
  by_date =
    events.sorted().sorted_by(event => distances.between("epoch", event).0 else Int.min_value())
  listing(by_date.map(event => "{event} {dates_of(event, distances)}"))
}

fn Model.check_order(
  edit self,
  a: Str,
  b: Str,
  bounds: [Bound],
  distances: Distances,
  send: fn(Str) -> Text,
) {
  orders = [
    ("before", Bound { earlier: a, later: b, least: 1 }),
    ("same-day", Bound { earlier: a, later: b, least: 0, most: 0 }),
    ("after", Bound { earlier: b, later: a, least: 1 }),
  ]
    .filter(((_, order)) => is_possible(bounds + [order]))
    .map(((word, _)) => word)

  verdict = "{if orders.size == 1 { "certain" } else { "uncertain" }} {orders.join(",")}"
  (least, most) = distances.between(a, b)
  range = [least, most].map(end => end.map(days => "{days}") else "open").join(" ")
  expect send("ORDER {a} {b}") == "OK {verdict} {range}"
  @seen.add(verdict)
}

fn Model.check_alive(
  edit self,
  scene: Str,
  events: [Text],
  bounds: [Bound],
  send: fn(Str) -> Text,
) {
  var rows = List<Text>()
  for birth in events.sorted() {
    name = birth.strip_suffix(".birth") else continue
    death = "{name}.death"
    alive = [
      Bound { earlier: birth, later: scene, least: 0 },
      Bound { earlier: scene, later: death, least: 0 },
    ]
    if not is_possible(bounds + alive) {
      @seen.add("not alive")
      continue
    }

    absences = [
      Bound { earlier: scene, later: birth, least: 1 },
      Bound { earlier: death, later: scene, least: 1 },
    ]
    word = if absences.any(it => is_possible(bounds + [it])) { "possibly" } else { "certainly" }
    rows.push("{name} {word}")
    @seen.add("{word} alive")
  }

  expect send("ALIVE {scene}") == listing(rows)
}

// Each row may give any example that really narrows.
fn Model.check_constrains(edit self, drafted: Distances, send: fn(Str) -> Text) {
  accepted = Distances.of(bounds_of(@lines_with(none))) else panic("the accepted stories agree")
  reply = send("CONSTRAINS")
  var rows = List<Text>()
  for name in @accepted() {
    events = mentioned_in(@tales[name].lines)
    var losses = List<Text>()
    for b in events {
      for a in events + ["epoch"] {
        if drafted.between(a, b) == accepted.between(a, b) { continue }
        losses.push(if a == "epoch" { "dates {b}" } else { "gap {a} {b}" })
      }
    }

    if losses.is_empty() {
      @seen.add("constrains nothing")
      continue
    }

    prefix = "{name} {@tales[name].writer}"
    loss = losses.first_where(it => reply.lines().has("{prefix} {it}")) else losses[0]
    rows.push("{prefix} {loss}")
    @seen.add("constrains {loss.cut(' ').0}")
  }

  expect reply == listing(rows)
}
