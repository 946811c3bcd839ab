// A plain model of the server, written from README.md and NOTES.md. It makes up each writer's next
// request, sends it and judges the reply. scenes/random_sessions.tests runs it against the real
// server.
import random
import ./facts { Bound, Distances, Fact, is_possible, pick }

data Line { story: Text, number: Int, fact: Fact }

fn Line.citation(self) -> Text { "{@story}#{@number} {@fact.text}" }

data Tale { writer: Text, lines: List<Line> = [], last_number: Int = 0 }

// `seen` has the kinds of reply that have come up, so that a test can tell what it has covered.
pub type Model {
  rng: random.Rng,
  stories: Map<Text, Tale> = Map(),  // the accepted ones
  drafts: Map<Text, Tale> = Map(),  // including revisions
  open_drafts: Map<Text, Text> = Map(),  // by writer
  slipped: Set<Text> = Set(),  // the drafts with a refused change since they were last opened
  pub readonly seen: Set<Text> = Set(),
}

pub fn Model.new(seed: Int) -> Model { Model { rng: random.new(seed) } }

pub fn Model.restart(edit self) { @open_drafts.clear() }

// The names of the accepted stories, in order.
fn Model.accepted(self) -> List<Text> { @stories.keys().sorted() }

// The statements of every other accepted story.
fn Model.lines_without(self, story: Str) -> List<Line> {
  @accepted().filter(name => name != story).flat_map(name => @stories[name].lines)
}

// The accepted statements, and those of the draft if one is named, in place of any that it revises.
fn Model.lines_with(self, draft: Str?) -> List<Line> {
  name = draft else return @accepted().flat_map(it => @stories[it].lines)
  @lines_without(name) + @drafts[name].lines
}

fn users_of(events: [Text], lines: [Line]) -> List<Line> {
  lines.filter(line => line.fact.events().any(event => events.has(event)))
}

fn cites_one_of(reply: Str, word: Str, lines: [Line]) -> Bool {
  reply.starts_with("ERR {word} ") and lines.any(line => reply.ends_with(" {line.citation()}"))
}

fn bounds_of(lines: [Line]) -> List<Bound> { lines.flat_map(line => line.fact.bounds) }

fn declared_in(lines: [Line]) -> List<Text> { lines.flat_map(line => line.fact.declared) }

fn mentioned_in(lines: [Line]) -> List<Text> {
  Set.of(lines.flat_map(line => line.fact.events())).keys()
}

fn listing(rows: [Text]) -> Text { "ROWS {rows.size} END\n{rows.join("\n")}".trim_end() }

// `send` takes a request to the writer's connection, and returns the reply.
pub fn Model.take_turn(edit self, writer: Str, send: fn(Str) -> Text) {
  luck = @rng.below(120)
  draft = @open_drafts.get(writer).map(name => "{name}")
  if luck < 35 { return @ask(writer, draft, send) }
  if luck >= 116 { return @withdraw(writer, send) }
  if luck >= 112 or (draft is none and luck >= 85) { return @revise(writer, send) }
  name = draft else return @open(writer, send)
  match luck {
    35..=79 => @state(name, send)
    80..=85 | 100..=111 => @retract(name, send)
    86..=93 => @submit(writer, name, send)
    94..=98 => @open(writer, send)
    else => @discard(writer, name, send)
  }
}

// Every citation has to be one of these lines, by story, number and words.
fn Model.check_conflict(edit self, kind: Str, reply: Str, lines: [Line]) {
  rows = reply.lines()
  cited = lines.filter(line => rows.has(line.citation()))
  expect rows[0] == "CONFLICT {cited.size}" and rows.size == cited.size + 1
  expect not is_possible(bounds_of(cited))
  @seen.add("{kind} conflicts")
}

// If the draft would leave a mention with no declaration, judges the reply and returns true.
// `added` has the lines that are being stated.
fn Model.check_lack(edit self, kind: Str, reply: Str, name: Str, added: [Line] = []) -> Bool {
  lines = @lines_with(name) + added
  lacking = mentioned_in(lines).filter(event => not declared_in(lines).has(event))
  for (word, suspects) in [("in-use", @lines_without(name)), ("missing", @drafts[name].lines)] {
    users = users_of(lacking, suspects)
    if users.is_empty() { continue }
    expect cites_one_of(reply, word, users)
    @seen.add("{kind} gets {word}")
    return true
  }

  false
}

// Now and then it's an event of any story at all, which the writer may not be able to see. It's
// often one that a revision has dropped, if there is one.
fn Model.random_event(edit self, visible: [Text]) -> Text {
  dropped = visible.filter(event => {
    @drafts.get(event.cut('/').0) is some(draft) and not declared_in(draft.lines).has(event)
  })

  if not dropped.is_empty() and @rng.below(2) == 0 { return pick(edit @rng, dropped) }
  if @rng.below(25) > 0 { return pick(edit @rng, visible) }
  tales = @stories.values() + @drafts.values()
  pick(edit @rng, visible + tales.flat_map(tale => declared_in(tale.lines)))
}

// ## Changes

fn Model.open(edit self, writer: Str, send: fn(Str) -> Text) {
  name = "s{@rng.below(8)}"
  reply = send("OPEN {name}")
  _ = @open_drafts.swap_remove(writer)
  match @drafts.get(name) {
    some(tale) if tale.writer == writer => expect reply == "OK resumed"
    _ if @stories.has(name) => {
      expect reply == "ERR accepted {name} has been accepted, and only its writer can REVISE it"
      return
    }
    some(_) => {
      expect reply == "ERR taken another story or draft is called {name}"
      return
    }
    none => {
      expect reply == "OK new"
      @drafts[name] = Tale { writer }
    }
  }

  @open_drafts[writer] = name
  _ = @slipped.swap_remove(name)
}

// It's usually an accepted story's.
fn Model.random_name(edit self) -> Text { pick(edit @rng, @accepted() + ["s{@rng.below(8)}"]) }

// Returns the writer's accepted story, or else judges the refusal.
fn Model.own_story(self, writer: Str, name: Str, reply: Str) -> Tale? {
  match @stories.get(name) {
    none => expect reply.starts_with("ERR missing ")
    some(tale) if tale.writer != writer => expect reply.starts_with("ERR not-yours ")
    some(tale) => return copy tale
  }

  none
}

fn Model.revise(edit self, writer: Str, send: fn(Str) -> Text) {
  name = @random_name()
  reply = send("REVISE {name}")
  _ = @open_drafts.swap_remove(writer)
  tale = @own_story(writer, name, reply) else return
  expect reply == if @drafts.has(name) { "OK resumed" } else { "OK new" }
  _ = @drafts.get_or_insert(name, tale)
  @open_drafts[writer] = name
  _ = @slipped.swap_remove(name)
}

fn Model.withdraw(edit self, writer: Str, send: fn(Str) -> Text) {
  name = @random_name()
  is_leaned_on = send("MENTIONS {name}").lines()[1..].any(row => row.words().get(1) == "accepted")
  is_plain = @rng.below(4) > 0
  reply = send(if is_plain { "WITHDRAW {name}" } else { "WITHDRAW {name} anyway" })
  if reply != "OK withdrawn" and @open_drafts.get(writer) is some(open) { @slipped.add(open) }
  tale = @own_story(writer, name, reply) else return
  expect is_leaned_on == reply.starts_with("ERR in-use ")
  users = users_of(declared_in(tale.lines), @lines_without(name))
  if not users.is_empty() {
    expect cites_one_of(reply, "in-use", users)
    @seen.add("WITHDRAW gets in-use")
    return
  }

  kept = (@drafts.get(name) else tale).lines.map(line => line.number)
  retracted = tale.lines.filter(line => not kept.has(line.number))
  if retracted.min_by(line => line.number) is some(lowest) {
    @seen.add(if is_plain { "WITHDRAW gets incomplete" } else { "WITHDRAW anyway loses a line" })
    if is_plain {
      expect cites_one_of(reply, "incomplete", [lowest])
      expect reply.contains("WITHDRAW {name} anyway")
      return
    }
  }

  expect reply == "OK withdrawn"
  @seen.add(if @drafts.has(name) { "WITHDRAW leaves a revision" } else { "WITHDRAW makes a draft" })
  _ = @drafts.get_or_insert(name, tale)
  _ = @stories.swap_remove(name)
}

fn Model.state(edit self, name: Str, send: fn(Str) -> Text) {
  var draft = copy @drafts[name], texts = List<Text>(), numbers = List<Text>()
  for _ in 0..=@rng.below(2) {
    visible = declared_in(@lines_without(name) + draft.lines)
    var fact = facts.random_declaration(edit @rng, name)
    if not visible.is_empty() and @rng.below(4) > 0 {
      subject = @random_event(visible)
      fact = facts.random_fact(edit @rng, subject, visible)
    }

    // A name in the draft may be written with or without its story.
    if @rng.below(2) == 0 { fact.text = fact.text.replace("{name}/", "") }
    texts.push(fact.text)
    same = draft.lines.find_where(it => it.fact.text == fact.text)
    if same is none {
      if draft.lines.any(it => Fact { ..it.fact, text: fact.text } == fact) {
        @seen.add("STATE rewords")
      }

      draft.last_number += 1
      draft.lines.push(Line { story: name, number: draft.last_number, fact })
    }

    numbers.push("{draft.lines[same else draft.lines.size - 1].number}")
  }

  reply = send("STATE {texts.join("; ")}")
  lines = @lines_without(name) + draft.lines
  declared = declared_in(lines)
  if @check_lack("STATE", reply, name, draft.lines[@drafts[name].lines.size..]) {
    @slipped.add(name)
  } else if mentioned_in(draft.lines).first_where(event => not declared.has(event))
      is some(hidden) {
    expect reply == "ERR missing there is no event {hidden}"
    @seen.add("STATE names a hidden event")
    @slipped.add(name)
  } else if is_possible(bounds_of(lines)) {
    expect reply == "OK {numbers.join(" ")}"
    @drafts[name] = draft
  } else {
    @check_conflict("STATE", reply, lines)
    @slipped.add(name)
  }
}

fn Model.retract(edit self, name: Str, send: fn(Str) -> Text) {
  lines = copy @drafts[name].lines
  var number = 1 + @rng.below(@drafts[name].last_number + 1)
  declarations = lines.filter(line => not line.fact.declared.is_empty())
  if @stories.has(name) and not declarations.is_empty() and @rng.below(2) == 0 {
    number = pick(edit @rng, declarations).number
  }

  reply = send("RETRACT {number}")
  at = lines.find_where(line => line.number == number) else {
    expect reply == "ERR missing the draft has no statement {number}"
    @slipped.add(name)
    return
  }

  others = users_of(lines[at].fact.declared, @lines_without(name))
  if not others.is_empty() {
    expect cites_one_of(reply, "in-use", others)
    @seen.add("RETRACT gets in-use")
    @slipped.add(name)
    return
  }

  user = lines.first_where(line => {
    line.number != number and line.fact.events().any(event => lines[at].fact.declared.has(event))
  })

  if user is some(line) {
    expect reply == "ERR in-use it is needed by {line.citation()}"
    @slipped.add(name)
    return
  }

  expect reply == "OK"
  was_overtaken = not is_possible(bounds_of(@lines_with(name)))
  _ = @drafts[name].lines.remove(at)
  if was_overtaken and is_possible(bounds_of(@lines_with(name))) {
    @seen.add("RETRACT mends a draft")
  }
}

fn Model.submit(edit self, writer: Str, name: Str, send: fn(Str) -> Text) {
  var reply = send("SUBMIT")
  if @slipped.has(name) {
    expect reply.starts_with("ERR incomplete ")
    @seen.add("SUBMIT follows a slip")
    reply = send("SUBMIT anyway")
  }

  lines = @lines_with(name)
  if @drafts[name].lines.is_empty() {
    expect reply == "ERR empty the draft has no statements"
  } else if @check_lack("SUBMIT", reply, name) {
    return
  } else if is_possible(bounds_of(lines)) {
    expect reply == if @stories.has(name) { "OK revised" } else { "OK accepted" }
    @seen.add(reply)
    @stories[name] = @drafts[name]
    _ = @drafts.swap_remove(name)
    _ = @open_drafts.swap_remove(writer)
  } else {
    @check_conflict("SUBMIT", reply, lines)
  }
}

fn Model.discard(edit self, writer: Str, name: Str, send: fn(Str) -> Text) {
  var reply = send("DISCARD")
  if @slipped.has(name) {
    expect reply.starts_with("ERR incomplete ")
    expect send("SHOW") == listing(@drafts[name].lines.map(line => line.citation()))
    @seen.add("DISCARD follows a slip")
    reply = send("DISCARD anyway")
  }

  expect reply == "OK"
  _ = @drafts.swap_remove(name)
  _ = @open_drafts.swap_remove(writer)
}

// ## Questions

fn Model.ask(edit self, writer: Str, draft: Str?, send: fn(Str) -> Text) {
  @check_lists(writer, draft, send)
  for number in 0..8 { @check_mentions(writer, "s{number}", send) }
  lines = @lines_with(draft)
  (events, bounds) = (declared_in(lines), bounds_of(lines))
  if events.is_empty() { return }

  (a, b) = (pick(edit @rng, events), pick(edit @rng, events))
  questions = ["WHEN {a}", "ORDER {a} {b}", "ALIVE {a}", "DATES", "DATES *", "CONSTRAINS"]
  if draft is some(name) and mentioned_in(lines).any(event => not events.has(event)) {
    for request in questions { expect @check_lack("a question", send(request), name) }
    return
  }

  distances = Distances.of(bounds) else {
    for request in questions { @check_conflict("a question", send(request), lines) }
    return
  }

  when = dates_of(a, distances)
  expect send("WHEN {a}") == "OK {when}"
  @seen.add(
    "dates {when.words().map(end => if end == "open" { "open" } else { "fixed" }).join(" ")}"
  )
  expect send("DATES *") == table_of(events, distances)
  for name in @accepted() {
    own = lines.filter(line => line.story == name)
    expect send("DATES {name}") == table_of(mentioned_in(own), distances)
  }

  @check_order(a, b, bounds, distances, send)
  @check_alive(a, events, bounds, send)
  if draft is some(name) {
    expect send("DATES") == table_of(mentioned_in(@drafts[name].lines), distances)
    @check_constrains(name, distances, send)
  }
}

fn Model.check_lists(edit self, writer: Str, draft: Str?, send: fn(Str) -> Text) {
  stories = @accepted().map(name => "{name} {@stories[name].lines.size} {@stories[name].writer}")
  expect send("STORIES") == listing(stories)
  drafts = @drafts.keys().filter(name => @drafts[name].writer == writer)
  expect send("DRAFTS") == listing(drafts.sorted())

  name = "s{@rng.below(8)}"
  expect send("SHOW {name}")
    == if @stories.has(name) and draft != name {
      listing(@stories[name].lines.map(line => line.citation()))
    } else if drafts.has(name) {
      listing(@drafts[name].lines.map(line => line.citation()))
    } else {
      "ERR missing there is no story {name}"
    }
}

fn Model.check_mentions(edit self, writer: Str, story: Str, send: fn(Str) -> Text) {
  reply = send("MENTIONS {story}")
  if not @stories.has(story) {
    expect reply == "ERR missing there is no accepted story {story}"
    return
  }

  var rows = List<Text>(), seen = Set<Text>()
  for name in Set.of(@stories.keys() + @drafts.keys()).keys().sorted() {
    if name == story { continue }
    for (stage, tales) in [("accepted", @stories), ("draft", @drafts)] {
      tale = tales.get(name) else continue
      for line in tale.lines.sorted_by(it => it.number) {
        events = line.fact.events().filter(event => event.starts_with("{story}/"))
        if events.is_empty() { continue }
        if stage == "draft" and tale.writer != writer {
          seen.add("MENTIONS hides a draft")
          continue
        }

        rows.push("{tale.writer} {stage} {line.citation()}")
        is_revision = stage == "draft" and @stories.has(name)
        seen.add("MENTIONS lists {if is_revision { "revision" } else { stage }} rows")
        if events.any(event => not declared_in(@stories[story].lines).has(event)) {
          seen.add("MENTIONS lists what's gone")
        }
      }
    }
  }

  expect reply == listing(rows)
  @seen.add_all(seen)
}

fn date(day: Int?) -> Text {
  known = day else return "open"
  year = known.floor_div(365)
  var left = known - year * 365, month = 1
  for days in [31, 28, 31, 30, 31, 30, 31, 31, 30, 31, 30] {
    if left < days { break }
    (left, month) = (left - days, month + 1)
  }

  "{if year < 0 { "-" } else { "" }}{year.abs().zero_pad(4)}-{month.zero_pad(2)}-{(left + 1).zero_pad(2)}"
}

fn dates_of(event: Str, distances: Distances) -> Text {
  (earliest, latest) = distances.between("epoch", event)
  "{date(earliest)} {date(latest)}"
}

fn table_of(events: [Text], distances: Distances) -> Text {
  by_date =
    events.sorted().sorted_by(event => distances.between("epoch", event).0 else Int.min_value())
  listing(by_date.map(event => "{event} {dates_of(event, distances)}"))
}

fn Model.check_order(
  edit self,
  a: Str,
  b: Str,
  bounds: [Bound],
  distances: Distances,
  send: fn(Str) -> Text,
) {
  orders = [
    ("before", Bound { earlier: a, later: b, least: 1 }),
    ("same-day", Bound { earlier: a, later: b, least: 0, most: 0 }),
    ("after", Bound { earlier: b, later: a, least: 1 }),
  ]
    .filter(((_, order)) => is_possible(bounds + [order]))
    .map(((word, _)) => word)

  verdict = "{if orders.size == 1 { "certain" } else { "uncertain" }} {orders.join(",")}"
  (least, most) = distances.between(a, b)
  range = [least, most].map(end => end.map(days => "{days}") else "open").join(" ")
  expect send("ORDER {a} {b}") == "OK {verdict} {range}"
  @seen.add(verdict)
}

fn Model.check_alive(
  edit self,
  scene: Str,
  events: [Text],
  bounds: [Bound],
  send: fn(Str) -> Text,
) {
  var rows = List<Text>()
  for birth in events.sorted() {
    name = birth.strip_suffix(".birth") else continue
    death = "{name}.death"
    alive = [
      Bound { earlier: birth, later: scene, least: 0 },
      Bound { earlier: scene, later: death, least: 0 },
    ]
    if not is_possible(bounds + alive) {
      @seen.add("not alive")
      continue
    }

    absences = [
      Bound { earlier: scene, later: birth, least: 1 },
      Bound { earlier: death, later: scene, least: 1 },
    ]
    word = if absences.any(it => is_possible(bounds + [it])) { "possibly" } else { "certainly" }
    rows.push("{name} {word}")
    @seen.add("{word} alive")
  }

  expect send("ALIVE {scene}") == listing(rows)
}

// Whether the first range has a value that the second doesn't. No number here comes near a million.
fn loses_a_value(before: (Int?, Int?), after: (Int?, Int?)) -> Bool {
  far = 1_000_000
  (before.0 else -far) < (after.0 else -far) or (before.1 else far) > (after.1 else far)
}

// Each row may give any example that really loses a value.
fn Model.check_constrains(edit self, draft: Str, drafted: Distances, send: fn(Str) -> Text) {
  accepted = Distances.of(bounds_of(@lines_with(none))) else panic("the accepted stories agree")
  reply = send("CONSTRAINS")
  var rows = List<Text>()
  for name in @accepted().filter(it => it != draft) {
    events = mentioned_in(@stories[name].lines)
    var losses = List<Text>()
    for b in events {
      for a in events + ["epoch"] {
        (before, after) = (accepted.between(a, b), drafted.between(a, b))
        if before == after { continue }
        if not loses_a_value(before, after) {
          @seen.add("a revision loosens")
          continue
        }

        losses.push(if a == "epoch" { "dates {b}" } else { "gap {a} {b}" })
      }
    }

    if losses.is_empty() {
      @seen.add("constrains nothing")
      continue
    }

    prefix = "{name} {@stories[name].writer}"
    loss = losses.first_where(it => reply.lines().has("{prefix} {it}")) else losses[0]
    rows.push("{prefix} {loss}")
    @seen.add("constrains {loss.cut(' ').0}")
    if @stories.has(draft) { @seen.add("a revision constrains") }
  }

  expect reply == listing(rows)
}
