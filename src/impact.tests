import random
import ./gaps { Gap }
import ./names { Name }
import ./samples { story }
import ./world { Entry, World }

// The last story is the draft, or a revision of one before it. Returns what each of the others
// loses.
fn losses(stories: [(Name, Str)]) -> List<Text> {
  entries = stories.map(((name, text)) => Entry { name, story: story(name, text) })
  (accepted, draft) = (entries[..entries.size - 1], entries[entries.size - 1])
  others = accepted.filter(entry => entry.name != draft.name)
  combined = World.of(others + [draft])
  event_names = combined.catalog.event_names
  narrowings(Comparison.of(combined, copy accepted)).map(found => match found {
    some(:dates(event)) => "dates {event_names[event]}"
    some(:gap(first, second)) => "gap {event_names[first]} {event_names[second]}"
    none => "nothing"
  })
}

test "a draft that only follows a story, or repeats what it implies, doesn't constrain it" {
  draft = each("event c; c after a/y; c before 2300", "a/x before a/y", "a/y after 2241")
  expect losses([("a", "event x; event y; x in 2241; y 1 to 2 years after x"), ("d", draft)])
    == ["nothing"]
}

test "narrower dates spread to the stories that depend on them, and to no others" {
  expect losses([
    ("a", "event x; x between 2240 and 2250"),
    ("b", "event y; y 1 year after a/x"),
    ("c", "event z; z in 2245"),
    ("d", "event scene; scene before a/x; scene after 2245"),
  ]) == ["dates a/x", "dates a/x", "nothing"]
}

test "a story with no dates is constrained when its events are put in order" {
  expect losses([("a", "event x; event y"), ("d", "a/x before a/y")]) == ["gap a/x a/y"]
}

test "a gap can narrow through stories that lose nothing themselves" {
  expect losses([
    ("a", "event x; event y"),
    ("b", "event p; p after a/x"),
    ("c", "event q; q before a/y"),
    ("d", "b/p before c/q"),
  ]) == ["gap a/x a/y", "nothing", "nothing"]
}

test "a revision constrains a story only if a date or a gap loses a value" {
  (revision, loss) = each(
    ("x in 2241; y 2 to 3 years after x", "nothing"),
    ("x between 2240 and 2242; y 1 to 4 years after x", "nothing"),
    ("event via; via 1 year after x; y 1 to 2 years after via", "nothing"),
    ("x between 2241-02 and 2250; y 2 to 3 years after x", "dates a/x"),
    ("x in 2300", "dates a/x"),
    ("y 2 years after x", "gap a/x a/y"),
    ("y 3 to 9 years after x", "gap a/x a/y"),
  )

  expect losses([
    ("a", "event dropped; event y; event x; x in 2241; y 2 to 3 years after x"),
    ("b", "a/x before a/y"),
    ("a", "event x; event y; {revision}"),
  ]) == [loss]
}

fn random_sentence(edit rng: random.Rng, events: [Text]) -> Text {
  (a, b) = (events[rng.below(events.size)], events[rng.below(events.size)])
  match rng.below(6) {
    0 => "{a} before 0-01-{1 + rng.below(9)}"
    1 => "{a} after 0-01-{1 + rng.below(9)}"
    2 => "{a} at most {rng.below(6)} days after {b}"
    else => "{a} at least {rng.below(3)} days after {b}"
  }
}

// Each story declares two events, and adds the random statements about any so far that fit.
fn random_world(seed: Int) -> World {
  var rng = random.new(seed), entries = List<Entry>(), events = List<Text>()
  for number in 0..6 {
    name: Name = "s{number}"
    events.extend(["{name}/x", "{name}/y"])
    var sentences = "event x; event y"
    for _ in 0..rng.below(5) {
      longer = "{sentences}; {random_sentence(edit rng, events)}"
      _ = World.of(entries + [Entry { name, story: story(name, longer) }]) catch _ { continue }
      sentences = longer
    }

    entries.push(Entry { name, story: story(name, sentences) })
  }

  World.of(entries)
}

test "the shortcuts find just what comparing every gap in two separate worlds does" {
  max_landmarks: Size = each(0, 1, 2, 32)
  for seed in 0..1_000 {
    combined = random_world(seed)
    accepted = World.of(copy combined.entries[..5])
    before = List.filled_by(11, event => accepted.network.gaps_from(event))
    after = List.filled_by(11, event => combined.network.gaps_from(event))
    for at, found in narrowings(Comparison.of(combined, accepted.entries), Tuning {
      max_landmarks,
    }) {
      own = accepted.events_of(at)
      match found {
        some(:dates(event)) => expect own.has(event) and before[epoch][event] != after[epoch][event]
        some(:gap(a, b)) => expect own.has(a) and own.has(b) and before[a][b] != after[a][b]
        none => expect own.all(a => (own + [epoch]).all(b => before[a][b] == after[a][b]))
      }
    }
  }
}

// Revises one story: it loses some statements, and gains an event and the random ones that fit.
fn random_revision(edit rng: random.Rng, accepted: World) -> World {
  var others = copy accepted.entries
  Entry { name, story: earlier, days: _ } = others.remove(rng.below(others.size))
  events = accepted.catalog.event_names[1..] + ["{name}/z", "{name}/z"]
  var sentences = "event z; event y; event x"
  for line in earlier.lines {
    if rng.below(3) > 0 { sentences += "; {line.text}" }
  }

  for _ in 0..rng.below(4) {
    longer = "{sentences}; {random_sentence(edit rng, events)}"
    _ = World.of(others + [Entry { name, story: story(name, longer) }]) catch _ { continue }
    sentences = longer
  }

  World.of(others + [Entry { name, story: story(name, sentences) }])
}

// Every limit in these worlds is under 100 days.
fn loses_a_value(before: Gap, after: Gap) -> Bool {
  (after.least else -100) > (before.least else -100)
    or (after.most else 100) < (before.most else 100)
}

// For each two events of `revised`, whether their gap loses a value. A new event has no row.
fn every_loss(accepted: World, revised: World) -> List<List<Bool>> {
  numbers = revised.catalog.event_names.map(name => accepted.catalog.event_names.find(name))
  List.filled_by(numbers.size, a => {
    before = accepted.network.gaps_from(numbers[a] else return List<Bool>())
    after = revised.network.gaps_from(a)
    List.filled_by(
      numbers.size,
      b => numbers[b] is some(it) and loses_a_value(before[it], after[b]),
    )
  })
}

fn expect_just(loses: [List<Bool>], revised: World, by_story: [Narrowing?]) {
  for at, found in by_story {
    own = revised.events_of(at)
    match found {
      some(:dates(event)) => expect own.has(event) and loses[epoch][event]
      some(:gap(a, b)) => expect own.has(a) and own.has(b) and loses[a][b]
      none => expect own.all(a => (own + [epoch]).all(b => not loses[a][b]))
    }
  }
}

test "for a revision too, the shortcuts find just what comparing every gap does" {
  set_time_limit(120s)
  max_landmarks: Size = each(0, 2, 32)
  for seed in 0..1_500 {
    var rng = random.new(-1 - seed)
    accepted = random_world(seed)
    revised = random_revision(edit rng, accepted)
    found = narrowings(Comparison.of(revised, accepted.entries), Tuning { max_landmarks })
    expect_just(every_loss(accepted, revised), revised, found)
  }
}

// The old are born before one of two wars, and the young after a peace. Other stories relate them,
// so many chains of limits share a few events.
fn crowded_stories(edit rng: random.Rng) -> List<Entry> {
  var history = "event envoy; event treaty; event war0; event war1; event peace0; event peace1"
  for at in 0..2 {
    history += "; envoy after war{at}; treaty before peace{at}"
    for war in 0..2 {
      history += "; peace{at} {2 + rng.below(4)} to 20 days after war{war}"
    }
  }

  var stories: List<(Name, Text)> = [("w", history)]
  for k in 0..3 {
    var elders = List<Text>(), youths = List<Text>(), kin = List<Text>()
    for i in 0..4 {
      elders.push("event c{i}; c{i} {rng.below(3)} to 30 days before w/war{rng.below(2)}")
      youths.push("event c{i}; c{i} {rng.below(3)} to 30 days after w/peace{rng.below(2)}")
      kin.push("young{k}/c{i} at least {rng.below(12)} days after old{k}/c{rng.below(4)}")
    }

    for (name, sentences) in [("old", elders), ("young", youths), ("kin", kin)] {
      stories.push(("{name}{k}", sentences.join(";")))
    }
  }

  rng.shuffle(edit stories)
  stories.map(((name, text)) => Entry { name, story: story(name, text) })
}

test "in crowded worlds too, the shortcuts find just what comparing every gap does" {
  set_time_limit(120s)
  is_revision = each(false, true)
  for seed in 0..300 {
    var rng = random.new(seed)
    others = crowded_stories(edit rng)
    versions = List.filled_by(2, _ => {
      sentences = [("envoy", "treaty"), ("war0", "treaty"), ("envoy", "peace1")][..=rng.below(
        3
      )].map(((a, b)) => "w/{a} at least {rng.below(8)} days before w/{b}")
      World.of(others + [Entry { name: "d", story: story("d", sentences.join(";")) }])
    })

    (accepted, drafted) = (if is_revision { versions[0] } else { World.of(others) }, versions[1])
    compared = Comparison.of(drafted, accepted.entries)
    loses = every_loss(accepted, drafted)
    for (max_landmarks, alarms) in [(0, 1), (2, 1), (32, 1), (0, 16), (2, 16), (32, 16)] {
      tuning = Tuning { max_landmarks, alarms_before_first_hub: alarms }
      expect_just(loses, drafted, narrowings(compared, tuning))
    }
  }
}
