import random
import ./names { Name }
import ./samples { story }
import ./world { Entry }

// The last story is the draft. Returns what each of the others loses.
fn losses(stories: [(Name, Str)]) -> List<Text> {
  combined = World.of(stories.map(((name, text)) => Entry { name, story: story(name, text) }))
  event_names = combined.catalog.event_names
  narrowings(combined).map(found => match found {
    some(:dates(event)) => "dates {event_names[event]}"
    some(:gap(first, second)) => "gap {event_names[first]} {event_names[second]}"
    none => "nothing"
  })
}

test "a draft that only follows a story, or repeats what it implies, doesn't constrain it" {
  draft = each("event c; c after a/y; c before 2300", "a/x before a/y", "a/y after 2241")
  expect losses([("a", "event x; event y; x in 2241; y 1 to 2 years after x"), ("d", draft)])
    == ["nothing"]
}

test "narrower dates spread to the stories that depend on them, and to no others" {
  expect losses([
    ("a", "event x; x between 2240 and 2250"),
    ("b", "event y; y 1 year after a/x"),
    ("c", "event z; z in 2245"),
    ("d", "event scene; scene before a/x; scene after 2245"),
  ]) == ["dates a/x", "dates a/x", "nothing"]
}

test "a story with no dates is constrained when its events are put in order" {
  expect losses([("a", "event x; event y"), ("d", "a/x before a/y")]) == ["gap a/x a/y"]
}

test "a gap can narrow through stories that lose nothing themselves" {
  expect losses([
    ("a", "event x; event y"),
    ("b", "event p; p after a/x"),
    ("c", "event q; q before a/y"),
    ("d", "b/p before c/q"),
  ]) == ["gap a/x a/y", "nothing", "nothing"]
}

// Each story declares two events, and adds the random statements about any so far that fit.
fn random_world(seed: Int) -> World {
  var rng = random.new(seed), entries = List<Entry>(), events = List<Text>()
  for number in 0..6 {
    name: Name = "s{number}"
    events.extend(["{name}/x", "{name}/y"])
    var sentences = "event x; event y"
    for _ in 0..rng.below(5) {
      (a, b) = (events[rng.below(events.size)], events[rng.below(events.size)])
      sentence = match rng.below(6) {
        0 => "{a} before 0-01-{1 + rng.below(9)}"
        1 => "{a} after 0-01-{1 + rng.below(9)}"
        2 => "{a} at most {rng.below(6)} days after {b}"
        else => "{a} at least {rng.below(3)} days after {b}"
      }

      longer = "{sentences}; {sentence}"
      _ = World.of(entries + [Entry { name, story: story(name, longer) }]) catch _ { continue }
      sentences = longer
    }

    entries.push(Entry { name, story: story(name, sentences) })
  }

  World.of(entries)
}

test "the shortcuts find just what comparing every gap in two separate worlds does" {
  max_landmarks: Size = each(0, 1, 2, 32)
  for seed in 0..1_000 {
    combined = random_world(seed)
    accepted = World.of(copy combined.entries[..5])
    before = List.filled_by(11, event => accepted.network.gaps_from(event))
    after = List.filled_by(11, event => combined.network.gaps_from(event))
    for at, found in narrowings(combined, max_landmarks) {
      own = accepted.events_of(at)
      match found {
        some(:dates(event)) => expect own.has(event) and before[epoch][event] != after[epoch][event]
        some(:gap(a, b)) => expect own.has(a) and own.has(b) and before[a][b] != after[a][b]
        none => expect own.all(a => (own + [epoch]).all(b => before[a][b] == after[a][b]))
      }
    }
  }
}
