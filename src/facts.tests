// Random sentences of every form, each with its meaning as README.md gives it, and a slow way to
// reason about them. None of this uses the server's code.
import random

// `later` is from `least` to `most` days after `earlier`. A date is counted from the event "epoch".
pub data Bound { earlier: Text, later: Text, least: Int? = none, most: Int? = none }

// `declared` has the events that the sentence declares.
pub data Fact { text: Text, bounds: List<Bound>, declared: List<Text> = [] }

pub fn Fact.events(self) -> List<Text> {
  (@declared + @bounds.flat_map(bound => [bound.earlier, bound.later])).filter(it => it != "epoch")
}

// ## Making them up
// The dates and lengths are few and close together, so that ties are common.

const dates: List<(Text, Int, Int)> = [
  ("1", 365, 729),
  ("1-12", 699, 729),
  ("1-12-30", 728, 728),
  ("1-12-31", 729, 729),
  ("2-01-01", 730, 730),
  ("2-01", 730, 760),
  ("2", 730, 1094),
  ("3", 1095, 1459),
]

const lengths: List<(Text, Int, Int?)> = [
  ("1 day", 1, 1),
  ("1 year", 365, 365),
  ("0 to 2 days", 0, 2),
  ("1 to 2 weeks", 7, 14),
  ("2 days to 2 years", 2, 730),
  ("at least 0 days", 0, none),
  ("at least 2 days", 2, none),
  ("at least 1 year", 365, none),
  ("at most 1 day", 0, 1),
  ("at most 1 year", 0, 365),
]

pub fn pick<T: Copy>(edit rng: random.Rng, items: [T]) -> T { items[rng.below(items.size)] }

pub fn random_declaration(edit rng: random.Rng, story: Str) -> Fact {
  (text, first, last) = match rng.below(5) {
    0 => ("period p", "p.start", "p.end")
    1 | 2 => ("character c", "c.birth", "c.death")
    3 => return Fact { text: "event a", bounds: [], declared: ["{story}/a"] }
    else => return Fact { text: "event b", bounds: [], declared: ["{story}/b"] }
  }

  (earlier, later) = ("{story}/{first}", "{story}/{last}")
  Fact { text, bounds: [Bound { earlier, later, least: 0 }], declared: [earlier, later] }
}

// A sentence about `a`, and perhaps about some of `events`.
pub fn random_fact(edit rng: random.Rng, a: Str, events: [Text]) -> Fact {
  b = pick(edit rng, events)
  (date, first, last) = pick(edit rng, dates)
  (length, least, most) = pick(edit rng, lengths)
  (span, suffix) = b.cut('.')
  (start, end, verb) = match suffix else "" {
    "birth" | "death" => ("{span}.birth", "{span}.death", "lives")
    else => ("{span}.start", "{span}.end", "lasts")
  }

  match rng.below(if suffix is none { 9 } else { 13 }) {
    0 => fact("{a} {if rng.below(2) == 0 { "in" } else { "on" }} {date}", "epoch", a, first, last)
    1 => {
      (until, _, last_day) = pick(edit rng, dates.filter(it => it.2 >= first))
      fact("{a} between {date} and {until}", "epoch", a, first, last_day)
    }
    2 => fact("{a} before {date}", "epoch", a, none, first - 1)
    3 => fact("{a} after {date}", "epoch", a, last + 1, none)
    4 => fact("{a} before {b}", a, b, 1, none)
    5 => fact("{a} after {b}", b, a, 1, none)
    6 => fact("{a} with {b}", a, b, 0, 0)
    7 => fact("{a} {length} before {b}", a, b, least, most)
    8 => fact("{a} {length} after {b}", b, a, least, most)
    9 | 10 => fact("{span} {verb} {length}", start, end, least, most)
    else => Fact {
      text: "{a} during {span}",
      bounds: [
        Bound { earlier: start, later: a, least: 0 },
        Bound { earlier: a, later: end, least: 0 },
      ],
    }
  }
}

fn fact(text: Str, earlier: Str, later: Str, least: Int?, most: Int?) -> Fact {
  Fact { text, bounds: [Bound { earlier, later, least, most }] }
}

// ## Reasoning

// The most days that each event can be after each other one.
pub type Distances { events: List<Text>, most: List<List<Int?>> }

// Uses the Floyd-Warshall algorithm. Returns none if the bounds can't all be met.
pub fn Distances.of(bounds: [Bound]) -> Distances? {
  events = Set.of(bounds.flat_map(bound => [bound.earlier, bound.later])).keys()
  count = events.size
  var most = List.filled(count, List.filled<Int?>(count, none))
  for bound in bounds {
    (a, b) = (try events.find(bound.earlier), try events.find(bound.later))
    if bound.most is some(days) { lower(edit most[a][b], days) }
    if bound.least is some(days) { lower(edit most[b][a], -days) }
  }

  for middle in 0..count {
    for a in 0..count {
      first_leg = most[a][middle] else continue
      for b in 0..count {
        total = first_leg + (most[middle][b] else continue)
        lower(edit most[a][b], total)
      }
    }

    if any event in 0..count { (most[event][event] else 0) < 0 } { return none }
  }

  Distances { events, most }
}

fn lower(edit most: Int?, days: Int) { most = min(most else days, days) }

// The least and the most days that `later` can be after `earlier`.
pub fn Distances.between(self, earlier: Str, later: Str) -> (Int?, Int?) {
  if earlier == later { return (0, 0) }
  a = @events.find(earlier) else return (none, none)
  b = @events.find(later) else return (none, none)
  (@most[b][a].map(days => -days), @most[a][b])
}

pub fn is_possible(bounds: [Bound]) -> Bool { Distances.of(bounds) is not none }

test "bounds add up along a chain, and a loop that loses a day is impossible" {
  chain = [
    Bound { earlier: "a", later: "b", least: 2, most: 3 },
    Bound { earlier: "b", later: "c", least: 1 },
  ]

  distances = Distances.of(chain) else panic("the chain is possible")
  expect distances.between("a", "c") == (3, none) and distances.between("b", "a") == (-3, -2)
  expect is_possible(chain + [Bound { earlier: "a", later: "c", most: 3 }])
  expect not is_possible(chain + [Bound { earlier: "a", later: "c", most: 2 }])
}
