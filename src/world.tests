import ./samples { story }

fn entry(name: Name, sentences: Str) -> Entry { Entry { name, story: story(name, sentences) } }

fn with_founding(sentences: Str) -> World {
  World.of([
    entry("founding", "character ada; ada.birth in 2200; ada lives at most 80 years; event vote"),
    entry("exile", sentences),
  ])
}

test "a contradiction cites the statements that cause it, from every story, and no others" {
  expect with_founding(
    "event duel; event feast; duel during founding/ada; duel after 2280"
  ) fails :contradiction([
    "founding#2 ada.birth in 2200",
    "founding#3 ada lives at most 80 years",
    "exile#3 duel during founding/ada",
    "exile#4 duel after 2280",
  ])
  _ = with_founding("event duel; duel during founding/ada; duel on 2280-12-31")
}

test "nobody dies before they are born, and no event precedes itself" {
  expect with_founding("character bo; bo.death before bo.birth") fails :contradiction([
    "exile#1 character bo",
    "exile#2 bo.death before bo.birth",
  ])
  expect with_founding("event a; a before a") fails :contradiction(["exile#2 a before a"])
}

test "a name has to be declared once, and used as what it is" {
  expect with_founding("vote in 2241") fails :no_event("exile/vote")
  expect with_founding("founding/ada in 2241") fails :no_event("founding/ada")
  expect with_founding("founding/ada lasts 3 years") fails :no_event("founding/ada.start")
  expect with_founding("event a; a during founding/vote") fails :no_span("founding/vote")
  expect with_founding(each("event a; period a", "period a; character a")) fails :declared_twice(
    "exile/a"
  )
}

test "an order is certain only if the same day is ruled out too" {
  combined = World.of([entry("s", "period p; event a; a after p.end")])
  expect combined.compare("s/p.start", "s/p.end") == (Gap { least: 0, most: none }, none)
  expect combined.compare("s/p.start", "s/a") == (Gap { least: 1, most: none }, some(Order.before))
  expect combined.compare("s/a", "s/p.start") == (Gap { least: none, most: -1 }, some(Order.after))
}
