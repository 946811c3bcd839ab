import ./samples { story }

fn ada_at_scene(sentences: Str) -> Presence? {
  draft = story("s", "character ada; period war; event scene; {sentences}")
  combined = World.of([Entry { name: "s", story: draft }])
  alive = alive_at(combined, "s/scene")
  expect alive.all(row => row.0 == "s/ada")
  alive.first()?.1
}

expect ada_at_scene("scene in 2241") == :possibly
expect ada_at_scene("scene during ada") == :certainly
expect ada_at_scene(each("scene with ada.birth", "scene with ada.death")) == :certainly
expect ada_at_scene(each("scene before ada.birth", "scene after ada.death")) is none

expect ada_at_scene("ada.birth in 2200; ada lives at most 40 years; scene in 2240") == :possibly
expect ada_at_scene("ada.birth in 2200; ada lives at most 40 years; scene in 2241") is none

// Their dates overlap, but wherever the war falls, it comes between them.
expect ada_at_scene("war.start between 2200 and 2300; ada.death before war.start; scene during war")
  is none
