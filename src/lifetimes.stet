// Who could be alive at a scene. A character is alive on the days of their birth and death too.
part proofs/lifetimes

import ./gaps { Gap, allows }
import ./timelines { Timeline, can_all_be_true, declares, is_the_gap_between }
import ./world { Entry, World }

pub type Presence = certainly | possibly

spec fn is_alive(timeline: Timeline, character: Str, scene: Str) -> Bool {
  timeline.first_day(character, :character)
    <= timeline.day(scene)
    <= timeline.last_day(character, :character)
}

spec fn can_be_alive(entries: [Entry], character: Str, scene: Str) -> Bool {
  any timeline: Timeline {
    timeline.fits(entries) and is_alive(timeline, character, scene)
  }
}

spec fn must_be_alive(entries: [Entry], character: Str, scene: Str) -> Bool {
  every timeline: Timeline {
    if timeline.fits(entries) { is_alive(timeline, character, scene) }
  }
}

// It's a character who could be alive, and "certainly" means in every timeline.
spec fn is_right(entries: [Entry], scene: Str, row: (Text, Presence)) -> Bool {
  declares(entries, row.0, :character)
    and can_be_alive(entries, row.0, scene)
    and (row.1 is :certainly) == must_be_alive(entries, row.0, scene)
}

// Each character who is alive at the scene in some timeline, by name.
pub fn alive_at(combined: World, scene: Str) -> List<(Text, Presence)> {
  claim if succeeds {
    every row in result { is_right(combined.entries, scene, row) }
  }

  // Nobody is missed.
  claim every name: Text {
    if succeeds
        and declares(combined.entries, name, :character)
        and can_be_alive(combined.entries, name, scene) {
      any row in result { row.0 == name }
    }
  }

  since_scene = combined.gaps_from(combined.catalog.event(scene))
  var alive = List<(Text, Presence)>()
  for name, span in combined.catalog.spans {
    invariant every row in alive { is_right(combined.entries, scene, row) }
    invariant every done, passed in combined.catalog.spans {
      if not _rest.has(done)
          and passed.kind is :character
          and can_be_alive(combined.entries, done, scene) {
        any row in alive { row.0 == done }
      }
    }

    if span.kind is not :character { continue }
    prove combined.catalog.event_names[span.first] == name + ".birth"
    prove combined.catalog.event_names[span.last] == name + ".death"
    prove is_the_gap_between(combined.entries, scene, name + ".birth", since_scene[span.first])
    prove is_the_gap_between(combined.entries, scene, name + ".death", since_scene[span.last])
    proof gaps_settle_it(
      combined.entries,
      name,
      scene,
      since_scene[span.first],
      since_scene[span.last],
    )
    alive.push((name, presence(since_scene[span.first], since_scene[span.last]) else continue))
  }

  alive.sort_by(row => row.0[..])
  alive
}

// Each gap is counted from the scene. Testing them separately is enough: if the birth can come
// first and the death can come last, then both can at once, since no death precedes its birth.
fn presence(birth: Gap, death: Gap) -> Presence? {
  claim every born: Int {
    every dies: Int {
      if allows(birth, born) and allows(death, dies) {
        if born <= 0 <= dies { result is not none } else { result is not some(:certainly) }
      }
    }
  }

  if birth.least is some(least) and least > 0 { return none }
  if death.most is some(most) and most < 0 { return none }
  is_born = birth.most is some(latest) and latest <= 0
  is_spared = death.least is some(earliest) and earliest >= 0
  if is_born and is_spared { :certainly } else { :possibly }
}
