// Who could be alive at a scene. A character is alive on the days of their birth and death too.
import ./gaps { Gap, allows }
import ./world { World }

pub type Presence = certainly | possibly

// Each character who is alive at the scene in some assignment, by name.
pub fn alive_at(combined: World, scene: Size) -> List<(Text, Presence)> {
  since_scene = combined.network.gaps_from(scene)
  var alive = List<(Text, Presence)>()
  for name, span in combined.catalog.spans {
    if span.kind is not :character { continue }
    alive.push((name, presence(since_scene[span.first], since_scene[span.last]) else continue))
  }

  alive.sort_by(row => row.0[..])
  alive
}

// Each gap is counted from the scene. Testing them separately is enough: if the birth can come
// first and the death can come last, then both can at once, since no death precedes its birth.
fn presence(birth: Gap, death: Gap) -> Presence? {
  claim every born: Int {
    every dies: Int {
      if allows(birth, born) and allows(death, dies) {
        if born <= 0 <= dies { result is not none } else { result is not some(:certainly) }
      }
    }
  }

  if birth.least is some(least) and least > 0 { return none }
  if death.most is some(most) and most < 0 { return none }
  is_born = birth.most is some(latest) and latest <= 0
  is_spared = death.least is some(earliest) and earliest >= 0
  if is_born and is_spared { :certainly } else { :possibly }
}
