// Why a birth's gap and a death's can be tested separately.
part of lifetimes

proof fn gaps_settle_it(entries: [Entry], character: Str, scene: Str, birth: Gap, death: Gap) {
  require can_all_be_true(entries), declares(entries, character, :character)
  require is_the_gap_between(entries, scene, character + ".birth", birth)
  require is_the_gap_between(entries, scene, character + ".death", death)
  claim (presence(birth, death) is not none) == can_be_alive(entries, character, scene)
  claim (presence(birth, death) == :certainly) == must_be_alive(entries, character, scene)

  prove every timeline: Timeline {
    if timeline.fits(entries) {
      timeline.first_day(character, :character) <= timeline.last_day(character, :character)
    }
  }

  // These name the distances at which to look for a timeline. If the death can fall on the scene,
  // that timeline has them alive. If it can only come later, any with an early enough birth does.
  prove if (birth.least else 0) <= 0 { allows(birth, min(birth.most else 0, 0)) }
  prove if (death.least else 0) <= 0 <= (death.most else 0) { allows(death, 0) }
  prove if (birth.most else 1) > 0 { allows(birth, birth.most else max(birth.least else 1, 1)) }
  prove if (death.least else -1) < 0 { allows(death, death.least else min(death.most else -1, -1)) }
}
