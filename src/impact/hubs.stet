// Decides when it's worth making a landmark of a hub, and which event to try.
import random
import ../limits { Limit }

// A hub costs as much as a survey, so it has to clear more events than one short story has.
const min_events_cleared = 8

// A survey settles its event for every crossing, and a hub only until it's pushed out. So a hub has
// to clear this many more for each time that it has been found before.
const events_per_repeat = 64

pub type Hubs {
  false_alarms: Int = 0,  // These are the ones since the last hub.
  alarms_needed: Int,     // The next hub is due once there have been this many.
  times_found: Map<Size, Int> = Map(),
  rng: random.Rng = random.new(0),  // The same question always gets the same examples.
}

pub fn Hubs.new(alarms_before_first: Int) -> Hubs { Hubs { alarms_needed: alarms_before_first } }

// Returns true if a hub is now due. An alarm doesn't count if no hub could clear enough.
pub fn Hubs.count_false_alarm(edit self, events_in_doubt: Int) -> Bool {
  if events_in_doubt < min_events_cleared { return false }
  @false_alarms += 1
  @false_alarms >= @alarms_needed
}

// An event's chance goes by its number of these limits, which favors hubs. A fixed choice could be
// poor every time, just for how the stories are named.
pub fn Hubs.pick(edit self, on_the_way: [Limit]) -> Size {
  @rng.choice(on_the_way)?.from else panic("a gap that didn't narrow has an old chain")
}

// Some worlds have no hubs, so each poor one doubles the wait for the next.
pub fn Hubs.schedule_next(edit self, hub: Size, events_cleared: Int) {
  needed = min_events_cleared + events_per_repeat * (@times_found.get(hub) else 0)
  @alarms_needed = if events_cleared < needed { 2 * @alarms_needed } else { 1 }
  @false_alarms = 0
  @times_found.increment(hub)
}
