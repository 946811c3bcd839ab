// Keeps track of which gaps in a story might narrow by way of one crossing. impact.stet says what
// chains, crossings, doubts and landmarks are.

// The chains of limits that pass through one event. It's at most `backward[e]` days after the event
// e, and e is at most `forward[e]` days after it.
pub data Chains { backward: List<Int?>, forward: List<Int?> }

// The most days that these chains let `second` be after `first`.
pub fn Chains.between(self, first: Size, second: Size) -> Int? {
  (try @backward[first]) + (try @forward[second])
}

// Whether this landmark shows that the crossing's chain between two events adds nothing.
pub fn Chains.rules_out(self, crossing: Chains, first: Size, second: Size) -> Bool {
  chain = crossing.between(first, second) else return true
  @between(first, second) is some(known) and known <= chain
}

// The gap from any of a story's `firsts` to any of its `seconds` might narrow.
pub data Doubt { story: Size, firsts: List<Size>, seconds: List<Size> }

// A lone event has no gap that could narrow.
pub fn Doubt.pair_count(self) -> Int {
  if @firsts.size == 1 and @firsts == @seconds { 0 } else { @firsts.size * @seconds.size }
}

// Drops each event whose pairs the landmark rules out. There can be a million pairs, so it tries an
// event only with the partner for which the landmark is furthest out of the way.
pub fn Doubt.trim(edit self, landmark: Chains, crossing: Chains) {
  claim every first in old @firsts {
    every second in old @seconds {
      (@firsts.has(first) and @seconds.has(second)) or landmark.rules_out(crossing, first, second)
    }
  }

  if worst_detour(landmark.forward, crossing.forward, @seconds) is some(worst) {
    @firsts.retain(it => not makes_up(detour(landmark.backward, crossing.backward, it), worst))
  }

  if worst_detour(landmark.backward, crossing.backward, @firsts) is some(worst) {
    @seconds.retain(it => not makes_up(detour(landmark.forward, crossing.forward, it), worst))
  }
}

// How much looser one half of an event's chain is through a landmark than through a crossing.
fn detour(landmark: [Int?], crossing: [Int?], event: Size) -> Int? {
  (try landmark[event]) - (try crossing[event])
}

// It's none if there are no events, or if one of them lacks either chain.
fn worst_detour(landmark: [Int?], crossing: [Int?], events: [Size]) -> Int? {
  claim if result is some(worst) {
    every event in events { is_within(landmark, crossing, event, worst) }
  }

  var worst = try detour(landmark, crossing, try events.first())
  for event in events { worst = max(worst, try detour(landmark, crossing, event)) }

  worst
}

spec fn is_within(landmark: [Int?], crossing: [Int?], event: Size, worst: Int) -> Bool {
  (landmark.get(event) else none) is some(known)
    and (crossing.get(event) else none) is some(chain)
    and known - chain <= worst
}

fn makes_up(own_detour: Int?, other_detour: Int) -> Bool {
  own_detour is some(days) and days + other_detour <= 0
}

// The chains through one crossing, and the doubts about them that haven't been settled.
pub data Crossing { chains: Chains, doubts: List<Doubt> }

pub fn Crossing.events_in_doubt(self) -> Int { @doubts.sum(it => it.firsts.size + it.seconds.size) }

// Whichever of two events is tied to the crossing more tightly.
pub fn Crossing.nearer(self, first: Size, second: Size) -> Size {
  if @width(first) <= @width(second) { first } else { second }
}

// By how many days an event's gap from the crossing can vary.
fn Crossing.width(self, event: Size) -> Int { @chains.between(event, event) else Int.max_value() }
