// Keeps the chains that earlier searches found, to rule out doubts without searching again.
import ./doubts { Chains, Doubt }

pub type Landmarks {
  // They're never tighter than a story's old gaps. The one that was useful last comes first.
  kept: List<Chains>,
  max_count: Size,
}

pub fn Landmarks.new(take first: Chains, max_count: Size) -> Landmarks {
  Landmarks { kept: [first], max_count }
}

// It goes in the middle, so that a run of new ones can't push out those that serve most often.
pub fn Landmarks.keep(edit self, take landmark: Chains) {
  @kept.insert(min(@kept.size, @max_count / 2), landmark)
  @kept.truncate(@max_count)
}

// Drops each of the doubt's events whose pairs are all ruled out by one landmark.
pub fn Landmarks.trim(edit self, edit doubt: Doubt, crossing: Chains) {
  for at in 0..@kept.size {
    pairs = doubt.pair_count()
    if pairs == 0 { return }
    doubt.trim(@kept[at], crossing)
    if doubt.pair_count() < pairs { @prefer(at) }
  }
}

// Whether any of them shows that the crossing's chain between two events adds nothing.
pub fn Landmarks.rule_out(edit self, crossing: Chains, first: Size, second: Size) -> Bool {
  useful = @kept.find_where(it => it.rules_out(crossing, first, second)) else return false
  @prefer(useful)
  true
}

// A landmark that has just served will probably serve again.
fn Landmarks.prefer(edit self, useful: Size) {
  if useful > 0 { @kept.insert(0, @kept.remove(useful)) }
}
