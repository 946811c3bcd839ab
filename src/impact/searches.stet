// Finds how far apart events can be, with the draft and without it. Each search may visit the whole
// world, so these are what CONSTRAINS spends its time on.
import ../limits { Limit }
import ../network { Direction, Network }
import ./doubts { Chains }

// The accepted stories' limits are the first so many of the baseline's, or else of `drafted`'s.
pub type Graph { drafted: read Network, baseline: Network?, accepted_limits: Size }

// How far each event can be from one event in one direction, without the draft and with it.
pub data Reach { accepted: List<Int?>, drafted: List<Int?> }

// An event's reach in both directions, which shows each of its gaps that narrows.
pub data Survey { backward: Reach, forward: Reach }

pub fn Graph.of_draft(drafted: Network, accepted_limits: Size) -> Graph {
  Graph { drafted, baseline: none, accepted_limits }
}

pub fn Graph.of_revision(drafted: Network, take baseline: Network) -> Graph {
  Graph { drafted, accepted_limits: baseline.limits.size, baseline }
}

fn Graph.accepted(self) -> read Network { @baseline else @drafted }

fn Graph.without_draft(self, source: Size, direction: Direction) -> List<Int?> {
  @accepted().furthest(source, direction, @accepted_limits)
}

pub fn Graph.with_draft(self, source: Size, direction: Direction) -> List<Int?> {
  @drafted.furthest(source, direction, @drafted.limits.size)
}

pub fn Graph.reach(self, source: Size, direction: Direction) -> Reach {
  Reach { accepted: @without_draft(source, direction), drafted: @with_draft(source, direction) }
}

pub fn Graph.survey(self, source: Size) -> Survey {
  Survey { backward: @reach(source, :backward), forward: @reach(source, :forward) }
}

pub fn Graph.old_chains(self, source: Size) -> Chains {
  Chains { backward: @without_draft(source, :backward), forward: @without_draft(source, :forward) }
}

// The accepted limits that start on any old chain which keeps `second` within `most` days after
// `first`.
pub fn Graph.limits_on_the_way(self, first: Size, second: Size, most: Int) -> List<Limit> {
  (from_first, to_second) = (@without_draft(first, :forward), @without_draft(second, :backward))
  @accepted().limits[..@accepted_limits].filter(limit => {
    from_first[limit.from] is some(there)
      and to_second[limit.from] is some(rest)
      and there + rest <= most
  })
}

pub fn Reach.narrows(self, event: Size) -> Bool {
  most = @drafted[event] else return false
  most < (@accepted[event] else return true)
}

// How far each event can be with the draft, if that narrows it.
pub fn Reach.narrowed(self) -> List<Int?> {
  List.filled_by(@drafted.size, event => if @narrows(event) { @drafted[event] } else { none })
}

pub fn Survey.narrows(self, event: Size) -> Bool {
  @backward.narrows(event) or @forward.narrows(event)
}

pub fn Survey.old_chains(take self) -> Chains {
  Chains { backward: @backward.accepted, forward: @forward.accepted }
}
