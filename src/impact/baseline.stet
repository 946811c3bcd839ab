// What a revision is compared with. A plain draft only adds limits to the accepted stories', but a
// revision removes some too, so the world as it stands needs a network of its own.
import ../limits { Limit }
import ../network { Network }
import ../world { World, epoch }

// The accepted stories' limits, between events that are numbered as they are with the revision.
// Those that it drops come after the rest.
pub data Baseline {
  network: Network,
  // The accepted events that the revision's new limits touch. A tighter chain has to use one of
  // those limits, so these can serve as the crossings too.
  touched: List<Size>,
}

// `revision` is its position in `revised`, and `replaced` is its story's in `accepted`.
pub fn Baseline.of(accepted: World, replaced: Size, revised: World, revision: Size) -> Baseline {
  var numbers: List<Size> = [epoch], days = List.filled(revised.network.days.size, 0)
  for name in accepted.catalog.event_names[epoch + 1..] {
    numbers.push(revised.catalog.event(name) catch _ {
      days.push(0)
      days.size - 1
    })
  }

  for event, day in accepted.network.days { days[numbers[event]] = day }
  all = accepted.network.limits.map(it => Limit {
    ..it,
    from: numbers[it.from],
    to: numbers[it.to],
  })

  earlier = all[accepted.limits_before(replaced)..accepted.limits_before(replaced + 1)]
  added = revised.limits_of(revision).filter(it => not earlier.has(it))
  ends = Set.of(added.flat_map(limit => [limit.from, limit.to]))
  Baseline {
    network: network.solve(all, days) catch _ { panic("the accepted stories can all be true") },
    touched: numbers[epoch + 1..].filter(event => ends.has(event)),
  }
}
