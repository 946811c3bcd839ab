// Why every distance that a search finds can really be reached.
part of network

// Moves each event away from a search's source, by its slack or by `cap`, whichever is less.
spec fn stretched(days: [Int], least: [Int?], direction: Direction, cap: Int) -> [Int] {
  claim result.size == days.size
  claim every event, day in days {
    push = min((least.get(event) else none) else cap, cap)
    result[event] == day + direction.signed(push)
  }

  last = days.last() else return []
  push = min((least.get(days.size - 1) else none) else cap, cap)
  stretched(days[..days.size - 1], least, direction, cap) + [last + direction.signed(push)]
}

// Once every limit has been followed, stretching by any cap breaks none of them.
proof fn can_stretch(least: [Int?], used: [Limit], days: [Int], source: Int, direction: Direction) {
  require satisfies(days, used), least.size == days.size, starts_at(least, source, none)
  require every limit in used { is_followed(limit, least, days, direction, none) }
  claim every event, room in least {
    every wanted: Int {
      cap = direction.signed(wanted) - distance(days, source, event, direction)
      if 0 <= cap <= (room else cap) { can_be_apart(used, days.size, source, event, wanted) }
    }
  } by {
    cap = direction.signed(wanted) - distance(days, source, event, direction)
    other = Assignment { days: stretched(days, least, direction, cap) }
    prove satisfies(other.days, used)
    prove distance(other.days, source, event, :forward) == wanted
  }
}
