// How far apart two days can be, and what that says about their order.

// How many days one day comes after another, including both ends. A missing end has no limit.
pub data Gap { least: Int?, most: Int? }

pub spec fn allows(gap: Gap, days: Int) -> Bool {
  (gap.least else days) <= days <= (gap.most else days)
}

// Where the first of two days stands, compared with the second.
pub table Order | word: Str {
  before        | "before"
  same_day      | "same-day"
  after         | "after"
}

// The order of two days, if the second is `days` after the first.
pub spec fn order_of(days: Int) -> Order {
  if days > 0 { :before } else if days == 0 { :same_day } else { :after }
}

pub fn Gap.allows_order(self, order: Order) -> Bool {
  match order {
    :before => (@most else 1) >= 1
    :same_day => (@least else 0) <= 0 <= (@most else 0)
    :after => (@least else -1) <= -1
  }
}

// Returns none unless the gap leaves just one order.
pub fn Gap.certain_order(self) -> Order? {
  if not @allows_order(:same_day) {
    return if @allows_order(:before) { :before } else { :after }
  }

  if @allows_order(:before) or @allows_order(:after) { none } else { :same_day }
}

test "an order is allowed if some day in the gap has it, and certain if all do" {
  (least, most) = (each(none, some(-1), some(0), some(1)), each(none, some(-1), some(0), some(1)))
  found = [(1, Order.before), (0, Order.same_day), (-1, Order.after)]
    .filter(((days, _)) => (least else days) <= days <= (most else days))
    .map(((_, order)) => order)
  if found.is_empty() { return }

  gap = Gap { least, most }
  expect Order.all.filter(order => gap.allows_order(order)) == found
  expect gap.certain_order() == if found.size == 1 { some(found[0]) } else { none }
}
