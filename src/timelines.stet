// What statements mean, in terms of named events and their days. The claims about refusals, answers
// and the accepted stories all rest on this, and it knows nothing of limits or of the solver.
import ./gaps { Gap, Order, allows, order_of }
import ./names { Kind, Name }
import ./statements { Statement }
import ./stories { Story }
import ./world { Entry }

// One way that history could go. It gives every event a day, and says which names are periods and
// which are characters. The days are kept in a list because a Map's would have only 64 bits.
pub spec data Timeline { positions: Map<Text, Size>, days: [Int], kinds: SpecMap<Text, Kind> }

pub spec fn Timeline.day(self, event: [u8]) -> Int {
  if @positions.get(event) is some(at) { @days.get(at) else 0 } else { 0 }
}

pub spec fn Timeline.first_day(self, span: [u8], kind: Kind) -> Int {
  @day(span + kind.first_suffix)
}

pub spec fn Timeline.last_day(self, span: [u8], kind: Kind) -> Int { @day(span + kind.last_suffix) }

// Whether a statement of the given story is true.
pub spec fn Timeline.bears_out(self, story: Name, statement: Statement) -> Bool {
  match statement {
    :declare(:event, _) => true
    :declare(kind, name) => {
      span = "{story}/{name}"
      @kinds.get(span) == kind and @first_day(span, kind) <= @last_day(span, kind)
    }
    :dated(event, gap) => allows(gap, @day(event))
    :apart(earlier, later, gap) => allows(gap, @day(later) - @day(earlier))
    :during(event, span) => @kinds.get(span) is some(kind)
      and @first_day(span, kind) <= @day(event) <= @last_day(span, kind)
  }
}

pub spec fn Timeline.fits_story(self, name: Name, story: Story) -> Bool {
  every line in story.lines { @bears_out(name, line.statement) }
}

pub spec fn Timeline.fits(self, entries: [Entry]) -> Bool {
  every entry in entries { @fits_story(entry.name, entry.story) }
}

pub spec fn can_all_be_true(entries: [Entry]) -> Bool {
  any timeline: Timeline { timeline.fits(entries) }
}

// The range has every day that the event can be on, and no other.
pub spec fn are_the_dates_of(entries: [Entry], event: [u8], range: Gap) -> Bool {
  misses_none = every timeline: Timeline {
    if timeline.fits(entries) { allows(range, timeline.day(event)) }
  }

  misses_none and every day: Int {
    if allows(range, day) {
      any timeline: Timeline { timeline.fits(entries) and timeline.day(event) == day }
    }
  }
}

pub spec fn Timeline.days_between(self, first: [u8], second: [u8]) -> Int {
  @day(second) - @day(first)
}

// The gap has every number of days that the second event can be after the first, and no other.
pub spec fn is_the_gap_between(entries: [Entry], first: [u8], second: [u8], gap: Gap) -> Bool {
  misses_none = every timeline: Timeline {
    if timeline.fits(entries) { allows(gap, timeline.days_between(first, second)) }
  }

  misses_none and every days: Int {
    if allows(gap, days) {
      any timeline: Timeline {
        timeline.fits(entries) and timeline.days_between(first, second) == days
      }
    }
  }
}

pub spec fn can_be_in_order(entries: [Entry], first: [u8], second: [u8], order: Order) -> Bool {
  any timeline: Timeline {
    timeline.fits(entries) and order_of(timeline.days_between(first, second)) == order
  }
}

// One of the stories declares this full name, as this kind.
pub spec fn declares(entries: [Entry], thing: [u8], kind: Kind) -> Bool {
  any entry in entries {
    any line in entry.story.lines {
      line.statement is :declare(declared, name)
        and declared == kind
        and thing == "{entry.name}/{name}"
    }
  }
}

// One of the stories declares this event, or a period or a character that it's an end of.
pub spec fn declares_event(entries: [Entry], event: [u8]) -> Bool {
  any entry in entries {
    any line in entry.story.lines {
      line.statement is :declare(kind, name)
        and (event == "{entry.name}/{name}" + kind.first_suffix
          or event == "{entry.name}/{name}" + kind.last_suffix)
    }
  }
}

// The stories declare all that the statement mentions.
pub spec fn provide_for(entries: [Entry], statement: Statement) -> Bool {
  match statement {
    :declare(_, _) => true
    :dated(event, _) => declares_event(entries, event)
    :apart(earlier, later, _) => declares_event(entries, earlier) and declares_event(entries, later)
    :during(event, span) => declares_event(entries, event)
      and (declares(entries, span, :period) or declares(entries, span, :character))
  }
}

// It takes each period and each character for what the stories declare it to be.
pub spec fn Timeline.has_kinds_of(self, entries: [Entry]) -> Bool {
  every entry in entries {
    every line in entry.story.lines {
      if line.statement is :declare(kind, name) and kind is not :event {
        @kinds.get("{entry.name}/{name}") == kind
      }
    }
  }
}
