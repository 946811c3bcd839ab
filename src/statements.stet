// The sentences that a writer can state, and what each one means.
import ./calendar { DayRange }
import ./gaps { Gap }
import ./names { Kind, Name }
import ./refusal { Refusal }

const max_sentence_size = 300  // Any sentence fits, unless its numbers are padded with zeros.
const max_days = calendar.max_year * calendar.days_in_year

// Events, periods and characters have their full names here, except where they're declared.
pub type Statement =
  | declare(kind: Kind, name: Name)
  | dated(event: Text, since_epoch: Gap)
  | apart(earlier: Text, later: Text, gap: Gap)
  | during(event: Text, span: Text)

// Where a name stands in a sentence. A span is a whole period or lifetime, as in "during ada".
pub type Role = event | span

// Whether any name that it uses passes the test. To declare a name isn't to use it.
fn Statement.uses(self, is_wanted: fn(Str, Role) -> Bool) -> Bool {
  match self {
    :declare(_, _) => false
    :dated(only, _) => is_wanted(only, :event)
    :apart(earlier, later, _) => is_wanted(earlier, :event) or is_wanted(later, :event)
    :during(inside, span) => is_wanted(inside, :event) or is_wanted(span, :span)
  }
}

// It has to be just this name, so ada.birth doesn't count for ada.
pub fn Statement.uses_name_as(self, wanted: Str, wanted_role: Role) -> Bool {
  @uses((name, role) => role == wanted_role and name == wanted)
}

// A thing is what one sentence declares, so here ada.birth does count for ada.
pub fn Statement.uses_any_part_of(self, things: Set<Text>) -> Bool {
  @uses((name, _) => things.has(names.thing_of(name)))
}

pub fn Statement.uses_anything_in(self, story: Name) -> Bool {
  @uses((name, _) => names.belongs_to(name, story))
}

const some_time: Gap = Gap { least: 1, most: none }

pub const examples: List<Text> = [
  "event meeting",
  "period voyage",
  "character ada",
  "meeting in 2241",
  "meeting on 2241-03-15",
  "meeting between 2240 and 2245-06",
  "meeting after 2240",
  "meeting before founding/coronation",
  "meeting 2 weeks to 1 year after voyage.start",
  "meeting at least 20 years after ada.birth",
  "meeting with voyage.end",
  "meeting during ada",
  "voyage lasts 3 to 5 years",
  "ada lives at most 90 years",
]

// A statement, with the words that it was stated in.
pub data Sentence { text: Text, statement: Statement }

// Reads sentences that are separated by semicolons.
pub fn parse_all(text: Str, story: Name) -> List<Sentence> {
  var sentences = List<Sentence>()
  for part in text.split(';') {
    words = part.words().list()
    tidied = words.join(" ")
    if tidied.size > max_sentence_size { fail Refusal.bad_sentence }
    sentences.push(Sentence { text: tidied, statement: parse(words, story) })
  }

  sentences
}

// Reads a sentence that's stated in the given story.
fn parse(words: [Str], story: Name) -> Statement {
  match words {
    [word, name] if Kind.from_name(word) is some(kind) =>
      :declare(kind, names.parse_name(name) else fail Refusal.bad_name)
    [subject, "in" | "on", date] => dated_between(event(subject, story), date, date)
    [subject, "between", first, "and", last] => dated_between(event(subject, story), first, last)
    [subject, "before", date] if date[0].is_digit() =>
      :dated(event(subject, story), Gap { least: none, most: days_of(date).first - 1 })
    [subject, "after", date] if date[0].is_digit() =>
      :dated(event(subject, story), Gap { least: days_of(date).last + 1, most: none })
    [subject, "with", other] =>
      :apart(event(subject, story), event(other, story), Gap { least: 0, most: 0 })
    [subject, "during", span] => :during(event(subject, story), thing(span, story))
    [subject, "lasts", ..] => lasting(:period, thing(subject, story), words[2..])
    [subject, "lives", ..] => lasting(:character, thing(subject, story), words[2..])
    [subject, .., "before", other] =>
      :apart(event(subject, story), event(other, story), gap_between(words))
    [subject, .., "after", other] =>
      :apart(event(other, story), event(subject, story), gap_between(words))
    else => fail Refusal.bad_sentence
  }
}

fn event(word: Str, story: Name) -> Text {
  names.parse_event(word, story) else fail Refusal.bad_name
}

fn thing(word: Str, story: Name) -> Text {
  names.parse_thing(word, story) else fail Refusal.bad_name
}

fn days_of(date: Str) -> DayRange { calendar.parse(date) else fail Refusal.bad_date }

fn dated_between(event: Str, first: Str, last: Str) -> Statement {
  :dated(event, closed_gap(days_of(first).first, days_of(last).last))
}

fn lasting(kind: Kind, span: Str, length: [Str]) -> Statement {
  :apart("{span}{kind.first_suffix}", "{span}{kind.last_suffix}", parse_length(length))
}

// Returns the gap in a sentence such as "a before b" or "a 3 days after b".
fn gap_between(words: [Str]) -> Gap {
  length = words[1..words.size - 2]
  if length.is_empty() { some_time } else { parse_length(length) }
}

fn parse_length(words: [Str]) -> Gap {
  match words {
    [count, unit] => closed_gap(days(count, unit), days(count, unit))
    ["at", "least", count, unit] => Gap { least: days(count, unit), most: none }
    ["at", "most", count, unit] => closed_gap(0, days(count, unit))
    [least, "to", most, unit] => closed_gap(days(least, unit), days(most, unit))
    [least, least_unit, "to", most, most_unit] =>
      closed_gap(days(least, least_unit), days(most, most_unit))
    else => fail Refusal.bad_length
  }
}

fn closed_gap(least: Int, most: Int) -> Gap {
  if least > most { fail Refusal.backwards_range }
  Gap { least, most }
}

// There are no months here, since they differ in length.
table days_per(unit: Str) -> Int? {
  "day" or "days"   => 1
  "week" or "weeks" => 7
  "year" or "years" => calendar.days_in_year
  else              => none
}

fn days(count: Str, unit: Str) -> Int {
  each = days_per(unit) else fail Refusal.bad_length
  each * (calendar.number_between(count, 0, max_days / each) else fail Refusal.bad_length)
}
