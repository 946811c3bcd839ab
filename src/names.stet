// The names that writers give to stories and to what's in them.

const max_name_size = 48

pub type Name = Text where is_name(it)

fn is_name(text: Str) -> Bool {
  1 <= text.size <= max_name_size
    and text[0] is 'a'..='z'
    and text.bytes.all(byte => byte is 'a'..='z' | '0'..='9' | '-')
}

pub fn parse_name(word: Str) -> Name? { Name.of(word) }

expect parse_name("voyage-2") == "voyage-2"
expect parse_name(each("", "2241", "-a", "Ada", "a/b", "a.b", "é")) is none
expect parse_name("a".repeat(48)) is not none and parse_name("a".repeat(49)) is none

// What a story can declare. A period or a character has two events, which are named by a suffix.
pub table Kind | first_suffix: Str | last_suffix: Str {
  event        | ""                | ""
  period       | ".start"          | ".end"
  character    | ".birth"          | ".death"
}

// Reads the name of something declared, and returns it in full, as in founding/ada. A name with no
// story in front belongs to `own_story`.
pub fn parse_thing(word: Str, own_story: Name?) -> Text? {
  (first, second) = word.cut('/')
  name = second else return "{try own_story}/{try parse_name(first)}"
  "{try parse_name(first)}/{try parse_name(name)}"
}

// The same for an event, which may have a suffix, as in founding/ada.birth.
pub fn parse_event(word: Str, own_story: Name?) -> Text? {
  thing = thing_of(word)
  suffix = word[thing.size..]
  if not Kind.all.any(kind => suffix == kind.first_suffix or suffix == kind.last_suffix) {
    return none
  }

  "{try parse_thing(thing, own_story)}{suffix}"
}

// Returns an event's name without its suffix.
pub fn thing_of(event: Str) -> Str { event.cut('.').0 }

// Whether this is the full name of something in the story. It needn't still be declared there.
pub fn belongs_to(full_name: Str, story: Name) -> Bool {
  full_name.starts_with(story) and full_name.get(story.size) == '/'
}

expect belongs_to("founding/ada.birth", "founding")
expect not belongs_to(each("founding-two/fair", "found/a", "exile/founding"), "founding")

expect parse_event("meeting", "exile") == "exile/meeting"
expect parse_event("founding/ada.birth", none) == "founding/ada.birth"
expect parse_event("meeting", none) is none
expect parse_event(each("a.", "a.middle", "a/", "/a", "a/b/c", "a.end.end"), "exile") is none
