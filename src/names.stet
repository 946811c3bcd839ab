// The names that writers give to stories and to what's in them.

const max_name_size = 48

pub type Name = Text where is_name(it)

fn is_name(text: Str) -> Bool {
  1 <= text.size <= max_name_size
    and text[0] is 'a'..='z'
    and text.bytes.all(byte => byte is 'a'..='z' | '0'..='9' | '-')
}

pub fn parse_name(word: Str) -> Name? { Name.of(word) }

expect parse_name("voyage-2") == "voyage-2"
expect parse_name(each("", "2241", "-a", "Ada", "a/b", "a.b", "é")) is none
expect parse_name("a".repeat(48)) is not none and parse_name("a".repeat(49)) is none
