fn read(sentence: Str) -> Statement { parse(sentence.words().list(), "s") }

fn gap(least: Int?, most: Int?) -> Gap { Gap { least, most } }

expect read("event meeting") == :declare(:event, "meeting")
expect read("character ada") == :declare(:character, "ada")

expect read("a in 2") == :dated("s/a", gap(730, 1094))
expect read("a on 0-02-01") == :dated("s/a", gap(31, 31))
expect read("a between 1 and 2-01") == :dated("s/a", gap(365, 760))
expect read("a before 2") == :dated("s/a", gap(none, 729))
expect read("a after 2") == :dated("s/a", gap(1095, none))

expect read("a before t/b") == :apart("s/a", "t/b", gap(1, none))
expect read("a after t/b.death") == :apart("t/b.death", "s/a", gap(1, none))
expect read("a with b") == :apart("s/a", "s/b", gap(0, 0))
expect read("a 2 weeks before b") == :apart("s/a", "s/b", gap(14, 14))
expect read("a at most 1 day after b") == :apart("s/b", "s/a", gap(0, 1))
expect read("a 6 days to 1 year after b") == :apart("s/b", "s/a", gap(6, 365))

expect read("v lasts 3 to 5 years") == :apart("s/v.start", "s/v.end", gap(1095, 1825))
expect read("t/c lives at least 2 years") == :apart("t/c.birth", "t/c.death", gap(730, none))
expect read("a during t/c") == :during("s/a", "t/c")

// A word of the language can be a name too.
expect read("event before after") == :apart("s/event", "s/after", gap(1, none))

expect read(each("", "a", "planet mars", "a beside b", "before b")) fails :bad_sentence
expect read(each("event t/a", "a during b.start", "A before b")) fails :bad_name
expect read(each("a in spring", "a before 2241-13")) fails :bad_date
expect read(each("v lasts", "v lasts 3 months", "a -1 days after b")) fails :bad_length
expect read("v lasts 1000000 years") fails :bad_length
expect read(each("v lasts 5 to 3 years", "a between 5 and 3")) fails :backwards_range

expect parse_all(" event  a;a in 2", "s").map(it => it.text) == ["event a", "a in 2"]
expect parse_all(each("event a;", "a in {"0".repeat(300)}"), "s") fails :bad_sentence

test "a statement uses its names, the things that those are part of, and their stories" {
  statement = read("t/ada.birth during war")
  expect statement.uses_name_as("t/ada.birth", :event) and statement.uses_name_as("s/war", :span)
  expect not statement.uses_name_as(each("t/ada", "s/war", "s/war.start"), :event)
  expect statement.uses_any_part_of(Set.of<Text>(["t/ada"])) and statement.uses_anything_in("t")
  expect not read("event a").uses_anything_in("s")
}

const vocabulary = "a t/b.end 3 999999 2-02 to at least years before after lasts in between and"

test "any run of words is read or refused, and no gap is empty" (choices: List<u8>) {
  words = vocabulary.words().list()
  statement = parse(choices.map(choice => words[choice % words.size]), "s") catch _ { return }
  if statement is :dated(_, found) | :apart(_, _, found) {
    expect (found.least else Int.min_value()) <= (found.most else Int.max_value())
  }
}
