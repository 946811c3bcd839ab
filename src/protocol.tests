expect parse(each("OPEN exile", "  open\texile "), none) == :open("exile")
expect parse(each("OPEN", "OPEN Exile", "OPEN my exile"), none) == :open(none)
expect parse(each("", "EAT pears"), none) fails :unknown_command
expect parse([0xff], none) fails :unknown_command
expect parse(concat(["OPEN caf", [0xe9]]), "exile") == :open(none)

expect parse("STATE  event \t duel", "exile")
  == :state([Sentence { text: "event duel", statement: :declare(:event, "duel") }])

expect parse("STATE event duel", none) fails :no_draft
expect parse(each("RETRACT", "RETRACT 0", "RETRACT x"), "exile") fails :usage("RETRACT number")

expect parse("SUBMIT", "s") == :submit(:plain) and parse("DISCARD anyway", "s") == :discard(:anyway)
expect parse(each("SUBMIT now", "DISCARD anyway anyway", "WITHDRAW K now"), "s") fails :usage(_)
expect parse("WITHDRAW anyway", none) == :withdraw("anyway", :plain)
expect parse("withdraw anyway AnyWay", none) == :withdraw("anyway", :anyway)
expect parse(each("WITHDRAW anyway k", "WITHDRAW k anyway now"), none) fails :usage(_)

expect parse("FETCH 2 1000", none) == :fetch(2, 1_000)
expect parse(each("FETCH 2 0", "FETCH 2 1001", "FETCH"), none) fails :usage(_)

expect parse("ORDER a t/b.end", "s") == :query(:order("s/a", "t/b.end"))
expect parse("WHEN a", none) fails :no_draft

expect parse("mentions founding", none) == :query(:mentions("founding"))
expect parse(each("MENTIONS", "MENTIONS a b"), "s") fails :usage("MENTIONS story")
expect parse(each("MENTIONS *", "MENTIONS founding/ada"), "s") fails :bad_name

test "any line is read or refused" (command: Command, rest: List<u8>, open_draft: Name?) {
  _ = parse(concat(["{command.name} ", rest]), open_draft) catch _ { return }
}
