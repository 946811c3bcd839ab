import ./samples { story }

fn fit(sentences: Str, days: List<Int>) -> Bool {
  old_story = Entry { name: "old", story: story("old", "character ada"), days: [10, 20] }
  fit_their_stories([old_story, Entry { name: "new", story: story("new", sentences), days }])
}

// Which of the days from 0 to 30 the event `a` may have.
fn days_that_fit(sentence: Str) -> (Int?, Int?) {
  days = List.filled_by(31, day => day).filter(day => fit("event a; {sentence}", [day]))
  (days.first().map(day => day), days.last().map(day => day))
}

expect days_that_fit("a between 0-01-03 and 0-01-05") == (2, 4)
expect days_that_fit("a before old/ada.birth") == (0, 9)
expect days_that_fit("a 2 to 3 days after old/ada.death") == (22, 23)
expect days_that_fit("a during old/ada") == (10, 20)

test "a period can't end before it starts" {
  expect fit("period p", [5, 5]) and not fit("period p", [5, 4])
}

test "each name has to be declared once, and each event needs one day" {
  expect fit("event a; event b", [1, 2])
  expect not fit("event a; event b", [1]) and not fit("event a; event b", [1, 2, 3])
  expect not fit("event a; period a", [1, 2, 3])
  expect not fit("event a; {each("a before b", "b in 0", "a during b", "a during a")}", [1])
}
