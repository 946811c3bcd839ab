fn numbered(count: Int) -> List<Text> { List.filled_by(count, at => "row {at}") }

test "the pages have every row once and in order, and then the cursor is closed" {
  rows = numbered(each(0, 1, 100, 101, 200, 1_101))
  size: PageSize = each(1, 7, 100, 1_000)
  var cursors = Cursors()
  var page = cursors.start(rows), seen = copy page.rows
  while page.cursor is some(id) {
    page = cursors.fetch(id, size)
    expect page.rows.size == min(size, rows.size - seen.size) and not page.rows.is_empty()
    seen.extend(page.rows)
  }

  expect seen == rows
  expect cursors.fetch(1, size) fails :no_cursor(1)
}

test "a ninth cursor closes the one that was used longest ago" {
  var cursors = Cursors()
  for _ in 0..8 { _ = cursors.start(numbered(200)) }
  expect cursors.fetch(1, 1).rows == ["row 100"]
  expect cursors.start(numbered(200)).cursor == 9
  expect cursors.fetch(2, 1) fails :no_cursor(2)
  expect cursors.fetch(1, 1).rows == ["row 101"]
}
