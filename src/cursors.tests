import random

fn numbered(count: Int) -> List<Text> { List.filled_by(count, at => "row {at}") }

test "the pages have every row once and in order, and then the cursor is closed" {
  rows = numbered(each(0, 1, 100, 101, 200, 1_101))
  size: PageSize = each(1, 7, 100, 1_000)
  var cursors = Cursors()
  var page = cursors.start(rows), seen = copy page.rows
  while page.cursor is some(id) {
    page = cursors.fetch(id, size)
    expect page.rows.size == min(size, rows.size - seen.size) and not page.rows.is_empty()
    seen.extend(page.rows)
  }

  expect seen == rows
  expect cursors.fetch(1, size) fails :no_cursor(1)
}

test "a ninth cursor closes the one that was used longest ago" {
  var cursors = Cursors()
  for _ in 0..8 { _ = cursors.start(numbered(200)) }
  expect cursors.fetch(1, 1).rows == ["row 100"]
  expect cursors.start(numbered(200)).cursor == 9
  expect cursors.fetch(2, 1) fails :no_cursor(2)
  expect cursors.fetch(1, 1).rows == ["row 101"]
}

// ## Against a model

// What a plain model keeps of an open cursor. `list` is the turn in which it was asked for.
data Listed { id: Int, list: Int, size: Int, sent: Int, last_used: Int }

fn rows_of(list: Int, from: Int, to: Int) -> List<Text> {
  List.filled_by(to - from, at => "{list} {from + at}")
}

// Takes the cursors from the most recently used back, for as long as they fit beside the first.
fn survivors(all: [Listed]) -> List<Listed> {
  var kept = List<Listed>()
  for it in all.sorted_by(listed => -listed.last_used) {
    is_too_much = kept.size == 8 or kept.sum(listed => listed.size) + it.size > 100_000
    if is_too_much and not kept.is_empty() { break }
    kept.push(it)
  }

  kept
}

// Many sums of these are at the limit, or one row from it.
const short_sizes: List<Int> = [0, 100, 101, 102, 1_000]
const long_sizes: List<Int> = [25_000, 49_999, 50_000, 50_001, 99_899, 100_000, 100_001]

test "cursors close just when they must, and those that stay open give their rows in order" {
  set_time_limit(120s)
  var rng = random.new(each(0..8)), cursors = Cursors(), model = List<Listed>(), last_id = 0
  long_odds = each(2, 12)
  for turn in 0..150 {
    if model.is_empty() or rng.below(2) == 0 {
      sizes = if rng.below(long_odds) == 0 { long_sizes } else { short_sizes }
      size = sizes[rng.below(sizes.size)]
      page = cursors.start(rows_of(turn, 0, size))
      expect page.rows == rows_of(turn, 0, min(size, 100))
      if size > 100 {
        last_id += 1
        model =
          survivors(model + [Listed { id: last_id, list: turn, size, sent: 100, last_used: turn }])
      }

      expect page.cursor == if size > 100 { some(last_id) } else { none }
    } else {
      used = model.remove(rng.below(model.size))
      if rng.below(6) == 0 {
        cursors.close(used.id)
      } else {
        size: PageSize = [1, 100, 1_000][rng.below(3)]
        sent = min(used.sent + size, used.size)
        cursor = if sent < used.size { some(used.id) } else { none }
        expect cursors.fetch(used.id, size)
          == Page { rows: rows_of(used.list, used.sent, sent), cursor }
        if cursor is not none { model.push(Listed { ..used, sent, last_used: turn }) }
      }
    }

    expect cursors.open.map(it => it.id).sorted() == model.map(it => it.id).sorted()
  }
}
