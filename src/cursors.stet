// Hands out long lists a page at a time. A cursor holds its list as it was when it was asked for,
// so stories that are accepted meanwhile can't make it skip or repeat a row.
import ./refusal { Refusal }

const max_open = 8
const max_rows = 100_000

pub type PageSize = Int where 1 <= it <= 1_000
pub const usual_page_size: PageSize = 100

// `cursor` is none on the last page.
pub data Page { rows: List<Text>, cursor: Int? }

pub fn Page.reply(self) -> Text {
  ending = if @cursor is some(id) { "MORE {id}" } else { "END" }
  var reply = "ROWS {@rows.size} {ending}"
  for row in @rows { reply.add("\n{row}") }
  reply
}

data Cursor { id: Int, rows: List<Text>, sent: Size }

spec fn Cursor.unsent(self) -> [Text] { @rows[min(@sent, @rows.size)..] }

// One connection's cursors, with the one that was used longest ago first.
pub type Cursors { open: List<Cursor> = [], last_id: Int = 0 }
  claim @open.size <= 8
  claim @open.size <= 1 or @open.sum(cursor => cursor.rows.size) <= 100_000
  claim every cursor in @open { cursor.id <= @last_id }
  claim every i, a in @open {
    every j, b in @open { i == j or a.id != b.id }
  }

// The cursor is open, and these are the rows that it has yet to give.
spec fn Cursors.owes(self, id: Int, rows: [Text]) -> Bool {
  any cursor in @open { cursor.id == id and cursor.unsent() == rows }
}

// The page begins the rows, and unless it has them all, its cursor owes the rest.
spec fn Cursors.continues(self, page: Page, rows: [Text]) -> Bool {
  page.rows.is_prefix_of(rows) and match page.cursor {
    none => page.rows.size == rows.size
    some(id) => page.rows.size > 0 and @owes(id, rows[page.rows.size..])
  }
}

// Any other cursor that's still open is as it was.
spec fn Cursors.leaves_others(self, before: Cursors, id: Int?) -> Bool {
  every cursor in @open { cursor.id == id or before.open.has(cursor) }
}

pub fn Cursors.new() -> Cursors { Cursors {} }

// Returns a list's first page. If there are more, it opens a cursor, which may close others.
pub fn Cursors.start(edit self, take rows: List<Text>) -> Page {
  claim @continues(result, old rows) and @leaves_others(old self, result.cursor)
  claim if result.cursor is some(id) { id > old @last_id }

  if rows.size <= usual_page_size { return Page { rows, cursor: none } }
  @last_id += 1
  @advance(Cursor { id: @last_id, rows, sent: 0 }, usual_page_size)
}

// A cursor closes by itself after its last page.
pub fn Cursors.fetch(edit self, id: Int, size: PageSize) -> Page {
  claim fails == not (old @open).any(cursor => cursor.id == id)
  claim @leaves_others(old self, id)
  claim if succeeds {
    (result.cursor is none or result.cursor == id)
      and every cursor in old @open { cursor.id != id or @continues(result, cursor.unsent()) }
  }

  cursor = @take_out(id)
  @advance(cursor, size)
}

pub fn Cursors.close(edit self, id: Int) {
  claim @leaves_others(old self, none)

  _ = @take_out(id)
}

fn Cursors.take_out(edit self, id: Int) -> Cursor {
  at = @open.find_where(cursor => cursor.id == id) else fail Refusal.no_cursor(id)
  @open.remove(at)
}

fn Cursors.advance(edit self, take cursor: Cursor, size: PageSize) -> Page {
  proved require cursor.id <= @last_id and every other in @open { other.id != cursor.id }

  rows = copy cursor.rows[cursor.sent..].first_items(size)
  cursor.sent += rows.size
  if cursor.sent == cursor.rows.size { return Page { rows, cursor: none } }

  id = cursor.id
  @open.push(cursor)
  while @open.size > 1 and are_too_many(@open) { _ = @open.remove(0) }
  Page { rows, cursor: id }
}

// A cursor keeps the rows that it has sent, so those count too.
fn are_too_many(cursors: [Cursor]) -> Bool {
  cursors.size > max_open or cursors.sum(cursor => cursor.rows.size) > max_rows
}
