// Hands out long lists a page at a time. A cursor holds its list as it was when it was asked for,
// so stories that are accepted meanwhile can't make it skip or repeat a row.
import ./refusal { Refusal }

const max_open = 8
const max_rows = 100_000

pub type PageSize = Int where 1 <= it <= 1_000
pub const usual_page_size: PageSize = 100

// `cursor` is none on the last page.
pub data Page { rows: List<Text>, cursor: Int? }

pub fn Page.reply(self) -> Text {
  ending = if @cursor is some(id) { "MORE {id}" } else { "END" }
  var reply = "ROWS {@rows.size} {ending}"
  for row in @rows { reply.add("\n{row}") }
  reply
}

data Cursor { id: Int, rows: List<Text>, sent: Size }

// One connection's cursors, with the one that was used longest ago first.
pub type Cursors { open: List<Cursor> = [], last_id: Int = 0 }
  claim @open.size <= 8
  claim @open.size <= 1 or @open.sum(cursor => cursor.rows.size) <= 100_000

pub fn Cursors.new() -> Cursors { Cursors {} }

// Returns a list's first page. If there are more, it opens a cursor, which may close others.
pub fn Cursors.start(edit self, take rows: List<Text>) -> Page {
  if rows.size <= usual_page_size { return Page { rows, cursor: none } }
  @last_id += 1
  @advance(Cursor { id: @last_id, rows, sent: 0 }, usual_page_size)
}

// A cursor closes by itself after its last page.
pub fn Cursors.fetch(edit self, id: Int, size: PageSize) -> Page {
  cursor = @take_out(id)
  @advance(cursor, size)
}

pub fn Cursors.close(edit self, id: Int) { _ = @take_out(id) }

fn Cursors.take_out(edit self, id: Int) -> Cursor {
  at = @open.find_where(cursor => cursor.id == id) else fail Refusal.no_cursor(id)
  @open.remove(at)
}

fn Cursors.advance(edit self, take cursor: Cursor, size: PageSize) -> Page {
  rows = copy cursor.rows[cursor.sent..].first_items(size)
  cursor.sent += rows.size
  if cursor.sent == cursor.rows.size { return Page { rows, cursor: none } }

  id = cursor.id
  @open.push(cursor)
  while @open.size > 1 and are_too_many(@open) { _ = @open.remove(0) }
  Page { rows, cursor: id }
}

// A cursor keeps the rows that it has sent, so those count too.
fn are_too_many(cursors: [Cursor]) -> Bool {
  cursors.size > max_open or cursors.sum(cursor => cursor.rows.size) > max_rows
}
