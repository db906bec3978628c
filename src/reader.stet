// Where the user is in the document, and how that changes. It knows nothing about keys or styles.
import ./outline
import ./page { Row }
import ./thread { Thread }

pub type Reader {
  pub readonly thread: Thread,
  pub readonly rows: List<Row>,
  pub readonly cursor: Size = 0,
  // The first row on the screen.
  pub readonly top: Size = 0,
  columns: Size = 80,
  pub readonly height: Size = 24,
}

pub fn Reader.new(take whole: Thread) -> Reader {
  require not whole.posts.is_empty()

  Reader { rows: outline.rows(whole, 80), thread: whole }
}

pub fn Reader.row(self) -> read Row { @rows[@cursor] }

pub fn Reader.resize(edit self, columns: Size, height: Size) {
  @height = max(height, 1)
  if columns != @columns {
    @columns = columns
    @rows = outline.rows(@thread, columns)
  }

  @place(@cursor, @top)
}

// Stops at the ends of the document, and scrolls from `top` only as far as the cursor needs.
fn Reader.place(edit self, cursor: Int, top: Int) {
  @cursor = cursor.clamp(0, @rows.size - 1)
  @top = top.clamp(@cursor - @height + 1, @cursor).clamp(0, max(@rows.size - @height, 0))
}

pub fn Reader.move_by(edit self, rows: Int) { @place(@cursor + rows, @top) }

pub fn Reader.scroll_by(edit self, rows: Int) { @place(@cursor + rows, @top + rows) }
