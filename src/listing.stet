// A search's results, and where the user is among them.
import ./page { Zoom }
import ./search { Result }

pub type Listing {
  // As it was typed.
  pub readonly query: Text,
  pub readonly results: List<Result>,
  // The zoom at which a result opens.
  pub readonly zoom: Zoom,
  // The index of the current result.
  pub readonly cursor: Size = 0,
  // The first line on the screen, unless that has shrunk since.
  top: Size = 0,
} where cursor < results.size

// The list has a line for each result, and a heading above those in dimmed text.
pub type Line = result(index: Size) | dimmed_heading(count: Size)

// Returns none if there are no results.
pub fn Listing.new(query: Str, take results: List<Result>, zoom: Zoom) -> Listing? {
  if results.is_empty() { none } else { Listing { query, results, zoom } }
}

pub fn Listing.current(self) -> Result { @results[@cursor] }

fn Listing.first_dimmed(self) -> Size { @results.partition_point(result => not result.is_dimmed) }

fn Listing.line_of(self, index: Size) -> Size {
  if index < @first_dimmed() { index } else { index + 1 }
}

fn Listing.line_count(self) -> Size { @line_of(@results.size - 1) + 1 }

// Scrolls from `top` only as far as the cursor needs. The first dimmed result brings its heading.
fn Listing.top_near(self, top: Int, height: Size) -> Size {
  line = @line_of(@cursor)
  highest = if @cursor == @first_dimmed() { line - 1 } else { line }
  max(max(min(min(top, highest), @line_count() - height), line - height + 1), 0)
}

// Returns the lines that are in sight on a screen of this height.
pub fn Listing.lines(self, height: Size) -> List<Line> {
  (top, heading) = (@top_near(@top, height), @first_dimmed())
  List.filled_by(min(height, @line_count() - top), offset => {
    line = top + offset
    if line == heading {
      Line.dimmed_heading(@results.size - heading)
    } else {
      Line.result(if line < heading { line } else { line - 1 })
    }
  })
}

// Moves the cursor, and scrolls by `scrolled` lines too. Both stop at the ends of the list.
pub fn Listing.move_by(edit self, rows: Int, scrolled: Int, height: Size) {
  top = @top_near(@top, height) + scrolled
  @cursor = (@cursor + rows).clamp(0, @results.size - 1)
  @top = @top_near(top, height)
}

// Moves to the next result, or from the last to the first.
pub fn Listing.go_round(edit self, height: Size) {
  @move_by((@cursor + 1) % @results.size - @cursor, 0, height)
}
