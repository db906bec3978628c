// Where the user is in the document, and how that changes. It knows nothing about keys or styles.
import ./concordance { Passage }
import ./discussion { Discussion }
import ./document { Layout }
import ./highlights
import ./listing { Listing }
import ./outline
import ./page { Row, Zoom }
import ./row_rules { are_rows_of }
import ./search { Query, Result }

pub type Reader {
  pub readonly discussion: Discussion,
  pub readonly layout: Layout,
  pub readonly rows: List<Row>,
  pub readonly cursor: Size = 0,
  // The first row on the screen.
  pub readonly top: Size = 0,
  pub readonly height: Size = 24,
  // What the last jump led to.
  pub readonly highlight: Passage? = none,
  // The results that are shown in place of the document, if any.
  pub readonly list: Listing? = none,
  // Where each jump or search was made from, with the latest last.
  pub readonly trail: List<Stop> = [],
}
  claim are_rows_of(@rows, @discussion, @layout)
  // A list always has a place to go back to.
  claim @list is none or not @trail.is_empty()
  claim @trail.first() is not some(:list(_))
  claim every method { identical(@discussion, old @discussion) }

// A place to go back to. A list is always right above the place that its search was made from.
pub type Stop = document(Bookmark) | list(Listing)

// Where the cursor is, in terms that outlast a change of layout.
pub data Bookmark { zoom: Zoom, row: Row, index: Size, screen_line: Int, highlight: Passage? }

// Whether a jump from `before` has been added to the trail, and nothing else has changed there.
pub spec fn Reader.has_jumped_from(self, before: Reader) -> Bool {
  @trail.size == before.trail.size + 1
    and before.trail.is_prefix_of(@trail)
    and @trail.last() is some(from)
    and match from {
      :list(shown) => before.list == shown
      :document(bookmark) => before.list is none
        and bookmark.zoom == before.layout.zoom
        and bookmark.index == before.cursor
        and before.rows.get(before.cursor) == bookmark.row
    }
}

// Whether the trail is as it was, apart from which result is current in a list at its end.
pub spec fn Reader.has_same_way_back(self, before: Reader) -> Bool {
  @trail == before.trail
    or (@trail.size == before.trail.size
      and @trail.last() is some(:list(now))
      and before.trail.last() is some(:list(was))
      and (now.query, now.results, now.zoom) == (was.query, was.results, was.zoom)
      and every at in 0..@trail.size - 1 { @trail[at] == before.trail[at] })
}

// Whether it's back at the stop below the latest list, or has stayed put if there's no list.
pub spec fn Reader.has_left_search(self, before: Reader) -> Bool {
  listed: Int? = if before.list is none {
    before.trail.find_last_where(stop => stop is :list(_))
  } else {
    before.trail.size
  }

  latest = listed else return identical(self, before)
  from = before.trail.get(latest - 1) else return false
  @is_back_at(from) and @trail == before.trail[..latest - 1]
}

pub spec fn Reader.is_back_at(self, stop: Stop) -> Bool {
  match stop {
    :list(shown) => @list == shown
    :document(bookmark) => @list is none and @is_at(bookmark)
  }
}

// Whether the cursor is in the bookmark's message at its zoom, and on its very row if that's still
// in the document.
pub spec fn Reader.is_at(self, bookmark: Bookmark) -> Bool {
  row = @rows.get(@cursor) else return false
  @layout.zoom == bookmark.zoom
    and (bookmark.row.kind is :blank
      or (row.post == bookmark.row.post
        and (row == bookmark.row or not @rows.has(bookmark.row))
        and (@cursor == bookmark.index or @rows.get(bookmark.index) != bookmark.row)))
}

// Whether the cursor is on a row that has some of these words, or else at the start of their post
// because none does.
pub spec fn Reader.is_showing(self, target: Passage) -> Bool {
  row = @rows.get(@cursor) else return false
  is_row_for(row, target, @rows)
}

spec fn is_row_for(row: Row, target: Passage, rows: [Row]) -> Bool {
  row.post == target.post
    and (has_some_of(row, target)
      or (row.kind is :heading | :entry and not any other in rows { has_some_of(other, target) }))
}

spec fn has_some_of(row: Row, target: Passage) -> Bool {
  row.post == target.post
    and max(row.words.start, target.words.start) < min(row.words.end, target.words.end)
}

// Whether the cursor is in a result's message, and no closed fold has any of its match.
pub spec fn Reader.is_on(self, found: Result) -> Bool {
  @rows.get(@cursor)?.post == found.post
    and (found.place is not :text(words) or every row in @rows {
      not (row.kind is :fold and has_some_of(row, Passage { post: found.post, words }))
    })
}

pub fn Reader.new(take whole: Discussion) -> Reader {
  require not whole.thread.posts.is_empty()
  claim identical(result.discussion, whole)

  layout = Layout { zoom: :outline, columns: 80 }
  Reader { layout, rows: outline.rows(whole, layout.columns), discussion: whole }
}

pub fn Reader.row(self) -> read Row { @rows[@cursor] }

fn Reader.lay_out(edit self, zoom: Zoom, columns: Size) {
  @rows.clear()
  @layout.zoom = zoom
  @layout.columns = columns
  @rows = if zoom is :outline {
    outline.rows(@discussion, columns)
  } else {
    document.all_rows(@discussion, @layout)
  }
}

pub fn Reader.resize(edit self, columns: Size, height: Size) {
  claim @trail == old @trail

  @height = max(height, 1)
  if columns == @layout.columns { return @place(@cursor, @top) }

  here = @bookmark()
  @lay_out(@layout.zoom, columns)
  @go_to(here)
}

pub fn Reader.set_zoom(edit self, zoom: Zoom) {
  here = @bookmark()

  // A message that's opened from the outline goes to the top of the screen.
  @go_to(Bookmark {
    ..here,
    zoom,
    screen_line: if @layout.zoom is :outline { 0 } else { here.screen_line },
  })
}

// Opens or closes the fold that the cursor is on.
pub fn Reader.toggle_fold(edit self) {
  here = @bookmark()
  post = here.row.post
  fold = here.row.fold else return
  if @layout.zoom is not :conversation { return }

  start = @find(page.heading_of(post))
  if @layout.opened.has((post, fold)) {
    _ = @layout.opened.swap_remove((post, fold))
  } else {
    @layout.opened.add((post, fold))
  }

  section = document.rows(@discussion, post, @layout)
  @rows.retain(row => row.post != post)
  rest = @rows.split_off(start)
  proof row_rules.replacing_a_message_is_safe(
    old @rows,
    @discussion,
    old @layout,
    @layout,
    post,
    section,
    start,
  )
  @rows.append(section)
  @rows.append(rest)
  @place(@find_like(here.row), @top)
}

fn Reader.bookmark(self) -> Bookmark {
  Bookmark {
    zoom: @layout.zoom,
    row: @row(),
    index: @cursor,
    screen_line: @cursor - @top,
    highlight: @highlight,
  }
}

fn Reader.go_to(edit self, bookmark: Bookmark) {
  claim @is_at(bookmark)

  if bookmark.zoom != @layout.zoom { @lay_out(bookmark.zoom, @layout.columns) }

  @highlight = bookmark.highlight
  is_unmoved = @rows.get(bookmark.index) == bookmark.row
  found = if is_unmoved { bookmark.index } else { @find_like(bookmark.row) }
  @place(found, found - bookmark.screen_line)
}

// Returns the row that has taken the place of one from another layout.
fn Reader.find_like(self, wanted: Row) -> Size {
  claim result < @rows.size and @rows[result].post == wanted.post
  claim @rows[result] == wanted or not @rows.has(wanted)
  claim wanted.kind is :blank or @rows[result].kind is not :blank

  if @rows.find(wanted) is some(unchanged) { return unchanged }

  same = @rows.find_where(row => {
    (row.post, row.kind, row.words, row.notice, row.link)
      == (wanted.post, wanted.kind, wanted.words, wanted.notice, wanted.link)
  })

  same else @find(wanted.passage())
}

// Returns the first row that shows some of a passage, or else its post's first row.
fn Reader.find(self, passage: Passage) -> Size {
  claim result < @rows.size
    and is_row_for(@rows[result], passage, @rows)
    and @rows[result].kind is not :blank

  @rows.find_where(row => row.passage().overlaps(passage))
    else @rows.find_where(row => row.post == passage.post and row.starts_message())
    else panic("every post has a row")
}

// Stops at the ends of the document, and scrolls from `top` only as far as the cursor needs.
fn Reader.place(edit self, cursor: Int, top: Int) {
  claim @cursor < @rows.size
  claim if @rows.get(cursor) is some(wanted) and wanted.kind is not :blank { @cursor == cursor }

  var row = cursor.clamp(0, @rows.size - 1)

  // The cursor steps over a blank row. There are never two together, nor one at the start.
  if @rows[row].kind is :blank {
    row += if @cursor < row < @rows.size - 1 { 1 } else { -1 }
  }

  @cursor = row
  @top = max(top.clamp(row - @height + 1, row), 0)

  // The outline is kept full, but the last message may scroll to the top like any other.
  if @layout.zoom is :outline { @top = min(@top, max(@rows.size - @height, 0)) }
}

// Returns how many rows or results there are to move through.
pub fn Reader.length(self) -> Size { @list?.results.size else @rows.size }

pub fn Reader.move_by(edit self, rows: Int) {
  if edit @list is some(shown) { return shown.move_by(rows, 0, @height) }
  @place(@cursor + rows, @top)
}

pub fn Reader.scroll_by(edit self, rows: Int) {
  if edit @list is some(shown) { return shown.move_by(rows, rows, @height) }
  @place(@cursor + rows, min(@top + rows, max(@rows.size - @height, @top)))
}

pub type Direction = forward | backward

fn Reader.find_next(self, direction: Direction, is_wanted: fn(Row) -> Bool) -> Size? {
  match direction {
    :forward => @rows[@cursor + 1..].find_where(is_wanted).map(offset => Size(@cursor + 1 + offset))
    :backward => @rows[..@cursor].find_last_where(is_wanted)
  }
}

pub fn Reader.next_message(edit self, direction: Direction) {
  found = @find_next(direction, row => row.starts_message()) else return
  @place(found, if @layout.zoom is :outline { @top } else { found })
}

pub fn Reader.next_link(edit self, direction: Direction) {
  @place(
    @find_next(direction, row => row.kind is :fold | :credit | :warning | :answer) else return,
    @top,
  )
}

// Follows the current row's link. In the outline, that opens the message, and in a list, the
// result.
pub fn Reader.follow(edit self) {
  claim if old @list is some(shown) {
    @has_jumped_from(old self)
      and @list is none
      and @layout.zoom == shown.zoom
      and @is_on(shown.current())
  } else if old @layout.zoom is :outline {
    @has_jumped_from(old self) and @layout.zoom is :conversation
  } else if (old @rows).get(old @cursor)?.link is some(target) {
    @has_jumped_from(old self) and @is_showing(target)
  } else {
    identical(self, old self)
  }

  if @list is some(shown) {
    (result, zoom) = (shown.current(), copy shown.zoom)
    @leave()
    @show_result(result, zoom)
  } else if @layout.zoom is :outline {
    @leave()
    @set_zoom(:conversation)
  } else {
    @jump(@row().link else return)
  }
}

// Jumps to the remark that the current row answers, or else to the message that it replies to.
pub fn Reader.go_up(edit self) {
  claim @has_jumped_from(old self) or identical(self, old self)

  parent = @discussion.thread.posts[@row().post].parent.map(post => page.heading_of(post))
  @jump(@discussion.remark_answered(@row().passage()) else parent else return)
}

// If the last jump was from a remark to an answer, returns which of the remark's answers that is,
// and all of them.
pub fn Reader.answer_in_view(self) -> (Size, [Passage])? {
  :document(Bookmark { row: from, .. }) = try @trail.last() else return none
  if not (from.is_marked() or from.kind is :answer) or from.words.size() == 0 { return none }

  answers =
    @discussion.answers_to(from.post, @discussion.bodies[from.post].sentence_at(from.words.start))
  (try answers.find(try @highlight), answers)
}

// If the last jump was from a list to one of its results, returns that list.
pub fn Reader.list_behind(self) -> read Listing? {
  if @list is none and @trail.last() is some(:list(behind)) { behind } else { none }
}

// Goes round a remark's answers or a list's results. Going back from any of them returns to the
// remark, or to that result in the list.
pub fn Reader.next_answer_or_result(edit self) {
  claim @has_same_way_back(old self)

  if edit @trail.last() is some(:list(behind)) {
    behind.go_round(@height)
    (result, zoom) =
      (behind.current(), if @layout.zoom is :outline { behind.zoom } else { @layout.zoom })
    return @show_result(result, zoom)
  }

  (index, answers) = @answer_in_view() else return
  @show(copy answers[(index + 1) % answers.size])
}

// Adds what's shown to the trail.
fn Reader.leave(edit self) {
  @trail.push(if @list.take() is some(shown) { :list(shown) } else { :document(@bookmark()) })
}

fn Reader.jump(edit self, target: Passage) {
  @leave()
  @show(target)
}

fn Reader.show(edit self, target: Passage) {
  claim @is_showing(target)

  @highlight = target
  @bring_into_sight(@find(target))
}

// Goes to the row where a match starts, and opens any fold that hides some of it.
fn Reader.show_result(edit self, found: Result, zoom: Zoom) {
  claim @is_on(found) and @layout.zoom == zoom

  if zoom != @layout.zoom {
    @lay_out(zoom, @layout.columns)
    @place(0, 0)
  }

  if found.place is :text(words) { @open_folds_over(Passage { post: found.post, words }) }

  @highlight = none
  @bring_into_sight(
    if found.place is :whole_message {
      @find(page.heading_of(found.post))
    } else {
      @rows.find_where(row => highlights.match_on(row, @discussion, found) is not none)
        else panic("a match is on a row once its folds are open")
    }
  )
}

fn Reader.open_folds_over(edit self, passage: Passage) {
  claim every row in @rows { not (row.kind is :fold and has_some_of(row, passage)) }
  claim @layout.zoom == old @layout.zoom

  while @rows.find_where(row => row.kind is :fold and row.passage().overlaps(passage))
      is some(fold) {
    @place(fold, @top)
    @toggle_fold()
  }
}

// The screen stays still if it can. Otherwise it shows what leads up to the row.
fn Reader.bring_into_sight(edit self, found: Size) {
  is_in_sight = @top <= found < @top + @height - @height / 4
  lines_above = if @rows[found].kind is :heading { 0 } else { @height / 3 }
  @place(found, if is_in_sight { @top } else { found - lines_above })
}

// Lists what matches a query. If nothing does, it returns false.
pub fn Reader.search(edit self, typed: Str) -> Bool {
  claim if result {
    @has_jumped_from(old self) and @list is not none
  } else {
    identical(self, old self)
  }

  claim if Query.parse(typed) is some(query) {
    search.find_all(@discussion, query) == if result { @list?.results else [] } else { [] }
  }

  results = search.find_all(@discussion, Query.parse(typed) else return false)
  zoom = @list?.zoom else if @layout.zoom is :full_text { :full_text } else { :conversation }
  found = Listing.new(typed, results, zoom) else return false
  @leave()
  @list = found
  true
}

pub fn Reader.can_go_back(self) -> Bool { not @trail.is_empty() }

pub fn Reader.go_back(edit self) {
  claim if (old @trail).last() is some(from) {
    @is_back_at(from) and @trail + [from] == old @trail
  } else {
    identical(self, old self)
  }

  match take (@trail.pop() else return) {
    :list(shown) => @list = shown
    :document(bookmark) => {
      @list = none
      @go_to(bookmark)
    }
  }
}

// Goes back to where the latest search was made from.
pub fn Reader.leave_search(edit self) {
  claim @has_left_search(old self)

  if @list is none {
    @trail.truncate(@trail.find_last_where(stop => stop is :list(_)) else return)
  }

  @go_back()
}
