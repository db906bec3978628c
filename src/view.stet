// What the screen shows.
import fnv
import unicode
import extra/term_ui as ui
import extra/tui { Color, Frame, Style }
import ./body { Span }
import ./discussion { Discussion }
import ./highlights
import ./keys { App, Command }
import ./listing { Listing }
import ./page { Row, RowKind, Zoom, max_name_columns }
import ./reader { Reader }
import ./summary { Summary }
import ./typeset

// The columns on the left for the cursor, and the one that's left free on the right.
const left_margin = 2
const margins = left_margin + 1

// A row's date or size is left out unless there's this much room for the rest.
const min_text_columns = 32

pub const faint = Style { dim: true }
const accent = Style { color: :yellow }
pub const match_style = Style { color: :yellow, reverse: true }
const name_colors: [Color] = [:cyan, :green, :magenta, :blue]

// This runs again after every key, so it may change the state only for an event or a new size.
pub fn show(edit app: App) {
  ui.canvas(height: :fixed(1), (edit frame) => draw_title(edit frame, app.reader))
  ui.with_size((columns, rows) => {
    app.reader.resize(max(columns - margins, 1), rows)
    ui.canvas((edit frame) => if app.reader.list is some(shown) {
      draw_list(edit frame, app.reader.discussion, shown)
    } else {
      draw_document(edit frame, app.reader)
    })
  })

  ui.canvas(height: :fixed(1), (edit frame) => draw_bottom_line(edit frame, app))

  if app.shows_help { show_help(edit app) }
  ui.intercept_keys(event => not app.shows_help and app.handle(event))

  if app.has_quit { ui.quit() }
}

fn show_help(edit app: App) {
  ui.dialog("help", "Keys", width: :fixed(66), () => {
    for command in Command.all {
      ui.label("{unicode.pad_end(command.keys, 13)}{command.description}")
    }

    if ui.is_pressed(:escape) or ui.is_pressed(:char('?')) or ui.is_pressed(:char('q')) {
      app.shows_help = false
    }
  })
}

fn draw_bar(edit frame: Frame, left: Str, right: Str) {
  style = Style { reverse: true }
  right_start = frame.columns - tui.display_width(right) - 1
  frame.put(0, 0, " ".repeat(frame.columns), style)
  frame.put(1, 0, tui.truncate(left, max(right_start - 3, 0)), style)
  frame.put(right_start, 0, right, style)
}

fn draw_title(edit frame: Frame, current: Reader) {
  if current.list is some(shown) {
    return draw_bar(
      edit frame,
      "Search: {shown.query}",
      shown.results.size.with_noun("result", "results"),
    )
  }

  posts = current.discussion.thread.posts
  post = posts[current.row().post]
  levels = Zoom.all.map(zoom => if zoom == current.layout.zoom {
    "[{zoom.title}]"
  } else {
    " {zoom.title} "
  })

  draw_bar(edit frame, post.message.subject, levels.join(""))
}

fn draw_bottom_line(edit frame: Frame, app: App) {
  if app.prompt is some(typed) {
    // A column is left for the slash, and one for the cursor.
    frame.put(0, 0, "/{typeset.last_columns(typed, max(frame.columns - 2, 0))}", Style {})
    frame.cursor = frame.write_position()
  } else if app.has_found_nothing {
    draw_bar(edit frame, "Nothing matches “{app.last_query}”", "")
  } else if app.reader.list is some(shown) {
    draw_bar(
      edit frame,
      "{shown.cursor + 1}/{shown.results.size}",
      "Enter open  ← back  / search  ? keys",
    )
  } else {
    draw_status(edit frame, app.reader)
  }
}

fn draw_status(edit frame: Frame, current: Reader) {
  post = current.row().post
  order = current.discussion.thread.reading_order
  position = order.find(post) else panic("every post is in the reading order")
  whereabouts = "{position + 1}/{order.size} {current.discussion.sender(post)}"
  keys = hints(current).join("  ")
  if current.list_behind() is some(behind) {
    // If there's no room for all of this, it's the other keys that are cut off.
    which = "a next result ({behind.cursor + 1}/{behind.results.size})  {keys}"
    draw_bar(edit frame, whereabouts, tui.truncate(which, max(frame.columns - 1, 0)))
  } else {
    draw_bar(edit frame, whereabouts, keys)
  }
}

// Names the keys that do something on the current row.
fn hints(current: Reader) -> List<Text> {
  row = current.row()
  var keys = List<Text>()
  if current.answer_in_view() is some((index, answers)) and answers.size > 1 {
    keys.push("a next answer ({index + 1}/{answers.size})")
  }

  if row.link is not none or row.kind is :entry { keys.push("Enter {destination(row.kind)}") }
  if row.fold is not none and current.layout.zoom is :conversation {
    keys.push(if row.kind is :fold { "o open" } else { "o close" })
  }

  if current.can_go_back() { keys.push("← back") }
  keys + ["+ - zoom", "? keys"]
}

table destination(kind: RowKind) -> Str {
  :entry                               => "read"
  :heading                             => "parent"
  :remark or :quoted_remark or :answer => "answer"
  else                                 => "original"
}

fn draw_list(edit frame: Frame, whole: Discussion, shown: Listing) {
  columns = max(frame.columns - margins, 1)
  for line, content in shown.lines(frame.rows) {
    match content {
      :dimmed_heading(count) => frame.put(
        left_margin,
        line,
        unicode.pad_end("── In dimmed text: {count} ", columns, '─'),
        faint,
      )
      :result(index) => {
        result = shown.results[index]
        kind: RowKind = if result.is_dimmed {
          :aside
        } else if result.is_quoted {
          :quoted
        } else {
          :said
        }

        row = Summary(whole, result, columns)
        is_current = index == shown.cursor
        style = Style { ..text_style(kind), bold: is_current }
        if is_current { draw_cursor(edit frame, line) }
        frame.put(left_margin, line, row.name, Style {
          ..name_style(whole.sender(result.post)),
          reverse: is_current,
        })

        frame.append(" {row.label}{row.excerpt.before}", style)
        frame.append(row.excerpt.matched, match_style)
        frame.append(row.excerpt.after, style)
        frame.put(frame.columns - 1 - tui.display_width(row.trailer), line, row.trailer, faint)
      }
    }
  }
}

fn draw_cursor(edit frame: Frame, line: Size) { frame.put(0, line, "❯", Style { bold: true }) }

fn draw_document(edit frame: Frame, current: Reader) {
  for line, row in current.rows[current.top..].first_items(frame.rows) {
    is_current = current.top + line == current.cursor
    if is_current { draw_cursor(edit frame, line) }
    if current.highlight is some(passage) and row.passage().overlaps(passage) {
      frame.put(1, line, "▏", accent)
    }

    matched = if current.list_behind() is some(behind) {
      highlights.match_on(row, current.discussion, behind.current())
    } else {
      none
    }

    draw_row(edit frame, line, row, is_current, matched)
  }
}

fn draw_row(edit frame: Frame, line: Size, row: Row, is_current: Bool, matched: Span?) {
  var column = left_margin, end = frame.columns - 1
  trailer_width = tui.display_width(row.trailer)
  if trailer_width > 0 and end - trailer_width >= min_text_columns {
    frame.put(end - trailer_width, line, row.trailer, faint)
    end -= trailer_width + 2
  }

  frame.put(
    column,
    line,
    row.lead,
    if row.is_marked() or row.kind is :answer { accent } else { faint },
  )
  column += tui.display_width(row.lead)

  if not row.name.is_empty() {
    name = tui.truncate(row.name, (end - column - 1).clamp(0, max_name_columns))
      + if row.kind is :entry | :answer | :fold { ":" } else { "" }
    frame.put(column, line, name, Style { ..name_style(row.name), reverse: is_current })
    column += tui.display_width(name) + 1
  }

  text = tui.truncate(row.text, max(end - column, 0))
  frame.put(column, line, text, Style { ..text_style(row.kind), bold: is_current })
  if matched is some(Span { start, end: stop }) {
    indent = tui.display_width(row.text[..start])
    frame.put(column + indent, line, row.text[start..stop], match_style)
  }

  if row.kind is :heading {
    if not text.is_empty() { column += tui.display_width(text) + 1 }
    frame.put(column, line, "─".repeat(max(end - column + 1, 0)), faint)
  }
}

fn name_style(name: Str) -> Style {
  Style { color: name_colors[Int(fnv.hash_32(name)) % name_colors.size], bold: true }
}

table text_style(kind: RowKind) -> Style {
  :entry or :said or :remark or :blank => Style {}
  :heading or :answer or :aside or :fold or :credit => faint
  :warning                             => Style { color: :red }
  :notice                              => Style { italic: true }
  :quoted or :quoted_remark            => Style { color: :cyan }
}
