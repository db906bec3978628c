// Runs the view with no terminal, and reads back what it draws.
import extra/term_ui as ui
import extra/tui { Frame }
import ./discussion { Discussion }
import ./keys { App }
import ./mail { Message }
import ./reader { Reader }
import ./samples { opening, reply }
import ./view

pub data Screen { app: App, session: ui.Session }

pub fn Screen.new(messages: [Message], columns: Int = 60, rows: Int = 12) -> Screen {
  var screen = Screen {
    app: App { reader: Reader.new(Discussion.new(messages)) },
    session: ui.Session.new((columns, rows)),
  }

  _ = screen.press("")
  screen
}

// Returns the lines on the screen after these keys, without the spaces that line them up.
pub fn Screen.press(edit self, keys: Str) -> List<Text> {
  @frame_after(keys).text().lines().map(line => line.words().list().join(" "))
}

pub fn Screen.frame_after(edit self, keys: Str) -> Frame {
  @session.send_keys(keys)
  @session.render((edit provider) => with ui.View = edit provider { view.show(edit @app) })
}

// Returns the text that's highlighted as a match after these keys, row by row.
pub fn Screen.matches_after(edit self, keys: Str) -> List<Text> {
  @frame_after(keys)
    .runs()
    .flat_map(runs => runs.filter(run => run.style == view.match_style).map(run => run.text))
}

// Returns the line that the cursor is on after these keys.
pub fn Screen.cursor_after(edit self, keys: Str) -> Text {
  lines = @press(keys)
  line = lines.first_where(each => each.starts_with("❯")) else panic("the cursor is out of sight")
  line.trim_prefix("❯").trim_prefix("▏").trim()
}

pub fn chain(length: Size) -> List<Message> {
  List.filled_by(length, n => if n == 0 {
    opening("P0", "")
  } else {
    reply("P{n}", "P{n - 1}", "")
  })
}

pub type Width = Int where 12 <= it <= 50

// Returns the characters of a text that can be seen, apart from quote marks.
pub fn ink(text: Str) -> Text {
  var kept = ""
  for char in text.replace("\x1b", "?").replace("7> ", "").chars {
    if not char.is_space() and char != '>' { kept.push_char(char) }
  }

  kept
}
