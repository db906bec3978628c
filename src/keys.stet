// What each key does.
import extra/tui { Key }
import ./reader { Reader }

pub table Command | keys: Str    | description: Str {
  down            | "j ↓"        | "Down a line"
  up              | "k ↑"        | "Up a line"
  page_down       | "Space PgDn" | "Down a screen"
  page_up         | "b PgUp"     | "Up a screen"
  start           | "g Home"     | "To the start"
  end             | "G End"      | "To the end"
  help            | "?"          | "These keys"
  quit            | "q"          | "Quit"
}

pub table command_for(key: Key) -> Command? {
  :char('j') or :down      => :down
  :char('k') or :up        => :up
  :char(' ') or :page_down => :page_down
  :char('b') or :page_up   => :page_up
  :char('g') or :home      => :start
  :char('G') or :end       => :end
  :char('?')               => :help
  :char('q')               => :quit
  else                     => none
}

pub type App { pub reader: Reader, pub shows_help: Bool = false, pub has_quit: Bool = false }

pub fn App.run(edit self, command: Command) {
  // A line of the last screen stays in sight, to read on from.
  screenful = max(@reader.height - 1, 1)
  match command {
    :down => @reader.move_by(1)
    :up => @reader.move_by(-1)
    :page_down => @reader.scroll_by(screenful)
    :page_up => @reader.scroll_by(-screenful)
    :start => @reader.move_by(-@reader.rows.size)
    :end => @reader.move_by(@reader.rows.size)
    :help => @shows_help = true
    :quit => @has_quit = true
  }
}
