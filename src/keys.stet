// What each key does.
import extra/tui { Event, Key }
import ./page { Zoom }
import ./reader { Reader }

pub table Command  | keys: Str    | description: Str {
  follow           | "Enter l →"  | "Open a message, or follow a link"
  back             | "Bksp h ←"   | "Go back to where you jumped from"
  next_link        | "Tab"        | "Next link"
  previous_link    | "Shift-Tab"  | "Previous link"
  next_answer      | "a"          | "On to the next answer to the same remark"
  answered         | "u"          | "Up to the remark or message that this answers"
  zoom_in          | "+"          | "Zoom in, toward the full text"
  zoom_out         | "-"          | "Zoom out, toward the outline"
  toggle_fold      | "o"          | "Open or close a folded quotation"
  next_message     | "n"          | "Next message"
  previous_message | "p"          | "Previous message"
  down             | "j ↓"        | "Down a line"
  up               | "k ↑"        | "Up a line"
  page_down        | "Space PgDn" | "Down a screen"
  page_up          | "b PgUp"     | "Up a screen"
  start            | "g Home"     | "To the start"
  end              | "G End"      | "To the end"
  help             | "?"          | "These keys"
  quit             | "q"          | "Quit"
}

pub fn command_for(event: Event) -> Command? {
  match event {
    :key(:tab, :shift) => :previous_link
    :key(key, :plain) => command_for_key(key)
    else => none
  }
}

table command_for_key(key: Key) -> Command? {
  :enter or :char('l') or :right    => :follow
  :backspace or :char('h') or :left => :back
  :tab                              => :next_link
  :char('u')                        => :answered
  :char('a')                        => :next_answer
  :char('+') or :char('=')          => :zoom_in
  :char('-')                        => :zoom_out
  :char('o')                        => :toggle_fold
  :char('n')                        => :next_message
  :char('p')                        => :previous_message
  :char('j') or :down               => :down
  :char('k') or :up                 => :up
  :char(' ') or :page_down          => :page_down
  :char('b') or :page_up            => :page_up
  :char('g') or :home               => :start
  :char('G') or :end                => :end
  :char('?')                        => :help
  :char('q')                        => :quit
  else                              => none
}

pub type App { pub reader: Reader, pub shows_help: Bool = false, pub has_quit: Bool = false }

pub fn App.run(edit self, command: Command) {
  // Only a jump or going back changes the way back.
  claim match command {
    :back => (old @reader.trail).last() is not some(from) or @reader.is_at(from)
    :follow | :answered => @reader.has_jumped_from(old @reader) or identical(@reader, old @reader)
    else => @reader.trail == old @reader.trail
  }

  // A line of the last screen stays in sight, to read on from.
  screenful = max(@reader.height - 1, 1)
  match command {
    :follow => @reader.follow()
    :back => @reader.go_back()
    :next_link => @reader.next_link(:forward)
    :previous_link => @reader.next_link(:backward)
    :next_answer => @reader.next_answer()
    :answered => @reader.go_up()
    :zoom_in => if Zoom.all.get(Int(@reader.layout.zoom) + 1) is some(zoom) {
      @reader.set_zoom(zoom)
    }
    :zoom_out => if Zoom.all.get(Int(@reader.layout.zoom) - 1) is some(zoom) {
      @reader.set_zoom(zoom)
    }
    :toggle_fold => @reader.toggle_fold()
    :next_message => @reader.next_message(:forward)
    :previous_message => @reader.next_message(:backward)
    :down => @reader.move_by(1)
    :up => @reader.move_by(-1)
    :page_down => @reader.scroll_by(screenful)
    :page_up => @reader.scroll_by(-screenful)
    :start => @reader.move_by(-@reader.rows.size)
    :end => @reader.move_by(@reader.rows.size)
    :help => @shows_help = true
    :quit => @has_quit = true
  }
}
