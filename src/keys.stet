// What each key does.
import unicode
import extra/tui { Event, Key }
import ./conventions
import ./page { Zoom }
import ./reader { Reader }

pub table Command       | keys: Str    | works_in_list: Bool | description: Str {
  follow                | "Enter l →"  | true                | "Open a message or a result, or follow a link"
  back                  | "Bksp h ←"   | true                | "Go back to where you jumped from"
  search                | "/"          | true                | "Search for a phrase, or from:NAME and a phrase"
  leave_search          | "Esc"        | true                | "Go back to where you searched from"
  next_link             | "Tab"        | false               | "Next link"
  previous_link         | "Shift-Tab"  | false               | "Previous link"
  next_answer_or_result | "a"          | false               | "On to the next result, or answer to a remark"
  answered              | "u"          | false               | "Up to the remark or message that this answers"
  zoom_in               | "+"          | false               | "Zoom in, toward the full text"
  zoom_out              | "-"          | false               | "Zoom out, toward the outline"
  toggle_fold           | "o"          | false               | "Open or close a folded quotation or sign-off"
  next_message          | "n"          | false               | "Next message"
  previous_message      | "p"          | false               | "Previous message"
  down                  | "j ↓"        | true                | "Down a line"
  up                    | "k ↑"        | true                | "Up a line"
  page_down             | "Space PgDn" | true                | "Down a screen"
  page_up               | "b PgUp"     | true                | "Up a screen"
  start                 | "g Home"     | true                | "To the start"
  end                   | "G End"      | true                | "To the end"
  help                  | "?"          | true                | "These keys"
  quit                  | "q"          | true                | "Quit"
}

fn command_for(event: Event) -> Command? {
  match event {
    :key(:tab, :shift) => :previous_link
    :key(key, :plain) => command_for_key(key)
    else => none
  }
}

table command_for_key(key: Key) -> Command? {
  :enter or :char('l') or :right    => :follow
  :backspace or :char('h') or :left => :back
  :char('/')                        => :search
  :escape                           => :leave_search
  :tab                              => :next_link
  :char('u')                        => :answered
  :char('a')                        => :next_answer_or_result
  :char('+') or :char('=')          => :zoom_in
  :char('-')                        => :zoom_out
  :char('o')                        => :toggle_fold
  :char('n')                        => :next_message
  :char('p')                        => :previous_message
  :char('j') or :down               => :down
  :char('k') or :up                 => :up
  :char(' ') or :page_down          => :page_down
  :char('b') or :page_up            => :page_up
  :char('g') or :home               => :start
  :char('G') or :end                => :end
  :char('?')                        => :help
  :char('q')                        => :quit
  else                              => none
}

pub type App {
  pub reader: Reader,
  // The query that's being typed, if any.
  pub prompt: Text? = none,
  pub last_query: Text = "",
  // Whether the last key made a search that found nothing.
  pub has_found_nothing: Bool = false,
  pub shows_help: Bool = false,
  pub has_quit: Bool = false,
}

// Returns false if the event means nothing here, so that Ctrl-C and the like work as usual.
pub fn App.handle(edit self, event: Event) -> Bool {
  // Nothing that's typed into a query is taken for a command.
  claim if old @prompt is not none {
    @has_quit == old @has_quit
      and @shows_help == old @shows_help
      and (identical(@reader, old @reader)
        or (event is :key(:enter, _) and @reader.has_jumped_from(old @reader)))
  }

  @has_found_nothing = false
  if edit @prompt is some(typed) {
    match event {
      :key(:char(char), :plain) => typed.push_char(char)
      :paste(text) => typed.add(unwrapped(text))
      :key(:backspace, :plain) => _ = typed.pop()
      :key(:enter, :plain) => @submit()
      :key(:escape, :plain) => @prompt = none
      else => return false
    }
  } else {
    @run(command_for(event) else return false)
  }

  true
}

// Returns pasted text as one line, without the quote marks that followed its line breaks.
fn unwrapped(pasted: Str) -> Text {
  var joined = ""
  for at, line in pasted.replace("\r\n", "\n").replace("\r", "\n").lines() {
    joined.add(if at == 0 { line } else { " {conventions.split_quote_marks(line).1}" })
  }

  joined
}

fn App.submit(edit self) {
  typed = @prompt.take() else return
  if not unicode.trim(typed).is_empty() { @last_query = typed }
  if not @last_query.is_empty() { @has_found_nothing = not @reader.search(@last_query) }
}

pub fn App.run(edit self, command: Command) {
  // Only a jump or going back changes the way back.
  claim match command {
    :back => (old @reader.trail).last() is not some(from) or @reader.is_back_at(from)
    :leave_search => @reader.has_left_search(old @reader)
    :next_answer_or_result => @reader.has_same_way_back(old @reader)
    :follow | :answered => @reader.has_jumped_from(old @reader) or identical(@reader, old @reader)
    else => @reader.trail == old @reader.trail
  }

  if @reader.list is not none and not command.works_in_list { return }

  // A line of the last screen stays in sight, to read on from.
  screenful = max(@reader.height - 1, 1)
  match command {
    :follow => @reader.follow()
    :back => @reader.go_back()
    :search => @prompt = ""
    :leave_search => @reader.leave_search()
    :next_link => @reader.next_link(:forward)
    :previous_link => @reader.next_link(:backward)
    :next_answer_or_result => @reader.next_answer_or_result()
    :answered => @reader.go_up()
    :zoom_in => if Zoom.all.get(Int(@reader.layout.zoom) + 1) is some(zoom) {
      @reader.set_zoom(zoom)
    }
    :zoom_out => if Zoom.all.get(Int(@reader.layout.zoom) - 1) is some(zoom) {
      @reader.set_zoom(zoom)
    }
    :toggle_fold => @reader.toggle_fold()
    :next_message => @reader.next_message(:forward)
    :previous_message => @reader.next_message(:backward)
    :down => @reader.move_by(1)
    :up => @reader.move_by(-1)
    :page_down => @reader.scroll_by(screenful)
    :page_up => @reader.scroll_by(-screenful)
    :start => @reader.move_by(-@reader.length())
    :end => @reader.move_by(@reader.length())
    :help => @shows_help = true
    :quit => @has_quit = true
  }
}
