// longread FILE...
//
// Shows an email thread as one document, until the user quits.
import cli
import io
import screen_io { ScreenIo }
import terminal
import extra/term_ui as ui
import ./discussion { Discussion }
import ./keys { App }
import ./mail { Message }
import ./reader { Reader }
import ./view

// Shows an email thread as one document. Each FILE is an mbox file, one message, or a folder of
// those, such as a Maildir. Press ? in the reader for its keys.
data Options { files: Files }

type Files = List<cli.File> where it.size > 0

Options is cli.Cli { files as "FILE" }

// How long the program has to finish after a signal such as SIGTERM.
const time_to_stop = 5s

fn read_file(path: Path) -> List<Message> {
  mail.parse_file(io.read(path)) catch mail.NotMail(_) {
    fail NotMailFile { name: "{path.display()}" }
  }
}

type NotMailFile { name: Text }

// Reads the files that are directly in the folder, apart from hidden ones.
fn read_folder(folder: Path) -> List<Message> {
  var messages = List<Message>()
  for entry in io.list(folder) {
    if entry.stat.kind is not :folder and not entry.name.starts_with(".") {
      messages.append(read_file("{folder}/{entry.name}"))
    }
  }

  messages
}

fn is_folder(path: Path) -> Bool { io.stat(path)?.kind == :folder }

fn read_messages(path: Path) -> List<Message> {
  if not is_folder(path) { return read_file(path) }
  is_maildir = is_folder("{path}/cur") and is_folder("{path}/new")
  if is_maildir { read_folder("{path}/cur") + read_folder("{path}/new") } else { read_folder(path) }
}

// The reader has no work to lose in a panic, so its state isn't copied for each key.
fn run_on_screen(edit app: App) -> ui.Ending {
  (ending, received) = terminal.full_screen(time_to_stop, screen => with ScreenIo = screen.io() {
    options = ui.Options { uses_mouse: false }
    ui.run_without_undo(options, (edit provider) => with ui.View = edit provider {
      view.show(edit app)
    })
  })

  // If a signal stopped the program, it exits by that signal once main has returned.
  if received is some(signal) { Signals.exit_with_signal(signal) }
  ending
}

fn main() -> u8 {
  options = cli.read<Options>("longread") catch e { return cli.report(e) }
  messages = options.files.flat_map(file => read_messages(file.path())) catch e {
    return match e {
      io.Error(problem) => io.report(1, "longread: {problem}")
      NotMailFile(file) => io.report(1, "longread: {file.name} isn't a message or an mbox file")
    }
  }

  if messages.is_empty() {
    return io.report(1, "longread: there are no messages to read")
  }

  var app = App { reader: Reader.new(Discussion.new(messages)) }
  ending = run_on_screen(edit app) catch e {
    return io.report(1, "longread: can't use the terminal: {e}")
  }

  match ending {
    :quit => 0
    :interrupted => 130  // as a shell reports Ctrl-C
  }
}
