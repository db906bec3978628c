// Runs the built program, PROGRAM, on a terminal of its own, for the scripts beside this file.
import exec
import io
import settings
import tasks
import extra/tui

const rows = 24
const columns = 80
const time_to_quit = 10s

pub type Program {
  // What it has been given, for the message of a panic.
  name: Text,
  // How long it may go without drawing anything.
  time_limit: Duration,
  child: exec.Child,
  screen: tui.Pane,
}

// Starts the program on a thread, which is the text of an mbox file.
pub fn Program.open(name: Str, thread: Str, time_limit: Duration) -> Program {
  program = settings.program("PROGRAM") else panic("PROGRAM isn't set")
  options = exec.Start {
    input: :terminal,
    output: :terminal,
    rows,
    columns,
    input_permit: exec.any_input(),
  }

  io.save("thread.mbox", thread)
  :started(child) = exec.start("{program} thread.mbox", options) else panic("it didn't start")
  Program { name, time_limit, child, screen: tui.Pane.new(columns, rows, 0) }
}

// Types the keys, and plays the program's output until its screen shows `text`.
pub fn Program.press(edit self, keys: Str, text: Str) {
  terminal = Exec.stream(@child, :input) else panic("it has no terminal")
  terminal.add(keys.bytes)
  while not @screen.frame(0).text().contains(text) {
    output = tasks.limit_waits(@time_limit, () => terminal.next()) catch _ { none }
    _ = @screen.push(
      output else panic("{@name}: it didn't show {text} in time, but {@screen.frame(0).text()}")
    )
  }
}

pub fn Program.quit(take self) {
  terminal = Exec.stream(@child, :input) else panic("it has no terminal")
  terminal.add("q".bytes)

  // Read to the end, since it can't end while the terminal's buffer is full.
  while tasks.limit_waits(time_to_quit, () => terminal.next()) is not none {}
  if not exec.wait_for_end(@child) is :exited(0) { panic("{@name}: it didn't end cleanly") }
}
