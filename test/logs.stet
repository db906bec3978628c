// Opens threads with a long log of identical lines in the built program, PROGRAM, on a terminal of
// its own. Each has to open in a few seconds, and show the line that was changed.
import exec
import io
import net
import settings
import tasks
import extra/tui

const line = "worker retry failed on queue main"
const header = "\n\n-----Original Message-----\nFrom: Ann\nSent: Monday\nSubject: Log\n\n"
const time_to_open = 5s

fn message(sender: Str, parent: Str, text: Str) -> Text {
  "From list@example.org Mon Jan  4 09:00:00 2027\nFrom: {sender}\nMessage-ID: <{sender}>\n"
    + "In-Reply-To: <{parent}>\n\n{text}\n\n"
}

fn wait_for(terminal: net.Conn, edit screen: tui.Pane, name: Str, text: Str) {
  while not screen.frame(0).text().contains(text) {
    output = tasks.limit_waits(time_to_open, () => terminal.next()) catch _ { none }
    _ = screen.push(output else panic("{name}: it didn't show {text} in time"))
  }
}

// Opens the thread, and looks for `text` at the end of the conversation.
fn check(name: Str, thread: Str, text: Str) {
  program = settings.program("PROGRAM") else panic("PROGRAM isn't set")
  options = exec.Start {
    input: :terminal,
    output: :terminal,
    rows: 24,
    columns: 80,
    input_permit: exec.any_input(),
  }

  io.save("log.mbox", thread)
  :started(child) = exec.start("{program} log.mbox", options) else panic("it didn't start")
  terminal = Exec.stream(child, :input) else panic("it has no terminal")
  var screen = tui.Pane.new(80, 24, 0)
  wait_for(terminal, edit screen, name, "1/2")
  terminal.add("+G".bytes)
  wait_for(terminal, edit screen, name, text)
  terminal.add("q".bytes)

  // Read to the end, since it can't end while the terminal's buffer is full.
  while tasks.limit_waits(10s, () => terminal.next()) is not none {}
  if not exec.wait_for_end(child) is :exited(0) { panic("{name}: it didn't end cleanly") }
}

fn main() {
  log = "{line}\n".repeat(19_999)
  changed = line.replace("failed", "passed")
  thread = message("Ann", "", log + line) + message("Bob", "Ann", "Fixed.{header}{log}{changed}")
  check("a copy with its end changed", thread, changed)
}
