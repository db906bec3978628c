// Types into the built program, PROGRAM, on a terminal of its own, and checks what it draws. The
// thread has four hundred messages, each of which quotes all of those before it.
import exec
import io
import net
import settings
import tasks
import extra/tui

const message_count = 400
const time_to_search = 1s

fn remark(number: Int) -> Text {
  "This is remark {number}, which goes on for long enough\nto take a second line in message {number}."
}

fn thread() -> Text {
  var file = "", text = remark(0)
  for number in 0..message_count {
    if number > 0 {
      quoted = text.lines().map(line => ">{line}").join("\n")
      text = "{remark(number)}\n\nPerson{number - 1} wrote:\n{quoted}"
    }

    file.add("From list@example.org Mon Jan  4 09:00:00 2027\nFrom: Person{number}\n")
    file.add("Message-ID: <{number}>\nIn-Reply-To: <{number - 1}>\n\n{text}\n\n")
  }

  file
}

// Types the keys, and plays the program's output on `screen` until that shows `text`.
fn press(terminal: net.Conn, edit screen: tui.Pane, keys: Str, text: Str) {
  terminal.add(keys.bytes)
  while not screen.frame(0).text().contains(text) {
    output = tasks.limit_waits(30s, () => terminal.next()) catch _ { none }
    _ = screen.push(output else panic("it didn't show {text}, but {screen.frame(0).text()}"))
  }
}

// Searches, and goes back from the results if there are any.
fn search(terminal: net.Conn, edit screen: tui.Pane, query: Str, text: Str) {
  started = Clock.monotonic()
  press(terminal, edit screen, "/{query}\r", text)
  if Clock.monotonic() - started > time_to_search { panic("it was slow to find {query}") }
  press(terminal, edit screen, "h", "+ - zoom")
}

fn main() {
  program = settings.program("PROGRAM") else panic("PROGRAM isn't set")
  options = exec.Start {
    input: :terminal,
    output: :terminal,
    rows: 24,
    columns: 80,
    input_permit: exec.any_input(),
  }

  io.save("thread.mbox", thread())
  :started(child) = exec.start("{program} thread.mbox", options) else panic("it didn't start")
  terminal = Exec.stream(child, :input) else panic("it has no terminal")
  var screen = tui.Pane.new(80, 24, 0)
  press(terminal, edit screen, "", "1/400 Person0")
  search(terminal, edit screen, "ENOUGH to take a second line in message 7.", " 1 result")
  search(terminal, edit screen, "e", " 799 results")
  search(terminal, edit screen, "from:person39 remark", " 11 results")
  search(terminal, edit screen, "line in message 400", "Nothing matches")
  press(terminal, edit screen, "G", "400/400 Person399")
  press(terminal, edit screen, "\r", "▸ Person398: This is remark 398")
  press(terminal, edit screen, "\t\r", "399/400 Person398")
  press(terminal, edit screen, "h+G", "399> to take a second line in message 0.")
  press(terminal, edit screen, "\r", " 1/400 Person0")
  press(terminal, edit screen, "/remark 25\r\ra", "(2/11)")
  terminal.add("q".bytes)

  // Read to the end, since it can't end while the terminal's buffer is full.
  while tasks.limit_waits(10s, () => terminal.next()) is not none {}
  if not exec.wait_for_end(child) is :exited(0) { panic("it didn't end cleanly") }
}
