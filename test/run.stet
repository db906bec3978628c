// Types into the built program, PROGRAM, on a terminal of its own, and checks what it draws. The
// thread has four hundred messages, each of which quotes all of those before it.
import ./program { Program }

const message_count = 400
const time_to_open = 30s
const time_to_search = 1s

fn remark(number: Int) -> Text {
  "This is remark {number}, which goes on for long enough\nto take a second line in message {number}."
}

fn thread() -> Text {
  var file = "", text = remark(0)
  for number in 0..message_count {
    if number > 0 {
      quoted = text.lines().map(line => ">{line}").join("\n")
      text = "{remark(number)}\n\nPerson{number - 1} wrote:\n{quoted}"
    }

    file.add("From list@example.org Mon Jan  4 09:00:00 2027\nFrom: Person{number}\n")
    file.add("Message-ID: <{number}>\nIn-Reply-To: <{number - 1}>\n\n{text}\n\n")
  }

  file
}

// Searches, and goes back from the results if there are any.
fn search(edit running: Program, query: Str, text: Str) {
  started = Clock.monotonic()
  running.press("/{query}\r", text)
  if Clock.monotonic() - started > time_to_search { panic("it was slow to find {query}") }
  running.press("h", "+ - zoom")
}

fn main() {
  var running = Program.open("400 messages", thread(), time_to_open)
  running.press("", "1/400 Person0")
  search(edit running, "ENOUGH to take a second line in message 7.", " 1 result")
  search(edit running, "e", " 799 results")
  search(edit running, "from:person39 remark", " 11 results")
  search(edit running, "line in message 400", "Nothing matches")
  running.press("G", "400/400 Person399")
  running.press("\r", "▸ Person398: This is remark 398")
  running.press("\t\r", "399/400 Person398")
  running.press("h+G", "399> to take a second line in message 0.")
  running.press("\r", " 1/400 Person0")
  running.press("/remark 25\r\ra", "(2/11)")
  running.quit()
}
