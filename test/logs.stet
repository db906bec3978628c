// Opens threads with a long log of identical lines in the built program, PROGRAM, on a terminal of
// its own. Each has to open in a few seconds, show the line that was changed, and be searched as
// quickly.
import ./program { Program }

const line = "worker retry failed on queue main"
const header = "\n\n-----Original Message-----\nFrom: Ann\nSent: Monday\nSubject: Log\n\n"
const time_to_open = 5s

fn message(sender: Str, parent: Str, text: Str) -> Text {
  "From list@example.org Mon Jan  4 09:00:00 2027\nFrom: {sender}\nMessage-ID: <{sender}>\n"
    + "In-Reply-To: <{parent}>\n\n{text}\n\n"
}

// Opens the thread, and looks for `text` at the end of the conversation.
fn check(name: Str, thread: Str, text: Str) {
  var running = Program.open(name, thread, time_to_open)
  running.press("", "1/2")
  running.press("+G", text)
  running.press("/R RETRY\r", "Search: R RETRY")
  running.quit()
}

table Change | line: Str {
  new_word   | "worker retry passed on queue main"
  // This has no rare word to look for.
  reordered  | "worker failed retry on queue main"
}

// How Bob takes in Ann's log.
type Style = copied | quoted | copied_after_intro | copied_while_missing

fn thread(style: Style, log: Str, bobs: Str) -> Text {
  first = match style {
    :copied | :quoted => message("Ann", "", log)
    :copied_after_intro => message("Ann", "", "Here it is.\n\n{log}")
    :copied_while_missing => message("Cy", "Ann", "Odd.{header}{log}")
  }

  below = if style is :quoted { "\n\n> {bobs.replace("\n", "\n> ")}" } else { header + bobs }
  first + message("Bob", "Ann", "Fixed.{below}")
}

fn main() {
  log = "{line}\n".repeat(19_999)
  changed = Change.new_word.line
  check("a copy with its end changed", thread(:copied, log + line, log + changed), changed)

  // Each line is a paragraph, and all but the first are a repeated sign-off.
  spaced = "{line}\n\n".repeat(50_000)
  twice = message("Ann", "", spaced) + message("Ann", "Ann", "Again.\n\n{spaced}")
  check("a log that's sent twice", twice, "(sign-off)")

  // The same words are quoted again and again, and only what comes next says from where.
  numbers = List.filled_by(20_000, at => at * 7 % 20_000)
  ended = List.filled_by(numbers.size, at => "{line} at step{at}.").join("\n")
  halves = numbers.map(at => "> {line}\n\nWhy?\n\n> at step{at}.\n\nOdd.").join("\n\n")
  in_halves = message("Ann", "", ended) + message("Bob", "Ann", "{halves}\n\nThat is all.")
  check("a log that's quoted in halves of lines", in_halves, "That is all.")

  // Each line starts as a header's date does.
  dated = List.filled_by(50_000, at => "Enviado {at}: {line}").join("\n")
  check("a log of fields", message("Ann", "", dated) + message("Bob", "Ann", "Fixed."), "Fixed.")

  // At this size, time that grew with its square would be far over the limit.
  for style in Style.all {
    for change in Change.all {
      for stop in ["", "."] {
        half = "{line}{stop}\n".repeat(25_000)
        for (place, above) in [("after half", half), ("after all", half + half)] {
          name = "{style.name}, {change.name}{stop} {place}"
          check(name, thread(style, half + half, "{above}{change.line}{stop}"), change.line)
        }
      }
    }
  }
}
