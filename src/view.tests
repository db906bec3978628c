// Moving through the outline and the conversation, and what's drawn of them.
import ./mail { Message }
import ./samples { opening, reply }
import ./screens { Screen, Width, chain, ink }

test "the reader opens on the outline" {
  var screen = Screen.new([opening("Ann", "Shall we ship?"), reply("Bob", "Ann", "Yes.")], rows: 4)
  expect screen.press("") == [
    "Plans [Outline] Conversation Full text",
    "❯ ◆ Ann: Shall we ship? no date",
    "• Bob: Yes. no date",
    "1/2 Ann Enter read + - zoom ? keys",
  ]
}

test "the cursor moves by lines and screens, and stops at the ends" {
  var screen = Screen.new(chain(40))
  expect screen.cursor_after("kjjk").contains("P1:")
  expect screen.cursor_after("  ").contains("P19:")
  expect screen.cursor_after("b").contains("P10:")
  expect screen.cursor_after("Gj ").contains("P39:")
  expect screen.cursor_after("g").contains("P0:")
}

test "each of a command's keys does the same" {
  (key, other) = each(
    ("+", "="),
    ("j", "\x1b[B"),
    ("k", "\x1b[A"),
    ("g", "\x1b[H"),
    ("G", "\x1b[F"),
    (" ", "\x1b[6~"),
    ("b", "\x1b[5~"),
    ("\r", "\x1b[C"),
    ("\r", "l"),
    ("\x7f", "\x1b[D"),
  )
  var first = Screen.new(chain(40)), second = Screen.new(chain(40))

  // This ends in the middle of the outline, with a jump to go back from.
  start = "j\r-  "
  before = first.press(start)
  expect second.press(start) == before and before[0].contains("[Outline]")
  after = first.press(key)
  expect after != before and second.press(other) == after
}

test "a wide window still wraps the text at a hundred columns" {
  text = List.filled(50, "word").join(" ")
  var screen = Screen.new([opening("Ann", text)], columns: 160)
  expect screen.press("+").map(line => line.count("word")).filter(count => count > 0)
    == [20, 20, 10]
}

test "q closes the help, and then quits" {
  var screen = Screen.new(chain(2), rows: 24)
  expect screen.press("?").any(line => line.contains("Down a line"))
  expect not screen.press("q").any(line => line.contains("Down a line"))
  expect not screen.session.has_quit()
  _ = screen.press("q")
  expect screen.session.has_quit()
}

test "a screen of any size can be drawn" (columns: u8, rows: u8) {
  var screen = Screen.new(chain(3), Int(columns), Int(rows))
  _ = screen.press("G+")
  _ = screen.press("/from:p")
  _ = screen.press("\r")
  _ = screen.press("?")
}

const counting = "one two three four five six seven eight nine ten eleven twelve"

test "zooming and resizing keep the place" {
  var screen = Screen.new([opening("Ann", "Count."), reply("Bob", "Ann", counting)], columns: 30)
  expect screen.cursor_after("j+").contains("Bob to Ann")
  expect screen.cursor_after("jj") == "seven eight nine ten eleven"
  screen.session.resize((21, 12))
  expect screen.cursor_after("").contains("seven")
  expect screen.cursor_after("-").starts_with("• Bob")
}

test "the cursor steps over blank lines, and from message to message" {
  var screen = Screen.new([opening("Ann", "One.\n\nTwo."), reply("Bob", "Ann", "Three.")])
  expect screen.cursor_after("+jjj") == "Two." and screen.cursor_after("k") == "One."
  expect screen.cursor_after("nn").contains("Bob to Ann") and screen.cursor_after("Gj") == "Three."
  expect screen.cursor_after("pp").starts_with("── Ann")
}

test "o opens a fold, and closes it from any of its lines" {
  bob = reply("Bob", "Ann", "> Shall we\n> ship?\nYes.")
  var screen = Screen.new([opening("Ann", "Shall we ship?"), bob, reply("Cy", "Bob", "No.")])
  expect screen.cursor_after("j+j") == "▸ Ann: Shall we ship? 2 lines"
  closed = screen.press("")
  expect screen.press("o")[2..6] == ["❯ ▾ Ann said:", "> Shall we", "> ship?", "Yes."]
  expect screen.press("jjo") == closed
}

test "Enter leads from a fold to where it was first said, and Backspace retraces the steps" {
  var screen = Screen.new([
    opening("Ann", "Hello.\n\nShall we ship on Friday?"),
    reply("Bob", "Ann", "> Shall we ship on Friday?\nYes."),
    reply("Cy", "Bob", "> > Shall we ship on Friday?\nNo."),
  ])
  expect screen.cursor_after("G\r").contains("Cy to Bob")
  at_fold = screen.press("\t")
  expect screen.press("\r").has("❯▏┃ Shall we ship on Friday?")
  expect screen.press("\x7f") == at_fold
  expect screen.cursor_after("\x1b[Z").starts_with("▸ Ann") and screen.app.reader.row().post == 1
  expect screen.cursor_after("u").starts_with("── Ann")
  expect screen.cursor_after("hh").starts_with("• Cy")
}

test "a remark leads to each of its answers, and each answer leads to it" {
  var screen = Screen.new([
    opening("Ann", "Hello. Shall we ship?"),
    reply("Bob", "Ann", "> Shall we ship?\nYes."),
    reply("Cy", "Ann", "> Shall we ship?\nNo."),
  ])
  expect screen.cursor_after("\rjjj") == "┃ Shall we ship?"
  expect screen.cursor_after("\r") == "Yes."
  expect screen.cursor_after("a") == "No." and screen.cursor_after("a") == "Yes."
  expect screen.cursor_after("h") == "┃ Shall we ship?"
  expect screen.cursor_after("\t\t\r") == "No."
  expect screen.cursor_after("u") == "┃ Shall we ship?"
  expect screen.cursor_after("ha") == "Yes."
}

const demo: [u8] = embed "../demo/queue.mbox"

test "no keys or sizes put the cursor out of sight" (steps: List<(Command, u8?)>) {
  var screen = Screen.new(mail.parse_file(demo))
  for (command, size) in steps.first_items(30) {
    if command is :help | :quit { continue }
    screen.app.run(command)
    if size is some(n) { screen.session.resize((1 + Int(n) / 2, 3 + Int(n) % 16)) }
    _ = screen.cursor_after("")
    expect screen.app.reader.row().kind is not :blank
  }
}

test "a message can't send commands to the terminal" {
  var screen = Screen.new([opening("A\x1b[2Jnn", "Hello\x1b]0;title\x07.")])
  expect screen.press("+").has("Hello?]0;title?.") and screen.cursor_after("").contains("A?[2Jnn")
}

// Text whose width isn't its size, or that can't be broken at a space.
table Piece | text: Str {
  word      | "word"
  space     | " "
  tab       | "\t"
  line      | "\n"
  quoted    | "\n> "
  deep      | "\n>>>>>>> "
  address   | "https://example.org/a/long/path"
  wide      | "好"
  emoji     | "👍🏽"
  accent    | "e\u{301}"
  unbroken  | "\u{a0}"
  escape    | "\x1b"
}

// The claims stop at which words a row stands for. This looks at what's drawn.
test "every character of a message reaches the screen" (pieces: List<Piece>, width: Width) {
  text = pieces.first_items(30).map(piece => piece.text).join("")
  var screen = Screen.new([Message { sender: "Ann", text }], width, 250)
  lines = screen.press(each("+", "++"))

  // A line below a quotation answers it, and so is listed there too.
  drawn = lines[2..lines.size - 1].filter(line => not line.starts_with("┗→"))
  expect ink(drawn.map(line => line.trim_prefix("┃")).join("\n")) == ink(text)
}
