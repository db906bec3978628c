// A Session runs the view with no terminal.
import ./discussion { Discussion }
import ./drafts { Pick, Step }
import ./mail { Message }
import ./phrase
import ./samples {
  card, copied, discount, notice, opening, plan_thread, reply, signed, vendor_thread,
}

type Screen { app: App, session: ui.Session }

fn Screen.new(messages: [Message], columns: Int = 60, rows: Int = 12) -> Screen {
  var screen = Screen {
    app: App { reader: Reader.new(Discussion.new(messages)) },
    session: ui.Session.new((columns, rows)),
  }

  _ = screen.press("")
  screen
}

// Returns the lines on the screen after these keys, without the spaces that line them up.
fn Screen.press(edit self, keys: Str) -> List<Text> {
  @frame_after(keys).text().lines().map(line => line.words().list().join(" "))
}

fn Screen.frame_after(edit self, keys: Str) -> Frame {
  @session.send_keys(keys)
  @session.render((edit provider) => with ui.View = edit provider { show(edit @app) })
}

// Returns the text that's highlighted as a match after these keys, row by row.
fn Screen.matches_after(edit self, keys: Str) -> List<Text> {
  @frame_after(keys)
    .runs()
    .flat_map(runs => runs.filter(run => run.style == match_style).map(run => run.text))
}

// Returns the line that the cursor is on after these keys.
fn Screen.cursor_after(edit self, keys: Str) -> Text {
  lines = @press(keys)
  line = lines.first_where(each => each.starts_with("❯")) else panic("the cursor is out of sight")
  line.trim_prefix("❯").trim_prefix("▏").trim()
}

fn chain(length: Size) -> List<Message> {
  List.filled_by(length, n => if n == 0 {
    opening("P0", "")
  } else {
    reply("P{n}", "P{n - 1}", "")
  })
}

test "the reader opens on the outline" {
  var screen = Screen.new([opening("Ann", "Shall we ship?"), reply("Bob", "Ann", "Yes.")], rows: 4)
  expect screen.press("") == [
    "Plans [Outline] Conversation Full text",
    "❯ ◆ Ann: Shall we ship? no date",
    "• Bob: Yes. no date",
    "1/2 Ann Enter read + - zoom ? keys",
  ]
}

test "the cursor moves by lines and screens, and stops at the ends" {
  var screen = Screen.new(chain(40))
  expect screen.cursor_after("kjjk").contains("P1:")
  expect screen.cursor_after("  ").contains("P19:")
  expect screen.cursor_after("b").contains("P10:")
  expect screen.cursor_after("Gj ").contains("P39:")
  expect screen.cursor_after("g").contains("P0:")
}

test "each of a command's keys does the same" {
  (key, other) = each(
    ("+", "="),
    ("j", "\x1b[B"),
    ("k", "\x1b[A"),
    ("g", "\x1b[H"),
    ("G", "\x1b[F"),
    (" ", "\x1b[6~"),
    ("b", "\x1b[5~"),
    ("\r", "\x1b[C"),
    ("\r", "l"),
    ("\x7f", "\x1b[D"),
  )
  var first = Screen.new(chain(40)), second = Screen.new(chain(40))

  // This ends in the middle of the outline, with a jump to go back from.
  start = "j\r-  "
  before = first.press(start)
  expect second.press(start) == before and before[0].contains("[Outline]")
  after = first.press(key)
  expect after != before and second.press(other) == after
}

test "a wide window still wraps the text at a hundred columns" {
  text = List.filled(50, "word").join(" ")
  var screen = Screen.new([opening("Ann", text)], columns: 160)
  expect screen.press("+").map(line => line.count("word")).filter(count => count > 0)
    == [20, 20, 10]
}

test "q closes the help, and then quits" {
  var screen = Screen.new(chain(2), rows: 24)
  expect screen.press("?").any(line => line.contains("Down a line"))
  expect not screen.press("q").any(line => line.contains("Down a line"))
  expect not screen.session.has_quit()
  _ = screen.press("q")
  expect screen.session.has_quit()
}

test "a screen of any size can be drawn" (columns: u8, rows: u8) {
  var screen = Screen.new(chain(3), Int(columns), Int(rows))
  _ = screen.press("G+")
  _ = screen.press("/from:p")
  _ = screen.press("\r")
  _ = screen.press("?")
}

const counting = "one two three four five six seven eight nine ten eleven twelve"

test "zooming and resizing keep the place" {
  var screen = Screen.new([opening("Ann", "Count."), reply("Bob", "Ann", counting)], columns: 30)
  expect screen.cursor_after("j+").contains("Bob to Ann")
  expect screen.cursor_after("jj") == "seven eight nine ten eleven"
  screen.session.resize((21, 12))
  expect screen.cursor_after("").contains("seven")
  expect screen.cursor_after("-").starts_with("• Bob")
}

test "the cursor steps over blank lines, and from message to message" {
  var screen = Screen.new([opening("Ann", "One.\n\nTwo."), reply("Bob", "Ann", "Three.")])
  expect screen.cursor_after("+jjj") == "Two." and screen.cursor_after("k") == "One."
  expect screen.cursor_after("nn").contains("Bob to Ann") and screen.cursor_after("Gj") == "Three."
  expect screen.cursor_after("pp").starts_with("── Ann")
}

test "o opens a fold, and closes it from any of its lines" {
  bob = reply("Bob", "Ann", "> Shall we\n> ship?\nYes.")
  var screen = Screen.new([opening("Ann", "Shall we ship?"), bob, reply("Cy", "Bob", "No.")])
  expect screen.cursor_after("j+j") == "▸ Ann: Shall we ship? 2 lines"
  closed = screen.press("")
  expect screen.press("o")[2..6] == ["❯ ▾ Ann said:", "> Shall we", "> ship?", "Yes."]
  expect screen.press("jjo") == closed
}

test "Enter leads from a fold to where it was first said, and Backspace retraces the steps" {
  var screen = Screen.new([
    opening("Ann", "Hello.\n\nShall we ship on Friday?"),
    reply("Bob", "Ann", "> Shall we ship on Friday?\nYes."),
    reply("Cy", "Bob", "> > Shall we ship on Friday?\nNo."),
  ])
  expect screen.cursor_after("G\r").contains("Cy to Bob")
  at_fold = screen.press("\t")
  expect screen.press("\r").has("❯▏┃ Shall we ship on Friday?")
  expect screen.press("\x7f") == at_fold
  expect screen.cursor_after("\x1b[Z").starts_with("▸ Ann") and screen.app.reader.row().post == 1
  expect screen.cursor_after("u").starts_with("── Ann")
  expect screen.cursor_after("hh").starts_with("• Cy")
}

test "a remark leads to each of its answers, and each answer leads to it" {
  var screen = Screen.new([
    opening("Ann", "Hello. Shall we ship?"),
    reply("Bob", "Ann", "> Shall we ship?\nYes."),
    reply("Cy", "Ann", "> Shall we ship?\nNo."),
  ])
  expect screen.cursor_after("\rjjj") == "┃ Shall we ship?"
  expect screen.cursor_after("\r") == "Yes."
  expect screen.cursor_after("a") == "No." and screen.cursor_after("a") == "Yes."
  expect screen.cursor_after("h") == "┃ Shall we ship?"
  expect screen.cursor_after("\t\t\r") == "No."
  expect screen.cursor_after("u") == "┃ Shall we ship?"
  expect screen.cursor_after("ha") == "Yes."
}

const demo: [u8] = embed "../demo/queue.mbox"

test "no keys or sizes put the cursor out of sight" (steps: List<(Command, u8?)>) {
  var screen = Screen.new(mail.parse_file(demo))
  for (command, size) in steps.first_items(30) {
    if command is :help | :quit { continue }
    screen.app.run(command)
    if size is some(n) { screen.session.resize((1 + Int(n) / 2, 3 + Int(n) % 16)) }
    _ = screen.cursor_after("")
    expect screen.app.reader.row().kind is not :blank
  }
}

test "a message can't send commands to the terminal" {
  var screen = Screen.new([opening("A\x1b[2Jnn", "Hello\x1b]0;title\x07.")])
  expect screen.press("+").has("Hello?]0;title?.") and screen.cursor_after("").contains("A?[2Jnn")
}

// Text whose width isn't its size, or that can't be broken at a space.
table Piece | text: Str {
  word      | "word"
  space     | " "
  tab       | "\t"
  line      | "\n"
  quoted    | "\n> "
  deep      | "\n>>>>>>> "
  address   | "https://example.org/a/long/path"
  wide      | "好"
  emoji     | "👍🏽"
  accent    | "e\u{301}"
  unbroken  | "\u{a0}"
  escape    | "\x1b"
}

type Width = Int where 12 <= it <= 50

fn ink(text: Str) -> Text {
  var kept = ""
  for char in text.replace("\x1b", "?").replace("7> ", "").chars {
    if not char.is_space() and char != '>' { kept.push_char(char) }
  }

  kept
}

// The claims stop at which words a row stands for. This looks at what's drawn.
test "every character of a message reaches the screen" (pieces: List<Piece>, width: Width) {
  text = pieces.first_items(30).map(piece => piece.text).join("")
  var screen = Screen.new([Message { sender: "Ann", text }], width, 250)
  lines = screen.press(each("+", "++"))

  // A line below a quotation answers it, and so is listed there too.
  drawn = lines[2..lines.size - 1].filter(line => not line.starts_with("┗→"))
  expect ink(drawn.map(line => line.trim_prefix("┃")).join("\n")) == ink(text)
}

test "the results replace the document, with those in dimmed text under a heading" {
  var screen = Screen.new(plan_thread(), columns: 80, rows: 6)
  expect screen.press("/plan\r") == [
    "Search: plan 3 results",
    "❯ Ann Lee: Subject: Plan 1970-01-01 00:00",
    "Ann Lee: Attachment: plan.pdf 1970-01-01 00:00",
    "── In dimmed text: 1 {"─".repeat(56)}",
    "Bob Okafor: …sage----- From: Ann Sent: Monday Subject: Plan 1970-01-01 01:00",
    "1/3 Enter open ← back / search ? keys",
  ]
  expect screen.matches_after("") == ["Plan", "plan", "Plan"]
  expect screen.cursor_after("jj").starts_with("Bob")
}

test "every character joins the query, Backspace deletes one, and Esc cancels" {
  var screen = Screen.new(plan_thread())
  before = screen.press(each("j", "j+", "j++", "/downtime\r"))
  typing = screen.press("/q?/é迁\x7f")
  expect typing == before[..before.size - 1] + ["/q?/é"] and not screen.session.has_quit()
  expect screen.frame_after("").cursor == (5, 11)
  expect screen.press("\x1b") == before
}

test "the end of a long query is in sight" {
  var screen = Screen.new(plan_thread(), columns: 12)
  expect screen.press("/tell the customers").last() == "/…customers"
}

test "a pasted quotation is one phrase" {
  var screen = Screen.new(plan_thread(), columns: 80)
  _ = screen.press("/")
  screen.session.send_event(:paste("> the queue\r> to Postgres\r"))
  expect screen.matches_after("\r") == ["the queue to Postgres"]
}

test "if nothing matches, the bottom line says so until the next key, and nothing moves" {
  var screen = Screen.new(plan_thread())
  before = screen.press(each("j", "j+j", "/downtime\rj"))
  typed = each("from:bob queue", "from:uiz")
  expect screen.press("/{typed}\r") == before[..before.size - 1] + ["Nothing matches “{typed}”"]
  expect screen.press("jk") == before
}

test "an empty query repeats the last one, if any" {
  var screen = Screen.new(plan_thread())
  outline = screen.press("")
  expect screen.press("/\r") == outline
  results = screen.press("/downtime\r")
  _ = screen.press("h/plan\x1b")
  expect screen.press(each("/\r", "/ \r")) == results
}

test "the list is moved through by lines and screens, and other keys leave it as it is" {
  var screen = Screen.new(chain(40))
  expect screen.cursor_after("/from:p\rkjjk").starts_with("P1:")
  expect screen.cursor_after("  ").starts_with("P19:")
    and screen.cursor_after("b").starts_with("P10:")
  expect screen.cursor_after("Gj ").starts_with("P39:")
    and screen.cursor_after("g").starts_with("P0:")
  list = screen.press("j")
  expect screen.press("+-onpua\t") == list
  expect screen.press("?") != list and screen.press("\x1b") == list
  _ = screen.press("q")
  expect screen.session.has_quit()
}

test "going back from a list returns to where each search was made" {
  var screen = Screen.new(plan_thread())
  start = screen.press(each("j", "jj+jj", "G++"))
  first = screen.press("/downtime\rjj")
  _ = screen.press("/plan\rj")
  back = each("h", "\x1b")
  expect screen.press(back) == first and screen.press(back) == start
}

test "the list of keys describes searching, and fits a standard terminal" {
  var screen = Screen.new(chain(2), columns: 80, rows: 24)
  lines = screen.press("?")
  expect Command.all.all(command => lines.any(line => line.contains(command.description)))
  expect lines.any(line => line.contains("from:NAME"))
}

test "a result opens on its match, a goes round the others, and going back retraces it all" {
  var screen = Screen.new(plan_thread(), columns: 80, rows: 24)
  expect screen.cursor_after("j").contains("Bob Okafor")
  expect screen.cursor_after("/downtime\r\r").contains("We do not need any downtime")
  expect screen.app.reader.layout.zoom is :conversation and screen.app.reader.highlight is none
  expect screen.matches_after("") == ["downtime"]
  expect screen.cursor_after("aaa") == "Ten minutes of downtime at most."
  expect screen.press("")[23].contains("a next result (4/4)")
  expect screen.cursor_after("u") == "┃ How much downtime can support accept?"
  expect screen.matches_after("") == []

  screen.session.resize((60, 10))
  expect screen.cursor_after("h") == "Ten minutes of downtime at most."
  expect screen.matches_after("") == ["downtime"] and screen.press("")[9].contains("(4/4)")
  expect screen.cursor_after("h").starts_with("Dan Wu:") and screen.press("")[4].starts_with("❯")
  expect screen.cursor_after("h").contains("Bob Okafor: Fine by me.")
  expect screen.app.reader.layout.zoom is :outline and not screen.app.reader.can_go_back()
}

test "a goes round the answers after a link from a result, and round the results after going back" {
  var screen = Screen.new(plan_thread(), columns: 40)
  expect screen.press("/downtime\rG\ra")[11].contains("(1/4)")
  answer = screen.cursor_after("\r")
  expect answer.contains("How much") and screen.cursor_after("a") == answer
  expect screen.press("ha")[11].contains("(2/4)")
}

test "a result opens in the full text only if the search was made from there" {
  var screen = Screen.new(plan_thread())
  (keys, zoom) = each(("", Zoom.conversation), ("+", Zoom.conversation), ("++", Zoom.full_text))
  _ = screen.press("{keys}/downtime\r\r")
  expect screen.app.reader.layout.zoom == zoom

  // Zooming on a result changes neither the list nor a search that's made from it.
  _ = screen.press("{each("+", "-", "--")}h{each("", "/queue\r")}\r")
  expect screen.app.reader.layout.zoom == zoom
}

test "a fold that hides any of a match opens" {
  var screen = Screen.new(
    [
      opening("Ann", "We ship on Friday.\n\nLunch is late.\n\nThe tests are green."),
      reply("Bob", "Ann", "Look.\n> The tests are green.\n>\n> We ship on Friday.\nGood."),
    ],
    rows: 24,
  )
  (typed, line, matches) = each(
    ("ok. the tests are green. we", "Look.", "ok.|The tests are green.|We"),
    ("day. good", "> We ship on Friday.", "day.|Good"),
  )
  expect screen.cursor_after("/{typed}\r\r") == line
    and screen.matches_after("").join("|") == matches
}

test "a subject, an attachment and a whole message open too" {
  var screen = Screen.new(plan_thread())
  expect screen.cursor_after("/plan\r\r") == "Subject: Plan"
    and screen.matches_after("") == ["Plan"]
  expect screen.cursor_after("a") == "Attachment: plan.pdf" and screen.matches_after("") == ["plan"]
  expect screen.cursor_after("a") == "Subject: Plan" and screen.app.reader.row().post == 1
  expect screen.cursor_after("/from:ruiz\r\r").starts_with("── Carla Ruiz")
}

test "a match in a word or a name that fills several rows opens on the right one" {
  // A row has 26 columns, and the name starts on the one that has its label.
  long = "{"a".repeat(50)}Zebra{"a".repeat(50)}"
  message = each(opening("Ann", long), Message {
    ..opening("Ann", ""),
    notes: ["Attachment: {"a".repeat(14)}{long}"],
  })

  var screen = Screen.new([message], columns: 29, rows: 24)
  expect screen.cursor_after("/zebra\r\r").ends_with("aZe")
  expect screen.matches_after("") == ["Ze", "bra"]
}

test "Esc returns to where I searched from, wherever the results led" {
  var screen = Screen.new(plan_thread())
  start = screen.press("j\rj")
  _ = screen.press("/downtime\r\r{each("", "aa", "\r", "\ru-")}")
  expect screen.press("\x1b") == start
  expect screen.press("\x1b") == start
}

fn folded_ink(text: Str) -> Text { phrase.fold(ink(text)) }

test "each result of a generated search opens with just the phrase highlighted" (
  steps: List<Step>,
  pick: Pick,
  width: Width,
) {
  messages = drafts.thread_of(steps)
  typed = drafts.query_for(messages, pick)
  var screen = Screen.new(messages, width, 200)
  _ = screen.press("{each("", "++")}/{typed}\r\r")
  behind = copy (screen.app.reader.list_behind() else return)
  for result in behind.results.first_items(6) {
    expect screen.app.reader.row().post == result.post
    matches = screen.matches_after("")
    expect folded_ink(matches.join("")) == folded_ink(typed)
    expect screen.app.reader.row().text.contains(matches[0])
    _ = screen.press("a")
  }
}

type Errand = search(Pick) | command(Command) | resize(Width, u8) | open_and_go_round

// What the user sees as the place where they are.
data Spot { zoom: Zoom, row: Row, result: (Text, Size)? }

fn Screen.spot(self) -> Spot {
  result = @app.reader.list.map(shown => (copy shown.query, shown.cursor))
  Spot { zoom: @app.reader.layout.zoom, row: @app.reader.row(), result }
}

fn Screen.expect_back_at(self, wanted: Spot) {
  Spot { zoom, row, result } = @spot()
  expect result == wanted.result
  if result is not none { return }

  expect zoom == wanted.zoom and row.post == wanted.row.post and row.notice == wanted.row.notice
  expect row.passage().overlaps(wanted.row.passage())
    or (row.words == wanted.row.words and row.kind == wanted.row.kind)
}

test "whatever I do in between, I can get back to where each search was made" (
  steps: List<Step>,
  errands: List<Errand>,
  uses_escape: Bool,
) {
  messages = drafts.thread_of(steps)
  var screen = Screen.new(messages)

  // Each search that hasn't been left, with the size of the trail before it.
  var searches = List<(Spot, Size)>()
  for errand in errands.first_items(25) {
    (here, depth) = (screen.spot(), screen.app.reader.trail.size)
    match errand {
      :search(pick) => {
        _ = screen.press("/{drafts.query_for(messages, pick)}\r")
        if not screen.app.has_found_nothing { searches.push((here, depth)) }
      }
      :command(:help | :quit | :search) => {}
      :command(command) => screen.app.run(command)
      :resize(columns, rows) => screen.session.resize((columns, 3 + Int(rows) % 16))
      :open_and_go_round => _ = screen.press("\ra")
    }

    _ = screen.cursor_after("")
    if searches.last() is some((spot, size)) and screen.app.reader.trail.size <= size {
      screen.expect_back_at(spot)
      _ = searches.pop()
    }
  }

  for (spot, size) in reverse searches {
    if uses_escape { _ = screen.press("\x1b") }
    while not uses_escape and screen.app.reader.trail.size > size { _ = screen.press("h") }
    screen.expect_back_at(spot)
  }
}

test "going back finds the attachment that I searched from, after it's been rewrapped" {
  notes: List<Text> = ["Attachment: the plan for moving the queue to Postgres.pdf"]
  var screen = Screen.new([Message { ..opening("Ann", "Hello."), notes }])
  expect screen.cursor_after("+G").starts_with("Attachment:")
  _ = screen.press("/hello\r")
  screen.session.resize((30, 12))
  expect screen.cursor_after("h").starts_with("Attachment:")
}

test "the highlight leaves the text as it was, even after a tab" {
  var screen = Screen.new([Message { ..opening("Ann", ""), subject: "Our\tplan for May" }])
  plain = Text(screen.frame_after("+j").text().lines()[2])
  expect screen.frame_after("/plan\r\r").text().lines()[2] == plain
  expect screen.matches_after("") == ["plan"]
}

// Returns the lines of one message after these keys, below its heading and without blank ones.
fn Screen.message_after(edit self, keys: Str, post: Size) -> List<Text> {
  lines = @press(keys)
  var found = List<Text>()
  for at, row in @app.reader.rows {
    if row.post != post or row.kind is :heading | :blank { continue }
    found.push(lines[1 + at - @app.reader.top].trim_prefix("❯").trim_prefix("▏").trim())
  }

  found
}

// Starts at the top of the conversation, on a screen that has room for all of it.
fn Screen.reading(messages: [Message]) -> Screen {
  var screen = Screen.new(messages, columns: 90, rows: 60)
  _ = screen.press("+")
  screen
}

fn lines_of(text: Str) -> List<Text> {
  text.lines().filter(line => not line.is_empty()).map(line => Text(line))
}

const folded_sign_off = "▸ Ann Lee: (sign-off) 4 lines"

// Returns the lines of Ann's reply, with these for her sign-off.
fn anns_reply(sign_off: Str) -> List<Text> {
  lines_of("I will call them today.\n{sign_off}{copied("▸ Bob Okafor: {discount} 1 line")}")
}

test "a repeated sign-off is one row, which opens, closes, and leads to its first use" {
  var screen = Screen.reading(vendor_thread())
  expect screen.message_after("", 0) == lines_of("We need to choose a vendor by Friday.{signed}")
  expect screen.message_after("", 2) == anns_reply(folded_sign_off)
  expect screen.cursor_after("\t\t") == folded_sign_off
  closed = screen.press("")

  expect screen.message_after("o", 2) == anns_reply(signed)
  faint_lines = screen.frame_after("kk")
    .runs()
    .flat_map(runs => runs.filter(run => run.style == faint).map(run => run.text))
  expect lines_of(signed).all(line => faint_lines.count(each => each == line) == 1)
  expect screen.press("jj{each("", "jjj")}o") == closed

  expect screen.cursor_after("\r") == "Ann Lee" and screen.app.reader.row().post == 0
  expect screen.press("h") == closed
}

test "the full text shows a sign-off whole each time" {
  var screen = Screen.reading(vendor_thread())
  expect screen.message_after("+", 0) == lines_of("We need to choose a vendor by Friday.{signed}")
  expect screen.message_after("", 2)[..6] == anns_reply(signed)[..6]
  expect screen.cursor_after("Gkkkkkk") == notice and screen.app.reader.row().kind is :aside
  expect screen.cursor_after("-") == folded_sign_off
}

test "a sign-off at the very end is folded however it's wrapped" {
  var screen = Screen.reading(vendor_thread(second: signed.replace("in error", "in\nerror")))
  expect screen.message_after("", 2) == ["I will call them today.", "▸ Ann Lee: (sign-off) 5 lines"]
}

test "a changed paragraph is shown once, and later sign-offs lead to it" {
  changed = card.replace("0100", "0199")
  messages = vendor_thread(second: "\n\n{changed}\n\n{notice}{copied(discount)}")
  fourth = reply("Ann Lee", "2", "They offered ten percent.\n\n{changed}\n\n{notice}")
  var screen = Screen.reading(messages + [Message { ..fourth, subject: "" }])
  expect screen.message_after("", 2) == anns_reply("{changed}\n▸ Ann Lee: (sign-off) 1 line")
  expect screen.message_after("", 3) == ["They offered ten percent.", folded_sign_off]
  expect screen.cursor_after("G\r") == "Ann Lee" and screen.app.reader.row().post == 2
}

test "a signature is folded, but a few words aren't" {
  (ending, shown) = each(("\n\n-- \n{card}", folded_sign_off), ("\n\nThanks,\nAnn", "Thanks,\nAnn"))
  var screen = Screen.reading(vendor_thread(ending, ending + copied(discount)))
  expect screen.message_after("", 2) == anns_reply(shown)
}

test "someone else's notice is shown whole, and a sign-off doesn't lead to it" {
  var messages = vendor_thread()
  messages[1].text.add("\n\n{notice}")
  var screen = Screen.reading(messages)
  expect screen.message_after("", 1).last() == notice
  _ = screen.press("nn")
  expect screen.cursor_after("\t") == folded_sign_off
  expect screen.cursor_after("\r") == "Ann Lee" and screen.app.reader.row().post == 0
}

test "a sign-off is shown whole if its first use is missing" {
  var screen = Screen.reading(vendor_thread()[1..])
  expect screen.message_after("", 1) == anns_reply(signed)
}

test "a quotation and the sign-off that goes on from it are separate folds" {
  var screen =
    Screen.reading(vendor_thread(second: "\n> We need to choose a vendor by Friday.{signed}"))
  expect screen.message_after("", 2)[1..]
    == ["▸ Ann Lee: We need to choose a vendor by Friday. 1 line", folded_sign_off]
}

test "a result that runs into a sign-off opens it" {
  var screen = Screen.reading(vendor_thread())
  expect screen.matches_after("/today. ann\r\r") == ["today.", "Ann"]
}
