// Searching, as the screen shows it: the query, the list, its results and the way back.
import ./drafts { Pick, Step }
import ./keys { Command }
import ./mail { Message }
import ./page { Row, Zoom }
import ./phrase
import ./samples { opening, plan_thread, reply }
import ./screens { Screen, Width, chain, ink }

test "the results replace the document, with those in dimmed text under a heading" {
  var screen = Screen.new(plan_thread(), columns: 80, rows: 6)
  expect screen.press("/plan\r") == [
    "Search: plan 3 results",
    "❯ Ann Lee: Subject: Plan 1970-01-01 00:00",
    "Ann Lee: Attachment: plan.pdf 1970-01-01 00:00",
    "── In dimmed text: 1 {"─".repeat(56)}",
    "Bob Okafor: …sage----- From: Ann Sent: Monday Subject: Plan 1970-01-01 01:00",
    "1/3 Enter open ← back / search ? keys",
  ]
  expect screen.matches_after("") == ["Plan", "plan", "Plan"]
  expect screen.cursor_after("jj").starts_with("Bob")
}

test "every character joins the query, Backspace deletes one, and Esc cancels" {
  var screen = Screen.new(plan_thread())
  before = screen.press(each("j", "j+", "j++", "/downtime\r"))
  typing = screen.press("/q?/é迁\x7f")
  expect typing == before[..before.size - 1] + ["/q?/é"] and not screen.session.has_quit()
  expect screen.frame_after("").cursor == (5, 11)
  expect screen.press("\x1b") == before
}

test "the end of a long query is in sight" {
  var screen = Screen.new(plan_thread(), columns: 12)
  expect screen.press("/tell the customers").last() == "/…customers"
}

test "a pasted quotation is one phrase" {
  var screen = Screen.new(plan_thread(), columns: 80)
  _ = screen.press("/")
  screen.session.send_event(:paste("> the queue\r> to Postgres\r"))
  expect screen.matches_after("\r") == ["the queue to Postgres"]
}

test "if nothing matches, the bottom line says so until the next key, and nothing moves" {
  var screen = Screen.new(plan_thread())
  before = screen.press(each("j", "j+j", "/downtime\rj"))
  typed = each("from:bob queue", "from:uiz")
  expect screen.press("/{typed}\r") == before[..before.size - 1] + ["Nothing matches “{typed}”"]
  expect screen.press("jk") == before
}

test "an empty query repeats the last one, if any" {
  var screen = Screen.new(plan_thread())
  outline = screen.press("")
  expect screen.press("/\r") == outline
  results = screen.press("/downtime\r")
  _ = screen.press("h/plan\x1b")
  expect screen.press(each("/\r", "/ \r")) == results
}

test "the list is moved through by lines and screens, and other keys leave it as it is" {
  var screen = Screen.new(chain(40))
  expect screen.cursor_after("/from:p\rkjjk").starts_with("P1:")
  expect screen.cursor_after("  ").starts_with("P19:")
    and screen.cursor_after("b").starts_with("P10:")
  expect screen.cursor_after("Gj ").starts_with("P39:")
    and screen.cursor_after("g").starts_with("P0:")
  list = screen.press("j")
  expect screen.press("+-onpua\t") == list
  expect screen.press("?") != list and screen.press("\x1b") == list
  _ = screen.press("q")
  expect screen.session.has_quit()
}

test "going back from a list returns to where each search was made" {
  var screen = Screen.new(plan_thread())
  start = screen.press(each("j", "jj+jj", "G++"))
  first = screen.press("/downtime\rjj")
  _ = screen.press("/plan\rj")
  back = each("h", "\x1b")
  expect screen.press(back) == first and screen.press(back) == start
}

test "the list of keys describes searching, and fits a standard terminal" {
  var screen = Screen.new(chain(2), columns: 80, rows: 24)
  lines = screen.press("?")
  expect Command.all.all(command => lines.any(line => line.contains(command.description)))
  expect lines.any(line => line.contains("from:NAME"))
}

test "a result opens on its match, a goes round the others, and going back retraces it all" {
  var screen = Screen.new(plan_thread(), columns: 80, rows: 24)
  expect screen.cursor_after("j").contains("Bob Okafor")
  expect screen.cursor_after("/downtime\r\r").contains("We do not need any downtime")
  expect screen.app.reader.layout.zoom is :conversation and screen.app.reader.highlight is none
  expect screen.matches_after("") == ["downtime"]
  expect screen.cursor_after("aaa") == "Ten minutes of downtime at most."
  expect screen.press("")[23].contains("a next result (4/4)")
  expect screen.cursor_after("u") == "┃ How much downtime can support accept?"
  expect screen.matches_after("") == []

  screen.session.resize((60, 10))
  expect screen.cursor_after("h") == "Ten minutes of downtime at most."
  expect screen.matches_after("") == ["downtime"] and screen.press("")[9].contains("(4/4)")
  expect screen.cursor_after("h").starts_with("Dan Wu:") and screen.press("")[4].starts_with("❯")
  expect screen.cursor_after("h").contains("Bob Okafor: Fine by me.")
  expect screen.app.reader.layout.zoom is :outline and not screen.app.reader.can_go_back()
}

test "a goes round the answers after a link from a result, and round the results after going back" {
  var screen = Screen.new(plan_thread(), columns: 40)
  expect screen.press("/downtime\rG\ra")[11].contains("(1/4)")
  answer = screen.cursor_after("\r")
  expect answer.contains("How much") and screen.cursor_after("a") == answer
  expect screen.press("ha")[11].contains("(2/4)")
}

test "a result opens in the full text only if the search was made from there" {
  var screen = Screen.new(plan_thread())
  (keys, zoom) = each(("", Zoom.conversation), ("+", Zoom.conversation), ("++", Zoom.full_text))
  _ = screen.press("{keys}/downtime\r\r")
  expect screen.app.reader.layout.zoom == zoom

  // Zooming on a result changes neither the list nor a search that's made from it.
  _ = screen.press("{each("+", "-", "--")}h{each("", "/queue\r")}\r")
  expect screen.app.reader.layout.zoom == zoom
}

test "a fold that hides any of a match opens" {
  var screen = Screen.new(
    [
      opening("Ann", "We ship on Friday.\n\nLunch is late.\n\nThe tests are green."),
      reply("Bob", "Ann", "Look.\n> The tests are green.\n>\n> We ship on Friday.\nGood."),
    ],
    rows: 24,
  )
  (typed, line, matches) = each(
    ("ok. the tests are green. we", "Look.", "ok.|The tests are green.|We"),
    ("day. good", "> We ship on Friday.", "day.|Good"),
  )
  expect screen.cursor_after("/{typed}\r\r") == line
    and screen.matches_after("").join("|") == matches
}

test "a subject, an attachment and a whole message open too" {
  var screen = Screen.new(plan_thread())
  expect screen.cursor_after("/plan\r\r") == "Subject: Plan"
    and screen.matches_after("") == ["Plan"]
  expect screen.cursor_after("a") == "Attachment: plan.pdf" and screen.matches_after("") == ["plan"]
  expect screen.cursor_after("a") == "Subject: Plan" and screen.app.reader.row().post == 1
  expect screen.cursor_after("/from:ruiz\r\r").starts_with("── Carla Ruiz")
}

test "a match in a word or a name that fills several rows opens on the right one" {
  // A row has 26 columns, and the name starts on the one that has its label.
  long = "{"a".repeat(50)}Zebra{"a".repeat(50)}"
  message = each(opening("Ann", long), Message {
    ..opening("Ann", ""),
    notes: ["Attachment: {"a".repeat(14)}{long}"],
  })

  var screen = Screen.new([message], columns: 29, rows: 24)
  expect screen.cursor_after("/zebra\r\r").ends_with("aZe")
  expect screen.matches_after("") == ["Ze", "bra"]
}

test "Esc returns to where I searched from, wherever the results led" {
  var screen = Screen.new(plan_thread())
  start = screen.press("j\rj")
  _ = screen.press("/downtime\r\r{each("", "aa", "\r", "\ru-")}")
  expect screen.press("\x1b") == start
  expect screen.press("\x1b") == start
}

fn folded_ink(text: Str) -> Text { phrase.fold(ink(text)) }

test "each result of a generated search opens with just the phrase highlighted" (
  steps: List<Step>,
  pick: Pick,
  width: Width,
) {
  messages = drafts.thread_of(steps)
  typed = drafts.query_for(messages, pick)
  var screen = Screen.new(messages, width, 200)
  _ = screen.press("{each("", "++")}/{typed}\r\r")
  behind = copy (screen.app.reader.list_behind() else return)
  for result in behind.results.first_items(6) {
    expect screen.app.reader.row().post == result.post
    matches = screen.matches_after("")
    expect folded_ink(matches.join("")) == folded_ink(typed)
    expect screen.app.reader.row().text.contains(matches[0])
    _ = screen.press("a")
  }
}

type Errand = search(Pick) | command(Command) | resize(Width, u8) | open_and_go_round

// What the user sees as the place where they are.
data Spot { zoom: Zoom, row: Row, result: (Text, Size)? }

fn Screen.spot(self) -> Spot {
  result = @app.reader.list.map(shown => (copy shown.query, shown.cursor))
  Spot { zoom: @app.reader.layout.zoom, row: @app.reader.row(), result }
}

fn Screen.expect_back_at(self, wanted: Spot) {
  Spot { zoom, row, result } = @spot()
  expect result == wanted.result
  if result is not none { return }

  expect zoom == wanted.zoom and row.post == wanted.row.post and row.notice == wanted.row.notice
  expect row.passage().overlaps(wanted.row.passage())
    or (row.words == wanted.row.words and row.kind == wanted.row.kind)
}

test "whatever I do in between, I can get back to where each search was made" (
  steps: List<Step>,
  errands: List<Errand>,
  uses_escape: Bool,
) {
  messages = drafts.thread_of(steps)
  var screen = Screen.new(messages)

  // Each search that hasn't been left, with the size of the trail before it.
  var searches = List<(Spot, Size)>()
  for errand in errands.first_items(25) {
    (here, depth) = (screen.spot(), screen.app.reader.trail.size)
    match errand {
      :search(pick) => {
        _ = screen.press("/{drafts.query_for(messages, pick)}\r")
        if not screen.app.has_found_nothing { searches.push((here, depth)) }
      }
      :command(:help | :quit | :search) => {}
      :command(command) => screen.app.run(command)
      :resize(columns, rows) => screen.session.resize((columns, 3 + Int(rows) % 16))
      :open_and_go_round => _ = screen.press("\ra")
    }

    _ = screen.cursor_after("")
    if searches.last() is some((spot, size)) and screen.app.reader.trail.size <= size {
      screen.expect_back_at(spot)
      _ = searches.pop()
    }
  }

  for (spot, size) in reverse searches {
    if uses_escape { _ = screen.press("\x1b") }
    while not uses_escape and screen.app.reader.trail.size > size { _ = screen.press("h") }
    screen.expect_back_at(spot)
  }
}

test "going back finds the attachment that I searched from, after it's been rewrapped" {
  notes: List<Text> = ["Attachment: the plan for moving the queue to Postgres.pdf"]
  var screen = Screen.new([Message { ..opening("Ann", "Hello."), notes }])
  expect screen.cursor_after("+G").starts_with("Attachment:")
  _ = screen.press("/hello\r")
  screen.session.resize((30, 12))
  expect screen.cursor_after("h").starts_with("Attachment:")
}

test "the highlight leaves the text as it was, even after a tab" {
  var screen = Screen.new([Message { ..opening("Ann", ""), subject: "Our\tplan for May" }])
  plain = Text(screen.frame_after("+j").text().lines()[2])
  expect screen.frame_after("/plan\r\r").text().lines()[2] == plain
  expect screen.matches_after("") == ["plan"]
}
