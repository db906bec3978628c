import ./mail { Message }
import ./samples { opening, plan_thread, reply }
import ./search { Query }

fn summaries(messages: [Message], typed: Str, columns: Size) -> List<Summary> {
  whole = Discussion.new(messages)
  search.find_all(whole, Query.parse(typed) else return [])
    .map(result => Summary(whole, result, columns))
}

// Returns each row with its match in brackets, and a bar before its trailer.
fn rows(messages: [Message], typed: Str, columns: Size = 100) -> List<Text> {
  summaries(messages, typed, columns).map(row => {
    Excerpt { before, matched, after } = row.excerpt
    "{row.name} {row.label}{before}[{matched}]{after}|{row.trailer}"
  })
}

test "a row has the sender, the match in its sentence, the answers and the date" {
  expect rows(plan_thread(), "QUEUE TO postg")
    == ["Ann Lee: We should move the [queue to Postg]res next month.|1 answer  1970-01-01 00:00"]
  expect rows(plan_thread(), "downtime") == [
    "Ann Lee: We do not need any [downtime] for it.|1 answer  1970-01-01 00:00",
    "Carla Ruiz: (quoting) ≠ We do need [downtime] for it.|1970-01-01 02:00",
    "Carla Ruiz: How much [downtime] can support accept?|1 answer  1970-01-01 02:00",
    "Dan Wu: Ten minutes of [downtime] at most.|1970-01-01 03:00",
  ]
}

test "a stand-in is only credited as quoted, and has its answers" {
  expect rows(plan_thread()[1..], "tell the customers") == [
    "Bob Okafor: (quoting) Who will [tell the customers] about the change?|1 answer  1970-01-01 01:00",
  ]
}

test "a subject and an attachment say what they are" {
  expect rows(plan_thread(), "plan")[..2] == [
    "Ann Lee: Subject: [Plan]|1970-01-01 00:00",
    "Ann Lee: Attachment: [plan].pdf|1970-01-01 00:00",
  ]
}

test "a whole message is worded as in the outline" {
  messages = [reply("Ann", "lost", "Hi all,\n\nShip it. Now.")]
  expect rows(messages, "from:ann") == ["Ann: [](parent missing) Ship it. Now.|no date"]
}

test "accents, curly quotes and Chinese are shown as they were written, on one line" {
  messages = [opening("Ann", "Émile won’t sign.\n\n我们下个月迁\n移队列。")]
  expect rows(messages, "émile won't") == ["Ann: [Émile won’t] sign.|no date"]
  expect rows(messages, "迁移") == ["Ann: 我们下个月[迁移]队列。|no date"]
}

test "a long sentence is cut on both sides of the match" {
  messages = [opening("Ann", "{"far ".repeat(500)}here {"on ".repeat(500)}end.")]
  expect rows(messages, "here", 40) == ["Ann: …r far [here] on on on on o…|no date"]
  expect rows(messages, "end", 40) == ["Ann: …on on on on on on on [end].|no date"]
}

test "in a narrow window, the time, the date and the answers give way in turn" {
  trailers = [50, 45, 35, 25].map(columns => summaries(plan_thread(), "postg", columns)[0].trailer)
  expect trailers == ["1 answer  1970-01-01 00:00", "1 answer  1970-01-01", "1 answer", ""]
}

table Piece | text: Str {
  word      | "word"
  space     | " "
  line      | "\n> "
  wide      | "好"
  emoji     | "👍🏽"
  escape    | "\x1b"
  address   | "https://example.org/a/long/path"
}

type Columns = Size where 28 <= it <= 90

test "a row fits, and the match's start is in sight" (
  before: List<Piece>,
  after: List<Piece>,
  length: u8,
  columns: Columns,
) {
  typed = "Z{"z".repeat(Int(length) % 40)}"
  text =
    "> {before.map(piece => piece.text).join("")}{typed}{after.map(piece => piece.text).join("")}"
  [row] = summaries([opening("Annabelle Featherstonehaugh-Lee", text)], typed, columns)
    else panic("not one row")
  Excerpt { before: left, matched, after: right } = row.excerpt
  expect matched.starts_with("Z") and row.label == "(quoting) "
  expect tui.display_width("{row.name} {row.label}{left}{matched}{right}")
      + width_with_gap(row.trailer)
    <= columns
}
