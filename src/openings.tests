// Greetings and "wrote:" lines, which come before a reply and aren't one.
import ./discussion { Discussion }
import ./samples { card, in_turn, marks, outlined, own_words, quoted, rows_of, shown, signed }

const deadline = "We need to choose a vendor by Friday."
const request = "May I sign the Globex contract?"
const answer = "No, not yet."

const greetings: List<Text> = [
  "Hi Ann,",
  "Hi Ann and Carla,",
  "Good morning!",
  "Dear Ann, dear all,",
  "Sehr geehrte Frau Lee,",
]

const attributions: List<Text> = [
  "Ann wrote:",
  "On Monday, Ann Lee wrote:",
  "Am Mo., 4. Jan. 2027 um 09:02 Uhr schrieb Ann Lee <\nann@example.com>:",
  "On Mon, Jan 4, 2027 at 9:02 AM Ann Lee <ann@example.com\n> wrote:",
]

fn replied(asked: Str, text: Str) -> Discussion {
  Discussion.new(in_turn([("Ann", Text(asked)), ("Bob", Text(text))]))
}

fn expect_answer_below(opening: Str) {
  whole = replied("{deadline} {request}", "{opening}> {deadline} {request}\n\n{answer}")
  expect outlined(whole, 1) == answer
  expect marks(whole) == ["Ann: {deadline} → Bob: {answer}", "Ann: {request} → Bob: {answer}"]
  expect shown(whole, 1).join(" ")
    == "{opening.words().list().join(" ")} ▸ Ann {deadline} {request} {answer}"
}

test "an opening line is shown, and doesn't take the place of the answer below the quotation" {
  expect_answer_below("{each(greetings + attributions)}{each("\n", "\n\n")}")
}

test "nor that of a reply on top" {
  whole = replied(request, "{each(greetings)}\n\n{answer}\n\n> {request}")
  expect outlined(whole, 1) == answer and marks(whole) == ["Ann: {request} → Bob: {answer}"]
}

test "a greeting in another language is only known by its comma" {
  (greeting, reply) = each(("Guten Morgen,", answer), ("Guten Morgen!", "Guten Morgen!"))
  whole = replied(request, "{greeting}\n\n{answer}\n\n> {request}")
  expect outlined(whole, 1) == reply and marks(whole) == ["Ann: {request} → Bob: {reply}"]
}

test "a quoted line that ends in a colon keeps its mark below an address that's closed" {
  offers = "We have two offers on the table:"
  whole = replied(offers, "Write to <sales@example.com>\n> {offers}\n\nWhich two?")
  expect shown(whole, 1) == ["Write to <sales@example.com>", "▸ Ann {offers}", "Which two?"]
  expect marks(whole) == ["Ann: {offers} → Bob: Which two?"]
}

test "a short reply is still a reply" {
  short = each("Good idea!", "Yes.", "No. Further down you said:")
  whole = replied(request, "{short}\n\n> {request}")
  expect outlined(whole, 1) == short and marks(whole) == ["Ann: {request} → Bob: {short}"]
}

test "a sign-off is folded right above any \"wrote:\" line, which is dimmed" {
  line = each(attributions)
  text = "{answer}{each(signed, "\n\n-- \n{card}")}{each("\n", "\n\n")}{line}\n\n> {request}"
  whole = Discussion.new(in_turn([
    ("Bob", "Hello there, we met.{signed}"),
    ("Bob", "So we did.\n\n-- \n{card}"),
    ("Ann", request),
    ("Bob", text),
  ]))
  expect shown(whole, 3).join(" ")
    == "{answer} ▸ Bob (sign-off) {line.replace("\n", " ")} ▸ Ann {request}"
  expect own_words(whole, 3) == answer
}

test "a \"wrote:\" line with no quotation below it isn't the reply either" {
  expect outlined(replied(request, "{each(attributions)}\n\n{answer}"), 1) == answer
}

// The rest puts openings together from their parts.
table Hello | text: Str      | needs_comma: Bool {
  hi        | "Hi"           | false
  dear      | "Dear"         | false
  morning   | "Good morning" | false
  evening   | "good evening" | false
  german    | "Sehr geehrte" | true
  french    | "Bonjour"      | true
}

table Name | text: Str {
  short    | "Ann"
  titled   | "Dr. Carla Ruiz"
  accented | "Émile"
  group    | "everyone"
}

type Names = List<Name> where it.size <= 4

table Stop | text: Str {
  comma    | ","
  nothing  | ""
  period   | "."
  cry      | "!"
  colon    | ":"
}

table Short | text: Str {
  yes       | "Yes."
  praise    | "Good idea!"
  morning   | "Good morning for it."
  agreed    | "Sounds good to me,"
  choice    | "Go ahead with Globex,"
  refusal   | "No, not yet,"
  thanks    | "Approved, Ann."
}

test "whoever a greeting names, it isn't the reply, unless that's on the same line" (
  hello: Hello,
  names: Names,
  stop: Stop,
  short: Short,
) {
  ending = if hello.needs_comma or names.size > 2 { "," } else { stop.text }
  var greeting = Text(hello.text)
  for at, name in names {
    greeting.add(if at == 0 { " " } else if at == names.size - 1 { " and " } else { ", " })
    greeting.add(name.text)
  }

  expect_answer_below("{greeting}{ending}\n\n")
  for reply in [Text(short.text), "{greeting}, {short.text}"] {
    expect outlined(replied(request, "{reply}\n\nBob"), 1) == reply
  }
}

table Program | text: Str {
  english     | "On Mon, Jan 4, 2027 at 9:02 AM WHO wrote:"
  undated     | "On Monday at noon, WHO wrote:"
  nameless    | "Yesterday, WHO wrote:"
  german      | "Am Mo., 4. Jan. 2027 um 09:02 Uhr schrieb WHO:"
  french      | "Le lun. 4 janv. 2027 à 09:02, WHO a écrit :"
  lundi       | "Le lundi, WHO a écrit :"
  spanish     | "El lun, 4 ene 2027 a las 9:02, WHO escribió:"
}

table Writer | text: Str {
  name       | "Ann Lee"
  long_name  | "Ann Marie Featherstonehaugh Lee"
  address    | "Ann Lee <|ann@example.com|>"
  list       | "Ann Lee <|development-announcements@lists.example.com|>"
}

type Width = Size where 50 <= it <= 80

// Breaks a line at spaces, and at the bars that are just inside an address's brackets.
fn wrapped(line: Str, width: Width) -> Text {
  var lines: List<Text> = [""]
  for word in line.words() {
    for at, piece in word.split('|').list() {
      edit last = lines[lines.size - 1]
      if last.size + piece.size >= width {
        lines.push(piece)
      } else {
        last.add("{if at == 0 and not last.is_empty() { " " } else { "" }}{piece}")
      }
    }
  }

  lines.join("\n")
}

test "however a \"wrote:\" line is wrapped, just that is dimmed, and a quotation of it isn't altered" (
  program: Program,
  writer: Writer,
  width: Width,
  short: Short,
  is_tight: Bool,
) {
  line = wrapped(program.text.replace("WHO", writer.text), width)
  gap = if is_tight { "\n" } else { "\n\n" }
  expect_answer_below(line + gap)

  bob = "{short.text}{gap}{line}{gap}> {request}"
  whole = Discussion.new(in_turn([("Ann", Text(request)), ("Bob", bob), ("Cy", quoted(bob))]))
  expect own_words(whole, 1) == short.text
  expect rows_of(whole, 2).all(row => row.kind is :heading | :blank | :fold)
}
