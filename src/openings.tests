// Greetings and "wrote:" lines, which come before a reply and aren't one.
import ./discussion { Discussion }
import ./samples { card, in_turn, marks, outlined, own_words, quoted, rows_of, shown, signed }

const deadline = "We need to choose a vendor by Friday."
const request = "May I sign the Globex contract?"
const answer = "No, not yet."

const greetings: List<Text> = [
  "Hi Ann,",
  "Hi Ann and Carla,",
  "Good morning!",
  "Dear Ann, dear all,",
  "Sehr geehrte Frau Lee,",
]

const attributions: List<Text> = [
  "Ann wrote:",
  "On Monday, Ann Lee wrote:",
  "Am Mo., 4. Jan. 2027 um 09:02 Uhr schrieb Ann Lee <\nann@example.com>:",
  "On Mon, Jan 4, 2027 at 9:02 AM Ann Lee <ann@example.com\n> wrote:",
]

fn replied(asked: Str, text: Str) -> Discussion {
  Discussion.new(in_turn([("Ann", Text(asked)), ("Bob", Text(text))]))
}

fn expect_answer_below(opening: Str) {
  whole = replied("{deadline} {request}", "{opening}> {deadline} {request}\n\n{answer}")
  expect outlined(whole, 1) == answer
  expect marks(whole) == ["Ann: {deadline} → {answer}", "Ann: {request} → {answer}"]
  expect shown(whole, 1).join(" ")
    == "{opening.words().list().join(" ")} ▸ Ann {deadline} {request} {answer}"
}

test "an opening line is shown, and doesn't take the place of the answer below the quotation" {
  expect_answer_below("{each(greetings + attributions)}{each("\n", "\n\n")}")
}

test "nor that of a reply on top" {
  whole = replied(request, "{each(greetings)}\n\n{answer}\n\n> {request}")
  expect outlined(whole, 1) == answer and marks(whole) == ["Ann: {request} → {answer}"]
}

test "a short reply is still a reply" {
  short = each("Good idea!", "Yes.", "No. Further down you said:")
  whole = replied(request, "{short}\n\n> {request}")
  expect outlined(whole, 1) == short and marks(whole) == ["Ann: {request} → {short}"]
}

test "a sign-off is folded right above any \"wrote:\" line, which is dimmed" {
  line = each(attributions)
  text = "{answer}{each(signed, "\n\n-- \n{card}")}{each("\n", "\n\n")}{line}\n\n> {request}"
  whole = Discussion.new(in_turn([
    ("Bob", "Hello there, we met.{signed}"),
    ("Bob", "So we did.\n\n-- \n{card}"),
    ("Ann", request),
    ("Bob", text),
  ]))
  expect shown(whole, 3).join(" ")
    == "{answer} ▸ Bob (sign-off) {line.replace("\n", " ")} ▸ Ann {request}"
  expect own_words(whole, 3) == answer
}

test "a \"wrote:\" line with no quotation below it isn't the reply either" {
  expect outlined(replied(request, "{each(attributions)}\n\n{answer}"), 1) == answer
}
