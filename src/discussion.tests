// Ordinary kinds of reply to one message, as the conversation shows them.
import ./document { Layout }
import ./samples { opening, reply }

const proposal = "I propose that we move the job queue to Postgres. The report is at https://example.org/q for all to read."
const when = "Can we start on the 18th?"
const who = "Who will tell the customers?"
const plan = "Hi all,\n\n{proposal}\n\n{when}\n{who}\n\nThanks,\nAnn"

const header = """
  -----Original Message-----
  From: Ann Lee
  Sent: Monday, January 4, 2027 9:00 AM
  Subject: Plan
  """

fn quoted(text: Str) -> Text { text.lines().map(line => "> {line}").join("\n") }

fn copied(text: Str) -> Text { "{header}\n\n{text}" }

// Puts `typed` on lines of its own, after the line that ends with `above`.
fn typed_under(text: Str, above: Str, typed: Str) -> Text {
  text.replace("{above}\n", "{above}\n{typed}\n")
}

// Bob replies to Ann, and then Carla may reply to him.
fn replied(bob: Str, carla: Str = "") -> Discussion {
  Discussion.new([opening("Ann", plan), reply("Bob", "Ann", bob), reply("Carla", "Bob", carla)])
}

// Lists each answer to a post, after the last of the sentences in a row that lead to it.
fn marks(whole: Discussion, post: Size = 0) -> List<Text> {
  source = whole.bodies[post]
  var found = List<Text>()
  for sentence, words in source.sentences {
    for answer in whole.answers_to(post, sentence) {
      if whole.answers_to(post, sentence + 1).has(answer) { continue }
      found.push(
        "{source.text_of(words)} → {whole.sender(answer.post)}: {whole.preview(answer, 200)}"
      )
    }
  }

  found
}

// Returns the rows of a reply, apart from its heading, blank rows and the lines of a header.
fn shown(whole: Discussion, post: Size = 1) -> List<Text> {
  document.rows(whole, post, Layout { zoom: :conversation, columns: 100 })
    .filter(row => row.kind is not :heading | :blank and not header.lines().has(row.text))
    .map(row => "{row.lead}{row.name}{if row.name.is_empty() { "" } else { " " }}{row.text}")
}

const both_answered = ["{when} → Bob: No, that is a holiday.", "{who} → Bob: I will."]

test "answers are marked however much is quoted above them" {
  below = each(quoted(plan), copied(plan))
  text = typed_under(typed_under(below, when, "\nNo, that is a holiday.\n"), who, "\nI will.\n")
  whole = replied("Answers below.\n\n{text}")
  expect marks(whole) == both_answered
  expect shown(whole).filter(line => not line.starts_with("▸"))
    == ["Answers below.", "No, that is a holiday.", "I will."]
}

test "a sign-off below the whole message marks nothing" {
  expect marks(replied("Approved.\n\n{each(quoted(plan), copied(plan))}\n\nCheers,\nBob")) == []
}

test "an answer in the middle of an older quotation is marked there" {
  bob = "Approved.\n\n{quoted(plan)}"
  whole = replied(bob, typed_under(quoted(bob), when, "Not in the US."))
  expect marks(whole) == ["{when} → Carla: Not in the US."]
}

const link = "https://example.org/q"

// Ann's message, quoted by a program that pushed the link onto a line with no mark.
fn quoted_and_wrapped() -> Text { quoted(plan).replace(" {link} ", "\n{link}\n> ") }

test "a wrapped piece of a quotation stays visible, and isn't an answer" {
  whole = replied("Approved.\n\n{quoted_and_wrapped()}")
  expect marks(whole) == []
  expect shown(whole).filter(line => not line.starts_with("▸")) == ["Approved.", link]
}

test "an answer below a wrapped quotation is still one" {
  above = each("for all to read.", link)
  whole = replied("Approved.\n\n{typed_under(quoted_and_wrapped(), above, "Which report?")}")
  expect marks(whole) == ["The report is at {link} for all to read. → Bob: Which report?"]
  expect shown(whole).filter(line => not line.starts_with("▸"))
    == ["Approved.", link, "Which report?"]
}

test "a wrapped piece isn't the sender's remark when it's quoted in turn" {
  bob = quoted_and_wrapped()
  whole = replied(bob, "{quoted(bob)}\n\nAgreed.")
  expect whole.gist(1) is none
  expect marks(whole, 1) == []
}

test "the few words that end a wrapped quotation are folded too" {
  whole = replied("> Can we start on\nthe\n> 18th?")
  expect shown(whole) == ["▸ Ann Can we start on…", "the", "▸ Ann …18th?"]
}

test "any other line below a quotation is an answer" {
  (quotation, typed) = each(
    ("> {when}\n", who),
    ("> Can we start on\n\n", "the 18th?"),
    ("> Can we start on\n", "the 18th? No."),
    ("> Can we start on\n", "18th?"),
  )
  expect marks(replied(quotation + typed)) == ["{when} → Bob: {typed}"]
}
