// Ordinary kinds of reply to one message, as the conversation shows them.
import ./mail { Message }
import ./samples { copied, marks, opening, quoted, reply, rows_of, shown }

const link = "https://example.org/q"
const move = "I propose that we move the job queue to Postgres."
const report = "The report is at {link} for all to read."
const proposal = "{move} {report}"
const when = "Can we start on the 18th?"
const who = "Who will tell the customers?"
const plan = "Hi all,\n\n{proposal}\n\n{when}\n{who}\n\nThanks,\nAnn"

// Puts `typed` on lines of its own, after the line that ends with `above`.
fn typed_under(text: Str, above: Str, typed: Str) -> Text {
  text.replace("{above}\n", "{above}\n{typed}\n")
}

// Bob replies to Ann, and then Carla may reply to him.
fn replied(bob: Str, carla: Str = "") -> Discussion {
  Discussion.new([opening("Ann", plan), reply("Bob", "Ann", bob), reply("Carla", "Bob", carla)])
}

// Returns the marks that one answer puts on several of Ann's sentences.
fn leading_to(answer: Str, sentences: [Str]) -> List<Text> {
  sentences.map(sentence => "Ann: {sentence} → {answer}")
}

fn unfolded(whole: Discussion, post: Size = 1) -> List<Text> {
  shown(whole, post).filter(line => not line.starts_with("▸"))
}

const both_answered = leading_to("Bob: No, that is a holiday.", ["Hi all,", move, report, when])
  + ["Ann: {who} → Bob: I will."]

test "answers are marked however much is quoted above them" {
  below = each("\n\n{quoted(plan)}", copied(plan))
  text = typed_under(typed_under(below, when, "\nNo, that is a holiday.\n"), who, "\nI will.\n")
  whole = replied("Answers below.{text}")
  expect marks(whole) == both_answered
  expect unfolded(whole) == ["Answers below.", "No, that is a holiday.", "I will."]
}

test "a sign-off below the whole message marks nothing" {
  expect marks(replied("Approved.{each("\n\n{quoted(plan)}", copied(plan))}\n\nCheers,\nBob")) == []
}

test "the last of several answers is no sign-off, however much is quoted above it" {
  top = each("", "Answers below.\n\n")
  whole = replied("{top}> Hi all,\nHello.\n{quoted("{proposal}\n\n{when}\n{who}")}\nI will.")
  expect marks(whole)
    == ["Ann: Hi all, → Bob: Hello."] + leading_to("Bob: I will.", [move, report, when, who])
}

test "an answer in the middle of an older quotation is marked there" {
  bob = "Approved.\n\n{quoted(plan)}"
  whole = replied(bob, typed_under(quoted(bob), when, "Not in the US."))
  expect marks(whole)
    == ["Ann: {when} → Carla: Not in the US.", "Bob: Approved. → Carla: Not in the US."]
}

// Ann's message, quoted by a program that pushed the link onto a line with no mark.
fn quoted_and_wrapped() -> Text { quoted(plan).replace(" {link} ", "\n{link}\n> ") }

test "a wrapped piece of a quotation stays visible, and isn't an answer" {
  whole = replied("Approved.\n\n{quoted_and_wrapped()}")
  expect marks(whole) == []
  expect unfolded(whole) == ["Approved.", link]
}

test "an answer below a wrapped quotation is still one" {
  above = each("for all to read.", link)
  whole = replied("Approved.\n\n{typed_under(quoted_and_wrapped(), above, "Which report?")}")
  expect marks(whole) == leading_to("Bob: Which report?", ["Hi all,", move, report])
  expect unfolded(whole) == ["Approved.", link, "Which report?"]
}

test "a wrapped piece isn't the sender's remark when it's quoted in turn" {
  bob = quoted_and_wrapped()
  whole = replied(bob, "{quoted(bob)}\n\nAgreed.")
  expect whole.gist(1) is none
  expect marks(whole)
    == leading_to("Carla: Agreed.", ["Hi all,", move, report, when, who, "Thanks,\nAnn"])
}

test "the few words that end a wrapped quotation are folded too" {
  whole = replied("> Can we start on\nthe\n> 18th?")
  expect shown(whole, 1) == ["▸ Ann Can we start on…", "the", "▸ Ann …18th?"]
}

test "a word between two wrapped pieces is taken from there, and not from its twin" {
  expect marks(replied("> Who will\ntell\n> the\ncustomers?")) == []
}

test "any other line below a quotation is an answer" {
  (quotation, typed) = each(
    ("> {when}\n", who),
    ("> Can we start on\n\n", "the 18th?"),
    ("> Can we start on\n", "the 18th? No."),
    ("> Can we start on\n", "18th?"),
  )
  expect marks(replied(quotation + typed)) == ["Ann: {when} → Bob: {typed}"]
}

// Returns the words that each ≠ label of Bob's leads to.
fn label_targets(whole: Discussion) -> List<Text> {
  rows_of(whole, 1)
    .filter(row => row.kind is :warning)
    .filter_map(row => row.link)
    .map(target => "{whole.sender(target.post)}: {whole.preview(target, 200)}")
}

test "a copy whose link was rewritten is an altered quotation" {
  whole = replied("Approved.{copied(plan).replace(link, "{link}<{link}>")}")
  expect marks(whole) == []
  expect label_targets(whole) == ["Ann: {proposal}"]
  expect unfolded(whole) == [
    "Approved.",
    "≠ Ann is quoted without “{link}” and with “{link}<h…”",
    "I propose that we move the job queue to Postgres. The report is at",
    "{link}<{link}> for all to read.",
  ]
}

test "so is one with a line that's typed into the middle of a sentence" {
  whole = replied("Approved.{copied(plan).replace("that we move", "that we\nnever\nmove")}")
  expect marks(whole) == []
  expect unfolded(whole) == [
    "Approved.",
    "≠ Ann is quoted with “never”",
    "I propose that we",
    "never",
    "move the job queue to Postgres. The report is at {link} for all to read.",
  ]
}

test "and one with words added to a line, however many" {
  added =
    each("[BO] No.", "[BO] No. Thanks, but that is a holiday, and nobody is at work that day.")
  whole = replied("Answers below.{copied(plan).replace(when, "{when} {added}")}")
  expect marks(whole) == []
  expect label_targets(whole) == ["Ann: {when} {who}"]
  expect unfolded(whole).join(" ").contains("{when} {added} {who}")
}

test "an answer below an altered copy marks the original" {
  text = typed_under(copied(plan).replace(link, "[link]"), "to read.", "\nWhich report?")
  expect marks(replied(text)) == leading_to("Bob: Which report?", ["Hi all,", move, report])
}

test "an answer that echoes the copy is still an answer" {
  above = ["Hi all,", move, report, when, who].first_items(each(4, 5))
  typed = "I will tell the customers."
  whole = replied(typed_under(copied(plan), above[above.size - 1], "\n{typed}\n"))
  expect marks(whole) == leading_to("Bob: {typed}", above)
}

test "an altered copy isn't the sender's remark when it's quoted in turn" {
  bob = copied(plan).replace(link, "[link]")
  whole = replied(bob, "> I propose that we move the job queue to Postgres.\nGood.")
  expect whole.gist(1) is none
  expect marks(whole) == ["Ann: {move} → Carla: Good."]
}

test "an altered header in a copy doesn't make what's below it the sender's" {
  bob = "Approved.{copied(plan)}"
  whole = replied(bob, "Agreed.{copied(bob.replace("From: Ann", "From: Ann<mailto:ann>"))}")
  expect marks(whole) == ["Bob: Approved. → Carla: Agreed."]
}

test "where text is cut from a copy, a short answer isn't taken for some of it" {
  text = copied("Hi all,\n\nPostgres.\n\nThanks,\nAnn")
  expect marks(replied(text)) == ["Ann: Hi all, → Bob: Postgres."]
}

// Bob's copy of Ann's message, with his answers directly under her questions.
fn answered_in_copy() -> Text {
  text = typed_under(typed_under(plan, when, "No, that is a holiday."), who, "I will.")
  "Answers below.{copied(text)}"
}

test "lines that are typed into a copy are answers to the sentences above them" {
  whole = replied(answered_in_copy())
  expect marks(whole) == both_answered
  expect unfolded(whole) == ["Answers below.", "No, that is a holiday.", "I will."]
}

test "they still are when another paragraph is altered or cut" {
  expect marks(replied(answered_in_copy().replace(link, "[link]"))) == both_answered
  expect marks(replied(answered_in_copy().replace(proposal, "")))
    == leading_to("Bob: No, that is a holiday.", ["Hi all,", when]) + ["Ann: {who} → Bob: I will."]
}

test "or when the copy stops there" {
  expect marks(replied(copied("Hi all,\n\n{proposal}\n\n{when}\nNo.")))
    == leading_to("Bob: No.", ["Hi all,", move, report, when])
}

test "such an answer can be quoted and answered in turn" {
  whole = replied(answered_in_copy(), "> No, that is a holiday.\n\nOnly in the US.")
  expect shown(whole, 2) == ["▸ Bob No, that is a holiday.", "Only in the US."]
  expect marks(whole) == both_answered + ["Bob: No, that is a holiday. → Carla: Only in the US."]
}

test "a quotation of such a copy credits each line to who typed it" {
  bob = answered_in_copy()
  whole = replied(bob, each(quoted(bob), copied(bob)))
  speakers = samples.folded_from(whole, 2).filter_map(post => post)
  expect speakers.last_items(5) == [0, 1, 0, 1, 0]
  expect unfolded(whole, 2) == []
}

test "an answer that's how the next sentence starts isn't hidden" {
  ann = opening("Ann", "{proposal}\n\nYes. That's all.")
  text = "{proposal}\nYes.{each("\n", "\n\n")}Yes. That's all."
  whole = Discussion.new([ann, reply("Bob", "Ann", copied(text))])
  expect unfolded(whole) == ["Yes."]
  expect marks(whole) == leading_to("Bob: Yes.", [move, report])
}

test "a line that replaces one of the copy's isn't an answer" {
  (said, changed) = each((who, "Who will tell the staff?"), (when, "[link]"), (who, "[link]"))
  whole = replied(copied(plan).replace(said, changed))
  expect marks(whole) == []
  expect label_targets(whole).size == 1
  expect unfolded(whole).join("\n").contains("{when}\n{who}".replace(said, changed))
}

test "an answer to words that nobody here typed stays visible, and doesn't mark those below it" {
  bob = "> Can we start on the 19th?"
  lost = "From a message that's lost."
  (above, marked) = each(("> {bob}", "Ann: {when}"), ("> {lost}", "Carla: {lost}"))
  whole = replied(bob, "{above}\nNo.\n> > {who}")
  expect unfolded(whole, 2).last() == "No."
  expect marks(whole) == ["{marked} → Carla: No."]
}

test "an answer to a missing message isn't put on the older one that it quoted" {
  bob = "No, that is far too soon."
  text = each(
    "> > {when}\n> {bob}\nI agree.",
    "> > {when}\n> {bob}\nI agree.\n> > {who}",
    "I agree.\n\n> {bob}\n>\n> Ann wrote:\n> > {when}",
    "I agree.{copied("{bob}{copied("Hi all,")}")}",
    "{quoted("{bob}{copied(plan)}")}\n\nI agree.",
  )
  carla = Message { ..reply("Carla", "Bob", text), references: ["Ann", "Bob"] }
  expect marks(Discussion.new([opening("Ann", plan), carla])) == ["Carla: {bob} → Carla: I agree."]
}

test "but an answer to just that older quotation is" {
  text = each(
    "> Ann wrote:\n> > {when}\nYes.",
    "> Ann wrote:\n> {when}\nYes.",
    "> Let us see.\n> > {when}\nYes.\n> No, that is far too soon.",
  )
  carla = Message { ..reply("Carla", "Bob", text), references: ["Ann", "Bob"] }
  on_stand_in: List<Text> = if text.contains("Let us see.") {
    ["Carla: Let us see. → Carla: Yes."]
  } else {
    []
  }

  expect marks(Discussion.new([opening("Ann", plan), carla]))
    == ["Ann: {when} → Carla: Yes."] + on_stand_in
}

// Reads Bob's reply to Ann from a file.
fn received(text: Str, content_type: Str = "text/plain") -> Discussion {
  file = "From: Bob\nIn-Reply-To: <Ann>\nContent-Type: {content_type}; charset=utf-8\n\n{text}"
  Discussion.new([opening("Ann", plan)] + mail.parse_file(file))
}

test "characters that can't be seen don't alter a quotation, or make it the sender's" {
  quotation = each("> \u{feff}{when}", "\u{a0}> {when}", ">\u{a0}> {when}")
  expect shown(received("{quotation}\nNo."), 1).last_items(2) == ["▸ Ann {when}", "No."]
}

test "nor do they hide an attribution or a header" {
  text = each(
    "Le 4 janv. 2027, Ann a écrit\u{a0}:\n{quoted(plan)}",
    "De\u{a0}: Ann\nEnvoyé\u{a0}: lundi\n\n{plan}",
  )
  whole = received("{text}\n\nNon.")
  expect whole.gist(1).map(gist => whole.preview(gist, 80)) == "Non."
}

test "an answer that leads into the next quotation isn't an attribution" {
  typed = "No, the 18th is a holiday. Further down you said:"
  expect marks(replied("> {when}\n{typed}\n> {who}\nI will."))
    == ["Ann: {when} → Bob: {typed}", "Ann: {who} → Bob: I will."]
}

test "an opening line isn't a reply on top, so the answer at the bottom is no sign-off" {
  first = each("Ann Lee wrote on 2027-01-04 09:00:", "Hi Ann!")
  whole = replied("{first}\n{quoted(plan)}\n\nAgreed.")
  expect whole.gist(1).map(gist => whole.preview(gist, 80)) == "Agreed."
  expect marks(whole)
    == leading_to("Bob: Agreed.", ["Hi all,", move, report, when, who, "Thanks,\nAnn"])
}

test "a line that's drawn across a message doesn't make the rest a signature" {
  ann = opening("Ann", "Agenda\n{"_".repeat(30)}\n\n{when}")
  whole = Discussion.new([ann, reply("Bob", "Ann", "> {when}\nNo.")])
  expect marks(whole) == ["Ann: {when} → Bob: No."]
}

test "nor does a signature that's only copied" {
  signed = "{when}\n\n-- \nAnn Lee"
  whole = Discussion.new([opening("Ann", signed), reply("Bob", "Ann", "{copied(signed)}\n\nNo.")])
  expect marks(whole) == ["Ann: {when} → Bob: No."]
}

test "a copy in HTML is told from its header" {
  html = "<div>From: Ann<br>Sent: Monday<div>&nbsp;</div></div><div>Hi all,</div><div>Hello.</div>"
  expect marks(received(html, "text/html")) == ["Ann: Hi all, → Bob: Hello."]
}

const flowed = "text/plain; format=flowed"

test "in flowed mail, a line that starts with a space and then > is the sender's own" {
  text = "It only matters with\n > {when}"
  expect shown(received(text, each(flowed, "{flowed}; DelSp=yes")), 1).map(row => Text(row.trim()))
    == ["It only matters with", "> {when}"]
  expect samples.own_words(received(text, flowed), 1).ends_with("> {when}")
  expect shown(received(text), 1).last() == "▸ Ann {when}"
}

test "a copy that has such a line doesn't give the rest to the copier" {
  bob = received("It matters with\n > 5 workers on one host.\nWe have six.", flowed)
  carla =
    reply("Carla", "Bob", "Yes.{copied("It matters with\n> 5 workers on one host.\nWe have six.")}")
  whole = Discussion.new(
    bob.thread.posts.map(post => Message { ..post.message, id: post.message.sender }) + [carla]
  )
  expect samples.own_words(whole, 2) == "Yes."
}
