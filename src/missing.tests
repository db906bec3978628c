// Replies to messages that aren't there.
import ./discussion { Discussion }
import ./mail { Message }
import ./reader { Reader }
import ./samples {
  copied, downtime, marks, move, numbered, opening, own_words, plan, question, quoted, reply,
  rows_of, shown,
}

const senders = ["Bob", "Carla", "Dan"]

// Bob, Carla and Dan reply to Ann, in that order, and her message is missing.
fn without_ann(texts: [Text]) -> Discussion {
  Discussion.new(List.filled_by(texts.size, at => reply(senders[at], "Ann", texts[at])))
}

test "a copy of a missing message is a quotation, and its words aren't the copier's" {
  whole = without_ann(["Fine by me.{copied(plan)}", quoted(question)])
  expect own_words(whole, 0) == "Fine by me."
  expect rows_of(whole, 0).filter(row => row.kind is :quoted).map(row => row.text).join("\n\n")
    == plan
  expect rows_of(whole, 1, :full_text).first_where(row => row.kind is :credit)?.text == "quoted:"
}

test "an answer that's typed into that first copy marks nothing" {
  whole = without_ann(["See below.{copied("{plan}\n\nI will.")}"])
  expect own_words(whole, 0) == "See below." and marks(whole) == []
}

// How a reply takes in the whole of its parent.
type Style = copied_below | quoted_below | quoted_above

type Length = Size where 2 <= it <= 12
type Lengths = List<Length> where 1 <= it.size <= 3

// One message of a generated thread. Each of its paragraphs is a sentence that no other has.
data Letter {
  parent: u8,
  style: Style,
  lengths: Lengths,
  // Whether it starts and ends as other messages do.
  is_polite: Bool,
  is_signed: Bool,
  is_missing: Bool,
}

type Letters = List<Letter> where it.size <= 6

const letterhead = "The Platform Team, Example Corp, 1 Main Street, Springfield"

fn typed_in(letter: Letter, number: Size) -> List<Text> {
  said = List.filled_by(letter.lengths.size, at => numbered("m{number}p{at}", letter.lengths[at]))
  text = if letter.is_polite { ["Hi all,"] + said + ["Thanks a lot, the team"] } else { said }
  if letter.is_signed { text + [letterhead] } else { text }
}

// Returns all of the messages, including the missing ones.
fn written(letters: [Letter]) -> List<Message> {
  var messages = List<Message>()
  for number, letter in letters {
    typed = typed_in(letter, number).join("\n\n")
    if number == 0 {
      messages.push(opening("0", typed))
      continue
    }

    parent = copy messages[Int(letter.parent) % number]
    text = match letter.style {
      :copied_below => typed + copied(parent.text)
      :quoted_below => "{typed}\n\n{quoted(parent.text)}"
      :quoted_above => "{quoted(parent.text)}\n\n{typed}"
    }

    references = parent.references + [parent.sender]
    messages.push(Message { ..opening("{number}", text), references })
  }

  messages
}

test "whichever messages are missing, just what each sender typed is shown as theirs" (
  letters: Letters,
) {
  messages = written(letters)
  present = List.filled_by(letters.size, at => Size(at)).filter(at => not letters[at].is_missing)
  whole = Discussion.new(present.map(number => messages[number]))
  for post, number in present {
    expect own_words(whole, post) == typed_in(letters[number], number).join(" ")
  }
}

test "and an answer below a whole message marks what that said, and no older one's sentences" (
  letters: Letters,
) {
  messages = written(letters)
  present = List.filled_by(letters.size, at => Size(at)).filter(at => not letters[at].is_missing)
  whole = Discussion.new(present.map(number => messages[number]))
  for post, number in present {
    if number == 0 { continue }

    parent = Int(letters[number].parent) % number
    marked = whole.exchanges[post]
      .map(exchange => whole.words_of(exchange.remark, 999))
      .filter(remark => remark.starts_with("m"))
    said = typed_in(letters[parent], parent).filter(remark => remark.starts_with("m"))
    expect marked.all(remark => said.has(remark))
    if letters[number].style is :quoted_above { expect marked == said }
  }
}

test "a greeting or an echo of an older message doesn't make the rest the copier's" {
  bob = each("Hi all,\n\nThat is far too soon.", "I will tell the customers.\n\nBut not yet.")
  carla = Message { ..reply("Carla", "Bob", "I agree.{copied(bob)}"), references: ["Ann", "Bob"] }
  whole = Discussion.new([opening("Ann", "Hi all,\n\n{plan}"), carla])
  expect own_words(whole, 1) == "I agree."
  expect not rows_of(whole, 1).any(row => row.kind is :warning)
}

test "nor does a long closing that another message has too" {
  bob = "Fine by me.{copied("{plan}\n\n{letterhead}")}"
  whole =
    Discussion.new([opening("Ann", "Lunch is at noon.\n\n{letterhead}"), reply("Bob", "lost", bob)])
  expect own_words(whole, 1) == "Fine by me."
}

test "nor does an earlier quotation of part of the missing one" {
  part = each(question, "{move} {downtime}")
  whole = without_ann(["> {part}\nYes.", "Fine by me.{copied(plan)}"])
  expect own_words(whole, 1) == "Fine by me."
}

test "answers stay the sender's in a copy of the parent that has quote marks" {
  text = "See below.{copied("{quoted(question)}\nI will.\n> {move}")}"
  whole = Discussion.new([opening("Ann", plan), reply("Bob", "Ann", text)])
  expect marks(whole) == ["Ann: {question} → Bob: I will."]
}

test "later copies of a missing message fold against the first" {
  text = each(plan, "Hi all,\n\n{plan}\n\nThanks,\nAnn", "Can we start on the 18th?")
  whole = without_ann(["Fine by me.{copied(text)}", "Too soon.{copied(text)}"])
  expect shown(whole, 1).size == 2
  expect shown(whole, 1)[1].starts_with("▸ Bob (quoting) ")
}

test "and against quotations of it" {
  bob = each(
    "Fine by me.\n\n{quoted(plan)}",
    "> {move} {downtime}\nFine by me.\n> {question}\nI will.",
  )
  whole = without_ann([bob, "Too soon.{copied(plan)}"])
  expect shown(whole, 1)[1..].all(row => row.starts_with("▸ Bob (quoting) "))
}

test "an answer in a later copy is its sender's, even if the quoter gave the same one" {
  bob = each("Fine by me.{copied(plan)}", "{quoted(plan)}\nI will.")
  whole = without_ann([bob, copied("{plan}{each("\n", "\n\n")}I will.")])
  expect own_words(whole, 1) == "I will."
}

test "a later copy's closing isn't taken for the one that it quotes" {
  ann = "Hi all,\n\n{question}\n\nThanks a lot, the team\n\n> Ship it?\n>\n> Thanks a lot, the team"
  whole = without_ann(["Fine by me.{copied(ann)}", "Too soon.{copied(ann)}"])
  expect own_words(whole, 1) == "Too soon."
}

test "a few words that are whole sentences of the missing parent are folded too" {
  whole =
    without_ann(["Fine by me.{copied("{move}\n\nAny objections?")}", "> Any objections?\nNo."])
  expect shown(whole, 1) == ["▸ Bob (quoting) Any objections?", "No."]
}

// How a reply takes in Ann's message, and what it says below each of her paragraphs.
data Response { is_copy: Bool, answers: List<Length?> }

fn responding(sender: Str, said: [Text], response: Response) -> (Text, List<Text>) {
  var text = "", typed = List<Text>()
  for at, paragraph in said {
    text.add("{if response.is_copy { paragraph } else { quoted(paragraph) }}\n\n")
    if response.answers.get(at) is some(some(length)) {
      typed.push(numbered("{sender}{at}", length))
      text.add("{typed[typed.size - 1]}\n\n")
    }
  }

  (if response.is_copy { copied(text) } else { text }, typed)
}

// Ann's paragraphs are long enough to be recognized wherever they stand.
type LongLength = Size where 8 <= it <= 12
type LongLengths = List<LongLength> where 1 <= it.size <= 4

test "a missing message is on the page once, however its replies take it in" (
  lengths: LongLengths,
  first: Response,
  second: Response,
) {
  said = List.filled_by(lengths.size, at => numbered("ann{at}", lengths[at]))

  // An answer that's typed into the first copy can't be told from it.
  (bob, _) =
    responding("bob", said, if first.is_copy { Response { ..first, answers: [] } } else { first })
  (carla, typed) = responding("carla", said, second)
  whole = without_ann(["Hello there.\n\n{bob}", carla])
  expect own_words(whole, 1) == typed.join(" ")
  expect not rows_of(whole, 1).any(row => row.kind is :quoted)
  expect rows_of(whole, 1).all(row => row.kind is not :fold or row.text.starts_with("(quoting) "))
}

test "an answer to a missing message marks the first copy of it" {
  whole =
    without_ann(["Fine by me.{copied(plan)}", "Too soon.{copied(plan)}", "> {question}\nI will."])
  expect marks(whole) == ["Bob: {question} → Dan: I will."]
  expect shown(whole, 0) == ["Fine by me.", "{move} {downtime}", "┃ {question}", "┗→ Dan I will."]
  expect shown(whole, 1) == ["Too soon.", "▸ Bob (quoting) {move} {downtime}"]
  expect shown(whole, 2) == ["▸ Bob (quoting) {question}", "I will."]
  expect rows_of(whole, each(1, 2)).all(row => row.kind is not :fold or row.link?.post == 0)
}

test "the first quotation leads to the quoter's own answers, and then to later ones" {
  whole = without_ann([
    "> {move}\nFine by me.\n> {question}\nI will.",
    "> {move}\nToo soon.\n> {question}\nSupport will.",
  ])
  expect shown(whole, 0) == [
    "┃ > {move}",
    "┣→ Bob Fine by me.",
    "┗→ Carla Too soon.",
    "Fine by me.",
    "┃ > {question}",
    "┣→ Bob I will.",
    "┗→ Carla Support will.",
    "I will.",
  ]
  expect own_words(whole, 0) == "Fine by me. I will."

  var current = Reader.new(whole)
  current.set_zoom(:conversation)
  current.move_by(current.rows.find_last_where(row => row.text == "Too soon.") else panic("hidden"))
  current.go_up()
  expect current.row().post == 0 and current.row().text == move
  current.follow()
  current.next_answer_or_result()
  expect current.row().post == 1 and current.row().text == "Too soon."
}

test "a reply on top marks an excerpt of a missing message, but not all that's there of it" {
  first = "Fine by me.{each(copied(plan), "\n\n{quoted(plan)}")}"
  expect marks(without_ann([first, "Too soon.\n\n{quoted(plan)}\n\nSent from my phone"])) == []
  expect marks(without_ann([first, "Too soon.\n\n> {move} {downtime}"]))
    == ["Bob: {move} → Carla: Too soon.", "Bob: {downtime} → Carla: Too soon."]
  expect marks(without_ann(["Too soon.\n\n> {move} {downtime}"])) == []
  expect marks(without_ann(["Too soon.\n\n> {move}"])) == ["Bob: {move} → Bob: Too soon."]
}

test "all that's there of it includes what somebody else had quoted sooner" {
  texts: List<Text> = ["> {question}", "Fine.{copied(plan)}", "Too soon.\n\n> {move} {downtime}"]
  expect marks(without_ann(texts))
    == ["Carla: {move} → Dan: Too soon.", "Carla: {downtime} → Dan: Too soon."]
}

test "a missing message's signature and its older quotations aren't marked" {
  ann = each(
    "{question}\n-- \nAnn\n\nHead of Queues",
    "Zoe wrote:\n> {move}\n\n{question}",
    question + copied(move),
  )
  texts: List<Text> = each(["{quoted(ann)}\n\nI will."], [copied(ann), "{quoted(ann)}\n\nI will."])
  expect marks(without_ann(texts)) == ["Bob: {question} → {senders[texts.size - 1]}: I will."]
}

test "agreeing with the quoter doesn't answer the missing message" {
  bob = each("> {move}\nFine by me.", "Fine by me.{copied(move)}")
  carla = each("{quoted(bob)}\n\nMe too.", "Me too.{copied(bob)}")
  whole = Discussion.new([reply("Bob", "Ann", bob), reply("Carla", "Bob", carla)])
  expect marks(whole).sorted()
    == ["Bob: Fine by me. → Carla: Me too.", "Bob: {move} → Bob: Fine by me."]
  expect shown(whole, 1).has("▸ Bob Fine by me.")
}

test "every answer leads from the paragraphs above it, in the first reply that has them" (
  lengths: LongLengths,
  first: Response,
  second: Response,
) {
  said = List.filled_by(lengths.size, at => numbered("ann{at}", lengths[at]))
  responses = [if first.is_copy { Response { ..first, answers: [] } } else { first }, second]
  var texts = List<Text>(), drawn = List.filled(said.size, List<Text>())
  for number, response in responses {
    texts.push(responding("r{number}", said, response).0)
    var unanswered = 0
    for at, answer in response.answers.first_items(said.size) {
      typed = numbered("r{number}{at}", answer else continue)
      for above in unanswered..=at {
        drawn[above].push("Bob: {said[above]} → {senders[number]}: {typed}")
      }

      unanswered = at + 1
    }
  }

  expect marks(without_ann(texts)) == drawn.flat_map(each => each)
}

test "just a postscript ends a signature, whether its message is there, quoted or copied" {
  (start, is_postscript) = each(
    ("\nPS", true),
    ("\nPS:", true),
    ("\nP.S.", true),
    ("\n  P.S.:", true),
    ("\nPSA", false),
    ("\nPS5:", false),
    ("\nOur PS", false),
    ("PS", false),
  )
  signature = each("-- \nAnn", "-- \nAnn\n\nHead of Queues", "{"_".repeat(30)}\ndev@example.org")
  ann = "{move}\n{signature}\n{start} {question}\n\n{downtime}"
  first =
    each(opening("Ann", ann), reply("Bob", "Ann", quoted(ann)), reply("Bob", "Ann", copied(ann)))
  carla = reply("Carla", "Ann", "> {question}\nI will.\n\n> {downtime}\nGood.")
  answers = marks(Discussion.new([first, carla])).map(mark => Text(mark.cut_text("→ ").1 else ""))
  expect answers == if is_postscript { ["Carla: I will.", "Carla: Good."] } else { [] }
}

test "a copy may run from a quotation of a missing message on into the quoter's own words" {
  ann = opening("Ann", "{move}\n> {question}\nI will.")
  bob = opening("Bob", "> {move}{copied("{question}\nI will.{copied("Why not?")}")}")
  whole = Discussion.new([ann, bob])
  expect own_words(whole, 1) == ""
  expect shown(whole, 1) == ["▸ Ann {move}", "▸ Ann I will.", "Why not?"]
}
