import ./discussion { Discussion }
import ./samples

fn message(id: Str, references: Str, minute: Int?) -> Message {
  Message {
    id,
    references: references.words().map(word => Text(word)),
    date: minute.map(known => Moment.epoch() + 1m * known),
    text: id,
  }
}

// Lists the messages as they're read, with "b<a" for a reply to a, and "?" after an orphan.
fn shape(messages: [Message]) -> Text {
  thread = Thread.new(messages)
  thread.reading_order
    .map(index => {
      post = thread.posts[index]
      parent = if post.parent is some(above) { "<{thread.posts[above].message.text}" } else { "" }
      "{post.message.text}{parent}{if post.is_orphan { "?" } else { "" }}"
    })
    .join(" ")
}

test "each message is followed by its replies, oldest first" {
  expect shape([
    message("d", "a b", 4),
    message("c", "a", 3),
    message("b", "a", 2),
    message("a", "", 1),
  ]) == "a b<a d<b c<a"
}

test "a message whose parent is missing goes under its nearest ancestor, or at the top" {
  expect shape([message("a", "", 1), message("c", "a b", 3), message("y", "x", 2)]) == "a c<a? y?"
}

test "a wrong clock doesn't put a reply before its parent" {
  expect shape([message("a", "", 9_000_000), message("b", "a", 2), message("c", "a", 1)])
    == "a c<a b<a"
}

test "a message with no date, or the same one, keeps its place" {
  expect shape([
    message("a", "", 5),
    message("b", "", none),
    message("c", "", 5),
    message("d", "", 1),
  ]) == "d a b c"
}

test "references that go round in a circle lose no message" {
  expect shape([message("a", "b", 1), message("b", "a", 2), message("c", "c", 3)]) == "b? a<b c?"
}

test "a copy appears once, but different messages with one id all appear" {
  original = message("a", "", 1)
  expect shape([original, Message { ..original, text: "other" }, original]) == "a other"
}

test "no messages make an empty thread" { expect shape([]) == "" }

test "a chain of replies can be long" {
  messages = List.filled_by(20_000, n => message("{n}", "{n - 1}", -n))
  expect Thread.new(messages).reading_order == List.filled_by(20_000, n => Size(n))
}

type Name = Int where 0 <= it < 6

fn walk(posts: [Post], parent: Size?) -> List<Size> {
  var order = List<Size>()
  for index, post in posts {
    if post.parent == parent { order += [index] + walk(posts, index) }
  }

  order
}

test "any references make a tree of all the messages" (drawn: List<(Name, List<Name>, Name?)>) {
  var messages = List<Message>()
  for number, (id, references, minute) in drawn {
    made = message("{id}", references.map(name => "{name}").join(" "), minute)
    messages.push(Message { ..made, text: "{number}" })
  }

  thread = Thread.new(messages)
  expect thread.reading_order == walk(thread.posts, none)
  expect thread.reading_order.map(index => thread.posts[index].message.text).sorted()
    == messages.map(each => each.text).sorted()
}

const direct = Message { ..message("a", "", 1), sender: "Ann", subject: "Plan", text: samples.plan }
const footer = "\n______________________________\nDev mailing list\ndev@example.org"
const listed = Message { ..direct, subject: "[dev] Plan", text: samples.plan + footer }

fn kept(messages: [Message]) -> List<Message> {
  Thread.new(messages).posts.map(post => post.message)
}

test "a message that came both directly and through a list appears once, with the footer" {
  bob = Message { ..message("b", "a", 2), sender: "Bob", text: "> {samples.question}\nI will." }
  messages: List<Message> = each([direct, listed, bob], [bob, listed, direct])
  expect kept(messages) == [listed, bob]
  expect samples.marks(Discussion.new(messages)) == ["Ann: {samples.question} → Bob: I will."]
}

test "of two with the same text, the first is shown" {
  tagged = Message { ..direct, subject: each("[dev] Plan", "[dev]Plan") }
  expect kept([direct, tagged]) == [direct] and kept([tagged, direct]) == [tagged]
}

test "a tag is still leading after Re:" {
  (plain, tagged) = each(
    ("Re: Plan", "Re: [dev] Plan"),
    ("RE: Re: Plan", "RE: Re: [dev] Plan"),
    ("[dev] Re: Plan", "Re: [dev] Plan"),
    ("Re: [ops] Plan", "Re: [dev] Plan"),
    ("Re: [PATCH] Plan", "Re: [dev] [PATCH] Plan"),
  )
  (short, long) = (Message { ..direct, subject: plain }, Message { ..listed, subject: tagged })
  expect kept([short, long]) == [long] and kept([long, short]) == [long]
}

test "only the tag may differ after Re:" {
  short = Message { ..direct, subject: "Re: Plan" }
  subject =
    each("[dev] Plan", "Re: Plan [dev]", "Re: [dev] Lunch", "Re: [dev Plan", "Fw: [dev] Plan")
  long = Message { ..listed, subject }
  expect kept([short, long]) == [short, long]
}

test "any other difference shows both" {
  other = each(
    Message { ..listed, text: listed.text.replace("not need any", "need") },
    Message { ..direct, text: "{direct.text}!" },
    Message { ..direct, text: "Hi. {direct.text}" },
    Message { ..listed, subject: "Plan [dev]" },
    Message { ..listed, subject: "[dev] plan" },
    Message { ..listed, subject: "[dev Plan" },
    Message { ..listed, id: "b" },
    Message { ..listed, references: ["z"] },
    Message { ..listed, sender: "Bob" },
    Message { ..listed, date: none },
    Message { ..listed, notes: ["Attachment: menu"] },
  )
  expect kept([direct, other]) == [direct, other]
}

test "what two lists added is all shown" {
  other = Message { ..direct, subject: "[ops] Plan", text: "{direct.text}\n-- \nOps" }
  expect kept([direct, listed, other]) == [listed, other]
}

// One way in which a message arrived: what its text says, how many footers it has, and its tag.
data Delivery { is_changed: Bool, footers: Name, list: Name? }

fn delivered(delivery: Delivery) -> Message {
  Message {
    ..direct,
    subject: if delivery.list is some(name) { "[list{name}] Plan" } else { "Plan" },
    text: (if delivery.is_changed { "We need 10" } else { "We need 1" })
      + footer.repeat(delivery.footers),
  }
}

test "however often a text arrives, just the first of its longest copies is shown" (
  deliveries: List<Delivery>,
) {
  longest = [false, true].filter_map(is_changed => {
    copies = deliveries.filter(each => each.is_changed == is_changed)
    most = try copies.map(each => each.footers).max()
    delivered(try copies.first_where(each => each.footers == most))
  })

  expect kept(deliveries.map(each => delivered(each)))
      .sorted_by(each => each.text.starts_with("We need 10"))
    == longest
}
