// The ways in which mail programs start a copy that has no quote marks.
import ./discussion { Discussion }
import ./mail { Message }
import ./samples {
  card, in_turn, marks, outlined, own_words, posts_found, rows_of, shown, signed, typed_by,
}

const cheaper = "Globex is cheaper than Acme."

const wrapped_field = """
  From: dev-bounces@example.com [mailto:dev-bounces@example.com]
  On Behalf Of Ann Lee
  Sent: Monday, January 4, 2027 9:00 AM
  Subject: Vendor
  """

const wrote = "On Monday, January 4, 2027, 09:00:00 AM UTC, Ann Lee <ann@example.com> wrote:"

const forwarded = """
  Begin forwarded message:

  From: Ann Lee <ann@example.com>
  Subject: Vendor
  Date: 4 January 2027 at 09:00:00 UTC
  """

const dutch = """
  -----Oorspronkelijk bericht-----
  Van: Ann Lee
  Verzonden: maandag 4 januari 2027 9:00
  """

fn three(bob: Str, ann: Str = cheaper) -> List<Message> {
  in_turn([("Ann", Text(ann)), ("Bob", Text(bob)), ("Carla", "> {cheaper}\n\nNot so.")])
}

fn spaced(text: Str) -> Text { text.words().list().join(" ") }

fn dimmed(whole: Discussion, post: Size) -> Text {
  spaced(rows_of(whole, post).filter(row => row.kind is :aside).map(row => row.text).join(" "))
}

fn folds(whole: Discussion, post: Size) -> List<Text> {
  shown(whole, post).filter(row => row.starts_with("▸"))
}

fn expect_copy_below(header: Str, above: Str = "\n\n", below: Str = "\n\n") {
  whole = Discussion.new(three("I disagree.{above}{header}{below}{cheaper}"))
  expect folds(whole, 1) == ["▸ Ann {cheaper}"] and folds(whole, 2) == ["▸ Ann {cheaper}"]
  expect own_words(whole, 1) == "I disagree." and dimmed(whole, 1) == spaced(header)
  expect marks(whole) == ["Ann: {cheaper} → Bob: I disagree.", "Ann: {cheaper} → Carla: Not so."]
  expect posts_found(whole, "from:bob cheaper") == []
}

test "a copy below each of these is folded under its author's name, and the header is dimmed" {
  expect_copy_below(each(wrapped_field, wrote, forwarded, dutch), above: each("\n", "\n\n"))
}

test "so is one below fields in bold, or in Spanish" {
  expect_copy_below(
    each(
      "*From:* Ann Lee <ann@example.com>\n*Sent:* Monday, January 4, 2027 9:00 AM",
      "De: Ann Lee\nEnviado el: lunes, 4 de enero de 2027 9:00",
    )
  )
}

test "a \"wrote:\" line needs no blank line below it" { expect_copy_below(wrote, below: "\n") }

test "what follows a \"wrote:\" line stays the sender's if it wouldn't be folded" {
  (typed, ann) = each(
    ("I disagree.", cheaper),
    ("Globex is dearer than Acme.", cheaper),
    ("I disagree.\n\n{cheaper}", cheaper),
    ("Hi all,\n\nI disagree.", "Hi all,\n\n{cheaper}"),
  )
  whole = Discussion.new(three("{wrote}\n\n{typed}", ann))
  expect own_words(whole, 1).ends_with(spaced(typed)) and folds(whole, 1) == []
  expect posts_found(whole, "from:bob dis").size == typed.count("dis")
}

test "fields start a copy of a missing message too" {
  bob = three("I disagree.\n\n{each(wrapped_field, forwarded, dutch)}\n\n{cheaper}")
  whole = Discussion.new(bob[1..])
  expect own_words(whole, 0) == "I disagree." and folds(whole, 1) == ["▸ Bob (quoting) {cheaper}"]
}

test "a sign-off or a signature above any of them ends there" {
  ending = each(signed, "\n\n-- \n{card}")
  header = each(wrapped_field, wrote, forwarded, dutch)
  whole = Discussion.new(in_turn([
    ("Bob", "What do they cost?{ending}"),
    ("Ann", "{cheaper}\n\nShall we sign?"),
    ("Bob", "See below.{ending}\n\n{header}\n\n{cheaper}\n\nIt is not.\n\nShall we sign?"),
  ]))
  expect folds(whole, 2) == ["▸ Bob (sign-off)", "▸ Ann {cheaper}", "▸ Ann Shall we sign?"]
  expect own_words(whole, 2) == "See below. It is not."
  expect marks(whole) == ["Ann: {cheaper} → Bob: It is not."]
}

test "lines that only look a little like a header stay the sender's" {
  text = each(
    "-----Agenda-----\nWhen: 4 January 2027 9:00\nWhere: room 4",
    "-----Offer-----\nVendor: Globex\nPrice: 2000",
    "Author: Ann Lee <ann@example.com>\nDate: Mon Jan 4 09:00:00 2027",
    "Begin forwarded message:",
    "To: be clear\nSubject: to approval",
  )
  whole = Discussion.new(three("{text}\n\nI disagree."))
  expect own_words(whole, 1) == spaced("{text} I disagree.")
}

test "a title with no fields, or fields in two paragraphs, start no copy" {
  lines = each("--- Summary ---", "From: Ann Lee\n\nDate: Monday")
  whole = Discussion.new(in_turn([("Ann", cheaper), ("Bob", "{lines}\n\n{cheaper}")]))
  expect folds(whole, 1) == [] and marks(whole) == []
  expect own_words(whole, 1) == spaced("{lines} {cheaper}")
  expect posts_found(whole, "from:bob cheaper") == [1]
}

// The rest puts headers together from their parts.
table Field | english: Str | dutch: Str  | value: Str {
  sender    | "From"       | "Van"       | "Ann Lee <ann@example.com>"
  date      | "Date"       | "Verzonden" | "4 Jan 2027 9:00"
  to        | "To"         | "Aan"       | "Bob Okafor; Carla Ruiz; Dan Wu"
  copy_to   | "Cc"         | "Kopie aan" | "dev@example.com"
  subject   | "Subject"    | "Onderwerp" | "Re: Which vendor is cheaper?"
}

table Title | text: Str {
  untitled  | ""
  forwarded | "Begin forwarded message:\n\n"
  dutch     | "-----Oorspronkelijk bericht-----\n"
  spaced    | "-------- Doorgestuurd bericht --------\n"
}

type WordsPerLine = Size where 1 <= it <= 6

// The fields come in the order of their first mention, and the sender and the date are always
// there.
type Header = fields(Title, List<Field>, WordsPerLine) | wrote(is_wrapped: Bool)

fn Header.text(self) -> Text {
  :fields(title, mentioned, width) = self else {
    return if self == :wrote(true) { wrote.replace("> ", "\n> ") } else { wrote }
  }

  var order = List<Field>()
  for field in mentioned + [Field.sender, Field.date] { order.push_unique(field) }

  lines = order.map(field => {
    value = field.value.words().list().chunks(width).map(words => words.join(" ")).join("\n")
    "{if title is :dutch | :spaced { field.dutch } else { field.english }}: {value}"
  })

  title.text + lines.join("\n")
}

test "however a header is ordered and wrapped, it's dimmed and starts a copy" (
  header: Header,
  is_tight: Bool,
) {
  expect_copy_below(header.text(), above: if is_tight { "\n" } else { "\n\n" })
}

type Chain = List<Header> where it.size <= 5

test "in copies of copies, each sentence is only shown as its author's, and leads to them" (
  chain: Chain,
) {
  var said: List<(Text, Text)> = [("P0", typed_by(0))]
  for parent, header in chain {
    said.push(("P{parent + 1}", "{typed_by(parent + 1)}\n\n{header.text()}\n\n{said[parent].1}"))
  }

  for author in 0..said.size {
    whole = Discussion.new(in_turn(said + [("Zed", "> {typed_by(author)}")]))
    expect own_words(whole, author) == typed_by(author)
      and folds(whole, author).size == min(author, 1)
    expect folds(whole, said.size) == ["▸ P{author} {typed_by(author)}"]
  }
}
