import ./discussion { Discussion }
import ./mail { Message }
import ./page { Row }
import ./samples { card, copied, discount, in_turn, notice, quoted, signed, vendor_thread }

// Lists each repeated sign-off, after its post and the one that it leads to.
fn repeats(messages: [Message]) -> List<Text> {
  whole = Discussion.new(messages)
  var found = List<Text>()
  for post, sign_offs in whole.sign_offs {
    source = whole.bodies[post]
    for each in sign_offs {
      found.push("{post} → {each.origin.post}: {source.text_of(source.words_in(each.paragraphs))}")
    }
  }

  found
}

const both = "{card}\n\n{notice}"
const rule = "________________________________"

test "a sign-off is at the very end, or above the first quotation with what introduces that" {
  below = each(
    "",
    copied(discount),
    copied("The words of a message that isn't here."),
    "\n{quoted(discount)}",
    "\nBob wrote:\n{quoted(discount)}\n\nMaybe.",
    "\n\nOn 4 Jan, Bob <\nbob@x> wrote:\n\n{quoted(discount)}",
    "\n\nBob wrote:\n[snip]\n{quoted(discount)}",
    "\n{rule}\nFrom: Bob <bob@x>\nSent: Monday\n\n{discount}",
    "\n\n{rule}\n\nFrom: Bob\nSent: Monday\n\n{discount}",
  )
  expect repeats(vendor_thread(second: signed + below)) == ["2 → 0: {both}"]
  expect repeats(vendor_thread(signed + below, signed)) == ["2 → 0: {both}"]
}

test "it may be below the last quotation, and a message may have one in both places" {
  below = each("\n\n{quoted(discount)}", copied(discount))
  expect repeats(vendor_thread(second: below + signed)) == ["2 → 0: {both}"]
  expect repeats(vendor_thread(second: signed + below + signed))
    == ["2 → 0: {both}", "2 → 0: {both}"]
}

test "a message doesn't repeat itself" {
  expect repeats(vendor_thread("", "{signed}{copied(discount)}{signed}")) == []
}

test "the same paragraphs anywhere else close nothing" {
  elsewhere = each(
    "{signed}\n\nPS: Or Monday.",
    "\n\n> Why?{signed}\n\n> When?",
    "\n\n{quoted(both)}",
    copied("Words from a message that isn't here.{signed}"),
  )
  expect repeats(vendor_thread(second: elsewhere)) == []
  expect repeats(vendor_thread(elsewhere, signed)) == []
}

test "wrapping makes no difference, but where a paragraph starts does" {
  rewrapped = both.replace("in error", "in\nerror")
  expect repeats(vendor_thread(second: "\n\n{rewrapped}")) == ["2 → 0: {rewrapped}"]
  expect repeats(vendor_thread(second: "\n\nThanks,\n{both}")) == ["2 → 0: {notice}"]
}

test "a changed paragraph ends the match, and is a sign-off of its own from then on" {
  changed = signed.replace("0100", "0199")
  messages = vendor_thread(second: changed + copied(discount))
    + [Message { sender: "Ann Lee", text: "They offered ten percent.{changed}" }]
  expect repeats(messages) == ["2 → 0: {notice}", "3 → 2: {changed.trim()}"]
  expect repeats(vendor_thread(second: signed.replace("delete", "keep"))) == []
}

test "it takes eight words in all" {
  (ending, count) = each(("Thanks,\n\nAnn", 0), ("1 2 3\n\n4 5 6 7", 0), ("1 2 3 4\n\n5 6 7 8", 1))
  expect repeats(vendor_thread("\n\n{ending}", "\n\n{ending}")).size == count
}

test "a signature is one too, and so are the lines that are drawn around a notice" {
  ending = each("-- \n{card}", "{rule}\n{notice}\n{rule}")
  below = each("", copied(discount), "\nBob wrote:\n{quoted(discount)}")
  expect repeats(vendor_thread("\n{ending}", "\n{ending}{below}")) == ["2 → 0: {ending}"]
}

test "only the same sender's earliest message counts" {
  messages =
    in_turn(["Bob", "Ann", "Ann Lee", "Ann", "Ann"].map(name => (Text(name), "Yes.\n\n{notice}")))
  expect repeats(messages) == ["3 → 1: {notice}", "4 → 1: {notice}"]
}

test "messages that name no sender may be from different people" {
  from = each("", "From: \n")
  expect repeats(
    ["1", "2"].flat_map(id => mail.parse_file("{from}Message-ID: {id}\n\nYes.\n\n{notice}"))
  ) == []
}

test "a repeat is no part of an answer, and no answer by itself" {
  text = each(
    "Yes.{signed}{copied(discount)}",
    "{quoted(discount)}\n\nYes.{signed}",
    "Yes.{copied(discount)}{signed}",
    "Yes.\n\n{quoted(discount)}{signed}",
  )
  whole = Discussion.new(in_turn([("Ann", "Hello.{signed}"), ("Bob", discount), ("Ann", text)]))
  expect samples.own_words(whole, 2) == "Yes."
  expect samples.marks(whole) == ["Bob: {discount} → Ann: Yes."]
}

test "an answer to a whole message doesn't mark its repeated sign-off" {
  messages = vendor_thread(second: signed)
  bob = samples.reply("Bob", "2", "{quoted(messages[2].text)}\n\nGood.")
  expect samples.marks(Discussion.new(messages + [bob]))
    == ["Ann Lee: I will call them today. → Bob: Good."]
}

test "the first use is still the sender's remark, as is someone else's" {
  whole = Discussion.new(in_turn([("Ann", "Hello.\n\n{notice}"), ("Bob", "Hi.\n\n{notice}")]))
  expect samples.own_words(whole, each(0, 1)).ends_with(notice)
}

const laptop = "May I buy a laptop?"
const contract = "May I sign the Globex contract?"
const folded = "▸ Ann Lee (sign-off)"

// Bob and then Carla ask something. Ann's replies have their names for WHO and their questions for
// WHAT.
fn asked_twice(first: Str, second: Str) -> Discussion {
  Discussion.new(in_turn([
    ("Bob", laptop),
    ("Ann Lee", first.replace("WHO", "Bob").replace("WHAT", laptop)),
    ("Carla", contract),
    ("Ann Lee", second.replace("WHO", "Carla").replace("WHAT", contract)),
  ]))
}

test "a reply that's been given before is shown, marked and found" {
  text =
    each("Hi WHO,\n\n> WHAT\n\nApproved.{signed}", "Hi WHO,\n\nApproved.{signed}{copied("WHAT")}")
  whole = asked_twice(text, text)
  expect samples.own_words(whole, 3) == "Hi Carla, Approved."
  expect samples.outlined(whole, 3) == "Approved."
  expect samples.marks(whole).last() == "Carla: {contract} → Ann Lee: Approved."
  expect samples.rows_of(whole, 3).filter(row => row.text == "(sign-off)").map(row => row.trailer)
    == ["4 lines"]
  expect samples.posts_found(whole, "from:ann approved") == [1, 3]
}

test "so is a long one with nothing below it" {
  answer = "No, not until legal has read the whole contract."
  whole = asked_twice("> WHAT\n\n{answer}", "> WHAT\n\n{answer}")
  expect samples.marks(whole)
    == ["Bob: {laptop} → Ann Lee: {answer}", "Carla: {contract} → Ann Lee: {answer}"]
  expect samples.shown(whole, 3) == ["▸ Carla {contract}", answer]
}

test "below a reply on top, all that follows the quotation may be a sign-off" {
  rest = "\n\n{card}\n\n> WHAT\n\n{notice}"
  whole = asked_twice("Approved.{rest}", "Not yet.{rest}")
  expect samples.shown(whole, 3) == ["Not yet.", folded, "▸ Carla {contract}", folded]
  expect samples.marks(whole).last() == "Carla: {contract} → Ann Lee: Not yet."
}

test "a signature is folded even if there's nothing else" {
  text = "> WHAT\n\n-- \n{card}"
  expect samples.shown(asked_twice(text, text), 3) == ["▸ Carla {contract}", folded]
}

test "a greeting or a \"wrote:\" line is never folded with one" {
  line = each("Hi all,", "Good morning!", "On Monday, Dan Wu wrote:")
  text = "{line}\n\n{each("-- \n{card}", "Approved.{signed}")}"
  rows = samples.shown(asked_twice(text, text), 3)
  expect rows
    == if text.contains("Approved") { [line, "Approved.", folded] } else { [line, folded] }
}

test "nor is a \"wrote:\" line further down" {
  text = "Look.\n\nDan wrote:\n\n{notice}"
  expect samples.shown(asked_twice(text, text), 3) == ["Look.", "Dan wrote:", folded]
}

// The rest checks generated threads against a slow model. What each sender typed, and where, is
// known from how the message was made.
table Typed | text: Str {
  thanks    | "Thanks,"
  card      | "Ann Lee Platform team 555 0100"
  new_card  | "Ann Lee Platform team 555 0199"
  notice    | "This email is confidential, so please delete it."
}

type Sender = ann | bob
type Width = Size where 1 <= it <= 8
type Paragraphs = List<Typed> where it.size <= 4

// What comes below the sender's first paragraphs.
type Rest =
  | nothing
  | quotations(has_attribution: Bool, between: Paragraphs, below: Paragraphs)
  | copy_of_missing(Paragraphs)

data Draft { sender: Sender, top: Paragraphs, rest: Rest, width: Width }

fn Draft.typed(self, paragraphs: [Typed]) -> Text {
  paragraphs
    .map(each => each.text.words().list().chunks(@width).map(line => line.join(" ")).join("\n"))
    .join("\n\n")
}

fn Draft.text(self, post: Size) -> Text {
  @typed(@top) + match @rest {
    :nothing => ""
    :quotations(has_attribution, between, below) => "\n{if has_attribution { "Cy wrote:" } else { "" }}\n> Why{post}?\n\n{@typed(between)}\n\n> When{post}?\n\n{@typed(below)}"
    :copy_of_missing(paragraphs) => copied(paragraphs.map(each => "{each.name}{post}").join("\n\n"))
  }
}

fn Draft.closings(self) -> List<List<Typed>> {
  if @rest is :quotations(_, _, below) { [@top, below] } else { [@top] }
}

// Returns the paragraphs of each closing that may be folded.
fn Draft.foldable(self) -> List<List<Typed>> {
  :quotations(_, between, below) = @rest else return [after_reply(@top)]
  is_all_on_top = between.is_empty() and @top.any(each => each is not :thanks)
  [after_reply(@top), if is_all_on_top { below } else { after_reply(below) }]
}

// "Thanks," can't be told from a greeting.
fn after_reply(paragraphs: [Typed]) -> List<Typed> {
  reply = paragraphs.find_where(each => each is not :thanks) else return []
  copy paragraphs[reply + 1..]
}

// Returns the post that a closing's repeat leads to, and the words of that repeat.
fn modeled(earlier: [Draft], sender: Sender, closing: [Typed]) -> (Size, Text)? {
  for start in 0..closing.size {
    ending = closing[start..]
    words = ending.map(each => each.text).join(" ")
    first = earlier.find_where(draft => {
      draft.sender == sender
        and draft.closings().any(each => each.last_items(ending.size) == ending)
    })

    if first is some(post) and words.words().count() >= 8 { return (post, words) }
  }

  none
}

test "just the repeats of the slow model are folded, and lead where it says" (all: List<Draft>) {
  drafts = all.first_items(12)
  whole = Discussion.new(in_turn(List.filled_by(drafts.size, post => {
    (Text(drafts[post].sender.name), drafts[post].text(post))
  })))

  for post, draft in drafts {
    folds = samples.rows_of(whole, post).filter(row => row.kind is :fold)
    expect folds.map(row => (target_of(row).post, whole.words_of(row.passage(), 999)))
      == draft.foldable().filter_map(closing => modeled(drafts[..post], draft.sender, closing))

    // The words that it leads to are the same, and the row that they start on isn't folded.
    for row in folds {
      target = target_of(row)
      expect whole.words_of(target, 999) == whole.words_of(row.passage(), 999)
      landing =
        samples.rows_of(whole, target.post).first_where(each => each.passage().overlaps(target))
      expect landing?.has_text() == true and landing?.words.start == target.words.start
    }
  }
}

fn target_of(row: Row) -> Passage { row.link else panic("a fold leads somewhere") }
