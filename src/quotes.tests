import ./discussion { Discussion }
import ./mail { Message }
import ./samples { opening, reply, typed_by }

// Says who first said each paragraph of the last message, or "-" if it stays visible.
fn credits(messages: [Message]) -> Text {
  whole = Discussion.new(messages)
  samples.folded_from(whole, messages.size - 1)
    .map(found => if found is some(post) { whole.sender(post) } else { "-" })
    .join(" ")
}

const proposal = """
  Hi all,

  I have thought about it and I do not agree with the plan to ship
  on Friday. The tests are still red now.

  Yes.
  """

fn credits_of_reply(text: Str) -> Text {
  credits([opening("Ann", proposal), reply("Bob", "Ann", text)])
}

test "a quotation is recognized after it's rewrapped or trimmed" {
  expect credits_of_reply(
    "> I have thought about\n>   it and I do not agree with the plan to\n>ship on Friday."
  ) == "Ann"
  expect credits_of_reply("> on Friday. The tests are\nSo?") == "Ann -"
}

test "so is one whose wrapped words lost a quote mark, or that was double-spaced" {
  expect credits_of_reply("> > I have thought about it and I do\n> not\n> > agree with the")
    == "Ann Ann Ann"
  expect credits_of_reply("> The tests are still\n>\n> red now.") == "Ann Ann"
}

test "a quotation that's altered in any way isn't a repeat" {
  altered = each(
    "I have thought about it and I do agree with the plan to ship",
    "I have thought about it and I do not agree with the plan to ship on Monday.",
    "The tests are not still red now.",
    "The tests still are red now.",
    "The tests are still RED now.",
    "The tests are still red now?",
    "The tests are still red now.\n> So fix them.",
  )
  expect credits_of_reply("> {altered}") == "-"
}

test "an alteration can't hide where a paragraph is broken" {
  expect credits_of_reply("> I have thought about it and I do\n>\n> agree with the plan") == "Ann -"
  expect credits_of_reply("> > I have thought about it and I do\n> still\n> > agree with the plan")
    == "Ann - Ann"
}

test "a snip separates two quotations" {
  expect credits_of_reply("> I have thought about it\n> [...]\n> the plan to ship") == "Ann - Ann"
}

test "an answer isn't a repeat, even if it has the same words" {
  expect credits_of_reply("> Hi all,\nThe tests are still red now.\n> Yes.\nYes.") == "Ann - Ann -"
}

test "a few words only count if they're a whole sentence of the parent" {
  expect credits_of_reply("> red now.") == "-"
  expect credits([opening("Ann", "No."), opening("Bob", "Yes."), reply("Cy", "Bob", "> No.")])
    == "-"
}

test "a quotation of a quotation leads to whoever first said it" {
  bob = reply("Bob", "Ann", "Ann wrote:\n> The tests are still red now.\nOnly on Windows.")
  cy = reply("Cy", "Bob", "> Ann wrote:\n> > The tests are\n> > still red now.\n> Only on Windows.")
  expect credits([opening("Ann", proposal), bob, cy]) == "Bob Ann Bob"
}

test "the unaltered part of an altered quotation does too" {
  bob = reply("Bob", "Ann", "> on Monday. The tests are still red now.")
  expect credits([
    opening("Ann", proposal),
    bob,
    reply("Cy", "Bob", "> > The tests are still red now."),
  ]) == "Ann"
}

test "a quotation is found in another branch, or without a parent, but not in a later message" {
  orphan = reply("Cy", "lost", "> The tests are still red now.")
  expect credits([opening("Ann", proposal), opening("Bob", proposal), orphan]) == "Ann"

  late = Message { ..opening("Ann", proposal), date: Moment.epoch() + 1m }
  expect Discussion.new([late, Message { ..orphan, date: Moment.epoch() }]).findings[0] == [none]
}

test "words that two people typed belong to the one who's being answered" {
  same = "Sounds good to me."
  expect credits([opening("Ann", same), opening("Bob", same), reply("Cy", "Bob", "> {same}")])
    == "Bob"
}

test "Chinese is recognized wherever it's wrapped" {
  expect credits([
    opening("Ann", "我们周五发布吧。"),
    reply("Bob", "Ann", "> 我们周\n> 五发布吧。"),
  ]) == "Ann"
}

// Each word is followed by a space, or else by one of the ways in which a line can be broken.
table Gap | text: Str {
  space   | " "
  line    | "\n> "
  bare    | "\n>"
  padded  | "  \n>   "
}

fn rewrapped(words: [Text], gaps: [Gap]) -> Text {
  var text = "> "
  for index, word in words { text.add("{word}{(gaps.get(index) else Gap.space).text}") }
  text
}

const long_remark = List.filled_by(24, n => "word{n}")

type Index = Size where it < 24

test "any rewrapping of any stretch is a repeat" (a: Index, b: Index, gaps: List<Gap>) {
  start = min(min(a, b), 20)
  quote = rewrapped(long_remark[start..max(max(a, b), start + 4)], gaps)
  expect credits([opening("Ann", long_remark.join(" ")), reply("Bob", "Ann", quote)]) == "Ann"
}

type Alteration = drop | insert | change | swap

test "no alteration of a word is" (
  alteration: Alteration,
  where_at: Index,
  from: Index,
  gaps: List<Gap>,
) {
  // Dropping the first or the last word only makes a shorter quotation.
  at = where_at.clamp(1, 22)
  var words = copy long_remark
  match alteration {
    :drop => _ = words.remove(at)
    :insert => words.insert(at, long_remark[from])
    :change => words[at] = if from == at { "other" } else { long_remark[from] }
    :swap => words.swap(at, at + 1)
  }

  expect credits([
    opening("Ann", long_remark.join(" ")),
    reply("Bob", "Ann", rewrapped(words, gaps)),
  ]) == "-"
}

const red = "The tests are still red now."

test "part of a quotation is traced past a reply that altered the rest" {
  bob = reply("Bob", "Ann", "> on Monday. {red}")
  cy = reply("Cy", "Bob", "> {bob.text}")
  expect credits([opening("Ann", proposal), bob, cy, reply("Di", "Cy", "> > > {red}")]) == "Ann"
}

test "and past one that ran it together with an answer" {
  bob = reply("Bob", "Ann", "Only on Windows.\n> {red}")
  cy = reply("Cy", "Bob", "> Only on Windows. {red}")
  expect credits([opening("Ann", proposal), bob, cy, reply("Di", "Cy", "> > {red}")]) == "Ann"
}

test "it isn't credited to a stranger to the branch who typed it sooner" {
  bob = reply("Bob", "Ann", "> on Monday. {red}")
  cy = reply("Cy", "Bob", "> > {red}")
  expect credits([opening("Eve", red), opening("Ann", proposal), bob, cy]) == "Ann"
}

// How a reply quotes all of its parent, and where it adds a sentence of its own.
data Quoting { is_run_together: Bool, is_altered: Bool, is_on_top: Bool }

type Chain = List<Quoting> where it.size <= 6

test "a sentence leads to who typed it, however the replies since have quoted it" (
  chain: Chain,
  has_stranger: Bool,
) {
  var messages = List<Message>(), paragraphs: List<Text> = [typed_by(0)]
  if has_stranger {
    messages.push(opening("Eve", List.filled_by(7, post => typed_by(post)).join(" Well. ")))
  }

  messages.push(opening("P0", typed_by(0)))
  for parent, quoting in chain {
    if quoting.is_run_together { paragraphs = [paragraphs.join(" ").replace("> ", "")] }
    paragraphs = paragraphs.map(each => "> {each}{if quoting.is_altered { " Sic." } else { "" }}")
    paragraphs.insert(if quoting.is_on_top { 0 } else { paragraphs.size }, typed_by(parent + 1))
    messages.push(reply("P{parent + 1}", "P{parent}", paragraphs.join("\n\n")))
  }

  for post in 0..=chain.size {
    expect credits(messages + [reply("Zed", "P{chain.size}", "> {typed_by(post)}")]) == "P{post}"
  }
}
