import ./discussion { Discussion }
import ./mail { Message }
import ./samples { numbered, opening, reply }

fn changes_in(found: Finding) -> Alteration {
  if found.kind is :altered(changes) { changes } else { Alteration { dropped: [], added: [] } }
}

// Says what the last message's first paragraph was taken from, and what it drops and adds.
fn described(messages: [Message]) -> Text {
  whole = Discussion.new(messages)
  found = whole.findings[messages.size - 1][0] else return "unknown"
  expect found.kind is not :repeat
  origin = found.citation.origin
  changes = changes_in(found).dropped.map(run => " -{whole.words_of(run, 80)}")
    + changes_in(found).added.map(run => " +{whole.words_of(run, 80)}")
  "{whole.sender(origin.post)}: {whole.preview(origin, 80)}{changes.join("")}"
}

const ann =
  opening("Ann", "I see. I do not agree. We ship on Friday. The build is red. We need the logs.")

fn described_quote(text: Str) -> Text { described([ann, reply("Bob", "Ann", "> {text}")]) }

test "an altered quotation says what it drops and adds" {
  expect described_quote("I do agree.") == "Ann: I do not agree. -not"
  expect described_quote("We never ship on Friday.") == "Ann: We ship on Friday. +never"
  expect described_quote("We ship on Monday.") == "Ann: We ship on Friday. -Friday. +Monday."
  expect described_quote("We ship on Friday. We need the logs.")
    == "Ann: We ship on Friday. The build is red. We need the logs. -The build is red."
  expect described_quote("I do not agree.\n> Why the fuss?")
    == "Ann: I do not agree. +Why the fuss?"
}

test "a few exact words are linked too" {
  expect described_quote("on Friday.") == "Ann: …on Friday."
}

test "a quotation from elsewhere isn't" {
  expect described_quote("The manual says to restart the server.") == "unknown"
}

test "an altered quotation of a quotation leads to who first said it" {
  bob = reply("Bob", "Ann", "> We ship on Friday.\nGood.")
  expect described([ann, bob, reply("Cy", "Bob", "> > We ship on Monday.")])
    .starts_with("Ann: We ship")
}

test "but not if it runs on into the parent's answer" {
  bob = reply("Bob", "Ann", "> We ship on Friday.\nThat is far too soon for us.")
  cy = reply("Cy", "Bob", "> We ship on Friday. That is too soon for us.\nI agree.")
  expect described([ann, bob, cy]) == "Bob: We ship on Friday. That is far too soon for us. -far"
}

type Length = Size where 4 <= it <= 12

test "an answer to an altered quotation marks the latest words in it" (
  lengths: (Length, Length),
  is_on_top: Bool,
  has_answer: Bool,
  place: u8,
) {
  (said, answer) = (numbered("ann", lengths.0), numbered("bob", lengths.1))
  bob = if is_on_top { "{answer}\n> {said}" } else { "> {said}\n{answer}" }

  // Cy quotes Ann's sentence on one line, with or without Bob's, and a stray mark in it.
  quoted = if has_answer { bob.replace("> ", "") } else { said }
  var words = quoted.words().map(word => Text(word))
  words.insert(1 + Int(place) % (words.size - 1), ">")
  cy = reply("Cy", "Bob", "> {words.join(" ")}\nI agree.")

  whole = Discussion.new([opening("Ann", said), reply("Bob", "Ann", bob), cy])
  expect whole.exchanges[2].map(exchange => whole.words_of(exchange.remark, 999))
    == [if has_answer { answer } else { said }]
}

type Word = a | b | c | stop

fn written(words: [Word]) -> Text {
  words.map(word => if word is :stop { "end." } else { word.name }).join(" ")
}

test "what's dropped and added accounts for the whole difference" (
  said: List<Word>,
  quoted: List<Word>,
) {
  whole =
    Discussion.new([opening("Ann", written(said)), reply("Bob", "Ann", "> {written(quoted)}")])
  some(some(found)) = whole.findings[1].first() else return
  kept_of_quote = kept(
    whole,
    Passage { post: 1, words: Span { start: 0, end: quoted.size } },
    changes_in(found).added,
  )
  expect kept(whole, found.citation.source, changes_in(found).dropped) == kept_of_quote
}

fn kept(whole: Discussion, passage: Passage, runs: [Passage]) -> List<Text> {
  List
    .filled_by(passage.words.size(), offset => passage.words.start + offset)
    .filter(word => not runs.any(run => run.words.start <= word < run.words.end))
    .map(word => Text(whole.bodies[passage.post].word(word)))
}

test "an answer to someone else's altered quotation marks the original" {
  altered = "{samples.move} We do need downtime for it."
  whole = Discussion.new([
    opening("Ann", samples.plan),
    reply("Bob", "Ann", "> {altered}\nFine by me."),
    reply("Carla", "Bob", ">> {altered}\nHow long?\n> Fine by me.\nMe too."),
  ])
  expect samples.marks(whole) == [
    "Ann: {samples.move} → Bob: Fine by me.",
    "Ann: {samples.move} → Carla: How long?",
    "Ann: {samples.downtime} → Bob: Fine by me.",
    "Ann: {samples.downtime} → Carla: How long?",
    "Bob: Fine by me. → Carla: Me too.",
  ]
  expect samples.shown(whole, 1)[0] == "≠ Ann is quoted without “not” “any”"
}

test "a label doesn't credit a missing message's words to who quoted them" {
  bob = reply("Bob", "Ann", "> We ship on Friday.\nGood.")
  whole = Discussion.new([bob, reply("Cy", "Bob", "> > We never ship on Friday.\nWhy?")])
  expect samples.shown(whole, 1)[0] == "≠ Bob (quoting) is quoted with “never”"
  expect samples.marks(whole)
    == ["Bob: We ship on Friday. → Bob: Good.", "Bob: We ship on Friday. → Cy: Why?"]
}

type Lengths = List<Length> where 1 <= it.size <= 3
type Places = List<u8> where 1 <= it.size <= 3

test "however many replies have altered a quotation, an answer to any of it marks Ann's words" (
  lengths: Lengths,
  places: Places,
  choice: u8?,
) {
  said = List.filled_by(lengths.size, at => numbered("ann{at}", lengths[at]))
  var messages: List<Message> = [opening("P0", said.join(" "))], versions = copy said
  for parent, place in places {
    edit version = versions[Int(place) % said.size]
    version = version.replace("w1 ", "w1 sic{parent} ")
    text = "{">".repeat(parent + 1)} {versions.join(" ")}"
    messages.push(reply("P{parent + 1}", "P{parent}", text))
  }

  // Zed quotes one of the sentences as the last reply has it, or all of them.
  (start, end) = if choice is some(n) {
    (Int(n) % said.size, Int(n) % said.size + 1)
  } else {
    (0, said.size)
  }

  messages.push(reply("Zed", "P{places.size}", "> {versions[start..end].join(" ")}\nNo."))
  expect samples.marks(Discussion.new(messages))
    == said[start..end].map(each => "P0: {each} → Zed: No.")
}
