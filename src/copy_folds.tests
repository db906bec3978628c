import ./discussion { Discussion }
import ./mail { Message }
import ./samples { copied, header, marks, numbered, opening, own_words, reply, shown }
import ./findings

const first = "The first thing that we need is a date for the launch."
const second = "The second thing that we need is a person to run it."
const ann = opening("Ann", "Hi all,\n\n{first}\n\n{second}\n\nYes. That's all.")

// Returns the paragraphs of the last message that stay visible, apart from headers.
fn visible(messages: [Message]) -> List<Text> {
  whole = Discussion.new(messages)
  post = messages.size - 1
  var found = List<Text>()
  for index, paragraph in whole.bodies[post].paragraphs {
    if not findings.is_folded(whole.findings[post][index]) and paragraph.role is not :header {
      found.push(whole.bodies[post].text_of(paragraph.words))
    }
  }

  found
}

fn visible_in_reply(text: Str) -> List<Text> { visible([ann, reply("Bob", "Ann", text)]) }

test "a message that's copied below a header is folded" {
  heading =
    each("{header}\n\n", "From: Ann\nDate: Monday\nTo: Bob\n\n", "---- Forwarded message ----\n\n")
  expect visible_in_reply("Fine.\n{heading}{ann.text}") == ["Fine."]
}

test "without a header it isn't" { expect visible_in_reply(ann.text).size == 4 }

test "answers that are typed into the copy stay, even if an earlier message has their words" {
  text = "See below.\n\n{header}\n\nHi all,\n\n{first}\n\nYes. That's all.\n\n{second}\n\nYes.\n\nYes. That's all.\n\n{first}"
  expect visible_in_reply(text) == ["See below.", "Yes. That's all.", "Yes.", first]
}

test "so does one that repeats what the copy hasn't got to yet" {
  typed = "There is only one thing that I care about:"
  text = "{header}\n\nHi all,\n\n{typed}\n\n{second}\n\n{first}\n\n{second}\n\nYes. That's all."
  expect visible_in_reply(text) == [typed, second]
}

test "an altered paragraph stays, and the rest is still folded" {
  altered = first.replace("date", "place")
  expect visible_in_reply("{header}\n\n{ann.text.replace(first, altered)}") == [altered]
}

test "a copy is found when its message isn't named as the parent" {
  expect visible([ann, opening("Bob", "{header}\n\n{ann.text}")]) == ["Hi all,"]
}

test "a copy of a copy leads to who first said each part, and isn't taken for the sender's" {
  bob = reply("Bob", "Ann", "Fine.\n\n{header}\n\n{ann.text}")
  whole = Discussion.new([ann, bob, reply("Cy", "Bob", "{header}\n\n{bob.text}")])
  expect samples.folded_from(whole, 2) == [none, 1, 1, 0, 0, 0, 0]
  expect whole.gist(2) is none and whole.exchanges.all(made => made.is_empty())
}

test "an answer in the copy marks what's above it" {
  whole =
    Discussion.new([ann, reply("Bob", "Ann", "{header}\n\nHi all,\n\n{first}\n\nMay.\n\n{second}")])
  expect whole.answers_to(0, 1).map(answer => whole.preview(answer, 80)) == ["May."]
  expect whole.answers_to(0, 2).is_empty()
}

test "if the copy has quote marks, every line without them stays" {
  expect visible_in_reply("{header}\n\n> {first}\n{second}") == [second]
  expect visible_in_reply("{header}\n\n> Something else.\nHi all,")
    == ["Something else.", "Hi all,"]
}

test "the parent's own quote marks don't count as those" {
  bob = reply("Bob", "Ann", "> {first}\nMay.")
  expect visible([ann, bob, reply("Cy", "Bob", "{header}\n\n{bob.text}")]).is_empty()
}

type Length = Size where 8 <= it <= 14
type Lengths = List<Length> where 2 <= it.size <= 6

test "in a copy that's complete, just what was typed stays, whichever paragraph it repeats" (
  lengths: Lengths,
  typed_length: Length,
  place: u8,
  choice: u8,
) {
  said = List.filled_by(lengths.size, at => numbered("p{at}", lengths[at]))
  above = Int(place) % said.size
  repeated = Int(choice) % said.size

  // An answer that's exactly the next paragraph can't be told from it.
  if repeated == above { return }
  typed = [numbered("typed", typed_length), said[repeated]]
  text = (said[..above] + typed[..] + said[above..]).join("\n\n")
  whole = Discussion.new([opening("Ann", said.join("\n\n")), reply("Bob", "Ann", copied(text))])
  bob = whole.bodies[1]
  expect bob.paragraphs
      .filter(each => each.is_own_remark())
      .map(each => Text(bob.text_of(each.words)))
    == typed
}

const poll = "Shall we ship the new queue on Friday?"

// Bob replies to the first text with a copy of the second.
fn voted(asked: Str, kept: Str) -> Discussion {
  Discussion.new([opening("Ann", asked), reply("Bob", "Ann", "My vote is below.{copied(kept)}")])
}

test "a vote that's made by cutting the copy stays visible, and marks nothing" {
  whole = voted("{poll}\n\nYes\n\nNo", "{poll}\n\nYes")
  expect shown(whole, 1) == ["My vote is below.", "▸ Ann {poll}", "  Ann said:", "Yes"]
  expect marks(whole) == []
}

test "a copy that leaves nothing out is all folded" {
  all = "{poll}\n\nYes\n\nNo"
  expect shown(voted(all, all), 1) == ["My vote is below.", "▸ Ann {poll}"]
}

test "only a last line of under eight words keeps a paragraph visible" {
  expect shown(voted("{poll}\nYes\nNo", "{poll}\nYes"), 1).last_items(2) == [poll, "Yes"]
  expect shown(voted("{poll}\n\nYes", poll), 1).last() == "▸ Ann {poll}"
  shorter = poll.replace("new ", "")
  expect shown(voted("{shorter}\n\nYes", shorter), 1).last() == shorter
}

test "a second vote isn't taken for the choice that was cut from the first" {
  whole = voted("{poll}\n\nYes\n\nNo\n\n{second}\n\nYes\n\nNo", "{poll}\n\nYes\n\n{second}\n\nNo")
  expect shown(whole, 1).filter(row => row is "Yes" | "No") == ["Yes", "No"]
  expect own_words(whole, 1) == "My vote is below."
}

table Vote | text: Str {
  yes      | "Yes"
  no       | "No"
  later    | "Ask me again later"
}

type QuestionLength = Size where 2 <= it <= 12
type Ballot = List<(QuestionLength, Vote)> where 1 <= it.size <= 4

test "whichever choices a copy keeps of a poll's, each is on the page, and as a quotation" (
  ballot: Ballot,
  has_closing: Bool,
) {
  var asked = List<Text>(), kept = List<Text>()
  for at, (length, vote) in ballot {
    question = numbered("q{at}", length, "?")
    asked += [question] + Vote.all.map(each => Text(each.text))
    kept += [question, Text(vote.text)]
  }

  ending = if has_closing { "\n\nThanks,\nAnn" } else { "" }
  whole = voted(asked.join("\n\n") + ending, kept.join("\n\n") + ending)
  expect shown(whole, 1).filter(row => Vote.all.any(each => each.text == row))
    == ballot.map(((_, vote)) => Text(vote.text))
  expect own_words(whole, 1) == "My vote is below."
}
