// Quotations whose words the parent has more than once.
import ./discussion { Discussion }
import ./mail { Message }
import ./reader { Reader }
import ./samples { in_turn, marks, quoted, shown }

const approval = "I approve the Globex contract."
const refusal = "Do not assume that {approval}"
const signing = "> {approval}\n\nThen I will sign."

// Bob quotes Ann and approves, and Carla replies to him.
fn three(ann: Str, carla: Str) -> List<Message> {
  in_turn([("Ann", Text(ann)), ("Bob", "> {ann}\n\n{approval}"), ("Carla", Text(carla))])
}

test "a quotation leads to what the parent's sender typed, and not to what they quoted" {
  ann = each(refusal, approval)
  whole = Discussion.new(three(ann, signing))
  expect shown(whole, 2) == ["▸ Bob {approval}", "Then I will sign."]
  expect marks(whole) == ["Ann: {ann} → {approval}", "Bob: {approval} → Then I will sign."]

  var current = Reader.new(whole)
  current.set_zoom(:conversation)
  current.move_by(current.rows.find_last_where(row => row.kind is :fold) else panic("no fold"))
  current.follow()
  expect current.row().post == 1 and current.row().text == approval
}

test "with two marks, it leads to who the parent quoted" {
  expect shown(Discussion.new(three(approval, ">{signing}")), 2)[0] == "▸ Ann {approval}"
}

fn marked(ann: Str, bob: Str) -> List<Text> {
  marks(Discussion.new(in_turn([("Ann", Text(ann)), ("Bob", Text(bob))])))
}

test "it leads to a whole sentence, and not to part of one" {
  ann = "Nobody should assume that {approval}\n\nI have now read it.\n\n{approval}"
  expect marked(ann, signing) == ["Ann: {approval} → Then I will sign."]
}

const friday = "We should move the queue on Friday."
const moves = "We should move the queue to Postgres. {friday}"

test "it leads to the sentence that the next quotation finishes" {
  start = each("We should move the queue", "the queue")
  expect marked(moves, "> {start}\n\nWhy?\n\n{each("", "> [snip]\n")}> on Friday.\n\nToo soon.")
    == ["Ann: {friday} → Why?", "Ann: {friday} → Too soon."]
}

test "or that a piece was wrapped off" {
  ann = each(moves, "{friday}\n\nWe should move the queue")
  expect marked(ann, "> We should move the queue\non Friday.\n\nToo soon.")
    == ["Ann: {friday} → Too soon."]
}

test "it goes on from a quotation that isn't folded" {
  ann = "{approval}\n\nWhat did she say? She said that {approval}"
  expect marked(ann, "> said that\n\nDid she?\n\n{signing}") == [
    "Ann: She said that {approval} → Did she?",
    "Ann: She said that {approval} → Then I will sign.",
  ]
}

test "a few words that stay visible are placed in the same way" {
  expect shown(Discussion.new(three(refusal, "> Globex contract.\n\nWhich one?")), 2)[0]
    == "  Bob said:"
}

test "so are words that are traced through an altered quotation" {
  messages = three(refusal, "> {approval} Sic.") + [samples.reply("Dan", "2", ">{signing}")]
  expect shown(Discussion.new(messages), 3)[0] == "▸ Bob {approval}"
}

test "and those of a missing parent" {
  ann = each(refusal, approval)
  messages = three(ann, "{quoted("> {ann}\n\n{approval}")}\n\nGood.")
  whole = Discussion.new([messages[0], messages[2], samples.reply("Dan", "1", signing)])
  expect shown(whole, 2)[0] == "▸ Carla (quoting) {approval}"
}
