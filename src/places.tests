// Quotations whose words the parent has more than once.
import ./discussion { Discussion }
import ./mail { Message }
import ./reader { Reader }
import ./samples { in_turn, marks, quoted, shown }

const approval = "I approve the Globex contract."
const refusal = "Do not assume that {approval}"
const signing = "> {approval}\n\nThen I will sign."

// Bob quotes Ann and approves, and Carla replies to him.
fn three(ann: Str, carla: Str) -> List<Message> {
  in_turn([("Ann", Text(ann)), ("Bob", "> {ann}\n\n{approval}"), ("Carla", Text(carla))])
}

test "a quotation leads to what the parent's sender typed, and not to what they quoted" {
  ann = each(refusal, approval)
  whole = Discussion.new(three(ann, signing))
  expect shown(whole, 2) == ["▸ Bob {approval}", "Then I will sign."]
  expect marks(whole)
    == ["Ann: {ann} → Bob: {approval}", "Bob: {approval} → Carla: Then I will sign."]

  var current = Reader.new(whole)
  current.set_zoom(:conversation)
  current.move_by(current.rows.find_last_where(row => row.kind is :fold) else panic("no fold"))
  current.follow()
  expect current.row().post == 1 and current.row().text == approval
}

test "with two marks, it leads to who the parent quoted" {
  expect shown(Discussion.new(three(approval, ">{signing}")), 2)[0] == "▸ Ann {approval}"
}

fn marked(ann: Str, bob: Str) -> List<Text> {
  marks(Discussion.new(in_turn([("Ann", Text(ann)), ("Bob", Text(bob))])))
}

test "it leads to a whole sentence, and not to part of one" {
  ann = "Nobody should assume that {approval}\n\nI have now read it.\n\n{approval}"
  expect marked(ann, signing) == ["Ann: {approval} → Bob: Then I will sign."]
}

const friday = "We should move the queue on Friday."
const moves = "We should move the queue to Postgres. {friday}"

test "it leads to the sentence that the next quotation finishes" {
  start = each("We should move the queue", "the queue")
  expect marked(moves, "> {start}\n\nWhy?\n\n{each("", "> [snip]\n")}> on Friday.\n\nToo soon.")
    == ["Ann: {friday} → Bob: Why?", "Ann: {friday} → Bob: Too soon."]
}

test "or that a piece was wrapped off" {
  ann = each(moves, "{friday}\n\nWe should move the queue")
  expect marked(ann, "> We should move the queue\non Friday.\n\nToo soon.")
    == ["Ann: {friday} → Bob: Too soon."]
}

test "it goes on from a quotation that isn't folded" {
  ann = "{approval}\n\nWhat did she say? She said that {approval}"
  expect marked(ann, "> said that\n\nDid she?\n\n{signing}") == [
    "Ann: She said that {approval} → Bob: Did she?",
    "Ann: She said that {approval} → Bob: Then I will sign.",
  ]
}

test "a few words that stay visible are placed in the same way" {
  expect shown(Discussion.new(three(refusal, "> Globex contract.\n\nWhich one?")), 2)[0]
    == "  Bob said:"
}

test "so are words that are traced through an altered quotation" {
  messages = three(refusal, "> {approval} Sic.") + [samples.reply("Dan", "2", ">{signing}")]
  expect shown(Discussion.new(messages), 3)[0] == "▸ Bob {approval}"
}

test "and those of a missing parent" {
  carla = samples.reply("Carla", "Bob", "{quoted("> {refusal}\n\n{approval}")}\n\nGood.")
  whole = Discussion.new([carla, samples.reply("Dan", "Bob", signing)])
  expect shown(whole, 1)[0] == "▸ Carla (quoting) {approval}"
}

test "in a copy, the parent's own quotation isn't taken for what its sender typed" {
  whole = Discussion.new(three(approval, "Good.{samples.copied("> {approval}\n\n{approval}")}"))
  expect samples.folded_from(whole, 2).filter_map(post => post) == [0, 1]
  expect samples.own_words(whole, 2) == "Good."
  expect shown(Discussion.new(three(approval, samples.copied(signing))), 2)[0] == "▸ Bob {approval}"
}

// The rest compares generated threads with a slow model. Each of these is a paragraph of Bob's that
// has the same words, perhaps with others of its own before or after them.
data Place { is_quoted: Bool, has_start: Bool, has_end: Bool }

type Places = List<Place> where 1 <= it.size <= 5
type Choice = Size where it < 5

// Carla may first quote what Bob has above one of the places, and may go on to the end of one.
data Quoting { before: Choice?, after: Choice?, is_single: Bool, is_short: Bool }

fn heading(at: Size) -> Text { "Here is point number{at}." }

fn ending(at: Size) -> Text { "in week{at} at the latest." }

fn Place.sentence(self, at: Size, words: Str) -> Text {
  "{if @has_start { "Maybe{at} " } else { "" }}{words}{if @has_end { " {ending(at)}" } else { "" }}"
}

fn modeled(places: [Place], quoting: Quoting) -> Size {
  from = quoting.before else 0
  var left = List.filled_by(places.size, offset => Size((from + offset) % places.size))
  for rule in 0..4 {
    kept = left.filter(at => {
      place = places[at]
      match rule {
        0 => quoting.before == at and not place.has_start
        1 => quoting.after == at and place.has_end
        2 => quoting.is_single and not place.is_quoted
        else => not place.has_start and not place.has_end
      }
    })

    if not kept.is_empty() { left = kept }
  }

  // A few words that are only part of a sentence stay visible, and are looked for from the top.
  is_part = places[left[0]].has_start or places[left[0]].has_end
  if quoting.is_short and is_part { left.sorted()[0] } else { left[0] }
}

test "a quotation is traced to the place that the slow model chooses" (
  places: Places,
  drawn: Quoting,
) {
  quoting = Quoting {
    ..drawn,
    before: drawn.before.map(at => at % places.size),
    after: drawn.after.map(at => at % places.size),
  }

  words = if quoting.is_short { "we move" } else { "we move the queue" }
  var ann = List<Text>(), bob = List<Text>(), carla = List<Text>()
  for at, place in places {
    sentence = place.sentence(at, words)
    if place.is_quoted { ann.push(sentence) }
    bob += [heading(at), if place.is_quoted { "> {sentence}" } else { sentence }]
  }

  if quoting.before is some(at) { carla += ["> {heading(at)}", "I see."] }
  carla += ["{if quoting.is_single { ">" } else { ">>" }} {words}", "Why?"]
  if quoting.after is some(at) { carla += ["> {ending(at)}", "Too soon."] }

  whole = Discussion.new(in_turn([
    ("Ann", ann.join("\n\n")),
    ("Bob", bob.join("\n\n")),
    ("Carla", carla.join("\n\n")),
  ]))
  at = if quoting.before is none { 0 } else { 2 }
  source = whole.findings[2][at]?.citation.source else panic("it wasn't traced")
  expect source.post == 1
  expect whole.bodies[1].paragraph_at(source.words.start) == 2 * modeled(places, quoting) + 1
}
