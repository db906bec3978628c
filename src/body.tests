fn spaced(body: Body, words: Span) -> Text {
  List.filled_by(words.size(), offset => body.word(words.start + offset)).join(" ")
}

fn paragraphs(text: Str) -> List<Text> {
  body = Body.new(text)
  body.paragraphs.map(each => "{each.depth} {each.role.name}: {spaced(body, each.words)}")
}

fn sentences(text: Str) -> List<Text> {
  body = Body.new(text)
  body.sentences.map(words => spaced(body, words))
}

test "a paragraph ends at a blank line or a change of depth" {
  expect paragraphs("> > a\n>> b\n> c\n>\n > d\ne\nf\n\n    > g")
    == ["2 remark: a b", "1 remark: c", "1 remark: d", "0 remark: e f", "0 remark: > g"]
}

test "attributions, snips and signatures each have their own role" {
  expect paragraphs(
    "Hi.\nOn 4 Jan, Ann <\nann@x> wrote:\n\n> a\n> [...]\n> b\nYes.\n-- \nBob\n\nCTO"
  )
    == [
      "0 remark: Hi.",
      "0 introduction: On 4 Jan, Ann < ann@x> wrote:",
      "1 remark: a",
      "1 divider: [...]",
      "1 remark: b",
      "0 remark: Yes.",
      "0 signature: -- Bob",
      "0 signature: CTO",
    ]
}

test "an attribution is no part of the signature right above it" {
  expect paragraphs("-- \nBob\nAnn wrote:\n> a")
    == ["0 signature: -- Bob", "0 introduction: Ann wrote:", "1 remark: a"]
}

test "a paragraph is known as an attribution wherever it stands, and after it's split off" {
  mark = each("", "> ")
  var body = Body.new("{mark}Ann wrote:\n\n{mark}No.\n{mark}Bob wrote:")
  expect body.paragraphs.map(each => each.is_attribution) == [true, false]
  body.start_paragraphs_at([2])
  expect body.paragraphs.map(each => each.is_attribution) == [true, false, true]
}

test "an answer that leads into a quotation is still a remark" {
  expect paragraphs("That is not what Ann wrote:\n> a")[0].starts_with("0 remark")
}

// Returns the sender's own words in some lines that are right above a quotation.
fn own_words_above(lines: Str) -> Text {
  body = Body.new("{lines}\n> a")
  body.paragraphs
    .filter(each => each.is_own_remark())
    .map(each => spaced(body, each.words))
    .join(" ")
}

const wrote_lines: List<Text> = [
  "Ann wrote:",
  "ann wrote:",
  "On 4 Jan, Ann B. Lee wrote:",
  "On Jan 4, 2027, at 9:00 a.m. Ann <ann@x> wrote:",
  "On Mon, Jan 4, 2027 at 9:00 AM The Team <ann@x>\nwrote:",
  "On Mon, 4 Jan 2027, ann at example.com (Ann Lee) wrote:",
  "In message <1@x>, Dr. Ann Lee writes:",
  "Am Mo., 4. Jan. 2027 um 09:00 Uhr schrieb Ann Lee <ann@x>:",
  "Le lun. 4 janv. 2027 à 09:00, Ann Lee a écrit :",
  "El lun, 4 ene 2027 a las 9:00, Ann (<ann@x>) escribió:",
  "Ann Lee wrote on 2027-01-04 09:00:",
  "Quoting Ann Lee <ann@x>:",
  "* Ann Lee <ann@x> [2027-01-04 09:00]:",
  "2027-01-04 9:00 GMT+01:00 Ann Lee <ann@x>:",
  "Op ma 4 jan. 2027 om 09:00 schreef Ann Lee <ann@x>:",
  "пн, 4 янв. 2027 г. в 09:00, Ann Lee <ann@x>:",
  "Ann Lee <ann@x> 于2027年1月4日周一 09:00写道：",
]

const short_answers: List<Text> = [
  "No.",
  "Closer to 3 weeks.",
  "On the 18th we are closed.",
  "On Friday, maybe.",
  "On 18 January 2027 at 9:00?",
  "Ask carla@x first!",
]

test "an attribution isn't the sender's own words, and an answer above it is" {
  answer = each(short_answers)
  expect own_words_above("{answer}\n{each(wrote_lines)}") == answer
}

test "so is one that ends as an attribution does" {
  answer = each(short_answers)
  text = each(
    "{answer} Ann wrote:",
    "{answer} Further down you said:",
    "{answer.trim_chars(ascii_set(".?!"))}, but that is not what Ann wrote:",
    "Nein, wie in Punkt 3 beschrieben:",
    "Ask carla@x about:",
    "Closed at 17:00:",
  )
  expect own_words_above(text) == text
}

fn gist_of(text: Str) -> Text? {
  body = Body.new(text)
  body.gist().map(words => spaced(body, words))
}

test "a message is summed up by what follows its greeting" {
  hello = each("Hi", "Hello", "hey", "Dear")
  name = each("", " Ann", " all", ", everyone", " Dr. Ann Lee")
  expect gist_of("{hello}{name}{each("", ",", ".", "!", ":")}\n\nAgreed.") == "Agreed."
}

test "but a few words that say something aren't a greeting" {
  first = each("Hi, yes.", "Hi, I agree.", "Hi Ann,\nNo.", "Hi. No.", "High time.", "Yes!")
  expect gist_of("{first}\n\nBob") == first.replace("\n", " ")
}

test "sentences end at their punctuation, and at each item of a list" {
  expect sentences("Ask Dr. J. Lee (e.g. today).\nWhy? \"Because!\" Then:\n1. eat\n2. sleep\n- run")
    == [
      "Ask Dr. J. Lee (e.g. today).",
      "Why?",
      "\"Because!\"",
      "Then:",
      "1. eat",
      "2. sleep",
      "- run",
    ]
}

test "each Chinese character is a word, and any space separates words" {
  expect sentences("好吗？好。a\u{a0}b") == ["好 吗 ？", "好 。", "a b"]
}

table Piece   | text: Str {
  word        | "word "
  stop        | "end. "
  mark        | "> "
  line        | "\n"
  bullet      | "- "
  header      | "\nFrom: a\nSent: b\n"
  signature   | "\n-- \n"
  snip        | "\n[...]\n"
  attribution | "Ann wrote:\n"
}

fn is_covered(spans: [Span], count: Size) -> Bool {
  spans.all(span => span.size() > 0)
    and [0] + spans.map(span => Int(span.end)) == spans.map(span => Int(span.start)) + [Int(count)]
}

test "every word is in one line, one paragraph and one sentence" (pieces: List<Piece>, end: Text) {
  body = Body.new(pieces.map(piece => piece.text).join("") + end)
  expect is_covered(body.lines.map(line => line.words), body.words.size)
  expect is_covered(body.paragraphs.map(each => each.words), body.words.size)
  expect is_covered(body.paragraphs.map(each => each.lines), body.lines.size)
  expect is_covered(body.sentences, body.words.size)
}

fn ink(text: Str) -> List<Char> { text.char_list().filter(c => not c.is_space() and c != '>') }

test "nothing but spaces and quote marks is left out of the words" (text: Text) {
  body = Body.new(text)
  expect ink(spaced(body, Span { start: 0, end: body.words.size })) == ink(text)
}

test "splitting paragraphs starts one at each of the lines, and nowhere else" (
  pieces: List<Piece>,
  chosen: List<u8>,
) {
  whole = Body.new(pieces.map(piece => piece.text).join("") + "end")
  lines = chosen.map(line => Size(Int(line) % whole.lines.size))
  var split = copy whole
  split.start_paragraphs_at(lines)
  expect Set.of(split.paragraphs.map(each => each.lines.start))
    == Set.of(whole.paragraphs.map(each => each.lines.start) + lines)
  for piece in split.paragraphs {
    before = whole.paragraphs[whole.paragraph_at(piece.words.start)]
    expect piece.role == before.role and piece.is_below_header == before.is_below_header
  }
}

// The claims about headers share their lists of titles and fields with the code.
test "only a title, or fields with a sender and a date, start a header" {
  (lines, is_header) = each(
    ("-----Original Message-----", true),
    ("-- FORWARDED MESSAGE", true),
    ("From: Ann\nSent: Monday", true),
    ("Von: Ann\nGesendet: Montag", true),
    ("Your original message was clear.", false),
    ("-- that's all", false),
    ("From: here on\nwe wait.", false),
    ("From: Ann\n\nSent: Monday", false),
    ("Date: Monday\nFrom: Ann", true),
    ("From: Ann\nTo: Bob", false),
    ("From: Ann\n> Sent: Monday", false),
    ("-----邮件原件-----\n发件人：李安\n发送时间：2027年1月4日 9:00", true),
    ("-----\nVan: Ann\nVerzonden: 4 januari 2027 9:00", false),
    ("-----Bericht-----\nZie\nVan: Ann\nVerzonden: 4 januari 2027 9:00", false),
    ("> -----Original Message-----", false),
    ("--Bericht--\nVan:\nAnn\nVerzonden: 2027\n9:00", true),
    ("--Bericht--\nVan: ann\nVerzonden: 2027 9:00", false),
    ("--Bericht--\nVan: Ann\nVerzonden: 12027 9:00", false),
    ("--Bericht--\nVan: Ann\nVerzonden: 2027\nOm: 9:00", false),
  )
  paragraphs = Body.new("Above.\n{lines}\n\nBelow.").paragraphs
  expect not paragraphs[0].is_below_header
  expect paragraphs.last()?.is_below_header == is_header
}

test "a header has its first field once" {
  expect paragraphs("From: here on\nFrom: Ann\nSent: Monday")
    == ["0 remark: From: here on", "0 header: From: Ann Sent: Monday"]
}
