// Checks the marks on generated replies. Who wrote which words, and what they answer, is known from
// how each reply was made, and not from the code that reads it.
import ./discussion { Discussion }
import ./document { Layout }
import ./mail { Message }
import ./page { Row }
import ./samples { header, opening, quoted, reply }

table Break | text: Str {
  space     | " "
  line      | "\n"
  paragraph | "\n\n"
}

type Answer = short | long | two_lines | two_paragraphs | echo

type Length = Size where 3 <= it <= 14

type Place = Size where it < 14

// One of Ann's sentences, and what Bob types below it.
data Sentence {
  length: Length,
  ends_with: Break,
  answer: Answer?,
  // Whether the answer has no blank lines around it.
  is_tight: Bool,
}

// With the closing that makes several, so words on top answer no sentence in particular.
type Sentences = List<Sentence> where 1 <= it.size <= 6

type Style = quoted | copied

// Every message ends with this, so that an answer can have some of the quotation below it.
const closing = "Thanks, Ann"

fn words_of(sentence: Sentence, number: Size) -> List<Text> {
  List.filled_by(sentence.length, at => {
    if at == 1 {
      "the"
    } else {
      "s{number}w{at}{if at == sentence.length - 1 { "." } else { "" }}"
    }
  })
}

fn text_of(answer: Answer, number: Size) -> Text {
  match answer {
    :short => "No{number}."
    :long =>
      "No{number}, that is not what the rest of us had in mind at all, as I said at the time."
    :two_lines => "No{number}, not\nthe one."
    :two_paragraphs => "No{number}.\n\nNot the one."
    :echo => "s{number}w0 the s{number}w2 again."
  }
}

fn written(sentences: [Sentence]) -> Text {
  var text = ""
  for number, sentence in sentences {
    text.add("{words_of(sentence, number).join(" ")}{sentence.ends_with.text}")
  }

  text + closing
}

// Has Bob's reply, and what the reader should make of it.
type Draft {
  style: Style,
  text: Text,
  // The words that Bob typed.
  own: List<Text>,
  // The answers that each of Ann's sentences drew.
  marks: List<List<Text>> = [],
}

fn Draft.new(style: Style, has_top: Bool) -> Draft {
  top = if has_top { "Answers below.\n\n" } else { "" }
  Draft {
    style,
    text: "{top}{if style is :copied { "{header}\n\n" } else { "" }}",
    own: split(top),
  }
}

fn split(text: Str) -> List<Text> { text.words().map(word => Text(word)) }

fn Draft.quote(edit self, text: Str) {
  if @style is :quoted and (@text.is_empty() or @text.ends_with("\n")) { @text.add("> ") }
  @text.add(text)
}

// An answer is to all the sentences since the last one.
fn Draft.answer(edit self, text: Str, sentence_count: Size, is_tight: Bool) {
  @text.add(if is_tight { "\n{text}\n" } else { "\n\n{text}\n\n" })
  @own += split(text)
  @marks.grow_to(sentence_count, [split(text).join(" ")])
}

// Adds Bob's version of a sentence, and his answer to it.
fn Draft.add_sentence(edit self, sentence: Sentence, number: Size, version: Str) {
  @quote(version)
  if sentence.answer is some(answer) {
    @answer(text_of(answer, number), number + 1, sentence.is_tight)
  } else {
    @text.add(sentence.ends_with.text)
  }
}

fn Draft.finish(edit self, sentences: [Sentence]) -> Discussion {
  @quote(closing)
  @stop(sentences)
}

// Ends the reply without quoting any more.
fn Draft.stop(edit self, sentences: [Sentence]) -> Discussion {
  @marks.grow_to(sentences.size + 1, [])
  Discussion.new([opening("Ann", written(sentences)), reply("Bob", "Ann", @text)])
}

fn answers_by_sentence(whole: Discussion) -> List<List<Text>> {
  List.filled_by(whole.bodies[0].sentences.size, sentence => {
    whole.answers_to(0, sentence).map(answer => whole.words_of(answer, 999))
  })
}

// Returns the words that the conversation shows as Bob's own.
fn shown_as_own(whole: Discussion) -> List<Text> {
  document.rows(whole, 1, Layout { zoom: :conversation, columns: 80 })
    .filter(row => row.kind is :said | :remark)
    .flat_map(row => split(row.text))
}

test "each answer is shown, and the sentences above it lead to it" (
  sentences: Sentences,
  style: Style,
  has_top: Bool,
) {
  var draft = Draft(style, has_top)
  for number, sentence in sentences {
    draft.add_sentence(sentence, number, words_of(sentence, number).join(" "))
  }

  whole = draft.finish(sentences)
  expect shown_as_own(whole) == draft.own
  expect answers_by_sentence(whole) == draft.marks
}

test "so is the last answer, unless it's the only one and there's a reply on top" (
  sentences: Sentences,
  last: Answer,
  style: Style,
  wants_top: Bool,
) {
  count = sentences.size
  has_others = sentences[..count - 1].any(sentence => sentence.answer is not none)
  var draft = Draft(style, has_top: wants_top and has_others)
  for number, sentence in sentences {
    answer = if number == count - 1 { last } else { sentence.answer }
    draft.add_sentence(
      Sentence { ..sentence, answer },
      number,
      words_of(sentence, number).join(" "),
    )
  }

  whole = draft.stop(sentences)
  expect shown_as_own(whole) == draft.own
  expect answers_by_sentence(whole) == draft.marks
}

// Returns the folds in a copy of these sentences that has a line break after every few words.
fn folds_of(sentences: [Sentence], width: Length) -> List<Row> {
  var draft = Draft(:copied, true)
  for number, sentence in sentences {
    lines = words_of(sentence, number).chunks(width).map(words => words.join(" "))
    draft.add_sentence(sentence, number, lines.join("\n"))
  }

  whole = draft.finish(sentences)
  expect answers_by_sentence(whole) == draft.marks
  document.rows(whole, 1, Layout { zoom: :conversation, columns: 80 })
    .filter(row => row.kind is :fold)
}

test "a copy is folded the same with or without blank lines around its answers" (
  sentences: Sentences,
  width: Length,
) {
  spaced = sentences.map(sentence => Sentence { ..sentence, is_tight: false })
  expect folds_of(sentences, width) == folds_of(spaced, width)
}

// A mail program breaks a sentence before one of its words, and may leave the mark off the rest.
data Wrap { before: Place, keeps_mark: Bool }

fn wrapped(words: [Text], wraps: [Wrap]) -> Text {
  var text = copy words[0]
  for at in 1..words.size {
    text.add(match wraps.first_where(wrap => wrap.before == at) {
      some(wrap) => if wrap.keeps_mark { "\n> " } else { "\n" }
      none => " "
    })

    text.add(words[at])
  }

  text
}

test "however a quotation is wrapped, only what Bob typed is his" (
  sentences: Sentences,
  wraps: List<List<Wrap>>,
  has_top: Bool,
) {
  var draft = Draft(:quoted, has_top)
  for number, sentence in sentences {
    version = wrapped(words_of(sentence, number), wraps.get(number) else [])
    draft.add_sentence(sentence, number, version)
  }

  whole = draft.finish(sentences)
  expect shown_as_own(whole) == draft.own
  expect answers_by_sentence(whole) == draft.marks
}

type Change = rewrite(Place) | insert(Place) | insert_line(Place) | drop(Place) | comment(Answer)

// Keeps at least four of the words, and more than half, which is README.md's limit.
fn changed(take words: List<Text>, change: Change) -> Text {
  inner = words.size - 2
  match change {
    :rewrite(at) => words[at % (inner + 1)].add("<link>")
    :insert(at) => words.insert(1 + at % inner, "never")
    :insert_line(at) => words.insert(1 + at % inner, "\nnever\n")
    :drop(at) => _ = words.remove(1 + at % inner)
    :comment(answer) =>
      words.push("[Bob] {split(text_of(answer, 9)).join(" ")}".replace("the", "a"))
  }

  words.join(" ")
}

test "however a copy is altered, only what Bob typed below it is his" (
  sentences: Sentences,
  changes: List<Change?>,
  has_top: Bool,
) {
  var draft = Draft(:copied, has_top), versions = List<Text>()
  for number, sentence in sentences {
    words = words_of(sentence, number)
    var version = words.join(" ")
    if changes.get(number) is some(some(change)) and words.size > 4 {
      version = changed(words, change)
      versions.push(split(version).join(" "))
    }

    // A line that's typed into an altered paragraph is one more alteration.
    draft.add_sentence(Sentence { ..sentence, is_tight: false }, number, version)
  }

  whole = draft.finish(sentences)
  expect shown_as_own(whole) == draft.own
  expect answers_by_sentence(whole) == draft.marks
  expect versions.all(version => shown_as_altered(whole).contains(version))
}

// Returns the text that the conversation shows under ≠ labels.
fn shown_as_altered(whole: Discussion) -> Text {
  var words = List<Text>(), is_labeled = false
  for row in document.rows(whole, 1, Layout { zoom: :conversation, columns: 80 }) {
    if row.kind is not :quoted { is_labeled = row.kind is :warning }
    if row.kind is :quoted and is_labeled { words += split(row.text) }
  }

  words.join(" ")
}

// How a reply to Bob takes in the whole of his message.
type Agreement = quoted_below | quoted_above | copied_below

fn agreeing(sender: Str, agreement: Agreement, bob: Str) -> Message {
  text = match agreement {
    :quoted_below => "I agree.\n\n{quoted(bob)}"
    :quoted_above => "{quoted(bob)}\n\nI agree."
    :copied_below => "I agree.\n\n{header.replace("Ann", "Bob")}\n\n{bob}"
  }

  Message { ..reply(sender, "Bob", text), references: ["Ann", "Bob"] }
}

test "agreeing with Bob is never an answer to Ann, whether or not his message is there" (
  sentences: Sentences,
  style: Style,
  has_top: Bool,
  agreement: Agreement,
  has_bob: Bool,
  is_quoted_sooner: Bool,
) {
  // An echo alone would pass for an altered quotation of Ann.
  has_answer = sentences.any(sentence => sentence.answer is some(answer) and answer is not :echo)
  var draft = Draft(style, has_top or not has_answer)
  for number, sentence in sentences {
    draft.add_sentence(sentence, number, words_of(sentence, number).join(" "))
  }

  var messages: List<Message> = [opening("Ann", written(sentences))]
  if has_bob { messages.push(reply("Bob", "Ann", draft.text)) }
  if is_quoted_sooner { messages.push(agreeing("Di", :quoted_below, draft.text)) }
  messages.push(agreeing("Cy", agreement, draft.text))
  expect not answers_by_sentence(Discussion.new(messages)).any(answers => answers.has("I agree."))
}

// What's set off from the sentences of a message.
table Extra      | text: Str {
  signature      | "-- \nAnn Lee"
  long_signature | "-- \nAnn Lee\n\nHead of Queues"
  footer         | "______________________________\nqueue mailing list\nqueue@example.org"
  rule           | "______________________________"
}

test "a signature or a footer takes in no remark and no answer, and isn't one" (
  sentences: Sentences,
  style: Style,
  ending: Extra,
  has_rule: Bool,
  answer: Answer?,
  is_signed: Bool,
) {
  title = if has_rule { "Agenda.\n{Extra.rule.text}\n" } else { "" }
  ann = "{title}{written(sentences)}\n\n{ending.text}"
  var draft = Draft(style, has_top: false)
  for line in ann.lines() { draft.quote("{line}\n") }
  if answer is some(typed) { draft.answer(text_of(typed, 9), 0, is_tight: false) }
  if is_signed { draft.text.add("\n-- \nBob Roy\n\nSupport") }

  whole = Discussion.new([opening("Ann", ann), reply("Bob", "Ann", draft.text)])
  expect shown_as_own(whole) == draft.own

  source = whole.bodies[0]
  marked = List
    .filled_by(source.sentences.size, at => at)
    .filter(at => not whole.answers_to(0, at).is_empty())
    .flat_map(at => split(source.text_of(source.sentences[at])))
  remarks = split("{title.replace("_", "")}{written(sentences)}")
  expect marked == if answer is none { [] } else { remarks }
}
