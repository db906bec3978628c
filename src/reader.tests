// Checks the rules in NOTES.md on the rows of whole generated discussions. What each message says
// is known from how it was made, and not from the code that reads it.
import ./document { FoldId }
import ./mail { Message }
import ./samples { opening, reply }

table Word | text: Str {
  we       | "we"
  ship     | "ship"
  late     | "late"
  done     | "done."
}

type Choice = Size where it < 8

type Step =
  | new_message(parent: Choice)  // A message that names itself has no parent.
  | say(Word, List<Word>)
  | quote(message: Choice, first_line: Choice, lines: Choice)
  | copy_bare(message: Choice, first_line: Choice, lines: Choice)
  | header
  | misquote(Word, Word, List<Word>)
  | blank_line

data Line { depth: Size, words: List<Text> }
data Draft { parent: Size, lines: List<Line> = [] }

// Its words are short, so that each fits on the narrowest row.
const header_lines = [Line { depth: 0, words: ["From:"] }, Line { depth: 0, words: ["Sent:"] }]

fn drafts(steps: [Step]) -> List<Draft> {
  var made: List<Draft> = [Draft { parent: 99 }]
  for step in steps.first_items(40) {
    added: List<Line> = match step {
      :new_message(parent) => {
        made.push(Draft { parent: min(parent, made.size) })
        continue
      }
      :say(first, rest) => [Line { depth: 0, words: spelled([first] + rest) }]
      :misquote(first, second, rest) => [Line { depth: 1, words: spelled([first, second] + rest) }]
      :blank_line => [Line { depth: 0, words: [] }]
      :header => [header_lines[0], header_lines[1], Line { depth: 0, words: [] }]
      :copy_bare(message, first_line, lines) => excerpt(made, message, first_line, lines)
      :quote(message, first_line, lines) => {
        excerpt(made, message, first_line, lines)
          .map(line => Line { ..line, depth: line.depth + 1 })
      }
    }

    made[made.size - 1].lines += added
  }

  made
}

fn excerpt(made: [Draft], message: Choice, first_line: Choice, lines: Choice) -> List<Line> {
  source = made[message % made.size].lines
  copy source[first_line % (source.size + 1)..].first_items(lines + 1)
}

// Returns whether each word is on a line that has a quote mark, or that isn't above the first
// header.
fn may_be_quoted(draft: Draft) -> List<Bool> {
  var found = List<Bool>(), has_header = false
  for at, line in draft.lines {
    if starts_header(draft.lines[at..]) { has_header = true }
    found.grow_by(line.words.size, line.depth > 0 or has_header)
  }

  found
}

// Its two fields may come in either order, and the first may be wrapped.
fn starts_header(lines: [Line]) -> Bool {
  next = lines[1..].first_where(line => {
    header_lines.has(line) or line.depth > 0 or line.words.is_empty()
  }) else return false

  header_lines.has(lines[0]) and header_lines.has(next) and next != lines[0]
}

fn spelled(words: [Word]) -> List<Text> { words.first_items(9).map(word => Text(word.text)) }

fn discussion_of(made: [Draft]) -> Discussion {
  Discussion.new(List.filled_by(made.size, number => Message {
    id: "{number}",
    // Referring only backward, or to itself, keeps each post's index equal to its number.
    references: ["{made[number].parent}"],
    sender: "{number}",
    text: made[number].lines
      .map(line => "{"> ".repeat(line.depth)}{line.words.join(" ")}")
      .join("\n"),
  }))
}

fn words_of(draft: Draft) -> List<Text> { draft.lines.flat_map(line => line.words) }

fn words_on(row: Row) -> List<Text> {
  if row.kind is :said | :remark | :aside | :quoted | :quoted_remark {
    row.text.words().map(word => Text(word))
  } else {
    []
  }
}

type Columns = Size where 12 <= it <= 90

fn reader_of(made: [Draft], zoom: Zoom, columns: Size) -> Reader {
  var reader = Reader.new(discussion_of(made))
  reader.resize(columns, 10)
  reader.set_zoom(zoom)
  reader
}

test "every message appears once at every zoom" (steps: List<Step>, zoom: Zoom) {
  made = drafts(steps)
  names =
    reader_of(made, zoom, 80).rows.filter(row => row.kind is :entry | :heading).map(row => row.name)
  expect names.sorted() == List.filled_by(made.size, number => "{number}").sorted()
}

test "every word is shown or folded, and only repeated quotations are folded" (
  steps: List<Step>,
  columns: Columns,
) {
  made = drafts(steps)
  reader = reader_of(made, :conversation, columns)
  for post, draft in made {
    all = words_of(draft)
    is_quoted = may_be_quoted(draft)
    var seen = List<Text>()
    for row in reader.rows.filter(each => each.post == post) {
      seen += words_on(row)
      if row.kind is not :fold { continue }

      hidden = all[seen.size..row.words.end]
      expect is_quoted[seen.size..row.words.end].all(quoted => quoted)
      expect made[..post].any(
        earlier => " {words_of(earlier).join(" ")} ".contains(" {hidden.join(" ")} ")
      )
      seen += hidden
    }

    expect seen == all
  }
}

test "opening every fold shows every word, as the full text does" (
  steps: List<Step>,
  is_full: Bool,
) {
  made = drafts(steps)
  var reader = reader_of(made, if is_full { :full_text } else { :conversation }, 40)
  while reader.rows.find_where(row => row.kind is :fold) is some(fold) {
    reader.move_by(fold - reader.cursor)
    reader.toggle_fold()
  }

  for post, draft in made {
    expect reader.rows.filter(row => row.post == post).flat_map(row => words_on(row))
      == words_of(draft)
  }
}

test "every link leads to its target, and back" (steps: List<Step>, zoom: Zoom, columns: Columns) {
  var reader = reader_of(drafts(steps), zoom, columns)
  for index, row in copy reader.rows {
    target = row.link else continue
    reader.move_by(index - reader.cursor)
    top = copy reader.top
    reader.follow()
    expect reader.row().post == target.post
    expect reader.row().passage().overlaps(target)
      or (target.words.size() == 0 and reader.row().kind is :heading)
    reader.go_back()
    expect reader.cursor == index and reader.top == top
  }
}

test "going back finds the same line of a word that fills several" {
  word = "a".repeat(30)
  made = [
    Draft { parent: 99, lines: [Line { depth: 0, words: [word] }] },
    Draft {
      parent: 0,
      lines: [Line { depth: 1, words: [word] }, Line { depth: 0, words: ["ok"] }],
    },
  ]
  var reader = reader_of(made, :conversation, 12)
  second_line = (reader.rows.find_where(row => row.kind is :remark) else panic("no remark")) + 1
  reader.move_by(second_line)
  reader.follow()
  reader.go_back()
  expect reader.cursor == second_line
}

test "going back finds the same notice after a fold above it is opened" {
  quoting = Message { ..reply("Bob", "Ann", "> Shall we\n> ship?\nYes."), notes: ["One", "Two"] }
  var reader = Reader.new(Discussion.new([opening("Ann", "Shall we ship?"), quoting]))
  reader.set_zoom(:conversation)
  reader.move_by(reader.rows.size)
  expect reader.row().text == "Two"
  reader.go_up()
  reader.move_by(
    (reader.rows.find_where(row => row.kind is :fold) else panic("no fold")) - reader.cursor
  )
  reader.toggle_fold()
  reader.go_back()
  expect reader.row().text == "Two"
}

type Move =
  | to(u8)
  | follow
  | up
  | next_answer_or_result
  | back
  | toggle(u8)
  | zoom(Zoom)
  | resize(Columns)

// Where a jump was made from.
data Place { row: Row, zoom: Zoom, columns: Size, opened: Set<FoldId> }

fn place_of(reader: Reader) -> Place {
  Layout { zoom, columns, opened } = reader.layout
  Place { row: reader.row(), zoom, columns, opened }
}

fn Reader.move_to_any(edit self, choice: u8, is_wanted: fn(Row) -> Bool) {
  wanted = List.filled_by(@rows.size, at => at).filter(at => is_wanted(@rows[at]))
  if not wanted.is_empty() { @move_by(wanted[Int(choice) % wanted.size] - @cursor) }
}

fn expect_back_at(reader: Reader, place: Place) {
  row = reader.row()
  expect reader.layout.zoom == place.zoom and row.post == place.row.post
  if place.columns == reader.layout.columns and place.opened == reader.layout.opened {
    expect row == place.row
  } else if place.row.words.size() > 0 {
    expect row.passage().overlaps(place.row.passage())
  } else {
    expect row.kind == place.row.kind and row.link == place.row.link
  }
}

test "whatever I do in between, going back retraces my jumps" (
  steps: List<Step>,
  moves: List<Move>,
) {
  made = drafts([:say(:we, [:ship, :late, :done]), :new_message(0), :quote(0, 0, 0)] + steps)
  var reader = reader_of(made, :conversation, 40), places = List<Place>()
  for move in moves.first_items(30) {
    here = place_of(reader)
    match move {
      :to(choice) => reader.move_to_any(choice, row => row.kind is not :blank)
      :follow => {
        if here.row.link is not none or here.zoom is :outline { places.push(here) }
        reader.follow()
      }
      :up => {
        post = here.row.post
        is_answer = reader.discussion.remark_answered(here.row.passage()) is not none
        if made[post].parent < post or is_answer { places.push(here) }
        reader.go_up()
      }
      :next_answer_or_result => reader.next_answer_or_result()
      :back => {
        reader.go_back()
        if places.pop() is some(place) { expect_back_at(reader, place) }
      }
      :toggle(choice) => {
        reader.move_to_any(choice, row => row.fold is not none)
        reader.toggle_fold()
      }
      :zoom(zoom) => reader.set_zoom(zoom)
      :resize(columns) => reader.resize(columns, 10)
    }

    // Opening a fold only replaces one message's rows.
    var fresh = copy reader
    fresh.lay_out(reader.layout.zoom, reader.layout.columns)
    expect reader.rows == fresh.rows
    expect reader.can_go_back() == not places.is_empty()
  }

  for place in reverse places {
    reader.go_back()
    expect_back_at(reader, place)
  }
}

test "each answer is listed below the last of the sentences in a row that drew it" (
  steps: List<Step>,
  columns: Columns,
) {
  made = drafts([:say(:we, [:ship, :late, :done]), :new_message(0), :quote(0, 0, 0)] + steps)
  reader = reader_of(made, :conversation, columns)
  whole = reader.discussion
  var listed = List<(Size, Size, Passage?)>(), drawn = List<(Size, Size, Passage?)>()
  for row in reader.rows {
    if row.kind is :answer and row.words.size() > 0 {
      listed.push((row.post, row.words.end, row.link))
    }
  }

  for post in whole.thread.reading_order {
    for sentence, words in whole.bodies[post].sentences {
      answers = whole.answers_to(post, sentence)
      if answers == whole.answers_to(post, sentence + 1) { continue }
      for answer in answers { drawn.push((post, words.end, answer)) }
    }
  }

  expect listed == drawn
}
