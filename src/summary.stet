// Words a search's result as one row of the list.
import extra/tui
import ./body { Span }
import ./conventions
import ./discussion { Discussion }
import ./notices
import ./outline
import ./page { max_name_columns }
import ./search { Result }
import ./splitting
import ./typeset

// The date and the count of answers give way, to leave this much room for the words.
const min_text_columns = 12

// These are drawn from left to right, with the trailer against the right edge.
pub data Summary { name: Text, label: Text, excerpt: Excerpt, trailer: Text }

pub data Excerpt { before: Text = "", matched: Text = "", after: Text = "" }

pub fn Summary.new(whole: Discussion, result: Result, columns: Size) -> Summary {
  name = "{tui.truncate(whole.sender(result.post), min(columns / 3, max_name_columns))}:"
  label = "{if result.is_quoted { "(quoting) " } else { "" }}{if is_altered(whole, result) { "≠ " } else { "" }}"
  room = columns - tui.display_width("{name} {label}")
  trailer = trailers(whole, result)
      .first_where(each => room - width_with_gap(each) >= min_text_columns)
    else ""
  Summary {
    name,
    label,
    excerpt: excerpt_of(whole, result, columns).cut_to(max(room - width_with_gap(trailer), 0)),
    trailer,
  }
}

fn width_with_gap(trailer: Str) -> Int {
  if trailer.is_empty() { 0 } else { trailer.size + 2 }
}

fn is_altered(whole: Discussion, result: Result) -> Bool {
  :text(words) = result.place else return false
  source = whole.bodies[result.post]
  whole.findings[result.post][
    source.paragraph_at(words.start)..source.paragraph_at(words.end - 1) + 1
  ].any(each => each?.kind is some(:altered(_)))
}

// Returns the ways to give the count of answers and the date, with the longest first.
fn trailers(whole: Discussion, result: Result) -> List<Text> {
  count = if result.place is :text(words) {
    whole.answers_to(result.post, whole.bodies[result.post].sentence_at(words.start)).size
  } else {
    0
  }

  answers = if count == 0 { "" } else { count.with_noun("answer", "answers") }
  date = whole.thread.posts[result.post].message.date
  [page.date_label(date), page.day_label(date), ""].map(label => Text("{answers}  {label}".trim()))
}

// Returns at least as many of the words around the match as fit in `columns`.
fn excerpt_of(whole: Discussion, result: Result, columns: Size) -> Excerpt {
  match result.place {
    :whole_message => Excerpt { after: outline.wording(whole, result.post, columns) }
    :notice(notice) => {
      text = notices.text_of(whole.thread.posts[result.post], notice)
      split_at(result.bytes, text, splitting.find_words(text, 0))
    }
    :text(words) => {
      source = whole.bodies[result.post]
      Span { start, end } = source.whole_sentences(words)
      near = source.words[max(start, words.start - columns)..min(end, words.start + columns + 1)]
      split_at(result.bytes, source.text, near)
    }
  }
}

fn split_at(matched: Span, text: Str, words: [Span]) -> Excerpt {
  Excerpt {
    before: on_one_line(text, words, Span { start: 0, end: matched.start }),
    matched: on_one_line(text, words, matched),
    after: on_one_line(text, words, Span { start: matched.end, end: text.size }),
  }
}

// Returns what these words have of some bytes of the text, with a space for each gap between them.
fn on_one_line(text: Str, words: [Span], bytes: Span) -> Text {
  var line = ""
  for at, word in words {
    if at > 0 and bytes.start <= words[at - 1].end and word.start <= bytes.end {
      if is_spaced(text, words[at - 1], word) { line.push(' ') }
    }

    (start, end) = (max(word.start, bytes.start), min(word.end, bytes.end))
    if start < end { line.add(text[start..end]) }
  }

  line
}

// A line break between Chinese or Japanese characters is no space.
fn is_spaced(text: Str, left: Span, right: Span) -> Bool {
  gap = text[left.end..right.start]
  is_wrap = gap.has('\n')
    and [left, right].all(
      word => text[word.start..word.end].chars.all(char => conventions.is_unspaced(char))
    )
  not gap.is_empty() and not is_wrap
}

// What's before the match gets a third of the room that the match leaves, or all that's to spare.
fn Excerpt.cut_to(self, columns: Size) -> Excerpt {
  // A column is kept for the … that follows the match.
  spare = columns - tui.display_width(@matched) - min(@after.size, 1)
  before = typeset.last_columns(
    @before,
    max(max(spare / 3, columns - tui.display_width(@matched + @after)), 1),
  )
  rest = tui.truncate(@matched + @after, max(columns - tui.display_width(before), 0))
  if rest.strip_prefix(@matched) is some(after) {
    Excerpt { before, matched: @matched, after }
  } else {
    Excerpt { before, matched: rest }
  }
}
