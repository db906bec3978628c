// Finds where a phrase was said, and leaves out the places that only repeat it.
import unicode
import ./body { Body, Paragraph, Span }
import ./concordance { Passage, Position, match_at }
import ./discussion { Discussion }
import ./folds
import ./notices { Notice }
import ./phrase { Phrase }
import ./splitting

const sender_prefix = "from:"

// It has a name, a phrase or both.
pub data Query { sender: Text?, wanted: Phrase? }

// Returns none if nothing but spaces was typed.
pub fn Query.parse(typed: Str) -> Query? {
  (first, rest) = unicode.split_prefix_where(typed, char => not char.is_space())
  if first.size > sender_prefix.size and first.bytes.starts_with_no_case_ascii(sender_prefix) {
    (_, after) = unicode.split_prefix_where(rest, char => char.is_space())
    return Query { sender: first[sender_prefix.size..], wanted: Phrase.parse(after) }
  }

  Query { sender: none, wanted: try Phrase.parse(typed) }
}

// Where in a message a result is.
pub type Place = whole_message | text(words: Span) | notice(Notice)

pub data Result {
  post: Size,
  place: Place,
  // What matched, in the message's text or the notice's.
  bytes: Span = Span { start: 0, end: 0 },
  is_quoted: Bool = false,
  is_dimmed: Bool = false,
}

// Returns the results in the conversation's order, with those in dimmed text last.
pub fn find_all(whole: Discussion, query: Query) -> List<Result> {
  var found = List<Result>(), firsts = Firsts()
  for post in whole.thread.reading_order {
    if query.sender is some(name) and not phrase.starts_word_in(whole.sender(post), name) {
      continue
    }

    if query.wanted is some(wanted) {
      found.append(find_in_post(whole, post, wanted, query.sender is not none, edit firsts))
    } else {
      found.push(Result { post, place: :whole_message })
    }
  }

  found.filter(each => not each.is_dimmed) + found.filter(each => each.is_dimmed)
}

fn find_in_post(
  whole: Discussion,
  post: Size,
  wanted: Phrase,
  only_own: Bool,
  edit firsts: Firsts,
) -> List<Result> {
  var found = List<Result>()
  if not only_own and notices.shows_subject(whole.thread.posts, post) {
    if find_in_notice(whole, post, wanted, :subject) is some(subject) { found.push(subject) }
  }

  found.append(find_in_text(whole, post, wanted, only_own, edit firsts))
  for index in 0..whole.thread.posts[post].message.notes.size {
    if find_in_notice(whole, post, wanted, :note(index)) is some(note) { found.push(note) }
  }

  found
}

fn find_in_notice(whole: Discussion, post: Size, wanted: Phrase, notice: Notice) -> Result? {
  text = notices.text_of(whole.thread.posts[post], notice)
  words = splitting.find_words(text, try notices.name_start(whole.thread.posts[post], notice))
  for first in 0..words.size {
    if wanted.is_at(text, words, first) {
      return Result { post, place: :notice(notice), bytes: wanted.bytes_at(text, words, first) }
    }
  }

  none
}

// Returns a result for each sentence in which a match starts that isn't a repeat.
fn find_in_text(
  whole: Discussion,
  post: Size,
  wanted: Phrase,
  only_own: Bool,
  edit firsts: Firsts,
) -> List<Result> {
  source = whole.bodies[post]
  var found = List<Result>(), listed_to = 0, left_out: Span? = none
  for block in folds.blocks(whole.repeats[post]) {
    // Most of a long thread is in folds, where only a match that runs on past the end can be new.
    Span { start, end } = source.words_in(block.paragraphs)
    for first in (if block.is_fold { max(start, end - wanted.keys.size + 1) } else { start })..end {
      if first < listed_to or not wanted.is_at(source.text, source.words, first) { continue }

      words = Span { start: first, end: first + wanted.keys.size }
      sentences = source.whole_sentences(words)
      if left_out == sentences { continue }

      paragraphs = source.paragraphs_with(words)
      is_left_out = if only_own {
        not paragraphs.all(paragraph => paragraph.is_own_remark())
      } else {
        not paragraphs[0].is_own_remark()
          and is_said_earlier(whole, Passage { post, words: sentences }, edit firsts)
      }

      if is_left_out {
        left_out = sentences
        continue
      }

      listed_to = source.sentences[source.sentence_at(first)].end
      found.push(Result {
        post,
        place: :text(words),
        bytes: wanted.bytes_at(source.text, source.words, first),
        is_quoted: paragraphs.any(paragraph => paragraph.is_quoted()),
        is_dimmed: is_dimmed(paragraphs[0]),
      })
    }
  }

  found
}

fn is_dimmed(paragraph: Paragraph) -> Bool {
  not paragraph.is_own_remark() and not paragraph.is_quoted()
}

// Where some sentences first stand in the thread. Altered quotations have the same ones again and
// again, and it's slow to look up those that have no rare word.
type Firsts = Map<Text, Position>

// Whether these words are word for word in an earlier post.
fn is_said_earlier(whole: Discussion, quote: Passage, edit firsts: Firsts) -> Bool {
  first = firsts.get_or_insert_by(spelled_out(whole.bodies[quote.post], quote.words), () => {
    start = Position { post: 0, word: 0 }
    (whole.index.search(whole.bodies, quote, start, quote.post - 1, _ => true) else quote).start()
  })

  match_at(whole.bodies, quote, first) is not none
}

fn spelled_out(source: Body, words: Span) -> Text {
  var text = ""
  for at in words.start..words.end {
    text.add(source.word(at))
    text.push(' ')
  }

  text
}
