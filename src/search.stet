// Finds where a phrase was said, and leaves out the places that only repeat it.
import unicode
import ./body { Body, Paragraph, Span }
import ./concordance { Passage, Position, match_at }
import ./discussion { Discussion }
import ./folds
import ./notices { Notice }
import ./phrase { Phrase }
import ./splitting

const sender_prefix = "from:"

// It has a name, a phrase or both.
pub data Query { sender: Text?, wanted: Phrase? }

// Returns none if nothing but spaces was typed.
pub fn Query.parse(typed: Str) -> Query? {
  (first, rest) = unicode.split_prefix_where(typed, char => not char.is_space())
  if first.size > sender_prefix.size and first.bytes.starts_with_no_case_ascii(sender_prefix) {
    (_, after) = unicode.split_prefix_where(rest, char => char.is_space())
    return Query { sender: first[sender_prefix.size..], wanted: Phrase.parse(after) }
  }

  Query { sender: none, wanted: try Phrase.parse(typed) }
}

// Where in a message a result is.
pub type Place = whole_message | text(words: Span) | notice(Notice)

pub data Result {
  post: Size,
  place: Place,
  // What matched, in the message's text or the notice's.
  bytes: Span = Span { start: 0, end: 0 },
  is_quoted: Bool = false,
  is_dimmed: Bool = false,
}

// Returns the results in the conversation's order, with those in dimmed text last.
pub fn find_all(whole: Discussion, query: Query) -> List<Result> {
  posts = whole.thread.reading_order.filter(post => {
    query.sender is not some(name) or phrase.starts_word_in(whole.sender(post), name)
  })

  wanted = query.wanted else return posts.map(post => Result { post, place: :whole_message })
  var searcher = Searcher { whole, wanted, only_own: query.sender is not none }
  var found = List<Result>()
  for post in posts { found.append(searcher.find_in_post(post)) }

  found.filter(each => not each.is_dimmed) + found.filter(each => each.is_dimmed)
}

type Searcher {
  whole: read Discussion,
  wanted: read Phrase,
  // Whether it keeps to each sender's own words and attachments.
  only_own: Bool,
  // Altered quotations have the same text again and again, so these two keep what's been worked
  // out: whether the phrase can start in a word, and where some sentences first stand.
  can_start: Map<Text, Bool> = Map(),
  firsts: Map<Text, Position> = Map(),
}

fn Searcher.find_in_post(edit self, post: Size) -> List<Result> {
  var found = List<Result>()
  if not @only_own and notices.shows_subject(@whole.thread.posts, post) {
    if @find_in_notice(post, :subject) is some(subject) { found.push(subject) }
  }

  found.append(@find_in_text(post))
  for index in 0..@whole.thread.posts[post].message.notes.size {
    if @find_in_notice(post, :note(index)) is some(note) { found.push(note) }
  }

  found
}

fn Searcher.find_in_notice(self, post: Size, notice: Notice) -> Result? {
  text = notices.text_of(@whole.thread.posts[post], notice)
  words = splitting.find_words(text, try notices.name_start(@whole.thread.posts[post], notice))
  for first in 0..words.size {
    if @wanted.is_at(text, words, first) {
      return Result { post, place: :notice(notice), bytes: @wanted.bytes_at(text, words, first) }
    }
  }

  none
}

// Returns a result for each sentence in which a match starts that isn't left out.
fn Searcher.find_in_text(edit self, post: Size) -> List<Result> {
  source = @whole.bodies[post]
  size = @wanted.keys.size
  var found = List<Result>(), listed_to = 0, left_out: Span? = none
  for block in folds.blocks(@whole.repeats[post]) {
    // Most of a long thread is in folds, where only a match that runs on past the end can be new.
    Span { start, end } = source.words_in(block.paragraphs)
    for first in (if block.is_fold { max(start, end - size + 1) } else { start })..end {
      if first < listed_to or not @is_match(source, first) { continue }

      words = Span { start: first, end: first + size }
      sentences = source.whole_sentences(words)
      if left_out == sentences or @is_left_out(Passage { post, words: sentences }) {
        left_out = sentences
        continue
      }

      listed_to = source.sentences[source.sentence_at(first)].end
      paragraphs = source.paragraphs_with(words)
      found.push(Result {
        post,
        place: :text(words),
        bytes: @wanted.bytes_at(source.text, source.words, first),
        is_quoted: paragraphs.any(paragraph => paragraph.is_quoted()),
        is_dimmed: is_dimmed(paragraphs[0]),
      })
    }
  }

  found
}

fn Searcher.is_match(edit self, source: Body, first: Size) -> Bool {
  word = source.word(first)
  @can_start.get_or_insert_by(word, () => @wanted.fits(0, word))
    and @wanted.is_at(source.text, source.words, first)
}

// Whether a match that touches these sentences is left out.
fn Searcher.is_left_out(edit self, sentences: Passage) -> Bool {
  paragraphs = @whole.bodies[sentences.post].paragraphs_with(sentences.words)
  if @only_own {
    not paragraphs.all(paragraph => paragraph.is_own_remark())
  } else {
    not paragraphs[0].is_own_remark() and @is_said_earlier(sentences)
  }
}

// Whether these words are word for word in an earlier post.
fn Searcher.is_said_earlier(edit self, quote: Passage) -> Bool {
  bodies = @whole.bodies
  first = @firsts.get_or_insert_by(spelled_out(bodies[quote.post], quote.words), () => {
    start = Position { post: 0, word: 0 }
    (@whole.index.search(bodies, quote, start, quote.post - 1, _ => true) else quote).start()
  })

  match_at(bodies, quote, first) is not none
}

fn is_dimmed(paragraph: Paragraph) -> Bool {
  not paragraph.is_own_remark() and not paragraph.is_quoted()
}

fn spelled_out(source: Body, words: Span) -> Text {
  var text = ""
  for at in words.start..words.end {
    text.add(source.word(at))
    text.push(' ')
  }

  text
}
