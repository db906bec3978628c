// Finds where a phrase was said, and leaves out the places that only repeat it.
import unicode
import ./body { Body, Paragraph, Span }
import ./concordance { Passage, Position, is_word_for_word, match_at }
import ./discussion { Discussion }
import ./folds
import ./notices { Notice }
import ./phrase { Phrase }
import ./search_rules {
  are_old_sentences, has_phrase, is_covered, is_listed, is_quoted_word, is_repeat, is_sentence_edge,
  is_true,
}
import ./splitting

const sender_prefix = "from:"

// It has a name, a phrase or both.
pub data Query { sender: Text?, wanted: Phrase? }

// Returns none if nothing but spaces was typed.
pub fn Query.parse(typed: Str) -> Query? {
  (first, rest) = unicode.split_prefix_where(typed, char => not char.is_space())
  if first.size > sender_prefix.size and first.bytes.starts_with_no_case_ascii(sender_prefix) {
    (_, after) = unicode.split_prefix_where(rest, char => char.is_space())
    return Query { sender: first[sender_prefix.size..], wanted: Phrase.parse(after) }
  }

  Query { sender: none, wanted: try Phrase.parse(typed) }
}

pub fn Query.takes_in(self, sender: Str) -> Bool {
  @sender is not some(name) or phrase.starts_word_in(sender, name)
}

// Where in a message a result is.
pub type Place = whole_message | text(words: Span) | notice(Notice)

pub data Result {
  post: Size,
  place: Place,
  // What matched, in the message's text or the notice's.
  bytes: Span = Span { start: 0, end: 0 },
  is_quoted: Bool = false,
  is_dimmed: Bool = false,
}

// Returns the results in the conversation's order, with those in dimmed text last.
pub fn find_all(whole: Discussion, query: Query) -> List<Result> {
  claim if query.wanted is some(wanted) {
    every each in result {
      is_true(each, whole.bodies, wanted, query.sender is not none)
    }
  }

  claim if query.wanted is some(wanted) {
    every post, source in whole.bodies {
      if query.takes_in(whole.sender(post)) {
        every first in 0..source.words.size {
          is_covered(result, whole.bodies, wanted, query.sender is not none, post, first)
        }
      }
    }
  }

  posts = whole.thread.reading_order.filter(post => query.takes_in(whole.sender(post)))

  wanted = query.wanted else return posts.map(post => Result { post, place: :whole_message })
  var searcher = Searcher { whole, wanted, only_own: query.sender is not none }
  var found = List<Result>()
  for at, post in posts {
    invariant searcher.are_true(found)
    invariant every done in posts[..at] {
      done < whole.bodies.size
        and every first in 0..whole.bodies[done].words.size { searcher.covers(found, done, first) }
    }

    found.append(searcher.find_in_post(post))
  }

  sorted = found.filter(each => not each.is_dimmed) + found.filter(each => each.is_dimmed)
  prove every each in found { sorted.has(each) }
  prove every post in posts {
    every first in 0..whole.bodies[post].words.size { searcher.covers(sorted, post, first) }
  }

  prove identical(searcher.whole, whole)
    and searcher.wanted == wanted
    and searcher.only_own == (query.sender is not none)
  prove every post in 0..whole.bodies.size { whole.thread.reading_order.has(post) }
  prove every post in 0..whole.bodies.size {
    not query.takes_in(whole.sender(post)) or posts.has(post)
  }

  sorted
}

type Searcher {
  whole: read Discussion,
  wanted: read Phrase,
  // Whether it keeps to each sender's own words and attachments.
  only_own: Bool,
  // Altered quotations have the same text again and again, so these two keep what's been worked
  // out: whether the phrase can start in a word, and where some sentences first stand.
  can_start: Map<Text, Bool> = Map(),
  firsts: Map<Text, Position> = Map(),
}
  claim every word, fits in @can_start { fits == @wanted.fits(0, word) }

spec fn Searcher.are_true(self, results: [Result]) -> Bool {
  every each in results { is_true(each, @whole.bodies, @wanted, @only_own) }
}

spec fn Searcher.covers(self, results: [Result], post: Int, first: Int) -> Bool {
  is_covered(results, @whole.bodies, @wanted, @only_own, post, first)
}

fn Searcher.find_in_post(edit self, post: Size) -> List<Result> {
  require post < @whole.bodies.size
  claim @are_true(result)
  claim every first in 0..@whole.bodies[post].words.size { @covers(result, post, first) }

  var found = List<Result>()
  if not @only_own and notices.shows_subject(@whole.thread.posts, post) {
    if @find_in_notice(post, :subject) is some(subject) { found.push(subject) }
  }

  found.append(@find_in_text(post))
  for index in 0..@whole.thread.posts[post].message.notes.size {
    if @find_in_notice(post, :note(index)) is some(note) { found.push(note) }
  }

  found
}

fn Searcher.find_in_notice(self, post: Size, notice: Notice) -> Result? {
  claim result is not some(found) or found.place == :notice(notice)

  text = notices.text_of(@whole.thread.posts[post], notice)
  words = splitting.find_words(text, try notices.name_start(@whole.thread.posts[post], notice))
  for first in 0..words.size {
    if @wanted.is_at(text, words, first) {
      return Result { post, place: :notice(notice), bytes: @wanted.bytes_at(text, words, first) }
    }
  }

  none
}

fn Searcher.find_in_text(edit self, post: Size) -> List<Result> {
  require post < @whole.bodies.size
  claim @are_true(result)
  claim every first in 0..@whole.bodies[post].words.size { @covers(result, post, first) }

  source = @whole.bodies[post]
  var found = List<Result>()
  blocks = folds.blocks(@whole.findings[post])
  for at, block in blocks {
    invariant @are_true(found)
    invariant every first in 0..(if at == 0 {
      0
    } else {
      source.paragraphs[blocks[at - 1].paragraphs.end - 1].words.end
    }) {
      @covers(found, post, first)
    }

    // Most of a long thread is in folds, where only a match that runs on past the end can be new.
    var starts = source.words_in(block.paragraphs)
    if block.is_fold {
      proof search_rules.a_fold_has_only_repeats(@whole, post, block.paragraphs, @wanted.keys.size)
      starts.start = max(starts.start, starts.end - @wanted.keys.size + 1)
    }

    found.append(@find_among(post, starts))
  }

  found
}

// Returns a result for each sentence in which a match starts that isn't left out. It only looks for
// those that start in these words.
fn Searcher.find_among(edit self, post: Size, starts: Span) -> List<Result> {
  require post < @whole.bodies.size
  claim @are_true(result)
  claim every first in starts.start..starts.end { @covers(result, post, first) }

  source = @whole.bodies[post]
  var found = List<Result>(), listed_to = 0, repeated: Span? = none
  for first in starts.start..starts.end {
    invariant @are_true(found)
    invariant every done in starts.start..first { @covers(found, post, done) }
    invariant every word in first..listed_to { is_listed(found, @whole.bodies, post, word) }
    invariant repeated is not some(words)
      or are_old_sentences(@whole.bodies, Passage { post, words })

    if first < listed_to or not @is_match(post, first) { continue }

    words = Span { start: first, end: first + @wanted.keys.size }
    if @only_own and not is_all_own(source, words) { continue }

    sentences = source.whole_sentences(words)
    if not is_all_own(source, Span { start: first, end: first + 1 })
        and (repeated == sentences or @is_said_earlier(Passage { post, words: sentences })) {
      prove is_sentence_edge(source, sentences.start) and is_sentence_edge(source, sentences.end)
      prove are_old_sentences(@whole.bodies, Passage { post, words: sentences })
      prove is_repeat(@whole.bodies, post, first, @wanted.keys.size)
      repeated = sentences
      continue
    }

    listed_to = source.sentences[source.sentence_at(first)].end
    found.push(@result_at(post, words))
  }

  found
}

fn Searcher.result_at(self, post: Size, words: Span) -> Result {
  require post < @whole.bodies.size and words.start < words.end <= @whole.bodies[post].words.size
  claim result.post == post and result.place == :text(words)
  claim result.is_quoted
    == any word in words.start..words.end { is_quoted_word(@whole.bodies[post], word) }

  source = @whole.bodies[post]
  paragraphs = source.paragraphs_with(words)
  Result {
    post,
    place: :text(words),
    bytes: @wanted.bytes_at(source.text, source.words, words.start),
    is_quoted: paragraphs.any(paragraph => paragraph.is_quoted()),
    is_dimmed: is_dimmed(paragraphs[0]),
  }
}

fn Searcher.is_match(edit self, post: Size, first: Size) -> Bool {
  claim result == has_phrase(@whole.bodies, @wanted, post, first)
  claim if result { first + @wanted.keys.size <= @whole.bodies[post].words.size }

  source = @whole.bodies[post]
  word = source.word(first)
  @can_start.get_or_insert_by(word, () => @wanted.fits(0, word))
    and @wanted.is_at(source.text, source.words, first)
}

// Whether these words are word for word in an earlier post.
fn Searcher.is_said_earlier(edit self, quote: Passage) -> Bool {
  claim if result {
    any earlier: Passage { is_word_for_word(@whole.bodies, quote, earlier) }
  }

  bodies = @whole.bodies
  first = @firsts.get_or_insert_by(bodies[quote.post].spelled_out(quote.words), () => {
    start = Position { post: 0, word: 0 }
    (@whole.index.search(bodies, quote, start, quote.post - 1, _ => true) else quote).start()
  })

  match_at(bodies, quote, first) is not none
}

fn is_all_own(source: Body, words: Span) -> Bool {
  require words.start < words.end <= source.words.size
  claim result == every word in words.start..words.end { source.is_own_word(word) }

  proof body.tiles_are_in_order(source.paragraphs.map(each => each.words), source.words.size)
  proof body.tiles_have_each(source.paragraphs.map(each => each.words), source.words.size)
  source.paragraphs_with(words).all(paragraph => paragraph.is_own_remark())
}

fn is_dimmed(paragraph: Paragraph) -> Bool {
  not paragraph.is_own_remark() and not paragraph.is_quoted()
}
