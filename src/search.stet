// Finds where a phrase was said, and leaves out the places that only repeat it.
import ./body { Body, Paragraph, Span }
import ./concordance { Passage, Position, match_at }
import ./discussion { Discussion }
import ./folds
import ./phrase { Phrase }

pub data Result {
  post: Size,
  // The words that the match is in, and just the bytes that matched.
  words: Span,
  bytes: Span,
  is_quoted: Bool = false,
  is_dimmed: Bool = false,
}

// Returns the results in the conversation's order, with those in dimmed text last.
pub fn find_all(whole: Discussion, typed: Str) -> List<Result> {
  wanted = Phrase.parse(typed) else return []
  var found = List<Result>(), firsts = Firsts()
  for post in whole.thread.reading_order {
    found.append(find_in_text(whole, post, wanted, edit firsts))
  }

  found.filter(each => not each.is_dimmed) + found.filter(each => each.is_dimmed)
}

// Returns a result for each sentence in which a match starts that isn't a repeat.
fn find_in_text(
  whole: Discussion,
  post: Size,
  wanted: Phrase,
  edit firsts: Firsts,
) -> List<Result> {
  source = whole.bodies[post]
  var found = List<Result>(), listed_to = 0, repeated: Span? = none
  for block in folds.blocks(whole.repeats[post]) {
    // Most of a long thread is in folds, where only a match that runs on past the end can be new.
    Span { start, end } = source.words_in(block.paragraphs)
    for first in (if block.is_fold { max(start, end - wanted.keys.size + 1) } else { start })..end {
      if first < listed_to or not wanted.is_at(source.text, source.words, first) { continue }

      words = Span { start: first, end: first + wanted.keys.size }
      sentences = source.whole_sentences(words)
      if repeated == sentences { continue }

      paragraphs = source.paragraphs_with(words)
      if not paragraphs[0].is_own_remark()
          and is_said_earlier(whole, Passage { post, words: sentences }, edit firsts) {
        repeated = sentences
        continue
      }

      listed_to = source.sentences[source.sentence_at(first)].end
      found.push(Result {
        post,
        words,
        bytes: wanted.bytes_at(source.text, source.words, first),
        is_quoted: paragraphs.any(paragraph => paragraph.is_quoted()),
        is_dimmed: is_dimmed(paragraphs[0]),
      })
    }
  }

  found
}

fn is_dimmed(paragraph: Paragraph) -> Bool {
  not paragraph.is_own_remark() and not paragraph.is_quoted()
}

// Where some sentences first stand in the thread. Altered quotations have the same ones again and
// again, and it's slow to look up those that have no rare word.
type Firsts = Map<Text, Position>

// Whether these words are word for word in an earlier post.
fn is_said_earlier(whole: Discussion, quote: Passage, edit firsts: Firsts) -> Bool {
  first = firsts.get_or_insert_by(spelled_out(whole.bodies[quote.post], quote.words), () => {
    start = Position { post: 0, word: 0 }
    (whole.index.search(whole.bodies, quote, start, quote.post - 1, _ => true) else quote).start()
  })

  match_at(whole.bodies, quote, first) is not none
}

fn spelled_out(source: Body, words: Span) -> Text {
  var text = ""
  for at in words.start..words.end {
    text.add(source.word(at))
    text.push(' ')
  }

  text
}
