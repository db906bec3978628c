// Follows a message that was copied below an "Original Message" header, without quote marks.
//
// Answers typed there look just like the copied text, so matching some earlier message isn't
// enough. A paragraph has to match about where the copy had got to.
import ./body { Body, Paragraph, Span }
import ./concordance { Concordance, Passage, Position, is_word_for_word, match_at }
import ./fold_rules { is_long, is_near }

// It takes a paragraph of this many words to find the place again after a difference.
pub const min_words_to_resume = 8

// How far the copying has got.
pub data Progress {
  // The end of what the last repeat copied.
  resume: Position? = none,
  // How many words have matched nothing since then, or since the last header.
  unmatched: Int = 0,
  // Whether a header has come since then, so that a copy of any message may start.
  follows_header: Bool = false,
  // How many words those headers have. They may be altered copies too.
  header_words: Int = 0,
  // Whether the copy has quote marks after all, so that the lines without them are the sender's.
  adds_marks: Bool = false,
}

pub fn Progress.after_repeat(
  self,
  bodies: [Body],
  paragraph: Paragraph,
  source: Passage,
) -> Progress {
  has_new_mark = paragraph.depth > bodies[source.post].depth_at(source.words.start)
  Progress {
    resume: source.end(),
    adds_marks: @adds_marks or (paragraph.is_below_header and has_new_mark),
  }
}

pub fn Progress.after_mismatch(self, paragraph: Paragraph) -> Progress {
  if paragraph.role is :header {
    header_words = @header_words + paragraph.words.size()
    return Progress { ..self, unmatched: 0, follows_header: true, header_words }
  }

  Progress {
    ..self,
    unmatched: @unmatched + paragraph.words.size(),
    adds_marks: @adds_marks or (@follows_header and @unmatched == 0 and paragraph.depth > 0),
  }
}

pub fn find_source(
  bodies: [Body],
  index: Concordance,
  quote: Passage,
  parent: Size?,
  progress: Progress,
) -> Passage? {
  proved require progress.unmatched >= 0 and progress.header_words >= 0
  claim if result is some(found) { is_word_for_word(bodies, quote, found) }
  claim if result is some(found) {
    unfolded = progress.header_words + progress.unmatched
    (progress.resume is some(resume) and is_near(bodies, found, resume.post, resume.word, unfolded))
      or (progress.follows_header
        and (found.post == parent or is_long(found))
        and is_near(bodies, found, found.post, 0, unfolded))
  }

  if progress.adds_marks { return none }
  if progress.resume is some(resume) {
    unmatched = progress.header_words + progress.unmatched
    if find_near(bodies, index, quote, resume, unmatched) is some(found) { return found }
  }

  if not progress.follows_header { return none }
  if parent is some(post) {
    start = Position { post, word: 0 }
    if find_near(bodies, index, quote, start, progress.unmatched) is some(found) { return found }
  }

  if quote.words.size() < min_words_to_resume { return none }
  index.search(bodies, quote, Position { post: 0, word: 0 }, quote.post - 1, found => {
    may_skip_to(bodies[found.post], 0, found, progress.unmatched)
      and not is_out_of_turn(bodies, quote, 0, found)
  })
}

fn find_near(
  bodies: [Body],
  index: Concordance,
  quote: Passage,
  expected: Position,
  unmatched: Int,
) -> Passage? {
  proved require unmatched >= 0
  claim if result is some(found) {
    is_word_for_word(bodies, quote, found)
      and is_near(bodies, found, expected.post, expected.word, unmatched)
  }

  source = bodies[expected.post]
  can_resume = quote.words.size() >= min_words_to_resume
  if match_at(bodies, quote, expected) is some(found) {
    // An answer such as "Yes." may happen to be how the next copied line starts.
    if can_resume or source.ends_line(found.words.end) { return found }
  }

  if not can_resume { return none }
  index.search(bodies, quote, expected, expected.post, found => {
    may_skip_to(source, expected.word, found, unmatched)
      and not is_out_of_turn(bodies, quote, expected.word, found)
  })
}

// Text that matched nothing may be an altered copy of what's skipped, even of somewhat more.
fn may_skip_to(source: Body, from: Size, found: Passage, unmatched: Int) -> Bool {
  source.is_between_sentences(found.words.start) and found.words.start - from <= 2 * unmatched
}

// Whether the text that would be skipped comes further down in the same copy. Then the sender
// repeated `found` as an answer, ahead of its place.
fn is_out_of_turn(bodies: [Body], quote: Passage, from: Size, found: Passage) -> Bool {
  if found.words.start == from { return false }

  copying = bodies[quote.post]
  for paragraph in copying.paragraphs[copying.paragraph_at(quote.words.start) + 1..] {
    opening = Span { ..paragraph.words, end: paragraph.words.start + min_words_to_resume }
    if paragraph.role is :header or opening.end > copying.words.size { break }

    skipped = Position { post: found.post, word: from }
    if match_at(bodies, Passage { ..quote, words: opening }, skipped) is not none { return true }
  }

  false
}
