// Finds what to fold in a message that was copied below a header, without quote marks. copy_gaps
// reads the rest of it.
//
// Answers typed there look just like the copied text, so matching some earlier message isn't
// enough. A paragraph has to match about where the copy had got to.
import ./body { Body, Paragraph, Span, StandIn }
import ./concordance {
  Concordance, Passage, Position, is_word_for_word, match_at, max_telling_count,
}
import ./context { Context }
import ./fold_rules { is_long, is_near, starts_stand_in }

// It takes a paragraph of this many words to find the place again after a difference.
pub const min_words_to_resume = 8

// How far the copying has got.
pub data Progress {
  // The end of what the last repeat copied.
  resume: Position? = none,
  // Where that text ends, if it's only an excerpt of a missing message.
  excerpt_end: Size? = none,
  // How many words have matched nothing since then, or since the last header.
  unmatched: Int = 0,
  // Whether a header has come since then, so that a copy of any message may start.
  follows_header: Bool = false,
  // How many words those headers have. They may be altered copies too.
  header_words: Int = 0,
  // Whether the copy has quote marks after all, so that the lines without them are the sender's.
  adds_marks: Bool = false,
}

pub fn Progress.after_repeat(
  self,
  bodies: [Body],
  paragraph: Paragraph,
  source: Passage,
  parent: Size?,
) -> Progress {
  // The copy is never past the end of what's left for it to go on with.
  claim if result.excerpt_end is some(end) { result.resume is some(resume) and resume.word <= end }

  copied = bodies[source.post]
  has_new_mark = paragraph.depth > copied.depth_at(source.words.start)
    and not copied.is_typed_mark(source.words.start - 1)
  end = if paragraph.depth == 0 { excerpt_end(bodies, source.start(), parent) } else { none }
  Progress {
    resume: source.end(),
    // A copy that has run on into the quoter's own words is of the quoter's message.
    excerpt_end: if ends_by(source, end) { end } else { none },
    adds_marks: @adds_marks or (paragraph.is_below_header and has_new_mark),
  }
}

pub fn Progress.after_mismatch(self, paragraph: Paragraph) -> Progress {
  if paragraph.role is :header {
    header_words = @header_words + paragraph.words.size()
    return Progress { ..self, unmatched: 0, follows_header: true, header_words }
  }

  Progress {
    ..self,
    unmatched: @unmatched + paragraph.words.size(),
    adds_marks: @adds_marks or (@follows_header and @unmatched == 0 and paragraph.depth > 0),
  }
}

// Returns the quotation or copy of a missing message that this word is in. A copy of the parent
// takes that in with the rest, so there it's no message of its own.
pub fn stand_in_at(bodies: [Body], place: Position, parent: Size?) -> StandIn? {
  if place.post == parent { none } else { bodies[place.post].stand_in_at(place.word) }
}

// Returns where the quotation with marks ends that this word is in, if it's of a missing message.
// The quoter's own words come next, and a copy of the missing one doesn't go on into those.
pub fn excerpt_end(bodies: [Body], place: Position, parent: Size?) -> Size? {
  stand_in = try stand_in_at(bodies, place, parent)
  if stand_in.is_copy { none } else { stand_in.words.end }
}

fn ends_by(found: Passage, end: Size?) -> Bool { end is not some(word) or found.words.end <= word }

// Returns what a paragraph of a copy repeats, if that's about where the copy had got to.
pub fn find_source(
  bodies: [Body],
  context: Context,
  quote: Passage,
  progress: Progress,
) -> Passage? {
  proved require progress.unmatched >= 0 and progress.header_words >= 0
  claim if result is some(found) { is_word_for_word(bodies, quote, found) }
  claim if result is some(found) {
    unfolded = progress.header_words + progress.unmatched
    (progress.resume is some(resume) and is_near(bodies, found, resume.post, resume.word, unfolded))
      or (progress.follows_header
        and (found.post == context.parent() or is_long(found))
        and is_near(bodies, found, found.post, 0, unfolded))
      or ((progress.follows_header or is_long(found)) and starts_stand_in(bodies, found, unfolded))
  }

  Context { index, quoter, .. } = context
  if progress.adds_marks { return none }
  if progress.resume is some(resume) {
    unmatched = progress.header_words + progress.unmatched
    if find_near(bodies, index, quote, resume, unmatched) is some(found) {
      if ends_by(found, progress.excerpt_end) { return found }
    }
  }

  if progress.follows_header and quoter is some(post) {
    for stand_in in bodies[post].stand_ins {
      start = Position { post, word: stand_in.words.start }
      found = find_near(bodies, index, quote, start, progress.unmatched) else continue
      if ends_by(found, stand_in.words.end) { return found }
    }
  }

  if progress.follows_header and context.parent() is some(post) {
    start = Position { post, word: 0 }
    if find_near(bodies, index, quote, start, progress.unmatched) is some(found) { return found }
  }

  if quote.words.size() < min_words_to_resume { return none }
  if not progress.follows_header and progress.excerpt_end is none { return none }
  index.search(bodies, quote, Position { post: 0, word: 0 }, quote.post - 1, found => {
    starts_message(bodies, quote, found, progress)
  })
}

// Whether `found` is near the start of a message, or of what stands in for one. Below an excerpt of
// a missing message, the copy may go on with another.
fn starts_message(bodies: [Body], quote: Passage, found: Passage, progress: Progress) -> Bool {
  original = bodies[found.post]
  var from = 0
  if original.stand_in_at(found.words.start) is some(stand_in) {
    is_behind = progress.resume is some(resume)
      and resume.post == found.post
      and found.words.start < resume.word
    if is_behind and not progress.follows_header { return false }
    if not ends_by(found, stand_in.words.end) { return false }
    from = stand_in.words.start
  } else if not progress.follows_header {
    return false
  }

  may_skip_to(original, from, found, progress.unmatched)
    and not is_out_of_turn(bodies, quote, from, found)
}

fn find_near(
  bodies: [Body],
  index: Concordance,
  quote: Passage,
  expected: Position,
  unmatched: Int,
) -> Passage? {
  proved require unmatched >= 0
  claim if result is some(found) {
    is_word_for_word(bodies, quote, found)
      and is_near(bodies, found, expected.post, expected.word, unmatched)
  }

  source = bodies[expected.post]
  can_resume = quote.words.size() >= min_words_to_resume
  if match_at(bodies, quote, expected) is some(found) {
    // An answer such as "Yes." may happen to be how the next copied line starts.
    if can_resume { return found }
    if source.ends_line(found.words.end)
        and not may_have_skipped(bodies, index, quote, expected, unmatched) {
      return found
    }
  }

  if not can_resume { return none }
  index.search(bodies, quote, expected, expected.post, found => {
    may_skip_to(source, expected.word, found, unmatched)
      and not is_out_of_turn(bodies, quote, expected.word, found)
  })
}

// Whether one of the unmatched paragraphs above `quote` is from further on, and has `quote` below
// it there too. So the choice under a poll's second question isn't taken for one of the first's.
fn may_have_skipped(
  bodies: [Body],
  index: Concordance,
  quote: Passage,
  expected: Position,
  unmatched: Int,
) -> Bool {
  copying = bodies[quote.post]
  first = copying.paragraph_at(quote.words.start - unmatched)
  for paragraph in reverse copying.paragraphs[first..copying.paragraph_at(quote.words.start)] {
    above = Passage { ..quote, words: paragraph.words }
    if not has_telling_word(bodies, index, above, expected) { continue }

    further_on = find_lines(bodies, index, above, expected) else continue
    if is_out_of_turn(bodies, above, expected.word, further_on) { continue }
    if find_lines(bodies, index, quote, further_on.end()) is not none { return true }
  }

  false
}

// A line of a log has none, and looking for it would mean trying every other line.
fn has_telling_word(bodies: [Body], index: Concordance, quote: Passage, from: Position) -> Bool {
  for word in quote.words.start..quote.words.end {
    places = index.between(bodies[quote.post].word(word), from, from.post)
    if places.size <= max_telling_count { return true }
  }

  false
}

// Returns the next whole lines of one post that `quote` repeats.
fn find_lines(bodies: [Body], index: Concordance, quote: Passage, from: Position) -> Passage? {
  source = bodies[from.post]
  index.search(bodies, quote, from, from.post, found => {
    source.ends_line(found.words.start) and source.ends_line(found.words.end)
  })
}

// Text that matched nothing may be an altered copy of what's skipped, even of somewhat more.
fn may_skip_to(source: Body, from: Size, found: Passage, unmatched: Int) -> Bool {
  source.is_between_sentences(found.words.start) and found.words.start - from <= 2 * unmatched
}

// Whether the text that would be skipped comes further down in the same copy. Then the sender
// repeated `found` as an answer, ahead of its place.
fn is_out_of_turn(bodies: [Body], quote: Passage, from: Size, found: Passage) -> Bool {
  if found.words.start == from { return false }

  copying = bodies[quote.post]
  for paragraph in copying.paragraphs[copying.paragraph_at(quote.words.start) + 1..] {
    opening = Span { ..paragraph.words, end: paragraph.words.start + min_words_to_resume }
    if paragraph.role is :header or opening.end > copying.words.size { break }

    skipped = Position { post: found.post, word: from }
    if match_at(bodies, Passage { ..quote, words: opening }, skipped) is not none { return true }
  }

  false
}
