// Recognizes the end of a quoted line that a mail program has pushed onto a line with no mark.
//
// The sender might have typed those words, so they're never folded on the strength of this.
import ./body { Body, Paragraph, Span }
import ./concordance { Passage, Position, has_same_words, match_at }
import ./findings { Finding }
import ./fold_rules { is_piece }
import ./quotes { Citation }

// Returns what the first lines of a paragraph quote, if they were wrapped off the one before it.
// `above` is what that one quotes.
pub fn find_piece(bodies: [Body], post: Size, index: Size, above: Citation) -> Citation? {
  claim if result is some(piece) { is_piece(bodies, post, index, above, piece.source) }

  paragraph = bodies[post].paragraphs[index]
  if paragraph.follows_blank or not paragraph.is_own_remark() { return none }
  if bodies[post].paragraphs[index - 1].depth == 0 { return none }

  origin = try (next_words(bodies, post, paragraph, above.origin.end())
    else next_words(bodies, post, paragraph, above.source.end()))

  start = paragraph.words.start
  piece = Passage { post, words: Span { start, end: start + origin.words.size() } }
  Citation { source: match_at(bodies, piece, above.source.end()) else origin, origin }
}

// Returns the words from `start` that a paragraph's first lines repeat, for as long as each of
// those lines starts in the middle of a sentence.
fn next_words(bodies: [Body], post: Size, paragraph: Paragraph, start: Position) -> Passage? {
  proved require post < bodies.size and bodies[post].paragraphs.has(paragraph)
  claim if result is some(found) {
    found.start() == start and has_same_words(bodies, post, paragraph.words.start, found)
  }

  var end = start.word
  lines = bodies[post].lines[paragraph.lines.start..paragraph.lines.end]
  for at, line in lines {
    invariant end - start.word
      == if at == 0 { 0 } else { lines[at - 1].words.end - paragraph.words.start }
    invariant end == start.word
      or (start.word < end and has_same_words(bodies, post, paragraph.words.start, Passage {
        post: start.post,
        words: Span { start: start.word, end },
      }))

    if bodies[start.post].is_between_sentences(end) { break }
    next = Position { ..start, word: end }
    end = (match_at(bodies, Passage { post, words: line.words }, next) else break).words.end
  }

  if end == start.word { return none }
  Passage { post: start.post, words: Span { start: start.word, end } }
}

// Returns the first line of each answer that's directly under a wrapped piece.
pub fn answer_lines(bodies: [Body], post: Size, findings: [Finding?]) -> List<Size> {
  source = bodies[post]
  var lines = List<Size>()
  for index in 1..findings.size {
    above = findings[index - 1]?.citation else continue
    piece = find_piece(bodies, post, index, above) else continue
    words = source.paragraphs[index].words
    if findings[index] is none {
      lines.push(source.line_at(words.start + piece.origin.words.size()))
    }
  }

  lines
}
