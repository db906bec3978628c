// What the other claims add up to, for someone who only sees the messages and the page.
import ./body {
  Body, Line, has_header_by, has_real_headers, is_line_of, leads_into_text, starts_header,
}
import ./concordance { Passage, Position, is_word_for_word, spelling }
import ./fold_rules { foldable }
import ./header_rules { is_copy_header }
import ./line_rules { has_quote_mark, mark_count }
import ./phrase { Phrase }
import ./reader { Reader }
import ./page { Row }
import ./row_rules { has_word, hides_only_repeats, hides_sign_off, shows_text }
import ./search { Result }
import ./search_rules { has_phrase, is_covered, is_listed, is_quoted_word, is_repeat }
import ./sign_off_rules { is_said_again, opens_reply }

// Whether a word is shown as text, and not just in a fold.
pub spec fn is_shown(current: Reader, post: Int, word: Int) -> Bool {
  any row in current.rows { row.post == post and shows_text(row) and row.words.has(word) }
}

// The full text shows every word.
pub proof fn full_text_hides_nothing(current: Reader) {
  require current.layout.zoom is :full_text
  claim every post, source in current.discussion.bodies {
    every word in 0..source.words.size { is_shown(current, post, word) }
  }
}

// Whether a header starts at this line, or it's a "wrote:" line that has been taken for one.
pub spec fn starts_copy(lines: [Line], text: [u8], index: Int) -> Bool {
  line = lines.get(index) else return false
  starts_header(line, text) or (line.role is :header and leads_into_text(lines, text, index))
}

// Whether a line of the text has no quote mark, and no header starts there or above it.
pub spec fn is_typed_line(text: [u8], lines: [Line], number: Int) -> Bool {
  bytes = lines.get(number)?.bytes else return false
  bytes.end <= text.size
    and not has_quote_mark(text[bytes.start..bytes.end])
    and every above in 0..number + 1 { not starts_copy(lines, text, above) }
}

// A line that has a blank one below it only starts a header if it's one of the known titles. So the
// lines below "--- Summary ---" are still typed ones, and so are fields in separate paragraphs.
pub proof fn a_header_needs_its_fields_together(line: [u8], below: [u8]) {
  require below.size == 0 or below[0] == '\n', is_copy_header(line, below, 0)
  claim line.starts_with("Begin forwarded message:")
    or line.lower_ascii().contains("original message")
    or line.lower_ascii().contains("forwarded message")
}

// A quoted line keeps all of its marks below a line that ends in a closed address.
pub proof fn a_closed_address_takes_no_mark(source: Body, line: Line) {
  require source.lines.has(line), source.text.bytes.get(line.bytes.start - 2) == '>'
  claim source.text.bytes.slice(line.bytes.start, line.bytes.end) is some(written)
    and line.depth == mark_count(written)
}

// Whether a word is in a closed fold that has just a repeated sign-off.
pub spec fn is_signed_off(current: Reader, post: Int, word: Int) -> Bool {
  any row in current.rows {
    row.post == post
      and row.kind is :fold
      and row.words.has(word)
      and hides_sign_off(row, current.discussion)
  }
}

// Such a line is only hidden in a sign-off, whatever it says and whatever is quoted around it.
pub proof fn typed_lines_are_shown(current: Reader, post: Size, number: Size, word: Size) {
  require current.layout.zoom is not :outline
  require current.discussion.bodies.get(post) is some(source)
    and is_typed_line(source.text.bytes, source.lines, number)
    and source.lines[number].words.has(word)
  claim is_shown(current, post, word) or is_signed_off(current, post, word)

  source = current.discussion.bodies[post]
  body.tiles_are_in_order(source.lines.map(line => line.words), source.words.size)
  no_header_without_a_start(source.text.bytes, source.lines, number)
  prove is_line_of(source.lines[number], source.text.bytes, source.words)
    and source.lines[number].depth == 0
  prove every paragraph in source.paragraphs {
    if paragraph.words.has(word) {
      paragraph.lines.has(number) and paragraph.depth == 0 and not paragraph.is_below_header
    }
  }

  prove every at, paragraph in source.paragraphs {
    if paragraph.words.has(word) {
      foldable(current.discussion.findings[post]).get(at) is not some(some(_))
    }
  }

  // The word is on some row, and that's no fold of quotations.
  prove has_word(current.rows, post, word)
  prove every row in current.rows {
    not (row.post == post and row.words.has(word) and hides_only_repeats(row, current.discussion))
  }
}

// An answer that's typed between two quotations is never in a sign-off.
pub proof fn answers_are_no_sign_offs(
  current: Reader,
  post: Size,
  above: Int,
  word: Int,
  below: Int,
) {
  require current.discussion.bodies.get(post) is some(source)
    and is_quoted_word(source, above)
    and is_quoted_word(source, below)
  require above <= word <= below
  claim not is_signed_off(current, post, word)

  source = current.discussion.bodies[post]
  body.tiles_are_in_order(source.paragraphs.map(each => each.words), source.words.size)
}

// The first paragraph of a reply, and a greeting above it, stay the sender's remarks and are shown,
// however often they've been said before.
pub proof fn replies_are_no_sign_offs(current: Reader, post: Size, at: Size, word: Size) {
  require current.layout.zoom is not :outline
  require current.discussion.unsigned.get(post) is some(unsigned)
    and opens_reply(unsigned, at)
    and unsigned.paragraphs[at].words.has(word)
  claim current.discussion.bodies[post].is_own_word(word) and is_shown(current, post, word)

  source = current.discussion.bodies[post]
  body.tiles_are_in_order(source.paragraphs.map(each => each.words), source.words.size)
  prove source.paragraphs[at].is_own_remark() and source.paragraphs[at].words.has(word)
  prove foldable(current.discussion.findings[post]).get(at) is not some(some(_))

  // The word is on some row, and that's neither kind of fold.
  prove has_word(current.rows, post, word)
  prove every row in current.rows {
    not (row.post == post and row.words.has(word) and hides_only_repeats(row, current.discussion))
  }

  prove not is_signed_off(current, post, word)
}

// A closed fold that hides any word that isn't quoted has eight words or more. It leads to just the
// same words, in an earlier message of the same sender's.
pub proof fn a_sign_off_is_its_senders_repeat(current: Reader, row: Row, word: Int) {
  require current.rows.has(row), row.kind is :fold, row.words.has(word)
  require current.discussion.bodies.get(row.post) is some(source)
    and not is_quoted_word(source, word)
  claim row.link is some(origin)
    and is_said_again(
      current.discussion.thread.posts, current.discussion.bodies, row.post, row.words.start,
      row.words.end, origin,
    )

  prove not hides_only_repeats(row, current.discussion)
}

proof fn no_header_without_a_start(text: [u8], lines: [Line], last: Int) {
  require has_real_headers(lines, text), last < lines.size
  require every above in 0..last + 1 { not starts_copy(lines, text, above) }
  claim not has_header_by(lines, last)
  decreases last + 1

  if last >= 0 { no_header_without_a_start(text, lines, last - 1) }
}

// Whether the same `size` words stand at both places.
pub spec fn is_alike(bodies: [Body], here: Position, there: Position, size: Int) -> Bool {
  every offset in 0..size {
    spelling(bodies, here.post, here.word + offset)
      == spelling(bodies, there.post, there.word + offset)
  }
}

// Whether there's a result for a sentence in which the same words start as at `place`.
pub spec fn is_led_to(results: [Result], bodies: [Body], place: Position, size: Int) -> Bool {
  any listed: Position {
    is_listed(results, bodies, listed.post, listed.word) and is_alike(bodies, place, listed, size)
  }
}

spec fn is_copied(
  bodies: [Body],
  place: Position,
  size: Int,
  quote: Passage,
  earlier: Passage,
) -> Bool {
  quote.post == place.post
    and quote.words.start <= place.word
    and place.word + size <= quote.words.end
    and is_word_for_word(bodies, quote, earlier)
}

// Wherever a post's text has the phrase, a search lists a sentence in which those very words start.
// The second `require` is what `search.find_all` claims of its results.
pub proof fn a_search_never_misses(
  bodies: [Body],
  wanted: Phrase,
  results: [Result],
  place: Position,
) {
  require has_phrase(bodies, wanted, place.post, place.word)
  require every post, source in bodies {
    every first in 0..source.words.size { is_covered(results, bodies, wanted, false, post, first) }
  }

  claim is_led_to(results, bodies, place, wanted.keys.size)
  decreases place.post

  size = wanted.keys.size
  if not is_listed(results, bodies, place.post, place.word) {
    // Then it's a repeat, and the same holds for the earlier place that has its words.
    prove every quote: Passage {
      every earlier: Passage {
        if is_copied(bodies, place, size, quote, earlier) {
          is_led_to(results, bodies, place, size)
        }
      }
    } by {
      there = Position {
        post: earlier.post,
        word: earlier.words.start + place.word - quote.words.start,
      }

      a_search_never_misses(bodies, wanted, results, there)
    }
  }
}
