// Finds what a row of the document shows of a search's match.
import ./body { Body, Span }
import ./discussion { Discussion }
import ./page { Row }
import ./search { Result }

const blanks = ascii_set(" ")

// Returns the bytes of the row's text that are in the match, if any.
pub fn match_on(row: Row, whole: Discussion, found: Result) -> Span? {
  claim result is none or (row.post == found.post and row.kind is not :blank)

  if row.post != found.post { return none }

  match found.place {
    :text(_) if row.has_text() => match_among_words(row, whole.bodies[row.post], found.bytes)
    :notice(notice) if row.kind is :notice and row.notice == notice =>
      overlap(found.bytes, row.skipped, 0, row.text.size)
    else => none
  }
}

// A row has its words with only spaces between them. Of a long word, it may have just a piece.
fn match_among_words(row: Row, source: Body, matched: Span) -> Span? {
  var found: Span? = none, at = 0
  for index, word in source.words[row.words.start..row.words.end] {
    start = word.start + if index == 0 { row.skipped } else { 0 }
    at = row.text.bytes.skip(at, blanks)
    size = min(word.end - start, row.text.size - at)
    if overlap(matched, start, at, size) is some(part) {
      found = Span { ..part, start: found?.start else part.start }
    }

    at += size
  }

  found
}

// Returns where a row has the matched ones of `size` bytes, which it has moved from `from` to `to`.
fn overlap(matched: Span, from: Size, to: Size, size: Size) -> Span? {
  (start, end) = (max(matched.start - from, 0), min(matched.end - from, size))
  if start < end { Span { start: to + start, end: to + end } } else { none }
}
