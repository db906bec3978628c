// Says what may be folded, what has to be, and where a fold leads. Only claims use this module.
import ./body { Body, has_same_paragraphs, has_same_quotations, has_same_text }
import ./concordance { Passage, Position, has_same_words, is_word_for_word }
import ./findings { Finding }
import ./quotes { Citation }

// What each of a post's paragraphs repeats, for these rules. A vote has to keep them too.
pub spec fn foldable(findings: [Finding?]) -> [Citation?] {
  findings.map(finding => {
    if finding is some(Finding { citation, kind: :repeat | :vote }) { some(citation) } else { none }
  })
}

// Whether a post keeps the rules of folding. `repeats` has an item for each of its paragraphs.
pub spec fn is_folded_right(
  bodies: [Body],
  post: Size,
  parent: Size?,
  repeats: [Citation?],
) -> Bool {
  opaque
  post < bodies.size
    and repeats.size == bodies[post].paragraphs.size
    and every at, found in repeats {
      if found is some(repeat) {
        may_fold(bodies, post, parent, repeats[..at], repeat)
          and is_first_said(bodies, post, repeat.origin)
      } else {
        not must_fold(bodies, post, repeats[..at])
      }
    }
}

// Nothing is folded unless it's word for word both what was copied and what its link leads to. And
// a line that has no quote mark is only folded in a copied message, about where the copy had got
// to. `above` is what the paragraphs above this one repeat.
pub spec fn may_fold(
  bodies: [Body],
  post: Size,
  parent: Size?,
  above: [Citation?],
  repeat: Citation,
) -> Bool {
  paragraph = bodies.get(post)?.paragraphs.get(above.size) else return false
  quote = Passage { post, words: paragraph.words }
  is_word_for_word(bodies, quote, repeat.source)
    and is_word_for_word(bodies, quote, repeat.origin)
    and (paragraph.depth > 0
      or (paragraph.is_below_header and is_in_place(bodies, post, parent, above, repeat.source)))
}

// A quoted paragraph of four words or more has to be folded if any earlier message has them. Right
// below another fold, they also have to start a sentence there.
pub spec fn must_fold(bodies: [Body], post: Size, above: [Citation?]) -> Bool {
  opaque
  paragraph = bodies.get(post)?.paragraphs.get(above.size) else return false
  paragraph.depth > 0
    and can_find(bodies, Passage { post, words: paragraph.words }, above.last() is some(some(_)))
}

pub spec fn can_find(bodies: [Body], quote: Passage, follows_fold: Bool) -> Bool {
  is_long_enough_to_find(quote)
    and any earlier: Passage { is_findable(bodies, quote, earlier, follows_fold) }
}

pub spec fn is_findable(
  bodies: [Body],
  quote: Passage,
  earlier: Passage,
  follows_fold: Bool,
) -> Bool {
  original = bodies.get(earlier.post) else return false
  is_word_for_word(bodies, quote, earlier)
    and (not follows_fold or original.starts_sentence(earlier.words.start))
}

pub spec fn is_long_enough_to_find(passage: Passage) -> Bool {
  passage.words.end - passage.words.start >= 4
}

// A fold of four words or more only leads to another quotation if no message before that has them.
pub spec fn is_first_said(bodies: [Body], post: Size, origin: Passage) -> Bool {
  opaque
  origin.post < post
    and not (starts_in_quotation(bodies, origin) and can_find(bodies, origin, false))
}

pub spec fn starts_in_quotation(bodies: [Body], passage: Passage) -> Bool {
  quoting = bodies.get(passage.post) else return false
  any paragraph in quoting.paragraphs {
    paragraph.words.has(passage.words.start) and paragraph.is_quoted()
  }
}

// Whether `source` is what a copy would have in the next paragraph: it goes on from the last fold,
// or there's been a header since then and it starts a message. What stands in for a missing message
// may be only part of it, so a long paragraph may start that without a header.
pub spec fn is_in_place(
  bodies: [Body],
  post: Size,
  parent: Size?,
  above: [Citation?],
  source: Passage,
) -> Bool {
  opaque
  copying = bodies.get(post) else return false
  paragraph = copying.paragraphs.get(above.size) else return false
  last_fold = last_repeat(above)
  unfolded_from = copying.paragraphs.get(last_fold)?.words.end else 0
  unfolded = paragraph.words.start - unfolded_from

  goes_on = any place: Position {
    had_got_to(bodies, post, above, place)
      and is_near(bodies, source, place.post, place.word, unfolded)
  }

  follows_header = has_header_in(copying, unfolded_from, paragraph.words.start)
  starts_message = follows_header
    and (source.post == parent or is_long(source))
    and is_near(bodies, source, source.post, 0, unfolded)
  goes_on
    or starts_message
    or ((follows_header or is_long(source)) and starts_stand_in(bodies, source, unfolded))
}

pub spec fn starts_stand_in(bodies: [Body], source: Passage, unfolded: Int) -> Bool {
  original = bodies.get(source.post) else return false
  any stand_in in original.stand_ins {
    is_near(bodies, source, source.post, stand_in.words.start, unfolded)
  }
}

// The index of the last repeat, or -1.
pub spec fn last_repeat(repeats: [Citation?]) -> Int {
  claim -1 <= result < repeats.size

  last = repeats.last() else return -1
  if last is none { last_repeat(repeats[..repeats.size - 1]) } else { repeats.size - 1 }
}

// Whether the last fold ends at `place`, or else a piece that was wrapped off it does.
pub spec fn had_got_to(bodies: [Body], post: Size, above: [Citation?], place: Position) -> Bool {
  last_fold = last_repeat(above)
  some(some(fold)) = above.get(last_fold) else return false
  ends_at(fold.source, place)
    or (last_fold + 1 < above.size and any piece: Passage {
      is_piece(bodies, post, last_fold + 1, fold, piece) and ends_at(piece, place)
    })
}

// Whether a paragraph starts with the words of `piece`, which are the next ones after those that
// the quotation directly above it has.
pub spec fn is_piece(
  bodies: [Body],
  post: Size,
  index: Int,
  above: Citation,
  piece: Passage,
) -> Bool {
  paragraphs = bodies.get(post)?.paragraphs else return false
  (some(quotation), some(paragraph)) =
    (paragraphs.get(index - 1), paragraphs.get(index)) else return false
  quotation.depth > 0
    and not paragraph.follows_blank
    and (ends_at(above.source, piece.start()) or ends_at(above.origin, piece.start()))
    and has_same_words(bodies, post, paragraph.words.start, piece)
}

spec fn ends_at(passage: Passage, place: Position) -> Bool {
  passage.post == place.post and passage.words.end == place.word
}

pub spec fn has_header_in(copying: Body, from_word: Int, to_word: Int) -> Bool {
  any line in copying.lines {
    line.role is :header and from_word <= line.words.start < to_word
  }
}

pub spec fn is_long(source: Passage) -> Bool { source.words.end - source.words.start >= 8 }

// A short passage has to start at this very word, and end where a line does. A long one may skip
// two words for each that has been left unfolded.
pub spec fn is_near(bodies: [Body], source: Passage, post: Int, word: Int, unfolded: Int) -> Bool {
  skipped = source.words.start - word
  original = bodies.get(source.post) else return false
  source.post == post
    and if is_long(source) {
      0 <= skipped <= 2 * unfolded
    } else {
      skipped == 0 and any line in original.lines { line.words.end == source.words.end }
    }
}

// The rules don't depend on the post's own roles, on which of an earlier sender's words are
// remarks, or on how later posts are split.
pub proof fn is_still_folded_right(
  before: [Body],
  after: [Body],
  post: Size,
  parent: Size?,
  repeats: [Citation?],
) {
  require is_folded_right(before, post, parent, repeats), after.size == before.size
  require every at, each in after { has_same_text(each, before[at]) }
  require post < after.size, has_same_paragraphs(after[post], before[post])
  require every at in 0..post { has_same_quotations(after[at], before[at]) }
  claim is_folded_right(after, post, parent, repeats)

  prove every quote: Passage {
    every follows_fold: Bool {
      if quote.post <= post and can_find(after, quote, follows_fold) {
        can_find(before, quote, follows_fold)
      }
    }
  }

  prove every at, found in repeats {
    if found is some(repeat) {
      is_first_said(after, post, repeat.origin)
    } else {
      not must_fold(after, post, repeats[..at])
    }
  }

  prove every at, found in repeats {
    if found is some(repeat) { may_fold(after, post, parent, repeats[..at], repeat) }
  } by {
    if found is some(repeat) and before[post].paragraphs[at].depth == 0 {
      still_in_place(before, after, post, parent, repeats[..at], repeat.source)
    }
  }
}

proof fn still_in_place(
  before: [Body],
  after: [Body],
  post: Size,
  parent: Size?,
  above: [Citation?],
  source: Passage,
) {
  require is_in_place(before, post, parent, above, source), after.size == before.size
  require every at, each in after { has_same_text(each, before[at]) }
  require post < after.size, has_same_paragraphs(after[post], before[post])
  require source.post < after.size, after[source.post].stand_ins == before[source.post].stand_ins
  claim is_in_place(after, post, parent, above, source)

  prove every place: Position {
    if had_got_to(before, post, above, place) { had_got_to(after, post, above, place) }
  }
}
