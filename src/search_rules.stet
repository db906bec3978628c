// Says what a search has to find, and whose words it may call them. Only claims use this module.
import ./authorship { is_marked }
import ./body { Body, Span }
import ./concordance { Passage, is_word_for_word, spelling }
import ./discussion { Discussion }
import ./fold_rules { foldable, is_folded_right }
import ./phrase { Phrase }
import ./quotes { Citation }
import ./search { Result }

// Whether the phrase starts in this word of a post.
pub spec fn has_phrase(bodies: [Body], wanted: Phrase, post: Int, first: Int) -> Bool {
  every offset in 0..wanted.keys.size {
    spelling(bodies, post, first + offset)?.utf8() is some(word) and wanted.fits(offset, word)
  }
}

// Whether one of the results starts in the sentence that has this word.
pub spec fn is_listed(results: [Result], bodies: [Body], post: Int, word: Int) -> Bool {
  source = bodies.get(post) else return false
  any found in results {
    found.post == post
      and found.place is :text(words)
      and any sentence in source.sentences { sentence.has(words.start) and sentence.has(word) }
  }
}

pub spec fn is_sentence_edge(source: Body, word: Int) -> Bool {
  word == 0 or any sentence in source.sentences { sentence.end == word }
}

// Whether a passage is whole sentences that are word for word in an earlier post.
pub spec fn are_old_sentences(bodies: [Body], quote: Passage) -> Bool {
  opaque
  source = bodies.get(quote.post) else return false
  is_sentence_edge(source, quote.words.start)
    and is_sentence_edge(source, quote.words.end)
    and any earlier: Passage { is_word_for_word(bodies, quote, earlier) }
}

// Whether a match of `size` words starts in quoted or dimmed text, and is all in such a passage.
pub spec fn is_repeat(bodies: [Body], post: Int, first: Int, size: Int) -> Bool {
  opaque
  source = bodies.get(post) else return false
  not source.is_own_word(first) and any quote: Passage {
    quote.post == post
      and quote.words.start <= first
      and first + size <= quote.words.end
      and are_old_sentences(bodies, quote)
  }
}

// Whether a match that starts in this word is listed, if there's one that has to be. `only_own` is
// for a search with from:.
pub spec fn is_covered(
  results: [Result],
  bodies: [Body],
  wanted: Phrase,
  only_own: Bool,
  post: Int,
  first: Int,
) -> Bool {
  source = bodies.get(post) else return true
  size = wanted.keys.size
  not has_phrase(bodies, wanted, post, first)
    or is_listed(results, bodies, post, first)
    or is_repeat(bodies, post, first, size)
    or (only_own and any word in first..first + size { not source.is_own_word(word) })
}

pub spec fn is_quoted_word(source: Body, word: Int) -> Bool {
  any paragraph in source.paragraphs { paragraph.words.has(word) and paragraph.is_quoted() }
}

// Whether a result in a post's text has the phrase, and is marked as quoted if any of that is. With
// `only_own`, it all has to be the sender's own remarks.
pub spec fn is_true(found: Result, bodies: [Body], wanted: Phrase, only_own: Bool) -> Bool {
  opaque
  :text(words) = found.place else return true
  source = bodies.get(found.post) else return false
  has_phrase(bodies, wanted, found.post, words.start)
    and words.end == words.start + wanted.keys.size
    and found.is_quoted == (any word in words.start..words.end { is_quoted_word(source, word) })
    and (not only_own or every word in words.start..words.end { source.is_own_word(word) })
}

// Whether these paragraphs are all repeats, and each goes on from the one above it.
pub spec fn is_fold(repeats: [Citation?], paragraphs: Span) -> Bool {
  paragraphs.start < paragraphs.end <= repeats.size
    and repeats[paragraphs.start] is not none
    and every at in paragraphs.start + 1..paragraphs.end {
      repeats[at - 1] is some(above)
        and repeats[at] is some(below)
        and above.source.post == below.source.post
        and above.source.words.end == below.source.words.start
    }
}

pub proof fn a_fold_has_only_repeats(whole: Discussion, post: Size, paragraphs: Span, size: Int) {
  require post < whole.bodies.size
    and is_fold(foldable(whole.findings[post]), paragraphs)
    and size > 0
  require whole.findings[post].size == whole.bodies[post].paragraphs.size
  claim every first in 0..whole.bodies[post].paragraphs[paragraphs.end - 1].words.end - size + 1 {
    first < whole.bodies[post].paragraphs[paragraphs.start].words.start
      or is_repeat(whole.bodies, post, first, size)
  }

  source = whole.bodies[post]
  all = source.paragraphs
  body.tiles_are_in_order(all.map(each => each.words), source.words.size)
  a_fold_is_word_for_word(whole.bodies, post, foldable(whole.findings[post]), paragraphs)
  words = Span { start: all[paragraphs.start].words.start, end: all[paragraphs.end - 1].words.end }
  prove is_sentence_edge(source, words.start)
  prove are_old_sentences(whole.bodies, Passage { post, words })
  prove every at in paragraphs.start..paragraphs.end { all[at].is_quoted() }
}

proof fn a_fold_is_word_for_word(
  bodies: [Body],
  post: Size,
  repeats: [Citation?],
  paragraphs: Span,
) {
  require post < bodies.size and is_fold(repeats, paragraphs)
  require repeats.size == bodies[post].paragraphs.size
  require every at, each in repeats {
    each is not some(repeat)
      or is_word_for_word(
        bodies,
        Passage { post, words: bodies[post].paragraphs[at].words },
        repeat.source,
      )
  }

  claim repeats[paragraphs.start] is some(first)
    and repeats[paragraphs.end - 1] is some(last)
    and first.source.post == last.source.post
    and first.source.words.start <= last.source.words.end
    and bodies[post].paragraphs[paragraphs.start].words.start
      <= bodies[post].paragraphs[paragraphs.end - 1].words.end
    and is_word_for_word(
      bodies,
      Passage {
        post,
        words: Span {
          start: bodies[post].paragraphs[paragraphs.start].words.start,
          end: bodies[post].paragraphs[paragraphs.end - 1].words.end,
        },
      },
      Passage {
        post: first.source.post,
        words: Span { start: first.source.words.start, end: last.source.words.end },
      },
    )
  decreases paragraphs.end

  if paragraphs.start + 1 < paragraphs.end {
    a_fold_is_word_for_word(bodies, post, repeats, Span { ..paragraphs, end: paragraphs.end - 1 })
  }
}
