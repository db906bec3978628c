// Decides which quoted paragraphs only repeat an earlier message, and who first said them.
//
// A paragraph repeats as a whole or not at all. If its matching parts were folded one by one, a
// quotation that leaves out a "not" would disappear into two folds.
import ./body { Body }
import ./concordance { Concordance, Passage, Position, is_before, is_word_for_word, match_at }
import ./findings { Finding, if_foldable }
import ./fold_rules {
  can_find, foldable, had_got_to, has_header_in, is_findable, is_first_said, is_folded_right,
  is_long_enough_to_find, last_repeat, may_fold, must_fold, starts_in_quotation,
}
import ./context { Context }
import ./copy_folds { Progress }
import ./mark_rules { is_remark_in }
import ./places { Chooser, Request }
import ./wraps

// Fewer words than this could match by chance.
pub const min_telling_words = 4

// What a quoted paragraph refers to.
pub data Citation {
  // What the sender copied, which may have been a quotation itself.
  source: Passage,
  // Where those words were first said.
  origin: Passage,
}

// Returns a finding for each of a post's paragraphs that's a repeat, and none for the others.
pub fn find_repeats(bodies: [Body], context: Context) -> List<Finding?> {
  proved require context.index.covers(bodies)

  Tracer { bodies, context }.trace()
}

// Returns the remarks that a quotation is about. Those leave out signatures and the like, and the
// older quotations that were copied along with the remarks.
pub fn addressed_remarks(bodies: [Body], citations: [Citation]) -> List<Passage> {
  claim every remark in result {
    any citation in citations { is_remark_in(bodies, remark, citation.origin) }
  }

  // Nothing is left out of a single quotation.
  claim if citations is [Citation { origin, .. }] and bodies.get(origin.post) is some(original) {
    every word in origin.words.start..origin.words.end {
      if original.is_addressed(origin.words, word) {
        any remark in result { remark.words.has(word) }
      }
    }
  }

  // Each remark is paired with the post that the sender took it from.
  var remarks = List<(Passage, Size)>()
  for at, citation in citations {
    invariant every (remark, _) in remarks {
      any earlier in citations { is_remark_in(bodies, remark, earlier.origin) }
    }

    invariant if at > 0
        and citations is [Citation { origin, .. }]
        and bodies.get(origin.post) is some(original) {
      every word in origin.words.start..origin.words.end {
        if original.is_addressed(origin.words, word) {
          any pair in remarks { pair.0.words.has(word) }
        }
      }
    }

    origin = citation.origin
    remarks += bodies[origin.post].remarks_in(origin.words)
      .map(words => (Passage { post: origin.post, words }, citation.source.post))
  }

  // One quotation has only its sender's remarks, or only a missing message's.
  if citations.size == 1 { return remarks.map(((remark, _)) => remark) }

  latest = remarks
    .filter(((remark, _)) => not is_stand_in(bodies, remark))
    .map(((remark, _)) => remark.post)
    .max()

  remarks
    .filter(((remark, source)) => if is_stand_in(bodies, remark) {
      // A missing message is older than any post that it's been taken from.
      latest is not some(post) or post < source
    } else {
      remark.post == source or remark.post == latest
    })
    .map(((remark, _)) => remark)
}

// Whether a remark is from a missing message.
pub fn is_stand_in(bodies: [Body], remark: Passage) -> Bool {
  bodies[remark.post].is_quoted_at(remark.words.start)
}

// Traces the quotations of one post.
type Tracer { bodies: [Body], context: Context }
  claim @context.index.covers(@bodies)

fn Tracer.trace(self) -> List<Finding?> {
  claim is_folded_right(@bodies, @context.post, @context.parent(), foldable(result))

  (post, parent) = (@context.post, @context.parent())
  var repeats = List<Finding?>(), progress = Progress {}, chooser = Chooser()
  spec var cited: [Citation?] = []
  for at, paragraph in @bodies[post].paragraphs {
    invariant cited == foldable(repeats)
    invariant every found in repeats { found is none or findings.is_folded(found) }
    invariant repeats.size == at and is_progress(progress, @bodies, post, cited)
    invariant every index, found in cited {
      if found is some(repeat) {
        may_fold(@bodies, post, parent, cited[..index], repeat)
          and is_first_said(@bodies, post, repeat.origin)
      } else {
        not must_fold(@bodies, post, cited[..index])
      }
    }

    quote = Passage { post, words: paragraph.words }
    found = if paragraph.depth > 0 {
      @find_source(edit chooser, quote, progress.resume, repeats)
    } else if paragraph.is_below_header {
      copy_folds.find_source(@bodies, @context, quote, progress)
    } else {
      none
    }

    if found is some(source) {
      citation = Citation { source, origin: @find_origin(edit chooser, quote, source) }
      repeats.push(Finding { citation, kind: :repeat })
      spec cited = cited + [some(citation)]
      progress = progress.after_repeat(@bodies, paragraph, source, parent)
    } else {
      progress = progress.after_mismatch(paragraph)
      if repeats.last() is some(some(above)) {
        // The quotation goes on from the end of a wrapped piece, though that isn't folded.
        if wraps.find_piece(@bodies, post, at, above.citation) is some(piece) {
          progress = Progress { ..progress, resume: piece.source.end(), unmatched: 0 }
        }
      }

      repeats.push(none)
      spec cited = cited + [none]
    }
  }

  repeats
}

// Whether `progress` is true of a post whose first paragraphs have these repeats.
spec fn is_progress(progress: Progress, bodies: [Body], post: Size, repeats: [Citation?]) -> Bool {
  copying = bodies.get(post) else return false
  unfolded_from = copying.paragraphs.get(last_repeat(repeats))?.words.end else 0
  reached = copying.paragraphs.get(repeats.size - 1)?.words.end else 0
  progress.unmatched >= 0
    and progress.header_words >= 0
    and progress.header_words + progress.unmatched <= reached - unfolded_from
    and (not progress.follows_header or has_header_in(copying, unfolded_from, reached))
    and (progress.resume is not some(place) or had_got_to(bodies, post, repeats, place))
}

// `resume` is the end of what the post's last quotation copied. The next most likely goes on from
// there, or else is further on in the parent. `above` is what the paragraphs above it repeat.
fn Tracer.find_source(
  self,
  edit chooser: Chooser,
  quote: Passage,
  resume: Position?,
  above: [Finding?],
) -> Passage? {
  proved require quote.post == @context.post
  claim if result is some(found) { is_word_for_word(@bodies, quote, found) }
  claim if can_find(@bodies, quote, above.last() is some(some(_))) { result is not none }

  if resume is some(next) {
    word = if @bodies[next.post].is_typed_mark(next.word) { next.word + 1 } else { next.word }
    if match_at(@bodies, quote, Position { ..next, word }) is some(found) { return found }
  }

  follows_fold = above.last() is some(some(_))
  must_start_sentence = follows_fold and quote.words.size() >= min_telling_words
  if @context.quoter is some(post)
      and @search(quote, Position { post, word: 0 }, post, follows_fold) is some(first) {
    request = Request { quote, findings: above, first, is_stand_in: true, must_start_sentence }
    best = chooser.choose(@bodies, @context.index, request)
    source = if is_too_short(@bodies, best) { first } else { best }
    if @bodies[post].stand_in_at(source.words.start) is not none { return source }
  }

  if @search_parent(quote, resume, follows_fold) is some(first) {
    best = chooser.choose(@bodies, @context.index, Request {
      quote,
      findings: above,
      first,
      must_start_sentence,
    })

    return if is_too_short(@bodies, best) { none } else { best }
  }

  if quote.words.size() < min_telling_words { return none }
  @search(quote, Position { post: 0, word: 0 }, @context.post - 1, follows_fold)
}

fn Tracer.search_parent(self, quote: Passage, resume: Position?, follows_fold: Bool) -> Passage? {
  claim if result is some(found) { is_word_for_word(@bodies, quote, found) }

  parent = try @context.parent()
  if resume is some(next) and next.post == parent {
    if @search(quote, next, parent, follows_fold) is some(found) { return found }
  }

  @search(quote, Position { post: parent, word: 0 }, parent, follows_fold)
}

// A few words are only folded if they're whole sentences.
fn is_too_short(bodies: [Body], found: Passage) -> Bool {
  source = bodies[found.post]
  found.words.size() < min_telling_words
    and not (source.is_between_sentences(found.words.start)
      and source.is_between_sentences(found.words.end))
}

fn Tracer.search(
  self,
  quote: Passage,
  from: Position,
  last_post: Int,
  follows_fold: Bool,
) -> Passage? {
  claim if result is some(found) { is_word_for_word(@bodies, quote, found) }
  claim every earlier: Passage {
    if is_long_enough_to_find(quote)
        and is_findable(@bodies, quote, earlier, follows_fold)
        and not is_before(earlier.start(), from)
        and earlier.post <= last_post {
      result is not none
    }
  }

  @context.index.search(@bodies, quote, from, last_post, found => {
    // Two folds that met in the middle of a sentence would hide that words were cut from it.
    not is_too_short(@bodies, found)
      and (not follows_fold or @bodies[found.post].is_between_sentences(found.words.start))
  })
}

// Follows some quoted words back, for as long as they lead to another quotation.
fn Tracer.find_origin(self, edit chooser: Chooser, quote: Passage, source: Passage) -> Passage {
  proved require quote.post == @context.post and is_word_for_word(@bodies, quote, source)
  claim is_word_for_word(@bodies, quote, result) and is_first_said(@bodies, @context.post, result)

  var origin = source
  while @quoted_from(edit chooser, quote, origin) is some(earlier) { origin = earlier }

  origin
}

// Returns where `passage` got its words, if it only quoted them. They're the same as `quote`'s.
fn Tracer.quoted_from(self, edit chooser: Chooser, quote: Passage, passage: Passage) -> Passage? {
  proved require is_word_for_word(@bodies, quote, passage)
  claim if result is some(found) { is_word_for_word(@bodies, quote, found) }
  claim if starts_in_quotation(@bodies, passage) and can_find(@bodies, passage, false) {
    result is not none
  }

  index = @bodies[passage.post].paragraph_at(passage.words.start)
  paragraph = @bodies[passage.post].paragraphs[index]
  if if_foldable(@context.earlier[passage.post][index]) is some(repeat) {
    word = repeat.origin.words.start + passage.words.start - paragraph.words.start
    if match_at(@bodies, quote, Position { post: repeat.origin.post, word }) is some(found) {
      return found
    }
  }

  if not paragraph.is_quoted() or quote.words.size() < min_telling_words { return none }

  // That's a quotation that couldn't be traced as a whole, but this part of it may be.
  if @context.posts[passage.post].parent is some(parent) {
    start = Position { post: parent, word: 0 }
    if @search(quote, start, parent, false) is some(first) {
      request = Request { quote: passage, findings: @context.earlier[passage.post], first }
      return chooser.choose(@bodies, @context.index, request)
    }
  }

  @search(quote, Position { post: 0, word: 0 }, passage.post - 1, false)
}
