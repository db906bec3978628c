// Finds what a quotation that stays visible was probably taken from, and how it differs.
//
// This only ever adds a label and a link. Nothing is folded on the strength of a guess.
import diff
import ./body { Body, Span }
import ./concordance { Concordance, Passage, Position, match_at, max_telling_count }
import ./context { Context }
import ./findings { Alteration, Finding, if_foldable }
import ./fold_rules { foldable }
import ./places { Chooser, Request }
import ./quotes { Citation, min_telling_words }
import ./wraps

// A lone matching word that's further than this from the rest is a coincidence.
const max_stray_distance = 3

// The indexes of a word in the parent and of the same word in the quotation.
data Pair { said: Size, quoted: Size }

// Adds to a post's repeats a finding for each wrapped piece, and for each quotation with marks that
// stays visible and can be traced.
pub fn with_visible_quotations(
  bodies: [Body],
  context: Context,
  take findings: List<Finding?>,
) -> List<Finding?> {
  claim foldable(result) == foldable(old findings)

  var chooser = Chooser()
  for at in 0..findings.size {
    if findings[at] is none {
      findings[at] = find_visible(bodies, context, edit chooser, findings, at)
    }
  }

  findings
}

// Traces a paragraph that's no repeat. Those above it have their findings already.
fn find_visible(
  bodies: [Body],
  context: Context,
  edit chooser: Chooser,
  findings: [Finding?],
  at: Size,
) -> Finding? {
  claim if_foldable(result) is none

  Context { index, post, earlier, .. } = context
  paragraph = bodies[post].paragraphs[at]
  if paragraph.role is :divider { return none }

  quote = Passage { post, words: paragraph.words }
  if findings.get(at - 1) is some(some(above)) {
    if wraps.find_piece(bodies, post, at, above.citation) is some(piece) {
      is_whole = piece.origin.words.size() == quote.words.size()
      return if is_whole { Finding { citation: piece, kind: :wrapped_piece } } else { none }
    }

    // A few words that go on from a wrapped piece are from there, whatever twins they have.
    if paragraph.depth > 0
        and above.kind is :wrapped_piece
        and match_at(bodies, quote, above.citation.source.end()) is some(source) {
      return excerpt_of(bodies, source, earlier[source.post])
    }
  }

  if paragraph.depth == 0 { return none }

  parent = try context.parent()
  likest = find(bodies, index, quote, parent, earlier[parent])
  first = find_excerpt(bodies, index, quote, parent, likest) else return likest
  excerpt_of(
    bodies,
    chooser.choose(bodies, index, Request { quote, findings, first }),
    earlier[parent],
  )
}

// `findings` are those of the post that has `source`.
fn excerpt_of(bodies: [Body], source: Passage, findings: [Finding?]) -> Finding {
  origin = origin_of(bodies[source.post], source, findings)
  Finding { citation: Citation { source, origin }, kind: :excerpt }
}

// Compares a quotation with its parent. Returns none unless that has more than half of its words.
fn find(
  bodies: [Body],
  index: Concordance,
  quote: Passage,
  parent: Size,
  parent_findings: [Finding?],
) -> Finding? {
  all = Passage { post: parent, words: Span { start: 0, end: bodies[parent].words.size } }
  found = try compare(bodies, index, quote, all, parent_findings)
  if found.kept_count() * 2 > quote.words.size() { found } else { none }
}

// Returns the parent's first place that has just the words of a quotation that stays visible.
// `likest` is how the two compare, which may miss a few common words.
fn find_excerpt(
  bodies: [Body],
  index: Concordance,
  quote: Passage,
  parent: Size,
  likest: Finding?,
) -> Passage? {
  is_all_kept = likest?.kept_count() == quote.words.size()
  if not is_all_kept and quote.words.size() >= min_telling_words { return none }
  index.search(bodies, quote, Position { post: parent, word: 0 }, parent, _ => true)
}

// Compares a quotation with the part of `text` that's most like it, however little that is.
// `findings` are those of the post that has `text`.
pub fn compare(
  bodies: [Body],
  index: Concordance,
  quote: Passage,
  text: Passage,
  findings: [Finding?],
) -> Finding? {
  claim if_foldable(result) is none

  source = bodies[text.post]
  count = quote.words.size()
  start = try likeliest_start(bodies, index, quote, text)

  // The margins leave room for what was cut from the middle.
  margin = count + max_stray_distance
  window = Span {
    start: max(start - margin, text.words.start),
    end: min(start + count + margin, text.words.end),
  }

  pairs =
    without_strays(drawn_together(source, pair_up(source, window, bodies[quote.post], quote.words)))

  // Words that differ at either end are taken to replace as many of the same sentence.
  (first, last) = (try pairs.first(), try pairs.last())
  sentences = source.whole_sentences(Span { start: first.said, end: last.said + 1 })
  said = Span {
    start: max(
      first.said - (first.quoted - quote.words.start),
      max(sentences.start, text.words.start),
    ),
    end: min(last.said + (quote.words.end - last.quoted), min(sentences.end, text.words.end)),
  }

  copied = Passage { ..text, words: said }
  dropped = gaps(copied, pairs.map(pair => pair.said))
  added = gaps(quote, pairs.map(pair => pair.quoted))
  Finding {
    citation: Citation { source: copied, origin: origin_of(source, copied, findings) },
    kind: if dropped.is_empty() and added.is_empty() {
      :excerpt
    } else {
      :altered(Alteration { dropped, added })
    },
  }
}

// Each word votes for where the quotation would start, if it were one of that word's places. If
// they're all too common to say, as in a log, it's compared from the start of the text.
fn likeliest_start(bodies: [Body], index: Concordance, quote: Passage, text: Passage) -> Int? {
  var votes = Map<Int, Int>(), fallback: Int? = none
  for offset in 0..quote.words.size() {
    word = bodies[quote.post].word(quote.words.start + offset)
    onward = index.between(word, text.start(), text.post)
    places = onward[..onward.partition_point(place => place.word < text.words.end)]
    if places.size > max_telling_count {
      fallback = text.words.start
    } else {
      for place in places { votes.increment(place.word - offset) }
    }
  }

  votes.entry_list().max_by(entry => (entry.value, -entry.key))?.key else fallback
}

fn pair_up(source: Body, window: Span, quoting: Body, quote: Span) -> List<Pair> {
  said = List.filled_by(window.size(), offset => Text(source.word(window.start + offset)))
  quoted = List.filled_by(quote.size(), offset => Text(quoting.word(quote.start + offset)))
  diff.items(said, quoted).filter_map(change => {
    :same(before, after) = change else return none
    Pair { said: window.start + before, quoted: quote.start + after }
  })
}

// A diff may pair a word with any of its twins. This picks those that are nearest the middle.
fn drawn_together(source: Body, take pairs: List<Pair>) -> List<Pair> {
  middle = pairs.size / 2
  for at in reverse 0..middle {
    var nearest = pairs[at + 1].said - 1
    while source.word(nearest) != source.word(pairs[at].said) { nearest -= 1 }
    pairs[at].said = nearest
  }

  for at in middle + 1..pairs.size {
    var nearest = pairs[at - 1].said + 1
    while source.word(nearest) != source.word(pairs[at].said) { nearest += 1 }
    pairs[at].said = nearest
  }

  pairs
}

fn without_strays(pairs: [Pair]) -> List<Pair> {
  var rest = pairs
  while rest is [first, second, ..] and second.said - first.said > max_stray_distance {
    rest = rest[1..]
  }

  while rest is [.., before, last] and last.said - before.said > max_stray_distance {
    rest = rest[..rest.size - 1]
  }

  copy rest
}

// If the parent was itself only quoting there, returns what it quoted.
fn origin_of(source: Body, copied: Passage, findings: [Finding?]) -> Passage {
  if not source.own_remarks_in(copied.words).is_empty() { return copied }

  index = source.paragraph_at(copied.words.start)
  origin = if_foldable(findings[index])?.origin else return copied
  start = origin.words.start + copied.words.start - source.paragraphs[index].words.start
  Passage {
    ..origin,
    words: Span { start, end: min(start + copied.words.size(), origin.words.end) },
  }
}

// Returns the runs of a passage's words that aren't among `kept`, which is in order.
fn gaps(passage: Passage, kept: [Size]) -> List<Passage> {
  var runs = List<Passage>(), start = passage.words.start
  for end in kept + [passage.words.end] {
    if start < end { runs.push(Passage { ..passage, words: Span { start, end } }) }
    start = end + 1
  }

  runs
}
