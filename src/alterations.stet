// Finds what a quotation that stays visible was probably taken from, and how it differs.
//
// This only ever adds a label and a link. Nothing is folded on the strength of a guess.
import diff
import ./body { Body, Span }
import ./concordance { Concordance, Passage, Position, match_at, max_telling_count }
import ./context { Context }
import ./places { Chooser, Request }
import ./quotes { Citation, min_telling_words }
import ./wraps

// A lone matching word that's further than this from the rest is a coincidence.
const max_stray_distance = 3

pub data Alteration {
  citation: Citation,
  // Each item of these lists is a run of words. Both are empty for an excerpt that's exact.
  dropped: List<Passage> = [],
  added: List<Passage> = [],
  // Whether it's the end of the quoted line above it, and so needs no label of its own.
  is_wrapped_piece: Bool = false,
}

// Returns how many of the original's words the quotation still has.
pub fn Alteration.kept_count(self) -> Int {
  @citation.source.words.size() - @dropped.sum(run => run.words.size())
}

// The indexes of a word in the parent and of the same word in the quotation.
data Pair { said: Size, quoted: Size }

// Returns an item for each of a post's paragraphs. `repeats` is what they repeat.
pub fn find_all(bodies: [Body], context: Context, repeats: [Citation?]) -> List<Alteration?> {
  Context { index, post, earlier, .. } = context
  var found = List<Alteration?>(), above: Citation? = none, chooser = Chooser()
  for at, paragraph in bodies[post].paragraphs {
    quote = Passage { post, words: paragraph.words }
    alteration: Alteration? = if paragraph.role is :divider or repeats[at] is not none {
      none
    } else if above is some(quoted) and wraps.find_piece(bodies, post, at, quoted) is some(piece) {
      is_whole = piece.origin.words.size() == quote.words.size()
      if is_whole { Alteration { citation: piece, is_wrapped_piece: true } } else { none }
    } else if paragraph.depth == 0 {
      none
    } else if found.last() is some(some(piece))
        and find_after_piece(bodies, quote, piece, earlier) is some(rest) {
      rest
    } else if context.parent() is some(source) {
      likest = find(bodies, index, quote, source, earlier[source])
      if find_excerpt(bodies, index, quote, source, likest) is some(first) {
        best = chooser.choose(bodies, index, Request { quote, repeats, first })
        origin = origin_of(bodies[source], best, earlier[source])
        Alteration { citation: Citation { source: best, origin } }
      } else {
        likest
      }
    } else {
      none
    }

    above = repeats[at] else alteration?.citation
    found.push(alteration)
  }

  found
}

pub spec fn cited(repeats: [Citation?], altered: [Alteration?]) -> [Citation?] {
  range_list(0, repeats.size)
    .map(at => (repeats.get(at) else none) else (altered.get(at) else none)?.citation)
}

// Returns what each of a post's paragraphs quotes, whether it's folded or not.
pub fn citations(repeats: [Citation?], altered: [Alteration?]) -> List<Citation?> {
  claim result == cited(repeats, altered)

  List.filled_by(repeats.size, at => repeats[at] else altered[at]?.citation)
}

// A few words that go on from a wrapped piece are from there, whatever twins they have.
fn find_after_piece(
  bodies: [Body],
  quote: Passage,
  above: Alteration,
  repeats: [List<Citation?>],
) -> Alteration? {
  if not above.is_wrapped_piece { return none }
  source = try match_at(bodies, quote, above.citation.source.end())
  origin = origin_of(bodies[source.post], source, repeats[source.post])
  Alteration { citation: Citation { source, origin } }
}

// Compares a quotation with its parent. Returns none unless that has more than half of its words.
fn find(
  bodies: [Body],
  index: Concordance,
  quote: Passage,
  parent: Size,
  parent_repeats: [Citation?],
) -> Alteration? {
  all = Passage { post: parent, words: Span { start: 0, end: bodies[parent].words.size } }
  found = try compare(bodies, index, quote, all, parent_repeats)
  if found.kept_count() * 2 > quote.words.size() { found } else { none }
}

// Returns the parent's first place that has just the words of a quotation that stays visible.
// `likest` is how the two compare, which may miss a few common words.
fn find_excerpt(
  bodies: [Body],
  index: Concordance,
  quote: Passage,
  parent: Size,
  likest: Alteration?,
) -> Passage? {
  is_all_kept = likest?.kept_count() == quote.words.size()
  if not is_all_kept and quote.words.size() >= min_telling_words { return none }
  index.search(bodies, quote, Position { post: parent, word: 0 }, parent, _ => true)
}

// Compares a quotation with the part of `text` that's most like it, however little that is.
// `repeats` are those of the post that has `text`.
pub fn compare(
  bodies: [Body],
  index: Concordance,
  quote: Passage,
  text: Passage,
  repeats: [Citation?],
) -> Alteration? {
  source = bodies[text.post]
  count = quote.words.size()
  start = try likeliest_start(bodies, index, quote, text)

  // The margins leave room for what was cut from the middle.
  margin = count + max_stray_distance
  window = Span {
    start: max(start - margin, text.words.start),
    end: min(start + count + margin, text.words.end),
  }

  pairs =
    without_strays(drawn_together(source, pair_up(source, window, bodies[quote.post], quote.words)))

  // Words that differ at either end are taken to replace as many of the same sentence.
  (first, last) = (try pairs.first(), try pairs.last())
  sentences = source.whole_sentences(Span { start: first.said, end: last.said + 1 })
  said = Span {
    start: max(
      first.said - (first.quoted - quote.words.start),
      max(sentences.start, text.words.start),
    ),
    end: min(last.said + (quote.words.end - last.quoted), min(sentences.end, text.words.end)),
  }

  copied = Passage { ..text, words: said }
  Alteration {
    citation: Citation { source: copied, origin: origin_of(source, copied, repeats) },
    dropped: gaps(copied, pairs.map(pair => pair.said)),
    added: gaps(quote, pairs.map(pair => pair.quoted)),
  }
}

// Each word votes for where the quotation would start, if it were one of that word's places. If
// they're all too common to say, as in a log, it's compared from the start of the text.
fn likeliest_start(bodies: [Body], index: Concordance, quote: Passage, text: Passage) -> Int? {
  var votes = Map<Int, Int>(), fallback: Int? = none
  for offset in 0..quote.words.size() {
    word = bodies[quote.post].word(quote.words.start + offset)
    onward = index.between(word, text.start(), text.post)
    places = onward[..onward.partition_point(place => place.word < text.words.end)]
    if places.size > max_telling_count {
      fallback = text.words.start
    } else {
      for place in places { votes.increment(place.word - offset) }
    }
  }

  votes.entry_list().max_by(entry => (entry.value, -entry.key))?.key else fallback
}

fn pair_up(source: Body, window: Span, quoting: Body, quote: Span) -> List<Pair> {
  said = List.filled_by(window.size(), offset => Text(source.word(window.start + offset)))
  quoted = List.filled_by(quote.size(), offset => Text(quoting.word(quote.start + offset)))
  diff.items(said, quoted).filter_map(change => {
    :same(before, after) = change else return none
    Pair { said: window.start + before, quoted: quote.start + after }
  })
}

// A diff may pair a word with any of its twins. This picks those that are nearest the middle.
fn drawn_together(source: Body, take pairs: List<Pair>) -> List<Pair> {
  middle = pairs.size / 2
  for at in reverse 0..middle {
    var nearest = pairs[at + 1].said - 1
    while source.word(nearest) != source.word(pairs[at].said) { nearest -= 1 }
    pairs[at].said = nearest
  }

  for at in middle + 1..pairs.size {
    var nearest = pairs[at - 1].said + 1
    while source.word(nearest) != source.word(pairs[at].said) { nearest += 1 }
    pairs[at].said = nearest
  }

  pairs
}

fn without_strays(pairs: [Pair]) -> List<Pair> {
  var rest = pairs
  while rest is [first, second, ..] and second.said - first.said > max_stray_distance {
    rest = rest[1..]
  }

  while rest is [.., before, last] and last.said - before.said > max_stray_distance {
    rest = rest[..rest.size - 1]
  }

  copy rest
}

// If the parent was itself only quoting there, returns what it quoted.
fn origin_of(source: Body, copied: Passage, repeats: [Citation?]) -> Passage {
  if not source.own_remarks_in(copied.words).is_empty() { return copied }

  index = source.paragraph_at(copied.words.start)
  origin = repeats[index]?.origin else return copied
  start = origin.words.start + copied.words.start - source.paragraphs[index].words.start
  Passage {
    ..origin,
    words: Span { start, end: min(start + copied.words.size(), origin.words.end) },
  }
}

// Returns the runs of a passage's words that aren't among `kept`, which is in order.
fn gaps(passage: Passage, kept: [Size]) -> List<Passage> {
  var runs = List<Passage>(), start = passage.words.start
  for end in kept + [passage.words.end] {
    if start < end { runs.push(Passage { ..passage, words: Span { start, end } }) }
    start = end + 1
  }

  runs
}
