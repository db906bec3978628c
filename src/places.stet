// Chooses the place that a quotation was taken from, where a post has its words more than once.
import ./body { Body, Paragraph, Span }
import ./concordance { Concordance, Passage, Position, is_word_for_word, match_at }
import ./conventions
import ./quotes { Citation, min_telling_words }

// Each of these outweighs those after it.
fn rank_of(joins_neighbor: Bool, is_typed: Bool, is_whole_sentences: Bool) -> Int {
  (if joins_neighbor { 4 } else { 0 })
    + (if is_typed { 2 } else { 0 })
    + (if is_whole_sentences { 1 } else { 0 })
}

const top_rank = rank_of(true, true, true)

pub data Request {
  quote: Passage,
  // What the paragraphs of its post repeat, at least as far as the one that it's in.
  repeats: [Citation?],
  // The place that it's taken from unless another in the same post is better.
  first: Passage,
  // Whether that post only stands in for a missing parent.
  is_stand_in: Bool = false,
  must_start_sentence: Bool = false,
}

// A log may have the same words thousands of times, and be quoted as often. So this keeps the best
// rank that each search found, and the next one like it stops there.
pub type Chooser { best_ranks: Map<Text, Int> = Map() }

pub fn Chooser.new() -> Chooser { Chooser {} }

// Returns the best place. Of several, that's the next from `first` on, or else the earliest.
pub fn Chooser.choose(edit self, bodies: [Body], index: Concordance, request: Request) -> Passage {
  claim result == request.first or is_word_for_word(bodies, request.quote, result)

  Request { quote, first, .. } = request
  if is_copied_with_marks(bodies, quote, first) { return first }

  top = Position { post: first.post, word: 0 }
  for word in quote.words.start..quote.words.end {
    if index.between(bodies[quote.post].word(word), top, top.post).size == 1 { return first }
  }

  clues = Clues(bodies, request)
  edit best_rank = @best_ranks.get_or_insert(clues.key(), top_rank)
  var best = first
  while clues.rank(best) < best_rank {
    rank = clues.rank(best)
    best = index.search(bodies, quote, best.start(), top.post, place => clues.rank(place) > rank)
      else index.search(bodies, quote, top, top.post, place => clues.rank(place) > rank)
      else break
  }

  best_rank = clues.rank(best)
  best
}

// Whether a quotation is part of a copy that goes on below it, so that its marks are the parent's.
fn is_copied_with_marks(bodies: [Body], quote: Passage, place: Passage) -> Bool {
  quoting = bodies[quote.post]
  paragraph = quoting.paragraphs[quoting.paragraph_at(quote.words.start)]
  paragraph.is_below_header
    and paragraph.depth == bodies[place.post].depth_at(place.words.start)
    and quoting.lines.get(paragraph.lines.end) is some(next)
    and match_at(bodies, Passage { ..quote, words: next.words }, place.end()) is not none
}

// What a quotation's own post says about where it's from.
data Clues {
  bodies: [Body],
  request: read Request,
  has_one_mark: Bool,
  // The last few words of the quotation before it, if that isn't a repeat. One that is has a place.
  lead_in: Passage?,
  // The first sentence of the next quotation.
  ending: Passage?,
  // The line right below it, which may have been wrapped off it.
  next_line: Passage?,
}

fn Clues.new(bodies: [Body], request: Request) -> Clues {
  quote = request.quote
  quoting = bodies[quote.post]
  is_unfinished = not conventions.ends_sentence(quoting.word(quote.words.end - 1))
  ending = if is_unfinished { next_sentence(quoting, quote.words.end) } else { none }
  next_line = if is_unfinished { line_below(quoting, quote.words.end) } else { none }
  Clues {
    bodies,
    request,
    has_one_mark: quoting.depth_at(quote.words.start) <= 1,
    lead_in: lead_in(quoting, request.repeats, quote.words.start)
      .map(words => Passage { ..quote, words }),
    ending: ending.map(words => Passage { ..quote, words }),
    next_line: next_line.map(words => Passage { ..quote, words }),
  }
}

fn is_quotation(paragraph: Paragraph) -> Bool {
  paragraph.is_quoted() and paragraph.role is not :aside
}

fn lead_in(quoting: Body, repeats: [Citation?], before: Size) -> Span? {
  if before == 0 { return none }
  above = quoting.paragraphs[..quoting.paragraph_at(before - 1) + 1]
  at = try above.find_last_where(each => is_quotation(each))
  if repeats[at] is not none { return none }

  end = min(above[at].words.end, before)
  Span { start: max(above[at].words.start, end - min_telling_words), end }
}

fn next_sentence(quoting: Body, from: Size) -> Span? {
  next =
    try quoting.paragraphs[quoting.paragraph_at(from)..].first_where(each => is_quotation(each))
  start = max(next.words.start, from)
  Span { start, end: quoting.sentences[quoting.sentence_at(start)].end }
}

fn line_below(quoting: Body, from: Size) -> Span? {
  line = try quoting.lines.get(quoting.line_at(from))
  if line.words.start == from and not line.follows_blank { line.words } else { none }
}

// Returns a text that's only the same for clues that rank every place alike.
fn Clues.key(self) -> Text {
  Request { quote, first, is_stand_in, must_start_sentence, .. } = @request
  var key = "{first.post} {is_stand_in} {must_start_sentence} {@has_one_mark}"
  for passage in [some(quote), @lead_in, @ending, @next_line] {
    key.add("\n{passage.map(each => @bodies[each.post].spelled_out(each.words)) else ""}")
  }

  key
}

fn Clues.rank(self, place: Passage) -> Int {
  source = @bodies[place.post]
  starts_sentence = source.is_between_sentences(place.words.start)
  if @request.must_start_sentence and not starts_sentence { return 0 }

  // A stand-in's own words are no part of the missing message.
  if @request.is_stand_in and not source.is_quoted_at(place.words.start) { return 0 }

  ends_sentence = source.is_between_sentences(place.words.end)
  joins_neighbor = @follows_lead_in(place) or (not ends_sentence and @is_finished(place))
  is_typed = @has_one_mark
    and @is_typed(place.post, place.words.start)
    and @is_typed(place.post, place.words.end - 1)
  rank_of(joins_neighbor, is_typed, starts_sentence and ends_sentence)
}

fn Clues.follows_lead_in(self, place: Passage) -> Bool {
  @lead_in is some(words)
    and Size.of(place.words.start - words.words.size()) is some(word)
    and match_at(@bodies, words, Position { post: place.post, word }) is not none
}

// Whether the quoter has the rest of the sentence that this place ends in.
fn Clues.is_finished(self, place: Passage) -> Bool {
  source = @bodies[place.post]
  rest = source.sentences[source.sentence_at(place.words.end)].end - place.words.end
  (@ending is some(ending)
      and ending.words.size() == rest
      and match_at(@bodies, ending, place.end()) is not none)
    or (@next_line is some(line) and match_at(@bodies, line, place.end()) is not none)
}

// Whether the parent's sender typed a word, and didn't quote or copy it.
fn Clues.is_typed(self, post: Size, word: Size) -> Bool {
  paragraph = @bodies[post].paragraphs[@bodies[post].paragraph_at(word)]
  if @request.is_stand_in {
    paragraph.role is :stand_in and paragraph.depth <= 1
  } else {
    not paragraph.is_quoted() and paragraph.role is not :header
  }
}
