// Chooses the place that a quotation was taken from, where a post has its words more than once.
import ./body { Body, Paragraph, Span }
import ./concordance {
  Concordance, Passage, Position, is_word_for_word, match_at, max_telling_count,
}
import ./conventions
import ./findings { Finding, if_foldable }
import ./quotes { min_telling_words }

// Each of these outweighs those after it.
fn rank_of(joins_neighbor: Bool, is_parents_own: Bool, is_whole_sentences: Bool) -> Int {
  (if joins_neighbor { 4 } else { 0 })
    + (if is_parents_own { 2 } else { 0 })
    + (if is_whole_sentences { 1 } else { 0 })
}

const top_rank = rank_of(true, true, true)

pub data Request {
  quote: Passage,
  // Its post's findings, at least as far as the paragraph that it's in.
  findings: [Finding?],
  // The place that it's taken from unless another in the same post is better.
  first: Passage,
  // Whether that post only stands in for a missing parent.
  is_stand_in: Bool = false,
  must_start_sentence: Bool = false,
}

// A log may have the same words thousands of times, and be quoted as often. So this keeps the best
// rank that each search found, and the next one like it stops there.
pub type Chooser { best_ranks: Map<Text, Int> = Map() }

pub fn Chooser.new() -> Chooser { Chooser {} }

// Returns the best place. Of several, that's the next from `first` on, or else the earliest.
pub fn Chooser.choose(edit self, bodies: [Body], index: Concordance, request: Request) -> Passage {
  claim result == request.first or is_word_for_word(bodies, request.quote, result)

  Request { quote, first, .. } = request
  if is_copied_with_marks(bodies, quote, first) { return first }
  if starts_if_rare(bodies, index, quote, first.post, 1) is not none { return first }

  // A neighbor with a rare word points to a few places. Only the others are tried at every place.
  all = neighbors_of(bodies[quote.post], request)
  var common = List<Neighbor>(), starts = List<Int>()
  for neighbor in all {
    if starts_if_rare(bodies, index, neighbor.words, first.post, max_telling_count) is some(found) {
      starts += found.map(start => start - neighbor.offset)
    } else {
      common.push(neighbor)
    }
  }

  ranking = Ranking { bodies, request, neighbors: all }
  var best = @search(index, Ranking { ..ranking, neighbors: common })
  for start in starts {
    word = Size.of(start) else continue
    place = match_at(bodies, quote, Position { post: first.post, word }) else continue
    if ranking.order(place) > ranking.order(best) { best = place }
  }

  best
}

fn Chooser.search(edit self, index: Concordance, ranking: Ranking) -> Passage {
  claim result == ranking.request.first
    or is_word_for_word(ranking.bodies, ranking.request.quote, result)

  Request { quote, first, .. } = ranking.request
  top = Position { post: first.post, word: 0 }
  edit best_rank = @best_ranks.get_or_insert(ranking.key(), top_rank)
  var best = first
  while ranking.rank(best) < best_rank {
    (bodies, rank) = (ranking.bodies, ranking.rank(best))
    best = index.search(bodies, quote, best.start(), top.post, place => ranking.rank(place) > rank)
      else index.search(bodies, quote, top, top.post, place => ranking.rank(place) > rank)
      else break
  }

  best_rank = ranking.rank(best)
  best
}

// If a passage has a word that's in a post at most `max_count` times, returns each word of that
// post at which it could start.
fn starts_if_rare(
  bodies: [Body],
  index: Concordance,
  passage: Passage,
  post: Size,
  max_count: Int,
) -> List<Int>? {
  for offset in 0..passage.words.size() {
    word = bodies[passage.post].word(passage.words.start + offset)
    found = index.between(word, Position { post, word: 0 }, post)
    if found.size <= max_count { return found.map(place => place.word - offset) }
  }

  none
}

// Whether a quotation is part of a copy that goes on below it, so that its marks are the parent's.
fn is_copied_with_marks(bodies: [Body], quote: Passage, place: Passage) -> Bool {
  quoting = bodies[quote.post]
  paragraph = quoting.paragraphs[quoting.paragraph_at(quote.words.start)]
  paragraph.is_below_header
    and paragraph.depth == bodies[place.post].depth_at(place.words.start)
    and quoting.lines.get(paragraph.lines.end) is some(next)
    and match_at(bodies, Passage { ..quote, words: next.words }, place.end()) is not none
}

// Some words beside a quotation, which may be beside it in the original too. There they'd start
// `offset` words after it does.
data Neighbor { side: Side, words: Passage, offset: Int }

type Side =
  | lead_in    // the last few words of the quotation before, if that has no place as a repeat
  | ending     // the first sentence of the next quotation
  | next_line  // the line right below, which may have been wrapped off

fn neighbors_of(quoting: Body, request: Request) -> List<Neighbor> {
  quote = request.quote
  is_unfinished = not conventions.ends_sentence(quoting.word(quote.words.end - 1))
  Side.all.filter_map(side => {
    if side is not :lead_in and not is_unfinished { return none }
    words = try match side {
      :lead_in => lead_in(quoting, request.findings, quote.words.start)
      :ending => next_sentence(quoting, quote.words.end)
      :next_line => line_below(quoting, quote.words.end)
    }

    offset = if side is :lead_in { -words.size() } else { quote.words.size() }
    Neighbor { side, words: Passage { ..quote, words }, offset }
  })
}

fn has_quoted_text(paragraph: Paragraph) -> Bool {
  paragraph.is_quoted() and paragraph.role is not :divider
}

fn lead_in(quoting: Body, findings: [Finding?], before: Size) -> Span? {
  if before == 0 { return none }
  above = quoting.paragraphs[..quoting.paragraph_at(before - 1) + 1]
  at = try above.find_last_where(each => has_quoted_text(each))
  if if_foldable(findings[at]) is not none { return none }

  end = min(above[at].words.end, before)
  Span { start: max(above[at].words.start, end - min_telling_words), end }
}

fn next_sentence(quoting: Body, from: Size) -> Span? {
  next =
    try quoting.paragraphs[quoting.paragraph_at(from)..].first_where(each => has_quoted_text(each))
  start = max(next.words.start, from)
  Span { start, end: quoting.sentences[quoting.sentence_at(start)].end }
}

fn line_below(quoting: Body, from: Size) -> Span? {
  line = try quoting.lines.get(quoting.line_at(from))
  if line.words.start == from and not line.follows_blank { line.words } else { none }
}

data Ranking { bodies: [Body], request: read Request, neighbors: [Neighbor] }

// Returns a text that's only the same for rankings that treat every place alike.
fn Ranking.key(self) -> Text {
  Request { quote, first, is_stand_in, must_start_sentence, .. } = @request
  quoting = @bodies[quote.post]
  var key = "{first.post} {is_stand_in} {must_start_sentence} {@has_one_mark()}"
  for each in @neighbors {
    key.add("\n{each.side.name} {quoting.spelled_out(each.words.words)}")
  }

  "{key}\n{quoting.spelled_out(quote.words)}"
}

// The best place has the greatest of these.
fn Ranking.order(self, place: Passage) -> (Int, Bool, Int) {
  (@rank(place), place.words.start >= @request.first.words.start, -place.words.start)
}

fn Ranking.rank(self, place: Passage) -> Int {
  source = @bodies[place.post]
  starts_sentence = source.is_between_sentences(place.words.start)
  if @request.must_start_sentence and not starts_sentence { return 0 }

  // A stand-in's own words are no part of the missing message.
  if @request.is_stand_in and not source.is_quoted_at(place.words.start) { return 0 }

  is_parents_own = @has_one_mark()
    and @is_parents_own(place.post, place.words.start)
    and @is_parents_own(place.post, place.words.end - 1)
  rank_of(
    @neighbors.any(neighbor => @joins(place, neighbor)),
    is_parents_own,
    starts_sentence and source.is_between_sentences(place.words.end),
  )
}

fn Ranking.has_one_mark(self) -> Bool {
  @bodies[@request.quote.post].depth_at(@request.quote.words.start) <= 1
}

fn Ranking.joins(self, place: Passage, neighbor: Neighbor) -> Bool {
  source = @bodies[place.post]
  word = Size.of(place.words.start + neighbor.offset) else return false
  rest_of_sentence = source.whole_sentences(place.words).end - place.words.end
  has_room = match neighbor.side {
    :lead_in => true
    :ending => rest_of_sentence == neighbor.words.words.size()
    :next_line => rest_of_sentence > 0
  }

  has_room and match_at(@bodies, neighbor.words, Position { post: place.post, word }) is not none
}

// Whether the parent's sender typed a word, and didn't quote or copy it.
fn Ranking.is_parents_own(self, post: Size, word: Size) -> Bool {
  paragraph = @bodies[post].paragraphs[@bodies[post].paragraph_at(word)]
  if @request.is_stand_in {
    paragraph.role is :stand_in and paragraph.depth <= 1
  } else {
    not paragraph.is_quoted() and paragraph.role is not :header
  }
}
