// Finds where a run of words stands in earlier posts, however its lines were broken.
import ./body { Body, Span }

// A word that's in a post more often than this says little about where a quotation is from.
pub const max_telling_count = 20

// Some consecutive words of a post.
pub data Passage { post: Size, words: Span }

pub data Position { post: Size, word: Size }

pub spec fn is_before(a: Position, b: Position) -> Bool {
  a.post < b.post or (a.post == b.post and a.word < b.word)
}

pub fn Passage.start(self) -> Position { Position { post: @post, word: @words.start } }

pub fn Passage.end(self) -> Position { Position { post: @post, word: @words.end } }

pub fn Passage.overlaps(self, other: Passage) -> Bool {
  @post == other.post and max(@words.start, other.words.start) < min(@words.end, other.words.end)
}

// The bytes of a post's word, or none if there's no such word.
pub spec fn spelling(bodies: [Body], post: Int, word: Int) -> [u8]? {
  source = try bodies.get(post)
  bytes = try source.words.get(word)
  source.text.bytes.slice(bytes.start, bytes.end)
}

// Whether the words of `earlier`, which is in an earlier post, stand in `post` from `start` on.
pub spec fn has_same_words(bodies: [Body], post: Int, start: Int, earlier: Passage) -> Bool {
  earlier.post < post and every offset in 0..earlier.words.end - earlier.words.start {
    spelling(bodies, post, start + offset) is some(quoted)
      and spelling(bodies, earlier.post, earlier.words.start + offset) == quoted
  }
}

// Whether `earlier` is in an earlier post than `quote`, and has the same words in the same order.
pub spec fn is_word_for_word(bodies: [Body], quote: Passage, earlier: Passage) -> Bool {
  earlier.words.end - earlier.words.start == quote.words.end - quote.words.start
    and has_same_words(bodies, quote.post, quote.words.start, earlier)
}

// Whether `quote` has some words, and they're just those of `earlier`.
pub spec fn is_repeated(bodies: [Body], quote: Passage, earlier: Passage) -> Bool {
  quote.words.start < quote.words.end and is_word_for_word(bodies, quote, earlier)
}

// Returns the passage that starts here, if `quote` repeats it.
pub fn match_at(bodies: [Body], quote: Passage, start: Position) -> Passage? {
  claim if result is some(found) {
    is_word_for_word(bodies, quote, found) and found.start() == start
  }

  claim every earlier: Passage {
    if earlier.start() == start and is_repeated(bodies, quote, earlier) { result == earlier }
  }

  count = quote.words.size()
  if start.post >= quote.post or start.word + count > bodies[start.post].words.size { return none }
  for offset in 0..count {
    if bodies[start.post].word(start.word + offset)
        != bodies[quote.post].word(quote.words.start + offset) {
      return none
    }
  }

  Passage { post: start.post, words: Span { start: start.word, end: start.word + count } }
}

// Whether two passages of one size have different words at this offset, if it's inside them.
fn differs_at(bodies: [Body], quote: Passage, other: Passage, offset: Int) -> Bool {
  claim if result { not is_word_for_word(bodies, quote, other) }

  0 <= offset < quote.words.size()
    and bodies[quote.post].word(quote.words.start + offset)
      != bodies[other.post].word(other.words.start + offset)
}

// Every place where each word stands, in order.
pub type Concordance { positions: Map<Text, List<Position>> }
  claim every _, places in @positions { is_in_order(places) }

spec fn is_in_order(places: [Position]) -> Bool {
  every later in 0..places.size {
    every earlier in 0..later { is_before(places[earlier], places[later]) }
  }
}

spec fn is_listed(positions: Map<Text, List<Position>>, bodies: [Body], place: Position) -> Bool {
  bytes = spelling(bodies, place.post, place.word) else return true
  any word, places in positions { word.bytes == bytes and places.has(place) }
}

// Whether it has every word of these bodies.
pub spec fn Concordance.covers(self, bodies: [Body]) -> Bool {
  opaque
  every place: Position { is_listed(@positions, bodies, place) }
}

pub fn Concordance.new(bodies: [Body]) -> Concordance {
  claim result.covers(bodies)

  var positions = Map<Text, List<Position>>()
  for post, source in bodies {
    invariant every _, places in positions {
      is_in_order(places) and every place in places { place.post < post }
    }

    invariant every place: Position {
      if place.post < post { is_listed(positions, bodies, place) }
    }

    for word in 0..source.words.size {
      invariant every _, places in positions {
        is_in_order(places) and every place in places { is_before(place, Position { post, word }) }
      }

      invariant every place: Position {
        if is_before(place, Position { post, word }) { is_listed(positions, bodies, place) }
      }

      positions.get_or_insert(source.word(word), []).push(Position { post, word })
    }
  }

  Concordance { positions }
}

// Whatever `quote` repeats is listed under each of its words.
proof fn has_each_word(index: Concordance, bodies: [Body], quote: Passage, offset: Int, word: Str) {
  require offset == 0 or 0 <= offset < quote.words.end - quote.words.start
  require spelling(bodies, quote.post, quote.words.start + offset) == word.bytes
  claim every earlier: Passage {
    if index.covers(bodies) and is_repeated(bodies, quote, earlier) {
      (index.positions.get(word) else []).has(Position {
        post: earlier.post,
        word: earlier.words.start + offset,
      })
    }
  }
}

// Returns the places where a word stands, from `from` to the end of `last_post`.
pub fn Concordance.between(self, word: Str, from: Position, last_post: Int) -> [Position] {
  claim every place in result { not is_before(place, from) and place.post <= last_post }
  claim is_in_order(result)
  claim every place in (@positions.get(word) else []) {
    if not is_before(place, from) and place.post <= last_post { result.has(place) }
  }

  all = @positions.get(word) else return []
  rest = all[all.partition_point(at => (at.post, at.word) < (from.post, from.word))..]
  rest[..rest.partition_point(at => at.post <= last_post)]
}

// Returns the first passage that `quote` repeats and that `is_acceptable`, looking from `from` to
// the end of `last_post`.
pub fn Concordance.search(
  self,
  bodies: [Body],
  quote: Passage,
  from: Position,
  last_post: Int,
  is_acceptable: fn(Passage) -> Bool,
) -> Passage? {
  claim if result is some(found) {
    is_word_for_word(bodies, quote, found)
      and not is_before(found.start(), from)
      and found.post <= last_post
      and is_acceptable(found)
  }

  // No acceptable match is missed, and none comes before the one that's returned.
  claim if @covers(bodies) {
    every earlier: Passage {
      if is_repeated(bodies, quote, earlier)
          and not is_before(earlier.start(), from)
          and earlier.post <= last_post
          and is_acceptable(earlier) {
        result is some(found) and not is_before(earlier.start(), found.start())
      }
    }
  }

  // A match has every word of the quotation, so only the places of its rarest one need a look.
  quoting = bodies[quote.post]
  var rarest = 0, fewest = Int.max_value()
  for offset in 0..quote.words.size() {
    word = quoting.word(quote.words.start + offset)
    count = (try @positions.get(word)).size
    if count < fewest { (rarest, fewest) = (offset, count) }

    // The quotation has each word itself, so a word with a match is no rarer than this.
    if fewest <= 2 { break }
  }

  anchor = quoting.word(quote.words.start + rarest)
  proof has_each_word(self, bodies, quote, rarest, anchor)
  places = @between(anchor, Position { ..from, word: from.word + rarest }, last_post)

  // In a log of like lines, place after place matches for a long way. So the words at which the
  // last one differed, in the quotation and in its own post, are compared first.
  var odd_offset = 0, odd_word = 0
  for index, at in places {
    invariant every earlier: Passage {
      if is_repeated(bodies, quote, earlier) and is_acceptable(earlier) {
        every tried in places[..index] {
          tried.post != earlier.post or tried.word != earlier.words.start + rarest
        }
      }
    }

    if at.word < rarest { continue }
    start = at.word - rarest
    found = Passage { post: at.post, words: Span { start, end: start + quote.words.size() } }
    if at.post >= quote.post or found.words.end > bodies[at.post].words.size { continue }
    if differs_at(bodies, quote, found, odd_offset) { continue }
    if differs_at(bodies, quote, found, odd_word - start) or not is_acceptable(found) { continue }
    if match_at(bodies, quote, found.start()) is not none { return found }

    odd_offset = 0
    while not differs_at(bodies, quote, found, odd_offset) { odd_offset += 1 }
    odd_word = start + odd_offset
  }

  none
}
