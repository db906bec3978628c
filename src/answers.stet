// Works out which earlier remarks a post answers, from where its own words stand among its
// quotations.
import ./body { Body, Paragraph, Span }
import ./concordance { Passage }
import ./mark_rules {
  Mark, are_marks_of, has_mark, has_no_remark_between, is_answer_listed, is_answered_right, is_made,
  is_own, is_real, is_remark, is_remark_in, leads_to, makes, quotes_only, replies_to_lone_quotation,
}
import ./quotes { Citation }

pub data Exchange { remark: Passage, answer: Passage }

// Returns the remarks that a post answers, in its order. `targets` has what an answer to each
// paragraph of each post goes to, and `is_orphan` says that this one's parent is missing.
pub fn exchanges(
  bodies: [Body],
  post: Size,
  targets: [List<Citation?>],
  is_orphan: Bool,
) -> List<Exchange> {
  proved require post < bodies.size == targets.size
  proved require targets[post].size == bodies[post].paragraphs.size
  proved require every at, paragraph in bodies[post].paragraphs {
    targets[post][at] is none or paragraph.is_quoted()
  }

  claim is_answered_right(bodies, post, targets[post], result)

  source = bodies[post]
  citations = targets[post]
  gist = source.gist() else return []

  is_on_top =
    not source.paragraphs.any(above => above.is_quoted() and above.words.start < gist.start)
  last_quoted = source.paragraphs.find_last_where(paragraph => paragraph.is_quoted()) else 0
  var found = List<Exchange>(), unanswered = Span { start: 0, end: 0 }
  for index, paragraph in source.paragraphs {
    // Each answer so far is real, and none that has to be listed is left out.
    invariant every exchange in found { is_real(bodies, post, citations, exchange) }
    invariant every at in 0..index { is_answer_listed(bodies, source, citations, at, found) }
    invariant unanswered.end == index and has_no_remark_between(source, unanswered.start - 1, index)
    invariant unanswered.start == 0 or source.paragraphs[unanswered.start - 1].is_own_remark()

    if not paragraph.is_own_remark() {
      unanswered.end = index + 1
      continue
    }

    quoted = quoted_in(bodies, post, citations, unanswered, is_orphan)

    // Words below a header start another message, and aren't in the middle of a quotation.
    is_inside = 0 < index < last_quoted and source.paragraphs[index - 1].role is not :header
    nearest: Citation? = if is_inside { citations[index - 1] else quoted.last() } else { none }
    may_be_sign_off = is_on_top and found.is_empty() and not is_inside
    remarks = answered(bodies, targets, quoted, nearest, may_be_sign_off)
    made = answered_by(bodies, post, index, remarks)

    // These answers are real, and include the one that has to be listed.
    prove every remark in remarks {
      any at in unanswered.start..index {
        citations.get(at) is some(some(citation)) and is_remark_in(bodies, remark, citation.origin)
      }
    }

    proof are_real(bodies, post, citations, unanswered.start, index, made)
    prove if 0 < index < last_quoted and citations[index - 1] is some(above) { nearest == above }
    prove if replies_to_lone_quotation(source, index) and citations[index - 1] is some(above) {
      quoted == [above] and not is_on_top
    }

    prove if (nearest is not none or replies_to_lone_quotation(source, index))
        and citations[index - 1] is some(Citation { origin, .. })
        and bodies.get(origin.post) is some(original) {
      every word in origin.words.start..origin.words.end {
        if original.is_addressed(origin.words, word) {
          any exchange in made { leads_to(exchange, origin.post, word, paragraph.words) }
        }
      }
    }

    prove is_answer_listed(bodies, source, citations, index, made)
    proof stay_listed(bodies, source, citations, found, made)

    found += made
    unanswered = Span { start: index + 1, end: index + 1 }
  }

  // Words in a copy that answer nothing may be from a missing message, which the reply is to.
  has_lost_copy = source.paragraphs.any(each => each.is_own_remark() and each.is_below_header)
  if not found.is_empty() or not is_on_top or has_lost_copy { return found }

  // A reply on top answers the quotation below it, if the sender picked that out.
  remarks =
    quotes.addressed_remarks(bodies, quoted_in(bodies, post, citations, unanswered, is_orphan))
  if is_whole_message(bodies, targets, remarks) { return [] }
  remarks.map(remark => Exchange { remark, answer: Passage { post, words: gist } })
}

// Pairs each remark with the sender's words from this paragraph on.
fn answered_by(bodies: [Body], post: Size, paragraph: Size, remarks: [Passage]) -> List<Exchange> {
  proved require bodies.get(post)?.paragraphs.get(paragraph) is some(typed)
    and typed.is_own_remark()
  claim every remark in remarks {
    any exchange in result { exchange.remark == remark }
  }

  claim every exchange in result { remarks.has(exchange.remark) }
  claim every exchange in result { starts_at(bodies, post, paragraph, exchange.answer) }

  if remarks.is_empty() { return [] }
  answer = Passage { post, words: own_words_from(bodies[post], paragraph) }
  remarks.map(remark => Exchange { remark, answer })
}

spec fn starts_at(bodies: [Body], post: Size, paragraph: Size, answer: Passage) -> Bool {
  answer.post == post
    and is_own(bodies, answer)
    and bodies.get(post)?.paragraphs.get(paragraph)?.words.start == answer.words.start
}

proof fn are_real(
  bodies: [Body],
  post: Size,
  citations: [Citation?],
  first: Size,
  index: Size,
  made: [Exchange],
) {
  require bodies.get(post) is some(source) and has_no_remark_between(source, first - 1, index)
  require every exchange in made { starts_at(bodies, post, index, exchange.answer) }
  require every exchange in made {
    any at in first..index {
      citations.get(at) is some(some(citation))
        and is_remark_in(bodies, exchange.remark, citation.origin)
    }
  }

  claim every exchange in made { is_real(bodies, post, citations, exchange) }
}

// Returns what these paragraphs quote. If some are from a missing message, it leaves out the older
// quotations that came along with that.
fn quoted_in(
  bodies: [Body],
  post: Size,
  citations: [Citation?],
  paragraphs: Span,
  is_orphan: Bool,
) -> List<Citation> {
  claim every citation in result {
    any at in paragraphs.start..paragraphs.end { citations.get(at) == some(some(citation)) }
  }

  // A lone quotation at the end is never left out.
  claim if ends_with_lone(bodies, post, citations, paragraphs)
      and citations.get(paragraphs.end - 1) is some(some(citation)) {
    result == [citation]
  }

  source = bodies[post]
  spec is_lone = ends_with_lone(bodies, post, citations, paragraphs)
  var max_depth = Int.max_value()
  for at in paragraphs.start..paragraphs.end {
    invariant if is_lone and max_depth < Int.max_value() {
      at == paragraphs.end
        and quotes_missing_remark(bodies, source.paragraphs[at - 1], citations[at - 1])
    }

    if quotes_missing_remark(bodies, source.paragraphs[at], citations[at]) {
      // A missing parent may have copied the older message, which is then quoted no deeper.
      max_depth = min(max_depth, source.paragraphs[at].depth - if is_orphan { 1 } else { 0 })
    }
  }

  has_lost = max_depth < Int.max_value()
  (depth, end) = if has_lost {
    newest_part(bodies, source, citations, paragraphs)
  } else {
    (0, paragraphs.end)
  }

  var quoted = List<Citation>()
  for at in paragraphs.start..min(end, paragraphs.end) {
    invariant if is_lone and citations[paragraphs.end - 1] is some(last) {
      quoted == if at < paragraphs.end { [] } else { [last] }
    }

    citation = citations[at] else continue
    paragraph = source.paragraphs[at]
    is_missing = has_lost and quotes_missing_remark(bodies, paragraph, citation)
    if paragraph.depth <= if is_missing { depth } else { max_depth } { quoted.push(citation) }
  }

  quoted
}

spec fn ends_with_lone(
  bodies: [Body],
  post: Size,
  citations: [Citation?],
  paragraphs: Span,
) -> Bool {
  source = bodies.get(post) else return false
  paragraphs.start < paragraphs.end <= source.paragraphs.size == citations.size
    and quotes_only(source, paragraphs.start, paragraphs.end, paragraphs.end - 1)
    and every at in paragraphs.start..paragraphs.end - 1 { citations[at] is none }
}

// Returns how deeply the latest message is quoted in these paragraphs, and the index at which the
// older ones start that were copied below it.
fn newest_part(
  bodies: [Body],
  source: Body,
  citations: [Citation?],
  paragraphs: Span,
) -> (Int, Size) {
  claim if paragraphs.size() > 0
      and (every at in paragraphs.start..paragraphs.end - 1 { citations.get(at) is some(none) }) {
    result.1 == paragraphs.end
      and source.paragraphs.get(paragraphs.end - 1) is some(last)
      and last.depth <= result.0
  }

  var depth = Int.max_value(), end = paragraphs.end
  for at in paragraphs.start..paragraphs.end {
    paragraph = source.paragraphs[at]
    has_remark = citations[at] is some(Citation { origin, .. })
      and not bodies[origin.post].remarks_in(origin.words).is_empty()
    if has_remark and paragraph.depth < depth { (depth, end) = (paragraph.depth, paragraphs.end) }
    if paragraph.depth == depth and source.has_header(paragraph) { end = min(end, at + 1) }
  }

  (depth, end)
}

// Whether a paragraph quotes a remark that nobody here typed.
fn quotes_missing_remark(bodies: [Body], paragraph: Paragraph, citation: Citation?) -> Bool {
  claim if result { paragraph.is_quoted() }

  if not paragraph.is_quoted() or paragraph.role is :divider or paragraph.is_attribution {
    return false
  }

  origin = citation?.origin else return true
  original = bodies[origin.post]
  original.is_quoted_at(origin.words.start) and original.own_remarks_in(origin.words).is_empty()
}

proof fn stay_listed(
  bodies: [Body],
  source: Body,
  citations: [Citation?],
  first: [Exchange],
  second: [Exchange],
) {
  claim every at in 0..citations.size {
    if is_answer_listed(bodies, source, citations, at, first)
        or is_answer_listed(bodies, source, citations, at, second) {
      is_answer_listed(bodies, source, citations, at, first + second)
    }
  }
}

// Returns the remarks that are answered by the words below these quotations. If those words are in
// the middle of a quotation, `nearest` is what's right above them.
fn answered(
  bodies: [Body],
  targets: [List<Citation?>],
  above: [Citation],
  nearest: Citation?,
  may_be_sign_off: Bool,
) -> List<Passage> {
  claim every remark in result {
    (any citation in above { is_remark_in(bodies, remark, citation.origin) })
      or (nearest is some(citation) and is_remark_in(bodies, remark, citation.origin))
  }

  claim if nearest is some(Citation { origin, .. }) and bodies.get(origin.post) is some(original) {
    every word in origin.words.start..origin.words.end {
      if original.is_addressed(origin.words, word) {
        any remark in result { remark.post == origin.post and remark.words.has(word) }
      }
    }
  }

  claim if above is [Citation { origin, .. }]
      and not may_be_sign_off
      and bodies.get(origin.post) is some(original) {
    every word in origin.words.start..origin.words.end {
      if original.is_addressed(origin.words, word) {
        any remark in result { remark.post == origin.post and remark.words.has(word) }
      }
    }
  }

  var remarks = quotes.addressed_remarks(bodies, above)
  if nearest is some(citation) {
    // The sender chose this place, so what's right above is answered even if it's older.
    chosen = quotes.addressed_remarks(bodies, [citation])
    for at, remark in chosen {
      invariant every done in chosen[..at] { remarks.has(done) }

      remarks.push_unique(remark)
    }
  } else if may_be_sign_off and is_whole_message(bodies, targets, remarks) {
    // What follows a whole message, when the reply has been made above it, is only a sign-off.
    return []
  }

  remarks
}

// Returns the sender's words from this paragraph up to the next that isn't their remark.
fn own_words_from(source: Body, first: Size) -> Span {
  proved require first < source.paragraphs.size and source.paragraphs[first].is_own_remark()
  claim result.start == source.paragraphs[first].words.start and source.has_only_own(result)

  proof body.tiles_are_in_order(
    source.paragraphs.map(paragraph => paragraph.words),
    source.words.size,
  )
  var end = first + 1
  while end < source.paragraphs.size and source.paragraphs[end].is_own_remark() { end += 1 }

  Span { start: source.paragraphs[first].words.start, end: source.paragraphs[end - 1].words.end }
}

// Whether these are several sentences, and nearly all that their sender said. Mail programs change
// enough of what they quote that it's seldom exactly all.
fn is_whole_message(bodies: [Body], targets: [List<Citation?>], remarks: [Passage]) -> Bool {
  typed = remarks.filter(remark => not quotes.is_stand_in(bodies, remark))
  if typed.map(remark => remark.post).max() is some(post) {
    said = bodies[post].paragraphs
      .filter(paragraph => paragraph.is_own_remark())
      .sum(paragraph => paragraph.words.size())
    return is_most_of(bodies, typed.filter(remark => remark.post == post), said)
  }

  by_post = remarks.group_by(remark => remark.post)
  known = by_post.map((_, each) => known_size(bodies, targets, each[0])).max() else return false
  is_most_of(bodies, remarks, known)
}

fn is_most_of(bodies: [Body], remarks: [Passage], word_count: Int) -> Bool {
  first = remarks[0]
  sentence = bodies[first.post].sentence_at(first.words.start)
  has_several = remarks.any(remark => {
    remark.post != first.post or bodies[first.post].sentence_at(remark.words.end - 1) != sentence
  })

  has_several and remarks.sum(remark => remark.words.size()) * 4 > word_count * 3
}

// Returns how many words a post has of the missing message that this remark of it stands in for.
// Other missing messages are at another depth, or beyond a header.
fn known_size(bodies: [Body], targets: [List<Citation?>], remark: Passage) -> Int {
  quoting = bodies[remark.post]
  depth = quoting.depth_at(remark.words.start)
  var size = 0
  for at, paragraph in quoting.paragraphs {
    if paragraph.depth != depth { continue }
    if quoting.has_header(paragraph) {
      if paragraph.words.start > remark.words.start { break }
      size = 0
    }

    origin = targets[remark.post][at]?.origin else continue
    size += bodies[origin.post].stand_in_remarks_in(origin.words).sum(words => words.size())
  }

  size
}

// The answers that each of a post's sentences drew, oldest first.
pub type Marks = Map<Size, List<Passage>>

// Returns each post's marks. `by_post` has each post's exchanges.
pub fn mark_sentences(bodies: [Body], by_post: [List<Exchange>]) -> List<Marks> {
  proved require every made in by_post {
    every exchange in made { is_remark(bodies, exchange.remark) }
  }

  claim result.size == bodies.size and are_marks_of(result, bodies, by_post)

  var marks = List.filled(bodies.size, Marks())
  for replier, made in by_post {
    invariant marks.size == bodies.size and are_marks_of(marks, bodies, by_post[..replier])

    for at, exchange in made {
      invariant every mark: Mark {
        has_mark(marks, mark)
          == (is_made(mark, bodies, by_post[..replier])
            or any done in made[..at] { makes(done, bodies, mark) })
      }

      add_marks(edit marks, bodies, exchange)
    }
  }

  marks
}

fn add_marks(edit marks: [Marks], bodies: [Body], exchange: Exchange) {
  proved require marks.size == bodies.size and is_remark(bodies, exchange.remark)
  claim every mark: Mark {
    has_mark(marks, mark) == (has_mark(old marks, mark) or makes(exchange, bodies, mark))
  }

  Exchange { remark, answer } = exchange
  source = bodies[remark.post]
  proof body.tiles_are_in_order(source.sentences, source.words.size)
  first = source.sentence_at(remark.words.start)
  for sentence in first..source.sentence_at(remark.words.end - 1) + 1 {
    invariant every mark: Mark {
      has_mark(marks, mark)
        == (has_mark(old marks, mark)
          or (mark.post == remark.post
            and first <= mark.sentence < sentence
            and mark.answer == answer))
    }

    marks[remark.post].get_or_insert(sentence, []).push_unique(answer)
  }
}
