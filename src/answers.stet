// Works out which earlier remarks a post answers, from where its own words stand among its
// quotations.
import ./body { Body, Span }
import ./concordance { Passage }
import ./mark_rules {
  Mark, are_answered_at, are_marks_of, are_quoted_in, are_right_so_far, ends_with_lone,
  has_all_quoted_by, has_mark, has_no_lone_reply, has_no_remark_between, is_answered_right, is_made,
  is_remark, is_remark_in, makes,
}
import ./quotes { Citation }

pub data Exchange { remark: Passage, answer: Passage }

// Returns the remarks that a post answers, in its order. `targets` has what an answer to each
// paragraph of each post goes to, and `is_orphan` says that this one's parent is missing.
pub fn exchanges(
  bodies: [Body],
  post: Size,
  targets: [List<Citation?>],
  is_orphan: Bool,
) -> List<Exchange> {
  proved require post < bodies.size == targets.size
  proved require targets[post].size == bodies[post].paragraphs.size
  proved require every at, paragraph in bodies[post].paragraphs {
    targets[post][at] is none or paragraph.is_quoted()
  }

  claim is_answered_right(bodies, post, targets[post], result)

  source = bodies[post]
  gist = source.gist() else return []
  has_reply_on_top =
    not source.paragraphs.any(above => above.is_quoted() and above.words.start < gist.start)
  reply = Reply { bodies, targets, post, is_orphan }
  found = reply.answers_below_quotations(has_reply_on_top)

  // Words in a copy that answer nothing may be from a missing message, which the reply is to.
  has_lost_copy = source.paragraphs.any(each => each.is_own_remark() and each.is_below_header)
  if not found.is_empty() or not has_reply_on_top or has_lost_copy { return found }

  reply.remarks_for_reply_on_top()
    .map(remark => Exchange { remark, answer: Passage { post, words: gist } })
}

type Reply { bodies: [Body], targets: [List<Citation?>], post: Size, is_orphan: Bool }
  claim @post < @bodies.size == @targets.size
  claim @targets[@post].size == @bodies[@post].paragraphs.size
  claim every at, paragraph in @bodies[@post].paragraphs {
    @targets[@post][at] is none or paragraph.is_quoted()
  }

// Pairs each of the sender's remarks with what's quoted since the one before it.
fn Reply.answers_below_quotations(self, has_reply_on_top: Bool) -> List<Exchange> {
  proved require not has_reply_on_top or has_no_lone_reply(@bodies[@post])
  claim are_right_so_far(@bodies, @post, @targets[@post], @targets[@post].size, result)

  source = @bodies[@post]
  last_quoted = source.paragraphs.find_last_where(paragraph => paragraph.is_quoted()) else 0
  var found = List<Exchange>(), start = 0
  for index, paragraph in source.paragraphs {
    invariant are_right_so_far(@bodies, @post, @targets[@post], index, found)
    invariant start <= index and has_no_remark_between(source, start - 1, index)
    invariant start == 0 or source.paragraphs[start - 1].is_own_remark()

    if not paragraph.is_own_remark() { continue }

    // Words below a header start another message, and aren't in the middle of a quotation.
    is_between = 0 < index < last_quoted and source.paragraphs[index - 1].role is not :header
    above = Span { start, end: index }
    remarks = if is_between {
      @remarks_for_answer_between(above)
    } else {
      @remarks_for_last_answer(above, may_be_sign_off: has_reply_on_top and found.is_empty())
    }

    made = answered_by(@bodies, @post, index, remarks)
    proof mark_rules.stay_right(@bodies, @post, @targets[@post], above, remarks, found, made)
    found += made
    start = index + 1
  }

  found
}

// An answer between two parts of a quotation is to what's quoted `above` it. The sender chose this
// place, so the nearest of that is answered even if it's older.
fn Reply.remarks_for_answer_between(self, above: Span) -> List<Passage> {
  proved require 0 < above.end <= @targets[@post].size
  proved require above.size() > 0 or @targets[@post][above.end - 1] is none
  claim are_quoted_in(@bodies, @targets[@post], above, result)
  claim has_all_quoted_by(@bodies, @targets[@post], above.end - 1, result)

  quoted = @answerable(above)
  var remarks = quotes.addressed_remarks(@bodies, quoted)
  nearest = @targets[@post][above.end - 1] else quoted.last() else return remarks
  chosen = quotes.addressed_remarks(@bodies, [nearest])
  for at, remark in chosen {
    invariant every done in chosen[..at] { remarks.has(done) }

    remarks.push_unique(remark)
  }

  remarks
}

// The last answer is to what's quoted `above` it. But what follows a whole message, when the reply
// has been made on top, is only a sign-off.
fn Reply.remarks_for_last_answer(self, above: Span, may_be_sign_off: Bool) -> List<Passage> {
  proved require above.end <= @targets[@post].size
  claim are_quoted_in(@bodies, @targets[@post], above, result)
  claim if not may_be_sign_off and ends_with_lone(@bodies[@post], @targets[@post], above) {
    has_all_quoted_by(@bodies, @targets[@post], above.end - 1, result)
  }

  remarks = quotes.addressed_remarks(@bodies, @answerable(above))
  if may_be_sign_off and is_whole_message(@bodies, @targets, remarks) { [] } else { remarks }
}

// A reply on top is to what's quoted below the sender's last words, if they picked that out.
fn Reply.remarks_for_reply_on_top(self) -> List<Passage> {
  claim every remark in result {
    any at, found in @targets[@post] {
      found is some(citation)
        and is_remark_in(@bodies, remark, citation.origin)
        and has_no_remark_between(@bodies[@post], at, @targets[@post].size)
    }
  }

  paragraphs = @bodies[@post].paragraphs
  last_own = paragraphs.find_last_where(each => each.is_own_remark()) else -1
  below = Span { start: last_own + 1, end: paragraphs.size }
  remarks = quotes.addressed_remarks(@bodies, @answerable(below))
  if is_whole_message(@bodies, @targets, remarks) { [] } else { remarks }
}

// Returns what these paragraphs quote. If some are from a missing message, it leaves out the older
// quotations that came along with that.
fn Reply.answerable(self, paragraphs: Span) -> List<Citation> {
  proved require paragraphs.end <= @targets[@post].size
  claim every citation in result {
    any at in paragraphs.start..paragraphs.end { @targets[@post][at] == some(citation) }
  }

  // A lone quotation at the end is never left out.
  claim if ends_with_lone(@bodies[@post], @targets[@post], paragraphs)
      and @targets[@post][paragraphs.end - 1] is some(citation) {
    result == [citation]
  }

  citations = @targets[@post]
  missing_depth = @shallowest_missing(paragraphs)
  newest = if missing_depth is none { none } else { @newest_message(paragraphs) }
  var quoted = List<Citation>()
  for at in paragraphs.start..(newest?.end else paragraphs.end) {
    invariant if ends_with_lone(@bodies[@post], citations, paragraphs)
        and citations[paragraphs.end - 1] is some(last) {
      quoted == if at < paragraphs.end { [] } else { [last] }
    }

    citation = citations[at] else continue
    if not @is_older(at, missing_depth, newest) { quoted.push(citation) }
  }

  quoted
}

// Returns the least depth at which these paragraphs quote a missing message, if they do.
fn Reply.shallowest_missing(self, paragraphs: Span) -> Size? {
  claim if result is not none {
    any at in paragraphs.start..paragraphs.end { @quotes_missing_remark(at) }
  }

  var least: Size? = none
  for at in paragraphs.start..paragraphs.end {
    depth = @bodies[@post].paragraphs[at].depth
    if @quotes_missing_remark(at) { least = min(least else depth, depth) }
  }

  least
}

// How deeply the latest message is quoted in some paragraphs, and the paragraph at which the older
// ones start that were copied below it.
data Newest { depth: Size, end: Size }

// Returns none if these paragraphs lead to no remark.
fn Reply.newest_message(self, paragraphs: Span) -> Newest? {
  proved require paragraphs.end <= @targets[@post].size
  claim if result is some(found) { paragraphs.start < found.end <= paragraphs.end }
  claim if result is some(found)
      and (every at in paragraphs.start..paragraphs.end - 1 { @targets[@post][at] is none }) {
    found.end == paragraphs.end
      and found.depth == @bodies[@post].paragraphs[paragraphs.end - 1].depth
  }

  source = @bodies[@post]
  var newest: Newest? = none
  for at in paragraphs.start..paragraphs.end {
    paragraph = source.paragraphs[at]
    has_remark = @targets[@post][at] is some(Citation { origin, .. })
      and not @bodies[origin.post].remarks_in(origin.words).is_empty()
    if has_remark and (newest is not some(above) or paragraph.depth < above.depth) {
      newest = Newest { depth: paragraph.depth, end: paragraphs.end }
    }

    if edit newest is some(found)
        and paragraph.depth == found.depth
        and source.has_header(paragraph) {
      found.end = min(found.end, at + 1)
    }
  }

  newest
}

// Whether a quotation only came along with that of a missing message, which is at `missing_depth`.
fn Reply.is_older(self, at: Size, missing_depth: Size?, newest: Newest?) -> Bool {
  depth = @bodies[@post].paragraphs[at].depth
  missing = missing_depth else return false
  if @quotes_missing_remark(at) { return newest is some(latest) and depth > latest.depth }

  // A missing parent may have copied the older message, which is then quoted no deeper.
  if @is_orphan { depth >= missing } else { depth > missing }
}

// Whether a paragraph quotes a remark that nobody here typed.
fn Reply.quotes_missing_remark(self, at: Size) -> Bool {
  claim if result { @bodies[@post].paragraphs[at].is_quoted() }

  paragraph = @bodies[@post].paragraphs[at]
  if not paragraph.is_quoted() or paragraph.role is :divider or paragraph.is_attribution {
    return false
  }

  origin = @targets[@post][at]?.origin else return true
  original = @bodies[origin.post]
  original.is_quoted_at(origin.words.start) and original.own_remarks_in(origin.words).is_empty()
}

// Pairs each remark with the sender's words from this paragraph on.
fn answered_by(bodies: [Body], post: Size, paragraph: Size, remarks: [Passage]) -> List<Exchange> {
  proved require bodies.get(post)?.paragraphs.get(paragraph) is some(typed)
    and typed.is_own_remark()
  claim are_answered_at(bodies, post, paragraph, remarks, result)

  if remarks.is_empty() { return [] }
  answer = Passage { post, words: own_words_from(bodies[post], paragraph) }
  remarks.map(remark => Exchange { remark, answer })
}

// Returns the sender's words from this paragraph up to the next that isn't their remark.
fn own_words_from(source: Body, first: Size) -> Span {
  proved require first < source.paragraphs.size and source.paragraphs[first].is_own_remark()
  claim result.start == source.paragraphs[first].words.start and source.has_only_own(result)

  proof body.tiles_are_in_order(
    source.paragraphs.map(paragraph => paragraph.words),
    source.words.size,
  )
  var end = first + 1
  while end < source.paragraphs.size and source.paragraphs[end].is_own_remark() { end += 1 }

  Span { start: source.paragraphs[first].words.start, end: source.paragraphs[end - 1].words.end }
}

// Whether these are several sentences, and nearly all that their sender said. Mail programs change
// enough of what they quote that it's seldom exactly all.
fn is_whole_message(bodies: [Body], targets: [List<Citation?>], remarks: [Passage]) -> Bool {
  typed = remarks.filter(remark => not quotes.is_stand_in(bodies, remark))
  if typed.map(remark => remark.post).max() is some(post) {
    said = bodies[post].paragraphs
      .filter(paragraph => paragraph.is_own_remark())
      .sum(paragraph => paragraph.words.size())
    return is_most_of(bodies, typed.filter(remark => remark.post == post), said)
  }

  by_post = remarks.group_by(remark => remark.post)
  known = by_post.map((_, each) => known_size(bodies, targets, each[0])).max() else return false
  is_most_of(bodies, remarks, known)
}

fn is_most_of(bodies: [Body], remarks: [Passage], word_count: Int) -> Bool {
  first = remarks[0]
  sentence = bodies[first.post].sentence_at(first.words.start)
  has_several = remarks.any(remark => {
    remark.post != first.post or bodies[first.post].sentence_at(remark.words.end - 1) != sentence
  })

  has_several and remarks.sum(remark => remark.words.size()) * 4 > word_count * 3
}

// Returns how many words a post has of the missing message that this remark of it stands in for.
// Other missing messages are at another depth, or beyond a header.
fn known_size(bodies: [Body], targets: [List<Citation?>], remark: Passage) -> Int {
  quoting = bodies[remark.post]
  depth = quoting.depth_at(remark.words.start)
  var size = 0
  for at, paragraph in quoting.paragraphs {
    if paragraph.depth != depth { continue }
    if quoting.has_header(paragraph) {
      if paragraph.words.start > remark.words.start { break }
      size = 0
    }

    origin = targets[remark.post][at]?.origin else continue
    size += bodies[origin.post].stand_in_remarks_in(origin.words).sum(words => words.size())
  }

  size
}

// The answers that each of a post's sentences drew, oldest first.
pub type Marks = Map<Size, List<Passage>>

// Returns each post's marks. `by_post` has each post's exchanges.
pub fn mark_sentences(bodies: [Body], by_post: [List<Exchange>]) -> List<Marks> {
  proved require every made in by_post {
    every exchange in made { is_remark(bodies, exchange.remark) }
  }

  claim result.size == bodies.size and are_marks_of(result, bodies, by_post)

  var marks = List.filled(bodies.size, Marks())
  for replier, made in by_post {
    invariant marks.size == bodies.size and are_marks_of(marks, bodies, by_post[..replier])

    for at, exchange in made {
      invariant every mark: Mark {
        has_mark(marks, mark)
          == (is_made(mark, bodies, by_post[..replier])
            or any done in made[..at] { makes(done, bodies, mark) })
      }

      add_marks(edit marks, bodies, exchange)
    }
  }

  marks
}

fn add_marks(edit marks: [Marks], bodies: [Body], exchange: Exchange) {
  proved require marks.size == bodies.size and is_remark(bodies, exchange.remark)
  claim every mark: Mark {
    has_mark(marks, mark) == (has_mark(old marks, mark) or makes(exchange, bodies, mark))
  }

  Exchange { remark, answer } = exchange
  source = bodies[remark.post]
  proof body.tiles_are_in_order(source.sentences, source.words.size)
  first = source.sentence_at(remark.words.start)
  for sentence in first..source.sentence_at(remark.words.end - 1) + 1 {
    invariant every mark: Mark {
      has_mark(marks, mark)
        == (has_mark(old marks, mark)
          or (mark.post == remark.post
            and first <= mark.sentence < sentence
            and mark.answer == answer))
    }

    marks[remark.post].get_or_insert(sentence, []).push_unique(answer)
  }
}
