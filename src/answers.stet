// Works out which earlier remarks a post answers, from where its own words stand among its
// quotations.
import ./body { Body, Span }
import ./concordance { Passage }
import ./mark_rules {
  Mark, are_marks_of, has_mark, has_no_remark_between, is_answer_listed, is_answered_right, is_made,
  is_own, is_real, is_remark_in, makes,
}
import ./quotes { Citation }

pub data Exchange { remark: Passage, answer: Passage }

// Returns the remarks that a post answers, in its order.
pub fn exchanges(bodies: [Body], post: Size, citations: [Citation?]) -> List<Exchange> {
  proved require post < bodies.size and citations.size == bodies[post].paragraphs.size
  proved require every at, paragraph in bodies[post].paragraphs {
    citations[at] is none or paragraph.is_quoted()
  }

  claim is_answered_right(bodies, post, citations, result)

  source = bodies[post]
  gist = source.gist() else return []

  is_on_top =
    not source.paragraphs.any(above => above.is_quoted() and above.words.start < gist.start)
  last_quoted = source.paragraphs.find_last_where(paragraph => paragraph.is_quoted()) else 0
  var found = List<Exchange>(), quoted = List<Citation>()
  for index, paragraph in source.paragraphs {
    invariant every exchange in found { is_real(bodies, post, citations, exchange) }
    invariant every at in 0..index { is_answer_listed(bodies, source, citations, at, found) }
    invariant are_unanswered(quoted, source, citations, index)
    invariant if citations.get(index - 1) is some(some(above)) { quoted.last() == above }

    if citations[index] is some(citation) {
      quoted.push(citation)
    } else if paragraph.is_own_remark() and not quoted.is_empty() {
      // Words below a header start another message, and aren't in the middle of a quotation.
      is_inside = index < last_quoted and source.paragraphs[index - 1].role is not :header
      remarks = answered(bodies, quoted, is_inside, may_be_sign_off: is_on_top and found.is_empty())
      answer = Passage { post, words: own_words_from(source, index) }
      made = remarks.map(remark => Exchange { remark, answer })
      prove is_answer_listed(bodies, source, citations, index, made)
      proof stay_listed(bodies, source, citations, found, made)
      found += made
      quoted.clear()
    }
  }

  if not found.is_empty() or not is_on_top { return found }

  // A reply on top answers the quotation below it, if the sender picked that out.
  remarks = quotes.addressed_remarks(bodies, quoted)
  if is_whole_message(bodies, remarks) { return [] }
  remarks.map(remark => Exchange { remark, answer: Passage { post, words: gist } })
}

// Whether these are all quoted above paragraph `next`, with none of the sender's words since.
spec fn are_unanswered(
  quoted: [Citation],
  source: Body,
  citations: [Citation?],
  next: Int,
) -> Bool {
  every citation in quoted {
    any at, found in citations {
      at < next and found == citation and has_no_remark_between(source, at, next)
    }
  }
}

proof fn stay_listed(
  bodies: [Body],
  source: Body,
  citations: [Citation?],
  first: [Exchange],
  second: [Exchange],
) {
  claim every at in 0..citations.size {
    if is_answer_listed(bodies, source, citations, at, first)
        or is_answer_listed(bodies, source, citations, at, second) {
      is_answer_listed(bodies, source, citations, at, first + second)
    }
  }
}

// Returns the remarks that are answered by the words below these quotations.
fn answered(
  bodies: [Body],
  above: [Citation],
  is_inside: Bool,
  may_be_sign_off: Bool,
) -> List<Passage> {
  claim every remark in result {
    any citation in above { is_remark_in(bodies, remark, citation.origin) }
  }

  claim if is_inside
      and above.last() is some(Citation { origin, .. })
      and bodies.get(origin.post) is some(original) {
    every word in origin.words.start..origin.words.end {
      if original.is_own_word(word) {
        any remark in result { remark.post == origin.post and remark.words.has(word) }
      }
    }
  }

  var remarks = quotes.addressed_remarks(bodies, above)
  if is_inside {
    // The sender chose this place, so what's right above is answered even if it's older.
    nearest = quotes.addressed_remarks(bodies, above.last_items(1))
    for at, remark in nearest {
      invariant every done in nearest[..at] { remarks.has(done) }

      remarks.push_unique(remark)
    }
  } else if may_be_sign_off and is_whole_message(bodies, remarks) {
    // What follows a whole message, when the reply has been made above it, is only a sign-off.
    return []
  }

  remarks
}

// Returns the sender's words from this paragraph up to the next quotation or aside.
fn own_words_from(source: Body, first: Size) -> Span {
  proved require first < source.paragraphs.size and source.paragraphs[first].is_own_remark()
  claim result.start == source.paragraphs[first].words.start and source.has_only_own(result)

  proof body.tiles_are_in_order(
    source.paragraphs.map(paragraph => paragraph.words),
    source.words.size,
  )
  var end = first + 1
  while end < source.paragraphs.size and source.paragraphs[end].is_own_remark() { end += 1 }

  Span { start: source.paragraphs[first].words.start, end: source.paragraphs[end - 1].words.end }
}

// Whether these are several sentences, and nearly all that their sender said. Mail programs change
// enough of what they quote that it's seldom exactly all.
fn is_whole_message(bodies: [Body], remarks: [Passage]) -> Bool {
  post = remarks.map(remark => remark.post).max() else return false
  source = bodies[post]
  quoted = remarks.filter(remark => remark.post == post).map(remark => remark.words)
  said = source.paragraphs
    .filter(paragraph => paragraph.is_own_remark())
    .sum(paragraph => paragraph.words.size())
  first_sentence = source.sentence_at(quoted[0].start)
  quoted.any(words => source.sentence_at(words.end - 1) != first_sentence)
    and quoted.sum(words => words.size()) * 4 > said * 3
}

// The answers that each of a post's sentences drew, oldest first.
pub type Marks = Map<Size, List<Passage>>

// Returns each post's marks. `by_post` has each post's exchanges.
pub fn mark_sentences(bodies: [Body], by_post: [List<Exchange>]) -> List<Marks> {
  proved require every made in by_post {
    every exchange in made { is_own(bodies, exchange.remark) }
  }

  claim result.size == bodies.size and are_marks_of(result, bodies, by_post)

  var marks = List.filled(bodies.size, Marks())
  for replier, made in by_post {
    invariant marks.size == bodies.size and are_marks_of(marks, bodies, by_post[..replier])

    for at, exchange in made {
      invariant every mark: Mark {
        has_mark(marks, mark)
          == (is_made(mark, bodies, by_post[..replier])
            or any done in made[..at] { makes(done, bodies, mark) })
      }

      add_marks(edit marks, bodies, exchange)
    }
  }

  marks
}

fn add_marks(edit marks: [Marks], bodies: [Body], exchange: Exchange) {
  proved require marks.size == bodies.size and is_own(bodies, exchange.remark)
  claim every mark: Mark {
    has_mark(marks, mark) == (has_mark(old marks, mark) or makes(exchange, bodies, mark))
  }

  Exchange { remark, answer } = exchange
  source = bodies[remark.post]
  proof body.tiles_are_in_order(source.sentences, source.words.size)
  first = source.sentence_at(remark.words.start)
  for sentence in first..source.sentence_at(remark.words.end - 1) + 1 {
    invariant every mark: Mark {
      has_mark(marks, mark)
        == (has_mark(old marks, mark)
          or (mark.post == remark.post
            and first <= mark.sentence < sentence
            and mark.answer == answer))
    }

    marks[remark.post].get_or_insert(sentence, []).push_unique(answer)
  }
}
