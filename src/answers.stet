// Works out which earlier remarks a post answers, from where its own words stand among its
// quotations.
import ./body { Body, Span }
import ./concordance { Passage }
import ./quotes { Citation }

pub data Exchange { remark: Passage, answer: Passage }

// Returns the remarks that a post answers, in its order.
pub fn exchanges(bodies: [Body], post: Size, citations: [Citation?]) -> List<Exchange> {
  source = bodies[post]
  gist = source.gist() else return []

  last_quoted = source.paragraphs.find_last_where(paragraph => paragraph.is_quoted()) else 0
  var found = List<Exchange>(), quoted = List<Citation>()
  for index, paragraph in source.paragraphs {
    if citations[index] is some(citation) {
      quoted.push(citation)
    } else if paragraph.is_own_remark() and not quoted.is_empty() {
      above = replace(edit quoted, [])
      var remarks = quotes.addressed_remarks(bodies, above)

      // Words below a header start another message, and aren't in the middle of a quotation.
      if index < last_quoted and source.paragraphs[index - 1].role is not :header {
        // The sender chose this place, so what's right above is answered even if it's older.
        for nearest in quotes.addressed_remarks(bodies, above.last_items(1)) {
          remarks.push_unique(nearest)
        }
      } else if gist.start < paragraph.words.start and is_whole_message(bodies, remarks) {
        // What follows a whole message, when the reply has been made above it, is only a sign-off.
        continue
      }

      answer = Passage { post, words: own_words_from(source, index, citations) }
      for remark in remarks { found.push(Exchange { remark, answer }) }
    }
  }

  if not found.is_empty() { return found }

  // A reply on top answers the quotation below it, if the sender picked that out.
  remarks = quotes.addressed_remarks(bodies, quoted)
  if is_whole_message(bodies, remarks) { return [] }
  remarks.map(remark => Exchange { remark, answer: Passage { post, words: gist } })
}

// Returns the sender's words from this paragraph up to the next quotation or aside.
fn own_words_from(source: Body, first: Size, citations: [Citation?]) -> Span {
  var end = first + 1
  while end < citations.size and source.paragraphs[end].is_own_remark() and citations[end] is none {
    end += 1
  }

  Span { start: source.paragraphs[first].words.start, end: source.paragraphs[end - 1].words.end }
}

// Whether these are several sentences, and nearly all that their sender said. Mail programs change
// enough of what they quote that it's seldom exactly all.
fn is_whole_message(bodies: [Body], remarks: [Passage]) -> Bool {
  post = remarks.map(remark => remark.post).max() else return false
  source = bodies[post]
  quoted = remarks.filter(remark => remark.post == post).map(remark => remark.words)
  said = source.paragraphs
    .filter(paragraph => paragraph.is_own_remark())
    .sum(paragraph => paragraph.words.size())
  first_sentence = source.sentence_at(quoted[0].start)
  quoted.any(words => source.sentence_at(words.end - 1) != first_sentence)
    and quoted.sum(words => words.size()) * 4 > said * 3
}

// The answers that each of a post's sentences drew, oldest first.
pub type Marks = Map<Size, List<Passage>>

// Returns each post's marks. `by_post` has each post's exchanges.
pub fn mark_sentences(bodies: [Body], by_post: [List<Exchange>]) -> List<Marks> {
  var marks = List.filled(bodies.size, Marks())
  for made in by_post {
    for Exchange { remark, answer } in made {
      source = bodies[remark.post]
      for sentence in source.sentence_at(remark.words.start)..=source.sentence_at(
        remark.words.end - 1
      ) {
        marks[remark.post].get_or_insert(sentence, []).push_unique(answer)
      }
    }
  }

  marks
}
