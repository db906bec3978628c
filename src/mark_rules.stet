// Says which sentences lead to which answers. Only claims use this module.
import ./answers { Exchange, Marks }
import ./authorship { is_marked }
import ./body { Body, Span }
import ./concordance { Passage }
import ./findings { Finding }
import ./quotes { Citation }

// Whether an answer to each of a post's paragraphs goes to what that was traced to, or to the
// paragraph itself if it stands in for a missing message.
pub spec fn are_targets(
  bodies: [Body],
  post: Size,
  findings: [Finding?],
  targets: [Citation?],
) -> Bool {
  paragraphs = bodies.get(post)?.paragraphs else return false
  targets.size == paragraphs.size == findings.size and every at, target in targets {
    if findings[at] is some(Finding { citation, .. }) {
      target is some(Citation { origin, .. }) and leads_on(bodies, citation.origin, origin)
    } else if paragraphs[at].role is :stand_in {
      target is some(Citation { origin, .. })
        and origin.post == post
        and origin.words == paragraphs[at].words
    } else {
      target is none
    }
  }
}

pub proof fn only_quotations_have_targets(
  bodies: [Body],
  post: Size,
  findings: [Finding?],
  targets: [Citation?],
) {
  require are_targets(bodies, post, findings, targets)
  require post < bodies.size, is_marked(bodies[post], findings)
  claim every at, paragraph in bodies[post].paragraphs {
    targets[at] is none or paragraph.is_quoted()
  }
}

// A target only differs from what was traced if there's nothing to mark there, as in a quotation
// that somebody else altered.
pub spec fn leads_on(bodies: [Body], traced: Passage, target: Passage) -> Bool {
  quoting = bodies.get(traced.post) else return false
  target == traced or every word in traced.words.start..traced.words.end {
    not quoting.is_addressed(traced.words, word)
  }
}

// Whether a post answers what it should. `citations` has the target of each of its paragraphs.
pub spec fn is_answered_right(
  bodies: [Body],
  post: Size,
  citations: [Citation?],
  exchanges: [Exchange],
) -> Bool {
  opaque
  replying = bodies.get(post) else return false
  (every exchange in exchanges { is_real(bodies, post, citations, exchange) })
    and every at in 0..citations.size {
      is_answer_listed(bodies, replying, citations, at, exchanges)
    }
}

// The answer is the sender's own words, and the remark is one that this post quotes: an earlier
// sender's own words, or those that stand in for a missing message. The answer is the first that
// the sender says below that quotation. If there's nothing below, it's on top of all the
// quotations.
pub spec fn is_real(
  bodies: [Body],
  post: Size,
  citations: [Citation?],
  exchange: Exchange,
) -> Bool {
  Exchange { remark, answer } = exchange
  replying = bodies.get(post) else return false
  answer.post == post and is_own(bodies, answer) and any at, found in citations {
    found is some(citation)
      and is_remark_in(bodies, remark, citation.origin)
      and (starts_next_remark(replying, at, answer.words.start)
        or (has_no_remark_between(replying, at, citations.size)
          and is_on_top(replying, answer.words)))
  }
}

// Whether a passage has some words, and its sender typed them all as remarks.
pub spec fn is_own(bodies: [Body], passage: Passage) -> Bool {
  source = bodies.get(passage.post) else return false
  source.has_only_own(passage.words)
}

pub spec fn is_remark(bodies: [Body], passage: Passage) -> Bool {
  source = bodies.get(passage.post) else return false
  source.has_only_remarks(passage.words)
}

pub spec fn is_remark_in(bodies: [Body], remark: Passage, origin: Passage) -> Bool {
  is_remark(bodies, remark) and remark.post == origin.post and remark.words.is_within(origin.words)
}

// Whether the sender's first remark below a paragraph starts at this word.
pub spec fn starts_next_remark(replying: Body, above: Int, word: Int) -> Bool {
  any at, paragraph in replying.paragraphs {
    at > above and paragraph.words.start == word and has_no_remark_between(replying, above, at)
  }
}

pub spec fn is_on_top(replying: Body, words: Span) -> Bool {
  every paragraph in replying.paragraphs {
    not paragraph.is_quoted() or words.start <= paragraph.words.start
  }
}

pub spec fn has_no_remark_between(replying: Body, above: Int, below: Int) -> Bool {
  every at, paragraph in replying.paragraphs {
    not (above < at < below and paragraph.is_own_remark())
  }
}

// If this paragraph is typed between two parts of a quotation, or is the first reply and follows a
// lone one, every word of a remark that's quoted right above it leads to it.
pub spec fn is_answer_listed(
  bodies: [Body],
  replying: Body,
  citations: [Citation?],
  at: Int,
  exchanges: [Exchange],
) -> Bool {
  paragraph = replying.paragraphs.get(at) else return true
  some(some(Citation { origin, .. })) = citations.get(at - 1) else return true
  original = bodies.get(origin.post) else return true
  not must_be_listed(replying, at) or every word in origin.words.start..origin.words.end {
    if original.is_addressed(origin.words, word) {
      any exchange in exchanges { leads_to(exchange, origin.post, word, paragraph.words) }
    }
  }
}

spec fn must_be_listed(replying: Body, at: Int) -> Bool {
  paragraph = replying.paragraphs.get(at) else return false
  is_between = paragraph.is_own_remark()
    and any below, other in replying.paragraphs { below > at and other.is_quoted() }

  is_between or replies_to_lone_quotation(replying, at)
}

// Whether this is the first paragraph in which the sender says something, and the one right above
// it is all that they've quoted so far.
pub spec fn replies_to_lone_quotation(replying: Body, at: Int) -> Bool {
  0 < at < replying.paragraphs.size
    and replying.is_first_to_say_something(at)
    and quotes_only(replying, 0, at, at - 1)
}

pub spec fn quotes_only(replying: Body, start: Int, end: Int, lone: Int) -> Bool {
  every at, each in replying.paragraphs {
    not (start <= at < end) or each.is_quoted() == (at == lone)
  }
}

pub spec fn leads_to(exchange: Exchange, post: Size, word: Int, typed: Span) -> Bool {
  Exchange { remark, answer } = exchange
  remark.post == post and remark.words.has(word) and answer.words.start == typed.start
}

pub spec fn has_no_lone_reply(replying: Body) -> Bool {
  every at in 0..replying.paragraphs.size { not replies_to_lone_quotation(replying, at) }
}

// Whether the last of these paragraphs is the only one that's quoted.
pub spec fn ends_with_lone(replying: Body, citations: [Citation?], paragraphs: Span) -> Bool {
  paragraphs.start < paragraphs.end <= replying.paragraphs.size == citations.size
    and quotes_only(replying, paragraphs.start, paragraphs.end, paragraphs.end - 1)
    and every at in paragraphs.start..paragraphs.end - 1 { citations[at] is none }
}

// Whether each of the remarks is one that some of these paragraphs lead to.
pub spec fn are_quoted_in(
  bodies: [Body],
  citations: [Citation?],
  paragraphs: Span,
  remarks: [Passage],
) -> Bool {
  every remark in remarks {
    any at in paragraphs.start..paragraphs.end {
      citations.get(at) is some(some(citation)) and is_remark_in(bodies, remark, citation.origin)
    }
  }
}

// Whether the remarks have every word that an answer to this paragraph would mark.
pub spec fn has_all_quoted_by(
  bodies: [Body],
  citations: [Citation?],
  at: Int,
  remarks: [Passage],
) -> Bool {
  some(some(Citation { origin, .. })) = citations.get(at) else return true
  original = bodies.get(origin.post) else return true
  every word in origin.words.start..origin.words.end {
    if original.is_addressed(origin.words, word) {
      any remark in remarks { remark.post == origin.post and remark.words.has(word) }
    }
  }
}

// Whether the exchanges pair just these remarks with the sender's words from this paragraph on.
pub spec fn are_answered_at(
  bodies: [Body],
  post: Size,
  paragraph: Size,
  remarks: [Passage],
  made: [Exchange],
) -> Bool {
  (every remark in remarks {
    any exchange in made { exchange.remark == remark }
  })
    and every exchange in made {
      remarks.has(exchange.remark)
        and exchange.answer.post == post
        and is_own(bodies, exchange.answer)
        and bodies.get(post)?.paragraphs.get(paragraph)?.words.start == exchange.answer.words.start
    }
}

// Whether each answer is real, and none is left out that the first `count` paragraphs have to list.
pub spec fn are_right_so_far(
  bodies: [Body],
  post: Size,
  citations: [Citation?],
  count: Int,
  found: [Exchange],
) -> Bool {
  replying = bodies.get(post) else return false
  (every exchange in found { is_real(bodies, post, citations, exchange) })
    and every at in 0..count { is_answer_listed(bodies, replying, citations, at, found) }
}

// That stays true when the next paragraph's answer is added, to some remarks that are quoted
// `above` it.
pub proof fn stay_right(
  bodies: [Body],
  post: Size,
  citations: [Citation?],
  above: Span,
  remarks: [Passage],
  found: [Exchange],
  made: [Exchange],
) {
  require post < bodies.size, are_right_so_far(bodies, post, citations, above.end, found)
  require has_no_remark_between(bodies[post], above.start - 1, above.end)
  require are_quoted_in(bodies, citations, above, remarks)
  require not must_be_listed(bodies[post], above.end)
    or has_all_quoted_by(bodies, citations, above.end - 1, remarks)
  require are_answered_at(bodies, post, above.end, remarks, made)
  claim are_right_so_far(bodies, post, citations, above.end + 1, found + made)

  prove every exchange in made { is_real(bodies, post, citations, exchange) }
  prove is_answer_listed(bodies, bodies[post], citations, above.end, made)
  prove every at in 0..above.end + 1 {
    is_answer_listed(bodies, bodies[post], citations, at, found + made)
  }
}

// A sentence of a post, and an answer that it might lead to.
pub data Mark { post: Size, sentence: Size, answer: Passage }

// Whether each sentence leads to the answers to the remarks that have some of it, and to no others.
pub spec fn are_marks_of(marks: [Marks], bodies: [Body], by_post: [List<Exchange>]) -> Bool {
  every mark: Mark { has_mark(marks, mark) == is_made(mark, bodies, by_post) }
}

pub spec fn has_mark(marks: [Marks], mark: Mark) -> Bool {
  marks.get(mark.post) is some(of_post)
    and of_post.get(mark.sentence) is some(answers)
    and answers.has(mark.answer)
}

pub spec fn is_made(mark: Mark, bodies: [Body], by_post: [List<Exchange>]) -> Bool {
  any made in by_post {
    any exchange in made { makes(exchange, bodies, mark) }
  }
}

pub spec fn makes(exchange: Exchange, bodies: [Body], mark: Mark) -> Bool {
  Exchange { remark, answer } = exchange
  words = bodies.get(mark.post)?.sentences.get(mark.sentence) else return false
  answer == mark.answer
    and remark.post == mark.post
    and remark.words.start < words.end
    and words.start < remark.words.end
}
