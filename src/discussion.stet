// Everything that's known about the messages, whatever the screen shows of it.
import ./answers { Exchange, Marks }
import ./authorship { is_marked }
import ./body { Body, Span }
import ./concordance { Concordance, Passage }
import ./doubles { are_shown_once }
import ./findings { Finding, if_foldable, is_folded }
import ./fold_rules { foldable, is_folded_right }
import ./mail { Message }
import ./mark_rules { Mark, are_marks_of, are_targets, is_answered_right, is_made }
import ./quotes { Citation }
import ./sign_off_rules { have_their_role, are_sign_offs, only_signs_off, spare_replies }
import ./sign_offs { SignOff }
import ./targets
import ./thread { Thread }
import ./typeset

// Each list has an item for each of the thread's posts.
pub type Discussion {
  pub readonly thread: Thread,
  pub readonly replies: List<List<Size>>,
  pub readonly bodies: List<Body>,
  pub readonly index: Concordance,
  // What each of a post's paragraphs has been traced to, and how.
  pub readonly findings: List<List<Finding?>>,
  // Its sign-offs that are repeats, in order.
  pub readonly sign_offs: List<List<SignOff>>,
  // Its body as it was before those were found, when they still counted as remarks.
  pub readonly unsigned: ProofOnly<List<Body>>,
  // What an answer to each of its paragraphs is an answer to.
  targets: ProofOnly<List<List<Citation?>>>,
  // The remarks that a post answers.
  pub readonly exchanges: List<List<Exchange>>,
  marks: List<Marks>,
}
  claim @thread.posts.size
    == @bodies.size
    == @findings.size
    == @sign_offs.size
    == @unsigned.size
    == @targets.size
    == @exchanges.size
    == @marks.size
  claim every index, post in @thread.posts { @bodies[index].text == post.message.text }
  claim every index, post in @thread.posts {
    is_folded_right(@bodies, index, post.parent, foldable(@findings[index]))
  }
  claim every post, each in @bodies { is_marked(each, @findings[post]) }
  claim every post, each in @sign_offs {
    are_sign_offs(@thread.posts, @bodies, post, each) and have_their_role(@bodies[post], each)
  }
  claim every post, each in @sign_offs {
    only_signs_off(@bodies[post], @unsigned[post], each) and spare_replies(@unsigned[post], each)
  }
  claim every post, each in @targets { are_targets(@bodies, post, @findings[post], each) }

  claim every post, made in @exchanges { is_answered_right(@bodies, post, @targets[post], made) }

  claim are_marks_of(@marks, @bodies, @exchanges)

pub fn Discussion.new(messages: [Message]) -> Discussion {
  claim are_shown_once(messages, result.thread.posts.map(post => post.message))

  whole = Thread.new(messages)
  var bodies = whole.posts.map(post => Body.new(post.message.text))
  index = Concordance.new(bodies)
  found = authorship.settle(whole.posts, edit bodies, index)
  spec unsigned = bodies
  signed = sign_offs.settle(whole.posts, edit bodies)
  prove every post, each in found {
    is_folded_right(bodies, post, whole.posts[post].parent, foldable(each))
  } by {
    fold_rules.is_still_folded_right(
      unsigned,
      bodies,
      post,
      whole.posts[post].parent,
      foldable(each),
    )
  }

  prove every post, each in bodies { is_marked(each, found[post]) }

  addressed = targets.find_all(bodies, index, found)
  prove every post, each in addressed {
    every at, paragraph in bodies[post].paragraphs { each[at] is none or paragraph.is_quoted() }
  } by {
    mark_rules.only_quotations_have_targets(bodies, post, found[post], each)
  }

  exchanges = List.filled_by(bodies.size, post => {
    answers.exchanges(bodies, post, addressed, whole.posts[post].is_orphan)
  })

  // Without this step, the proof takes a minute longer.
  prove every post, made in exchanges { is_answered_right(bodies, post, addressed[post], made) }

  marks = answers.mark_sentences(bodies, exchanges)
  Discussion {
    replies: whole.replies(),
    thread: whole,
    bodies,
    index,
    findings: found,
    sign_offs: signed,
    unsigned: proof_only(unsigned),
    targets: proof_only(addressed),
    exchanges,
    marks,
  }
}

pub fn Discussion.sender(self, post: Size) -> Str { @thread.posts[post].message.sender }

pub fn Discussion.gist(self, post: Size) -> Passage? {
  Passage { post, words: try @bodies[post].gist() }
}

// Returns the passage that best stands for some quoted paragraphs, which all have to be repeats.
pub fn Discussion.gist_of_fold(self, post: Size, paragraphs: Span) -> Passage {
  claim any at in paragraphs.start..paragraphs.end {
    if_foldable(@findings[post][at]) is some(repeat)
      and result.post == repeat.origin.post
      and result.words.is_within(repeat.origin.words)
  }

  repeats = @findings[post][paragraphs.start..paragraphs.end].filter_map(each => if_foldable(each))
  remarks = quotes.addressed_remarks(@bodies, repeats)
  remarks.first_where(remark => not @bodies[remark.post].is_greeting(remark.words))
    else repeats[0].origin
}

pub spec fn Discussion.drawn_by(self, post: Size, sentence: Size) -> [Passage] {
  marks = @marks.get(post) else return []
  marks.get(sentence) else []
}

pub fn Discussion.answers_to(self, post: Size, sentence: Size) -> [Passage] {
  claim result == @drawn_by(post, sentence)
  claim every answer: Passage {
    result.has(answer) == is_made(Mark { post, sentence, answer }, @bodies, @exchanges)
  }

  @marks[post].get(sentence) else []
}

// Returns the replies to a post that answer none of its sentences in particular.
pub fn Discussion.general_replies(self, post: Size) -> List<Size> {
  @replies[post].filter(
    reply => not @exchanges[reply].any(exchange => exchange.remark.post == post)
  )
}

// Returns the remark that some words answer, or the last one if they answer several.
pub fn Discussion.remark_answered(self, words: Passage) -> Passage? {
  @exchanges[words.post].last_where(exchange => exchange.answer.overlaps(words))?.remark
}

// Returns a passage on one line, with … wherever it cuts into a sentence.
pub fn Discussion.preview(self, passage: Passage, columns: Size) -> Text {
  source = @bodies[passage.post]
  before = if source.is_between_sentences(passage.words.start) { "" } else { "…" }
  after = if source.is_between_sentences(passage.words.end) { "" } else { "…" }
  "{before}{@words_of(passage, columns)}{after}"
}

pub fn Discussion.words_of(self, passage: Passage, columns: Size) -> Text {
  typeset.preview(@bodies[passage.post], passage.words, columns)
}
