// Decides whose words each paragraph has.
//
// Text without quote marks counts as the sender's own until it's found in an earlier message, and
// that may show one paragraph to be several. So the posts are settled in turn, oldest first.
import ./alterations
import ./body { Body, Paragraph, Span, are_unsettled, has_same_paragraphs, has_same_text }
import ./concordance { Concordance, Passage, Position }
import ./context { Context }
import ./copy_gaps { Follower }
import ./findings { Finding, if_foldable, is_folded }
import ./fold_rules { foldable, is_folded_right }
import ./missing { Finder, Missing, Quoters }
import ./quotes
import ./thread { Post }
import ./wraps

// Whether no paragraph that was traced to an earlier message counts as the sender's or as a missing
// message's, and no other is taken for a quotation unless it has quote marks or is below a header.
pub spec fn is_marked(copying: Body, findings: [Finding?]) -> Bool {
  opaque
  findings.size == copying.paragraphs.size and every at, paragraph in copying.paragraphs {
    has_right_role(paragraph, is_traced: findings[at] is not none)
  }
}

spec fn has_right_role(paragraph: Paragraph, is_traced: Bool) -> Bool {
  if paragraph.role is :copied and paragraph.depth > 0 { return false }

  if is_traced {
    paragraph.is_quoted() and paragraph.role is not :stand_in
  } else {
    not paragraph.is_quoted() or paragraph.depth > 0 or paragraph.is_below_header
  }
}

// Splits each body's paragraphs where their author changes, and marks those that were copied.
// Returns each post's findings.
pub fn settle(posts: [Post], edit bodies: [Body], index: Concordance) -> List<List<Finding?>> {
  proved require posts.size == bodies.size and index.covers(bodies)
  proved require every each in bodies { are_unsettled(each.paragraphs) }
  claim bodies.size == (old bodies).size
  claim every post, each in bodies { has_same_text(each, (old bodies)[post]) }
  claim result.size == bodies.size
  claim every post, each in bodies { is_marked(each, result[post]) }
  claim every post, each in result {
    is_folded_right(bodies, post, posts[post].parent, foldable(each))
  }

  var earlier = List<List<Finding?>>(), quoters = Quoters.new()
  for post in 0..bodies.size {
    invariant bodies.size == (old bodies).size and earlier.size == post
    invariant every at in post..bodies.size { are_unsettled(bodies[at].paragraphs) }

    // The posts that are settled stay right, since each turn only changes a later one.
    invariant every at, each in earlier {
      is_folded_right(bodies, at, posts[at].parent, foldable(each))
    }

    spec before = bodies
    quoter = quoters.for_parent_of(posts[post])
    reading = settle_post(edit bodies, Context { index, posts, post, quoter, earlier })
    quoters.add(bodies, posts, post)
    prove every at, each in earlier {
      is_folded_right(bodies, at, posts[at].parent, foldable(each))
    } by {
      fold_rules.is_still_folded_right(before, bodies, at, posts[at].parent, foldable(each))
    }

    earlier.push(take reading.findings)
  }

  earlier
}

fn settle_post(edit bodies: [Body], context: Context) -> Reading {
  proved require can_read(bodies, context)
  claim bodies.size == (old bodies).size
    and has_same_text(bodies[context.post], (old bodies)[context.post])
  claim every at, each in bodies { at == context.post or each == (old bodies)[at] }
  claim is_folded_right(bodies, context.post, context.parent(), foldable(result.findings))
  claim is_marked(bodies[context.post], result.findings)

  reading = read_with_bare_copies(edit bodies, context)
  spec unmarked = bodies
  mark_copies(edit bodies[context.post], reading)
  proof fold_rules.is_still_folded_right(
    unmarked,
    bodies,
    context.post,
    context.parent(),
    foldable(reading.findings),
  )
  reading
}

spec fn can_read(bodies: [Body], context: Context) -> Bool {
  context.post < bodies.size == context.posts.size
    and are_unsettled(bodies[context.post].paragraphs)
    and context.index.covers(bodies)
}

// Whether `reading` is of this post as it's now split, and no other post has changed.
spec fn is_read(bodies: [Body], before: [Body], context: Context, reading: Reading) -> Bool {
  Context { posts, post, .. } = context
  post < bodies.size
    and bodies.size == before.size == posts.size
    and (every at, each in bodies { at == post or each == before[at] })
    and has_same_text(bodies[post], before[post])
    and are_unsettled(bodies[post].paragraphs)
    and is_folded_right(bodies, post, posts[post].parent, foldable(reading.findings))
    and reading.findings.size == bodies[post].paragraphs.size
}

// A "wrote:" line with no quote marks below it starts a copy if the next paragraph is then folded.
// All such lines are tried at once, since a copy of a copy has one for each message.
fn read_with_bare_copies(edit bodies: [Body], context: Context) -> Reading {
  proved require can_read(bodies, context)
  claim is_read(bodies, old bodies, context, result)

  post = context.post
  reading = split_and_read(edit bodies, context)
  var headers = bodies[post].bare_attributions()
  headers.retain(lines => may_start_copy(bodies, context, lines, reading))
  spec unheaded = bodies
  while not headers.is_empty() {
    invariant bodies == unheaded and every lines in headers { bodies[post].could_be_header(lines) }

    before = copy bodies[post]
    bodies[post].start_copies_at(headers)
    trial = split_and_read(edit bodies, context)
    kept = headers.filter(lines => is_line_folded(bodies[post], trial, lines.end))
    if kept.size == headers.size { return trial }

    bodies[post] = before
    headers = kept
  }

  reading
}

// Whether a "wrote:" line is worth a try: it isn't copied itself, and the next line isn't new.
fn may_start_copy(bodies: [Body], context: Context, lines: Span, reading: Reading) -> Bool {
  Context { index, post, .. } = context
  next = Passage { post, words: bodies[post].lines[lines.end].words }
  not is_line_folded(bodies[post], reading, lines.start)
    and index.search(bodies, next, Position { post: 0, word: 0 }, post - 1, _ => true) is not none
}

fn is_line_folded(copying: Body, reading: Reading, line: Size) -> Bool {
  is_folded(reading.findings[copying.paragraph_at(copying.lines[line].words.start)])
}

fn split_and_read(edit bodies: [Body], context: Context) -> Reading {
  proved require can_read(bodies, context)
  claim is_read(bodies, old bodies, context, result)

  post = context.post
  var reading = read_post(bodies, context)
  if not reading.turns.is_empty() {
    bodies[post].start_paragraphs_at(reading.turns)
    reading = read_post(bodies, context)
  }

  // This comes second, since the parts of a paragraph that was just split may be repeats.
  inherited = repeated_turns(bodies, post, reading.findings)
  if not inherited.is_empty() {
    bodies[post].start_paragraphs_at(inherited)
    reading = read_post(bodies, context)
  }

  reading
}

fn mark_copies(edit copying: Body, reading: Reading) {
  proved require are_unsettled(copying.paragraphs)
  proved require reading.findings.size == copying.paragraphs.size
  claim has_same_paragraphs(copying, old copying)
  claim is_marked(copying, reading.findings)

  for at, finding in reading.findings {
    invariant every index, paragraph in copying.paragraphs {
      if index < at {
        has_right_role(paragraph, is_traced: reading.findings[index] is not none)
      } else {
        paragraph.role is not :copied | :stand_in
      }
    }

    paragraph = copy copying.paragraphs[at]
    is_in_missing_copy = paragraph.is_below_header and reading.missing.copied.has(at)
    if finding is none
        and (paragraph.depth > 0 or is_in_missing_copy)
        and reading.missing.remarks.has(at) {
      copying.mark_as_quoted(at, :stand_in)
    } else if paragraph.depth == 0 and (finding is not none or is_in_missing_copy) {
      copying.mark_as_quoted(at, :copied)
    }
  }

  copying.end_copied_signatures()
  copying.set_stand_ins(reading.missing.stand_ins)
}

// What one post's paragraphs quote, as they're split so far.
data Reading {
  findings: List<Finding?>,
  // The lines inside paragraphs at which the sender's words, or a missing message's, start or stop.
  turns: List<Size>,
  missing: Missing,
}

fn read_post(bodies: [Body], context: Context) -> Reading {
  proved require context.post < context.posts.size and context.index.covers(bodies)
  claim is_folded_right(bodies, context.post, context.parent(), foldable(result.findings))
  claim result.findings.size == bodies[context.post].paragraphs.size

  follower = Follower { bodies, context }
  repeats = quotes.find_repeats(bodies, context)
  copied = follower.follow(repeats)
  sure = alterations.with_visible_quotations(bodies, context, repeats)
  likely = List.filled_by(sure.size, at => sure[at] else copied.guesses[at])
  lost = Finder { bodies, context, findings: likely }.find()

  // If part of a missing message was taken for a copy of some other text, that was a mistake.
  kept = List.filled_by(sure.size, at => if lost.copied.has(at) { sure[at] } else { likely[at] })
  Reading {
    findings: follower.with_votes(kept),
    turns: copied.turns + wraps.answer_lines(bodies, context.post, likely) + lost.turns,
    missing: lost,
  }
}

// Returns the lines inside repeats at which an earlier sender's words start or stop, so that each
// part can be traced to who typed it.
fn repeated_turns(bodies: [Body], post: Size, findings: [Finding?]) -> List<Size> {
  var turns = List<Size>()
  for at, finding in findings {
    source = if_foldable(finding)?.source else continue
    copied = bodies[source.post]
    last = copied.paragraph_at(source.words.end - 1)
    for index in copied.paragraph_at(source.words.start)..last {
      (above, below) = (copied.paragraphs[index], copied.paragraphs[index + 1])
      if below.follows_blank or is_copied(above) == is_copied(below) { continue }

      word = bodies[post].paragraphs[at].words.start + below.words.start - source.words.start
      if bodies[post].ends_line(word) { turns.push(bodies[post].line_at(word)) }
    }
  }

  turns
}

fn is_copied(paragraph: Paragraph) -> Bool { paragraph.depth == 0 and paragraph.is_quoted() }
