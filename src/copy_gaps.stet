// Reads the paragraphs of a copy that copy_folds has left: the altered ones, those that were too
// short to fold, and the sender's answers.
//
// An answer often echoes the question. So a paragraph is only compared with the text that would
// otherwise be missing from the copy at that place.
import ./alterations
import ./body { Body, Span }
import ./concordance { Concordance, Passage, Position, match_at }
import ./context { Context }
import ./copy_folds { Progress, min_words_to_resume }
import ./findings { Finding, if_foldable, is_folded }
import ./fold_rules { foldable }
import ./quotes { min_telling_words }

// Paragraphs in a row that aren't folded, and the text that the folds around them leave out.
data Gap { paragraphs: Span, missing: Passage }

// Some lines of one paragraph that repeat `source` word for word, up to the end of a sentence.
data Run { lines: Span, source: Span }

// A search for the run that some lines of a gap start with.
data Attempt {
  gap: Gap,
  lines: Span,
  // Where to look next if there's none. Lines that matched part of a sentence are passed over, or
  // a log with no full stop would be compared again from each of its lines.
  next_line: Size,
}

// Follows the copies in one post.
pub data Follower { bodies: [Body], context: Context }

fn Follower.copying(self) -> read Body { @bodies[@context.post] }

pub data Copies {
  // What each of the post's paragraphs seems to be an altered or a visible copy of.
  guesses: List<Finding?>,
  // The lines inside paragraphs at which an answer starts, or the copy goes on after one.
  turns: List<Size> = [],
}

// Reads the gaps between the post's folds. `repeats` has no findings but those.
pub fn Follower.follow(self, repeats: [Finding?]) -> Copies {
  claim every guess in result.guesses { if_foldable(guess) is none }

  var found = Copies { guesses: List.filled(repeats.size, none) }
  for gap in @find_gaps(List.filled_by(repeats.size, at => @sure_source(at, repeats[at]))) {
    runs = @find_runs(gap)
    var reached = gap.missing.words.start
    for at in gap.paragraphs.start..gap.paragraphs.end {
      paragraph = @copying().paragraphs[at]
      if paragraph.depth > 0 { continue }

      missing = missing_at(gap, runs, paragraph.lines, reached)
      if @find_turns(paragraph.lines, runs_in(runs, paragraph.lines), missing) is some(turns) {
        found.turns += turns
      } else if repeats[at] is none and @compare(paragraph.lines, missing) is some(guess) {
        reached = guess.citation.source.words.end
        found.guesses[at] = guess
      }
    }
  }

  found
}

// Makes a vote of each repeat that has to stay visible, since the copy leaves out what comes next.
// A short line there may be a choice, as when "No" is cut from "Yes / No".
pub fn Follower.with_votes(self, take findings: List<Finding?>) -> List<Finding?> {
  claim foldable(result) == foldable(old findings)

  copying = @copying()
  var copied_below = Set<Position>()
  for at, paragraph in reverse copying.paragraphs {
    invariant foldable(findings) == foldable(old findings)

    edit finding = findings[at] else continue
    source = copy finding.citation.source
    is_short = copying.lines[paragraph.lines.end - 1].words.size() < min_words_to_resume
    if paragraph.depth == 0 and finding.kind is :repeat and is_short {
      if not copied_below.has(source.end()) and @has_more(at, source) { finding.kind = :vote }
    }

    copied_below.add(source.start())
  }

  findings
}

// Whether the message that a paragraph copies goes on after `source`. A header doesn't count if the
// copy has one too, however unlike they are.
fn Follower.has_more(self, at: Size, source: Passage) -> Bool {
  (copying, original) = (@copying(), @bodies[source.post])
  end = copy_folds.excerpt_end(@bodies, source.start(), @context.parent()) else original.words.size
  source.words.end < end
    and not (copying.paragraphs.get(at + 1)?.role == :header
      and original.lines[original.line_at(source.words.end)].role is :header)
}

// Returns what a paragraph repeats, unless its last line needs a closer look. That may be an answer
// such as "Yes." which happens to be how the next copied line starts.
fn Follower.sure_source(self, at: Size, repeat: Finding?) -> Passage? {
  source = try repeat?.citation.source
  paragraph = @copying().paragraphs[at]
  if paragraph.depth > 0 or paragraph.lines.size() == 1 { return source }

  original = @bodies[source.post]
  end = source.words.end
  last_line = @copying().lines[paragraph.lines.end - 1].words
  is_doubtful = not original.ends_line(end)
    and original.is_between_sentences(end)
    and original.is_between_sentences(end - last_line.size())
  if is_doubtful { none } else { source }
}

// A header ends a gap, since what's below it may be from the start of another message.
fn Follower.find_gaps(self, sources: [Passage?]) -> List<Gap> {
  paragraphs = @copying().paragraphs
  var gaps = List<Gap>(), progress = Progress {}
  for at, paragraph in paragraphs {
    if sources[at] is some(source) {
      progress = progress.after_repeat(@bodies, paragraph, source, @context.parent())
      continue
    }

    before = replace(edit progress, progress.after_mismatch(paragraph))
    if progress.adds_marks { break }

    // A gap starts right after a repeat or a header, but not inside a header that has blank lines.
    is_in_copy = at > 0 and paragraphs[at - 1].is_below_header
    is_same_header = before.follows_header and paragraph.role is :header
    if not is_in_copy or before.unmatched > 0 or is_same_header { continue }

    var end = at + 1
    while end < sources.size and sources[end] is none and paragraphs[end - 1].role is not :header {
      end += 1
    }

    next = if end < sources.size { sources[end]?.start() } else { none }
    if @text_between(before, next) is some(missing) {
      gaps.push(Gap { paragraphs: Span { start: at, end }, missing })
    }
  }

  gaps
}

// Returns the text from where the copy had got to, up to where it goes on or its message ends.
fn Follower.text_between(self, progress: Progress, next: Position?) -> Passage? {
  (from, excerpt_end) = if progress.follows_header {
    start = try @message_start(next)
    (start, copy_folds.excerpt_end(@bodies, start, @context.parent()))
  } else {
    (try progress.resume, progress.excerpt_end)
  }

  var end = excerpt_end else @bodies[from.post].words.size
  if next is some(to) and to.post == from.post and from.word <= to.word < end { end = to.word }
  Passage { post: from.post, words: Span { start: from.word, end } }
}

// Returns the start of the message that's copied below a header, which `next` is further on in.
fn Follower.message_start(self, next: Position?) -> Position? {
  if next is some(place) {
    stand_in = copy_folds.stand_in_at(@bodies, place, @context.parent())
    Position { ..place, word: stand_in?.words.start else 0 }
  } else if @context.quoter is some(post) {
    Position { post, word: @bodies[post].stand_ins[0].words.start }
  } else {
    Position { post: try @context.parent(), word: 0 }
  }
}

// Finds the sentences in a gap that are copied exactly, in order.
fn Follower.find_runs(self, gap: Gap) -> List<Run> {
  var runs = List<Run>()
  for paragraph in @copying().paragraphs[gap.paragraphs.start..gap.paragraphs.end] {
    var lines = paragraph.lines
    while lines.size() > 0 {
      var attempt = Attempt { gap, lines, next_line: lines.start + 1 }
      if @next_run(edit attempt, edit runs) is some(run) {
        lines.start = run.lines.end
        runs.push(run)
      } else {
        lines.start = attempt.next_line
      }
    }
  }

  runs
}

// Returns the run that the attempt finds. If that shows the last of `runs` to be an answer, which
// only happened to match, this removes it.
fn Follower.next_run(self, edit attempt: Attempt, edit runs: List<Run>) -> Run? {
  reached = reached_after(attempt.gap, runs)
  if @run_at(edit attempt, reached) is some(run) { return run }

  further_on = @run_after(edit attempt, reached)
  last = copy (runs.last() else return further_on)
  run = @run_at(edit attempt, reached_after(attempt.gap, runs[..runs.size - 1]))
    else return further_on
  if run.source.start >= last.source.start and run.source.end <= last.source.end {
    return further_on
  }

  // A few words that recur, as a poll's choices do, don't outweigh the run above them.
  if further_on is not none and run.source.size() < min_words_to_resume { return further_on }
  _ = runs.pop()
  run
}

// Returns the first run from `reached` on that shows the copy to have skipped ahead.
fn Follower.run_after(self, edit attempt: Attempt, reached: Size) -> Run? {
  Passage { post, words } = copy attempt.gap.missing
  source = @bodies[post]
  line = Passage { post: @context.post, words: @copying().lines[attempt.lines.start].words }
  var from = reached
  while from < words.end {
    start = (try @context.index.search(
      @bodies,
      line,
      Position { post, word: from },
      post,
      _ => true,
    )).words.start
    sentence = source.sentences[source.sentence_at(start)]
    if sentence.start == start and @run_at(edit attempt, start) is some(run) {
      if is_enough_to_skip_to(source, run.source) { return run }
    }

    from = sentence.end
  }

  none
}

fn reached_after(gap: Gap, runs: [Run]) -> Size {
  runs.last()?.source.end else gap.missing.words.start
}

// Returns the shortest run that the attempt's lines start with, and that starts at this missing
// word.
fn Follower.run_at(self, edit attempt: Attempt, start: Size) -> Run? {
  (missing, lines) = (copy attempt.gap.missing, copy attempt.lines)
  var next = Position { post: missing.post, word: start }
  for line in lines.start..lines.end {
    attempt.next_line = max(attempt.next_line, line)
    words = @copying().lines[line].words
    if next.word + words.size() > missing.words.end { return none }

    next = (try match_at(@bodies, Passage { post: @context.post, words }, next)).end()
    if @bodies[next.post].is_between_sentences(next.word) {
      return Run { lines: Span { ..lines, end: line + 1 }, source: Span { start, end: next.word } }
    }
  }

  attempt.next_line = lines.end
  none
}

fn runs_in(runs: [Run], lines: Span) -> [Run] {
  onward = runs[runs.partition_point(run => run.lines.start < lines.start)..]
  onward[..onward.partition_point(run => run.lines.start < lines.end)]
}

// Returns the text that's left for these lines, between the runs above and below them. The altered
// paragraphs above have used it up as far as `reached`.
fn missing_at(gap: Gap, runs: [Run], lines: Span, reached: Size) -> Passage {
  above = runs[..runs.partition_point(run => run.lines.end <= lines.start)]
  below = runs[runs.partition_point(run => run.lines.start < lines.end)..]
  words = Span {
    start: max(reached_after(gap, above), reached),
    end: below.first()?.source.start else gap.missing.words.end,
  }

  Passage { ..gap.missing, words }
}

// Returns where a paragraph turns from the copy to an answer, or back. Returns none unless it has
// both, and is word for word apart from the answers. `runs` are the paragraph's own.
fn Follower.find_turns(self, lines: Span, runs: [Run], missing: Passage) -> List<Size>? {
  (first, last) = (try runs.first(), try runs.last())
  var turns = List<Size>()
  if lines.start < first.lines.start {
    skipped = Passage { ..missing, words: Span { ..missing.words, end: first.source.start } }
    if not @is_answer(Span { ..lines, end: first.lines.start }, skipped, first.source.start) {
      return none
    }

    turns.push(first.lines.start)
  }

  for at in 1..runs.size {
    (above, below) = (runs[at - 1], runs[at])
    if above.source.end != below.source.start { return none }
    if above.lines.end < below.lines.start { turns += [above.lines.end, below.lines.start] }
  }

  if last.lines.end < lines.end {
    skipped = Passage { ..missing, words: Span { ..missing.words, start: last.source.end } }
    if not @is_answer(Span { ..lines, start: last.lines.end }, skipped, last.source.end) {
      return none
    }

    turns.push(last.lines.end)
  }

  if turns.is_empty() { none } else { turns }
}

// Whether some lines at one end of a paragraph are an answer, and not what's become of the text
// that the copy skips there. They meet the copied lines at the original's word `edge`.
fn Follower.is_answer(self, lines: Span, skipped: Passage, edge: Size) -> Bool {
  original = @bodies[skipped.post]
  if not original.is_between_sentences(edge) { return false }
  if skipped.words.size() == 0 { return true }

  // If they replace some of the same paragraph, that's altered, however unlike it they are.
  goes_on = skipped.words.end < original.words.size
  if goes_on and original.paragraphs[original.paragraph_at(edge)].words.start != edge {
    return false
  }

  @compare(lines, skipped) is none
}

// Returns how these lines differ from the missing text, if they're a copy of some of it.
fn Follower.compare(self, lines: Span, missing: Passage) -> Finding? {
  claim if_foldable(result) is none

  quote = Passage { post: @context.post, words: @copying().words_on(lines) }
  found =
    try alterations.compare(@bodies, @context.index, quote, missing, @context.earlier[missing.post])
  (source, copied) = (@bodies[missing.post], found.citation.source.words)
  if copied.start > missing.words.start and not is_enough_to_skip_to(source, copied) { return none }

  original = source.whole_sentences(copied)
  if is_copy(found.kept_count(), quote.words.size(), original.size()) { found } else { none }
}

// Whether these words are enough to show that the copy has skipped to them.
fn is_enough_to_skip_to(source: Body, words: Span) -> Bool {
  words.size() >= min_telling_words
    or source.paragraphs[source.paragraph_at(words.start)].words == words
}

// The rule that tells an altered copy from new text: most of the words of one are in the other. The
// second half is for a sentence with a long comment on the same line.
fn is_copy(shared: Int, paragraph_size: Size, original_size: Size) -> Bool {
  shared * 2 > paragraph_size or (shared * 2 > original_size and shared >= min_telling_words)
}
