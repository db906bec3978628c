// Finds the text that quotes messages which aren't in the thread.
import ./body { Body, Span, StandIn }
import ./concordance { Passage }
import ./context { Context }
import ./copy_folds { min_words_to_resume }
import ./findings { Finding }
import ./thread { Post }

// For the id of each missing message, the reply that has the most of it so far.
pub type Quoters { by_id: Map<Text, Size> = Map() }

pub fn Quoters.new() -> Quoters { Quoters {} }

// Returns the earlier post that stands in for this one's parent.
pub fn Quoters.for_parent_of(self, post: Post) -> Size? { try @by_id.get(try missing_id(post)) }

pub fn Quoters.add(edit self, bodies: [Body], posts: [Post], post: Size) {
  id = missing_id(posts[post]) else return
  most = @by_id.get(id).map(quoter => stand_in_size(bodies[quoter])) else 0
  if stand_in_size(bodies[post]) > most { @by_id[id] = post }
}

fn missing_id(post: Post) -> Text? {
  if post.is_orphan { post.message.references.last() } else { none }
}

fn stand_in_size(quoting: Body) -> Int { quoting.stand_ins.sum(each => each.words.size()) }

// What one post has of missing messages.
pub data Missing {
  stand_ins: List<StandIn> = [],
  // The paragraphs that are in the copies among those.
  copied: Set<Size> = Set(),
  // The paragraphs that nobody here said, apart from signatures, headers and the like.
  remarks: Set<Size> = Set(),
  // The lines inside quoted paragraphs at which a signature or a header starts.
  turns: List<Size> = [],
}

// Looks through one post, given what each of its paragraphs has been traced to.
pub data Finder { bodies: [Body], context: Context, findings: [Finding?] }

fn Finder.quoting(self) -> read Body { @bodies[@context.post] }

pub fn Finder.find(self) -> Missing {
  quoting = @quoting()
  var found = Missing {}
  for section in @find_copies() {
    found.stand_ins.push(StandIn { words: quoting.words_in(section), is_copy: true })
    for at in section.start..section.end {
      found.copied.add(at)
      if quoting.paragraphs[at].is_own_remark() { found.remarks.add(at) }
    }
  }

  var start = 0
  for at, paragraph in quoting.paragraphs {
    if quoting.paragraphs.get(at + 1)?.depth == paragraph.depth { continue }
    if paragraph.depth > 0 { @add_excerpt(edit found, Span { start, end: at + 1 }) }
    start = at + 1
  }

  found.stand_ins.sort_by(each => each.words.start)
  found
}

// Looks at a run of paragraphs that are quoted to one depth.
fn Finder.add_excerpt(self, edit found: Missing, run: Span) {
  quoting = @quoting()
  untraced =
    List.filled_by(run.size(), offset => Size(run.start + offset)).filter(at => @source(at) is none)
  if untraced.is_empty() { return }

  // Quote marks hide signatures and headers.
  first_line = quoting.paragraphs[run.start].lines.start
  original = quoting.unquoted(Span { ..quoting.paragraphs[run.end - 1].lines, start: first_line })

  var has_remark = false
  for at in untraced {
    paragraph = quoting.paragraphs[at]
    lines = original.lines[paragraph.lines.start - first_line..paragraph.lines.end - first_line]
    for offset in 1..lines.size {
      if lines[offset].role != lines[offset - 1].role {
        found.turns.push(paragraph.lines.start + offset)
      }
    }

    is_remark = paragraph.role is :remark and lines[0].role is :remark and not lines[0].is_divider
    if is_remark and not paragraph.is_attribution {
      found.remarks.add(at)
      has_remark = true
    }
  }

  if has_remark and not found.copied.has(run.start) {
    found.stand_ins.push(StandIn { words: quoting.words_in(run), is_copy: false })
  }
}

// Returns the paragraphs of each copy of a missing message, which runs from one header to the next.
fn Finder.find_copies(self) -> List<Span> {
  paragraphs = @quoting().paragraphs
  var copies = List<Span>(), start = 0
  for end in 0..=paragraphs.size {
    if end < paragraphs.size and paragraphs[end].role is not :header { continue }
    if 0 < start < end and @is_missing_copy(Span { start, end }) {
      copies.push(Span { start, end })
    }

    start = end + 1
  }

  copies
}

fn Finder.source(self, at: Size) -> Passage? { @findings[at]?.citation.source }

// Whether the paragraphs between two headers are a message that isn't here.
fn Finder.is_missing_copy(self, section: Span) -> Bool {
  if @quotes_parent(section) { return false }

  var traced = List<Size>()
  for at in section.start..section.end {
    is_marked = @quoting().paragraphs[at].depth > 0 or @findings[at]?.kind is some(:wrapped_piece)
    if not is_marked and @source(at) is not none { traced.push(at) }
  }

  if traced.first_where(at => not @may_be_from_missing(at)) is some(first) {
    if not @starts_otherwise(section, first) { return false }
  }

  not @has_answers(section, traced)
}

// Whether the copy and the message that this paragraph is traced to have different words above it.
// Then they're two messages that share a closing, unless that one is the parent.
fn Finder.starts_otherwise(self, section: Span, traced: Size) -> Bool {
  source = @source(traced) else return false
  if source.post == @context.direct_parent() { return false }

  start = @bodies[source.post].stand_in_at(source.words.start)?.words.start else 0
  for at in section.start..traced {
    if @quoting().paragraphs[at].is_own_remark() and @source(at) is none {
      return source.words.start > start
    }
  }

  false
}

// Whether the copy is the parent with quote marks added, so that the other lines are answers.
fn Finder.quotes_parent(self, section: Span) -> Bool {
  paragraphs = @quoting().paragraphs
  parent = @context.direct_parent() else return false
  if paragraphs[section.start].depth == 0 { return false }

  for at in section.start..section.end {
    if paragraphs[at].depth > 0 and @source(at)?.post == parent { return true }
  }

  false
}

// Whether a paragraph that's been traced could well be part of a missing message. Any two
// messages may share a few words, such as a greeting. And someone who quoted the missing one with
// quote marks may have left out the rest of it.
fn Finder.may_be_from_missing(self, at: Size) -> Bool {
  finding = @findings[at] else return true
  source = finding.citation.source
  if source.post == @context.direct_parent() { return false }

  original = @bodies[source.post]
  if original.depth_at(source.words.start) > 0 { return true }
  if source.post == @context.quoter and original.stand_in_at(source.words.start) is not none {
    return false
  }

  finding.kept_count() < min_words_to_resume
}

// Whether the words around the `traced` paragraphs are the sender's all the same. They are if they
// interrupt the traced text, or if the copy starts with that and the sender says nothing above it.
fn Finder.has_answers(self, section: Span, traced: [Size]) -> Bool {
  for at in 1..traced.size {
    (above, below) = (traced[at - 1], traced[at])
    if below > above + 1 and @source(above)?.end() == @source(below)?.start() { return true }
  }

  traced.first() == section.start
    and not @quoting().paragraphs.any(each => each.is_own_remark() and not each.is_below_header)
}
