// Finds the text that quotes messages which aren't in the thread.
import ./alterations { Alteration }
import ./body { Body, Span }
import ./concordance { Passage }
import ./history { min_words_to_resume }
import ./quotes { Citation }
import ./thread { Post }

// Looks through one post, given what each of its paragraphs has been traced to.
pub data Finder {
  bodies: [Body],
  posts: [Post],
  post: Size,
  repeats: [Citation?],
  altered: [Alteration?],
}

// Returns the paragraphs of each copy of a missing message, which runs from one header to the next.
pub fn Finder.find_copies(self) -> List<Span> {
  paragraphs = @bodies[@post].paragraphs
  var copies = List<Span>(), start = 0
  for end in 0..=paragraphs.size {
    if end < paragraphs.size and paragraphs[end].role is not :header { continue }
    if 0 < start < end and @is_lost(Span { start, end }) { copies.push(Span { start, end }) }
    start = end + 1
  }

  copies
}

fn Finder.source(self, at: Size) -> Passage? { (@repeats[at] else @altered[at]?.citation)?.source }

// Whether the paragraphs between two headers are a message that isn't here.
fn Finder.is_lost(self, section: Span) -> Bool {
  if @quotes_parent(section) { return false }

  var traced = List<Size>()
  for at in section.start..section.end {
    is_marked = @bodies[@post].paragraphs[at].depth > 0 or @altered[at]?.is_wrapped_piece == true
    if not is_marked and @source(at) is not none { traced.push(at) }
  }

  traced.all(at => @may_be_from_missing(at)) and not @has_answers(section, traced)
}

// Whether the copy is the parent with quote marks added, so that the other lines are answers.
fn Finder.quotes_parent(self, section: Span) -> Bool {
  paragraphs = @bodies[@post].paragraphs
  parent = @posts[@post].direct_parent() else return false
  if paragraphs[section.start].depth == 0 { return false }

  for at in section.start..section.end {
    if paragraphs[at].depth > 0 and @source(at)?.post == parent { return true }
  }

  false
}

// Whether a paragraph that's been traced could well be part of a missing message. Any two
// messages may share a few words, such as a greeting. And someone who quoted the missing one with
// quote marks may have left out the rest of it.
fn Finder.may_be_from_missing(self, at: Size) -> Bool {
  source = @source(at) else return true
  if source.post == @posts[@post].direct_parent() { return false }

  shared = @altered[at]?.kept_count() else source.words.size()
  shared < min_words_to_resume or @bodies[source.post].depth_at(source.words.start) > 0
}

// Whether the words around the `traced` paragraphs are the sender's all the same. They are if they
// interrupt the traced text, or if the copy starts with that and the sender says nothing above it.
fn Finder.has_answers(self, section: Span, traced: [Size]) -> Bool {
  for at in 1..traced.size {
    (above, below) = (traced[at - 1], traced[at])
    if below > above + 1 and @source(above)?.end() == @source(below)?.start() { return true }
  }

  traced.first() == section.start
    and not @bodies[@post].paragraphs.any(each => each.is_own_remark() and not each.is_below_header)
}
