// Finds the closing paragraphs that a sender has closed an earlier message with.
import ./body { Body, Paragraph, Span }
import ./concordance { Passage, Position, match_at }
import ./conventions
import ./mail
import ./thread { Post }

// Anything shorter, such as "Thanks, Ann", isn't worth folding.
const min_words = 8

// Some closing paragraphs that are a repeat, and where their sender first closed with them all.
pub data SignOff { paragraphs: Span, origin: Passage }

// One sender's closings, as a tree that's read from the last paragraph up. It's keyed by a
// paragraph's words, and by the start of the entry for the one below it.
type Closings = Map<(Text, Position?), Entry>

// Where a paragraph first stood. Most closings are never repeated, so the paragraphs that were
// `above` it there stay out of the tree until another closing gets this far.
data Entry { start: Position, above: Span }

// Makes each repeated sign-off count as a signature, and returns each post's in order. The bodies'
// copies have to be marked already.
pub fn settle(posts: [Post], edit bodies: [Body]) -> List<List<SignOff>> {
  found = find_all(posts, bodies)
  for post, repeats in found {
    for repeat in repeats { bodies[post].mark_as_signature(repeat.paragraphs) }
  }

  found
}

fn find_all(posts: [Post], bodies: [Body]) -> List<List<SignOff>> {
  var by_sender = Map<Text, Closings>(), all = List<List<SignOff>>()
  for post, source in bodies {
    message = posts[post].message
    var found = List<SignOff>()
    if message.has_sender() {
      edit seen = by_sender.get_or_insert(message.sender, Closings())
      for closing in closings_of(source) {
        if add_closing(edit seen, bodies, post, closing) is some(repeat) { found.push(repeat) }
      }
    }

    all.push(found)
  }

  all
}

// Adds some paragraphs to their sender's closings, and returns the last of them that are a repeat.
fn add_closing(edit seen: Closings, bodies: [Body], post: Size, closing: Span) -> SignOff? {
  source = bodies[post]
  var below: Position? = none, repeat: (Size, Position)? = none
  for at in reverse closing.start..closing.end {
    here = entry_for(bodies, post, Span { ..closing, end: at + 1 })
    edit entry = seen.get_or_insert(key_for(bodies, here, below), here)
    first = copy entry.start
    if first == here.start { break }
    if first.post < post { repeat = (at, first) }

    above = replace(edit entry.above, Span { start: 0, end: 0 })
    below = first
    if above.size() > 0 {
      next = entry_for(bodies, first.post, above)
      seen[key_for(bodies, next, below)] = next
    }
  }

  (start, first) = try repeat
  paragraphs = Span { ..closing, start }
  repeated = Passage { post, words: source.words_in(paragraphs) }
  if repeated.words.size() < min_words { return none }

  origin = match_at(bodies, repeated, first) else panic("the tree is keyed by these words")
  SignOff { paragraphs, origin }
}

// Returns the entry for the last of these paragraphs.
fn entry_for(bodies: [Body], post: Size, paragraphs: Span) -> Entry {
  last = paragraphs.end - 1
  Entry {
    start: Position { post, word: bodies[post].paragraphs[last].words.start },
    above: Span { ..paragraphs, end: last },
  }
}

fn key_for(bodies: [Body], entry: Entry, below: Position?) -> (Text, Position?) {
  source = bodies[entry.start.post]
  (source.spelled_out(source.paragraphs[entry.above.end].words), below)
}

// Returns the sender's paragraphs above the first quotation or copy, and those below the last.
fn closings_of(source: Body) -> List<Span> {
  all = source.paragraphs
  first = all.find_where(each => not is_typed(each)) else return [Span { start: 0, end: all.size }]
  last = all.find_last_where(each => not is_typed(each)) else first

  var end = first
  while end > 0 and introduces_quotation(source, end - 1) { end -= 1 }
  [Span { start: 0, end }, Span { start: last + 1, end: all.size }]
}

fn is_typed(paragraph: Paragraph) -> Bool {
  not paragraph.is_quoted() and paragraph.role is not :header
}

// Whether a paragraph that's above a quotation or a header belongs to that.
fn introduces_quotation(source: Body, at: Size) -> Bool {
  (paragraph, below) = (source.paragraphs[at], source.paragraphs[at + 1])
  text = source.text_of(paragraph.words)
  if paragraph.lines.size() == 1 and conventions.is_rule(text) {
    // Some programs draw a line in place of a title such as "--Original Message".
    has_title = below.follows_blank and source.word(below.words.start).starts_with("--")
    return below.role is :header and not has_title
  }

  conventions.is_snip(text) or source.is_attribution(paragraph)
}
