// Finds the closing paragraphs that a sender has closed an earlier message with.
import ./body { Body, Paragraph, Span }
import ./concordance { Passage, Position, match_at }
import ./conventions
import ./mail
import ./sign_off_rules {
  have_their_role, are_sign_offs, is_outside_quotations, is_sign_off, only_signs_off, spare_replies,
  spares_replies,
}
import ./thread { Post }

// Anything shorter, such as "Thanks, Ann", isn't worth folding.
const min_words = 8

// Some closing paragraphs that are a repeat, and where their sender first closed with them all.
pub data SignOff { paragraphs: Span, origin: Passage }

// The sender's paragraphs above the first quotation, or at the very end. A later sign-off may
// repeat any of them, but only the last few may be one themselves.
data Closing { paragraphs: Span, foldable: Span }

// One sender's closings, as a tree that's read from the last paragraph up. It's keyed by a
// paragraph's words, and by the start of the entry for the one below it.
type Closings = Map<(Text, Position?), Entry>

// Where a paragraph first stood. Most closings are never repeated, so the paragraphs that were
// `above` it there stay out of the tree until another closing gets this far.
data Entry { start: Position, above: Span }

// Marks the paragraphs of each repeated sign-off, and returns each post's in order. The bodies'
// copies have to be marked already.
pub fn settle(posts: [Post], edit bodies: [Body]) -> List<List<SignOff>> {
  proved require posts.size == bodies.size
  claim result.size == bodies.size == (old bodies).size
  claim every post, each in result { are_sign_offs(posts, bodies, post, each) }
  claim every post, each in result { spare_replies((old bodies)[post], each) }
  claim every post, each in bodies {
    have_their_role(each, result[post]) and only_signs_off(each, (old bodies)[post], result[post])
  }

  found = find_all(posts, bodies)
  for post, repeats in found {
    invariant every at, each in bodies {
      if at < post {
        have_their_role(each, found[at]) and only_signs_off(each, (old bodies)[at], found[at])
      } else {
        each == (old bodies)[at]
      }
    }

    mark_all(edit bodies[post], repeats)
  }

  found
}

fn mark_all(edit source: Body, repeats: [SignOff]) {
  proved require every each in repeats { is_outside_quotations(source.paragraphs, each.paragraphs) }
  claim have_their_role(source, repeats) and only_signs_off(source, old source, repeats)

  for repeat in repeats { source.mark_as_sign_off(repeat.paragraphs) }
}

fn find_all(posts: [Post], bodies: [Body]) -> List<List<SignOff>> {
  proved require posts.size == bodies.size
  claim result.size == bodies.size
  claim every post, each in result { are_sign_offs(posts, bodies, post, each) }
  claim every post, each in result { spare_replies(bodies[post], each) }

  var by_sender = Map<Text, Closings>(), all = List<List<SignOff>>()
  for post, source in bodies {
    invariant all.size == post
    invariant every sender, seen in by_sender { are_all_from(posts, sender, seen) }

    message = posts[post].message
    var found = List<SignOff>()
    if message.has_sender() {
      edit seen = by_sender.get_or_insert(message.sender, Closings())
      (top, bottom) = closings_of(source)
      if add_closing(edit seen, posts, bodies, post, top) is some(repeat) { found.push(repeat) }
      if add_closing(edit seen, posts, bodies, post, bottom) is some(repeat) { found.push(repeat) }
    }

    all.push(found)
  }

  all
}

spec fn are_all_from(posts: [Post], sender: Str, seen: Closings) -> Bool {
  every _, entry in seen { posts.get(entry.start.post)?.message.sender == sender }
}

// Adds some paragraphs to their sender's closings, and returns the last of them that are a repeat.
fn add_closing(
  edit seen: Closings,
  posts: [Post],
  bodies: [Body],
  post: Size,
  closing: Closing,
) -> SignOff? {
  proved require post < posts.size == bodies.size
  proved require are_all_from(posts, posts[post].message.sender, seen)
  proved require is_closing(bodies[post], closing)
  claim are_all_from(posts, posts[post].message.sender, seen)
  claim if result is some(found) {
    is_sign_off(posts, bodies, post, found) and found.paragraphs.is_within(closing.foldable)
  }

  source = bodies[post]
  var below: Position? = none, repeat: (Size, Position)? = none
  for at in reverse closing.paragraphs.start..closing.paragraphs.end {
    invariant are_all_from(posts, posts[post].message.sender, seen)
    invariant repeat is not some((index, place))
      or (closing.foldable.has(index)
        and posts.get(place.post)?.message.sender == posts[post].message.sender)

    here = entry_for(bodies, post, Span { ..closing.paragraphs, end: at + 1 })
    edit entry = seen.get_or_insert(key_for(bodies, here, below), here)
    first = copy entry.start
    if first == here.start { break }
    if first.post < post and at >= closing.foldable.start { repeat = (at, first) }

    above = replace(edit entry.above, Span { start: 0, end: 0 })
    below = first
    if above.size() > 0 {
      next = entry_for(bodies, first.post, above)
      seen[key_for(bodies, next, below)] = next
    }
  }

  (start, first) = try repeat
  paragraphs = Span { ..closing.foldable, start }
  repeated = Passage { post, words: source.words_in(paragraphs) }
  if repeated.words.size() < min_words { return none }

  origin = match_at(bodies, repeated, first) else panic("the tree is keyed by these words")
  SignOff { paragraphs, origin }
}

// Returns the entry for the last of these paragraphs.
fn entry_for(bodies: [Body], post: Size, paragraphs: Span) -> Entry {
  last = paragraphs.end - 1
  Entry {
    start: Position { post, word: bodies[post].paragraphs[last].words.start },
    above: Span { ..paragraphs, end: last },
  }
}

fn key_for(bodies: [Body], entry: Entry, below: Position?) -> (Text, Position?) {
  source = bodies[entry.start.post]
  (source.spelled_out(source.paragraphs[entry.above.end].words), below)
}

spec fn is_closing(source: Body, closing: Closing) -> Bool {
  Closing { paragraphs, foldable } = closing
  is_outside_quotations(source.paragraphs, paragraphs)
    and paragraphs.start <= foldable.start
    and paragraphs.end == foldable.end
}

// Returns the closing above the first quotation or copy, and the one at the very end.
fn closings_of(source: Body) -> (Closing, Closing) {
  claim is_closing(source, result.0) and spares_replies(source, result.0.foldable)
  claim is_closing(source, result.1) and spares_replies(source, result.1.foldable)
  claim result.0.paragraphs.end <= result.1.paragraphs.start

  all = source.paragraphs
  first_quoted = all.find_where(each => not is_from_sender(each)) else 0
  var top_end = first_quoted
  while top_end > 0 and introduces_quotation(source, top_end - 1) { top_end -= 1 }

  end_of_quoted = (all.find_last_where(each => not is_from_sender(each)) else -1) + 1
  (top, bottom) = (Span { start: 0, end: top_end }, Span { start: end_of_quoted, end: all.size })
  is_all_on_top = all[..first_quoted].any(each => source.says_something(each))
    and not all[first_quoted..end_of_quoted].any(each => each.is_own_remark())
  (
    closing_in(source, top, below_reply(source, top)),
    closing_in(source, bottom, if is_all_on_top { bottom } else { below_reply(source, bottom) }),
  )
}

// Returns those of these paragraphs that are below the first that says something. If none does, it
// returns those below any greeting, such as a signature's.
fn below_reply(source: Body, paragraphs: Span) -> Span {
  among = source.paragraphs[paragraphs.start..paragraphs.end]
  last_kept = among.find_where(each => source.says_something(each))
    else among.find_last_where(each => each.is_own_remark())
    else -1
  Span { ..paragraphs, start: paragraphs.start + last_kept + 1 }
}

// A "wrote:" line is never folded, even if no quotation follows it.
fn closing_in(source: Body, paragraphs: Span, rest: Span) -> Closing {
  last_kept = source.paragraphs[rest.start..rest.end].find_last_where(
    each => each.is_own_remark() and each.is_attribution
  ) else -1
  Closing { paragraphs, foldable: Span { ..rest, start: rest.start + last_kept + 1 } }
}

fn is_from_sender(paragraph: Paragraph) -> Bool {
  not paragraph.is_quoted() and paragraph.role is not :header
}

// Whether a paragraph that's above a quotation or a header belongs to that.
fn introduces_quotation(source: Body, at: Size) -> Bool {
  (paragraph, below) = (source.paragraphs[at], source.paragraphs[at + 1])
  text = source.text_of(paragraph.words)
  if paragraph.lines.size() == 1 and conventions.is_rule(text) {
    // Some programs draw a line in place of a title such as "--Original Message".
    has_title = below.follows_blank and source.word(below.words.start).starts_with("--")
    return below.role is :header and not has_title
  }

  conventions.is_snip(text) or paragraph.is_attribution
}
