// Says what may be folded as a sign-off, and where that leads. Only claims use this module.
import ./body { Body, Paragraph, Span, has_same_quotations }
import ./concordance { Passage, has_same_words }
import ./sign_offs { SignOff }
import ./thread { Post }

// Whether these may be folded as a post's sign-offs, and are in order.
pub spec fn are_sign_offs(posts: [Post], bodies: [Body], post: Int, found: [SignOff]) -> Bool {
  every at, each in found {
    is_sign_off(posts, bodies, post, each)
      and (at == 0 or found[at - 1].paragraphs.end <= each.paragraphs.start)
  }
}

pub spec fn is_sign_off(posts: [Post], bodies: [Body], post: Int, sign_off: SignOff) -> Bool {
  all = bodies.get(post)?.paragraphs else return false
  Span { start, end } = sign_off.paragraphs
  start < end <= all.size
    and is_outside_quotations(all, sign_off.paragraphs)
    and is_said_again(
      posts,
      bodies,
      post,
      all[start].words.start,
      all[end - 1].words.end,
      sign_off.origin,
    )
}

// Whether nothing is quoted from the top of the message to the last of these paragraphs, or else
// from the first of them to its end.
pub spec fn is_outside_quotations(all: [Paragraph], paragraphs: Span) -> Bool {
  (every at, each in all { at >= paragraphs.end or not each.is_quoted() })
    or every at, each in all { at < paragraphs.start or not each.is_quoted() }
}

// Whether a post has eight words or more from `start` up to `end`, and `origin` is just the same
// words in an earlier post of the same sender's.
pub spec fn is_said_again(
  posts: [Post],
  bodies: [Body],
  post: Int,
  start: Int,
  end: Int,
  origin: Passage,
) -> Bool {
  end - start == origin.words.end - origin.words.start >= 8
    and has_same_words(bodies, post, start, origin)
    and posts.get(post) is some(later)
    and posts.get(origin.post)?.message.sender == later.message.sender
}

pub spec fn is_in_sign_off(found: [SignOff], paragraph: Int) -> Bool {
  any each in found { each.paragraphs.has(paragraph) }
}

// Whether the paragraphs of these sign-offs have that role, and so are no remarks.
pub spec fn have_their_role(source: Body, found: [SignOff]) -> Bool {
  every at, paragraph in source.paragraphs {
    not is_in_sign_off(found, at) or paragraph.role is :sign_off
  }
}

// Whether no other paragraph has a new role.
pub spec fn only_signs_off(after: Body, before: Body, found: [SignOff]) -> Bool {
  has_same_quotations(after, before) and every at, paragraph in after.paragraphs {
    is_in_sign_off(found, at) or paragraph == before.paragraphs[at]
  }
}

// Whether none of these sign-offs takes in the start of a reply.
pub spec fn spare_replies(source: Body, found: [SignOff]) -> Bool {
  every each in found { spares_replies(source, each.paragraphs) }
}

pub spec fn spares_replies(source: Body, paragraphs: Span) -> Bool {
  every at in paragraphs.start..paragraphs.end { not opens_reply(source, at) }
}

// Whether a paragraph is the first in which the sender says something, or is a greeting above that.
// They're counted from the top, and again from the last quotation if there's an answer above that.
pub spec fn opens_reply(source: Body, at: Int) -> Bool {
  paragraph = source.paragraphs.get(at) else return false
  paragraph.is_own_remark()
    and (says_nothing_between(source, -1, at) or any last in 0..at {
      is_last_quotation(source, last)
        and has_answer_above(source, last)
        and says_nothing_between(source, last, at)
    })
}

pub spec fn says_nothing_between(source: Body, above: Int, below: Int) -> Bool {
  every at, each in source.paragraphs { not (above < at < below and source.says_something(each)) }
}

// A copy may have nothing but its header.
spec fn is_quoted_or_header(paragraph: Paragraph) -> Bool {
  paragraph.is_quoted() or paragraph.role is :header
}

spec fn is_last_quotation(source: Body, last: Int) -> Bool {
  every at, each in source.paragraphs { at < last or is_quoted_or_header(each) == (at == last) }
}

// Whether the sender has a remark between some quotation and the paragraph `below`.
spec fn has_answer_above(source: Body, below: Int) -> Bool {
  any at, answer in source.paragraphs {
    at < below
      and answer.is_own_remark()
      and any above, each in source.paragraphs { above < at and is_quoted_or_header(each) }
  }
}
