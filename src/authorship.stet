// Decides whose words each paragraph has.
//
// Text without quote marks counts as the sender's own until it's found in an earlier message, and
// that may show one paragraph to be several. So the posts are settled in turn, oldest first.
import ./alterations { Alteration }
import ./body { Body }
import ./concordance { Concordance }
import ./quotes { Citation, may_fold }
import ./thread { Post }
import ./wraps

// Each list has an item for each paragraph of each post.
pub data Findings { repeats: List<List<Citation?>>, alterations: List<List<Alteration?>> }

pub fn settle(posts: [Post], edit bodies: [Body], index: Concordance) -> Findings {
  claim result.repeats.size == bodies.size
  claim every post, repeats in result.repeats {
    repeats.size == bodies[post].paragraphs.size and every at, found in repeats {
      if found is some(repeat) { may_fold(bodies, post, bodies[post].paragraphs[at], repeat) }
    }
  }

  var found = Findings { repeats: [], alterations: [] }
  for post in 0..bodies.size {
    parent = posts[post].parent
    var repeats = quotes.find_repeats(bodies, index, post, parent, found.repeats)
    var altered = alterations.find_all(bodies, index, post, parent, repeats, found.repeats)
    starts = wraps.answer_lines(bodies, post, alterations.citations(repeats, altered))
    if not starts.is_empty() {
      bodies[post].start_paragraphs_at(starts)
      repeats = quotes.find_repeats(bodies, index, post, parent, found.repeats)
      altered = alterations.find_all(bodies, index, post, parent, repeats, found.repeats)
    }

    for at, citation in alterations.citations(repeats, altered) {
      if citation is not none and bodies[post].paragraphs[at].depth == 0 {
        bodies[post].mark_as_copied(at)
      }
    }

    found.repeats.push(repeats)
    found.alterations.push(altered)
  }

  found
}
