// Says what an answer to each quoted paragraph is an answer to.
import ./alterations
import ./authorship { Findings }
import ./body { Body }
import ./concordance { Passage }
import ./mark_rules { are_targets }
import ./quotes { Citation }

// Returns an item for each paragraph of each post.
pub fn find_all(bodies: [Body], found: Findings) -> List<List<Citation?>> {
  proved require found.repeats.size == found.alterations.size == bodies.size
  proved require every post, each in bodies { found.repeats[post].size == each.paragraphs.size }
  claim result.size == bodies.size
  claim every post, targets in result {
    are_targets(bodies, post, found.repeats[post], found.alterations[post], targets)
  }

  List.filled_by(bodies.size, post => {
    cited = alterations.citations(found.repeats[post], found.alterations[post])
    List.filled_by(cited.size, at => cited[at] else stand_in(bodies, post, at))
  })
}

// What stands in for a missing message is its own original.
fn stand_in(bodies: [Body], post: Size, at: Size) -> Citation? {
  paragraph = bodies[post].paragraphs[at]
  itself = Passage { post, words: paragraph.words }
  if paragraph.role is :stand_in { Citation { source: itself, origin: itself } } else { none }
}
