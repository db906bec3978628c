// Says what an answer to each quoted paragraph is an answer to.
import ./alterations
import ./body { Body, Span }
import ./concordance { Concordance, Passage }
import ./findings { Finding }
import ./mark_rules { are_targets, leads_on }
import ./quotes { Citation }

// Returns an item for each paragraph of each post, as `findings` has.
pub fn find_all(
  bodies: [Body],
  index: Concordance,
  findings: [List<Finding?>],
) -> List<List<Citation?>> {
  proved require findings.size == bodies.size
  proved require every post, each in bodies { findings[post].size == each.paragraphs.size }
  claim result.size == bodies.size
  claim every post, targets in result { are_targets(bodies, post, findings[post], targets) }

  var all = List<List<Citation?>>()
  for post in 0..bodies.size {
    invariant all.size == post

    all.push(Resolver { bodies, index, findings, earlier: all }.targets_of(post))
  }

  all
}

// `earlier` has the targets of the posts that are done.
data Resolver {
  bodies: [Body],
  index: read Concordance,
  findings: [List<Finding?>],
  earlier: [List<Citation?>],
}

fn Resolver.targets_of(self, post: Size) -> List<Citation?> {
  proved require post < @bodies.size == @findings.size
  proved require @findings[post].size == @bodies[post].paragraphs.size
  claim are_targets(@bodies, post, @findings[post], result)

  List.filled_by(@findings[post].size, at => {
    paragraph = @bodies[post].paragraphs[at]
    itself = Passage { post, words: paragraph.words }
    if @findings[post][at]?.citation is some(citation) {
      Citation { ..citation, origin: @original_of(citation.origin) }
    } else if paragraph.role is :stand_in {
      Citation { source: itself, origin: itself }
    } else {
      none
    }
  })
}

// Follows some words back through the quotations that altered them.
fn Resolver.original_of(self, passage: Passage) -> Passage {
  claim leads_on(@bodies, passage, result)

  quoting = @bodies[passage.post]
  if not quoting.remarks_in(passage.words).is_empty() { return passage }

  at = quoting.paragraph_at(passage.words.start)
  target = @earlier[passage.post][at] else return passage
  words = quoting.paragraphs[at].words
  if passage.words == words { return target.origin }

  // They're only some of that paragraph, or they run on into the next.
  original = target.origin
  beyond = max(passage.words.end - words.end, 0)
  end = min(original.words.end + beyond, @bodies[original.post].words.size)
  text = Passage { ..original, words: Span { ..original.words, end } }
  part = alterations.compare(@bodies, @index, passage, text, @findings[text.post])
  part?.citation.origin else original
}
