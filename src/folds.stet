// Groups a post's paragraphs into those that are shown and those that are folded together.
import ./body { Span }
import ./findings { Finding, is_folded }

// A fold, or one paragraph that's always shown.
pub data Block { paragraphs: Span, is_fold: Bool }

// A fold holds one unbroken stretch of the message that was copied, so it never hides a cut.
pub fn blocks(findings: [Finding?]) -> List<Block> {
  // The blocks follow each other from the first paragraph to the last.
  claim every index, block in result {
    block.paragraphs.start == if index == 0 { 0 } else { result[index - 1].paragraphs.end }
  }

  claim (result.last()?.paragraphs.end else 0) == findings.size

  // A paragraph is folded if it's a repeat, and never otherwise.
  claim every block in result {
    every at in block.paragraphs.start..block.paragraphs.end {
      at < findings.size and block.is_fold == is_folded(findings[at])
    }
  }

  // Only a fold has several paragraphs, and each of those goes on from the one above it.
  claim every block in result {
    block.paragraphs.size() > 0 and every at in block.paragraphs.start + 1..block.paragraphs.end {
      block.is_fold
        and findings.get(at - 1) is some(some(above))
        and findings.get(at) is some(some(below))
        and above.citation.source.post == below.citation.source.post
        and above.citation.source.words.end == below.citation.source.words.start
    }
  }

  var found = List<Block>(), start = 0
  for at, finding in findings {
    if at + 1 < findings.size and runs_on(finding, findings[at + 1]) { continue }
    found.push(Block { paragraphs: Span { start, end: at + 1 }, is_fold: is_folded(finding) })
    start = at + 1
  }

  found
}

fn runs_on(above: Finding?, below: Finding?) -> Bool {
  is_folded(above)
    and is_folded(below)
    and above?.citation.source.end() == below?.citation.source.start()
}
