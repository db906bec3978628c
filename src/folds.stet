// Groups a post's paragraphs into those that are shown and those that are folded together.
import ./body { Span }
import ./quotes { Citation }

// A fold, or one paragraph that's always shown.
pub data Block { paragraphs: Span, is_fold: Bool }

// A fold holds one unbroken stretch of the message that was copied, so it never hides a cut.
pub fn blocks(repeats: [Citation?]) -> List<Block> {
  // The blocks follow each other from the first paragraph to the last.
  claim every index, block in result {
    block.paragraphs.start == if index == 0 { 0 } else { result[index - 1].paragraphs.end }
  }

  claim (result.last()?.paragraphs.end else 0) == repeats.size

  // A paragraph is folded if it's a repeat, and never otherwise.
  claim every block in result {
    every at in block.paragraphs.start..block.paragraphs.end {
      at < repeats.size and block.is_fold == (repeats[at] is not none)
    }
  }

  // Only a fold has several paragraphs, and each of those goes on from the one above it.
  claim every block in result {
    block.paragraphs.size() > 0 and every at in block.paragraphs.start + 1..block.paragraphs.end {
      repeats.get(at - 1) is some(some(above))
        and repeats.get(at) is some(some(below))
        and above.source.post == below.source.post
        and above.source.words.end == below.source.words.start
    }
  }

  var found = List<Block>(), start = 0
  for at, repeat in repeats {
    if at + 1 < repeats.size and runs_on(repeat, repeats[at + 1]) { continue }
    found.push(Block { paragraphs: Span { start, end: at + 1 }, is_fold: repeat is not none })
    start = at + 1
  }

  found
}

fn runs_on(above: Citation?, below: Citation?) -> Bool {
  above is some(first) and below is some(second) and first.source.end() == second.source.start()
}
