// What a paragraph has been traced to, and how. A post has an optional finding for each paragraph.
import ./concordance { Passage }
import ./quotes { Citation }

pub data Finding { citation: Citation, kind: Kind }

pub type Kind =
  | repeat  // word for word, and folded
  | vote  // would be a repeat, but is kept in sight since the copy leaves out what comes next
  | excerpt  // word for word, but too short or too far out of place to fold
  | wrapped_piece  // the end of the quoted line above it, which has lost its quote mark
  | altered(Alteration)

// How a quotation differs from its source. Each item of these lists is a run of words.
pub data Alteration { dropped: List<Passage>, added: List<Passage> }

pub fn is_folded(finding: Finding?) -> Bool { finding is some(Finding { kind: :repeat, .. }) }

// Returns what a paragraph cites, if it's a repeat or a vote.
pub fn if_foldable(finding: Finding?) -> Citation? {
  if finding is some(Finding { citation, kind: :repeat | :vote }) { citation } else { none }
}

// Returns how many of the source's words the paragraph still has.
pub fn Finding.kept_count(self) -> Int {
  count = @citation.source.words.size()
  :altered(Alteration { dropped, .. }) = @kind else return count
  count - dropped.sum(run => run.words.size())
}
