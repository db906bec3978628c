// Says what the rows have to show. Only claims use this module.
import ./discussion { Discussion }
import ./document { FoldId, Layout }
import ./findings { Finding }
import ./page { Row }

// Whether these are the rows of the whole document. Each message starts once, and outside the
// outline every word is shown or folded.
pub spec fn are_rows_of(rows: [Row], whole: Discussion, layout: Layout) -> Bool {
  opaque
  (every row in rows { row.post < whole.bodies.size and is_true(row, whole, layout) })
    and every post, source in whole.bodies {
      start_count(rows, post) == 1
        and (layout.zoom is :outline
          or every word in 0..source.words.size { has_word(rows, post, word) })
    }
}

pub spec fn start_count(rows: [Row], post: Int) -> Int {
  rows.count(row => row.post == post and row.kind is :heading | :entry)
}

// Whether a word is shown on one of the rows, or is in a closed fold that's on one.
pub spec fn has_word(rows: [Row], post: Int, word: Int) -> Bool {
  any row in rows {
    row.post == post and row.words.has(word) and (shows_text(row) or row.kind is :fold)
  }
}

pub spec fn shows_text(row: Row) -> Bool {
  row.kind is :said | :remark | :aside | :quoted | :quoted_remark
}

// Whether the row is true to the discussion. The layout only says which folds are open.
pub spec fn is_true(row: Row, whole: Discussion, layout: Layout) -> Bool {
  match row.kind {
    :fold =>
      (hides_only_repeats(row, whole) or hides_sign_off(row, whole)) and is_closed(row, layout)
    :said | :remark => is_whose(row, whole, is_own: true)
    :aside | :quoted | :quoted_remark => is_whose(row, whole, is_own: false)
    :blank | :heading | :entry => row.words.size() == 0
    :notice | :answer | :credit | :warning => true
  }
}

// Whether the row stands for a fold that can be opened.
pub spec fn is_closed(row: Row, layout: Layout) -> Bool {
  layout.zoom is not :full_text
    and row.fold is some(fold)
    and not layout.opened.has((row.post, fold))
}

// Whether every word of the row is in a repeat, and it leads to where one of those was first said.
pub spec fn hides_only_repeats(row: Row, whole: Discussion) -> Bool {
  opaque
  paragraphs = whole.bodies.get(row.post)?.paragraphs else return false
  findings = whole.findings.get(row.post) else return false
  link = row.link else return false
  (every word in row.words.start..row.words.end {
    any at, paragraph in paragraphs {
      paragraph.words.has(word) and findings.get(at) is some(some(Finding { kind: :repeat, .. }))
    }
  })
    and any at, paragraph in paragraphs {
      paragraph.words.is_within(row.words)
        and findings.get(at) is some(some(Finding { citation, kind: :repeat }))
        and link.post == citation.origin.post
        and link.words.is_within(citation.origin.words)
    }
}

// Whether the row has just the words of a repeated sign-off, and leads to its first use.
pub spec fn hides_sign_off(row: Row, whole: Discussion) -> Bool {
  opaque
  paragraphs = whole.bodies.get(row.post)?.paragraphs else return false
  sign_offs = whole.sign_offs.get(row.post) else return false
  any each in sign_offs {
    row.link == each.origin
      and paragraphs.get(each.paragraphs.start)?.words.start == row.words.start
      and paragraphs.get(each.paragraphs.end - 1)?.words.end == row.words.end
  }
}

// Whether the row's words are all from one of the sender's own remarks, or all from a paragraph
// that isn't one. If answers can mark that paragraph, the row leads to them.
pub spec fn is_whose(row: Row, whole: Discussion, is_own: Bool) -> Bool {
  source = whole.bodies.get(row.post) else return false
  any paragraph in source.paragraphs {
    row.words.is_within(paragraph.words)
      and paragraph.is_own_remark() == is_own
      and (not paragraph.is_remark() or leads_to_answers(row, whole))
  }
}

// Whether the row is marked if its sentences drew answers, and then leads to their first.
pub spec fn leads_to_answers(row: Row, whole: Discussion) -> Bool {
  source = whole.bodies.get(row.post) else return false
  (row.kind is :remark | :quoted_remark) == (row.link is not none)
    and every at, sentence in source.sentences {
      if sentence.start < row.words.end and row.words.start < sentence.end {
        row.link == whole.drawn_by(row.post, at).first()
      }
    }
}

// The rows stay right when one message's are replaced by `section`, after a fold in it is opened or
// closed.
pub proof fn replacing_a_message_is_safe(
  rows: [Row],
  whole: Discussion,
  before: Layout,
  after: Layout,
  replaced: Size,
  section: [Row],
  at: Int,
) {
  require are_rows_of(rows, whole, before), replaced < whole.bodies.size, after.zoom == before.zoom
  require every fold: FoldId {
    fold.0 == replaced or after.opened.has(fold) == before.opened.has(fold)
  }

  require every row in section { row.post == replaced and is_true(row, whole, after) }
  require start_count(section, replaced) == 1
  require every word in 0..whole.bodies[replaced].words.size { has_word(section, replaced, word) }
  require 0 <= at <= others(rows, replaced).size
  claim are_rows_of(
    others(rows, replaced)[..at] + section + others(rows, replaced)[at..],
    whole,
    after,
  )

  // Showing these parts of the rule one at a time keeps the search short.
  kept = others(rows, replaced)
  spliced = kept[..at] + section + kept[at..]
  prove every row in spliced { row.post < whole.bodies.size and is_true(row, whole, after) }
  prove every post in 0..whole.bodies.size { start_count(spliced, post) == 1 }
}

pub spec fn others(rows: [Row], post: Size) -> [Row] { rows.filter(row => row.post != post) }
