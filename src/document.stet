// Lays out the messages' text as rows.
import extra/tui
import ./body { Paragraph, Span }
import ./concordance { Passage }
import ./discussion { Discussion }
import ./findings { Alteration, Finding, is_folded }
import ./folds
import ./notices { Notice }
import ./page { Row, RowKind, Zoom }
import ./row_rules {
  are_rows_of, has_word, hides_only_repeats, hides_sign_off, is_true, leads_to_answers, start_count,
}
import ./sign_offs { SignOff }
import ./typeset { LineBreaks }

// Longer lines are hard to read.
const max_text_columns = 100
const max_depth_drawn = 5
const max_change_columns = 24

// The post that a fold is in, and its first paragraph.
pub type FoldId = (Size, Size)

pub data Layout { zoom: Zoom, columns: Size, opened: Set<FoldId> = Set() }

// Returns the rows of all the messages.
pub fn all_rows(whole: Discussion, layout: Layout) -> List<Row> {
  claim are_rows_of(result, whole, layout)

  order = whole.thread.reading_order
  var all = List<Row>()
  for at, next in order {
    invariant every post in 0..whole.bodies.size {
      start_count(all, post) == order[..at].count_of(post)
    }

    invariant every post in order[..at] {
      post < whole.bodies.size
        and every word in 0..whole.bodies[post].words.size { has_word(all, post, word) }
    }

    all.append(rows(whole, next, layout))
  }

  all
}

// Returns the rows of one message, starting with its heading and ending with a blank one.
pub fn rows(whole: Discussion, post: Size, layout: Layout) -> List<Row> {
  require post < whole.bodies.size
  claim every row in result { row.post == post and is_true(row, whole, layout) }
  claim start_count(result, post) == 1
  claim every word in 0..whole.bodies[post].words.size { has_word(result, post, word) }

  var section = Section {
    whole,
    post,
    layout,
    columns: min(layout.columns, max_text_columns),
    breaks: if layout.zoom is :full_text { :as_written } else { :reflowed },
    rows: [heading(whole, post)],
  }

  section.add_opening_notices()

  var next = 0
  for sign_off in whole.sign_offs[post] {
    section.add_blocks(Span { start: next, end: sign_off.paragraphs.start })
    section.add_sign_off(sign_off)
    next = sign_off.paragraphs.end
  }

  section.add_blocks(Span { start: next, end: whole.bodies[post].paragraphs.size })

  for index, note in whole.thread.posts[post].message.notes {
    section.add_notice(note, :note(index))
  }

  section.add_general_replies()
  section.add_blank()
  take section.rows
}

type Section {
  whole: read Discussion,
  post: Size,
  layout: read Layout,
  columns: Size,
  breaks: LineBreaks,
  rows: List<Row>,
  // The open fold that rows are being added to.
  fold: Size? = none,
  // How many of the post's words the rows have so far.
  reached: ProofOnly<Int> = proof_only(0),
}
  claim @post < @whole.bodies.size
  claim every row in @rows { row.post == @post and is_true(row, @whole, @layout) }
  claim start_count(@rows, @post) == 1
  claim every word in 0..@reached { has_word(@rows, @post, word) }

fn heading(whole: Discussion, index: Size) -> Row {
  post = whole.thread.posts[index]
  Row {
    kind: :heading,
    post: index,
    link: post.parent.map(parent => page.heading_of(parent)),
    lead: "── ",
    name: post.message.sender,
    text: if post.parent is some(parent) and not post.is_orphan {
      "to {whole.sender(parent)}"
    } else {
      ""
    },
    trailer: page.date_label(post.message.date),
  }
}

fn Section.add_opening_notices(edit self) {
  posts = @whole.thread.posts
  post = posts[@post]
  if post.is_orphan { @add_notice("Replies to a message that isn't here", none) }
  if notices.shows_subject(posts, @post) { @add_notice(notices.text_of(post, :subject), :subject) }
}

fn Section.add_notice(edit self, text: Str, notice: Notice?) {
  var skipped = 0
  for runs in tui.wrap([tui.Run { text }], @columns) {
    line = runs.map(run => run.text).join("")
    @rows.push(Row { kind: :notice, post: @post, notice, skipped, text: line.trim_end() })
    skipped += line.size
  }
}

fn Section.add_blank(edit self) {
  if @rows.last()?.kind != :blank { @rows.push(Row { kind: :blank, post: @post, fold: @fold }) }
}

// Whether the rows have the words of just the first `count` paragraphs.
spec fn Section.has_reached(self, count: Int) -> Bool {
  all = @whole.bodies[@post].paragraphs
  0 <= count <= all.size and @reached == if count == 0 { 0 } else { all[count - 1].words.end }
}

fn Section.is_open(self, fold: Size) -> Bool {
  @layout.zoom is :full_text or @layout.opened.has((@post, fold))
}

// Adds some paragraphs that have no repeated sign-off among them.
fn Section.add_blocks(edit self, among: Span) {
  proved require @has_reached(among.start)
  claim @has_reached(among.end)

  blocks = folds.blocks(@whole.findings[@post][among.start..among.end])
  for at, block in blocks {
    invariant @has_reached(among.start + if at == 0 { 0 } else { blocks[at - 1].paragraphs.end })

    paragraphs = Span {
      start: among.start + block.paragraphs.start,
      end: among.start + block.paragraphs.end,
    }

    first = @whole.bodies[@post].paragraphs[paragraphs.start]
    if first.follows_blank { @add_blank() }
    if @whole.findings[@post][paragraphs.start] is some(finding) and not block.is_fold {
      @add_visible_quotation(first, finding)
    } else if not block.is_fold {
      @add_paragraph(first)
    } else if @is_open(paragraphs.start) {
      @add_open_fold(paragraphs)
    } else {
      @add_closed_fold(paragraphs)
    }
  }
}

fn Section.add_sign_off(edit self, sign_off: SignOff) {
  proved require @whole.sign_offs[@post].has(sign_off) and @has_reached(sign_off.paragraphs.start)
  claim @has_reached(sign_off.paragraphs.end)

  Span { start, end } = sign_off.paragraphs
  source = @whole.bodies[@post]
  if source.paragraphs[start].follows_blank { @add_blank() }

  if @is_open(start) {
    @fold = start
    for index in start..end {
      invariant @has_reached(index)

      paragraph = source.paragraphs[index]
      if paragraph.follows_blank and index > start { @add_blank() }
      @add_text(paragraph, paragraph.words, :aside, sign_off.origin)
    }

    @fold = none
  } else {
    words = source.words_in(sign_off.paragraphs)
    @rows.push(Row {
      kind: :fold,
      post: @post,
      words,
      fold: start,
      link: sign_off.origin,
      lead: "▸ ",
      name: @whole.sender(@post),
      text: "(sign-off)",
      trailer: line_count(source.paragraphs[start], source.paragraphs[end - 1]),
    })

    @reached = proof_only(words.end)
  }
}

fn line_count(first: Paragraph, last: Paragraph) -> Text {
  (last.lines.end - first.lines.start).with_noun("line", "lines")
}

fn Section.add_text(
  edit self,
  paragraph: Paragraph,
  words: Span,
  kind: RowKind,
  link: Passage? = none,
) {
  proved require @whole.bodies[@post].paragraphs.has(paragraph) and words.is_within(paragraph.words)
  proved require words.start == @reached
  proved require if paragraph.is_own_remark() {
    kind is :said | :remark
  } else {
    kind is :aside | :quoted | :quoted_remark
  }

  proved require if paragraph.is_remark() {
    leads_to_answers(Row { kind, post: @post, words, link }, @whole)
  }

  claim @reached == words.end

  lead = "{if kind is :remark | :quoted_remark { "┃ " } else { "" }}{quote_marks(paragraph.depth)}"
  columns = max(@columns - tui.display_width(lead), 1)
  lines = typeset.set(@whole.bodies[@post], paragraph, words, columns, @breaks)
  for at, line in lines {
    invariant every done in lines[..at] {
      every word in done.words.start..done.words.end { has_word(@rows, @post, word) }
    }

    @rows.push(Row {
      kind,
      post: @post,
      words: line.words,
      skipped: line.skipped,
      fold: @fold,
      link,
      lead,
      text: line.text,
    })
  }

  @reached = proof_only(words.end)
}

// Sentences that drew answers start a line of their own, so that each row has one set of answers.
fn Section.add_paragraph(edit self, paragraph: Paragraph) {
  proved require @whole.bodies[@post].paragraphs.has(paragraph)
    and paragraph.words.start == @reached
  claim @reached == paragraph.words.end

  if not paragraph.is_remark() {
    return @add_text(
      paragraph,
      paragraph.words,
      if paragraph.is_quoted() { :quoted } else { :aside },
    )
  }

  source = @whole.bodies[@post]
  proof body.tiles_are_in_order(source.sentences, source.words.size)
  var start = paragraph.words.start
  last = source.sentence_at(paragraph.words.end - 1)
  prove source.sentences[last].end == paragraph.words.end
  for sentence in source.sentence_at(start)..last + 1 {
    invariant @reached == start and paragraph.words.start <= start

    invariant every at in 0..sentence {
      source.sentences[at].end <= start
        or @whole.drawn_by(@post, at) == @whole.drawn_by(@post, sentence)
    }

    words = Span { start, end: source.sentences[sentence].end }
    answers = @whole.answers_to(@post, sentence)
    next_has_same = answers == @whole.answers_to(@post, sentence + 1)
    if next_has_same and words.end < paragraph.words.end { continue }

    @add_text(
      paragraph,
      words,
      remark_kind(paragraph.is_quoted(), not answers.is_empty()),
      answers.first(),
    )
    if not next_has_same { @add_answers(words, answers) }
    start = words.end
  }
}

table remark_kind(is_quoted: Bool, has_answers: Bool) -> RowKind {
  false | false => :said
  false | true  => :remark
  true  | false => :quoted
  true  | true  => :quoted_remark
}

fn Section.add_answers(edit self, remark: Span, answers: [Passage]) {
  for index, answer in answers {
    @rows.push(Row {
      kind: :answer,
      post: @post,
      words: remark,
      link: answer,
      lead: if index == answers.size - 1 { "┗→ " } else { "┣→ " },
      name: @whole.sender(answer.post),
      text: @whole.preview(answer, @columns),
    })
  }
}

fn Section.add_general_replies(edit self) {
  // An only reply comes next in the document.
  if @whole.replies[@post].size < 2 { return }

  for index, reply in @whole.general_replies(@post) {
    if index == 0 { @add_blank() }
    @rows.push(Row {
      kind: :answer,
      post: @post,
      link: page.heading_of(reply),
      lead: "→ ",
      name: @whole.sender(reply),
      text: @whole.gist(reply).map(gist => @whole.preview(gist, @columns)) else "",
    })
  }
}

// Whether these paragraphs are all repeats, and are the next that need rows.
spec fn Section.is_next_fold(self, paragraphs: Span) -> Bool {
  all = @whole.bodies[@post].paragraphs
  paragraphs.start < paragraphs.end <= all.size
    and all[paragraphs.start].words.start == @reached
    and every at in paragraphs.start..paragraphs.end {
      is_folded(@whole.findings[@post].get(at) else none)
    }
}

fn Section.add_closed_fold(edit self, paragraphs: Span) {
  proved require @is_next_fold(paragraphs)
  proved require @layout.zoom is not :full_text
    and not @layout.opened.has((@post, paragraphs.start))
  claim @reached == @whole.bodies[@post].paragraphs[paragraphs.end - 1].words.end

  row = @closed_fold(paragraphs)
  @reached = proof_only(row.words.end)
  @rows.push(row)
}

fn Section.closed_fold(self, paragraphs: Span) -> Row {
  proved require @is_next_fold(paragraphs)
  claim result.kind is :fold and result.post == @post and result.fold == paragraphs.start
  claim result.words.start == @reached
  claim result.words.end == @whole.bodies[@post].paragraphs[paragraphs.end - 1].words.end
  claim hides_only_repeats(result, @whole)

  all = @whole.bodies[@post].paragraphs
  (first, last) = (all[paragraphs.start], all[paragraphs.end - 1])
  gist = @whole.gist_of_fold(@post, paragraphs)
  proof body.tiles_are_in_order(all.map(each => each.words), @whole.bodies[@post].words.size)
  proof body.tiles_have_each(all.map(each => each.words), @whole.bodies[@post].words.size)
  prove every word in first.words.start..last.words.end {
    any at in paragraphs.start..paragraphs.end { all[at].words.has(word) }
  }

  Row {
    kind: :fold,
    post: @post,
    words: Span { start: first.words.start, end: last.words.end },
    fold: paragraphs.start,
    link: gist,
    lead: "▸ ",
    name: @whole.sender(gist.post),
    text: "{@secondhand_label(gist)}{@whole.preview(gist, @columns)}",
    trailer: line_count(first, last),
  }
}

// Whether a passage's post only quoted it, from a message that's missing or that said otherwise.
fn Section.is_secondhand(self, passage: Passage) -> Bool {
  @whole.bodies[passage.post].is_quoted_at(passage.words.start)
}

fn Section.secondhand_label(self, passage: Passage) -> Str {
  if @is_secondhand(passage) { "(quoting) " } else { "" }
}

fn Section.add_open_fold(edit self, paragraphs: Span) {
  proved require @is_next_fold(paragraphs)
  claim @reached == @whole.bodies[@post].paragraphs[paragraphs.end - 1].words.end

  @fold = paragraphs.start
  var credited: (Size, Bool)? = none
  for index in paragraphs.start..paragraphs.end {
    invariant @reached
      == if index == paragraphs.start {
        old @reached
      } else {
        @whole.bodies[@post].paragraphs[index - 1].words.end
      }

    paragraph = @whole.bodies[@post].paragraphs[index]
    origin = @whole.findings[@post][index]?.citation.origin else panic("a fold has only repeats")
    if paragraph.follows_blank and index > paragraphs.start { @add_blank() }

    speaker = (origin.post, @is_secondhand(origin))
    if credited != speaker { @add_credit(paragraph, origin, "▾ ") }
    credited = speaker

    @add_text(paragraph, paragraph.words, :quoted, origin)
  }

  @fold = none
}

fn Section.add_credit(edit self, paragraph: Paragraph, origin: Passage, lead: Str) {
  @rows.push(Row {
    kind: :credit,
    post: @post,
    words: paragraph.words,
    fold: @fold,
    link: origin,
    lead,
    name: @whole.sender(origin.post),
    text: if @is_secondhand(origin) { "quoted:" } else { "said:" },
  })
}

fn Section.add_visible_quotation(edit self, paragraph: Paragraph, finding: Finding) {
  proved require @whole.bodies[@post].paragraphs.has(paragraph)
    and paragraph.words.start == @reached
  proved require paragraph.is_quoted() and not paragraph.is_remark()
  claim @reached == paragraph.words.end

  origin = finding.citation.origin
  match finding.kind {
    :altered(alteration) => @add_warning(paragraph, origin, alteration)
    :vote | :excerpt => @add_credit(paragraph, origin, "  ")
    :wrapped_piece => {}  // The quotation above it has the label.
    :repeat => panic("a repeat is in a fold")
  }

  @add_text(paragraph, paragraph.words, :quoted, origin)
}

fn Section.add_warning(edit self, paragraph: Paragraph, origin: Passage, alteration: Alteration) {
  changes = [
    @describe("without", alteration.dropped),
    @describe("with", alteration.added),
  ].filter_map(change => change)
  @rows.push(Row {
    kind: :warning,
    post: @post,
    words: paragraph.words,
    link: origin,
    lead: "≠ ",
    name: @whole.sender(origin.post),
    text: "{@secondhand_label(origin)}is quoted {changes.join(" and ")}",
  })
}

fn Section.describe(self, label: Str, runs: [Passage]) -> Text? {
  if runs.is_empty() { return none }
  quoted = runs.map(
    run => "“{tui.truncate(@whole.words_of(run, max_change_columns), max_change_columns)}”"
  )
  "{label} {quoted.join(" ")}"
}

fn quote_marks(depth: Size) -> Text {
  if depth == 0 {
    ""
  } else if depth <= max_depth_drawn {
    "{">".repeat(depth)} "
  } else {
    "{depth}> "
  }
}
