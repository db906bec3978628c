// Lays out the messages' text as rows.
import extra/tui
import ./body { Paragraph, Span }
import ./discussion { Discussion }
import ./page { Row, RowKind }
import ./typeset

// Longer lines are hard to read.
const max_text_columns = 100
const max_depth_drawn = 5

// Returns the rows of one message, starting with its heading and ending with a blank one.
pub fn rows(whole: Discussion, post: Size, columns: Size) -> List<Row> {
  var section = Section { whole, post, columns: min(columns, max_text_columns) }
  section.add_heading()

  for paragraph in whole.bodies[post].paragraphs {
    if paragraph.follows_blank { section.add_blank() }
    section.add_text(paragraph, paragraph.words, text_kind(paragraph))
  }

  for note in whole.thread.posts[post].message.notes { section.add_notice(note) }
  section.add_blank()
  take section.rows
}

fn text_kind(paragraph: Paragraph) -> RowKind {
  if paragraph.depth > 0 { :quoted } else if paragraph.role is :remark { :said } else { :aside }
}

type Section { whole: read Discussion, post: Size, columns: Size, rows: List<Row> = [] }

fn Section.add_heading(edit self) {
  posts = @whole.thread.posts
  post = posts[@post]
  @rows.push(Row {
    kind: :heading,
    post: @post,
    lead: "── ",
    name: post.message.sender,
    text: if post.parent is some(parent) and not post.is_orphan {
      "to {@whole.sender(parent)}"
    } else {
      ""
    },
    trailer: page.date_label(post.message.date),
  })

  if post.is_orphan { @add_notice("Replies to a message that isn't here") }

  subject = post.message.subject
  is_inherited =
    post.parent is some(parent) and topic(posts[parent].message.subject) == topic(subject)
  if not is_inherited and not subject.is_blank() { @add_notice("Subject: {subject}") }
}

// Returns a subject's words, without those that mail programs add.
fn topic(subject: Str) -> List<Text> {
  subject.lower_ascii().words().filter(word => word is not "re:" | "aw:").map(word => Text(word))
}

fn Section.add_notice(edit self, text: Str) {
  for runs in tui.wrap([tui.Run { text }], @columns) {
    @rows.push(Row {
      kind: :notice,
      post: @post,
      text: runs.map(run => run.text).join("").trim_end(),
    })
  }
}

fn Section.add_blank(edit self) {
  if @rows.last()?.kind != :blank { @rows.push(Row { kind: :blank, post: @post }) }
}

fn Section.add_text(edit self, paragraph: Paragraph, words: Span, kind: RowKind) {
  lead = quote_marks(paragraph.depth)
  columns = max(@columns - tui.display_width(lead), 1)
  for line in typeset.set(@whole.bodies[@post], paragraph, words, columns, :as_written) {
    @rows.push(Row { kind, post: @post, words: line.words, lead, text: line.text })
  }
}

fn quote_marks(depth: Size) -> Text {
  if depth == 0 {
    ""
  } else if depth <= max_depth_drawn {
    "{">".repeat(depth)} "
  } else {
    "{depth}> "
  }
}
