// The rows that make up the document. They say what each piece is, and the view chooses its look.
import zone
import ./body { Span }
import ./concordance { Passage }
import ./notices { Notice }

pub const max_name_columns = 24

pub table Zoom | title: Str {
  outline      | "Outline"
  conversation | "Conversation"
  full_text    | "Full text"
}

pub type RowKind =
  | entry  // a message in the outline
  | heading
  | notice  // something that the reader has to say about a message
  | said
  | remark  // a sentence that drew answers
  | answer  // leads to one of those, or to a reply to the whole message
  | aside
  | quoted
  | quoted_remark  // a sentence of a missing message that drew answers
  | fold           // stands for a quotation or a sign-off that isn't shown
  | credit         // says who first said the quoted text below it
  | warning        // says how the quoted text below it was altered
  | blank

pub data Row {
  kind: RowKind,
  post: Size,
  // The post's words that the row shows or is about, if any.
  words: Span = Span { start: 0, end: 0 },
  // The subject or the note that it shows some of, if any.
  notice: Notice? = none,
  // How many bytes of that, or of its first word, are on the rows above.
  skipped: Size = 0,
  // The first paragraph of the fold that the row is part of, whether it's open or closed.
  fold: Size? = none,
  // Where the row leads. A passage with no words stands for its post's heading.
  link: Passage? = none,
  // These four are drawn from left to right, with the trailer against the right edge.
  lead: Text = "",
  name: Text = "",
  text: Text = "",
  trailer: Text = "",
}

pub fn heading_of(post: Size) -> Passage { Passage { post, words: Span { start: 0, end: 0 } } }

pub fn Row.starts_message(self) -> Bool { @kind is :heading | :entry }

pub fn Row.is_marked(self) -> Bool { @kind is :remark | :quoted_remark }

// Whether the row's text is its words.
pub fn Row.has_text(self) -> Bool { @kind is :said | :remark | :aside | :quoted | :quoted_remark }

pub fn Row.passage(self) -> Passage { Passage { post: @post, words: @words } }

pub fn date_label(date: Moment?) -> Text {
  if date is some(known) { zone.format("%Y-%m-%d %H:%M", known) } else { "no date" }
}

pub fn day_label(date: Moment?) -> Text {
  if date is some(known) { zone.format("%Y-%m-%d", known) } else { "no date" }
}
