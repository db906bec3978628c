// The rows that make up the document. They say what each piece is, and the view chooses its look.
import zone
import ./body { Span }

pub table Zoom | title: Str {
  outline      | "Outline"
  full_text    | "Full text"
}

pub type RowKind =
  | entry  // a message in the outline
  | heading
  | notice  // something that the reader has to say about a message
  | said
  | aside
  | quoted
  | blank

pub data Row {
  kind: RowKind,
  post: Size,
  // The post's words that the row shows, if any.
  words: Span = Span { start: 0, end: 0 },
  // These four are drawn from left to right, with the trailer against the right edge.
  lead: Text = "",
  name: Text = "",
  text: Text = "",
  trailer: Text = "",
}

pub fn date_label(date: Moment?) -> Text {
  if date is some(known) { zone.format("%Y-%m-%d %H:%M", known) } else { "no date" }
}
