// The rows that make up the document. They say what each piece is, and the view chooses its look.
import zone

pub type RowKind = entry

pub data Row {
  kind: RowKind,
  post: Size,
  // These four are drawn from left to right, with the trailer against the right edge.
  lead: Text = "",
  name: Text = "",
  text: Text = "",
  trailer: Text = "",
}

pub fn date_label(date: Moment?) -> Text {
  if date is some(known) { zone.format("%Y-%m-%d %H:%M", known) } else { "no date" }
}
