// Recognizes the header above a message that's copied without quote marks.
import unicode
import ./conventions { digits, has_timestamp, is_rule, split_quote_marks }

const dashes = ascii_set("- \t")

const copy_titles = ["original message", "forwarded message"]
const forward_title = "Begin forwarded message:"
const sender_fields = ["From:", "*From:*", "Von:", "De :", "De:"]
const date_fields = ["Sent:", "*Sent:*", "Date:", "*Date:*", "Gesendet:", "Envoyé", "Enviado"]

// These may come before the sender and the date.
const other_fields = [
  "To:", "*To:*", "Cc:", "CC:", "Reply-To:", "Subject:", "*Subject:*", "Importance:", "An:",
  "Betreff:", "À :", "Objet :", "Para:", "Asunto:",
]

// Whether a line could start the header above a message that's copied without quote marks: it's a
// title such as "--Original Message", or the first of some fields that give the sender and the
// date. `below` is the text from the next line on.
pub spec fn is_copy_header(line: [u8], below: [u8]) -> Bool {
  (line.starts_with("--") and any title in copy_titles { line.lower_ascii().contains(title) })
    or is_between_dashes(line)
    or line.starts_with(forward_title)
    or is_first_field(line, below)
}

spec fn is_first_field(line: [u8], below: [u8]) -> Bool {
  has_field(line, below, sender_fields)
    and has_field(line, below, date_fields)
    and (starts_with_any(line, sender_fields)
      or starts_with_any(line, date_fields)
      or starts_with_any(line, other_fields))
}

spec fn has_field(line: [u8], below: [u8], fields: [Str]) -> Bool {
  starts_with_any(line, fields) or any at in 0..=below.size { has_field_at(below, at, fields) }
}

spec fn has_field_at(text: [u8], at: Int, fields: [Str]) -> Bool {
  opaque
  0 <= at <= text.size and any field in fields { text[at..].starts_with(field) }
}

fn starts_with_any(line: [u8], fields: [Str]) -> Bool {
  fields.any(field => line.starts_with(field))
}

fn is_between_dashes(line: [u8]) -> Bool {
  line.starts_with("--")
    and line.trim_end().ends_with("--")
    and not line.trim_chars(dashes).is_empty()
}

// `line` has no quote marks, and the lines `below` it have as many as it had, which is `depth`.
pub fn starts_copy_header(line: Str, below: Str, depth: Size = 0) -> Bool {
  claim if result { is_copy_header(line.bytes, below.bytes) }

  if line.starts_with("--") {
    return copy_titles.any(title => line.lower_ascii().contains(title))
      or (is_between_dashes(line) and starts_foreign_fields(below, depth))
  }

  if line.starts_with(forward_title) {
    (first, rest) = next_field_line(after_blank_line(below), depth) else return false
    return starts_fields(first, rest, depth)
  }

  starts_fields(line, below, depth)
}

fn after_blank_line(text: Str) -> Str {
  (first, rest) = text.cut('\n')
  if split_quote_marks(first).1.is_blank() { rest else "" } else { text }
}

// Returns the first line of `text` without its quote marks, and the rest, unless a header's fields
// would end there.
fn next_field_line(text: Str, depth: Size) -> (Str, Str)? {
  (first, rest) = text.cut('\n')
  (marks, line) = split_quote_marks(first)
  if marks != depth or line.is_blank() or line.starts_with("--") or is_rule(line) { return none }
  (line, rest else "")
}

// Whether a line is the first of some fields that give a sender and a date, in any order. Any other
// line among them may have been wrapped off one.
fn starts_fields(line: Str, below: Str, depth: Size) -> Bool {
  claim if result { is_first_field(line.bytes, below.bytes) }

  if not line.has(':') { return false }
  first = sender_fields.first_where(field => line.starts_with(field))
    else date_fields.first_where(field => line.starts_with(field))
    else other_fields.first_where(field => line.starts_with(field))
    else return false

  var has_sender = starts_with_any(line, sender_fields)
  var has_date = starts_with_any(line, date_fields)
  var rest = below
  while not (has_sender and has_date) {
    invariant below.bytes.ends_with(rest.bytes)
    invariant if has_sender { has_field(line.bytes, below.bytes, sender_fields) }
    invariant if has_date { has_field(line.bytes, below.bytes, date_fields) }

    (next, after) = next_field_line(rest, depth) else return false

    // A header has each field once. Stopping here keeps a log from being read again for each line.
    if next.starts_with(first) { return false }
    spec at = below.size - rest.size + rest.cut('\n').0.size - next.size
    proof finds_field(below.bytes, at, next.bytes, sender_fields)
    proof finds_field(below.bytes, at, next.bytes, date_fields)
    if starts_with_any(next, sender_fields) { has_sender = true }
    if starts_with_any(next, date_fields) { has_date = true }
    rest = after
  }

  true
}

proof fn finds_field(text: [u8], at: Int, line: [u8], fields: [Str]) {
  require 0 <= at <= text.size and text[at..].starts_with(line)
  claim if (any field in fields { line.starts_with(field) }) { has_field_at(text, at, fields) }
}

// Whether a text starts with fields in any language, of which one has a date and another a person.
fn starts_foreign_fields(text: Str, depth: Size) -> Bool {
  var values = List<Text>(), rest = text
  while next_field_line(rest, depth) is some((line, after)) {
    if field_value(line) is some(value) {
      values.push(value)
    } else {
      edit wrapped = values.last() else return false
      wrapped.add(" {line}")
    }

    rest = after
  }

  values.any(value => has_timestamp(value)) and values.any(value => is_person(value))
}

// Returns what follows a label such as "Van:". A time of day has a colon too.
fn field_value(line: Str) -> Str? {
  (label, value) = if line.contains("：") { line.cut_text("：") } else { line.cut(':') }
  if label.find_in(digits) is none { value } else { none }
}

// Whether a field's value is an address or a name.
fn is_person(value: Str) -> Bool {
  value.has('@')
    or (value.chars.first_where(char => not char.is_space()) is some(first)
      and unicode.is_letter(first)
      and not unicode.is_lower(first)
      and value.find_in(digits) is none)
}
