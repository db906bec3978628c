// Recognizes the header above a message that's copied without quote marks.
import unicode
import ./conventions { digits, has_timestamp, is_rule, split_quote_marks }
import ./header_rules {
  Fact, are_foreign_fields, field_line, fields_give, gives, has_label, is_copy_header,
  is_first_field, later_lines, past_blank_line, value_gives,
}

pub const dashes = ascii_set("- \t")

pub const copy_titles = ["original message", "forwarded message"]
pub const forward_title = "Begin forwarded message:"
pub const sender_fields = ["From:", "*From:*", "Von:", "De :", "De:"]
pub const date_fields = ["Sent:", "*Sent:*", "Date:", "*Date:*", "Gesendet:", "Envoyé", "Enviado"]

// These may come before the sender and the date.
pub const other_fields = [
  "To:", "*To:*", "Cc:", "CC:", "Reply-To:", "Subject:", "*Subject:*", "Importance:", "An:",
  "Betreff:", "À :", "Objet :", "Para:", "Asunto:",
]

fn starts_with_any(line: [u8], fields: [Str]) -> Bool {
  fields.any(field => line.starts_with(field))
}

fn is_between_dashes(line: [u8]) -> Bool {
  line.starts_with("--")
    and line.trim_end().ends_with("--")
    and not line.trim_chars(dashes).is_empty()
}

// `line` has no quote marks, and the lines `below` it have as many as it had, which is `depth`.
pub fn starts_copy_header(line: Str, below: Str, depth: Size = 0) -> Bool {
  claim if result { is_copy_header(line.bytes, below.bytes, depth) }

  if line.starts_with("--") {
    return copy_titles.any(title => line.lower_ascii().contains(title))
      or (is_between_dashes(line) and starts_foreign_fields(below, depth))
  }

  if line.starts_with(forward_title) {
    (first, rest) = next_field_line(after_blank_line(below), depth) else return false
    return starts_fields(first, rest, depth)
  }

  starts_fields(line, below, depth)
}

fn after_blank_line(text: Str) -> Str {
  claim result.bytes == past_blank_line(text.bytes)

  (first, rest) = text.cut('\n')
  if split_quote_marks(first).1.is_blank() { rest else "" } else { text }
}

// Returns the first line of `text` without its quote marks, and the rest, unless a header's fields
// would end there.
fn next_field_line(text: Str, depth: Size) -> (Str, Str)? {
  claim if result is some((line, rest)) {
    field_line(text.bytes, depth) == line.bytes
      and rest.bytes == later_lines(text.bytes)
      and text.size > 0
  }

  (first, rest) = text.cut('\n')
  (marks, line) = split_quote_marks(first)
  if marks != depth or line.is_blank() or line.starts_with("--") or is_rule(line) { return none }
  (line, rest else "")
}

// Whether a line is the first of some fields that give a sender and a date, in any order. Any other
// line among them may have been wrapped off one.
fn starts_fields(line: Str, below: Str, depth: Size) -> Bool {
  claim if result { is_first_field(line.bytes, below.bytes, depth) }

  if not line.has(':') { return false }
  first = sender_fields.first_where(field => line.starts_with(field))
    else date_fields.first_where(field => line.starts_with(field))
    else other_fields.first_where(field => line.starts_with(field))
    else return false

  var has_sender = starts_with_any(line, sender_fields)
  var has_date = starts_with_any(line, date_fields)
  var rest = below
  while not (has_sender and has_date) {
    invariant every fact: Fact {
      if fields_give(rest.bytes, depth, fact) { fields_give(below.bytes, depth, fact) }
    }

    invariant if has_sender {
      gives(line.bytes, :sender) or fields_give(below.bytes, depth, :sender)
    }

    invariant if has_date {
      gives(line.bytes, :date) or fields_give(below.bytes, depth, :date)
    }

    (next, after) = next_field_line(rest, depth) else return false

    // A header has each field once. Stopping here keeps a log from being read again for each line.
    if next.starts_with(first) { return false }
    if starts_with_any(next, sender_fields) { has_sender = true }
    if starts_with_any(next, date_fields) { has_date = true }
    rest = after
  }

  true
}

// Whether a text starts with fields in any language, of which one has a date and another a person.
fn starts_foreign_fields(text: Str, depth: Size) -> Bool {
  claim if result { are_foreign_fields(text.bytes, depth) }

  var values = List<Text>(), rest = text
  while next_field_line(rest, depth) is some((line, after)) {
    invariant every fact: Fact {
      if fields_give(rest.bytes, depth, fact) { fields_give(text.bytes, depth, fact) }
    }

    invariant if values.is_empty() {
      rest == text
    } else {
      field_line(text.bytes, depth) is some(first) and has_label(first)
    }

    invariant every value in values {
      every fact: Fact {
        if value_gives(value.bytes, fact) { fields_give(text.bytes, depth, fact) }
      }
    }

    if field_value(line) is some(value) {
      values.push(value)
    } else {
      edit wrapped = values.last() else return false
      spec before = wrapped
      wrapped.add(" {line}")
      proof header_rules.wrapping_gives_nothing(before.bytes, line.bytes, wrapped.bytes)
    }

    rest = after
  }

  values.any(value => has_timestamp(value)) and values.any(value => is_person(value))
}

// Returns what follows a label such as "Van:". A time of day has a colon too.
fn field_value(line: Str) -> Str? {
  claim if result is some(value) {
    has_label(line.bytes) and every fact: Fact {
      if value_gives(value.bytes, fact) { gives(line.bytes, fact) }
    }
  }

  (label, value) = if line.contains("：") { line.cut_text("：") } else { line.cut(':') }
  proof header_rules.a_field_gives_what_its_value_does(line.bytes, (value else "").bytes)
  if label.find_in(digits) is none { value } else { none }
}

// Whether a field's value is an address or a name.
fn is_person(value: Str) -> Bool {
  claim if result { value_gives(value.bytes, :person) }

  value.has('@')
    or (value.chars.first_where(char => not char.is_space()) is some(first)
      and unicode.is_letter(first)
      and not unicode.is_lower(first)
      and value.find_in(digits) is none)
}
