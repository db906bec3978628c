// Says which lines could start the header of a copy. Only claims use this module.
import ./headers { copy_titles, dashes, date_fields, forward_title, other_fields, sender_fields }
import ./line_rules { mark_count, without_marks }

// Whether a line could start the header above a message that's copied without quote marks. `below`
// is the text from the next line on, and `depth` is how deeply both are quoted.
pub spec fn is_copy_header(line: [u8], below: [u8], depth: Int) -> Bool {
  (line.starts_with("--") and any title in copy_titles { line.lower_ascii().contains(title) })
    or (is_title(line) and are_foreign_fields(below, depth))
    or (line.starts_with(forward_title) and are_known_fields(past_blank_line(below), depth))
    or is_first_field(line, below, depth)
}

spec fn is_title(line: [u8]) -> Bool {
  line.starts_with("--") and line.trim_end().ends_with("--") and line.trim_chars(dashes).size > 0
}

pub spec fn first_line(text: [u8]) -> [u8] { text[..text.find('\n') else text.size] }

pub spec fn later_lines(text: [u8]) -> [u8] { text[min(first_line(text).size + 1, text.size)..] }

spec fn is_blank(line: [u8]) -> Bool {
  line.utf8() is some(text) and text.size <= Size.max_items() and text.is_blank()
}

pub spec fn past_blank_line(text: [u8]) -> [u8] {
  if is_blank(without_marks(first_line(text))) { later_lines(text) } else { text }
}

// The first line of a text without its quote marks, unless a header's fields would end there: at a
// blank line, another depth, a title or a drawn line.
pub spec fn field_line(text: [u8], depth: Int) -> [u8]? {
  line = without_marks(first_line(text))
  is_end = is_blank(line) or line.starts_with("--") or line.starts_with("____________________")
  if is_end or mark_count(first_line(text)) != depth { none } else { line }
}

// What a header's lines have to give.
pub type Fact = sender | date | time | year | person

pub spec fn gives(line: [u8], fact: Fact) -> Bool {
  match fact {
    :sender => any field in sender_fields { line.starts_with(field) }
    :date => any field in date_fields { line.starts_with(field) }
    :time => any at in 0..line.size { is_time_at(line, at) }
    :year => any at in 0..line.size { is_year_at(line, at) }
    :person => line.has('@') or (has_label(line) and every byte in line { not byte.is_digit() })
  }
}

pub spec fn is_time_at(line: [u8], at: Int) -> Bool {
  0 <= at <= line.size - 3
    and line[at].is_digit()
    and line[at + 1] == ':'
    and line[at + 2].is_digit()
}

pub spec fn is_year_at(line: [u8], at: Int) -> Bool {
  0 <= at <= line.size - 4 and every digit in at..at + 4 { line[digit].is_digit() }
}

pub spec fn has_label(line: [u8]) -> Bool { line.has(':') or line.contains("：") }

// Whether the fields that a text starts with give a fact.
pub spec fn fields_give(text: [u8], depth: Int, fact: Fact) -> Bool {
  decreases text.size

  line = field_line(text, depth) else return false
  gives(line, fact) or (text.size > 0 and fields_give(later_lines(text), depth, fact))
}

// Whether a line is a known field, and it and the lines right below it give a sender and a date.
pub spec fn is_first_field(line: [u8], below: [u8], depth: Int) -> Bool {
  (gives(line, :sender)
      or gives(line, :date)
      or any field in other_fields { line.starts_with(field) })
    and (gives(line, :sender) or fields_give(below, depth, :sender))
    and (gives(line, :date) or fields_give(below, depth, :date))
}

spec fn are_known_fields(text: [u8], depth: Int) -> Bool {
  field_line(text, depth) is some(line) and is_first_field(line, later_lines(text), depth)
}

// Whether a text starts with fields in any language that give a time, a year and a person.
pub spec fn are_foreign_fields(text: [u8], depth: Int) -> Bool {
  field_line(text, depth) is some(line)
    and has_label(line)
    and fields_give(text, depth, :time)
    and fields_give(text, depth, :year)
    and fields_give(text, depth, :person)
}

// What a field's value gives, without its label and with any lines that were wrapped off it.
pub spec fn value_gives(value: [u8], fact: Fact) -> Bool {
  match fact {
    :sender | :date => false
    :time | :year => gives(value, fact)
    :person => value.has('@') or every byte in value { not byte.is_digit() }
  }
}

pub proof fn a_field_gives_what_its_value_does(line: [u8], value: [u8]) {
  require line.ends_with(value)
  claim if gives(value, :time) { gives(line, :time) }
  claim if gives(value, :year) { gives(line, :year) }

  prove every at in 0..value.size {
    is_time_at(value, at) == is_time_at(line, line.size - value.size + at)
      and is_year_at(value, at) == is_year_at(line, line.size - value.size + at)
  }
}

// No time or year runs across the space that joins a wrapped line to its field.
pub proof fn wrapping_gives_nothing(value: [u8], line: [u8], joined: [u8]) {
  require joined == value + [' '] + line
  claim every fact: Fact {
    if value_gives(joined, fact) { value_gives(value, fact) or gives(line, fact) }
  }

  prove every at in 0..joined.size {
    if is_year_at(joined, at) {
      is_year_at(value, at) or is_year_at(line, at - value.size - 1)
    }
  }
}
