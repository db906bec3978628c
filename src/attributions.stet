// Recognizes a "wrote:" line, such as "On Monday, Ann wrote:", which may have been wrapped.
import ./conventions {
  digits, ends_sentence_outside_date, has_prose, has_sentence_break, has_time, has_timestamp,
  is_capitalized,
}
import ./line_rules { has_final_colon, is_bare_address }

pub const max_attribution_lines = 3

// A "wrote:" line with no date or address has no more words beside its verb, with a name as one.
const max_undated_words = 3

const attribution_verbs = [
  "wrote:", "writes:", "said:", "a écrit :", " schrieb", "escribió:", "scritto:", " wrote on ",
  "Quoting ",
]

// Returns how many of these lines, from the last one up, only say who wrote what's below them.
pub fn attribution_lines(lines: [Str]) -> Size {
  claim result <= lines.size

  if not ends_with_colon(lines.last() else "") { return 0 }

  var count = 0, rest = ""
  for taken in 1..=min(lines.size, max_attribution_lines) {
    line = lines[lines.size - taken]
    if count > 0 and not is_wrapped_off(rest, line) { break }

    rest = if taken == 1 { line } else { "{line} {rest}" }
    if is_attribution(rest) { count = taken }
  }

  count
}

// Whether some text that would do as a "wrote:" line is only the end of one that starts `above`.
fn is_wrapped_off(rest: Str, above: Str) -> Bool {
  attribution_verbs.has(rest)
    or rest.cut(' ').0.has('>')
    or (gives_date(above)
      and not gives_date(rest)
      and not ends_sentence_outside_date(above.words().last() else ""))
}

fn gives_date(line: Str) -> Bool {
  has_timestamp(line) or (line.starts_with("On ") and (has_date_or_address(line) or line.has(',')))
}

// Whether a line's last quote mark is really the bracket that closes the address `above` it, as
// when a line is wrapped inside "<ann@example.com> wrote:".
pub fn closes_address(above: Str, line: Str) -> Bool {
  claim if result and not above.bytes.has('\n') {
    has_final_colon(line.bytes) and any open in 0..above.size {
      above.bytes[open] == '<' and is_bare_address(above.bytes[open + 1..])
    }
  }

  ends_with_colon(line)
    and above.cut_last('<').1 is some(address)
    and address.has('@')
    and not address.has('>')
    and address.words().count() == 1
}

pub fn ends_with_colon(line: [u8]) -> Bool {
  line.trim_end().ends_with(":") or line.trim_end().ends_with("：")
}

fn is_attribution(line: Str) -> Bool {
  words = line.words().list()
  if has_sentence_break(words) or has_prose(words) { return false }

  // In any language, it's enough to give the address and the time of day.
  if line.has('@') and has_time(line) { return true }

  verb = attribution_verbs.first_where(verb => line.contains(verb)) else return false
  has_date_or_address(line)
    or (line.starts_with("On ") and line.ends_with("wrote:"))
    or count_with_names_as_one(words) - verb.words().count() <= max_undated_words
}

fn count_with_names_as_one(words: [Str]) -> Int {
  var count = words.size
  for at in 1..words.size {
    if is_capitalized(words[at - 1]) and is_capitalized(words[at]) { count -= 1 }
  }

  count
}

fn has_date_or_address(line: Str) -> Bool { line.has('@') or line.find_in(digits) is not none }
