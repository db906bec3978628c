// The habits of mail programs and of prose: quote marks, signatures, lists and ends of sentences.
import unicode

// A > that's indented further than this is part of some code.
pub const max_mark_indent = 3

// A footer gives its list's address within this many lines.
const max_lines_to_address = 3

pub const max_attribution_lines = 3

// A greeting that's only known by its comma has no more words, with all of its names as one.
const max_greeting_words = 3

// A "wrote:" line with no date or address has no more words beside its verb, with a name as one.
const max_undated_words = 3

const blanks = ascii_set(" ")
const digits = ascii_set("0123456789")
const closers = ascii_set(`"')]*_`)
const openers = ascii_set(`"'([`)
const stops = ascii_set(",.!:")
const dashes = ascii_set("- \t")
const snip_brackets = ascii_set("[]()<> \t")

const abbreviations = ["e.g.", "i.e.", "cf.", "vs.", "Mr.", "Mrs.", "Ms.", "Dr.", "Prof.", "St."]

const copy_titles = ["original message", "forwarded message"]
const forward_title = "Begin forwarded message:"
const sender_fields = ["From:", "*From:*", "Von:", "De :", "De:"]
const date_fields = ["Sent:", "*Sent:*", "Date:", "*Date:*", "Gesendet:", "Envoyé", "Enviado"]

// These may come before the sender and the date.
const other_fields = [
  "To:", "*To:*", "Cc:", "CC:", "Reply-To:", "Subject:", "*Subject:*", "Importance:", "An:",
  "Betreff:", "À :", "Objet :", "Para:", "Asunto:",
]

const attribution_verbs = [
  "wrote:", "writes:", "said:", "a écrit :", " schrieb", "escribió:", "scritto:", " wrote on ",
  "Quoting ",
]

const hellos = ["hi", "hello", "hey", "dear"]
const times_of_day = ["morning", "afternoon", "evening"]
const groups = ["all", "everyone", "everybody", "folks", "team", "there"]
const joiners = ["and", "&", "und", "et", "y"]

// Words that no name or date has.
const prose_words = [
  "No,", "Yes,", "I", "we", "it", "the", "this", "that", "what", "is", "are", "was", "not", "but",
  "as", "so", "because",
]

// Whether a line starts with a >, after at most three spaces.
pub spec fn has_quote_mark(line: [u8]) -> Bool {
  line.starts_with(">")
    or line.starts_with(" >")
    or line.starts_with("  >")
    or line.starts_with("   >")
}

// Returns how deeply a line is quoted, and the rest of it.
pub fn split_quote_marks(line: Str) -> (Size, Str) {
  claim (result.0 > 0) == has_quote_mark(line.bytes)
  claim result.1.size <= line.size and line.bytes.ends_with(result.1.bytes)

  var depth = 0, start = 0
  loop {
    invariant if depth == 0 { start == 0 } else { has_quote_mark(line.bytes) }

    mark = line.bytes.skip(start, blanks)
    if mark - start > max_mark_indent or line.get(mark) != '>' { return (depth, line[start..]) }
    depth += 1
    start = if line.get(mark + 1) == ' ' { mark + 2 } else { mark + 1 }
  }
}

// Whether a line only says that something was left out.
pub fn is_snip(line: Str) -> Bool {
  inside = line.trim_chars(snip_brackets)
  inside == "..." or inside == "…" or inside.equals_no_case_ascii("snip")
}

pub fn is_rule(line: Str) -> Bool { line.starts_with("____________________") }

pub fn is_signature_mark(line: Str) -> Bool { line.trim_end() == "--" }

// Whether a line starts with the word "PS" or "P.S.", with or without a colon.
pub fn is_postscript(line: Str) -> Bool { line.words().first()?.cut(':').0 is some("PS" | "P.S.") }

// A row of underscores starts a mailing list's footer if the list's address or page comes right
// below it. `below` is the text from the next line on.
pub fn starts_signature(line: Str, below: Str) -> Bool {
  if not is_rule(line) { return is_signature_mark(line) }

  var rest = below
  for _ in 0..max_lines_to_address {
    (next, after) = rest.cut('\n')
    if next.has('@') or next.contains("://") { return true }
    if next.is_blank() { break }
    rest = after else break
  }

  false
}

// Whether a line could start the header above a message that's copied without quote marks: it's a
// title such as "--Original Message", or the first of some fields that give the sender and the
// date. `below` is the text from the next line on.
pub spec fn is_copy_header(line: [u8], below: [u8]) -> Bool {
  (line.starts_with("--") and any title in copy_titles { line.lower_ascii().contains(title) })
    or is_between_dashes(line)
    or line.starts_with(forward_title)
    or is_first_field(line, below)
}

spec fn is_first_field(line: [u8], below: [u8]) -> Bool {
  has_field(line, below, sender_fields)
    and has_field(line, below, date_fields)
    and (starts_with_any(line, sender_fields)
      or starts_with_any(line, date_fields)
      or starts_with_any(line, other_fields))
}

spec fn has_field(line: [u8], below: [u8], fields: [Str]) -> Bool {
  starts_with_any(line, fields) or any at in 0..=below.size { has_field_at(below, at, fields) }
}

spec fn has_field_at(text: [u8], at: Int, fields: [Str]) -> Bool {
  opaque
  0 <= at <= text.size and any field in fields { text[at..].starts_with(field) }
}

fn starts_with_any(line: [u8], fields: [Str]) -> Bool {
  fields.any(field => line.starts_with(field))
}

fn is_between_dashes(line: [u8]) -> Bool {
  line.starts_with("--")
    and line.trim_end().ends_with("--")
    and not line.trim_chars(dashes).is_empty()
}

// `line` has no quote marks, and the lines `below` it have as many as it had, which is `depth`.
pub fn starts_copy_header(line: Str, below: Str, depth: Size = 0) -> Bool {
  claim if result { is_copy_header(line.bytes, below.bytes) }

  if line.starts_with("--") {
    return copy_titles.any(title => line.lower_ascii().contains(title))
      or (is_between_dashes(line) and starts_foreign_fields(below, depth))
  }

  if line.starts_with(forward_title) {
    (first, rest) = next_field_line(after_blank_line(below), depth) else return false
    return starts_fields(first, rest, depth)
  }

  starts_fields(line, below, depth)
}

fn after_blank_line(text: Str) -> Str {
  (first, rest) = text.cut('\n')
  if split_quote_marks(first).1.is_blank() { rest else "" } else { text }
}

// Returns the first line of `text` without its quote marks, and the rest, unless a header's fields
// would end there.
fn next_field_line(text: Str, depth: Size) -> (Str, Str)? {
  (first, rest) = text.cut('\n')
  (marks, line) = split_quote_marks(first)
  if marks != depth or line.is_blank() or line.starts_with("--") or is_rule(line) { return none }
  (line, rest else "")
}

// Whether a line is the first of some fields that give a sender and a date, in any order. Any other
// line among them may have been wrapped off one.
fn starts_fields(line: Str, below: Str, depth: Size) -> Bool {
  claim if result { is_first_field(line.bytes, below.bytes) }

  if not line.has(':') { return false }
  first = sender_fields.first_where(field => line.starts_with(field))
    else date_fields.first_where(field => line.starts_with(field))
    else other_fields.first_where(field => line.starts_with(field))
    else return false

  var has_sender = starts_with_any(line, sender_fields)
  var has_date = starts_with_any(line, date_fields)
  var rest = below
  while not (has_sender and has_date) {
    invariant below.bytes.ends_with(rest.bytes)
    invariant if has_sender { has_field(line.bytes, below.bytes, sender_fields) }
    invariant if has_date { has_field(line.bytes, below.bytes, date_fields) }

    (next, after) = next_field_line(rest, depth) else return false

    // A header has each field once. Stopping here keeps a log from being read again for each line.
    if next.starts_with(first) { return false }
    spec at = below.size - rest.size + rest.cut('\n').0.size - next.size
    proof finds_field(below.bytes, at, next.bytes, sender_fields)
    proof finds_field(below.bytes, at, next.bytes, date_fields)
    if starts_with_any(next, sender_fields) { has_sender = true }
    if starts_with_any(next, date_fields) { has_date = true }
    rest = after
  }

  true
}

proof fn finds_field(text: [u8], at: Int, line: [u8], fields: [Str]) {
  require 0 <= at <= text.size and text[at..].starts_with(line)
  claim if (any field in fields { line.starts_with(field) }) { has_field_at(text, at, fields) }
}

// Whether a text starts with fields in any language, of which one has a date and another a person.
fn starts_foreign_fields(text: Str, depth: Size) -> Bool {
  var values = List<Text>(), rest = text
  while next_field_line(rest, depth) is some((line, after)) {
    if field_value(line) is some(value) {
      values.push(value)
    } else {
      edit wrapped = values.last() else return false
      wrapped.add(" {line}")
    }

    rest = after
  }

  values.any(value => has_timestamp(value)) and values.any(value => is_person(value))
}

// Returns what follows a label such as "Van:". A time of day has a colon too.
fn field_value(line: Str) -> Str? {
  (label, value) = if line.contains("：") { line.cut_text("：") } else { line.cut(':') }
  if label.find_in(digits) is none { value } else { none }
}

// Whether a field's value is an address or a name.
fn is_person(value: Str) -> Bool {
  value.has('@')
    or (value.chars.first_where(char => not char.is_space()) is some(first)
      and unicode.is_letter(first)
      and not unicode.is_lower(first)
      and value.find_in(digits) is none)
}

// Returns how many of these lines, from the last one up, only say who wrote what's below them.
pub fn attribution_lines(lines: [Str]) -> Size {
  claim result <= lines.size

  if not ends_with_colon(lines.last() else "") { return 0 }

  var count = 0, rest = ""
  for taken in 1..=min(lines.size, max_attribution_lines) {
    line = lines[lines.size - taken]
    if count > 0 and not is_wrapped_off(rest, line) { break }

    rest = if taken == 1 { line } else { "{line} {rest}" }
    if is_attribution(rest) { count = taken }
  }

  count
}

// Whether some text that would do as a "wrote:" line is only the end of one that starts `above`.
fn is_wrapped_off(rest: Str, above: Str) -> Bool {
  attribution_verbs.has(rest)
    or rest.cut(' ').0.has('>')
    or (gives_date(above)
      and not gives_date(rest)
      and not ends_sentence_outside_date(above.words().last() else ""))
}

fn gives_date(line: Str) -> Bool {
  has_timestamp(line) or (line.starts_with("On ") and (has_date_or_address(line) or line.has(',')))
}

// Whether a line's last quote mark is really the bracket that closes the address `above` it, as
// when a line is wrapped inside "<ann@example.com> wrote:".
pub fn closes_address(above: Str, line: Str) -> Bool {
  claim if result { ends_with_colon(line) }

  ends_with_colon(line)
    and above.cut_last('<').1 is some(address)
    and address.has('@')
    and not address.has('>')
    and address.words().count() == 1
}

pub fn ends_with_colon(line: [u8]) -> Bool {
  line.trim_end().ends_with(":") or line.trim_end().ends_with("：")
}

fn is_attribution(line: Str) -> Bool {
  words = line.words().list()
  if has_sentence_break(words) or has_prose(words) { return false }

  // In any language, it's enough to give the address and the time of day.
  if line.has('@') and has_time(line) { return true }

  verb = attribution_verbs.first_where(verb => line.contains(verb)) else return false
  has_date_or_address(line)
    or (line.starts_with("On ") and line.ends_with("wrote:"))
    or count_with_names_as_one(words) - verb.words().count() <= max_undated_words
}

fn count_with_names_as_one(words: [Str]) -> Int {
  var count = words.size
  for at in 1..words.size {
    if is_capitalized(words[at - 1]) and is_capitalized(words[at]) { count -= 1 }
  }

  count
}

fn is_capitalized(word: Str) -> Bool { word.chars.first() is some(char) and unicode.is_upper(char) }

fn has_sentence_break(words: [Str]) -> Bool {
  for at in 1..words.size {
    if ends_sentence_outside_date(words[at - 1]) and words[at][0] is 'A'..='Z' { return true }
  }

  false
}

// Whether a word ends a sentence, and isn't in a date such as "4. Januar" or "9:00 a.m. EST".
fn ends_sentence_outside_date(word: Str) -> Bool {
  ends_sentence(word) and not is_bullet(word) and not word.trim_suffix(".").has('.')
}

fn has_prose(words: [Str]) -> Bool { words.any(word => prose_words.has(word)) }

fn has_date_or_address(line: Str) -> Bool { line.has('@') or line.find_in(digits) is not none }

fn has_time(line: Str) -> Bool {
  for at in 2..line.size {
    if line[at - 2].is_digit() and line[at - 1] == ':' and line[at].is_digit() { return true }
  }

  false
}

// Whether a line has a year and a time of day.
fn has_timestamp(line: Str) -> Bool {
  has_time(line)
    and line.bytes.split_where(byte => not byte.is_digit()).any(number => number.size == 4)
}

// Whether a text is one line that starts or ends as a greeting does. Most don't, and this is quick.
pub fn may_be_greeting(text: Str) -> Bool {
  (text.ends_with(",") or count_hello_words(text) > 0) and not text.has('\n')
}

// Whether the words of such a line only say hello, and to whom.
pub fn is_greeting(line: Str, words: [Str]) -> Bool {
  has_comma = line.ends_with(",")
  if has_prose(words) { return false }
  if has_comma and words.size <= max_greeting_words { return true }
  if has_sentence_break(words) { return false }

  first_name = (words.find_last_where(word => not is_addressee(word)) else 0) + 1
  if has_comma { return first_name < max_greeting_words }

  // After a comma, what looks like another name may be the reply, as in "Hi Ann, Approved."
  hello_size = count_hello_words(line)
  first_name <= hello_size and not words[hello_size..].any(word => word.ends_with(","))
}

// Returns how many of the first words are a hello, such as "Hi" or "Good morning".
fn count_hello_words(text: Str) -> Size {
  first = text.words().first() else return 0
  if is_one_of(first, hellos) { return 1 }
  is_good = first.equals_no_case_ascii("good")
  if is_good and is_one_of(text.words().get(1) else "", times_of_day) { 2 } else { 0 }
}

fn is_one_of(word: Str, known: [Str]) -> Bool {
  bare = word.trim_chars(stops)
  known.any(each => bare.equals_no_case_ascii(each))
}

// Whether a word could be in a list of people, such as "Ann, dear Bob and team".
fn is_addressee(word: Str) -> Bool {
  bare = word.trim_chars(stops)
  (is_capitalized(bare) and bare is not "Yes" | "No")
    or groups.has(bare)
    or joiners.has(bare)
    or hellos.has(bare)
}

// Whether a word that begins a line begins an item of a list.
pub fn is_bullet(word: Str) -> Bool {
  if word is "-" | "*" | "+" | "•" { return true }
  number_size = word.bytes.skip(0, digits)
  1 <= number_size <= 2 and word[number_size..] is "." | ")"
}

// Whether a word ends with a stop, other than an initial's or a known abbreviation's.
pub fn ends_sentence(word: Str) -> Bool {
  if word.bytes.last() is some(last) and (last.is_letter() or last.is_digit()) { return false }

  bare = word.trim_chars(closers).trim_suffix("”").trim_suffix("’")
  if not bare.ends_with(".") {
    return bare.ends_with("?") or bare.ends_with("!") or bare is "。" | "？" | "！"
  }

  is_initial = bare.size == 2 and bare[0] is 'A'..='Z'
  not is_initial and not abbreviations.has(bare.trim_chars(openers))
}

// Whether a character is from Chinese or Japanese, which have no spaces between words.
pub fn is_unspaced(char: Char) -> Bool {
  char is '\u{3001}'..='\u{9fff}' | '\u{ff01}'..='\u{ff60}' | '\u{20000}'..='\u{3ffff}'
}
