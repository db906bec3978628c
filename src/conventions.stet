// The habits of mail programs and of prose: quote marks, dividers, signatures, lists, names, times
// and ends of sentences. headers, attributions and greetings build on these.
import unicode
import ./header_rules { is_time_at, is_year_at }
import ./line_rules { has_quote_mark, mark_count, without_marks }

// A > that's indented further than this is part of some code.
pub const max_mark_indent = 3

// A footer gives its list's address within this many lines.
const max_lines_to_address = 3

const blanks = ascii_set(" ")
pub const digits = ascii_set("0123456789")
const closers = ascii_set(`"')]*_`)
const openers = ascii_set(`"'([`)
const snip_brackets = ascii_set("[]()<> \t")

const abbreviations = ["e.g.", "i.e.", "cf.", "vs.", "Mr.", "Mrs.", "Ms.", "Dr.", "Prof.", "St."]

// Words that no name or date has.
const prose_words = [
  "No,", "Yes,", "I", "we", "it", "the", "this", "that", "what", "is", "are", "was", "not", "but",
  "as", "so", "because",
]

// Returns how deeply a line is quoted, and the rest of it.
pub fn split_quote_marks(line: Str) -> (Size, Str) {
  claim result.0 == mark_count(line.bytes) and result.1.bytes == without_marks(line.bytes)
  claim result.1.size <= line.size and line.bytes.ends_with(result.1.bytes)

  var depth = 0, start = 0
  loop {
    invariant start <= line.size
      and mark_count(line.bytes) == depth + mark_count(line.bytes[start..])
    invariant without_marks(line.bytes) == without_marks(line.bytes[start..])

    mark = line.bytes.skip(start, blanks)
    if mark - start > max_mark_indent or line.get(mark) != '>' { return (depth, line[start..]) }
    depth += 1
    start = if line.get(mark + 1) == ' ' { mark + 2 } else { mark + 1 }
  }
}

// Whether a line only says that something was left out.
pub fn is_snip(line: Str) -> Bool {
  inside = line.trim_chars(snip_brackets)
  inside == "..." or inside == "…" or inside.equals_no_case_ascii("snip")
}

pub fn is_rule(line: Str) -> Bool { line.starts_with("____________________") }

pub fn is_signature_mark(line: Str) -> Bool { line.trim_end() == "--" }

// Whether a line starts with the word "PS" or "P.S.", with or without a colon.
pub fn is_postscript(line: Str) -> Bool { line.words().first()?.cut(':').0 is some("PS" | "P.S.") }

// A row of underscores starts a mailing list's footer if the list's address or page comes right
// below it. `below` is the text from the next line on.
pub fn starts_signature(line: Str, below: Str) -> Bool {
  if not is_rule(line) { return is_signature_mark(line) }

  var rest = below
  for _ in 0..max_lines_to_address {
    (next, after) = rest.cut('\n')
    if next.has('@') or next.contains("://") { return true }
    if next.is_blank() { break }
    rest = after else break
  }

  false
}

pub fn is_capitalized(word: Str) -> Bool {
  word.chars.first() is some(char) and unicode.is_upper(char)
}

pub fn has_sentence_break(words: [Str]) -> Bool {
  for at in 1..words.size {
    if ends_sentence_outside_date(words[at - 1]) and words[at][0] is 'A'..='Z' { return true }
  }

  false
}

// Whether a word ends a sentence, and isn't in a date such as "4. Januar" or "9:00 a.m. EST".
pub fn ends_sentence_outside_date(word: Str) -> Bool {
  ends_sentence(word) and not is_bullet(word) and not word.trim_suffix(".").has('.')
}

pub fn has_prose(words: [Str]) -> Bool { words.any(word => prose_words.has(word)) }

pub fn has_time(line: Str) -> Bool {
  claim if result {
    any at in 0..line.size { is_time_at(line.bytes, at) }
  }

  for at in 2..line.size {
    if line[at - 2].is_digit() and line[at - 1] == ':' and line[at].is_digit() { return true }
  }

  false
}

// Whether a line has a number of four digits.
fn has_year(line: Str) -> Bool {
  claim if result {
    any at in 0..line.size { is_year_at(line.bytes, at) }
  }

  var start = 0
  while start < line.size {
    end = line.bytes.skip(start, digits)
    if end - start == 4 { return true }

    start = end + 1
  }

  false
}

// Whether a line has a year and a time of day.
pub fn has_timestamp(line: Str) -> Bool { has_time(line) and has_year(line) }

// Whether a word that begins a line begins an item of a list.
pub fn is_bullet(word: Str) -> Bool {
  if word is "-" | "*" | "+" | "•" { return true }
  number_size = word.bytes.skip(0, digits)
  1 <= number_size <= 2 and word[number_size..] is "." | ")"
}

// Whether a word ends with a stop, other than an initial's or a known abbreviation's.
pub fn ends_sentence(word: Str) -> Bool {
  if word.bytes.last() is some(last) and (last.is_letter() or last.is_digit()) { return false }

  bare = word.trim_chars(closers).trim_suffix("”").trim_suffix("’")
  if not bare.ends_with(".") {
    return bare.ends_with("?") or bare.ends_with("!") or bare is "。" | "？" | "！"
  }

  is_initial = bare.size == 2 and bare[0] is 'A'..='Z'
  not is_initial and not abbreviations.has(bare.trim_chars(openers))
}

// Whether a character is from Chinese or Japanese, which have no spaces between words.
pub fn is_unspaced(char: Char) -> Bool {
  char is '\u{3001}'..='\u{9fff}' | '\u{ff01}'..='\u{ff60}' | '\u{20000}'..='\u{3ffff}'
}
