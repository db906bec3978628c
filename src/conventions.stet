// The habits of mail programs and of prose: quote marks, signatures, lists and ends of sentences.

// A > that's indented further than this is part of some code.
pub const max_mark_indent = 3

// A footer gives its list's address within this many lines.
const max_lines_to_address = 3

const blanks = ascii_set(" ")
const digits = ascii_set("0123456789")
const closers = ascii_set(`"')]*_`)
const openers = ascii_set(`"'([`)
const stops = ascii_set(",.!:")
const snip_brackets = ascii_set("[]()<> \t")

const abbreviations = ["e.g.", "i.e.", "cf.", "vs.", "Mr.", "Mrs.", "Ms.", "Dr.", "Prof.", "St."]

const copy_titles = ["original message", "forwarded message"]
const sender_fields = ["From:", "*From:*", "Von:", "De :", "De:"]
const date_fields = ["Sent:", "*Sent:*", "Date:", "*Date:*", "Gesendet:", "Envoyé", "Enviado"]

const attribution_verbs = [
  "wrote:", "writes:", "said:", "a écrit :", " schrieb", "escribió:", "scritto:", " wrote on ",
  "Quoting ",
]

const hellos = ["hi", "hello", "hey", "dear"]
const groups = ["all", "everyone", "everybody", "folks", "team", "there"]

// Words that no name or date has.
const prose_words = [
  "No,", "Yes,", "I", "we", "it", "the", "this", "that", "what", "is", "are", "was", "not", "but",
  "as", "so", "because",
]

// Whether a line starts with a >, after at most three spaces.
pub spec fn has_quote_mark(line: [u8]) -> Bool {
  line.starts_with(">")
    or line.starts_with(" >")
    or line.starts_with("  >")
    or line.starts_with("   >")
}

// Returns how deeply a line is quoted, and the rest of it.
pub fn split_quote_marks(line: Str) -> (Size, Str) {
  claim (result.0 > 0) == has_quote_mark(line.bytes)
  claim result.1.size <= line.size

  var depth = 0, start = 0
  loop {
    invariant if depth == 0 { start == 0 } else { has_quote_mark(line.bytes) }

    mark = line.bytes.skip(start, blanks)
    if mark - start > max_mark_indent or line.get(mark) != '>' { return (depth, line[start..]) }
    depth += 1
    start = if line.get(mark + 1) == ' ' { mark + 2 } else { mark + 1 }
  }
}

// Whether a line only says that something was left out.
pub fn is_snip(line: Str) -> Bool {
  inside = line.trim_chars(snip_brackets)
  inside == "..." or inside == "…" or inside.equals_no_case_ascii("snip")
}

pub fn is_rule(line: Str) -> Bool { line.starts_with("____________________") }

pub fn is_signature_mark(line: Str) -> Bool { line.trim_end() == "--" }

// Whether a line starts with the word "PS" or "P.S.", with or without a colon.
pub fn is_postscript(line: Str) -> Bool { line.words().first()?.cut(':').0 is some("PS" | "P.S.") }

// A row of underscores starts a mailing list's footer if the list's address or page comes right
// below it. `below` is the text from the next line on.
pub fn starts_signature(line: Str, below: Str) -> Bool {
  if not is_rule(line) { return is_signature_mark(line) }

  var rest = below
  for _ in 0..max_lines_to_address {
    (next, after) = rest.cut('\n')
    if next.has('@') or next.contains("://") { return true }
    if next.is_blank() { break }
    rest = after else break
  }

  false
}

// Whether a line starts the header above a message that's copied without quote marks: it's a title
// such as "--Original Message", or it names the sender and the next line gives the date. `below` is
// the text from that next line on.
pub spec fn is_copy_header(line: [u8], below: [u8]) -> Bool {
  (line.starts_with("--") and any title in copy_titles { line.lower_ascii().contains(title) })
    or ((any field in sender_fields { line.starts_with(field) })
      and any field in date_fields { below.starts_with(field) })
}

pub fn starts_copy_header(line: Str, below: Str) -> Bool {
  claim if result { is_copy_header(line.bytes, below.bytes) }

  if line.starts_with("--") {
    return copy_titles.any(title => line.lower_ascii().contains(title))
  }

  sender_fields.any(field => line.starts_with(field))
    and date_fields.any(field => below.starts_with(field))
}

// Returns how many of the last lines before a quotation only say whose it is.
pub fn attribution_lines(lines: [Str]) -> Size {
  last = lines.last() else return 0

  // A long attribution is often wrapped.
  if lines is [.., before, _] and before.starts_with("On ") and has_date_or_address(before) {
    is_rest = not last.starts_with("On ") and last.ends_with("wrote:")
    if is_rest and is_attribution("{before} {last}") { return 2 }
  }

  if is_attribution(last) { 1 } else { 0 }
}

fn is_attribution(line: Str) -> Bool {
  if not (line.ends_with(":") or line.ends_with("：")) or says_more(line) { return false }

  // In any language, it's enough to give the address and the time of day.
  if line.has('@') and has_time(line) { return true }

  has_verb = attribution_verbs.any(verb => line.contains(verb))
  has_verb and (has_date_or_address(line) or line.words().count() <= 4)
}

// Whether a line has a sentence of the sender's, and not just a name and a date.
fn says_more(line: Str) -> Bool {
  words = line.words().list()
  for at in 1..words.size {
    // These are for dates such as "4. Januar" and "9:00 a.m. EST".
    word = words[at - 1]
    is_in_date = is_bullet(word) or word.trim_suffix(".").has('.')
    if ends_sentence(word) and not is_in_date and words[at][0] is 'A'..='Z' { return true }
  }

  words.any(word => prose_words.has(word))
}

fn has_date_or_address(line: Str) -> Bool { line.has('@') or line.find_in(digits) is not none }

fn has_time(line: Str) -> Bool {
  for at in 2..line.size {
    if line[at - 2].is_digit() and line[at - 1] == ':' and line[at].is_digit() { return true }
  }

  false
}

// Whether a few words are one line such as "Hi Ann!" or "Hello, all".
pub fn is_hello(text: Str) -> Bool {
  words = text.words().list()
  if text.has('\n') or not hellos.has(words[0].trim_chars(stops).lower_ascii()) { return false }

  for at in 1..words.size {
    is_name = words[at][0] is 'A'..='Z' or groups.has(words[at].trim_chars(stops))
    starts_remark = ends_sentence(words[at - 1]) or (at > 1 and words[at - 1].ends_with(","))
    if not is_name or starts_remark or prose_words.has(words[at]) { return false }
  }

  true
}

// Whether a word that begins a line begins an item of a list.
pub fn is_bullet(word: Str) -> Bool {
  if word is "-" | "*" | "+" | "•" { return true }
  number_size = word.bytes.skip(0, digits)
  1 <= number_size <= 2 and word[number_size..] is "." | ")"
}

pub fn ends_sentence(word: Str) -> Bool {
  bare = word.trim_chars(closers).trim_suffix("”").trim_suffix("’")
  if not bare.ends_with(".") {
    return bare.ends_with("?") or bare.ends_with("!") or bare is "。" | "？" | "！"
  }

  is_initial = bare.size == 2 and bare[0] is 'A'..='Z'
  not is_initial and not abbreviations.has(bare.trim_chars(openers))
}

// Whether a character is from Chinese or Japanese, which have no spaces between words.
pub fn is_unspaced(char: Char) -> Bool {
  char is '\u{3001}'..='\u{9fff}' | '\u{ff01}'..='\u{ff60}' | '\u{20000}'..='\u{3ffff}'
}
