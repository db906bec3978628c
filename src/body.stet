// A message's text, split into words, lines, paragraphs and sentences.
import ./attributions { ends_with_colon, max_attribution_lines }
import ./greetings
import ./header_rules { is_copy_header }
import ./headers { starts_copy_header }
import ./line_rules { finishes_address, has_quote_mark, mark_count }
import ./splitting { Scan }

// The items from `start` up to `end`, which isn't included.
pub data Span { start: Size, end: Size } where start <= end

pub fn Span.size(self) -> Size { @end - @start }

// Returns the items that are also in `other`, which has to meet this span.
pub fn Span.cut_to(self, other: Span) -> Span {
  Span { start: max(@start, other.start), end: min(@end, other.end) }
}

pub spec fn Span.has(self, item: Int) -> Bool { @start <= item < @end }

pub spec fn Span.is_within(self, outer: Span) -> Bool {
  outer.start <= @start and @end <= outer.end
}

// Whether these spans follow each other from 0 up to `end`, and none of them is empty.
pub spec fn tiles(spans: [Span], end: Int) -> Bool {
  end == (spans.last()?.end else 0) and every index, span in spans {
    span.start < span.end and span.start == if index == 0 { 0 } else { spans[index - 1].end }
  }
}

pub proof fn tiles_are_in_order(spans: [Span], end: Int) {
  require tiles(spans, end)
  claim every later in 0..spans.size {
    every earlier in 0..later { spans[earlier].end <= spans[later].start }
  }

  claim every span in spans { span.end <= end }
}

pub proof fn tiles_have_each(spans: [Span], end: Int) {
  require tiles(spans, end)
  claim every item in 0..end {
    any span in spans { span.has(item) }
  }

  if spans.last() is some(last) { tiles_have_each(spans[..spans.size - 1], last.start) }
}

// A line that isn't blank.
pub data Line {
  // All of it, apart from the line break.
  bytes: Span,
  // The offset of what follows the quote marks, including any indentation.
  start: Size,
  words: Span,
  depth: Size,
  // What the lines above make it, whatever its paragraph turns out to be.
  role: Role,
  // Whether it's a "[snip]" or a drawn line, which is a paragraph by itself.
  is_divider: Bool,
  starts_signature: Bool,
  follows_blank: Bool,
}

// Whether this is one whole line of the text that has its words on it, and is as deep as it has
// quote marks. One of those may only be the bracket that closes an address.
pub spec fn is_line_of(line: Line, text: [u8], words: [Span]) -> Bool {
  opaque
  Span { start, end } = line.bytes
  end <= text.size
    and (start == 0 or text[start - 1] == '\n')
    and (end == text.size or text[end] == '\n')
    and not text[start..end].has('\n')
    and (line.depth == mark_count(text[start..end])
      or (line.depth == mark_count(text[start..end]) - 1 and finishes_address(text, start, end)))
    and every index in line.words.start..line.words.end {
      index < words.size and start <= words[index].start and words[index].end <= end
    }
}

pub spec fn starts_header(line: Line, text: [u8]) -> Bool {
  opaque
  Span { start, end } = line.bytes
  end <= text.size and is_copy_header(text[start..end], text[min(end + 1, text.size)..], 0)
}

// Whether a line could be part of a "wrote:" line that has no quote mark below it.
pub spec fn leads_into_text(lines: [Line], text: [u8], index: Int) -> Bool {
  any last in index..index + max_attribution_lines { ends_above_text(lines, text, last) }
}

pub spec fn ends_above_text(lines: [Line], text: [u8], index: Int) -> Bool {
  Span { start, end } = lines.get(index)?.bytes else return false
  end <= text.size and ends_with_colon(text[start..end]) and lines.get(index + 1)?.depth == 0
}

// Whether each line of a header is unquoted, and either starts it, is directly below another, or is
// in a "wrote:" line.
pub spec fn has_real_headers(lines: [Line], text: [u8]) -> Bool {
  every index, line in lines {
    if line.role is :header {
      line.depth == 0
        and (starts_header(line, text)
          or (index > 0 and lines[index - 1].role is :header and not line.follows_blank)
          or leads_into_text(lines, text, index))
    }
  }
}

pub type Role =
  | remark        // anything that the sender has to say, or quotes
  | signature     // what follows "--", or a list's footer
  | sign_off      // a closing paragraph that the sender has used before
  | divider       // a "[snip]" or a drawn line
  | introduction  // a "wrote:" line that has a quotation right below it
  | header        // what says whose message is copied below it, without quote marks
  | copied        // text without quote marks that has turned out to be from another message
  | stand_in      // a remark that's quoted or copied from a missing message, and takes its marks

// Lines that are quoted to the same depth, with no blank line between them.
pub data Paragraph {
  // The number of > marks before each line.
  depth: Size,
  role: Role,
  lines: Span,
  words: Span,
  follows_blank: Bool,
  is_below_header: Bool,
  // Whether it's a "wrote:" line and no more. That goes by its words, and its role by its place: it
  // may introduce a quotation, head a copy, lead into nothing or be quoted itself.
  is_attribution: Bool = false,
}

pub fn Paragraph.is_own_remark(self) -> Bool { @depth == 0 and @role is :remark }

// Whether answers can mark the paragraph.
pub fn Paragraph.is_remark(self) -> Bool { @is_own_remark() or @role is :stand_in }

pub fn Paragraph.is_quoted(self) -> Bool { @depth > 0 or @role is :copied | :stand_in }

// Whether the paragraph has just the words on its lines, and is only quoted, a header or below one
// if they are.
pub spec fn is_made_of(paragraph: Paragraph, lines: [Line]) -> Bool {
  Span { start, end } = paragraph.lines
  start < end <= lines.size
    and paragraph.words.start == lines[start].words.start
    and paragraph.words.end == lines[end - 1].words.end
    and (every at in start..end { lines[at].depth == paragraph.depth })
    and (paragraph.role is not :header or every at in start..end { lines[at].role is :header })
    and (not paragraph.is_below_header or has_header_by(lines, start))
}

// Whether this line, or one above it, is in a header.
pub spec fn has_header_by(lines: [Line], last: Int) -> Bool {
  any at, line in lines { at <= last and line.role is :header }
}

// Whether none of these has been marked as a copy or a stand-in yet.
pub spec fn are_unsettled(paragraphs: [Paragraph]) -> Bool {
  every paragraph in paragraphs { paragraph.role is not :copied | :stand_in }
}

// An unbroken quotation or copy of a message that's missing, which takes the original's place.
pub data StandIn { words: Span, is_copy: Bool }

pub type Body {
  pub readonly text: Text,
  // Each word's bytes in `text`. Quote marks aren't words.
  pub readonly words: List<Span>,
  pub readonly lines: List<Line>,
  pub readonly paragraphs: List<Paragraph>,
  // Each sentence's words.
  pub readonly sentences: List<Span>,
  // In the order of their words.
  pub readonly stand_ins: List<StandIn> = [],
}
  // Every word is in one line, one paragraph and one sentence.
  claim tiles(@lines.map(line => line.words), @words.size)
  claim tiles(@paragraphs.map(paragraph => paragraph.words), @words.size)
  claim tiles(@sentences, @words.size)

  // Quote marks and headers are only seen where the text has them.
  claim every line in @lines { is_line_of(line, @text.bytes, @words) }
  claim has_real_headers(@lines, @text.bytes)
  claim every line in @lines { line.role is not :copied | :stand_in }

  // A paragraph is whole lines, and no sentence leaves it.
  claim tiles(@paragraphs.map(paragraph => paragraph.lines), @lines.size)
  claim every paragraph in @paragraphs { is_made_of(paragraph, @lines) }
  claim every paragraph in @paragraphs {
    any sentence in @sentences { sentence.end == paragraph.words.end }
  }

pub fn Body.new(text: Str) -> Body {
  claim result.text == text and are_unsettled(result.paragraphs)

  (words, lines) = splitting.find_lines(text)
  scan = Scan { text, words, lines }
  paragraphs = scan.find_paragraphs()
  proof splitting.paragraphs_tile_words(paragraphs, lines, words.size)
  sentences = scan.find_sentences(paragraphs)
  Body { text, words, lines, paragraphs, sentences }
}

// Whether two bodies have the same words on the same lines, whichever of those are headers.
pub spec fn has_same_text(a: Body, b: Body) -> Bool {
  a.text == b.text and a.words == b.words and are_same_but_for_roles(a.lines, b.lines)
}

spec fn are_same_but_for_roles(a: [Line], b: [Line]) -> Bool {
  a.size == b.size and every at, line in a { b[at] == Line { ..line, role: b[at].role } }
}

// Whether two bodies only differ in how their lines are grouped, and in whose they are.
pub spec fn has_same_lines(a: Body, b: Body) -> Bool {
  a.text == b.text and a.words == b.words and a.lines == b.lines
}

// Whether they only differ in their paragraphs' roles.
pub spec fn has_same_paragraphs(a: Body, b: Body) -> Bool {
  has_same_lines(a, b)
    and a.paragraphs.size == b.paragraphs.size
    and every at, paragraph in a.paragraphs {
      b.paragraphs[at] == Paragraph { ..paragraph, role: b.paragraphs[at].role }
    }
}

// Whether they only differ in the roles of paragraphs that aren't quoted in either.
pub spec fn has_same_quotations(a: Body, b: Body) -> Bool {
  has_same_paragraphs(a, b)
    and a.sentences == b.sentences
    and a.stand_ins == b.stand_ins
    and every at, paragraph in a.paragraphs {
      paragraph == b.paragraphs[at] or not (paragraph.is_quoted() or b.paragraphs[at].is_quoted())
    }
}

// Splits paragraphs as a blank line above each of these lines would.
pub fn Body.start_paragraphs_at(edit self, lines: [Size]) {
  claim has_same_lines(self, old self)
  claim if are_unsettled(old @paragraphs) { are_unsettled(@paragraphs) }

  scan = Scan { text: @text, words: @words, lines: @lines }
  pieces = scan.split_paragraphs(@paragraphs, Set.of(lines))
  proof splitting.paragraphs_tile_words(pieces, @lines, @words.size)
  @sentences = scan.find_sentences(pieces)
  @paragraphs = pieces
}

pub spec fn Body.could_be_header(self, lines: Span) -> Bool {
  lines.size() <= max_attribution_lines
    and ends_above_text(@lines, @text.bytes, lines.end - 1)
    and every at in lines.start..lines.end { @lines.get(at)?.depth == 0 }
}

// Returns the lines of each "wrote:" line that's followed by text without quote marks.
pub fn Body.bare_attributions(self) -> List<Span> {
  claim every lines in result { @could_be_header(lines) }

  scan = Scan { text: @text, words: @words, lines: @lines }
  var found = List<Span>()
  for paragraph in @paragraphs {
    if paragraph.depth > 0 or paragraph.role is :header { continue }

    for at in paragraph.lines.start..paragraph.lines.end {
      (line, next) = (@lines[at], @lines.get(at + 1) else break)
      if not ends_with_colon(@text.bytes[line.bytes.start..line.bytes.end]) { continue }
      if next.depth > 0 or next.role is :header { continue }

      // A paragraph that's known to be one needn't be read again.
      ending = Span {
        start: max(paragraph.lines.start, at + 1 - max_attribution_lines),
        end: at + 1,
      }

      if paragraph.is_attribution and ending == paragraph.lines {
        found.push(ending)
      } else if scan.attribution_ending(ending) is some(lines) {
        found.push(lines)
      }
    }
  }

  found
}

// Makes a header of each of these "wrote:" lines, and finds the paragraphs afresh.
pub fn Body.start_copies_at(edit self, wrote_lines: [Span]) {
  proved require every lines in wrote_lines { @could_be_header(lines) }
  claim has_same_text(self, old self) and are_unsettled(@paragraphs)

  for lines in wrote_lines {
    for at in lines.start..lines.end { @lines[at].role = :header }
  }

  scan = Scan { text: @text, words: @words, lines: @lines }
  paragraphs = scan.find_paragraphs()
  proof splitting.paragraphs_tile_words(paragraphs, @lines, @words.size)
  @sentences = scan.find_sentences(paragraphs)
  @paragraphs = paragraphs
}

pub fn Body.mark_as_quoted(edit self, paragraph: Size, role: Role) {
  proved require role is :copied | :stand_in
  claim has_same_paragraphs(self, old self)
  claim every at, each in @paragraphs {
    each.role == if at == paragraph { role } else { (old @paragraphs)[at].role }
  }

  @paragraphs[paragraph].role = role
}

pub fn Body.mark_as_sign_off(edit self, paragraphs: Span) {
  claim has_same_paragraphs(self, old self)
  claim @sentences == old @sentences and @stand_ins == old @stand_ins
  claim every at, each in @paragraphs {
    each.role == if paragraphs.has(at) { :sign_off } else { (old @paragraphs)[at].role }
  }

  for at in paragraphs.start..paragraphs.end { @paragraphs[at].role = :sign_off }
}

pub fn Body.set_stand_ins(edit self, take found: List<StandIn>) { @stand_ins = found }

// A signature that was only copied doesn't take in what the sender typed below it.
pub fn Body.end_copied_signatures(edit self) {
  claim has_same_paragraphs(self, old self)
  claim every at, each in @paragraphs {
    was = (old @paragraphs)[at].role
    each.role == was or (each.role is :remark and was is not :copied | :stand_in)
  }

  var is_below_copy = false
  for at in 0..@paragraphs.size {
    paragraph = copy @paragraphs[at]
    line = copy @lines[paragraph.lines.start]
    if paragraph.role is :copied | :stand_in {
      is_below_copy = true
    } else if line.role is not :signature or line.starts_signature {
      is_below_copy = false
    } else if is_below_copy and not line.is_divider and not paragraph.is_attribution {
      @paragraphs[at].role = :remark
    }
  }
}

pub fn Body.word(self, index: Size) -> Str { @text[@words[index].start..@words[index].end] }

// Returns the text from the first of these words to the last, with all that's between them.
pub fn Body.text_of(self, words: Span) -> Str {
  @text[@words[words.start].start..@words[words.end - 1].end]
}

// Returns these words with a space after each, so that it's the same however they're wrapped.
pub fn Body.spelled_out(self, words: Span) -> Text {
  var text = ""
  text.reserve(@text_of(words).size + 1)
  for at in words.start..words.end {
    text.add(@word(at))
    text.push(' ')
  }

  text
}

pub fn Body.words_on(self, lines: Span) -> Span {
  Span { start: @lines[lines.start].words.start, end: @lines[lines.end - 1].words.end }
}

pub fn Body.words_in(self, paragraphs: Span) -> Span {
  Span {
    start: @paragraphs[paragraphs.start].words.start,
    end: @paragraphs[paragraphs.end - 1].words.end,
  }
}

// Returns the index of the line that has this word.
pub fn Body.line_at(self, word: Size) -> Size {
  @lines.partition_point(line => line.words.end <= word)
}

// Returns the index of the paragraph that has this word.
pub fn Body.paragraph_at(self, word: Size) -> Size {
  claim if word < @words.size {
    result < @paragraphs.size and @paragraphs[result].words.has(word)
  }

  claim every index, paragraph in @paragraphs { not paragraph.words.has(word) or index == result }

  proof tiles_are_in_order(@paragraphs.map(paragraph => paragraph.words), @words.size)
  @paragraphs.partition_point(paragraph => paragraph.words.end <= word)
}

// Returns the paragraphs that have some of these words.
pub fn Body.paragraphs_with(self, words: Span) -> [Paragraph] {
  require words.start < words.end <= @words.size
  claim result.size > 0 and result[0].words.has(words.start)
  claim every paragraph in result {
    @paragraphs.has(paragraph)
      and words.has(max(paragraph.words.start, words.start))
      and paragraph.words.has(max(paragraph.words.start, words.start))
  }

  claim every paragraph in @paragraphs {
    if words.start < paragraph.words.end and paragraph.words.start < words.end {
      result.has(paragraph)
    }
  }

  proof tiles_are_in_order(@paragraphs.map(paragraph => paragraph.words), @words.size)
  @paragraphs[@paragraph_at(words.start)..@paragraph_at(words.end - 1) + 1]
}

pub fn Body.depth_at(self, word: Size) -> Size { @paragraphs[@paragraph_at(word)].depth }

pub fn Body.is_quoted_at(self, word: Size) -> Bool { @paragraphs[@paragraph_at(word)].is_quoted() }

pub fn Body.stand_in_at(self, word: Size) -> StandIn? {
  claim if result is some(found) { @stand_ins.has(found) }

  found = try @stand_ins.get(@stand_ins.partition_point(each => each.words.end <= word))
  if found.words.start <= word { found } else { none }
}

// Returns the index of the sentence that has this word.
pub fn Body.sentence_at(self, word: Size) -> Size {
  claim if word < @words.size { result < @sentences.size and @sentences[result].has(word) }

  @sentences.partition_point(sentence => sentence.end <= word)
}

// Returns all of the sentences that have some of these words.
pub fn Body.whole_sentences(self, words: Span) -> Span {
  Span {
    start: @sentences[@sentence_at(words.start)].start,
    end: @sentences[@sentence_at(words.end - 1)].end,
  }
}

pub spec fn Body.starts_sentence(self, word: Int) -> Bool {
  any sentence in @sentences { sentence.start == word }
}

// Whether a sentence starts at this word, or the text ends there.
pub fn Body.is_between_sentences(self, word: Size) -> Bool {
  claim if @starts_sentence(word) { result }

  proof tiles_are_in_order(@sentences, @words.size)
  word == @words.size or @sentences[@sentence_at(word)].start == word
}

// Whether a line ends just before this word.
pub fn Body.ends_line(self, word: Size) -> Bool {
  @lines.get(@lines.partition_point(line => line.words.end < word))?.words.end == word
}

// Whether this word is a > that was typed at the start of a line. Wherever the line is quoted or
// copied, that looks like a quote mark.
pub fn Body.is_typed_mark(self, word: Int) -> Bool {
  0 <= word < @words.size and @word(word) == ">" and @lines[@line_at(word)].words.start == word
}

// Whether a word is in one of the sender's own remarks.
pub spec fn Body.is_own_word(self, word: Int) -> Bool {
  any paragraph in @paragraphs { paragraph.words.has(word) and paragraph.is_own_remark() }
}

pub spec fn Body.has_only_own(self, words: Span) -> Bool {
  opaque
  words.start < words.end <= @words.size
    and every word in words.start..words.end { @is_own_word(word) }
}

// Returns the parts of these words that are the sender's own remarks.
pub fn Body.own_remarks_in(self, words: Span) -> List<Span> {
  require words.start < words.end <= @words.size
  claim every part in result { @has_only_own(part) and part.is_within(words) }

  claim every word in words.start..words.end {
    if @is_own_word(word) {
      any part in result { part.has(word) }
    }
  }

  proof tiles_are_in_order(@paragraphs.map(paragraph => paragraph.words), @words.size)
  @paragraphs[@paragraph_at(words.start)..@paragraph_at(words.end - 1) + 1]
    .filter(paragraph => paragraph.is_own_remark())
    .map(paragraph => paragraph.words.cut_to(words))
}

pub spec fn Body.is_stand_in_word(self, word: Int) -> Bool {
  any paragraph in @paragraphs { paragraph.words.has(word) and paragraph.role is :stand_in }
}

// Whether each of these words is the sender's own remark, or stands in for a missing one.
pub spec fn Body.has_only_remarks(self, words: Span) -> Bool {
  opaque
  words.start < words.end <= @words.size
    and every word in words.start..words.end { @is_own_word(word) or @is_stand_in_word(word) }
}

// Whether an answer to these words is an answer to that one of them. A missing message's words are
// an older quotation if they've been run together with the sender's.
pub spec fn Body.is_addressed(self, words: Span, word: Int) -> Bool {
  @is_own_word(word)
    or (@is_stand_in_word(word)
      and every other in words.start..words.end { not @is_own_word(other) })
}

// Returns the parts of these words that an answer to them would mark.
pub fn Body.remarks_in(self, words: Span) -> List<Span> {
  require words.start < words.end <= @words.size
  claim every part in result { @has_only_remarks(part) and part.is_within(words) }

  claim every word in words.start..words.end {
    if @is_addressed(words, word) {
      any part in result { part.has(word) }
    }
  }

  own = @own_remarks_in(words)
  if own.is_empty() { @stand_in_remarks_in(words) } else { own }
}

pub fn Body.stand_in_remarks_in(self, words: Span) -> List<Span> {
  require words.start < words.end <= @words.size
  claim every part in result { @has_only_remarks(part) and part.is_within(words) }

  claim every word in words.start..words.end {
    if @is_stand_in_word(word) {
      any part in result { part.has(word) }
    }
  }

  proof tiles_are_in_order(@paragraphs.map(paragraph => paragraph.words), @words.size)
  @paragraphs[@paragraph_at(words.start)..@paragraph_at(words.end - 1) + 1]
    .filter(paragraph => paragraph.role is :stand_in)
    .map(paragraph => paragraph.words.cut_to(words))
}

// Returns the paragraph that best stands for the message: the first that says more than hello.
pub fn Body.gist(self) -> Span? {
  claim (result is none) == not @paragraphs.any(paragraph => paragraph.is_own_remark())
  claim if result is some(words) { @has_only_own(words) }
  claim every at, each in @paragraphs { not @is_first_to_say_something(at) or result == each.words }

  said = @paragraphs.first_where(paragraph => @says_something(paragraph))
    else @paragraphs.first_where(paragraph => paragraph.is_own_remark())
  said?.words
}

pub spec fn Body.is_first_to_say_something(self, first: Int) -> Bool {
  every at, each in @paragraphs { at > first or @says_something(each) == (at == first) }
}

// Whether a paragraph is a remark of the sender's, other than a greeting or a "wrote:" line.
pub fn Body.says_something(self, paragraph: Paragraph) -> Bool {
  claim if result { paragraph.is_own_remark() }

  paragraph.is_own_remark() and not @is_greeting(paragraph.words) and not paragraph.is_attribution
}

pub fn Body.is_greeting(self, words: Span) -> Bool {
  greetings.is_greeting(@text, @words[words.start..words.end])
}

// Returns what follows a line's quote marks.
fn Body.content(self, line: Line) -> Str { @text[line.start..line.bytes.end] }

// Returns some lines that are quoted to one depth, as the message that they're from had them.
pub fn Body.unquoted(self, lines: Span) -> Body {
  var text = ""
  for line in @lines[lines.start..lines.end] {
    text.add("{if line.follows_blank { "\n" } else { "" }}{@content(line)}\n")
  }

  Body.new(text)
}

// Whether the header of a copy starts in this paragraph, even if it's behind quote marks.
pub fn Body.has_header(self, paragraph: Paragraph) -> Bool {
  text = @text[..@lines[paragraph.lines.end - 1].bytes.end]
  @lines[paragraph.lines.start..paragraph.lines.end].any(line => {
    below = text[min(line.bytes.end + 1, text.size)..]
    starts_copy_header(@content(line), below, paragraph.depth)
  })
}
