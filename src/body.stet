// Splits a message's text into words, lines, paragraphs and sentences, and finds its quote marks.
import ./conventions

const max_greeting_words = 3

// The items from `start` up to `end`, which isn't included.
pub data Span { start: Size, end: Size } where start <= end

pub fn Span.size(self) -> Size { @end - @start }

// A line that isn't blank.
pub data Line {
  // The offset of what follows the quote marks, including any indentation.
  start: Size,
  words: Span,
}

pub type Role =
  | remark  // anything that the sender has to say, or quotes
  | aside   // a signature, a "[snip]", or a line that introduces a quotation
  | header  // the sender, date and so on, above a message that's copied without quote marks
  | copied  // text without quote marks that has turned out to be from an earlier message

// Lines that are quoted to the same depth, with no blank line between them.
pub data Paragraph {
  // The number of > marks before each line.
  depth: Size,
  role: Role,
  lines: Span,
  words: Span,
  follows_blank: Bool,
  is_below_header: Bool,
}

pub fn Paragraph.is_own_remark(self) -> Bool { @depth == 0 and @role is :remark }

pub fn Paragraph.is_quoted(self) -> Bool { @depth > 0 or @role is :copied }

pub type Body {
  pub readonly text: Text,
  // Each word's bytes in `text`. Quote marks aren't words.
  pub readonly words: List<Span> = [],
  pub readonly lines: List<Line> = [],
  pub readonly paragraphs: List<Paragraph> = [],
  // Each sentence's words. Every word is in one sentence, and no sentence leaves its paragraph.
  pub readonly sentences: List<Span> = [],
}

pub fn Body.new(text: Str) -> Body {
  var body = Body { text }, offset = 0
  var follows_blank = false, was_snip = false, is_below_header = false, running_role = Role.remark
  lines = text.split('\n').list()
  for index, line in lines {
    (depth, content) = conventions.split_quote_marks(line)
    start = offset + line.size - content.size
    offset += line.size + 1

    first_word = body.words.size
    add_words(edit body.words, content, start)
    if body.words.size == first_word {
      follows_blank = true
      continue
    }

    running_role = next_role(running_role, line, lines.get(index + 1) else "", depth, follows_blank)
    if running_role is :header { is_below_header = true }
    is_snip = conventions.is_snip(content)
    paragraph = Paragraph {
      depth,
      role: if is_snip { :aside } else { running_role },
      lines: Span { start: body.lines.size, end: body.lines.size + 1 },
      words: Span { start: first_word, end: body.words.size },
      follows_blank,
      is_below_header,
    }

    body.lines.push(Line { start, words: paragraph.words })
    body.add_paragraph(paragraph, may_join: not (follows_blank or is_snip or was_snip))
    (follows_blank, was_snip) = (false, is_snip)
  }

  body.find_sentences()
  body
}

// A header lasts until a blank line, and a signature until a quotation or a header.
fn next_role(role: Role, line: Str, next_line: Str, depth: Size, follows_blank: Bool) -> Role {
  if depth > 0 { return :remark }
  if conventions.starts_copy_header(line, next_line) { return :header }
  if conventions.starts_signature(line) { return :aside }
  if role is :header and follows_blank { :remark } else { role }
}

// Chinese and Japanese can be wrapped between any two characters, so each counts as a word.
fn add_words(edit words: List<Span>, line: Str, offset: Size) {
  var start = offset, at = offset
  for char in line.chars {
    end = at + char.utf8_size()
    if char.is_space() or conventions.is_unspaced(char) {
      if start < at { words.push(Span { start, end: at }) }
      if not char.is_space() { words.push(Span { start: at, end }) }
      start = end
    }

    at = end
  }

  if start < at { words.push(Span { start, end: at }) }
}

fn Body.add_paragraph(edit self, next: Paragraph, may_join: Bool) {
  if next.depth > 0 { @separate_attribution() }
  if edit @paragraphs.last() is some(last) {
    if may_join and last.depth == next.depth and last.role == next.role {
      last.lines.end = next.lines.end
      last.words.end = next.words.end
      return
    }
  }

  @paragraphs.push(next)
}

// If the last paragraph ends with "On Monday, Ann wrote:", makes that an aside of its own.
fn Body.separate_attribution(edit self) {
  last = copy (@paragraphs.last() else return)
  if last.depth > 0 or last.role is not :remark { return }

  ending = @lines[last.lines.start..last.lines.end].last_items(2)
  count = conventions.attribution_lines(ending.map(line => @text_of(line.words)))
  if count == 0 { return }

  line = last.lines.end - count
  word = @lines[line].words.start
  _ = @paragraphs.pop()
  if line > last.lines.start {
    @paragraphs.push(Paragraph {
      ..last,
      lines: Span { start: last.lines.start, end: line },
      words: Span { start: last.words.start, end: word },
    })
  }

  @paragraphs.push(Paragraph {
    ..last,
    role: :aside,
    lines: Span { start: line, end: last.lines.end },
    words: Span { start: word, end: last.words.end },
    follows_blank: last.follows_blank and line == last.lines.start,
  })
}

fn Body.find_sentences(edit self) {
  @sentences = @paragraphs.flat_map(paragraph => @split_sentences(paragraph))
}

fn Body.split_sentences(self, paragraph: Paragraph) -> List<Span> {
  var sentences = List<Span>(), start = paragraph.words.start
  for line in @lines[paragraph.lines.start..paragraph.lines.end] {
    for at in max(line.words.start, start + 1)..line.words.end {
      starts_item = at == line.words.start and conventions.is_bullet(@word(at))
      follows_bullet = at == start + 1 and conventions.is_bullet(@word(start))
      if starts_item or (conventions.ends_sentence(@word(at - 1)) and not follows_bullet) {
        sentences.push(Span { start, end: at })
        start = at
      }
    }
  }

  sentences.push(Span { start, end: paragraph.words.end })
  sentences
}

// Splits paragraphs as a blank line above each of these lines would.
pub fn Body.start_paragraphs_at(edit self, lines: [Size]) {
  starts = Set.of(lines)
  var pieces = List<Paragraph>()
  for paragraph in @paragraphs {
    var start = paragraph.lines.start
    for end in start + 1..=paragraph.lines.end {
      if end < paragraph.lines.end and not starts.has(end) { continue }
      pieces.push(Paragraph {
        ..paragraph,
        lines: Span { start, end },
        words: @words_on(Span { start, end }),
        follows_blank: paragraph.follows_blank and start == paragraph.lines.start,
      })

      start = end
    }
  }

  @paragraphs = pieces
  @find_sentences()
}

pub fn Body.mark_as_copied(edit self, paragraph: Size) { @paragraphs[paragraph].role = :copied }

pub fn Body.word(self, index: Size) -> Str { @text[@words[index].start..@words[index].end] }

// Returns the text from the first of these words to the last, with all that's between them.
pub fn Body.text_of(self, words: Span) -> Str {
  @text[@words[words.start].start..@words[words.end - 1].end]
}

pub fn Body.words_on(self, lines: Span) -> Span {
  Span { start: @lines[lines.start].words.start, end: @lines[lines.end - 1].words.end }
}

// Returns the index of the line that has this word.
pub fn Body.line_at(self, word: Size) -> Size {
  @lines.partition_point(line => line.words.end <= word)
}

// Returns the index of the paragraph that has this word.
pub fn Body.paragraph_at(self, word: Size) -> Size {
  @paragraphs.partition_point(paragraph => paragraph.words.end <= word)
}

// Returns the index of the sentence that has this word.
pub fn Body.sentence_at(self, word: Size) -> Size {
  @sentences.partition_point(sentence => sentence.end <= word)
}

// Returns all of the sentences that have some of these words.
pub fn Body.whole_sentences(self, words: Span) -> Span {
  Span {
    start: @sentences[@sentence_at(words.start)].start,
    end: @sentences[@sentence_at(words.end - 1)].end,
  }
}

// Whether a sentence starts at this word, or the text ends there.
pub fn Body.is_between_sentences(self, word: Size) -> Bool {
  word == @words.size or @sentences[@sentence_at(word)].start == word
}

// Whether a line ends just before this word.
pub fn Body.ends_line(self, word: Size) -> Bool {
  @lines.get(@lines.partition_point(line => line.words.end < word))?.words.end == word
}

// Returns the parts of these words that are the sender's own remarks.
pub fn Body.own_remarks_in(self, words: Span) -> List<Span> {
  @paragraphs[@paragraph_at(words.start)..@paragraph_at(words.end - 1) + 1]
    .filter(paragraph => paragraph.is_own_remark())
    .map(paragraph => Span {
      start: max(paragraph.words.start, words.start),
      end: min(paragraph.words.end, words.end),
    })
}

// Returns the paragraph that best stands for the message: the first that says more than hello.
pub fn Body.gist(self) -> Span? {
  said =
    @paragraphs.filter(paragraph => paragraph.is_own_remark()).map(paragraph => paragraph.words)
  said.first_where(words => not @is_greeting(words)) else said.first()
}

pub fn Body.is_greeting(self, words: Span) -> Bool {
  words.size() <= max_greeting_words and @text_of(words).ends_with(",")
}
