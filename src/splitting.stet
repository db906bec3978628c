// Splits a message's text into words, lines, paragraphs and sentences, and finds its quote marks.
import ./attributions { ends_with_colon, max_attribution_lines }
import ./body {
  Line, Paragraph, Role, Span, has_header_by, are_unsettled, has_real_headers, is_line_of,
  is_made_of, tiles,
}
import ./conventions
import ./headers
import ./line_rules { finishes_address, has_quote_mark, mark_count }

// Returns each word's bytes, and the lines that have any words.
pub fn find_lines(text: Str) -> (List<Span>, List<Line>) {
  claim tiles(result.1.map(line => line.words), result.0.size)
  claim every line in result.1 { is_line_of(line, text.bytes, result.0) }
  claim has_real_headers(result.1, text.bytes)
  claim every line in result.1 { line.role is not :copied | :stand_in }

  var words = List<Span>(), lines = List<Line>()
  var offset = 0, follows_blank = false, role = Role.remark
  while offset < text.size {
    invariant offset == 0 or offset > text.size or text[offset - 1] == '\n'
    invariant follows_blank or lines.last() is not some(last) or last.bytes.end + 1 == offset
    invariant role == (lines.last()?.role else :remark)

    (line, below) = text[offset..].cut('\n')
    bytes = Span { start: offset, end: offset + line.size }
    (depth, content) = split_marks(text, line, if follows_blank { none } else { lines.last() })
    start = bytes.end - content.size
    offset = bytes.end + 1

    first_word = words.size
    add_words(edit words, content, start)
    if words.size == first_word {
      follows_blank = true
      continue
    }

    role = next_role(role, line, below else "", depth, follows_blank)
    starts_signature = conventions.starts_signature(line, below else "")
    lines.push(Line {
      bytes,
      start,
      words: Span { start: first_word, end: words.size },
      depth,
      role,
      is_divider: conventions.is_snip(content)
        or (conventions.is_rule(line) and not starts_signature),
      starts_signature,
      follows_blank,
    })

    follows_blank = false
  }

  (words, lines)
}

// Returns how deeply a line is quoted, and the rest of it. `above` is the line right above it.
fn split_marks(text: Str, line: Str, above: read Line?) -> (Size, Str) {
  proved require above is not some(last) or is_right_above(last, text.bytes, line.bytes)
  claim result.0 == mark_count(line.bytes)
    or (result.0 == mark_count(line.bytes) - 1
      and above is some(last)
      and finishes_address(text.bytes, last.bytes.end + 1, last.bytes.end + 1 + line.size))
  claim result.1.size <= line.size

  (depth, content) = conventions.split_quote_marks(line)
  if above is some(last)
      and last.depth + 1 == depth
      and attributions.closes_address(text[last.start..last.bytes.end], line) {
    bracket = line[..line.size - content.size].find_last('>') else panic("it has a depth")
    return (last.depth, line[bracket..])
  }

  (depth, content)
}

spec fn is_right_above(above: Line, text: [u8], line: [u8]) -> Bool {
  Span { start, end } = above.bytes
  start <= above.start <= end
    and end + 1 + line.size <= text.size
    and text[end + 1..end + 1 + line.size] == line
    and not text[start..end].has('\n')
}

// A header lasts until a blank line, and a signature until a quotation, a header or a postscript.
fn next_role(role: Role, line: Str, below: Str, depth: Size, follows_blank: Bool) -> Role {
  if depth > 0 { return :remark }
  if headers.starts_copy_header(line, below) { return :header }
  if conventions.starts_signature(line, below) { return :signature }
  if follows_blank and (role is :header or conventions.is_postscript(line)) {
    :remark
  } else {
    role
  }
}

// Returns the bytes of each word from `start` on, in a text that has no quote marks.
pub fn find_words(text: Str, start: Size) -> List<Span> {
  var words = List<Span>()
  add_words(edit words, text[start..], start)
  words
}

// Chinese and Japanese can be wrapped between any two characters, so each counts as a word.
fn add_words(edit words: List<Span>, line: Str, offset: Size) {
  claim (old words).is_prefix_of(words)
  claim every at in (old words).size..words.size {
    offset <= words[at].start and words[at].end <= offset + line.size
  }

  var start = offset, at = offset
  for char in line.chars {
    invariant offset <= start <= at and at + _rest.size == offset + line.size

    end = at + char.utf8_size()
    if char.is_space() or conventions.is_unspaced(char) {
      if start < at { words.push(Span { start, end: at }) }
      if not char.is_space() { words.push(Span { start: at, end }) }
      start = end
    }

    at = end
  }

  if start < at { words.push(Span { start, end: at }) }
}

// A text whose words and lines have been found.
pub data Scan { text: Str, words: [Span], lines: [Line] }

fn Scan.word(self, index: Size) -> Str { @text[@words[index].start..@words[index].end] }

fn Scan.text_of(self, line: Line) -> Str {
  @text[@words[line.words.start].start..@words[line.words.end - 1].end]
}

// Whether the paragraphs are made of the first `count` lines, in order.
pub spec fn are_paragraphs(paragraphs: [Paragraph], lines: [Line], count: Int) -> Bool {
  count == (paragraphs.last()?.lines.end else 0) and every index, paragraph in paragraphs {
    is_made_of(paragraph, lines)
      and paragraph.lines.start == if index == 0 { 0 } else { paragraphs[index - 1].lines.end }
  }
}

pub proof fn paragraphs_tile_words(paragraphs: [Paragraph], lines: [Line], word_count: Int) {
  require tiles(lines.map(line => line.words), word_count)
  require are_paragraphs(paragraphs, lines, lines.size)
  claim tiles(paragraphs.map(paragraph => paragraph.words), word_count)

  body.tiles_are_in_order(lines.map(line => line.words), word_count)
}

pub fn Scan.find_paragraphs(self) -> List<Paragraph> {
  proved require every line in @lines { line.role is not :copied | :stand_in }
  claim are_paragraphs(result, @lines, @lines.size) and are_unsettled(result)

  var paragraphs = List<Paragraph>(), is_below_header = false
  for index, line in @lines {
    invariant are_paragraphs(paragraphs, @lines, index) and are_unsettled(paragraphs)
    invariant if is_below_header { has_header_by(@lines, index - 1) }

    if line.role is :header { is_below_header = true }
    if line.depth > 0 { @separate_attribution(edit paragraphs) }

    role = if line.is_divider { Role.divider } else { line.role }
    if edit paragraphs.last() is some(last) {
      may_join = not (line.follows_blank
        or line.starts_signature
        or line.is_divider
        or @lines[index - 1].is_divider)
      if may_join and last.depth == line.depth and last.role == role {
        last.lines.end = index + 1
        last.words.end = line.words.end
        continue
      }
    }

    paragraphs.push(Paragraph {
      depth: line.depth,
      role,
      lines: Span { start: index, end: index + 1 },
      words: line.words,
      follows_blank: line.follows_blank,
      is_below_header,
    })
  }

  for edit paragraph in paragraphs {
    paragraph.is_attribution = paragraph.role is :introduction or @is_attribution(paragraph.lines)
  }

  paragraphs
}

// If the last paragraph ends with "On Monday, Ann wrote:", makes that a paragraph of its own.
fn Scan.separate_attribution(self, edit paragraphs: List<Paragraph>) {
  proved require are_paragraphs(paragraphs, @lines, paragraphs.last()?.lines.end else 0)
  claim are_paragraphs(paragraphs, @lines, (old paragraphs).last()?.lines.end else 0)
  claim if are_unsettled(old paragraphs) { are_unsettled(paragraphs) }

  last = copy (paragraphs.last() else return)
  if last.is_quoted() or last.role is :header { return }

  lines = @attribution_ending(last.lines) else return
  _ = paragraphs.pop()
  if lines != last.lines {
    paragraphs.push(@part_of(last, Span { ..last.lines, end: lines.start }))
  }

  paragraphs.push(Paragraph { ..@part_of(last, lines), role: :introduction })
}

// Returns the last few of these lines, if they make up a "wrote:" line.
pub fn Scan.attribution_ending(self, lines: Span) -> Span? {
  claim if result is some(found) {
    found.is_within(lines) and found.end == lines.end and 0 < found.size() <= max_attribution_lines
  }

  if not ends_with_colon(@text_of(@lines[lines.end - 1])) { return none }

  ending = @lines[lines.start..lines.end].last_items(max_attribution_lines)
  count = attributions.attribution_lines(ending.map(line => @text_of(line)))
  if count == 0 { none } else { Span { ..lines, start: lines.end - count } }
}

fn Scan.is_attribution(self, lines: Span) -> Bool {
  lines.size() <= max_attribution_lines and @attribution_ending(lines) == lines
}

// Returns some of a paragraph's lines, as a paragraph of their own.
fn Scan.part_of(self, paragraph: Paragraph, lines: Span) -> Paragraph {
  Paragraph {
    ..paragraph,
    lines,
    words: Span { start: @lines[lines.start].words.start, end: @lines[lines.end - 1].words.end },
    follows_blank: paragraph.follows_blank and lines.start == paragraph.lines.start,
  }
}

// Returns such a part of a paragraph that's already known to be an attribution or not.
fn Scan.piece_of(self, paragraph: Paragraph, lines: Span) -> Paragraph {
  if lines == paragraph.lines { return paragraph }
  Paragraph { ..@part_of(paragraph, lines), is_attribution: @is_attribution(lines) }
}

// Splits the paragraphs above each of the lines in `starts`.
pub fn Scan.split_paragraphs(self, paragraphs: [Paragraph], starts: Set<Size>) -> List<Paragraph> {
  proved require are_paragraphs(paragraphs, @lines, @lines.size)
  claim are_paragraphs(result, @lines, @lines.size)
  claim if are_unsettled(paragraphs) { are_unsettled(result) }

  var pieces = List<Paragraph>()
  for paragraph in paragraphs {
    var start = paragraph.lines.start
    for line in start + 1..paragraph.lines.end {
      invariant paragraph.lines.start <= start < line and are_paragraphs(pieces, @lines, start)

      if not starts.has(line) { continue }
      pieces.push(@piece_of(paragraph, Span { start, end: line }))
      start = line
    }

    pieces.push(@piece_of(paragraph, Span { ..paragraph.lines, start }))
  }

  pieces
}

// Returns each sentence's words.
pub fn Scan.find_sentences(self, paragraphs: [Paragraph]) -> List<Span> {
  proved require tiles(paragraphs.map(paragraph => paragraph.words), @words.size)
  claim tiles(result, @words.size)
  claim every paragraph in paragraphs {
    any sentence in result { sentence.end == paragraph.words.end }
  }

  var sentences = List<Span>()
  for paragraph in paragraphs { @add_sentences(edit sentences, paragraph) }

  sentences
}

fn Scan.add_sentences(self, edit sentences: List<Span>, paragraph: Paragraph) {
  proved require tiles(sentences, paragraph.words.start) and paragraph.words.size() > 0
  claim tiles(sentences, paragraph.words.end)
  claim (old sentences).is_prefix_of(sentences)

  var start = paragraph.words.start, line = paragraph.lines.start
  for at in start + 1..paragraph.words.end {
    invariant start < at and tiles(sentences, start)

    starts_line = at == @lines[line].words.end
    if starts_line { line += 1 }

    starts_item = starts_line and conventions.is_bullet(@word(at))
    follows_bullet = at == start + 1 and conventions.is_bullet(@word(start))
    if starts_item or (conventions.ends_sentence(@word(at - 1)) and not follows_bullet) {
      sentences.push(Span { start, end: at })
      start = at
    }
  }

  sentences.push(Span { start, end: paragraph.words.end })
}
