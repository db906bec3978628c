// Wraps a message's words to the width of the screen.
import unicode
import extra/tui
import ./body { Body, Line, Paragraph, Span }
import ./conventions

// A line of prose that's this long was probably broken by the sender's program, not by the sender.
const min_wrapped_line_bytes = 50
const tab_columns = 8

const code_starts = ascii_set(" \t+-@|#$")
const code_ends = ascii_set(";\{}|")

pub type LineBreaks = as_written | reflowed

// `skipped` is how many bytes of the first word are on the lines above.
pub data SetLine { words: Span, skipped: Size = 0, text: Text }

// Whether the lines have each of the words from `start` up to `end`, and no others.
pub spec fn are_set(lines: [SetLine], start: Int, end: Int) -> Bool {
  (every line in lines { start <= line.words.start < line.words.end <= end })
    and every word in start..end {
      any line in lines { line.words.has(word) }
    }
}

// Sets some of a paragraph's words. Only a single character can be wider than `columns`.
pub fn set(
  source: Body,
  paragraph: Paragraph,
  words: Span,
  columns: Size,
  breaks: LineBreaks,
) -> List<SetLine> {
  proved require source.paragraphs.has(paragraph) and words.is_within(paragraph.words)
  claim are_set(result, words.start, words.end)

  proof body.tiles_are_in_order(source.lines.map(line => line.words), source.words.size)
  lines = source.lines[paragraph.lines.start..paragraph.lines.end]
  var setter = Setter { columns, words: Span { start: words.start, end: words.start } }
  for index in lines.partition_point(line => line.words.end <= words.start)..lines.size {
    invariant setter.words.end
      == (lines.get(index)?.words.start else words.end).clamp(words.start, words.end)

    line = lines[index]
    if line.words.start >= words.end { break }

    runs_on = breaks is :reflowed and index > 0 and is_soft_break(source, lines[index - 1], line)
    if not runs_on { setter.end_line() }

    for at in max(line.words.start, words.start)..min(line.words.end, words.end) {
      invariant setter.has_set(words.start) and setter.words.end == at

      gap = if at > line.words.start {
        if at == words.start {
          ""
        } else {
          source.text[source.words[at - 1].end..source.words[at].start]
        }
      } else if runs_on {
        if at == words.start { "" } else { " " }
      } else {
        source.text[line.start..source.words[at].start]
      }

      setter.add(gap, source.word(at))
    }
  }

  setter.end_line()
  setter.lines
}

fn is_soft_break(source: Body, above: Line, below: Line) -> Bool {
  source.text_of(above.words).size >= min_wrapped_line_bytes
    and is_prose(source, above)
    and is_prose(source, below)
    and not conventions.is_bullet(source.word(below.words.start))
}

// Code, patches and tables keep their lines.
fn is_prose(source: Body, line: Line) -> Bool {
  text = source.text_of(line.words)
  not code_starts.has(source.text[line.start])
    and not code_ends.has(text[text.size - 1])
    and not text.contains("   ")
    and not text.has('\t')
}

type Setter {
  columns: Size,
  lines: List<SetLine> = [],
  // These four describe the line that's being filled.
  words: Span,
  skipped: Size = 0,
  text: Text = "",
  width: Int = 0,
}

spec fn Setter.has_set(self, first_word: Int) -> Bool {
  first_word <= @words.start
    and every line in @lines {
      first_word <= line.words.start < line.words.end <= @words.end
    }
    and every word in first_word..@words.start {
      any line in @lines { line.words.has(word) }
    }
}

fn Setter.end_line(edit self) {
  if @words.size() == 0 { return }
  @lines.push(SetLine { words: @words, skipped: @skipped, text: replace(edit @text, "") })
  @words.start = @words.end
  @skipped = 0
  @width = 0
}

fn Setter.add(edit self, gap: Str, word: Str) {
  var spaces = 0
  for char in gap.chars {
    spaces += if char == '\t' { tab_columns - (@width + spaces) % tab_columns } else { 1 }
  }

  word_width = tui.display_width(word)
  if @width + spaces + word_width > @columns {
    @end_line()
    spaces = 0
  }

  @words.end += 1
  if word_width > @columns { return @add_long_word(word) }

  for _ in 0..spaces { @text.push(' ') }
  @text.add(word)
  @width += spaces + word_width
}

// Spreads a word such as a long address over several lines, each of which counts as having it.
fn Setter.add_long_word(edit self, word: Str) {
  proved require @words.size() > 0
  claim @words == old @words
  claim every first: Size { not (old self).has_set(first) or @has_set(first) }

  for index, runs in tui.wrap([tui.Run { text: word }], @columns) {
    if index > 0 {
      skipped = replace(edit @skipped, @skipped + @text.size)
      @lines.push(SetLine { words: @words, skipped, text: replace(edit @text, "") })
    }

    for run in runs { @text.add(run.text) }
    @width = tui.display_width(@text)
  }
}

// Returns these words on one line. It stops soon after `columns`, for the view to cut it short.
pub fn preview(source: Body, words: Span, columns: Size) -> Text {
  var text = ""
  for at in words.start..words.end {
    if text.size > columns and tui.display_width(text) > columns { break }
    if at > words.start and source.words[at - 1].end < source.words[at].start { text.push(' ') }
    text.add(source.word(at))
  }

  text
}

// Returns the end of a text in at most `columns`, which starts with … if that isn't all of it.
pub fn last_columns(text: Str, columns: Size) -> Text {
  if tui.display_width(text) <= columns { return text }

  var start = text.size
  loop {
    earlier = unicode.grapheme_start(text, start - 1)
    if tui.display_width(text[earlier..]) >= columns { break }
    start = earlier
  }

  tui.truncate("…{text[start..]}", columns)
}
