// Turns the other forms that a message's text comes in into plain lines with quote marks.
import html
import ./conventions

const line_tags = [
  "div", "li", "tr", "dl", "dt", "dd", "address", "article", "aside", "caption", "center",
  "details", "fieldset", "figcaption", "figure", "footer", "form", "header", "legend", "main",
  "nav", "section", "summary",
]

const paragraph_tags = [
  "p", "pre", "blockquote", "ul", "ol", "table", "hr", "h1", "h2", "h3", "h4", "h5", "h6",
]

const unseen_tags = ["script", "style", "title"]
const strike_tags = ["s", "strike", "del"]

// Joins the lines of format=flowed text that were broken with DelSp=yes (RFC 3676). Those may be
// broken in the middle of a word. The ordinary kind needs no joining, since it breaks only at
// spaces.
pub fn from_flowed(text: Str) -> Text {
  var plain = "", open_depth: Size? = none
  for line in text.lines() {
    marks = line.bytes.skip(0, ">")
    content = line[marks..].trim_prefix(" ")
    if open_depth != marks {
      if open_depth is not none { plain.add("\n") }
      plain.add(line[..line.size - content.size])
    }

    is_open = content.ends_with(" ") and not conventions.is_signature_mark(content)
    plain.add(if is_open { content.trim_suffix(" ") } else { "{content}\n" })
    open_depth = if is_open { marks } else { none }
  }

  plain
}

// In flowed text, a > that has a space before it was typed, and isn't a quote mark. This indents it
// too far to be taken for one.
pub fn indent_typed_marks(text: Str) -> Text {
  text.split('\n')
    .map(line => if line.starts_with(" ") and conventions.split_quote_marks(line).0 > 0 {
      " ".repeat(conventions.max_mark_indent) + line
    } else {
      Text(line)
    })
    .join("\n")
}

pub fn from_html(source: Str) -> Text {
  var writer = Writer {}, is_unseen = false, is_preformatted = false
  for token in html.tokenizer(source) {
    match token {
      :start(tag) => {
        writer.separate(tag.name)
        is_unseen = unseen_tags.has(tag.name)
        if strike_tags.has(tag.name) { writer.strikes += 1 }
        match tag.name {
          "br" => writer.end_line()
          "li" => writer.line.add("- ")
          "pre" => is_preformatted = true
          "blockquote" => writer.depth += 1
          else => {}
        }
      }
      :end(name) => {
        writer.separate(name)
        is_unseen = false
        if name == "pre" { is_preformatted = false }
        if name == "blockquote" and writer.depth > 0 { writer.depth -= 1 }
        if strike_tags.has(name) and writer.strikes > 0 { writer.strikes -= 1 }
        if writer.strikes == 0 { writer.close_bracket() }
      }
      :text(text) => if not is_unseen { writer.add(text, is_preformatted) }
      :comment(_) => {}
    }
  }

  writer.end_line()
  take writer.text
}

type Writer {
  text: Text = "",
  line: Text = "",
  depth: Int = 0,
  // How many of the open elements strike their text out.
  strikes: Int = 0,
  // If the line has an open "[struck:", the offset of the end of its last word.
  struck_end: Size? = none,
}

// Each line has its own brackets, so that it says the same when it's quoted by itself.
fn Writer.close_bracket(edit self) {
  if @struck_end.take() is some(end) { @line.insert(end, "]") }
}

fn Writer.end_line(edit self) {
  @close_bracket()
  if @depth > 0 { @text.add("{">".repeat(@depth)} ") }
  @text.add("{@line.trim_end()}\n")
  @line.clear()
}

// Makes the break that a tag calls for, at its start or its end.
fn Writer.separate(edit self, tag: Str) {
  if tag is "td" | "th" { @add(" ", false) }
  is_paragraph = paragraph_tags.has(tag)
  if (is_paragraph or line_tags.has(tag)) and not @line.is_empty() { @end_line() }
  if is_paragraph and not @text.is_empty() and not @text.ends_with("\n\n") { @text.add("\n") }
}

fn Writer.add(edit self, text: Str, is_preformatted: Bool) {
  for char in text.chars {
    if is_preformatted {
      if char == '\n' { @end_line() } else { @push(char) }
    } else if not char.is_space() or char == '\u{a0}' {
      // HTML keeps no-break spaces, so a line of those is an empty line.
      @push(char)
    } else if not @line.is_empty() and not @line.ends_with(" ") {
      @line.push(' ')
    }
  }
}

fn Writer.push(edit self, char: Char) {
  is_struck = @strikes > 0 and not char.is_space()
  if is_struck and @struck_end is none { @line.add("[struck: ") }
  @line.push_char(char)
  if is_struck { @struck_end = @line.size }
}
