// Turns the other forms that a message's text comes in into plain lines with quote marks.
import html
import ./conventions

const line_tags = [
  "div", "li", "tr", "dl", "dt", "dd", "address", "article", "aside", "caption", "center",
  "details", "fieldset", "figcaption", "figure", "footer", "form", "header", "legend", "main",
  "nav", "section", "summary",
]

const paragraph_tags = [
  "p", "pre", "blockquote", "ul", "ol", "table", "hr", "h1", "h2", "h3", "h4", "h5", "h6",
]

const unseen_tags = ["script", "style", "title"]

// Joins the lines of format=flowed text that were broken with DelSp=yes (RFC 3676). Those may be
// broken in the middle of a word. The ordinary kind needs nothing, since it breaks only at spaces.
pub fn from_flowed(text: Str) -> Text {
  var plain = "", open_depth: Size? = none
  for line in text.lines() {
    marks = line.bytes.skip(0, ">")
    content = line[marks..].trim_prefix(" ")
    if open_depth != marks {
      if open_depth is not none { plain.add("\n") }
      plain.add(line[..line.size - content.size])
    }

    is_open = content.ends_with(" ") and not conventions.is_signature_mark(content)
    plain.add(if is_open { content.trim_suffix(" ") } else { "{content}\n" })
    open_depth = if is_open { marks } else { none }
  }

  plain
}

pub fn from_html(source: Str) -> Text {
  var writer = Writer {}, is_unseen = false, is_preformatted = false
  for token in html.tokenizer(source) {
    match token {
      :start(tag) => {
        writer.separate(tag.name)
        is_unseen = unseen_tags.has(tag.name)
        match tag.name {
          "br" => writer.end_line()
          "li" => writer.line.add("- ")
          "pre" => is_preformatted = true
          "blockquote" => writer.depth += 1
          else => {}
        }
      }
      :end(name) => {
        writer.separate(name)
        is_unseen = false
        if name == "pre" { is_preformatted = false }
        if name == "blockquote" and writer.depth > 0 { writer.depth -= 1 }
      }
      :text(text) => if not is_unseen { writer.add(text, is_preformatted) }
      :comment(_) => {}
    }
  }

  writer.end_line()
  take writer.text
}

type Writer { text: Text = "", line: Text = "", depth: Int = 0 }

fn Writer.end_line(edit self) {
  if @depth > 0 { @text.add("{">".repeat(@depth)} ") }
  @text.add("{@line.trim_end()}\n")
  @line.clear()
}

// Makes the break that a tag calls for, at its start or its end.
fn Writer.separate(edit self, tag: Str) {
  if tag is "td" | "th" { @add(" ", false) }
  is_paragraph = paragraph_tags.has(tag)
  if (is_paragraph or line_tags.has(tag)) and not @line.is_empty() { @end_line() }
  if is_paragraph and not @text.is_empty() and not @text.ends_with("\n\n") { @text.add("\n") }
}

fn Writer.add(edit self, text: Str, is_preformatted: Bool) {
  for char in text.chars {
    if is_preformatted {
      if char == '\n' { @end_line() } else { @line.push_char(char) }
    } else if not char.is_space() or char == '\u{a0}' {
      // HTML keeps no-break spaces, so a line of those is an empty line.
      @line.push_char(char)
    } else if not @line.is_empty() and not @line.ends_with(" ") {
      @line.push(' ')
    }
  }
}
