fn wrapped(text: Str, columns: Size, breaks: LineBreaks = :reflowed) -> List<Text> {
  source = Body.new(text)
  source.paragraphs
    .flat_map(paragraph => set(source, paragraph, paragraph.words, columns, breaks))
    .map(line => line.text)
}

const long_line = "This line is long enough to have been wrapped by a"

test "prose is reflowed, unless it's wanted as written" {
  expect wrapped("{long_line}\nprogram.\nAnn", 40)
    == ["This line is long enough to have been", "wrapped by a program.", "Ann"]
  expect wrapped("{long_line}\nprogram.", 80, :as_written) == [long_line, "program."]
}

test "lists, code and tables keep their lines" {
  next = each("- item", "2. item", "  indented", "+added", "call();", "a    b")
  expect wrapped("{long_line}\n{next}", 100) == [long_line, next]
}

test "tabs are expanded, and quote marks left out" {
  expect wrapped("> \tab\tc", 80) == ["        ab      c"]
}

test "a word that's too long is broken" {
  expect wrapped("a bcdefghi j", 5) == ["a", "bcdef", "ghi j"]
}

test "part of a paragraph can be set, or previewed" {
  source = Body.new("one two\nthree  four five")
  middle = Span { start: 1, end: 4 }
  expect set(source, source.paragraphs[0], middle, 80, :reflowed) == [
    SetLine { words: Span { start: 1, end: 2 }, text: "two" },
    SetLine { words: Span { start: 2, end: 4 }, text: "three  four" },
  ]
  expect preview(source, middle, 80) == "two three four"
    and preview(source, middle, 5) == "two three"
}

type Columns = Size where 2 <= it <= 90

fn ink(text: Str) -> List<Char> { text.char_list().filter(c => not c.is_space() and c != '>') }

test "wrapping loses nothing, and fits" (text: Text, columns: Columns, breaks: LineBreaks) {
  lines = wrapped(text, columns, breaks)
  expect ink(lines.join("")) == ink(text)
  expect lines.all(line => tui.display_width(line) <= columns)
}
