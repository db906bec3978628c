import ./body { Body }

// Returns the first match in each word that one starts in.
fn matches(typed: Str, text: Str) -> List<Text> {
  (wanted, source) = (Phrase.parse(typed) else return [], Body.new(text))
  var found = List<Text>()
  for first in 0..source.words.size {
    if not wanted.is_at(text, source.words, first) { continue }
    bytes = wanted.bytes_at(text, source.words, first)
    found.push(text[bytes.start..bytes.end])
  }

  found
}

test "a phrase is literal, and may start or end inside a word" {
  expect matches("eue to postg", "the queue to Postgres") == ["eue to Postg"]
  expect matches("a.c", "abc a.c") == ["a.c"]
  expect matches("que to", "queue to") == [] and matches("queueto", "queue to") == []
  expect matches("to the end", "to the") == []
}

test "spaces, line breaks and quote marks are one space" {
  expect matches("a  b c", "> a\t\n>\n> > b\nc") == ["a\t\n>\n> > b\nc"]
  expect matches("a b", "a > b") == [] and matches("a > b", "a > b") == ["a > b"]
}

test "a space at either end of the query is the edge of a word" {
  text = "Other them bathe the"
  expect matches(" the", text).size == 2 and matches("the ", text).size == 2
  expect matches(" the ", text) == ["the"] and matches(" other", text) == ["Other"]
  expect Phrase.parse("  ") is none
}

test "quote marks at the start of the query are a space, unless they're all or part of a word" {
  expect matches("> > we do", "We do. Awe does.") == ["We do"]
  expect matches(">= 5", "x = 5, y >= 5") == [">= 5"] and matches(">", "a > b") == [">"]
}

test "case, curly quotes and the way that an accent is written are ignored" {
  (typed, text) = each(
    ("émile won't", "Émile won’t"),
    ("ÉMILE", "e\u{301}mile"),
    ("“it’s”", "\"It's\""),
    ("STRASSE", "Straße"),
    ("οδός", "ΟΔΌΣ"),
    ("istanbul ışık", "İstanbul IŞIK"),
  )
  expect matches(typed, text) == [text] and matches(text, typed) == [typed]
}

test "accents count" { expect matches("cafe", "café cafe\u{301}") == [] }

test "a match is found in the text as it's written, whatever folding does to its size" {
  expect matches("t", "“İß’ẞté”") == ["t"] and matches("se", "Maße") == ["ße"]
}

test "there's no space beside a Chinese or Japanese character" {
  expect matches("迁移", "我们下个月迁\n> 移队列。") == ["迁\n> 移"]
  expect matches(each("到postgres", "到 postgres"), each("到Postgres", "到\nPostgres")).size == 1
}

table Piece | text: Str  | typed: Str {
  letter    | "a"        | "A"
  other     | "b"        | "b"
  capital   | "É"        | "é"
  combined  | "o\u{308}" | "Ö"
  curly     | "’"        | "'"
  wide      | "好"       | "好"
  space     | "  "       | " "
  line      | "\n"       | " "
  quoted    | "\n> > "   | " "
}

test "any stretch of a text is found there, and the match is that stretch" (
  pieces: List<Piece>,
  skipped: u8,
  count: u8,
) {
  stretch = pieces[Int(skipped) % (pieces.size + 1)..].first_items(Int(count) % 6)
  typed = stretch.map(piece => piece.typed).join("")
  if typed.is_blank() { return }

  found = matches(typed, pieces.map(piece => piece.text).join(""))
  ink = typed.replace(" ", "")
  expect not found.is_empty()
  expect found.all(text => fold(text.replace(">", "").words().list().join("")) == fold(ink))
}
