import time
import ./body { Body }
import ./discussion { Discussion }
import ./samples

fn only_message(file: Str) -> Message {
  [message] = parse_file(file) else panic("expected one message")
  message
}

test "a file of one message gives its sender, date, references and text" {
  file = """
    From: Ann Lee <ann@example.com>
    Date: Mon, 4 Jan 2027 10:00:00 +0100
    Subject: Re: Plans
    Message-ID: <c@x>
    In-Reply-To: <b@x>
    References: <a@x> <b@x>

    Hello.
    """
  expect only_message(file) == Message {
    id: "c@x",
    references: ["a@x", "b@x"],
    sender: "Ann Lee",
    date: time.parse("2027-01-04T09:00:00Z"),
    subject: "Re: Plans",
    text: "Hello.",
  }
}

test "an mbox file gives each message, and its separator stands in for a missing date" {
  file = """
    From ann@example.com Mon Jan  4 10:00:00 2027
    From: ann@example.com

    >From here on, all is well.

    From bob at example.com  Mon Jan  4 11:00:00 2027
    From: bob at example.com (Bob Roy)

    From what I hear, it is.
    """
  messages = parse_file(file)
  expect messages.map(message => message.sender) == ["ann@example.com", "Bob Roy"]
  expect messages.map(message => message.text.trim())
    == ["From here on, all is well.", "From what I hear, it is."]
  expect messages[1].date == time.parse("2027-01-04T11:00:00Z")
}

test "a message may be written by hand" {
  message =
    only_message("From: Ann Lee\nDate: 2027-01-04 10:00\nMessage-ID: 2\nIn-Reply-To: 1\n\nHi")
  expect message.sender == "Ann Lee" and message.id == "2" and message.references == ["1"]
  expect message.date == time.parse("2027-01-04T10:00:00Z")
}

test "In-Reply-To names the parent when References stops short" {
  expect only_message("From: a\nReferences: <1>\nIn-Reply-To: <2>\n\n").references == ["1", "2"]
  expect only_message("From: a\nReferences: <1>\nIn-Reply-To: <ann@x> <1>\n\n").references == ["1"]
}

test "an address or a phrase in In-Reply-To isn't the parent" {
  fields = each(
    `In-Reply-To: Message from Ann <ann@x> of "Mon, 4 Jan" <1>`,
    "References: <1>\nIn-Reply-To: Your message of Monday",
  )
  expect only_message("From: a\n{fields}\n\n").references == ["1"]
}

test "the parent is the last reference, however the two fields name it" {
  (in_reply_to, has_id) = each(
    ("<2>", true),
    ("2", true),
    ("<2> (Ann Lee's message of Monday)", true),
    ("<2>; from ann@x on Monday", true),
    ("<2> from Ann <ann@x>", true),
    ("Your message of Monday <2>", true),
    ("Message from Ann <ann@x> of Monday <2>", true),
    ("Your message of Monday", false),
    ("Ann's message of\n Monday", false),
  )
  references = if has_id { each("", "<1>", "<1> <2>") } else { "<1> <2>" }
  message = only_message("From: a\nReferences: {references}\nIn-Reply-To: {in_reply_to}\n\n")
  expect message.references == if references.is_empty() { ["2"] } else { ["1", "2"] }
}

test "encoded text is decoded, and attachments are named" {
  message = only_message("""
    From: =?utf-8?q?Zo=C3=AB?= <zoe@example.com>
    Content-Type: multipart/mixed; boundary=b

    --b
    Content-Type: text/plain; charset=iso-8859-1
    Content-Transfer-Encoding: quoted-printable

    Caf=E9 at no=
    on?
    --b
    Content-Type: application/pdf; name=menu.pdf

    %PDF
    --b--
    """)
  expect message.sender == "Zoë" and message.text == "Café at noon?"
  expect message.notes == ["Attachment: menu.pdf"]
}

test "a message reads the same however it was stored" {
  expect only_message("From: a\r\n\r\nOne\r\nTwo\r\n\r\n") == only_message("From: a\n\nOne\nTwo\n")
}

test "HTML and flowed text become plain" {
  expect only_message("From: a\nContent-Type: text/html\n\n<blockquote>Hi</blockquote>").text
    == "> Hi"
  expect only_message("From: a\nContent-Type: text/plain; format=flowed; DelSp=Yes\n\nH \ni").text
    == "Hi"
}

fn alternatives(plain: Str, html: Str) -> Message {
  only_message(
    "From: a\nContent-Type: multipart/alternative; boundary=b\n\n"
      + "--b\nContent-Type: text/plain; charset=utf-8\n\n{plain}\n"
      + "--b\nContent-Type: text/html; charset=utf-8\n\n{html}\n--b--"
  )
}

test "HTML is read if the plain version is empty" {
  expect alternatives("", "<p>Hello.</p>").text == "Hello."
}

table Blank | text: Str {
  space     | " "
  line      | "\r\n"
  unbroken  | "\u{a0}"
  mark      | "\u{feff}"
}

test "a message has words if either version does, and the plain ones come first" (
  blanks: List<Blank>,
  has_plain: Bool,
  has_html: Bool,
) {
  padding = blanks.map(blank => blank.text).join("")
  (plain, html) = (if has_plain { "Plain." } else { "" }, if has_html { "Rich." } else { "" })
  expect alternatives(plain + padding, "<p>{html}{padding}</p>").text
    == if has_plain { plain } else { html }
}

fn multipart(kind: Str, boundary: Str, parts: [Text]) -> Text {
  inside = parts.map(part => "--{boundary}\n{part}\n").join("")
  "Content-Type: multipart/{kind}; boundary={boundary}\n\n{inside}--{boundary}--"
}

fn leaf(kind: Str, text: Str) -> Text { "Content-Type: text/{kind}; charset=utf-8\n\n{text}" }

test "a list's footer doesn't take the place of text that's only in HTML" {
  footer = "{"_".repeat(30)}\ndev mailing list\ndev@example.com"
  versions = [leaf("plain", ""), leaf("html", "<p>Do not sign the contract.</p>")]
  parts = [multipart("alternative", "a", versions), leaf("plain", footer)]
  whole = Discussion.new([only_message("From: Ann\n{multipart("mixed", "m", parts)}")])
  expect samples.shown(whole, 0)
    == ["Do not sign the contract."] + footer.lines().map(line => Text(line))
  expect samples.outlined(whole, 0) == "Do not sign the contract."
  expect samples.posts_found(whole, "sign") == [0]
}

// One part of a message. If it comes in two versions, either may be blank.
type Piece =
  | plain(has_words: Bool)
  | html(has_words: Bool)
  | both(has_plain: Bool, has_html: Bool, is_html_first: Bool, is_html_related: Bool)
  | picture

type Pieces = List<Piece> where 1 <= it.size <= 4
type Groups = List<Pieces> where 1 <= it.size <= 3

// Returns the part as it's sent, and the word that should be read from it.
fn Piece.written(self, name: Str, padding: Str) -> (Text, Text?) {
  plain = (leaf("plain", "plain{name}{padding}"), leaf("plain", padding))
  html = (leaf("html", "<p>rich{name}</p>"), leaf("html", "<p>{padding}</p>"))
  picture = "Content-Type: image/png\n\nPNG"
  match self {
    :plain(has_words) => if has_words { (plain.0, "plain{name}") } else { (plain.1, none) }
    :html(has_words) => if has_words { (html.0, "rich{name}") } else { (html.1, none) }
    :picture => (picture, none)
    :both(has_plain, has_html, is_html_first, is_html_related) => {
      (first, plain_word) = Piece.plain(has_plain).written(name, padding)
      (second, rich_word) = Piece.html(has_html).written(name, padding)
      rich = if is_html_related { multipart("related", "r", [second, picture]) } else { second }
      versions: List<Text> = if is_html_first { [rich, first] } else { [first, rich] }
      (multipart("alternative", "a", versions), plain_word else rich_word)
    }
  }
}

test "each part's words are read once and in order, whatever the other parts hold" (
  groups: Groups,
  blanks: List<Blank>,
) {
  padding = blanks.map(blank => blank.text).join("")
  var sent = List<Text>(), words = List<Text>()
  for number, pieces in groups {
    parts = List.filled_by(pieces.size, at => pieces[at].written("{number}.{at}", padding))
    sent.push(multipart("mixed", "inner", parts.map(part => part.0)))
    words += parts.filter_map(part => part.1)
  }

  message = only_message("From: a\n{multipart("mixed", "outer", sent)}")
  expect message.text.words().map(word => Text(word)) == words
}

test "a damaged message says so" {
  message = only_message("From: a\nContent-Type: multipart/mixed; boundary=b\n\n--b\n\nCut sh")
  expect message.text == "Cut sh" and message.notes[0].starts_with("Damaged")
}

test "other files are refused" {
  expect parse_file("milk\neggs\n") fails NotMail {}
  expect parse_file("\n").is_empty()
}

test "any bytes after a header make one message" (rest: List<u8>) {
  expect parse_file(concat(["From: a\n", rest])).size == 1
}

test "a byte order mark, a missing sender and an unnamed attachment lose nothing" {
  message = only_message(
    "\u{feff}Message-ID: <1>\nContent-Type: multipart/mixed; boundary=b\n\n"
      + "--b\n\nAbove.\n--b\nContent-Type: image/png\n\nPNG\n--b\n\nBelow.\n--b--"
  )
  expect message.id == "1" and message.sender == "(unknown sender)"
  expect message.text == "Above.\nBelow." and message.notes == ["Attachment: image/png"]
}

// Lines that look like the structure of an mbox file, as they're stored in one and as they read.
table Lookalike | stored: Str                          | text: Str {
  blank         | ""                                   | ""
  prose         | "From what I hear, yes."             | "From what I hear, yes."
  separator     | ">From a@x Mon Jan  4 10:00:00 2027" | "From a@x Mon Jan  4 10:00:00 2027"
  quotation     | "> From here on"                     | "> From here on"
  field         | "From: Bob"                          | "From: Bob"
  boundary      | "--b"                                | "--b"
}

test "an mbox file gives every message once, with all of its lines" (
  bodies: List<List<Lookalike>>,
  has_crlf: Bool,
) {
  var file = ""
  for number, lines in bodies {
    file.add("From a@x Mon Jan  4 10:00:00 2027\nMessage-ID: <{number}>\n\n")
    file.add("{lines.map(line => line.stored).join("\n")}\n\n")
  }

  messages = parse_file(if has_crlf { file.replace("\n", "\r\n") } else { file })
  expect messages.size == bodies.size
  for number, lines in bodies {
    expect messages[number].id == "{number}"
    expect messages[number].text == lines.map(line => line.text).join("\n").trim_end()
  }
}

test "a text reads the same with no-break spaces and byte order marks anywhere" (
  unbroken: List<Bool>,
  marked: List<Bool>,
) {
  text = "Ann a écrit :\n > > a b\n-- \nc"
  var stored = ""
  for at, char in text.char_list() {
    if marked.get(at) == true { stored.add("\u{feff}") }
    stored.push_char(if char == ' ' and unbroken.get(at) == true { '\u{a0}' } else { char })
  }

  expect only_message("From: a\nContent-Type: text/plain; charset=utf-8\n\n{stored}").text == text
}

type Few = Size where it <= 4

// A line of flowed text: its quote marks, or else the spaces before a > that was typed.
type FlowedLine = quoted(Few) | stuffed(Few)

test "a flowed line is a quotation only if its very first character is >" (
  lines: List<FlowedLine>,
  has_del_sp: Bool,
) {
  stored = lines.map(line => match line {
    :quoted(depth) => "{">".repeat(depth)} word"
    :stuffed(spaces) => " {" ".repeat(spaces)}> word"
  })

  kind = "text/plain; Format=Flowed{if has_del_sp { "; delsp=yes" } else { "" }}"
  message = only_message("From: a\nContent-Type: {kind}\n\n{stored.join("\r\n")}")
  expect Body.new(message.text).lines.map(line => (Int(line.depth), Int(line.words.size())))
    == lines.map(line => if line is :quoted(depth) { (Int(depth), 1) } else { (0, 2) })
}
