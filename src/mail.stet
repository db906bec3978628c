// Reads email messages from the bytes of a file.
import unicode
import zone
import extra/mbox
import extra/mime
import ./plain_text

pub const attachment_label = "Attachment: "

const unknown_sender = "(unknown sender)"
const address_brackets = ascii_set("<> \t")

pub data Message {
  id: Text? = none,
  // The ids of the messages that this one descends from, with its parent last.
  references: List<Text> = [],
  sender: Text = "",
  date: Moment? = none,
  subject: Text = "",
  text: Text = "",
  // What the reader should know is missing from `text`, such as attachments.
  notes: List<Text> = [],
}

pub fn Message.has_sender(self) -> Bool { not @sender.is_empty() and @sender != unknown_sender }

pub data NotMail {}

// Returns the messages of an mbox file, or the one message of any other file.
pub fn parse_file(file: [u8]) -> List<Message> {
  contents = (file.strip_prefix("\u{feff}") else file).trim_start()
  if contents.is_empty() { return [] }

  if contents.starts_with("From ") {
    stored = mbox.parse(contents) catch _ { fail NotMail {} }
    return stored.map(message => parse_message(message.bytes, message.received_at))
  }

  headers = mime.Headers.parse(contents)
  if ["from", "date", "message-id"].all(name => headers.get(name) is none) { fail NotMail {} }
  [parse_message(contents, none)]
}

fn parse_message(bytes: [u8], received_at: Moment?) -> Message {
  (root, problems) = mime.parse(bytes, mime.Limits {})
  headers = root.headers

  var notes = root.attachments().map(part => attachment_note(part.headers))
  for problem in problems { notes.push("Damaged, so text may be missing: {problem}") }

  Message {
    id: ids(headers, "message-id").first(),
    references: references(headers),
    sender: sender(headers),
    date: date(headers) else received_at,
    subject: headers.get_text("subject") else "",
    text: text(root),
    notes,
  }
}

// How a message was stored changes its line endings and the blank lines after it. Without those,
// two copies of it are equal.
fn text(root: mime.Part) -> Text {
  var pieces = text_pieces(root)
  if pieces.any(piece => is_blank(piece)) { pieces = text_pieces(without_blank_versions(root)) }
  as_it_looks(pieces.join("\n")).replace("\r\n", "\n").trim_end()
}

// Where a part comes in several versions, this reads the plain one.
fn text_pieces(part: mime.Part) -> List<Text> {
  part.body_parts("text/plain").map(piece => part_text(piece))
}

// Leaves out each version of a part that's blank, if that part has another that isn't.
fn without_blank_versions(part: mime.Part) -> mime.Part {
  parts = part.parts.map(inner => without_blank_versions(inner))
  if part.headers.content_type() != "multipart/alternative" { return mime.Part { ..part, parts } }

  filled = parts.filter(version => not text_pieces(version).all(piece => is_blank(piece)))
  mime.Part { ..part, parts: if filled.is_empty() { parts } else { filled } }
}

fn is_blank(written: Str) -> Bool {
  written.chars.all(char => char.is_space() or unicode.is_default_ignorable(char))
}

// Mail programs add no-break spaces and byte order marks as they quote, and nobody can see those.
fn as_it_looks(written: Str) -> Text { written.replace("\u{a0}", " ").replace("\u{feff}", "") }

fn part_text(part: mime.Part) -> Text {
  decoded = part.text_lossy()
  if part.headers.content_type() == "text/html" { return plain_text.from_html(decoded) }

  if not has_parameter(part.headers, "format", "flowed") { return decoded }

  has_del_sp = has_parameter(part.headers, "delsp", "yes")
  plain_text.indent_typed_marks(if has_del_sp { plain_text.from_flowed(decoded) } else { decoded })
}

fn has_parameter(headers: mime.Headers, name: Str, value: Str) -> Bool {
  headers.param_lossy("content-type", name) is some(found) and found.equals_no_case_ascii(value)
}

fn attachment_note(headers: mime.Headers) -> Text {
  "{attachment_label}{headers.file_name() else headers.content_type()}"
}

// Messages that were written by hand often have no angle brackets around their ids.
fn ids(headers: mime.Headers, field: Str) -> List<Text> {
  value = headers.get(field) else return []
  if value.has('<') {
    mime.parse_message_ids(value)
  } else {
    value.words().map(id => id.utf8_lossy())
  }
}

fn references(headers: mime.Headers) -> List<Text> {
  ancestors = ids(headers, "references")
  replied_to = ids(headers, "in-reply-to")

  // Some old programs put an address or a phrase in In-Reply-To, beside the id or in its place.
  written = headers.get("in-reply-to") else return ancestors
  is_phrase = not written.has('<') and replied_to.size > 1
  if ancestors.last() is some(last) and (is_phrase or replied_to.has(last)) { return ancestors }

  // In "Message from Ann <address> of Monday <id>", the id comes last.
  is_id_last = written.has('<') and not written.trim_start().starts_with("<")
  parent = (if is_id_last { replied_to.last() } else { replied_to.first() }) else return ancestors
  ancestors + [parent]
}

fn sender(headers: mime.Headers) -> Text {
  value = headers.get("from") else return unknown_sender
  if mime.parse_mailboxes_lossy(value).first() is some(mailbox) {
    if not mailbox.name.is_blank() { return mailbox.name }
  }

  // List archives put the name in a comment, as in "ann at example.com (Ann Lee)".
  written = mime.decode_header_text(value)
  if written.cut('(').1?.strip_suffix(")") is some(name) and not name.is_blank() { return name }
  written.trim_chars(address_brackets)
}

// A date that has no time zone is taken to be in UTC.
fn date(headers: mime.Headers) -> Moment? {
  written = try headers.get_text("date")
  parsed = try (zone.parse_email_date(written) else zone.parse_iso8601(written))
  local = parsed.local_time()
  parsed.moment() else local.date.at(local.time)
}
