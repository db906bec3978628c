// Finds the messages that arrived more than once: in overlapping archives, or both directly and
// through a list, which may tag the subject and add a footer.
import ./conventions
import ./mail { Message }

// Whether each of the messages is one of those that are shown or a copy of one, and nothing else is
// shown, or shown twice.
pub spec fn are_shown_once(messages: [Message], shown: [Message]) -> Bool {
  (every message in messages {
    any each in shown { is_copy_of(message, each) }
  })
    and (every each in shown { messages.has(each) and shown.count_of(each) == 1 })
    and every a in shown {
      every b in shown { a == b or not is_copy_of(a, b) }
    }
}

// Whether `message` only differs from `shown` by a leading tag in the subject, or by lacking words
// at the very end.
pub fn is_copy_of(message: Message, shown: Message) -> Bool {
  // No word is lost by leaving out a copy.
  claim if result {
    shown.text.starts_with(message.text) and envelope(message) == envelope(shown)
  }

  claim if message == shown { result }

  envelope(message) == envelope(shown)
    and is_same_subject(message.subject, shown.subject)
    and shown.text.starts_with(message.text)
    and is_between_words(shown.text, message.text.size)
}

// Returns all that two copies have to agree on exactly.
fn envelope(message: Message) -> Message { Message { ..message, subject: "", text: "" } }

// The subject's own first word may look like a tag, as in "[dev] [PATCH] Fix it".
fn is_same_subject(a: Str, b: Str) -> Bool {
  a == b or untagged(a) == b or a == untagged(b) or untagged(a) == untagged(b)
}

fn untagged(subject: Str) -> Str {
  if subject.starts_with("[") { subject.cut(']').1?.trim_start() else subject } else { subject }
}

fn is_between_words(text: Str, at: Size) -> Bool {
  (some(before), some(after)) =
    (text[..at].last_bytes(4).chars.last(), text[at..].chars.first()) else return true
  after.is_space() or conventions.is_unspaced(after) or conventions.is_unspaced(before)
}

// Keeps the longest of each message's copies, or the first of those, in the order that they came.
pub fn without_copies(messages: [Message]) -> List<Message> {
  claim are_shown_once(messages, result)

  distinct = Set.of(messages).keys()
  var kept = Map<Message, List<Message>>()
  for message in distinct.sorted_by(each => -each.text.size) {
    edit alike = kept.get_or_insert(envelope(message), [])
    if not alike.any(shown => is_copy_of(message, shown)) { alike.push(message) }
  }

  distinct.filter(message => (kept.get(envelope(message)) else []).has(message))
}
