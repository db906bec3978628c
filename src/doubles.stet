// Finds the messages that arrived more than once: in overlapping archives, or both directly and
// through a list, which may tag the subject and add a footer.
import ./conventions
import ./mail { Message }

// Whether each of the messages is one of those that are shown or a copy of one, and nothing else is
// shown, or shown twice.
pub spec fn are_shown_once(messages: [Message], shown: [Message]) -> Bool {
  (every message in messages { has_copy_of(shown, message) })
    and (every each in shown { messages.has(each) and shown.count_of(each) == 1 })
    and has_no_doubles(shown)
}

spec fn has_copy_of(shown: [Message], message: Message) -> Bool {
  any each in shown { is_copy_of(message, each) }
}

spec fn has_no_doubles(shown: [Message]) -> Bool {
  every a in shown {
    every b in shown { a == b or not is_copy_of(a, b) }
  }
}

// Whether `message` only differs from `shown` by a leading tag in the subject, or by lacking words
// at the very end.
pub fn is_copy_of(message: Message, shown: Message) -> Bool {
  // Nothing but its subject can be lost by leaving out a copy.
  claim if result { shown.text.starts_with(message.text) }
  claim if result {
    shown == Message { ..message, subject: shown.subject, text: shown.text }
  }

  claim if message == shown { result }

  envelope(message) == envelope(shown)
    and is_same_subject(message.subject, shown.subject)
    and shown.text.strip_prefix(message.text) is some(added)
    and starts_new_word(message.text, added)
}

// Returns all that two copies have to agree on exactly.
fn envelope(message: Message) -> Message { Message { ..message, subject: "", text: "" } }

// The subject's own first word may look like a tag, as in "[dev] [PATCH] Fix it".
fn is_same_subject(a: Str, b: Str) -> Bool {
  a == b or untagged(a) == b or a == untagged(b) or untagged(a) == untagged(b)
}

// A list leaves its tag after the "Re:" of a reply, as in "Re: [dev] Plan".
fn untagged(subject: Str) -> Text {
  var rest = subject
  while rest.cut(':') is (word, some(after)) and word.equals_no_case_ascii("re") {
    rest = after.trim_start()
  }

  topic = rest.strip_prefix("[")?.cut(']').1 else return subject
  "{subject.trim_suffix(rest)}{topic.trim_start()}"
}

// Whether adding this to a text leaves its last word as it is.
fn starts_new_word(text: Str, added: Str) -> Bool {
  next = added.chars.first() else return true
  last = text.last_bytes(4).chars.last() else return true
  next.is_space() or conventions.is_unspaced(next) or conventions.is_unspaced(last)
}

// Keeps the longest of each message's copies, or the first of those, in the order that they came.
pub fn without_copies(messages: [Message]) -> List<Message> {
  claim are_shown_once(messages, result)

  distinct = Set.of(messages).keys()
  longest_first = distinct.sorted_by(each => -each.text.size)
  var kept = Map<Message, List<Message>>()
  for at, message in longest_first {
    invariant every key, alike in kept {
      every each in alike { envelope(each) == key and longest_first[..at].has(each) }
    }

    invariant every _, alike in kept { has_no_doubles(alike) }
    invariant every done in longest_first[..at] {
      kept.get(envelope(done)) is some(alike) and has_copy_of(alike, done)
    }

    edit alike = kept.get_or_insert(envelope(message), [])
    if not alike.any(shown => is_copy_of(message, shown)) { alike.push(message) }
  }

  found = distinct.filter(message => (kept.get(envelope(message)) else []).has(message))
  prove every each in found { messages.has(each) and found.count_of(each) == 1 }
  prove every each in found { kept.get(envelope(each)) is some(alike) and alike.has(each) }
  prove has_no_doubles(found)
  prove every each in longest_first { distinct.has(each) }
  prove every _, alike in kept {
    every each in alike { distinct.has(each) }
  }

  prove every _, alike in kept {
    every each in alike { (kept.get(envelope(each)) else []).has(each) }
  }

  prove every _, alike in kept {
    every each in alike { found.has(each) }
  }

  prove every message in messages { longest_first.has(message) }
  prove every message in messages {
    kept.get(envelope(message)) is some(alike) and has_copy_of(alike, message)
  }

  prove every message in messages { has_copy_of(found, message) }
  found
}
