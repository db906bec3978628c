// What the conversation shows of a message besides its text: a new subject, and its notes.
import ./mail { attachment_label }
import ./thread { Post }

const subject_label = "Subject: "

// A note is known by its index.
pub type Notice = subject | note(Size)

pub fn text_of(post: Post, notice: Notice) -> Text {
  match notice {
    :subject => "{subject_label}{post.message.subject}"
    :note(index) => post.message.notes[index]
  }
}

// Returns where the subject or the attachment's name starts in a notice's text, if it has one.
pub fn name_start(post: Post, notice: Notice) -> Size? {
  match notice {
    :subject => subject_label.size
    :note(index) if post.message.notes[index].starts_with(attachment_label) => attachment_label.size
    :note(_) => none
  }
}

pub fn shows_subject(posts: [Post], post: Size) -> Bool {
  subject = posts[post].message.subject
  is_inherited =
    posts[post].parent is some(parent) and topic(posts[parent].message.subject) == topic(subject)
  not is_inherited and not subject.is_blank()
}

// Returns a subject's words, without those that mail programs add.
fn topic(subject: Str) -> List<Text> {
  subject.lower_ascii().words().filter(word => word is not "re:" | "aw:").map(word => Text(word))
}
