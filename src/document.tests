import ./mail { Message }
import ./samples { opening, reply }

// Returns the rows of one message, between its heading and its last blank row.
fn lines(messages: [Message], post: Size) -> List<Text> {
  all = rows(Discussion.new(messages), post, 80)
  all[1..all.size - 1].map(
    row => "{row.lead}{row.name}{if row.name.is_empty() { "" } else { " " }}{row.text}"
  )
}

test "a message keeps its paragraphs, and shows how deeply each is quoted" {
  messages = [opening("Ann", "> > a\n>>>>>>> b\n\n\nc")]
  expect lines(messages, 0) == ["Subject: Plans", ">> a", "7> b", "", "c"]
}

test "a missing parent, a new subject and an attachment are pointed out" {
  changed = Message { ..reply("Cy", "Ann", "c"), subject: "Lunch", notes: ["Attachment: menu"] }
  messages = [opening("Ann", "a"), reply("Bob", "Ann", "b"), changed, reply("Di", "lost", "d")]
  expect lines(messages, 1) == ["b"]
  expect lines(messages, 2) == ["Subject: Lunch", "c", "Attachment: menu"]
  expect lines(messages, 3) == ["Replies to a message that isn't here", "Subject: Re: Plans", "d"]
}
