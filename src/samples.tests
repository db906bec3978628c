// Makes messages for tests.
import ./mail { Message }

// The sender's name is also the message's id. Without dates, messages count as written in order.
pub fn opening(sender: Str, text: Str) -> Message {
  Message { id: sender, sender, subject: "Plans", text }
}

pub fn reply(sender: Str, parent: Str, text: Str) -> Message {
  Message { id: sender, references: [parent], sender, subject: "Re: Plans", text }
}
