import ./mail { Message }
import ./samples { opening, reply }

// Returns the rows of one message, between its heading and its last blank row.
fn lines(messages: [Message], post: Size, zoom: Zoom = :conversation) -> List<Text> {
  all = rows(Discussion.new(messages), post, Layout { zoom, columns: 80 })
  all[1..all.size - 1].map(row => samples.wording_of(row))
}

test "a message keeps its paragraphs, and shows how deeply each is quoted" {
  messages = [opening("Ann", "> > a\n>>>>>>> b\n\n\nc")]
  expect lines(messages, 0) == ["Subject: Plans", "┃ >> a", "┗→ Ann c", "7> b", "", "c"]
}

test "a missing parent, a new subject and an attachment are pointed out" {
  changed = Message { ..reply("Cy", "Ann", "c"), subject: "Lunch", notes: ["Attachment: menu"] }
  messages = [opening("Ann", "a"), reply("Bob", "Ann", "b"), changed, reply("Di", "lost", "d")]
  expect lines(messages, 1) == ["b"]
  expect lines(messages, 2) == ["Subject: Lunch", "c", "Attachment: menu"]
  expect lines(messages, 3) == ["Replies to a message that isn't here", "Subject: Re: Plans", "d"]
}

test "a subject is only shown and found where it differs by more than case, Re: and AW:" {
  messages = [
    Message { ..opening("Ann", "Fine."), subject: "Plan" },
    Message { ..reply("Bob", "Ann", "Fine."), subject: "AW: RE: plan" },
    Message { ..reply("Carla", "Bob", "Fine."), subject: "Fwd: Plan" },
  ]
  expect lines(messages, 0) == ["Subject: Plan", "Fine."]
  expect lines(messages, 1) == ["Fine."]
  expect lines(messages, 2) == ["Subject: Fwd: Plan", "Fine."]
  expect samples.posts_found(Discussion.new(messages), "plan") == [0, 2]
}

const ann = opening("Ann", "Hi all,\n\nWe should ship on Friday.\n\nThe tests are green.")

const bob = reply(
  "Bob",
  "Ann",
  "> Hi all,\n>\n> We should ship\n> on Friday.\nMonday.\n> The tests are green.\nNot mine.",
)

test "repeats are folded, and the answers between them stay" {
  expect lines([ann, bob], 1)
    == ["▸ Ann We should ship on Friday.", "Monday.", "▸ Ann The tests are green.", "Not mine."]
}

test "a whole history is one fold, and in the full text each part says whose it is" {
  cy = reply("Cy", "Bob", "Right.\n> > The tests are green.\n> Not mine.")
  expect lines([ann, bob, cy], 2) == ["Right.", "▸ Bob Not mine."]
  expect lines([ann, bob, cy], 2, :full_text)
    == ["Right.", "▾ Ann said:", ">> The tests are green.", "▾ Bob said:", "> Not mine."]
}

test "a fold shows where its quotation was cut" {
  cut = reply("Bob", "Ann", "> should ship on Friday.\n>\n> Hi all,")
  expect lines([ann, cut], 1) == ["▸ Ann …should ship on Friday.", "", "▸ Ann Hi all,"]
}

test "the words of a missing message are shown once, and aren't put in the quoter's mouth" {
  messages = ["Bob", "Cy"].map(sender => reply(sender, "lost", "> Is anyone still here?"))
  expect lines(messages, 0).last() == "> Is anyone still here?"
  expect lines(messages, 1).last() == "▸ Bob (quoting) Is anyone still here?"
}

test "a remark is set apart, with its answers below it" {
  messages = [
    opening("Ann", "One. Two. Three.\n\nFour. Five."),
    reply("Bob", "Ann", "> Two.\nEven."),
    reply("Cy", "Ann", "> Two.\nPrime.\n> Three.\n>\n> Four.\nSeven."),
    reply("Di", "Ann", "Nice counting."),
  ]
  expect lines(messages, 0)[1..] == [
    "One.",
    "┃ Two.",
    "┣→ Bob Even.",
    "┗→ Cy Prime.",
    "┃ Three.",
    "",
    "┃ Four.",
    "┗→ Cy Seven.",
    "Five.",
    "",
    "→ Di Nice counting.",
  ]
}

test "an altered quotation stays visible, says what changed, and still marks the original" {
  messages = [ann, reply("Bob", "Ann", "> We should ship on Monday.\nAgreed.")]
  expect lines(messages, 1) == [
    "≠ Ann is quoted without “Friday.” and with “Monday.”",
    "> We should ship on Monday.",
    "Agreed.",
  ]
  expect lines(messages, 0)[3..5] == ["┃ We should ship on Friday.", "┗→ Bob Agreed."]
}
