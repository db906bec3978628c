import ./mail { Message }
import ./samples { copied, downtime, move, opening, plan, plan_thread, question, quoted, reply }

// Lists each result's sender and sentences, with the match in brackets.
fn listed(messages: [Message], typed: Str) -> List<Text> {
  whole = Discussion.new(messages)
  find_all(whole, Query.parse(typed) else return []).map(result => {
    label = if result.is_dimmed {
      " (dimmed)"
    } else if result.is_quoted {
      " (quoting)"
    } else {
      ""
    }

    "{whole.sender(result.post)}{label}: {described(whole, result).replace("\n", " ")}"
  })
}

fn described(whole: Discussion, result: Result) -> Text {
  match result.place {
    :whole_message => "(message)"
    :notice(notice) =>
      bracketed(notices.text_of(whole.thread.posts[result.post], notice), 0, result.bytes)
    :text(words) => {
      source = whole.bodies[result.post]
      Span { start, end } = source.whole_sentences(words)
      bracketed(source.text[..source.words[end - 1].end], source.words[start].start, result.bytes)
    }
  }
}

fn bracketed(text: Str, start: Size, bytes: Span) -> Text {
  "{text[start..bytes.start]}[{text[bytes.start..bytes.end]}]{text[bytes.end..]}"
}

test "a sentence is listed once, however often it's quoted and copied" {
  var messages = plan_thread(), last = copy messages[1]
  for number in 0..each(0, 20) {
    last = reply("P{number}", last.sender, "Agreed.\n\n{quoted(last.text)}")
    messages.push(last)
  }

  expect listed(messages, "QUEUE TO postg")
    == ["Ann Lee: We should move the [queue to Postg]res next month."]
}

test "an altered sentence is listed as quoted" {
  expect listed(plan_thread(), "downtime") == [
    "Ann Lee: We do not need any [downtime] for it.",
    "Carla Ruiz (quoting): We do need [downtime] for it.",
    "Carla Ruiz: How much [downtime] can support accept?",
    "Dan Wu: Ten minutes of [downtime] at most.",
  ]
}

test "what stands in for a missing message is listed as quoted" {
  expect listed(plan_thread()[1..], "tell the customers")
    == ["Bob Okafor (quoting): Who will [tell the customers] about the change?"]
}

test "a sentence with several matches is one result, but words that are typed again are another" {
  messages = [opening("Ann", "No, no. No!"), reply("Bob", "Ann", "No!")]
  expect listed(messages, "no") == ["Ann: [No], no.", "Ann: [No]!", "Bob: [No]!"]
}

test "a match that runs out of a fold is new, and so is one that joins two" {
  bob = reply("Bob", "Ann", "> {question}\n>\n> {move}\n\nToo soon.")
  messages = [opening("Ann", plan), bob, reply("Cy", "Bob", quoted(bob.text))]
  expect listed(messages, "month. too")
    == ["Bob (quoting): {move.replace("month.", "[month.")}  Too] soon."]
  expect listed(messages, "change? we").size == 1
}

test "a match that runs into a quotation is never just the sender's" {
  messages = [opening("Ann", plan), reply("Bob", "Ann", "Look.\n> {downtime}")]
  expect listed(messages, "look. we") == ["Bob (quoting): [Look. > We]{downtime[2..]}"]
}

test "dimmed text comes last, and only the first time" {
  signed = "Hello.\n\n-- \nAnn, support"
  messages = [
    opening("Ann", signed),
    reply("Bob", "Ann", "Ask support.{copied(signed)}"),
    Message { ..reply("Ann", "Bob", signed), id: "again" },
  ]
  expect listed(messages, "support") == ["Bob: Ask [support].", "Ann (dimmed): --  Ann, [support]"]
}

test "the first to quote a missing message is listed, even if a later one is read sooner" {
  messages = [
    opening("Ann", "Hello."),
    opening("Bob", "> Ship it."),
    reply("Cy", "Ann", "> Ship it."),
    opening("Di", "> Ship it."),
  ]
  expect listed(messages, "ship") == ["Bob (quoting): [Ship] it."]
}

test "subjects are found where they're shown, and so are attachments" {
  expect listed(plan_thread(), "plan") == [
    "Ann Lee: Subject: [Plan]",
    "Ann Lee: Attachment: [plan].pdf",
    "Bob Okafor (dimmed): -----Original Message----- From: Ann Sent: Monday Subject: [Plan]",
  ]
}

test "the reader's own notices and labels aren't searched" {
  messages = [Message { ..reply("Ann", "lost", "Hello."), notes: ["Damaged", "Attachment: a"] }]
  expect listed(messages, each("subject", "attachment", "damaged", "replies")) == []
}

test "from: finds only that sender's own words and attachments" {
  messages = plan_thread()
  expect listed(messages, "from:carla downtime")
    == ["Carla Ruiz: How much [downtime] can support accept?"]
  expect listed(messages, "From:LEE  plan") == ["Ann Lee: Attachment: [plan].pdf"]
  expect listed(messages, each("from:bob queue", "from:bob monday", "from:carla accept? who")) == []
  expect listed(messages[1..], each("from:bob customers", "from:bob plan")) == []
}

test "from: with no phrase lists each of the sender's messages" {
  messages = plan_thread() + [reply("Carla Ruiz", "Dan Wu", "")]
  expect listed(messages[..4], each("from:RUIZ", "from:c ")) == ["Carla Ruiz: (message)"]
  expect listed(messages, "from:carla").size == 2 and listed(messages, "from:uiz") == []
}

test "any word of a name will do, in any case" {
  (sender, name) = each(
    ("Jean-Luc Picard", "luc"),
    ("Jean-Luc Picard", "jean-l"),
    ("Zola, Émile", "éMI"),
    ("O’Brien", "o'b"),
    ("ann.lee@example.org", "lee"),
    ("王小明", "小明"),
  )
  expect listed([opening(sender, "")], "from:{name}").size == 1
}

test "a bare from: is ordinary text" {
  found = listed(plan_thread(), each("from:", "from: ann"))
  expect found.size == 1 and found[0].starts_with("Bob Okafor (dimmed)")
}

test "a reply that also came through a list is found once" {
  messages = plan_thread()
  bob = messages[1]
  doubled =
    messages + [Message { ..bob, subject: "Re: [dev] Plan", text: "{bob.text}\nDev mailing list" }]
  expect Discussion.new(doubled).bodies.size == 4
  expect listed(doubled, "fine by me") == ["Bob Okafor: [Fine by me]."]
}
