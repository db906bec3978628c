import ./mail { Message }
import ./samples { copied, downtime, move, opening, plan, plan_thread, question, quoted, reply }

// Lists each result's sender and sentences, with the match in brackets.
fn listed(messages: [Message], typed: Str) -> List<Text> {
  whole = Discussion.new(messages)
  find_all(whole, typed).map(result => {
    source = whole.bodies[result.post]
    sentences = source.whole_sentences(result.words)
    text = source.text[source.words[sentences.start].start..result.bytes.start]
      + "[{source.text[result.bytes.start..result.bytes.end]}]"
      + source.text[result.bytes.end..source.words[sentences.end - 1].end]
    label = if result.is_dimmed {
      " (dimmed)"
    } else if result.is_quoted {
      " (quoting)"
    } else {
      ""
    }

    "{whole.sender(result.post)}{label}: {text.replace("\n", " ")}"
  })
}

test "a sentence is listed once, however often it's quoted and copied" {
  var messages = plan_thread(), last = copy messages[1]
  for number in 0..each(0, 20) {
    last = reply("P{number}", last.sender, "Agreed.\n\n{quoted(last.text)}")
    messages.push(last)
  }

  expect listed(messages, "QUEUE TO postg")
    == ["Ann Lee: We should move the [queue to Postg]res next month."]
}

test "an altered sentence is listed as quoted" {
  expect listed(plan_thread(), "downtime") == [
    "Ann Lee: We do not need any [downtime] for it.",
    "Carla Ruiz (quoting): We do need [downtime] for it.",
    "Carla Ruiz: How much [downtime] can support accept?",
    "Dan Wu: Ten minutes of [downtime] at most.",
  ]
}

test "what stands in for a missing message is listed as quoted" {
  expect listed(plan_thread()[1..], "tell the customers")
    == ["Bob Okafor (quoting): Who will [tell the customers] about the change?"]
}

test "a sentence with several matches is one result, but words that are typed again are another" {
  messages = [opening("Ann", "No, no. No!"), reply("Bob", "Ann", "No!")]
  expect listed(messages, "no") == ["Ann: [No], no.", "Ann: [No]!", "Bob: [No]!"]
}

test "a match that runs out of a fold is new, and so is one that joins two" {
  bob = reply("Bob", "Ann", "> {question}\n>\n> {move}\n\nToo soon.")
  messages = [opening("Ann", plan), bob, reply("Cy", "Bob", quoted(bob.text))]
  expect listed(messages, "month. too")
    == ["Bob (quoting): {move.replace("month.", "[month.")}  Too] soon."]
  expect listed(messages, "change? we").size == 1
}

test "a match that runs into a quotation is never just the sender's" {
  messages = [opening("Ann", plan), reply("Bob", "Ann", "Look.\n> {downtime}")]
  expect listed(messages, "look. we") == ["Bob (quoting): [Look. > We]{downtime[2..]}"]
}

test "dimmed text comes last, and only the first time" {
  signed = "Hello.\n\n-- \nAnn, support"
  messages = [
    opening("Ann", signed),
    reply("Bob", "Ann", "Ask support.{copied(signed)}"),
    Message { ..reply("Ann", "Bob", signed), id: "again" },
  ]
  expect listed(messages, "support") == ["Bob: Ask [support].", "Ann (dimmed): --  Ann, [support]"]
}

test "the first to quote a missing message is listed, even if a later one is read sooner" {
  messages = [
    opening("Ann", "Hello."),
    opening("Bob", "> Ship it."),
    reply("Cy", "Ann", "> Ship it."),
    opening("Di", "> Ship it."),
  ]
  expect listed(messages, "ship") == ["Bob (quoting): [Ship] it."]
}
