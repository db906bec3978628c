import ./drafts { Pick, Step }
import ./mail { Message }
import ./samples {
  copied, downtime, move, opening, plan, plan_thread, question, quoted, reply, vendor_thread,
}

// Lists each result's sender and sentences, with the match in brackets.
fn listed(messages: [Message], typed: Str) -> List<Text> {
  whole = Discussion.new(messages)
  find_all(whole, Query.parse(typed) else return []).map(result => {
    label = if result.is_dimmed {
      " (dimmed)"
    } else if result.is_quoted {
      " (quoting)"
    } else {
      ""
    }

    "{whole.sender(result.post)}{label}: {described(whole, result).replace("\n", " ")}"
  })
}

fn described(whole: Discussion, result: Result) -> Text {
  match result.place {
    :whole_message => "(message)"
    :notice(notice) =>
      bracketed(notices.text_of(whole.thread.posts[result.post], notice), 0, result.bytes)
    :text(words) => {
      source = whole.bodies[result.post]
      Span { start, end } = source.whole_sentences(words)
      bracketed(source.text[..source.words[end - 1].end], source.words[start].start, result.bytes)
    }
  }
}

fn bracketed(text: Str, start: Size, bytes: Span) -> Text {
  "{text[start..bytes.start]}[{text[bytes.start..bytes.end]}]{text[bytes.end..]}"
}

test "a sentence is listed once, however often it's quoted and copied" {
  var messages = plan_thread(), last = copy messages[1]
  for number in 0..each(0, 400) {
    last = reply("P{number}", last.sender, "Agreed.\n\n{quoted(last.text)}")
    messages.push(last)
  }

  expect listed(messages, "QUEUE TO postg")
    == ["Ann Lee: We should move the [queue to Postg]res next month."]
}

test "an altered sentence is listed as quoted" {
  expect listed(plan_thread(), "downtime") == [
    "Ann Lee: We do not need any [downtime] for it.",
    "Carla Ruiz (quoting): We do need [downtime] for it.",
    "Carla Ruiz: How much [downtime] can support accept?",
    "Dan Wu: Ten minutes of [downtime] at most.",
  ]
}

test "what stands in for a missing message is listed as quoted" {
  expect listed(plan_thread()[1..], "tell the customers")
    == ["Bob Okafor (quoting): Who will [tell the customers] about the change?"]
}

test "a sentence with several matches is one result, but words that are typed again are another" {
  messages = [opening("Ann", "No, no. No!"), reply("Bob", "Ann", "No!")]
  expect listed(messages, "no") == ["Ann: [No], no.", "Ann: [No]!", "Bob: [No]!"]
}

test "a match that runs out of a fold is new, and so is one that joins two" {
  bob = reply("Bob", "Ann", "> {question}\n>\n> {move}\n\nToo soon.")
  messages = [opening("Ann", plan), bob, reply("Cy", "Bob", quoted(bob.text))]
  expect listed(messages, "month. too")
    == ["Bob (quoting): {move.replace("month.", "[month.")}  Too] soon."]
  expect listed(messages, "change? we").size == 1
}

test "a match that runs into a quotation is never just the sender's" {
  messages = [opening("Ann", plan), reply("Bob", "Ann", "Look.\n> {downtime}")]
  expect listed(messages, "look. we") == ["Bob (quoting): [Look. > We]{downtime[2..]}"]
}

test "dimmed text comes last, and only the first time" {
  signed = "Hello.\n\n-- \nAnn, support"
  messages = [
    opening("Ann", signed),
    reply("Bob", "Ann", "Ask support.{copied(signed)}"),
    Message { ..reply("Ann", "Bob", signed), id: "again" },
  ]
  expect listed(messages, "support") == ["Bob: Ask [support].", "Ann (dimmed): --  Ann, [support]"]
}

test "a repeated sign-off is only found where it was first used" {
  expect listed(vendor_thread(), "confidential") == ["Ann Lee: This email is [confidential]."]
  expect listed(vendor_thread(), "from:ann 555")
    == ["Ann Lee: Ann Lee Platform team, Example Corp +1 [555] 0100"]
  found = found_in_text(Discussion.new(vendor_thread()), each("confidential", "from:ann 555"))
  expect found.map(each => each.post) == [0]
}

test "a match that runs into a repeated sign-off or out of it is new, and isn't a remark" {
  expect listed(vendor_thread(), "today. ann").size == 1
  expect listed(vendor_thread(), "from:ann today. ann") == []
  found = listed(vendor_thread(), "it. -----orig")
  expect found.size == 1 and found[0].starts_with("Ann Lee (dimmed): If you received")
}

test "the first to quote a missing message is listed, even if a later one is read sooner" {
  messages = [
    opening("Ann", "Hello."),
    opening("Bob", "> Ship it."),
    reply("Cy", "Ann", "> Ship it."),
    opening("Di", "> Ship it."),
  ]
  expect listed(messages, "ship") == ["Bob (quoting): [Ship] it."]
}

test "subjects are found where they're shown, and so are attachments" {
  expect listed(plan_thread(), "plan") == [
    "Ann Lee: Subject: [Plan]",
    "Ann Lee: Attachment: [plan].pdf",
    "Bob Okafor (dimmed): -----Original Message----- From: Ann Sent: Monday Subject: [Plan]",
  ]
}

test "the reader's own notices and labels aren't searched" {
  messages = [Message { ..reply("Ann", "lost", "Hello."), notes: ["Damaged", "Attachment: a"] }]
  expect listed(messages, each("subject", "attachment", "damaged", "replies")) == []
}

test "from: finds only that sender's own words and attachments" {
  messages = plan_thread()
  expect listed(messages, "from:carla downtime")
    == ["Carla Ruiz: How much [downtime] can support accept?"]
  expect listed(messages, "From:LEE  plan") == ["Ann Lee: Attachment: [plan].pdf"]
  expect listed(messages, each("from:bob queue", "from:bob monday", "from:carla accept? who")) == []
  expect listed(messages[1..], each("from:bob customers", "from:bob plan")) == []
}

test "from: with no phrase lists each of the sender's messages" {
  messages = plan_thread() + [reply("Carla Ruiz", "Dan Wu", "")]
  expect listed(messages[..4], each("from:RUIZ", "from:c ")) == ["Carla Ruiz: (message)"]
  expect listed(messages, "from:carla").size == 2 and listed(messages, "from:uiz") == []
}

test "any word of a name will do, in any case" {
  (sender, name) = each(
    ("Jean-Luc Picard", "luc"),
    ("Jean-Luc Picard", "jean-l"),
    ("Zola, Émile", "éMI"),
    ("O’Brien", "o'b"),
    ("ann.lee@example.org", "lee"),
    ("王小明", "小明"),
  )
  expect listed([opening(sender, "")], "from:{name}").size == 1
}

test "a bare from: is ordinary text" {
  found = listed(plan_thread(), each("from:", "from: ann"))
  expect found.size == 1 and found[0].starts_with("Bob Okafor (dimmed)")
}

test "a reply that also came through a list is found once" {
  messages = plan_thread()
  bob = messages[1]
  doubled =
    messages + [Message { ..bob, subject: "Re: [dev] Plan", text: "{bob.text}\nDev mailing list" }]
  expect Discussion.new(doubled).bodies.size == 4
  expect listed(doubled, "fine by me") == ["Bob Okafor: [Fine by me]."]
}

// The rest is a slow model, which looks for the query in each message's text as one string.
fn plainly(text: Str) -> Text {
  unicode.lower(text).replace("’", "'").replace(" 好", "好").replace("好 ", "好")
}

fn joined(source: Body, start: Size, end: Size) -> Text {
  List.filled_by(end - start, at => source.word(start + at)).join(" ")
}

// Returns the words of each match, which are the fewest that have the query.
fn every_match(source: Body, typed: Str) -> List<Span> {
  var found = List<Span>()
  for start in 0..source.words.size {
    for end in start + 1..min(start + 4, source.words.size) + 1 {
      if not plainly(joined(source, start, end)).contains(plainly(typed)) { continue }
      if plainly(joined(source, start + 1, end)).contains(plainly(typed)) { continue }
      if plainly(joined(source, start, end - 1)).contains(plainly(typed)) { continue }
      found.push(Span { start, end })
    }
  }

  found
}

// Returns the post and the sentence of each result.
fn modeled(whole: Discussion, typed: Str, sender: Str?) -> List<(Size, Size)> {
  var bright = List<(Size, Size)>(), dimmed = List<(Size, Size)>()
  for post in whole.thread.reading_order {
    source = whole.bodies[post]
    rows = samples.rows_of(whole, post, :full_text)
    for words in every_match(source, typed) {
      kinds = rows
        .filter(row => row.kind is not :answer | :credit | :warning)
        .filter(row => row.passage().overlaps(Passage { post, words }))
        .map(row => row.kind)
      Span { start, end } = source.whole_sentences(words)
      is_repeat = kinds[0] is not :said | :remark and whole.bodies[..post].any(earlier => {
        " {joined(earlier, 0, earlier.words.size)} ".contains(" {joined(source, start, end)} ")
      })

      is_theirs = sender is not some(name)
        or (whole.sender(post).starts_with(name) and kinds.all(kind => kind is :said | :remark))
      if is_repeat or not is_theirs { continue }

      edit list = if kinds[0] is :aside { dimmed } else { bright }
      list.push_unique((post, source.sentence_at(words.start)))
    }
  }

  bright + dimmed
}

// Returns the post and the words of each result that's in a message's text.
fn found_in_text(whole: Discussion, typed: Str) -> List<Passage> {
  find_all(whole, Query.parse(typed) else panic("it has words")).filter_map(result => {
    :text(words) = result.place else return none
    Passage { post: result.post, words }
  })
}

test "the results are those of the slow model" (steps: List<Step>, pick: Pick, has_sender: Bool) {
  messages = drafts.thread_of(steps)
  (whole, typed) = (Discussion.new(messages), drafts.query_for(messages, pick))
  name = messages[Int(pick.message) % messages.size].sender
  found = found_in_text(whole, if has_sender { "from:{name} {typed}" } else { typed })
  expect found.map(each => (each.post, whole.bodies[each.post].sentence_at(each.words.start)))
    == modeled(whole, typed, if has_sender { name } else { none })
}

test "whatever any message has is found" (steps: List<Step>, pick: Pick) {
  messages = drafts.thread_of(steps)
  (whole, typed) = (Discussion.new(messages), drafts.query_for(messages, pick))
  found = found_in_text(whole, typed)
  for source in whole.bodies {
    for words in every_match(source, typed) {
      expect found.any(each => {
        there = whole.bodies[each.post]
        Span { start, end } = there.sentences[there.sentence_at(each.words.start)]
        joined(there, start, min(end + 3, there.words.size))
          .contains(joined(source, words.start, words.end))
      })
    }
  }
}
