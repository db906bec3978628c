import ./mail { Message }
import ./samples { opening, reply }

fn tree(messages: [Message], columns: Size) -> List<Text> {
  rows(Discussion.new(messages), columns).map(row => "{row.lead}{row.name}")
}

test "the outline forks only where a message has several replies" {
  messages = [
    opening("Ann", ""),
    reply("Bob", "Ann", ""),
    reply("Cy", "Ann", ""),
    reply("Di", "Bob", ""),
    reply("Ed", "Di", ""),
    reply("Flo", "Di", ""),
    reply("Gus", "lost", ""),
  ]
  expect tree(messages, 80)
    == ["◆ Ann", "├─• Bob", "│ • Di", "│ ├─• Ed", "│ └─• Flo", "└─• Cy", "◆ Gus"]
  expect rows(Discussion.new(messages), 80)[6].text.starts_with("(parent missing)")
}

test "forks that don't fit are counted" {
  var messages: List<Message> = [opening("0", "")]
  for level in 0..4 {
    messages += [reply("leaf {level}", "{level}", ""), reply("{level + 1}", "{level}", "")]
  }

  expect tree(messages, 16).last() == "+2   └─• 4"
}

test "a row shows what the sender said, and not a greeting or a quotation" {
  whole = Discussion.new([opening("Ann", "Hi all,\n\nBob wrote:\n> Friday?\n\nMonday is\nsafer.")])
  expect rows(whole, 80)[0].text == "Monday is safer."
}
