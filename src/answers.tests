import ./discussion { Discussion }
import ./mail { Message }
import ./samples { marks, opening, reply }

fn marked(messages: [Message]) -> List<Text> { marks(Discussion.new(messages)) }

const ann = opening("Ann", "We ship on Friday. The tests are green. Cake is at noon.\n-- \nAnn")

fn marked_by(text: Str) -> List<Text> { marked([ann, reply("Bob", "Ann", text)]) }

test "each answer marks the sentences that are quoted above it" {
  expect marked_by(
    "> We ship on Friday.\nMonday.\n\nPlease.\n> The tests are green. Cake\nHm.\n> is at noon."
  )
    == [
      "Ann: We ship on Friday. → Bob: Monday. Please.",
      "Ann: The tests are green. → Bob: Hm.",
      "Ann: Cake is at noon. → Bob: Hm.",
    ]
}

test "a sentence collects answers from several replies, in order" {
  replies = ["Bob", "Cy"].map(name => reply(name, "Ann", "> Cake is at noon.\n{name} is in."))
  expect marked([ann] + replies)
    == ["Ann: Cake is at noon. → Bob: Bob is in.", "Ann: Cake is at noon. → Cy: Cy is in."]
}

test "an older quotation is only answered if it's quoted by itself" {
  bob = reply("Bob", "Ann", "Ann wrote:\n> We ship on Friday.\nMonday.")
  expect marked([ann, bob, reply("Cy", "Bob", "> > We ship on Friday.\n> Monday.\nYes.")])
    == ["Ann: We ship on Friday. → Bob: Monday.", "Bob: Monday. → Cy: Yes."]
  expect marked([ann, bob, reply("Cy", "Bob", "> Ann wrote:\n> > We ship on Friday.\nYes.")])
    == ["Ann: We ship on Friday. → Bob: Monday.", "Ann: We ship on Friday. → Cy: Yes."]
}

test "a reply on top marks an excerpt, but not a whole message" {
  everything = "> We ship on Friday. The tests are green. Cake is at noon.\n> -- \n> Ann"
  expect marked_by("Yum.\n\n> Cake is at noon.") == ["Ann: Cake is at noon. → Bob: Yum."]
  expect marked_by("Yum.\n\n{everything}").is_empty()
  expect marked_by("Yum.\n\n{everything}\n\nSent from my phone").is_empty()
  expect marked_by("Hi Ann,\n\n{everything}\n\nYum.").size == 3
}

test "a signature neither answers nor is answered" {
  expect marked_by("> We ship on Friday.\n-- \nBob").is_empty()
  expect marked_by("> -- \n> Ann\nHello.").is_empty()
}

test "a postscript below a signature is a remark, and is marked" {
  postscript = "PS {samples.question}"
  bob = """
    From: Bob
    In-Reply-To: <Ann>
    Content-Type: text/plain; format=flowed

    It only matters with
     > 5 workers on one host.
    """
  messages = [opening("Ann", "We run 5 workers on one host.\n-- \nAnn\n\n{postscript}")]
    + mail.parse_file(bob)
    + [reply("Carla", "Ann", "> {postscript}\nI will.")]
  expect marked(messages) == ["Ann: {postscript} → Carla: I will."]
  expect samples.own_words(Discussion.new(messages), 1).ends_with("> 5 workers on one host.")
}
