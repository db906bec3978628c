// Makes messages for tests, and reads back what the page shows of them.
import ./discussion { Discussion }
import ./document { Layout }
import ./findings
import ./mail { Message }
import ./outline
import ./page { Row, Zoom }
import ./search { Query }

// The sender's name is also the message's id. Without dates, messages count as written in order.
pub fn opening(sender: Str, text: Str) -> Message {
  Message { id: sender, sender, subject: "Plans", text }
}

pub fn reply(sender: Str, parent: Str, text: Str) -> Message {
  Message { id: sender, references: [parent], sender, subject: "Re: Plans", text }
}

pub const move = "We should move the queue to Postgres next month."
pub const downtime = "We do not need any downtime for it."
pub const question = "Who will tell the customers about the change?"
pub const plan = "{move} {downtime}\n\n{question}"

pub const header = "-----Original Message-----\nFrom: Ann\nSent: Monday\nSubject: Plans"

pub fn quoted(text: Str) -> Text { text.lines().map(line => "> {line}").join("\n") }

pub fn copied(text: Str) -> Text { "\n\n{header}\n\n{text}" }

// Returns a sentence of this many words, none of which is in a sentence of another name.
pub fn numbered(name: Str, length: Size, stop: Str = ".") -> Text {
  "{List.filled_by(length, at => "{name}w{at}").join(" ")}{stop}"
}

pub fn typed_by(post: Int) -> Text { "This is from P{post}, truly." }

// Returns four messages about the plan: Ann's, Bob's with a copy of it, Carla's with an altered
// quotation, and Dan's answer to Carla.
pub fn plan_thread() -> List<Message> {
  ann = plan.replace("queue ", "queue\n")
  altered = ann.lines()[..2].join("\n").replace("not need any", "need")
  asked = "How much downtime can support accept?"
  [
    Message { ..dated("Ann Lee", [], 0, ann), subject: "Plan", notes: ["Attachment: plan.pdf"] },
    dated("Bob Okafor", ["Ann Lee"], 1, "Fine by me.{copied(ann).replace("Plans", "Plan")}"),
    dated("Carla Ruiz", ["Ann Lee"], 2, "{quoted(altered)}\n\n{asked}\n\n> {question}\n\nI will."),
    dated("Dan Wu", ["Ann Lee", "Carla Ruiz"], 3, "> {asked}\n\nTen minutes of downtime at most."),
  ]
}

fn dated(sender: Str, references: [Text], hour: Int, text: Str) -> Message {
  date = Moment.epoch() + 1h * hour
  Message { id: sender, references, sender, date, subject: "Re: Plan", text }
}

pub const card = "Ann Lee\nPlatform team, Example Corp\n+1 555 0100"
pub const notice = "This email is confidential. If you received it in error, please delete it."
pub const signed = "\n\n{card}\n\n{notice}"
pub const discount = "Can we ask Globex for a discount?"

// Returns messages with these senders and texts, each a reply to the one before.
pub fn in_turn(said: [(Text, Text)]) -> List<Message> {
  List.filled_by(said.size, at => Message {
    id: "{at}",
    references: if at == 0 { [] } else { ["{at - 1}"] },
    sender: said[at].0,
    text: said[at].1,
  })
}

// Returns Ann's message about a vendor, Bob's question and her reply. Hers end in these ways.
pub fn vendor_thread(
  first: Str = signed,
  second: Str = "{signed}{copied(discount)}",
) -> List<Message> {
  in_turn([
    ("Ann Lee", "We need to choose a vendor by Friday.{first}"),
    ("Bob Okafor", discount),
    ("Ann Lee", "I will call them today.{second}"),
  ])
}

pub fn rows_of(whole: Discussion, post: Size, zoom: Zoom = :conversation) -> List<Row> {
  document.rows(whole, post, Layout { zoom, columns: 100 })
}

// Returns a post's rows, apart from its heading, notices, blank rows and the lines of a header.
pub fn shown(whole: Discussion, post: Size) -> List<Text> {
  rows_of(whole, post)
    .filter(row => row.kind is not :heading | :notice | :blank and not header.lines().has(row.text))
    .map(row => wording_of(row))
}

pub fn wording_of(row: Row) -> Text {
  "{row.lead}{row.name}{if row.name.is_empty() { "" } else { " " }}{row.text}"
}

// Returns the words that the page shows as the sender's own.
pub fn own_words(whole: Discussion, post: Size) -> Text {
  rows_of(whole, post).filter(row => row.kind is :said | :remark).map(row => row.text).join(" ")
}

// Lists each sentence with each answer that it leads to, and the senders of both their posts.
pub fn marks(whole: Discussion) -> List<Text> {
  var found = List<Text>()
  for post, source in whole.bodies {
    for sentence, words in source.sentences {
      for answer in whole.answers_to(post, sentence) {
        remark = "{whole.sender(post)}: {source.text_of(words)}"
        found.push("{remark} → {whole.sender(answer.post)}: {whole.preview(answer, 200)}")
      }
    }
  }

  found
}

// Returns the post that each of a post's paragraphs leads to, if it's folded.
pub fn folded_from(whole: Discussion, post: Size) -> List<Size?> {
  whole.findings[post].map(each => if findings.is_folded(each) {
    each?.citation.origin.post
  } else {
    none
  })
}

// Returns what a post's row in the outline says after its sender's name.
pub fn outlined(whole: Discussion, post: Size) -> Text { outline.wording(whole, post, 200) }

// Returns the post of each result of a search.
pub fn posts_found(whole: Discussion, typed: Str) -> List<Size> {
  search.find_all(whole, Query.parse(typed) else panic("it has words")).map(result => result.post)
}
