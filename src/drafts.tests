// Generates threads in which a few words are said, quoted, copied, rewrapped and altered.
import ./mail { Message }
import ./samples { copied, opening, quoted, reply }

pub table Word | text: Str {
  we           | "We"
  ship         | "ship"
  shipped      | "shipped."
  late         | "late?"
  name         | "Émile’s"
  wide         | "好"
  address      | "https://example.org/a/long/path/ship"
}

type Choice = Size where it < 8

type Style = quoted | copied

// Some lines of an earlier message, which may be broken again or have a word changed.
data Excerpt { message: Choice, first_line: Choice, lines: Choice, width: Choice?, change: Word? }

pub type Step =
  | new_message(parent: Choice, is_missing: Bool)
  | say(Word, List<Word>)
  | take_in(Excerpt, Style)
  | blank_line
  | sign
  | sign_off_as_first_sender

// Returns at least one message.
pub fn thread_of(steps: [Step]) -> List<Message> {
  var made: List<Message> = [opening("P0", "We ship late? Émile’s ship shipped.\n")]
  var missing = List<Text?>()
  for step in steps.first_items(30) {
    added = match step {
      :new_message(parent, is_missing) => {
        if is_missing { missing.push(made[made.size - 1].id) }
        made.push(reply("P{made.size}", "P{parent % made.size}", ""))
        continue
      }
      :say(first, rest) => ([first] + rest).first_items(9).map(word => word.text).join(" ")
      :take_in(excerpt, :quoted) => quoted(text_of(made, excerpt))
      :take_in(excerpt, :copied) => copied(text_of(made, excerpt))
      :blank_line => ""
      :sign => "-- \nWe ship"
      :sign_off_as_first_sender => {
        made[made.size - 1].sender = "P0"
        "\nWe ship late?\n\nÉmile’s ship shipped. We ship"
      }
    }

    made[made.size - 1].text.add("{added}\n")
  }

  made.filter(message => not missing.has(message.id))
}

fn text_of(made: [Message], excerpt: Excerpt) -> Text {
  all = made[excerpt.message % made.size].text.lines()
  var text = all[excerpt.first_line % (all.size + 1)..].first_items(excerpt.lines + 1).join("\n")
  if excerpt.change is some(word) { text = text.replace("late?", word.text) }

  width = excerpt.width else return text
  text.words().list().chunks(width + 1).map(line => line.join(" ")).join("\n")
}

// A stretch of one message's words, to search for.
pub data Pick { message: u8, first: u8, count: Choice, cuts_start: Bool, cuts_end: Bool }

pub fn query_for(messages: [Message], pick: Pick) -> Text {
  words = messages[Int(pick.message) % messages.size].text.words().filter(word => word != ">")
  if words.is_empty() { return "ship" }

  stretch = words[Int(pick.first) % words.size..].first_items(pick.count % 4 + 1).join(" ")
  var chars = stretch.char_list()
  if pick.cuts_start and chars.size > 2 and chars[1] != ' ' { _ = chars.remove(0) }
  if pick.cuts_end and chars.size > 2 and chars[chars.size - 2] != ' ' { _ = chars.pop() }
  chars.map(char => "{char}").join("")
}
