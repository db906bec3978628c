// Repeated sign-offs, as the screen shows them.
import ./mail { Message }
import ./samples { card, copied, discount, notice, reply, signed, vendor_thread }
import ./screens { Screen }
import ./view { faint }

// Returns the lines of one message after these keys, below its heading and without blank ones.
fn Screen.message_after(edit self, keys: Str, post: Size) -> List<Text> {
  lines = @press(keys)
  var found = List<Text>()
  for at, row in @app.reader.rows {
    if row.post != post or row.kind is :heading | :blank { continue }
    found.push(lines[1 + at - @app.reader.top].trim_prefix("❯").trim_prefix("▏").trim())
  }

  found
}

// Starts at the top of the conversation, on a screen that has room for all of it.
fn Screen.reading(messages: [Message]) -> Screen {
  var screen = Screen.new(messages, columns: 90, rows: 60)
  _ = screen.press("+")
  screen
}

fn lines_of(text: Str) -> List<Text> {
  text.lines().filter(line => not line.is_empty()).map(line => Text(line))
}

const folded_sign_off = "▸ Ann Lee: (sign-off) 4 lines"

// Returns the lines of Ann's reply, with these for her sign-off.
fn anns_reply(sign_off: Str) -> List<Text> {
  lines_of("I will call them today.\n{sign_off}{copied("▸ Bob Okafor: {discount} 1 line")}")
}

test "a repeated sign-off is one row, which opens, closes, and leads to its first use" {
  var screen = Screen.reading(vendor_thread())
  expect screen.message_after("", 0) == lines_of("We need to choose a vendor by Friday.{signed}")
  expect screen.message_after("", 2) == anns_reply(folded_sign_off)
  expect screen.cursor_after("\t\t") == folded_sign_off
  closed = screen.press("")

  expect screen.message_after("o", 2) == anns_reply(signed)
  faint_lines = screen.frame_after("kk")
    .runs()
    .flat_map(runs => runs.filter(run => run.style == faint).map(run => run.text))
  expect lines_of(signed).all(line => faint_lines.count(each => each == line) == 1)
  expect screen.press("jj{each("", "jjj")}o") == closed

  expect screen.cursor_after("\r") == "Ann Lee" and screen.app.reader.row().post == 0
  expect screen.press("h") == closed
}

test "the full text shows a sign-off whole each time" {
  var screen = Screen.reading(vendor_thread())
  expect screen.message_after("+", 0) == lines_of("We need to choose a vendor by Friday.{signed}")
  expect screen.message_after("", 2)[..6] == anns_reply(signed)[..6]
  expect screen.cursor_after("Gkkkkkk") == notice and screen.app.reader.row().kind is :aside
  expect screen.cursor_after("-") == folded_sign_off
}

test "a sign-off at the very end is folded however it's wrapped" {
  var screen = Screen.reading(vendor_thread(second: signed.replace("in error", "in\nerror")))
  expect screen.message_after("", 2) == ["I will call them today.", "▸ Ann Lee: (sign-off) 5 lines"]
}

test "a changed paragraph is shown once, and later sign-offs lead to it" {
  changed = card.replace("0100", "0199")
  messages = vendor_thread(second: "\n\n{changed}\n\n{notice}{copied(discount)}")
  fourth = reply("Ann Lee", "2", "They offered ten percent.\n\n{changed}\n\n{notice}")
  var screen = Screen.reading(messages + [Message { ..fourth, subject: "" }])
  expect screen.message_after("", 2) == anns_reply("{changed}\n▸ Ann Lee: (sign-off) 1 line")
  expect screen.message_after("", 3) == ["They offered ten percent.", folded_sign_off]
  expect screen.cursor_after("G\r") == "Ann Lee" and screen.app.reader.row().post == 2
}

test "a signature is folded, but a few words aren't" {
  (ending, shown) = each(("\n\n-- \n{card}", folded_sign_off), ("\n\nThanks,\nAnn", "Thanks,\nAnn"))
  var screen = Screen.reading(vendor_thread(ending, ending + copied(discount)))
  expect screen.message_after("", 2) == anns_reply(shown)
}

test "someone else's notice is shown whole, and a sign-off doesn't lead to it" {
  var messages = vendor_thread()
  messages[1].text.add("\n\n{notice}")
  var screen = Screen.reading(messages)
  expect screen.message_after("", 1).last() == notice
  _ = screen.press("nn")
  expect screen.cursor_after("\t") == folded_sign_off
  expect screen.cursor_after("\r") == "Ann Lee" and screen.app.reader.row().post == 0
}

test "a sign-off is shown whole if its first use is missing" {
  var screen = Screen.reading(vendor_thread()[1..])
  expect screen.message_after("", 1) == anns_reply(signed)
}

test "a quotation and the sign-off that goes on from it are separate folds" {
  var screen =
    Screen.reading(vendor_thread(second: "\n> We need to choose a vendor by Friday.{signed}"))
  expect screen.message_after("", 2)[1..]
    == ["▸ Ann Lee: We need to choose a vendor by Friday. 1 line", folded_sign_off]
}

test "a result that runs into a sign-off opens it" {
  var screen = Screen.reading(vendor_thread())
  expect screen.matches_after("/today. ann\r\r") == ["today.", "Ann"]
}
