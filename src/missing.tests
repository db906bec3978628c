// Replies to messages that aren't there.
import ./discussion { Discussion }
import ./mail { Message }
import ./samples { copied, marks, opening, own_words, plan, question, quoted, reply, rows_of }

// Bob, Carla and Dan reply to Ann, in that order, and her message is missing.
fn without_ann(texts: [Text]) -> Discussion {
  senders = ["Bob", "Carla", "Dan"]
  Discussion.new(List.filled_by(texts.size, at => reply(senders[at], "Ann", texts[at])))
}

test "a copy of a missing message is a quotation, and its words aren't the copier's" {
  whole = without_ann(["Fine by me.{copied(plan)}", quoted(question)])
  expect own_words(whole, 0) == "Fine by me."
  expect rows_of(whole, 0).filter(row => row.kind is :quoted).map(row => row.text).join("\n\n")
    == plan
  expect rows_of(whole, 1, :full_text).first_where(row => row.kind is :credit)?.text == "quoted:"
}

test "an answer that's typed into that first copy marks nothing" {
  whole = without_ann(["See below.{copied("{plan}\n\nI will.")}"])
  expect own_words(whole, 0) == "See below." and marks(whole) == []
}
