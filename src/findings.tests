import ./discussion { Discussion }
import ./samples { copied, in_turn }

const poll = "Shall we ship the new queue on Friday?"

test "each way of taking in the parent's words has its own kind" {
  (bob, kinds) = each(
    ("> {poll}\nYes", "repeat -"),
    (copied("{poll}\n\nYes"), "- repeat vote"),
    ("> on Friday?", "excerpt"),
    ("> Shall we ship the new\nqueue on Friday?", "repeat wrapped_piece"),
    ("> Shall we ship the old queue on Friday?", "altered"),
  )
  whole = Discussion.new(in_turn([("Ann", "{poll}\n\nYes\n\nNo"), ("Bob", Text(bob))]))
  expect whole.findings[1].map(each => name_of(each)).join(" ") == kinds
}

fn name_of(finding: Finding?) -> Str {
  found = finding else return "-"
  match found.kind {
    :repeat => "repeat"
    :vote => "vote"
    :excerpt => "excerpt"
    :wrapped_piece => "wrapped_piece"
    :altered(_) => "altered"
  }
}
