# longread

Reads a long email thread as one document in the terminal. Quotations that only repeat an earlier message are folded and linked to whoever first said them, and each sentence shows the answers that it drew.

    stet build
    tmp/main demo/queue.mbox

Give it any number of mbox files, files of one message (`.eml`), folders of those, or Maildirs. It only reads them, and refuses a link that leads out of its folder. A message can be written by hand, with `From:`, `Date:`, `Message-ID:` and `In-Reply-To:` lines, a blank line and the text.

It opens on the outline. Press Enter to read:

    ┃ The migration should take about a week.
    ┣→ Bob Okafor: Closer to three, I think. The billing workers talk to Redis d…
    ┗→ Carla Ruiz: Then support has to warn customers at least five days ahead.

    ── Carla Ruiz to Ann Lee ─────────────────────────────────── 2027-01-04 12:02
    Ann Lee writes:
    ≠ Ann Lee is quoted without “not” “any”
    > The migration should take about a week. We do need downtime for it.

`┃` marks a sentence that drew answers, `→` leads to one, `▸` is a folded quotation, and `≠` is an altered one.

| Keys | |
|-|-|
| `+` `-` | Zoom between the outline, the folded conversation and the full text |
| Enter, `l`, → | Open a message, or jump from a remark to its answer, or from a quotation to its original |
| Backspace, `h`, ← | Go back to where you jumped from |
| `a` | After a jump to an answer, on to the next answer to the same remark |
| `u` | Up to the remark or message that this answers |
| Tab, Shift-Tab | Next or previous link |
| `o` | Open or close a folded quotation |
| `n` `p` | Next or previous message |
| `j` `k`, ↓ ↑, Space `b`, `g` `G` | Move by a line, by a screen, or to either end |
| `?` `q` | List the keys, or quit |

## Whose words are they?
Without `>`, the text can't always settle that. These are the rules, and where they go wrong.
- **A wrapped piece.** A line without marks is part of a quotation if it's directly under a quoted line that stops in the middle of a sentence, and is exactly the next words of the original. So is a further such line below it. It stays visible, since it might have been typed, but if it was, it isn't listed as an answer. A piece that was altered too counts as the sender's.
- **An altered copy.** Below "Original Message", a paragraph is an altered quotation if it stands where text is missing from the copy, and more than half of the words of one are in the other, in order. The limits:
  - A copy that's altered more than that, such as a rewritten link on its own, counts as the sender's.
  - An answer that has that much in common with text that was cut or altered right there is shown as a quotation, and marks nothing.
  - Under four words could match by chance. So few only count if they're most of the paragraph, and are the very next text or a whole paragraph of the original.
  - If nothing below the header is folded, the copy is only compared with the reply's parent.
  - A copy of a message that's missing counts as the sender's.
- **Answers in a copy.** Whole lines between the sentences of a copy are answers, with or without blank lines around them, if their paragraph is otherwise word for word. Words on the same line as copied ones, or in the middle of a sentence, alter the paragraph instead, and so does a line that replaces part of it where the copy goes on afterward. Whatever is typed into an altered paragraph stays visible, but marks nothing. An answer that's exactly the next copied text can't be told from it.

## What's proved
The proofs run from the messages that were read in to the rows that the reader holds, after any keys. They take the words as they were found, and stop at which words a row stands for. They don't say that the program never panics.
- **Messages.** Each is in the thread exactly once, whatever its dates and references, and has exactly one heading at every zoom. Identical copies count as one message.
- **No word is lost.** Each word is in exactly one line, one paragraph and one sentence, also after paragraphs are split. In the conversation it's on a row or in a closed fold, and in the full text it's on a row.
- **Only repeats are folded.** A paragraph is only folded if its words are, in order and byte for byte, a run of words in a message that's earlier in the order of writing. A closed fold leads to some of those words.
- **A typed line is never hidden** if it has no `>` and there's no header such as "Original Message" at or above it.
- **Below a header,** a paragraph without `>` is only folded where the copy had got to. That's the end of the last fold or of a piece that was wrapped off it, or the start of the parent if there's been a header since. Under eight words have to start exactly there, and end where a line of the original does. Eight or more may skip two words for each that's unfolded since the last fold, and after a header they may start any earlier message. An answer that fits this rule can be hidden.
- **Repeats are found.** A paragraph with `>` and four words or more is recognized as a repeat if any earlier message has those words, however they're wrapped. Right below another repeat, they also have to start a sentence there.
- **They're traced back.** A repeat of four words or more is only traced to another quotation if no message before that one has the words.
- **Whose words.** A paragraph that's been traced to an earlier message, altered or not, is never shown or listed as the sender's own.
- **Marks.** An answer is its sender's own words. It only marks sentences of remarks that its message's quotations were traced to, and it's either the first thing said below that quotation, or on top of them all. A remark that's typed directly below a quoted paragraph, with another further down, always marks the remarks that the upper one was traced to. A marked sentence's row leads to its first answer.
- **There and back.** Following a link lands on a row that has some of its target's words, or on the target's heading if no row does. Each jump is remembered, and no other key or resize disturbs that, apart from going back. Going back returns to the same zoom and message, and to the same row if it's still in the document. That assumes that the jump wasn't made from a blank row.

## What's only tested
- Reading mail, choosing parents, ordering messages by date, and finding the words in a line. Also which titles and fields start a header, what's a signature, a greeting or an attribution, and where paragraphs and sentences end.
- That a copy without `>` or a quotation of under four words is recognized, that a repeat is drawn folded and `o` opens it, that a cut can't hide between two folds, and that a copy doesn't skip text that's still to come.
- Who gets the credit if several people typed the same words. Generated chains of replies that alter their quotations or run them together check that it's the one in the same branch.
- Tracing altered quotations, wrapped pieces and answers in a copy, and the labels on them. Generated replies that are wrapped, altered and answered anywhere check that only what the sender typed is shown as theirs, and that the right sentences lead to each answer.
- Which of several quoted paragraphs an answer marks, apart from the nearest, and whether words above or below all the quotations mark any. Generated replies check the last answer of several, and that an answer to a missing message isn't put on an older one.
- The order and the text of the rows, the list of answers below a remark, and everything on the screen. Generated messages check that every character is drawn.
- That the cursor is never on a blank row, and that going back restores the scroll position and finds the same words after a resize. Generated runs of jumps, zooms, folds and resizes are retraced.

Indexes and ranges that aren't proved to be in bounds are checked as the program runs, and it panics if one isn't.

## Size
Four hundred messages that each quote all the earlier ones (200 MB) open in about 3 seconds and take 1.3 GB. Twenty thousand shorter ones (27 MB) open in about 2 seconds. Four hundred copies of copies with every link and header altered (22 MB) open in about 6.
