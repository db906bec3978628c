# longread

Reads a long email thread as one document in the terminal. Quotations that only repeat an earlier message are folded and linked to whoever first said them, and each sentence shows the answers that it drew.

    stet build
    tmp/main demo/queue.mbox

Give it any number of mbox files, files of one message (`.eml`), folders of those, or Maildirs. It only reads them. A message can be written by hand, with `From:`, `Date:`, `Message-ID:` and `In-Reply-To:` lines, a blank line and the text.

It opens on the outline. Press Enter to read:

    ┃ The migration should take about a week.
    ┣→ Bob Okafor: Closer to three, I think. The billing workers talk to Redis d…
    ┗→ Carla Ruiz: Then support has to warn customers at least five days ahead.

    ── Carla Ruiz to Ann Lee ─────────────────────────────────── 2027-01-04 12:02
    Ann Lee writes:
    ≠ Ann Lee is quoted without “not” “any”
    > The migration should take about a week. We do need downtime for it.

`┃` marks a sentence that drew answers, `→` leads to one, `▸` is a folded quotation, and `≠` is an altered one.

| Keys | |
|-|-|
| `+` `-` | Zoom between the outline, the folded conversation and the full text |
| Enter, `l`, → | Open a message, or jump from a remark to its answer, or from a quotation to its original |
| Backspace, `h`, ← | Go back to where you jumped from |
| `a` | After a jump to an answer, on to the next answer to the same remark |
| `u` | Up to the remark or message that this answers |
| Tab, Shift-Tab | Next or previous link |
| `o` | Open or close a folded quotation |
| `n` `p` | Next or previous message |
| `j` `k`, ↓ ↑, Space `b`, `g` `G` | Move by a line, by a screen, or to either end |
| `?` `q` | List the keys, or quit |

## Whose words are they?
Without `>`, the text can't always settle that. These are the rules, and where they go wrong.
- **A wrapped piece.** A line without marks is part of a quotation if it's directly under a quoted line that stops in the middle of a sentence, and is exactly the next words of the original. So is a further such line below it. It stays visible, since it might have been typed, but if it was, it isn't listed as an answer. A piece that was altered too counts as the sender's.
- **An altered copy.** Below "Original Message", a paragraph is an altered quotation if it stands where text is missing from the copy, and more than half of the words of one are in the other, in order. The limits:
  - A copy that's altered more than that, such as a rewritten link on its own, counts as the sender's.
  - An answer that has that much in common with text that was cut or altered right there is shown as a quotation, and marks nothing.
  - Under four words could match by chance. So few only count if they're most of the paragraph, and are the very next text or a whole paragraph of the original.
  - If nothing below the header is folded, the copy is only compared with the reply's parent.
- **Answers in a copy.** Whole lines between the sentences of a copy are answers, with or without blank lines around them, if their paragraph is otherwise word for word. Words on the same line as copied ones, or in the middle of a sentence, alter the paragraph instead, and so does a line that replaces part of it where the copy goes on afterward. Whatever is typed into an altered paragraph stays visible, but marks nothing. An answer that's exactly the next copied text can't be told from it.

## What's proved
- Every message that's read in is in the thread exactly once, and in its reading order exactly once, whatever its dates and references. Identical copies count as one message.
- A paragraph is only folded if its words are, in order and byte for byte, a run of words in the message that it's traced to, and that message is earlier in the thread's order of writing.
- A paragraph that has no `>` is never folded, unless it's below an "Original Message" header.
- Each paragraph is either in a fold or among those to be shown, and none that failed to match is in a fold.

## What's only tested
- Reading mail, choosing parents, ordering messages by date, and splitting text into words, quote marks, headers and paragraphs. The proofs rest on those.
- That repeats are found after rewrapping, that they're traced to who *first* said them, and that a cut can't hide between two folds.
- That answers stay visible when they're typed into a copy below an "Original Message" header.
- Whose words are whose. Generated replies that are wrapped, altered and answered anywhere check that only what the sender typed is shown as theirs, and that the right sentences lead to each answer.
- Which sentences drew which answers, the labels on altered quotations, and everything on the screen. Generated discussions check that each message has one heading, that every word is shown or folded, and that every link leads to its target and back.

## Size
Four hundred messages that each quote all the earlier ones (200 MB) open in about 3 seconds and take 1.3 GB. Twenty thousand shorter ones (27 MB) open in about 2 seconds. Four hundred copies of copies with every link and header altered (22 MB) open in about 6.
