# longread

longread shows a long email thread as one document in your terminal. It's for joining a discussion late, when there are hundreds of messages that mostly quote each other. It folds each repeated quotation into one row that leads to whoever first said it, and it lists under each sentence the answers that it drew.

## Read a thread
Build the program, and open the sample thread:

    stet build
    tmp/main demo/queue.mbox

It opens on the *outline*, which has a row for each message. In a window of 80 columns, that starts like this:

    ❯ ◆ Ann Lee: I propose that we move the job queue from Redis…  2027-01-04 09:00
      ├─• Bob Okafor: Can Postgres keep up? We peak at 4,000 job…  2027-01-04 09:40
      │ • Ann Lee: I measured 11,000 a second on the staging box…  2027-01-04 11:15

Press Enter to read the *conversation*. A sentence that drew answers is marked with `┃`, and each `→` below it leads to one of them:

      ┃ The migration should take about a week.
      ┣→ Bob Okafor: Closer to three, I think. The billing workers talk to Redis d…
      ┗→ Carla Ruiz: Then support has to warn customers at least five days ahead.

Press Tab to go to the first answer, and Enter to jump to it. Bob quoted Ann above his answer, and the row with `▸` is that quotation, folded:

      ── Bob Okafor to Ann Lee ─────────────────────────────────── 2027-01-04 09:40
      On 4 Jan 2027, Ann Lee wrote:
      ▸ Ann Lee: I propose that we move the job queue from Redis to Postg…  2 lines

On a fold, `o` opens it and Enter leads to the original. Backspace takes you back from any jump. Press `+` for the *full text*, in which nothing is folded.

To read your own mail, name any number of mbox files, files of one message (`.eml`), folders of those, or Maildirs. The program only reads them, and it refuses a link that leads out of its folder. You can also write a message by hand, with `From:`, `Date:`, `Message-ID:` and `In-Reply-To:` lines, a blank line and the text.

| Keys | What they do |
|-|-|
| `+` or `=`, and `-` | Zoom between the outline, the conversation and the full text |
| Enter, `l`, → | Open a message or a result, or follow a link |
| Backspace, `h`, ← | Go back to where you jumped from |
| Tab, Shift-Tab | Go to the next or the previous link |
| `o` | Open or close a fold |
| `a` | After a jump, go on to the next answer or result |
| `u` | Go up to the sentence or the message that this answers |
| `n`, `p` | Go to the next or the previous message |
| `j` `k`, ↓ ↑ | Move by a line |
| Space `b`, PgDn PgUp | Move by a screen |
| `g` `G`, Home End | Move to either end |
| `/`, Esc | Search, or go back to where you searched from |
| `?`, `q` | List the keys, or quit |

## Search it
Press `/`, type `downtime` and press Enter. Each sentence is listed where it was first said, and not where it's only repeated:

     Search: downtime                                                     3 results
    ❯ Ann Lee: We do not need any downtime for it.       1 answer  2027-01-04 09:00
      Carla Ruiz: (quoting) ≠ We do need downtime for it.          2027-01-04 12:02
      Ann Lee: I said that we do *not* need downtime.              2027-01-04 12:10

Press `j` and Enter to open the second result. Carla changed what she quoted, so it stays visible, and `≠` says how it differs:

      ≠ Ann Lee is quoted without “not” “any”
    ❯ > The migration should take about a week. We do need downtime for it.

From there, `a` goes round the other results, Backspace returns to the list, and Esc returns to where you pressed `/`.

A query is one literal phrase, which may start or end inside a word. Case, curly quotes and wrapping make no difference, but accents do. Attachments' names and the subjects that the conversation shows are searched too. Esc cancels a query, and an empty one repeats the last.

To search only what one person wrote or attached, type `from:carla customers`. That takes in each sender with a word in their name that starts with "carla". By itself, `from:carla` lists their messages.

## What else you'll see
- A **copy** is an earlier message that's included without `>` marks, below a **header** such as "-----Original Message-----" or some From and Sent lines. It's folded as a quotation is, and answers that were typed into it stay visible.
- A **sign-off** is the paragraphs that close a message, such as a name and a legal notice. When the same sender uses eight words or more of it again, it's folded into a row that says "(sign-off)", and leads to its first use.
- A **stand-in** takes the place of a message that's missing from your files. It's the earliest quotation or copy of that message's words. Answers mark it, and later quotations lead to it, under its quoter's name and "(quoting)".
- Signatures, repeated sign-offs, headers and the **"wrote:" line** above a quotation are dimmed. They take no marks, they're no part of an answer, and a search lists them last. The rest of a sender's own words are their **remarks**.

NOTES.md has the exact rules.

## What's proved, and what's only tested
These are proved, from the messages that were read in to the rows that the reader holds after any keys.
- Every message appears exactly once, whatever its dates and references. Outside the outline, each word of its text is on a row or in a closed fold.
- A quotation or a copy is only folded if an earlier message has exactly its words, and the fold leads to some of those. A paragraph without `>` also has to be about where its copy had got to.
- A paragraph with `>` and four words or more is recognized if any earlier message has those words, however they're wrapped. Right below another repeat, they also have to start a sentence there. It's only traced to another quotation if no message before that one has them.
- A line without `>` is never hidden, other than in a repeated sign-off, unless a header could start at or above it. That takes a known title, fields that stand together, or a "wrote:" line that's been taken for a header. A line only loses a `>` if it ends in a colon and closes an address on the line above.
- A folded sign-off has eight words or more, is never between two quotations, and leads to an earlier message from the same name. It never hides the first paragraph of a reply. That it leads to the very same words is checked each time that one is found. None of this covers a sign-off that's taken for part of a copy.
- A paragraph that's been traced to an earlier message is never shown or found as the sender's own.
- An answer only marks remarks or stand-ins that its message's quotations lead to. One between two quotations always marks those of the quotation right above it, and so does a first reply right below a lone quotation.
- A link lands on its target's words, or on its heading if no row has them. Going back returns to the same list, or to the same zoom and message, and to the same row if that's still there. That assumes that you didn't jump from a blank row.
- Wherever a message's text has a phrase, a search lists a sentence in which those very words start. A result in the text has the phrase, and with `from:`, it's all in the sender's remarks. Opening one leaves none of its match folded. No text that's typed into a query is taken for a command.

The rest is only tested, much of it on generated threads, and some against slow models:
- Reading mail and HTML, choosing parents, ordering messages, and telling which came twice.
- Finding words, sentences, signatures, greetings, "wrote:" lines and headers, and whether a word matches a query. The proofs rely on these. They share the reader's lists of titles and fields, and allow a little more than it does: a name with no capital, a year that's apart from its time or in a longer number, and a first field that comes twice.
- Finding copies, stand-ins, sign-offs, short quotations and altered ones, and keeping a vote in sight. Also choosing among places or people with the same words, and which other sentences an answer marks.
- Leaving repeats out of a search, the order and the wording of the rows, the scroll position, and all that's drawn.

It isn't proved that the program never panics. It checks the indexes that aren't proved as it runs, and panics if one is out of bounds.

## Limits
The reader goes by the text alone, which can't always show whose words are whose. The limits that you're likeliest to meet come first.
- A banner that a gateway puts on each message, such as "CAUTION: This email originated from outside…", is taken for the reply. It fills the outline, and is listed in the real answer's place. So is "-----BEGIN PGP SIGNED MESSAGE-----".
- A closing can be listed as an answer. That happens to "Regards, Bob", "Sent from my phone" or the first use of a notice, below a short quotation or below the rest of one that's been answered. Below most of a longer message, the words on top count as the reply, even "Thanks for this."
- A sign-off stays visible from a changed paragraph up, so a notice that ends with a new date keeps it all in sight. So does a row of dashes below it, the first time. Its first use is an ordinary remark unless it starts with "--", and has to be in a message that's here.
- A repeated remark can be folded as a sign-off, if it isn't the reply's first paragraph. That includes a second "Approved." below a quotation, if there's anything on top, even "See below."
- An answer in a copy needs lines of its own, between two sentences. If it shares a line with copied text, or is in an altered paragraph, it stays visible but marks nothing.
- An answer in or below the first copy of a missing message is shown as part of that copy, and `from:` misses it. A sign-off there isn't recognized either.
- "Guten Morgen!", "李さん" and "Hi Ann, Bob and Carla!" count as replies, since such a greeting needs a comma at its end. "Agreed," counts as a greeting, and "Fully agree, Ann Lee wrote:" as a "wrote:" line.
- A copy counts as the copier's own words if its header isn't recognized. Outside English, German, French and Spanish, a header needs a title between dashes. Below a bare "wrote:" line, the copy's first paragraph has to be one that's folded.
- A paragraph of a copy also counts as the copier's if it's mostly changed, as a rewritten link on its own line is. An answer that's much like text that was cut right there is shown as a quotation, and one that's exactly the next copied text is folded.
- Senders are known by their names, exactly as written. "Lee, Ann" isn't "Ann Lee", and two people who are both "Support" count as one, so one's sign-off can lead to the other's.
- An altered quotation of anyone but the parent gets no `≠`. It's taken for a missing message's words, and answers mark it in place of the original. Nor is there a `≠` if exact quotations are rearranged, so that a "Yes." stands below another question.
- A sender's own words can stop counting as theirs. "From: London" and "Date: 5 January" in one paragraph pass for a header, as can a meeting's "Host:" and "When:" below a title. A line "--" in some SQL starts a signature. Text that HTML indents with `blockquote` is a quotation.
- HTML's link targets and styles are dropped, so a price that a style strikes out reads as if it stood.
- If a copy is cut to cast a vote, as when "No" is cut from "Yes / No", the choice is still folded if its last line has eight words or more.
- A word that's broken at a hyphen alters its quotation, and a search takes it for two. A search also takes a kana with a separate voicing mark for two characters. Text that's only indented isn't a quotation.
- A message that came twice is shown twice if the two differ by more than a subject's "[tag]" or some words at the very end, even by a rewrapped line.
- In an mbox, an unescaped line such as "From Monday 4 Jan 2027 09:00 we start." vanishes, and splits its message in two. A quotation that's spelled ">From" loses its mark.
- Four hundred messages that each quote all the earlier ones (200 MB) open in about 3 seconds, and take 1.3 GB. Twenty thousand short ones take about 2 seconds, and four hundred copies of copies that are all altered about 6. A log that's quoted as thousands of changed paragraphs with no rare word gets slower faster than it grows. A search usually takes a few hundredths of a second, but up to 2 among many altered copies.

These are known faults:
- HTML loses a list's numbers, raised digits ("$500¹" reads as "$5001") and a table's empty cells.
- A sign-off below a trimmed copy can be folded under the other sender's name.
- A fold of several paragraphs has no … where it cuts a sentence short.
- `≠` can name the wrong words.
- The conversation joins lines of code, lettered lists and tables below a long line.
- A search misses a word with a soft hyphen or a zero-width space in it.
- An In-Reply-To with an address and no id can say that the parent is missing.
