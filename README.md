# longread

Reads a long email thread as one document in the terminal. Quotations that only repeat an earlier message are folded and linked to whoever first said them, and each sentence shows the answers that it drew.

    stet build
    tmp/main demo/queue.mbox

Give it any number of mbox files, files of one message (`.eml`), folders of those, or Maildirs. It only reads them, and refuses a link that leads out of its folder. A message can be written by hand, with `From:`, `Date:`, `Message-ID:` and `In-Reply-To:` lines, a blank line and the text.

It opens on the outline. Press Enter to read:

    ┃ The migration should take about a week.
    ┣→ Bob Okafor: Closer to three, I think. The billing workers talk to Redis d…
    ┗→ Carla Ruiz: Then support has to warn customers at least five days ahead.

    ── Carla Ruiz to Ann Lee ─────────────────────────────────── 2027-01-04 12:02
    Ann Lee writes:
    ≠ Ann Lee is quoted without “not” “any”
    > The migration should take about a week. We do need downtime for it.

`┃` marks a sentence that drew answers, `→` leads to one, `▸` is a folded quotation or sign-off, and `≠` is an altered one.

If a message is missing, the earliest quotation or copy of its words stands in for it. That takes the marks, and later ones are folded and lead to it, under its quoter's name and "(quoting)".

| Keys | |
|-|-|
| `+` `-` | Zoom between the outline, the folded conversation and the full text |
| Enter, `l`, → | Open a message or a result, or jump from a remark to its answer, or from a quotation or a sign-off to its original |
| Backspace, `h`, ← | Go back to where you jumped from |
| `/` | Search |
| Esc | Go back to where you searched from |
| `a` | After a jump to an answer or a result, on to the remark's next answer or the next result |
| `u` | Up to the remark or message that this answers |
| Tab, Shift-Tab | Next or previous link |
| `o` | Open or close a folded quotation or sign-off |
| `n` `p` | Next or previous message |
| `j` `k`, ↓ ↑, Space `b`, `g` `G` | Move by a line, by a screen, or to either end |
| `?` `q` | List the keys, or quit |

## Sign-offs
A name, a title and a legal notice are shown the first time that someone closes a message with them. After that they're one row, with or without "--" above them:

    I will call them today.

    ▸ Ann Lee: (sign-off)                                                 4 lines

`o` opens it, and Enter leads to the earliest message of that sender's that closes with all of it. The full text shows it whole. It's dimmed, and counts as a signature does: it's no part of an answer, takes no marks, and a search only lists its first use.

A sign-off is whole paragraphs at the very end of a message, or right above its first quotation or copy and that one's header or "wrote:" line. It's folded as far up as its paragraphs are word for word those that close an earlier message from the same name, if that makes eight words or more.

The sender's first paragraph, not counting a greeting, is never part of it, so a second "Approved." is shown, marked and found. Nor is their first below the last quotation or copy, unless all else that they wrote is a reply on top. A signature that starts at "--" is folded even if there's nothing else. The limits:
- A changed paragraph is shown, and so is all that's above it. So a notice that ends with a new date or reference each time, or a new postscript, keeps the whole sign-off in sight. A name with no blank line above it is part of the reply's last paragraph.
- Further down, nothing but repetition tells a sign-off from a remark. A second paragraph that's the same as before is folded with the sign-off below it, and marks nothing. So is the only answer below a quotation, if there's a reply on top, even "See below."
- A name is shown again when nothing is written above it.
- Senders are known by their names, exactly as written. "Lee, Ann" isn't "Ann Lee", and two people of one name count as one. A message that names no sender has no sign-off.
- The first use has to be in a message that's here, and not just in a quotation or a copy of it. Below a copy of a missing message, a sign-off is taken for part of that copy.
- Without "--", the first use is still a remark. So it can be marked, be part of an answer and be found with `from:`.

## Searching
Press `/`, type a phrase and press Enter. Esc cancels, and an empty query repeats the last one. Each sentence is listed where it was first said, and not where it's only repeated:

     Search: downtime                                                     3 results
    ❯ Ann Lee: We do not need any downtime for it.       1 answer  2027-01-04 09:00
      Carla Ruiz: (quoting) ≠ We do need downtime for it.          2027-01-04 12:02
      Ann Lee: I said that we do *not* need downtime.              2027-01-04 12:10

- The phrase is literal, and may start or end inside a word. Case, curly quotes and wrapping make no difference, but accents do. Subjects that the conversation shows and attachments' names are searched too.
- Quoted words are only listed if their sentence is in no earlier message, because it was altered or its message is missing. They say "(quoting)". Signatures, repeated sign-offs, "Ann wrote:" lines and the headers of copies come last, and are left out too if an earlier message has their sentence.
- `from:carla downtime` keeps to the own words and attachments of senders with a word in their name that starts with "carla". It leaves out subjects. `from:carla` alone lists their messages.
- Enter opens a result, and `a` goes round the others from there. Going back returns to the list, and then to where you pressed `/`. Esc goes straight there.

## Opening lines
A greeting or a "wrote:" line isn't a reply. The outline shows what follows it, and the answer below it marks what it would without it.
- **A greeting** is a paragraph of one line that only says hello and to whom. That's "Hi", "Hello", "Hey", "Dear" or "Good morning" (afternoon, evening) and any names, or else three words at most that end in a comma, where the names at the end count as one. A name is any word with a capital, or one such as "all" or "and". The limits:
  - "Guten Morgen!", "李さん" and "Hi Ann, Bob and Carla!" count as replies. Other languages, and names with commas between them, need a comma at the end.
  - "Agreed," and "Go with Globex," count as greetings. An everyday word such as "I", "not" or "Yes," makes a line a reply.
- **A "wrote:" line** ends in a colon, has no second sentence and no such everyday word, and may be wrapped onto three lines. It gives an address and a time of day, or else has a verb such as "wrote", "schrieb" or "a écrit". The verb needs a digit, an address or the form "On … wrote:", unless there are only three other words, where capitalized words in a row count as one. The limits:
  - A short lead-in such as "Fully agree, Ann Lee wrote:" counts as one, and a long one with no digit in another language doesn't.
  - If its last line would do by itself, the one above only belongs to it if that has the date, or if the break is at the address or right before the verb. So "On Monday, maybe" with no full stop is taken for the start of "Ann wrote:" right below it.

## Whose words are they?
Without `>`, the text can't always settle that. These are the rules, and where they go wrong.
- **A header** starts a copy, and lasts until a blank line. It's a title such as "-----Original Message-----", or fields that give a sender and a date, in any order and however they're wrapped. "Begin forwarded message:" above those is part of it. Such fields are known in English, German, French and Spanish. In any language, a header is a title between dashes with fields right below it, of which one has a year and a time such as 9:00, and one a name or an address. The limits:
  - Without such a title, a copy in another language counts as the copier's.
  - A sender's own lines can pass for a header, as "From: London" and "Date: 5 January" do in one paragraph, or a meeting's "Host:" and "When:" below a title. What follows is then taken for a copy.
- **A "wrote:" line with no `>` below it** is a header only if the next paragraph is then folded. So the copy counts as the copier's if that paragraph is altered, is from the middle of its message, is a short one that's kept in sight as a vote, or is in no message here.
- **A wrapped piece.** A line without marks is part of a quotation if it's directly under a quoted line that stops in the middle of a sentence, and is exactly the next words of the original. So is a further such line below it. It stays visible, since it might have been typed, but if it was, it isn't listed as an answer. A piece that was altered too counts as the sender's, and so does one in the first quotation of a missing message.
- **An altered copy.** Below "Original Message", a paragraph is an altered quotation if it stands where text is missing from the copy, and more than half of the words of one are in the other, in order. The limits:
  - A copy that's altered more than that, such as a rewritten link on its own, counts as the sender's.
  - An answer that has that much in common with text that was cut or altered right there is shown as a quotation, and marks nothing.
  - Under four words could match by chance. So few only count if they're most of the paragraph, and are the very next text or a whole paragraph of the original.
  - If nothing below the header is folded, the copy is only compared with the reply's parent, or with what stands in for that.
- **Answers in a copy.** Whole lines between the sentences of a copy are answers, with or without blank lines around them, if their paragraph is otherwise word for word. Words on the same line as copied ones, or in the middle of a sentence, alter the paragraph instead, and so does a line that replaces part of it where the copy goes on afterward. Whatever is typed into an altered paragraph stays visible, but marks nothing. An answer that's exactly the next copied text can't be told from it.
- **A vote.** In a copy, the last paragraph before text that was left out stays visible if its last line has under eight words, as when "No" is cut from "Yes / No". It's shown as a quotation and marks nothing, and it's often just a "Thanks,". A vote with a longer last line is folded.
- **A copy of a missing message.** If none of the text without `>` between a header and the next is traced to a message here, it's a quotation of a missing one. The limits:
  - An answer that's typed into that first copy, or below it, can't be told from it. It's shown as part of the quotation, and marks nothing.
  - That goes for the lines between `>` quotations there too, unless the copy starts with `>` and quotes a parent that's here.
  - It's still the first copy if others have only quoted the message with `>`. But then the words that they didn't quote count as the copier's, if they come in the middle of a quoted stretch, or if the copy starts with one and nothing is said above it.
  - What a later copy has and the first one lacks counts as the later sender's. So does a missing message that starts with the same eight words or more as another, or has a paragraph of the reply's parent.
  - A paragraph is folded whole or not at all. So one that quotes more of a missing message than anyone has yet stays visible, and takes its own marks. So does one with `>` that differs from another branch's, and it gets no `≠`.

## Other limits
- If the parent has a quotation's words more than once, the reader prefers the place that the quotations around it fit. Then it prefers what the parent's sender typed, for a single `>`, and then whole sentences. An altered quotation is compared with the first of several like places. Words of a missing parent are credited to any earlier message that has them too.
- The reader knows nothing of rewritten links, or of tags such as "[Bob]". A rewritten link on its own line is listed as an answer, and an answer on the same line as copied text isn't.
- With words both above and below a short quotation, the lower ones are the answer, even if they're "Sent from my phone". Below most of a longer message, the upper ones are the reply, even if they're "Thanks for this." Of a missing message, what its stand-in's message quotes counts as all of it.
- A word that's broken at a hyphen, or a `>` that's moved into a line, is an alteration. Text that's only indented isn't a quotation.
- In an mbox, ">From" is always unescaped, so a quotation that's spelled that way loses its mark. A typed line that starts with `>` is only known as the sender's in format=flowed mail, where a space comes before it.
- HTML's link targets and styles are dropped. The text of `s`, `strike` and `del` is shown as "[struck: …]", but text that a style strikes out reads as if it stood.
- A message that came twice is shown once if the two only differ by a "[tag]" at the start of the subject or after its "Re:", or by words at the very end of one. Any other difference shows both, even a rewrapped line.
- A search takes a word that's broken at a hyphen for two words. It takes a kana with a separate voicing mark, as in some file names, for two characters.
- Only a paragraph that starts with "PS" or "P.S." ends a signature, so one with no blank line above it is still part of the signature.

## Known faults
- HTML loses a list's numbers, raised digits ("$500¹" reads as "$5001") and a table's empty cells.
- A sign-off below a trimmed copy can be folded under the other sender's name.
- A fold of several paragraphs has no … where it cuts a sentence short.
- `≠` can name the wrong words.
- The conversation joins lines of code, lettered lists and tables below a long line.
- A search misses a word with a soft hyphen or a zero-width space in it.
- An In-Reply-To with an address and no id can say that the parent is missing.

## What's proved
The proofs run from the messages that were read in to the rows that the reader holds, after any keys. They say which words a row stands for, but not how it's drawn, and not that the program never panics.

They also take on trust how the text was sorted into quotations, signatures and remarks, beyond what's said here. A *remark* is text that the reader takes for the sender's own, other than a signature, a repeated sign-off, a header or the "wrote:" line above a quotation. So a copy whose header isn't recognized counts as the copier's remark, and a later paragraph of a reply that's folded with a sign-off doesn't count as a remark at all.
- **Messages.** Each is in the thread exactly once, whatever its dates and references, and has exactly one heading at every zoom. A message that came twice is shown once. The one that's left out only differs from it in its subject, or in lacking the end of the text.
- **No word is lost.** In the conversation, each word of a message's text is on a row or in a closed fold. In the full text it's on a row. Turning HTML and other mail into that text is only tested.
- **Only repeats are folded.** A quoted or copied paragraph is only folded if an earlier message has exactly its words, in order and with none in between. A closed fold leads to some of those words.
- **A typed line is never hidden,** other than in a repeated sign-off. That's a line with no `>`, and nothing that could start a header at or above it: a title between dashes, "Begin forwarded message:", fields with a sender and a date, or a "wrote:" line that's been taken for one. Of that last, it's only proved that it leads up to a colon with no `>` below.
- **Sign-offs.** A row that says "(sign-off)" hides whole paragraphs of eight words or more in all, with no quotation or copy among them, and is never between two of those. It leads to an earlier message with the same sender's name. That it leads to just the same words, so that no changed word is hidden, is checked each time that one is found. None of this covers a sign-off that's taken for part of a copy, which can lead to someone else.
- **Replies.** A sender's first remark that isn't a greeting or a "wrote:" line is never in a sign-off. It stays a remark and is shown, and so does a greeting above it. That also holds for their first below the last quotation or copy, if they have a remark between two of those.
- **Below a header,** a paragraph without `>` is only folded as a copy if it's about where the copy had got to. An answer or a sign-off that happens to match there can be hidden too.
  - The copy has got to the end of the last fold, or of a piece that was wrapped off it. After a header, it may also start the parent, or a stand-in for a missing message.
  - A paragraph of under eight words has to start exactly there, and end where a line of the original does.
  - A longer one may skip two words for each word that's been left visible since the last fold. It may also start a stand-in, or, after a header, any earlier message.
- **Repeats are found.** A paragraph with `>` and four words or more is recognized as a repeat if any earlier message has those words, however they're wrapped. Right below another repeat, they also have to start a sentence there.
- **They're traced back.** A repeat of four words or more is only traced to another quotation if no message before that one has the words.
- **Whose words.** A paragraph that's been traced to an earlier message, altered or not, is never shown or listed as the sender's own.
- **Marks.** An answer is made of its sender's remarks, and only marks remarks that its message's quotations lead to. It's either the first remark below that quotation, or on top of them all.
  - A remark that's directly below one quotation, and has another further down, always marks the remarks that the upper one leads to. So does the sender's first reply, if it's directly below the only paragraph that they've quoted so far. A marked sentence's row leads to its first answer.
  - A quotation leads to what it was traced to, if that has any remark. A stand-in leads to itself, and its sentences are marked as remarks are, unless they're quoted in one paragraph with the quoter's own.
- **There and back.** Following a link lands on a row that has some of its target's words, or on the target's heading if no row does.
  - Each jump, and each search that finds something, is remembered until you go back or press Esc. Other keys and resizing leave that alone, except that `a` changes which result a list is on.
  - Going back returns to the same list, or to the same zoom and message, and to the same row if that's still in the document. That assumes that the jump wasn't made from a blank row. Esc returns in that way to where the latest search was made.
- **A search misses nothing in the messages' text.** Wherever the text has the phrase, the list has a sentence in which those very words start, though it may be an earlier message's. A match that starts in a remark is always listed. Any other is only left out if its sentences are word for word in an earlier message. With `from:`, a chosen sender's match is listed if all of it is in their remarks.
- **Whose result.** A result in a message's text has the phrase, and is flagged as quoted just if some of the match is in a quotation or a copy. With `from:`, all of the match is in the sender's remarks.
- **Asking and opening.** No text that's typed into a query quits, lists the keys or moves the cursor, and a search that finds nothing leaves the reader as it was. Enter on a result goes to its message, and leaves none of the match in a closed fold.

## What's only tested
- That each part of a message is read, whatever the others hold. Generated messages mix plain text, HTML, blank versions and pictures.
- Reading mail, choosing parents, ordering messages by date, and finding the words in a line. Also which titles, fields and "wrote:" lines start a header, what's a signature, a greeting or an attribution, which `>` only closes an address, and where paragraphs and sentences end. Generated headers, greetings and "wrote:" lines vary their fields, names and wrapping.
- Which differences of subject and text make two messages copies, which of them is shown, and where.
- Finding what stands in for a missing message, and crediting it only as quoted. Generated threads with any of their messages missing check that just what each sender typed is shown as theirs, and that answers mark the right message.
- Finding repeated sign-offs: that they close both messages, where they start and stop, and that the earliest use is the one that they lead to. Generated threads are compared with a slow model.
- That a vote stays visible. Generated polls check each choice.
- That a copy without `>` or a quotation of under four words is recognized, that any other repeat is drawn folded and `o` opens it, that a cut can't hide between two folds, and that a copy doesn't skip text that's still to come.
- Which place a quotation is from, if the parent has its words more than once. Generated threads are compared with a slow model.
- Who gets the credit if several people typed the same words. Generated chains of replies that alter their quotations or run them together check that it's the one in the same branch.
- Tracing altered quotations, wrapped pieces and answers in a copy, and the labels on them. Also following an answer through someone else's altered quotation to the original. Generated replies that are wrapped, altered and answered anywhere check that only what the sender typed is shown as theirs, and that the right sentences lead to each answer.
- Which of several quoted paragraphs an answer marks, apart from the nearest, and whether any other words above or below all the quotations mark any. Generated replies check the last answer of several, and that an answer to a missing message isn't put on an older one.
- Reading a query, whether one word matches another, which senders `from:` chooses, and searching subjects and attachments. Also that repeats are left out, and the results' order. Searches of generated threads are compared with a slow model.
- The rows of the list and their "(quoting)" and `≠`, which row a result opens on, and the highlight. Generated runs of searches, keys and resizes check the way back to each search.
- The order and the text of the rows, the list of answers below a remark, and everything on the screen. Generated messages check that every character is drawn.
- That the cursor is never on a blank row, and that going back restores the scroll position and finds the same words after a resize. Generated runs of jumps, zooms, folds and resizes are retraced.

Indexes and ranges that aren't proved to be in bounds are checked as the program runs, and it panics if one isn't.

## Size
Four hundred messages that each quote all the earlier ones (200 MB) open in about 3 seconds and take 1.3 GB. Twenty thousand shorter ones (27 MB) open in about 2 seconds. Four hundred copies of copies with every link and header altered (22 MB) open in about 6.

A copy of a log of 20,000 identical lines with its end changed opens in a tenth of a second, and one of 160,000 in under a second. The time still grows faster than the size if a log is quoted as thousands of paragraphs that are each changed, and have no rare word: 2,000 of those among 20,000 take about 2 seconds.

A search of four hundred messages that each quote all the earlier ones (250 MB) takes a few hundredths of a second, since it passes over what's folded. If every copy is altered (34 MB), it takes up to 0.7 seconds. It can take longer if the altered sentences are all different and have no rare word: 75,000 of those, from a vocabulary of 200, take under 2 seconds.
