# Notes

## Rules that must always hold
These hold within the limits that README.md gives. It also lists the known faults that break some of them.
1. Every message appears exactly once, even when its parent is missing.
2. No word is lost: whatever isn't on the page is in a fold that I can open. That goes for every copy of a message that came twice, apart from a subject's tag, and for each part of a message, whatever another part holds. *Known fault: HTML loses a list's numbers, raised digits and a table's empty cells.*
3. Only text that matches an earlier message word for word is folded. So an altered quotation stays visible, and so does the paragraph of a sign-off that's changed by even one word.
4. An answer typed between quoted or copied lines is never hidden, and the sentence above it leads to it, even when that sentence's message is missing.
5. The first paragraph of a reply is never hidden as a sign-off, however often its sender has said it before.
6. A quotation is recognized however it was rewrapped, and leads to the message that first said it.
7. Words that a sender only quoted or copied are never shown as theirs, on the page or in a search's results.
8. A folded sign-off never leads to another sender. *Known fault: one below a trimmed copy can.*
9. A remark leads to its answers, and I can always get back to where I jumped or searched from.
10. A search never misses. If any message has the phrase, folded or not and however it's wrapped, a result leads to those words. *Known fault: it misses a word with a soft hyphen or a zero-width space in it.*

## Other rules
### Messages
- A file that isn't mail, or a link that leads out of its folder, stops the program with exit code 1. In a folder, hidden files and subfolders are passed over, apart from a Maildir's cur and new.
- A part's HTML is only read if its plain version has nothing to see. The text of `s`, `strike` and `del` is shown as "[struck: …]", line by line. Attachments are only named.
- A message came twice if the two have the same id, references, sender, date and attachments' names, and their subjects and texts are as close as README.md says. The "[tag]" starts the subject, or follows one or more "Re:" in any case. The longer text is shown, or the first in the input if they're equal. Different messages that share an id all appear.
- A message whose parent is missing goes under its nearest ancestor that's there, or else at the top level. Subjects play no part. References that go round in a circle are cut, and the message at the cut counts as having lost its parent.
- "Earlier" goes by date, except that a message always comes before its replies. One with no date stays after the one before it in the input. Times are shown in UTC, and a date with no zone is taken to be in UTC.

### Words and lines
- Case and punctuation are part of a word. Spaces, line breaks and the `>` marks at the start of a line aren't. A no-break space is a space, and a byte order mark is dropped. Each Chinese or Japanese character is a word.
- `>` is the only quote mark. One that rewrapping has moved into a line is an added word, and one that closes the address in a wrapped "wrote:" line is a word of that line. Only in format=flowed mail is a line that starts with spaces and then `>` the sender's own, and it's shown indented.
- A blank line, a change of depth and a "[snip]" each end a paragraph. So do the start and the end of an answer that's typed into a copy, there and where it's quoted later on lines of its own.
- A signature starts at "--", or at a row of underscores with an address or a link right below it. It lasts until a quotation, a header or a postscript, which is a paragraph that starts with the word "PS" or "P.S.", with or without a colon. A signature that's only copied ends where the copy does.
- A greeting is a paragraph of one line. It's "Hi", "Hello", "Hey", "Dear" or "Good morning" (afternoon, evening) and any names, or else three words at most that end in a comma, where the names at the end count as one. A name is any word with a capital, or one such as "all" or "and". An everyday word such as "I", "not" or "Yes," makes the line a reply.
- A "wrote:" line ends in a colon, has no second sentence and no such everyday word, and may be wrapped onto three lines. It gives an address and a time of day, or else has a verb such as "wrote", "schrieb" or "a écrit". The verb needs a digit, an address or the form "On … wrote:", unless there are only three other words, where capitalized words in a row count as one. If its last line would do by itself, the one above only belongs to it if that has the date, or if the break is at the address or right before the verb.
- Neither of those is a reply: the outline shows what follows it, and the answer below it marks what it would without it. A "wrote:" line with no quotation or copy right below it isn't dimmed.

### Quotations
- A paragraph is folded whole or not at all. One of under four words is only folded if it's whole sentences of the parent, or goes on from the quotation before it.
- Words cut from a quotation's start or end still leave a repeat, which is folded with … where it cuts into a sentence (see README.md's known faults). Words cut from its middle are an alteration.
- A quotation is traced back through the replies that quoted it, to the person who typed it there, and not to a stranger to that branch who typed it sooner. Words of a missing parent are credited to any earlier message that has them too.
- If the parent, or its stand-in, has a quotation's words more than once, these choose the place, in order. It goes on from the quotation before it. The next quotation finishes its sentence, or the line right below goes on with it. For a single `>`, the parent's sender typed it. It's whole sentences. A tie goes to the next place after the last fold, or else to the first.
- That choice is also made for a few words that stay visible, but an altered quotation is compared with the first of several like places. Right below a fold, a quotation that doesn't go on from it keeps to places that start a sentence, if there are any, so that no cut is hidden. In a copy that adds no marks, a line with `>` is the parent's own quotation.
- A quotation that stays visible is linked to the parent if more than half of its words are there, in order. It leads on to who the parent was quoting, unless it takes in some of the parent's own words.
- A line without marks is a wrapped piece of a quotation if it's directly under a quoted line that stops in the middle of a sentence, and is exactly the next words of the original. So is a further such line below it. It stays visible, but isn't an answer. A piece that was altered too counts as the sender's, and so does one in the first quotation of a missing message.

### Copies
- A header lasts until a blank line. It's a known title, or fields that give a sender and a date, in any order and however they're wrapped, with any "Begin forwarded message:" above them. In any language, it's a title between dashes with fields right below it, of which one has a year and a time such as 9:00, and one a name or an address.
- A "wrote:" line with no `>` below it is a header only if the next paragraph is then folded. That one can't be altered, kept as a vote, or from the middle of its message.
- A paragraph is only folded where the copy had got to, which is the end of the last fold or of a piece that was wrapped off it. After a header, it may also start the parent, or a stand-in. One of under eight words has to start exactly there, and end where a line of the original does. A longer one may skip two words for each that's been left visible since the last fold, if the skipped text doesn't come later. It may also start a stand-in or, after a header, any earlier message. One that's exact but can't be folded is linked to its original.
- The last paragraph before text that was left out may be a vote, so it stays visible if its last line has under eight words. It's shown as a quotation, and marks nothing. Text that's only altered, or comes after an answer, isn't left out.
- A paragraph is an altered copy, even of a signature or an older header, if it stands where text is missing, and more than half of the words of one are in the other, in order. Under four words only count if they're most of the paragraph, and are the very next text or a whole paragraph of the original. If nothing below the header is folded, the copy is only compared with the parent, or its stand-in.
- Whole lines between the sentences of a copy are answers, with or without blank lines around them, if their paragraph is otherwise word for word. A line that replaces part of the paragraph, where the copy goes on afterward, alters it instead.

### Missing messages
- If none of the text without `>` between a header and the next is traced to a message here, it's a copy of a missing one, and stays visible. The exception is a copy that starts with `>` and quotes the parent, where the lines without marks are the sender's answers.
- Being traced to anyone but the parent doesn't count for that if it's under eight words, if it's only to a quotation with `>`, which may be an excerpt, or if the two messages have different words above it, as with a shared signature. It does count if the other words interrupt the traced text, or if the copy starts with that and its sender says nothing above it. Where it counts, the other words are the copier's, and so is what a later copy has and the first one lacks.
- Later quotations fold against a stand-in as against any earlier message, and a copy may go on from one excerpt to another. For the replies to a missing message, the earlier reply that has the most of it takes the parent's place, except that a quotation with `>` that differs from it gets no `≠`. A paragraph that quotes more than anyone has yet stays visible, and takes its own marks.
- Any quotation that's traced to no message is a stand-in, even if it's from a manual. It still looks like a quotation, and the quoter's own answers mark it too, unless it's quoted in one paragraph with the quoter's own words.

### Answers
- An answer marks all the sentences that are quoted since the sender's last words, apart from signatures and the older quotations among them, even in a message that's missing. Between two parts of a quotation, it marks the paragraph right above even if that's older.
- "Most of a message" is several sentences and over three quarters of it, or of what its stand-in's message has of it. A reply on top, above all of its quotations, marks what it quotes unless that's most of a message, and is otherwise listed as a reply to the message. Words after the last quotation mark nothing if they follow most of a message, with a reply on top and no answer in between.
- An answer to an altered quotation marks the original, whoever altered it. An answer to part of one marks the sentences that are most like that part, or all of them if none is.

### Sign-offs
- A sign-off is whole paragraphs of the sender's, and not ones that they quoted, at the very end of a message or right above its first quotation or copy. As many are folded as match the close of an earlier message from the same name, in either place, and "--" counts as a word. It leads to the earliest message that closes with them all, even if they were kept in sight there. Each place has a fold of its own. A message that names no sender has none.
- A sender's first paragraph, not counting a greeting, is never part of one. Nor is their first below the last quotation or copy, unless all else that they wrote is a reply on top. Nor is a greeting above one of those, or any "wrote:" line. A signature or a list's footer doesn't count as that first paragraph, but its postscript does.
- A "wrote:" line or a "[snip]" above the first quotation belongs to that, and not to the sign-off, even right below a signature. So does a row of underscores above a header, unless a blank line and a title follow it.
- A sign-off's count of lines leaves out blank ones. Once it's open, and in the full text, it has no label, and each of its rows leads where the folded one does.

### The page
- The conversation reflows prose, but not lists, code or tables (see README.md's known faults). The full text keeps every line break. Text is wrapped at 100 columns, however wide the window is.
- A subject is only shown where it differs from the parent's by more than case, "Re:" and "AW:".
- If a resize or a fold has replaced the row that a jump was made from, going back returns to the first with any of its words. A notice that's been rewrapped gives way to its own first row.

### Searching
- An accent may be written as one character or two. "ß" matches "ss", and Turkish "İ" and "ı" match "i". A run of spaces, line breaks and leading `>` marks is one space, or nothing if there's a Chinese or Japanese character on either side.
- A space at either end of a query stands for the start or the end of a word. So do `>` marks and a space at its start. A query of nothing but spaces is empty, and the last query is the last that was entered, even if it found nothing. Text that's pasted into a query joins it as one line.
- A match that starts in a remark is always listed. Any other is left out if the sentences that it touches are, together, word for word in an earlier message.
- `from:NAME` may be typed in any case, and a word of a name also starts after punctuation, so `from:luc` finds Jean-Luc. All of a match has to be the sender's remarks, and it finds no subjects.
- A result shows the first listed match in its sentence, subject or attachment's name, with no more around it than the sentences that it touches. It says "(quoting)" if any of the match is quoted. In a narrow window, it gives up its time, then its date and then its count of answers.
- A result counts as dimmed if it starts in text that the conversation dims, so a quoted signature is listed as a quotation. The count above the list includes the dimmed results, and `a` goes round those too.
- Esc returns to where the latest search was made, from anywhere that links led from its results. A fold that a result opened stays open.
- `a` keeps the zoom that I've chosen on a result, unless that's the outline. A search from a list opens its results at that list's zoom. Keys for zooming, folds, links and messages do nothing in a list.
