# Notes

## Rules that must always hold
These hold within the limits that README.md gives. It also lists the known faults that break some of them.
1. Every message appears exactly once, even when its parent is missing.
2. No word is lost: whatever isn't on the page is in a fold that I can open. That goes for every copy of a message that came twice, apart from a subject's tag, and for each part of a message, whatever another part holds. *Known fault: HTML loses a list's numbers, raised digits and a table's empty cells.*
3. Only text that matches an earlier message word for word is folded. So an altered quotation stays visible, and so does the paragraph of a sign-off that's changed by even one word.
4. An answer typed between quoted or copied lines is never hidden, and the sentence above it leads to it, even when that sentence's message is missing.
5. The first paragraph of a reply is never hidden as a sign-off, however often its sender has said it before.
6. A quotation is recognized however it was rewrapped, and leads to the message that first said it.
7. Words that a sender only quoted or copied are never shown as theirs, on the page or in a search's results.
8. A folded sign-off never leads to another sender. *Known fault: one below a trimmed copy can.*
9. A remark leads to its answers, and I can always get back to where I jumped or searched from.
10. A search never misses. If any message has the phrase, folded or not and however it's wrapped, a result leads to those words. *Known fault: it misses a word with a soft hyphen or a zero-width space in it.*

## Other rules
- The reader takes ordinary mail: mbox files, files of one message each, and folders of those.
- Messages are copies, and appear once, if their id, references, sender, date, subject, text and attachments' names are all the same. So are two that only differ by a leading "[tag]" in the subject, by words that are added at the very end of one text, or both. A tag is still leading if it follows one or more "Re:", in any case. The longer text is shown, or the first in the input if they're equal. Different messages that share an id all appear.
- A message whose parent is missing goes under its nearest ancestor that's there, or else at the top level. Subjects play no part. References that go round in a circle are cut, and the message at the cut counts as having lost its parent.
- "Earlier" goes by date, except that a message always comes before its replies. One with no date stays after the one before it in the input. Times are shown in UTC, and a date with no zone is taken to be in UTC.
- Case and punctuation are part of a word. Spaces, line breaks and the `>` marks at the start of a line aren't. A no-break space is a space, and a byte order mark is dropped. Each Chinese or Japanese character is a word.
- `>` is the only quote mark. One that rewrapping has moved into the middle of a line counts as an added word, and stays visible. One that closes the address in a wrapped "wrote:" line is a word of that line. In format=flowed mail, a line that starts with spaces and then `>` is the sender's own, and is shown indented.
- A quotation is traced back through the replies that quoted it, to the person who typed it there. It isn't credited to a stranger to that branch who happened to type it sooner.
- If the parent has a quotation's words more than once, the place is chosen by these, in order. It goes on from the quotation before it. The next quotation finishes its sentence, or the line right below goes on with it. For a single `>`, the parent's sender typed it. It's whole sentences. A tie goes to the next place after the last fold, or else to the first.
- That choice is also made for a few words that stay visible, and in what stands in for a missing parent. Right below a fold, a quotation that doesn't go on from it keeps to places that start a sentence, if there are any, so that no cut is hidden. In a copy that adds no marks, a line with `>` is the parent's own quotation.
- A trimmed quotation isn't an altered one. Words cut from its start or end still leave a word-for-word match, so it's folded, with … where it cuts into a sentence. Words cut from its middle are an alteration.
- A message that's copied below a header, such as "Original Message", without `>`, is a quotation. Only its position tells an answer from the copy there. So a paragraph is folded only if it matches where the copy had got to, or has eight words or more and matches a little further on, and the text in between doesn't come later. An answer that's exactly that text can't be told from it, and is folded too, unless it's kept as a vote.
- A "wrote:" line with no `>` below it is a header only if the next paragraph would then be folded, and not just kept as a vote. Otherwise what follows stays the sender's.
- If none of the text without `>` between a header and the next is traced to a message here, it's a quotation of a missing one, and stays visible. The exception is a copy that starts with `>` and quotes the parent, where the lines without marks are the sender's answers.
- Being traced to anyone but the parent doesn't count for that if it's under eight words, if it's only to a quotation with `>`, which may be an excerpt, or if the two messages have different words above it, as with a shared signature. It does count if the other words interrupt the traced text, or if the copy starts with that and its sender says nothing above it.
- In a copy without `>`, the last paragraph before text that was left out stays visible if its last line has under eight words, since it may be a vote. It's shown as a quotation, and marks nothing. Text that's only altered, or comes after an answer, isn't left out.
- The earliest quotation or copy of a missing message's words stands in for the original, and is only credited as quoting them. Later ones fold against it as against any earlier message, and a copy may go on from one such excerpt to another. For the replies to a missing message, the earlier reply that has the most of it takes the parent's place, except that a quotation with `>` that differs from it gets no ≠.
- A stand-in's sentences get the marks, the quoter's own answers included, and it still looks like a quotation. Any quotation that's traced to no message is one, even if it's from a manual. For the three-quarters rules, what its message quotes of the missing one counts as all of it.
- A quoted paragraph is folded whole or not at all. A blank line, a change of depth and a "[snip]" each end a paragraph. So do the start and the end of an answer that's typed into a copy, there and where it's quoted later on lines of its own.
- A quotation of under four words is only folded if it's whole sentences of the parent, or goes on from the quotation before it.
- A quotation that stays visible is linked to the parent if more than half of its words are there, in order. It leads on to who the parent was quoting, unless it takes in some of the parent's own words.
- A paragraph of a copy that's altered is shown as one with `>` is, even if it's a signature or an older header. One that's exact, but too short to fold there, stays visible and is linked to its original.
- An answer to an altered quotation marks the original, whoever altered it. An answer to part of one marks the sentences that are most like that part, or all of them if none is.
- An answer marks all the sentences that are quoted since the sender's last words, apart from signatures and the older quotations among them. That goes for the older quotations in a message that's missing, too.
- The sender's words between two parts of a quotation are an answer, however much is quoted above them, and they mark the paragraph right above even if that's an older quotation. Words after the last quotation mark nothing if there's a reply on top, no answer in between, and they follow several sentences that are over three quarters of the message.
- A reply on top, which is above all of its message's quotations, marks what it quotes, unless that's several sentences and over three quarters of the message. Then no sentence in particular drew it, and it's listed as a reply to the message.
- A greeting or a "wrote:" line isn't a reply on top, and the outline shows what follows it. A "wrote:" line with no quotation or copy right below it isn't dimmed.
- Signatures, repeated sign-offs, "Ann wrote:" lines and the headers of copies are dimmed, and count neither as answers nor as remarks. A line that says more than who wrote and when, such as "No. Further down you said:", is a remark.
- A signature starts at "--", or at a row of underscores with an address or a link right below it, and lasts until a quotation, a header or a postscript. That's a paragraph that starts with the word "PS" or "P.S.", with or without a colon, and it's a remark. A signature that's only copied ends where the copy does.
- A sign-off is whole paragraphs of the sender's, at the very end of a message or right above its first quotation or copy. It's a repeat, and is folded, if an earlier message from the same name closes with the same paragraphs, in either place. As many are taken as match, and they need eight words in all, of which "--" is one.
- A sender's first paragraph, not counting a greeting, is never part of a sign-off. Nor is their first below the last quotation or copy, unless all else that they wrote is a reply on top. Nor is a greeting above one of those, or any "wrote:" line. A signature, or a list's footer, doesn't count as that first paragraph, but its postscript does. A paragraph that's kept in sight can still be the first use of a later sign-off.
- A message may have a sign-off in both places, and each is a fold of its own. One that's only quoted or copied is nobody's sign-off. A message that names no sender has none.
- A "wrote:" line or a "[snip]" above the first quotation belongs to that, and not to the sign-off, even right below a signature. So does a row of underscores above a header, unless a blank line and a title such as "Original Message" follow it.
- A sign-off's count of lines leaves out blank ones. Once it's open, and in the full text, it has no label, and each of its rows leads where the folded one does.
- Going back returns to the row that the jump was made from. If a resize or a fold has replaced that row, it returns to the first with any of its words. A notice that's been rewrapped gives way to its own first row.
- The conversation reflows prose, but not lists, code or tables. The full text keeps every line break.
- Where a part of a message comes as both plain text and HTML, the HTML is only read if that part's plain text has nothing to see. The text of HTML's `s`, `strike` and `del` is shown as "[struck: …]", line by line. Attachments are only named.
- A file that isn't mail stops the program with exit code 1. In a folder, hidden files and subfolders are passed over, apart from a Maildir's cur and new.
- A query is one literal phrase, which may start or end inside a word. Case is ignored, and curly quotes match straight ones. Accents count, whether they're written as one character or two. "ß" matches "ss", and Turkish "İ" and "ı" match "i".
- In a search, a run of spaces, line breaks and leading `>` marks is one space. It's nothing if there's a Chinese or Japanese character on either side, since a line can be wrapped there.
- A space at either end of a query stands for the start or the end of a word. So do `>` marks and a space at its start. A query of nothing but spaces is empty, and the last query is the last that was entered, even if it found nothing.
- A match that starts in quoted, copied or dimmed text is left out if the sentences that it touches are, together, word for word in an earlier message.
- `from:NAME` may be typed in any case, and a word of a name also starts after punctuation, so `from:luc` finds Jean-Luc. All of a match has to be the sender's own words. It finds no subjects, since a reply's is seldom its sender's.
- A result shows the first listed match in its sentence, subject or attachment's name, with no more around it than the sentences that it touches. It says "(quoting)" if any of the match is quoted.
- A result counts as dimmed if it starts in text that the conversation dims, so a quoted signature is listed as a quotation. The count above the list includes the dimmed results, and `a` goes round those too.
- In a narrow window, a result gives up its time, then its date and then its count of answers, to keep the match in sight.
- Esc returns to where the latest search was made, from its list, from a result or from anywhere that links led from there. A fold that a result opened stays open.
- `a` keeps the zoom that I've chosen on a result, unless that's the outline. A search from a list opens its results at that list's zoom. Keys for zooming, folds, links and messages do nothing in a list.
- Text that's pasted into a query joins it as one line.
