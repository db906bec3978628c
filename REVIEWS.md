# Reviews

## 2027-01-07, of 70747bf
I ran the built program in a terminal. I tried sign-offs beside quotations, copies, greetings and searches, the headers and "wrote:" lines of several mail programs, HTML, MIME, character sets and odd dates, and files that were linked, piped, cut short or given twice. About 2,500 random threads with odd characters, keys and resizes gave no panic. Chains of 400 office messages (up to 77 MB), 20,000 messages and 20,000 answers in one message each opened in under 2 seconds.

Below, CARD is the three lines "Ann Lee", "Platform team, Example Corp" and "+1 555 0100". NOTICE is "This email is confidential. If you received it in error, please delete it." HEADER is "-----Original Message-----" with From, Sent and Subject lines. Each item is a paragraph, and each message replies to the one before.

### Bugs, worst first
1. **A copy below some common headers is credited to the copier.** Ann writes "Globex is cheaper than Acme." Carla quotes that with `>` and answers "Not so." Between them, Bob writes:

       I disagree.

       From: dev-bounces@example.com [mailto:dev-bounces@example.com]
       On Behalf Of Ann Lee
       Sent: Monday, January 4, 2027 9:00 AM
       Subject: Vendor

       Globex is cheaper than Acme.

   - Right: the sentence is Ann's, Bob's copy is folded, and Carla's answer marks Ann. NOTES.md's rules 4, 7 and 9 say so, and README.md gave no limit that excuses it.
   - Seen: it's shown as Bob's own. Carla's fold says "▸ Bob Okafor: Globex is cheaper than Acme.", her answer marks Bob and not Ann, and `from:bob cheaper` lists it with no "(quoting)".
   - The copy is also shown and found as Bob's below "On Monday, January 4, 2027, 09:00:00 AM UTC, Ann Lee <ann@example.com> wrote:" with no `>`, below "Begin forwarded message:" with From, Subject and Date lines, and below "-----Oorspronkelijk bericht-----" with Van and Verzonden lines. If Bob sends the same copy again, Ann's words are folded into "▸ Bob Okafor: (sign-off)".

2. **A sign-off below a copy is folded under another sender's name, and leads to him.** Ann writes "We need to choose a vendor by Friday.", CARD, NOTICE. Bob writes "Can we ask Globex for a discount?", NOTICE. Ann writes HEADER, a copy of just his question, "I will call them today.", CARD, NOTICE.
   - Right: CARD and NOTICE are one row, "▸ Ann Lee: (sign-off)", that leads to her first message. They're at the very end, and she closed with them before. Rule 12 and the ticket's case 5 say that it never leads to Bob.
   - Seen: CARD is unfolded, and is listed as part of her answer. NOTICE is "▸ Bob Okafor: This email is confidential…", and Enter goes to Bob's message.
   - If Bob has the card "Bob Okafor", "Platform team, Example Corp", "+1 555 0142" above his NOTICE, her own CARD also gets "≠ Bob Okafor is quoted without “Bob Okafor” “0142” and with “Ann Lee” “0100”".

3. **HTML changes numbers without warning.** A message with only HTML has `<ol><li>Sign with Acme for three years.</li><li>Sign with Globex for one year.</li></ol><p>It costs $500<sup>1</sup> for 10<sup>6</sup> rows.</p>`. Bob quotes "> 2. Sign with Globex for one year." and answers "Number 2."
   - Right: the price still reads as 500 and the rows as ten to the sixth, and the items are 1 and 2. Bob's quotation is faithful. README.md only says that link targets and styles are dropped.
   - Seen: "It costs $5001 for 106 rows.", even in the full text. Both items start with "-", so nothing says which is number 2, and Bob gets "≠ Ann Lee is quoted without “-” and with “2.”".

4. **A greeting is listed as the answer when the real one is folded as a sign-off.** Bob asks "May I buy a laptop?" Ann writes "Hi Bob,", that question with `>`, "Approved.", CARD. Carla asks "May I sign the Globex contract?" Ann writes "Hi Carla,", that question with `>`, "Approved.", CARD.
   - Right: Carla's question leads to "Approved.", or, by README.md's limit, has no mark. NOTES.md says that a greeting isn't a reply on top.
   - Seen: her question is marked, with the answer "┗→ Ann Lee: Hi Carla,".

5. **Some wrapped "wrote:" lines count as the sender's remark.** Bob's reply has "Am Mo., 4. Jan. 2027 um 09:02 Uhr schrieb Ann Lee <" and "ann@example.com>:" on two lines, both sentences of her message with `>`, and his answer.
   - Right: the outline shows his answer, as it does when that's on one line. NOTES.md says that these lines are neither answers nor remarks.
   - Seen: the outline says "Bob Okafor: Am Mo., 4. Jan. 2027 um 09:02 Uhr schrieb Ann Lee < …", and his answer marks nothing. When he replies on top, his repeated card above such a line isn't folded. An English one that's wrapped just before "> wrote:" takes his answer's place in the outline too.

### For the owner to decide
These follow the rules as they're written, but could hurt.
- **A repeated reply is hidden as a sign-off** (the open question in NOTES.md). In bug 4, the second "Approved." is folded, and neither `approved` nor `from:ann approved` lists it, so Carla's contract looks unapproved. No card is needed: "はい、承認します。" alone counts as eight words or more. A message that's sent again with a new id is only "(sign-off)", with a blank row in the outline.
- **Two senders of one name count as one.** If "Support <help@acme.com>" and "Support <help@globex.com>" both close with NOTICE, Globex's is folded and leads to Acme's message. The ticket asks both for matching by name and for never leading to another sender.
- **A notice's first use can take the answer's place.** Ann writes "I will call them today.", CARD, Bob's one-sentence question with `>`, and NOTICE. His question leads to "This email is confidential…". Her later replies are marked rightly.
- **A dividing line can keep a sign-off in sight.** A repeated CARD and NOTICE aren't folded the first time that a row of dashes, a short "_____" or "Begin forwarded message:" stands between them and the copy or quotation.
- **A line of text can split an mbox.** An unescaped paragraph "From Monday 4 Jan 2027 09:00 we start." vanishes, and what follows becomes a message from "(unknown sender)". Most programs escape such a line, but a file that's written by hand may not.
- **Older limits in README.md,** which I saw again. A vote of eight words or more in a copy is folded, so the reply looks empty. An answer that's typed into the first copy of a missing message is shown as quoted, and `from:` misses it. One on the same line as copied text marks nothing and isn't in the outline. A price that a style strikes out reads as if it stood: "Pay 500 300".

## 2027-01-07, of c9a1d3b
This looks where the review above didn't. The code hasn't changed since, so its bugs still stand. I ran the built program in a terminal. I tried the same words said twice, trimmed and altered quotations, greetings, lists and code, HTML tables, nested MIME parts, invisible and control characters, Apple Mail's quotations, nine kinds of mbox separator, odd From lines, the help in a small window, and Ctrl-Z. Nothing panicked. Single messages of up to 4 MB, 20,000 replies to one sentence, 300 Chinese copies of copies and 150 badly wrapped replies (42 MB) each opened in under a second.

Each item is a paragraph, and each message replies to the one before.

### Bugs, worst first
1. **A quotation is credited to the wrong person if its words are also inside an older one.** Ann writes "Do not assume that I approve the Globex contract." Bob quotes that with `>` and answers "I approve the Globex contract." Carla replies to Bob with "> I approve the Globex contract." and "Then I will sign."
   - Right: her fold names Bob and leads to him, and her answer marks his sentence. She quotes the whole of what he typed, and NOTES.md traces a quotation "to the person who typed it there". That's what happens if Bob doesn't quote Ann.
   - Seen: "▸ Ann Lee: …I approve the Globex contract.", and Enter goes to Ann. "Then I will sign." is listed under Ann's refusal, and Bob's approval has no mark.
   - It happens within one message too. If Ann writes "Nobody should assume that I approve the Globex contract." and, further down, "I approve the Globex contract.", an answer to the second marks the first.

2. **A table in HTML loses its columns, so opposite votes read the same.** A message with only HTML has `<table><tr><th>Name</th><th>For</th><th>Against</th></tr><tr><td>Bob</td><td>X</td><td></td></tr><tr><td>Carla</td><td></td><td>X</td></tr></table>`.
   - Right: I can tell that Bob is for and Carla is against. README.md only says that link targets and styles are dropped.
   - Seen: "Name For Against", "Bob X" and "Carla X", even in the full text, with no warning.

3. **A list's footer makes a message's whole text vanish.** The message is multipart/mixed. Its first part is multipart/alternative, with an empty text/plain and the text/html `<p>Do not sign the contract.</p>`. Its second is a text/plain footer: a row of underscores, "dev mailing list" and "dev@example.com".
   - Right: "Do not sign the contract." and then the footer, by NOTES.md's rules 5 and 8. The sentence is shown if there's no footer, or no empty part.
   - Seen: only the footer, with no note of an attachment or of damage. A search for "sign" says "Nothing matches".

4. **A cut in the middle of a sentence has no … if the fold has several paragraphs.** Ann writes "We have talked to Globex." and "We will pay the full price if they ship by Friday." Bob quotes both with `>`, but stops at "full price", and answers "Good."
   - Right: the fold shows that it cuts into a sentence. NOTES.md says that a trimmed quotation is "folded, with … where it cuts into a sentence", and it is if he only quotes the second paragraph.
   - Seen: "▸ Ann Lee: We have talked to Globex.   2 lines", just as for a faithful quotation. Nothing hints that he dropped the condition, and the whole sentence is marked with "Good."
   - If he goes on to quote her next sentence as another paragraph, the cut is hidden between two folds, which README.md lists as tested.

5. **Ordinary greetings are taken for the reply.** Ann asks "May I sign the Globex contract?" Bob writes "Hi Ann and Carla,", "No, not yet." and her question with `>`.
   - Right: the outline and her question's mark show "No, not yet." NOTES.md says that a greeting isn't a reply on top, and that the outline shows what follows it.
   - Seen: both say "Bob Okafor: Hi Ann and Carla,". So it goes with "Good morning!" too.
   - If she wrote two sentences, and he greets her, quotes both and answers below, his answer marks nothing and isn't in the outline. I saw that with those two greetings, and with "Dear Ann, dear all,", "Sehr geehrte Frau Lee," and "李さん". With "Hi Ann," it's right.

6. **`≠` names the wrong words.** Ann writes "We cannot in good conscience accept the Globex offer." Bob quotes "> We accept the Globex offer."
   - Right: she's quoted without "cannot in good conscience", and nothing is added.
   - Seen: "≠ Ann Lee is quoted without “conscience” and with “We”". It leaves out the "cannot" that reverses her meaning, and says that her own "We" was added.

7. **The conversation runs code, lists and tables together.** Ann writes these two paragraphs:

       cp /var/lib/queue/jobs.db /backup/jobs.db  # keep a copy
       rm /var/lib/queue/jobs.db

       a) Sign with Acme for three years at the current price
       b) Sign with Globex

   - Right: four lines. NOTES.md says that the conversation "reflows prose, but not lists, code or tables".
   - Seen: two lines. One ends "# keep a copy rm /var/lib/queue/jobs.db", so the `rm` reads as part of a comment, and the other has "current price b) Sign with Globex". Items such as "(3)", logs, CSV and the rows of an HTML table are joined too, below any line of 50 bytes or more. Only the full text keeps them apart.

8. **A search misses a word that has an invisible character in it.** A message with only HTML has `<p>Sign the con&shy;tract with Glo&#8203;bex.</p>`.
   - Right: "contract" and "globex" each find it, by NOTES.md's rule 8. The sender's program showed just those words.
   - Seen: "Nothing matches" for both, though "Globex" is on the screen. A quotation that drops the zero-width space is labeled as without “Globex” and with “Globex”.

### For the owner to decide
These follow the rules as they're written, but could hurt.
- **An answer can be moved to another question with no `≠`.** Bob answers "Yes." to "Can we delete the logs?" and "No." to "Can we delete the backups?" Carla quotes ">> Can we delete the backups?" and then "> Yes." Each is word for word, so she gets two folds, which read as if Bob had agreed.
- **An altered quotation of anyone but the parent gets no `≠`.** Ann writes "We do not need any downtime for it.", and Bob replies without quoting. Carla replies to Bob with "Ann wrote:" and that sentence without its "not". It's taken for a missing message's, so her answer marks the altered words, and Ann's have no mark.
- **A banner takes every message's place in the outline.** If a gateway puts "CAUTION: This email originated from outside…" on top of each message, each row says only that. It's listed as the answer in place of a reply on top, and an answer below a whole quotation marks nothing. "-----BEGIN PGP SIGNED MESSAGE-----" fills the outline too.
- **A sender's own words can stop counting as theirs.** In each of these, `from:` says "Nothing matches":
  - Below the lines "From: London" and "Date: 5 January", the rest of the message is a copy of a missing one.
  - Below a line "--" in some SQL, the rest is a signature, and an answer to a question there marks nothing.
  - Text that's indented with `blockquote` in HTML-only mail is a quotation, and the sender's line above it is listed as its answer.
- **A closing is listed as an answer.** Bob answers Ann's first question, leaves her other two quoted, and ends with "Regards," and "Bob". Those two are marked as answered by "Regards, Bob".
