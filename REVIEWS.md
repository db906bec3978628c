# Reviews

## 2027-01-07, of 70747bf
I ran the built program in a terminal. I tried sign-offs beside quotations, copies, greetings and searches, the headers and "wrote:" lines of several mail programs, HTML, MIME, character sets and odd dates, and files that were linked, piped, cut short or given twice. About 2,500 random threads with odd characters, keys and resizes gave no panic. Chains of 400 office messages (up to 77 MB), 20,000 messages and 20,000 answers in one message each opened in under 2 seconds.

Below, CARD is the three lines "Ann Lee", "Platform team, Example Corp" and "+1 555 0100". NOTICE is "This email is confidential. If you received it in error, please delete it." HEADER is "-----Original Message-----" with From, Sent and Subject lines. Each item is a paragraph, and each message replies to the one before.

### Bugs, worst first
1. **A copy below some common headers is credited to the copier.** Ann writes "Globex is cheaper than Acme." Carla quotes that with `>` and answers "Not so." Between them, Bob writes:

       I disagree.

       From: dev-bounces@example.com [mailto:dev-bounces@example.com]
       On Behalf Of Ann Lee
       Sent: Monday, January 4, 2027 9:00 AM
       Subject: Vendor

       Globex is cheaper than Acme.

   - Right: the sentence is Ann's, Bob's copy is folded, and Carla's answer marks Ann. NOTES.md's rules 4, 7 and 9 say so, and README.md gave no limit that excuses it.
   - Seen: it's shown as Bob's own. Carla's fold says "▸ Bob Okafor: Globex is cheaper than Acme.", her answer marks Bob and not Ann, and `from:bob cheaper` lists it with no "(quoting)".
   - The copy is also shown and found as Bob's below "On Monday, January 4, 2027, 09:00:00 AM UTC, Ann Lee <ann@example.com> wrote:" with no `>`, below "Begin forwarded message:" with From, Subject and Date lines, and below "-----Oorspronkelijk bericht-----" with Van and Verzonden lines. If Bob sends the same copy again, Ann's words are folded into "▸ Bob Okafor: (sign-off)".

2. **A sign-off below a copy is folded under another sender's name, and leads to him.** Ann writes "We need to choose a vendor by Friday.", CARD, NOTICE. Bob writes "Can we ask Globex for a discount?", NOTICE. Ann writes HEADER, a copy of just his question, "I will call them today.", CARD, NOTICE.
   - Right: CARD and NOTICE are one row, "▸ Ann Lee: (sign-off)", that leads to her first message. They're at the very end, and she closed with them before. Rule 12 and the ticket's case 5 say that it never leads to Bob.
   - Seen: CARD is unfolded, and is listed as part of her answer. NOTICE is "▸ Bob Okafor: This email is confidential…", and Enter goes to Bob's message.
   - If Bob has the card "Bob Okafor", "Platform team, Example Corp", "+1 555 0142" above his NOTICE, her own CARD also gets "≠ Bob Okafor is quoted without “Bob Okafor” “0142” and with “Ann Lee” “0100”".

3. **HTML changes numbers without warning.** A message with only HTML has `<ol><li>Sign with Acme for three years.</li><li>Sign with Globex for one year.</li></ol><p>It costs $500<sup>1</sup> for 10<sup>6</sup> rows.</p>`. Bob quotes "> 2. Sign with Globex for one year." and answers "Number 2."
   - Right: the price still reads as 500 and the rows as ten to the sixth, and the items are 1 and 2. Bob's quotation is faithful. README.md only says that link targets and styles are dropped.
   - Seen: "It costs $5001 for 106 rows.", even in the full text. Both items start with "-", so nothing says which is number 2, and Bob gets "≠ Ann Lee is quoted without “-” and with “2.”".

4. **A greeting is listed as the answer when the real one is folded as a sign-off.** Bob asks "May I buy a laptop?" Ann writes "Hi Bob,", that question with `>`, "Approved.", CARD. Carla asks "May I sign the Globex contract?" Ann writes "Hi Carla,", that question with `>`, "Approved.", CARD.
   - Right: Carla's question leads to "Approved.", or, by README.md's limit, has no mark. NOTES.md says that a greeting isn't a reply on top.
   - Seen: her question is marked, with the answer "┗→ Ann Lee: Hi Carla,".

5. **Some wrapped "wrote:" lines count as the sender's remark.** Bob's reply has "Am Mo., 4. Jan. 2027 um 09:02 Uhr schrieb Ann Lee <" and "ann@example.com>:" on two lines, both sentences of her message with `>`, and his answer.
   - Right: the outline shows his answer, as it does when that's on one line. NOTES.md says that these lines are neither answers nor remarks.
   - Seen: the outline says "Bob Okafor: Am Mo., 4. Jan. 2027 um 09:02 Uhr schrieb Ann Lee < …", and his answer marks nothing. When he replies on top, his repeated card above such a line isn't folded. An English one that's wrapped just before "> wrote:" takes his answer's place in the outline too.

### For the owner to decide
These follow the rules as they're written, but could hurt.
- **A repeated reply is hidden as a sign-off** (the open question in NOTES.md). In bug 4, the second "Approved." is folded, and neither `approved` nor `from:ann approved` lists it, so Carla's contract looks unapproved. No card is needed: "はい、承認します。" alone counts as eight words or more. A message that's sent again with a new id is only "(sign-off)", with a blank row in the outline.
- **Two senders of one name count as one.** If "Support <help@acme.com>" and "Support <help@globex.com>" both close with NOTICE, Globex's is folded and leads to Acme's message. The ticket asks both for matching by name and for never leading to another sender.
- **A notice's first use can take the answer's place.** Ann writes "I will call them today.", CARD, Bob's one-sentence question with `>`, and NOTICE. His question leads to "This email is confidential…". Her later replies are marked rightly.
- **A dividing line can keep a sign-off in sight.** A repeated CARD and NOTICE aren't folded the first time that a row of dashes, a short "_____" or "Begin forwarded message:" stands between them and the copy or quotation.
- **A line of text can split an mbox.** An unescaped paragraph "From Monday 4 Jan 2027 09:00 we start." vanishes, and what follows becomes a message from "(unknown sender)". Most programs escape such a line, but a file that's written by hand may not.
- **Older limits in README.md,** which I saw again. A vote of eight words or more in a copy is folded, so the reply looks empty. An answer that's typed into the first copy of a missing message is shown as quoted, and `from:` misses it. One on the same line as copied text marks nothing and isn't in the outline. A price that a style strikes out reads as if it stood: "Pay 500 300".
