# Notes

## Open questions
- **What format is "messages as text"?** The reader takes ordinary mail: mbox files, files of one message each, and folders of those.
- **Who "first said" words that two people each typed,** such as "Sounds good to me."? A quotation is traced back through the replies that quoted it, to the person who typed it there. It isn't credited to a stranger to that branch who happened to type it sooner.
- **Which sentences "drew" a reply that sits on top of a whole quoted message?** None in particular, so it's listed as a reply to the message. Otherwise every sentence would carry every name.

## Rules that must always hold
1. Every message appears exactly once, even when its parent is missing.
2. Only text that matches an earlier message word for word is folded, so an altered quotation stays visible.
3. Answers typed between quoted lines are never hidden.
4. A quotation is recognized however it was rewrapped, and leads to the message that first said it.
5. No word is lost: whatever isn't on the page is in a fold that I can open.
6. A remark leads to its answers, and I can always get back to where I was.
