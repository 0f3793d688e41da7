# Notes

## Rules that always hold
1. Nobody joins without an invitation, and nobody sees anything without signing in.
2. Until consent is recorded, only the writer and the pastoral visitors see a request, or can tell that there is one. The same goes if the person says that nothing may be shared.
3. With first-name consent, everyone else gets the first name alone: no surname, story, replies, dates or writer.
4. Once a request has dropped off or been closed, only its writer and the visitors see it, and it isn't shared again until the person has been asked again.
5. How to reach the person is for the writer and the visitors alone, whatever the consent. The visitors' notes are for the visitors alone.
6. News that's waiting or private reaches nobody but the visitors, the request's writer and its author, until a visitor shares that very piece. Others get no text, author or count, and nor does its author once they can't read the story.
7. Sunday's list says only what any member may read, whoever prints it.
8. Only a pastoral visitor records consent, sets or lifts the check, decides on news, or records words for Sunday.
9. While a "nothing" stands, even on a past request, only a visitor can set it aside, delete the request, or change the first name or the surname. A writer who tries to delete or rename it is told to ask a visitor, and none of that edit is saved. A visitor's correction leaves it standing.
10. Nobody's story is shared in words that they weren't asked about. Changing the name or the story takes a request off the board until they're asked again.
11. Words for Sunday reach the chapel only under the full-story consent that they were agreed with. They're gone for good once that's set aside or gives way to a lesser answer.
12. A "yes", a "Share it" and words for Sunday are each stopped once, for a second look, by any change since the visitor opened the page that wasn't made on that page. That holds even if the page has drawn the change, whatever she has done since, and however long ago it was. Notes, prayers and contact details aren't changes.
13. Nothing that shares less is held up. That's a "nothing", a "Keep it private", and for a current full story "First name only" or adding the check. So a "nothing" stands under whatever name the request has by then.
14. A reply that was typed under "This stays private" needs a second look if every member could now read it, however often the readers have changed, and whoever changed them. So does news that was typed under a check that has since been lifted.
15. A reload never lets anything be shared that would have needed a second look without it.
16. A request drops off after four Sundays without news, and never sooner unless it's closed or deleted. News that has been removed doesn't count.
17. Only news restarts the four Sundays, when it's written, even if it's waiting or private. Encouragement, a prayer, consent, a decision on news, words for Sunday, an edit and a visitor's note never do.
18. Only news reopens a closed request, and it's open only while some news shared since its latest closing is still there.
19. Nobody posts or replies in someone else's name, or replies to a story that they may not read.
20. Only its writer or a visitor changes, closes or deletes a request. Only its author or a visitor removes a reply.
21. Only a steward enables a disabled account, whoever disabled it, or withdraws a disabled invitation.
22. The hint about a name never stops anyone posting, and never changes or merges requests. It lists and counts only those that match by the name that they now have, and whose story the reader may read.
23. An email that's held up or given up never costs a later one its own three days of trying.

## Other rules that you'd notice

### People
- A pastoral visitor sees every request, and can do all that its writer can. There may be several. They can invite members, and disable them.
- A visitor may record consent for a request that they wrote, since a small chapel may have only one.
- The visitor decides who answers for a child, or for someone too ill to be asked.
- A steward gives out the roles, and on the board is an ordinary member. Only a steward can change an account's name, though a visitor can correct one by inviting again someone who hasn't yet accepted.
- A visitor can invite a disabled person at another address.
- A sign-in lasts six months, or three without a visit.

### Requests and replies
- Posting has no limit.
- A first name is one word, so that a surname can't slip in with it. Mary Ann is written Mary-Ann. It needs a letter, and can't have a blank filler such as U+3164. One that was saved before that was checked is still shown, and can stay when the rest of its request is changed.
- Any kind of space round a name, a story or the words for Sunday is ignored, including a no-break space and one with no width.
- The reply form says who will read a reply, that a private one is shared if the full story later is, and whether news waits.
- For a closed or dropped request, a visitor can record "Nothing shared", and no other answer. That doesn't change its fortnight on the desk, and later news leaves it standing.
- Deleting a request removes its replies too. Nothing is deleted just by being old.
- "I've prayed" lasts until Sunday is over. Those who can read the story see how many have, and never who.
- On a phone, a request's page has the story, "Who can see this" and the replies, and then a visitor's forms.

### The four Sundays
- The four Sundays are those after the day of the posting or the news, so news on a Sunday doesn't use one up. A request stays through the whole of its fourth Sunday. Days are London's.
- A request is "about to drop off" from the Monday before its fourth Sunday.
- News from its writer or a visitor brings back a past request.
- A request that closes again because its news is removed, by anyone, is on none of the desk's lists, and a "yes" that was set aside doesn't return. The warning before news is removed says that it may close again. A request that was reopened before the app kept track of this stays open.

### The board, the desk and the email
- The board and Sunday's list are the same for everyone. Stories come newest first, and first names in alphabetical order. On a phone, the board has the first names before the stories. Both give the latest-written news that's shared, with the date on which it was written. Sunday's list has no encouragement.
- The desk is the visitors' screen, "Visiting". Its lists include requests that aren't shared, and keep one that has dropped off for a fortnight from the day that it went, even if that was because its news was removed.
- The desk's "News to check" has the current full-story requests with waiting news, oldest request first, with that news and the contact details. The visitor's count has each request once, however many lists it's on.
- Visitors get an email at 8 on each morning that someone is waiting to be asked or has news to check, and on Monday and Friday if a request is about to drop off. It has the numbers of requests, and no names. One that the mail relay can't take is tried for three days, or until there's nothing left to say. If another falls due meanwhile, the two go as one, with the numbers as they then are. Both may come if the server was off when the later one fell due. No email is owed for a day that it was off.

### Checking news first
- With "Full story", the visitor has to choose "News can go straight up" or "Check news first", and neither is ticked beforehand. The choice lasts through rewording, closing and other answers, until the next "Full story". A request that has never had the choice has no check.
- Under the check, all new news waits, even a visitor's.
- A visitor records "Share it" or "Keep it private" for each piece. That goes in the notes, and can be changed. No later "Full story" releases a piece.
- "Keep it private" is accepted for any news that's still there, even without the check or off the board. "Share it" needs a current full story.
- Waiting or private news is marked as such. It brings a request back, and is removed, like any other. Someone who can't see it and tries to remove it is answered as for a reply that never was, though they may notice that the Sundays or the request changed.

### Words for Sunday
- For a current full story, a visitor can record up to 300 characters, agreed with the person. Sunday's list reads them in place of the story. The board keeps the story, and whoever can read that sees the words on its page. "Who can see this" and the visitor's "Full story" choice then say that the agreed words and the latest news are read on Sunday.
- A visitor can change them, or clear them by leaving them blank. Each change goes in the notes. Saving the same words again isn't a change.
- They outlast another "Full story", and a change to the contact details.

### Requests for the same name
- On "Ask for prayer", the hint follows the typing, and suggests sharing news on a request instead. On a request's page it's under the story. With no requests to list, nothing is shown.
- Each entry has the name, who posted it and when, the consent, and its Sundays left or how it ended, and links to the request.
- Current requests come first and then past ones, each with the latest posted first, whatever news they've had. Five are shown, and the rest are counted.
