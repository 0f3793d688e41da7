# Notes

## Who may see and do what
Nobody joins without an invitation, and nobody sees anything without signing in.

- **A member** posts requests, reads the board and Sunday's list, and replies where the full story is shared.
- **A request's writer** always sees it and its replies. They can change, close or delete it. But while a "nothing" stands, they're told to ask a visitor if they try to delete it or change either name, and none of that edit is saved.
- **A pastoral visitor** sees every request, and can do all that its writer can. Only visitors record what the person said, about the story, its news and the words for Sunday, and only they see the visitors' notes. They can invite members, and disable them. There may be several.
- **A steward** looks after the accounts and gives out the roles. Only a steward can change a name, though a visitor can correct one by inviting again someone who hasn't yet accepted. On the board, a steward is an ordinary member.

## Rules that always hold
1. Until consent is recorded, only the writer and the pastoral visitors see a request, or can tell that there is one. The same goes if the person says that nothing may be shared.
2. With first-name consent, everyone else gets the first name alone: no surname, story, replies, dates or writer.
3. Only a pastoral visitor records consent. Nobody else can set aside or erase a "nothing", or change whose it is. So while one stands, even on a past request, only a visitor can delete the request or change the first name or the surname. Their correction leaves it standing.
4. Nobody's story is shared in words that they weren't asked about. Changing the name or the story takes a request off the board until they're asked again.
5. Sunday's list says only what any member may read, whoever prints it.
6. A request drops off after four Sundays without news, and never sooner unless it's closed or deleted. News that has been removed doesn't count.
7. Only news restarts the four Sundays, when it's written, even if it's waiting or private. Encouragement, a prayer, consent, a decision on news, words for Sunday, an edit and a visitor's note never do.
8. Nobody posts or replies in someone else's name, or replies to a story that they may not read.
9. Only its writer or a visitor changes, closes or deletes a request. Only its author or a visitor removes a reply.
10. How to reach the person is for the writer and the visitors alone, whatever the consent.
11. Only news reopens a closed request, and it's open only while some news shared since its latest closing is still there. One that has been closed or has dropped off isn't shared again until the person has been asked again.
12. Only a steward enables a disabled account, whoever disabled it, or withdraws a disabled invitation.
13. A reload never lets anything be shared that would have needed a second look without it.
14. News that's waiting or private reaches nobody but the visitors, the request's writer and its author, until a visitor shares that very piece. Others get no text, author or count, and nor does its author once they can't read the story.
15. Only a pastoral visitor sets or lifts the check, decides on news, or records words for Sunday.
16. Words for Sunday reach the chapel only under the full-story consent that they were agreed with.
17. The hint about a name never stops anyone posting, and never changes a request.
18. Whatever the hint lists matches the name, as that request now has it. It lists and counts only requests whose story the reader may read.
19. No "yes", "Share it" or words for Sunday are saved past someone else's change without a second look, whatever the visitor has done since, and however long ago it was. An answer that shares less is never held up, so a "nothing" stands under whatever name the request has by then.
20. An email that's held up or given up never costs a later one its own three days of trying.

## Other rules that you'd notice
- The four Sundays are those after the day of the posting or the news, so news on a Sunday doesn't use one up. A request stays through the whole of its fourth Sunday.
- A request is "about to drop off" from the Monday before its fourth Sunday.
- Once a request has dropped off or been closed, only its writer and the visitors see it.
- When the last news since a closing is removed, by anyone, the request is closed again and on none of the desk's lists. A "yes" that was set aside doesn't return. The warning before news is removed says that it may close again. A request that was reopened before the app kept track of this stays open.
- A first name is one word, so that a surname can't slip in with it. Mary Ann is written Mary-Ann. It needs a letter, and can't have a blank filler such as U+3164. One that was saved before that was checked is still shown, and can stay when the rest of its request is changed.
- Any kind of space round a name, a story or the words for Sunday is ignored, including a no-break space and one with no width.
- A visitor may record consent for a request that they wrote, since a small chapel may have only one.
- For a closed or dropped request, a visitor can record "Nothing shared", and no other answer. That doesn't reopen it, or change its Sundays or its fortnight on the desk, and later news leaves it standing. A "yes" has to wait until news has brought the request back.
- Replies that were written in private are shown to everyone if the person later agrees to the full story, apart from news that's waiting or private. The reply form says so. Words typed under "This stays private" and not yet sent then need a second look, however often the readers have changed, and whoever changed them.
- A "yes", a "Share it" and words for Sunday are each stopped once for any change since the visitor opened the page, even one that it has drawn, and accepted at the next press. What she does on that page never stops her, though a change from another of her tabs or devices does. Notes, prayers and contact details aren't changes.
- After a reload, or on coming back to a request, no answer is ticked. The words of its note are quoted in a notice.
- On a phone, a request's page has the story, "Who can see this" and the replies, and then a visitor's forms.
- A member can only remove their reply while they can read the story.
- The board and Sunday's list are the same for everyone. Stories come newest first, and first names in alphabetical order. On a phone, the board has the first names before the stories. Both give the latest-written news that's shared, with the date on which it was written. Sunday's list has no encouragement.
- "I've prayed" lasts until Sunday is over. Those who can read the story see how many have, and never who.
- The visitor's lists include requests that aren't shared, and keep one that has dropped off for a fortnight from the day that it went, even if that was because its news was removed.
- Visitors get an email at 8 on each morning that someone is waiting to be asked or has news to check, and on Monday and Friday if a request is about to drop off. It has the numbers of requests, and no names. One that the mail relay can't take is tried for three days, or until there's nothing left to say. If another falls due meanwhile, the two go as one, with the numbers as they then are.
- Deleting a request removes its replies and the visitors' notes too. Nothing is deleted just by being old.
- A sign-in lasts six months, or three without a visit.

### Checking news first
- With "Full story", the visitor has to choose "News can go straight up" or "Check news first", and neither is ticked beforehand. The choice lasts through rewording, closing and other answers, until the next "Full story". A request that has never had the choice has no check.
- Adding the check to a current full story shares less, so it's never refused.
- Under the check, all new news waits, even a visitor's, and encouragement doesn't. The reply form says so. Words typed then need a second look as news if the check has since been lifted.
- A visitor records "Share it" or "Keep it private" for each piece. That goes in the notes, and can be changed. No later "Full story" releases a piece.
- "Keep it private" is accepted for any news that's still there, even without the check or off the board. "Share it" needs a current full story.
- Waiting or private news is marked as such. It brings a request back, and is removed, like any other. Someone who can't see it and tries to remove it is answered as for a reply that never was, though they may notice that the Sundays or the request changed.
- The desk's "News to check" has the current full-story requests with waiting news, oldest request first, with that news and the contact details. The visitor's count has each request once, however many lists it's on.

### Words for Sunday
- For a current full story, a visitor can record up to 300 characters, agreed with the person. Sunday's list reads them in place of the story. The board keeps the story, and whoever can read that sees the words on its page. "Who can see this" and the visitor's "Full story" choice then say that the agreed words and the latest news are read on Sunday.
- A visitor can change them, or clear them by leaving them blank. Each change goes in the notes. Saving the same words again isn't a change.
- They're gone for good once "Full story" is set aside or gives way to a lesser answer. They outlast another "Full story", and a change to the contact details.

### Requests for the same name
- As a name is typed on "Ask for prayer", a hint lists the requests for it, and suggests sharing news on one instead. A request's page lists the others for its name, under the story. With none, nothing is shown. README.md says which names match.
- Each entry has the name, who posted it and when, the consent, and its Sundays left or how it ended, and links to the request.
- Current requests come first and then past ones, each with the latest posted first, whatever news they've had. Five are shown, and the rest are counted.
- Requests are never merged. Each keeps its own consent and Sundays.

### Settled by the owner
- The Sundays count from the posting, and not from consent. A request that's never asked about drops off unread.
- Unless news is checked first, the full story covers later news, and any member's shows at once.
- News from its writer or a visitor brings back a request, and a "yes" is asked for again.
- Removing news may end a request at once, with no week's warning.
- Posting has no limit.
- The server's clock is believed, and days are London's. If the clock is set back, requests that had dropped off are shown again, with their old consent.
- A first name's time on the board may be seen, so a member can tell that there has been news if it stays past four Sundays.
- The visitor decides who answers for a child, or for someone too ill to be asked.
- A day on which the server is off needs no email.
- A member who reads a story may tell how often it has changed.
- Only a steward withdraws a disabled invitation, though a visitor can still invite that person at another address.
- The visitors' notes quote neither the words for Sunday nor the news that was decided on, so that those can go for good. A line says that the words were recorded or cleared, or gives the author and the date of the news.
- Adding the check doesn't hold back news that's already there. A visitor can keep any piece private.
- The hint points out only requests that the reader may open, so a second member may still post for Tom before he's been asked. O’Brien is O'Brien.
- A "nothing" covers its own request, and not the person. The desk shows no hint, and the hint can leave an old "nothing" among those that it only counts.
- A request with a "nothing" is still listed and counted as about to drop off.
- Encouragement is never checked, and words for Sunday don't replace the news, whose date is read with no year.
- Nothing tells the visitors when words for Sunday have been erased, and the desk shows only a request's latest note.
- A writer reads the contact details even if a visitor typed them, and her delete takes the visitors' notes too.
- A reply that its author couldn't remove while it was hidden is shown again with the full story.
- Two accounts can have one name.
