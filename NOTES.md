# Notes

## Open questions
The brief is silent on these. Each says what the app does today.

- **Do the four Sundays start at posting or at consent?** At posting, since only news may restart them. A request that waits a fortnight for the visitor is read out twice, and one that's never asked about drops off unread.
- **Does "the full story" cover news that comes later?** Yes. Any member's news shows at once, and the latest is read on Sunday, though the person hasn't heard it. The visitor can remove any reply. The alternative is that news waits for a visitor.
- **Can a request come back after it has dropped off?** Yes, with news from its writer or a visitor. The old consent may be months old by then, so the person is asked again.
- **If the news that reopened a closed request is removed, does it close again?** No. It stays open, and its Sundays are counted as if that news had never come. So one that was closed after a death can be back on the visitor's desk, though never on the board. Closing it before removing the news avoids that.
- **Should removing news be able to end a request at once?** It can, with no week's warning. The visitor then finds it under "Just dropped off". The alternative is to keep it until the coming Sunday.
- **Should a "nothing" outlast its request?** It doesn't. The writer can delete the request, which removes the answer and the visitors' notes, and post it afresh. Nothing is shared, but the person may be asked again. The alternative is that only a visitor deletes such a request.
- **Should a "nothing" be recordable once a request is off the board?** It isn't, even when the visitor rings from "Just dropped off". There can only be a note, so later news has the person asked again.
- **May a visitor let back in a member whom a steward has disabled?** Yes, as the app doesn't keep who did it. The alternative is that only stewards enable accounts.
- **Is there a limit on how much one member posts?** No, since everyone is invited and can be disabled. A flood would have to be deleted one request at a time.
- **What if the server's clock is wrong?** The app believes it. If it's set back, requests that had dropped off are shown again, with their old consent. Dropping them for good would instead let a fast clock clear the board.
- **May a first name's time on the board be seen?** It has to be. A member who watches can tell when a name appears, and that there has been news if it stays past four Sundays, though never what the news is.
- **Who answers for a child, or for someone too ill to be asked?** That's left to the visitor, who can write down whom they asked.
- **Where is the chapel?** In Britain. Days begin and end by the clocks in London.

## Who may see and do what
Nobody joins without an invitation, and nobody sees anything without signing in.

- **A member** posts requests, reads the board and Sunday's list, and replies where the full story is shared.
- **A request's writer** always sees it and its replies. They can change, close or delete it.
- **A pastoral visitor** sees every request, and can do all that its writer can. Only visitors record what the person said, and only they see the visitors' notes. They can invite members, and disable or enable them. There may be several.
- **A steward** looks after the accounts and gives out the roles. Only a steward can change a name, though a visitor can correct one by inviting again someone who hasn't yet accepted. On the board, a steward is an ordinary member.

## Rules that always hold
1. Until consent is recorded, only the writer and the pastoral visitors see a request, or can tell that there is one. The same goes if the person says that nothing may be shared.
2. With first-name consent, everyone else gets the first name alone: no surname, story, replies, dates or writer.
3. Only a pastoral visitor records consent. Nobody else can set aside a "nothing".
4. Nobody's story is shared in words that they weren't asked about. Changing the name or the story takes a request off the board until they're asked again.
5. Sunday's list says only what any member may read, whoever prints it.
6. A request drops off after four Sundays without news, and never sooner unless it's closed or deleted. News that has been removed doesn't count.
7. Only news restarts the four Sundays. Encouragement, a prayer, consent, an edit and a visitor's note never do.
8. Nobody posts or replies in someone else's name, or replies to a story that they may not read.
9. Only its writer or a visitor changes, closes or deletes a request. Only its author or a visitor removes a reply.
10. How to reach the person is for the writer and the visitors alone, whatever the consent.
11. Only news reopens a closed request. One that has been closed or has dropped off isn't shared again until the person has been asked again.

## Other rules that you'd notice
- The four Sundays are those after the day of the posting or the news, so news on a Sunday doesn't use one up. A request stays through the whole of its fourth Sunday.
- A request is "about to drop off" from the Monday before its fourth Sunday.
- Once a request has dropped off or been closed, only its writer and the visitors see it.
- A first name is one word, so that a surname can't slip in with it. Mary Ann is written Mary-Ann.
- A visitor may record consent for a request that they wrote, since a small chapel may have only one.
- Consent can't be recorded for a request that's off the board. News has to bring it back first.
- Replies that were written in private are shown to everyone if the person later agrees to the full story. The reply form says so, and one that's still being typed then has to be sent again.
- A "yes" is refused if the request has changed since the visitor saw it. An answer that shares less never is.
- A member can only remove their reply while they can read the story.
- The board and Sunday's list are the same for everyone. Stories come newest first, and first names in alphabetical order. Sunday's list has each story and its latest news, and no encouragement.
- "I've prayed" lasts until Sunday is over. Those who can read the story see how many have, and never who.
- The visitor's lists include requests that aren't shared, and keep one that has dropped off for a fortnight from the day that it went, even if that was because its news was removed.
- Visitors get an email at 8 on each morning that someone is waiting to be asked, and on Monday and Friday if a request is about to drop off. It has no names. One that the mail relay can't take is tried for three days, but a day on which the server itself is off has none.
- Deleting a request removes its replies and the visitors' notes too. Nothing is deleted just by being old.
- A sign-in lasts six months, or three without a visit.
