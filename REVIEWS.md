# Reviews

## 9 January 2027, at 4dd1c3b
Three bugs. Ann and Bo are members, and Vi and Wyn are pastoral visitors.

**Tried in `stet eval` scenes:** the hint with some forty spellings and scripts, a slow or dead network, and consent or a role withdrawn while it shows; posting twice, with lost replies, reloads and a restart; following the hint's link with forms half filled; a visitor's screen left open through other people's changes; printing with private words in a notice; and the last midnight, on the day the clocks change.

**Tried on the built server:** a stranger, a member and a steward at a hidden request's addresses; a repeated post; invitations to taken addresses; 3,000 posts from eight callers at once and then a kill; and a journal cut short, on which it refuses to start. In Chromium I posted, agreed to and edited a story of several lines, and printed a long Sunday's list. Nothing was lost or leaked in those, and the hint took 11 ms.

### Bugs
**1. A "yes" is accepted for a request that changed over ten minutes ago, if the visitor has sent a reply since.** Ann posts for Tom Pugh, "Has a new hip.", and Vi opens its page and keeps it open. Then any one of these happens:

- a. Ann changes the story to "Has cancer."
- b. Vi ticks "Full story" and "News can go straight up", and then Wyn records "Nothing shared".
- c. Vi ticks the same, and then Ann shares news under "This stays private".

Eleven minutes on, Vi sends a reply of her own, as she might after ringing Tom. In a, she now makes those two ticks. She presses "Record their answer" once.

*Right:* it's stopped for a second look, as it is after nine minutes, or after eleven without her reply. NOTES.md says that a "yes" is refused if the request has changed since the visitor saw it, and rule 4 that no story is shared in words that the person wasn't asked about.

*Seen:* "Full story" is recorded with no warning. Bo's Sunday list then reads "Has cancer." in a, Tom's story despite his later "nothing" in b, and Ann's private news in c (if Vi's reply was encouragement). Her page had redrawn itself with the change, but on a phone the story and its consent are more than a screen above the form. This is a, which gives `not_asked` with `wait(9m)`:

    stet eval src/main.stet <<'EOF'
    (ann, bo, vi) = chapel.ann_bo_and_vi(); tom = chapel.post(ann, "Tom"); tab = vi.open_tab("/requests/{tom}")
      chapel.reword(ann, tom, "Has cancer."); wait(11m); tab.type("Your reply", "Rang him."); tab.click("Share news"); wait(2s)
        chapel.tick(tab, :full_story); tab.click("Record their answer"); (chapel.thread(vi, tom).request.consent, chapel.read_on_sunday(bo))
    EOF

**2. A writer can wipe someone's "nothing" by changing the name.** Ann posts for Tom Pugh, and Vi records "Nothing shared". Ann can't delete it, so under "Change the wording" she makes it Una Rees, "Has flu." Then she posts for Tom Pugh again.

*Right:* the visitors can still tell that Tom said no, and Una isn't said to have answered. Rule 3 says that only a visitor can set aside or erase a "nothing".

*Seen:* the edit is saved with no warning. Tom is under "To ask", his page has no hint, and neither "Every request" nor the notes say that he refused. The old page says "Una would rather that nothing were said", over Vi's "Recorded: Nothing shared", and Una is never put under "To ask".

**3. A no-break space after the words takes a request off the board.** With "Full story" recorded, Ann saves the story "Has a new hip." or the surname "Pugh" with U+00A0 after it, as pasted text may have.

*Right:* nothing changes, as with an ordinary space. README.md says that spaces round the words don't count as a change, and the hint ignores this one.

*Seen:* it goes back to "Not asked yet" and off Sunday's list, and any words for Sunday are erased.

### For the owner to decide
I saw each of these. They may be deliberate, but could hurt someone.

- **The desk gives Tom's number with no hint.** If Tom has refused and Bo posts for him again, "To ask" has the story and the number, and nothing of the refusal. Vi can ring from there without opening the page that has the hint.
- **The hint can leave out an old "nothing".** It comes after every current request, so with five of those Vi gets only "There is 1 more.", which has no link.
- **A "nothing" covers one request, and not the person.** If Vi records it on the second request for Tom, the first is still read on Sunday.
- **"Check news first" doesn't cover news from before the first "yes".** What Ann wrote under "This stays private" is read on Sunday as soon as Vi records "Full story" with the check. The settled rule is about adding the check, but here Tom chose it from the start.
- **Encouragement gets round the check.** Bo's "Sorry it's cancer." is shown to every member at once.
- **Words for Sunday don't replace the news.** With "Tom is unwell." agreed, the list goes on to read Bo's "His hip op went badly." "Who can see this" mentions only the words, and the visitor's "Full story" choice still says that the story is read.
