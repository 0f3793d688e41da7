# Reviews
Bugs 1 to 5 have since been fixed, and the owner has settled all that these two reviews left to decide. NOTES.md says what holds today.

## 9 January 2027, at 4dd1c3b
Three bugs. Ann and Bo are members, and Vi and Wyn are pastoral visitors.

**Tried in `stet eval` scenes:** the hint with some forty spellings and scripts, a slow or dead network, and consent or a role withdrawn while it shows; posting twice, with lost replies, reloads and a restart; following the hint's link with forms half filled; a visitor's screen left open through other people's changes; printing with private words in a notice; and the last midnight, on the day the clocks change.

**Tried on the built server:** a stranger, a member and a steward at a hidden request's addresses; a repeated post; invitations to taken addresses; 3,000 posts from eight callers at once and then a kill; and a journal cut short, on which it refuses to start. In Chromium I posted, agreed to and edited a story of several lines, and printed a long Sunday's list. Nothing was lost or leaked in those, and the hint took 11 ms.

### Bugs
**1. A "yes" is accepted for a request that changed over ten minutes ago, if the visitor has sent a reply since.** Ann posts for Tom Pugh, "Has a new hip.", and Vi opens its page and keeps it open. Then any one of these happens:

- a. Ann changes the story to "Has cancer."
- b. Vi ticks "Full story" and "News can go straight up", and then Wyn records "Nothing shared".
- c. Vi ticks the same, and then Ann shares news under "This stays private".

Eleven minutes on, Vi sends a reply of her own, as she might after ringing Tom. In a, she now makes those two ticks. She presses "Record their answer" once.

*Right:* it's stopped for a second look, as it is after nine minutes, or after eleven without her reply. NOTES.md says that a "yes" is refused if the request has changed since the visitor saw it, and rule 4 that no story is shared in words that the person wasn't asked about.

*Seen:* "Full story" is recorded with no warning. Bo's Sunday list then reads "Has cancer." in a, Tom's story despite his later "nothing" in b, and Ann's private news in c (if Vi's reply was encouragement). Her page had redrawn itself with the change, but on a phone the story and its consent are more than a screen above the form. This is a, which gives `not_asked` with `wait(9m)`:

    stet eval src/main.stet <<'EOF'
    (ann, bo, vi) = chapel.ann_bo_and_vi(); tom = chapel.post(ann, "Tom"); tab = vi.open_tab("/requests/{tom}")
      chapel.reword(ann, tom, "Has cancer."); wait(11m); tab.type("Your reply", "Rang him."); tab.click("Share news"); wait(2s)
        chapel.tick(tab, :full_story); tab.click("Record their answer"); (chapel.thread(vi, tom).request.consent, chapel.read_on_sunday(bo))
    EOF

**2. A writer can wipe someone's "nothing" by changing the name.** Ann posts for Tom Pugh, and Vi records "Nothing shared". Ann can't delete it, so under "Change the wording" she makes it Una Rees, "Has flu." Then she posts for Tom Pugh again.

*Right:* the visitors can still tell that Tom said no, and Una isn't said to have answered. Rule 3 says that only a visitor can set aside or erase a "nothing".

*Seen:* the edit is saved with no warning. Tom is under "To ask", his page has no hint, and neither "Every request" nor the notes say that he refused. The old page says "Una would rather that nothing were said", over Vi's "Recorded: Nothing shared", and Una is never put under "To ask".

**3. A no-break space after the words takes a request off the board.** With "Full story" recorded, Ann saves the story "Has a new hip." or the surname "Pugh" with U+00A0 after it, as pasted text may have.

*Right:* nothing changes, as with an ordinary space. README.md says that spaces round the words don't count as a change, and the hint ignores this one.

*Seen:* it goes back to "Not asked yet" and off Sunday's list, and any words for Sunday are erased.

### For the owner to decide
I saw each of these. They may be deliberate, but could hurt someone.

- **The desk gives Tom's number with no hint.** If Tom has refused and Bo posts for him again, "To ask" has the story and the number, and nothing of the refusal. Vi can ring from there without opening the page that has the hint.
- **The hint can leave out an old "nothing".** It comes after every current request, so with five of those Vi gets only "There is 1 more.", which has no link.
- **A "nothing" covers one request, and not the person.** If Vi records it on the second request for Tom, the first is still read on Sunday.
- **"Check news first" doesn't cover news from before the first "yes".** What Ann wrote under "This stays private" is read on Sunday as soon as Vi records "Full story" with the check. The settled rule is about adding the check, but here Tom chose it from the start.
- **Encouragement gets round the check.** Bo's "Sorry it's cancer." is shown to every member at once.
- **Words for Sunday don't replace the news.** With "Tom is unwell." agreed, the list goes on to read Bo's "His hip op went badly." "Who can see this" mentions only the words, and the visitor's "Full story" choice still says that the story is read.

## 9 January 2027, a second review, at 5a87f56
Two more bugs, numbered on from those above. The code hasn't changed since that review, so I looked where it didn't.

**Tried in Chromium, on the built server:** leaving the site and coming back with a private reply, a tick or words for Sunday unsent; typing and pressing before the script has come; Back under "Delete this request?"; signing out with two tabs open, and then Back; searching "Every request"; printing in dark mode; nine screens at widths from 320 to 1,000; markup and control characters in a request, its replies and its notes; and whether a member's open board gets any traffic when a hidden request is posted, which it doesn't.

**Tried on the built server alone:** upgrading data that e7a1d59 saved, with its pages still open; two stewards demoting each other at once; odd addresses, and a disabled person's links; and 2,500 long requests with 1,000 replies on one, where no query took over 0.1 s. **In scenes:** a restart across 8 o'clock, the email on the day the clocks change, long outages of the mail relay, and a signal that drops and returns.

Only the last two found a bug. `stet release` passes, but this machine lacks the tools for `--verify` and `stet deploy`, so the Dockerfile and backups are untried.

### Bugs
**4. A "yes" or a "Share it" is accepted for a request that changed while the visitor had no signal, if she saved anything else meanwhile.** This does the harm of bug 1, but within seconds and with no reply, so mending that one may not mend it. Ann posts for Tom Pugh, "Has a new hip." Vi opens its page and ticks "Full story" and "News can go straight up". Her phone loses its signal for a few seconds, in which any one of these happens:

- a. Wyn records "Nothing shared".
- b. Ann shares "It's cancer." as news, under "This stays private".
- c. Ann changes the story to "Has cancer." Here Vi makes her ticks only once the signal is back.

Still without a signal, Vi saves the note "Rang him." The signal returns and the note goes through. She presses "Record their answer" once.

*Right:* it's stopped for a second look, as a is if she saves no note or keeps her signal. NOTES.md says that a "yes" and a "Share it" are refused if the request has changed since the visitor saw it. In a and b she ticked before the change.

*Seen,* in Chromium too: "Full story" is recorded with no warning. That shares Tom's story despite his later "nothing" in a, Ann's private news in b, and "Has cancer." in c. The page had redrawn itself, but nothing pointed out the change. In a, pressing "I've prayed" in place of saving the note does the same. And if what Vi misses is Wyn's "Keep it private" for some waiting news, one press of "Share it" puts that news on Sunday's list, as it also does by bug 1's steps. This is a, which gives `full_story` with `:offline` and `nothing` with `:ok`:

    stet eval src/main.stet <<'END'
    (ann, bo, vi) = chapel.ann_bo_and_vi(); wyn = people.invited("wyn", :visitor).0; tom = chapel.post(ann, "Tom")
      tab = vi.open_tab("/requests/{tom}"); chapel.tick(tab, :full_story); tab.set_network(each(:offline, :ok)); chapel.record(wyn, tom, :nothing); wait(5s)
        tab.type("Add a note", "Rang him."); tab.click("Save the note"); tab.set_network(:ok); wait(20s)
          tab.click("Record their answer"); (chapel.thread(vi, tom).request.consent, chapel.read_on_sunday(bo))
    END

**5. Friday's warning is lost if the mail relay has been down since Tuesday morning, and someone is waiting to be asked.** Tom's last Sunday is 28 March. On Monday 22 March, after that morning's email, Ann posts for Una and the relay goes down. It's back at noon on Friday 26 March.

*Right:* Vi is told that Friday afternoon that a request will drop off. NOTES.md says that she's told on Monday and Friday, and that an email which the relay can't take is tried for three days. This one was four hours old. Without Una's request, it does arrive.

*Seen:* no email comes on Friday. Saturday's and Sunday's say only that a request is waiting for consent, so she gets no further warning by email before Tom drops off. This shows whether each email from Friday noon on has the warning, and gives `[false, false]` with Una and `[true]` without:

    stet eval src/main.stet <<'END'
    (ann, bo, vi) = chapel.ann_bo_and_vi(); tom = chapel.agreed(ann, vi, "Tom", :full_story); chapel.skip_days(21); wait(1m)
      if each(true, false) { _ = chapel.post(ann, "Una") }; scenarios.set_peer("smtp", :down); wait(99h); scenarios.set_peer("smtp", :ok)
        since = scenarios.checkpoint(); wait(58h); since.outgoing_calls("MAIL vi@example.com").map(it => it.contains("drop off"))
    END

### For the owner to decide
I saw each of these. They may be deliberate, but could hurt someone.

- **Year-old news is read as this week's.** Tom's request has "Op is tomorrow." shared on 1 March 2027, and drops off. A year on, news that waits under the check brings it back, and he agrees again. Sunday's list in March 2028 reads "News from 1 March: Op is tomorrow.", with no year.
- **The visitor is asked to call someone who has refused.** A request with "Nothing shared" is counted in the warning email, and is under "About to drop off" with its phone number and "unless someone calls and brings news". Its badge does say that he refused.
- **Nothing says that the words for Sunday have gone.** After Ann changes one character of the story, the latest note is still "Recorded: Words for Sunday". Once Vi records "Full story" again, the story is read out in place of "Tom is unwell."
- **"Other members never see this" isn't true when a visitor types it.** If Vi puts "Oncology, ward 5" in the contact details, Ann reads it as the writer, even after Tom has said "Nothing shared".
- **A writer can erase the visitors' notes.** Unless a "nothing" stands, Ann's delete takes them too, even one that was added while she was being asked to confirm.
- **The desk drops a note once anything else is recorded.** "Don't ring before Friday." goes from beside Tom's number when a visitor presses "Share it" on one of his two pieces of waiting news.
- **A reply can come back without its author having been able to remove it.** Bo's "Wrong Tom, sorry." can't be removed by him under "First name only", and is read on Sunday once it's "Full story" again.
- **Two accounts can have one name.** A visitor can invite a second address of her own as "Ann", and members can't tell its replies from Ann's. README.md's "Whom you have to trust" doesn't mention that.
