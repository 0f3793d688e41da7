# The Chapel Prayer List

This is a chapel's prayer board, where the person being prayed for decides how much is said. Members post requests, and reply with encouragement or news. A pastoral visitor asks the person, and records whether the full story, only a first name or nothing may be shared. Sunday's spoken list is built from those answers. A steward looks after the accounts.

Someone who agrees to the full story can ask for any news to be checked with them first, and can agree other words for Sunday. A request drops off after four Sundays without news. The visitors are told a week ahead, so that someone can call.

[NOTES.md](NOTES.md) has the rules in detail.

## Trying it
The app is written in Stet, and needs Node 22.15 or later to run this way. Start it from this folder:

    ADMIN_EMAIL=you@example.com ADMIN_PASSWORD='a long password' stet run

1. Open http://127.0.0.1:8080 and sign in with that address and password. You are the steward.
2. Under "People", press "Invite someone". Enter Vi and vi@example.com, choose "Pastoral visitor", and press "Invite". Invite Ann at ann@example.com in the same way, as a "Member".
3. Until mail is set up, each invitation is printed in the terminal. Open Vi's link, type a password and press "Set password". Do the same with Ann's link, press "Sign in with it", and sign in as ann@example.com.
4. Press "Ask for prayer". Enter Tom, Pugh and "Has a new hip.", and press "Send to the pastoral visitor". The board is still empty, since Tom hasn't been asked.
5. Press Ann's name at the top and then "Sign out", and sign in as vi@example.com. Under "Visiting", open Tom Pugh. Tick "Full story" and "News can go straight up", and press "Record their answer".
6. Open "Sunday". Under its heading and date, the list begins:

       We pray for Tom Pugh.
       Has a new hip.

What you enter is saved in the folder data/.

## Limits that could hurt someone
Every visitor should know these four.

- **A "nothing" covers one request, and not the person.** Another request for Tom can still be posted, and one that he has already agreed to is still read out. The hint on a request's page may show his refusal, but only if the names match and it's among the five that are listed. "Visiting" gives his number with no hint.
- **The check on news doesn't hold back earlier news or encouragement.** What was written before Tom agreed to the full story is shared with it, even if he chose "Check news first" from the start. So first keep private any news that he wouldn't want shared. Encouragement shows at once, whatever it says, though a visitor can remove it.
- **A rewording silently erases the words for Sunday.** The notes still say that they were recorded. After the next "Full story", the story itself is read out unless the words are saved again.
- **Closing or deleting can miss a change.** Either is usually stopped once if the request has changed, but not always, so a delete can take a reply that nobody had noticed.

These matter less often.

- Without the check, any member's news is shared at once. The latest is read on Sunday even if there are agreed words. Its date has no year, so old news can sound new.
- Someone who has said "nothing" is still listed and counted as about to drop off, which may prompt a call.
- "Visiting" shows only the latest line of a request's notes, so "Don't ring before Friday" goes from there once anything else is recorded.
- A request's writer can read the contact details even if a visitor typed them. If she deletes the request, the visitors' notes go too.
- A member can remove their reply only while they can read the story. One that they couldn't remove is shown again if the full story returns.
- The four Sundays count from the posting, so a request that's never asked about drops off unread. Removing news can end a request at once, with no week's warning.
- Members can tell that there has been news if a first name stays for more than four Sundays. Whoever reads a story can tell how often its request has changed.
- After a reload, or on coming back to a request, an unsent reply, unsaved words for Sunday and the note with an answer are only quoted in a notice, and no answer is ticked. Copy the words before you dismiss that notice or leave the screen.
- The server's clock is believed. If it's set back, requests that had dropped off are shown again with their old consent.

## Which names match
"Ask for prayer" and each request's page list the requests that are already there for a name. It's only a hint, since there may be two Tom Pughs.

- The first names have to be the same. So do the surnames, unless either is blank. Tom matches Tom Pugh and Tom Price, but those don't match each other.
- Capitals, accents and spaces round a name are ignored, so " sian " is Siân. So is the way that a character is typed, as with O’Brien and O'Brien, or Æ and AE.
- Nothing looser counts. Thomas isn't Tom, and nor is "To". A misspelling, a missing hyphen or a surname alone finds nothing, and the stories aren't searched.
- You're only told of requests that you could open. For a member, those are their own and the full stories on the board. They aren't told of anyone else's that's waiting to be asked about, shared by first name only, refused or past. A visitor is told of them all.

## What's proved
`stet prove` shows that the server keeps these rules for every input. The proofs take on trust Stet's store, its sign-in and the date in London. They don't cover what an earlier release saved, or a clock that's set back.

- **Who can read it.** Only its writer and the visitors can read a story, its replies or its words for Sunday, unless the request is current with full-story consent. Nobody else gets the first name, unless it's current with one of the two consents. Contact details are only for the writer and the visitors, and the notes only for the visitors. Opening a hidden request is refused as if it had never been posted.
- **The board.** It has every current request that was agreed to and no other, whoever asks. Each has its own story, or else just its first name.
- **Consent.** Only a visitor records an answer, which is saved as given and goes in the notes. Changing the name or the story never leaves a request shared. No change brings back a closed or dropped request with its "yes" still standing.
- **A "nothing".** A visitor can always record one. While it stands, only a visitor can set it aside, change the name or delete the request.
- **The second look.** An answer that shares more, a "Share it" and words for Sunday are refused unless the request is as the page says that the visitor saw it. A reply that the page says was typed in private is refused if every member could now read it.
- **Checking news.** News that's sent under the check always waits. Only a visitor sets or lifts the check, or shares a piece that's waiting or private. Such news is never on the board, and only the visitors, the writer and its author can read it.
- **Words for Sunday.** Only a visitor records them, for a current full story. They're erased by any change that takes that consent away.
- **The four Sundays.** News restarts them, and encouragement never does. A request drops off when four have passed, and no sooner unless it's closed, deleted or loses its latest news. Only news reopens a closed one.
- **The visitors' lists.** They have every current request that's waiting to be asked about or is in its last week, and every current full story with news waiting.
- **Who does what.** Nobody posts, replies or prays from another's account. Only its writer or a visitor changes, closes or deletes a request, though a reopened one closes again whoever removes the last of its new news. Deleting a request removes all of its rows. Only a steward enables a disabled account.
- **The hint.** It lists only requests that match the name and that the reader may open. It lists them all, or else five and says that there are more.

## What's only tested
`stet test` runs the real page against the real server, as several people. Nothing here is proved.

- The tests check what the screens show, including the wording of Sunday's list, the order of each list and its counts. They check the emails, through outages of up to a week. A request's layout is only tried by `stet test --browser`.
- They check that the page reports truly what the visitor saw, and whom a reply was typed for, so that just the right presses are stopped.
- They check that no count, order or refusal of a change gives a secret away. src/privacy.tests plays each scene with the secret and without it, and compares all that outsiders are sent, but not how long it takes.
- They check that people are shown all that they may read, and that what should be accepted is. src/model.tests compares generated histories with a plain model.
- They check which characters count as letters, accents and spaces, and that no overlong text is saved.
- They check the accounts, including that only a steward can make someone a visitor. That only a steward changes the name of someone who has joined is also checked at every change.
- They try people acting at once, lost replies, crashes and restarts.

## Putting it online
Stet's pages are experimental, and `stet doc KNOWN.pages` lists their known bugs.

For a hosting service, run `stet release --verify --target x86_64-linux-gnu` and then `stet deploy docker`, which adds a Dockerfile and out/backup. Ship everything in out/, and give it these settings. `stet doc DEPLOY BACKUPS` has the rest. **Docker and the backups are untried,** and so is `--verify`. Try restoring a backup before you rely on one.
- HOST=0.0.0.0 serves other machines, and PORT is 8080 by default. HOSTS lists the names that people call it by, separated by commas, such as notes.example.com or a router's nas.lan or nas.fritz.box. The server refuses any other, apart from an address or a local name such as localhost.
- STET_BEHIND_PROXY=https says that a proxy in front of it handles TLS. With no proxy, as on a local network, set it to `none`. Passwords and cookies then travel unencrypted.
- DATA is the folder that it saves in, which has to be on a disk that lasts. After the first start, set DATA_THERE=1, so that it won't start empty if that disk is missing. Back it up with `out/backup --from FOLDER --to NEW_FOLDER`, and never with cp. A new release won't start on saved rows whose latest news is wrong.
- ADMIN_EMAIL and ADMIN_PASSWORD add a steward. Use an address that's yours, since its mail can reset the password. If no steward can sign in, a new address adds another.
- SMTP is the mail relay's HOST:PORT, and SMTP_LOGIN is user:password@HOST if it needs a login. MAIL_FROM is the sender's address, and SITE_URL is where a mail's links lead.

## Whom you have to trust
- A steward can't read private requests, but chooses the visitors, and so could invite a second account of their own as one. Stewards can also demote or disable each other.
- Whoever runs the server can read its files, which also say who prayed. A deleted request may stay in those, and in backups, for a time.
- Two accounts can have one name. A visitor or a steward could invite a second address of their own as "Ann", and members couldn't tell its replies from Ann's.

## Finding your way
- src/ is the server. Start with state.stet (what's saved), rules.stet (how it may change), invariants.stet (how its rows agree), access.stet (who sees what) and sundays.stet (the counting).
- site/ is the page, which starts in site/src/app.stet. share/ is what both use. [AGENTS.md](AGENTS.md) has what to know before changing either.
- The page uses Stet's look, icons, avatars, dialogs, menus, toasts and data table. It leaves out tabs, so that a visitor sees all their lists at once, and relative times, since the chapel counts in dates and Sundays. It has no tooltips, since hints are written out for people on tablets. The hint about a name is a list of links and not a combobox, since nothing is picked to fill the field.
