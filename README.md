# The Chapel Prayer List

A chapel's prayer board, where the person being prayed for decides how much is said. Members post requests, and reply with encouragement or news. A pastoral visitor asks the person, and records whether the full story, only a first name or nothing may be shared. With the full story, they can also ask to hear any news before it's shared, and agree other words for Sunday. Sunday's spoken list is built from those answers. A request drops off after four Sundays without news, and the visitor is told a week ahead, so that someone can call. A hint says when there's already a request for a name.

[NOTES.md](NOTES.md) has the rules, and any question that's still open.

## Starting it
It's written in Stet, and needs Node 22.15 or later to run this way.

    ADMIN_EMAIL=you@example.com ADMIN_PASSWORD='a long password' stet run

Open http://127.0.0.1:8080 and sign in with those, as the steward. Under People, invite a pastoral visitor and some members. Until mail is set up, their links are printed in the terminal. The server also starts with no settings, but then nobody can sign in.

## Worth knowing
- After a reload, or on coming back to a request, the page can't tell whom an unsent reply was written for. So it shows the words in a notice, and never puts them back ready to send. Copy them before you dismiss that or leave the screen. Unsaved words for Sunday and the note with a visitor's answer are shown in the same way, and no answer is ticked.
- The check is only for news. Encouragement always shows at once, whatever it says, though a visitor can remove it.
- Requests about the same person aren't merged. A "nothing" stands for its own request. If another is posted, the hint on its page shows the visitor the first, so long as the names match and it's among the five.

## Which names match
"Ask for prayer" and each request's page list the requests that are already there for a name. It's only a hint, since there may be two Tom Pughs.

- The first names have to be the same. So do the surnames, unless either is blank. Tom matches Tom Pugh and Tom Price, but those don't match each other.
- Capitals, accents and spaces round a name are ignored, so " sian " is Siân. So is the way that a character is typed, as with O’Brien and O'Brien, or Æ and AE.
- Nothing looser counts. Thomas isn't Tom, and nor is "To". A misspelling, a missing hyphen or a surname alone finds nothing, and the stories aren't searched.
- You're only told of requests that you could open. For a member, those are their own and the full stories on the board. They aren't told of anyone else's that's waiting to be asked about, shared by first name only, refused or past. A visitor is told of them all.

## What's proved
`stet prove` shows these, nearly all of the server. They take on trust Stet's store, that its sign-in says truly who is calling, and the date in London, which is only tested. That only a steward can make someone a pastoral visitor is only tested too.

Several rules go by what the page reports: how the request stood when the visitor saw it, and whether a reply was typed in private or under the check. That it reports those truly is only tested, apart from how it tells her own changes from other people's.

**Consent**
- Only a pastoral visitor records consent, and always with a line in the notes in their own name. A "yes" is only recorded for a request that's current. The writer can only cause a "yes" to be asked for again.
- Only a pastoral visitor sets aside a "nothing", or deletes a request or changes the name on it while one stands. But it stands for the request and not the person, so the writer can still post again.
- The answer that's saved is the one that the visitor gave. It never reopens a request, or changes its Sundays or its fortnight on the desk.
- A "nothing" is always accepted, even for a closed or dropped request. For a current full story, so is "First name only" or "Check news first".
- Any other "yes" is refused if the story, the replies or the consent have changed since the visitor saw them.
- Each answer, decision, reply, removal, closing or change to the words for Sunday tells the page exactly which change it made. Counting on from the visitor's last look, the page passes over those and no other. That the page keeps the right ones, and that each form uses that count and takes a new look only when it's stopped, is only tested.
- A change to the name or the story never leaves a request shared. While a request is current, nothing else has the person asked again, and spaces round the words don't count as a change. That every kind of space is taken off is only tested.
- A reply that was written to be private is refused if every member could read it by the time it's sent.

**Checking news first**
- Only a pastoral visitor sets or lifts the check, by recording "Full story" with a line in the notes. The choice that's saved is the one that they gave, and nothing else changes it.
- News that's sent under the check always waits. Encouragement and earlier news don't. News that was typed under the check either waits or is refused, even if the check has since been lifted.
- Waiting or private news stays so until it's removed, or a visitor records "Share it" for that very piece. Only a visitor decides on news, and always with a line in the notes.
- "Share it" is refused unless the full story is current, and the request is as the visitor saw it. "Keep it private" is accepted for any news that's still there. Neither changes the consent or the Sundays.
- Waiting or private news can be read only by the visitors, the request's writer, and its author while they can read the story. It's never the news on the board. That others aren't given a count of it, and can't find it by trying to remove it, is only tested.
- The desk lists every current full story that has news waiting. The news that it shows there, the order, the visitor's count and the email are only tested.

**Words for Sunday**
- Only a pastoral visitor records, changes or clears them, for a current full story, and with a line in the notes. That's refused unless the request is as they saw it. It leaves the consent and the Sundays alone.
- They're erased by any change that takes away "Full story", or deletes the request.
- They can be read only by those who can read the story, and the board is sent each request's own. That Sunday's list then reads them in place of the story is only tested.

**Who sees what**
- Nobody but a request's writer and the visitors can read its story or replies, unless it's current with full-story consent. Nobody else gets its first name, unless it's current with one of the two consents. Contact details are only for the writer and the visitors, and the notes only for visitors. That they're all shown to those who may read them is only tested.
- The board, from which Sunday's list is printed, has every current request that was agreed to and no other, whoever asks. Each has its own saved story, or under first-name consent its own first name.
- Any news on the board is that request's latest that isn't waiting or private. It's only tested that no such news is missing, and that the order and the rest of each card are right.
- "Mine" lists only requests that the member wrote. That it lists them all is only tested. The list of what they've prayed for has no hidden request.
- Contact details make no difference to anything that another member or a steward can look up. Nor do the notes, even for the writer.
- Nor do the name and the words of a story that isn't shared in full, apart from an agreed first name. That proof leaves out the board and "Mine", which have the rules above.
- Opening a hidden request, its edit form, its notes or its hint is refused exactly as if it had never been posted. That no count or order gives one away is only tested.

Those last three cover the lookups in src/secrets.stet, which today are all that read a request. They don't cover what someone is told when they try to change something.

**The hint about a name**
- Whatever is listed matches the name as that request now has it, and is shown with its own name and consent. The reader may read its story, and it's never the request whose page it's on. Taking off capitals, accents and spaces is only tested.
- At most five are listed. None that matches and may be read is left out, unless five are listed and it says that there are more. The order, the number of others, and each entry's writer, date and Sundays are only tested.
- The name in a story that someone may not read makes no difference to their hint, even if its first name is shared.
- The server accepts a new request with a valid name whatever is already there, and the hint can't change anything. That the form is sent at the first press, even while the hint is loading or has failed, is only tested.

**The four Sundays**
- They're always counted from the latest news that's still there, shared or not, or from the posting if there's none. News always restarts them, and encouragement never does.
- A request drops off exactly when four whole Sundays have passed. No change ends it sooner, except closing it, deleting it or removing its latest news. The number of Sundays left that's shown is only tested.
- Only new news reopens a closed request, and it's closed again once all the news since its latest closing has gone. Removing a reply closes no other request. That leaves out a request that an earlier release reopened, which stays open.
- No change brings back a closed or dropped request with its "yes" still standing. A server's clock that's set back can.
- A request counts as about to drop off for just its last week. The visitor's desk lists every one of those, and every one that's waiting to be asked about. One that drops off because its news is removed goes on the desk's list of those that have just dropped off. That the desk lists no others, and keeps those for a fortnight, is only tested.

**Who does what**
- No first name is saved without a letter or with a blank filler, unless its request already had it. Telling those characters apart is only tested.
- Nobody posts, replies or prays from another's account, or replies to a story that they may not read.
- Only its writer or a visitor changes, closes or deletes a request. The exception is one that news reopened, which closes again whoever removes the last of that news.
- Deleting a request removes its replies, its notes and all else that belongs to it. Only its author or a visitor removes a single reply.
- Only a steward enables a disabled account. That a visitor can't get round this with a new invitation to the same address is only tested.

The rules about the board and the desk rely on each request having its story. It's proved that each is posted with one, and that no change loses it.

## What's checked as it runs
- Only a steward changes a name, though a visitor may correct an invitation. This isn't proved, but a change that breaks it is refused.
- The proved rules about changes are checked again at each change.
- A new release won't start on saved rows whose latest news is wrong. The other rules aren't checked on rows that an earlier release saved.

## What's only tested
`stet test` runs the real page against the real server, as several people.

- That nothing else gives a secret away, such as a count, an order or a mutation's refusal. src/privacy.tests plays each scene with the secret and without it, and compares all that outsiders are sent. Its secrets are a request that's waiting, refused, reworded, closed, dropped off or brought back; the surname, story, writer, date, news and prayers under first-name consent; news that's waiting or private; words for Sunday once the full story isn't shared; contact details; the notes; and who prayed. It doesn't compare how long a reply takes.
- That what should be accepted is. src/model.tests compares generated histories of a request, and the hints for generated lists of requests, with a plain model.
- That a visitor is stopped for a second look just when she should be. src/second_look.tests plays generated runs of other people's changes, her own, pauses and lost signal.
- All that the screens show, including the wording of Sunday's list, and the emails, through outages of the mail relay of up to a week. Where the parts of a request's page land at each width is only tried by `stet test --browser`.
- That no call can save an overlong text.
- Accounts, screens that are out of date or reloaded, people acting at once, lost replies, crashes and restarts.

## Whom you have to trust
- A steward can't read private requests, but chooses the visitors, and so could invite a second account of their own as one. Stewards can also demote or disable each other.
- Whoever runs the server can read its files, which also say who prayed. A deleted request may stay in those, and in backups, for a time.

## Finding your way
- src/ is the server. Start with state.stet (what's saved), rules.stet (how it may change), invariants.stet (how its rows agree), access.stet (who sees what) and sundays.stet (the counting).
- site/ is the page, which starts in site/src/app.stet. share/ is what both use.
- The page uses Stet's look, icons, avatars, dialogs, menus, toasts and data table. It leaves out tabs, so that a visitor sees all their lists at once, and relative times, since the chapel counts in dates and Sundays. It has no tooltips, since hints are written out for people on tablets. The hint about a name is a list of links and not a combobox, since nothing is picked to fill the field.

## Putting it online
Stet's pages are experimental, and `stet doc KNOWN.pages` lists their known bugs.

For a hosting service, run `stet release --verify --target x86_64-linux-gnu` and then `stet deploy docker`, which adds a Dockerfile and out/backup. Ship everything in out/, and give it these settings. `stet doc DEPLOY BACKUPS` has the rest.
- HOST=0.0.0.0 serves other machines, and PORT is 8080 by default. HOSTS lists the names that people call it by, separated by commas, such as notes.example.com or a router's nas.lan or nas.fritz.box. The server refuses any other, apart from an address or a local name such as localhost.
- STET_BEHIND_PROXY=https says that a proxy in front of it handles TLS. With no proxy, as on a local network, set it to `none`. Passwords and cookies then travel unencrypted.
- DATA is the folder that it saves in, which has to be on a disk that lasts. After the first start, set DATA_THERE=1, so that it won't start empty if that disk is missing. Back it up with `out/backup --from FOLDER --to NEW_FOLDER`, and never with cp.
- ADMIN_EMAIL and ADMIN_PASSWORD add a steward. Use an address that's yours, since its mail can reset the password. If no steward can sign in, a new address adds another.
- SMTP is the mail relay's HOST:PORT, and SMTP_LOGIN is user:password@HOST if it needs a login. MAIL_FROM is the sender's address, and SITE_URL is where a mail's links lead.
