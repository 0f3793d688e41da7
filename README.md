# The Chapel Prayer List

A chapel's prayer board, where the person being prayed for decides how much is said. Members post requests, and reply with encouragement or news. A pastoral visitor asks the person, and records whether the full story, only a first name or nothing may be shared. Sunday's spoken list is built from those answers. A request drops off after four Sundays without news, and the visitor is told a week ahead, so that someone can call.

[NOTES.md](NOTES.md) has the rules, and the questions that the brief left open.

## Starting it
It's written in Stet, and needs Node 22.15 or later to run this way.

    ADMIN_EMAIL=you@example.com ADMIN_PASSWORD='a long password' stet run

Open http://127.0.0.1:8080 and sign in with those, as the steward. Under People, invite a pastoral visitor and some members. Until mail is set up, their links are printed in the terminal. The server also starts with no settings, but then nobody can sign in.

## What's proved
`stet prove` shows these of the server.

- Only a pastoral visitor records consent. The writer can only cause a "yes" to be asked for again.
- A story or a reply can be read by its request's writer and the visitors, and by others only while the request is current with full-story consent. A first name needs one of the two consents. Contact details are only for the writer and the visitors, and the notes only for visitors. This is proved of the only functions that can read those words for a query. That each query passes them the real caller is only tested.
- A change to the name or the story never leaves a request shared. Nor does news that brings one back.
- News always restarts the four Sundays, and they're only ever counted from the posting or from a news reply. Going back to the right one when news is removed is only tested.
- A request drops off exactly when four whole Sundays have passed, and counts as about to for just the week before. Working out the date in London, and filling the visitor's lists, are only tested.
- Nobody posts, replies or prays from another's account, or replies to a story that they may not read.
- Only its writer or a visitor changes, closes or deletes a request, and deleting one removes all its rows. Only its author or a visitor removes a single reply.

## What's only tested
`stet test` runs the real page against the real server, as several people.

- A member or a steward can't tell that a hidden request exists, or learn more than a first name where that's the consent. src/privacy.tests plays each scene with the secret and without it, and compares all that they're sent.
- All that the screens show, including Sunday's list, and the emails.
- Accounts, screens that are out of date, people acting at once, lost replies, crashes and restarts.

## Whom you have to trust
- A steward can't read private requests, but chooses the visitors, and so could invite a second account of their own as one. Stewards can also demote or disable each other.
- Whoever runs the server can read its files. A deleted request may stay in those, and in backups, for a time.

## Finding your way
- src/ is the server. Start with state.stet (what's saved), rules.stet (how it may change), access.stet (who sees what) and sundays.stet (the counting).
- site/ is the page, which starts in site/src/app.stet. share/ is what both use.
- The page uses Stet's look, icons, avatars, dialogs, menus, toasts and data table. It leaves out tabs, so that a visitor sees all their lists at once, and relative times, since the chapel counts in dates and Sundays. It has no tooltips, since hints are written out for people on tablets.

## Putting it online
Stet's pages are experimental, and `stet doc KNOWN.pages` lists their known bugs.

For a hosting service, run `stet release --verify --target x86_64-linux-gnu` and then `stet deploy docker`, which adds a Dockerfile and out/backup. Ship everything in out/, and give it these settings. `stet doc DEPLOY BACKUPS` has the rest.
- HOST=0.0.0.0 serves other machines, and PORT is 8080 by default. HOSTS lists the names that people call it by, separated by commas, such as notes.example.com or a router's nas.lan or nas.fritz.box. The server refuses any other, apart from an address or a local name such as localhost.
- STET_BEHIND_PROXY=https says that a proxy in front of it handles TLS. With no proxy, as on a local network, set it to `none`. Passwords and cookies then travel unencrypted.
- DATA is the folder that it saves in, which has to be on a disk that lasts. After the first start, set DATA_THERE=1, so that it won't start empty if that disk is missing. Back it up with `out/backup --from FOLDER --to NEW_FOLDER`, and never with cp.
- ADMIN_EMAIL and ADMIN_PASSWORD add a steward. Use an address that's yours, since its mail can reset the password. If no steward can sign in, a new address adds another.
- SMTP is the mail relay's HOST:PORT, and SMTP_LOGIN is user:password@HOST if it needs a login. MAIL_FROM is the sender's address, and SITE_URL is where a mail's links lead.
