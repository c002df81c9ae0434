# Sinsir

A heritage center's family trees. Genealogists enter people, parent links, deaths and whatever birth years they can bracket. The app narrows everyone's possible birth years, shows which records set them, and names the records that contradict each other. An archivist releases a consistent tree, and visitors browse and search the people who are safe to show. NOTES.md has the rules, and the open questions.

    ADMIN_EMAIL=you@example.com ADMIN_PASSWORD=a-long-password stet run --watch

Open http://127.0.0.1:8081, choose Staff sign-in, and load the three sample trees. Release one from its Release tab to put it on the front page. Invite colleagues on the Team screen, and `stet run` prints their mail. Any admin can demote or disable another.

To check a change, run `stet prove --thorough` and `stet test --thorough --scripts`. You need Node 22.15 or later, Chromium and Python 3.

## What's proved
- **Birth years** (src/births.stet). The narrowing never rules out a year that the records allow, and the records allow both ends of each range. It calls records contradictory exactly when they can't all be true. Two steps of that are checked on every call instead: that a contradiction's loop really is impossible, and that the ranges haven't drifted off the calendar. That it always finishes, and that a screen shows the range no wider, are only tested.
- **Who is shown** (src/exhibit.stet, src/privacy.stet). Everyone in the chart that's made for visitors has a recorded death, or was born over a century ago however the records are read. That holds by the release, and by the team's current records too. While those contradict each other, what's proved of them is less: nobody is shown who has been removed, or who has no death and an earliest birth year within the century. Every link in the chart joins two people who are in it.
- **Which dates are shown** (src/exhibit.stet). No birth range in that chart is narrower than the records of its own people make it.
- **Every change** (src/state.stet). Only an archivist or an admin releases, withdraws or deletes a tree. A release is a copy of the tree as it stood, with no contradiction. Each edit of a tree adds to its history under its author's name, and that history is never changed while the tree exists.

The compiler also checks that just three functions can look inside a saved tree (src/main.stet).

## What's only tested
- That the visitors' lists, searches and counts come from that chart, for the right tree and year, and that nobody who should be public is left out. One test plays a scene with a hidden person and without, and compares all that a visitor is sent. Another does so for sources and notes. Nothing checks how long a reply takes.
- Which records a contradiction names, and which are given as the reasons for a year.
- That parent links are sound, which is also checked at every save.
- Screens that are out of date, people acting at once, lost replies, crashes, and a tree of the largest size.
- Accounts, and everything on the page, including the diagram.

## Where things are
- **The reasoning** has no server in it. Read family, limits, births, contradictions, privacy and exhibit in src/, in that order.
- **The saved data** and its rules are in src/state.stet, and src/access.stet says who may see it. Visitors call src/gallery.stet.
- **The page** starts in site/src/app.stet. It uses Stet's look, data_table, zoomable, icons, dialog, toasts, tabs and combobox. It doesn't use tree_view, since a person has two parents and an item there has one, or panes, since the side panel has to become a bottom sheet on a phone.

Nothing that's worked out is saved, so the front page and its search go through every released tree. With 50 trees of 200 people, that took under a tenth of a second.

## Putting it online
Stet's pages are experimental, and `stet doc KNOWN.pages` lists their known bugs.

For a hosting service, run `stet release --verify --target x86_64-linux-gnu` and then `stet deploy docker`, which adds a Dockerfile and out/backup. Ship everything in out/, and give it these settings. `stet doc DEPLOY BACKUPS` has the rest.
- HOST=0.0.0.0 serves other machines, and PORT is 8080 by default. HOSTS lists the names that people call it by, separated by commas, such as notes.example.com or a router's nas.lan or nas.fritz.box. The server refuses any other, apart from an address or a local name such as localhost.
- STET_BEHIND_PROXY=https says that a proxy in front of it handles TLS. With no proxy, as on a local network, set it to `none`. Passwords and cookies then travel unencrypted.
- DATA is the folder that it saves in, which has to be on a disk that lasts. After the first start, set DATA_THERE=1, so that it won't start empty if that disk is missing. Back it up with `out/backup --from FOLDER --to NEW_FOLDER`, and never with cp.
- ADMIN_EMAIL and ADMIN_PASSWORD add an admin. Use an address that's yours, since its mail can reset the password. If no admin can sign in, a new address adds another.
- SMTP is the mail relay's HOST:PORT, and SMTP_LOGIN is user:password@HOST if it needs a login. MAIL_FROM is the sender's address, and SITE_URL is where a mail's links lead.
