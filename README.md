# Sinsir

A heritage center's family trees. Genealogists enter people, parent links, deaths and whatever birth years they can bracket. The app narrows everyone's possible birth years, shows which records set them, and names the records that contradict each other. An archivist releases a consistent tree, and visitors browse and search the people who are safe to show, by either of their names. Trees come in and go out as GEDCOM files. NOTES.md has the rules.

    ADMIN_EMAIL=you@example.com ADMIN_PASSWORD=a-long-password stet run --watch

Open http://127.0.0.1:8081, choose Staff sign-in, and load the three sample trees. Release one from its Release tab to put it on the front page. Invite colleagues on the Team screen, and `stet run` prints their mail. Any admin can demote or disable another.

To check a change, run `stet prove --thorough` and `stet test --thorough --scripts`. You need Node 22.15 or later, Chromium and Python 3.

## GEDCOM files
The Workroom imports a GEDCOM 5.5.1 file as a new tree, and samples/tuohy.ged is one to try. The team's download is in a tree's "About this tree" panel, and includes the living. A visitor's is above the public diagram.

**An import skips** all but a person's first two NAMEs, one place, birth, baptism, death, notes and parents. So it loses sex, marriages, divorces, burials, occupations, later names, addresses, pictures, notes on events or families, and any source but an event's first. Days and months go too, and so does a couple's FAM if it has no children, and a baptism's date if a birth gave the latest year. Two skips can matter to who is public, so look for them among the skipped tags:
- A burial (BURI) isn't a death.
- A privacy mark (RESN) hides nobody.

**An import leaves out links that aren't by birth,** each with a warning, since a parent's dates could clear a child who may be living. Case doesn't matter in these marks:
- A PEDI other than birth, under the child's FAMC or CHIL, leaves out that FAM's links.
- An ADOP leaves out those of the FAM that it points to. If it points to none, it leaves out those of every FAM that isn't marked PEDI birth.
- A STAT other than proven, under the FAMC, leaves out that FAM's.
- A _FREL leaves out the HUSB's, and a _MREL the WIFE's, unless it says natural, birth or biological. It can be under the CHIL or the FAMC.

A parent who is also in an unmarked FAM of that child's stays linked through it, though the marked FAM's warning still names them. No other mark is read, so a child whose adoption is only in a note, or in another tag, is linked as if by birth. Earlier imports stay as they are, and "Putting it online" says what to look for in them.

**A download guesses** at what we don't record:
- The surname is the last word, with any Ó, Ní, Uí, Mac or Nic just before it. That's wrong for "Pat Tuohy Jr", "Seán O Brien", "Máire de Búrca" or "Mac Giolla Phádraig", and a name of one word becomes a surname. A second NAME has no TYPE, such as married or aka.
- A lone or first-linked parent is HUSB, even a mother. Two parents share a FAM whether or not they married. Nobody has a SEX.
- A place is written as a residence, even if it came from a birth or a baptism.
- BEF and AFT include the year that they name, which other programs may not assume. An imported ABT goes back as BET … AND, and a baptism as the birth's latest year.
- A visitor's file doesn't mark which years were worked out.

Two tags of our own carry the rest. _EXACT has a text that GEDCOM would alter, such as a name with a slash, and is ignored if someone has since changed the words above it. _PARENT has the source of one parent's link. Other programs may drop both. Links come back grouped by FAM, so a tree with tangled contradictions may then have different ones named first.

## What's proved
The proofs are about the server's answers, and not the page. They take Stet's store and sign-in on trust. They don't show that an answer comes within the server's limits on time and memory, or that the team's queries answer at all. Below, records *clear* someone if they give a death, or only allow a birth over a century ago.

- **Birth years** (src/births.stet). The narrowing never rules out a year that the records allow, and the records allow both ends of each range. It calls records contradictory exactly when they can't all be true. Two of its steps are checked on every call instead: that a contradiction it has found is real, and that the ranges haven't drifted off the calendar.
- **Charts** (src/chart.stet). While the records agree, a chart has just those ranges, and marks one as worked out exactly when it's narrower than the bracket that was entered. That the team's query sends that chart is only tested.
- **Contradictions** (src/contradictions.stet, src/workbench.stet). The team is sent a contradiction exactly when a tree's records can't all be true. The records that each one names are that tree's, and can't all be true even by themselves.
- **Parent links** (src/links.stet). Every save checks that each link joins two different people of the tree, and that nobody has over two parents, or one twice. It's proved that the check asks exactly that.
- **Who is shown** (src/privacy.stet, src/exhibit.stet). The release clears everyone who is shown, using only the records of those who are shown. So nobody is cleared by a hidden relative.
- **Corrections** (src/doubts.stet, src/privacy.stet). Everyone who is shown is still in the team's current records, and is cleared by them too. While those contradict each other:
  - Someone with no death is hidden if any records that agree among themselves put their birth within the century.
  - Someone is only shown if records that agree among themselves clear them, and no others show a birth to be later than those allow. A death and an entered birth over a century ago are also enough together.
  - Hiding someone whose death is only disputed by a child's birth is only tested.
- **What's taken back** (src/retractions.stet, src/exhibit.stet).
  - A name, second name, place or part of a heading is only shown if the release and the current records both have it. A changed main name hides the person. A changed title becomes "A family tree", and the rest go blank.
  - Someone may have been released with a death, but with no death year or entered latest birth year over a century ago. They're hidden if their birth years or death change, or a released parent is unlinked.
  - While the current records agree, nobody who is hidden in these ways clears a relative.
- **Who isn't left out** (src/privacy.stet, src/access.stet). While the current records agree, anyone who isn't taken back is shown if they have a death or an entered latest birth year over a century ago, both there and in the release.
- **Which facts are shown** (src/exhibit.stet). Deaths and links are the release's, even if the team has since changed them. Nobody appears twice, and the links are exactly those between two people who are shown. Each birth range is just what the released records of those people make it.
- **What visitors are sent** (src/access.stet, src/gallery.stet). The five points above hold of the diagram's query. The claims cover that query and these three, so a new one needs its own:
  - The list of families counts just the people in those diagrams.
  - A search's hits, total and counts of children come from them too. It lists nobody twice, and counts each person who matches once.
  - A visitor's file is written from the diagram's data and nothing else. It's refused exactly when the diagram is, and that refusal is the same for a hidden tree as for one that doesn't exist.
- **Every change** (src/state.stet). Only an archivist or an admin releases, withdraws or deletes a tree. A release is a copy of the tree as it stood, with no contradiction. Each edit of a tree adds to its history under its author's name, and that history is never changed while the tree exists.
- **Releasing** (src/releases.stet, src/publication.stet).
  - A release only succeeds for the revision that the archivist sent, and saves that tree. A withdrawal leaves no release.
  - The Release tab is sent any new heading, and everyone whom a release would at once show anew, or with a different name, second name, place or date. It's also sent the names and place of everyone else whom visitors don't already see, since they may appear in later years. It isn't sent new or removed links.
  - The preview is refused exactly when a tree is empty or contradicts itself, and otherwise has what a release would show.
- **Importing** (src/gedcom/, src/imports.stet). Each step below is proved by itself. That the people who are read reach the saved tree unchanged is only tested.
  - A file that's accepted gives 1 to 1,000 people, and no year after this one.
  - An INDI is read as dead exactly when it has `DEAT Y`, or a DEAT that doesn't say N and has a usable date other than AFT. So AFT dates alone are never read as a death.
  - Joining two birth brackets gives the narrowest that has both. That all of a person's birth dates are joined like this is only tested.
  - The save stores the tree that it's given, adds one history entry, and changes no other tree and no release. That the new tree's id is unused is checked on every call.

The compiler also checks that just three functions can look inside a saved tree (src/main.stet).

## What's only tested
- That the narrowing always finishes.
- That someone whom only public relatives clear is shown. A slow, plain search is compared on generated trees and corrections.
- That someone who is taken back clears no relative in current records that contradict each other.
- That whoever is shown is dead or over a hundred whichever of the contradicting records turn out to be wrong, unless both their birth and their death do. And that a slip of a few years hides no bystander.
- That the order of a reply and its "worked out" marks give nothing away. Eight tests each play a scene with a secret and without, and compare all that a visitor is sent: a hidden person, a hidden person's birth, a tree of the living, an unreleased entry, what a name and place were corrected to, an unreleased second name, sources and notes, and a hidden person in an imported file. Nothing checks how long a reply takes.
- Which year it is, and the ages in share/ages.stet. The claims share those with the code.
- Which names a search matches, which fifty come first, and that the team's tables and Find a person match as a visitor's search does and list each person once.
- That a contradiction names no needless record, how it's worded, and which records are given as the reasons for a year.
- That the history names each part of a person that an edit changed.
- That a valid release is accepted, the wording of the preview's refusal, the count of who is off show, the order and years of those who may appear later, and the team's labels of who is hidden and why.
- That an import makes no link that the file marks as not by birth, and makes the others. That's tried on generated mixes of the marks.
- When a baptism gives the latest year, and that one which doesn't is given a true reason.
- The rest of an import: reading a file's lines, which dates are usable and what years they give, names, places, sources, notes, links, warnings, skipped tags, refusals, and giving people their random ids.
- What a download says, and that the team's comes back the same when it's imported. That's tried on the samples, on generated families and text, and on the largest tree. No other genealogy program has read our files, and none of theirs has been imported.
- Screens that are out of date, people acting at once, lost replies, crashes, and a tree of the largest size.
- That the Workroom lists 500 full trees, and that no query holds every tree in memory at once.
- That a diagram's lines stay clear of other people's boxes, and only join on the way to a true child. That's tried on generated families in which anyone may marry anyone.
- That a form shows line breaks as spaces and saves only what was edited, and that Find a person offers every match.
- Accounts, and everything else on the page.

## Where things are
- **The reasoning** has no server in it. Read family, limits, births, contradictions, doubts, retractions, privacy and exhibit in src/, in that order.
- **The saved data** and its rules are in src/state.stet, and src/access.stet says who may see it. Visitors call src/gallery.stet.
- **GEDCOM** is in src/gedcom/, which has no server in it either. Start with reading and writing.
- **The diagram** is worked out in site/src/geometry.stet, which calls layers, placement and knots in that order.
- **The page** starts in site/src/app.stet. It uses Stet's look, data_table, zoomable, uploads, icons, dialog, toasts, tabs and combobox. It doesn't use tree_view, since a person has two parents and an item there has one, or panes, since the side panel has to become a bottom sheet on a phone.

## Limits on size
The number of trees is only limited by the server's memory, and by the 30 seconds that a request may take. Nothing that's worked out is saved, so the Workroom's list goes through every tree, and the front page and its search through every released one, a tree at a time. These figures are for 500 released trees of 1,000 people:

| Each person has | Workroom | Front page | Search | Server's memory |
|-|-|-|-|-|
| Two names, a place, a birth, a source and 1,000 characters of notes | 3 s | 4 s | 6 s | 1.5 GB |
| Every text at its longest, in letters of four bytes | 12 s | 16 s | 18 s | 9 GB |

They grow in step with the trees. So on that machine, the Workroom would time out at about 5,000 trees of the first kind, and a search at about 2,500. The trees should fit in half of the server's memory, and it refuses to save more once three quarters is in use.

Generations and contradictions have no limit, and they cost time. Each contradiction in a tree of 1,000 adds about 1.5 ms. A tree that's linked on purpose into a loop of 1,000 generations adds about 1.5 s to the workroom's list and, if it has been released, to each visitor's front page and search. Several such trees add up. One that's made on purpose of 1,000 generations and 141 contradictions took 27 s, so two of those would time the list out.

In the browser, the diagram of 1,000 people takes about a second to appear. One whose lines skip hundreds of generations took 4 s.

A file is sent twice, to be looked over and to be saved, since nothing is kept in between. An ordinary one of 19 MB took 0.4 s and about 170 MB each time, and one of five million lines took 1.4 s and up to 720 MB. An import may use 1 GiB. A file that's made to raise millions of warnings needs more, so it fails with the server's own error and saves nothing.

## Putting it online
Stet's pages are experimental, and `stet doc KNOWN.pages` lists their known bugs.

A release from before second names refuses the data that this one saves, so take a backup before you upgrade.

An upgrade leaves earlier imports as they are, so look in their original files for these, and correct the trees by hand:
- A DEAT that's dated only with AFT. Early releases saved it as a death with no year, which can't be told from `DEAT Y`, so it still makes that person public.
- An ADOP, a STAT, a _FREL or a _MREL. Early releases linked those children as if by birth, so their parents may still clear them.

For a hosting service, run `stet release --verify --target x86_64-linux-gnu` and then `stet deploy docker`, which adds a Dockerfile and out/backup. Ship everything in out/, and give it these settings. `stet doc DEPLOY BACKUPS` has the rest.
- HOST=0.0.0.0 serves other machines, and PORT is 8080 by default. HOSTS lists the names that people call it by, separated by commas, such as notes.example.com or a router's nas.lan or nas.fritz.box. The server refuses any other, apart from an address or a local name such as localhost.
- STET_BEHIND_PROXY=https says that a proxy in front of it handles TLS. With no proxy, as on a local network, set it to `none`. Passwords and cookies then travel unencrypted.
- DATA is the folder that it saves in, which has to be on a disk that lasts. After the first start, set DATA_THERE=1, so that it won't start empty if that disk is missing. Back it up with `out/backup --from FOLDER --to NEW_FOLDER`, and never with cp.
- ADMIN_EMAIL and ADMIN_PASSWORD add an admin. Use an address that's yours, since its mail can reset the password. If no admin can sign in, a new address adds another.
- SMTP is the mail relay's HOST:PORT, and SMTP_LOGIN is user:password@HOST if it needs a login. MAIL_FROM is the sender's address, and SITE_URL is where a mail's links lead.
