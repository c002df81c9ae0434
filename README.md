# Sinsir

Sinsir keeps a heritage center's family trees, and shows them to the public without giving away anyone who may be living. Genealogists enter people, parent links, deaths and whatever birth years they can bracket. The app narrows everyone's possible birth years, and names any records that contradict each other. An archivist releases a tree once its records agree. Visitors can then browse and search those whose death is recorded, or who were born over a century ago.

## Try it
Start the server from this folder. It makes an admin's account from these two settings.

    ADMIN_EMAIL=you@example.com ADMIN_PASSWORD=a-long-password stet run --watch

1. Open http://127.0.0.1:8081, choose **Staff sign-in**, and sign in with that address and password.
2. Choose **New tree**, give it the title The Tuohys, and choose **Start the tree**.
3. Choose **Add a person**, and add Nora Tuohy with no dates.
4. In her panel, choose **Add a child**, and add Tom Tuohy with 1920 as both his earliest and his latest birth year. Add Úna Tuohy in the same way, with 1945.
5. Open the **Release** tab, and choose **Release to the public**.
6. Open the same address in a private window, as a visitor would, and choose **The Tuohys**.

The two diagrams now show these births.

| | The team sees | A visitor sees |
|-|-|-|
| Nora Tuohy | 1875–1906 | 1850–1906 |
| Tom Tuohy | 1920 | 1920 |
| Úna Tuohy | 1945, marked as hidden | nothing |

A parent is taken to be 14 to 70 when a child is born. So Tom's birth puts Nora's in 1906 or earlier, which makes her public, and Úna's puts it in 1875 or later. But Úna may be living. A visitor can't find her, sees that Nora has "1 child shown", and gets only the years that follow from Tom's.

An empty Workroom also offers three sample trees. You invite colleagues on the Team screen, and `stet run` prints their mail. Any admin can demote or disable another. NOTES.md has the rest of the rules.

## Importing and downloading
The Workroom imports a GEDCOM 5.5.1 file as a new tree, and samples/tuohy.ged is one to try. The team downloads a whole tree from its "About this tree" panel, and a visitor downloads the public part from above its diagram. A download has to guess at surnames, and at which parent is the husband.

An import keeps only each person's first two names, one place, birth, death, notes and parents, and the sources of births and deaths. So it loses such things as sex, marriages, occupations and pictures. Before it saves anything, it lists its warnings and the tags that it skipped. Read those, since they can matter to who is public:
- A burial (BURI) isn't read as a death, and a privacy mark (RESN) hides nobody.
- A link is left out, with a warning, if a PEDI, an ADOP, a STAT, a _FREL or a _MREL says that it isn't by birth. A child whose adoption is only in a note, or in another tag, is linked as if by birth.
- A parent who is also in an unmarked FAM of that child's stays linked through it, though the marked FAM's warning still names them. A _FREL or a _MREL leaves that parent out of every FAM.

## What's proved, and what's only tested
The proofs are about the server's answers, and not the page. They take Stet's store and sign-in on trust. Like the code, they're given the year and the ages in share/ages.stet, so those are only tested. They don't show that an answer comes within the server's limits on time and memory, or that the team's queries answer at all. Below, records *clear* someone if they give a death, or only allow a birth over a century ago.

### Are the birth years right?
It's proved that:
- While the records agree, the narrowing never rules out a year that they allow, and they allow both ends of each range. A chart marks a range as worked out exactly when it's narrower than what was entered.
- The team is sent a contradiction exactly when a tree's records can't all be true. The records that it names can't all be true even by themselves.
- The check on every save accepts links exactly when each joins two different people of the tree, and nobody has over two parents, or one twice.

Two steps are checked on every call instead: that a contradiction is real, and that the ranges haven't drifted off the calendar. It's only tested that the narrowing finishes, that the team is sent that chart, that a contradiction names no needless record, and that the wording and the reasons for a year are right.

### Are the living kept hidden?
It's proved that:
- The release clears everyone who is shown, using only the records of those who are shown. Each birth range is just what those records make it, and the links are exactly the released ones between them.
- The list of families, a search's hits and counts, and a visitor's file all come from those same diagrams. Nobody is listed or counted twice.
- A hidden tree is refused just as one that doesn't exist is.

The compiler also checks that just three functions can look inside a saved tree. It's only tested that the order of a reply and its "worked out" marks give nothing away. For that, eight scenes are played with a secret and without, and all that a visitor is sent is compared. Nothing checks how long a reply takes.

### Does a correction take effect at once?
It's proved that:
- Everyone who is shown is still in the current records, and is cleared by them too. Their death and links are still the release's.
- While the current records contradict each other, someone with no death is hidden if any records that agree put their birth within the century. Someone is only shown if records that agree clear them and no others make a birth later than those allow, or if they have both a death and an entered birth over a century ago.
- A name, a place or a part of a heading is only shown if the release and the current records both have it.
- Whoever is *taken back*, as NOTES.md defines it, is hidden. While the current records agree, they clear no relative.

It's only tested that they clear no relative while the records contradict each other, and that someone whose death is only disputed by a child's birth is hidden. Tests also show that whoever is shown is dead or over a hundred whichever records turn out to be wrong, unless both their birth and their death do.

### Is anyone hidden needlessly?
It's proved that, while the current records agree, anyone who isn't taken back is shown if their own death or entered birth clears them, both there and in the release. It's only tested that someone whom only public relatives clear is shown, and that a slip of a few years hides no bystander.

### Is a release what the archivist saw?
It's proved that:
- Only an archivist or an admin releases, withdraws or deletes a tree. A release is a copy of the revision that they sent, and has no contradiction. A withdrawal leaves no release.
- The Release tab is sent any new heading, everyone whom a release would show anew or differently, and the names and place of everyone who may appear later. It isn't sent new or removed links.
- The preview is refused exactly when a tree is empty or contradicts itself, and otherwise has what a release would show.
- Each edit adds to a tree's history under its author's name, and that history never changes while the tree exists.

It's only tested that a valid release is accepted, and that the history says what an edit changed. The same goes for the Release tab's counts, order and wording, and for the team's labels of who is hidden and why.

### Can an import be trusted?
It's proved that:
- A file that's accepted gives 1 to 1,000 people, and no year after this one.
- Someone is read as dead exactly when they have `DEAT Y`, or a DEAT that doesn't say N and has a usable date other than AFT.
- Joining two birth brackets gives the narrowest that has both.
- The save stores the tree that it's given, adds one history entry, and changes no other tree and no release. That its id is unused is checked on every call.

The rest is only tested, including which dates are usable, that all of a person's are joined, which links are left out, and that the people who are read reach the save unchanged. Downloads are only tested too, including that the team's comes back the same when it's imported. No other genealogy program has read our files, and none of theirs has been imported.

### Does everything else work?
The rest is only tested. That covers which names a search matches and which come first, the diagram's lines, the forms, accounts and the rest of the page. It also covers screens that are out of date, people acting at once, lost replies, crashes, the largest tree and file, and a Workroom of 500 full trees.

## Limits on size
A tree holds up to 1,000 people, and a GEDCOM file may have 20,000,000 bytes. The number of trees is only limited by the server's memory, and by the 30 seconds that a request may take. Nothing that's worked out is saved, so the Workroom's list goes through every tree, and the front page and its search through every released one, a tree at a time. These figures are for 500 released trees of 1,000 people:

| Each person has | Workroom | Front page | Search | Server's memory |
|-|-|-|-|-|
| Two names, a place, a birth, a source and 1,000 characters of notes | 3 s | 4 s | 6 s | 1.5 GB |
| Every text at its longest, in letters of four bytes | 12 s | 16 s | 18 s | 9 GB |

They grow in step with the trees. So on that machine, the Workroom would time out at about 5,000 trees of the first kind, and a search at about 2,500. The trees should fit in half of the server's memory, and it refuses to save more once three quarters is in use.

Generations and contradictions have no limit, and they cost time. Each contradiction in a tree of 1,000 adds about 1.5 ms. A tree that's linked on purpose into a loop of 1,000 generations adds about 1.5 s to the workroom's list and, if it has been released, to each visitor's front page and search. Several such trees add up. One that's made on purpose of 1,000 generations and 141 contradictions took 27 s, so two of those would time the list out. A tree of 1,000 generations that's tangled on purpose can also time out its own Release tab, and the look at its file before an import.

In the browser, the diagram of 1,000 people takes about a second to appear. One whose lines skip hundreds of generations took 4 s.

A file is sent twice, to be looked over and to be saved, since nothing is kept in between. An ordinary one of 19 MB took 0.4 s and about 170 MB each time, and one of five million lines took 1.4 s and up to 720 MB. An import may use 1 GiB. A file that's made to raise millions of warnings needs more, so it fails with the server's own error and saves nothing.

## Putting it online
Stet's pages are experimental, and `stet doc KNOWN.pages` lists their known bugs.

A release from before second names refuses the data that this one saves, so take a backup before you upgrade.

An upgrade leaves earlier imports as they are, so look in their original files for these, and correct the trees by hand:
- A DEAT that's dated only with AFT. Early releases saved it as a death with no year, which can't be told from `DEAT Y`, so it still makes that person public.
- An ADOP, a STAT, a _FREL or a _MREL. Early releases linked those children as if by birth, so their parents may still clear them.

For a hosting service, run `stet release --verify --target x86_64-linux-gnu` and then `stet deploy docker`, which adds a Dockerfile and out/backup. Ship everything in out/, and give it these settings. `stet doc DEPLOY BACKUPS` has the rest.
- HOST=0.0.0.0 serves other machines, and PORT is 8080 by default. HOSTS lists the names that people call it by, separated by commas, such as notes.example.com or a router's nas.lan or nas.fritz.box. The server refuses any other, apart from an address or a local name such as localhost.
- STET_BEHIND_PROXY=https says that a proxy in front of it handles TLS. With no proxy, as on a local network, set it to `none`. Passwords and cookies then travel unencrypted.
- DATA is the folder that it saves in, which has to be on a disk that lasts. After the first start, set DATA_THERE=1, so that it won't start empty if that disk is missing. Back it up with `out/backup --from FOLDER --to NEW_FOLDER`, and never with cp.
- ADMIN_EMAIL and ADMIN_PASSWORD add an admin. Use an address that's yours, since its mail can reset the password. If no admin can sign in, a new address adds another.
- SMTP is the mail relay's HOST:PORT, and SMTP_LOGIN is user:password@HOST if it needs a login. MAIL_FROM is the sender's address, and SITE_URL is where a mail's links lead.

## Changing it
To check a change, run `stet prove --thorough` and `stet test --thorough --scripts`. You need Node 22.15 or later, Chromium and Python 3. AGENTS.md says where things are, and what to watch for.

The page uses Stet's look, data_table, zoomable, uploads, icons, dialog, toasts, tabs and combobox. It doesn't use tree_view, since a person has two parents and an item there has one. Nor does it use panes, since the side panel has to become a bottom sheet on a phone.
