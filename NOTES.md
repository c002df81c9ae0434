# Notes

## Rules that must always hold
Who may see and do what:
- A **visitor** has no account. They browse, search and download the public people of released trees, and change nothing.
- A **genealogist** sees every tree in full, starts, imports and downloads trees, and enters and corrects their records.
- Only an **archivist** or an admin can also release, withdraw and delete trees, and invite genealogists.
- An **admin** can also give out roles. Nobody gets an account without an invitation.

Birth years:
- A person's possible birth years are exactly those that the records allow.
- Either parent is 14 to 70 when a child is born, counted as the child's birth year minus the parent's.
- Nobody is born after this year, after their own death, or more than a year after a parent's. No longest life is assumed.
- Records are only called contradictory if they can't all be true, and none is named that isn't part of the trouble.
- A parent link joins two different people of one tree. Nobody has more than two parents, or the same one twice.

Releases:
- What's released is the tree as the archivist saw it, and its records never contradict each other. Nothing that's entered later reaches a visitor until it's released again.
- Every name, second name and place that a visitor sees, in any year, was listed on the Release tab for some release of that tree.
- Every change to a tree is in its history, under the name of whoever made it, and the history is never rewritten.

Privacy:
- A person is public only if a death is recorded, or their latest possible birth year is over a century ago. That has to be true of every day of that year, and goes by today's date. So someone born by 1927 appears on 1 January 2028, with no new release.
- A hidden person never appears in a visitor's diagram, download, searches or counts. They never make a relative public, and a visitor never sees a date that was inferred from them.
- Visitors never see sources or notes, since those may name the living.
- A correction that means someone may be living hides them at once, without waiting for an archivist, and even if it contradicts other records.
- A contradiction hides everyone who may be living, whichever of its records is the wrong one, even though a watchful visitor could notice.
  - Anyone who is named in one is hidden, unless a birth or a death of their own that isn't in dispute clears them.
  - Whether or not it has been named yet, a birth or a death clears nobody if any line of records makes it too early, and nor does a link that any line contradicts. So a slip, even in a hidden person's dates, can take relatives off show, and just who goes can depend on which contradiction is named first.
  - A recorded death and a recorded birth over a century ago together outweigh a contradiction, unless they contradict each other. Then that person is hidden.

What the team has taken back since a release:
- A visitor never sees, or finds by searching, a name, second name, place or heading that the current records no longer have. Any difference counts, even of case or a fada. A second name, place, district or introduction that differs is shown blank, and hides nobody. A title that differs is shown as "A family tree".
- A person is *taken back* if they're removed, or their main name differs. So is someone who was released with a death, but with neither an entered latest birth year nor a death year over a century ago, if their entered birth years or their death year differ, or their death or a released link to a parent is gone.
- Whoever is taken back is hidden. They clear no relative, in the release or in the current records, and no date is inferred from them. Their new dates can still contradict a relative's and hide them.
- Putting an entry back as it was released brings it back. Sources and notes never count.
- Anyone else whom the release clears stays on show as long as current records that agree clear them too, even by an entry that hasn't been released.

The page:
- Unless the records make someone their own ancestor, no line of a diagram passes through the box of someone whom it doesn't join. Lines may cross, but they only join where that leads from a parent to their own child.
- Saving a form never changes a field that nobody edited, or runs two words together.
- A search lists and counts each person once, however many of their names match.

GEDCOM files:
- The team's download has everyone in the current records, with the years as entered, and its button says that it includes the living. Importing it gives the same names, second names, places, entered years, deaths, sources, notes and links.
- A visitor's file has just the people, names, places, years, deaths and links that the diagram and its panels show at that moment. It tells nothing more, even by its ids, order or gaps, and is refused just as the diagram is.
- An import saves the whole tree or nothing, and changes no other tree. The new tree is unreleased, and has one history entry.
- An import only records a death for `DEAT Y` or a DEAT with a usable date, and never from an AFT date alone.
- An import never makes a link that the file marks as not by birth. Case doesn't matter in these marks, and a blank one counts:
  - A PEDI other than birth, under the child's FAMC or CHIL, marks that FAM's links. So does a STAT other than proven, under the FAMC.
  - An ADOP marks the links of the FAM that it points to. If it points to none that's in the file, it marks those of every FAM that doesn't say PEDI birth.
  - A _FREL marks the HUSB's link in every FAM, and a _MREL the WIFE's, unless it says natural, birth or biological. It can be under the CHIL or the FAMC.

## Other rules that a user would notice
Entering records:
- A year that's entered is from 1000 to this year. A death can be recorded without its year.
- A person may have a second name of up to 80 characters, and spaces alone mean none. It's shown under the main one, as "also Mary O'Brien", in their panel, the People table, search results, Find a person and the Release tab, but not in the diagram's boxes or under "Other parent". The history says when it changed, but not what it was.
- Contradictory records are saved and then named, even a loop that makes someone their own ancestor. They're left out of the narrowing until they're mended. Each is named in one contradiction at a time, so mending one may bring up another.
- Removing a person removes their parent links. To enter them again makes a new person, who waits for a release. Their name stays in the tree's history, which only the team sees.
- Each tree stands alone. Someone who is entered in two is judged in each by that tree's records.
- A one-line field shows each saved line break as a space. If its text is changed, those are saved as spaces. If it's left alone or put back as it was, they stay line breaks.
- Escape or a click outside a dialog asks before it throws typing away. Cancel doesn't ask.
- Only an archivist or an admin can load the sample trees, and only while there are no trees.

Releasing:
- Visitors see a tree's title, district and introduction, and a public person's names and place, as they were typed. So the archivist has to check on the Release tab that those name nobody living.
- That tab lists everyone whom the release would keep hidden, with the team's years for them, in order of their latest possible birth. The list is always whole, and stays after the release. A tree that can't be released has none, and its preview gives the tab's reason and no diagram.
- The tab's count of those who are off show for an edit of their own includes anyone who was removed, or whose own new dates no longer clear them. It leaves out those who only went with a relative, and those whom the release hides anyway.
- A released tree in which nobody is public looks to a visitor as if it didn't exist.
- An empty tree can't be released, and a released one has to be withdrawn before it's deleted. Its history is deleted with it.

Searching:
- A search covers both of a person's names and their place, and each word may come from any of them. It ignores case, fadas and apostrophes, and any other punctuation or symbol separates words. So "sean obrien" and "O'Brien, Sean" both find Seán O'Brien.
- The visitor's search of all trees reads the first 200 bytes, and lists the first 50 matches by main name. With no word in it, it finds nobody.
- Find a person, and the search for a relative to link, offer every match. That's everyone while they're blank, and nobody for punctuation alone.
- A table searches all of its cells, and shows every row until a word is typed.

Importing a GEDCOM file:
- Along with the warnings, the team first sees the file's counts of people, links and contradictions. Nothing is saved until they confirm.
- A file is refused if it's over the limits, isn't UTF-8, doesn't begin with HEAD and end with TRLR, has a malformed line or a repeated id, or has no people. The refusal gives the reason and any line at fault. A byte order mark, blank lines, indents and any line ending are accepted.
- Each INDI is a person. Their name is the first NAME, with slashes as spaces and spare spaces dropped, or else "Unknown". Their second name is the second NAME, tidied in the same way, or none if that's empty. Their place is that of the first residence that has one, or else of a birth, or else of a baptism. Their NOTEs become their notes, each on a new line.
- A plain birth date gives its year, without the day or the month. ABT, CAL and EST give five years either way, within 1000 and this year. BEF gives a latest year and AFT an earliest, including the year named, and BET … AND gives both. Case doesn't matter. Any other date is unusable, and so is one with a day that its month never has, or that names a year which the forms would refuse.
- Several usable birth dates give the bracket that spans them all. Those that span every year, such as BEF 1850 with AFT 1940, give no years.
- If the birth dates give no latest year, the first plain baptism date (CHR or BAPM) gives it, unless it's before the earliest year of any of them. A later baptism doesn't stand in for it. If they do give one, baptism dates are dropped with no warning, even those that are unusable or on the event's own line.
- Only a plain date gives a year of death, and `DEAT N` is no death even with one. Of several deaths, the first with a year is kept, or else the first that counts.
- A source is an event's first SOUR's text or title, then a comma and any PAGE. A birth has the sources of the events that gave its years, with semicolons between. If none gave any, it has the first source of a birth or else of a baptism.
- A FAM links its HUSB and WIFE to each CHIL in the file's order, leaving out any link that the forms would refuse. One with no children leaves no trace. A FAMC alone makes no link and gets a warning, and a FAMS alone makes none and gets no warning.
- Text over a limit is cut. Each cut, each pointer to a missing source or note, and each other date, death, death year or link that's left out gets one warning, with its line, its person and the reason.
- Any other line is skipped and counted by its tag, such as a third NAME, a marriage or a note on an event. What's under it isn't counted again, and nor is the header.

Downloading one:
- A birth is a plain year, BET … AND, BEF or AFT. The last two include the year that they name, which other programs may not assume. So an imported ABT goes back as BET … AND, and a baptism as the birth's latest year. A death with no year is `DEAT Y`, and a place is always a residence.
- A second name is a second NAME, with no TYPE. In both, the surname is the last word, with any Ó, Ní, Uí, Mac or Nic just before it, in either case. That's wrong for some, such as "Pat Tuohy Jr" and "Máire de Búrca".
- Children with the same parents share one FAM, whether or not those married, and people point back to their FAMs. A lone or first-linked parent is HUSB, even a mother, and nobody has a SEX. Links come back grouped by FAM, so a tree with tangled contradictions may then have different ones named first.
- Two tags are our own, and other programs may drop them. _EXACT has a text that GEDCOM would alter, such as a name with a slash, and is ignored if someone has since changed the words above it. _PARENT has the source of one parent's link.
- A visitor's file lists people from the eldest, and doesn't mark which years were worked out. A year before 1 is written as B.C. The team's preview has no download.
- The file is named after the tree's title, and has no heading in it. An empty tree's file has no people, so it can't be imported.
