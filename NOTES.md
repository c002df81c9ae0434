# Notes

## Rules that must always hold
Who may see and do what:
- A **visitor** has no account. They browse, search and download the public people of released trees, and change nothing.
- A **genealogist** sees every tree in full, starts, imports and downloads trees, and enters and corrects their records.
- An **archivist** can also release, withdraw and delete trees, and invite genealogists.
- An **admin** can also give out roles. Nobody gets an account without an invitation.

Birth years:
- A person's possible birth years are exactly those that the records allow.
- Either parent is 14 to 70 when a child is born, counted as the child's birth year minus the parent's.
- A year of death narrows births. Nobody is born after their own death, or more than a year after a parent's. No longest life is assumed.
- Records are only called contradictory if they can't all be true, and none is named that isn't part of the trouble.
- A parent link joins two different people of one tree. Nobody has more than two parents, or the same one twice.

Releases:
- Only an archivist releases or withdraws a tree.
- A tree is never released while its records contradict each other.
- What's released is the tree as the archivist saw it. Nothing that's entered later reaches a visitor until it's released again.
- People appear by themselves as the years pass. In a released tree, someone born by 1927 appears on 1 January 2028, with no new release.
- Every name, second name and place that a visitor sees, in any year, was listed on the Release tab for some release of that tree.
- Every change to a tree is in its history, under the name of whoever made it, and the history is never rewritten.

Privacy:
- A person is public only if a death is recorded, or their latest possible birth year is over a century ago.
- A hidden person never appears in a visitor's diagram, download, searches or counts.
- A hidden person never makes a relative public. The released records of those who are shown are enough to clear each of them.
- A visitor never sees a date that was inferred from a hidden person.
- A correction that means someone may be living hides them at once, without waiting for an archivist, and even if it contradicts other records.
- A contradiction hides everyone who may be living, whichever of its records is the wrong one, even though a watchful visitor could notice.
- A recorded death and a recorded birth over a century ago together outweigh a contradiction, unless they contradict each other. Then that person is hidden.
- Visitors never see sources or notes, since those may name the living.

What the team has taken back since a release:
- A visitor never sees, or finds by searching, a name, second name, place or heading that the current records no longer have.
- An edit never shows a visitor anything that wasn't released.
- Someone whose main name differs from the release's is hidden.
- Someone who was released with a death, but with neither an entered latest birth year nor a death year over a century ago, is hidden if their entered birth years or their death year differ, if their death is gone, or if a released link to one of their parents is gone.
- Whoever is hidden like this clears no relative, and no date is inferred from them.
- A second name, place, district or introduction that differs is shown blank. A title that differs is shown as "A family tree".
- Putting an entry back as it was released brings it back. Sources and notes never count.
- Apart from these, anyone is shown whom their own birth or death clears, both in the release and in current records that agree.

Diagrams:
- No line passes through the box of someone whom it doesn't join, unless the records make someone their own ancestor.
- With the same exception, lines may cross, but they only join where that leads from a parent to their own child.

Forms:
- Saving a form never changes a field that nobody edited, or runs two words together.

Searches:
- A search lists and counts each person once, however many of their names match.

GEDCOM files:
- Importing the team's download of a tree gives the same names, second names, places, entered years, deaths, sources, notes and links.
- The team's download has everyone in the current records, with the years as entered and never those worked out. Its button says that it includes the living.
- A visitor's file has just the people, names, places, years, deaths and links that the diagram and its panels show at that moment. It tells nothing more, even by its ids, order or gaps, and is refused just as the diagram is.
- An import saves the whole tree or nothing, and changes no other tree. The new tree is unreleased, and has one history entry.
- An import only records a death for `DEAT Y` or a DEAT with a usable date, and never from an AFT date alone.
- An import never makes a link that the file marks as not by birth, with a PEDI, an ADOP, a STAT, a _FREL or a _MREL. README.md says which links each one marks.
- A parent who is in two of a child's FAMs stays linked through one that's unmarked. A _FREL or a _MREL is about the parent themselves, so it leaves out their link in every FAM.

## Other rules that a user would notice
- "Over a century ago" has to be true of every day of that year, so in 2027 it means 1926 or earlier.
- A year that's entered is from 1000 to this year, and nobody is taken to be born after this year.
- A death can be recorded without its year.
- A person may have a second name, of up to 80 characters. Spaces alone mean none. The history says when it changed, but not what it was.
- A change to a released person's second name only takes that name off show, and doesn't hide them.
- A second name is shown under the main one, as "also Mary O'Brien", in a person's panel, the People table, search results, Find a person and the Release tab. The diagram's boxes have only the main name.
- In a diagram, a line that skips a generation passes between the boxes of that row.
- Contradictory records are saved and then named, even a loop that makes someone their own ancestor.
- Contradicting records are left out of the narrowing until they're mended. Each is named in one contradiction at a time, so mending one may bring up another.
- Anyone who is named in a contradiction is hidden until it's mended, unless a birth or a death of their own that isn't in dispute clears them.
- While records contradict each other, a birth or a death clears nobody if any line of records makes it too early, and nor does a link that any line contradicts. That holds whether or not the contradiction has been named yet, but doesn't hide someone who has both a recorded death and a recorded birth over a century ago, if those two agree.
- So a slip, even in a hidden person's dates, can take relatives off show for a while. Just who goes can depend on which contradiction is named first.
- Someone whom the release clears, and who isn't taken back, stays on show as long as the current records clear them too, even if that's by an entry that hasn't been released.
- Someone who is taken back clears nobody in the current records either, but their new dates can still contradict a relative's and hide them.
- Any difference in a name, second name, place or heading counts, even of case or a fada. A released year counts as over a century ago by today's date, and not the release's.
- Removing a person removes their parent links, and hides them from visitors at once. To enter them again makes a new person, who waits for a release. Their name stays in the tree's history, which only the team sees.
- A released tree in which nobody is public looks to a visitor as if it didn't exist.
- Visitors see a tree's title, district and introduction, and a public person's names and place, as they were typed. The archivist has to check that those name nobody living, so the Release tab has each heading and person that visitors would see anew or differently.
- The Release tab also lists everyone whom the release would keep hidden, with the team's years for them, in order of their latest possible birth. That list is always whole, and stays after the release. A tree that can't be released has none.
- The Release tab's count of those who are off show for an edit of their own includes anyone who was removed, or whose own new dates no longer clear them. It leaves out those who only went with a relative, and those whom the release hides anyway.
- The preview of a tree that can't be released gives the Release tab's reason, and no diagram.
- A tree holds up to 1,000 people. An empty one can't be released, and a released one has to be withdrawn before it's deleted. Its history is deleted with it.
- A tree's generations and contradictions have no limit. README.md gives the cost.
- Each tree stands alone. Someone who is entered in two is judged in each by that tree's records.
- An archivist can load the sample trees, but only while there are no trees.
- A visitor's search covers both names and the place, and each word may come from any of them. It lists the first 50 matches, by main name. It ignores case, fadas and apostrophes, and any other punctuation or symbol separates words. So "sean obrien" and "O'Brien, Sean" both find Seán O'Brien. A search with no word in it finds nobody.
- The team's tables and Find a person match words in the same way. With no word typed, a table shows every row. Find a person offers every match, however many there are, and so does the search for a relative to link. That's everyone while it's blank, and nobody for punctuation alone.
- A one-line field shows each saved line break as a space. If its text is changed, those are saved as spaces. If it's left alone or put back as it was, they stay line breaks.
- "Other parent" lists someone's partners by main name alone, even if two share it.
- Escape or a click outside a dialog asks before it throws typing away. Cancel doesn't ask.

Importing a GEDCOM file:
- The team first sees the file's counts of people, links and contradictions, its warnings and its skipped tags. Nothing is saved until they confirm.
- A file is refused if it's over 20,000,000 bytes, isn't UTF-8, doesn't begin with HEAD and end with TRLR, has a malformed line or a repeated id, or has no people or over 1,000. The refusal gives the reason and any line at fault. A byte order mark, blank lines, indents and any line ending are accepted.
- Each INDI is a person. Their name is the first NAME, with slashes as spaces and spare spaces dropped, or else "Unknown". Their second name is the second NAME, tidied and cut in the same way, or none if that's empty. Their place is that of the first residence that has one, or else of a birth, or else of a baptism.
- A plain birth date gives its year. ABT, CAL and EST give five years either way, within 1000 and this year. BEF gives a latest year and AFT an earliest, including the year named, and BET … AND gives both. Case doesn't matter.
- Any other date is unusable. So is one with a day that its month never has, or that names a year which the forms would refuse, even after ABT.
- Several usable birth dates give the bracket that spans them all. Those that span every year, such as BEF 1850 with AFT 1940, give no years.
- Whenever the birth dates give no latest year, the first plain baptism date (CHR or BAPM) gives it, unless it's before the earliest year of any of them. A later baptism doesn't stand in for it, and each that's left out gets a warning with the reason.
- When the birth dates give a latest year, a baptism's date gets no warning, even if it's unusable or on the event's own line.
- Only a plain date gives a year of death. `DEAT N` is no death, even with a date. Nor is a DEAT whose only usable dates are AFT, unless it says Y. Of several deaths, the first with a year is kept, or else the first that counts.
- A source is the first SOUR's text or title, then a comma and any PAGE. A birth has the sources of the events that gave its years, with semicolons between. If none gave any, it has the first source of a birth or else of a baptism.
- A person's NOTEs become their notes, each on a new line.
- A FAM links its HUSB and WIFE to each CHIL in the file's order, leaving out any link that the forms would refuse. A FAMC alone makes no link. Nor does a FAMS, which gets no warning.
- An ADOP whose FAMC isn't in the file points to no FAM. A blank PEDI, STAT, _FREL or _MREL leaves its links out. A link gets one warning however many marks it has.
- Text over a limit is cut. Each cut, each pointer to a missing source or note, and each date, death, death year or link that's left out gets a warning with its line and person, apart from those baptism dates.
- Any other line is skipped and counted by its tag, such as a third NAME. What's under it isn't counted again, and nor is the header.

Downloading one:
- A birth is a plain year, BET … AND, BEF or AFT. A death with no year is `DEAT Y`. A place is a residence.
- A second name is a second NAME. In both, the surname is the last word, with any Ó, Ní, Uí, Mac or Nic just before it, in either case.
- Children with the same parents share one FAM, and people point back to their FAMs. A lone or first-linked parent is HUSB.
- A visitor's file lists people from the eldest, as the diagram's data does. A year before 1 that was worked out is written as B.C. The team's preview has no download.
- The file is named after the tree's title, and has no heading in it. An empty tree's file has no people, so it can't be imported.
