# Reviews

## 2027-01-08, of 72cef40
Two bugs were found. Neither loses data or shows anyone who should be hidden.

### What was tried
- 1,500 random trees and 5,270 later edits on the built server, against a separate solver. Years, their reasons, contradictions, who is shown, second names and search totals all agreed.
- 60 downloads and imports of trees with odd text, such as slashes, @, control characters and notes that look like GEDCOM. All came back the same. Also files with odd names, dates, deaths and families.
- A stranger, each role, a demoted and a disabled member, stale edits and releases, three writers at once, and a restart after a kill.
- On the page: two people editing one person, a double click, Back from a form, long and blank second names, a visitor's open tab during a correction and a withdrawal, and a tree of 1,000.

### Bugs
1. **Find a person drops every match after the 50th, and doesn't say so.**
   - Input: import 60 people named Mary Tuohy, born one a year from 1800 to 1859, with no places. Open Find a person, and leave it blank or type "mary tuohy".
   - Right answer: all 60 can be chosen. NOTES.md says that it "offers everyone while it's blank", and only gives a limit of 50 to the visitor's search, which says when it has more.
   - What it did: it offered 50, ending at 1849, with no sign of any more. "mary tuohy 1859" finds nobody. The visitor's Find a person and "Find the child" stop at 50 too. So in any tree with over 50 of one surname, typing it leaves out the youngest.
2. **The Workroom's list is refused once the center has a few hundred full trees.**
   - Input: import 180 trees of 1,000 people, each with two names, a place, a birth, a source and 1,000 characters of notes. With notes of 600 it took 260 trees, and with none 700.
   - Right answer: the list of trees. Neither NOTES.md nor README.md limits their number, and every import was accepted.
   - What it did: `trees/list` answered 507, "this needs more than a request's memory limit of 268435456 bytes". The Workroom waits for that query, and is the team's way to open, start or import a tree. The visitors' list still answered.

### For the owner to decide
README.md or NOTES.md names each of these gaps, and each could hurt someone.
1. **Should a link that the file says isn't by birth make someone public?** Ann was born in 1850, and her CHIL Con has no dates. With `ADOP` dated 1935, with `_MREL Step`, or with `STAT disproven` under his FAMC, he's linked with no warning. After a release he's public, as born 1864–1920. Only the line of skipped tags hints at it, without saying whose they are, and README.md doesn't list STAT among those to look for.
2. **Should a privacy mark get a warning?** Someone born in 1950, with `DEAT Y` and `RESN privacy`, is public after a release. The dialog only says "Skipped: 1 RESN".
3. **Should the Release tab list changed links?** Release Pat (born 1850) and Una (born 1880), and then link him as her parent. The tab is sent nobody, and the next release publishes the link. Then unlink them, and remove her death of 1950. Visitors still see both the link and the death, though the tab says that "whatever has been taken back" is hidden at once.
4. **Should generations have a limit?** Take 1,000 people, each the child of the two before, with the FAMs in reverse order and every seventh person born in 1850. The Workroom's list took 28 s, and the Release tab's query timed out, which puts Withdraw and Delete out of reach. Two such trees made the list time out. Two that were released as undated dead people, and then given those years, made the visitors' front page time out. It takes a team member who means to do it, but README.md only warns of about 1.5 s.
5. **Should an open-ended birth date silence a baptism?** A birth of `AFT 1880` with a CHR of 1885 gives no latest year, so that person stays hidden. The baptism's date gets no warning and isn't among the skipped tags.

## 2027-01-08, of 3e57499
This review looked where the one above didn't, mostly in Chromium. Two more bugs were found, and neither shows anyone who should be hidden. The code hasn't changed, so the two above are still open.

### What was tried
- The diagram: three marriages, 150 generated families in which relatives marry, 1,000 people side by side, a phone, and the keyboard. No two boxes overlapped, and whoever was selected came into view.
- Forms: odd years, imported text, edits that clash, and a colleague's change behind Remove, Delete and Release. Also a file that changed after it was looked over, and Back and a second tab after signing out.
- Accounts: inviting a member or a higher rank again, old links and a disabled member's, a changed password, ADMIN_EMAIL set to a member's address, and 200 races of two admins demoting each other. One admin was always left.
- An upgrade from 892c3de, which has no second names, with a form open. Lists, downloads, releases and histories were the same after it, and the old page was told to reload.
- Visitors' tabs across a restart and across New Year, and 15 open searches while the team edited. With 400 released trees of 1,000 people, the front page and a search each took about 2 s.
- Backups weren't tried. `stet deploy docker`, which makes out/backup, doesn't run with this copy of Stet.

### Bugs
1. **The diagram gives people the wrong parents when a couple are of different generations.**
   - Input: import these Tuohys, in this order. Michael (born 1780) has Pat (1805) and Denis (1820). Pat has John (1828), and Denis has Tom (1850). John has Mary (1855) and Nora (1857). Tom and Mary, who is his cousin's daughter, have Con (1880).
   - Right answer: Con is drawn as the child of Tom and Mary, and Nora as John's alone. The diagram is how SPEC.md has visitors read a family.
   - What it did: Tom's line goes into the top of Nora's box, and comes out of the bottom to join Mary's. So Nora looks like Tom's daughter, and Con like the son of two sisters. Visitors and the team both see that, and selecting Con highlights the same line. His panel is right. A line ran through someone else's box in 20 of the 150 generated families.
2. **Editing an imported source or place that has two lines runs its words together.**
   - Input: import a birth with `2 SOUR Register of baptisms, p. 12` and then `3 CONT 4 June 1830`, which gets no warning. Choose Edit, type " (film)" at the end of the birth's source, and save.
   - Right answer: it still cites page 12, as the panel did before the edit. Nobody changed that part.
   - What it did: the field opened as "Register of baptisms, p. 124 June 1830", and that was saved. The history doesn't keep the old source. A place of "Ayle" and "Feakle" on two lines became "AyleFeakle" in the same way. Editing only another field does no harm.

### For the owner to decide
1. **Should a correction reach the same person in another tree?** NOTES.md says that each tree stands alone. Import one file twice, with Una born in 1950 and `DEAT Y`, and release both trees. Then take her death out of one. A visitor's search still finds her in the other, so the team has to know of every copy.
2. **Should "Other parent" tell namesakes apart?** Pat has children with two wives, both entered as Mary Tuohy. Add a child then offers "Mary Tuohy" twice, with no years or place, so it's easy to link the wrong mother. Find a person gives both.
3. **Do a birth and a death outweigh a contradiction between themselves?** Release a man who was born in 1850 and died in 1910, and then mistype his death as 1810. He's hidden as someone who may be living, and so is his undated child. NOTES.md says that a death and a birth over a century ago "together outweigh a contradiction", but also that they only clear someone if one isn't in dispute. The program takes the safer of the two.
4. **Should a FAMS that makes no link get a warning, as a FAMC does?** A parent has `1 FAMS @F@`, and that FAM has a CHIL but no HUSB or WIFE. The import makes no link, and has no warning and no skipped tag.
