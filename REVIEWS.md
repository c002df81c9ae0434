# Reviews

## 2027-01-08, of 72cef40
Two bugs were found. Neither loses data or shows anyone who should be hidden.

### What was tried
- 1,500 random trees and 5,270 later edits on the built server, against a separate solver. Years, their reasons, contradictions, who is shown, second names and search totals all agreed.
- 60 downloads and imports of trees with odd text, such as slashes, @, control characters and notes that look like GEDCOM. All came back the same. Also files with odd names, dates, deaths and families.
- A stranger, each role, a demoted and a disabled member, stale edits and releases, three writers at once, and a restart after a kill.
- On the page: two people editing one person, a double click, Back from a form, long and blank second names, a visitor's open tab during a correction and a withdrawal, and a tree of 1,000.

### Bugs
1. **Find a person drops every match after the 50th, and doesn't say so.**
   - Input: import 60 people named Mary Tuohy, born one a year from 1800 to 1859, with no places. Open Find a person, and leave it blank or type "mary tuohy".
   - Right answer: all 60 can be chosen. NOTES.md says that it "offers everyone while it's blank", and only gives a limit of 50 to the visitor's search, which says when it has more.
   - What it did: it offered 50, ending at 1849, with no sign of any more. "mary tuohy 1859" finds nobody. The visitor's Find a person and "Find the child" stop at 50 too. So in any tree with over 50 of one surname, typing it leaves out the youngest.
2. **The Workroom's list is refused once the center has a few hundred full trees.**
   - Input: import 180 trees of 1,000 people, each with two names, a place, a birth, a source and 1,000 characters of notes. With notes of 600 it took 260 trees, and with none 700.
   - Right answer: the list of trees. Neither NOTES.md nor README.md limits their number, and every import was accepted.
   - What it did: `trees/list` answered 507, "this needs more than a request's memory limit of 268435456 bytes". The Workroom waits for that query, and is the team's way to open, start or import a tree. The visitors' list still answered.

### For the owner to decide
README.md or NOTES.md names each of these gaps, and each could hurt someone.
1. **Should a link that the file says isn't by birth make someone public?** Ann was born in 1850, and her CHIL Con has no dates. With `ADOP` dated 1935, with `_MREL Step`, or with `STAT disproven` under his FAMC, he's linked with no warning. After a release he's public, as born 1864–1920. Only the line of skipped tags hints at it, without saying whose they are, and README.md doesn't list STAT among those to look for.
2. **Should a privacy mark get a warning?** Someone born in 1950, with `DEAT Y` and `RESN privacy`, is public after a release. The dialog only says "Skipped: 1 RESN".
3. **Should the Release tab list changed links?** Release Pat (born 1850) and Una (born 1880), and then link him as her parent. The tab is sent nobody, and the next release publishes the link. Then unlink them, and remove her death of 1950. Visitors still see both the link and the death, though the tab says that "whatever has been taken back" is hidden at once.
4. **Should generations have a limit?** Take 1,000 people, each the child of the two before, with the FAMs in reverse order and every seventh person born in 1850. The Workroom's list took 28 s, and the Release tab's query timed out, which puts Withdraw and Delete out of reach. Two such trees made the list time out. Two that were released as undated dead people, and then given those years, made the visitors' front page time out. It takes a team member who means to do it, but README.md only warns of about 1.5 s.
5. **Should an open-ended birth date silence a baptism?** A birth of `AFT 1880` with a CHR of 1885 gives no latest year, so that person stays hidden. The baptism's date gets no warning and isn't among the skipped tags.
