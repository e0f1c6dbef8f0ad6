# Reviews

## 2027-01-09, at cdd070e
I read the server, the shared code and the page, and tried the built server, the page in Chromium, and scenes. Two bugs turned up, both in rare cases. Neither is in the matching.

### Bugs, worst first
**1. A ring's number with a thousands comma is saved as two other rings, with no warning.**
- Input: on "Report a sample", enter the ring count `1,200` and the narrow rings `980, 1,050, 1,104`, and save.
- Right answer: rings 980, 1050 and 1104 are narrow, or the list is refused as unclear. The same form reads `1,200` as 1200, its own message says "1 to 5,000 rings", and nobody writes ring 50 as `050`.
- What it did: saved 1200 rings, narrow at 1, 50, 104 and 980, and said "The sample has been saved." An import does the same, and has no grid to show it: the row `A,2000,"1,204 1,500",1900` is saved as narrow at 1, 204 and 500, and joins the pattern. It takes a sample of 1,000 rings or more.

**2. If codes are corrected while the Undated screen's question is open, it dates a sample with another code, and names the wrong one as dated.**
- Input: OAK has 100 rings, narrow at 10, 23, 31, 50 and 76, and a last year of 2000. B-1 and B-2 are undated, with 40 rings each. B-1 is narrow at 3, 11, 20 and 30, and B-2 at 5. The lab head presses B-1's "Accept 1960". In another session the two codes are swapped, as for mixed-up tags: B-1 to T, B-2 to B-1, and T to B-2. The list behind the question follows. Then the lab head confirms "Accept 1960 for B-1?".
- Right answer: nothing is saved, and the lab head is asked again. NOTES.md says "What's saved is the sample and the year that the question named", and that the message "says what was dated".
- What it did: logged "accepted 1960" for B-2, and said "B-1 is dated to 1960." while the list showed B-1 as Tentative and Waiting. The date does go to the rings that were matched, so the pattern is right, but the lab head is told a date for the wrong tag.

### For the owner to decide
These follow the rules as written, and I saw each one.
- **One narrow ring can make a match firm.** In the practice set, correct PEG-01 to 30 rings with only ring 10 narrow. It's firm at 1525, with 5.4, and so can be accepted from the list with no reason. With only ring 22, or only ring 23, it is firm at another year. The list's question doesn't say that the match rests on one ring.
- **A guess can become "confirmed".** I accepted a sample with no match at 1930, on judgement. A second core with the same rings was then firm at 1930, with 9.1. Once that was accepted, the cross-check confirmed both, and listed the only known sample as unconfirmed. README.md names the same wood under two codes, but not this result.
- **A technician can undo "Leave undated".** They correct their sample's ring count, and correct it back. It's Waiting again with the same rings, and the lab head's note is left only in the history.
- **A technician can move a sample whose year the lab head gave by a correction.** Changing the count from 40 to 50 kept the last year, and moved every narrow ring ten years earlier in the pattern. They can remove that sample too.
- **A lab head can date a sample with no overlap and no reason,** by typing the year in "Correct the report". It's shown as "Known year".
- **A file that's cut short in its last year is imported.** A last line of `A,100,3,19` is dated AD 19.
- **Back forgets the Undated screen's order and page,** after a visit to a sample. Every date on judgement needs such a visit.

README.md already names these, and they still happen:
- The cross-check took 23 seconds for 6,000 samples over 2,000 years. For 20,000, which one import allows, it fails after 30, and the page says "The server can't be reached", though other calls are answered. 300 undated samples of 5,000 rings stop the undated list too.
- A technician can remove an undated sample and report it again with its matched year as known. The cross-check then confirms it.
- Once a mistyped oak is corrected, both it and the beam that was dated from it are doubted.
- "Accept" in an open question overrules another lab head's "Leave undated" and its note, unseen.

### Tried, and found right
- About 35 unusual CSV files, codes that look alike, and a download of formula-like text imported again. Notes of only Unicode spaces don't count as a reason.
- Accepting 1 BC, AD 1 and 14000 BC, in an English and a German browser.
- Double clicks on a row's button, on the question and on "Look again", and a held Enter key. A reload or Back with a note typed. A date that's replaced while "Withdraw" is asking, and two corrections at once.
- 78 acceptances from the list at once, of which one was saved. A repeat, a killed server, a lost network, a visitor, a technician, and a lab head who's demoted while the question is open.
- 2,500 samples, and samples of up to 5,000 rings over 17,000 years, in the browser. The widest row fits 1,280 pixels beside a scroll bar.

## 2027-01-09, at e9bf1c9
The code is the same as in the review above, so its two bugs are still open. I looked where it didn't: accounts, drafts, the correction form, the charts, tables that change while they're open, and the saved files. I used the built server, and the page in Chromium. One small bug turned up, which changes no saved data.

### Bug
**3. The pattern's zoom gives a screen reader the wrong number for every year BC.**
- Input: report one sample, with 100 rings and a last year of 44 BC. Open Pattern, and read the two Zoom sliders in Chromium's accessibility tree.
- Right answer: "143 BC" and "44 BC", as in the legend's "Showing 143 BC–44 BC". NOTES.md says that 1 BC is followed by AD 1, and every other year that the app gives is written that way.
- What it did: "First year shown" is "-142", and "Last year shown" is "-43". Someone who takes the minus for BC is a year out. What's drawn is right.

### For the owner to decide
These break no rule, and I saw each one.
- **The warning to look again can name a year that the lab head wasn't looking at.** It compares best positions, though a sample now opens at its strongest. A has 100 rings, narrow at 4, 9, 15, 22, 26, 33, 41, 47, 52, 58, 63 and 69, and a last year of 1900. U has 100, narrow at 33, 41, 47, 52, 58, 63, 69, 80, 91 and 97, and its screen offers "Accept 1900", as firm. Someone reports U's rings under another code, with a last year of 1500. The button turns into "Accept 1500", and the warning says "The best position was 1969 (0), and is now 1500 (+10)", with no word of 1900.
- **An import drops a column whose heading it doesn't know, and doesn't say so.** With the headings `site` and `note`, the row is saved with no source and no notes. Importing the mended file is then refused, since its codes are taken.
- **Enter in "Ring count" saves the report,** before the narrow rings and the year below it are typed. The sample has then been on record without a year, so a technician can't add the one that they know. They have to ask the lab head, or remove it and report it again.
- **A correction that isn't saved yet is lost without a question,** on a reload or a press on the menu. A new report is kept as a draft.
- **An unsaved report stays in the browser's storage after signing out.** The next person to sign in isn't shown it, but can read it with the browser's tools.

### Tried, and found right
- 51 samples in the browser against a separate model, on a pattern with gaps, years BC and this year. Twenty had a tie for the strongest position. The opening position, both lists, the chart's marks and the undated list's strongest year all agreed.
- The Undated screen when its first firm row arrives, when the last row of its last page is accepted, and when its reader is promoted or disabled. Searches of the samples for years BC, accents and "1,200".
- Two correction forms on one sample, which stop the second save whether or not the same field changed. A correction while "Remove" is asking. The longest report, corrected. Ten odd ring counts, and a code and a source with line breaks.
- A report's draft across a reload, a second tab, another account, and a server that's down as it's saved. Jumping through the history from one sample to another, and letting go of a drag outside the chart.
- Inviting an address that's taken, in other capitals, or twice with two roles. An old link, a disabled one, a double click on "Delete", and restarts with another ADMIN_EMAIL or ADMIN_PASSWORD.
- Paging through 343 log entries while more arrive. A second server on the same folder is refused, and a saved file that's cut short opens with a warning.
- Six cross-checks of 6,000 samples at once, during which a report and a sign-in were answered at once. With 20,000 dated samples, the server restarts in under a second, the pattern opens in 5 seconds, and pointing at a year takes 1.
