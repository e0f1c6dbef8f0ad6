# Notes

## Rules that must always hold

| Who | May see | May do |
|-|-|-|
| A visitor | The sign-in form | Create an account |
| A newcomer | Their own name | Wait for the lab head to let them in |
| A technician | The pattern, and every sample, match and log entry | Report samples in their own name, and correct or remove those |
| The lab head | All that, and everyone's email address | All that for any sample. Accept, decline or withdraw a date. Let people in, give roles and change names |

- Nobody sees or does more than this table allows, and nobody reports a sample in another's name.
- The pattern is made of every dated sample, once each, and of nothing else. A sample never counts toward its own match.
- A position with fewer than thirty overlapping years is never offered or accepted. A year overlaps only if another dated sample grew in it, so gaps in the pattern don't count.
- A match is called firm exactly when its strongest position has at least three matches, a strength of at least 5.0, and at least 1.0 more than every other offered position, however few matches that has. Every screen agrees.
- No date is accepted or declined from a match that was shown before the pattern or the sample's rings last changed. The lab head has to look again.
- No date is accepted without a written reason, unless it's the sample's firm position at that moment.
- A date is accepted from the Undated screen only at a firm position. The year that the question named goes to the sample that has the question's code at that moment, or nothing is saved. No other sample changes.
- A decision is saved in the name of the lab head who made it. What an acceptance records was true when it was accepted, and never changes.
- A sample's rings can't change while its date is accepted.
- Once a sample has been on record without a year, only the lab head can give it one, or change or clear that.
- No ring is dated in the future.
- No two samples have the same code.
- While any practice sample is in the lab, no real sample is added, and no real sample's date is accepted. Removing the set removes only samples that came with it, and none of those changes its code.
- No import is saved with a filled column left out, apart from the download's three about accepted dates.
- Every change to a sample is logged as it happened, and the log is never rewritten.

## Other rules

### Samples
- **Rings** are numbered from the innermost, which is 1. A sample has 1 to 5,000 of them. In one of 1,000 or more, `1,104` could be one ring or two. So a report, a correction or an import is refused if its list has a one-digit number, a comma and a three-digit number with no space, even at the end or the start of a run. `104,1` is two rings.
- **Years** run from 15,000 BC, and 1 BC is followed by AD 1. The pattern's zoom gives them to a screen reader that way too. The year in UTC decides what's in the future.
- **Codes** that differ only in case, or in the spaces round them, are the same code.
- **A known year** joins the pattern on its reporter's word, and is never shown as an accepted one.
- **Removing a sample** is refused if it has changed in any way since it was shown, or while its date is accepted.

### Matching
- A year is narrow in the pattern when at least half of the dated samples that grew in it have a narrow ring there, even if only one did.
- **Strength.** Of a position's N overlapping years, a are narrow in the sample, b in the pattern, and m in both. Its strength is (N·m − a·b) · √N / √(a · b · (N − a) · (N − b)), or 0.0 if N·m − a·b isn't positive. It's rounded down to a tenth, exactly, and every comparison uses that figure.
- **Order.** Positions with equal scores are listed by the longer overlap, and then by the later year. Equal strengths are listed in the order of the best positions. An undated sample's screen opens at its strongest position, whatever its verdict.
- If a match falls short of firm only in its number of matches, its verdict says how many it has, and that three are needed.
- **The cross-check** counts a dated sample under the first of these that applies: confirmed, if its own year is its firm position; doubted, if another year is, even if its own isn't offered; unconfirmed, if its own year is offered; and otherwise as overlapping too little to check.

### Deciding
- **Accepting.** The lab head may accept any position that's offered. At any but the firm one, the form says that it needs a reason, and warns if others score higher. A blank note is then refused at that field, but every other refusal comes first.
- **An acceptance** records its position's strength, and whether it was "firm" or "on judgement". Both show with the date, in the log, and in the download's last two columns. The date stands until a lab head withdraws it, even if a sample behind it is corrected or has its own date withdrawn.
- **Leaving a sample undated** needs no note. The sample waits for the lab head again if its rings are corrected.
- **Looking again.** The pattern has changed whenever a dated sample is added, removed, or given other rings or another year. That's so even if the change is far from the match, or is the lab head's own withdrawal of this sample's date. A change to the pattern or to the sample's rings counts even if it has been undone.
- **The Undated screen** gives a lab head a button in each firm row, even one that was left undated. It names the firm position, and asks first, giving the strength. Confirming accepts that year with no note. The list keeps its order, the row goes, and a message says what was dated. Sorted by verdict, the rows go firm, tentative, and then no match. The buttons and all the columns fit in a window 1,280 pixels wide.
- **Its question** is the match that was shown, so looking again is pressing the row's button again. If the sample no longer has the question's code, the lab head is told that the code has changed. A change of case alone doesn't stop the question, and nor does any other correction to a label. If the button goes, the question goes too, with a notice.
- If there are several lab heads, the later decision wins, and the log shows both. Of two changes to someone's role, the later wins too.

### The practice set
- The lab head can load it into a lab that has no samples. It counts toward the pattern until they remove it, which also removes those of its samples whose dates they've accepted.
- While any of it is left, every report and import is refused, the lab head's too. The refusal says that the lab head has to remove the set first, and so do those two screens before they're filled in. The downloads are then named practice-samples.csv and practice-pattern.csv.
- A practice sample's screen and its correction form say that it's invented. A correction that changes its code, even just the case, is refused whole. The rest of it can be corrected, and its date decided.

### Files
- An imported file is saved whole or not at all. A download has accepted dates in three columns of their own, which an import ignores.
- A file with anything under a heading that the import doesn't know, or under none, is refused. The refusal names the first such cell's line and heading, or its column's number, and lists the headings that are read. A column with only blank cells is ignored. A heading's case and the spaces round it don't matter, and a space may stand for its underscore.

### People
- A name is given when an account is created or invited, and has 1 to 100 characters. A lab head changes their own on the Account screen, and anyone else's on the People screen. Two people may share one, and old entries show the current name.
- The page asks before it makes someone a lab head, or enables an account.

### Labs that an earlier release saved
- A date that was accepted before there were strengths stands, even with no reason. Its screen says that no strength was recorded, and its last two columns in the download are blank. One that was accepted as firm on fewer than three matches keeps that record, though the cross-check goes by today's rule.
- A lab with both real and practice samples keeps them. Its real samples can be corrected, left undated or removed, and their accepted dates stand. A practice sample that was given a new code still counts as invented.
