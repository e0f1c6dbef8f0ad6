# Notes

## Open questions about the spec
- Should `104,1` be refused as `1,104` is? It's read as two rings, since that comma can't be a thousands comma.
- Should a change of case alone, from B-1 to b-1, stop the Undated screen's question? It doesn't, since those are the same code.

## Rules that must always hold

| Who | May see | May do |
|-|-|-|
| A visitor | The sign-in form | Create an account |
| A newcomer | Their own name | Wait for the lab head to let them in |
| A technician | The pattern, and every sample, match and log entry | Report samples, and correct or remove their own |
| The lab head | All that, and everyone's email address | All that for any sample. Accept, decline or withdraw a date. Let people in, give roles and change names |

- Only the lab head accepts, declines or withdraws a date.
- Only a lab head accepts a date from the Undated screen, and only at a firm position. The year that the question named goes to the sample that has the question's code at that moment, or nothing is saved. No other sample changes.
- No date is accepted or declined from a match that was shown before the pattern or the sample's rings last changed. The lab head has to look again.
- A match is called firm exactly when its strongest position has at least three matches, a strength of at least 5.0, and at least 1.0 more than every other offered position. Every screen agrees.
- No date is accepted without a written reason, unless it's the sample's firm position at that moment. One that was accepted before there were strengths stands.
- What an acceptance records was true when it was accepted, and never changes.
- A sample never counts toward its own match.
- A position with fewer than thirty overlapping years is never offered or accepted. A year overlaps only if another dated sample grew in it, so gaps in the pattern don't count.
- The pattern is made of every dated sample, once each, and of nothing else.
- Once a sample has been on record without a year, only the lab head can give it one, or change or clear that.
- A decision is saved in the name of the lab head who made it.
- A sample's rings can't change while its date is accepted.
- While any practice sample is in the lab, no real sample is added, and no real sample's date is accepted.
- Removing the practice set removes only samples that came with it, and none of those changes its code.
- No ring is dated in the future.
- Only its reporter or the lab head changes a sample, and nobody reports one in another's name.
- No two samples have the same code.
- No import is saved with a filled column left out, apart from the download's three about accepted dates.
- Every change to a sample is logged as it happened, and the log is never rewritten.
- Nobody but a lab head changes the name of an existing account.
- Nobody outside the lab sees or changes a sample.

## Other rules
The owner has decided these, where the brief was silent:
- A year is narrow in the pattern when at least half of the dated samples that grew in it have a narrow ring there. Where only one sample covers a year, that sample decides.
- A match is a narrow ring in a narrow year. A mismatch is a narrow ring in an ordinary year, or an ordinary ring in a narrow year. An ordinary ring in an ordinary year scores nothing.
- Of a position's N overlapping years, a are narrow in the sample, b in the pattern, and m in both. Its strength is (N·m − a·b) · √N / √(a · b · (N − a) · (N − b)), or 0.0 if N·m − a·b isn't positive. It's rounded down to a tenth, exactly, and every comparison uses that figure. Equal strengths are listed in the order of the best positions.
- A match that isn't firm is tentative if its strongest position has at least 4.0. Otherwise, or if nothing is offered, there's no match.
- If a match falls short of firm only in its number of matches, its verdict says how many it has, and that three are needed. A position with fewer still counts as a rival. A date that was accepted as firm before three were needed keeps that record, though the cross-check goes by today's rule.
- An undated sample's screen opens at its strongest position, whatever its verdict. At a firm one, the form doesn't warn that others score higher.
- On the Undated screen, a lab head has a button in each firm row, even one that was left undated. It names the firm position, and asks first, giving the strength. Confirming accepts that year with no note. The list keeps its order, the row goes, and a message says what was dated.
- In a window 1,280 pixels wide, those buttons and all the columns fit without scrolling sideways.
- The lab head may accept any position that's offered. At any but the firm one, the form says that it needs a reason, and a blank note is refused at that field. Every other refusal comes first. Leaving a sample undated needs no note.
- An acceptance records its position's strength, and whether it was "firm" or "on judgement". Both show with the date, in the log, and in the download's last two columns, which an import ignores. Either kind joins the pattern.
- A date that was accepted before there were strengths has neither. Its screen says so, and its two columns are blank.
- The cross-check counts a dated sample under the first of these that applies: confirmed, if its own year is its firm position; doubted, if another year is, even if its own isn't offered; unconfirmed, if its own year is offered; and otherwise as overlapping too little to check.
- Sorted by verdict, the undated samples go firm, tentative, and then no match.
- A technician can only correct the year of a sample that has always had one.
- A known year joins the pattern on its reporter's word, and is never shown as an accepted one. The log is the check on that.
- An accepted sample joins the pattern. Its date stands until a lab head withdraws it, even if a sample behind it is corrected.
- Two codes are two samples, even if they're the same wood.
- If there are several lab heads, the later decision wins, and the log shows both. One can overrule another's "Leave undated" without having seen it. Of two changes to someone's role, the later wins too.
- There's no limit on a lab's size.
- There's one region. One server keeps one lab's one pattern.
- The server needn't know whether a lab head really read a match.
- A practice sample that an earlier release let someone give a new code still counts as invented, and is removed with the set.

And the app does these:
- Rings are numbered from the innermost, which is 1. A sample has 1 to 5,000 of them.
- Years run from 15,000 BC, and 1 BC is followed by AD 1. The pattern's zoom gives a screen reader its two years as the legend writes them.
- Positions with equal scores are listed by the longer overlap, and then by the later year.
- The lab head can load an invented practice set into a lab that has no samples. It counts toward the pattern until they remove it, which also removes any of its samples whose dates they've accepted.
- Otherwise, a sample whose date is accepted can't be removed until that's withdrawn. Withdrawing it doesn't withdraw other dates that it helped to find.
- While any practice sample is in the lab, every report and import is refused, the lab head's too. The refusal says that the lab head has to remove the set first, and so do those two screens before they're filled in.
- A correction that changes a practice sample's code, even just its case, is refused whole. The rest of it can be corrected, and its date decided.
- A practice sample's screen and its correction form say that it's invented. While there's one in the lab, the downloads are named practice-samples.csv and practice-pattern.csv.
- A lab that was saved with both kinds keeps them. Its real samples can still be corrected, left undated or removed, and a date that was accepted earlier stands until it's withdrawn.
- Removing a single sample is refused if it has changed in any way since it was shown.
- The pattern has changed whenever a dated sample is added, removed, or given other rings or another year. That's so even if the change is far from the match, or has been undone, or is the lab head's own withdrawal of this sample's date. A correction to a sample's own rings counts even if it has been undone, too.
- On the Undated screen, the match that was shown is the one in the question. If the pattern or the sample's rings change before it's confirmed, nothing is saved, and the lab head is told to look again. So too if the sample no longer has the question's code, and then they're told that its code has changed. No other correction to a label stops them. The list follows changes, so looking again is pressing the row's button again. If the button has gone, the question goes too, with a notice.
- A sample that the lab head has left undated waits for them again if its rings are corrected.
- An imported file is saved whole or not at all, and one that's over README.md's limits has to be split. A download has accepted years in a column of their own, which an import ignores.
- A file with anything under a heading that the import doesn't know, or under none, is refused. The refusal names the first such cell's line and heading, or its column's number, and lists the headings that are read. A column with only blank cells is ignored. A heading's case and the spaces round it don't matter, and a space may stand for its underscore.
- A name is given when an account is created or invited, and has 1 to 100 characters. A lab head changes their own on the Account screen, and anyone else's on the People screen. Two people may share one, and old entries show the current name.
- The page asks before it makes someone a lab head, or enables an account.
- The year in UTC decides what's in the future.
- Codes that differ only in case, or in the spaces round them, are the same code.
