# Notes

## Open questions about the spec
The brief leaves these open. Each says what the app does today.

1. **When is a year narrow in the pattern?** When at least half of the dated samples that grew in it have a narrow ring there. Where only one sample covers a year, that sample decides.
2. **What are a match and a mismatch?** A match is a narrow ring in a narrow year. A mismatch is a narrow ring in an ordinary year, or an ordinary ring in a narrow year. An ordinary ring in an ordinary year scores nothing, or the longest overlap would nearly always win.
3. **May a technician add the year later?** Not to a sample that has been on record without one, since they could copy it from the match and go round the lab head. They can only correct the year of a sample that has always had one.
4. **Should the lab head approve known years too?** Today a known year joins the pattern on its reporter's word, and is never shown as an accepted one. So a technician can still get a matched year in. They can remove their undated sample, even one that the lab head has left undated, and report it again with that year and the same code. Or they can report any year, and correct it to the best position. The log shows both. Only approving each known year would stop this.
5. **Does an accepted sample join the pattern?** Yes. It's left out of its own match, but a sample that was dated with its help is not. So if a beam is dated from an oak whose year was mistyped, and the oak is corrected, the beam keeps its date and says that the oak fits better at the mistyped year. The alternative is to reopen a date when a sample behind it changes.
6. **What if the same wood is reported twice?** Under two codes it's two samples, and each counts toward the other's match, with a perfect fit. The alternative is to record which timber a sample came from, and leave all of that timber out.
9. **If there are several lab heads, must one see another's decision first?** Not a decision to leave a sample undated, which another can overrule from a screen that doesn't show it yet. Of two changes to someone's role, the later wins.
10. **How large may a lab be?** There's no limit, but a screen that takes over 30 seconds fails. README.md has the sizes. A limit would turn away real labs, and the alternative is to work out those screens a page at a time.
11. **Is there more than one region?** No. One server keeps one lab's one pattern.

## Rules that must always hold

| Who | May see | May do |
|-|-|-|
| A visitor | The sign-in form | Create an account |
| A newcomer | Their own name | Wait for the lab head to let them in |
| A technician | The pattern, and every sample, match and log entry | Report samples, and correct or remove their own |
| The lab head | All that, and everyone's email address | All that for any sample. Accept, decline or withdraw a date. Let people in, give roles and change names |

- Only the lab head accepts, declines or withdraws a date.
- No date is accepted or declined from a match that was shown before the pattern or the sample's rings last changed. The lab head has to look again.
- A sample never counts toward its own match.
- A position with fewer than thirty overlapping years is never offered or accepted. A year overlaps only if another dated sample grew in it, so gaps in the pattern don't count.
- The pattern is made of every dated sample, once each, and of nothing else.
- Once a sample has been on record without a year, only the lab head can give it one, or change or clear that.
- A decision is saved in the name of the lab head who made it.
- A sample's rings can't change while its date is accepted.
- While any practice sample is in the lab, no real sample is added, and no real sample's date is accepted.
- Removing the practice set removes only samples that came with it, and none of those changes its code.
- No ring is dated in the future.
- Only its reporter or the lab head changes a sample, and nobody reports one in another's name.
- No two samples have the same code.
- Every change to a sample is logged as it happened, and the log is never rewritten.
- Nobody but a lab head changes the name of an existing account.
- Nobody outside the lab sees or changes a sample.

## Other rules
- Rings are numbered from the innermost, which is 1. A sample has 1 to 5,000 of them.
- Years run from 15,000 BC, and 1 BC is followed by AD 1.
- Positions with equal scores are listed by the longer overlap, and then by the later year.
- The lab head can load an invented practice set into a lab that has no samples. It counts toward the pattern until they remove it, which also removes any of its samples whose dates they've accepted.
- Otherwise, a sample whose date is accepted can't be removed until that's withdrawn. Withdrawing it doesn't withdraw other dates that it helped to find.
- While any practice sample is in the lab, every report and import is refused, the lab head's too. The refusal says that the lab head has to remove the set first, and so do those two screens before they're filled in.
- A correction that changes a practice sample's code, even just its case, is refused whole. The rest of it can be corrected, and its date decided.
- A practice sample's screen and its correction form say that it's invented. While there's one in the lab, the downloads are named practice-samples.csv and practice-pattern.csv.
- A lab that was saved with both kinds keeps them. Its real samples can still be corrected, left undated or removed, and a date that was accepted earlier stands until it's withdrawn.
- Removing a single sample is refused if it has changed in any way since it was shown.
- The lab head may accept any position that's offered, and not only the best.
- The pattern has changed whenever a dated sample is added, removed, or given other rings or another year. That's so even if the change is far from the match, or has been undone, or is the lab head's own withdrawal of this sample's date. A correction to a sample's own rings counts even if it has been undone, too.
- A sample that the lab head has left undated waits for them again if its rings are corrected.
- An imported file is saved whole or not at all, and one that's over README.md's limits has to be split. A download has accepted years in a column of their own, which an import ignores.
- A name is given when an account is created or invited, and has 1 to 100 characters. A lab head changes their own on the Account screen, and anyone else's on the People screen. Two people may share one, and old entries show the current name.
- The page asks before it makes someone a lab head, or enables an account.
- The year in UTC decides what's in the future.
- Codes that differ only in case, or in the spaces round them, are the same code.
