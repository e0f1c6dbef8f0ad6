# Notes

## Open questions about the spec
The brief leaves these open. Each says what the app does today.

1. **When is a year narrow in the pattern?** When at least half of the dated samples that grew in it have a narrow ring there. Where only one sample covers a year, that sample decides.
2. **What are a match and a mismatch?** A match is a narrow ring in a narrow year. A mismatch is a narrow ring in an ordinary year, or an ordinary ring in a narrow year. An ordinary ring in an ordinary year scores nothing, or the longest overlap would nearly always win.
3. **May a technician add the year later?** Not to a sample that's on record without one, since they could copy it from the match and go round the lab head. The lab head can, and a technician can only correct the year of a sample that has always had one. Nothing can stop someone from reporting a guess as a known year, so a known year is never shown as an accepted one.
4. **Does an accepted sample join the pattern?** Yes. It's left out of its own match, but a sample that was dated with its help is not.
5. **Is there more than one region?** No. One server keeps one lab's one pattern.

## Rules that must always hold

| Who | May see | May do |
|-|-|-|
| A visitor | The sign-in form | Create an account |
| A newcomer | Their own name | Wait for the lab head to let them in |
| A technician | The pattern, and every sample, match and log entry | Report samples, and correct or remove their own |
| The lab head | All that, and everyone's email address | All that for any sample. Accept, decline or withdraw a date. Let people in and give roles |

- Only the lab head accepts, declines or withdraws a date.
- No date is accepted or declined from a match that was shown before the pattern or the sample's rings last changed. The lab head has to look again.
- A sample never counts toward its own match.
- A position with fewer than thirty overlapping years is never offered or accepted. A year overlaps only if another dated sample grew in it, so gaps in the pattern don't count.
- The pattern is made of every dated sample, once each, and of nothing else.
- Once a sample has been on record without a year, only the lab head can give it one, or change or clear that.
- A decision is saved in the name of the lab head who made it.
- A sample's rings can't change while its date is accepted.
- No ring is dated in the future.
- Only its reporter or the lab head changes a sample, and nobody reports one in another's name.
- No two samples have the same code.
- Every change to a sample is logged as it happened, and the log is never rewritten.
- Nobody outside the lab sees or changes a sample.

## Other rules
- Rings are numbered from the innermost, which is 1. A sample has 1 to 5,000 of them.
- Years run from 15,000 BC, and 1 BC is followed by AD 1.
- Positions with equal scores are listed by the longer overlap, and then by the later year.
- The lab head can load an invented practice set into a lab that has no samples. It counts toward the pattern until they remove it, which also removes any of its samples whose dates they've accepted.
- Otherwise, a sample whose date is accepted can't be removed until that's withdrawn. Withdrawing it doesn't withdraw other dates that it helped to find.
- A removal is refused if the sample has changed in any way since it was shown.
- The lab head may accept any position that's offered, and not only the best.
- The pattern has changed whenever a dated sample is added, removed, or given other rings or another year. That's so even if the change is far from the match, or has been undone, or is the lab head's own withdrawal of this sample's date. A correction to a sample's own rings counts even if it has been undone, too.
- A sample that the lab head has left undated waits for them again if its rings are corrected.
- An imported file is saved whole or not at all. A download has accepted years in a column of their own, which an import ignores.
- The page asks before it makes someone a lab head, or enables an account.
- The year in UTC decides what's in the future.
- Codes that differ only in case, or in the spaces round them, are the same code.
