# Years the Trees Remember

A web app for a tree-ring lab, written in Stet. Technicians report which rings of a wood sample are narrow, by a form or a CSV file. The app pools the dated samples into a regional pattern, slides each undated one along it, lists the best and the strongest positions, and says whether the match is firm, tentative or no match. The lab head decides whether to accept a date, and gives a reason for any but the firm position, which they can also accept straight from the list of undated samples. A firm match can still be wrong. The app also cross-checks every dated sample against the others, and logs each change.

    ADMIN_EMAIL=you@example.com ADMIN_PASSWORD=a-long-password stet run --watch

Open http://127.0.0.1:8081, sign in with those as the lab head, and press "Load a practice set" to try it. Remove the set before you report a real sample. Anyone else can create an account, but sees nothing until a lab head lets them in on the People screen. `stet run` prints the mail that it would send, and needs Node 22.15 or later.

One imported file may hold up to 20,000 samples, 10,000,000 rings in all, and 2 MB. A larger one has to be split.

In a sample of 1,000 rings or more, `1,104` could be one narrow ring or two. So a report, a correction or an import is refused if its list has a one-digit number, a comma and a three-digit number with no space, even at the end or the start of a run. Write `1104` or `1, 104`.

[NOTES.md](NOTES.md) has the rules, and what was decided where [SPEC.md](SPEC.md) is silent. To read the code, start with share/pattern.stet, share/matching.stet, share/strength.stet and share/verdict.stet, which do the arithmetic, and src/rules.stet. The screens are in site/src/.

## What's proved
`stet prove` shows the rules below for every call that the server finishes. It takes the store's own library on trust. They all share these gaps:
- A call may still panic, or run out of time in a large lab (see Limits).
- The proofs start from the saved samples, and stop at the server's answer. Reading what was typed, and showing an answer on a screen, in the log or in a CSV file, are only tested.
- A sample is one saved record, whatever its code. That a row has the right code, source and ring count is only tested. Wood that's reported again is another sample.

**Matches.** NOTES.md defines a position's figures and the verdicts, and src/offers.stet has the same definitions for the proofs.
- The first screen's pattern, and the downloaded one, count each dated sample once in each year that it grew, and nothing else.
- A sample's match is against each of the other dated samples once, and never against itself.
- It has every position that overlaps by thirty years or more and isn't in the future, once each, and no others. Each has its true overlap, matches and mismatches, and its strength, rounded down exactly. They're listed by score, then by the longer overlap, and then by the later year.
- The verdict from those positions is firm, tentative or no match exactly when NOTES.md says so, and no two years are ever both firm. A firm position has at least three matches, so a sample with one or two narrow rings never has one. The page works it out with the same code as the server. The order of equal strengths, and the reason that's given for a verdict, are only tested.
- The list of undated samples has each of them once, with the verdict, a strongest position and its strength, the best position and the lead from that same match. Its order and its "Decision" column are only tested.
- The cross-check counts each dated sample once. It confirms a year just when that's the firm position, and doubts it just when another is. With no firm position, a year is unconfirmed just when it's offered. Each listed sample has its true strengths, and a position that none is stronger than.
- Nobody in the lab is refused any of these.

**Looking again.** A match is shown with the sample's rings, and with a version number for those and for the pattern. A decision sends them back, and the match is *current* if none of them has changed.
- The pattern gets a new version whenever a dated sample is added, removed, or given other rings or another year. A sample's rings get one whenever they're corrected. Neither ever goes down, and correcting a code changes neither.
- A sample can be left undated exactly when the caller is a lab head, it has no date, and the match is current.
- A date is accepted exactly when those three hold, the position is offered, and it's the firm one or the note isn't blank. The one exception is a real sample in a lab that has a practice one, which is refused.
- A decision is saved with the match's version, the lab head and the time, and no other sample changes. An acceptance has the year that was chosen, with its true overlap, matches, mismatches and strength. It says "firm" just when that was the firm position then.
- A lab head can withdraw an accepted date exactly when the details that they send back are still that date's. That those details tell one acceptance from another is only tested.
- Only accepting, leaving undated and withdrawing use the function that saves a decision.

That the page sends back the match that the lab head looked at, and waits for "Look again", is only tested. A lab head who calls the server directly could send back a match that they never read, by adding one to a version. The owner accepts that.

**Accepting from the list.**
- A row of the undated list comes with a match to accept just when it's firm and the caller is a lab head. That has the row's own sample, its code, its firm position and true strength, and the current versions of its rings and the pattern.
- Such a match is accepted exactly when the caller is a lab head, the sample still has that code and has no date, the match is current, and the year is its firm position. Codes that differ only in case are the same code. The exception for a real sample beside a practice one holds here too.
- What's saved is the year that was sent back, for the sample that was sent back, as firm, with its true strength, no note, the lab head and the time. No other sample changes.

That the question names that code and year, that confirming sends back the match that it named, and what a refusal says, are only tested.

**Every change,** by any mutation, including one that's added later:
- Only the lab head accepts or withdraws a date, or leaves a sample undated, and a new decision is always on the pattern's current version.
- A sample's rings can't change while its date is accepted. "Leave undated" doesn't lock them: the reporter can still correct the rings, which ends that decision.
- Once a sample has been on record without a year, only the lab head gives it one, or changes or clears that. Finding from the log that it once had none is only tested. A year that the lab head types in a correction counts as known, and not as accepted, so it needs no overlap and no reason. The reporter can still correct that sample's rings, or remove it.
- A new acceptance records its true strength at that moment, and whether it was firm. If it wasn't, it has a note that isn't blank. Nothing in it changes afterwards. It can only be withdrawn, or removed with the practice set, and the log keeps it.
- A real sample isn't removed while its date is accepted.
- Practice samples come only from loading the practice set. They keep their codes, and never turn into real ones, or the reverse. A lab head can always remove the set, which removes them all and changes no other sample.
- While a practice sample is in the lab, no real sample is added, and no real sample's date is accepted. Practice samples only go into an empty lab.
- Only someone in the lab changes a sample, and only its reporter or the lab head once it's saved. Nobody reports one in another's name, or dates one in the future.
- Only a lab head changes or removes a person's name.
- Every change to a sample adds an entry to the log, with who made it, when, and the sample before and after. No entry is changed or removed.

These are about changes, so they say nothing of what an earlier release saved.

**Outsiders.** A newcomer, who has an account but hasn't been let in, gets one fixed refusal from every query and mutation about the samples, whatever is saved. That covers the calls that src/privacy.stet lists, and says nothing of timing. One that's left off that list is only tested, by src/access.tests, which finds each call by itself.

## What's checked at run time
The server tests these on every write, and saves nothing if one fails:
- No two samples have the same code.
- Only the lab head gives someone else a name.
- A sample's rings, year and label are within their limits.

## What's only tested
`stet test --scripts` covers the rest:

- Everything on the page, including "Look again", each chart and figure, the years that the zoom gives a screen reader, where a sample opens, and that the Undated screen keeps its order and fits in 1,280 pixels.
- That the calls add up to the rule. Generated runs of decisions, corrections and restarts are compared with a plain model of when a look goes stale.
- That a visitor learns nothing about the samples, that a newcomer learns nothing by any other route, and that only the lab head sees email addresses.
- That a valid report, correction, removal or import is allowed, and saves what was typed. That a correction or removal from a screen that's out of date is refused.
- That a download is named as practice just when the lab has a practice sample, and that the lab head can change anyone's name.
- That a lab which an earlier release saved with both real and practice samples still opens. test/mixed_lab is one.
- That a date which was accepted before there were strengths stands, with none recorded. test/lab_before_strengths has one.
- That a date which was accepted as firm on two matches keeps its record. test/lab_with_two_matches has one.
- That a missing reason is refused at the note, and only after the need to look again.
- Which year it is now, and who is calling with which role. The proofs take both as given.
- That no import leaves out a filled column, apart from the three about accepted dates, and that a list of rings is read as it was meant or refused. Both are tried on generated input.
- Reading years, lists of rings and CSV files. Accounts, races, lost replies, crashes and restarts.
- A lab of 1,100 samples, on the built server, against a separate model of the matching, strengths and verdicts. There the cross-check takes about two seconds, and every other call a fraction of a second.
- That the built server saves files of several shapes at an import's limits, each in under a second, and refuses any that's over them.

## Limits
One server keeps one region's pattern. There's no limit on a lab's size. But the cross-check and the list of undated samples take longer with more samples, more rings and a longer pattern, and fail after 30 seconds. Measured by hand, with 2,000 dated and 500 undated samples of about 150 rings over 2,000 years, the cross-check takes 3 seconds and the list 0.7. Strengths added about a tenth. Before them, the cross-check took 9 seconds for 2,000 samples over 12,000 years, and 28 for 6,000 over 2,000 years. A 4 KB file of 300 undated samples, each of 5,000 rings, is enough to stop the undated list on a 17,000-year pattern until they're removed. Other calls are still answered meanwhile. Each date that's accepted from the list changes the pattern, so the list is worked out again before the next can be.

Weak wood or a missed ring can still give a wrong firm match. On the owner's short simulated beams, 25 of 870 firm positions with three matches or more were wrong. Nothing here says that a best position is the true date either, since the score is only a count, and favours short overlaps. The rules also allow these, as the owner has decided:
- A technician can get a matched year into the pattern, by removing their undated sample and reporting it again with that year as known, or by correcting a known year. The log shows both.
- A beam that was dated from an oak whose year was mistyped keeps its date once the oak is corrected, and then says that the oak fits better at the mistyped year.
- The same wood under two codes counts toward its own match, with a perfect fit.
- One lab head can overrule another's "Leave undated", or their change of a role, without having seen it. Changes of role aren't in the log.

## The page's parts
It uses Stet's look, data_table, dialog, toasts, range_slider, relative_time, avatar and icons. range_slider has no setting for what a screen reader is given as a thumb's value, so the pattern's chart adds that itself. The page leaves these:
- extra/zoomable enlarges a picture both ways, and the chart has to zoom in years alone, so it has a range slider.
- uploads is a queue for several files, and an import is one file in a form.
- tooltips belong to elements, and a year's bar may be less than a pixel wide, so the chart has a readout.
- tabs would hide the best or the strongest positions, and the lab head compares the two.
- The People screen and the log are lists and not data tables, since their rows are sentences and buttons.

## Putting it online
Stet's pages are experimental, and `stet doc KNOWN.pages` lists their known bugs.

A release from before there were strengths can refuse the data once this one has saved in it, so back up before you upgrade.

For a hosting service, run `stet release --verify --target x86_64-linux-gnu` and then `stet deploy docker`, which adds a Dockerfile and out/backup. Ship everything in out/, and give it these settings. `stet doc DEPLOY BACKUPS` has the rest.
- HOST=0.0.0.0 serves other machines, and PORT is 8080 by default. HOSTS lists the names that people call it by, separated by commas, such as notes.example.com or a router's nas.lan or nas.fritz.box. The server refuses any other, apart from an address or a local name such as localhost.
- STET_BEHIND_PROXY=https says that a proxy in front of it handles TLS. With no proxy, as on a local network, set it to `none`. Passwords and cookies then travel unencrypted.
- DATA is the folder that it saves in, which has to be on a disk that lasts. After the first start, set DATA_THERE=1, so that it won't start empty if that disk is missing. Back it up with `out/backup --from FOLDER --to NEW_FOLDER`, and never with cp.
- ADMIN_EMAIL and ADMIN_PASSWORD add a lab head. Use an address that's yours, since its mail can reset the password. If no lab head can sign in, a new address adds another.
- SMTP is the mail relay's HOST:PORT, and SMTP_LOGIN is user:password@HOST if it needs a login. MAIL_FROM is the sender's address, and SITE_URL is where a mail's links lead.
