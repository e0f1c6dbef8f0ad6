# Years the Trees Remember

This web app helps a tree-ring lab to date old wood. A bad growing year leaves a narrow ring in many trees at once. Technicians report which rings of each sample are narrow, and the app pools the dated samples into a regional pattern. It then slides an undated beam along that pattern to see where it fits, and the lab head decides whether to accept the date. The app also cross-checks each dated sample against the others, and logs every change.

## Reading a match
A *position* is a year that the sample's last ring might have grown in. It's offered if the sample then overlaps the pattern by thirty years or more, and has no ring in the future.

- Its **score** is its matches minus its mismatches. A match is a narrow ring in a narrow year, and a mismatch is a year that's narrow only in the sample or only in the pattern. The *best* position has the highest score, but a score favours short overlaps.
- Its **strength** says how far its matches exceed what luck would give. The *strongest* position isn't always the best.
- The **verdict** goes by the strongest position. It's *firm* if that has at least three matches, a strength of at least 5.0, and a lead of at least 1.0 over every other. Failing that, it's *tentative* at 4.0 or more. Otherwise, or if no position is offered, there's *no match*.

## Running it, and dating a beam
The app is written in Stet, and `stet run` needs Node 22.15 or later.

    ADMIN_EMAIL=you@example.com ADMIN_PASSWORD=a-long-password stet run --watch

1. Open http://127.0.0.1:8081, and sign in with that address and password. You're the lab head.
2. Press "Report a sample". Enter the code `OAK`, the ring count `100`, the narrow rings `10, 23, 31, 50, 76` and the last ring's year `2000`, and press "Save sample".
3. Go to Pattern, and report another with the code `BEAM`, the ring count `40` and the narrow rings `3, 11, 20, 30`. Leave its year blank.
4. BEAM's screen says "Verdict: Firm" and "Last ring in 1960". It has 3 matches and 1 mismatch there, a score of +2 and a strength of 5.4.
5. Press "Accept 1960". The screen says "Dated to 1960", and the beam is now part of the pattern. Any other year would have needed a reason in the note.

An empty lab also offers "Load a practice set", which adds 21 invented samples to explore. Remove the set before you report a real sample. The Samples screen imports many reports from a CSV file, and the Undated screen lists those that are waiting for a date.

Anyone can create an account, but sees nothing until a lab head lets them in on the People screen. `stet run` prints the mail that it would send them.

[SPEC.md](SPEC.md) is the owner's brief, [NOTES.md](NOTES.md) has the exact rules, and [AGENTS.md](AGENTS.md) is a guide to the code.

## What's proved
`stet prove` shows that these hold for every call that the server finishes, though a call may still panic or run out of time. The proofs start from the saved samples and stop at the server's answer. They trust the store's library, the clock, and who the caller is said to be.

- **The pattern** counts each dated sample once in each year that it grew, and nothing else. A sample is never matched against itself.
- **A match** has just the positions that overlap by thirty years and aren't in the future, once each, best first, with their true figures. Its verdict is the one defined above, and no two years are both firm.
- **The undated list and the cross-check** have each undated or dated sample once, with its true verdict or finding, and true figures. Nobody in the lab is refused these, a match or the pattern.
- **Deciding.** A sample can be left undated exactly when the caller is a lab head, it has no date, and the match that they send back has the current versions of its rings and the pattern. A date is accepted exactly when that's so, the position is offered, it's firm or has a reason, and the sample isn't a real one beside practice ones. What's saved is the chosen year with its true figures, the lab head and the time, and no other sample changes.
- **Accepting from the list** is offered just to a lab head, in firm rows. It follows the same rule but has no note, so only the firm position gets through. The sample also has to have the code that was sent back.
- **Withdrawing.** A lab head can withdraw an accepted date exactly when the details that they send back are still that date's.
- **Outsiders.** A newcomer gets one fixed refusal from each call that src/privacy.stet lists, whatever is saved. That says nothing of timing.

These are proved of every change, even by a mutation that's added later. They say nothing of what an earlier release saved.

- Only someone in the lab changes a sample, and only its reporter or a lab head once it's saved. Nobody reports one in another's name, or dates one in the future.
- Only a lab head decides on a date, changes a person's name, or sets the year of a sample that has been on record without one.
- Each change to the pattern, or to a sample's rings, gives it a new version. A decision is always on the pattern's current one.
- An acceptance records its true strength and whether it was firm, has a reason if it wasn't, and never changes. Until it's withdrawn, the sample keeps its rings, and a real one can't be removed.
- Practice samples only go into an empty lab, keep their codes and never become real, or the reverse. While one is there, no real sample is added or has its date accepted. A lab head can always remove the set, which changes no other sample.
- Every change to a sample is truly logged, and the log is never rewritten.

The server checks three more rules on every write: no two samples have the same code, only a lab head names someone else, and a sample's rings, year and label are within their limits.

## What's only tested
`stet test --scripts` covers the rest.

- Everything on the page is only tested, including that it sends back the match that the lab head looked at, and waits for "Look again". So is reading what was typed or imported, and the wording of refusals, the log and the downloads.
- So are a row's code, source and ring count, the undated list's order and "Decision" column, the order of equal strengths, and the reason that's given for a verdict.
- The proofs don't show that a valid report, correction, removal or import is allowed and saves what was typed, or that a stale correction or removal is refused. Nor do they show that the log is read rightly to find that a sample once had no year, or that a withdrawal's details tell one acceptance from another.
- Tests try every route to see that a visitor or a newcomer learns nothing, and that only a lab head sees email addresses. They also cover accounts, races, lost replies, crashes, and labs that earlier releases saved.
- To test that the versions add up to the rule of looking again, generated runs of decisions and corrections are compared with a plain model. The built server is compared with a model of the matching on 1,100 samples, and is given files at the import's limits.

## Limits
**A match can be wrong.**
- Weak wood or a missed ring can give a wrong firm match. On the owner's short simulated beams, 25 of 870 firm positions were wrong.
- The same wood under two codes is two samples, so it counts toward its own match. A date on judgement can be "confirmed" by a second core that was dated from it.
- A beam that was dated from an oak with a mistyped year keeps its date once the oak is corrected, and then casts doubt on the oak's true year.

**The rules trust the lab's people in some things.**
- A technician can get a matched year into the pattern, by removing their sample and reporting it again with that year as known, or by correcting a known year. The log shows both.
- A year that a lab head types in a correction counts as known, so it needs no overlap and no reason. The reporter can still correct that sample's rings, or remove it.
- A lab head who calls the server directly can send back a match that they never read.
- One lab head can overrule another's "Leave undated", or their change of a role, without having seen it. Changes of role aren't logged.

**Files.**
- One import holds at most 20,000 samples, 10,000,000 rings in all, and 2 MB. A larger file has to be split.
- A file has at most 100 columns, even blank ones.
- A file that's cut short in its last year is imported, so 1900 may become AD 19.
- practice-samples.csv imports as real samples once the practice set is gone.

**The page.**
- Pressing Enter in "Ring count" saves the report, and a technician then can't add its year.
- An unsaved correction is lost on leaving its screen, and an unsaved report stays in the browser after signing out.
- The warning to look again names the best positions, which may not be the one on the screen.

**Size.** One server keeps one region's pattern, and there's no limit on a lab's size. But the cross-check and the undated list slow down with more samples, more rings and a longer pattern, and fail after 30 seconds. Other calls are still answered meanwhile. With 2,000 dated and 500 undated samples of about 150 rings over 2,000 years, the cross-check takes about two seconds and the list half a second. One import can hold enough to stop either until those samples are removed. The list is worked out again after each date that's accepted from it.

## Putting it online
Stet's web pages are still experimental. Back up before you upgrade, since an older release may refuse the data once a newer one has saved in it.

For a hosting service, run `stet release --verify --target x86_64-linux-gnu` and then `stet deploy docker`, which adds a Dockerfile and out/backup. Ship everything in out/, and give it these settings.
- HOST=0.0.0.0 serves other machines, and PORT is 8080 by default. HOSTS lists the names that people call it by, separated by commas, such as notes.example.com or a router's nas.lan or nas.fritz.box. The server refuses any other, apart from an address or a local name such as localhost.
- STET_BEHIND_PROXY=https says that a proxy in front of it handles TLS. With no proxy, as on a local network, set it to `none`. Passwords and cookies then travel unencrypted.
- DATA is the folder that it saves in, which has to be on a disk that lasts. After the first start, set DATA_THERE=1, so that it won't start empty if that disk is missing. Back it up with `out/backup --from FOLDER --to NEW_FOLDER`, and never with cp.
- ADMIN_EMAIL and ADMIN_PASSWORD add a lab head. Use an address that's yours, since its mail can reset the password. If no lab head can sign in, a new address adds another.
- SMTP is the mail relay's HOST:PORT, and SMTP_LOGIN is user:password@HOST if it needs a login. MAIL_FROM is the sender's address, and SITE_URL is where a mail's links lead.

## The page's parts
It uses Stet's look, data_table, dialog, toasts, range_slider, relative_time, avatar and icons. range_slider has no setting for what a screen reader is given as a thumb's value, so the pattern's chart adds that itself. The page leaves these:
- extra/zoomable enlarges a picture both ways, and the chart has to zoom in years alone, so it has a range slider.
- uploads is a queue for several files, and an import is one file in a form.
- tooltips belong to elements, and a year's bar may be less than a pixel wide, so the chart has a readout.
- tabs would hide the best or the strongest positions, and the lab head compares the two.
- The People screen and the log are lists and not data tables, since their rows are sentences and buttons.
