# Years the Trees Remember

A web app for a tree-ring lab, written in Stet. Technicians report which rings of a wood sample are narrow, by a form or a CSV file. The app pools the dated samples into a regional pattern, slides each undated one along it, and lists the best positions. The lab head decides whether to accept a date. The app also cross-checks every dated sample against the others, and logs each change.

    ADMIN_EMAIL=you@example.com ADMIN_PASSWORD=a-long-password stet run --watch

Open http://127.0.0.1:8081, sign in with those as the lab head, and press "Load a practice set" to try it. Anyone else can create an account, but sees nothing until a lab head lets them in on the People screen. `stet run` prints the mail that it would send, and needs Node 22.15 or later.

[NOTES.md](NOTES.md) has the rules, and what was decided where [SPEC.md](SPEC.md) is silent. To read the code, start with share/pattern.stet and share/matching.stet, which do the arithmetic, and src/rules.stet. The screens are in site/src/.

## What's proved
`stet prove` shows these, for every call that returns. It takes the store's own library on trust.

- The pattern that a sample is matched against counts each of the other dated samples once in each year that it grew, and never the sample itself.
- A position's overlap, matches and mismatches are the counts that NOTES.md defines.
- The search finds every position that overlaps by thirty years or more and isn't in the future, and no others, with the highest score first. A sample's match never has one that overlaps by less.
- Only the lab head accepts, declines or withdraws a date, or gives a year to a sample that's on record without one.
- Each change to the pattern makes a new version of it, and a date is only accepted under the current version. That this is the version that the lab head was shown is only tested.
- An accepted date is saved with its true fit against the other samples, and its rings can't change while it stands. That the fit has thirty years is checked on every call.
- Only someone in the lab changes a sample, and only its reporter or the lab head once it's saved. Nobody reports one in another's name, or dates one in the future.
- Every change to a sample adds an entry to the log, and no entry is changed or removed. What an entry says is only tested.

## What's only tested
`stet test --scripts` covers the rest:

- Everything on the page, including "Look again", and each chart and figure.
- The pattern on the first screen, the list of undated samples and the cross-check. They use the proved functions, but nothing proves that they pass them the right samples.
- That a newcomer or a visitor learns nothing about the samples, and that only the lab head sees email addresses.
- That a correction to a sample's own rings also makes the lab head look again, that codes are unique, and that what ought to be allowed is.
- Which year it is now, and which rank each role has. The proofs take both as given.
- Reading years, lists of rings and CSV files. Accounts, races, lost replies, crashes and restarts.
- A lab of 1,100 samples, on the built server, against a separate model of the matching. There the cross-check takes about a second and a half, and its time grows with the square of the lab's size. Every other call takes a fraction of a second.

None of this says that a best position is the true date. The score is a count, and not a test of significance.

## The page's parts
It uses Stet's look, data_table, dialog, toasts, range_slider, relative_time, avatar and icons. It leaves these:
- extra/zoomable enlarges a picture both ways, and the chart has to zoom in years alone, so it has a range slider.
- uploads is a queue for several files, and an import is one file in a form.
- tooltips belong to elements, and a year's bar may be less than a pixel wide, so the chart has a readout.
- The People screen and the log are lists and not data tables, since their rows are sentences and buttons.

## Putting it online
Stet's pages are experimental, and `stet doc KNOWN.pages` lists their known bugs.

For a hosting service, run `stet release --verify --target x86_64-linux-gnu` and then `stet deploy docker`, which adds a Dockerfile and out/backup. Ship everything in out/, and give it these settings. `stet doc DEPLOY BACKUPS` has the rest.
- HOST=0.0.0.0 serves other machines, and PORT is 8080 by default. HOSTS lists the names that people call it by, separated by commas, such as notes.example.com or a router's nas.lan or nas.fritz.box. The server refuses any other, apart from an address or a local name such as localhost.
- STET_BEHIND_PROXY=https says that a proxy in front of it handles TLS. With no proxy, as on a local network, set it to `none`. Passwords and cookies then travel unencrypted.
- DATA is the folder that it saves in, which has to be on a disk that lasts. After the first start, set DATA_THERE=1, so that it won't start empty if that disk is missing. Back it up with `out/backup --from FOLDER --to NEW_FOLDER`, and never with cp.
- ADMIN_EMAIL and ADMIN_PASSWORD add a lab head. Use an address that's yours, since its mail can reset the password. If no lab head can sign in, a new address adds another.
- SMTP is the mail relay's HOST:PORT, and SMTP_LOGIN is user:password@HOST if it needs a login. MAIL_FROM is the sender's address, and SITE_URL is where a mail's links lead.
