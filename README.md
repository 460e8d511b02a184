# Saint Orrin Stamp Bureau

An island's stamp catalog. Describe a stamp by its design, face value, paper, watermark and perforation, and it says whether that's listed, a new variety or a new stamp, and shows the closest entries with their differences. Collectors report their finds, a cataloger accepts them or withdraws mistakes, and anyone can browse the result. A cataloger can also query a report, and propose a correction that keeps its place in line if its collector agrees. Every number keeps its page, at an address such as /no/12a, which names its finder and the others who reported it. NOTES.md has the rules.

    ADMIN_EMAIL=you@example.com ADMIN_PASSWORD=… stet run --watch   # http://127.0.0.1:8081
    stet test
    stet prove

It needs Node 22.15 or later, and prints its mail unless you give it a relay. The catalog starts empty. Sign in as the admin, and from the Desk either enter the first stamps or invite a cataloger, under People. Any admin can demote or disable another. People is also where the bureau sets a person's name, and clears up after an account that it has disabled.

## What's proved and what's tested
These are proved for every mutation, and also checked at each change:
- A published entry is never edited or removed, so its number always means the same stamp. Nor is a notice about it, such as a withdrawal and its reason.
- No two entries have identical features.
- A lettered entry has the design and value of its main number, and no design and value has two main numbers. No number or letter is skipped.
- Every notice is about a published number, in the name of whoever gave it. Each entry's history begins with its listing, and then has withdrawals and restorations by turns. A withdrawal only points to another entry that stood at the time.
- A new entry credits the lowest-numbered of the identical reports that were waiting. A new report takes the next number, in its sender's name.
- A new or corrected report has the key of the design's name that's saved with it, and a design can't be renamed as one with another key.
- An accepted report leads to an entry with its features, and no report is left waiting for a stamp that's listed.
- A report is decided once, and is never removed. Its number, its sender and the time it was sent never change, and its note, scan, reply and record are saved under its collector.
- A report's features change only while it's waiting, and only as its collector agrees to the correction that's open. They become exactly what that proposed.
- A report's record is only added to, at its end, while the report is waiting. Each turn has who took it and when, and a correction has the features that its report had then.
- A report has one open query at a time, which is answered or canceled at most once. Only a cataloger who isn't its collector sends or cancels one, and only its collector answers.
- A report's note never changes. A reason is saved as the report is declined, and never changes either.
- Only its collector adds, replaces or removes a scan, except that a cataloger may remove one from a report that's declined or taken back.
- A name that the bureau has set is changed or released only by a cataloger or an admin, and never by its holder.
- No account sends more than 200 reports in a day, apart from those that a cataloger has accepted or declined.
- Only a cataloger or an admin changes the catalog, decides a report or sets someone else's name, and only its collector takes a report back.

These are proved of single functions:
- A find is judged to have a number exactly when an entry has its features. The verdict then gives that entry's number, and says withdrawn exactly when its latest notice does. Otherwise it's a new variety exactly when a main number has its design and value, and is offered the letter after the last one there. A new stamp is offered the main number after the highest.
- The query for a number's page never refuses a published number, and gives the latest explanation exactly when that's withdrawn. Writing a number as 12a and reading it back is only tested.
- A report is saved with the features and the note that were sent, and a decline with its reason. A report is read back with the note and the reason that are saved.
- An entry is given the name that its credited collector has now. Each account's count of finds is the number of standing entries that credit it. Naming and ordering the top finders is only tested, and so is the name on an accepted report's page.
- The accounts behind an entry's "Also reported by" are exactly those with an accepted report of its five features, apart from its finder, and none comes twice. Its page is sent the present names of ten, or of all if there are fewer, and how many more there are. Their order, which decides the ten, is only tested.
- A name is only set or released, and an account only cleared up, by someone of a higher rank, or by an admin for another admin.
- Setting a name saves and holds the one that was sent, and releasing it keeps the name. Neither changes anything else in the catalog, the reports or the names.
- Clearing up only works on a disabled account. It declines each of its waiting reports with the reason that was sent, and removes its scans, except those on accepted reports. It changes no entry, and nobody else's report or scan. The numbers that the page shows first, and freeing the room, are only tested.
- Looking up the query that someone means to answer or cancel only works while it's the last turn, and nothing has been added since they saw the record.
- The list of reports that a find is waiting for has every one whose open correction would take it out of that line, or put it at the head. That it has no others, and that accepting is refused unless it's empty, is only tested.
- Comparing two stamps names a feature exactly when it differs.
- A report's saved note, scan, reply and record are opened only for the account that they're saved under, or for a cataloger, and the query for a record refuses anyone else. Changing them, or adding to the record, makes no difference to what another collector gets from the catalog, a comparison, the bulletin or the query for one report, even a refusal. src/privacy.stet lists those queries. The list of one's own reports, how many need an answer, the words in which a record is refused, fetching a scan and the mutations are only tested.

Those proofs trust Stet's store and its sign-in. They're about calls that return, so they don't rule out a panic, and they stop at the server's reply. They go by each design's key, and turning a typed name into its key is only tested, though on every Unicode character.

A release checks the rows that it starts with against the rules in `State.invariants`, and some of the proofs rely on that. The rules in `State.rules`, such as permanence and the credit, say nothing of rows that another release or a migration saved.

The rest is only tested:
- That a good report, query, answer, acceptance, withdrawal, restoration, change of name or clearing up goes through. src/ledger.tests compares generated histories with a plain model.
- That an acceptance publishes what the cataloger's screen showed, and that a withdrawal saves the reason that they typed.
- That a query is saved with the message and the correction that were sent, and an answer with its message. So is reading a record back, with its features as first sent, and marking whose turn it is.
- That a correction is refused if it leaves the same stamp, or one that its collector has waiting, and that agreeing to one keeps the scan.
- That each query is mailed as just a link, and stands if the mail is down.
- Which names are similar, which entries are closest, their order, and which designs are suggested. src/closest.tests compares them with a slow model.
- That an outsider can't learn an email address, what a report says unless it's accepted, what it was first sent as, or whether it was queried, declined or taken back. Reports are numbered in order, so a collector can tell how many have been sent.
- Searching, the totals, the limits, the accounts and everything on the page.

The tests also race catalogers and collectors, in about a dozen orders each, lose replies and restart the server. One starts it on src/earlier_catalog/, which was saved by the last release without "Also reported by".

## Where things are
- Start at src/state.stet, which has the data and lists the rules. src/rules.stet spells them out, src/sound.stet says what the proofs know about all the rows, src/numbering.stet gives the verdict, src/others.stet says who else reported a stamp, and src/access.stet says who may see what.
- src/records.stet keeps each report's record, src/queries.stet and src/answers.stet add to it, and src/query_mail.stet tells the collector. src/corrections.stet is for correcting the catalog, and not a report.
- share/ has the features and numbers, for both sides, and site/ has the page.
- To look at the screens with data in them, call `fill_catalog()` in `stet eval src/main.stet`.
- After changing a saved type, run `stet accept`. Once the bureau has set a name, a release from before it could do so may refuse the data. So may a release from before queries, once this one has opened the data, so back it up first.
- Designs' keys are saved, so src/identity.tests fails if a change to the code or a newer Stet gives any character another key. A release that does so for a listed design or a waiting report won't start. Such a report can be declined first, but a listed design needs a migration.

The page uses Stet's look, data_table, zoomable, uploads, icons, dialog, toasts, menus and combobox. It leaves out diff_view, which compares texts and not five named features; tree_view, since varieties are only one level deep and should all show; and tabs, since Album and Table are one list drawn two ways. The pictures of stamps are sketches made from their features, so their artwork and colors are invented.

## Putting it online
Stet's pages are experimental, and `stet doc KNOWN.pages` lists their known bugs.

For a hosting service, run `stet release --verify --target x86_64-linux-gnu` and then `stet deploy docker`, which adds a Dockerfile and out/backup. Ship everything in out/, and give it these settings. `stet doc DEPLOY BACKUPS` has the rest.
- HOST=0.0.0.0 serves other machines, and PORT is 8080 by default. HOSTS lists the names that people call it by, separated by commas, such as notes.example.com or a router's nas.lan or nas.fritz.box. The server refuses any other, apart from an address or a local name such as localhost.
- STET_BEHIND_PROXY=https says that a proxy in front of it handles TLS. With no proxy, as on a local network, set it to `none`. Passwords and cookies then travel unencrypted.
- DATA is the folder that it saves in, which has to be on a disk that lasts. After the first start, set DATA_THERE=1, so that it won't start empty if that disk is missing. Back it up with `out/backup --from FOLDER --to NEW_FOLDER`, and never with cp.
- ADMIN_EMAIL and ADMIN_PASSWORD add an admin. Use an address that's yours, since its mail can reset the password. If no admin can sign in, a new address adds another.
- SMTP is the mail relay's HOST:PORT, and SMTP_LOGIN is user:password@HOST if it needs a login. MAIL_FROM is the sender's address, and SITE_URL is where a mail's links lead.
