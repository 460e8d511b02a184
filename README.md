# Saint Orrin Stamp Bureau

An island's stamp catalog. Describe a stamp by its design, face value, paper, watermark and perforation, and it says whether that's listed, a new variety or a new stamp, and shows the closest entries with their differences. Collectors report their finds, a cataloger accepts them or withdraws mistakes, and anyone can browse the result. A cataloger can also query a report, and propose a correction that keeps its place in line if its collector agrees. Every number keeps its page, at an address such as /no/12a, which names its finder and the others who reported it. NOTES.md has the rules.

    ADMIN_EMAIL=you@example.com ADMIN_PASSWORD=… stet run --watch   # http://127.0.0.1:8081
    stet test
    stet prove

It needs Node 22.15 or later, and prints its mail unless you give it a relay. The catalog starts empty. Sign in as the admin, and from the Desk either enter the first stamps or invite a cataloger, under People. Any admin can demote or disable another. People is also where the bureau sets a person's name, and clears up after an account that it has disabled.

## Limits
- Signs that stand for letters or digits, such as ™, № and ½, count as those in a design's name. So "Pokémon™" is another design than "Pokémon".
- A search reads each word alone. One typed like a face value, such as 707C, is taken for one. Punctuation beside a value hides it.
- An invitation outlives its sender's account, so check People after disabling someone.
- A collector may keep 1,000 scans.
- Withdrawing an entry doesn't change notices that point to it.
- If the page says that a scan may or may not have been saved, it can still arrive later, and then replaces a newer one on that report.

## What's proved and what's tested
### Proved of every change to the data
The server also checks these each time it saves.

The catalog:
- A published entry is never edited or removed, so its number always means the same stamp. A design can be respelled, but not renamed as another.
- No two entries have identical features.
- A lettered entry has the design and value of its main number, and no design and value has two main numbers. No number or letter is skipped.
- An entry's history begins with its listing, and then has withdrawals and restorations by turns. Each is saved in the name of whoever did it, and is never edited or removed. A withdrawal only points to another entry that stood at the time.
- A new entry credits the earliest of the identical reports that were waiting.
- Only a cataloger or an admin changes the catalog or decides a report.

Reports:
- A new report goes last in line, in its sender's name. A report is filed under the design that it names, even after a correction.
- A report is decided once, and is never removed. Only its collector takes it back.
- Its number, its sender, the time it was sent and its note never change. Nor does the reason given for declining it.
- An accepted report leads to an entry with its features, and no report is left waiting for a stamp that's listed.
- Only its collector adds, replaces or removes a scan, except that a cataloger may remove one from a report that's declined or taken back.
- No account sends more than 200 reports in a day. That its waiting and taken-back reports are the ones that count is only tested.

Queries:
- A report's features change only while it's waiting, when its collector agrees to the open correction. They become exactly what that proposed.
- A report's record of queries and answers is only added to, and only while the report is waiting. Each line has who wrote it and when, and a correction has the features that the report had before.
- A report has one open query at a time, which is answered or canceled at most once. Only a cataloger who isn't its collector sends or cancels one, and only its collector answers.

Names:
- Only a cataloger or an admin sets someone else's name. Once the bureau has set a name, its holder can't change or release it.

### Proved of what the server does when it's asked
- Looking up a published number is never refused, and gives the latest explanation exactly when it's withdrawn. Writing a number as 12a and reading it back is only tested.
- "Also reported by" covers exactly the accounts with an accepted report of that stamp, apart from its finder, and each only once. The page is sent the present names of ten, or of all if there are fewer, and how many more there are. Their order, which decides the ten, is only tested.
- A report is saved with the features and the note that were sent, and a decline with its reason.
- "Decline it" never declines a report that has been corrected since the point in its record that the page sends. That the page sends the point at which Decline was opened is only tested. Clearing up makes no such check.
- "Set the name" saves that name and locks it, and "Release the name" unlocks it. Neither changes the catalog, a report or any other name.
- Clearing up only works on a disabled account. It declines each of its waiting reports with the reason that was sent, and removes its scans, except those on accepted reports. It changes no entry, and nobody else's report or scan. The counts that the page shows first, and freeing the room, are only tested.
- Setting a name, releasing it and clearing up each need a higher rank than the account's, though an admin may act on another admin. Inviting someone again also replaces their name, and there the rank is left to Stet's sign-in.
- A report's note, scan, reason for declining and record are saved under its collector, and are opened only for them or a cataloger. They make no difference to what another collector gets from the catalog, a comparison, the bulletin or asking for that report. src/privacy.stet has the full list. That nothing leaks in another way is only tested, as through "My reports", fetching a scan, the wording of a refusal to show a record, or the reply to a change.

### Proved of one step along the way
Each of these is worked out correctly. That the server then uses the answer, and sends it on unchanged, is only tested.
- The verdict on a find. It's listed or withdrawn, under the entry's number, exactly when an entry has its features, and the entry's latest notice says which. Otherwise, if a main number has its design and value, it's a new variety with the next letter there. If not, it's a new stamp with the next main number.
- Which features differ between two stamps.
- The name in an entry's credit, which is the one that its finder has now. The name on an accepted report's page is only tested.
- Each account's count of finds, which is the number of standing entries that credit it. Naming and ordering the top finders is only tested.
- The note and the reason that are read back with a report, which are those that were saved.
- The check before an answer or a cancellation, which only passes if the query is still open and nothing has been added since the screen showed it.
- The corrections that hold up accepting a find. None is missed that would take a report out of its line, or put one at the head. That no others hold it up is only tested.

### Where the proofs stop
- Whether two typed names are the same design is only tested. Every rule above about designs or identical features relies on that.
- The proofs trust Stet's store and its sign-in. They don't rule out a panic, and they say nothing of what the page does with a reply.
- They don't cover data that was lost, put back from a backup, or saved by another release or a migration. At startup the server checks that the data fits together, as in having no duplicate or skipped number (`State.invariants`). It can't tell that an entry or its credit was changed, or that the latest numbers are missing.

### Only tested
- That a good report, query, answer, acceptance, decline, withdrawal, restoration, change of name or clearing up goes through. src/ledger.tests compares generated histories with a plain model.
- That an acceptance publishes what the cataloger's screen showed, and that a withdrawal saves the reason that they typed.
- That a query or an answer is saved as it was sent, that a record is read back with its features as first sent, and the marks that say whose turn it is.
- That a correction is refused if it leaves the same stamp, or one that its collector has waiting, and that agreeing to one keeps the scan.
- That each query is mailed as just a link, and stands if the mail is down.
- Which names are similar, which entries are closest, their order, and which designs are suggested. src/closest.tests compares them with a slow model.
- That an outsider can't learn an email address, what a report says unless it's accepted, what it was first sent as, or whether it was queried, declined or taken back. Reports are numbered in order, so a collector can tell how many have been sent.
- That every link leads somewhere, and that no name turns itself round or reorders the words beside it. src/links.tests finds each screen by following the links, and src/names.tests does so with the worst names.
- That a scan goes to the report on whose page it was chosen, and that a failure is shown. src/uploading.tests compares generated steps with a model.
- Searching, the totals, the other limits, the accounts and everything on the page.

The tests also race catalogers and collectors, in about a dozen orders each, lose replies and restart the server. One starts it on src/earlier_catalog/, which was saved by the last release without "Also reported by".

## Where things are
- Start at src/state.stet, which has the data and lists the rules. src/rules.stet spells them out, src/sound.stet says what the proofs know about all the rows, src/vocabulary.stet has the words that claims share, src/numbering.stet gives the verdict, src/others.stet says who else reported a stamp, src/open_corrections.stet says what holds up accepting, and src/access.stet says who may see what.
- src/records.stet keeps each report's record, src/queries.stet and src/answers.stet add to it, and src/query_mail.stet tells the collector.
- share/ has the features and numbers, for both sides, and site/ has the page. Put any design's or person's name on a page through share/names.stet, as `Features.title` does.
- To look at the screens with data in them, call `fill_catalog()` in `stet eval src/main.stet`.
- After changing a saved type, run `stet accept`. Once the bureau has set a name, a release from before it could do so may refuse the data. So may a release from before queries, once this one has opened the data, so back it up first.
- Designs' keys are saved, so src/identity.tests fails if a change to the code or a newer Stet gives any character another key. A release that does so for a listed design or a waiting report won't start. Such a report can be declined first, but a listed design needs a migration.

The page uses Stet's look, data_table, zoomable, uploads, icons, dialog, toasts, menus and combobox. It leaves out diff_view, which compares texts and not five named features; tree_view, since varieties are only one level deep and should all show; and tabs, since Album and Table are one list drawn two ways. The pictures of stamps are sketches made from their features, so their artwork and colors are invented.

## Putting it online
Stet's pages are experimental, and `stet doc KNOWN.pages` lists their known bugs.

For a hosting service, run `stet release --verify --target x86_64-linux-gnu` and then `stet deploy docker`, which adds a Dockerfile and out/backup. Ship everything in out/, and give it these settings. `stet doc DEPLOY BACKUPS` has the rest.
- HOST=0.0.0.0 serves other machines, and PORT is 8080 by default. HOSTS lists the names that people call it by, separated by commas, such as notes.example.com or a router's nas.lan or nas.fritz.box. The server refuses any other, apart from an address or a local name such as localhost.
- STET_BEHIND_PROXY=https says that a proxy in front of it handles TLS. With no proxy, as on a local network, set it to `none`. Passwords and cookies then travel unencrypted.
- DATA is the folder that it saves in, which has to be on a disk that lasts. After the first start, set DATA_THERE=1, so that it won't start empty if that disk is missing. Back it up with `out/backup --from FOLDER --to NEW_FOLDER`, and never with cp.
- ADMIN_EMAIL and ADMIN_PASSWORD add an admin. Use an address that's yours, since its mail can reset the password. If no admin can sign in, a new address adds another.
- SMTP is the mail relay's HOST:PORT, and SMTP_LOGIN is user:password@HOST if it needs a login. MAIL_FROM is the sender's address, and SITE_URL is where a mail's links lead.
