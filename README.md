# Saint Orrin Stamp Bureau

This is a web app in which an island's stamp bureau keeps its catalog. Describe a stamp by its design, face value, paper, watermark and perforation, and it says whether that's already listed, a new variety or a new stamp. It also shows the closest entries, and how they differ.

Collectors report their finds, and a cataloger accepts, queries or declines each report. A new design or face value earns a main number, such as 12, and any other difference earns a letter, as in 12a. A number is never changed or reused, and keeps its page even if the entry is withdrawn. Anyone can browse the catalog. NOTES.md has the rules.

## Numbering a stamp and its variety
You need Stet, and Node 22.15 or later. Start the server from this folder:

    ADMIN_EMAIL=admin@example.com ADMIN_PASSWORD=penny-black-1840 stet run --watch

1. Open http://127.0.0.1:8081, press "Sign in or join", and sign in with that address and password. You're now the admin, who is also a cataloger.
2. Press "Identify". Type Frigatebird as the design and 5c as the face value, and choose the watermark Crown. The catalog is empty, so the page says "A new stamp".
3. Press "Send report", "Review it now", "Accept as No. 1" and "Publish". Your first stamp is listed.
4. Press "Identify" and describe the same stamp again, but choose Laid for its paper. The page says "A new variety", and shows how it differs from No. 1.
5. Press "Send report", "Review it now", "Accept as No. 1a" and "Publish". The variety now has its page, at http://127.0.0.1:8081/no/1a.

Collectors join by themselves, with a code that's mailed to them, and their reports wait on the Desk. Until you give the server a mail relay, it prints each mail instead. Under People, which the Desk links to, you can invite a cataloger, set a person's name, or disable an account and clear up after it. Any admin can demote or disable another.

The server saves everything in data/, so stop it and delete that folder to start again. Choose a password of your own for a real bureau.

## Limits
- Signs that stand for letters or digits, such as ™, № and ½, count as those in a design's name. So "Pokémon™" is another design than "Pokémon".
- A search reads each word alone. One typed like a face value, such as 707C, is taken for one. Punctuation beside a value hides it.
- An invitation outlives its sender's account, so check People after disabling someone.
- A collector may keep 1,000 scans.
- Withdrawing an entry doesn't change notices that point to it.
- If the page says that a scan may or may not have been saved, it can still arrive later, and then replaces a newer one on that report.
- Loading /identify makes the server log a panic ("Only a browser can run this"), though the browser then draws the screen.

## What's proved and what's only tested
A proof covers every possible case, while a test covers only those that it tries.

It's proved that a published number is never changed or reused, that identical stamps never get two entries, and that the credit goes to the earliest report that was waiting. It's also proved that only a cataloger or an admin changes the catalog, and that a report's features never change unless its collector agrees.

The proofs mostly say what can't go wrong. It's only tested that a good request goes through, that the screens show what they should, and that two spellings of a name are taken for one design.

### What's proved
These hold of every change to the data, and the server also checks them each time it saves.
- A letter goes under the main number of its design and value, and no number or letter is skipped. A design can be respelled, but not renamed as another.
- An entry is listed once, and is then withdrawn and restored by turns. That history is signed and never edited, and a withdrawal only points to another entry that stood.
- A report goes last in line, in its sender's name, and is decided once. Its note and any reason for declining it never change. An accepted one leads to an entry with its features, and none is left waiting for a listed stamp.
- Only a cataloger or an admin decides a report, or queries another person's. Only its collector answers, takes it back or changes its scan, except that a cataloger may remove the scan once it's declined or taken back.
- A report's record is only added to, and has one open query at a time. Agreeing gives the report exactly the features that were proposed.
- No account sends more than 200 reports in a day, though which of them count is only tested.
- Only a cataloger or an admin sets someone else's name. Once the bureau has set a name, its holder can't change or release it.

These hold of the server's answers.
- Looking up a published number is never refused, and gives the latest explanation exactly when it's withdrawn. Writing a number as 12a and reading it back is only tested.
- "Also reported by" names or counts each other account with an accepted report of that stamp, and nobody else. Their order is only tested.
- A report is saved with the features and the note that were sent, and a decline with its reason. "Decline it" never declines a report that was corrected after the point in its record that the page sends.
- Setting a name, releasing it and clearing up each change only what belongs to that account, and need a higher rank than it has, though one admin may act on another. Clearing up needs a disabled account, declines its waiting reports, and removes its scans from all but accepted ones.
- A report's note, scan, reason for declining and record are opened only for its collector or a cataloger, and make no difference to what another collector gets from the queries that src/privacy.stet lists. That they leak in no other way is only tested.

For a few steps, it's proved that they're worked out correctly, and only tested that the server then uses them. Those are the verdict on a find and its number, the features that differ between two stamps, a finder's name and count of finds, and that no correction is missed that should hold up accepting.

### Where the proofs stop
- Every proof about designs or identical stamps relies on telling whether two typed names are one design, which is only tested.
- The proofs trust Stet's store and its sign-in. They don't rule out a panic, and they say nothing of the page, or of what it sends.
- They don't cover data that was lost, put back from a backup, or saved by another release. A new release checks that the data fits together before it starts, but can't tell that an entry or its credit was changed, or that the latest numbers are missing.
- Clearing up declines a report even if it has just been corrected. Inviting someone again replaces their name, and leaves the test of rank to Stet's sign-in.

Everything else is only tested. That includes that an acceptance publishes what the cataloger's screen showed, that a query or a withdrawal is saved as it was typed, and that outsiders can't learn an email address or what a waiting report says. It also includes the closest entries, searching, mail, uploads, links and the other limits.

The tests compare generated histories with a plain model of the bureau (src/ledger.tests). They also race catalogers and collectors, in about a dozen orders each, lose replies, restart the server, and start it on a catalog that an earlier release saved.

## Working on it
`stet test` runs the tests, and `stet prove` checks the proofs. AGENTS.md says how to add a rule or a test.
- Start at src/state.stet, which has the data and lists the rules. src/rules.stet spells them out, and src/access.stet says who may see and do what.
- src/numbering.stet gives the verdict on a find, src/desk.stet accepts and declines reports, and src/entries.stet withdraws and restores entries.
- src/records.stet keeps each report's record, which src/queries.stet and src/answers.stet add to. src/open_corrections.stet says what holds up accepting.
- src/sound.stet says what the proofs know about all the rows, and src/vocabulary.stet has the words that several files' claims use.
- site/ has the page, and share/ has what both sides need. Put any design's or person's name on a page through share/names.stet, as `Features.title` does.
- src/helpers/ has what the tests share. To look at the screens with data in them, call `fill_catalog()` in `stet eval src/main.stet`.
- After changing a saved type, run `stet accept`. An earlier release may refuse data that a later one has opened, so back it up before you upgrade.
- Designs' keys are saved, so src/identity.tests fails if a change to the code or a newer Stet gives any character another key. A release that does so for a listed design or a waiting report won't start. Such a report can be declined first, but a listed design needs a migration.

The page uses Stet's look, data_table, zoomable, uploads, icons, dialog, toasts, menus and combobox. It leaves out diff_view, which compares texts and not five named features; tree_view, since varieties are only one level deep and should all show; and tabs, since Album and Table are one list drawn two ways. The pictures of stamps are sketches made from their features, so their artwork and colors are invented.

## Putting it online
Stet's pages are still experimental.

For a hosting service, run `stet release --verify --target x86_64-linux-gnu` and then `stet deploy docker`, which adds a Dockerfile and out/backup. Ship everything in out/, and give it these settings.
- HOST=0.0.0.0 serves other machines, and PORT is 8080 by default. HOSTS lists the names that people call it by, separated by commas, such as stamps.example.com or a router's nas.lan or nas.fritz.box. The server refuses any other, apart from an address or a local name such as localhost.
- STET_BEHIND_PROXY=https says that a proxy in front of it handles TLS. With no proxy, as on a local network, set it to `none`. Passwords and cookies then travel unencrypted.
- DATA is the folder that it saves in, which has to be on a disk that lasts. After the first start, set DATA_THERE=1, so that it won't start empty if that disk is missing. Back it up with `out/backup --from FOLDER --to NEW_FOLDER`, and never with cp.
- ADMIN_EMAIL and ADMIN_PASSWORD add an admin. Use an address that's yours, since its mail can reset the password. If no admin can sign in, a new address adds another.
- SMTP is the mail relay's HOST:PORT, and SMTP_LOGIN is user:password@HOST if it needs a login. MAIL_FROM is the sender's address, and SITE_URL is where a mail's links lead.
