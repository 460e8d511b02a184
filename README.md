# Saint Orrin Stamp Bureau

An island's stamp catalog. Describe a stamp by its design, face value, paper, watermark and perforation, and it says whether that's listed, a new variety or a new stamp, and shows the closest entries with their differences. Collectors report their finds, a cataloger accepts them or withdraws mistakes, and anyone can browse the result. Every number keeps its page, at an address such as /no/12a. NOTES.md has the rules.

    ADMIN_EMAIL=you@example.com ADMIN_PASSWORD=… stet run --watch   # http://127.0.0.1:8081
    stet test
    stet prove

It needs Node 22.15 or later, and prints its mail unless you give it a relay. The catalog starts empty. Sign in as the admin, and from the Desk either enter the first stamps or invite a cataloger, under People. Any admin can demote or disable another.

## What's proved and what's tested
These are proved for every mutation, and also checked at each change:
- A published entry is never edited or removed, so its number always means the same stamp. Nor is a notice about it, such as a withdrawal and its reason.
- No two entries have identical features.
- A lettered entry has the design and value of its main number, and no design and value has two main numbers.
- A new entry credits the lowest-numbered of the identical reports that were waiting. A new report takes the next number, in its sender's name.
- An accepted report leads to an entry with its features.
- A report is decided once, and is never removed. Its features and its sender never change.
- Only a cataloger or an admin changes the catalog or decides a report, and only its collector takes one back.

These are proved of single functions:
- A find is judged to have a number exactly when an entry has its features. Otherwise it's a new variety exactly when a main number has its design and value.
- Two stamps have no differences exactly when they're identical.
- A report's saved note, scan and reply are opened only for the account that they're saved under, or for a cataloger.

Those proofs trust Stet's store, and go by each design's key. Turning a typed name into its key is only tested.

Three rules are checked at each change, but not proved: no number or letter is skipped, a design can't be renamed as another, and a report's note is saved under its collector.

The rest is only tested. That includes that a good report does get accepted, whether an entry shows as withdrawn, how numbers are written, which entries are closest, that no query leaks a waiting report or an email address, and everything on the page. The tests also race catalogers, lose replies and restart the server, and src/ledger.tests compares generated histories with a plain model.

## Where things are
- Start at src/state.stet, which has the data and lists the rules. src/rules.stet spells them out, src/numbering.stet gives the verdict, and src/access.stet says who may see what.
- share/ has the features and numbers, for both sides, and site/ has the page.
- To look at the screens with data in them, call `fill_catalog()` in `stet eval src/main.stet`.
- After changing a saved type, run `stet accept`.

The page uses Stet's look, data_table, zoomable, uploads, icons, dialog, toasts, menus and combobox. It leaves out diff_view, which compares texts and not five named features; tree_view, since varieties are only one level deep and should all show; and tabs, since Album and Table are one list drawn two ways. The pictures of stamps are sketches made from their features, so their artwork and colors are invented.

## Putting it online
Stet's pages are experimental, and `stet doc KNOWN.pages` lists their known bugs.

For a hosting service, run `stet release --verify --target x86_64-linux-gnu` and then `stet deploy docker`, which adds a Dockerfile and out/backup. Ship everything in out/, and give it these settings. `stet doc DEPLOY BACKUPS` has the rest.
- HOST=0.0.0.0 serves other machines, and PORT is 8080 by default. HOSTS lists the names that people call it by, separated by commas, such as notes.example.com or a router's nas.lan or nas.fritz.box. The server refuses any other, apart from an address or a local name such as localhost.
- STET_BEHIND_PROXY=https says that a proxy in front of it handles TLS. With no proxy, as on a local network, set it to `none`. Passwords and cookies then travel unencrypted.
- DATA is the folder that it saves in, which has to be on a disk that lasts. After the first start, set DATA_THERE=1, so that it won't start empty if that disk is missing. Back it up with `out/backup --from FOLDER --to NEW_FOLDER`, and never with cp.
- ADMIN_EMAIL and ADMIN_PASSWORD add an admin. Use an address that's yours, since its mail can reset the password. If no admin can sign in, a new address adds another.
- SMTP is the mail relay's HOST:PORT, and SMTP_LOGIN is user:password@HOST if it needs a login. MAIL_FROM is the sender's address, and SITE_URL is where a mail's links lead.
