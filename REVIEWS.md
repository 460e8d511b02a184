# Reviews

## 2027-01-09, second review, at a355489
Three more bugs, all on the page and each seen in Chromium against the built server. None touches a number or a credit. The code hasn't changed since the first review, below, so its findings still stand.

### Bugs, worst first
1. **The "Catalog" link in the header does nothing, for everyone.**
   - Input: open /bulletin, /identify or /no/1, and press "Catalog". In a scene, that's `joined("ann").open_tab("/bulletin").click("Catalog")`.
   - Right answer: the catalog opens. It's the first link on every screen, and SPEC.md has visitors browse that list.
   - What it did: stayed where it was, with no message. The console says "this link has data that doesn't fit in its address, such as an empty part of its path", and the scene panics with that. The link has no address on any screen. Pressing the bureau's name does lead to the catalog.
2. **After a scan fails for lack of a connection, the next one isn't sent, and nothing says so.**
   - Input: on her waiting report, Ann adds a scan while she's offline. After about 30 seconds it says "The server can't be reached. Please try again." Back online, she presses "Add a scan" and chooses a picture.
   - Right answer: it's saved, as it is after a file that was too large or wasn't a picture, or else the page shows that it's waiting. NOTES.md lets her add a scan while the report is waiting.
   - What it did: nothing. A minute later the page still showed only the old failure, and the report had no scan. Reloading dropped the picture, with "Your last change may not have been saved". It's only sent if she first presses "Try again" or "Remove" on the old one.
3. **One report's upload shows on another report's page, and its buttons there act on the first.**
   - Input: Ann's scan for report 4 fails as above. Back online, she goes by "My reports" to report 5, which has no scan either.
   - Right answer: report 5's box is empty, or says which report the file is for.
   - What it did: listed the file in report 5's box as if it were that report's. "Try again" there saved it on report 4, and left report 5 without one. A slow upload or a refused file follows her in the same way, and "Cancel" on report 5 stopped report 4's upload.

### For the owner to decide
I saw each of these. They may be deliberate, but could hurt someone.
1. **Should disabling an admin end the invitations that they sent?** Rog invited a second address as an admin, and was then disabled. The link still worked, and the new account demoted the first admin. People shows the invitation, but not who sent it.
2. **Should a cataloger be told that another entry points to the one they're withdrawing?** No. 3 was withdrawn with "See No. 4 instead", and then No. 4 was withdrawn with no warning. No. 3 still sends readers there. Changing that takes restoring it and withdrawing it again, in public.
3. **Should a search read a value or a number that has punctuation beside it?** `5c, Frigatebird`, `Frigatebird (5c)`, `$ 2.50` and `No.5,` find nothing, though each is listed. Nor does `wove paper`, as the album writes it. `No. 5` also finds "Coronation 1953", and `€` finds everything.

### What I tried, and found right
- The page in Chromium: the links on each screen, paging, typing over a slow connection or with a Japanese input method, Back and reload, a design with `& # % + ?` in it, the query dialog by keyboard, and seven screens at 360 pixels wide.
- Open screens as things changed: a find accepted and withdrawn during "Publish No. 1a?", a report accepted during its upload, a cataloger demoted and a collector disabled. An unsent note wasn't shown to the next person to sign in on that browser.
- Scans: 40 refused and 40 replaced ones of 7.7 MB left nothing on the disk. Eight at once didn't pass the 200 MB, and removing one freed its room. An SVG was refused, and a script in a GIF was served as a sandboxed picture.
- Accounts: two admins demoting each other at once, 30 times, always left one. A disabled person's invitation was refused. Starting with ADMIN_EMAIL set to a demoted, disabled, invited or collector's address gave nobody a role, and a new address added an admin.
- A release, which passed and opened the data that the plain build had saved. With STET_BEHIND_PROXY=https its cookies were secure, and it refused a name that wasn't in HOSTS.

I couldn't try the backup tool, the Dockerfile or a release's `--verify`, since they need extra tools that this copy of Stet doesn't have. I used no browser but Chromium.

## 2027-01-09, at b48f16b
Three small bugs, each seen on the built server. None loses data or shows anything private.

### Bugs, worst first
1. **A trademark sign gives a listed stamp a second number.**
   - Input: the 77c "Pokémon" is listed as No. 2. A collector reports "Pokémon™" with the other four features the same, and a cataloger accepts it.
   - Right answer: "already listed, as No. 2", as for "Pokémon®". NOTES.md says that names which differ only in punctuation are one design, and that symbols count as punctuation.
   - What it did: called it a new stamp, with the warning about a similar name, and published it as No. 14. ℠, №, ℃ and ₨ also count as letters.
2. **One collector's name can scramble the others on "Also reported by".**
   - Input: No. 1a says "Also reported by Bo, Cy and Dee". Bo renames himself "Bo" followed by the invisible characters U+2069 and U+202E.
   - Right answer: the name is refused, or the line still reads "Bo, Cy and Dee". NOTES.md has it in the order of the reports, and that isn't Bo's to change.
   - What it did: saved the name, and Chromium shows a visitor "Also reported by BoDee dna Cy ,".
3. **A search misses a design if a part of its name is typed like a face value.**
   - Input: "Boeing 707-C" is listed. Search for `Boeing 707C`.
   - Right answer: that entry. NOTES.md says that a search finds a design however it's spaced or punctuated, and comparing "Boeing 707C" does say that it's listed.
   - What it did: found nothing. `Boeing 707 C` and `Boeing707C` both find it.

### For the owner to decide
I saw each of these. They may be deliberate, but could hurt someone.
1. **Should a decline be refused if the report has been corrected meanwhile?** Ann's report 2 is toned, with a correction to laid open, and Bo's report 3 is laid. Edith opens Decline and types "Not toned". Ann agrees to the correction, and Edith presses "Decline it". The laid report is declined with no warning, and Bo gets the credit for good. Accepting is refused in the same case, but NOTES.md says that nothing holds up declining.
2. **Should a report that no cataloger has read put a name on "Also reported by"?** Restoring an entry from its page accepts every waiting report of it, and the dialog doesn't mention them. That named a disabled account, and a collector whose report had an open correction to another stamp. A report that arrives while "Publish No. 1a?" is open is accepted too. Anyone can copy a withdrawn entry's features, and nobody can be taken off the line.
3. **Should someone who reports a withdrawn stamp be named before it's restored?** They aren't. This is the open question in NOTES.md.
4. **Should a cataloger be able to decline an earlier report and take the credit?** Edith declined Ann's, accepted her own, and is the finder. Ann isn't on the entry's page at all.
5. **Should a journal that's been cut short stop the server?** With the last quarter of it cut off, the server started even with DATA_THERE=1. It had 11 of its 21 main numbers, so the other ten would go to other stamps. Only its log says so. That's how Stet's store starts, and going back to an older backup would do the same.
6. **Is 1,000 scans a collector's limit?** NOTES.md only gives 200 MB. At 50 MB, the 1,001st scan was refused with "This site has no room to save that. Please try again later."
7. **Should catalogers see the scan of a report that's been decided?** Its screen keeps the note and the record, but not the scan, which is the evidence for or against a withdrawal. Nor can they remove one from an accepted report, even of a disabled account.
8. **May a collector be called "The Bureau"?** Bo took that name after his report was accepted, and the entry showed it at once. The bureau can set another, once it notices.

### What I tried, and found right
- 30 collectors and 3 catalogers sent, corrected, accepted, declined, withdrew and restored at once, through three kills of the server. After 2,313 reports, no stamp's number had changed, and each entry's line matched one worked out from the reports. A repeated call was saved once, also across a restart.
- Strangers' and out-of-range ids, odd numbers, pages and addresses, joining or inviting with an address that's taken, and a cataloger acting on an invited admin.
- Every letter with an accent, the longest names and notes, control characters, and names that only look blank.
- In Chromium: describing, reporting, a scan of exactly 8 MB and of one byte more, correcting, accepting and restoring. In scenes: screens that had fallen behind, and typing left in another report's dialog.
- A mail relay that defers one collector and refuses another. A third's mail still went at once.
- With 6,000 entries, the server started in 0.2 s. Queries took up to 62 ms, apart from comparing a design of 60 × "ﷺ", which anyone can do and took 0.4 s.

I didn't try a release, its backup tool, or any browser but Chromium.
