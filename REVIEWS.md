# Reviews

## 2027-01-09, at b48f16b
Three small bugs, each seen on the built server. None loses data or shows anything private.

### Bugs, worst first
1. **A trademark sign gives a listed stamp a second number.**
   - Input: the 77c "Pokémon" is listed as No. 2. A collector reports "Pokémon™" with the other four features the same, and a cataloger accepts it.
   - Right answer: "already listed, as No. 2", as for "Pokémon®". NOTES.md says that names which differ only in punctuation are one design, and that symbols count as punctuation.
   - What it did: called it a new stamp, with the warning about a similar name, and published it as No. 14. ℠, №, ℃ and ₨ also count as letters.
2. **One collector's name can scramble the others on "Also reported by".**
   - Input: No. 1a says "Also reported by Bo, Cy and Dee". Bo renames himself "Bo" followed by the invisible characters U+2069 and U+202E.
   - Right answer: the name is refused, or the line still reads "Bo, Cy and Dee". NOTES.md has it in the order of the reports, and that isn't Bo's to change.
   - What it did: saved the name, and Chromium shows a visitor "Also reported by BoDee dna Cy ,".
3. **A search misses a design if a part of its name is typed like a face value.**
   - Input: "Boeing 707-C" is listed. Search for `Boeing 707C`.
   - Right answer: that entry. NOTES.md says that a search finds a design however it's spaced or punctuated, and comparing "Boeing 707C" does say that it's listed.
   - What it did: found nothing. `Boeing 707 C` and `Boeing707C` both find it.

### For the owner to decide
I saw each of these. They may be deliberate, but could hurt someone.
1. **Should a decline be refused if the report has been corrected meanwhile?** Ann's report 2 is toned, with a correction to laid open, and Bo's report 3 is laid. Edith opens Decline and types "Not toned". Ann agrees to the correction, and Edith presses "Decline it". The laid report is declined with no warning, and Bo gets the credit for good. Accepting is refused in the same case, but NOTES.md says that nothing holds up declining.
2. **Should a report that no cataloger has read put a name on "Also reported by"?** Restoring an entry from its page accepts every waiting report of it, and the dialog doesn't mention them. That named a disabled account, and a collector whose report had an open correction to another stamp. A report that arrives while "Publish No. 1a?" is open is accepted too. Anyone can copy a withdrawn entry's features, and nobody can be taken off the line.
3. **Should someone who reports a withdrawn stamp be named before it's restored?** They aren't. This is the open question in NOTES.md.
4. **Should a cataloger be able to decline an earlier report and take the credit?** Edith declined Ann's, accepted her own, and is the finder. Ann isn't on the entry's page at all.
5. **Should a journal that's been cut short stop the server?** With the last quarter of it cut off, the server started even with DATA_THERE=1. It had 11 of its 21 main numbers, so the other ten would go to other stamps. Only its log says so. That's how Stet's store starts, and going back to an older backup would do the same.
6. **Is 1,000 scans a collector's limit?** NOTES.md only gives 200 MB. At 50 MB, the 1,001st scan was refused with "This site has no room to save that. Please try again later."
7. **Should catalogers see the scan of a report that's been decided?** Its screen keeps the note and the record, but not the scan, which is the evidence for or against a withdrawal. Nor can they remove one from an accepted report, even of a disabled account.
8. **May a collector be called "The Bureau"?** Bo took that name after his report was accepted, and the entry showed it at once. The bureau can set another, once it notices.

### What I tried, and found right
- 30 collectors and 3 catalogers sent, corrected, accepted, declined, withdrew and restored at once, through three kills of the server. After 2,313 reports, no stamp's number had changed, and each entry's line matched one worked out from the reports. A repeated call was saved once, also across a restart.
- Strangers' and out-of-range ids, odd numbers, pages and addresses, joining or inviting with an address that's taken, and a cataloger acting on an invited admin.
- Every letter with an accent, the longest names and notes, control characters, and names that only look blank.
- In Chromium: describing, reporting, a scan of exactly 8 MB and of one byte more, correcting, accepting and restoring. In scenes: screens that had fallen behind, and typing left in another report's dialog.
- A mail relay that defers one collector and refuses another. A third's mail still went at once.
- With 6,000 entries, the server started in 0.2 s. Queries took up to 62 ms, apart from comparing a design of 60 × "ﷺ", which anyone can do and took 0.4 s.

I didn't try a release, its backup tool, or any browser but Chromium.
