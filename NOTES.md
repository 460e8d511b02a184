# Notes

## Open questions
The brief is silent on these. Each says what the app does today.

1. **What if a withdrawn stamp turns out to exist?** It gets its old number back, and the withdrawal stays in its history. A fresh number would give identical features two entries, and the old one still means the same stamp, so we don't count this as reuse. The credit stays with the first report.
2. **Does an earlier report get the credit if it was declined or taken back?** No. The credit goes to the earliest report that's still waiting when the entry is made.
3. **May a cataloger accept their own report?** Yes, since a bureau may have only one, and someone has to enter the first stamps. They can't pass over a collector's earlier report without declining it, with a reason.
4. **May the bureau change a finder's public name?** Not today. A collector can take any name once they're credited, even "The Bureau" or an insult. It shows on all their entries, and disabling them leaves it there. Catalogers could be allowed to rename a collector.
5. **Are "Sea & Sky" and "Sea and Sky" one design?** No, and they aren't even similar, so the cataloger gets no warning about the name. Nor are "San'a" and "Sanʿa", whose ʿ is a letter in Unicode, though those do get the warning. Joining such names would change saved keys, while a wider warning wouldn't.
6. **Can the bureau clear up after a bad account?** Only by declining its reports one at a time. Until then they keep their place for the credit, even if the account is disabled. Only its collector can remove a scan, so 50 accounts could use up everyone's room for them.
7. **Should a scan's location, or the number of reports, be hidden?** Neither is. Catalogers get a scan as it was sent, and a collector can tell from their report's number how many have been sent.

## Rules that always hold
Numbers
- A published number is never changed, removed or given to another stamp.
- A new design or face value gets the next main number. Any other difference gets the next letter under the main number that has its design and value.
- A withdrawn number still leads to an explanation, and what has been said about a number is never edited or erased.
- Each notice is about a published number, in the name of the cataloger who gave it. A number is listed once, as its entry is made, and is then withdrawn and restored by turns.
- A withdrawal may point readers to another entry, which has to stand at the time.

Reports
- Identical features have one entry, even if two reports are accepted at once.
- The credit goes to the earlier report, whichever of them is accepted.
- An accepted report leads to an entry with its features.
- No report is left waiting for a stamp that's listed.
- Nobody reports in someone else's name, and a report's features and its place in line never change.
- A report is decided once.
- Nobody can send more than 200 reports in a day, by UTC, not counting those that a cataloger has accepted or declined.
- A report is filed under the design that its collector named. A saved name's key, by which designs are told apart, never changes.

Who may see and do what
- **Visitors** browse the catalog, and compare a stamp with it. They see the names of those who found each entry.
- **Collectors** also send reports, and follow or take back their own. Anyone may join as one. Nobody else can take a report back, and only its collector and the catalogers can read it.
- **Catalogers** also accept and decline reports, withdraw and restore entries, and invite and disable collectors. Nobody below them can.
- **Admins** are catalogers who also give out roles.
- Only catalogers and admins see email addresses.

## Other rules
- Two design names are the same design if they differ only in capitals, accents, spaces or punctuation. Symbols such as & and + count as punctuation. A mark that makes another letter, as in й, が or a Hindi vowel sign, isn't an accent.
- A face value is a whole number of cents, from 1c to $999.99. It's typed with its unit, and with no space between its digits.
- Perforation is the number of holes in 2 cm, from 7 to 18 in halves, along the top and then down the side. Either may have no holes.
- The letters after z are aa, ab and so on.
- A design's name needs a letter or a digit in it.
- A stamp that's listed can't be reported, and nor can one that the same collector has waiting.
- A collector may have 50 reports waiting.
- Accepting a report accepts every identical one that's waiting. Declining one affects only that one, and needs a reason.
- Accept is refused if the number or the credit isn't what the cataloger's screen showed.
- Withdrawing a main number leaves its letters listed, and later varieties still go under it.
- A withdrawn stamp can be reported. Accepting that report restores it, and restoring it accepts any that are waiting.
- A design is spelled as in its first credited report, and the cataloger sees that spelling before accepting. A cataloger can tidy that, but can't change its letters or digits.
- A report may have one scan of up to 8 MB, added while it's waiting and removed at any time. Each collector has 200 MB for them, and everyone together 10 GB. Catalogers get the file as it was sent, with any location that a camera put in it.
- A withdrawn entry doesn't count toward the catalog's totals or its finder's. A credit shows the name that its finder has now.
- A search finds a design however it's capitalized, accented, spaced or punctuated, and reads $1, $1.00 and 100c alike. It may have 200 characters. The server refuses one of over 2,000 bytes, with its filters and its order.
- Up to four closest entries are shown: those of the same design first, then of a similar name, then of just the same value. Withdrawn ones are included. Within each group, the order is the same value, then the fewest differences, the nearest perforation along both edges, the nearest value and the lowest number. An edge with no holes counts as a gauge of 0.
- A design is only suggested while one of its entries stands. For any other name, the collector and the cataloger are shown the similar ones that do.
- Two names are similar if one has the other in it and that has four characters or more, or if they're one slip apart and have three or more, or two slips apart and have six or more.
