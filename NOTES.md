# Notes

## Open questions
There are none.

## Rules that always hold
Numbers
- A published number is never changed, removed or given to another stamp. Identical features have one entry, even if two reports are accepted at once.
- A new design or face value gets the next main number. Any other difference gets the next letter under the main number that has its design and value.
- A number is listed once, as its entry is made, and is then withdrawn and restored by turns. Each such notice is in the name of the cataloger who gave it, and is never edited or erased.
- A withdrawn number leads to an explanation, which may point to another entry that stood at the time. If its stamp turns out to exist, it gets that number back, with its history.

Credit
- The credit goes to the earliest report that's still waiting, whichever of them is accepted, and then it never moves. A variety counts for its own finder.
- "Also reported by" names only the other accounts that have an accepted report of that very stamp, each once, and gives them no credit. A report that's waiting, declined or taken back makes no difference to its names, their order or their number.

Reports
- Nobody reports in someone else's name. A report's place in line and its note never change.
- A report is decided once, and the reason for declining it never changes. An accepted one leads to an entry with its features, and none is left waiting for a stamp that's listed.
- A report's features change only while it's waiting, and only to exactly what another person, a cataloger, proposed and its collector agreed to.
- A report is filed under the design that its collector named or agreed to. A saved name's key, by which designs are told apart, never changes.
- "Decline it" is refused if the report was corrected after the cataloger opened Decline, even if it has been corrected back. The report keeps its place, and the cataloger is told why and taken to it, to decide afresh.
- Nobody can send more than 200 reports in a day, by UTC, not counting those that a cataloger has accepted or declined.

Queries
- A report's record has its features as first sent, and each query, answer and cancellation in order, with who and when. It's only ever added to.
- Only a waiting report is queried, and it has one open query at a time. That stays open, whatever becomes of its sender's account, until it's answered or canceled, or the report is decided or taken back.
- A find isn't accepted while an open correction would take a report out of its line, or put one at the head of it. That holds even if the correction can't be agreed to, as when its stamp has since been listed. A query holds up nothing else, not even restoring an entry from its page.
- The mail about a query has a link to the report, and nothing of what the report or the query says.

Bad accounts
- A name that the bureau has set is changed only by the bureau, until it's released. That holds for a cataloger's or an admin's own name too.
- Setting a name or clearing up never changes a published entry or whose account it credits, nor anyone else's report or scan.

The page
- Every link on every screen leads somewhere.
- Direction characters have no effect wherever a design's or a person's name is shown, even one that was saved with them. Nothing in a name reorders the words around it, and Arabic and Hebrew names read from right to left.
- A scan is only saved on the report on whose page it was chosen, and only that page lists its upload. A chosen one is never silently left unsent: it's sent at once, in place of that report's failed attempt, or right after one that's still running. If it fails once its collector has left the page, a notice names the report. Of several files that are dropped at once, only the first is sent, and the page says so.

Who may see and do what
- **Visitors** browse the catalog, and compare a stamp with it. They see the names of those whose reports were accepted.
- **Collectors** also send reports, follow or take back their own, and answer queries about them. Anyone may join as one. Nobody else can take a report back or answer for it, and only its collector and the catalogers can read it or its record.
- **Catalogers** also accept and decline reports, withdraw and restore entries, and invite and disable collectors. They send and cancel queries on any report but their own. Nobody below them can.
- **Admins** are catalogers who also give out roles.
- Whoever may disable someone may also set or release their name, and clear up after them. Nobody else can.
- Only catalogers and admins see email addresses.

## Other rules
Describing a stamp
- Two design names are the same design if they differ only in capitals, accents, spaces or punctuation, which includes symbols such as & and +. A mark that makes another letter, as in й, が or a Hindi vowel sign, isn't an accent. A name needs a letter or a digit in it.
- A face value is a whole number of cents, from 1c to $999.99. It's typed with its unit, and with no space between its digits.
- Perforation is the number of holes in 2 cm, from 7 to 18 in halves, along the top and then down the side. Either may have no holes.

Comparing and searching
- Up to four closest entries are shown: those of the same design first, then of a similar name, then of just the same value. Withdrawn ones are included. Within each group, the order is the same value, then the fewest differences, the nearest perforation along both edges, the nearest value and the lowest number. An edge with no holes counts as a gauge of 0.
- Two names are similar if one has the other in it and that has four characters or more, or if they're one slip apart and have three or more, or two slips apart and have six or more. They're also similar if they'd be one design with the whole word "and" left out of both, as with "Sea & Sky" and "Sea and Sky". Spaces and punctuation end a word, and a find goes by its name both as it was typed and as the catalog spells it.
- A design is only suggested while one of its entries stands. For any other name, the collector and the cataloger are shown the similar ones that do.
- Within README.md's limits, a search finds a design however it's capitalized, accented, spaced or punctuated, and reads $1, $1.00 and 100c alike. It may have 200 characters. The server refuses one of over 2,000 bytes, with its filters and its order.

Reporting and deciding
- A collector can't report a stamp that's listed, or one that they have waiting. They may have 50 reports waiting.
- A report may have one scan of up to 8 MB, added while it's waiting and removed at any time. Each collector's scans may come to 200 MB, and everyone's to 10 GB. Catalogers get the file as it was sent, with any location that a camera put in it, and the page says so where a scan is added.
- Accepting a report accepts every identical one that's waiting. It's refused if the features, the design's spelling, the number or the credit aren't what the cataloger's screen showed.
- Declining a report affects only that one, and needs a reason. A cataloger may accept their own report, but can't pass over an earlier one without declining it.

Queries
- A query, and the answer to a plain question, have a message of up to 1,000 characters, which isn't blank. Agreeing to a correction or saying no may have one.
- A correction can change any of the five features, but has to make it another stamp. Proposing and agreeing are both refused if that collector couldn't report the corrected stamp. A refused agreement leaves the query open.
- Sending, canceling or answering a query is refused if the report's record has grown since the screen showed it.
- A corrected report keeps its number, the time it was sent, its note and its scan, so it's ahead of every later report of the corrected stamp. It isn't a new report for the limits, and it can be corrected again.
- Each query is mailed to the collector, and stands even if the mail can't be sent. That's tried for three days.
- "My reports" marks each report that needs an answer, and its link shows how many do. The desk marks a find "Asked" if any of its reports has an open query, or else "Answered" if any one's latest query was answered. Agreeing and saying no are both answers.

The catalog
- The letters after z are aa, ab and so on.
- A design is spelled as in its first credited report. A cataloger can tidy that, but can't change its letters or digits.
- A withdrawn entry doesn't count toward the catalog's totals or its finder's. If it's a main number, its letters stay listed, and later varieties still go under it.
- A withdrawn stamp can be reported. Accepting that report restores it, and restoring it accepts any that are waiting.
- An entry's page, even a withdrawn one's, has "Also reported by" if there's anyone to name. That goes in the order of each account's earliest accepted report, names the first ten, and says how many more there are.

People
- Each account is shown by the name that it has now, even if it's disabled or another has the same.
- A person's or a design's name is shown without U+202A to U+202E, U+2066 to U+2069 and the three direction marks (U+061C, U+200E and U+200F). A line break or a tab shows as a space.
- The bureau can set a name whether or not its account is disabled, and its holder's account page then says so. Releasing it keeps the name. Either is refused if the bureau's name for that person isn't the one that the screen showed.
- A disabled account's reports stay in line until someone clears up after it. That declines all of its waiting reports with one reason, and removes its scans, which frees their room. Scans on accepted reports stay, even if the entry has been withdrawn.
- Clearing up is refused for an account that's enabled, without a reason, or if the numbers of reports and scans aren't those that the page showed. Once there's nothing left, doing it again changes nothing.
