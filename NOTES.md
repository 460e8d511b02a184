# Notes

## Open questions
There are none.

## Rules that always hold
Numbers
- A published number is never changed, removed or given to another stamp.
- A new design or face value gets the next main number. Any other difference gets the next letter under the main number that has its design and value.
- A withdrawn number still leads to an explanation, and what has been said about a number is never edited or erased.
- Each notice is about a published number, in the name of the cataloger who gave it. A number is listed once, as its entry is made, and is then withdrawn and restored by turns.
- A withdrawn stamp that turns out to exist gets its old number back, and keeps its credit and its history.
- A withdrawal may point readers to another entry, which has to stand at the time.

Reports
- Identical features have one entry, even if two reports are accepted at once.
- The credit goes to the earliest report that's still waiting, whichever of them is accepted. One that was declined or taken back doesn't get it.
- Credit that has been given never moves.
- An entry counts for its own finder, even if it's a variety of someone else's stamp.
- Being named under "Also reported by" gives no credit, and adds to nobody's count of finds.
- That line never names an account twice, or the entry's finder, or an account that didn't report that stamp.
- A report that's waiting, declined or taken back makes no difference to that line: not to its names, their order or how many more there are.
- An accepted report leads to an entry with its features.
- No report is left waiting for a stamp that's listed.
- Nobody reports in someone else's name, and a report's place in line never changes.
- A report's features change only while it's waiting, and only to exactly what another person, a cataloger, proposed and its collector agreed to.
- A report is decided once.
- No decline is saved against a report that was corrected after the cataloger opened Decline, even if it has been corrected back. Clearing up isn't held to that.
- A report's note never changes, and nor does the reason given for declining it.
- Nobody can send more than 200 reports in a day, by UTC, not counting those that a cataloger has accepted or declined.
- A report is filed under the design that its collector named or agreed to. A saved name's key, by which designs are told apart, never changes.

Queries
- A report's record has its features as first sent, and each query, answer and cancellation in order, with who and when. It's only ever added to, and only its collector and the catalogers can read it.
- Only a waiting report is queried, and it has one open query at a time. Deciding the report in any way, or taking it back, closes that.
- Only its collector answers a query, once, while it's open.
- A find isn't accepted while an open correction would take a report out of its line, or put one at the head of it.
- The mail about a query has a link to the report, and nothing of what the report or the query says.

Bad accounts
- A name that the bureau has set is changed only by the bureau, until it's released. That holds for a cataloger's or an admin's own name too.
- Setting a name or clearing up never changes a published entry or whose account it credits, nor anyone else's report or scan.

The page
- Every link on every screen leads somewhere.
- Direction characters have no effect wherever a design's or a person's name is shown, even one that was saved with them. Nothing in a name reorders the words around it, and Arabic and Hebrew names read from right to left.
- A scan is only saved on the report on whose page it was chosen, and a chosen one is never silently left unsent.

Who may see and do what
- **Visitors** browse the catalog, and compare a stamp with it. They see the names of those who found each entry, and of the others whose reports of it were accepted.
- **Collectors** also send reports, follow or take back their own, and answer queries about them. Anyone may join as one. Nobody else can take a report back, and only its collector and the catalogers can read it.
- **Catalogers** also accept and decline reports, withdraw and restore entries, and invite and disable collectors. They send and cancel queries on any report but their own. Nobody below them can.
- **Admins** are catalogers who also give out roles.
- Whoever may disable someone may also set or release their name, and clear up after them. Nobody else can.
- Only catalogers and admins see email addresses.

## Other rules
- Two design names are the same design if they differ only in capitals, accents, spaces or punctuation. Symbols such as & and + count as punctuation, but not those that stand for letters or digits. A mark that makes another letter, as in й, が or a Hindi vowel sign, isn't an accent.
- A name is shown without U+202A to U+202E and U+2066 to U+2069. It also loses the three direction marks (U+061C, U+200E and U+200F), which can turn it round as well, and a line break or a tab shows as a space. A name isn't refused for any of these, and a saved one is only rewritten when someone edits it.
- A face value is a whole number of cents, from 1c to $999.99. It's typed with its unit, and with no space between its digits.
- Perforation is the number of holes in 2 cm, from 7 to 18 in halves, along the top and then down the side. Either may have no holes.
- The letters after z are aa, ab and so on.
- A design's name needs a letter or a digit in it.
- A stamp that's listed can't be reported, and nor can one that the same collector has waiting.
- A collector may have 50 reports waiting.
- Reports are numbered in order, so a collector can tell how many have been sent.
- A cataloger may accept their own report. They can't pass over an earlier one without declining it.
- Accepting a report accepts every identical one that's waiting. Declining one affects only that one, and needs a reason.
- Accept is refused if the features, the number or the credit aren't what the cataloger's screen showed. That includes the design's spelling.
- A decline that's refused for a correction leaves the report waiting in its place. The cataloger is told why and taken to the report as it now is, where she can decline it afresh. An answer that corrects nothing holds up no decline.
- A query, and the answer to a plain question, have a message of up to 1,000 characters, which isn't blank. Agreeing to a correction or saying no may have one.
- A correction can change any of the five features. One that would leave it the same stamp is refused.
- Proposing and agreeing are both refused if the corrected stamp is listed, or if that collector has it waiting already. A withdrawn stamp is allowed. A refused agreement leaves the query open.
- Sending, canceling or answering a query is refused if the report's record has grown since the screen showed it. So a collector only agrees to the correction that they saw.
- A corrected report keeps its number, the time it was sent, its note and its scan, so it's ahead of every later report of the corrected stamp. It isn't a new report for the limits, and it can be corrected again. Until its collector agrees, it counts as it stands.
- An open correction holds up accepting even while it can't be agreed to, as when its stamp has since been listed or its collector is disabled. Canceling it ends that. A plain question holds nothing up, and no open query holds up declining, clearing up, or restoring an entry from its page.
- A query stays open if the cataloger who sent it is demoted or disabled.
- Each query is mailed to the collector, and stands even if the mail can't be sent. That's tried for three days.
- "My reports" marks each report that needs an answer, and its link shows how many do. The desk marks a find "Asked" if any of its reports has an open query, or else "Answered" if any one's latest query was answered. Agreeing and saying no are both answers.
- Withdrawing a main number leaves its letters listed, and later varieties still go under it.
- A withdrawn stamp can be reported. Accepting that report restores it, and restoring it accepts any that are waiting.
- A design is spelled as in its first credited report, and the cataloger sees that spelling before accepting. A cataloger can tidy that, but can't change its letters or digits.
- A report may have one scan of up to 8 MB, added while it's waiting and removed at any time. Each collector's scans may come to 200 MB, as far as README.md's limit on their number allows, and everyone's to 10 GB. Catalogers get the file as it was sent, with any location that a camera put in it, and the page says so where a scan is added.
- A report's page lists only its own uploads. A new picture is sent at once, in place of that report's failed attempt, or else right after one that's still running. No failure holds up another report's scan.
- If an upload fails once its collector has left the report's page, a notice says so wherever they are, and names the report. Of several files that are dropped at once, only the first is sent, and the page says so.
- A withdrawn entry doesn't count toward the catalog's totals or its finder's. A credit shows the name that its finder has now.
- An entry's page, even a withdrawn one's, says "Also reported by" and names the other accounts that have an accepted report with its five features. With nobody else, there's no line. A main number and each of its letters have their own.
- That line goes in the order of each account's earliest such report, and a corrected one keeps its place. It names the first ten, and says how many more there are. It has the name that each has now, even if two share a name or one is disabled.
- Within README.md's limits, a search finds a design however it's capitalized, accented, spaced or punctuated, and reads $1, $1.00 and 100c alike. It may have 200 characters. The server refuses one of over 2,000 bytes, with its filters and its order.
- Up to four closest entries are shown: those of the same design first, then of a similar name, then of just the same value. Withdrawn ones are included. Within each group, the order is the same value, then the fewest differences, the nearest perforation along both edges, the nearest value and the lowest number. An edge with no holes counts as a gauge of 0.
- A design is only suggested while one of its entries stands. For any other name, the collector and the cataloger are shown the similar ones that do.
- Two names are similar if one has the other in it and that has four characters or more, or if they're one slip apart and have three or more, or two slips apart and have six or more.
- Two names are also similar if they'd be one design with the whole word "and", in any capitals, left out of both. Spaces and punctuation end a word. A find goes by its name as it was typed, and as the catalog spells it. So "Sea & Sky" and "Sea and Sky" are two designs with similar names, as are "San'a" and "Sanʿa".
- The bureau can set a name whether or not its account is disabled, within the usual limits. Its holder's account page then says so. Releasing it keeps the name, and lets them change it again.
- Setting or releasing a name is refused if the bureau's name for that person isn't the one that the screen showed. Its holder's own changes never get in the way.
- Disabling an account leaves its reports in line for the credit.
- Clearing up after a disabled account declines all of its waiting reports with one reason, and removes its scans, which frees their room. Scans on accepted reports stay, even if the entry has been withdrawn.
- Clearing up is refused for an account that's enabled, without a reason, or if the numbers of reports and scans aren't those that the page showed. Once there's nothing left, doing it again changes nothing.
