# Notes

## Open questions
None.

## Rules that must always hold
1. Nobody, not even a reviewer, can find a sensitive bird through this server's replies. They're the same as if its records had never been made, and as if a checklist of nothing else, at revision 0, had never been sent.
2. I'm never told to look for a bird that my guests have already seen.
3. A bird that's left off an incomplete checklist isn't taken to be absent.
4. An outing counts once, however many of us send a checklist for it, and however often.
5. I get the likeliest new birds, likeliest first, and the search widens only when there are too few checklists close by.
6. A checklist that the server confirmed is never lost.
7. Only a signed request is carried out. It takes the reviewers' key to change a ruling or list a checklist, and the guides' key for anything else.
8. A rejected record counts in no answer, however it's resent, until its ruling is changed.
9. A species counts once in a total, however many companions report it.
10. A total is never less than its checklist's number of doubtful birds.
11. A species is ordinary only if its own line of the species file says so.
12. Catching up never makes a reviewer skip a checklist that comes in before its date ends.
13. A walk that I send again, as the phone tells me to, counts once.

## Other rules
- Guides are trusted alike and have no quota, so one can fill the server, slow it with thousands of variants of one checklist, or correct a companion's.
- Reviewers share one key, so any of them can replace another's ruling, and nothing says who made it.
- No request can mark a species sensitive, or unmark one.
- A shared outing is recognized only by its outing number, and never by its place and date, since two parties can walk one trail on one morning.
- An outing number is for one stop, on one date. A party that moves on takes a new one. The server doesn't check that.
- A record is an outing's number and a species. So a ruling covers every checklist of that outing, at any place and date, and doesn't cover the same bird under another outing number.
- An old checklist counts as much as a new one. Only the time of year matters, and not the year, except that a doubt list uses only checklists with an earlier date.
- Rejecting a bird doesn't take it off the doubt list of a phone that checks it. Only accepting it does.
- A reviewer's total is the number of different ordinary species on an outing's checklists at one place and date, as corrected, less the rejected ones. Accepted birds count, and it isn't cut at 30.
- A total leaves out sensitive and dropped birds, so it can be lower than the guide's own figure.
- The server doesn't know what has been reviewed. A checklist that arrives after its date has ended takes its place by its own date, so a reviewer who is past that date has to go back for it.
- While a checklist that came in before 12:00 UTC, and has an ordinary species, is still being saved, the date that ended then isn't listed yet. That's usually for a few milliseconds.
- The judgment of a sensitive species is withheld in the same way everywhere. That shows that the species is sensitive, but not where it lives.
- Up to 8 questions (kinds 2 to 5) and 32 submissions or rulings are carried out at once. A request that has waited 2 seconds for its turn gets status 130.
- Once the saved data takes 70% of the memory limit, or the server can't see 16 MiB free on its disk, it saves nothing more. Submissions and rulings get status 130, even a resend or a correction. Questions are still answered, if they fit in the memory that's left.
- A species that's dropped from the species file is hidden like a sensitive one. Its records are kept, and count again once it's listed as ordinary.
- While a species is hidden, its rulings are kept and can't be changed. They apply again once it's listed as ordinary.
- A checklist can be corrected, but not removed. To take one back, revise it to be empty, and it then counts for nothing.
- A checklist that a change to the species file leaves with no ordinary species is treated like one that was sent with none.
- A correction that has only sensitive birds looks just like one that takes the checklist back. So a guide who knows its outing and observer can tell that it's one of the two, but not its place or its birds.

### Accepted limits
- A correction that only adds or removes a sensitive bird can be noticed, by a guide who knows the rest of that checklist. That's an exception to rule 1.
- A wrong past year can hide a mistake. Its checklist may have too few earlier ones to be doubted, and it vouches for the later ones.
- A busy place can outweigh a few nearer checklists, once the search has widened to take it in.
- Revision 65,535 is final, for a checklist or a ruling.
- After a species is unmarked, an exact resend of a confirmed checklist can get status 129. The checklist still counts.
