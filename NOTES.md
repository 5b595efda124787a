# Notes

## Rules that must always hold
1. Nobody, not even a reviewer, can find a sensitive bird through this server's replies. They're the same as if its records had never been made, and as if a checklist of nothing else, at revision 0, had never been sent. The one exception is a correction that only adds or removes a sensitive bird, which a guide who knows the rest of that checklist can notice.
2. I'm never told to look for a bird that my guests have already seen.
3. A bird that's left off an incomplete checklist isn't taken to be absent.
4. An outing counts once, however many of us send a checklist for it, and however often. That includes a walk that I send again as the phone tells me to.
5. I get the likeliest new birds, likeliest first, and the search widens only when there are too few checklists close by.
6. A checklist that the server confirmed is never lost.
7. Only a signed request is carried out. It takes the reviewers' key to change a ruling or list a checklist, and the guides' key for anything else.
8. A rejected record counts in no answer, however it's resent, until its ruling is changed.
9. A checklist's total counts each ordinary species that isn't rejected once, however many companions report it, and is never less than its number of doubtful birds.
10. A species is ordinary only if its own line of the species file says so.
11. Catching up never makes a reviewer skip a checklist that comes in before its date ends.

## Other rules
- Guides are trusted alike and have no quota, so one can fill the server, slow it with thousands of variants of one checklist, or correct a companion's.
- Reviewers share one key, so any of them can replace another's ruling, and nothing says who made it.
- An outing is known only by its number, since two parties can walk one trail on one morning. A party takes a new number for each stop and date, but the server doesn't check that. So a ruling covers its bird on every checklist with that number, at any place and date, and on no other.
- A checklist can be corrected, but not removed. To take one back, revise it to be empty.
- A correction that has only sensitive birds looks just like one that takes the checklist back. So a guide who knows its outing and observer can tell that it's one of the two, but not its place or its birds.
- Revision 65,535 is final, for a checklist or a ruling.
- A checklist may be from any past year, and an old one counts as much as a new one. One whose year is wrong may have too few earlier checklists to be doubted, and it vouches for the later ones.
- Rejecting a bird doesn't take it off the doubt list of a phone that checks it. Only accepting it does.
- While a checklist that came in before 12:00 UTC, and has an ordinary species, is still being saved, the date that ended then isn't listed yet. That's usually for a few milliseconds.
- The judgment of a sensitive species is withheld in the same way everywhere. That shows that the species is sensitive, but not where it lives.
- While a species is sensitive or unlisted, its rulings are kept and can't be changed. They apply again once it's listed as ordinary.
- Once a sensitive species is listed as ordinary, an exact resend of a confirmed checklist can get status 129. The checklist still counts.
- Up to 8 questions (kinds 2 to 5) and 32 submissions or rulings are carried out at once. A request that has waited 2 seconds for its turn gets status 130.
- A server that's short of memory or disk refuses every submission and ruling, even a resend or a correction.
