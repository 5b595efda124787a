# Notes

## Open questions
SPEC.md is a short brief, so these were decided here. The owner may want another answer.

- **May a reply's timing depend on sensitive records?** It does, slightly: 100 checklists of only sensitive birds add about 0.1 ms to a question near them, which a guide on a quiet network could measure. Hiding that takes a fixed delay on every answer, or keeping those records apart and sorting them again whenever the species file changes.
- **Who marks a species sensitive?** The operator does, in a species file that's read at startup. No request can mark or unmark one.
- **Who may use the server?** Guides, whose phones share one key. Nobody else can ask or submit. Guides are trusted alike and have no quota, so one can fill the server, slow it with thousands of variants of one checklist, or correct a companion's. Stopping that needs a key for each.
- **May a captured request be replayed?** Yes, since phones resend and a request has no time in it. So someone with no key who has recorded a guide's request can ask that same question again, crowd out other questions with a steady stream of a slow one, or get a checklist saved that was refused at the time. That falls short of rule 7. The alternative is a signed time in each request, which changes the protocol and needs the phones' clocks to be right.
- **Should replies be signed?** They aren't, so someone who can alter the traffic can tell a phone that its checklist was saved. Signing them changes the protocol too.
- **How is a shared outing recognized?** Its checklists carry the same outing number, which the phones agree on. The server doesn't guess from places and dates, since two parties can walk one trail on one morning.
- **What's said about a claimed sighting of a sensitive species?** That the answer is withheld, the same everywhere. This shows that the species is sensitive, but not where it lives.
- **What if a checklist is sent again at the same revision, with other sensitive birds?** Refusing it would break rule 1, and dropping either would break rule 6. So it's confirmed, and both are kept until a correction replaces them.
- **May a correction that has only sensitive birds be noticed?** It looks just like one that takes the checklist back, and has to refuse a late copy as that does. So a guide who knows its outing and observer can tell that it's one of the two, but not its place or its birds.
- **Do old checklists count for less?** No. Only the time of year matters, and not the year.

## Rules that must always hold
1. Nobody can find a sensitive bird through this server's replies. They're the same as if its records had never been made, and as if a checklist of nothing else, at revision 0, had never been sent.
2. I'm never told to look for a bird that my guests have already seen.
3. A bird that's left off an incomplete checklist isn't taken to be absent.
4. An outing counts once, however many of us send a checklist for it, and however often.
5. I get the likeliest new birds, likeliest first, and the search widens only when there are too few checklists close by.
6. A checklist that the server confirmed is never lost.
7. Nobody without the guides' key can get an answer or change the records.

## Other rules
- Up to 8 questions and 32 submissions are carried out at once. A request that has waited 2 seconds for its turn gets status 130.
- Once the saved data takes 70% of the memory limit, or the server can't see 16 MiB free on its disk, every submission gets status 130, even a resend or a correction. Questions are still answered, if they fit in the memory that's left.
- A species that's dropped from the species file is hidden like a sensitive one. Its records are kept, and count again once it's listed as ordinary.
- A checklist can be corrected, but not removed. To take one back, revise it to be empty, and it then counts for nothing.
- A checklist that a change to the species file leaves with no ordinary species is treated like one that was sent with none.
