# Reviews

## 2027-01-09, of 0c0c72f
**No bug was found.** All of this was tried on the built server, over UDP.

- **Answers:** 48,000 drawn requests of all six kinds matched a separately written model, byte for byte. They had ties, the poles, the 180th meridian, the new year, leap days, the largest ids, and restarts with other sensitive and dropped species.
- **Input:** 20,000 damaged requests, years from 0 to 10,000, oversized datagrams, a stranger's flood, odd keys and 17 odd species files.
- **Saving:** ten kills and stops under 12 phones lost none of 5,194 confirmed checklists or their rulings. Also tried: a second server on the same folder and through a link, damaged files, restarting when full, and data from before slots and from before totals.
- **Size:** 100,000 checklists at one spot, 200,000 blank ones, 30,000 on one outing and 5,000 variants of one. No request took over about half a second alone, or 3.4 s with 12 at once.

### For the owner to decide
Each of these follows the written rules, or is a gap that they name, but could hurt a user. Unless it says otherwise, checklists are complete, for 60 minutes, at one place and 1,500 m, in March 2026, and species 5 is sensitive.

1. **A correction that only adds a sensitive bird can be noticed.** A guide saves 14 and 16, and then 5, 14 and 16 at revision 1. Another guide who knows the first checklist resends it, and gets 129. Sent at revision 1, it gets status 1, where another height gets 129. So the correction changed nothing that shows, which suggests a sensitive bird at that place and date, though not which. NOTES.md names this only for a correction that has nothing but sensitive birds. Does rule 1 allow it?
2. **An outing's stops lend each other their weight.** Twenty outings each have 16 at 1,500 m, and 18 on a second checklist at 1,649 m. At 1,500 m, 18 is then expected, at 99.51%, just as 16 is. If the stops have their own outing numbers, it's rare, at 0.99%. Should a party that climbs be told to use a new number for each stop?
3. **A wrong year hides a mistake from the reviewer.** After 20 outings with 16 on the 15th, outing 21's 14 on the 16th is doubtful. Outing 22 then has 14 too, dated 2006 by mistake. Now neither has a doubtful bird: 22 has too few earlier checklists, and it vouches for 21. A reviewer who is past 2006 never sees it. Any year from 0 is accepted. Should there be an earliest date?
4. **A reviewer can get stuck at a crowded spot.** With STET_MEMORY=512M and 100,000 checklists of 40 birds there, `next` got status 130 each time, as suggestions did, though the server still took checklists. That reply doesn't say which checklist it was, so the reviewer can go on only by guessing a later date or outing. With 1G, suggestions worked.
5. **A total isn't always the guide's own figure,** which the ticket asked for. A list of 5, 14 and 16 has a total of 2. This is the open question in NOTES.md. A total of 3 would break rule 1.
6. **Confirmed checklists can be missing after the data is tampered with.** With the log cut in half after a kill, the server started with 92 of 200, and logged only that it had removed 27 bytes. After a clean stop, it refuses to start on such a log. With the folder swapped for a copy while it ran, the next 10 checklists were confirmed, but saved only in the folder that had been moved away. From 20 ms after a swap, they got 130. README.md doesn't say how to take a safe backup.
