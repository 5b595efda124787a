# Reviews

## 2027-01-09, of 0c0c72f
**No bug was found.** All of this was tried on the built server, over UDP.

- **Answers:** 48,000 drawn requests of all six kinds matched a separately written model, byte for byte. They had ties, the poles, the 180th meridian, the new year, leap days, the largest ids, and restarts with other sensitive and dropped species.
- **Input:** 20,000 damaged requests, years from 0 to 10,000, oversized datagrams, a stranger's flood, odd keys and 17 odd species files.
- **Saving:** ten kills and stops under 12 phones lost none of 5,194 confirmed checklists or their rulings. Also tried: a second server on the same folder and through a link, damaged files, restarting when full, and data from before slots and from before totals.
- **Size:** 100,000 checklists at one spot, 200,000 blank ones, 30,000 on one outing and 5,000 variants of one. No request took over about half a second alone, or 3.4 s with 12 at once.

### For the owner to decide
Each of these follows the written rules, or is a gap that they name, but could hurt a user. Unless it says otherwise, checklists are complete, for 60 minutes, at one place and 1,500 m, in March 2026, and species 5 is sensitive.

1. **A correction that only adds a sensitive bird can be noticed.** A guide saves 14 and 16, and then 5, 14 and 16 at revision 1. Another guide who knows the first checklist resends it, and gets 129. Sent at revision 1, it gets status 1, where another height gets 129. So the correction changed nothing that shows, which suggests a sensitive bird at that place and date, though not which. NOTES.md names this only for a correction that has nothing but sensitive birds. Does rule 1 allow it?
2. **An outing's stops lend each other their weight.** Twenty outings each have 16 at 1,500 m, and 18 on a second checklist at 1,649 m. At 1,500 m, 18 is then expected, at 99.51%, just as 16 is. If the stops have their own outing numbers, it's rare, at 0.99%. Should a party that climbs be told to use a new number for each stop?
3. **A wrong year hides a mistake from the reviewer.** After 20 outings with 16 on the 15th, outing 21's 14 on the 16th is doubtful. Outing 22 then has 14 too, dated 2006 by mistake. Now neither has a doubtful bird: 22 has too few earlier checklists, and it vouches for 21. A reviewer who is past 2006 never sees it. Any year from 0 is accepted. Should there be an earliest date?
4. **A reviewer can get stuck at a crowded spot.** With STET_MEMORY=512M and 100,000 checklists of 40 birds there, `next` got status 130 each time, as suggestions did, though the server still took checklists. That reply doesn't say which checklist it was, so the reviewer can go on only by guessing a later date or outing. With 1G, suggestions worked.
5. **A total isn't always the guide's own figure,** which the ticket asked for. A list of 5, 14 and 16 has a total of 2. This is the open question in NOTES.md. A total of 3 would break rule 1.
6. **Confirmed checklists can be missing after the data is tampered with.** With the log cut in half after a kill, the server started with 92 of 200, and logged only that it had removed 27 bytes. After a clean stop, it refuses to start on such a log. With the folder swapped for a copy while it ran, the next 10 checklists were confirmed, but saved only in the folder that had been moved away. From 20 ms after a swap, they got 130. README.md doesn't say how to take a safe backup.

## 2027-01-09, second review, of e24409d
**One minor bug was found, in the demo phone, and none in the server.** This looked where the review above didn't, on the built server and with demo/phone.py.

- **Saving:** 25 kills and stops while the log was being rewritten lost no confirmed correction. Also tried: writes that fail and later work, 40 plain copies of the folder taken while it was written, and 720,000 corrections, resends and rulings, which left memory at 8 MB.
- **Upgrading:** 100,000 checklists from before slots, with 14 kills during or just after the upgrade, and with only 32 MB. Going back to older builds works or is refused as README.md says.
- **Answers:** 1,600 replies were the same when the checklists and rulings came shuffled, three times over and among stale revisions, and when the sensitive and rejected birds were never sent.
- **Input:** an empty datagram, source port 0, 100,000 senders, IPv6, a second server on the same port, 16 odd values for each key, and 16 species files such as a spreadsheet or a hand edit might give.
- **Load:** 12 phones asking questions that run out of memory held up no submission, and the server recovered. An outing with 65,436 rulings and 20,000 checklists took under 0.1 s.
- **Timing:** resending a checklist with a right guess at its sensitive bird was faster than with a wrong one in 162 of 300 tries, which is no better than chance.

### Bugs
1. **The demo phone can't safely repeat a submission that got no reply, so one walk counts twice.** This is minor, and doesn't happen if `--outing` is given.
   - **Input:** on an empty server, pause it with SIGSTOP, as a stand-in for lost replies. Run `demo/phone.py submit 9.5 -83.7 1500 2026-03-15 14 16 --minutes 60`, and wait 15 seconds for it to fail. Resume the server, run the same command again, and then run `demo/phone.py judge 9.5 -83.7 1500 2026-03-15 14`.
   - **Right answer:** the guide can send that checklist again, and 14 stays at 90.9%, on 1 outing. PROTOCOL.md says that a phone that gets no reply sends its request again, and rule 4 in NOTES.md says that an outing counts once however often it's sent.
   - **What it did:** the first run printed only `phone: the server didn't reply`, though its checklist was then saved. The second was saved under another outing number, and 14 was at 95.2%, on 2 outings. The guide is never told the first number, so can't resend, correct or take back that checklist without a reviewer's help.

### For the owner to decide
Each of these follows the written rules, but could hurt a user. Unless it says otherwise, checklists are complete, for 60 minutes, at 9.5 N, 83.7 W and 1,500 m, in March 2026.

1. **A reviewer who has caught up misses checklists that are sent on time.** After 20 outings with 16 on the 15th, the reviewer sees outing 900 on the 16th. Outing 500 is then sent, with a doubtful 14 on the 16th, and `next` says that there are no more. Outing numbers are random, so the more of a day's checklists have been reviewed, the likelier this is. When outing 100 has 14 on the 17th, 500 vouches for it, so the reviewer is never shown that bird as doubtful. NOTES.md names this for late checklists. Should reviewers be told to stay a day or two behind?
2. **A bird that everyone finds at a spot can be called rare there.** Nineteen outings at one spot all have 18, and 2,000 at a lodge 2.5 km north have only 16. At the spot, 18 is rare, at 1.9%, and is flagged. After one more outing there, it's expected, at 99.5%. Should a busy place be able to outweigh the nearest checklists like that?
3. **Accepting a bird clears it at places that the reviewer hasn't seen.** Outing 21 has 20 on the 16th. Its observer 2 has 20 on the 17th, 100 km north and at 300 m, where it's doubtful. Once 20 is accepted for the outing, the second checklist shows no doubtful birds either. Should a ruling name a place and date?
4. **Ditto marks in the species file can expose a sensitive bird.** With the columns `id,family,status`, the row `5,",sensitive` followed by `6,",ordinary` is valid CSV for one row, which lists 5 as ordinary. The server starts, and judges 5. Other stray quotes stop it from starting. Should it refuse a cell that has a line break, or say at startup how many species are sensitive?
5. **Questions that fit in memory alone are refused together.** With STET_MEMORY=512M and 50,000 checklists of 40 birds at one spot, one phone got all 64 of its answers. Of two questions sent at once, one got status 130, and of twelve, nine or ten did. With 1G, none did. README.md gives the memory for only one question.
6. **Revision 65,535 is final.** A rejection at that revision can never be lifted, and a checklist that's taken back at it can't be restored under its outing and observer. Any guide can do the second to a companion's.
7. **Unmarking a species can get a confirmed checklist refused.** While 5 is sensitive, one outing and observer send 16, and then 5 and 16, both at revision 0, and both are confirmed. Once 5 is ordinary, an exact resend of either gets 129, though both still count.
